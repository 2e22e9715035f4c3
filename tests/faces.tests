// Rooms whose walls are each made of several faces, as they are in a mesh.

import doorways { Point, Space }
import random { Rng }
import ./houses { Style, any_cells, any_pair, cut, inner_radius }
import ./model { Cells, Room, any_point_within, middle, normal_of }

// Cuts a wall into strips, which may be as narrow as a door's frame, and may cut those into
// triangles.
fn any_faces(edit rng: Rng, wall: [Point]) -> List<List<Point>> {
  var strips = List<List<Point>>(), rest = copy wall
  across = (wall[1] - wall[0]).normalize() else panic("an edge has a length")
  widest = rng.choice([0.1, 1.0, 10.0]) else panic("there are three")
  var start = rest.min_by(corner => across.dot(corner)) else panic("a wall has corners")
  for _ in 0..rng.below(40) {
    start += across * (widest * rng.float())
    (strip, beyond) = (cut(rest, start, -across), cut(rest, start, across))
    if is_wide(strip) and is_wide(beyond) {
      strips.push(strip)
      rest = beyond
    }
  }

  strips.push(rest)
  strips.flat_map(strip => {
    fan = List.filled_by(strip.size - 2, i => [strip[0]] + strip[i + 1..i + 3])
    if rng.chance(0.5) and fan.all(is_wide) { fan } else { List.filled(1, strip) }
  })
}

fn is_wide(face: [Point]) -> Bool { face.size >= 3 and inner_radius(face) > 0.002 }

test "a room is closed just if it has every wall, however often each is covered" (seed: u64) {
  var rng = random.new(seed), space = Space()
  cells = any_cells(edit rng, each(Style.all))
  room = cells.rooms[rng.below(cells.rooms.size)]
  layers = rng.between(1, 3)
  var walls = room.faces.map(wall => {
    List.filled_by(layers, _ => any_faces(edit rng, wall)).flat_map(faces => faces)
  })

  expect space.add_room(walls.flat_map(faces => faces)) succeeds
  _ = walls.remove(rng.below(walls.size))
  expect space.add_room(walls.flat_map(faces => faces)) fails :not_closed
}

fn any_mesh(edit rng: Rng, room: Room) -> Room {
  Room { faces: room.faces.flat_map(wall => any_faces(edit rng, wall)), kind: :faces }
}

fn rounded(corner: Point) -> Point { corner.to_f32().to_f64() }

test "rooms of many faces that were saved as F32s are accepted, and keep their shape" (seed: u64) {
  expect_rounded_meshes_kept(seed, each(Style.all))
}

test "a face that's tilted by almost the tolerance leaves room for a door" {
  expect_rounded_meshes_kept(1561781064089352388, :grid)
}

fn expect_rounded_meshes_kept(seed: u64, style: Style) {
  var rng = random.new(seed)
  exact = any_pair(edit rng, style)
  scene =
    Cells { ..exact, rooms: exact.rooms.map(room => any_mesh(edit rng, room)) }.map(rounded).build()
  for i, room in exact.rooms {
    for wall in room.faces {
      spot = any_point_within(edit rng, wall)
      outward = normal_of(wall) * normal_of(wall).dot(spot - middle(exact.corners_of(i))).sign()
      expect scene.space.viewer_in(scene.rooms[i], spot) is not none
      expect scene.space.viewer_in(scene.rooms[i], spot + outward * 2e-4) is none
    }
  }
}

test "a room of many faces is refused if a wall is dented by a few times the tolerance" (
  seed: u64,
) {
  var rng = random.new(seed), space = Space()
  cells = any_pair(edit rng, each(Style.all))
  walls = cells.rooms[0].faces
  dent = middle(walls[0])
    + normal_of(walls[0]) * 5e-4
      * normal_of(walls[0]).dot(middle(cells.corners_of(0)) - walls[0][0]).sign()
  dented = List.filled_by(walls[0].size, i => {
    face: List<Point> = [walls[0][i], walls[0][(i + 1) % walls[0].size], dent]
    face
  })

  faces = any_mesh(edit rng, Room { faces: dented + walls[1..], kind: :faces }).faces
  expect space.add_room(faces.map(face => face.map(rounded))) fails :not_convex
}
