// Rooms whose walls are each made of several faces, as they are in a mesh.

import doorways { Point, Space }
import random { Rng }
import ./houses { Style, any_plan, cut, inner_radius }

// Cuts a wall into strips, which may be as narrow as a door's frame, and may cut those into
// triangles.
fn any_faces(edit rng: Rng, wall: [Point]) -> List<List<Point>> {
  var strips = List<List<Point>>(), rest = copy wall
  across = (wall[1] - wall[0]).normalize() else panic("an edge has a length")
  widest = rng.choice([0.1, 1.0, 10.0]) else panic("there are three")
  var start = rest.min_by(corner => across.dot(corner)) else panic("a wall has corners")
  for _ in 0..rng.below(40) {
    start += across * (widest * rng.float())
    (strip, beyond) = (cut(rest, start, -across), cut(rest, start, across))
    if is_wide(strip) and is_wide(beyond) {
      strips.push(strip)
      rest = beyond
    }
  }

  strips.push(rest)
  strips.flat_map(strip => {
    fan = List.filled_by(strip.size - 2, i => [strip[0]] + strip[i + 1..i + 3])
    if rng.chance(0.5) and fan.all(is_wide) { fan } else { List.filled(1, strip) }
  })
}

fn is_wide(face: [Point]) -> Bool { face.size >= 3 and inner_radius(face) > 0.002 }

test "a room is closed just if it has every wall, however often each is covered" (seed: u64) {
  var rng = random.new(seed), space = Space()
  plan = any_plan(edit rng, each(Style.all))
  room = plan.rooms[rng.below(plan.rooms.size)]
  layers = rng.between(1, 3)
  var walls = room.faces.map(wall => {
    List.filled_by(layers, _ => any_faces(edit rng, wall)).flat_map(faces => faces)
  })

  expect space.add_room(walls.flat_map(faces => faces)) succeeds
  _ = walls.remove(rng.below(walls.size))
  expect space.add_room(walls.flat_map(faces => faces)) fails :not_closed
}
