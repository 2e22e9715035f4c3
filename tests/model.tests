// Random buildings, and a plain model of them that follows one sight line at a time. It shares no
// code with the package.

import doorways { Point, Space, Tolerance }
import random { Rng }
import vectors { vec3 }
import ./scenes { Scene }

pub data Door { rooms: (Int, Int), corners: List<Point>, is_open: Bool }

// The kind says which call builds it. The first two faces of a box or a prism are its floor and its
// ceiling, with their corners in the same order.
pub data Room { faces: List<List<Point>>, kind: Kind }
pub type Kind = box | prism | faces

// A building of convex rooms. Rooms and doors are numbered as they are in the space that's built.
pub data Cells { rooms: List<Room>, doors: List<Door> }

// Moves every corner.
pub fn Cells.map(self, moved: fn(Point) -> Point) -> Cells {
  Cells {
    rooms: @rooms.map(room => Room { ..room, faces: room.faces.map(face => face.map(moved)) }),
    doors: @doors.map(door => Door { ..door, corners: door.corners.map(moved) }),
  }
}

pub fn any_direction(edit rng: Rng) -> Point {
  vec3(rng.normal(), rng.normal(), rng.normal()).normalize() else panic("it's almost never zero")
}

pub fn middle(points: [Point]) -> Point {
  var sum = vec3(0.0, 0.0, 0.0)
  for point in points { sum += point - points[0] }
  points[0] + sum / F64(points.size)
}

// A random mix of the points, which is strictly inside their hull.
pub fn any_point_within(edit rng: Rng, points: [Point]) -> Point {
  var sum = vec3(0.0, 0.0, 0.0), total = 0.0
  for point in points {
    weight = 0.001 + rng.float().powi(4)
    sum += (point - points[0]) * weight
    total += weight
  }

  points[0] + sum / total
}

// The faces of a cube, and of the six tetrahedra that fill one. A corner's bits are its x, y and z.
const cube: List<List<Int>> = [
  [0, 1, 3, 2],
  [4, 5, 7, 6],
  [0, 1, 5, 4],
  [2, 3, 7, 6],
  [0, 2, 6, 4],
  [1, 3, 7, 5],
]

const tetrahedra = [(1, 3), (1, 5), (2, 3), (2, 6), (4, 5), (4, 6)].map(((a, b)) => {
  faces: List<List<Int>> = [[0, a, b], [0, a, 7], [0, b, 7], [a, b, 7]]
  faces
})

// A block of cubes or tetrahedra, which may be turned, sheared and far from the origin. Between two
// rooms there's a solid wall, an opening that fills it, or smaller ones that may overlap.
pub fn any_grid(edit rng: Rng) -> Cells {
  shapes = if rng.chance(0.5) { List.filled(1, cube) } else { tetrahedra }
  size = if shapes.size == 1 { 3 } else { 2 }
  origin = any_direction(edit rng) * if rng.chance(0.3) { 1e5 } else { 0.0 }
  var axes = [vec3(4.0, 0.0, 0.0), vec3(0.0, 4.0, 0.0), vec3(0.0, 0.0, 4.0)]
  if rng.chance(0.7) {
    for edit axis in axes { axis += any_direction(edit rng) * 2.0 }
  }

  var cells = Cells { rooms: [], doors: [] }, owners = Map<List<(Int, Int, Int)>, Int>()
  for cell in 0..size * size * size {
    (x, y, z) = (cell % size, cell / size % size, cell / size / size)
    for shape in shapes {
      var faces = List<List<Point>>()
      for bits in shape {
        nodes = bits.map(bit => (x + bit % 2, y + bit / 2 % 2, z + bit / 4))
        face =
          nodes.map(((i, j, k)) => origin + axes[0] * F64(i) + axes[1] * F64(j) + axes[2] * F64(k))
        neighbor = owners.get_or_insert(nodes.sorted(), cells.rooms.size)
        if neighbor != cells.rooms.size {
          cells.doors.append(any_doors(edit rng, (neighbor, cells.rooms.size), face))
        }

        faces.push(face)
      }

      cells.rooms.push(Room { faces, kind: :faces })
    }
  }

  cells
}

pub fn any_doors(edit rng: Rng, rooms: (Int, Int), face: [Point]) -> List<Door> {
  if rng.chance(0.5) {
    return [Door { rooms, corners: copy face, is_open: rng.chance(0.9) }]
  }

  List.filled_by(rng.below(4), _ => {
    center = any_point_within(edit rng, face)
    scale = 0.05 + 0.9 * rng.float()
    Door { rooms, corners: face.map(corner => center.mix(corner, scale)), is_open: rng.chance(0.9) }
  })
}

pub fn Cells.build(self, tolerance: Tolerance = 1e-4) -> Scene {
  var space = Space(tolerance)
  rooms = @rooms.map(room => {
    (floor, ceiling) = (room.faces[0], room.faces[1])
    match room.kind {
      :box => space.add_box(floor[0], ceiling[2])
      :prism => space.add_prism(floor, ceiling[0] - floor[0])
      :faces => space.add_room(room.faces)
    }
  })

  doors =
    @doors.map(door => space.add_portal(rooms[door.rooms.0], rooms[door.rooms.1], door.corners))
  for i, door in @doors { space.set_open(doors[i], door.is_open) }
  Scene { space, rooms, doors }
}

pub fn Cells.corners_of(self, room: Int) -> List<Point> {
  @rooms[room].faces.flat_map(face => face)
}

// Where a line meets a polygon. `distance` is in units of the line's direction. `clearance` is how
// far inside the outline that is, and is negative for a miss.
pub data Hit { distance: F64, clearance: F64 }

// The polygon is a fan of triangles, whose areas add up to a normal.
pub fn normal_of(corners: [Point]) -> Point {
  var normal = vec3(0.0, 0.0, 0.0)
  for i in 2..corners.size {
    normal += (corners[i - 1] - corners[0]).cross(corners[i] - corners[0])
  }

  normal / normal.length()
}

pub fn hit(corners: [Point], from: Point, direction: Point) -> Hit {
  normal = normal_of(corners)
  distance = normal.dot(corners[0] - from) / normal.dot(direction)

  var clearance = F64.infinity()
  for i, corner in corners {
    inward = normal.cross(corners[(i + 1) % corners.size] - corner)
    clearance = min(clearance, inward.dot(from - corner + direction * distance) / inward.length())
  }

  Hit { distance, clearance }
}

// The part of a line that's in one room, and the door that it came in by.
pub data Leg { room: Int, door: Int?, start: F64, end: F64 }

// Follows a line from inside a room until a wall stops it. It passes each open door whose frame it
// clears by more than the margin.
pub fn Cells.follow(self, room: Int, from: Point, direction: Point, margin: F64) -> List<Leg> {
  var legs = List<Leg>(), leg = Leg { room, door: none, start: 0.0, end: 0.0 }
  loop {
    // A line leaves a convex room at the first face that it's heading out through.
    center = middle(@corners_of(leg.room))
    exits = @rooms[leg.room].faces.filter(face => hit(face, center, direction).distance > 0.0)
    leg.end = exits.map(face => hit(face, from, direction).distance).min() else panic("it's closed")
    legs.push(leg)

    door = @doors_ahead(leg.room, from, direction, margin).first_where(door => @doors[door].is_open)
      else return legs

    leg = Leg { room: @doors[door].beyond(leg.room), door, start: leg.end, end: 0.0 }
  }
}

// The rooms that a line leads to if it passes every open door that it comes within the margin of.
// At a corner it may take several at once.
pub fn Cells.grazed(self, room: Int, from: Point, direction: Point, margin: F64) -> List<Int> {
  var rooms: List<Int> = [room], at = 0
  while at < rooms.size {
    for door in @doors_ahead(rooms[at], from, direction, -margin) {
      if @doors[door].is_open { rooms.push_unique(@doors[door].beyond(rooms[at])) }
    }

    at += 1
  }

  rooms
}

// The doors, open or shut, that a line leaves a room by, clearing the frame by more than the
// margin.
pub fn Cells.doors_ahead(self, room: Int, from: Point, direction: Point, margin: F64) -> List<Int> {
  center = middle(@corners_of(room))
  List.filled_by(@doors.size, i => i).filter(i => {
    door = @doors[i]
    (room == door.rooms.0 or room == door.rooms.1)
      and hit(door.corners, center, direction).distance > 0.0
      and hit(door.corners, from, direction).clearance > margin
  })
}

fn Door.beyond(self, room: Int) -> Int {
  if room == @rooms.0 { @rooms.1 } else { @rooms.0 }
}
