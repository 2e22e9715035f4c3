// Random buildings that aren't grids. Their rooms are boxes or prisms of many sizes, one wall may
// be shared with several rooms, and walls may be thick. Like the model, this shares no code with
// the package.

import doorways { Point }
import math { tau }
import random { Rng }
import vectors { vec3 }
import ./model { Cells, Door, Room, any_direction, any_doors, any_grid, hit, middle, normal_of }

pub type Style = grid | house

pub fn any_cells(edit rng: Rng, style: Style) -> Cells {
  match style {
    :grid => any_grid(edit rng)
    :house => any_house(edit rng)
  }
}

// One of a building's doors, and the two rooms that it joins, about 50 m from the origin.
pub fn any_pair(edit rng: Rng, style: Style) -> Cells {
  cells = any_cells(edit rng, style)
  door = cells.doors[rng.below(cells.doors.size)]
  shift = any_direction(edit rng) * 50.0 - door.corners[0]
  Cells {
    rooms: [cells.rooms[door.rooms.0], cells.rooms[door.rooms.1]],
    doors: [Door { ..door, rooms: (0, 1) }],
  }.map(corner => corner + shift)
}

const height = 3.0
const thick = 0.3

// One or two stories, each cut up in its own way. It may be sheared, and far from the origin.
fn any_house(edit rng: Rng) -> Cells {
  is_square = rng.chance(0.5)
  var cells = Cells { rooms: [], doors: [] }, z = 0.0
  for _ in 0..rng.between(1, 2) {
    for floor in any_floors(edit rng, z, is_square) {
      room = prism(floor, vec3(0.0, 0.0, height))
      cells.rooms.push(if is_square { Room { ..room, kind: :box } } else { room })
    }

    z += height + any_thickness(edit rng)
  }

  rooms = copy cells.rooms
  for one, room in rooms {
    for other in 0..one {
      for face in room.faces {
        for facing in rooms[other].faces {
          pierce(edit rng, edit cells, (one, other), face, facing)
        }
      }
    }
  }

  if cells.doors.is_empty() { return any_house(edit rng) }

  origin = any_direction(edit rng) * if rng.chance(0.3) { 1e5 } else { 0.0 }
  lean = if is_square { 0.0 } else { 0.3 }
  (x, y) = (any_direction(edit rng) * lean, any_direction(edit rng) * lean)
  cells.map(corner => origin + corner + x * corner.x + y * corner.z)
}

// A regular polygon, in the plane that has this unit normal.
pub fn circle(center: Point, normal: Point, radius: F64, sides: Size, turn: F64) -> List<Point> {
  u = normal.unit_perpendicular() else panic("a normal has length 1")
  List.filled_by(sides, i => {
    angle = turn + tau * F64(i) / F64(sides)
    center + (u * angle.cos() + normal.cross(u) * angle.sin()) * radius
  })
}

fn any_thickness(edit rng: Rng) -> F64 {
  if rng.chance(0.4) { thick } else { 0.0 }
}

// Cuts a square in two, and then its parts, so that walls end in the middle of others.
fn any_floors(edit rng: Rng, z: F64, is_square: Bool) -> List<List<Point>> {
  var floors: List<List<Point>> = [
    [vec3(0.0, 0.0, z), vec3(12.0, 0.0, z), vec3(12.0, 12.0, z), vec3(0.0, 12.0, z)],
  ]
  for _ in 0..8 {
    at = rng.below(floors.size)
    angle = tau * rng.float()
    across = if not is_square {
      vec3(angle.cos(), angle.sin(), 0.0)
    } else if rng.chance(0.5) {
      vec3(1.0, 0.0, 0.0)
    } else {
      vec3(0.0, 1.0, 0.0)
    }

    start = middle(floors[at]) + across * (2.0 * rng.float() - 1.0)
    one = cut(floors[at], start, -across)
    other = cut(floors[at], start + across * any_thickness(edit rng), across)
    if has_room_for(one, 0.5) and has_room_for(other, 0.5) {
      floors[at] = one
      floors.push(other)
    }
  }

  floors
}

pub fn prism(floor: [Point], rise: Point) -> Room {
  var faces: List<List<Point>> = [copy floor, floor.map(corner => corner + rise)]
  for i, corner in floor {
    next = floor[(i + 1) % floor.size]
    faces.push([corner, next, next + rise, corner + rise])
  }

  Room { faces, kind: :prism }
}

// May put doors between two faces, if they're the two sides of one wall. In a thick wall, the
// doorway is a room, with a door at each end.
fn pierce(edit rng: Rng, edit cells: Cells, rooms: (Int, Int), face: [Point], facing: [Point]) {
  normal = normal_of(face)
  gap = normal.dot(facing[0] - face[0])
  is_thick = (gap.abs() - thick).abs() < 1e-9
  if normal.cross(normal_of(facing)).length() > 1e-9 or not (is_thick or gap.abs() < 1e-9) {
    return
  }

  var shared = copy face
  for i, corner in facing {
    inward = normal_of(facing).cross(facing[(i + 1) % facing.size] - corner)
    shared = cut(shared, corner, inward / inward.length())
  }

  if not has_room_for(shared, 0.2) { return }

  var doors = any_doors(edit rng, rooms, shared)
  if rng.chance(0.3) {
    radius = inner_radius(shared) * (0.3 + 0.6 * rng.float())
    corners = circle(middle(shared), normal, radius, rng.between(3, 40), rng.float())
    doors = [Door { rooms, corners, is_open: rng.chance(0.9) }]
  }

  if not is_thick {
    cells.doors.append(doors)
  } else if doors.first() is some(door) {
    doorway = prism(door.corners, normal * gap)
    for end, room in [rooms.0, rooms.1] {
      corners = doorway.faces[end]
      cells.doors.push(Door { rooms: (room, cells.rooms.size), corners, is_open: rng.chance(0.95) })
    }

    cells.rooms.push(doorway)
  }
}

// The part of a polygon that's on the side of a plane that its normal points to.
pub fn cut(corners: [Point], start: Point, normal: Point) -> List<Point> {
  var kept = List<Point>()
  for i, corner in corners {
    next = corners[(i + 1) % corners.size]
    (here, there) = (normal.dot(corner - start), normal.dot(next - start))
    if here >= -1e-9 { kept.push(corner) }
    if min(here, there) < -1e-9 and max(here, there) > 1e-9 {
      kept.push(corner + (next - corner) * (here / (here - there)))
    }
  }

  kept
}

// Whether a circle fits in the middle of a polygon, and none of its edges is shorter than the
// radius.
fn has_room_for(corners: [Point], radius: F64) -> Bool {
  for i, corner in corners {
    if (corners[(i + 1) % corners.size] - corner).length() < radius { return false }
  }

  corners.size >= 3 and inner_radius(corners) >= radius
}

pub fn inner_radius(corners: [Point]) -> F64 {
  hit(corners, middle(corners), normal_of(corners)).clearance
}

test "houses have boxes, prisms, thick walls, round windows and walls onto several rooms" {
  var rng = random.new(1)
  houses = List.filled_by(20, _ => any_house(edit rng))
  rooms = houses.flat_map(cells => cells.rooms)
  expect rooms.any(room => room.kind is :box) and rooms.any(room => room.kind is :prism)
  expect rooms.any(room => ((room.faces[1][0] - room.faces[0][0]).length() - thick).abs() < 1e-9)
  expect houses.any(cells => cells.doors.any(door => door.corners.size > 30))
  expect houses.any(cells => {
    cells.rooms[0].faces.any(face => {
      on_face = cells.doors.filter(door => {
        door.rooms.1 == 0
          and door.corners.all(corner => normal_of(face).dot(corner - face[0]).abs() < 1e-9)
      })

      Set.of(on_face.map(door => door.rooms.0)).size >= 3
    })
  })
}
