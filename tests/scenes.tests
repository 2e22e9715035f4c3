// Small spaces that the tests share. In all of them, z is up.

import doorways {
  Move, Opening, Point, PortalId, RoomId, Sight, Space, Tolerance, View, Viewer, point,
}
import /samples/shapes { x_door, y_door }

// Adds a room that's 4 by 4 and 3 high, in a column and a row of a grid.
pub fn add_cell(edit space: Space, column: Int, row: Int) -> RoomId {
  corner = point(4.0 * F64(column), 4.0 * F64(row), 0.0)
  space.add_box(corner, corner + point(4.0, 4.0, 3.0))
}

pub data Scene { space: Space, rooms: List<RoomId>, doors: List<PortalId> }

// A row of cells along x. Each door is 2 high, and is given by its range of y.
pub fn corridor(spans: [(F64, F64)], tolerance: Tolerance = 1e-4) -> Scene {
  var space = Space(tolerance), rooms = List<RoomId>(), doors = List<PortalId>()
  for column in 0..=spans.size { rooms.push(add_cell(edit space, column, 0)) }
  for i, (from_y, to_y) in spans {
    doors.push(space.add_portal(rooms[i], rooms[i + 1], x_door(4.0 * F64(i + 1), from_y, to_y)))
  }

  Scene { space, rooms, doors }
}

// A square of cells with no walls between them. Each portal is too large by `overlap`.
pub fn open_grid(size: Int, overlap: F64 = 0.0) -> Scene {
  var space = Space(), rooms = List<RoomId>(), doors = List<PortalId>()
  for row in 0..size {
    for column in 0..size {
      room = add_cell(edit space, column, row)
      (x, y) = (4.0 * F64(column), 4.0 * F64(row))
      if column > 0 {
        corners = x_door(x, y - overlap, y + 4.0 + overlap, high: 3.0)
        doors.push(space.add_portal(rooms[rooms.size - 1], room, corners))
      }

      if row > 0 {
        corners = y_door(y, x - overlap, x + 4.0 + overlap, high: 3.0)
        doors.push(space.add_portal(rooms[rooms.size - size], room, corners))
      }

      rooms.push(room)
    }
  }

  Scene { space, rooms, doors }
}

// Looks level, toward this x and y, with a square view.
pub fn facing(x: F64, y: F64, degrees: F64 = 90.0) -> View {
  View(point(x, y, 0.0), point(0.0, 0.0, 1.0), degrees.to_radians(), 1.0)
}

pub fn Scene.viewer(self, position: Point) -> Viewer {
  @space.viewer_at(position) else panic("the position is in a room")
}

pub fn Scene.look(self, eye: Point, view: View) -> Sight { @space.look(@viewer(eye), view) }

pub fn numbers(sight: Sight) -> List<Int> { sight.rooms().map(room => Int(room)) }

pub fn has_corners(opening: Opening, expected: [Point]) -> Bool {
  :clipped(found) = opening.outline else return false
  found.size == expected.size and expected.all(a => found.any(b => (a - b).length() < 1e-12))
}

// Looks level, toward this x and y, with a wide picture.
pub fn toward(x: F64, y: F64) -> View { View(point(x, y, 0.0), point(0.0, 0.0, 1.0), 1.2, 1.5) }

// Whether a move ends in this way, at this position, in the room that has this number.
pub fn Scene.moves(self, from: Point, to: Point, how: Move, end: Point, room: Int) -> Bool {
  var viewer = @viewer(from)
  @space.move(edit viewer, to) == how
    and (viewer.position - end).length() < 1e-12
    and Int(viewer.room) == room
}

pub fn Scene.arrives(self, from: Point, to: Point, room: Int) -> Bool {
  @moves(from, to, :arrived, to, room)
}

// An opening that's around the eye has no area.
pub fn area_of(opening: Opening) -> F64 {
  :clipped(corners) = opening.outline else return 0.0
  var area = 0.0
  for i in 2..corners.size {
    area += (corners[i - 1] - corners[0]).cross(corners[i] - corners[0]).length() / 2.0
  }

  area
}

pub fn area_into(sight: Sight, room: RoomId) -> F64 {
  var area = 0.0
  for opening in sight.openings_into(room) { area += area_of(opening) }
  area
}
