// Long rooms that stand side by side, with round windows in the wall where x is 4.

import doorways { Point, PortalId, RoomId, Space, Tolerance, View, point }
import math { tau }
import ./shapes { rectangle, x_door }
import ./site { Site }

// An origin that's at map coordinates.
pub const on_map = point(500000.0, 5000000.0, 0.0)

pub table Rounding | tolerance: Tolerance {
  exact            | 1e-4
  to_f32           | 1e-4
  to_millimeters   | 0.005
}

pub data Gallery {
  site: Site,
  rounding: Rounding = :exact,
  windows: Size = 80,

  // A pillar makes a room a floor plan, and not a prism.
  has_pillars: Bool = false,
}

// Two rooms with a door and the windows between them, and boxes that nothing leads to. The middle
// of the door is where y is 1, and there's solid wall where it's 2.
pub fn Gallery.build(self, boxes: Size) -> Space {
  var space = Space(@rounding.tolerance)
  rooms = [0.0, 4.0].map(x => @add_room(edit space, x))
  _ = space.add_portal(rooms[0], rooms[1], @drawn(x_door(4.0, 0.5, 1.5)))
  _ = @add_windows(edit space, rooms[0], rooms[1])
  for i in 0..boxes {
    _ = space.add_box(point(F64(i), 0.0, 10.0), point(F64(i + 1), 1.0, 11.0))
  }

  space
}

// Adds a room that's 4 wide, from this x on.
pub fn Gallery.add_room(self, edit space: Space, x: F64) -> RoomId {
  end = 4.0 + 2.0 * F64(@windows)
  (floor, rise) = (@drawn(rectangle(x, 0.0, x + 4.0, end)), @site.turn(point(0.0, 0.0, 3.0)))
  if not @has_pillars { return space.add_prism(floor, rise) }

  space.add_floor_plan(floor, [@drawn(rectangle(x + 1.0, end - 2.0, x + 2.0, end - 1.0))], rise)
}

pub fn Gallery.add_windows(self, edit space: Space, one: RoomId, other: RoomId) -> List<PortalId> {
  List.filled_by(@windows, number => space.add_portal(one, other, @drawn(round_window(number))))
}

// It takes in the windows, from anywhere along their wall that comes before them.
pub fn Gallery.view(self) -> View {
  View(@site.turn(point(1.0, 1.0, 0.0)), point(0.0, 0.0, 1.0), 1.2, 1.5)
}

pub fn Gallery.drawn(self, corners: [Point]) -> List<Point> {
  @site.place_all(corners).map(corner => match @rounding {
    :exact => corner
    :to_f32 => corner.to_f32().to_f64()
    :to_millimeters => corner.map(x => (x * 1000.0).round() / 1000.0)
  })
}

fn round_window(number: Int) -> List<Point> {
  List.filled_by(12, k => {
    angle = F64(k) * tau / 12.0
    point(4.0, 3.0 + 2.0 * F64(number) + 0.7 * angle.sin(), 1.5 + 0.7 * angle.cos())
  })
}
