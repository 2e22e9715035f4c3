// Directions from an eye in a floor plan, and the upright planes that run along them.

import vectors { Vec2 }
import ./basics { Point, unit }
import ./extrusion { Extrusion, WallNumber }

// A direction from the eye, in the plan: toward the corner where a wall starts, or parallel to a
// wall, the way that it runs or the other way.
pub type Bearing = corner(WallNumber) | along(WallNumber) | against(WallNumber)

pub fn Bearing.spot(self, room: Extrusion, eye: Point) -> Vec2<F64> {
  room.axes.plot(match self {
    :corner(wall) => room.walls[wall].plane.point - eye
    :along(wall) => room.walls[wall].along
    :against(wall) => -room.walls[wall].along
  })
}

// A side of some sight lines: a plane through the eye that runs along the rise. Each has one name.
pub type Flank =
  // It goes through the corner where a wall starts, which is on the lines' left, or their right.
  | left(WallNumber)
  | right(WallNumber)
  // It's parallel to a wall, and the lines are in front of it, or behind.
  | before(WallNumber)
  | behind(WallNumber)

// The right and left flanks of the lines between two bearings. A room is on the left of each wall.
pub fn flanks_between(right: Bearing, left: Bearing) -> [Flank; 2] {
  [
    match right {
      :corner(wall) => :right(wall)
      :along(wall) => :before(wall)
      :against(wall) => :behind(wall)
    },
    match left {
      :corner(wall) => :left(wall)
      :along(wall) => :behind(wall)
      :against(wall) => :before(wall)
    },
  ]
}

// The unit normal, which faces the lines.
pub fn Flank.normal(self, room: Extrusion, eye: Point) -> Point {
  spot = room.axes.plot(match self {
    :left(wall) | :right(wall) => room.walls[wall].plane.point - eye
    :before(wall) | :behind(wall) => room.walls[wall].along
  })

  scaled = spot / spot.max_abs_component()  // A tiny offset's length would round to 0.
  leftward = unit(room.axes.y * scaled.x - room.axes.x * scaled.y)
  if self is :right(_) | :before(_) { leftward } else { -leftward }
}
