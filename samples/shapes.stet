// The corners of floors and doors. In all of them, z is up.

import doorways { Point, point }

pub fn flat(points: [(F64, F64)], z: F64 = 0.0) -> List<Point> {
  points.map(((x, y)) => point(x, y, z))
}

pub fn rectangle(x: F64, y: F64, to_x: F64, to_y: F64, z: F64 = 0.0) -> List<Point> {
  flat([(x, y), (to_x, y), (to_x, to_y), (x, to_y)], z)
}

// An opening in a wall that x is constant along.
pub fn x_door(x: F64, from_y: F64, to_y: F64, low: F64 = 0.0, high: F64 = 2.0) -> List<Point> {
  [point(x, from_y, low), point(x, to_y, low), point(x, to_y, high), point(x, from_y, high)]
}

pub fn y_door(y: F64, from_x: F64, to_x: F64, low: F64 = 0.0, high: F64 = 2.0) -> List<Point> {
  x_door(y, from_x, to_x, low, high).map(corner => point(corner.y, corner.x, corner.z))
}
