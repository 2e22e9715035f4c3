// Points, planes and axis-aligned boxes.

import vectors { Vec2, Vec3, vec2, vec3 }
import ../problem { Problem }

// A position or a direction.
pub type Point = Vec3<F64>

// How far apart two things may be and still count as touching. The range keeps the squares of
// areas from overflowing or vanishing.
pub type Tolerance = F64 where 1e-30 <= it <= 1e30

// An F64 has about 16 digits, so farther out than this many tolerances, rounding would start to
// use up the tolerance.
const max_tolerances = 1e12

pub fn check_range(point: Point, tolerance: Tolerance) fails Problem {
  if not point.is_finite() or point.max_abs_component() > tolerance * max_tolerances {
    fail :out_of_range
  }
}

// The normal has length 1. Keeping a point, and not an offset from the origin, keeps depths
// accurate in a building that's far from the origin.
pub data Plane { point: Point, normal: Point }

// The distance from the plane, which is positive on the side that the normal points to.
pub fn Plane.depth(self, point: Point) -> F64 { @normal.dot(point - @point) }

pub fn Plane.way_from(self, point: Point) -> Point { @normal * -@depth(point) }

pub fn Plane.flipped(self) -> Plane { Plane { point: @point, normal: -@normal } }

pub fn Plane.turned_toward(self, direction: Point) -> Plane {
  if @normal.dot(direction) > 0.0 { self } else { @flipped() }
}

// Two directions of length 1, at right angles.
pub data Axes { x: Point, y: Point }

// Seen from the side that this unit direction points to, y is counterclockwise from x.
pub fn Axes.across(direction: Point) -> Axes {
  x = direction.unit_perpendicular() else panic("the direction has length 1")
  Axes { x, y: direction.cross(x) }
}

pub fn Axes.plot(self, offset: Point) -> Vec2<F64> { vec2(@x.dot(offset), @y.dot(offset)) }

pub data Bounds { low: Point, high: Point }

pub fn Bounds.around(points: [Point], margin: F64) -> Bounds {
  require not points.is_empty()

  var low = points[0], high = points[0]
  for point in points {
    low = low.min(point)
    high = high.max(point)
  }

  padding = vec3(margin, margin, margin)
  Bounds { low: low - padding, high: high + padding }
}

pub fn Bounds.holds(self, point: Point) -> Bool {
  @low.x <= point.x <= @high.x and @low.y <= point.y <= @high.y and @low.z <= point.z <= @high.z
}

pub fn Bounds.union(self, other: Bounds) -> Bounds {
  claim every point: Point {
    if @holds(point) { result.holds(point) }
  }

  Bounds { low: @low.min(other.low), high: @high.max(other.high) }
}

pub fn Bounds.overlap(self, other: Bounds) -> Bounds? {
  (low, high) = (@low.max(other.low), @high.min(other.high))
  if low.x <= high.x and low.y <= high.y and low.z <= high.z { Bounds { low, high } } else { none }
}

// They face inward.
pub fn Bounds.sides(self) -> [Plane; 6] {
  (x, y, z) = (vec3(1.0, 0.0, 0.0), vec3(0.0, 1.0, 0.0), vec3(0.0, 0.0, 1.0))
  [
    Plane { point: @low, normal: x },
    Plane { point: @low, normal: y },
    Plane { point: @low, normal: z },
    Plane { point: @high, normal: -x },
    Plane { point: @high, normal: -y },
    Plane { point: @high, normal: -z },
  ]
}

// The corner that's farthest in a direction.
pub fn Bounds.corner_toward(self, direction: Point) -> Point {
  vec3(
    if direction.x > 0.0 { @high.x } else { @low.x },
    if direction.y > 0.0 { @high.y } else { @low.y },
    if direction.z > 0.0 { @high.z } else { @low.z },
  )
}

pub fn farthest(points: [Point], distance: fn(Point) -> F64) -> Point {
  points.max_by(distance) else panic("a shape has corners")
}

pub fn unit(direction: Point) -> Point {
  direction.normalize() else panic("the direction is known to have a length")
}
