// Turns and moves a building, for the tests, the scripts and the benchmark.

import doorways { Point, point }

// Where a building's origin is, and which way its own axes point. Before it's put there, it leans
// along its x by this much for each unit of its z.
pub data Site { origin: Point = Point.zero(), x: Point, y: Point, z: Point, lean: F64 = 0.0 }

// Turns a building about the z axis, by an angle in radians.
pub fn Site.turned(angle: F64, origin: Point = Point.zero(), lean: F64 = 0.0) -> Site {
  x = point(angle.cos(), angle.sin(), 0.0)
  Site { origin, x, y: point(-x.y, x.x, 0.0), z: point(0.0, 0.0, 1.0), lean }
}

// Some tests depend on the last digits, and so on the order of these sums.
pub fn Site.place(self, at: Point) -> Point {
  @origin + @x * (at.x + at.z * @lean) + @y * at.y + @z * at.z
}

pub fn Site.place_all(self, corners: [Point]) -> List<Point> { corners.map(at => @place(at)) }

pub fn Site.turn(self, direction: Point) -> Point {
  Site { ..self, origin: Point.zero() }.place(direction)
}
