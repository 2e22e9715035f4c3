// Floor plans that the tests share.

import vectors { vec3 }
import ./basics { Point }
import ./extrusion { Extrusion }
import ./floor { Floor }

pub const tolerance = 1e-4

pub fn flat(points: [(F64, F64)]) -> List<Point> { points.map(((x, y)) => vec3(x, y, 0.0)) }

pub fn square(x: F64, y: F64, side: F64) -> List<Point> {
  flat([(x, y), (x + side, y), (x + side, y + side), (x, y + side)])
}

pub const garage = square(0.0, 0.0, 10.0)
pub const pillar = square(4.0, 4.0, 2.0)
pub const hall = flat([(0.0, 0.0), (8.0, 0.0), (8.0, 2.0), (2.0, 2.0), (2.0, 8.0), (0.0, 8.0)])

// Holes that are 1.5 tolerances thick where y is 5.
pub const slit = flat([(5.0, 2.0), (5.00015, 2.0), (5.00015, 8.0), (5.0, 8.0)])
pub const needle = flat([(5.0, 2.0), (5.0003, 8.0), (5.0, 8.0)])

pub fn raised(
  outline: [Point],
  holes: [List<Point>],
  rise: Point = vec3(0.0, 0.0, 3.0),
) -> Extrusion {
  Extrusion(Floor(outline, holes, tolerance), rise, tolerance)
}
