import random
import vectors { vec3 }

const tolerance = 1e-4

fn flat(points: [(F64, F64)]) -> List<Point> { points.map(((x, y)) => vec3(x, y, 0.0)) }

const square = flat([(0.0, 0.0), (2.0, 0.0), (2.0, 2.0), (0.0, 2.0)])

test "corners may come in any order, and be repeated or in line" {
  given = flat([(2.0, 2.0), (0.0, 0.0), (1.0, 0.0), (2.0, 0.0), (0.0, 2.0), (0.0, 0.0)])
  polygon = Polygon(given, tolerance)
  expect polygon.corners.size == 4 and square.all(corner => polygon.corners.has(corner))
}

test "a shape that isn't a flat convex polygon is refused" {
  expect Polygon([], tolerance) fails :too_thin
  expect Polygon(flat([(1.0, 1.0), (1.0, 1.0), (1.0, 1.0)]), tolerance) fails :too_thin
  expect Polygon(flat([(0.0, 0.0), (1.0, 0.00005), (2.0, 0.0)]), tolerance) fails :too_thin
  expect Polygon(square + [vec3(1.0, 0.0, 0.001)], tolerance) fails :not_flat
  expect Polygon(square + [vec3(1.0, 1.9, 0.0)], tolerance) fails :not_convex

  bad = each(F64.nan(), F64.infinity(), -2e8)
  expect Polygon(square + [vec3(bad, 0.0, 0.0)], tolerance) fails :out_of_range
}

test "a corner that's slightly off the plane is moved onto it" {
  polygon = Polygon(square + [vec3(1.0, 2.5, 0.00001)], tolerance)
  expect polygon.corners.size == 5
  expect polygon.corners.all(corner => polygon.plane.depth(corner).abs() < 1e-15)
}

test "a point is near a polygon only within the margin" {
  polygon = Polygon(square, tolerance)
  expect polygon.is_near(vec3(1.0, 1.0, -0.09), 0.1) and polygon.is_near(vec3(2.09, 1.0, 0.0), 0.1)
  expect not polygon.is_near(vec3(1.0, 1.0, 0.11), 0.1)
  expect not polygon.is_near(vec3(2.11, 1.0, 0.0), 0.1)

  needle = Polygon(flat([(0.0, 0.01), (0.0, -0.01), (10.0, 0.0)]), tolerance)
  expect not needle.is_near(vec3(11.0, 0.0, 0.0), 0.1)
  expect needle.is_near(vec3(10.09, 0.0, 0.0), 0.1)
    and not needle.is_near(vec3(10.11, 0.0, 0.0), 0.1)
}

test "a tilted polygon's edges hold its corners tightly, even if some nearly coincide" (seed: u64) {
  var rng = random.new(seed), given = List<Point>()
  x_axis = unit(vec3(rng.normal(), rng.normal(), rng.normal()))
  y_axis = unit(x_axis.cross(vec3(rng.normal(), rng.normal(), rng.normal())))
  count = rng.between(3, 9)
  for i in 0..count {
    angle = 6.28 * F64(i) / F64(count)
    corner = x_axis * angle.cos() + y_axis * angle.sin()
    given.push(corner)
    given.push(corner + vec3(rng.normal(), rng.normal(), rng.normal()) * 1e-16)
  }

  rng.shuffle(edit given)
  polygon = Polygon(given, tolerance)
  for corner in given {
    expect polygon.is_near(corner, 1e-14)
    expect not polygon.is_near(corner * 1.000001, 1e-14)
  }
}

test "the farther off a point is, the farther from the plane a tilt can reach it" {
  // It's 10 times as far from the middle as the edge is.
  polygon = Polygon(square, tolerance)
  (height, is_reached) = each((0.019, true), (-0.019, true), (0.021, false))
  expect polygon.could_tilt_to(vec3(11.0, 1.0, height), 0.001) == is_reached
}
