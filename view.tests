import vectors { vec3 }

const east = vec3(1.0, 0.0, 0.0)
const sky = vec3(0.0, 0.0, 1.0)

fn View.takes_in(self, x: F64, y: F64, z: F64) -> Bool {
  @sides.all(side => side.dot(vec3(x, y, z)) > 0.0)
}

test "the angle is vertical, and the aspect widens it" {
  scale = each(1.0, 1e-300, 1e300)
  view = View(east * scale, vec3(5.0, 0.0, 1.0) * scale, pi / 2.0, 2.0)
  sign = each(1.0, -1.0)
  expect view.takes_in(1.0, 1.99 * sign, 0.99 * sign)
  expect not view.takes_in(1.0, 2.01 * sign, 0.0) and not view.takes_in(1.0, 0.0, 1.01 * sign)
  expect not view.takes_in(-1.0, 0.0, 0.0)

  // There are as many rays as there are of these points.
  in_picture = vec3(1.0, each(-2.0, 0.0, 2.0), each(-1.0, 0.0, 1.0))
  expect view.rays.count(ray => (ray / ray.x.abs() - in_picture).length() < 1e-14) == 1
}

test "a view keeps its shape when it's very narrow or nearly flat" {
  (height, width) = (each(1e-9, 1.0, 1e9), each(1e-9, 1.0, 1e9))
  view = View(east, sky, 2.0 * height.atan(), width / height)
  sign = each(1.0, -1.0)
  (y, z) = (width * sign, height * sign)
  expect view.takes_in(1.0, 0.999 * y, 0.999 * z)
  expect not view.takes_in(1.0, 1.001 * y, 0.0) and not view.takes_in(1.0, 0.0, 1.001 * z)
}

test "a view with no direction is refused" {
  bad = east * each(0.0, F64.nan(), F64.infinity())
  expect View(bad, sky, 1.0, 1.0) fails :bad_direction
  expect View(east, bad, 1.0, 1.0) fails :bad_direction
  expect View(sky, -sky, 1.0, 1.0) fails :bad_direction
  expect View(vec3(1.0, 2.0, 3.0), vec3(0.1, 0.2, 0.3), 1.0, 1.0) fails :bad_direction
}

test "a view that isn't a pyramid is refused" {
  expect View(east, sky, each(0.0, -1.0, pi, 60.0, F64.nan()), 1.0) fails :bad_field_of_view
  expect View(east, sky, 1.0, each(0.0, -1.0, F64.infinity(), F64.nan())) fails :bad_field_of_view
}
