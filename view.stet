// The shape and direction of a viewing pyramid.

import math { pi }
import ./geometry/basics { Point }
import ./geometry/clipping { grazing }
import ./problem { Problem }

// The pyramid starts at the eye, and has no near or far plane.
pub type View {
  // The unit normals of its four sides, which face inward.
  internal readonly sides: [Point; 4],

  // Unit directions toward the picture's corners, the middles of its sides, and its center. If part
  // of the view points across a plane, one of these does by at least half as much. The corners
  // alone wouldn't do, since a very wide view's all but lie in one plane.
  internal readonly rays: [Point; 9],
}

// `angle` is the field of view from the bottom of the picture to its top, in radians. `aspect` is
// the picture's width divided by its height. `up` needn't be at right angles to `forward`.
pub fn View.new(forward: Point, up: Point, angle: F64, aspect: F64) -> View fails Problem {
  if not (0.0 < angle < pi and 0.0 < aspect and aspect.is_finite()) { fail :bad_field_of_view }

  ahead = direction(forward)
  sideways = ahead.cross(direction(up))

  // Otherwise rounding would choose which way up the picture is.
  if sideways.length() <= grazing { fail :bad_direction }

  above = direction(sideways.cross(ahead))
  right = ahead.cross(above)

  vertical = angle / 2.0
  horizontal = (aspect * vertical.tan()).atan()
  (x, y) = (right * horizontal.tan(), above * vertical.tan())
  View {
    sides: [
      ahead * horizontal.sin() + right * horizontal.cos(),
      ahead * horizontal.sin() - right * horizontal.cos(),
      ahead * vertical.sin() + above * vertical.cos(),
      ahead * vertical.sin() - above * vertical.cos(),
    ],
    rays: [
      direction(ahead + x + y),
      direction(ahead + x - y),
      direction(ahead - x + y),
      direction(ahead - x - y),
      direction(ahead + x),
      direction(ahead - x),
      direction(ahead + y),
      direction(ahead - y),
      ahead,
    ],
  }
}

// Scaling first keeps the length of a huge or tiny vector from overflowing or vanishing.
fn direction(vector: Point) -> Point fails Problem {
  (vector / vector.max_abs_component()).normalize() else fail :bad_direction
}
