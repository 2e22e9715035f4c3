// Clips a polygon to a pyramid. Corners here are relative to the eye, so a side of the
// pyramid is just a normal.

import ./basics { Plane, Point }

// The angle, in radians, below which a gap is taken for rounding error. Without it, a view that
// only touches a frame would show the room behind, or not, by chance.
pub const grazing = 1e-12

// A corner that's within this angle of a side counts as on it, so an edge that lies along the side
// isn't split. It's far smaller than any gap that's kept, since it blurs where a thin one ends.
const blur = 4e-15

// `side` names the edge that runs from this corner to the next.
pub data Corner<Name: Plain> { at: Point, side: Name }

// Returns the unit normal of the side of a pyramid that goes through the eye and one edge of a
// polygon. The eye mustn't be in the polygon's plane.
//
// This blends the polygon's two planes that meet at that edge. A cross product of the edge's ends
// would lose its accuracy when they're close together, or the eye is nearly in line with them.
pub fn side_through(eye: Point, plane: Plane, edge: Plane) -> Point {
  depth = plane.depth(eye)
  normal = edge.normal * depth.abs() - plane.normal * (edge.depth(eye) * depth.sign())
  (normal / normal.max_abs_component()).normalize() else panic("the eye is off the plane")
}

// Keeps the part of a convex polygon that's inside one side of a pyramid, and gives any new edge
// that side's name. It leaves no corners if the polygon is outside, or only grazes the side.
pub inline fn clip<Name: Plain>(edit corners: List<Corner<Name>>, normal: Point, name: Name) {
  if corners.all(corner => normal.dot(corner.at) <= grazing * corner.at.max_abs_component()) {
    corners.clear()
  }

  if corners.all(corner => normal.dot(corner.at) >= 0.0 or depth(corner.at, normal) == 0.0) {
    return
  }

  var kept = List<Corner<Name>>()
  kept.reserve(corners.size + 1)
  var there = depth(corners[0].at, normal)
  for i, corner in corners {
    next = corners[if i + 1 < corners.size { i + 1 } else { 0 }].at
    here = replace(edit there, depth(next, normal))
    if here > 0.0 {
      kept.push(corner)
      if there < 0.0 {
        kept.push(Corner { at: crossing(corner.at, here, next, there), side: name })
      }
    } else if here == 0.0 {
      kept.push(Corner { at: corner.at, side: if there < 0.0 { name } else { corner.side } })
    } else if there > 0.0 {
      kept.push(Corner { at: crossing(next, there, corner.at, here), side: corner.side })
    }
  }

  corners = kept
}

// Puts the corners back in the space's own coordinates. It merges those that only rounding would
// tell apart there, since the edge between them would have no direction.
pub fn positions<Name: Plain>(corners: [Corner<Name>], eye: Point) -> List<Point> {
  var kept = List<Point>()
  for corner in corners {
    position = eye + corner.at
    rounding = blur * max(eye.max_abs_component(), corner.at.max_abs_component())
    if kept.all(other => (other - position).max_abs_component() > rounding) { kept.push(position) }
  }

  kept
}

pub fn middle<Name: Plain>(corners: [Corner<Name>]) -> Point {
  var sum = Point.zero()
  for corner in corners { sum += corner.at }
  sum / F64(corners.size)
}

// How far a point is inside a side, or 0 if it's on the side.
fn depth(point: Point, normal: Point) -> F64 {
  distance = normal.dot(point)
  if distance.abs() <= blur * point.max_abs_component() { 0.0 } else { distance }
}

// Where the edge between two points, at these depths, meets the side.
fn crossing(inside: Point, inside_depth: F64, outside: Point, outside_depth: F64) -> Point {
  inside + (outside - inside) * (inside_depth / (inside_depth - outside_depth))
}
