// Flat convex polygons, which portals and the faces of rooms are made of.

import vectors { Vec2 }
import ./basics { Axes, Bounds, Plane, Point, Tolerance, check_range, farthest, unit }
import ../problem { Problem }

pub type Polygon {
  pub readonly plane: Plane,

  // In order around the outline.
  pub readonly corners: List<Point>,

  // Edge i runs from corner i to the next. Its plane is at right angles to the polygon's, and faces
  // inward.
  pub readonly edges: List<Plane>,

  // The farthest that a corner was moved to put it in the plane.
  pub readonly warp: F64,
}

// The corners may come in any order. Those that are off the plane, by no more than the tolerance,
// are moved onto it.
pub fn Polygon.new(given: [Point], tolerance: Tolerance) -> Polygon fails Problem {
  for corner in given { check_range(corner, tolerance) }

  polygon = convex_hull(given, plane_through(given, tolerance))
  if given.any(corner => polygon.edges.all(edge => edge.depth(corner) > tolerance)) {
    fail :not_convex
  }

  polygon
}

// The plane goes through three corners that are far apart, since those tilt it least.
pub fn plane_through(corners: [Point], tolerance: Tolerance) -> Plane fails Problem {
  if corners.size < 3 { fail :too_thin }

  start = farthest(corners, corner => (corner - corners[0]).length())
  end = farthest(corners, corner => (corner - start).length())
  along = (end - start).normalize() else fail :too_thin
  apex = farthest(corners, corner => along.cross(corner - start).length())
  if along.cross(apex - start).length() <= tolerance { fail :too_thin }

  plane = Plane { point: start, normal: unit(along.cross(apex - start)) }
  if corners.any(corner => plane.depth(corner).abs() > tolerance) { fail :not_flat }
  plane
}

// How far from this opening a position may be, and still be in its doorway. A position may be
// outside a room by the tolerance, and so may an opening, which makes twice that. Flattening the
// opening may have moved it farther still.
pub fn Polygon.doorway_margin(self, tolerance: Tolerance) -> F64 { 2.0 * tolerance + @warp }

// Whether the point is within the margin of the polygon's plane, and of its outline.
pub fn Polygon.is_near(self, point: Point, margin: F64) -> Bool {
  @plane.depth(point).abs() <= margin
    and @distance_outside(point) <= margin
    // At a sharp corner, the edges' margins meet far beyond the tip.
    and Bounds.around(@corners, margin).holds(point)
}

// How far the point is beyond the edge that it's farthest beyond, or 0 if it's within them all.
pub fn Polygon.distance_outside(self, point: Point) -> F64 {
  var distance = 0.0
  for edge in @edges { distance = max(distance, -edge.depth(point)) }
  distance
}

// Whether the plane might pass through a point, if no corner were moved by more than the margin. A
// point that's so many times as far from the middle as an edge is has as many times the leverage.
pub fn Polygon.could_tilt_to(self, point: Point, margin: F64) -> Bool {
  (center, depth) = (@middle(), @plane.depth(point).abs())
  @edges.any(edge => depth * edge.depth(center) <= 2.0 * margin * edge.normal.dot(center - point))
}

// Turns the plane to face a direction. The corners stay in the same order.
pub fn Polygon.turned_toward(take self, direction: Point) -> Polygon {
  Polygon { ..self, plane: @plane.turned_toward(direction) }
}

pub fn Polygon.middle(self) -> Point {
  var sum = Point.zero()
  for corner in @corners { sum += corner - @corners[0] }
  @corners[0] + sum / F64(@corners.size)
}

// A corner, and where it is in the plane's own two dimensions.
data Plotted { corner: Point, at: Vec2<F64> }

// This is Andrew's monotone chain. The order, the turns and the edges all come from the same 2D
// numbers, so they agree even about corners that only rounding tells apart.
fn convex_hull(points: [Point], plane: Plane) -> Polygon {
  axes = Axes.across(plane.normal)
  var plotted = points.map(point => Plotted {
    corner: point - plane.normal * plane.depth(point),
    at: axes.plot(point - plane.point),
  })

  plotted.sort_with((a, b) => a.at.x < b.at.x or (a.at.x == b.at.x and a.at.y < b.at.y))
  outline = left_turns(plotted) + left_turns(plotted.reversed())
  edges = List.filled_by(outline.size, i => {
    step = outline[(i + 1) % outline.size].at - outline[i].at
    scaled = step / step.max_abs_component()  // A tiny step's length would round to 0.
    Plane { point: outline[i].corner, normal: unit(axes.y * scaled.x - axes.x * scaled.y) }
  })

  warp = plane.depth(farthest(points, point => plane.depth(point).abs())).abs()
  Polygon { plane, corners: outline.map(each => each.corner), edges, warp }
}

// Returns half of the outline: the first point, and those where a path to the last one turns left.
fn left_turns(points: [Plotted]) -> List<Plotted> {
  var kept = List<Plotted>()
  kept.reserve(points.size)
  for point in points {
    while kept.size >= 2 {
      turn = kept[kept.size - 1].at
      if (turn - kept[kept.size - 2].at).cross(point.at - turn) > 0.0 { break }
      _ = kept.pop()
    }

    kept.push(point)
  }

  _ = kept.pop()
  kept
}
