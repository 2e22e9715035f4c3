// Checks and tidies a floor's outline and its holes.

import vectors { Vec2 }
import ./basics { Axes, Bounds, Plane, Point, Tolerance, check_range }
import ./polygon { plane_through }
import ./segment { Segment, edges_of, for_near_pairs }
import ../problem { Problem }

pub type Floor {
  pub readonly plane: Plane,

  // The outline, and then the holes. Every corner is a real turn. Seen from the side that the plane
  // faces, the floor is on the left of every edge.
  pub readonly rings: List<List<Point>>,
}

// Corners that are off the outline's plane, by no more than the tolerance, are moved onto it.
pub fn Floor.new(outline: [Point], holes: [List<Point>], tolerance: Tolerance) -> Floor
    fails Problem {
  var given: List<List<Point>> = [in_standard_order(outline, tolerance)]
  for hole in holes { given.push(in_standard_order(hole, tolerance)) }

  plane = plane_through(given[0], tolerance)
  var rings = given.map(ring => tidied(flattened(ring, plane, tolerance), tolerance))
  check_apart(rings, tolerance)
  check_holes(rings, Axes.across(plane.normal), tolerance)
  for i, edit ring in rings {
    if runs_left(ring, plane.normal) != (i == 0) { ring.reverse() }
  }

  Floor { plane, rings }
}

// Whether there are no holes and no inner corners.
pub fn Floor.is_convex(self) -> Bool {
  [outline] = @rings else return false
  for i, corner in outline {
    (next, after) = (outline[(i + 1) % outline.size], outline[(i + 2) % outline.size])
    if (next - corner).cross(after - next).dot(@plane.normal) < 0.0 { return false }
  }

  true
}

// Starts a ring at its least corner, and goes on to the lesser of that one's neighbors. Nothing
// that's worked out from it can then depend on where it was started, or which way it ran.
fn in_standard_order(given: [Point], tolerance: Tolerance) -> List<Point> fails Problem {
  for corner in given { check_range(corner, tolerance) }

  ring = without_repeats(given, 0.0)
  if ring.size < 3 { fail :too_thin }

  first = ring.find_min_by(rank) else panic("it has corners")
  var turned = ring[first..] + ring[..first]
  if rank(turned[turned.size - 1]) < rank(turned[1]) { turned[1..].reverse() }
  turned
}

fn rank(corner: Point) -> (F64, F64, F64) { (corner.x, corner.y, corner.z) }

fn flattened(ring: [Point], plane: Plane, tolerance: Tolerance) -> List<Point> fails Problem {
  if ring.any(corner => plane.depth(corner).abs() > tolerance) { fail :not_flat }
  ring.map(corner => corner - plane.normal * plane.depth(corner))
}

// Corners that are all but exactly in line go first, so that none is kept in place of a real one.
fn tidied(ring: [Point], tolerance: Tolerance) -> List<Point> fails Problem {
  exact = straightened(ring, tolerance / 1000.0)
  kept = straightened(without_repeats(exact, tolerance), tolerance)
  _ = plane_through(kept, tolerance)  // This refuses a ring that's too thin.
  kept
}

fn without_repeats(ring: [Point], margin: F64) -> List<Point> {
  var kept = List<Point>()
  for corner in ring {
    if not (kept.last() is some(last) and (corner - last).length() <= margin) { kept.push(corner) }
  }

  while kept.size > 1 and (kept[kept.size - 1] - kept[0]).length() <= margin { _ = kept.pop() }
  kept
}

// Drops the corners that are on straight runs. All that a wall replaces has to be within the margin
// of it, or a fine curve would be dropped a corner at a time.
fn straightened(ring: [Point], margin: F64) -> List<Point> {
  twice = ring + ring
  var kept = List.filled_by(ring.size, i => i)

  // A pass never drops two in a row, so a long run is halved, and isn't gone over for each corner.
  while kept.size > 3 {
    var next = List<Int>(), has_dropped = false
    for at, corner in kept {
      before = next.last() else kept[kept.size - 1]
      after = kept.get(at + 1) else next[0]
      run = twice[before..=if after > before { after } else { after + ring.size }]
      wall = Segment { from: ring[before], to: ring[after] }
      has_dropped = not has_dropped and run.all(each => wall.distance(each) <= margin)
      if not has_dropped { next.push(corner) }
    }

    if next.size == kept.size { break }
    kept = next
  }

  kept.map(corner => ring[corner])
}

// Only two edges that share a corner may touch.
fn check_apart(rings: [List<Point>], tolerance: Tolerance) fails Problem {
  var edges = List<Segment>(), places = List<(Int, Int)>()
  for number, ring in rings {
    edges.append(edges_of(ring))
    for i in 0..ring.size { places.push((number, i)) }
  }

  for_near_pairs(edges, tolerance, (one, other, _) => {
    ((ring, i), (other_ring, j)) = (places[one], places[other])
    if ring != other_ring {
      fail if min(ring, other_ring) == 0 { Problem.hole_not_inside } else { Problem.holes_touch }
    }

    if 1 < (i - j).abs() < rings[ring].size - 1 { fail Problem.touches_itself }
  })
}

// The rings are apart, so one corner tells which side of another ring a hole is on.
fn check_holes(rings: [List<Point>], axes: Axes, tolerance: Tolerance) fails Problem {
  boxes = rings.map(ring => Bounds.around(ring, tolerance))
  for hole in 1..rings.size {
    corner = rings[hole][0]
    if not encloses(rings[0], corner, axes) { fail :hole_not_inside }

    for other in 1..rings.size {
      if other != hole and boxes[other].holds(corner) and encloses(rings[other], corner, axes) {
        fail :holes_touch
      }
    }
  }
}

fn encloses(ring: [Point], point: Point, axes: Axes) -> Bool {
  crossings = edges_of(ring).count(edge => {
    crosses_x_axis(axes.plot(edge.from - point), axes.plot(edge.to - point))
  })

  crossings % 2 == 1
}

// Whether an edge crosses the positive half of the x axis. An odd number of a floor's edges do if
// the origin is on the floor.
pub fn crosses_x_axis(from: Vec2<F64>, to: Vec2<F64>) -> Bool {
  (from.y > 0.0) != (to.y > 0.0) and (from.cross(to) > 0.0) == (to.y > 0.0)
}

// Whether a ring runs counterclockwise, seen from the side that the normal points to.
fn runs_left(ring: [Point], normal: Point) -> Bool {
  var area = 0.0
  for edge in edges_of(ring) {
    area += (edge.from - ring[0]).cross(edge.to - ring[0]).dot(normal)
  }

  area > 0.0
}
