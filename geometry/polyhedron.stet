// The shape of a convex room.

import vectors { vec3 }
import ./basics { Bounds, Plane, Point, Tolerance, check_range, farthest, unit }
import ./polygon { Polygon, plane_through }
import ../problem { Problem }

pub type Polyhedron {
  // They face inward. The floor and the ceiling count as walls.
  pub readonly walls: List<Plane>,

  // It's wider than the corners by the tolerance.
  pub readonly bounds: Bounds,
}

pub fn Polyhedron.box(corner: Point, opposite: Point, tolerance: Tolerance) -> Polyhedron {
  check_range(opposite, tolerance)
  floor = [
    corner,
    vec3(opposite.x, corner.y, corner.z),
    vec3(opposite.x, opposite.y, corner.z),
    vec3(corner.x, opposite.y, corner.z),
  ]

  Polyhedron.prism(floor, vec3(0.0, 0.0, opposite.z - corner.z), tolerance)
}

// The ceiling is the floor, moved by `rise`.
pub fn Polyhedron.prism(floor: [Point], rise: Point, tolerance: Tolerance) -> Polyhedron {
  base = Polygon(floor, tolerance)
  ceiling = base.corners.map(corner => corner + rise)
  for corner in ceiling { check_range(corner, tolerance) }
  if base.plane.normal.dot(rise).abs() <= tolerance { fail Problem.too_thin }

  up = toward(base.plane.normal, rise)
  var walls = sides_of(base, rise)
  walls.push(Plane { point: base.corners[0], normal: up })
  walls.push(Plane { point: ceiling[0], normal: -up })
  Polyhedron.within(walls, base.corners + ceiling, tolerance)
}

// The walls that a polygon's edges sweep out, as it's moved in a direction. They face inward.
pub fn sides_of(base: Polygon, direction: Point) -> List<Plane> {
  up = toward(base.plane.normal, direction)
  base.edges.map(edge => {
    along = edge.normal.cross(up)
    Plane { point: edge.point, normal: toward(unit(along.cross(direction)), edge.normal) }
  })
}

// The walls have to face inward, and meet at these corners.
pub fn Polyhedron.within(
  take walls: List<Plane>,
  corners: [Point],
  tolerance: Tolerance,
) -> Polyhedron {
  Polyhedron { walls, bounds: Bounds.around(corners, tolerance) }
}

// Each face is the corners of a flat convex polygon. A wall may be made of several faces.
pub fn Polyhedron.from_faces(given: [List<Point>], tolerance: Tolerance) -> Polyhedron {
  outlines = given.map(face => Polygon(face, tolerance))
  corners = given.flat_map(face => face)
  faces = outlines.map(outline => Face { outline, wall: wall_of(outline, corners, tolerance) })
  if not is_closed(faces, tolerance) { fail Problem.not_closed }
  Polyhedron { walls: faces.map(face => face.wall), bounds: Bounds.around(corners, tolerance) }
}

data Face { outline: Polygon, wall: Plane }

// The distance from the nearest wall, which is negative outside.
pub fn Polyhedron.depth(self, point: Point) -> F64 {
  var depth = F64.infinity()
  for wall in @walls { depth = min(depth, wall.depth(point)) }
  depth
}

pub fn Polyhedron.holds(self, point: Point, tolerance: Tolerance) -> Bool {
  @bounds.holds(point) and @depth(point) >= -tolerance
}

fn toward(normal: Point, direction: Point) -> Point {
  if normal.dot(direction) > 0.0 { normal } else { -normal }
}

// The plane that a face is in, and that the room's corners are in front of. Rounding can tilt a
// narrow face enough to cut off the far end of its own wall, so the plane is also put through each
// corner that it would cut off, for as long as the face stays in it.
fn wall_of(face: Polygon, corners: [Point], tolerance: Tolerance) -> Plane fails Problem {
  var wall = facing(corners, face.plane, tolerance), in_wall = copy face.corners
  var best = wall, best_depth = -F64.infinity()
  for _ in corners {
    hindmost = farthest(corners, corner => -wall.depth(corner))
    depth = wall.depth(hindmost)
    if depth > best_depth { (best, best_depth) = (wall, depth) }

    // A tilt mustn't use up the tolerance, or there'd be none left for a portal in the wall.
    if depth >= -tolerance / 2.0 or in_wall.has(hindmost) { break }

    in_wall.push(hindmost)
    wall = facing(corners, plane_through(in_wall, tolerance), tolerance) catch _ { break }
  }

  if best_depth < -tolerance { fail :not_convex }
  best
}

// Turns a plane toward the corner that's farthest from it.
fn facing(corners: [Point], plane: Plane, tolerance: Tolerance) -> Plane fails Problem {
  depth = plane.depth(farthest(corners, corner => plane.depth(corner).abs()))
  if depth.abs() <= tolerance { fail :too_thin }
  if depth > 0.0 { plane } else { plane.flipped() }
}

// Whether another face carries on from the middle of each face's every edge. One that only covers
// the same part of the wall doesn't count.
fn is_closed(faces: [Face], tolerance: Tolerance) -> Bool {
  for face in faces {
    corners = face.outline.corners
    for i, edge in face.outline.edges {
      middle = corners[i].mix(corners[(i + 1) % corners.size], 0.5)

      // Each of the two may have been flattened by the tolerance. The other is wider than that, so
      // unless it turns by over 60 degrees, it goes half as far past the edge.
      is_joined = faces.any(other => {
        other.outline.is_near(middle, 2.0 * tolerance)
          and (other.wall.normal.dot(face.wall.normal) < 0.5
            or other.outline.corners.any(corner => edge.depth(corner) < -tolerance / 2.0))
      })

      if not is_joined { return false }
    }
  }

  not faces.is_empty()
}
