// The shape of a convex room.

import vectors { vec3 }
import ./basics { Bounds, Plane, Point, Tolerance, check_range, farthest, unit }
import ./polygon { Polygon }
import ../problem { Problem }

pub type Polyhedron {
  // They face inward. The floor and the ceiling count as walls.
  pub readonly walls: List<Plane>,

  // It's wider than the corners by the tolerance.
  pub readonly bounds: Bounds,
}

pub fn Polyhedron.box(corner: Point, opposite: Point, tolerance: Tolerance) -> Polyhedron {
  check_range(opposite, tolerance)
  floor = [
    corner,
    vec3(opposite.x, corner.y, corner.z),
    vec3(opposite.x, opposite.y, corner.z),
    vec3(corner.x, opposite.y, corner.z),
  ]

  Polyhedron.prism(floor, vec3(0.0, 0.0, opposite.z - corner.z), tolerance)
}

// The ceiling is the floor, moved by `rise`.
pub fn Polyhedron.prism(floor: [Point], rise: Point, tolerance: Tolerance) -> Polyhedron {
  base = Polygon(floor, tolerance)
  ceiling = base.corners.map(corner => corner + rise)
  for corner in ceiling { check_range(corner, tolerance) }
  if base.plane.normal.dot(rise).abs() <= tolerance { fail Problem.too_thin }

  up = toward(base.plane.normal, rise)
  var walls = base.edges.map(edge => {
    along = edge.normal.cross(up)
    Plane { point: edge.point, normal: toward(unit(along.cross(rise)), edge.normal) }
  })

  walls.push(Plane { point: base.corners[0], normal: up })
  walls.push(Plane { point: ceiling[0], normal: -up })
  Polyhedron { walls, bounds: Bounds.around(base.corners + ceiling, tolerance) }
}

// Each face is the corners of a flat convex polygon. A wall may be made of several faces.
pub fn Polyhedron.from_faces(faces: [List<Point>], tolerance: Tolerance) -> Polyhedron {
  polygons = faces.map(face => Polygon(face, tolerance))
  corners = faces.flat_map(face => face)
  walls = polygons.map(polygon => wall_facing(corners, polygon.plane, tolerance))
  if not is_closed(polygons, tolerance) { fail Problem.not_closed }
  Polyhedron { walls, bounds: Bounds.around(corners, tolerance) }
}

// The distance from the nearest wall, which is negative outside.
pub fn Polyhedron.depth(self, point: Point) -> F64 {
  var depth = F64.infinity()
  for wall in @walls { depth = min(depth, wall.depth(point)) }
  depth
}

pub fn Polyhedron.holds(self, point: Point, tolerance: Tolerance) -> Bool {
  @bounds.holds(point) and @depth(point) >= -tolerance
}

fn toward(normal: Point, direction: Point) -> Point {
  if normal.dot(direction) > 0.0 { normal } else { -normal }
}

// Turns a face's plane toward the room's corners, which all have to be on one side of it.
fn wall_facing(corners: [Point], plane: Plane, tolerance: Tolerance) -> Plane fails Problem {
  depth = plane.depth(farthest(corners, corner => plane.depth(corner).abs()))
  if depth.abs() <= tolerance { fail :too_thin }

  wall = if depth > 0.0 { plane } else { plane.flipped() }
  if corners.any(corner => wall.depth(corner) < -tolerance) { fail :not_convex }
  wall
}

// Whether the middle of each face's every edge touches another face.
fn is_closed(faces: [Polygon], tolerance: Tolerance) -> Bool {
  for face in faces {
    for i, corner in face.corners {
      middle = corner.mix(face.corners[(i + 1) % face.corners.size], 0.5)

      // One of them is this face. Each of the two may have been flattened by the tolerance.
      if faces.count(other => other.is_near(middle, 2.0 * tolerance)) < 2 { return false }
    }
  }

  not faces.is_empty()
}
