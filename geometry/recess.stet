// The space in a thick wall, between an opening and the room that's behind it.

import ./basics { Plane, Point, Tolerance }
import ./body { Body }
import ./polygon { Polygon }
import ./polyhedron { Polyhedron, sides_of }
import ./segment { Segment, edges_of }

pub type Recess {
  // It's convex.
  pub readonly body: Body,

  // Its sides, and then the end that has the opening. They face inward.
  walls: List<Plane>,
  edges: List<Segment>,

  // The unit direction from the opening to the mouth.
  direction: Point,

  // The end that's open to the room, and that end's plane, which faces the room.
  pub readonly mouth: Polygon,
  pub readonly landing: Plane,

  // What's within the tolerance of all these planes is in the mouth, and so in the room as well.
  pub readonly threshold: List<Plane>,
}

// Runs from an opening, in a unit direction, until it meets a room. Returns none unless all of it
// lands on one wall, within the thickness, and meets no other part of the room on the way.
pub fn Recess.toward(
  room: Body,
  opening: Polygon,
  direction: Point,
  thickest: F64,
  tolerance: Tolerance,
) -> Recess? {
  mouths =
    room.walls().filter_map(wall => mouth_on(room, wall, opening, direction, thickest, tolerance))
  mouth = try mouths.min_by(each => direction.dot(each.corners[0] - opening.corners[0]))
  landing = mouth.outline.plane.turned_toward(direction)
  walls = sides_of(opening, direction) + [opening.plane.turned_toward(direction)]
  shape = Polyhedron.within(walls + [landing.flipped()], opening.corners + mouth.corners, tolerance)
  if cuts_into(room, shape, tolerance) { return none }

  lengthwise = List.filled_by(opening.corners.size, i => Segment {
    from: opening.corners[i],
    to: mouth.corners[i],
  })

  Recess {
    threshold: [landing] + shape.walls + shape.bounds.sides(),
    body: Body.convex_of(shape),
    walls,
    edges: edges_of(opening.corners) + edges_of(mouth.corners) + lengthwise,
    direction,
    mouth: mouth.outline,
    landing,
  }
}

// The corners are in the same order as the opening's.
data Mouth { corners: List<Point>, outline: Polygon }

fn mouth_on(
  room: Body,
  wall: Plane,
  opening: Polygon,
  direction: Point,
  thickest: F64,
  tolerance: Tolerance,
) -> Mouth? {
  slope = wall.normal.dot(direction)
  if slope <= 0.0 { return none }

  var corners = List<Point>()
  for corner in opening.corners {
    thickness = -wall.depth(corner) / slope
    if not (-tolerance <= thickness <= thickest + tolerance) { return none }
    corners.push(corner + direction * thickness)
  }

  // On a wall that's all but edge-on, the corners may be out of range.
  outline = Polygon(corners, tolerance) catch _ { return none }
  if not room.walls_under(corners, outline, tolerance).has(wall) { return none }
  Mouth { corners, outline }
}

// Whether a wall of the room is inside a shape by more than the tolerance. A convex room is all in
// front of the wall that's landed on.
fn cuts_into(room: Body, shape: Polyhedron, tolerance: Tolerance) -> Bool {
  :plan(plan) = room else return false
  plan.walls.any(wall => {
    (from, to) = (wall.plane.point, plan.walls[wall.next].plane.point)
    var face: List<Point> = [from, to, to + plan.rise, from + plan.rise]
    for side in shape.walls { face = part_before(face, side, tolerance) }
    not face.is_empty()
  })
}

// The part of a convex polygon that's in front of a plane by more than the margin.
fn part_before(corners: [Point], plane: Plane, margin: F64) -> List<Point> {
  var kept = List<Point>()
  for edge in edges_of(corners) {
    (here, there) = (plane.depth(edge.from) - margin, plane.depth(edge.to) - margin)
    if here > 0.0 { kept.push(edge.from) }
    if (here > 0.0) != (there > 0.0) { kept.push(edge.at(here / (here - there))) }
  }

  kept
}

// The distance from the nearest wall. The mouth isn't one, though its rim is.
pub fn Recess.distance(self, point: Point) -> F64 {
  var nearest = F64.infinity()
  for edge in @edges { nearest = min(nearest, edge.distance(point)) }
  for wall in @walls {
    foot = point + wall.way_from(point)
    is_on_wall =
      @landing.depth(foot) <= 0.0 and @walls.all(other => other == wall or other.depth(foot) >= 0.0)
    if is_on_wall { nearest = min(nearest, wall.depth(point).abs()) }
  }

  nearest
}

// Whether a point is behind none of the walls, and at most the tolerance out of the mouth.
pub fn Recess.surrounds(self, point: Point, tolerance: Tolerance) -> Bool {
  @landing.depth(point) <= tolerance and @walls.all(wall => wall.depth(point) >= 0.0)
}

// Whether an eye is in the mouth. It has a doorway's margin, and more where the mouth is slanted.
pub fn Recess.has_in_mouth(self, eye: Point, tolerance: Tolerance) -> Bool {
  @mouth.is_near(eye, 2.0 * tolerance) or @threshold.all(plane => plane.depth(eye) >= -tolerance)
}

// An eye in the recess may be behind a side, and its lines may pass the rim before they're out of
// that. This is the mouth as it would be if its sides were moved back to the eye, if any has to be.
pub fn Recess.widened_mouth(self, eye: Point, tolerance: Tolerance) -> Polygon? {
  var foot = eye
  for side in @walls[..@walls.size - 1] {
    if side.depth(foot) < 0.0 { foot += side.way_from(foot) }
  }

  if foot == eye { return none }

  aside = eye - foot
  shift = aside - @direction * (@landing.normal.dot(aside) / @landing.normal.dot(@direction))

  // At the very end of the range, it can't be widened.
  Polygon(@mouth.corners + @mouth.corners.map(corner => corner + shift), tolerance) catch _ { none }
}

// Whether two recesses overlap, or come within the tolerance of each other.
pub fn Recess.touches(self, other: Recess, tolerance: Tolerance) -> Bool {
  @body.bounds().overlap(other.body.bounds()) is not none
    and (@is_met_by(other.edges, tolerance) or other.is_met_by(@edges, tolerance))
}

// Two convex shapes are nearest at a corner of one, or where an edge of each passes the other's.
fn Recess.is_met_by(self, edges: [Segment], tolerance: Tolerance) -> Bool {
  faces = @body.walls()
  edges.any(edge => {
    edge.span_within(faces, 0.0) is not none
      or @distance(edge.from) <= tolerance
      or @opens_at(edge.from, tolerance)
      or @edges.any(own => own.gap(edge) <= tolerance)
  })
}

// Whether a point is inside the mouth's rim, and within the tolerance of its plane.
pub fn Recess.opens_at(self, point: Point, tolerance: Tolerance) -> Bool {
  @landing.depth(point).abs() <= tolerance and @mouth.distance_outside(point) == 0.0
}
