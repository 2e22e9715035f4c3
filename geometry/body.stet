// The shape that a room was added with, of either kind.

import ./basics { Bounds, Plane, Point, Tolerance }
import ./extrusion { Extrusion }
import ./floor { Floor }
import ./passage { dead_end_in }
import ./polygon { Polygon }
import ./polyhedron { Polyhedron }
import ./segment { Segment, edges_of }

pub type Body = convex(Frozen<Polyhedron>) | plan(Frozen<Extrusion>)

pub fn Body.convex_of(take shape: Polyhedron) -> Body { :convex(Frozen.of(shape)) }

pub fn Body.raised(base: Floor, rise: Point, tolerance: Tolerance) -> Body {
  if base.is_convex() {
    return Body.convex_of(Polyhedron.prism(base.rings[0], rise, tolerance))
  }

  :plan(Frozen.of(Extrusion(base, rise, tolerance)))
}

pub fn Body.bounds(self) -> Bounds {
  match self {
    :convex(shape) => shape.bounds
    :plan(shape) => shape.bounds
  }
}

// They face inward. The floor and the ceiling count as walls.
pub fn Body.walls(self) -> List<Plane> {
  match self {
    :convex(shape) => shape.walls
    :plan(shape) => shape.walls.map(wall => wall.plane) + [shape.floor, shape.ceiling]
  }
}

pub fn Body.holds(self, point: Point, tolerance: Tolerance) -> Bool {
  match self {
    :convex(shape) => shape.holds(point, tolerance)
    :plan(shape) => shape.holds(point, tolerance)
  }
}

// The distance from the nearest wall, which is negative outside.
pub fn Body.depth(self, point: Point) -> F64 {
  match self {
    :convex(shape) => shape.depth(point)
    :plan(shape) => shape.depth(point)
  }
}

// The shortest way from a point to each wall. Where a wall is only known by its plane, the way may
// end outside the room.
pub fn Body.ways_to_walls(self, point: Point) -> List<Point> {
  match self {
    :convex(shape) => shape.walls.map(wall => wall.way_from(point))
    :plan(shape) => shape.walls.map(wall => wall.way_from(point))
      + [shape.floor.way_from(point), shape.ceiling.way_from(point)]
  }
}

// The walls that all of a polygon is on, to within the tolerance. A narrow portal beside a corner
// is on several, and so is one in a thin room. `corners` are those that the polygon was made from.
pub fn Body.walls_under(
  self,
  corners: [Point],
  polygon: Polygon,
  tolerance: Tolerance,
) -> List<Plane> {
  match self {
    :convex(shape) => {
      if not corners.all(corner => shape.holds(corner, tolerance)) { return [] }
      shape.walls.filter(wall => corners.all(corner => wall.depth(corner) <= tolerance))
    }
    :plan(shape) => plan_walls_under(shape, corners, polygon, tolerance)
  }
}

fn plan_walls_under(
  room: Extrusion,
  corners: [Point],
  polygon: Polygon,
  tolerance: Tolerance,
) -> List<Plane> {
  if corners.any(corner => room.depth_between_ends(corner) < -tolerance) { return [] }

  var under = room.walls.filter_map(wall => {
    is_under = corners.all(corner => {
      wall.plane.depth(corner).abs() <= tolerance
        and -tolerance <= wall.along.dot(corner - wall.plane.point) <= wall.length + tolerance
    })

    if is_under { wall.plane } else { none }
  })

  for end, lift in [Point.zero(), room.rise] {
    plane = [room.floor, room.ceiling][end]
    if corners.all(corner => plane.depth(corner) <= tolerance)
        and is_between_walls(room, polygon, lift, tolerance) {
      under.push(plane)
    }
  }

  under
}

// Whether all of a polygon is in the floor, once that's been lifted. Its corners don't settle this,
// since an inner corner may cut into it, or a pillar stand in it.
fn is_between_walls(room: Extrusion, polygon: Polygon, lift: Point, tolerance: Tolerance) -> Bool {
  is_cut = room.walls.any(wall => {
    foot = Segment { from: wall.plane.point + lift, to: room.walls[wall.next].plane.point + lift }
    foot.span_within(polygon.edges, -tolerance) is not none
  })

  // With no wall inside it, it's either all in the room or all in a hole.
  not is_cut and room.plan_holds(polygon.middle()) and edges_of(polygon.corners).all(edge => {
    room.plan_holds(edge.from) and dead_end_in(room, edge, 0.0, tolerance) is none
  })
}

// A fit is the cosine of the angle between a portal and a wall. At 60 degrees or more, the portal
// only stands beside the wall, and isn't in it.
pub const least_fit = 0.5

// The walls of a floor plan that a portal is in, given its normal that faces the room. The floor
// and the ceiling count as walls.
pub fn walls_around(
  room: Extrusion,
  corners: [Point],
  inward: Point,
  tolerance: Tolerance,
) -> List<Plane> {
  ends = [room.floor, room.ceiling].filter(end => is_around(end, corners, inward, tolerance))
  ends + pierced_walls(room, corners, inward, tolerance).map(i => room.walls[i].plane)
}

// A portal's corner may be two tolerances off its wall's plane, as `is_around` says, and as far
// past the wall's end. That's 2.83 tolerances from the wall, and this leaves a little for rounding.
const portal_reach = 3.0

// The numbers of the walls that a portal is in, apart from the floor and the ceiling.
pub fn pierced_walls(
  room: Extrusion,
  corners: [Point],
  inward: Point,
  tolerance: Tolerance,
) -> List<Size> {
  room.wall_numbers().filter(i => {
    is_around(room.walls[i].plane, corners, inward, tolerance)
      and corners.all(corner => room.walls[i].distance(corner) <= portal_reach * tolerance)
  })
}

// A corner may have been off the wall by the tolerance, and been moved as far again.
pub fn is_around(wall: Plane, corners: [Point], inward: Point, tolerance: Tolerance) -> Bool {
  wall.normal.dot(inward) > least_fit
    and corners.all(corner => wall.depth(corner) <= 2.0 * tolerance)
}
