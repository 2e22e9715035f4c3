// The shape of a room that's raised from a floor plan, with inner corners or holes.
//
// Every wall runs along the rise, so most questions are about the plan that's seen by looking along
// it. Distances in that plan are true distances from the walls, even if the room leans.

import ./basics { Axes, Bounds, Plane, Point, Tolerance, check_range, unit }
import ./floor { Floor, crosses_x_axis }
import ./segment { Segment, edges_of, for_near_pairs }
import ../problem { Problem }

pub type Extrusion {
  pub readonly walls: List<Wall>,

  // They face inward.
  pub readonly floor: Plane,
  pub readonly ceiling: Plane,
  pub readonly rise: Point,

  // They're at right angles to the rise. In their plan, the room is on the left of every wall.
  pub readonly axes: Axes,

  // It's wider than the corners by the tolerance.
  pub readonly bounds: Bounds,
}

// It's half as large as a Size, which matters to a look, since that sorts and keeps very many.
pub type WallNumber = index of Extrusion.walls

pub data Wall {
  // It faces inward, and its point is the corner of the floor where the wall starts.
  plane: Plane,

  // The wall's direction and length in the plan.
  along: Point,
  length: F64,

  // The wall that starts where this one ends, and the one that ends where it starts.
  next: Size,
  previous: Size,

  // The wall's skin is all that's no more than the margin behind any of these planes. It's where a
  // position counts as in the room, whichever side of the wall it's really on.
  skin: List<Plane> = [],
  margin: F64,
}

pub fn Extrusion.new(base: Floor, rise: Point, tolerance: Tolerance) -> Extrusion fails Problem {
  corners = base.rings.flat_map(ring => ring)
  top = corners.map(corner => corner + rise)
  for corner in top { check_range(corner, tolerance) }

  height = base.plane.normal.dot(rise)
  if height.abs() <= tolerance { fail :too_thin }

  upright = unit(rise) * height.sign()
  var walls = List<Wall>()
  for ring in base.rings {
    first = walls.size
    for i, edge in edges_of(ring) {
      normal = unit(upright.cross(edge.to - edge.from))
      along = normal.cross(upright)
      walls.push(Wall {
        plane: Plane { point: edge.from, normal },
        along,
        length: along.dot(edge.to - edge.from),
        next: first + (i + 1) % ring.size,
        previous: first + (i + ring.size - 1) % ring.size,
        margin: tolerance,
      })
    }
  }

  narrow_margins(edit walls, upright, tolerance)
  add_skins(edit walls)

  up = base.plane.normal * height.sign()
  Extrusion {
    walls,
    floor: Plane { point: corners[0], normal: up },
    ceiling: Plane { point: top[0], normal: -up },
    rise,
    axes: Axes.across(upright),
    bounds: Bounds.around(corners + top, tolerance),
  }
}

// Two walls can only be the sides of one thin wall if they face apart. This is the cosine of about
// 96 degrees. It isn't 0, or rounding would decide for walls that are square to each other.
const facing_apart = -0.1

// If the skins on the two sides of a thin wall met, a viewer could walk through it. At a third of
// the gap each, even their corners stay apart.
fn narrow_margins(edit walls: [Wall], upright: Point, tolerance: Tolerance) {
  in_plan = walls.map(wall => {
    from = wall.plane.point - upright * upright.dot(wall.plane.point - walls[0].plane.point)
    Segment { from, to: from + wall.along * wall.length }
  })

  for_near_pairs(in_plan, 3.0 * tolerance, (one, other, gap) => {
    are_joined = walls[one].next == other or walls[other].next == one
    if not are_joined and walls[one].plane.normal.dot(walls[other].plane.normal) < facing_apart {
      walls[one].margin = min(walls[one].margin, gap / 3.0)
      walls[other].margin = min(walls[other].margin, gap / 3.0)
    }
  })
}

fn add_skins(edit walls: [Wall]) {
  for edit wall in walls { wall.skin = [wall.plane, wall.plane.flipped()] }

  for i in 0..walls.size {
    next = walls[i].next
    corner = walls[next].plane.point
    ending = skin_at_corner(walls[i], corner, -walls[i].along, walls[next])
    starting = skin_at_corner(walls[next], corner, walls[next].along, walls[i])
    walls[i].skin.append(ending)
    walls[next].skin.append(starting)
  }
}

// The planes that end a wall's skin at a corner, which the wall runs `away` from.
fn skin_at_corner(wall: Wall, corner: Point, away: Point, neighbor: Wall) -> List<Plane> {
  end = Plane { point: corner, normal: away }
  if neighbor.plane.normal.dot(away) >= 0.0 { return [end, neighbor.plane] }

  // It's an inner corner, and this is the angle of what's solid there.
  angle = (-neighbor.plane.normal.dot(away)).atan2(-neighbor.plane.normal.dot(wall.plane.normal))
  if angle > 1.0 { return [end] }

  // A sharp one is thin for a long way, so its middle third is left solid, apart from the tip.
  tip = corner
    + (away * (angle / 2.0).cos() - wall.plane.normal * (angle / 2.0).sin()) * (2.0 * wall.margin)
  normal = wall.plane.normal * (angle / 3.0).cos() + away * (angle / 3.0).sin()
  [end, Plane { point: tip + normal * wall.margin, normal }]
}

pub fn Wall.skin_holds(self, point: Point) -> Bool {
  @skin.all(plane => plane.depth(point) >= -@margin)
}

// The shortest way from a point to the wall, in the plan.
pub fn Wall.way_from(self, point: Point) -> Point {
  ahead = @along.dot(point - @plane.point)
  @along * (ahead.clamp(0.0, @length) - ahead) + @plane.way_from(point)
}

pub fn Wall.distance(self, point: Point) -> F64 { @way_from(point).length() }

pub fn Extrusion.wall_numbers(self) -> List<Size> { List.filled_by(@walls.size, i => i) }

pub fn Extrusion.holds(self, point: Point, tolerance: Tolerance) -> Bool {
  @bounds.holds(point) and @depth_between_ends(point) >= -tolerance and @plan_holds(point)
}

// The same, however far the point is above the ceiling or below the floor.
pub fn Extrusion.plan_holds(self, point: Point) -> Bool {
  @encloses(point) or @walls.any(wall => wall.skin_holds(point))
}

// The distance from the nearest wall, the floor or the ceiling, which is negative outside.
pub fn Extrusion.depth(self, point: Point) -> F64 {
  var nearest = F64.infinity()
  for wall in @walls { nearest = min(nearest, wall.distance(point)) }
  min(@depth_between_ends(point), if @encloses(point) { nearest } else { -nearest })
}

pub fn Extrusion.depth_between_ends(self, point: Point) -> F64 {
  min(@floor.depth(point), @ceiling.depth(point))
}

// Whether the walls surround a point, in the plan.
pub fn Extrusion.encloses(self, point: Point) -> Bool {
  crossings = @walls.count(wall => {
    (from, to) = (wall.plane.point, @walls[wall.next].plane.point)
    crosses_x_axis(@axes.plot(from - point), @axes.plot(to - point))
  })

  crossings % 2 == 1
}
