// Works out what a floor plan's own walls hide. In the plan, the sight lines fan out from the eye,
// and each wedge of the fan ends on one wall.

import math { pi, tau }
import vectors { Vec2, vec2 }
import ./basics { Bounds, Point, Tolerance }
import ./clipping { Corner, clip, middle }
import ./extrusion { Extrusion }
import ./flank { Bearing, Flank, flanks_between }

// The sight lines that end on one wall, or on the floor or the ceiling before it.
pub data Wedge { right: Bearing, left: Bearing, angle: F64, wall: Size, bounds: Bounds }

pub fn Wedge.flanks(self) -> [Flank; 2] { flanks_between(@right, @left) }

// Directions that are closer than this, in radians, can't be told apart.
const blur = 1e-14

// Returns the wedges in counterclockwise order. The sight lines come into the room by the polygon
// that has the corners `entry`, relative to the eye, or start at the eye if that's empty. They may
// come in from behind the walls in `pierced`.
pub fn wedges(
  room: Extrusion,
  eye: Point,
  entry: [Point],
  pierced: [Size],
  tolerance: Tolerance,
) -> List<Wedge> {
  window = Window(entry.map(corner => room.axes.plot(corner)))
  touched = if window.corners.is_empty() { walls_at(room, eye) } else { List<Size>() }
  outlets = touched.flat_map(
    wall => outlets_from(room, eye, wall, true) + outlets_from(room, eye, wall, false)
  )
  fan = Fan(room, eye, window, outlets.map(outlet => outlet.limit))
  ends = fan.ends(room, window, touched, pierced, outlets)

  // Begin where the wall changes, so that no wedge is cut in two.
  count = ends.size
  start =
    List.filled_by(count, i => i).find_where(i => ends[i] != ends[(i + count - 1) % count]) else 0
  var found = List<Wedge>(), first = start, angle = 0.0
  for step in start..start + count {
    (at, next) = (step % count, (step + 1) % count)
    angle += fan.angle_after(at) - fan.angles[at]
    if ends[next] == ends[at] and next != start { continue }

    if ends[at] is some(wall) {
      (right, left) = (fan.corners[first], fan.corners[next])
      found.push(Wedge {
        right: fan.bearing(right),
        left: fan.bearing(left),
        angle,
        wall,
        bounds: fan.bounds(room, eye, wall, [right, left], tolerance),
      })
    }

    (first, angle) = (next, 0.0)
  }

  found
}

// The walls that an eye is on. From a doorway, it may be outside the room and every skin.
fn walls_at(room: Extrusion, eye: Point) -> List<Size> {
  if not room.plan_holds(eye) {
    nearest = room.walls.map(wall => wall.distance(eye)).min() else panic("a room has walls")
    return room.wall_numbers().filter(i => room.walls[i].distance(eye) <= 1.5 * nearest)
  }

  room.wall_numbers().filter(i => room.walls[i].skin_holds(eye))
}

// A wall that lines may come out by, from an eye that's in the solid behind it. They're those that
// head into the room, by this unit normal. The rest go deeper, and the limit is between the two.
data Outlet { wall: Size, inward: Vec2<F64>, limit: Bearing }

// An eye that's behind a wall sees what it would from the wall's face, but a line at a shallow
// angle may pass a corner before it's out. This follows the walls one way, for as long as one could
// come out by them without having gone any deeper.
fn outlets_from(room: Extrusion, eye: Point, touched: Size, is_forward: Bool) -> List<Outlet> {
  var found = List<Outlet>(), at = touched, steepest = touched
  for _ in 1..room.walls.size {
    at = if is_forward { room.walls[at].next } else { room.walls[at].previous }
    wall = room.walls[at]
    if wall.plane.depth(eye) >= 0.0 { break }

    // Where the wall turns into the room, a line has to climb faster than it does.
    (way, end) = if is_forward { (wall.along, wall.next) } else { (-wall.along, at) }
    if room.walls[steepest].plane.normal.dot(way) > 0.0 { steepest = at }

    inward = room.walls[steepest].plane.normal
    limit = if is_forward { Bearing.along(steepest) } else { Bearing.against(steepest) }
    found.push(Outlet { wall: at, inward: room.axes.plot(inward), limit })
    if inward.dot(room.walls[end].plane.point - eye) <= 0.0 { break }
  }

  found
}

// The polygon that the sight lines come in by, in the plan. It has no corners if they start at the
// eye. Angles are counterclockwise from `ahead`.
data Window { corners: List<Vec2<F64>>, ahead: Vec2<F64>, low: F64, high: F64 }

// An eye that's straight above or below the polygon sees as if it were in the room.
fn Window.new(take corners: List<Vec2<F64>>) -> Window {
  all_round = Window { corners: [], ahead: vec2(1.0, 0.0), low: -2.0 * tau, high: 2.0 * tau }
  var middle = vec2(0.0, 0.0)
  for corner in corners { middle += corner }

  ahead = middle.normalize() else return all_round
  var low = 0.0, high = 0.0
  for corner in corners {
    if corner.length() <= 1e-12 * middle.length() { return all_round }
    (low, high) = (min(low, angle_from(ahead, corner)), max(high, angle_from(ahead, corner)))
  }

  if high - low < pi - blur { Window { corners, ahead, low, high } } else { all_round }
}

fn Window.ray(self, angle: F64) -> Vec2<F64> { @ahead.rotate(vec2(angle.cos(), angle.sin())) }

// How far along a ray the walls start to count. That's halfway across a portal in the floor or the
// ceiling, which is as far as can be from any wall that's beside it.
fn Window.start(self, ray: Vec2<F64>) -> F64 {
  var sum = 0.0, count = 0
  for i, corner in @corners {
    next = @corners[(i + 1) % @corners.size]
    if (ray.cross(corner) > 0.0) != (ray.cross(next) > 0.0) {
      sum += distance_along(ray, corner, next)
      count += 1
    }
  }

  if count == 0 { -F64.infinity() } else { sum / F64(count) }
}

// The corners of the walls that may be in a window, in order of their angles. Between one and the
// next is a slice, in which no wall starts or ends. A corner has just one angle, so no line can
// slip between two walls that share it.
data Fan {
  spots: List<Vec2<F64>>,
  walls: List<Size>,
  corners: List<Size>,
  angles: List<F64>,

  // These end slices too, so they count as corners, and are numbered after the room's own.
  limits: List<Bearing>,
}

fn Fan.new(room: Extrusion, eye: Point, window: Window, take limits: List<Bearing>) -> Fan {
  var spots = room.walls.map(wall => room.axes.plot(wall.plane.point - eye))
  (right, left) = (window.ray(window.low), window.ray(window.high))
  walls = room.wall_numbers().filter(i => {
    (from, to) = (spots[i], spots[room.walls[i].next])
    is_beside =
      max(right.cross(from), right.cross(to)) < 0.0 or min(left.cross(from), left.cross(to)) > 0.0
    is_edge_on = min(from.max_abs_component(), to.max_abs_component()) == 0.0
    not is_edge_on and (window.corners.is_empty() or not is_beside)
  })

  var corners = Set.of(walls)
  for wall in walls { corners.add(room.walls[wall].next) }
  for limit in limits {
    corners.add(spots.size)
    spots.push(limit.spot(room, eye))
  }

  sorted = corners.map(i => (angle_from(window.ahead, spots[i]), i)).sorted_by(each => each.0)
  Fan {
    spots,
    walls,
    corners: sorted.map(each => each.1),
    angles: sorted.map(each => each.0),
    limits,
  }
}

fn Fan.bearing(self, corner: Size) -> Bearing {
  first_limit = @spots.size - @limits.size
  if corner < first_limit { :corner(corner) } else { @limits[corner - first_limit] }
}

fn Fan.angle_after(self, slice: Size) -> F64 { @angles.get(slice + 1) else (@angles[0] + tau) }

// A ray in the middle of what the window leaves of a slice.
fn Fan.ray(self, window: Window, slice: Size) -> Vec2<F64>? {
  for turn in [0.0, tau] {
    low = max(@angles[slice] - turn, window.low)
    high = min(@angle_after(slice) - turn, window.high)
    if high - low > blur { return window.ray((low + high) / 2.0) }
  }

  none
}

// The wall that each slice ends on. A slice has none if it first meets a wall from behind, other
// than by an outlet, or meets no wall, since it isn't in the room then. A wall that the eye touches
// only ends the slices that would otherwise have none, so that an eye on an inner corner sees round
// it, whichever side it's on.
fn Fan.ends(
  self,
  room: Extrusion,
  window: Window,
  touched: [Size],
  pierced: [Size],
  outlets: [Outlet],
) -> List<Size?> {
  count = @corners.size
  var ranks = List.filled(@spots.size, 0)
  for rank, corner in @corners { ranks[corner] = rank }

  rays = List.filled_by(count, slice => @ray(window, slice))
  starts = rays.map(ray => ray.map(each => window.start(each)))
  var ends = List<Size?>.filled(count, none), nearest = List.filled(count, F64.infinity())
  var at_eye = copy ends
  for wall in @walls {
    next = room.walls[wall].next
    (from, to) = (@spots[wall], @spots[next])
    turn = @angles[ranks[next]] - @angles[ranks[wall]]
    faces_eye = if from.dot(to) < 0.0 {
      from.cross(to) > 0.0
    } else {
      0.0 < turn < pi or turn < -pi
    }

    is_touched = touched.has(wall)
    if turn == 0.0 or (not faces_eye and (is_touched or pierced.has(wall))) { continue }

    (first, last) = if faces_eye { (ranks[wall], ranks[next]) } else { (ranks[next], ranks[wall]) }
    for step in first..if last > first { last } else { last + count } {
      slice = step % count
      if is_touched {
        at_eye[slice] = wall
      } else if rays[slice] is some(ray) and starts[slice] is some(start) {
        distance = distance_along(ray, from, to)
        if start < distance < nearest[slice]
            and not outlets.any(outlet => outlet.wall == wall and outlet.inward.dot(ray) > 0.0) {
          nearest[slice] = distance
          ends[slice] = if faces_eye { wall } else { none }
        }
      }
    }
  }

  for slice in 0..count {
    is_blurred = slice > 0 and @angle_after(slice) - @angles[slice] <= blur
    ends[slice] = if is_blurred { ends[slice - 1] } else { ends[slice] else at_eye[slice] }
  }

  ends
}

// The bounds of what's between the eye and a wall, and between the rays toward two corners.
fn Fan.bounds(
  self,
  room: Extrusion,
  eye: Point,
  wall: Size,
  corners: [Size],
  tolerance: Tolerance,
) -> Bounds {
  next = room.walls[wall].next
  var feet = corners.map(corner => {
    if corner == wall or corner == next { return room.walls[corner].plane.point }

    share = share_before(@spots[corner], @spots[wall], @spots[next])
    room.walls[wall].plane.point.mix(room.walls[next].plane.point, share)
  })

  feet.push(eye - room.rise * (room.floor.depth(eye) / room.floor.normal.dot(room.rise)))
  Bounds.around(feet + feet.map(foot => foot + room.rise), tolerance)
}

fn angle_from(ahead: Vec2<F64>, spot: Vec2<F64>) -> F64 { ahead.cross(spot).atan2(ahead.dot(spot)) }

// How far along a unit ray it crosses an edge.
fn distance_along(ray: Vec2<F64>, from: Vec2<F64>, to: Vec2<F64>) -> F64 {
  ray.dot(from.mix(to, share_before(ray, from, to)))
}

// How much of an edge comes before a ray crosses it. Rounding may put the ray just past an end.
fn share_before(ray: Vec2<F64>, from: Vec2<F64>, to: Vec2<F64>) -> F64 {
  (first, last) = (ray.cross(from), ray.cross(to))
  if (first > 0.0) != (last > 0.0) { return first / (first - last) }
  if first.abs() <= last.abs() { 0.0 } else { 1.0 }
}

// Returns the convex parts of a polygon that no wall hides. The polygon is in the room's surface,
// to within the margin, so in one wedge it's either all hidden or not at all. Its corners are
// relative to the eye, and `name` names the edges that the walls give it.
pub fn unhidden<Name: Plain>(
  room: Extrusion,
  eye: Point,
  all: [Wedge],
  corners: [Corner<Name>],
  margin: F64,
  name: fn(Flank) -> Name,
) -> List<List<Corner<Name>>> {
  bounds = Bounds.around(corners.map(corner => eye + corner.at), margin)

  // Neighbors are joined, for as long as they're convex together.
  var runs = List<Wedge>()
  for wedge in all {
    if wedge.bounds.overlap(bounds) is none { continue }

    part = clip_to(wedge, room, eye, corners, name)
    if not part.is_empty() {
      (wall, spot) = (room.walls[wedge.wall], eye + middle(part))
      if wall.plane.depth(spot) < 0.0 and wall.distance(spot) > margin { continue }
    }

    if edit runs.last() is some(run) and run.left == wedge.right and run.angle + wedge.angle < 3.0 {
      run.left = wedge.left
      run.angle += wedge.angle
    } else if not part.is_empty() {
      runs.push(wedge)
    }
  }

  runs.map(run => clip_to(run, room, eye, corners, name)).filter(part => not part.is_empty())
}

fn clip_to<Name: Plain>(
  wedge: Wedge,
  room: Extrusion,
  eye: Point,
  corners: [Corner<Name>],
  name: fn(Flank) -> Name,
) -> List<Corner<Name>> {
  var part = copy corners
  for flank in wedge.flanks() { clip(edit part, flank.normal(room, eye), name(flank)) }
  part
}
