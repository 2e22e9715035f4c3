// Cuts the sight lines in a floor plan into slices, and finds the wall that each slice ends on.

import math { pi, tau }
import vectors { Vec2, vec2 }
import ./basics { Bounds, Point, Tolerance }
import ./extrusion { Extrusion, WallNumber }
import ./flank { Bearing }
import ./leeway { Leeway }

// Directions that are closer than this, in radians, can't be told apart.
const least_angle = 1e-14

// The polygon that the sight lines come in by, in the plan. It has no corners if they start at the
// eye. Angles are counterclockwise from `ahead`.
pub data Window { corners: List<Vec2<F64>>, ahead: Vec2<F64>, low: F64, high: F64 }

// An eye that's straight above or below the polygon sees as if it were in the room.
pub fn Window.new(take corners: List<Vec2<F64>>) -> Window {
  all_round = Window { corners: [], ahead: vec2(1.0, 0.0), low: -2.0 * tau, high: 2.0 * tau }
  var middle = vec2(0.0, 0.0)
  for corner in corners { middle += corner }

  ahead = middle.normalize() else return all_round
  var low = 0.0, high = 0.0
  for corner in corners {
    if corner.length() <= 1e-12 * middle.length() { return all_round }
    (low, high) = (min(low, angle_from(ahead, corner)), max(high, angle_from(ahead, corner)))
  }

  if high - low < pi - least_angle { Window { corners, ahead, low, high } } else { all_round }
}

pub fn Window.is_all_round(self) -> Bool { @corners.is_empty() }

fn Window.ray(self, angle: F64) -> Vec2<F64> { @ahead.rotate(vec2(angle.cos(), angle.sin())) }

// How far along a ray the walls start to count. That's halfway across a portal in the floor or the
// ceiling, which is as far as can be from any wall that's beside it.
fn Window.start(self, ray: Vec2<F64>) -> F64 {
  var sum = 0.0, count = 0
  for i, corner in @corners {
    next = @corners[(i + 1) % @corners.size]
    if (ray.cross(corner) > 0.0) != (ray.cross(next) > 0.0) {
      sum += distance_along(ray, corner, next)
      count += 1
    }
  }

  if count == 0 { -F64.infinity() } else { sum / F64(count) }
}

// A direction that one slice ends at, and the next starts at.
pub data Spoke { bearing: Bearing, angle: F64 }

// Slice i is between spoke i and the next, and no wall starts or ends in it. A corner has just one
// spoke, so no line can slip between two walls that share it.
pub data Fan {
  // In order of their angles.
  spokes: List<Spoke>,

  // The walls that may be in the window, and where each of the room's starts, relative to the eye.
  walls: List<Size>,
  spots: List<Vec2<F64>>,
}

// The spokes are toward the corners of those walls, and along the limits.
pub fn Fan.new(room: Extrusion, eye: Point, window: Window, limits: [Bearing]) -> Fan {
  spots = room.walls.map(wall => room.axes.plot(wall.plane.point - eye))
  (right, left) = (window.ray(window.low), window.ray(window.high))
  may_show = List.filled_by(room.walls.size, i => {
    (from, to) = (spots[i], spots[room.walls[i].next])
    is_beside =
      max(right.cross(from), right.cross(to)) < 0.0 or min(left.cross(from), left.cross(to)) > 0.0
    is_edge_on = min(from.max_abs_component(), to.max_abs_component()) == 0.0
    not is_edge_on and (window.is_all_round() or not is_beside)
  })

  // A corner is numbered for the wall that starts there, and only one wall ends there.
  walls = room.wall_numbers().filter(i => may_show[i])
  var corners = copy walls
  for wall in walls {
    if not may_show[room.walls[wall].next] { corners.push(room.walls[wall].next) }
  }

  var spokes = corners.map(i => window.spoke(:corner(WallNumber(i)), spots[i]))
  for limit in limits { spokes.push(window.spoke(limit, limit.spot(room, eye))) }
  spokes.sort_by(spoke => spoke.angle)
  Fan { spokes, walls, spots }
}

fn Window.spoke(self, bearing: Bearing, spot: Vec2<F64>) -> Spoke {
  Spoke { bearing, angle: angle_from(@ahead, spot) }
}

fn Fan.angle_after(self, slice: Size) -> F64 {
  @spokes.get(slice + 1)?.angle else (@spokes[0].angle + tau)
}

pub fn Fan.width(self, slice: Size) -> F64 { @angle_after(slice) - @spokes[slice].angle }

// A ray in the middle of what the window leaves of a slice.
fn Fan.ray(self, window: Window, slice: Size) -> Vec2<F64>? {
  for turn in [0.0, tau] {
    low = max(@spokes[slice].angle - turn, window.low)
    high = min(@angle_after(slice) - turn, window.high)
    if high - low > least_angle { return window.ray((low + high) / 2.0) }
  }

  none
}

// The slices that a wall lies across. They're counted on past the last, if they go round to the
// first.
data Cover { first: Size, end: Size, faces_eye: Bool }

// The number of each corner's spoke. A corner that has none is never asked for.
fn Fan.spoke_numbers(self) -> List<Size> {
  var numbers = List<Size>.filled(@spots.size, 0)
  for number, spoke in @spokes {
    if spoke.bearing is :corner(corner) { numbers[Int(corner)] = number }
  }

  numbers
}

// It's none if the wall between these two corners is edge-on.
fn Fan.cover(self, spoke_numbers: [Size], corner: Size, next: Size) -> Cover? {
  (one, other) = (spoke_numbers[corner], spoke_numbers[next])
  turn = @spokes[other].angle - @spokes[one].angle
  if turn == 0.0 { return none }

  (from, to) = (@spots[corner], @spots[next])
  faces_eye = if from.dot(to) < 0.0 { from.cross(to) > 0.0 } else { 0.0 < turn < pi or turn < -pi }
  (first, last) = if faces_eye { (one, other) } else { (other, one) }
  Cover { first, end: if last > first { last } else { last + @spokes.size }, faces_eye }
}

// The search along one slice's ray, for the nearest wall that's past `start`.
data Probe { ray: Vec2<F64>, start: F64, nearest: F64, end: Size? }

// A slice that first meets a wall from behind isn't in the room, and so has no end.
fn Probe.meet(edit self, wall: Size, from: Vec2<F64>, to: Vec2<F64>, faces_eye: Bool) {
  distance = distance_along(@ray, from, to)
  if @start < distance < @nearest {
    @nearest = distance
    @end = if faces_eye { wall } else { none }
  }
}

// The wall that each slice ends on, or none if the slice isn't in the room.
pub fn Fan.ends(self, room: Extrusion, window: Window, leeway: Leeway) -> List<Size?> {
  (count, spoke_numbers) = (@spokes.size, @spoke_numbers())
  var ends = List<Size?>.filled(count, none)
  var probes = List.filled_by(count, slice => @ray(window, slice).map(ray => {
    Probe { ray, start: window.start(ray), nearest: F64.infinity(), end: none }
  }))

  for wall in @walls {
    next = room.walls[wall].next
    cover = @cover(spoke_numbers, wall, next) else continue
    match leeway.role_of(wall, cover.faces_eye) {
      :open => {}
      :last_resort => for slice in cover.first..cover.end { ends[slice % count] = wall }
      :solid => for slice in cover.first..cover.end {
        if edit probes[slice % count] is some(probe) and not leeway.lets_out(wall, probe.ray) {
          probe.meet(wall, @spots[wall], @spots[next], cover.faces_eye)
        }
      }
    }
  }

  // A slice that's too thin to tell goes with the one before.
  for slice, probe in probes {
    is_too_thin = slice > 0 and @width(slice) <= least_angle
    ends[slice] = if is_too_thin { ends[slice - 1] } else { probe?.end else ends[slice] }
  }

  ends
}

// The bounds of what's between the eye and a wall, and between two bearings.
pub fn Fan.bounds(
  self,
  room: Extrusion,
  eye: Point,
  wall: Size,
  bearings: [Bearing],
  tolerance: Tolerance,
) -> Bounds {
  next = room.walls[wall].next
  var feet = bearings.map(bearing => {
    if bearing is :corner(corner) and (Int(corner) == wall or Int(corner) == next) {
      return room.walls[corner].plane.point
    }

    share = share_before(bearing.spot(room, eye), @spots[wall], @spots[next])
    room.walls[wall].plane.point.mix(room.walls[next].plane.point, share)
  })

  feet.push(eye - room.rise * (room.floor.depth(eye) / room.floor.normal.dot(room.rise)))
  Bounds.around(feet + feet.map(foot => foot + room.rise), tolerance)
}

fn angle_from(ahead: Vec2<F64>, spot: Vec2<F64>) -> F64 { ahead.cross(spot).atan2(ahead.dot(spot)) }

// How far along a unit ray it crosses an edge.
fn distance_along(ray: Vec2<F64>, from: Vec2<F64>, to: Vec2<F64>) -> F64 {
  ray.dot(from.mix(to, share_before(ray, from, to)))
}

// How much of an edge comes before a ray crosses it. Rounding may put the ray just past an end.
fn share_before(ray: Vec2<F64>, from: Vec2<F64>, to: Vec2<F64>) -> F64 {
  (first, last) = (ray.cross(from), ray.cross(to))
  if (first > 0.0) != (last > 0.0) { return first / (first - last) }
  if first.abs() <= last.abs() { 0.0 } else { 1.0 }
}
