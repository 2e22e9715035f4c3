// Looks from an eye that's just behind a wall that has corners, where the room still holds it.

import doorways { Point, RoomId, Space, Tolerance, View, point }
import math { tau }
import random { Rng }
import /samples/shapes { flat, rectangle, x_door }
import /samples/site { Site }
import ./scenes { Scene, add_cell, numbers, toward }

const rise = point(0.0, 0.0, 3.0)

test "an eye that's behind a wall, before a slight bend, sees what's past the bend" {
  var space = Space()
  outline = flat([(0.0, 0.0), (4.0, 0.0), (8.0, 1.0), (8.0, 8.0), (0.0, 8.0)])
  hall = space.add_floor_plan(outline, [rectangle(1.0, 6.0, 2.0, 7.0)], rise)
  study = space.add_box(point(8.0, 1.0, 0.0), point(12.0, 8.0, 3.0))
  door = space.add_portal(hall, study, x_door(8.0, 1.3, 2.2))
  scene = Scene { space, rooms: [hall, study], doors: [door] }

  var viewer = scene.viewer(point(2.0, 2.0, 1.6))
  expect scene.space.move(edit viewer, point(3.99985, -0.00009, 1.6)) == :arrived
  sight = scene.space.look(viewer, toward(1.0, 0.0))
  expect numbers(sight) == [0, 1] and sight.might_show(point(6.9, 1.2, 1.0), point(7.1, 1.4, 1.2))
}

test "an eye that's just inside a round pillar sees past it, but not through it" {
  var space = Space(0.01)
  pillar = List.filled_by(16, k => {
    angle = F64(k) * tau / 16.0
    point(10.0 + 0.5 * angle.cos(), 10.0 + 0.5 * angle.sin(), 0.0)
  })

  _ = space.add_floor_plan(rectangle(0.0, 0.0, 20.0, 20.0), [pillar], rise)
  viewer = space.viewer_at(point(10.49, 10.005, 1.6)) else panic("it touches the pillar")
  (past, through) = (space.look(viewer, toward(1.0, -1.0)), space.look(viewer, toward(-1.0, 0.0)))
  expect past.might_show(point(13.9, 7.4, 1.5), point(14.1, 7.6, 1.7))
  expect not through.might_show(point(5.9, 9.9, 1.5), point(6.1, 10.1, 1.7))
}

test "an eye that's just inside a pillar sees the next room up to the line of the pillar's face" {
  var space = Space()
  garage =
    space.add_floor_plan(rectangle(0.0, 0.0, 10.0, 10.0), [rectangle(4.0, 4.0, 6.0, 6.0)], rise)
  store = space.add_box(point(10.0, 0.0, 0.0), point(14.0, 10.0, 3.0))
  _ = space.add_portal(garage, store, x_door(10.0, 0.0, 10.0))

  // The corner is three tolerances ahead.
  (face, outward) = each((4.0, -1.0), (6.0, 1.0))
  eye = point(5.9997, face - 9e-5 * outward, 1.0)
  viewer = space.viewer_in(garage, eye) else panic("it touches the pillar")
  sight = space.look(viewer, toward(1.0, 0.0))
  for x in [8.0, 12.0] {
    (before, behind) =
      (point(x, face + 0.001 * outward, 1.0), point(x, face - 0.001 * outward, 1.0))
    expect sight.might_show(before, before) and not sight.might_show(behind, behind)
  }
}

test "a portal's frame doesn't give way to an eye that's behind the wall beside it" {
  var space = Space()
  (hall, study) = (add_cell(edit space, 0, 0), add_cell(edit space, 1, 0))
  _ = space.add_portal(hall, study, x_door(4.0, 0.0, 4.0, high: 3.0))

  (y, sees_along_wall) = each((-0.00009, false), (0.0, true))
  viewer = space.viewer_in(hall, point(3.9995, y, 1.6)) else panic("the hall holds it")
  sight = space.look(viewer, toward(1.0, 0.0))
  (in_open, along_wall) = (point(7.0, 1.0, 1.6), point(7.0, 0.3, 1.6))
  expect sight.rooms() == [hall, study] and sight.might_show(in_open, in_open)
  expect sight.might_show(along_wall, along_wall) == sees_along_wall
}

// The walls of a floor plan, as a plain model sees them.
data Walls { edges: List<(Point, Point)> }

fn Walls.new(rings: [List<Point>]) -> Walls {
  Walls {
    edges: rings.flat_map(ring => {
      List.filled_by(ring.size, i => (ring[i], ring[(i + 1) % ring.size]))
    }),
  }
}

// The shares of a level line at which it crosses a wall, in order.
fn Walls.crossings(self, from: Point, to: Point) -> List<F64> {
  way = (to - from).xy()
  shares = @edges.filter_map(((first, last)) => {
    (start, end) = ((first - from).xy(), (last - from).xy())
    share = start.cross(end - start) / way.cross(end - start)
    if (way.cross(start) > 0.0) != (way.cross(end) > 0.0) and 0.0 < share < 1.0 {
      share
    } else {
      none
    }
  })

  shares.sorted_by(share => share)
}

fn Walls.encloses(self, spot: Point) -> Bool {
  @crossings(spot, spot + point(1000.0, 1.0, 0.0)).size % 2 == 1
}

fn Walls.distance(self, spot: Point) -> F64 {
  gaps = @edges.map(((first, last)) => {
    (way, offset) = ((last - first).xy(), (spot - first).xy())
    (offset - way * (offset.dot(way) / way.length_squared()).clamp(0.0, 1.0)).length()
  })

  gaps.min() else panic("a room has walls")
}

// How far a line is from the walls, at even steps between two shares of it.
fn Walls.distances(self, from: Point, to: Point, start: F64, end: F64) -> List<F64> {
  List.filled_by(20, i => @distance(from.mix(to, start + (end - start) * F64(i) / 19.0)))
}

// Whether a line is in the open, apart from coming steadily out of a wall that it starts in.
fn Walls.is_clear(self, from: Point, to: Point) -> Bool {
  crossings = @crossings(from, to)
  if @encloses(from) { return crossings.is_empty() }

  // One that goes deeper may only do so at its very start.
  [out] = crossings else return false
  [out, out * 1e-4].all(end => @distances(from, to, 0.0, end).reversed().is_sorted())
}

// Whether a line gets farther than this into what's solid.
fn Walls.is_blocked(self, from: Point, to: Point, depth: F64) -> Bool {
  shares = [0.0][..] + @crossings(from, to) + [1.0]
  List.filled_by(shares.size - 1, i => i).any(i => {
    not @encloses(from.mix(to, (shares[i] + shares[i + 1]) / 2.0))
      and @distances(from, to, shares[i], shares[i + 1]).any(gap => gap > depth)
  })
}

// A ring that's round, or rough, or jagged.
fn any_ring(edit rng: Rng, radius: F64, fewest: Int) -> List<Point> {
  (count, roughness) = (rng.between(fewest, 24), 0.4 * rng.float().powi(3))
  List.filled_by(count, i => {
    angle = tau * (F64(i) + 2.0 * roughness * rng.float()) / F64(count)
    point(angle.cos(), angle.sin(), 0.0) * (radius * (1.0 - roughness * rng.float()))
  })
}

// Drops the corners that the package might, since that would move its walls from the model's.
fn without_slight_corners(take ring: List<Point>, tolerance: Tolerance) -> List<Point> {
  var kept = ring
  loop {
    slight = List.filled_by(kept.size, i => i).first_where(i => {
      chord = (kept[(i + kept.size - 1) % kept.size], kept[(i + 1) % kept.size])
      Walls { edges: [chord] }.distance(kept[i]) < 1.1 * tolerance
    })

    _ = kept.remove(slight else return kept)
  }
}

fn any_level(edit rng: Rng) -> Point {
  angle = tau * rng.float()
  point(angle.cos(), angle.sin(), 0.0)
}

// Puts eyes within a few tolerances of walls and corners, and specks about this far from them.
fn expect_clear_sight(edit rng: Rng, space: Space, walls: Walls, tolerance: Tolerance, scale: F64) {
  for _ in 0..20 {
    (corner, next) = walls.edges[rng.below(walls.edges.size)]
    on_wall = corner.mix(next, if rng.chance(0.6) { 0.0 } else { rng.float() })
    eye = on_wall + any_level(edit rng) * (4.0 * tolerance * rng.float()) + rise / 2.0
    viewer = space.viewer_in(RoomId(0), eye) else continue
    for _ in 0..10 {
      way = any_level(edit rng)
      speck = eye + way * (scale * (0.5 + 15.0 * rng.float().powi(2)))
      is_shown = space.look(viewer, View(way, rise, 1.2, 1.5)).might_show(speck, speck)
      expect is_shown or not walls.is_clear(eye, speck)
      expect not is_shown or not walls.is_blocked(eye, speck, 4.0 * tolerance)
    }
  }
}

// The walls may be only a few tolerances long.
fn any_scale(edit rng: Rng, tolerance: Tolerance) -> F64 {
  tolerance * 10.0.pow(1.0 + 2.0 * rng.float())
}

test "wherever a floor plan holds an eye, it sees just what's in clear sight" (seed: u64) {
  var rng = random.new(seed)
  tolerance: Tolerance = each(1e-4, 0.01)
  scale = any_scale(edit rng, tolerance)
  rings = [any_ring(edit rng, 12.0 * scale, 6), any_ring(edit rng, scale, 3)].map(ring => {
    without_slight_corners(ring, tolerance)
  })

  var space = Space(tolerance)
  _ = space.add_floor_plan(rings[0], rings[1..], rise)
  expect_clear_sight(edit rng, space, Walls(rings), tolerance, scale)
}

test "wherever a room with a recess holds an eye, it sees just what's in clear sight" (seed: u64) {
  var rng = random.new(seed)
  tolerance: Tolerance = each(1e-4, 0.01)
  (scale, site) = (any_scale(edit rng, tolerance), Site.turned(tau * rng.float()))

  // The recess runs from a shut door, where x is -2, to a wall that may be slanted.
  slant = if rng.chance(0.5) { 0.0 } else { 2.0 * rng.float() - 1.0 }
  [hall, pillar, office, recess] = [
    flat([(5.0 * slant, 5.0), (-5.0 * slant, -5.0), (12.0, -5.0), (12.0, 5.0)]),
    rectangle(6.0, 1.0, 7.0, 2.0),
    rectangle(-4.0, -1.0, -2.0, 1.0),
    flat([(slant, 1.0), (-2.0, 1.0), (-2.0, -1.0), (-slant, -1.0)]),
  ].map(ring => ring.map(at => site.place(at) * scale)) else panic("it's four")

  var space = Space(tolerance)
  holes = List.filled(rng.below(2), pillar)
  (own, other) = (space.add_floor_plan(hall, holes, rise), space.add_prism(office, rise))
  door = [recess[1], recess[2], recess[2] + rise, recess[1] + rise]
  space.set_open(space.add_doorway(other, own, door, 4.0 * scale), false)
  outline = hall[..1] + recess + hall[1..]
  expect_clear_sight(edit rng, space, Walls([outline][..] + holes), tolerance, scale)
}
