// Floor plans with sharp corners or very many, and recesses that are thin or slanted.

import doorways { Point, Space, View, point }
import math { tau }
import random { Rng }
import /samples/car_park { car_park }
import /samples/shapes { rectangle, x_door }
import /samples/site { Site }
import ./houses { circle, prism }
import ./model { Cells, any_direction, any_point_within, hit }
import ./scenes { add_cell, facing, toward }

const rise = point(0.0, 0.0, 3.0)

// A star whose points are between two distances from its middle. Some are very sharp.
fn any_star(edit rng: Rng, center: Point, near: F64, far: F64) -> List<Point> {
  count = rng.between(8, 40)
  List.filled_by(count, i => {
    angle = tau * (F64(i) + 0.49 * rng.normal().clamp(-1.0, 1.0)) / F64(count)
    center + point(angle.cos(), angle.sin(), 0.0) * (near + (far - near) * rng.float())
  })
}

// How much of a level line comes before a wall, which is over 1 if none stops it. It's none if the
// line passes near a corner, or ends near a wall.
fn share_before_wall(rings: [List<Point>], from: Point, to: Point) -> F64? {
  var first = 2.0
  way = (to - from).xy()
  for ring in rings {
    for i, corner in ring {
      (start, end) = ((corner - from).xy(), (ring[(i + 1) % ring.size] - from).xy())
      (before, after) = (way.cross(start), way.cross(end))
      if before.abs() < 1e-3 * way.length() { return none }
      if before * after > 0.0 { continue }

      if (start - way).cross(end - start).abs() < 1e-3 * (end - start).length() { return none }
      share = start.cross(end - start) / way.cross(end - start)
      if share > 0.0 { first = min(first, share) }
    }
  }

  first
}

// Expects a viewer to see, and get to, just the positions that no wall comes before.
fn expect_like_lines(edit rng: Rng, rings: [List<Point>], from: Point, reach: F64, lines: Int) {
  var space = Space()
  _ = space.add_floor_plan(rings[0], rings[1..], rise)
  viewer = space.viewer_at(from) else panic("it's in the room")
  sight = space.look(viewer, View(point(1.0, 0.9, 0.0), rise, 3.0, 1.0))
  for _ in 0..lines {
    to = from + point(rng.float(), 1.5 * rng.float() - 0.5, 0.0) * reach
    share = share_before_wall(rings, from, to) else continue
    var walker = copy viewer
    expect (space.move(edit walker, to) is :arrived) == (share > 1.0)
    expect (walker.position - from.mix(to, min(share, 1.0))).length() < 1e-6
    if (to - from).dot(point(1.0, 0.9, 0.0)) > 0.2 * (to - from).length() {
      expect sight.might_show(to, to) == (share > 1.0)
    }
  }
}

test "sharp corners hide and stop just the lines that meet them" (seed: u64) {
  var rng = random.new(seed)
  rings: List<List<Point>> = [
    any_star(edit rng, Point.zero(), 12.0, 40.0),
    any_star(edit rng, point(2.0, 2.0, 0.0), 1.0, 3.0),
  ]

  // A corner that's all but in line is dropped, which moves its walls.
  is_nearly_straight = rings.any(ring => List.filled_by(ring.size, i => i).any(i => {
    (corner, next, after) = (ring[i], ring[(i + 1) % ring.size], ring[(i + 2) % ring.size])
    (next - corner).cross(after - corner).length() < 2e-4 * (after - corner).length()
  }))

  if not is_nearly_straight {
    expect_like_lines(edit rng, rings, point(-2.0, -1.0, 1.0), 30.0, 100)
  }
}

test "a car park's 400 pillars hide and stop just the lines that meet them" {
  var rng = random.new(1)
  site = Site.turned(each(0.0, 0.5))
  from = site.place(each(point(2.3, 1.1, 1.6), point(3.7, 3.7, 1.6)))
  expect_like_lines(edit rng, car_park(site, 20), from, 170.0, 1000)
}

test "a wall that's barely thicker than the tolerance is seen and walked through, in small steps" {
  var space = Space()
  thickness = 1e-4 * each(1.01, 1.5, 2.0, 3.0, 5.0)
  west = add_cell(edit space, 0, 0)
  pillars = if each(false, true) { [rectangle(6.0, 3.0, 7.0, 3.5)][..] } else { [] }
  east = space.add_floor_plan(rectangle(4.0 + thickness, 0.0, 8.0, 4.0), pillars, rise)
  door = space.add_doorway(west, east, x_door(4.0 + each(0.0, 9e-5, -9e-5), 1.0, 3.0), 0.5)

  way = each(1.0, -1.0)
  var viewer = space.viewer_at(point(4.0 - way, 2.0, 1.0)) else panic("it's in a room")
  for step in -40..=40 {
    expect space.move(edit viewer, point(4.0 + way * 2e-5 * F64(step), 2.0, 1.0)) == :arrived
    expect space.look(viewer, facing(1.0, 0.0, 1.0))
      .might_show(point(7.0, 2.0, 1.0), point(7.0, 2.0, 1.0))
    expect space.look(viewer, facing(-1.0, 0.0, 1.0))
      .might_show(point(1.0, 2.0, 1.0), point(1.0, 2.0, 1.0))
  }

  (own, other) = if way > 0.0 { (east, west) } else { (west, east) }
  expect viewer.room == own
  space.set_open(door, false)
  expect space.move(edit viewer, point(4.0 - way, 2.0, 1.0)) == :stopped_by_portal(door)
  expect not space.look(viewer, toward(-way, 0.0)).reaches(other)
}

test "a recess of any outline, between rooms at any angle, is like a small room" (seed: u64) {
  var rng = random.new(seed)
  (outward, center) = (any_direction(edit rng), any_direction(edit rng) * 50.0)
  opening = circle(center, outward, 1.0, rng.between(3, 12), rng.float())
  slant = (outward + any_direction(edit rng) * 0.9).normalize() else panic("it has a length")

  // The recess may taper to nothing at one corner.
  nearest = opening.max_by(corner => slant.dot(corner)) else panic("it has corners")
  landing = circle(nearest + outward * each(0.0, 0.3), slant, 20.0, 4, rng.float())
  mouth = opening.map(corner => corner + outward * hit(landing, corner, outward).distance)
  rooms: List<model.Room> = [
    prism(circle(center, outward, 4.0, 5, 0.0), outward * -3.0),
    model.Room { ..prism(landing, slant * 3.0), kind: :faces },
  ]

  var scene = Cells { rooms, doors: [] }.build()
  _ = scene.space.add_doorway(scene.rooms[0], scene.rooms[1], opening, 9.0)
  for _ in 0..40 {
    // The line goes through the first room's wall, and ends a little way into the second room.
    from = center.mix(any_point_within(edit rng, rooms[0].faces[1]), 0.1 + 0.8 * rng.float())
    line = center + any_direction(edit rng) * 1.5 - from
    (near, far) = (hit(opening, from, line), hit(mouth, from, line))
    to = from + line * far.distance + line / line.length() * 0.1
    is_sure = min(near.clearance.abs(), far.clearance.abs()) > 0.01
      and slant.dot(line) > 0.1 * line.length()
    if not is_sure or not (0.0 < near.distance < far.distance) or (to - center).length() > 9.0 {
      continue
    }

    is_clear = min(near.clearance, far.clearance) > 0.0
    for own, (start, end) in [(from, to), (to, from)] {
      var viewer = scene.space.viewer_in(scene.rooms[own], start) else panic("it's in the room")
      sight = scene.space.look(viewer, View(end - start, any_direction(edit rng), 1.0, 1.0))
      expect sight.might_show_in(scene.rooms[1 - own], end, end) == is_clear
      expect (scene.space.move(edit viewer, end) is :arrived and viewer.room != scene.rooms[own])
        == is_clear
    }
  }
}
