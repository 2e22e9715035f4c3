// A room in clear sight is never left out, even at the limits that NOTES.md gives: as far away as a
// space allows, and with lines that miss a frame by little more than 1e-12 times its distance.

import doorways { Point, RoomId, Space, View, point }
import math { pi }
import random { Rng }
import /samples/shapes { x_door, y_door }
import /samples/site { Site }
import ./model { any_direction }
import ./scenes { corridor, facing, numbers }

test "a door is seen, and walked through, from as far away as the space allows" {
  far = each(1e1, 1e3, 1e5, 1e7, 9.9e7)
  var space = Space()
  ends = [-far, far, far + 4.0, far + 8.0]
  rooms =
    List.filled_by(3, i => space.add_box(point(ends[i], 0.0, 0.0), point(ends[i + 1], 4.0, 3.0)))
  _ = space.add_portal(rooms[0], rooms[1], x_door(ends[1], 1.0, 1.1))
  _ = space.add_portal(rooms[1], rooms[2], x_door(ends[2], 0.0, 4.0))

  var viewer = space.viewer_at(point(-far, 1.05, 1.0)) else panic("it's in the first room")
  sight = space.look(viewer, facing(1.0, 0.0, each(1e-9, 90.0, 179.999)))
  expect numbers(sight) == [0, 1, 2]

  (shown, hidden) = (point(far + 6.0, 1.05, 1.0), point(far + 6.0, 1.2, 1.0))
  expect sight.might_show(shown, shown) and not sight.might_show(hidden, hidden)
  expect space.move(edit viewer, shown) == :arrived and viewer.room == rooms[2]
}

test "the view, and a viewer, go through thousands of doors in a row" {
  scene = corridor(List.filled(5000, (1.0, 3.0)))
  var viewer = scene.viewer(point(2.0, 2.0, 1.0))
  expect scene.space.look(viewer, facing(1.0, 0.0)).rooms() == scene.rooms
  expect scene.space.move(edit viewer, point(1e5, 2.0, 1.0)) == :stopped_by_wall
  expect viewer.room == scene.rooms[5000]
}

test "a window is seen however nearly edge-on it is, and still narrows the view" {
  length = each(1.0, 1e3, 1e7)
  offset = length * each(1e-2, 1e-5, 1e-8, 1e-11)

  // The eye is that far from a long wall, which has a window from `length` to twice that. What's
  // seen through it covers the wall at the far end, from y = 0 to y = offset.
  end = 2.0 * length
  var space = Space()
  own = space.add_box(point(0.0, -length, 0.0), point(end, 0.0, 3.0))
  beside = space.add_box(point(0.0, 0.0, 0.0), point(end, length, 3.0))
  _ = space.add_portal(own, beside, y_door(0.0, length, end))
  for from_y in [0.5 * offset, 1.5 * offset] {
    beyond = space.add_box(point(end, 0.0, 0.0), point(end + 4.0, length, 3.0))
    _ = space.add_portal(beside, beyond, x_door(end, from_y, length))
  }

  viewer = space.viewer_in(own, point(0.0, -offset, 1.0)) else panic("it's in the room")
  expect numbers(space.look(viewer, facing(1.0, 0.0))) == [0, 1, 2]
}

test "a gap of a few times 1e-12 shows a room, between frames or at the side of the view" {
  far = each(1.0, 1e3, 1e7)
  var space = Space()
  rooms = List.filled_by(3, i => {
    space.add_box(point(F64(i), -1.0, -1.0) * far, point(F64(i + 1), 1.0, 1.0) * far)
  })

  // A line down the middle misses each side by 1.1e-12 times the distance to the second door.
  (half, gap) = (far / 100.0, 2.2e-12 * 2.0 * far)
  (first_from, view) = each((0.0, facing(1.0, 0.0)), (-half, facing(1.0, 1.0)))
  _ = space.add_portal(rooms[0], rooms[1], x_door(far, first_from, half, -half, half))
  _ = space.add_portal(rooms[1], rooms[2], x_door(2.0 * far, -half, gap, -half, half))
  viewer = space.viewer_at(point(0.0, 0.0, 0.0)) else panic("it's in the first room")
  expect numbers(space.look(viewer, view)) == [0, 1, 2]
}

// A size from 10^low to 10^high, with each power of ten as likely as the others.
fn any_size(edit rng: Rng, low: F64, high: F64) -> F64 {
  10.0.pow(low + (high - low) * rng.float())
}

// Its axes are at right angles.
fn any_site(edit rng: Rng) -> Site {
  x = any_direction(edit rng)
  y = x.unit_perpendicular() else panic("it has length 1")
  Site { x, y, z: x.cross(y) }
}

fn add_box(edit space: Space, site: Site, low: Point, high: Point) -> RoomId {
  floor = x_door(low.x, low.y, high.y, low.z, high.z)
  space.add_prism(site.place_all(floor), site.x * (high.x - low.x))
}

// The model can't judge gaps this thin, so here the line comes first, and rooms are built around
// it. It runs nearly along x, and by turns crosses a wall edge-on and one head-on, like a
// staircase.
test "a line that's threaded through thin gaps and edge-on portals shows every room" (seed: u64) {
  var rng = random.new(seed)
  site = any_site(edit rng)
  (length, slope) = (any_size(edit rng, 0.0, 6.0), any_size(edit rng, -9.0, -1.0))
  line = point(1.0, slope, 0.0) * length

  // The head-on portals are only as wide as the line climbs, and have to be wider than this.
  var space = Space(tolerance: 2e-11 * length)

  // Room i holds the line from i to i + 1. No corner is more than 10 lengths from the eye.
  rooms = List.filled_by(8, i => {
    (start, end) = (line * F64(i), line * F64(i + 1))
    (along, across) = (point(length, 0.0, 0.0), point(0.0, length, 0.0))
    depth = point(0.0, 0.0, length)
    if i % 2 == 0 {
      add_box(edit space, site, start - across - depth, end + along + depth)
    } else {
      add_box(edit space, site, start - along - depth, end + across + depth)
    }
  })

  for i in 1..8 {
    // On one side along each axis, the frame all but touches the line.
    spot = line * F64(i)
    (near, wide) = (length * any_size(edit rng, -10.9, -9.5), length / 2.0)
    (low, high) = if rng.chance(0.5) { (-near, wide) } else { (-wide, near) }
    corners = if i % 2 == 0 {
      x_door(spot.x, spot.y - near, spot.y + length * slope / 2.0, low, high)
    } else {
      (before, after) = if rng.chance(0.5) { (near / slope, wide) } else { (wide, near / slope) }
      y_door(spot.y, spot.x - before, spot.x + after, low, high)
    }

    _ = space.add_portal(rooms[i - 1], rooms[i], site.place_all(corners))
  }

  viewer = space.viewer_in(rooms[0], point(0.0, 0.0, 0.0)) else panic("it's on the room's wall")
  view = View(site.turn(line), any_direction(edit rng), any_size(edit rng, -11.0, 0.4), 1.0)
  sight = space.look(viewer, view)
  expect sight.rooms() == rooms
  for i, room in rooms {
    speck = site.place(line * (F64(i) + rng.float()))
    expect sight.might_show_in(room, speck, speck)
  }
}

// The line comes first here too, and a view of any shape is put around it.
test "from a doorway, a view of any shape shows the room that a line in it leads to" (seed: u64) {
  var rng = random.new(seed)
  scene = corridor([(1.0, 3.0)])
  for _ in 0..50 {
    // Only a view that's square to the wall can have all of its edges in the wall's plane.
    site = if rng.chance(0.5) {
      any_site(edit rng)
    } else {
      (x, y) = (point(1.0, 0.0, 0.0), point(0.0, 1.0, 0.0))
      ahead = rng.choice([x, -x, y, x + y, y - x])?.normalize() else panic("each has a length")
      Site { x: ahead, y: point(-ahead.y, ahead.x, 0.0), z: point(0.0, 0.0, 1.0) }
    }

    (y, z) = (any_size(edit rng, -9.0, 2.0), any_size(edit rng, -9.0, 2.0))
    line = site.turn(point(1.0, y * rng.normal().sign(), z * rng.normal().sign()))
    angle = min(2.0 * (z * any_size(edit rng, 0.1, 20.0)).atan(), pi - 1e-15)
    aspect = y * any_size(edit rng, 0.1, 30.0) / (angle / 2.0).tan()

    (own, other) = if line.x > 0.0 { (0, 1) } else { (1, 0) }
    viewer =
      scene.space.viewer_in(scene.rooms[own], point(4.0, 2.0, 1.0)) else panic("it's in both")
    sight = scene.space.look(viewer, View(site.x, site.z, angle, aspect))
    expect line.x.abs() < 2e-12 * line.length() or numbers(sight) == [own, other]
  }
}
