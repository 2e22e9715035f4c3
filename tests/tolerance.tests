// Looking and moving in spaces that don't have the default tolerance.

import doorways { Move, Space, Tolerance, View, point }
import random
import /samples/shapes { x_door }
import ./blocks { any_block }
import ./comparing { Building }
import ./houses { Style, any_cells }
import ./scenes { Scene, add_cell, corridor, facing, numbers }
import ./walks { walk }

const tolerances: List<Tolerance> = [1e-10, 1e-7, 1e-4, 0.05]

// Each margin is tried from just inside it, and from just outside.
const margins = [(0.99, true), (1.01, false)]

// The door is where x is 4, and y is from 1 to 3.
fn two_rooms(tolerance: Tolerance) -> Scene { corridor([(1.0, 3.0)], tolerance) }

test "an eye is in a doorway if it's within twice the tolerance of the portal" {
  tolerance = each(tolerances)
  (share, is_within) = each(margins)
  scene = two_rooms(tolerance)
  gap = 2.0 * tolerance * share

  before = scene.look(point(4.0 - gap, 2.0, 1.0), facing(1.0, 0.0))
  expect (before.openings_into(scene.rooms[1])[0].outline is :around_eye) == is_within

  beside = scene.look(point(4.0, 1.0 - gap, 1.0), facing(1.0, 0.0))
  expect numbers(beside) == if is_within { [0, 1][..] } else { [0][..] }
}

test "a viewer meets a portal if they pass within twice the tolerance of it" {
  tolerance = each(tolerances)
  (share, is_within) = each(margins)
  y = 1.0 - 2.0 * tolerance * share
  var scene = two_rooms(tolerance), viewer = scene.viewer(point(2.0, y, 1.0))
  is_open = each(true, false)
  scene.space.set_open(scene.doors[0], is_open)
  at_door = if is_open { Move.arrived } else { :stopped_by_portal(scene.doors[0]) }
  expect scene.space.move(edit viewer, point(6.0, y, 1.0))
    == if is_within { at_door } else { :stopped_by_wall }
}

// Two rooms whose door is where x is 4, and y is from 1.5 to 2.5. One corner is off by `bend`.
fn with_bent_door(tolerance: Tolerance, bend: F64) -> Scene {
  var space = Space(tolerance), corners = x_door(4.0, 1.5, 2.5)
  (hall, study) = (add_cell(edit space, 0, 0), add_cell(edit space, 1, 0))
  corners[2].x += bend
  door = space.add_portal(hall, study, corners)
  Scene { space, rooms: [hall, study], doors: [door] }
}

test "the wall a millimeter from a bent door is solid" {
  scene = with_bent_door(1e-4, 9e-5)
  var viewer = scene.viewer(point(2.0, 2.501, 1.0))
  expect scene.space.move(edit viewer, point(6.0, 2.501, 1.0)) == :stopped_by_wall
  expect viewer.room == scene.rooms[0] and viewer.position == point(4.0, 2.501, 1.0)
  view = View(point(1.0, 0.0, 0.0), point(0.0, 0.0, 1.0), 1.2, 1.5)
  expect numbers(scene.space.look(viewer, view)) == [0]

  viewer = scene.viewer(point(2.0, 2.499, 1.0))
  expect scene.space.move(edit viewer, point(6.0, 2.499, 1.0)) == :arrived
  expect viewer.room == scene.rooms[1]
}

test "a bent door's margin grows by as much as its corners moved, and no more" {
  tolerance = each(tolerances)
  (share, is_within) = each(margins)
  bend = tolerance * each(0.3, 0.9, -0.9)
  scene = with_bent_door(tolerance, bend)
  gap = (2.0 * tolerance + bend.abs()) * share
  y = each(1.5 - gap, 2.5 + gap)

  beside = scene.look(point(4.0, y, 1.0), facing(1.0, 0.0))
  expect beside.reaches(scene.rooms[1]) == is_within

  var viewer = scene.viewer(point(2.0, y, 1.0))
  expect scene.space.move(edit viewer, point(6.0, y, 1.0))
    == if is_within { Move.arrived } else { :stopped_by_wall }
}

test "a viewer, or a box that shows, may be as far outside a room as the tolerance" {
  tolerance = each(tolerances)
  (share, is_within) = each(margins)

  // Only a slanted wall is apart from the room's bounds.
  var space = Space(tolerance)
  floor = [point(0.0, 0.0, 0.0), point(4.0, 0.0, 0.0), point(0.0, 3.0, 0.0)]
  room = space.add_prism(floor, point(0.0, 0.0, 3.0))
  (wall, outward) = each(
    (point(2.0, 1.5, 1.0), point(0.6, 0.8, 0.0)),
    (point(2.0, 0.0, 1.0), point(0.0, -1.0, 0.0)),
  )

  spot = wall + outward * (tolerance * share)
  expect (space.viewer_in(room, spot) is not none) == is_within

  var viewer = space.viewer_at(point(0.5, 0.5, 1.0)) else panic("it's in the room")
  expect space.look(viewer, facing(1.0, 0.0)).might_show(spot, spot) == is_within
  expect (space.move(edit viewer, spot) is :arrived) == is_within
  expect is_within or outward.dot(viewer.position - wall).abs() < 1e-14
}

test "a portal may be as far off its wall as the tolerance, and is still seen and walked through" {
  tolerance = each(tolerances)
  var space = Space(tolerance)
  (west, east) = (add_cell(edit space, 0, 0), add_cell(edit space, 1, 0))
  offset = tolerance * each(1.0, -1.0)
  expect space.add_portal(west, east, x_door(4.0 + 1.01 * offset, 1.0, 3.0)) fails :not_on_wall
  _ = space.add_portal(west, east, x_door(4.0 + 0.99 * offset, 1.0, 3.0))

  // Small steps land on each side of the wall and of the portal, and between them.
  var viewer = space.viewer_at(point(3.0, 2.0, 1.0)) else panic("it's in the room")
  for step in -12..=12 {
    to = point(4.0 + F64(step) * offset / 4.0, 2.0, 1.0)
    expect space.move(edit viewer, to) == :arrived
    expect space.look(viewer, facing(1.0, 0.0, 1.0)).reaches(east)
    expect space.look(viewer, facing(-1.0, 0.0, 1.0)).reaches(west)
  }

  expect viewer.room == if offset > 0.0 { east } else { west }
}

test "a target is out of range beyond 1e12 times the tolerance" {
  tolerance = each(tolerances)
  scene = two_rooms(tolerance)
  var viewer = scene.viewer(point(2.0, 2.0, 1.0))
  expect scene.space.move(edit viewer, point(1.01e12 * tolerance, 2.0, 1.0)) fails :out_of_range
  expect scene.space.move(edit viewer, point(0.99e12 * tolerance, 2.0, 1.0)) == :stopped_by_wall
  expect (viewer.position - point(8.0, 2.0, 1.0)).length() < 1e-14
}

test "the point that's a clearance past the target has the same range" {
  tolerance = each(tolerances)
  scene = two_rooms(tolerance)
  (to, range) = (point(3.0, 2.0, 1.0), 1e12 * tolerance)
  var viewer = scene.viewer(point(2.0, 2.0, 1.0))
  expect scene.space.move(edit viewer, to, range - 2.0) fails :out_of_range
  expect scene.space.move(edit viewer, to, range - 4.0) == :stopped_by_wall
  expect viewer.position.x.abs() < 1e-14
}

test "a stopped viewer stays still if their end is within a tenth of the tolerance" {
  tolerance = each(tolerances)
  (share, is_within) = each(margins)
  scene = two_rooms(tolerance)
  from = point(3.5 + each(1.0, -1.0) * tolerance / 10.0 * share, 0.5, 1.0)
  var viewer = scene.viewer(from)
  expect scene.space.move(edit viewer, point(5.0, 0.5, 1.0), 0.5) == :stopped_by_wall
  expect (viewer.position.x - if is_within { from.x } else { 3.5 }).abs() < 1e-14
}

// Multiplying by a power of two doesn't round, so any difference comes from a length that's fixed
// in the code. The first and last scales are near the ends of the tolerance's range.
fn expect_same_at_any_scale(seed: u64, built_at: fn(F64) -> Building) {
  expected = walk(built_at(1.0), 1.0, seed)
  for scale in [-86, -10, 10, 112].map(power => 2.0.powi(power)) {
    expect walk(built_at(scale), scale, seed) == expected
  }
}

test "a building and its tolerance can be scaled together, and no answer changes" (seed: u64) {
  var rng = random.new(seed)
  cells = any_cells(edit rng, each(Style.all))
  expect_same_at_any_scale(seed, scale => {
    Building.of_cells(cells.map(corner => corner * scale), 1e-4 * scale)
  })
}

test "so can one that has floor plans and recesses" (seed: u64) {
  var rng = random.new(seed)
  block = any_block(edit rng)
  expect_same_at_any_scale(seed, scale => {
    Building.of_block(block.map(corner => corner * scale, rise => rise * scale), 1e-4 * scale)
  })
}
