// Compares floor plans and recesses with the same building cut up into convex cells, both as the
// model follows lines through it and as the package sees it.

import doorways { Point, Sight, View, Viewer }
import random { Rng }
import ./blocks { Block, FloorPlan, any_block }
import ./comparing { Building }
import ./model { Leg, any_direction, any_point_within, hit, middle, normal_of }
import ./scenes { area_of }
import ./walks { walk }

fn any_view(edit rng: Rng) -> View {
  View(any_direction(edit rng), any_direction(edit rng), 0.5 + 2.5 * rng.float(), 1.5)
}

// This takes in every line that's within 80 degrees of its middle.
fn wide_view(forward: Point) -> View {
  View(forward, forward.unit_perpendicular() else panic("it has a length"), 2.9, 1.0)
}

// The middle of a cell lines up with many corners of the others.
fn any_eye(edit rng: Rng, block: Block, cell: Int) -> Point {
  corners = block.cells.corners_of(cell)
  middle(corners).mix(any_point_within(edit rng, corners), if rng.chance(0.3) { 0.0 } else { 0.98 })
}

// Expects a speck that's well behind the wall where a line ends to be hidden. The box test has the
// tolerance as a margin, so it may show if the line all but meets a frame on some other route.
fn expect_hidden_past(
  edit rng: Rng,
  sight: Sight,
  block: Block,
  eye: Point,
  line: Point,
  last: Leg,
) {
  faces = block.cells.rooms[last.room].faces
  speck = eye + line * (last.end + 6.0 * rng.float().powi(3))
  if faces.all(face => normal_of(face).dot(speck - face[0]).abs() > 0.01) {
    expect not sight.might_show(speck, speck)
      or block.cells.doors.any(door => hit(door.corners, eye, line).clearance.abs() < 1e-3)
  }
}

test "nothing on a clear sight line is left out, and what's behind its end is hidden" (seed: u64) {
  expect_sight_like_lines(seed)
}

test "a speck may show if it's within the tolerance of what's seen by another route" {
  expect_sight_like_lines(3899982483179789081)
}

fn expect_sight_like_lines(seed: u64) {
  var rng = random.new(seed)
  block = any_block(edit rng)
  building = Building.of_block(block)
  for _ in 0..4 {
    cell = rng.below(block.owners.size)
    (eye, forward) = (any_eye(edit rng, block, cell), any_direction(edit rng))
    sight = building.space.look(building.placed(cell, eye), wide_view(forward))
    for _ in 0..60 {
      line = building.any_line(edit rng, eye)
      if line.dot(forward) < 0.2 { continue }

      building.expect_seen(sight, cell, eye, line)
      if building.sure_legs(cell, eye, line) is some(legs) {
        expect_hidden_past(edit rng, sight, block, eye, line, legs[legs.size - 1])
      }
    }
  }
}

test "a building shows the same rooms, and as much of each portal, as it does cut up" (seed: u64) {
  var rng = random.new(seed)
  block = any_block(edit rng)
  (building, cut_up) = (Building.of_block(block), block.cells.build())
  for _ in 0..8 {
    cell = rng.below(block.owners.size)
    (eye, view) = (any_eye(edit rng, block, cell), any_view(edit rng))
    sight = building.space.look(building.placed(cell, eye), view)
    viewer = cut_up.space.viewer_in(cut_up.rooms[cell], eye) else panic("it's in the cell")
    cut_sight = cut_up.space.look(viewer, view)

    // The area that's seen of each portal, into each room.
    var areas = Map<(Int, Int), F64>()
    for seen in cut_sight.rooms() {
      for opening in cut_sight.openings_into(seen) {
        way = block.door_ways[Int(opening.portal)] else continue
        areas.get_or_insert((way, block.owners[Int(seen)]), 0.0) += area_of(opening)
      }
    }

    for room in sight.rooms() {
      for opening in sight.openings_into(room) {
        areas.get_or_insert((Int(opening.portal), Int(room)), 0.0) -= area_of(opening)
      }
    }

    expect areas.all((_, area) => area.abs() < 1e-6)

    // Far from the origin, rounding leaves slivers between edges that should line up.
    if eye.length() < 1e3 {
      expect Set.of(sight.rooms().map(room => Int(room)))
        == Set.of(cut_sight.rooms().map(seen => block.owners[Int(seen)]))
    }
  }
}

test "a viewer gets as far as a sight line would, and is told what stopped them" (seed: u64) {
  var rng = random.new(seed)
  block = any_block(edit rng)
  building = Building.of_block(block)
  for _ in 0..40 {
    cell = rng.below(block.owners.size)
    (eye, line) = (any_eye(edit rng, block, cell), any_direction(edit rng))
    expect building.space.room_at(eye) == building.owners[cell]

    // Most go about level, and so get farther.
    up = block.rooms[0].rise / block.rooms[0].rise.length()
    level = line - up * (line.dot(up) * if rng.chance(0.7) { 0.95 } else { 0.0 })
    building.expect_move(building.placed(cell, eye), cell, level, 15.0 * rng.float())
  }
}

// A corner of a cell or a door, or a point on one of its edges or inside a face.
fn any_spot(edit rng: Rng, face: [Point]) -> Point {
  at = rng.below(face.size)
  spots = [
    face[at],
    face[at].mix(face[(at + 1) % face.size], 0.1 + 0.8 * rng.float()),
    middle(face),
  ]
  spots[rng.below(3)]
}

// A viewer who has walked from the middle of a cell to a spot on its surface.
fn walked(building: Building, cell: Int, spot: Point) -> Viewer {
  var viewer = building.placed(cell, middle(building.cells.corners_of(cell)))
  expect building.space.move(edit viewer, spot) == :arrived
  expect viewer.room == building.owners[cell]
  viewer
}

test "a viewer on a wall, an edge or a corner sees and walks into their room" (seed: u64) {
  var rng = random.new(seed)
  block = any_block(edit rng)
  building = Building.of_block(block)
  for _ in 0..8 {
    cell = rng.below(block.owners.size)
    faces = block.cells.rooms[cell].faces
    eye = any_spot(edit rng, faces[rng.below(faces.size)])
    viewer = walked(building, cell, eye)
    for _ in 0..4 {
      way = any_eye(edit rng, block, cell) - eye
      line = way / way.length()
      sight = building.space.look(viewer, wide_view(line))
      building.expect_seen(sight, cell, eye, line)
      building.expect_move(viewer, cell, line, 15.0 * rng.float())
    }
  }
}

test "a viewer who's up against a solid wall neither sees nor walks through it" (seed: u64) {
  var rng = random.new(seed)
  block = any_block(edit rng)
  building = Building.of_block(block)
  for _ in 0..20 {
    cell = rng.below(block.owners.size)
    (from, line) = (any_eye(edit rng, block, cell), any_direction(edit rng))
    legs = block.cells.follow(cell, from, line, 0.01)
    last = legs[legs.size - 1]
    eye = from + line * last.end
    faces = block.cells.rooms[last.room].faces.filter(
      face => normal_of(face).dot(eye - face[0]).abs() < 0.01
    )
    if legs != block.cells.follow(cell, from, line, -0.01) or faces.size > 1 { continue }

    // They may be as far behind it as the tolerance.
    outward = normal_of(faces[0]) * normal_of(faces[0]).dot(line).sign()
    var viewer = building.placed(cell, from)
    _ = building.space.move(edit viewer, eye + line)
    _ = building.space.move(edit viewer, eye + outward * (9e-5 * rng.normal().clamp(-1.0, 1.0)))
    sight = building.space.look(viewer, View(outward, any_direction(edit rng), 2.0, 1.0))
    speck = eye + (outward + any_direction(edit rng) * 0.5) * (0.01 + 6.0 * rng.float())
    expect sight.rooms() == [building.owners[last.room]] and not sight.might_show(speck, speck)
    expect building.space.move(edit viewer, speck) != :arrived
      and (viewer.position - eye).length() < 2e-4
  }
}

test "an eye in an open doorway, even on its edge or corner, sees into both rooms" (seed: u64) {
  var rng = random.new(seed)
  block = any_block(edit rng)
  building = Building.of_block(block)
  for door in rng.sample(block.cells.doors.filter(door => door.is_open), 12) {
    eye = any_spot(edit rng, door.corners)
    for (own, other) in [door.rooms, (door.rooms.1, door.rooms.0)] {
      way = any_eye(edit rng, block, other) - eye
      line = way / way.length()
      sight = building.space.look(walked(building, own, eye), wide_view(line))
      building.expect_seen(sight, other, eye, line)
    }
  }
}

test "a building that was saved as F32s is accepted, and can be seen and walked through" (
  seed: u64,
) {
  var rng = random.new(seed)
  exact = any_block(edit rng)
  shift = any_direction(edit rng) * 50.0 - exact.cells.corners_of(0)[0]
  block = exact.map(corner => corner + shift, rise => rise)
  rounded = block.map(corner => corner.to_f32().to_f64(), rise => rise.to_f32().to_f64())

  // The model's cells stay exact.
  building = Building.of_block(Block { ..rounded, cells: block.cells })
  for _ in 0..4 {
    cell = rng.below(block.owners.size)
    (eye, forward) = (any_eye(edit rng, block, cell), any_direction(edit rng))
    sight = building.space.look(building.placed(cell, eye), wide_view(forward))
    for _ in 0..40 {
      line = any_direction(edit rng)
      legs = building.sure_legs(cell, eye, line) else continue
      last = legs[legs.size - 1]
      end = eye + line * ((last.start + last.end) / 2.0)
      var viewer = building.placed(cell, eye)
      expect building.space.move(edit viewer, end) == :arrived
      if line.dot(forward) > 0.2 {
        expect sight.might_show_in(building.owners[last.room], end, end)
        expect_hidden_past(edit rng, sight, block, eye, line, last)
      }
    }
  }
}

test "no answer depends on where an outline starts, or which way it runs" (seed: u64) {
  var rng = random.new(seed)
  block = any_block(edit rng)
  rooms = block.rooms.map(room => {
    rings = room.rings.map(ring => {
      start = rng.below(ring.size)
      closed = ring[start..] + ring[..=start]
      if rng.chance(0.5) { closed.reversed() } else { closed }
    })

    FloorPlan { ..room, rings }
  })

  expect walk(Building.of_block(Block { ..block, rooms }), 1.0, seed)
    == walk(Building.of_block(block), 1.0, seed)
}
