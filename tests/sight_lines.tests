// Compares the package with the model, in random buildings.

import doorways { Point, Sight, View }
import random { Rng }
import ./comparing { Building, margin }
import ./houses { Style, any_cells, any_pair }
import ./model { Cells, any_direction, any_point_within, hit, middle, normal_of }

data Shot { room: Int, eye: Point, forward: Point, up: Point, angle: F64, aspect: F64 }

// The middle of a room lines up with many corners of the others, so the eye is often put there.
fn any_shot(edit rng: Rng, cells: Cells) -> Shot {
  room = rng.below(cells.rooms.size)
  corners = cells.corners_of(room)
  eye = if rng.chance(0.3) { middle(corners) } else { any_point_within(edit rng, corners) }
  aimed_from(edit rng, room, eye)
}

fn aimed_from(edit rng: Rng, room: Int, eye: Point) -> Shot {
  forward = any_direction(edit rng)
  up = forward.cross(any_direction(edit rng)).normalize()
    else panic("they're almost never parallel")
  Shot { room, eye, forward, up, angle: 0.1 + 2.9 * rng.float(), aspect: 0.5 + 2.0 * rng.float() }
}

fn Shot.look(self, building: Building) -> Sight {
  building.space.look(building.placed(@room, @eye), View(@forward, @up, @angle, @aspect))
}

// How far a direction is from the middle of the picture, where its edge is 1.
fn Shot.offset(self, direction: Point) -> F64 {
  height = direction.dot(@forward) * (@angle / 2.0).tan()
  if height <= 0.0 { return F64.infinity() }

  max(direction.dot(@up).abs(), direction.dot(@forward.cross(@up)).abs() / @aspect) / height
}

test "nothing on a clear sight line is left out" (seed: u64) {
  var rng = random.new(seed)
  cells = any_cells(edit rng, each(Style.all))
  building = Building.of_cells(cells)
  for _ in 0..4 {
    shot = any_shot(edit rng, cells)
    sight = shot.look(building)
    for _ in 0..100 {
      line = building.any_line(edit rng, shot.eye)
      if shot.offset(line) < 1.0 { building.expect_seen(sight, shot.room, shot.eye, line) }
    }
  }
}

test "from a doorway, nothing on a clear sight line into either room is left out" (seed: u64) {
  expect_seen_from_doorways(seed, each(Style.all))
}

test "an opening doesn't repeat a corner" { expect_seen_from_doorways(11347200604633722166, :grid) }

fn expect_seen_from_doorways(seed: u64, style: Style) {
  var rng = random.new(seed)
  cells = any_cells(edit rng, style)
  building = Building.of_cells(cells)
  for door in rng.sample(cells.doors.filter(door => door.is_open), 4) {
    eye = any_point_within(edit rng, door.corners)
    (own, other) = if rng.chance(0.5) { door.rooms } else { (door.rooms.1, door.rooms.0) }
    shot = aimed_from(edit rng, own, eye)
    sight = shot.look(building)
    for _ in 0..100 {
      line = any_direction(edit rng)
      leaves_own_room = hit(door.corners, middle(cells.corners_of(own)), line).distance > 0.0
      if shot.offset(line) < 1.0 {
        building.expect_seen(sight, if leaves_own_room { other } else { own }, eye, line)
      }
    }
  }
}

test "every opening is in view, and a sight line leads through it" (seed: u64) {
  expect_tight_openings(seed, each(Style.all))
}

test "a sliver between two portals doesn't slide out of view, or past a frame" {
  expect_tight_openings(each(8323327131972906942, 6424372166107370713), :grid)
}

fn expect_tight_openings(seed: u64, style: Style) {
  var rng = random.new(seed)
  cells = any_cells(edit rng, style)
  building = Building.of_cells(cells)
  for _ in 0..4 {
    shot = any_shot(edit rng, cells)
    sight = shot.look(building)
    for room in sight.rooms() {
      openings = sight.openings_into(room)
      expect openings.is_empty() == (Int(room) == shot.room)
      for opening in openings {
        :clipped(corners) = opening.outline else continue
        door = cells.doors[Int(opening.portal)]
        line = any_point_within(edit rng, corners) - shot.eye
        expect door.is_open and (hit(door.corners, shot.eye, line).distance - 1.0).abs() < margin
        expect shot.offset(line) < 1.0 + margin
        expect cells.grazed(shot.room, shot.eye, line, margin).has(Int(room))
      }
    }
  }
}

test "shutting doors one at a time never adds a room" (seed: u64) {
  var rng = random.new(seed)
  cells = any_cells(edit rng, each(Style.all))
  var building = Building.of_cells(cells)
  shot = any_shot(edit rng, cells)
  var before = shot.look(building)
  while rng.choice(before.rooms()[1..]) is some(room) {
    building.space.set_open(before.openings_into(room)[0].portal, false)
    after = shot.look(building)
    expect after.rooms().all(seen => before.reaches(seen))
    before = after
  }

  expect before.rooms() == [building.owners[shot.room]]
}

test "a viewer gets as far as a sight line would, and is told what stopped them" (seed: u64) {
  expect_moves_like_lines(seed, each(Style.all))
}

test "a viewer who's stopped in a corner may be in a shut doorway there" {
  expect_moves_like_lines(17624868966644535230, :house)
}

fn expect_moves_like_lines(seed: u64, style: Style) {
  var rng = random.new(seed)
  building = Building.of_cells(any_cells(edit rng, style))
  for _ in 0..40 {
    shot = any_shot(edit rng, building.cells)
    viewer = building.placed(shot.room, shot.eye)
    building.expect_move(viewer, shot.room, shot.forward, 8.0 * rng.float())
  }
}

// Expects the lines that lead into a room from an eye that may be on its boundary to be seen.
fn expect_seen_inward(edit rng: Rng, building: Building, shot: Shot, room: Int) {
  sight = shot.look(building)
  corners = building.cells.corners_of(room)
  for _ in 0..20 {
    line = any_point_within(edit rng, corners) - shot.eye
    if shot.offset(line) < 1.0 { building.expect_seen(sight, room, shot.eye, line) }
  }
}

test "an eye on a doorway's edge or corner sees into both rooms" (seed: u64) {
  var rng = random.new(seed)
  cells = any_cells(edit rng, each(Style.all))
  building = Building.of_cells(cells)
  for door in rng.sample(cells.doors.filter(door => door.is_open), 4) {
    for eye in [door.corners[0], door.corners[0].mix(door.corners[1], rng.float())] {
      for own in [door.rooms.0, door.rooms.1] {
        shot = aimed_from(edit rng, own, eye)
        expect_seen_inward(edit rng, building, shot, door.rooms.0)
        expect_seen_inward(edit rng, building, shot, door.rooms.1)
      }
    }
  }
}

test "a viewer who keeps bumping into walls still sees, and can step back" (seed: u64) {
  var rng = random.new(seed)
  cells = any_cells(edit rng, each(Style.all))
  building = Building.of_cells(cells)
  var viewer = building.space.viewer_at(middle(cells.corners_of(0))) else panic("it's in room 0")
  for _ in 0..20 {
    _ = building.space.move(edit viewer, viewer.position + any_direction(edit rng) * 6.0)
    room = Int(viewer.room)
    shot = aimed_from(edit rng, room, viewer.position)
    expect_seen_inward(edit rng, building, shot, room)

    var back = copy viewer
    expect building.space.move(edit back, middle(cells.corners_of(room))) == :arrived
    expect back.room == viewer.room
  }
}

test "however a viewer slides about on a wall, they stay on their own side of it" (seed: u64) {
  var rng = random.new(seed), exact = any_pair(edit rng, each(Style.all))
  exact.doors[0].is_open = true
  is_rounded = each(false, true)
  scene = exact.map(corner => if is_rounded { corner.to_f32().to_f64() } else { corner }).build()

  own = rng.below(2)
  door = exact.doors[0].corners
  wall = exact.rooms[own].faces.first_where(face => {
    door.all(corner => normal_of(face).dot(corner - face[0]).abs() < margin)
  }) else panic("a door is in a wall")

  var viewer = scene.space.viewer_in(scene.rooms[own], middle(wall)) else panic("it's on the wall")
  for _ in 0..20 {
    // Some slides run on past the end of the wall.
    from = viewer.position
    way = any_point_within(edit rng, if rng.chance(0.5) { door } else { wall }) - from
    (reach, steps) = (if rng.chance(0.3) { 3.0 } else { 1.0 }, rng.between(1, 5))
    for step in 1..=steps {
      moved = scene.space.move(edit viewer, from + way * (reach * F64(step) / F64(steps)))
      expect viewer.room == scene.rooms[own] and (moved is :arrived or reach > 1.0)
    }
  }
}

test "a building that was saved as F32s is accepted, and can be seen and walked through" (
  seed: u64,
) {
  expect_rounded_cells_work(seed, each(Style.all))
}

test "a viewer who slides a little way through a portal stays in the room before it" {
  expect_rounded_cells_work(1561527659239287821, :grid)
}

fn expect_rounded_cells_work(seed: u64, style: Style) {
  var rng = random.new(seed)
  exact = any_cells(edit rng, style)
  shift = any_direction(edit rng) * 50.0 - exact.corners_of(0)[0]
  cells = exact.map(corner => (corner + shift).to_f32().to_f64())
  building = Building.of_cells(cells)
  shot = any_shot(edit rng, cells)
  sight = shot.look(building)
  for _ in 0..100 {
    line = any_direction(edit rng)
    legs = cells.follow(shot.room, shot.eye, line, 1e-3)
    if shot.offset(line) < 1.0 {
      expect legs.all(leg => sight.reaches(building.owners[leg.room]))
    }

    last = legs[legs.size - 1]
    var viewer = building.placed(shot.room, shot.eye)
    to = shot.eye + line * ((last.start + last.end) / 2.0)
    expect building.space.move(edit viewer, to) == :arrived

    // They may have stayed in an earlier room, if they're barely through its door.
    if legs.find_where(leg => leg.room == Int(viewer.room)) is some(at) and at < legs.size - 1 {
      door = cells.doors[legs[at + 1].door else panic("it's not the first leg")].corners
      is_sliding = normal_of(door).dot(line).abs() < 0.011
      expect normal_of(door).dot(to - door[0]).abs() < if is_sliding { 1.1e-4 } else { 1.5e-5 }
    } else {
      expect Int(viewer.room) == last.room
    }
  }
}
