// Buildings whose tolerance isn't small beside their parts, and whose corners use it up.

import doorways { Point, RoomId, Space, View, point }
import random { Rng }
import /samples/shapes { x_door, y_door }
import ./houses { Style, any_pair, inner_radius }
import ./model { any_direction, any_point_within, middle, normal_of }
import ./scenes { Scene, add_cell, facing }

const tolerance = 0.05

test "a narrow portal beside a corner is in the wall between its rooms" {
  // The rooms' other walls slope away from the corner, or are square to it.
  (west_y, east_y) = each((0.0, 0.0), (4.0, 4.0), (3.0, 4.0), (4.0, 3.0))
  var space = Space(tolerance)
  (west, east) = (
    space.add_prism(
      [point(4.0, 0.0, 0.0), point(4.0, 5.0, 0.0), point(1.0, west_y, 0.0)],
      point(0.0, 0.0, 3.0),
    ),
    space.add_prism(
      [point(4.0, 0.0, 0.0), point(4.0, 5.0, 0.0), point(7.0, east_y, 0.0)],
      point(0.0, 0.0, 3.0),
    ),
  )

  _ = space.add_portal(west, east, x_door(4.0, -0.02, 0.045))
  viewer = space.viewer_in(west, point(3.8, 0.4, 1.0)) else panic("it's in the room")
  expect space.look(viewer, facing(1.0, -2.0)).reaches(east)
}

test "a portal that's within the tolerance of both sides of a thin room is accepted" {
  var space = Space(tolerance)
  west = add_cell(edit space, 0, 0)
  doorway = space.add_box(point(4.0, 1.0, 0.0), point(4.08, 3.0, 2.0))
  east = space.add_box(point(4.08, 0.0, 0.0), point(8.0, 4.0, 3.0))
  _ = space.add_portal(west, doorway, x_door(4.04, 1.0, 3.0))
  _ = space.add_portal(doorway, east, x_door(4.04, 1.0, 3.0))
  viewer = space.viewer_in(west, point(2.0, 2.0, 1.0)) else panic("it's in the room")
  expect space.look(viewer, facing(1.0, 0.0)).rooms() == [west, doorway, east]
}

test "a narrow shut portal isn't blamed for the wall beside it" {
  var space = Space(tolerance)
  (west, east) = (add_cell(edit space, 0, 0), add_cell(edit space, 1, 0))
  space.set_open(space.add_portal(west, east, x_door(4.0, 0.0, 0.09)), false)
  var viewer = space.viewer_in(west, point(3.95, 2.0, 1.0)) else panic("it's in the room")
  expect space.move(edit viewer, point(3.95, -2.0, 1.0)) == :stopped_by_wall
}

// Expects a viewer in each of the first two rooms to see the other through a spot, and walk into
// it.
fn expect_open_both_ways(scene: Scene, positions: [Point], spot: Point) {
  for own, position in positions {
    var viewer = scene.space.viewer_in(scene.rooms[own], position) else panic("it's in the room")
    ahead = spot - position
    view = View(ahead, ahead.unit_perpendicular() else panic("it has a length"), 1.0, 1.0)
    expect scene.space.look(viewer, view).rooms() == [scene.rooms[own], scene.rooms[1 - own]]
    expect scene.space.move(edit viewer, spot) == :arrived
    expect scene.space.move(edit viewer, positions[1 - own]) == :arrived
  }
}

test "a portal leads from each of its rooms to the other, however small and wherever it is" (
  seed: u64,
) {
  var rng = random.new(seed), cells = any_pair(edit rng, each(Style.all))

  // It shrinks toward one of its corners, which is often a corner of the rooms.
  corners = cells.doors[0].corners
  corner = corners[rng.below(corners.size)]
  share = 1e-4 * (0.6 + rng.float()) / inner_radius(corners)
  slip = (corner - middle(corners)).normalize() else panic("a door has a size")
  small = corners.map(other => corner.mix(other, share) + slip * 9e-5)
  cells.doors = [model.Door { rooms: (0, 1), corners: small, is_open: true }]

  positions = [0, 1].map(room => middle(cells.corners_of(room)))
  scene = cells.build() catch problem {
    expect problem is :too_thin and inner_radius(small) <= 1e-4
    return
  }

  expect_open_both_ways(scene, positions, middle(small))
}

test "a portal leads into a room however thin that is, wherever in the tolerance it is" (
  seed: u64,
) {
  var rng = random.new(seed), space = Space(tolerance)
  across = any_direction(edit rng)
  outline = houses.circle(point(0.0, 0.0, 0.0), across, 2.0, rng.between(3, 8), rng.float())
  thickness = tolerance * (1.01 + rng.float())
  rooms = [
    space.add_prism(outline, across * -4.0),
    space.add_prism(outline.map(corner => corner + across * thickness), across * -thickness),
  ]
  offset = across * (tolerance * (1.98 * rng.float() - 0.99))
  door = space.add_portal(rooms[0], rooms[1], outline.map(corner => corner + offset))

  var viewer = space.viewer_in(rooms[0], across * -2.0) else panic("it's in the room")
  expect space.look(viewer, View(across, outline[0], 1.0, 1.0)).rooms() == rooms
  expect space.move(edit viewer, across * 2.0) == :stopped_by_wall and viewer.room == rooms[1]
  space.set_open(door, false)
  expect space.move(edit viewer, across * -2.0) == :stopped_by_portal(door)
}

test "a portal that was flattened is open all over" {
  var space = Space(tolerance)
  (west, east) = (add_cell(edit space, 0, 0), add_cell(edit space, 1, 0))

  // Flattening moves the last corner from 3.955 to about 3.91.
  _ = space.add_portal(west, east, [
    point(3.955, 1.0, 0.0),
    point(4.0, 3.0, 0.0),
    point(3.955, 3.0, 2.0),
    point(3.955, 1.0, 2.0),
  ])

  eye = point(4.04, each(1.2, 2.8), each(0.2, 1.8))
  var viewer = space.viewer_in(west, eye) else panic("it's within the tolerance")
  expect space.look(viewer, facing(1.0, 0.0)).reaches(east)
  expect space.move(edit viewer, point(6.0, 2.0, 1.0)) == :arrived
}

test "wherever a room can hold a viewer in its doorway, they see and walk into the other" (
  seed: u64,
) {
  var rng = random.new(seed), cells = any_pair(edit rng, each(Style.all))

  // The door is well inside its wall, so that only the distance across the wall matters.
  exact = cells.doors[0].corners.map(corner => corner.mix(middle(cells.doors[0].corners), 0.5))
  slack = normal_of(exact) * 0.99e-4
  corners = exact.map(corner => corner + slack * rng.normal().clamp(-1.0, 1.0))
  cells.doors = [model.Door { rooms: (0, 1), corners, is_open: true }]
  scene = cells.build() catch :not_flat { return }

  for _ in 0..20 {
    own = rng.below(2)
    eye = any_point_within(edit rng, exact) + slack * rng.normal().clamp(-1.0, 1.0)
    var viewer = scene.space.viewer_in(scene.rooms[own], eye) else panic("both rooms hold it")
    ahead = slack * slack.dot(middle(cells.corners_of(1 - own)) - eye).sign()
    view = View(ahead, exact[1] - exact[0], 1.0, 1.0)
    expect scene.space.look(viewer, view).reaches(scene.rooms[1 - own])
    expect scene.space.move(edit viewer, eye + ahead * 5.0) == :arrived
    expect viewer.room == scene.rooms[1 - own]
  }
}

test "a viewer can cross between two portals that don't quite line up" {
  // Four rooms have no walls between them. The line passes each portal's plane beside the other.
  var space = Space(tolerance)
  rooms = List.filled_by(4, i => add_cell(edit space, i % 2, i / 2))
  _ = space.add_portal(rooms[0], rooms[1], x_door(4.0, 0.0, 4.0))
  _ = space.add_portal(rooms[2], rooms[3], x_door(4.0, 4.0, 8.0))
  _ = space.add_portal(rooms[0], rooms[2], y_door(4.02, 0.0, 4.0))
  _ = space.add_portal(rooms[1], rooms[3], y_door(3.98, 4.0, 8.0))
  var viewer = space.viewer_at(point(1.0, 3.7, 1.0)) else panic("it's in the first room")
  expect space.move(edit viewer, point(7.0, 4.3, 1.0)) == :arrived and viewer.room == rooms[3]
}

test "a viewer who starts beside a crooked door is still stopped by the wall past it" {
  var space = Space(tolerance)
  west = space.add_box(point(0.0, 0.0, 0.0), point(4.0, 9.0, 3.0))
  east = space.add_box(point(4.0, 0.0, 0.0), point(8.0, 9.0, 3.0))
  _ = space.add_portal(west, east, x_door(3.96, 1.0, 1.0) + x_door(4.04, 2.0, 2.0))

  // The line never meets the door's plane.
  var viewer = space.viewer_in(west, point(3.92, 1.5, 1.0)) else panic("it's in the room")
  expect space.move(edit viewer, point(4.2, 8.5, 1.0)) == :stopped_by_wall and viewer.room == west
}

const hall_size = 6

// A square hall that's cut into cells. Each corner of each cell, and each portal, is off by itself.
fn any_rough_hall(edit rng: Rng) -> Space {
  var space = Space(tolerance)
  slack = tolerance * 0.45 * rng.float()
  for cell in 0..hall_size * hall_size {
    (x, y) = (4.0 * F64(cell % hall_size), 4.0 * F64(cell / hall_size))
    floor = [(x, y), (x + 4.0, y), (x + 4.0, y + 4.0), (x, y + 4.0)].map(((u, v)) => {
      point(u, v, 0.0) + any_slip(edit rng, slack)
    })

    room = space.add_prism(floor, point(0.0, 0.0, 3.0))
    if x > 0.0 {
      corners = x_door(x, y, y + 4.0).map(corner => corner + any_slip(edit rng, slack / 2.0))
      _ = space.add_portal(RoomId(cell - 1), room, corners)
    }

    if y > 0.0 {
      corners = y_door(y, x, x + 4.0).map(corner => corner + any_slip(edit rng, slack / 2.0))
      _ = space.add_portal(RoomId(cell - hall_size), room, corners)
    }
  }

  space
}

fn any_slip(edit rng: Rng, slack: F64) -> Point {
  point(2.0 * rng.float() - 1.0, 2.0 * rng.float() - 1.0, 0.0) * slack
}

test "nothing stops a viewer in a roughly cut hall but its outer walls" (seed: u64) {
  expect_open_hall(seed)
}

test "a viewer who's partly through a cut goes on to the outer wall" {
  expect_open_hall(14453123869294385623)
}

fn expect_open_hall(seed: u64) {
  var rng = random.new(seed)
  space = any_rough_hall(edit rng)
  width = 4.0 * F64(hall_size)
  for _ in 0..200 {
    // Most lines keep close to one cut.
    cut = 4.0 * F64(rng.between(2, hall_size - 2))
    spread = tolerance * 100.0.pow(rng.float())
    (from, to) = (
      point(0.5 + (width - 1.0) * rng.float(), cut + spread * (2.0 * rng.float() - 1.0), 1.0),
      point(width * (1.2 * rng.float() - 0.1), cut + spread * (2.0 * rng.float() - 1.0), 1.0),
    )

    var viewer = space.viewer_at(from) else panic("the cells leave no gap")
    moved = space.move(edit viewer, to)
    expect moved is :arrived or min(viewer.position.x, width - viewer.position.x) < tolerance
  }
}
