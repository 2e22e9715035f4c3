// Adding portals, and opening and shutting them.

import doorways { Space, point }
import /samples/shapes { x_door, y_door }
import ./scenes { add_cell, corridor, toward }

test "a portal starts open, and can be shut and opened again" {
  var scene = corridor([(1.0, 3.0), (1.0, 3.0)])
  expect scene.space.is_open(scene.doors[0])
  scene.space.set_open(scene.doors[0], false)
  expect not scene.space.is_open(scene.doors[0]) and scene.space.is_open(scene.doors[1])
  scene.space.set_open(scene.doors[0], true)
  expect scene.space.is_open(scene.doors[0])
}

test "a door that's added twice is two portals" {
  var scene = corridor([(1.5, 2.5)])
  (hall, study, first) = (scene.rooms[0], scene.rooms[1], scene.doors[0])
  second = scene.space.add_portal(study, hall, x_door(4.0, 1.5, 2.5))
  (start, view) = (point(1.0, 2.0, 1.6), toward(1.0, 0.0))
  expect scene.look(start, view).openings_into(study).map(each => each.portal) == [first, second]

  scene.space.set_open(first, false)
  expect scene.look(start, view).openings_into(study).map(each => each.portal) == [second]
  var viewer = scene.viewer(start)
  expect scene.space.move(edit viewer, point(6.0, 2.0, 1.6)) == :arrived and viewer.room == study

  scene.space.set_open(second, false)
  expect scene.space.move(edit viewer, start) == :stopped_by_portal(first)
  expect viewer.position == point(4.0, 2.0, 1.6) and viewer.room == study
}

test "a portal has to be in the wall between its rooms" {
  var space = Space()
  west = add_cell(edit space, 0, 0)
  east = add_cell(edit space, 1, 0)
  far = add_cell(edit space, 2, 0)
  twin = add_cell(edit space, 0, 0)
  expect space.add_portal(west, east, x_door(3.9, 1.0, 3.0)) fails :not_on_wall
  expect space.add_portal(west, twin, x_door(3.9, 1.0, 3.0)) fails :not_on_wall
  expect space.add_portal(west, east, x_door(4.0, 1.0, 4.1)) fails :not_on_wall
  expect space.add_portal(west, east, y_door(0.0, 3.0, 5.0)) fails :not_on_wall
  expect space.add_portal(west, far, x_door(4.0, 1.0, 3.0)) fails :not_on_wall
  expect space.add_portal(west, each(west, twin), x_door(4.0, 1.0, 3.0)) fails :not_between_rooms
  expect space.add_portal(west, east, x_door(4.0, 1.0, 1.0)) fails :too_thin

  // None of those took a number.
  expect Int(space.add_portal(east, west, x_door(4.00005, 0.0, 4.00005))) == 0
}

test "a tiny portal that stands across its wall is refused" {
  var space = Space()
  (hall, study) = (add_cell(edit space, 0, 0), add_cell(edit space, 1, 0))

  // It's turned 69 degrees from the wall.
  corners = [
    point(3.99991, 3.0, 0.0),
    point(4.00009, 3.00007, 0.0),
    point(4.00009, 3.00007, 2.0),
    point(3.99991, 3.0, 2.0),
  ]

  expect space.add_portal(hall, study, corners) fails :not_between_rooms
}

test "a portal may be turned less than 60 degrees from its wall, either way" {
  var space = Space()
  rooms = [add_cell(edit space, 0, 0), add_cell(edit space, 1, 0)]
  degrees = each(0.0, 45.0, 59.9, 60.1, 75.0, 90.0)
  turn = (degrees * each(1.0, -1.0)).to_radians()
  (x, y) = (9e-5 * turn.sin(), 9e-5 * turn.cos())
  corners = x_door(4.0 - x, 3.0 - y, 3.0 - y) + x_door(4.0 + x, 3.0 + y, 3.0 + y)
  (one, other) = each((rooms[0], rooms[1]), (rooms[1], rooms[0]))
  if degrees < 60.0 {
    expect space.add_portal(one, other, corners) succeeds
  } else {
    expect space.add_portal(one, other, corners) fails :not_between_rooms
  }
}

test "a wider tolerance accepts a rougher model" {
  var space = Space(tolerance: 0.2)
  west = add_cell(edit space, 0, 0)
  east = add_cell(edit space, 1, 0)
  expect space.add_portal(west, east, x_door(3.9, 1.0, 4.1)) succeeds
}
