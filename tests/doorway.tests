import doorways { Space, View, point }
import math { pi }
import /samples/shapes { x_door, y_door }
import ./scenes { Scene, add_cell, corridor, facing, numbers, open_grid }

// Four rooms in a row. The door between rooms 1 and 2 is where x is 8.
fn row() -> Scene { corridor([(1.0, 3.0), (1.0, 3.0), (1.0, 3.0)]) }

test "an eye in a doorway that looks along it sees both rooms" {
  scene = row()

  // The middle of the doorway, its frame and its corner, from either room.
  (y, z) = each((2.0, 1.0), (1.0, 1.0), (1.0, 2.0))
  (own, other) = each((1, 2), (2, 1))
  viewer = scene.space.viewer_in(scene.rooms[own], point(8.0, y, z)) else panic("it's in both")
  sight = scene.space.look(viewer, facing(0.0, each(1.0, -1.0), each(0.001, 90.0)))
  expect numbers(sight) == [own, other]

  [opening] = sight.openings_into(scene.rooms[other]) else panic("there's one route")
  expect opening.portal == scene.doors[1] and opening.outline is :around_eye
}

test "the view goes on through the rooms on both sides" {
  sight = row().look(point(8.0, 1.0, 1.0), facing(0.0, 1.0, 170.0))
  expect numbers(sight).sorted() == [0, 1, 2, 3]
}

test "the room across the doorway is left out if the view points away from it" {
  scene = row()
  eye = point(8.0, 2.0, 1.0)
  expect numbers(scene.look(eye, facing(1.0, 0.0))) == [1, 2, 3]
  expect numbers(scene.look(eye, facing(-1.0, 0.0))) == [1, 0]
  expect numbers(scene.look(eye, facing(-1.0, 1.0, 90.0))) == [1, 0]
  expect numbers(scene.look(eye, facing(-1.0, 1.0, 90.001))) == [1, 0, 2]
}

test "nothing blinks out as the eye comes up to a doorway and passes it" {
  scene = row()
  offset = each(1.0, -1.0) * each(0.0, 1e-15, 1e-9, 1e-4, 2e-4, 2.1e-4, 1e-2)
  eye = point(8.0 + offset, 2.0, 1.0)
  degrees = each(0.01, 90.0)
  east = scene.look(eye, facing(1.0, 0.0, degrees))
  west = scene.look(eye, facing(-1.0, 0.0, degrees))
  expect east.reaches(scene.rooms[2]) and east.reaches(scene.rooms[3])
  expect west.reaches(scene.rooms[1]) and west.reaches(scene.rooms[0])
  expect not east.reaches(scene.rooms[0]) and not west.reaches(scene.rooms[3])
}

test "the widest view still sees straight through a doorway" {
  (angle, aspect) = each((pi - 1e-12, 1.0), (3.14159265358979, 1.5), (1.0, 1e13))
  view = View(point(1.0, 0.0, 0.0), point(0.0, 0.0, 1.0), angle, aspect)
  expect numbers(row().look(point(each(7.9999, 8.0), 2.0, 1.0), view)) == [1, 2, 3]
}

test "an eye that's just past the doorway sees the room that it's really in" {
  scene = row()
  viewer = scene.space.viewer_in(scene.rooms[1], point(8.00005, 2.0, 1.0)) else panic("it's near")
  expect numbers(scene.space.look(viewer, facing(-1.0, 0.0))) == [1, 0, 2]
}

test "an eye against a shut door, or the wall beside an open one, doesn't see through it" {
  var scene = row()
  view = facing(each(1.0, 0.0), 0.5)
  expect numbers(scene.look(point(8.0, 0.5, 1.0), view)) == [1]
  scene.space.set_open(scene.doors[1], false)
  expect numbers(scene.look(point(8.0, 2.0, 1.0), view)) == [1]
}

test "an eye where four rooms meet sees the one that's diagonally across" {
  scene = open_grid(2)
  (own, x, y) = each((0, 1.0, 1.0), (1, -1.0, 1.0), (2, 1.0, -1.0), (3, -1.0, -1.0))
  viewer = scene.space.viewer_in(scene.rooms[own], point(4.0, 4.0, 1.0)) else panic("it's in all")
  expect scene.space.look(viewer, facing(x, y, 10.0)).reaches(scene.rooms[3 - own])
}

test "a doorway that's just behind a solid wall doesn't widen the view" {
  // The eye is in a corner of room 0, and all but touches the arch between rooms 1 and 2. It only
  // sees room 1 through a window that's far along the wall.
  var space = Space()
  rooms = [add_cell(edit space, 0, 0), add_cell(edit space, 1, 0), add_cell(edit space, 1, 1)]
  _ = space.add_portal(rooms[0], rooms[1], x_door(4.0, 1.0, 2.0))
  _ = space.add_portal(rooms[1], rooms[2], y_door(4.0, 4.0, 8.0))
  viewer = space.viewer_in(rooms[0], point(3.99995, 3.99995, 1.0)) else panic("it's in the room")
  sight = space.look(viewer, facing(1.0, -0.5, 170.0))
  behind_wall = point(7.0, 4.5, 1.0)
  expect sight.reaches(rooms[1]) and not sight.might_show(behind_wall, behind_wall)
}
