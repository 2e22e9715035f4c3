// Buildings whose tolerance isn't small beside their parts, and whose corners use it up.

import doorways { Space, point }
import ./scenes { add_cell, facing, x_door }

const tolerance = 0.05

test "a narrow portal beside a corner is in the wall between its rooms" {
  // The rooms' other walls slope away from the corner, or are square to it.
  (west_y, east_y) = each((0.0, 0.0), (4.0, 4.0), (3.0, 4.0), (4.0, 3.0))
  var space = Space(tolerance)
  (west, east) = (
    space.add_prism(
      [point(4.0, 0.0, 0.0), point(4.0, 5.0, 0.0), point(1.0, west_y, 0.0)],
      point(0.0, 0.0, 3.0),
    ),
    space.add_prism(
      [point(4.0, 0.0, 0.0), point(4.0, 5.0, 0.0), point(7.0, east_y, 0.0)],
      point(0.0, 0.0, 3.0),
    ),
  )

  _ = space.add_portal(west, east, x_door(4.0, -0.02, 0.045))
  viewer = space.viewer_in(west, point(3.8, 0.4, 1.0)) else panic("it's in the room")
  expect space.look(viewer, facing(1.0, -2.0)).reaches(east)
}

test "a portal that's within the tolerance of both sides of a thin room is accepted" {
  var space = Space(tolerance)
  west = add_cell(edit space, 0, 0)
  doorway = space.add_box(point(4.0, 1.0, 0.0), point(4.08, 3.0, 2.0))
  east = space.add_box(point(4.08, 0.0, 0.0), point(8.0, 4.0, 3.0))
  _ = space.add_portal(west, doorway, x_door(4.04, 1.0, 3.0))
  _ = space.add_portal(doorway, east, x_door(4.04, 1.0, 3.0))
  viewer = space.viewer_in(west, point(2.0, 2.0, 1.0)) else panic("it's in the room")
  expect space.look(viewer, facing(1.0, 0.0)).rooms() == [west, doorway, east]
}

test "a narrow shut portal isn't blamed for the wall beside it" {
  var space = Space(tolerance)
  (west, east) = (add_cell(edit space, 0, 0), add_cell(edit space, 1, 0))
  space.set_open(space.add_portal(west, east, x_door(4.0, 0.0, 0.09)), false)
  var viewer = space.viewer_in(west, point(3.95, 2.0, 1.0)) else panic("it's in the room")
  expect space.move(edit viewer, point(3.95, -2.0, 1.0)) == :stopped_by_wall
}
