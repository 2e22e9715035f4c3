// Moves that are stopped in a doorway, by a floor, a ceiling or a wall that's flush with it.

import doorways { Space, Tolerance, point }
import /samples/shapes { x_door }
import ./scenes { Scene, add_cell, corridor, open_grid }

const start = point(3.0, 2.0, 1.0)

test "a viewer who's stopped on a threshold stays in the room that they came from" {
  var scene = corridor([(1.5, 2.5)])
  threshold = point(4.0, 2.0, 0.0)
  expect scene.moves(start, point(5.0, 2.0, -1.0), :stopped_by_wall, threshold, 0)
  expect scene.moves(point(5.0, 2.0, 1.0), point(3.0, 2.0, -1.0), :stopped_by_wall, threshold, 1)
  expect scene.moves(start, point(6.0, 2.0, -0.5), :stopped_by_wall, point(5.0, 2.0, 0.0), 1)

  var viewer = scene.viewer(start)
  _ = scene.space.move(edit viewer, point(5.0, 2.0, -1.0))
  scene.space.set_open(scene.doors[0], false)
  expect scene.space.move(edit viewer, start) == :arrived
}

test "so does one who's stopped on the threshold, the jamb or the head of a thick doorway" {
  var space = Space()
  rooms = [add_cell(edit space, 0, 0), space.add_box(point(4.2, 0.0, 0.0), point(8.0, 4.0, 3.0))]
  door = space.add_doorway(rooms[0], rooms[1], x_door(4.0, 1.5, 2.5), 0.5)
  (to, end) = each(
    (point(5.0, 2.0, -1.0), point(4.0, 2.0, 0.0)),
    (point(5.0, 1.0, 1.0), point(4.0, 1.5, 1.0)),
    (point(5.0, 2.0, 3.0), point(4.0, 2.0, 2.0)),
  )

  expect Scene { space, rooms, doors: [door] }.moves(start, to, :stopped_by_wall, end, 0)
}

test "a stop is in the far room once it's past the wall by a twentieth of the tolerance, or all of it in a slide" {
  tolerance: Tolerance = each(1e-7, 1e-4, 0.001)
  (share, room) = each((0.99, 0), (1.01, 1))
  (from, margin) = each((start, tolerance / 20.0), (point(3.995, 0.5, 1.0), tolerance))
  end = point(4.0 + margin * share, 2.0, 0.0)
  scene = corridor([(1.5, 2.5)], tolerance)
  expect scene.moves(from, from.mix(end, 2.0), :stopped_by_wall, end, room)
}

test "a line that only meets a doorway's margin is stopped by the floor of the room that it's in" {
  // The study's floor is too low for the hall to hold a viewer who's on it.
  var space = Space()
  rooms = [
    add_cell(edit space, 0, 0),
    space.add_box(point(4.0, 0.0, -1.5e-4), point(8.0, 4.0, 3.0)),
  ]
  door = space.add_portal(rooms[0], rooms[1], x_door(4.0, 1.5, 2.5))
  (to, end) = (point(4.99985, 2.0, -1.0), point(3.99985, 2.0, 0.0))
  expect Scene { space, rooms, doors: [door] }.moves(
    point(2.99985, 2.0, 1.0),
    to,
    :stopped_by_wall,
    end,
    0,
  )
}

test "a viewer who's stopped where four rooms meet is in the one that they came from" {
  scene = open_grid(2)
  (from, room) =
    each((point(3.0, 3.0, 1.0), 0), (point(5.0, 3.0, 1.0), 1), (point(5.0, 5.0, 1.0), 3))
  end = point(4.0, 4.0, 0.0)
  expect scene.moves(from, from.mix(end, 2.0), :stopped_by_wall, end, room)
}

test "a viewer who sinks into the floor stops where they touch it, whatever is beyond the door" {
  // They'd pass the plane of the study's side wall later, and then just make the doorway's margin.
  var space = Space()
  rooms = [add_cell(edit space, 0, 0), space.add_box(point(4.0, 1.5, -1.0), point(8.0, 4.0, 3.0))]
  door = space.add_portal(rooms[0], rooms[1], x_door(4.0, 1.5, 2.5))
  (from, to) = (point(0.0, 1.50015, 5e-5), point(8.0, 1.49955, -3.5e-4))
  expect Scene { space, rooms, doors: [door] }.moves(
    from,
    to,
    :stopped_by_wall,
    from.mix(to, 0.125),
    0,
  )
}
