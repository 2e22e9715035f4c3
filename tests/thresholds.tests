// Moves that are stopped in a doorway, by a floor, a ceiling or a wall that's flush with it.

import doorways { Space, point }
import ./scenes { Scene, add_cell, corridor, x_door }

const start = point(3.0, 2.0, 1.0)

test "a viewer who's stopped on a threshold stays in the room that they came from" {
  var scene = corridor([(1.5, 2.5)])
  threshold = point(4.0, 2.0, 0.0)
  expect scene.moves(start, point(5.0, 2.0, -1.0), :stopped_by_wall, threshold, 0)
  expect scene.moves(point(5.0, 2.0, 1.0), point(3.0, 2.0, -1.0), :stopped_by_wall, threshold, 1)
  expect scene.moves(start, point(6.0, 2.0, -0.5), :stopped_by_wall, point(5.0, 2.0, 0.0), 1)

  var viewer = scene.viewer(start)
  _ = scene.space.move(edit viewer, point(5.0, 2.0, -1.0))
  scene.space.set_open(scene.doors[0], false)
  expect scene.space.move(edit viewer, start) == :arrived
}

test "so does one who's stopped on the threshold, the jamb or the head of a thick doorway" {
  var space = Space()
  rooms = [add_cell(edit space, 0, 0), space.add_box(point(4.2, 0.0, 0.0), point(8.0, 4.0, 3.0))]
  door = space.add_doorway(rooms[0], rooms[1], x_door(4.0, 1.5, 2.5), 0.5)
  (to, end) = each(
    (point(5.0, 2.0, -1.0), point(4.0, 2.0, 0.0)),
    (point(5.0, 1.0, 1.0), point(4.0, 1.5, 1.0)),
    (point(5.0, 2.0, 3.0), point(4.0, 2.0, 2.0)),
  )

  expect Scene { space, rooms, doors: [door] }.moves(start, to, :stopped_by_wall, end, 0)
}
