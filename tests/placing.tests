// Which room a position is in, where several rooms meet.

import doorways { Space, View, point }
import ./scenes { Scene, numbers, x_door }

// A lounge, with a landing and a bedroom above it. The threshold of the door between those two is
// on the lounge's ceiling.
fn house() -> Scene {
  var space = Space()
  lounge = space.add_box(point(0.0, 0.0, 0.0), point(8.0, 4.0, 3.0))
  landing = space.add_box(point(0.0, 0.0, 3.0), point(4.0, 4.0, 6.0))
  bedroom = space.add_box(point(4.0, 0.0, 3.0), point(8.0, 4.0, 6.0))
  door = space.add_portal(landing, bedroom, x_door(4.0, 1.5, 2.5, 3.0, 5.0))
  Scene { space, rooms: [lounge, landing, bedroom], doors: [door] }
}

const threshold = point(4.0, 2.0, 3.0)

// Looks along a wall that x is constant along.
fn along_wall(rise: F64) -> View { View(point(0.0, 1.0, rise), point(0.0, 0.0, 1.0), 1.2, 1.5) }

test "an eye on an upstairs threshold sees both of its rooms, and can rise" {
  scene = house()
  var viewer = scene.viewer(threshold)
  expect viewer.room == scene.rooms[1]
  expect numbers(scene.space.look(viewer, along_wall(0.5))) == [1, 2]
  expect scene.space.move(edit viewer, point(4.0, 2.0, 4.6)) == :arrived
}

test "a doorway, open or shut, takes a position from the room below if its own rooms hold it" {
  var scene = house()
  scene.space.set_open(scene.doors[0], each(true, false))
  (position, room) = each(
    (threshold, 1),
    (point(4.0, 2.0, 2.99995), 1),
    (point(4.00005, 2.0, 3.0), 2),
    (point(4.0, 3.0, 3.0), 0),      // This is beside the door.
    (point(4.0, 2.0, 2.99985), 0),  // Only the lounge holds this.
  )

  expect scene.space.room_at(position) == scene.rooms[room]
  expect scene.viewer(position).room == scene.rooms[room]
}

test "an eye on the jamb of a door that's in a corner sees both of its rooms" {
  var space = Space()
  _ = space.add_box(point(0.0, -4.0, 0.0), point(8.0, 0.0, 3.0))
  hall = space.add_box(point(0.0, 0.0, 0.0), point(4.0, 4.0, 3.0))
  study = space.add_box(point(4.0, 0.0, 0.0), point(8.0, 4.0, 3.0))
  _ = space.add_portal(hall, study, x_door(4.0, 0.0, 1.0))
  viewer = space.viewer_at(point(4.0, 0.0, 1.6)) else panic("all three rooms hold it")
  expect viewer.room == hall
  expect space.look(viewer, along_wall(0.0)).rooms() == [hall, study]
}
