// Which room a viewer is in when a move ends in a doorway. Their target may be there, or a floor, a
// ceiling or a wall that's flush with it may stop them.

import doorways { Space, Tolerance, point }
import random
import /samples/shapes { x_door }
import ./comparing { any_building, any_spot_near }
import ./houses { Style, any_pair }
import ./model { any_point_within, middle, normal_of }
import ./scenes { Scene, add_cell, corridor, open_grid }

const start = point(3.0, 2.0, 1.0)

test "a viewer who stops exactly in a doorway is still in the room that they came from" {
  scene = corridor([(1.0, 3.0), (1.0, 3.0), (1.0, 3.0)])
  var viewer = scene.viewer(point(2.0, 2.0, 1.0))
  for (x, room) in [(4.0, 0), (4.00001, 1), (4.0, 1), (3.99999, 0)] {
    expect scene.space.move(edit viewer, point(x, 2.0, 1.0)) == :arrived
    expect viewer.room == scene.rooms[room]
  }
}

test "a step just through a door changes a viewer's room, unless its slope is under 1 in 100" {
  scene = corridor([(1.5, 2.5)])

  // The slopes are about 1 in 40, 99, 101 and 200.
  (x, room) = each((3.98, 1), (3.99197, 1), (3.99213, 0), (3.996, 0))
  var viewer = scene.viewer(point(x, 1.6, 1.0))
  expect scene.space.move(edit viewer, point(4.00005, 2.4, 1.0)) == :arrived
  expect viewer.room == scene.rooms[room]
}

test "standing still in a doorway doesn't change a viewer's room" {
  scene = corridor([(1.0, 3.0), (1.0, 3.0), (1.0, 3.0)])
  position = point(4.0 + each(0.0, 5e-5, -5e-5), 2.0, 1.0)
  room = scene.rooms[each(0, 1)]
  var viewer = scene.space.viewer_in(room, position) else panic("it's in both")
  expect scene.space.move(edit viewer, position) == :arrived and viewer.room == room
}

test "a viewer who's stopped on a threshold stays in the room that they came from" {
  var scene = corridor([(1.5, 2.5)])
  threshold = point(4.0, 2.0, 0.0)
  expect scene.moves(start, point(5.0, 2.0, -1.0), :stopped_by_wall, threshold, 0)
  expect scene.moves(point(5.0, 2.0, 1.0), point(3.0, 2.0, -1.0), :stopped_by_wall, threshold, 1)
  expect scene.moves(start, point(6.0, 2.0, -0.5), :stopped_by_wall, point(5.0, 2.0, 0.0), 1)

  var viewer = scene.viewer(start)
  _ = scene.space.move(edit viewer, point(5.0, 2.0, -1.0))
  scene.space.set_open(scene.doors[0], false)
  expect scene.space.move(edit viewer, start) == :arrived
}

test "so does one who's stopped on the threshold, the jamb or the head of a thick doorway" {
  var space = Space()
  rooms = [add_cell(edit space, 0, 0), space.add_box(point(4.2, 0.0, 0.0), point(8.0, 4.0, 3.0))]
  door = space.add_doorway(rooms[0], rooms[1], x_door(4.0, 1.5, 2.5), 0.5)
  (to, end) = each(
    (point(5.0, 2.0, -1.0), point(4.0, 2.0, 0.0)),
    (point(5.0, 1.0, 1.0), point(4.0, 1.5, 1.0)),
    (point(5.0, 2.0, 3.0), point(4.0, 2.0, 2.0)),
  )

  expect Scene { space, rooms, doors: [door] }.moves(start, to, :stopped_by_wall, end, 0)
}

test "a stop is in the far room once it's past the wall by a twentieth of the tolerance, or all of it in a slide" {
  tolerance: Tolerance = each(1e-7, 1e-4, 0.001)
  (share, room) = each((0.99, 0), (1.01, 1))
  (from, margin) = each((start, tolerance / 20.0), (point(3.995, 0.5, 1.0), tolerance))
  end = point(4.0 + margin * share, 2.0, 0.0)
  scene = corridor([(1.5, 2.5)], tolerance)
  expect scene.moves(from, from.mix(end, 2.0), :stopped_by_wall, end, room)
}

test "a line that only meets a doorway's margin is stopped by the floor of the room that it's in" {
  // The study's floor is too low for the hall to hold a viewer who's on it.
  var space = Space()
  rooms = [
    add_cell(edit space, 0, 0),
    space.add_box(point(4.0, 0.0, -1.5e-4), point(8.0, 4.0, 3.0)),
  ]
  door = space.add_portal(rooms[0], rooms[1], x_door(4.0, 1.5, 2.5))
  (to, end) = (point(4.99985, 2.0, -1.0), point(3.99985, 2.0, 0.0))
  expect Scene { space, rooms, doors: [door] }.moves(
    point(2.99985, 2.0, 1.0),
    to,
    :stopped_by_wall,
    end,
    0,
  )
}

test "a viewer who's stopped where four rooms meet is in the one that they came from" {
  scene = open_grid(2)
  (from, room) =
    each((point(3.0, 3.0, 1.0), 0), (point(5.0, 3.0, 1.0), 1), (point(5.0, 5.0, 1.0), 3))
  end = point(4.0, 4.0, 0.0)
  expect scene.moves(from, from.mix(end, 2.0), :stopped_by_wall, end, room)
}

test "a viewer who sinks into the floor stops where they touch it, whatever is beyond the door" {
  // They'd pass the plane of the study's side wall later, and then just make the doorway's margin.
  var space = Space()
  rooms = [add_cell(edit space, 0, 0), space.add_box(point(4.0, 1.5, -1.0), point(8.0, 4.0, 3.0))]
  door = space.add_portal(rooms[0], rooms[1], x_door(4.0, 1.5, 2.5))
  (from, to) = (point(0.0, 1.50015, 5e-5), point(8.0, 1.49955, -3.5e-4))
  expect Scene { space, rooms, doors: [door] }.moves(
    from,
    to,
    :stopped_by_wall,
    from.mix(to, 0.125),
    0,
  )
}

test "a viewer who stops in a doorway stays in their room, whichever way it's turned" (seed: u64) {
  var rng = random.new(seed)
  cells = any_pair(edit rng, each(Style.all))
  scene = cells.build()
  own = rng.below(2)
  var viewer =
    scene.space.viewer_in(scene.rooms[own], middle(cells.corners_of(own))) else panic("it's inside")
  expect scene.space.move(edit viewer, any_point_within(edit rng, cells.doors[0].corners))
    == :arrived
  expect viewer.room == scene.rooms[own]
}

test "a viewer who's stopped before they're past any wall is in the room that they came from" (
  seed: u64,
) {
  expect_stops_on_own_side(seed)
}

test "a room that's farther along a line doesn't take a viewer who stops beside its wall" {
  expect_stops_on_own_side(58)
}

fn expect_stops_on_own_side(seed: u64) {
  var rng = random.new(seed)
  building = any_building(edit rng)
  for _ in 0..60 {
    door = building.cells.doors[rng.below(building.cells.doors.size)]
    cell = if rng.chance(0.5) { door.rooms.0 } else { door.rooms.1 }
    corners = building.cells.corners_of(cell)
    from = middle(corners).mix(any_point_within(edit rng, corners), 0.9)
    way = any_spot_near(edit rng, door.corners) - from

    // A clearance may back them through the doorway that's behind them.
    var viewer = building.placed(cell, from)
    _ = if rng.chance(0.8) {
      building.space.move(edit viewer, from + way * (1.0 + 2.0 * rng.float()))
    } else {
      building.space.move(edit viewer, from - way, 100.0 * way.length())
    }

    is_inside = building.cells.rooms[cell].faces.all(face => {
      inward = normal_of(face) * normal_of(face).dot(from - face[0]).sign()
      inward.dot(viewer.position - face[0]) > -0.049e-4
    })

    expect not is_inside or viewer.room == building.owners[cell]
  }
}
