import doorways { Move, Space, point }
import /samples/shapes { x_door }
import ./scenes { Scene, add_cell, corridor, open_grid }

const start = point(2.0, 2.0, 1.0)

fn row() -> Scene { corridor([(1.0, 3.0), (1.0, 3.0), (1.0, 3.0)]) }

test "one move can pass several doors, and come back" {
  scene = row()
  var viewer = scene.viewer(start)
  for (x, room) in [(2.0, 0), (3.0, 0), (15.0, 3), (5.0, 1)] {
    expect scene.space.move(edit viewer, point(x, 2.0, 1.0)) == :arrived
    expect viewer.room == scene.rooms[room] and viewer.position == point(x, 2.0, 1.0)
  }
}

test "a wall stops a viewer, even with a room behind it" {
  scene = row()
  var viewer = scene.viewer(start)
  expect scene.space.move(edit viewer, point(10.0, 4.0, 1.0)) == :stopped_by_wall
  expect viewer.room == scene.rooms[1] and viewer.position == point(8.0, 3.5, 1.0)

  // They can then slide along it to the door, and go through.
  expect scene.space.move(edit viewer, point(8.0 + 1e-15, 2.0, 1.0)) == :arrived
  expect scene.space.move(edit viewer, point(9.0, 2.0, 1.0)) == :arrived
  expect viewer.room == scene.rooms[2]
}

test "a viewer who slides along a wall, past an open door, stays on their own side" {
  // Rounding leaves a viewer this far to either side of a wall that isn't square to the axes.
  scene = row()
  var viewer = scene.viewer(point(4.0, 0.5, 1.0))
  for y in [1.5, 2.5, 3.5] {
    x = 4.0 + each(0.0, 1e-15, -1e-15)
    expect scene.space.move(edit viewer, point(x, y, 1.0)) == :arrived
  }

  expect viewer.room == scene.rooms[0]
  expect scene.space.move(edit viewer, start) == :arrived
}

test "a shut door stops a viewer until it's opened" {
  var scene = row(), viewer = scene.viewer(start)
  scene.space.set_open(scene.doors[1], false)
  for _ in 0..2 {
    expect scene.space.move(edit viewer, point(10.0, 2.0, 1.0))
      == :stopped_by_portal(scene.doors[1])
    expect viewer.room == scene.rooms[1] and viewer.position == point(8.0, 2.0, 1.0)
  }

  scene.space.set_open(scene.doors[1], true)
  expect scene.space.move(edit viewer, point(10.0, 2.0, 1.0)) == :arrived
}

test "a shut door is only blamed if it's what stopped the viewer" {
  var scene = row(), viewer = scene.viewer(point(6.0, 2.0, 1.0))
  for door in scene.doors { scene.space.set_open(door, false) }
  for (x, y, expected) in [
    (0.0, 2.0, Move.stopped_by_portal(scene.doors[0])),
    (15.0, 2.0, :stopped_by_portal(scene.doors[1])),
    (6.0, 9.0, :stopped_by_wall),
    (10.0, 4.002, :stopped_by_wall),  // This just misses the door.
  ] {
    var walker = copy viewer
    expect scene.space.move(edit walker, point(x, y, 1.0)) == expected
  }
}

test "a viewer who slides along a shut door is stopped by the wall at the end" {
  // The door may reach into the corner.
  var scene = corridor([(1.0, each(3.0, 4.0))]), viewer = scene.viewer(point(4.0, 2.0, 1.0))
  scene.space.set_open(scene.doors[0], false)
  to = point(4.0 + each(0.0, 1e-15, 5e-5), 6.0, 1.0)
  expect scene.space.move(edit viewer, to) == :stopped_by_wall
  expect viewer.position.y == 4.0
}

test "a shut door is blamed even if it's a little off its wall" {
  var space = Space()
  (west, east) = (add_cell(edit space, 0, 0), add_cell(edit space, 1, 0))
  door = space.add_portal(west, east, x_door(4.0 + each(9e-5, -9e-5), 1.0, 3.0))
  space.set_open(door, false)

  // One is a tiny step, and the other meets the wall at y = 2, and the door's plane far from there.
  (from, to) = each(
    (point(4.0, 2.0, 1.0), point(4.00011, 2.0, 1.0)),
    (point(3.9999, 0.1, 1.0), point(4.0002, 5.8, 1.0)),
  )

  var viewer = space.viewer_in(west, from) else panic("it's in the room")
  expect space.move(edit viewer, to) == :stopped_by_portal(door)
}

test "a move that ends within the tolerance of a wall arrives, however shallow its angle" {
  scene = row()
  var viewer = scene.viewer(point(1.0, 3.9999, 1.0))
  expect scene.space.move(edit viewer, point(3.0, 4.00009, 1.0)) == :arrived
  expect scene.space.move(edit viewer, point(1.0, 4.00011, 1.0)) == :stopped_by_wall
}

test "a viewer who aims just past a sharp corner gets as far as its tip" {
  var space = Space()
  ahead = each(point(1.0, 0.0, 0.0), point(-1.0, 0.0, 0.0), point(0.0, 0.8, 0.6))
  across = ahead.unit_perpendicular() else panic("it has a length")
  up = ahead.cross(across)
  _ = space.add_prism([across - up, -across - up, ahead * 10.0 - up], up * 2.0)
  var viewer = space.viewer_at(ahead + across * each(0.0, 0.9)) else panic("it's in the room")
  to = ahead * 10.0005 - up * each(0.0, 1.0)
  moved = space.move(edit viewer, to)
  expect (viewer.position - to).length() < 1e-3
  expect (moved is :arrived) == (space.room_at(to) is not none)
}

test "tiny steps don't creep through a shut door" {
  var scene = row(), viewer = scene.viewer(point(3.999, 2.0, 1.0))
  scene.space.set_open(scene.doors[0], false)
  for _ in 0..1000 {
    _ = scene.space.move(edit viewer, viewer.position + point(1e-5, 0.0, 0.0))
  }

  expect viewer.room == scene.rooms[0] and 4.0 <= viewer.position.x <= 4.0001
}

test "a viewer can walk on the floor, and along the line between rooms" {
  scene = open_grid(4)
  var viewer = scene.viewer(point(1.0, 4.0, 0.0))
  to = point(15.0, 4.0 + each(0.0, 1e-15, -1e-15), each(0.0, -1e-15))
  expect scene.space.move(edit viewer, to) == :arrived and viewer.room == scene.rooms[3]
}

test "a viewer can cut exactly through a corner if either way round it is open" {
  var scene = open_grid(2), viewer = scene.viewer(start)
  scene.space.set_open(scene.doors[each(0..4)], false)
  expect scene.space.move(edit viewer, point(6.0, 6.0, 1.0)) == :arrived
  expect viewer.room == scene.rooms[3]
}

test "a move to a position that's out of range is refused" {
  scene = row()
  var viewer = scene.viewer(start)
  to = point(each(F64.nan(), F64.infinity(), 1e300), 2.0, 1.0)
  expect scene.space.move(edit viewer, to) fails :out_of_range
  expect viewer.position == start
}
