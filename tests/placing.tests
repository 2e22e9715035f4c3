// Which room a position is in, where several rooms meet.

import doorways { Point, Space, View, point }
import random { Rng }
import /samples/shapes { x_door, y_door }
import ./houses { Style, any_cells }
import ./model { Cells, Door, any_point_within, hit, middle, normal_of }
import ./scenes { Scene, corridor, numbers }

test "a position is in the room that it's deepest inside" {
  scene = corridor([(1.0, 3.0)])
  expect scene.space.room_at(point(3.99999, 2.0, 1.0)) == scene.rooms[0]
  expect scene.space.room_at(point(4.0, 2.0, 1.0)) == scene.rooms[0]
  expect scene.space.room_at(point(4.00001, 2.0, 1.0)) == scene.rooms[1]
  expect scene.space.room_at(point(each(-0.001, 8.001, F64.nan()), 2.0, 1.0)) is none
  expect Space().room_at(point(0.0, 0.0, 0.0)) is none
}

// A lounge, with a landing and a bedroom above it. The threshold of the door between those two is
// on the lounge's ceiling.
fn house() -> Scene {
  var space = Space()
  lounge = space.add_box(point(0.0, 0.0, 0.0), point(8.0, 4.0, 3.0))
  landing = space.add_box(point(0.0, 0.0, 3.0), point(4.0, 4.0, 6.0))
  bedroom = space.add_box(point(4.0, 0.0, 3.0), point(8.0, 4.0, 6.0))
  door = space.add_portal(landing, bedroom, x_door(4.0, 1.5, 2.5, 3.0, 5.0))
  Scene { space, rooms: [lounge, landing, bedroom], doors: [door] }
}

const threshold = point(4.0, 2.0, 3.0)

// Looks along a wall that x is constant along.
fn along_wall(rise: F64) -> View { View(point(0.0, 1.0, rise), point(0.0, 0.0, 1.0), 1.2, 1.5) }

test "an eye on an upstairs threshold sees both of its rooms, and can rise" {
  scene = house()
  var viewer = scene.viewer(threshold)
  expect viewer.room == scene.rooms[1]
  expect numbers(scene.space.look(viewer, along_wall(0.5))) == [1, 2]
  expect scene.space.move(edit viewer, point(4.0, 2.0, 4.6)) == :arrived
}

test "a doorway, open or shut, takes a position from the room below if its own rooms hold it" {
  var scene = house()
  scene.space.set_open(scene.doors[0], each(true, false))
  (position, room) = each(
    (threshold, 1),
    (point(4.0, 2.0, 2.99995), 1),
    (point(4.00005, 2.0, 3.0), 2),
    (point(4.0, 3.0, 3.0), 0),      // This is beside the door.
    (point(4.0, 2.0, 2.99985), 0),  // Only the lounge holds this.
  )

  expect scene.space.room_at(position) == scene.rooms[room]
  expect scene.viewer(position).room == scene.rooms[room]
}

test "an eye on the jamb of a door that's in a corner sees both of its rooms" {
  var space = Space()
  _ = space.add_box(point(0.0, -4.0, 0.0), point(8.0, 0.0, 3.0))
  hall = space.add_box(point(0.0, 0.0, 0.0), point(4.0, 4.0, 3.0))
  study = space.add_box(point(4.0, 0.0, 0.0), point(8.0, 4.0, 3.0))
  _ = space.add_portal(hall, study, x_door(4.0, 0.0, 1.0))
  viewer = space.viewer_at(point(4.0, 0.0, 1.6)) else panic("all three rooms hold it")
  expect viewer.room == hall
  expect space.look(viewer, along_wall(0.0)).rooms() == [hall, study]
}

test "where a doorway above meets one below, a position is in the first room that was added" {
  var space = Space()
  first_z = each(0.0, 3.0)
  rooms = [first_z, 3.0 - first_z].flat_map(z => {
    [0.0, 4.0].map(x => space.add_box(point(x, 0.0, z), point(x + 4.0, 4.0, z + 3.0)))
  })

  (downstairs, upstairs) = if first_z == 0.0 { (0, 2) } else { (2, 0) }
  _ = space.add_portal(rooms[upstairs], rooms[upstairs + 1], x_door(4.0, 1.5, 2.5, 3.0, 5.0))
  _ = space.add_portal(rooms[downstairs], rooms[downstairs + 1], x_door(4.0, 0.0, 4.0, 0.0, 3.0))
  expect space.room_at(threshold) == rooms[0]
}

test "on a recess's floor, a viewer is in the room below unless their room is named" {
  var space = Space()
  lounge = space.add_box(point(0.0, 0.0, 0.0), point(8.3, 4.0, 3.0))
  landing = space.add_box(point(0.0, 0.0, 3.0), point(4.0, 4.0, 6.0))
  bedroom = space.add_box(point(4.3, 0.0, 3.0), point(8.3, 4.0, 6.0))
  _ = space.add_doorway(landing, bedroom, x_door(4.0, 1.5, 2.5, 3.0, 5.0), 0.5)
  (on_floor, above) = (point(4.15, 2.0, 3.0), point(4.15, 2.0, 4.0))

  var placed = space.viewer_at(on_floor) else panic("two rooms hold it")
  expect placed.room == lounge
  expect space.move(edit placed, above) == :stopped_by_wall
  expect placed.position == on_floor and placed.room == lounge

  var named = space.viewer_in(bedroom, on_floor) else panic("it's in the recess")
  expect space.move(edit named, above) == :arrived and named.room == bedroom
}

test "a viewer who rises to the ceiling under a threshold stays below it" {
  scene = house()
  lounge = scene.rooms[0]
  var viewer = scene.viewer(point(4.0, 2.0, 1.0))
  expect scene.space.move(edit viewer, threshold) == :arrived and viewer.room == lounge
  expect scene.space.look(viewer, along_wall(0.5)).rooms() == [lounge]
  expect scene.space.move(edit viewer, point(4.0, 2.0, 4.0)) == :stopped_by_wall
  expect viewer.room == lounge and viewer.position == threshold
  expect scene.space.viewer_in(lounge, threshold)?.room == lounge
}

test "a move doesn't prefer a doorway, even among the rooms on its way" {
  var space = Space()
  hall = space.add_box(point(0.0, 0.0, 0.0), point(4.0, 2.501, 3.0))
  study = space.add_box(point(4.0, 0.0, 0.0), point(8.0, 4.0, 3.0))
  porch = space.add_box(point(0.0, 2.501, 0.0), point(4.0, 4.0, 3.0))
  _ = space.add_portal(hall, study, x_door(4.0, 1.5, 2.5))
  _ = space.add_portal(hall, porch, y_door(2.501, 3.0, 4.0))

  // It goes through the study's door, and ends just behind the jamb of the porch's.
  to = point(4.00005, 2.501, 1.0)
  var viewer = space.viewer_in(hall, point(3.98, 1.6, 1.0)) else panic("it's in the room")
  expect space.move(edit viewer, to) == :arrived and viewer.room == study
  expect space.room_at(to) == hall
}

// A building whose rooms are added in any order.
fn any_shuffled_cells(edit rng: Rng, style: Style) -> Cells {
  cells = any_cells(edit rng, style)
  order = rng.sample(List.filled_by(cells.rooms.size, i => i), cells.rooms.size)
  renumbered = List.filled_by(order.size, room => order.find(room) else panic("none is left out"))
  Cells {
    rooms: order.map(room => cells.rooms[room]),
    doors: cells.doors.map(door => {
      Door { ..door, rooms: (renumbered[door.rooms.0], renumbered[door.rooms.1]) }
    }),
  }
}

// A corner of a door, a point on one of its edges, and one inside it.
fn any_spots(edit rng: Rng, door: Door) -> [Point; 3] {
  at = rng.below(door.corners.size)
  (corner, next) = (door.corners[at], door.corners[(at + 1) % door.corners.size])
  [corner, corner.mix(next, rng.float()), any_point_within(edit rng, door.corners)]
}

// How far a position is off a door's plane, or outside its frame, whichever is more.
fn gap_to(door: Door, position: Point) -> F64 {
  nearest = hit(door.corners, position, normal_of(door.corners))
  max(nearest.distance.abs(), -nearest.clearance)
}

test "a viewer who's placed in just one open doorway sees both of its rooms" (seed: u64) {
  var rng = random.new(seed)
  cells = any_shuffled_cells(edit rng, each(Style.all))
  scene = cells.build()
  for door in rng.sample(cells.doors.filter(door => door.is_open), 12) {
    for eye in any_spots(edit rng, door) {
      if cells.doors.count(near => gap_to(near, eye) < 2.01e-4) > 1 { continue }

      // A view along the door's plane points into both rooms.
      view = View(middle(door.corners) - eye, normal_of(door.corners), 1.2, 1.5)
      viewer = scene.space.viewer_at(eye) else panic("the door's rooms hold it")
      sight = scene.space.look(viewer, view)
      expect sight.reaches(scene.rooms[door.rooms.0]) and sight.reaches(scene.rooms[door.rooms.1])
    }
  }
}

test "a viewer who walks up to another room's doorway from behind stays in their own" (seed: u64) {
  var rng = random.new(seed)
  cells = any_shuffled_cells(edit rng, each(Style.all))
  scene = cells.build()
  for door in rng.sample(cells.doors, 12) {
    for spot in any_spots(edit rng, door) {
      for own, room in scene.rooms {
        if scene.space.viewer_in(room, spot) is none { continue }

        own_doors = cells.doors.filter(near => near.rooms.0 == own or near.rooms.1 == own)
        if own_doors.any(near => gap_to(near, spot) < 1e-3) { continue }

        start = middle(cells.corners_of(own))
        var viewer = scene.space.viewer_in(room, start) else panic("it's in the room")
        expect scene.space.move(edit viewer, spot) == :arrived and viewer.room == room
        expect scene.space.move(edit viewer, start.mix(spot, 2.0)) == :stopped_by_wall
        expect viewer.room == room
      }
    }
  }
}
