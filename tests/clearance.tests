// Moves that keep a distance free ahead of them.

import doorways { Move, Point, Problem, Space, point }
import random
import /samples/shapes { rectangle, x_door }
import /samples/site { Site }
import ./comparing { any_building, any_spot_near }
import ./model { any_direction, any_point_within, middle }
import ./scenes { Scene, corridor }

const hall = 0
const study = 1
const rise = point(0.0, 0.0, 3.0)

fn at(x: F64, y: F64) -> Point { point(x, y, 1.6) }

fn hall_and_study() -> Scene { corridor([(1.5, 2.5)]) }

// How a move ended, where, and the number of that room.
data Outcome { how: Move, end: Point, room: Int }

fn tried(scene: Scene, from: Point, to: Point, clearance: F64 = 0.5) -> Outcome {
  var viewer = scene.viewer(from)
  how = scene.space.move(edit viewer, to, clearance)
  Outcome { how, end: viewer.position, room: Int(viewer.room) }
}

fn Outcome.arrived(self, to: Point, room: Int) -> Bool {
  self == Outcome { how: :arrived, end: to, room }
}

fn Outcome.stopped(self, end: Point, room: Int, how: Move = :stopped_by_wall) -> Bool {
  @how == how and (@end - end).length() < 1e-9 and @room == room
}

test "a wall stops a move the clearance short of it" {
  scene = hall_and_study()
  (from, to) = (at(1.0, 1.0), at(6.0, 1.0))
  expect tried(scene, from, to).stopped(at(3.5, 1.0), hall)
  expect tried(scene, from, to, each(0.0, -0.0)).stopped(at(4.0, 1.0), hall)
  expect scene.moves(from, to, :stopped_by_wall, at(4.0, 1.0), hall)
}

test "a wall that's past the target stops a move, if it's nearer than the clearance" {
  scene = hall_and_study()
  expect tried(scene, at(1.0, 1.0), at(3.5, 1.0)).arrived(at(3.5, 1.0), hall)
  expect tried(scene, at(1.0, 1.0), at(3.8, 1.0)).stopped(at(3.5, 1.0), hall)
}

test "small steps end where one long move does" {
  scene = hall_and_study()
  var viewer = scene.viewer(at(3.0, 1.0))
  for step in 1..=4 {
    to = viewer.position + point(0.2, 0.0, 0.0)
    moved = scene.space.move(edit viewer, to, clearance: 0.5)
    if step <= 2 {
      expect moved == :arrived and viewer.position == to
    } else {
      expect moved == :stopped_by_wall and (viewer.position - at(3.5, 1.0)).length() < 1e-9
    }
  }
}

test "the clearance reaches through an open door, and is kept from a shut one" {
  var scene = hall_and_study()
  (from, door) = (at(1.0, 2.0), scene.doors[0])
  expect tried(scene, from, at(6.0, 2.0)).arrived(at(6.0, 2.0), study)
  expect tried(scene, from, at(9.0, 2.0)).stopped(at(7.5, 2.0), study)

  scene.space.set_open(door, false)
  expect tried(scene, from, at(each(6.0, 3.8), 2.0))
    .stopped(at(3.5, 2.0), hall, :stopped_by_portal(door))
}

test "the clearance is only measured along the line" {
  scene = hall_and_study()
  expect tried(scene, at(1.0, 1.0), at(4.0, 5.0)).stopped(at(2.95, 3.6), hall)
  expect tried(scene, at(1.0, 1.0), point(1.0, 1.0, 5.0)).stopped(point(1.0, 1.0, 2.5), hall)
  expect tried(scene, at(1.0, 0.1), at(3.0, 0.1)).arrived(at(3.0, 0.1), hall)
}

test "a shallow approach ends nearer to the wall than the clearance" {
  expect tried(corridor([]), at(3.9, 1.0), at(4.18, 1.96)).stopped(at(3.86, 151.0 / 175.0), hall)
}

test "a viewer who begins too near a wall backs away, but only if they move toward it" {
  scene = hall_and_study()
  expect tried(scene, at(3.8, 1.0), at(3.9, 1.0)).stopped(at(3.5, 1.0), hall)
  for to in [at(3.7, 1.0), at(3.8, 1.0)] { expect tried(scene, at(3.8, 1.0), to).arrived(to, hall) }
}

test "a pillar stops a move short, and doesn't count if it's beside the line" {
  var space = Space()
  pillar = rectangle(4.0, 4.0, 6.0, 6.0)
  garage = space.add_floor_plan(rectangle(0.0, 0.0, 10.0, 10.0), [pillar], rise)
  scene = Scene { space, rooms: [garage], doors: [] }
  expect tried(scene, at(1.0, 5.0), at(9.0, 5.0)).stopped(at(3.5, 5.0), 0)
  expect tried(scene, at(1.0, 3.9), at(9.0, 3.9)).arrived(at(9.0, 3.9), 0)
}

test "a bad clearance is refused, and the viewer stays where they are" {
  scene = hall_and_study()
  var viewer = scene.viewer(at(1.0, 1.0))
  for clearance in [-0.1, F64.infinity(), F64.nan()] {
    expect scene.space.move(edit viewer, at(each(2.0, 1.0), 1.0), clearance) fails :bad_clearance
  }

  for clearance in [1e9, F64.max_value()] {
    expect scene.space.move(edit viewer, at(2.0, 1.0), clearance) fails :out_of_range
  }

  expect viewer == scene.viewer(at(1.0, 1.0))
  expect "{Problem.bad_clearance}" == "a move's clearance has to be finite, and 0 or more"
}

test "only the farther point has to be in range" {
  scene = hall_and_study()
  expect tried(scene, at(1.0, 1.0), at(1.0, 1.0), 1e9).arrived(at(1.0, 1.0), hall)
  expect tried(scene, at(1.0, 1.0), at(2.0, 1.0), 1e8 - 2.0).stopped(at(0.0, 1.0), hall)
}

test "the tiniest step has a line" {
  scene = hall_and_study()
  to = at(each(-1e-5, -1e-160, -1e-200, -5e-324), 1.0)
  expect tried(scene, at(0.0, 1.0), to).stopped(at(0.5, 1.0), hall)
}

test "a viewer may end in a room before the one whose wall stops them" {
  scene = hall_and_study()
  for (clearance, x, room) in [(5.0, 3.0, hall), (4.0, 4.0, hall), (3.0, 5.0, study)] {
    expect tried(scene, at(1.0, 2.0), at(6.0, 2.0), clearance).stopped(at(x, 2.0), room)
  }
}

test "a viewer backs away through an open door, and not through a shut one or a wall" {
  var scene = hall_and_study()
  expect tried(scene, at(7.0, 2.0), at(7.1, 2.0), 5.0).stopped(at(3.0, 2.0), hall)
  expect tried(scene, at(7.0, 2.0), at(7.1, 2.0), 9.0).stopped(at(0.0, 2.0), hall)
  expect tried(scene, at(7.0, 1.0), at(7.1, 1.0), 5.0).stopped(at(4.0, 1.0), study)

  // They're still told of the wall that's ahead.
  scene.space.set_open(scene.doors[0], false)
  expect tried(scene, at(7.0, 2.0), at(7.1, 2.0), 5.0).stopped(at(4.0, 2.0), study)
}

test "a viewer doesn't back through a pillar, though their room goes on behind it" {
  var space = Space()
  pillar = rectangle(9.6, 4.0, 9.7, 6.0)
  garage = space.add_floor_plan(rectangle(0.0, 0.0, 10.0, 10.0), [pillar], rise)
  scene = Scene { space, rooms: [garage], doors: [] }
  expect tried(scene, at(9.8, 5.0), at(9.9, 5.0)).stopped(at(9.7, 5.0), 0)
}

test "a viewer backs out of a recess from its shut door, and no farther than its side" {
  var space = Space()
  west = space.add_box(point(0.0, 0.0, 0.0), point(4.0, 4.0, 3.0))
  east = space.add_box(point(4.2, 0.0, 0.0), point(8.0, 4.0, 3.0))
  door = space.add_doorway(west, east, x_door(4.0, 1.8, 2.2), 0.5)
  space.set_open(door, false)
  scene = Scene { space, rooms: [west, east], doors: [door] }
  expect tried(scene, at(each(4.1, 6.0), 2.0), at(4.05, 2.0))
    .stopped(at(4.5, 2.0), 1, :stopped_by_portal(door))
  expect tried(scene, at(4.1, 2.0), at(4.1, 2.1)).stopped(at(4.1, 1.8), 1)
}

test "a line that slides through a door is followed, though the end is too near the wall to tell" {
  var space = Space()
  west = space.add_box(point(0.0, 0.0, 0.0), point(4.0, 4.0, 3.0))
  east = space.add_box(point(4.0, 0.0, 0.0), point(8.0, 12.0, 3.0))
  door = space.add_portal(west, east, x_door(4.0, 1.5, 2.5))
  scene = Scene { space, rooms: [west, east], doors: [door] }

  // A plain move there stays on its own side of the wall, as far as that goes.
  (from, end) = (at(4.0, 2.0), at(4.00005, 6.0))
  expect tried(scene, from, end, 0.0).stopped(at(4.000025, 4.0), 0)
  expect tried(scene, from, end, 5.0).arrived(end, 1)
  expect tried(scene, from, at(4.0002, 18.0), 6.0).stopped(end, 1)
}

test "a viewer doesn't back through their own wall by way of a room that overlaps theirs" {
  var space = Space()
  closet = space.add_box(point(3.0, 0.0, 0.0), point(4.0, 4.0, 3.0))
  around = space.add_box(point(0.0, 0.0, 0.0), point(4.0, 4.0, 3.0))
  east = space.add_box(point(4.0, 0.0, 0.0), point(5.0, 4.0, 3.0))
  for room in [closet, around] { _ = space.add_portal(room, east, x_door(4.0, 1.5, 2.5)) }

  var viewer = space.viewer_in(closet, at(3.5, 2.0)) else panic("it's in the closet")
  expect space.move(edit viewer, at(3.6, 2.0), 3.0) == :stopped_by_wall
  expect viewer.room == closet and viewer.position == at(3.0, 2.0)
}

test "a viewer who slides along a wall, and is held up in an open doorway, stays on their side" {
  var space = Space()
  site = Site.turned(0.1 * F64(each(0..63)))
  rooms = [0.0, 4.0].map(x => {
    space.add_prism(site.place_all(rectangle(x, 0.0, x + 4.0, 4.0)), rise)
  })

  _ = space.add_portal(rooms[0], rooms[1], site.place_all(x_door(4.0, 3.0, 3.9)))
  var viewer = space.viewer_in(rooms[0], site.place(at(4.00005, 1.0))) else panic("it's in both")
  for _ in 0..40 {
    _ = space.move(edit viewer, viewer.position + site.y * 0.2, 0.5)
  }

  expect viewer.room == rooms[0]
  expect (viewer.position - site.place(at(4.00005, 3.5))).length() < 1e-9
}

test "a move ends the clearance before its line does, or as far back as there's room" (seed: u64) {
  var rng = random.new(seed)
  building = any_building(edit rng)
  for _ in 0..40 {
    cell = rng.below(building.owners.size)
    corners = building.cells.corners_of(cell)
    from = middle(corners).mix(any_point_within(edit rng, corners), 0.98)
    line = any_direction(edit rng)
    (length, clearance) = (0.1 + 6.0 * rng.float().powi(2), 6.0 * rng.float().powi(2))
    ahead = building.reach(cell, from, line, length + clearance) else continue
    gain = ahead.distance - clearance
    way = if gain < 0.0 { -line } else { line }
    end = building.reach(cell, from, way, gain.abs()) else continue
    if gain.abs() < 1e-4 { continue }

    var viewer = building.placed(cell, from), plain = copy viewer
    moved = building.space.move(edit viewer, from + line * length, clearance)
    expect moved == building.space.move(edit plain, from + line * (length + clearance))
    expect (moved is :arrived) == (ahead.distance == length + clearance)
    expect viewer.room == building.owners[end.cell]
    expect (viewer.position - from - way * end.distance).length() < 1e-6
  }
}

// The model can't judge these, since the tolerance decides what stops them.
test "a move that hugs a wall keeps to its line and its room, and never passes its target" (
  seed: u64,
) {
  var rng = random.new(seed)
  building = any_building(edit rng)
  for _ in 0..40 {
    faces = building.cells.rooms[rng.below(building.owners.size)].faces
    face = faces[rng.below(faces.size)]
    from = any_spot_near(edit rng, face)
    to = from.mix(any_spot_near(edit rng, face), 3.0 * rng.float())
    var viewer = building.space.viewer_at(from) else continue
    line = (to - from).normalize() else continue
    clearance = 2.0 * rng.float()

    moved = building.space.move(edit viewer, to, clearance)
    gain = line.dot(viewer.position - from)
    expect building.space.viewer_in(viewer.room, viewer.position) is not none
    expect (viewer.position - from - line * gain).length() < 1e-6
    expect -clearance - 1e-6 < gain < (to - from).length() + 1e-6
    expect moved is not :arrived or viewer.position == to
  }
}
