// Rooms with inner corners and holes.

import doorways { Point, Space, View, point }
import /samples/shapes { flat, rectangle, x_door, y_door }
import ./scenes { Scene, area_into, numbers, toward }

const rise = point(0.0, 0.0, 3.0)

// The same hall, given in two ways.
const halls: List<List<Point>> = [
  flat([(0.0, 0.0), (8.0, 0.0), (8.0, 2.0), (2.0, 2.0), (2.0, 8.0), (0.0, 8.0)]),
  flat([
    (2.0, 2.0),
    (8.0, 2.0),
    (8.0, 0.0),
    (4.0, 0.0),
    (0.0, 0.0),
    (0.0, 8.0),
    (2.0, 8.0),
    (2.0, 2.0),
  ]),
]

const garage_floor = rectangle(0.0, 0.0, 10.0, 10.0)
const pillar = rectangle(4.0, 4.0, 6.0, 6.0)

fn the_flat(outline: [Point]) -> Scene {
  var space = Space()
  hall = space.add_floor_plan(outline, [], rise)
  study = space.add_box(point(0.0, 8.0, 0.0), point(4.0, 12.0, 3.0))
  door = space.add_portal(hall, study, y_door(8.0, 0.5, 1.5))
  Scene { space, rooms: [hall, study], doors: [door] }
}

fn the_garage() -> Scene {
  var space = Space()
  garage = space.add_floor_plan(garage_floor, [pillar], rise)
  store = space.add_box(point(10.0, 4.0, 0.0), point(12.0, 6.0, 3.0))
  door = space.add_portal(garage, store, x_door(10.0, 4.5, 5.5))
  Scene { space, rooms: [garage, store], doors: [door] }
}

// A gallery that goes round three sides of a court, with a window onto it from each wing.
fn the_gallery() -> Scene {
  var space = Space()
  outline = flat([
    (0.0, 0.0),
    (9.0, 0.0),
    (9.0, 6.0),
    (6.0, 6.0),
    (6.0, 2.0),
    (3.0, 2.0),
    (3.0, 6.0),
    (0.0, 6.0),
  ])
  gallery = space.add_floor_plan(outline, [], rise)
  court = space.add_box(point(3.0, 2.0, 0.0), point(6.0, 6.0, 3.0))
  doors = [3.0, 6.0].map(x => space.add_portal(gallery, court, x_door(x, 4.0, 5.0, 1.0, 2.0)))
  Scene { space, rooms: [gallery, court], doors }
}

test "an L-shaped hall is one room, whose inner corner stops a move" {
  scene = the_flat(each(halls))
  expect scene.rooms.map(room => Int(room)) == [0, 1] and Int(scene.doors[0]) == 0
  expect scene.space.room_at(point(5.0, 5.0, 1.0)) is none

  (east, corner) = (point(7.0, 1.0, 1.6), point(1.0, 1.0, 1.6))
  expect scene.moves(east, point(1.0, 7.0, 1.6), :stopped_by_wall, point(6.0, 2.0, 1.6), 0)
  expect scene.arrives(east, corner, 0) and scene.arrives(corner, point(1.0, 10.0, 1.6), 1)
}

test "a hatch may be anywhere in the ceiling, but not partly off it" {
  var scene = the_flat(each(halls))
  (hall, loft) = (scene.rooms[0], scene.space.add_box(point(0.0, 0.0, 3.0), point(8.0, 8.0, 6.0)))
  expect scene.space.add_portal(
    hall,
    loft,
    flat([(0.5, 0.5), (5.0, 0.5), (0.5, 5.0)], 3.0),
  ) fails :not_on_wall

  hatch = scene.space.add_portal(hall, loft, flat([(0.5, 0.5), (3.0, 0.5), (0.5, 3.0)], 3.0))
  expect Int(hatch) == 1

  (x, y) = each((1.0, 1.0), (2.2, 0.8), (0.8, 2.2))
  (from, to) = (point(x, y, 1.0), point(x, y, 4.0))
  expect scene.arrives(from, to, 2)
  scene.space.set_open(hatch, false)
  expect scene.moves(from, to, :stopped_by_portal(hatch), point(x, y, 3.0), 0)
}

test "a hatch may touch a pillar, but not cut into it, cover it or surround it" {
  var scene = the_garage()
  (garage, cellar) = (scene.rooms[0], scene.space.add_box(Point.zero(), point(10.0, 10.0, -3.0)))
  bad = each(
    rectangle(1.0, 3.0, 4.00011, 7.0),
    rectangle(1.0, 5.0, 9.0, 5.00015),
    rectangle(3.0, 3.0, 7.0, 7.0),
    rectangle(4.5, 4.5, 5.5, 5.5),
    pillar,
  )

  expect scene.space.add_portal(garage, cellar, bad) fails :not_on_wall
  expect Int(scene.space.add_portal(garage, cellar, rectangle(-9e-5, -9e-5, 4.00009, 7.0))) == 1
}

test "a door may span a straight run's corners, but not a gap between two walls that are in line" {
  var scene = the_flat(halls[1])
  south = scene.space.add_box(Point.zero(), point(8.0, -4.0, 3.0))
  expect scene.space.add_portal(scene.rooms[0], south, y_door(0.0, 3.0, 5.0)) succeeds

  scene = the_gallery()
  north = scene.space.add_box(point(0.0, 6.0, 0.0), point(9.0, 9.0, 3.0))
  bad = each(y_door(6.0, 2.0, 7.0), y_door(6.0, 2.0, 3.00011), y_door(6.0, 1.0, 2.0, high: 3.00011))
  expect scene.space.add_portal(scene.rooms[0], north, bad) fails :not_on_wall
  expect scene.space.add_portal(scene.rooms[0], north, y_door(6.0, 2.0, 3.00009)) succeeds
}

test "a pillar isn't part of its room, and another room may stand in it" {
  var scene = the_garage()
  (from, to) = (point(1.0, 5.0, 1.6), point(9.0, 5.0, 1.6))
  expect scene.space.room_at(point(5.0, 5.0, 1.0)) is none
  expect scene.moves(from, to, :stopped_by_wall, point(4.0, 5.0, 1.6), 0)

  lift = scene.space.add_box(point(4.0, 4.0, 0.0), point(6.0, 6.0, 3.0))
  _ = scene.space.add_portal(lift, scene.rooms[0], x_door(4.0, 4.5, 5.5))
  expect scene.moves(from, to, :stopped_by_wall, point(6.0, 5.0, 1.6), 2)
}

test "a pillar stops a move toward an open door that's behind it" {
  scene = the_garage()
  (from, to) = (point(1.0, 5.0, 1.6), point(11.0, 5.0, 1.6))
  expect scene.moves(from, to, :stopped_by_wall, point(4.0, 5.0, 1.6), 0)
}

test "a move may leave a room by one portal and return by another" {
  var scene = the_gallery()
  (from, to) = (point(1.0, 4.5, 1.5), point(8.0, 4.5, 1.5))
  expect scene.arrives(from, to, 0)
  scene.space.set_open(scene.doors[1], false)
  expect scene.moves(from, to, :stopped_by_portal(scene.doors[1]), point(6.0, 4.5, 1.5), 1)
}

test "tiny steps don't creep through the thinnest wall" {
  var space = Space()
  _ = space.add_floor_plan(garage_floor, [rectangle(5.0, 2.0, 5.000101, 8.0)], rise)
  var viewer = space.viewer_at(point(4.9999, 3.0, 1.0)) else panic("it's in the room")
  step = point(1e-6, each(0.0, 1e-3), 0.0)
  for _ in 0..1000 { _ = space.move(edit viewer, viewer.position + step) }

  expect 5.0 <= viewer.position.x < 5.00005
}

test "where rooms overlap, depth is measured to the real walls" {
  var scene = the_flat(each(halls))
  closet = scene.space.add_box(point(0.5, 1.5, 0.0), point(2.5, 2.5, 3.0))
  expect scene.space.room_at(point(1.2, 2.0, 1.5)) == scene.rooms[0]
  expect scene.space.room_at(point(1.8, 2.0, 1.5)) == closet
}

test "a floor plan that's refused takes no number" {
  var space = Space()
  bow_tie = flat([(0.0, 0.0), (4.0, 4.0), (4.0, 0.0), (0.0, 4.0)])
  expect space.add_floor_plan(bow_tie, [], rise) fails :touches_itself

  outside = each(rectangle(8.0, 4.0, 10.0, 6.0), rectangle(12.0, 4.0, 14.0, 6.0))
  expect space.add_floor_plan(garage_floor, [outside], rise) fails :hole_not_inside
  expect space.add_floor_plan(
    garage_floor,
    [pillar, rectangle(6.0, 6.0, 8.0, 8.0)],
    rise,
  ) fails :holes_touch
  expect space.add_floor_plan(garage_floor, [pillar], Point.zero()) fails :too_thin
  expect Int(space.add_floor_plan(garage_floor, [], rise)) == 0
}

test "an inner corner hides a room and a box" {
  scene = the_flat(each(halls))
  sight = scene.look(point(7.0, 1.0, 1.6), toward(-1.0, 1.0))
  expect numbers(sight) == [0] and sight.openings_into(scene.rooms[0]).is_empty()
  expect sight.might_show(point(0.2, 2.1, 1.0), point(0.4, 2.3, 1.2))
  expect not sight.might_show(point(0.5, 6.0, 1.0), point(0.7, 6.2, 1.2))

  along = scene.look(point(1.0, 1.0, 1.6), toward(0.0, 1.0))
  expect numbers(along) == [0, 1] and (area_into(along, scene.rooms[1]) - 2.0).abs() < 1e-12
}

test "a pillar hides a room, even from an eye that's up against it" {
  scene = the_garage()
  expect numbers(scene.look(point(each(1.0, 4.0, 4.00009), 5.0, 1.6), toward(1.0, 0.0))) == [0]
  expect numbers(scene.look(point(1.0, 1.0, 1.6), toward(1.0, 0.0))) == [0, 1]
}

test "the thinnest gap past a pillar shows a room, and grazing its corner doesn't" {
  // The line from the eye past the corner at (6, 4) meets the door's near edge.
  scene = the_garage()
  expect numbers(scene.look(point(2.0, 3.5 - 1e-10, 1.6), toward(1.0, 0.0))) == [0, 1]
  expect numbers(scene.look(point(2.0, 3.5, 1.6), toward(1.0, 0.0))) == [0]
}

test "a sight line may leave a room by one portal and return by another" {
  var scene = the_gallery()
  (gallery, eye) = (scene.rooms[0], point(1.0, 4.5, 1.5))
  (corner, opposite) = (point(7.9, 4.4, 1.4), point(8.1, 4.6, 1.6))
  sight = scene.look(eye, toward(1.0, 0.0))
  expect numbers(sight) == [0, 1] and sight.might_show(corner, opposite)
  expect sight.openings_into(gallery).map(opening => (opening.from, opening.portal))
    == [(scene.rooms[1], scene.doors[1])]
  expect sight.openings_into(scene.rooms[1]).size == 1

  scene.space.set_open(scene.doors[1], false)
  shut = scene.look(eye, toward(1.0, 0.0))
  expect shut.openings_into(gallery).is_empty() and not shut.might_show(corner, opposite)
}

test "a sight line may pass more portals than there are rooms" {
  // The teeth of two combs lie between each other.
  var space = Space()
  var south = flat([(11.0, 0.0), (0.0, 0.0)])
  var north = flat([(1.0, 5.0), (12.0, 5.0)])
  for tooth in 0..6 {
    x = 2.0 * F64(tooth)
    south += flat([(x, 1.0), (x, 4.0), (x + 1.0, 4.0), (x + 1.0, 1.0)])
    north += flat([(12.0 - x, 4.0), (12.0 - x, 1.0), (11.0 - x, 1.0), (11.0 - x, 4.0)])
  }

  rooms = [space.add_floor_plan(south, [], rise), space.add_floor_plan(north, [], rise)]
  doors =
    List.filled_by(11, i => space.add_portal(rooms[0], rooms[1], x_door(F64(i + 1), 2.0, 3.0)))
  scene = Scene { space, rooms, doors }
  (eye, end) = (point(0.5, 2.5, 1.0), point(11.5, 2.5, 1.0))
  expect scene.look(eye, toward(1.0, 0.0)).might_show(end, end) and scene.arrives(eye, end, 1)
}

test "an eye in a pillar's doorway sees both rooms, and nothing behind the pillar" {
  var scene = the_garage()
  lift = scene.space.add_box(point(4.0, 4.0, 0.0), point(6.0, 6.0, 3.0))
  _ = scene.space.add_portal(lift, scene.rooms[0], x_door(4.0, 4.0, 6.0))
  eye = point(4.0 + each(0.0, 9e-5, -9e-5, 1.9e-4, -1.9e-4), 5.0, 1.0)
  sight = scene.look(eye, View(point(0.0, 1.0, 0.0), rise, 3.1, 1.0))
  expect numbers(sight).sorted() == [0, 2] and sight.openings_into(sight.rooms()[0]).is_empty()
  expect sight.might_show(point(1.0, 6.0, 1.0), point(1.0, 6.0, 1.0))
  expect not sight.might_show(point(7.0, 7.0, 1.0), point(7.0, 7.0, 1.0))
}

test "a portal that overhangs a corner shows nothing through the wall there" {
  // The lines through the overhang pass behind the end wall of one wing, toward the other wing.
  var scene = the_gallery()
  porch = scene.space.add_box(point(-4.0, 0.0, 0.0), point(0.0, 9.0, 3.0))
  _ = scene.space.add_portal(porch, scene.rooms[0], x_door(0.0, 5.5, 6.00009))
  east = scene.space.add_box(point(9.0, 0.0, 0.0), point(12.0, 9.0, 3.0))
  _ = scene.space.add_portal(east, scene.rooms[0], x_door(9.0, 5.5, 6.0))
  sight = scene.look(point(-2.0, 6.00008, 1.0), toward(1.0, 0.0))
  expect sight.reaches(scene.rooms[0]) and not sight.reaches(east)
}

test "an eye that's all but on a wall still sees through a door along it" {
  sight = the_garage().look(point(10.0 - 5e-5, 4.0, 1.0), toward(0.0, 1.0))
  expect numbers(sight) == [0, 1]
}
