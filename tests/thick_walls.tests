// Doorways through thick walls.

import doorways { Point, PortalId, Space, point }
import /samples/shapes { flat, rectangle, x_door, y_door }
import ./scenes { Scene, area_into, numbers, toward }

const rise = point(0.0, 0.0, 3.0)
const corridor_floor = rectangle(0.0, 0.0, 20.0, 2.0)
const opening = y_door(2.2, 1.0, 1.9, high: 2.1)

// An office, and then a corridor to the south of it.
fn offices(floor: [Point] = corridor_floor) -> Scene {
  var space = Space()
  office = space.add_box(point(0.0, 2.2, 0.0), point(4.0, 7.0, 3.0))
  corridor = space.add_floor_plan(floor, [], rise)
  Scene { space, rooms: [office, corridor], doors: [] }
}

fn Scene.add(edit self, corners: [Point], thickest: F64 = 0.5) -> PortalId {
  @space.add_doorway(@rooms[0], @rooms[1], corners, thickest)
}

// The corridor is convex, or turns a corner far from the door.
const corridor_floors: List<List<Point>> = [
  corridor_floor,
  flat([(0.0, 0.0), (22.0, 0.0), (22.0, 9.0), (20.0, 9.0), (20.0, 2.0), (0.0, 2.0)]),
]

test "a recess is part of the second room, and its sides stop a move" {
  var scene = offices(each(corridor_floors))
  door = scene.add(opening)
  expect Int(door) == 0
  expect scene.space.room_at(point(1.5, 2.1, 1.0)) == scene.rooms[1]
  expect scene.space.room_at(point(3.0, 2.1, 1.0)) is none
  expect scene.moves(
    point(1.5, 2.1, 1.0),
    point(3.0, 2.1, 1.0),
    :stopped_by_wall,
    point(1.9, 2.1, 1.0),
    1,
  )

  (outside, inside, end) = (point(1.5, 1.0, 1.0), point(1.5, 4.0, 1.0), point(1.5, 2.2, 1.0))
  expect scene.arrives(outside, inside, 0) and scene.arrives(inside, outside, 1)
  scene.space.set_open(door, false)
  expect scene.moves(outside, inside, :stopped_by_portal(door), end, 1)
  expect scene.moves(inside, outside, :stopped_by_portal(door), end, 0)
}

test "a viewer can slide along the wall, past a recess or out of its mouth" {
  var scene = offices(each(corridor_floors))
  _ = scene.add(opening)
  y = 2.0 + each(0.0, 9e-5, -9e-5)
  expect scene.arrives(point(each(0.5, 1.5), y, 1.0), point(9.0, y, 1.0), 1)
}

test "a viewer from before a doorway was added can walk through it" {
  var scene = offices(), viewer = scene.viewer(point(1.5, each(1.0, 2.0), 1.0))
  _ = scene.add(opening)
  expect viewer == scene.viewer(viewer.position)
  expect scene.space.move(edit viewer, point(1.5, 4.0, 1.0)) == :arrived
    and viewer.room == scene.rooms[0]
}

test "a doorway has to land on the second room, within the thickness" {
  var scene = offices(), short = offices(rectangle(0.0, 0.0, 1.5, 2.0))
  expect scene.add(opening, 0.1) fails :misses_room
  expect scene.add(opening, each(-1.0, F64.nan())) fails :bad_thickness
  expect short.add(opening) fails :misses_room
  expect scene.add(y_door(2.1, 1.0, 1.9)) fails :not_on_wall
  expect scene.add(y_door(7.0, 1.0, 1.9), 9.0) fails :misses_room
  expect scene.space.add_doorway(
    scene.rooms[0],
    scene.rooms[0],
    opening,
    9.0,
  ) fails :not_between_rooms
  expect scene.space.room_at(point(1.5, 2.1, 1.0)) is none and Int(scene.add(opening, 0.2)) == 0
}

test "a wall may be of any thickness" {
  var space = Space()
  hall = space.add_box(point(0.0, 0.0, 0.0), point(4.0, 4.0, 3.0))
  shed = space.add_box(point(50.0, 0.0, 0.0), point(54.0, 4.0, 3.0))
  expect space.add_doorway(hall, shed, x_door(4.0, 1.5, 2.5), 45.0) fails :misses_room

  door = space.add_doorway(hall, shed, x_door(4.0, 1.5, 2.5), F64.infinity())
  expect Int(door) == 0
  expect space.room_at(point(25.0, 2.0, 1.0)) == shed
  expect space.room_at(point(25.0, 3.0, 1.0)) is none

  scene = Scene { space, rooms: [hall, shed], doors: [door] }
  expect scene.arrives(point(1.0, 2.0, 1.6), point(52.0, 2.0, 1.6), 1)
}

test "a recess mustn't touch another of either room" {
  var scene = offices()
  _ = scene.add(opening)
  expect scene.add(y_door(2.2, 1.9, 2.8, high: 2.1)) fails :touches_recess
  expect scene.space.add_doorway(
    scene.rooms[1],
    scene.rooms[0],
    y_door(2.0, 1.9, 2.8),
    0.5,
  ) fails :touches_recess
  expect scene.space.room_at(point(2.5, 2.1, 1.0)) is none
  expect Int(scene.add(y_door(2.2, 2.0, 2.9, high: 2.1))) == 1
}

test "a recess may run through a third room, or through another wing of the first" {
  var space = Space()
  wings = [(0.0, 0.0), (6.0, 0.0), (6.0, 4.0), (4.0, 4.0), (4.0, 1.0), (2.0, 1.0), (2.0, 4.0)]
  first = space.add_floor_plan(flat(wings + [(0.0, 4.0)]), [], rise)
  second = space.add_box(point(7.0, 0.0, 0.0), point(9.0, 4.0, 3.0))
  _ = space.add_box(point(2.5, 1.5, 0.0), point(3.5, 4.0, 3.0))
  _ = space.add_doorway(first, second, x_door(2.0, 2.0, 3.0), 5.0)

  // Halfway along, they're in the recess, and not in what it runs through.
  var viewer = space.viewer_at(point(1.0, 2.5, 1.0)) else panic("it's in the first room")
  for x in [3.0, 5.0, 8.0] {
    expect space.move(edit viewer, point(x, 2.5, 1.0)) == :arrived and viewer.room == second
  }
}

test "the second room's wall needn't be parallel" {
  var scene = offices(flat([(0.0, 0.0), (4.0, 0.0), (4.0, 2.0), (0.0, 1.6)]))
  expect scene.add(opening, 0.45) fails :misses_room
  expect scene.add(opening, 0.6) succeeds
  expect scene.space.room_at(point(1.1, 1.8, 1.0)) == scene.rooms[1]
}

test "where the rooms touch, a doorway is just a portal, which may touch another" {
  var scene = offices(rectangle(0.0, 0.0, 20.0, 2.2 + each(0.0, 9e-5, -9e-5)))
  expect scene.add(opening, 0.0) succeeds and scene.add(opening) succeeds
  expect scene.arrives(point(1.5, 1.0, 1.0), point(1.5, 4.0, 1.0), 0)
}

test "a recess's sides take no portals and no doorways" {
  var scene = offices()
  _ = scene.add(opening)
  (corridor, side) = (scene.rooms[1], x_door(1.9, 2.05, 2.15))
  duct = scene.space.add_box(point(1.9, 2.0, 0.0), point(3.0, 2.2, 3.0))
  expect scene.space.add_portal(corridor, duct, side) fails :not_on_wall
  expect scene.space.add_doorway(corridor, duct, side, 0.5) fails :not_on_wall
  expect scene.space.add_doorway(duct, corridor, side, 0.5) fails :misses_room
  expect scene.space.add_portal(scene.rooms[0], corridor, opening) fails :not_on_wall
}

test "a doorway may go through a floor, either way" {
  var scene = offices(each(corridor_floors))
  loft = scene.space.add_box(point(0.0, 0.0, 3.3), point(9.0, 9.0, 6.0))
  (one, other, z) = each((loft, scene.rooms[1], 3.3), (scene.rooms[1], loft, 3.0))
  _ = scene.space.add_doorway(one, other, rectangle(5.0, 0.0, 6.0, 1.0, z), 0.5)
  expect scene.space.room_at(point(5.5, 0.5, 3.1)) == other
  expect scene.arrives(point(5.5, 0.5, 1.0), point(5.5, 0.5, 4.0), 2)
}

// The office stands in the crook of an L, and the doorway's side lies along the L's other wall.
fn in_crook() -> Scene {
  var scene =
    offices(flat([(-2.0, 0.0), (9.0, 0.0), (9.0, 2.0), (0.0, 2.0), (0.0, 9.0), (-2.0, 9.0)]))
  _ = scene.add(y_door(2.2, 0.0, 1.0))
  scene
}

test "a wall that a recess lies along stays solid" {
  scene = in_crook()
  (from, to) = each((-1.0, 0.5), (0.5, -1.0))
  var viewer = scene.viewer(point(from, 2.1, 1.0))
  for _ in 0..2 {
    expect scene.space.move(edit viewer, point(to, 2.1, 1.0)) == :stopped_by_wall
    expect viewer.position.x.abs() < 1e-15
  }
}

test "a recess's mouth isn't a wall, for how deep a position is" {
  // The nearest wall is the end of the recess.
  var scene = offices(each(corridor_floors))
  _ = scene.add(opening)
  (y, depth) = each((1.9, 0.3), (2.0, 0.2), (2.1, 0.1))
  (spot, slack) = (point(1.45, y, 1.0), each(0.01, -0.01))
  reach = point(1.0, 1.0, 1.0) * (depth + slack)
  rival = scene.space.add_box(spot - reach, spot + reach)
  expect scene.space.room_at(spot) == if slack > 0.0 { rival } else { scene.rooms[1] }
}

test "a doorway's openings are at the corners that were given, and it shuts there" {
  var scene = offices(each(corridor_floors))
  door = scene.add(opening)
  (eye, niche) = (point(1.5, 1.0, 1.6), point(1.1, 2.1, 1.6))
  sight = scene.look(eye, toward(0.0, 1.0))
  expect numbers(sight) == [1, 0] and sight.openings_into(scene.rooms[1]).is_empty()
  expect area_into(sight, scene.rooms[0]) > 1.0
  expect sight.openings_into(scene.rooms[0]).all(found => {
    found.portal == door
      and found.outline is :clipped(corners)
      and corners.all(corner => (corner.y - 2.2).abs() < 1e-14)
  })

  scene.space.set_open(door, false)
  shut = scene.look(eye, toward(0.0, 1.0))
  expect numbers(shut) == [1] and shut.might_show_in(scene.rooms[1], niche, niche)
  expect not shut.might_show(niche - point(0.2, 0.0, 0.0), niche - point(0.2, 0.0, 0.0))
}

test "a look along a corridor ends on the side of a recess, if that's the corridor's" {
  var scene = offices(each(corridor_floors))
  (office, corridor) = (scene.rooms[0], scene.rooms[1])
  (one, other, y) = each((office, corridor, 2.2), (corridor, office, 2.0))
  _ = scene.space.add_doorway(one, other, y_door(y, 1.0, 1.9, high: 2.1), 0.5)
  expect scene.space.room_at(point(1.5, 2.1, 1.0)) == other

  sight = scene.look(point(19.0, 1.0, 1.6), toward(-1.0, 0.0))
  expect sight.reaches(office) == (other == office) and sight.reaches(corridor)
  expect not sight.might_show(point(1.0, 3.0, 1.0), point(1.2, 3.2, 1.2))
  expect sight.might_show_in(other, point(1.0, 2.01, 1.6), point(1.0, 2.01, 1.6))
}

test "nothing blinks out as the eye passes through a recess" {
  var scene = offices(each(corridor_floors))
  _ = scene.add(opening)
  y = each(2.0, 2.2) + each(1.0, -1.0) * each(0.0, 1e-15, 9e-5, 1.5e-4, 2.1e-4, 1e-2)
  eye = point(each(1.001, 1.5), y, 1.0)
  (north, south) = (point(1.5, 6.0, 1.0), point(1.5, 0.5, 1.0))
  expect scene.look(eye, toward(0.0, 1.0)).might_show(north, north)
  expect scene.look(eye, toward(0.0, -1.0)).might_show(south, south)
}

test "a wall that a recess lies along hides what's behind it" {
  scene = in_crook()
  var viewer = scene.viewer(point(-1.0, 2.1, 1.0))
  _ = scene.space.move(edit viewer, point(1.0, 2.1, 1.0))
  sight = scene.space.look(viewer, toward(1.0, 0.5))
  expect numbers(sight) == [1] and not sight.might_show(point(0.5, 2.1, 1.0), point(0.5, 2.1, 1.0))
}
