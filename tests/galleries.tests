// Looks from a long wall that has many windows. They're edge-on, so rounding decides which way each
// one faces.

import doorways { Point, Sight, Space, Tolerance, View, Viewer, point }
import math { tau }
import /samples/site { Site }
import ./scenes { Scene, facing, flat, numbers, rectangle, x_door, y_door }

const on_map = point(500000.0, 5000000.0, 0.0)

fn site_at(degrees: Int, origin: Point = Point.zero(), lean: F64 = 0.0) -> Site {
  Site.turned(F64(degrees).to_radians(), origin, lean)
}

fn Site.look(self, scene: Scene, viewer: Viewer) -> Sight {
  scene.space.look(viewer, View(@turn(point(1.0, 1.0, 0.0)), point(0.0, 0.0, 1.0), 1.2, 1.5))
}

// A viewer who has walked across the first room, and been stopped by the wall that has the windows.
fn Site.stopped(self, scene: Scene, y: F64, z: F64) -> Viewer {
  var viewer = scene.viewer(@place(point(1.0, y, z)))
  expect scene.space.move(edit viewer, @place(point(6.0, y, z))) == :stopped_by_wall
  viewer
}

fn round_window(number: Int) -> List<Point> {
  List.filled_by(12, k => {
    angle = F64(k) * tau / 12.0
    point(4.0, 3.0 + 2.0 * F64(number) + 0.7 * angle.sin(), 1.5 + 0.7 * angle.cos())
  })
}

table Rounding   | tolerance: Tolerance {
  to_f32         | 1e-4
  to_millimeters | 0.005
}

fn Rounding.of(self, corner: Point) -> Point {
  match self {
    :to_f32 => corner.to_f32().to_f64()
    :to_millimeters => corner.map(x => (x * 1000.0).round() / 1000.0)
  }
}

// Two prisms with a door and 80 windows between them, and boxes that nothing leads to.
fn rounded_gallery(site: Site, rounding: Rounding, boxes: Int) -> Scene {
  var space = Space(rounding.tolerance)
  rooms = [0.0, 4.0].map(x => {
    floor = rectangle(x, 0.0, x + 4.0, 164.0).map(corner => rounding.of(site.place(corner)))
    space.add_prism(floor, point(0.0, 0.0, 3.0))
  })

  doors = List.filled_by(81, i => {
    corners = if i == 0 { x_door(4.0, 0.5, 1.5) } else { round_window(i - 1) }
    space.add_portal(rooms[0], rooms[1], corners.map(corner => rounding.of(site.place(corner))))
  })

  for i in 0..boxes {
    _ = space.add_box(point(F64(i), 0.0, 10.0), point(F64(i + 1), 1.0, 11.0))
  }

  Scene { space, rooms, doors }
}

// Three floor plans in a row. Windows join the first two, and a door joins the last two.
fn mapped_gallery(site: Site, windows: Size, door: [Point]) -> Scene {
  var space = Space()
  end = 4.0 + 2.0 * F64(windows)
  rooms = [0.0, 4.0, 8.0].map(x => {
    outline = rectangle(x, 0.0, x + 4.0, end).map(corner => site.place(corner))
    pillar = rectangle(x + 1.0, end - 2.0, x + 2.0, end - 1.0).map(corner => site.place(corner))
    space.add_floor_plan(outline, [pillar], site.turn(point(0.0, 0.0, 3.0)))
  })

  var doors = List.filled_by(windows, i => {
    space.add_portal(rooms[0], rooms[1], round_window(i).map(corner => site.place(corner)))
  })

  doors.push(space.add_portal(rooms[1], rooms[2], door.map(corner => site.place(corner))))
  Scene { space, rooms, doors }
}

test "a viewer who's stopped between two windows sees no room through the wall" {
  site = site_at(each(1..=89), on_map, lean: 0.25)
  scene = mapped_gallery(site, 4, x_door(8.0, 2.0, 12.0, high: 3.0))
  for y in [2.0, 4.0, 6.0, 8.0] {
    for z in [1.0, 1.6, 2.0] {
      expect not site.look(scene, site.stopped(scene, y, z)).reaches(scene.rooms[2])
    }
  }
}

// Whether no room but the first two is listed, and no portal is seen twice over.
fn is_seen_once(sight: Sight) -> Bool {
  sight.rooms().all(room => {
    portals = sight.openings_into(room).map(opening => opening.portal)
    Int(room) < 2 and Set.of(portals).size == portals.size
  })
}

test "a look from a doorway is the same, however many rooms it can't reach" {
  site = site_at(30)
  counts = [0, each(3, 20, 1000)].map(boxes => {
    scene = rounded_gallery(site, :to_f32, boxes)
    sight = site.look(scene, scene.viewer(site.place(point(4.0, 1.0, 1.6))))
    expect numbers(sight).sorted() == [0, 1] and is_seen_once(sight)
    scene.rooms.map(room => sight.openings_into(room).size)
  })

  expect counts[0] == counts[1]
}

test "a look from a rounded wall, or its doorway, passes each window once" {
  site = site_at(each(1..=89))
  scene = rounded_gallery(site, each(Rounding.all), 20)
  from_door = site.look(scene, scene.viewer(site.place(point(4.0, 1.0, 1.6))))
  expect numbers(from_door).sorted() == [0, 1] and is_seen_once(from_door)
  expect is_seen_once(site.look(scene, site.stopped(scene, 2.0, 1.6)))
}

test "a look from a floor plan's wall, at map coordinates, doesn't come back by its windows" {
  site = site_at(each(1..=89), on_map)
  scene = mapped_gallery(site, 40, x_door(8.0, 3.0, 4.0))
  sight = site.look(scene, site.stopped(scene, 1.0, 1.6))
  expect sight.openings_into(scene.rooms[0]).is_empty() and not sight.reaches(scene.rooms[2])
}

test "a line that grazes its way into a room still leaves by a wall that's barely bent from that one" {
  // Each window is within the tolerance of the other's wall.
  var space = Space(0.05)
  rooms = [
    flat([(0.0, -4.0), (4.0, -4.0), (4.0, 0.0), (0.0, 0.0)]),
    flat([(0.0, 0.0), (4.0, 0.0), (8.0, 0.08), (8.0, 4.0), (0.0, 4.0)]),
    flat([(4.0, -4.0), (8.0, -4.0), (8.0, 0.08), (4.0, 0.0)]),
  ].map(floor => space.add_prism(floor, point(0.0, 0.0, 3.0)))

  _ = space.add_portal(rooms[0], rooms[1], y_door(0.0, 2.5, 3.5))
  _ = space.add_portal(rooms[1], rooms[2], y_door(0.01, 4.5, 4.5) + y_door(0.04, 6.0, 6.0))
  viewer = space.viewer_in(rooms[0], point(0.0, -0.03, 1.0)) else panic("it's in the room")
  expect space.look(viewer, facing(1.0, 0.0)).rooms() == rooms
}

test "a line may graze a wall, and then the floor" {
  var space = Space()
  rooms = [(0.0, 0.0), (4.0, 0.0), (4.0, -3.0)].map(((x, z)) => {
    space.add_box(point(x, 0.0, z), point(x + 4.0, 20.0, z + 3.0))
  })

  _ = space.add_portal(rooms[0], rooms[1], x_door(4.0, 4.0, 6.0))
  _ = space.add_portal(rooms[1], rooms[2], rectangle(4.0, 9.0, 5.0, 11.0))
  viewer = space.viewer_in(rooms[0], point(3.99995, 0.0, 5e-5)) else panic("it's in the room")
  expect space.look(viewer, facing(0.0, 1.0)).rooms() == rooms
}
