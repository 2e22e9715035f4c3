// Looks from a long wall that has many windows. They're edge-on, so rounding decides which way each
// one faces.

import doorways { Point, Sight, Space, Viewer, point }
import /samples/gallery { Gallery, on_map }
import /samples/shapes { flat, rectangle, x_door, y_door }
import /samples/site { Site }
import ./scenes { Scene, facing, numbers }

fn site_at(degrees: Int, origin: Point = Point.zero(), lean: F64 = 0.0) -> Site {
  Site.turned(F64(degrees).to_radians(), origin, lean)
}

// A viewer who has walked across the first room, and been stopped by the wall that has the windows.
fn stopped(space: Space, site: Site, y: F64, z: F64) -> Viewer {
  var viewer = space.viewer_at(site.place(point(1.0, y, z))) else panic("it's in the room")
  expect space.move(edit viewer, site.place(point(6.0, y, z))) == :stopped_by_wall
  viewer
}

fn in_door(space: Space, site: Site) -> Viewer {
  space.viewer_at(site.place(point(4.0, 1.0, 1.6))) else panic("it's in the door")
}

// Three rooms in a row. Windows join the first two, and a door joins the last two.
fn three_rooms(gallery: Gallery, door: [Point]) -> Scene {
  var space = Space()
  rooms = [0.0, 4.0, 8.0].map(x => gallery.add_room(edit space, x))
  var doors = gallery.add_windows(edit space, rooms[0], rooms[1])
  doors.push(space.add_portal(rooms[1], rooms[2], gallery.drawn(door)))
  Scene { space, rooms, doors }
}

test "a viewer who's stopped between two windows sees no room through the wall" {
  site = site_at(each(1..=89), on_map, lean: 0.25)
  gallery = Gallery { site, windows: 4, has_pillars: true }
  scene = three_rooms(gallery, x_door(8.0, 2.0, 12.0, high: 3.0))
  for y in [2.0, 4.0, 6.0, 8.0] {
    for z in [1.0, 1.6, 2.0] {
      sight = scene.space.look(stopped(scene.space, site, y, z), gallery.view())
      expect not sight.reaches(scene.rooms[2])
    }
  }
}

// Whether no room but the first two is listed, and no portal is seen twice over.
fn is_seen_once(sight: Sight) -> Bool {
  sight.rooms().all(room => {
    portals = sight.openings_into(room).map(opening => opening.portal)
    Int(room) < 2 and Set.of(portals).size == portals.size
  })
}

test "a look from a doorway is the same, however many rooms it can't reach" {
  gallery = Gallery { site: site_at(30), rounding: :to_f32 }
  counts = [0, each(3, 20, 1000)].map(boxes => {
    space = gallery.build(boxes)
    sight = space.look(in_door(space, gallery.site), gallery.view())
    expect numbers(sight).sorted() == [0, 1] and is_seen_once(sight)
    sight.rooms().map(room => (room, sight.openings_into(room).size))
  })

  expect counts[0] == counts[1]
}

test "a look from a rounded wall, or its doorway, passes each window once" {
  site = site_at(each(1..=89))
  gallery = Gallery { site, rounding: each(:to_f32, :to_millimeters) }
  space = gallery.build(20)
  from_door = space.look(in_door(space, site), gallery.view())
  expect numbers(from_door).sorted() == [0, 1] and is_seen_once(from_door)
  expect is_seen_once(space.look(stopped(space, site, 2.0, 1.6), gallery.view()))
}

test "a look from a floor plan's wall, at map coordinates, doesn't come back by its windows" {
  gallery = Gallery { site: site_at(each(1..=89), on_map), windows: 40, has_pillars: true }
  scene = three_rooms(gallery, x_door(8.0, 3.0, 4.0))
  sight = scene.space.look(stopped(scene.space, gallery.site, 1.0, 1.6), gallery.view())
  expect sight.openings_into(scene.rooms[0]).is_empty() and not sight.reaches(scene.rooms[2])
}

test "a line that grazes its way into a room still leaves by a wall that's barely bent from that one" {
  // Each window is within the tolerance of the other's wall.
  var space = Space(0.05)
  rooms = [
    flat([(0.0, -4.0), (4.0, -4.0), (4.0, 0.0), (0.0, 0.0)]),
    flat([(0.0, 0.0), (4.0, 0.0), (8.0, 0.08), (8.0, 4.0), (0.0, 4.0)]),
    flat([(4.0, -4.0), (8.0, -4.0), (8.0, 0.08), (4.0, 0.0)]),
  ].map(floor => space.add_prism(floor, point(0.0, 0.0, 3.0)))

  _ = space.add_portal(rooms[0], rooms[1], y_door(0.0, 2.5, 3.5))
  _ = space.add_portal(rooms[1], rooms[2], y_door(0.01, 4.5, 4.5) + y_door(0.04, 6.0, 6.0))
  viewer = space.viewer_in(rooms[0], point(0.0, -0.03, 1.0)) else panic("it's in the room")
  expect space.look(viewer, facing(1.0, 0.0)).rooms() == rooms
}

test "a line may graze a wall, and then the floor" {
  var space = Space()
  rooms = [(0.0, 0.0), (4.0, 0.0), (4.0, -3.0)].map(((x, z)) => {
    space.add_box(point(x, 0.0, z), point(x + 4.0, 20.0, z + 3.0))
  })

  _ = space.add_portal(rooms[0], rooms[1], x_door(4.0, 4.0, 6.0))
  _ = space.add_portal(rooms[1], rooms[2], rectangle(4.0, 9.0, 5.0, 11.0))
  viewer = space.viewer_in(rooms[0], point(3.99995, 0.0, 5e-5)) else panic("it's in the room")
  expect space.look(viewer, facing(0.0, 1.0)).rooms() == rooms
}
