// Looks from a long wall that has many windows. They're edge-on, so rounding decides which way each
// one faces.

import doorways { Point, RoomId, Sight, Space, Tolerance, View, Viewer, point }
import math { pi }
import random { Rng }
import /samples/gallery { Gallery, on_map }
import /samples/shapes { flat, rectangle, x_door, y_door }
import /samples/site { Site }
import ./houses { circle, prism }
import ./model { any_direction }
import ./scenes { Scene, facing, numbers }

fn site_at(degrees: Int, origin: Point = Point.zero(), lean: F64 = 0.0) -> Site {
  Site.turned(F64(degrees).to_radians(), origin, lean)
}

// A viewer who has walked across the first room, and been stopped by the wall that has the windows.
fn stopped(space: Space, site: Site, y: F64, z: F64) -> Viewer {
  var viewer = space.viewer_at(site.place(point(1.0, y, z))) else panic("it's in the room")
  expect space.move(edit viewer, site.place(point(6.0, y, z))) == :stopped_by_wall
  viewer
}

fn in_door(space: Space, site: Site) -> Viewer {
  space.viewer_at(site.place(point(4.0, 1.0, 1.6))) else panic("it's in the door")
}

// Three rooms in a row. Windows join the first two, and a door joins the last two.
fn three_rooms(gallery: Gallery, door: [Point]) -> Scene {
  var space = Space()
  rooms = [0.0, 4.0, 8.0].map(x => gallery.add_room(edit space, x))
  var doors = gallery.add_windows(edit space, rooms[0], rooms[1])
  doors.push(space.add_portal(rooms[1], rooms[2], gallery.drawn(door)))
  Scene { space, rooms, doors }
}

test "a viewer who's stopped between two windows sees no room through the wall" {
  site = site_at(each(1..=89), on_map, lean: 0.25)
  gallery = Gallery { site, windows: 4, has_pillars: true }
  scene = three_rooms(gallery, x_door(8.0, 2.0, 12.0, high: 3.0))
  for y in [2.0, 4.0, 6.0, 8.0] {
    for z in [1.0, 1.6, 2.0] {
      sight = scene.space.look(stopped(scene.space, site, y, z), gallery.view())
      expect not sight.reaches(scene.rooms[2])
    }
  }
}

// Whether no room but the first two is listed, and no portal is seen twice over.
fn is_seen_once(sight: Sight) -> Bool {
  sight.rooms().all(room => {
    portals = sight.openings_into(room).map(opening => opening.portal)
    Int(room) < 2 and Set.of(portals).size == portals.size
  })
}

test "a look from a doorway is the same, however many rooms it can't reach" {
  gallery = Gallery { site: site_at(30), rounding: :to_f32 }
  counts = [0, each(3, 20, 1000)].map(boxes => {
    space = gallery.build(boxes)
    sight = space.look(in_door(space, gallery.site), gallery.view())
    expect numbers(sight).sorted() == [0, 1] and is_seen_once(sight)
    sight.rooms().map(room => (room, sight.openings_into(room).size))
  })

  expect counts[0] == counts[1]
}

test "a look from a rounded wall, or its doorway, passes each window once" {
  site = site_at(each(1..=89))
  gallery = Gallery { site, rounding: each(:to_f32, :to_millimeters) }
  space = gallery.build(20)
  from_door = space.look(in_door(space, site), gallery.view())
  expect numbers(from_door).sorted() == [0, 1] and is_seen_once(from_door)
  expect is_seen_once(space.look(stopped(space, site, 2.0, 1.6), gallery.view()))
}

test "a look from a floor plan's wall, at map coordinates, doesn't come back by its windows" {
  gallery = Gallery { site: site_at(each(1..=89), on_map), windows: 40, has_pillars: true }
  scene = three_rooms(gallery, x_door(8.0, 3.0, 4.0))
  sight = scene.space.look(stopped(scene.space, gallery.site, 1.0, 1.6), gallery.view())
  expect sight.openings_into(scene.rooms[0]).is_empty() and not sight.reaches(scene.rooms[2])
}

test "a line that grazes its way into a room still leaves by a wall that's barely bent from that one" {
  // Each window is within the tolerance of the other's wall.
  var space = Space(0.05)
  rooms = [
    flat([(0.0, -4.0), (4.0, -4.0), (4.0, 0.0), (0.0, 0.0)]),
    flat([(0.0, 0.0), (4.0, 0.0), (8.0, 0.08), (8.0, 4.0), (0.0, 4.0)]),
    flat([(4.0, -4.0), (8.0, -4.0), (8.0, 0.08), (4.0, 0.0)]),
  ].map(floor => space.add_prism(floor, point(0.0, 0.0, 3.0)))

  _ = space.add_portal(rooms[0], rooms[1], y_door(0.0, 2.5, 3.5))
  _ = space.add_portal(rooms[1], rooms[2], y_door(0.01, 4.5, 4.5) + y_door(0.04, 6.0, 6.0))
  viewer = space.viewer_in(rooms[0], point(0.0, -0.03, 1.0)) else panic("it's in the room")
  expect space.look(viewer, facing(1.0, 0.0)).rooms() == rooms
}

test "a line may graze a wall, and then the floor" {
  var space = Space()
  rooms = [(0.0, 0.0), (4.0, 0.0), (4.0, -3.0)].map(((x, z)) => {
    space.add_box(point(x, 0.0, z), point(x + 4.0, 20.0, z + 3.0))
  })

  _ = space.add_portal(rooms[0], rooms[1], x_door(4.0, 4.0, 6.0))
  _ = space.add_portal(rooms[1], rooms[2], rectangle(4.0, 9.0, 5.0, 11.0))
  viewer = space.viewer_in(rooms[0], point(3.99995, 0.0, 5e-5)) else panic("it's in the room")
  expect space.look(viewer, facing(0.0, 1.0)).rooms() == rooms
}

// Where a random building stands, and how far each corner may slip from where that puts it.
data Builder { site: Site, slack: F64 }

// It may be turned any way, lean, and be at map coordinates.
fn any_site(edit rng: Rng) -> Site {
  up = if rng.chance(0.5) { point(0.0, 0.0, 1.0) } else { any_direction(edit rng) }
  x = up.cross(any_direction(edit rng)).normalize() else panic("they're almost never parallel")
  Site {
    origin: any_direction(edit rng) * if rng.chance(0.6) { 5e6 } else { 0.0 },
    x,
    y: up.cross(x),
    z: up + x * if rng.chance(0.5) { 0.25 } else { 0.0 },
  }
}

fn Builder.slipped(self, edit rng: Rng, corners: [Point]) -> List<Point> {
  corners.map(corner => @site.place(corner) + @site.x * (@slack * (2.0 * rng.float() - 1.0)))
}

// A convex room may be given by faces, with each long wall cut into strips. A floor plan has a
// pillar, or else an alcove between every two windows.
type Kind = prism | strips | floor_plan | alcoves

// Adds a room that's 4 wide and 3 high.
fn Builder.add_room(
  self,
  edit rng: Rng,
  edit space: Space,
  kind: Kind,
  x: F64,
  from_y: F64,
  to_y: F64,
) -> RoomId {
  (floor, rise) = (rectangle(x, from_y, x + 4.0, to_y), @site.z * 3.0)
  match kind {
    :prism => space.add_prism(@slipped(edit rng, floor), rise)
    :floor_plan => {
      pillar = @site.place_all(rectangle(x + 1.0, to_y - 1.5, x + 2.0, to_y - 1.0))
      space.add_floor_plan(@slipped(edit rng, floor), [pillar], rise)
    }
    :alcoves => {
      var outline = copy floor[..2], y = from_y + 2.0
      while y < to_y {
        outline += rectangle(x + 4.0, y + 0.15, x + 4.1, y + 0.25)
        y += 2.0
      }

      space.add_floor_plan(@slipped(edit rng, outline + floor[2..]), [], rise)
    }
    :strips => {
      cuts = List.filled_by(5, i => from_y + (to_y - from_y) * F64(i) / 4.0)
      outline = cuts.map(y => point(x + 4.0, y, 0.0)) + cuts.reversed().map(y => point(x, y, 0.0))
      space.add_room(prism(@slipped(edit rng, outline), rise).faces)
    }
  }
}

// The wall is where x is 4. The hall is before it, and one or more offices are behind it, with an
// arch from each to the next. The store is behind the first office, and well away from the wall.
data WindowWall { space: Space, site: Site, hall: RoomId, kind: Kind, store: RoomId, windows: Size }

// Window i is around y = 1 + 2i, and the first is a door.
fn any_window_wall(edit rng: Rng, tolerance: Tolerance) -> WindowWall {
  var space = Space(tolerance)
  slack = if rng.chance(0.5) { 0.0 } else { 0.2 * tolerance * 1e-4.pow(rng.float().powi(2)) }
  builder = Builder { site: any_site(edit rng), slack }
  (count, windows_each) = if rng.chance(0.5) { (1, rng.between(4, 30)) } else { (8, 3) }
  length = 2.0 * F64(windows_each)
  kind = Kind.all[rng.below(4)]
  hall = builder.add_room(edit rng, edit space, kind, 0.0, 0.0, length * F64(count))
  offices = List.filled_by(count, i => {
    start = length * F64(i)
    builder.add_room(edit rng, edit space, Kind.all[rng.below(3)], 4.0, start, start + length)
  })

  for i in 1..count {
    arch = y_door(length * F64(i), 4.0, 8.0, high: 3.0)
    _ = space.add_portal(offices[i - 1], offices[i], builder.slipped(edit rng, arch))
  }

  (windows, sides) = (count * windows_each, rng.between(3, 12))
  for i in 0..windows {
    center = point(4.0, 1.0 + 2.0 * F64(i), 1.5)
    corners = if i == 0 {
      x_door(4.0, 0.5, 1.5)
    } else {
      circle(center, point(1.0, 0.0, 0.0), 0.7, sides, 0.0)
    }

    _ = space.add_portal(hall, offices[i / windows_each], builder.slipped(edit rng, corners))
  }

  store = builder.add_room(edit rng, edit space, :prism, 8.0, 0.0, length)
  arch = x_door(8.0, 0.0, length, high: 3.0)
  _ = space.add_portal(offices[0], store, builder.slipped(edit rng, arch))
  WindowWall { space, site: builder.site, hall, kind, store, windows }
}

// A viewer who has walked across the hall, and been stopped by the wall between two windows.
fn WindowWall.stopped(self, edit rng: Rng) -> Viewer {
  (y, z) = (2.0 * F64(rng.between(1, @windows - 2)), 0.5 + 2.0 * rng.float())
  var viewer = @space.viewer_in(@hall, @site.place(point(3.0, y, z))) else panic("it's in the hall")
  expect @space.move(edit viewer, @site.place(point(6.0, y, z))) == :stopped_by_wall
  viewer
}

// It takes in the wall's windows on one side, or has its very edge along them.
fn WindowWall.any_view(self, edit rng: Rng) -> View {
  along = @site.y * if rng.chance(0.7) { 1.0 } else { -1.0 }
  outward = @site.y.cross(@site.z).normalize() else panic("the axes are apart")
  View(along + outward, @site.z, pi / 2.0, if rng.chance(0.5) { 1.0 } else { 1.0 + rng.float() })
}

test "a wall hides what's behind it from a viewer who's up against it, between windows" (
  seed: u64,
) {
  var rng = random.new(seed)
  wall = any_window_wall(edit rng, 1e-4)
  for _ in 0..20 {
    viewer = wall.stopped(edit rng)
    sight = wall.space.look(viewer, wall.any_view(edit rng))
    expect not sight.reaches(wall.store)
    for _ in 0..10 {
      way = point(0.2 + 3.0 * rng.float(), 8.0 * rng.float() - 4.0, rng.float() - 0.5)
      speck = viewer.position + wall.site.turn(way)
      expect not sight.might_show(speck, speck)
    }
  }
}

// A viewer who's in the door, or on the wall, or some tolerances from there.
fn WindowWall.any_viewer(self, edit rng: Rng, tolerance: Tolerance) -> Viewer {
  var viewer = @stopped(edit rng)
  start = if rng.chance(0.5) { @site.place(point(4.0, 1.0, 1.6)) } else { viewer.position }
  away = if rng.chance(0.5) { 0.0 } else { 30.0 * rng.float().powi(4) - 0.5 }
  expect @space.move(edit viewer, start - @site.x * (away * tolerance)) == :arrived
  viewer
}

fn opening_counts(sight: Sight) -> List<(RoomId, Int)> {
  sight.rooms().map(room => (room, sight.openings_into(room).size))
}

test "a look along a wall doesn't go round among its windows, whatever other rooms there are" (
  seed: u64,
) {
  var rng = random.new(seed)
  tolerance: Tolerance = each(1e-4, 0.005)
  wall = any_window_wall(edit rng, tolerance)
  var larger = copy wall.space
  for i in 0..100 {
    _ = larger.add_box(point(F64(i), 0.0, 900.0), point(F64(i + 1), 1.0, 901.0))
  }

  for _ in 0..10 {
    (viewer, view) = (wall.any_viewer(edit rng, tolerance), wall.any_view(edit rng))
    sight = larger.look(viewer, view)

    // A room may be seen by each window, and inner corners may split that in a few.
    expect opening_counts(sight).all(((_, count)) => count <= 4 * wall.windows)

    // Strips, and the lengths between alcoves, needn't be in one plane, so a line may cross
    // several.
    if wall.kind is :strips | :alcoves { continue }

    // Lines from the door start on both sides of the wall, and the others start in the hall.
    is_in_door = (viewer.position - wall.site.place(point(4.0, 1.0, 1.6))).length() < 0.2
    expect is_in_door or sight.openings_into(wall.hall).is_empty()
    expect opening_counts(wall.space.look(viewer, view)) == opening_counts(sight)
  }
}
