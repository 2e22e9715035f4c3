// Random long walls that have many windows, and eyes that are up against them.

import doorways { Point, RoomId, Sight, Space, Tolerance, View, Viewer, point }
import math { pi }
import random { Rng }
import /samples/shapes { rectangle, x_door, y_door }
import /samples/site { Site }
import ./houses { circle, prism }
import ./model { any_direction }

// Where a building stands, and how far each corner may slip from where that puts it.
data Builder { site: Site, slack: F64 }

// It may be turned any way, lean, and be at map coordinates.
fn any_site(edit rng: Rng) -> Site {
  up = if rng.chance(0.5) { point(0.0, 0.0, 1.0) } else { any_direction(edit rng) }
  x = up.cross(any_direction(edit rng)).normalize() else panic("they're almost never parallel")
  Site {
    origin: any_direction(edit rng) * if rng.chance(0.6) { 5e6 } else { 0.0 },
    x,
    y: up.cross(x),
    z: up + x * if rng.chance(0.5) { 0.25 } else { 0.0 },
  }
}

fn Builder.slipped(self, edit rng: Rng, corners: [Point]) -> List<Point> {
  corners.map(corner => @site.place(corner) + @site.x * (@slack * (2.0 * rng.float() - 1.0)))
}

// A convex room may be given by faces, with each long wall cut into strips. A floor plan has a
// pillar, or else an alcove between every two windows.
type Kind = prism | strips | floor_plan | alcoves

// Adds a room that's 4 wide and 3 high.
fn Builder.add_room(
  self,
  edit rng: Rng,
  edit space: Space,
  kind: Kind,
  x: F64,
  from_y: F64,
  to_y: F64,
) -> RoomId {
  (floor, rise) = (rectangle(x, from_y, x + 4.0, to_y), @site.z * 3.0)
  match kind {
    :prism => space.add_prism(@slipped(edit rng, floor), rise)
    :floor_plan => {
      pillar = @site.place_all(rectangle(x + 1.0, to_y - 1.5, x + 2.0, to_y - 1.0))
      space.add_floor_plan(@slipped(edit rng, floor), [pillar], rise)
    }
    :alcoves => {
      var outline = copy floor[..2], y = from_y + 2.0
      while y < to_y {
        outline += rectangle(x + 4.0, y + 0.15, x + 4.1, y + 0.25)
        y += 2.0
      }

      space.add_floor_plan(@slipped(edit rng, outline + floor[2..]), [], rise)
    }
    :strips => {
      cuts = List.filled_by(5, i => from_y + (to_y - from_y) * F64(i) / 4.0)
      outline = cuts.map(y => point(x + 4.0, y, 0.0)) + cuts.reversed().map(y => point(x, y, 0.0))
      space.add_room(prism(@slipped(edit rng, outline), rise).faces)
    }
  }
}

// The wall is where x is 4. The hall is before it, and one or more offices are behind it, with an
// arch from each to the next. The store is behind the first office, and well away from the wall.
data Gallery { space: Space, site: Site, hall: RoomId, kind: Kind, store: RoomId, windows: Size }

// Window i is around y = 1 + 2i, and the first is a door.
fn any_gallery(edit rng: Rng, tolerance: Tolerance) -> Gallery {
  var space = Space(tolerance)
  slack = if rng.chance(0.5) { 0.0 } else { 0.2 * tolerance * 1e-4.pow(rng.float().powi(2)) }
  builder = Builder { site: any_site(edit rng), slack }
  (count, windows_each) = if rng.chance(0.5) { (1, rng.between(4, 30)) } else { (8, 3) }
  length = 2.0 * F64(windows_each)
  kind = Kind.all[rng.below(4)]
  hall = builder.add_room(edit rng, edit space, kind, 0.0, 0.0, length * F64(count))
  offices = List.filled_by(count, i => {
    start = length * F64(i)
    builder.add_room(edit rng, edit space, Kind.all[rng.below(3)], 4.0, start, start + length)
  })

  for i in 1..count {
    arch = y_door(length * F64(i), 4.0, 8.0, high: 3.0)
    _ = space.add_portal(offices[i - 1], offices[i], builder.slipped(edit rng, arch))
  }

  (windows, sides) = (count * windows_each, rng.between(3, 12))
  for i in 0..windows {
    center = point(4.0, 1.0 + 2.0 * F64(i), 1.5)
    corners = if i == 0 {
      x_door(4.0, 0.5, 1.5)
    } else {
      circle(center, point(1.0, 0.0, 0.0), 0.7, sides, 0.0)
    }

    _ = space.add_portal(hall, offices[i / windows_each], builder.slipped(edit rng, corners))
  }

  store = builder.add_room(edit rng, edit space, :prism, 8.0, 0.0, length)
  arch = x_door(8.0, 0.0, length, high: 3.0)
  _ = space.add_portal(offices[0], store, builder.slipped(edit rng, arch))
  Gallery { space, site: builder.site, hall, kind, store, windows }
}

// A viewer who has walked across the hall, and been stopped by the wall between two windows.
fn Gallery.stopped(self, edit rng: Rng) -> Viewer {
  (y, z) = (2.0 * F64(rng.between(1, @windows - 2)), 0.5 + 2.0 * rng.float())
  var viewer = @space.viewer_in(@hall, @site.place(point(3.0, y, z))) else panic("it's in the hall")
  expect @space.move(edit viewer, @site.place(point(6.0, y, z))) == :stopped_by_wall
  viewer
}

// It takes in the wall's windows on one side, or has its very edge along them.
fn Gallery.any_view(self, edit rng: Rng) -> View {
  along = @site.y * if rng.chance(0.7) { 1.0 } else { -1.0 }
  outward = @site.y.cross(@site.z).normalize() else panic("the axes are apart")
  View(along + outward, @site.z, pi / 2.0, if rng.chance(0.5) { 1.0 } else { 1.0 + rng.float() })
}

test "a wall hides what's behind it from a viewer who's up against it, between windows" (
  seed: u64,
) {
  var rng = random.new(seed)
  gallery = any_gallery(edit rng, 1e-4)
  for _ in 0..20 {
    viewer = gallery.stopped(edit rng)
    sight = gallery.space.look(viewer, gallery.any_view(edit rng))
    expect not sight.reaches(gallery.store)
    for _ in 0..10 {
      way = point(0.2 + 3.0 * rng.float(), 8.0 * rng.float() - 4.0, rng.float() - 0.5)
      speck = viewer.position + gallery.site.turn(way)
      expect not sight.might_show(speck, speck)
    }
  }
}

// A viewer who's in the door, or on the wall, or some tolerances from there.
fn Gallery.any_viewer(self, edit rng: Rng, tolerance: Tolerance) -> Viewer {
  var viewer = @stopped(edit rng)
  start = if rng.chance(0.5) { @site.place(point(4.0, 1.0, 1.6)) } else { viewer.position }
  away = if rng.chance(0.5) { 0.0 } else { 30.0 * rng.float().powi(4) - 0.5 }
  expect @space.move(edit viewer, start - @site.x * (away * tolerance)) == :arrived
  viewer
}

fn opening_counts(sight: Sight) -> List<(RoomId, Int)> {
  sight.rooms().map(room => (room, sight.openings_into(room).size))
}

test "a look along a wall doesn't go round among its windows, whatever other rooms there are" (
  seed: u64,
) {
  var rng = random.new(seed)
  tolerance: Tolerance = each(1e-4, 0.005)
  gallery = any_gallery(edit rng, tolerance)
  var larger = copy gallery.space
  for i in 0..100 {
    _ = larger.add_box(point(F64(i), 0.0, 900.0), point(F64(i + 1), 1.0, 901.0))
  }

  for _ in 0..10 {
    (viewer, view) = (gallery.any_viewer(edit rng, tolerance), gallery.any_view(edit rng))
    sight = larger.look(viewer, view)

    // A room may be seen by each window, and inner corners may split that in a few.
    expect opening_counts(sight).all(((_, count)) => count <= 4 * gallery.windows)

    // Strips, and the lengths between alcoves, needn't be in one plane, so a line may cross
    // several.
    if gallery.kind is :strips | :alcoves { continue }

    // Lines from the door start on both sides of the wall, and the others start in the hall.
    is_in_door = (viewer.position - gallery.site.place(point(4.0, 1.0, 1.6))).length() < 0.2
    expect is_in_door or sight.openings_into(gallery.hall).is_empty()
    expect opening_counts(gallery.space.look(viewer, view)) == opening_counts(sight)
  }
}
