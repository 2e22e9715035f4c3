// Looks from a long wall that has many windows. They're edge-on, so rounding decides which way each
// one faces.

import doorways { Point, Sight, Space, View, Viewer, point }
import math { tau }
import ./scenes { Scene, numbers, rectangle, x_door }

// A building is leaned, turned about the z axis, and then moved.
data Site { degrees: Int, lean: F64 = 0.0, origin: Point = point(0.0, 0.0, 0.0) }

const on_map = point(500000.0, 5000000.0, 0.0)

// The last digits matter, and so does the order of these sums.
fn Site.place(self, at: Point) -> Point {
  (x, turn) = (at.x + at.z * @lean, F64(@degrees).to_radians())
  point(
    @origin.x + x * turn.cos() - at.y * turn.sin(),
    @origin.y + x * turn.sin() + at.y * turn.cos(),
    at.z,
  )
}

fn Site.turn(self, direction: Point) -> Point {
  Site { ..self, origin: Point.zero() }.place(direction)
}

fn Site.look(self, scene: Scene, viewer: Viewer) -> Sight {
  scene.space.look(viewer, View(@turn(point(1.0, 1.0, 0.0)), point(0.0, 0.0, 1.0), 1.2, 1.5))
}

// A viewer who has walked across the first room, and been stopped by the wall that has the windows.
fn Site.stopped(self, scene: Scene, y: F64, z: F64) -> Viewer {
  var viewer = scene.viewer(@place(point(1.0, y, z)))
  expect scene.space.move(edit viewer, @place(point(6.0, y, z))) == :stopped_by_wall
  viewer
}

fn round_window(number: Int) -> List<Point> {
  List.filled_by(12, k => {
    angle = F64(k) * tau / 12.0
    point(4.0, 3.0 + 2.0 * F64(number) + 0.7 * angle.sin(), 1.5 + 0.7 * angle.cos())
  })
}

// Three floor plans in a row. Windows join the first two, and a door joins the last two.
fn mapped_gallery(site: Site, windows: Size, door: [Point]) -> Scene {
  var space = Space()
  end = 4.0 + 2.0 * F64(windows)
  rooms = [0.0, 4.0, 8.0].map(x => {
    outline = rectangle(x, 0.0, x + 4.0, end).map(corner => site.place(corner))
    pillar = rectangle(x + 1.0, end - 2.0, x + 2.0, end - 1.0).map(corner => site.place(corner))
    space.add_floor_plan(outline, [pillar], site.turn(point(0.0, 0.0, 3.0)))
  })

  var doors = List.filled_by(windows, i => {
    space.add_portal(rooms[0], rooms[1], round_window(i).map(corner => site.place(corner)))
  })

  doors.push(space.add_portal(rooms[1], rooms[2], door.map(corner => site.place(corner))))
  Scene { space, rooms, doors }
}

test "a viewer who's stopped between two windows sees no room through the wall" {
  site = Site { degrees: each(1..=89), lean: 0.25, origin: on_map }
  scene = mapped_gallery(site, 4, x_door(8.0, 2.0, 12.0, high: 3.0))
  for y in [2.0, 4.0, 6.0, 8.0] {
    for z in [1.0, 1.6, 2.0] {
      expect not site.look(scene, site.stopped(scene, y, z)).reaches(scene.rooms[2])
    }
  }
}
