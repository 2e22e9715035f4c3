// A visitor walks through a small gallery, and we print what a renderer would have to draw.
//
//        y
//        8 +-------+
//          | vault |
//        4 +--   --+-------+-------+
//          | lobby    hall   studio|      The statue is in the studio.
//        0 +-------+-------+-------+
//          0       6       12      18  x

import doorways { Point, Space, View, Viewer, point }

// In the order that the rooms are added.
const names = ["lobby", "hall", "studio", "vault"]

// A door 2 m high, whose sill runs between two points on the floor.
fn door(x1: F64, y1: F64, x2: F64, y2: F64) -> List<Point> {
  [point(x1, y1, 0.0), point(x2, y2, 0.0), point(x2, y2, 2.0), point(x1, y1, 2.0)]
}

fn report(space: Space, viewer: Viewer, forward: Point, caption: Str) {
  view = View(forward, up: point(0.0, 0.0, 1.0), angle: F64(70).to_radians(), aspect: 16.0 / 9.0)
  sight = space.look(viewer, view)

  Console.print("{caption}, in the {names[Int(viewer.room)]}")
  for room in sight.rooms() {
    Console.print("  draw the {names[Int(room)]}")
    for opening in sight.openings_into(room) {
      Console.print(match opening.outline {
        :clipped(corners) => "    through {corners.map(corner_text).join(" ")}"
        :around_eye => "    through the doorway that we're standing in"
      })
    }
  }

  if sight.might_show(point(16.0, 3.2, 0.0), point(16.6, 3.8, 1.8)) {
    Console.print("  draw the statue")
  }
}

fn corner_text(corner: Point) -> Text {
  "({corner.x.round_to(2)}, {corner.y.round_to(2)}, {corner.z.round_to(2)})"
}

fn main() {
  var space = Space()
  lobby = space.add_box(point(0.0, 0.0, 0.0), point(6.0, 4.0, 3.0))
  hall = space.add_box(point(6.0, 0.0, 0.0), point(12.0, 4.0, 3.0))
  studio = space.add_box(point(12.0, 0.0, 0.0), point(18.0, 4.0, 3.0))
  vault = space.add_box(point(0.0, 4.0, 0.0), point(6.0, 8.0, 3.0))
  _ = space.add_portal(lobby, hall, door(6.0, 1.5, 6.0, 2.5))
  _ = space.add_portal(lobby, vault, door(2.0, 4.0, 4.0, 4.0))
  studio_door = space.add_portal(hall, studio, door(12.0, 2.0, 12.0, 3.5))

  east = point(1.0, 0.0, 0.0)
  var viewer = space.viewer_at(point(3.0, 2.6, 1.6)) else panic("that's in the lobby")
  report(space, viewer, east, "Looking east")

  _ = space.move(edit viewer, point(6.0, 2.0, 1.6))
  report(space, viewer, point(0.0, 1.0, 0.0), "Looking north from the doorway")

  _ = space.move(edit viewer, point(9.0, 2.5, 1.6))
  report(space, viewer, east, "Looking east")

  space.set_open(studio_door, false)
  report(space, viewer, east, "With the studio shut")

  if space.move(edit viewer, point(15.0, 2.5, 1.6)) is :stopped_by_portal(_) {
    Console.print("The shut door stops us at {corner_text(viewer.position)}")
  }
}
