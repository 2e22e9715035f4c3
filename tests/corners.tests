// Looks from an eye that's just behind a floor plan's wall, where the room still holds it.

import doorways { Space, point }
import math { tau }
import ./scenes { Scene, flat, numbers, rectangle, toward, x_door }

const rise = point(0.0, 0.0, 3.0)

test "an eye that's behind a wall, before a slight bend, sees what's past the bend" {
  var space = Space()
  outline = flat([(0.0, 0.0), (4.0, 0.0), (8.0, 1.0), (8.0, 8.0), (0.0, 8.0)])
  hall = space.add_floor_plan(outline, [rectangle(1.0, 6.0, 2.0, 7.0)], rise)
  study = space.add_box(point(8.0, 1.0, 0.0), point(12.0, 8.0, 3.0))
  door = space.add_portal(hall, study, x_door(8.0, 1.3, 2.2))
  scene = Scene { space, rooms: [hall, study], doors: [door] }

  var viewer = scene.viewer(point(2.0, 2.0, 1.6))
  expect scene.space.move(edit viewer, point(3.99985, -0.00009, 1.6)) == :arrived
  sight = scene.space.look(viewer, toward(1.0, 0.0))
  expect numbers(sight) == [0, 1] and sight.might_show(point(6.9, 1.2, 1.0), point(7.1, 1.4, 1.2))
}

test "an eye that's just inside a round pillar sees past it, but not through it" {
  var space = Space(0.01)
  pillar = List.filled_by(16, k => {
    angle = F64(k) * tau / 16.0
    point(10.0 + 0.5 * angle.cos(), 10.0 + 0.5 * angle.sin(), 0.0)
  })

  _ = space.add_floor_plan(rectangle(0.0, 0.0, 20.0, 20.0), [pillar], rise)
  viewer = space.viewer_at(point(10.49, 10.005, 1.6)) else panic("it touches the pillar")
  (past, through) = (space.look(viewer, toward(1.0, -1.0)), space.look(viewer, toward(-1.0, 0.0)))
  expect past.might_show(point(13.9, 7.4, 1.5), point(14.1, 7.6, 1.7))
  expect not through.might_show(point(5.9, 9.9, 1.5), point(6.1, 10.1, 1.7))
}
