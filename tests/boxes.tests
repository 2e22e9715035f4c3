import doorways { Sight, Space, point }
import ./scenes { corridor, facing }

const eye = point(0.0, 2.0, 1.0)

// Whether a small cube around a point might show.
fn shows_crate(sight: Sight, x: F64, y: F64) -> Bool {
  center = point(x, y, 1.0)
  sight.might_show(center - 0.1, center + 0.1)
}

test "a box shows only where the view reaches" {
  // At x = 8, the first door leaves y from 1 to 3 in view.
  sight = corridor([(1.5, 2.5), (3.5, 4.0)]).look(eye, facing(1.0, 0.0))
  expect shows_crate(sight, 3.0, 3.8)
    and shows_crate(sight, 7.5, 2.0)
    and shows_crate(sight, 7.5, 3.0)
  expect not shows_crate(sight, 0.5, 3.8)  // It's out of view.
  expect not shows_crate(sight, 7.5, 3.2)  // It's behind the first wall.
  expect not shows_crate(sight, 9.0, 2.0)  // It's in a hidden room.
  expect not shows_crate(sight, 3.0, 4.2)  // It's outside the building.
}

test "a box shows if the view passes through it, though it misses every corner" {
  sight = corridor([(1.9, 2.1)]).look(eye, facing(1.0, 0.0))
  expect sight.might_show(point(6.0, 0.0, -9.0), point(6.0, 4.0, 9.0))
  expect sight.might_show(point(6.0, 4.0, -9.0), point(7.0, 0.0, 9.0))
}

test "a box that's in two rooms is tested in each" {
  var scene = corridor([(1.5, 2.5)])
  (corner, opposite) = (point(3.8, 3.5, 0.0), point(5.0, 4.0, 1.0))
  sight = scene.look(eye, facing(1.0, 0.0))
  expect sight.might_show(corner, opposite)
    and sight.might_show_in(scene.rooms[0], corner, opposite)
  expect not sight.might_show_in(scene.rooms[1], corner, opposite)

  scene.space.set_open(scene.doors[0], false)
  expect not scene.look(eye, facing(1.0, 0.0)).might_show_in(scene.rooms[1], eye, opposite)
}

test "a slanted wall hides a box" {
  var space = Space()
  floor = [point(0.0, 0.0, 0.0), point(4.0, 0.0, 0.0), point(0.0, 4.0, 0.0)]
  _ = space.add_prism(floor, point(0.0, 0.0, 3.0))
  viewer = space.viewer_at(point(0.5, 0.5, 1.0)) else panic("it's in the room")
  sight = space.look(viewer, facing(1.0, 1.0))
  expect shows_crate(sight, 2.0, 2.0) and not shows_crate(sight, 2.2, 2.2)
}

test "a box around the eye, or with no bounds, might show" {
  sight = corridor([]).look(eye, facing(each(1.0, -1.0), 0.0))
  far = point(1.0, 1.0, 1.0) * each(1.0, F64.max_value(), F64.infinity(), F64.nan())
  expect sight.might_show(eye - far, eye + far) and sight.might_show(eye, far + eye)
}

test "a NaN takes away a box's bounds along its own axis, and no other" {
  // Only the x of this corner keeps it out of view.
  var space = Space()
  middle = each(50.0, -50.0)
  _ = space.add_box(point(middle - 9.0, 0.0, 0.0), point(middle + 9.0, 4.0, 3.0))
  viewer = space.viewer_at(point(middle, 0.0, 1.0)) else panic("it's in the room")
  sight = space.look(viewer, facing(0.0, 1.0, 10.0))
  corner = point(middle + each(8.0, -8.0), 3.0, 1.0)
  expect not sight.might_show(corner, corner)

  (open_x, open_y) = (point(F64.nan(), 3.0, 1.0), point(corner.x, F64.nan(), 1.0))
  expect sight.might_show(corner, open_x) and sight.might_show(open_x, corner)
  expect not sight.might_show(corner, open_y)
}
