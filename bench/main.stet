// Times large spaces. Most are grids of cubes, with a portal between every two that touch.

import doorways { Point, RoomId, Space, View, point }
import random
import /samples/car_park { car_park, car_park_width }
import /samples/shapes { rectangle, x_door }
import /samples/site { Site }

// `door` is the part of a wall's width and height that its portal takes up, at a random place.
fn grid(size: Int, floors: Int, door: F64) -> Space {
  var space = Space(), rng = random.new(1)
  axes = [point(4.0, 0.0, 0.0), point(0.0, 4.0, 0.0), point(0.0, 0.0, 4.0)]
  strides = [1, size, size * size]
  for number in 0..size * size * floors {
    cell = [number % size, number / size % size, number / size / size]
    corner = point(F64(cell[0]), F64(cell[1]), F64(cell[2])) * 4.0
    room = space.add_box(corner, corner + 4.0)
    for axis in 0..3 {
      if cell[axis] == 0 { continue }

      (u, v) = (axes[(axis + 1) % 3], axes[(axis + 2) % 3])
      start = corner + (u * rng.float() + v * rng.float()) * (1.0 - door)
      corners = [start, start + u * door, start + (u + v) * door, start + v * door]
      _ = space.add_portal(RoomId(number - strides[axis]), room, corners)
    }
  }

  space
}

fn measure(name: Str, size: Int, floors: Int, door: F64, eye: Point, repeats: Int) {
  started = Clock.monotonic()
  space = grid(size, floors, door)
  built = Clock.monotonic()
  Console.print("{name}: built in {built - started}")

  var viewer = space.viewer_at(eye) else panic("the eye is in the grid")
  view = View(point(1.0, 1.0, 0.2), point(0.0, 0.0, 1.0), 1.2, 16.0 / 9.0)
  var sight = space.look(viewer, view)
  looking = Clock.monotonic()
  for _ in 0..repeats { sight = space.look(viewer, view) }
  look_time = (Clock.monotonic() - looking) / repeats
  openings = sight.rooms().sum(room => sight.openings_into(room).size)
  Console.print("  look: {sight.rooms().size} rooms and {openings} openings in {look_time}")

  testing = Clock.monotonic()
  var rng = random.new(2), shown = 0
  for _ in 0..1000 {
    center = point(rng.float(), rng.float(), 0.1) * 30.0
    if sight.might_show(center - 0.3, center + 0.3) { shown += 1 }
  }

  Console.print("  might_show: {shown} of 1000 boxes in {Clock.monotonic() - testing}")

  moving = Clock.monotonic()
  _ = space.move(edit viewer, eye + point(1.0, 1.0, 0.0) * (4.0 * F64(size - 1)))
  Console.print("  move: to room {Int(viewer.room)} in {Clock.monotonic() - moving}")

  finding = Clock.monotonic()
  room = space.room_at(viewer.position) else panic("a viewer is in a room")
  Console.print(
    "  room_at: room {Int(room)}, and freeing the space, in {Clock.monotonic() - finding}"
  )
}

// One room, with `size` by `size` pillars. Each store is behind a thick wall at its far end.
fn measure_car_park(name: Str, size: Int, angle: F64, stores: Int) {
  started = Clock.monotonic()
  (site, width, rise) = (Site.turned(angle), car_park_width(size), point(0.0, 0.0, 3.0))
  rings = car_park(site, size)
  var space = Space()
  park = space.add_floor_plan(rings[0], rings[1..], rise)
  for i in 0..stores {
    (x, y) = (width + 0.3, 2.0 * F64(i))
    store = space.add_prism(site.place_all(rectangle(x, y, x + 2.0, y + 2.0)), rise)
    _ = space.add_doorway(store, park, site.place_all(x_door(x, y + 0.5, y + 1.5)), 0.5)
  }

  Console.print("{name}: built in {Clock.monotonic() - started}")

  var viewer =
    space.viewer_at(site.place(point(2.3, 1.1, 1.6))) else panic("the eye is in the car park")
  view = View(site.turn(point(1.0, 0.9, 0.0)), rise, 1.2, 1.5)
  var sight = space.look(viewer, view)
  looking = Clock.monotonic()
  for _ in 0..20 { sight = space.look(viewer, view) }
  Console.print("  look: {sight.rooms().size} rooms in {(Clock.monotonic() - looking) / 20}")

  testing = Clock.monotonic()
  var rng = random.new(2), shown = 0
  for _ in 0..1000 {
    center = site.place(point(width * rng.float(), width * rng.float(), 1.0))
    if sight.might_show(center - 0.3, center + 0.3) { shown += 1 }
  }

  Console.print("  might_show: {shown} of 1000 boxes in {Clock.monotonic() - testing}")

  moving = Clock.monotonic()
  _ = space.move(edit viewer, site.place(point(2.0 * width, 1.1, 1.6)))
  Console.print("  move: to room {Int(viewer.room)} in {Clock.monotonic() - moving}")
}

fn main() {
  measure_car_park("a car park with 20 by 20 pillars", 20, 0.0, 0)
  measure_car_park("the same, turned", 20, 0.5, 0)
  measure_car_park("the same, with 80 doorways", 20, 0.5, 80)
  measure_car_park("a turned car park with 100 by 100 pillars", 100, 0.5, 0)

  (anywhere, middle) = (point(1.3, 2.2, 1.7), point(2.0, 2.0, 2.0))
  measure("100,000 rooms with doors", 100, 10, 0.5, anywhere, 1000)
  measure("100,000 rooms with wide arches", 100, 10, 0.8, anywhere, 100)
  measure("100 by 100 rooms with no walls", 100, 1, 1.0, anywhere, 1)
  measure("the same, from the middle of a room", 100, 1, 1.0, middle, 1)
  measure("15 by 15 by 15 rooms with no walls", 15, 15, 1.0, anywhere, 1)
  measure("the same, from the middle of a room", 15, 15, 1.0, middle, 1)
}
