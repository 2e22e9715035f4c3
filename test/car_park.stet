// The car park has to be added in under a second, and looked across in under 10 ms, at any angle.

import doorways { Point, Space, View, point }

fn turned(x: F64, y: F64, z: F64, angle: F64) -> Point {
  point(x * angle.cos() - y * angle.sin(), x * angle.sin() + y * angle.cos(), z)
}

fn square(x: F64, y: F64, side: F64, angle: F64) -> List<Point> {
  corners = [(x, y), (x + side, y), (x + side, y + side), (x, y + side)]
  corners.map(((u, v)) => turned(u, v, 0.0, angle))
}

// Each time is the best of several, since the machine may be busy.
fn is_quick(angle: F64) -> Bool {
  rise = point(0.0, 0.0, 3.0)
  pillars = List.filled_by(400, i => {
    square(7.4 + 8.0 * F64(i % 20), 7.4 + 8.0 * F64(i / 20), 0.6, angle)
  })

  view = View(turned(1.0, 0.9, 0.0, angle), rise, 1.2, 1.5)
  var adding = 1h, looking = 1h
  for _ in 0..10 {
    var space = Space()
    started = Clock.monotonic()
    park = space.add_floor_plan(square(0.0, 0.0, 167.4, angle), pillars, rise)
    adding = min(adding, Clock.monotonic() - started)

    viewer = space.viewer_in(park, turned(2.3, 1.1, 1.6, angle)) else panic("it's in the car park")
    placed = Clock.monotonic()
    sight = space.look(viewer, view)
    looking = min(looking, Clock.monotonic() - placed)
    if sight.rooms() != [park] { return false }
  }

  Console.print("turned by {angle}: added in {adding}, and looked across in {looking}")
  adding < 1s and looking < 10ms
}

fn main() -> u8 {
  if [0.0, 0.5, 0.7853981633974483].all(is_quick) { 0 } else { 1 }
}
