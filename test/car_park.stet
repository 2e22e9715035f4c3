// The car park has to be added in under a second, and looked across in under 10 ms, at any angle.

import doorways { Space, View, point }
import /samples/car_park { car_park }
import /samples/site { Site }

// Each time is the best of several, since the machine may be busy.
fn is_quick(angle: F64) -> Bool {
  (site, rise) = (Site.turned(angle), point(0.0, 0.0, 3.0))
  rings = car_park(site, 20)
  eye = site.place(point(2.3, 1.1, 1.6))
  view = View(site.turn(point(1.0, 0.9, 0.0)), rise, 1.2, 1.5)
  var adding = 1h, looking = 1h
  for _ in 0..10 {
    var space = Space()
    started = Clock.monotonic()
    park = space.add_floor_plan(rings[0], rings[1..], rise)
    adding = min(adding, Clock.monotonic() - started)

    viewer = space.viewer_in(park, eye) else panic("it's in the car park")
    placed = Clock.monotonic()
    sight = space.look(viewer, view)
    looking = min(looking, Clock.monotonic() - placed)
    if sight.rooms() != [park] { return false }
  }

  Console.print("turned by {angle}: added in {adding}, and looked across in {looking}")
  adding < 1s and looking < 10ms
}

fn main() -> u8 {
  if [0.0, 0.5, 0.7853981633974483].all(is_quick) { 0 } else { 1 }
}
