// A look from a wall that has many windows, or from its doorway, has to answer in under 0.1 s, at
// any angle. tests/galleries.tests checks what it answers.

import doorways { Space, View, Viewer, point }
import /samples/gallery { Gallery, on_map }
import /samples/site { Site }

// It's the best of several, since the machine may be busy.
fn look_time(space: Space, viewer: Viewer, view: View) -> Duration {
  var best = 1h
  for _ in 0..3 {
    started = Clock.monotonic()
    if not space.look(viewer, view).reaches(viewer.room) { panic("a viewer sees their own room") }
    best = min(best, Clock.monotonic() - started)
  }

  best
}

fn is_quick(name: Str, turned_by: fn(F64) -> Gallery) -> Bool {
  var slowest = 0ms
  for degrees in 1..=89 {
    gallery = turned_by(F64(degrees).to_radians())
    (space, site) = (gallery.build(1000), gallery.site)
    in_door = space.viewer_at(site.place(point(4.0, 1.0, 1.6))) else panic("it's inside")
    var at_wall = space.viewer_at(site.place(point(1.0, 2.0, 1.6))) else panic("it's inside")
    _ = space.move(edit at_wall, site.place(point(6.0, 2.0, 1.6)))
    for viewer in [in_door, at_wall] {
      slowest = max(slowest, look_time(space, viewer, gallery.view()))
    }
  }

  Console.print("{name}: the slowest look took {slowest}")
  slowest < 100ms
}

fn main() -> u8 {
  verdicts = [
    is_quick("in F32s", angle => Gallery { site: Site.turned(angle), rounding: :to_f32 }),
    is_quick("in mm", angle => Gallery { site: Site.turned(angle), rounding: :to_millimeters }),
    is_quick("on a map", angle => Gallery { site: Site.turned(angle, on_map), has_pillars: true }),
  ]

  if verdicts.has(false) { 1 } else { 0 }
}
