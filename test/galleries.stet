// A look from a wall that has many windows, or from its doorway, has to answer in under 0.1 s, at
// any angle. tests/galleries.tests checks what it answers.

import doorways { Point, Space, View, Viewer, point }
import math { tau }

const rise = point(0.0, 0.0, 3.0)

type Drawing = in_f32s | in_millimeters | on_map

// The last digits matter, and so does the order of these sums.
fn turned(at: Point, turn: F64, drawing: Drawing) -> Point {
  (x, y) = if drawing is :on_map { (500000.0, 5000000.0) } else { (0.0, 0.0) }
  point(x + at.x * turn.cos() - at.y * turn.sin(), y + at.x * turn.sin() + at.y * turn.cos(), at.z)
}

fn drawn(corners: [Point], turn: F64, drawing: Drawing) -> List<Point> {
  corners.map(corner => turned(corner, turn, drawing)).map(corner => match drawing {
    :in_f32s => corner.to_f32().to_f64()
    :in_millimeters => corner.map(x => (x * 1000.0).round() / 1000.0)
    :on_map => corner
  })
}

fn rectangle(x: F64, y: F64, to_x: F64, to_y: F64) -> List<Point> {
  [point(x, y, 0.0), point(to_x, y, 0.0), point(to_x, to_y, 0.0), point(x, to_y, 0.0)]
}

// Two rooms with a door and 80 windows between them, and 1,000 boxes that nothing leads to. On the
// map, the rooms have pillars.
fn gallery(turn: F64, drawing: Drawing) -> Space {
  var space = Space(if drawing is :in_millimeters { 0.005 } else { 1e-4 })
  rooms = [0.0, 4.0].map(x => {
    pillar = drawn(rectangle(x + 1.0, 162.0, x + 2.0, 163.0), turn, drawing)
    holes = List.filled(if drawing is :on_map { 1 } else { 0 }, pillar)
    space.add_floor_plan(drawn(rectangle(x, 0.0, x + 4.0, 164.0), turn, drawing), holes, rise)
  })

  door = rectangle(0.5, 0.0, 1.5, 2.0).map(corner => point(4.0, corner.x, corner.y))
  _ = space.add_portal(rooms[0], rooms[1], drawn(door, turn, drawing))
  for j in 0..80 {
    window = List.filled_by(12, k => {
      angle = F64(k) * tau / 12.0
      point(4.0, 3.0 + 2.0 * F64(j) + 0.7 * angle.sin(), 1.5 + 0.7 * angle.cos())
    })

    _ = space.add_portal(rooms[0], rooms[1], drawn(window, turn, drawing))
  }

  for i in 0..1000 {
    _ = space.add_box(point(F64(i), 0.0, 10.0), point(F64(i + 1), 1.0, 11.0))
  }

  space
}

// It's the best of several, since the machine may be busy.
fn look_time(space: Space, viewer: Viewer, view: View) -> Duration {
  var best = 1h
  for _ in 0..3 {
    started = Clock.monotonic()
    if not space.look(viewer, view).reaches(viewer.room) { panic("a viewer sees their own room") }
    best = min(best, Clock.monotonic() - started)
  }

  best
}

fn is_quick(drawing: Drawing) -> Bool {
  var slowest = 0ms
  for degrees in 1..=89 {
    turn = F64(degrees).to_radians()
    space = gallery(turn, drawing)
    view = View(turned(point(1.0, 1.0, 0.0), turn, :in_f32s), rise, 1.2, 1.5)
    in_door = space.viewer_at(turned(point(4.0, 1.0, 1.6), turn, drawing)) else panic("it's inside")
    var at_wall =
      space.viewer_at(turned(point(1.0, 2.0, 1.6), turn, drawing)) else panic("it's inside")
    _ = space.move(edit at_wall, turned(point(6.0, 2.0, 1.6), turn, drawing))
    for viewer in [in_door, at_wall] { slowest = max(slowest, look_time(space, viewer, view)) }
  }

  Console.print("{drawing}: the slowest look took {slowest}")
  slowest < 100ms
}

fn main() -> u8 {
  if Drawing.all.all(is_quick) { 0 } else { 1 }
}
