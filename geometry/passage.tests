import vectors { vec3 }
import ./plans { flat, garage, hall, needle, pillar, raised, slit, tolerance }

// Where a line is stopped, if it is.
fn stop(room: Extrusion, from: (F64, F64), to: (F64, F64), start: F64 = 0.0) -> (F64, F64)? {
  segment = Segment { from: vec3(from.0, from.1, 1.0), to: vec3(to.0, to.1, 1.0) }
  dead_end = try dead_end_in(room, segment, start, tolerance)
  spot = segment.at(dead_end.stops.min() else panic("there's at least one"))
  (spot.x, spot.y)
}

test "the first wall stops a line where it touches, even at a corner" {
  room = raised(garage, [pillar])
  expect stop(room, (1.0, 5.0), (9.0, 5.0)) == (4.0, 5.0)
  expect stop(room, (1.0, 1.0), (9.0, 9.0)) == (4.0, 4.0)
  expect stop(room, (0.0, 3.0), (8.0, 5.0)) == (4.0, 4.0)
  expect stop(room, (7.0, 7.0), (11.0, 11.0)) == (10.0, 10.0)
  expect stop(room, (4.0, 5.0), (9.0, 5.0)) == (4.0, 5.0)
  expect stop(room, (4.0, 5.0), (1.0, 5.0)) is none
}

test "a line may cut a corner, or slide along a wall, by as much as the tolerance" {
  room = raised(garage, [pillar])
  (gap, is_within) = each((0.0, true), (0.99e-4, true), (1.01e-4, false))
  expect (stop(room, (1.0, 4.0 + gap), (9.0, 4.0 + gap)) is none) == is_within
  expect (stop(room, (1.0, 7.0 + 2.0 * gap), (7.0 + 2.0 * gap, 1.0)) is none) == is_within
}

test "a line that slides along a wall is stopped by the one at its end" {
  y = 2.0 + each(0.0, 1e-15, 9e-5, -9e-5)
  expect stop(raised(hall, []), (1.0, y), (9.0, y)) == (8.0, y)
}

test "a line that aims past a sharp corner gets as far as its tip" {
  dart = flat([(0.0, -1.0), (100.0, 0.0), (0.0, 1.0), (1.0, 0.0)])
  (x, _) = stop(raised(dart, []), (2.0, 0.0), (100.001, 0.0)) else panic("it's past the tip")
  expect 100.0 <= x <= 100.0001
}

test "a thin wall stops a line" {
  expect stop(raised(garage, [each(slit, needle)]), (1.0, 5.0), (9.0, 5.0)) == (5.0, 5.0)
}

test "a line is followed from where it comes in, even if that's a little outside" {
  room = raised(garage, [pillar])
  expect stop(room, (1.0, 5.0), (9.0, 5.0), start: (5.0 - each(0.0, 3e-4)) / 8.0) is none
  expect stop(room, (1.0, 5.0), (9.0, 5.0), start: 0.5) == (5.0, 5.0)
}
