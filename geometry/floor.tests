import math { tau }
import vectors { vec3 }
import ./plans { flat, garage, hall, square, tolerance }

test "a floor is the same wherever its outline starts, and whichever way it runs" {
  rough = hall + flat([(5e-5, 4.0), (0.0, 5e-5)])
  start = each(0..8)
  var given = rough[start..] + rough[..=start]
  if each(false, true) { given.reverse() }
  expect Floor(given, [], tolerance) == Floor(rough, [], tolerance)
}

test "repeats and corners on straight runs are dropped" {
  off = each(0.0, 9e-5, -9e-5)
  given = hall[..1] + flat([(off, 0.0), (3.0, off), (4.0, 0.0), (8.0, 0.0)]) + hall[1..] + hall[..1]
  [ring] = Floor(given, [], tolerance).rings else panic("it has no holes")
  expect ring.size == 6
  expect hall.all(corner => ring.any(kept => (kept - corner).length() <= off.abs()))
}

test "a fine curve stays within the tolerance of its walls" {
  given = List.filled_by(5000, i => {
    angle = tau * F64(i) / 5000.0
    vec3(angle.cos(), angle.sin(), 0.0)
  })

  walls = edges_of(Floor(given, [], tolerance).rings[0])
  expect given.all(corner => walls.any(wall => wall.distance(corner) <= tolerance))
}

test "only an outline with no holes and no inner corners is convex" {
  expect Floor(garage, [], tolerance).is_convex()
  expect not Floor(hall, [], tolerance).is_convex()
  expect not Floor(garage, [square(4.0, 4.0, 2.0)], tolerance).is_convex()
}

test "an outline that crosses itself, or doubles back, is refused" {
  outline = each(
    flat([(0.0, 0.0), (4.0, 4.0), (4.0, 0.0), (0.0, 4.0)]),
    flat([(0.0, 0.0), (5.0, 0.0), (3.0, 0.0), (8.0, 0.0), (8.0, 4.0), (0.0, 4.0)]),
    flat([(0.0, 0.0), (4.0, 0.0), (2.0, 2.0), (4.0, 4.0), (0.0, 4.0), (2.0, 2.0)]),
    garage + garage,
  )

  expect Floor(outline, [], tolerance) fails :touches_itself
  expect Floor(square(-1.0, -1.0, 20.0), [outline], tolerance) fails :touches_itself
}

test "touching means within the tolerance" {
  (gap, is_touching) = each((0.99e-4, true), (1.01e-4, false))
  pinched = flat([(0.0, 0.0), (4.0, 0.0), (4.0, 4.0), (2.0, gap), (0.0, 4.0)])
  by_wall: List<List<Point>> = [square(gap, 4.0, 2.0)]
  side_by_side: List<List<Point>> = [square(4.0, 4.0, 2.0), square(6.0 + gap, 5.0, 2.0)]
  if is_touching {
    expect Floor(pinched, [], tolerance) fails :touches_itself
    expect Floor(garage, by_wall, tolerance) fails :hole_not_inside
    expect Floor(garage, side_by_side, tolerance) fails :holes_touch
  } else {
    expect Floor(pinched, [], tolerance) succeeds
    expect Floor(garage, by_wall, tolerance) succeeds
    expect Floor(garage, side_by_side, tolerance) succeeds
  }
}

test "a hole has to be on the floor" {
  outside = each(square(4.0, 4.0, 2.0), square(1.0, 1.0, 2.0), square(-1.0, -1.0, 20.0))
  expect Floor(hall, [outside], tolerance) fails :hole_not_inside

  (small, large) = (square(4.0, 4.0, 1.0), square(3.0, 3.0, 3.0))
  expect Floor(garage, [small, large], tolerance) fails :holes_touch
  expect Floor(garage, [large, each(small, large)], tolerance) fails :holes_touch
}

test "an outline or a hole that's out of range, too thin or not flat is refused" {
  (ring, problem) = each(
    (square(4.0, 4.0, 2.0) + flat([(F64.nan(), 5.0)]), Problem.out_of_range),
    (square(4.0, 4.0, 2.0) + flat([(-2e8, 5.0)]), Problem.out_of_range),
    (List<Point>(), Problem.too_thin),
    (flat([(4.0, 4.0), (5.0, 5.0), (4.0, 4.0)]), Problem.too_thin),
    (flat([(4.0, 4.0), (5.0, 4.0), (6.0, 4.0), (7.0, 4.0)]), Problem.too_thin),
    (flat([(4.0, 4.0), (6.0, 4.0), (6.0, 4.00005), (4.0, 4.00005)]), Problem.too_thin),
    (square(4.0, 4.0, 2.0) + [vec3(3.9, 5.0, 0.001)], Problem.not_flat),
  )

  expect refusal(ring, []) == problem and refusal(garage, [ring]) == problem
}

fn refusal(outline: [Point], holes: [List<Point>]) -> Problem? {
  _ = Floor(outline, holes, tolerance) catch problem { return problem }
  none
}
