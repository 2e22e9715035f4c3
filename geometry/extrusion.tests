import vectors { vec3 }
import ./plans { garage, hall, needle, raised, slit, tolerance }

test "depth is measured to the real walls, and not to their planes" {
  room = raised(hall, [], vec3(0.0, 0.0, 30.0))
  expect room.depth(vec3(1.0, 2.0, 15.0)) == 1.0 and room.depth(vec3(1.0, 2.0, 0.5)) == 0.5
  expect (room.depth(vec3(1.7, 1.6, 15.0)) - 0.5).abs() < 1e-15
  expect room.depth(vec3(5.0, 4.0, 15.0)) == -2.0
}

test "a room holds what's within the tolerance of each wall" {
  (gap, is_within) = each((0.99e-4, true), (1.01e-4, false))
  spot = each(
    vec3(5.0, 2.0 + gap, 1.0),
    vec3(2.0 + gap, 2.0 + gap, 1.0),
    vec3(8.0 + gap, 2.0 + gap, 3.0 + gap),
    vec3(1.0, 1.0, -gap),
  )

  expect raised(hall, []).holds(spot, tolerance) == is_within
  expect not raised(hall, []).holds(vec3(F64.nan(), 1.0, 1.0), tolerance)
}

test "a room leans with its rise, which may point down" {
  room = raised(hall, [], vec3(4.0, 0.0, -3.0))
  expect room.holds(vec3(5.5, 5.0, -3.0), tolerance)
    and not room.holds(vec3(1.0, 5.0, -1.5), tolerance)
  expect (room.depth(vec3(3.5, 5.0, -1.5)) - 0.3).abs() < 1e-14
}

test "a rise that's too low or out of range is refused" {
  expect raised(hall, [], vec3(1.0, 0.0, each(0.0, 1e-4))) fails :too_thin
  expect raised(hall, [], vec3(0.0, 0.0, each(F64.nan(), 2e8))) fails :out_of_range
}

test "the middle of a thin wall is solid" {
  room = raised(garage, [each(slit, needle)])
  expect room.holds(vec3(5.000045, 5.0, 1.0), tolerance)
  expect not room.holds(vec3(5.000075, 5.0, 1.0), tolerance)
  expect room.holds(vec3(5.000105, 5.0, 1.0), tolerance)
}
