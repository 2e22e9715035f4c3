import vectors { vec3 }
import ./plans { flat, garage, hall, pillar, raised, slit, square, tolerance }

// Whether a point is in one of the wedges, and before its wall.
fn is_lit(room: Extrusion, eye: Point, entry: [Point], x: F64, y: F64) -> Bool {
  spot = vec3(x, y, 1.0)
  wedges(room, eye, entry.map(corner => corner - eye), [], tolerance).any(wedge => {
    wedge.bounds.holds(spot)
      and room.walls[wedge.wall].plane.depth(spot) >= 0.0
      and wedge.flanks().all(flank => flank.normal(room, eye).dot(spot - eye) >= 0.0)
  })
}

test "a pillar casts a shadow" {
  (room, eye) = (raised(garage, [pillar]), vec3(1.0, 5.0, 1.6))
  expect is_lit(room, eye, [], 3.9, 5.0) and is_lit(room, eye, [], 0.5, 5.0)
  expect not is_lit(room, eye, [], each(4.1, 7.0), 5.0)
  expect is_lit(room, eye, [], 7.0, 7.0 + 1e-11) and not is_lit(room, eye, [], 7.0, 7.0 - 1e-11)
}

test "each wall that's seen has one wedge, unless something stands before it" {
  found = wedges(raised(hall, []), vec3(1.0, 1.0, 1.6), [], [], tolerance)
  expect found.size == 6 and Set.of(found.map(wedge => wedge.wall)).size == 6
}

test "an eye that's on a wall, or just behind it, sees what's in front and nothing behind" {
  (hole, x) = each((pillar, 4.0), (slit, 5.0))
  (room, eye) = (raised(garage, [hole]), vec3(x + each(0.0, 1e-15, -1e-15, 4e-5), 5.0, 1.6))
  expect is_lit(room, eye, [], 1.0, each(1.0, 5.0, 9.0))
  expect not is_lit(room, eye, [], 9.0, each(1.0, 5.0, 9.0))
}

test "an eye on a pillar's corner sees along both sides" {
  offsets = [0.0, 1e-15, -1e-15, 9e-5, -9e-5]
  eye = vec3(4.0 + each(offsets), 4.0 + each(offsets), 1.6)
  room = raised(garage, [pillar])
  expect is_lit(room, eye, [], 9.0, 3.9) and is_lit(room, eye, [], 3.9, 9.0)
  expect is_lit(room, eye, [], 1.0, 1.0) and not is_lit(room, eye, [], 9.0, 9.0)
}

test "walls before a hatch don't hide what's past it" {
  (room, hatch) = (raised(garage, [pillar]), square(7.0, 4.0, 2.0))
  expect is_lit(room, vec3(each(1.0, 7.0, 8.0), each(4.0, 5.0), -2.0), hatch, 9.5, 5.0)
  expect not is_lit(room, vec3(each(8.0, 12.0), 5.0, -2.0), hatch, 1.0, 5.0)
}

test "a pillar cuts a window into two parts, and a corner doesn't cut a hatch" {
  (room, eye) = (raised(garage, [pillar]), vec3(1.0, 5.0, 1.6))
  window = flat([(10.0, 1.0), (10.0, 9.0)]) + [vec3(10.0, 9.0, 1.0), vec3(10.0, 1.0, 1.0)]
  (polygon, count) = each((window, 2), (square(1.5, 1.0, 2.4), 1), (square(7.0, 4.0, 2.0), 0))
  corners = polygon.map(corner => Corner { at: corner - eye, side: false })
  all = wedges(room, eye, [], [], tolerance)
  expect unhidden(room, eye, all, corners, tolerance, _ => true).size == count
}
