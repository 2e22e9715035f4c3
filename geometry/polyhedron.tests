const tolerance = 1e-4

fn at(x: F64, y: F64, z: F64) -> Point { vec3(x, y, z) }

// The upright walls around a floor plan.
fn sides(plan: [(F64, F64)]) -> List<List<Point>> {
  List.filled_by(plan.size, i => {
    (x, y) = plan[i]
    (u, v) = plan[(i + 1) % plan.size]
    face: List<Point> = [at(x, y, 0.0), at(u, v, 0.0), at(u, v, 1.0), at(x, y, 1.0)]
    face
  })
}

const tetrahedron: List<List<Point>> = [
  [at(0.0, 0.0, 0.0), at(1.0, 0.0, 0.0), at(0.0, 1.0, 0.0)],
  [at(0.0, 0.0, 0.0), at(1.0, 0.0, 0.0), at(0.0, 0.0, 1.0)],
  [at(0.0, 0.0, 0.0), at(0.0, 1.0, 0.0), at(0.0, 0.0, 1.0)],
  [at(1.0, 0.0, 0.0), at(0.0, 1.0, 0.0), at(0.0, 0.0, 1.0)],
]

test "a box is given by any two opposite corners" {
  box = Polyhedron.box(at(4.0, 0.0, 3.0), at(0.0, 6.0, 0.0), tolerance)
  expect box.walls.size == 6
  expect box.depth(at(2.0, 3.0, 1.0)) == 1.0 and box.depth(at(2.0, 8.0, 1.0)) == -2.0
  expect box.holds(at(4.00009, 6.0, 0.0), tolerance)
  expect not box.holds(at(4.00011, 6.0, 0.0), tolerance)
  expect not box.holds(at(F64.nan(), 1.0, 1.0), tolerance)
}

test "a prism leans with its rise" {
  prism = Polyhedron.prism(tetrahedron[0], at(2.0, 0.0, -1.0), tolerance)
  expect prism.holds(at(2.4, 0.4, -1.0), tolerance) and prism.holds(at(1.2, 0.2, -0.5), tolerance)
  expect not prism.holds(at(0.2, 0.2, -0.5), tolerance)
  expect not prism.holds(at(1.6, 0.6, -0.5), tolerance)
}

test "faces enclose a room, whichever way they wind" {
  room = Polyhedron.from_faces(tetrahedron, tolerance)
  expect room.holds(at(0.3, 0.3, 0.3), tolerance) and not room.holds(at(0.4, 0.4, 0.4), tolerance)
}

test "a room with no volume is refused" {
  expect Polyhedron.box(at(0.0, 0.0, 0.0), at(1.0, 1.0, 0.0), tolerance) fails :too_thin
  expect Polyhedron.box(at(0.0, 0.0, 0.0), at(0.0, 1.0, 1.0), tolerance) fails :too_thin
  expect Polyhedron.prism(tetrahedron[0], at(1.0, 1.0, 0.0), tolerance) fails :too_thin
  expect Polyhedron.from_faces([tetrahedron[0], tetrahedron[0]], tolerance) fails :too_thin
}

test "a room that's out of range is refused" {
  bad = at(1.0, 1.0, each(F64.nan(), F64.infinity(), 2e8))
  expect Polyhedron.box(at(0.0, 0.0, 0.0), bad, tolerance) fails :out_of_range
  expect Polyhedron.prism(tetrahedron[0], bad, tolerance) fails :out_of_range

  faces = tetrahedron + [tetrahedron[0] + [bad]]
  expect Polyhedron.from_faces(faces, tolerance) fails :out_of_range
}

test "a room with a gap or an inside corner is refused" {
  expect Polyhedron.from_faces([], tolerance) fails :not_closed
  expect Polyhedron.from_faces(tetrahedron[1..], tolerance) fails :not_closed

  tube = sides([(0.0, 0.0), (1.0, 0.0), (1.0, 1.0), (0.0, 1.0)])
  expect Polyhedron.from_faces(tube, tolerance) fails :not_closed

  bent = sides([(0.0, 0.0), (2.0, 0.0), (2.0, 1.0), (1.0, 1.0), (1.0, 2.0), (0.0, 2.0)])
  expect Polyhedron.from_faces(bent, tolerance) fails :not_convex
}

test "faces that are given twice neither make a gap nor hide one" {
  both_sides = tetrahedron + tetrahedron.map(face => face.reversed())
  expect Polyhedron.from_faces(both_sides, tolerance) succeeds
  expect Polyhedron.from_faces(both_sides[..3] + both_sides[4..7], tolerance) fails :not_closed
}

test "faces that fold back on each other at a sharp edge are joined" {
  // A long wedge, whose faces beside its edge are less than the tolerance apart.
  slope = 1e-3
  plan = [(0.0, 0.0), (0.01, 0.0), (1.0, 0.0), (1.0, slope), (0.01, 0.01 * slope)]
  ends = [0.0, 1.0].map(z => plan.map(((x, y)) => at(x, y, z)))
  expect Polyhedron.from_faces(sides(plan) + ends, tolerance) succeeds
}

test "a narrow face that rounding has tilted is still part of its wall" {
  // The first face is 5 cm of a wall that's 10 m long. Its far edge is off by what an F32 would be.
  plan = [(0.0, 0.0), (0.05, each(2e-6, -2e-6)), (10.0, 0.0), (10.0, 4.0), (0.0, 4.0)]
  ends = [0.0, 1.0].map(z => plan.map(((x, y)) => at(x, y, z)))
  room = Polyhedron.from_faces(sides(plan) + ends, tolerance)
  expect room.holds(at(10.0, 0.0, 0.5), tolerance)
    and not room.holds(at(9.0, -0.001, 0.5), tolerance)
}
