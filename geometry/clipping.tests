import vectors { vec3 }
import ./basics { unit }

type Edge = bottom | right | top | left | cut

// A square that's 1 in front of the eye, clipped by the side that has this normal.
fn clipped_square(x: F64, y: F64, z: F64) -> List<(F64, F64, Edge)> {
  var corners: List<Corner<Edge>> = [
    Corner { at: vec3(-1.0, -1.0, 1.0), side: :bottom },
    Corner { at: vec3(1.0, -1.0, 1.0), side: :right },
    Corner { at: vec3(1.0, 1.0, 1.0), side: :top },
    Corner { at: vec3(-1.0, 1.0, 1.0), side: :left },
  ]

  clip(edit corners, unit(vec3(x, y, z)), :cut)
  corners.map(corner => (corner.at.x, corner.at.y, corner.side))
}

test "a cut across two edges adds a named edge" {
  expect clipped_square(1.0, 0.0, 0.0)
    == [(0.0, -1.0, :bottom), (1.0, -1.0, :right), (1.0, 1.0, :top), (0.0, 1.0, :cut)]
}

test "a cut through two corners adds no corner" {
  expect clipped_square(1.0, -1.0, 0.0)
    == [(-1.0, -1.0, :bottom), (1.0, -1.0, :right), (1.0, 1.0, :cut)]
}

test "a side that only grazes the polygon keeps all of it or none" {
  offset = 1.0 + each(0.0, 1e-15, -1e-15)
  expect clipped_square(1.0, 0.0, offset).map(corner => corner.2) == [:bottom, :right, :top, :left]
  expect clipped_square(1.0, 0.0, -offset).is_empty()
}

test "a very thin strip is kept" { expect clipped_square(1.0, 0.0, -1.0 + 1e-11).size == 4 }

test "a side goes through the eye and the edge, and faces the polygon" {
  plane = Plane { point: vec3(0.0, 0.0, 0.0), normal: vec3(0.0, 0.0, 1.0) }
  edge = Plane { point: vec3(2.0, 0.0, 0.0), normal: vec3(1.0, 0.0, 0.0) }
  eye = vec3(each(-5.0, 2.0, 7.0), 3.0, each(4.0, -4.0, 1e-9))
  normal = side_through(eye, plane, edge)
  expect normal.dot(vec3(2.0, each(0.0, 9.0), 0.0) - eye).abs() < 1e-14
  expect normal.dot(vec3(3.0, 0.0, 0.0) - eye) > 0.0
}
