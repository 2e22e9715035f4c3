// Compares moves with the model, in random buildings. Most have a clearance.

import doorways { Point }
import random { Rng }
import ./comparing { any_building }
import ./model { any_direction, any_point_within, middle, normal_of }

test "a move ends the clearance before its line does, or as far back as there's room" (seed: u64) {
  var rng = random.new(seed)
  building = any_building(edit rng)
  for _ in 0..40 {
    cell = rng.below(building.owners.size)
    corners = building.cells.corners_of(cell)
    from = middle(corners).mix(any_point_within(edit rng, corners), 0.98)
    line = any_direction(edit rng)
    (length, clearance) = (0.1 + 6.0 * rng.float().powi(2), 6.0 * rng.float().powi(2))
    ahead = building.reach(cell, from, line, length + clearance) else continue
    gain = ahead.distance - clearance
    way = if gain < 0.0 { -line } else { line }
    end = building.reach(cell, from, way, gain.abs()) else continue
    if gain.abs() < 1e-4 { continue }

    var viewer = building.placed(cell, from), plain = copy viewer
    moved = building.space.move(edit viewer, from + line * length, clearance)
    expect moved == building.space.move(edit plain, from + line * (length + clearance))
    expect (moved is :arrived) == (ahead.distance == length + clearance)
    expect viewer.room == building.owners[end.cell]
    expect (viewer.position - from - way * end.distance).length() < 1e-6
  }
}

// A point that's on a face, or one of its edges or corners, or a few tolerances from there.
fn any_spot_near(edit rng: Rng, face: [Point]) -> Point {
  at = rng.below(face.size)
  on_edge = face[at].mix(face[(at + 1) % face.size], rng.float())
  spots = [face[at], on_edge, any_point_within(edit rng, face)]
  spots[rng.below(3)] + any_direction(edit rng) * (2e-4 * F64(rng.below(3)) * rng.float())
}

// The model can't judge these, since the tolerance decides what stops them.
test "a move that hugs a wall keeps to its line and its room, and never passes its target" (
  seed: u64,
) {
  var rng = random.new(seed)
  building = any_building(edit rng)
  for _ in 0..40 {
    faces = building.cells.rooms[rng.below(building.owners.size)].faces
    face = faces[rng.below(faces.size)]
    from = any_spot_near(edit rng, face)
    to = from.mix(any_spot_near(edit rng, face), 3.0 * rng.float())
    var viewer = building.space.viewer_at(from) else continue
    line = (to - from).normalize() else continue
    clearance = 2.0 * rng.float()

    moved = building.space.move(edit viewer, to, clearance)
    gain = line.dot(viewer.position - from)
    expect building.space.viewer_in(viewer.room, viewer.position) is not none
    expect (viewer.position - from - line * gain).length() < 1e-6
    expect -clearance - 1e-6 < gain < (to - from).length() + 1e-6
    expect moved is not :arrived or viewer.position == to
  }
}

test "a viewer who's stopped before they're past any wall is in the room that they came from" (
  seed: u64,
) {
  expect_stops_on_own_side(seed)
}

test "a room that's farther along a line doesn't take a viewer who stops beside its wall" {
  expect_stops_on_own_side(58)
}

fn expect_stops_on_own_side(seed: u64) {
  var rng = random.new(seed)
  building = any_building(edit rng)
  for _ in 0..60 {
    door = building.cells.doors[rng.below(building.cells.doors.size)]
    cell = if rng.chance(0.5) { door.rooms.0 } else { door.rooms.1 }
    corners = building.cells.corners_of(cell)
    from = middle(corners).mix(any_point_within(edit rng, corners), 0.9)
    way = any_spot_near(edit rng, door.corners) - from

    // A clearance may back them through the doorway that's behind them.
    var viewer = building.placed(cell, from)
    _ = if rng.chance(0.8) {
      building.space.move(edit viewer, from + way * (1.0 + 2.0 * rng.float()))
    } else {
      building.space.move(edit viewer, from - way, 100.0 * way.length())
    }

    is_inside = building.cells.rooms[cell].faces.all(face => {
      inward = normal_of(face) * normal_of(face).dot(from - face[0]).sign()
      inward.dot(viewer.position - face[0]) > -0.049e-4
    })

    expect not is_inside or viewer.room == building.owners[cell]
  }
}
