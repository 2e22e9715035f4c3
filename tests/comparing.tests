// Compares what the package says of a random building with the model's lines through its cells.

import doorways { Point, PortalId, RoomId, Sight, Space, Tolerance, Viewer }
import random { Rng }
import ./blocks { Block, any_block }
import ./houses { Style, any_cells }
import ./model { Cells, Leg, any_direction, any_point_within, hit, normal_of }

// Rounding moves a building that's far from the origin by about 1e-11.
pub const margin = 1e-7

// A space, and the convex cells that the model sees it as.
pub data Building {
  space: Space,
  cells: Cells,

  // The room that each cell is part of, and the portal that each door is part of. A cut has none.
  owners: List<RoomId>,
  portals: List<PortalId?>,

  // The corners that each portal was given.
  frames: List<List<Point>>,
}

pub fn Building.of_cells(cells: Cells, tolerance: Tolerance = 1e-4) -> Building {
  scene = cells.build(tolerance)
  Building {
    space: scene.space,
    cells,
    owners: scene.rooms,
    portals: scene.doors.map(door => some(door)),
    frames: cells.doors.map(door => door.corners),
  }
}

pub fn Building.of_block(block: Block, tolerance: Tolerance = 1e-4) -> Building {
  scene = block.build(tolerance)
  Building {
    space: scene.space,
    cells: block.cells,
    owners: block.owners.map(owner => scene.rooms[owner]),
    portals: block.door_ways.map(way => way.map(number => scene.doors[number])),
    frames: block.ways.map(way => way.corners),
  }
}

// Half have floor plans and recesses.
pub fn any_building(edit rng: Rng) -> Building {
  if rng.chance(0.5) { return Building.of_block(any_block(edit rng)) }

  Building.of_cells(any_cells(edit rng, if rng.chance(0.5) { Style.grid } else { Style.house }))
}

pub fn Building.placed(self, cell: Int, position: Point) -> Viewer {
  @space.viewer_in(@owners[cell], position) else panic("it's in the room")
}

// A unit direction. Those toward points that are just inside a door's or a cut's corner find the
// narrowest gaps.
pub fn Building.any_line(self, edit rng: Rng, eye: Point) -> Point {
  if rng.chance(0.5) { return any_direction(edit rng) }

  corners = @cells.doors[rng.below(@cells.doors.size)].corners
  target = corners[rng.below(corners.size)].mix(any_point_within(edit rng, corners), 1e-4)
  (target - eye) / (target - eye).length()
}

// Expects the sight to have each room that a line from a cell passes, an opening around the line
// where it enters, and a point on the line inside.
pub fn Building.expect_seen(self, sight: Sight, cell: Int, eye: Point, line: Point) {
  for leg in @cells.follow(cell, eye, line, margin) {
    room = @owners[leg.room]
    expect sight.reaches(room)
    if leg.door is some(door) and @portals[door] is some(portal) {
      expect sight.openings_into(room).any(opening => match opening.outline {
        :clipped(corners) =>
          opening.portal == portal and hit(corners, eye, line).clearance > -margin
        :around_eye => true
      })
    }

    for distance in [leg.start, (leg.start + leg.end) / 2.0, leg.end] {
      speck = eye + line * distance
      expect sight.might_show(speck, speck) and sight.might_show_in(room, speck, speck + 0.5)
    }
  }
}

// The legs of a line, if it passes no edge within ten tolerances. A viewer may or may not pass a
// frame that they come nearer to.
pub fn Building.sure_legs(self, cell: Int, from: Point, line: Point) -> List<Leg>? {
  legs = @cells.follow(cell, from, line, 1e-3)
  if legs == @cells.follow(cell, from, line, -1e-3) { legs } else { none }
}

// How far the model gets along a line, in units of that, and the cell that it's then in.
pub data Reach { distance: F64, cell: Int }

// It's none if the line passes near an edge, or if its length ends near a face, since a viewer may
// be as far past a wall as the tolerance.
pub fn Building.reach(self, cell: Int, from: Point, line: Point, length: F64) -> Reach? {
  legs = try @sure_legs(cell, from, line)
  last = legs.first_where(leg => leg.end >= length) else legs[legs.size - 1]
  gaps = @cells.rooms[last.room].faces.map(face => {
    normal_of(face).dot(from + line * length - face[0]).abs()
  })

  if gaps.any(gap => gap <= 1e-4 + margin) { return none }

  Reach { distance: min(last.end, length), cell: last.room }
}

// Expects a move from a cell to end where the model's line does, and to blame what's there.
pub fn Building.expect_move(self, start: Viewer, cell: Int, line: Point, length: F64) {
  from = start.position
  var viewer = copy start
  moved = @space.move(edit viewer, from + line * length)
  end = @reach(cell, from, line, length) else return

  expect viewer.room == @owners[end.cell] and (moved is :arrived) == (end.distance == length)
  expect (viewer.position - from - line * end.distance).length() < margin
  match moved {
    :arrived => {}
    :stopped_by_wall => expect @cells.doors_ahead(end.cell, from, line, 1e-3).is_empty()
    :stopped_by_portal(portal) => {
      corners = @frames[Int(portal)]
      beside = hit(corners, viewer.position, normal_of(corners))
      own = @portals.find(portal) else panic("each portal has a door")
      expect not @cells.doors[own].is_open
      expect max(beside.distance.abs(), -beside.clearance) <= 2e-4 + margin

      // A line that would miss the door may still end in its doorway, if it's in a corner.
      expect @cells.doors_ahead(end.cell, from, line, -1e-3).any(door => @portals[door] == portal)
        or 0.0 < hit(corners, from, line).distance < length
    }
  }
}

// A point that's on a face, or one of its edges or corners, or a few tolerances from there.
pub fn any_spot_near(edit rng: Rng, face: [Point]) -> Point {
  at = rng.below(face.size)
  on_edge = face[at].mix(face[(at + 1) % face.size], rng.float())
  spots = [face[at], on_edge, any_point_within(edit rng, face)]
  spots[rng.below(3)] + any_direction(edit rng) * (2e-4 * F64(rng.below(3)) * rng.float())
}
