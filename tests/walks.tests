// Walks about a random building, and notes every answer, so that two buildings can be compared.

import doorways { Move, Opening, Point, PortalId, RoomId, View, Viewer }
import random { Rng }
import ./comparing { Building }
import ./model { any_direction, any_point_within, middle }

// All that a viewer is told after one move. Its lengths are divided by the building's scale.
pub data Report {
  moved: Move,
  room: RoomId,
  position: Point,
  placed: RoomId?,
  rooms: List<RoomId>,
  openings: List<(RoomId, PortalId, List<Point>)>,
  shown: List<Bool>,
}

// The building and its tolerance have been scaled together. A viewer walks from door to door, and
// then from the middles of cells to their corners.
pub fn walk(building: Building, scale: F64, seed: u64) -> List<Report> {
  var rng = random.new(seed), viewer = in_middle(building, 0), reports = List<Report>()
  for _ in 0..12 {
    doors = building.cells.doors.filter(door => {
      [door.rooms.0, door.rooms.1].any(cell => building.owners[cell] == viewer.room)
    })

    corners = rng.choice(doors)?.corners else building.cells.corners_of(0)
    near = if rng.chance(0.5) { corners[0] } else { any_point_within(edit rng, corners) }
    reports.push(step(edit rng, building, edit viewer, near, scale))
  }

  for _ in 0..12 {
    cell = rng.below(building.owners.size)
    corners = building.cells.corners_of(cell)
    near = corners[rng.below(corners.size)]
    viewer = in_middle(building, cell)
    reports.push(step(edit rng, building, edit viewer, near, scale))
  }

  reports
}

fn in_middle(building: Building, cell: Int) -> Viewer {
  building.space.viewer_at(middle(building.cells.corners_of(cell))) else panic("it's in a cell")
}

// Most steps end a few tolerances from the spot, since that's where a margin decides.
fn step(edit rng: Rng, building: Building, edit viewer: Viewer, near: Point, scale: F64) -> Report {
  miss = if rng.chance(0.3) { 3.0 } else { 4e-4 * rng.float() }
  to = near + any_direction(edit rng) * (miss * scale)
  moved = building.space.move(edit viewer, to)
  view = View(any_direction(edit rng), any_direction(edit rng), 0.5 + 2.5 * rng.float(), 1.5)
  sight = building.space.look(viewer, view)
  Report {
    moved,
    room: viewer.room,
    position: viewer.position / scale,
    placed: building.space.room_at(to),
    rooms: sight.rooms(),
    openings: sight.rooms().flat_map(room => {
      sight.openings_into(room).map(opening => (room, opening.portal, unscaled(opening, scale)))
    }),
    shown: List.filled_by(20, i => {
      speck = near + any_direction(edit rng) * (1e-4 * 1.8.powi(i) * scale)
      sight.might_show(speck, speck)
    }),
  }
}

// An opening that's around the eye has no corners.
fn unscaled(opening: Opening, scale: F64) -> List<Point> {
  :clipped(corners) = opening.outline else return []
  corners.map(corner => corner / scale)
}
