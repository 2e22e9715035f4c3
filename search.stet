// Follows the view through open portals, as far as it goes.

import ./beam { Beam, Camera, Opening, crossings }
import ./layout { Layout, PortalId, RoomId }

pub data Found {
  // In order of how many portals they've passed.
  beams: Set<Beam>,

  // The opening that each beam but the first came through.
  openings: List<Opening>,
}

// Where portals overlap, or rounding leaves a sliver between them, many routes end in the same
// beam. It's followed once, or the work could double in every room.
pub fn search(layout: Layout, camera: Camera, start: RoomId, shut: Set<PortalId>) -> Found {
  var beams = Set<Beam>(), openings = List<Opening>(), done = 0
  beams.put(Beam { room: start, sides: [] })

  // Each round passes one more portal. A straight line can't come back to a convex room, so no
  // sight line needs more rounds than there are rooms.
  for _ in 0..layout.rooms.size {
    round_end = beams.size
    if done == round_end { break }

    for at in done..round_end {
      for crossing in take crossings(layout, camera, beams.key_at(at)) {
        if not shut.has(crossing.opening.portal) and beams.put(take crossing.beam) {
          openings.push(take crossing.opening)
        }
      }
    }

    done = round_end
  }

  Found { beams, openings }
}
