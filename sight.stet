// What may be visible from one place.

import ./beam { Opening }
import ./layout { RoomId }
import ./search { Found }

// It doesn't change when the space does, so look again after a portal opens or shuts.
pub type Sight { glimpses: Map<RoomId, Glimpse> }

// What's seen of one room.
type Glimpse { openings: List<Opening> = [] }

internal fn Sight.new(take found: Found) -> Sight {
  var glimpses = Map<RoomId, Glimpse>()
  for beam in found.beams { _ = glimpses.get_or_insert(beam.room, Glimpse {}) }
  for opening in take found.openings { glimpses[opening.into].openings.push(opening) }
  Sight { glimpses }
}

// The rooms that may be visible. The viewer's own comes first, and the rest are in order of how few
// portals lead to them.
pub fn Sight.rooms(self) -> List<RoomId> { @glimpses.keys() }

pub fn Sight.reaches(self, room: RoomId) -> Bool { @glimpses.has(room) }

// The clipped openings that a room is seen through. One portal can give several, if it's seen by
// several routes. The viewer's own room needs none.
pub fn Sight.openings_into(self, room: RoomId) -> [Opening] {
  glimpse = @glimpses.get(room) else return []
  glimpse.openings
}
