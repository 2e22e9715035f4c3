// Follows a straight line between the walls of a floor plan. The floor and the ceiling play no
// part.

import ./basics { Tolerance }
import ./extrusion { Extrusion }
import ./segment { Segment, Span }

// Where the walls end a segment, as fractions of its length.
pub data DeadEnd {
  // Here it's as far behind a wall as the room holds.
  fraction: F64,

  // Where it first touches each wall that it's behind by then. There's at least one.
  stops: List<F64>,
}

// The part of a segment that's in one wall's skin.
data Contact { wall: Size, span: Span }

// A doorway's margin is up to three tolerances, and its portal may be two off the wall.
const doorway_reach = 5.0

// Returns where a segment first leaves the room after the fraction `start`, if it does. Between two
// skins it's well clear of every wall, so one point tells whether that stretch is in the room.
pub fn dead_end_in(
  room: Extrusion,
  segment: Segment,
  start: F64,
  tolerance: Tolerance,
) -> DeadEnd? {
  var contacts = List<Contact>()
  for i, wall in room.walls {
    if segment.span_within(wall.skin, wall.margin, start) is some(span) {
      contacts.push(Contact { wall: i, span })
    }
  }

  contacts.sort_by(contact => contact.span.start)
  var reached = start
  for at, contact in contacts {
    is_coming_in =
      at == 0 and room.walls[contact.wall].distance(segment.at(start)) <= doorway_reach * tolerance
    if not is_coming_in and not is_clear(room, segment, reached, contact.span.start) {
      return dead_end_at(room, segment, contacts[..at], reached, tolerance)
    }

    reached = max(reached, contact.span.end)
  }

  if is_clear(room, segment, reached, 1.0) { return none }
  dead_end_at(room, segment, contacts, reached, tolerance)
}

fn is_clear(room: Extrusion, segment: Segment, from: F64, to: F64) -> Bool {
  to <= from or room.encloses(segment.at((from + to) / 2.0))
}

// The segment may slide along a wall, so one that it stays within the margin of doesn't stop it.
fn dead_end_at(
  room: Extrusion,
  segment: Segment,
  contacts: [Contact],
  fraction: F64,
  tolerance: Tolerance,
) -> DeadEnd {
  short = fraction - tolerance / 2.0 / (segment.to - segment.from).length()
  last = contacts.filter(contact => contact.span.end >= short)
  var stops = last.filter_map(contact => {
    wall = room.walls[contact.wall]
    if wall.plane.depth(segment.to) >= -wall.margin { return none }
    max(try segment.fraction_before(wall.plane), contact.span.start)
  })

  // Otherwise it has run past a sharp corner. It stops a little short, so that it's still inside.
  if stops.is_empty() {
    stops.push(max(short, last.map(contact => contact.span.start).min() else fraction))
  }

  DeadEnd { fraction, stops }
}
