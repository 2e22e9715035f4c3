// Follows the view through open portals, as far as it goes.

import ./beam { Beam, Camera, Opening, crossings }
import ./geometry/shape { Part }
import ./layout { Layout, PortalId, RoomId }

// One look: from where, and with which portals shut.
pub data Search {
  layout: read Layout,
  shut: read Set<PortalId>,
  camera: Camera,
  start: RoomId,
  part: Part,
}

pub data Found {
  // In order of how many portals they've passed.
  beams: Set<Beam>,

  // The opening that each beam but the first came through.
  openings: List<Opening>,
}

// Whether one beam gives rise to another, by passing an open portal.
pub spec fn Search.leads_to(self, from: Beam, to: Beam) -> Bool {
  any crossing in crossings(@layout, @camera, from) {
    not @shut.has(crossing.opening.portal) and crossing.beam == to
  }
}

// Whether an opening is the one that a beam passes through to become another.
spec fn Search.passes(self, from: Beam, opening: Opening, to: Beam) -> Bool {
  not @shut.has(opening.portal) and any crossing in crossings(@layout, @camera, from) {
    identical(crossing.opening, opening) and crossing.beam == to
  }
}

// Whether each beam but the viewer's own has the opening that an earlier one came through.
pub spec fn Search.has_openings(self, found: Found) -> Bool {
  found.beams.size == found.openings.size + 1
    and found.beams.key_at(0).room == @start
    and every i, opening in found.openings {
      any j in 0..=i {
        @passes(found.beams.key_at(j), opening, found.beams.key_at(i + 1))
      }
    }
}

spec fn Search.is_first(self, beam: Beam) -> Bool {
  beam.room == @start
    and beam.part == @part
    and beam.sides.size == 0
    and beam.entry is none
    and beam.grazed.size == 0
}

// Whether the view gives rise to a beam, by passing at most this many open portals.
pub spec fn Search.reaches(self, portals: Int, beam: Beam) -> Bool {
  claim if @is_first(beam) { result }

  if portals <= 0 { return @is_first(beam) }

  @reaches(portals - 1, beam)
    or any from: Beam { @reaches(portals - 1, from) and @leads_to(from, beam) }
}

// Where portals overlap, or rounding leaves a sliver between them, many routes end in the same
// beam. It's followed once, or the work could double in every room.
pub fn Search.run(self) -> Found {
  claim terminates
  claim every beam: Beam {
    result.beams.has(beam) == @reaches(@layout.longest_route(), beam)
  }

  claim @has_openings(result)

  var found = Found { beams: Set(), openings: [] }, done = 0
  found.beams.put(Beam { room: @start, part: @part, sides: [] })

  // Each round passes one more portal.
  for round in 0..@layout.longest_route() {
    // The beams so far are those of this many rounds.
    invariant every beam: Beam { found.beams.has(beam) == @reaches(round, beam) }

    // Only those from `done` on are left to follow.
    invariant 0 <= done <= found.beams.size and @has_followed(found.beams, done)

    if done == found.beams.size {
      proof nothing_more_is_reached(self, found.beams, round, @layout.longest_route())
      break
    }

    round_end = found.beams.size
    @follow_from(edit found, done)
    done = round_end
  }

  found
}

// Whether the beams include all that the first `count` of them lead to.
spec fn Search.has_followed(self, beams: Set<Beam>, count: Int) -> Bool {
  every from: Beam, to: Beam {
    if beams.position(from) is some(i) and i < count and @leads_to(from, to) { beams.has(to) }
  }
}

// Follows each beam from this position on, but not the ones that this adds.
fn Search.follow_from(self, edit found: Found, first: Size) {
  proved require first <= found.beams.size, @has_followed(found.beams, first), @has_openings(found)

  claim @has_openings(found)
  claim found.beams.size >= old found.beams.size
  claim @has_followed(found.beams, old found.beams.size)
  claim every beam: Beam {
    found.beams.has(beam)
      == ((old found.beams).has(beam)
        or any from: Beam { (old found.beams).has(from) and @leads_to(from, beam) })
  }

  spec before = found.beams
  end = found.beams.size
  for at in first..end {
    invariant @has_openings(found)
    invariant every i in 0..end { found.beams.key_at(i) == before.key_at(i) }

    invariant every i in 0..at {
      every to: Beam {
        if @leads_to(before.key_at(i), to) { found.beams.has(to) }
      }
    }

    invariant every beam: Beam {
      if found.beams.has(beam) {
        before.has(beam) or any i in 0..at { @leads_to(before.key_at(i), beam) }
      }
    }

    @follow(edit found, at)
  }
}

// Adds the new beams that one beam leads to, and their openings.
fn Search.follow(self, edit found: Found, at: Size) {
  proved require at < found.beams.size, @has_openings(found)

  spec before = old found.beams
  claim @has_openings(found)
  claim found.beams.size >= before.size
  claim every i in 0..before.size { found.beams.key_at(i) == before.key_at(i) }
  claim every beam: Beam {
    found.beams.has(beam) == (before.has(beam) or @leads_to(before.key_at(at), beam))
  }

  ways = crossings(@layout, @camera, found.beams.key_at(at))
  spec all = ways
  for k, crossing in take ways {
    invariant @has_openings(found)
    invariant every beam: Beam {
      found.beams.has(beam)
        == (before.has(beam)
          or any c in all[..k] { not @shut.has(c.opening.portal) and c.beam == beam })
    }

    spec earlier = found
    if not @shut.has(crossing.opening.portal) and found.beams.put(take crossing.beam) {
      found.openings.push(take crossing.opening)

      // The new opening and the new beam are each the last in their list.
      proof one_more_opening(self, earlier, found, at)
    }
  }
}

proof fn one_more_opening(search: Search, earlier: Found, later: Found, from: Int) {
  count = earlier.openings.size

  require search.has_openings(earlier), 0 <= from <= count
  require later.openings.size == count + 1, later.beams.size == count + 2
  require every i in 0..count { identical(later.openings[i], earlier.openings[i]) }
  require every i in 0..=count { later.beams.key_at(i) == earlier.beams.key_at(i) }
  require search.passes(
    later.beams.key_at(from),
    later.openings[count],
    later.beams.key_at(count + 1),
  )

  claim search.has_openings(later)
}

// Once a round adds no beam, no later one would.
proof fn nothing_more_is_reached(search: Search, beams: Set<Beam>, round: Int, later: Int) {
  require 0 <= round <= later, search.has_followed(beams, beams.size)
  require every beam: Beam { beams.has(beam) == search.reaches(round, beam) }

  claim every beam: Beam { beams.has(beam) == search.reaches(later, beam) }

  if round < later { nothing_more_is_reached(search, beams, round, later - 1) }
}
