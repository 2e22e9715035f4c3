// Laws about several calls. This file is only here for its proofs, and users can't import it.

import ./beam { Beam, crossings }
import ./doorways { Point, PortalId, RoomId, Space, View, Viewer }
import ./geometry/segment { Segment }
import ./search { Search }

// Shutting a portal never adds a room.
pub fn shutting_adds_no_room(space: Space, portal: PortalId, viewer: Viewer, view: View) -> Bool {
  claim result

  var closed = copy space
  closed.set_open(portal, false)
  (before, after) = (space.look(viewer, view).rooms(), closed.look(viewer, view).rooms())

  spec open = space.search(viewer, view)
  proof shutting_adds_no_beam(open, closed.search(viewer, view), open.layout.longest_route())
  after.all(room => before.has(room))
}

proof fn shutting_adds_no_beam(open: Search, closed: Search, portals: Int) {
  require identical(open.layout, closed.layout), identical(open.camera, closed.camera)
  require open.start == closed.start, open.part == closed.part
  require every id: PortalId {
    if open.shut.has(id) { closed.shut.has(id) }
  }

  claim every beam: Beam {
    if closed.reaches(portals, beam) { open.reaches(portals, beam) }
  }

  if portals > 0 { shutting_adds_no_beam(open, closed, portals - 1) }
}

// From an open doorway, both rooms are seen if the view points across it.
pub fn doorway_shows_both_rooms(
  space: Space,
  portal: PortalId,
  other: RoomId,
  viewer: Viewer,
  view: View,
) -> Bool {
  spec search = space.search(viewer, view)
  spec own = Beam { room: viewer.room, part: viewer.part, sides: [] }
  spec looks_across = space.joins(portal, viewer.room, other)
    and space.is_open(portal)
    and search.camera.looks_out_of_doorway(search.layout, viewer.room, portal)

  // `look` begins with this same call of `crossings`, so only a look that panics is left out.
  claim if crossings(search.layout, search.camera, own) returns _ { not looks_across or result }

  seen = space.look(viewer, view).rooms()
  proof {
    if looks_across and crossings(search.layout, search.camera, own) returns ways {
      if ways.first_where(way => way.opening.portal == portal) is some(way) {
        prove way.beam.room == other
        prove search.reaches(search.layout.longest_route() - 1, own)
        prove search.leads_to(own, way.beam)
        prove search.reaches(search.layout.longest_route(), way.beam)
      }
    }
  }

  seen.has(viewer.room) and seen.has(other)
}

// A viewer who's placed in a doorway, and in no other, is in one of its two rooms, so long as
// either holds the position. That's where `doorway_shows_both_rooms` starts from.
pub fn doorway_places_in_own_room(
  space: Space,
  portal: PortalId,
  one: RoomId,
  other: RoomId,
  position: Point,
) -> Bool {
  claim if space.joins(portal, one, other)
      and space.room_holds(one, position)
      and space.is_only_doorway(portal, position) {
    result
  }

  viewer = space.viewer_at(position) else return false
  viewer.room == one or viewer.room == other
}

// Opening or shutting a portal never changes which room a position is in.
pub fn doors_change_no_room(
  space: Space,
  portal: PortalId,
  is_open: Bool,
  position: Point,
) -> Bool {
  claim result

  var changed = copy space
  changed.set_open(portal, is_open)
  changed.room_at(position) == space.room_at(position)
}

// If a plain move to the point that's a clearance past the target is stopped, a move with that
// clearance is told the same. It ends the clearance back from there, if a plain move can get there.
pub fn clearance_stops_short(
  space: Space,
  viewer: Viewer,
  to: Point,
  clearance: F64,
) -> ProofOnly<Bool> {
  claim if succeeds and clearance > 0.0 and to != viewer.position { result }

  ahead = Segment { from: viewer.position, to }.direction() * clearance
  var cleared = copy viewer, farther = copy viewer, short = copy viewer
  moved = space.move(edit cleared, to, clearance)
  stop = space.move(edit farther, to + ahead)
  if stop is :arrived { return proof_only(true) }
  if moved != stop { return proof_only(false) }

  end = farther.position - ahead
  is_reached = space.move(edit short, end) is :arrived
  proof_only(
    if space.is_next_to(viewer, end) {
      identical(cleared, viewer)
    } else {
      not is_reached or identical(cleared, short)
    }
  )
}

// If plain moves to the target and to that farther point both arrive, the clearance changes
// nothing.
pub fn clearance_lets_pass(space: Space, viewer: Viewer, to: Point, clearance: F64) -> Bool {
  claim if succeeds and clearance > 0.0 and to != viewer.position { result }

  ahead = Segment { from: viewer.position, to }.direction() * clearance
  var cleared = copy viewer, farther = copy viewer, plain = copy viewer
  moved = space.move(edit cleared, to, clearance)
  if space.move(edit farther, to + ahead) is not :arrived { return true }
  space.move(edit plain, to) is not :arrived or (moved is :arrived and cleared == plain)
}

// From inside a group of rooms whose every way out is shut, no other room is seen.
pub fn nothing_outside_is_seen(
  space: Space,
  group: Set<RoomId>,
  viewer: Viewer,
  view: View,
) -> Bool {
  claim if space.is_sealed(group) and group.has(viewer.room) { result }

  seen = space.look(viewer, view).rooms()

  spec search = space.search(viewer, view)
  proof no_beam_gets_out(search, group, search.layout.longest_route())
  seen.all(room => group.has(room))
}

proof fn no_beam_gets_out(search: Search, group: Set<RoomId>, portals: Int) {
  claim if search.layout.is_sealed(search.shut, group) and group.has(search.start) {
    every beam: Beam {
      if search.reaches(portals, beam) { group.has(beam.room) }
    }
  }

  if portals > 0 { no_beam_gets_out(search, group, portals - 1) }
}
