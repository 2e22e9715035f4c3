// Laws about several calls. This file is only here for its proofs, and users can't import it.

import ./beam { Beam }
import ./doorways { PortalId, RoomId, Space, View, Viewer }
import ./search { Search }

// Shutting a portal never adds a room.
pub fn shutting_adds_no_room(space: Space, portal: PortalId, viewer: Viewer, view: View) -> Bool {
  claim result

  var closed = copy space
  closed.set_open(portal, false)
  (before, after) = (space.look(viewer, view).rooms(), closed.look(viewer, view).rooms())

  spec open = space.search(viewer, view)
  proof shutting_adds_no_beam(open, closed.search(viewer, view), open.layout.rooms.size)
  after.all(room => before.has(room))
}

proof fn shutting_adds_no_beam(open: Search, closed: Search, portals: Int) {
  require identical(open.layout, closed.layout), identical(open.camera, closed.camera)
  require open.start == closed.start
  require every id: PortalId {
    if open.shut.has(id) { closed.shut.has(id) }
  }

  claim every beam: Beam {
    if closed.reaches(portals, beam) { open.reaches(portals, beam) }
  }

  if portals > 0 { shutting_adds_no_beam(open, closed, portals - 1) }
}

// From inside a group of rooms whose every way out is shut, no other room is seen.
pub fn nothing_outside_is_seen(
  space: Space,
  group: Set<RoomId>,
  viewer: Viewer,
  view: View,
) -> Bool {
  claim if space.is_sealed(group) and group.has(viewer.room) { result }

  seen = space.look(viewer, view).rooms()

  spec search = space.search(viewer, view)
  proof no_beam_gets_out(search, group, search.layout.rooms.size)
  seen.all(room => group.has(room))
}

proof fn no_beam_gets_out(search: Search, group: Set<RoomId>, portals: Int) {
  claim if search.layout.is_sealed(search.shut, group) and group.has(search.start) {
    every beam: Beam {
      if search.reaches(portals, beam) { group.has(beam.room) }
    }
  }

  if portals > 0 { no_beam_gets_out(search, group, portals - 1) }
}
