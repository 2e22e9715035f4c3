// The openings that sight lines go through: portals, and the mouths of their recesses.

import ./geometry/basics { Plane }
import ./geometry/polygon { Polygon }
import ./layout { Layout, PortalId, RoomId }
import ./side { Side }

// An opening, as it's met by lines that go through it one way.
pub data Aperture {
  portal: PortalId,
  kind: Kind,
  outline: read Polygon,

  // The outline's plane, facing back toward where the lines come from.
  front: Plane,
}

// The portal itself, the mouth of its recess, or that mouth as it's widened for the eye.
pub type Kind = frame | mouth | widened_mouth

// A portal, for lines that leave one of its two rooms by it.
pub inline fn Aperture.out_of(layout: Layout, room: RoomId, id: PortalId) -> Aperture {
  portal = layout.portals[id]
  Aperture { portal: id, kind: :frame, outline: portal.outline, front: portal.plane_facing(room) }
}

// A portal, for lines that come into one of its two rooms by it.
pub fn Aperture.into(layout: Layout, room: RoomId, id: PortalId) -> Aperture {
  Aperture.out_of(layout, layout.portals[id].room_beyond(room), id)
}

// The outline's plane, facing the way that the lines go on.
pub fn Aperture.back(self) -> Plane { @front.flipped() }

// The side that goes through one of the outline's edges.
pub fn Aperture.side(self, edge: Size) -> Side {
  match @kind {
    :frame => :frame(@portal, edge)
    :mouth => :mouth(@portal, edge)
    :widened_mouth => :widened_mouth(@portal, edge)
  }
}
