// One step of looking: what's left of the view after it passes through a portal.

import ./geometry/basics { Point }
import ./geometry/clipping { Corner, clip, grazing, positions, side_through }
import ./layout { Layout, PortalId, RoomId }
import ./view { View }

pub data Camera { eye: Point, view: View }

// Whether the eye is in a portal, and one of the view's rays points out of this room through it, by
// more than the angle that NOTES.md allows for rounding.
pub spec fn Camera.looks_out_of_doorway(self, layout: Layout, room: RoomId, id: PortalId) -> Bool {
  inward = layout.portals[id].plane_facing(room).normal
  layout.is_in_doorway(id, @eye) and any ray in @view.rays { inward.dot(ray) < -1e-12 }
}

// The plane through the eye and one edge of a portal. It's named, and not stored as numbers, so
// that rounding doesn't build up from room to room, and two beams that are the same compare equal.
pub data Side { portal: PortalId, edge: Size }

// The sight lines that reach a room by one route: those in the view that are inside all these
// sides.
pub data Beam { room: RoomId, sides: List<Side> }

// The sides' unit normals, which face inward.
pub fn Beam.normals(self, layout: Layout, eye: Point) -> List<Point> {
  @sides.map(side => {
    outline = layout.portals[side.portal].outline
    side_through(eye, outline.plane, outline.edges[side.edge])
  })
}

// The part of a portal that the view passes through, on its way from one room into another.
pub data Opening { portal: PortalId, from: RoomId, into: RoomId, outline: Outline }

pub type Outline =
  // A convex polygon in the portal's plane. Its corners go in order, one way round or the other.
  // It has fewer than three if it's thinner than its coordinates can show.
  | clipped(List<Point>)
  // The eye is in the portal, whose frame then narrows nothing, and has no outline on the screen.
  | around_eye

pub data Crossing { opening: Opening, beam: Beam }

// Returns each way that a beam leaves its room, if every portal is open.
pub fn crossings(layout: Layout, camera: Camera, beam: Beam) -> List<Crossing> {
  claim every crossing in result {
    id = crossing.opening.portal
    layout.rooms[beam.room].portals.has(id)
      and crossing.beam.room == layout.portals[id].room_beyond(beam.room)
  }

  claim every crossing in result {
    opening = crossing.opening
    opening.from == beam.room
      and opening.into == crossing.beam.room
      and layout.joins(opening.portal, opening.from, opening.into)
  }

  // No portal is skipped.
  claim every id in layout.rooms[beam.room].portals {
    if cross(layout, camera, beam, beam.normals(layout, camera.eye), id) is some(way) {
      any crossing in result { identical(crossing, way) }
    }
  }

  claim every id in layout.rooms[beam.room].portals {
    if camera.looks_out_of_doorway(layout, beam.room, id) {
      any crossing in result { crossing.opening.portal == id }
    }
  }

  normals = beam.normals(layout, camera.eye)
  layout.rooms[beam.room].portals.filter_map(id => cross(layout, camera, beam, normals, id))
}

fn cross(layout: Layout, camera: Camera, beam: Beam, normals: [Point], id: PortalId) -> Crossing? {
  claim if result is some(crossing) {
    crossing.opening.portal == id
      and crossing.opening.from == beam.room
      and crossing.opening.into == crossing.beam.room
      and crossing.beam.room == layout.portals[id].room_beyond(beam.room)
  }

  claim if camera.looks_out_of_doorway(layout, beam.room, id) { result is not none }

  portal = layout.portals[id]
  plane = portal.plane_facing(beam.room)
  depth = plane.depth(camera.eye)
  into = portal.room_beyond(beam.room)

  // From inside a doorway, its frame is edge-on, so clipping would leave nothing.
  if layout.is_in_doorway(id, camera.eye) {
    is_ahead = camera.view.rays.any(ray => plane.normal.dot(ray) < -grazing)
    if depth >= 0.0 and not is_ahead { return none }

    return Crossing {
      opening: Opening { portal: id, from: beam.room, into, outline: :around_eye },
      beam: Beam { room: into, sides: beam.sides },
    }
  }

  // Otherwise a sight line can only leave by a portal that faces the eye, and isn't edge-on.
  if depth <= 0.0 or depth <= grazing * portal.outline.distance_outside(camera.eye) { return none }

  var corners = List.filled_by(portal.outline.corners.size, i => {
    Corner { at: portal.outline.corners[i] - camera.eye, side: some(Side { portal: id, edge: i }) }
  })

  for i, normal in normals { clip(edit corners, normal, some(beam.sides[i])) }

  // The view clips every opening, even after it has stopped being an edge of the beam. The tip of a
  // sliver is ill defined, and could otherwise slide out of the picture.
  for normal in camera.view.sides { clip(edit corners, normal, none) }
  if corners.is_empty() { return none }

  outline = Outline.clipped(positions(corners, camera.eye))
  Crossing {
    opening: Opening { portal: id, from: beam.room, into, outline },
    beam: Beam { room: into, sides: corners.filter_map(corner => corner.side) },
  }
}
