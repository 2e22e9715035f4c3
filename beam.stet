// One step of looking: what's left of the view after it passes through a portal.

import ./aperture { Aperture }
import ./geometry/basics { Point }
import ./geometry/clipping { Corner, clip, grazing, positions }
import ./geometry/shape { Part }
import ./layout { Layout, PortalId, RoomId, WallId }
import ./side { Side, normals_of }
import ./stretch { Stretch, stretches }
import ./view { View }

pub data Camera { eye: Point, view: View }

// Whether the eye is in a portal, and one of the view's rays points out of this room through it, by
// more than the angle that NOTES.md allows for rounding.
pub spec fn Camera.looks_out_of_doorway(self, layout: Layout, room: RoomId, id: PortalId) -> Bool {
  inward = layout.portals[id].plane_facing(room).normal
  layout.is_in_doorway(id, @eye) and any ray in @view.rays { inward.dot(ray) < -1e-12 }
}

// The sight lines that reach a room by one route: those in the view that are inside all these
// sides.
pub data Beam {
  room: RoomId,
  part: Part,
  sides: List<Side>,

  // The portal that they come in by. It's none if they start at the eye, and in a convex room,
  // where it makes no difference.
  entry: PortalId? = none,

  // Both sides of each wall that they've passed edge-on. Rough portals in such a wall may face
  // either way, and would let them go back and forth. Any other wall is left out, so that routes
  // which end in the same lines are still one beam.
  grazed: List<WallId> = [],
}

// Whether lines that have grazed a wall would have to turn back, to leave by a portal.
fn Beam.turns_back_at(self, layout: Layout, eye: Point, id: PortalId) -> Bool {
  if @grazed.is_empty() { return false }

  // A straight line crosses a flat wall once.
  portal = layout.portals[id]
  beyond = portal.wall_in(portal.room_beyond(@room))
  if @grazed.has(portal.wall_in(@room)) or @grazed.has(beyond) { return true }

  // One wall may have several numbers, if it's made of faces or has alcoves. But a line never comes
  // back into a convex part, and never leaves a room before it has come in.
  part = beyond.wall.part()
  if layout.body_of(beyond.room, part) is :convex(_)
      and @grazed.any(each => each.room == beyond.room and each.wall.part() == part) {
    return true
  }

  entry = @entry else return false
  start = layout.portals[entry].outline.distance_outside(eye) - 2.0 * layout.tolerance
  portal.outline.corners.all(corner => (corner - eye).length() < start)
}

spec fn Beam.is_from_eye(self) -> Bool { @entry is none and @grazed.is_empty() }

pub fn Beam.normals(self, layout: Layout, eye: Point) -> List<Point> {
  normals_of(@sides, layout, eye)
}

// A convex polygon whose corners are relative to the eye. The view's own sides have no names.
pub type Outlined = List<Corner<Side?>>

// The part of a portal that the view passes through, on its way from one room into another.
pub data Opening { portal: PortalId, from: RoomId, into: RoomId, outline: Outline }

pub type Outline =
  // A convex polygon in the portal's plane. Its corners go in order, one way round or the other.
  // It has fewer than three if it's thinner than its coordinates can show.
  | clipped(List<Point>)
  // The eye is in the portal, whose frame then narrows nothing, and has no outline on the screen.
  | around_eye

pub data Crossing { opening: Opening, beam: Beam }

// Returns each way that a beam leaves its room, if every portal is open.
pub fn crossings(layout: Layout, camera: Camera, beam: Beam) -> List<Crossing> {
  claim every crossing in result {
    id = crossing.opening.portal
    layout.rooms[beam.room].portals.has(id)
      and crossing.beam.room == layout.portals[id].room_beyond(beam.room)
  }

  claim every crossing in result {
    opening = crossing.opening
    opening.from == beam.room
      and opening.into == crossing.beam.room
      and layout.joins(opening.portal, opening.from, opening.into)
  }

  // No portal is skipped.
  claim if layout.is_convex(beam.room) {
    every id in layout.rooms[beam.room].portals {
      if cross(layout, camera, beam, beam.normals(layout, camera.eye), id) is some(way) {
        any crossing in result { identical(crossing, way) }
      }
    }
  } else {
    every id in layout.rooms[beam.room].portals {
      every way in cross_in_parts(layout, camera, beam, stretches(layout, camera, beam), id) {
        any crossing in result { identical(crossing, way) }
      }
    }
  }

  claim every id in layout.rooms[beam.room].portals {
    if beam.is_from_eye() and camera.looks_out_of_doorway(layout, beam.room, id) {
      any crossing in result { crossing.opening.portal == id }
    }
  }

  portals = layout.rooms[beam.room].portals
  if layout.is_convex(beam.room) {
    normals = beam.normals(layout, camera.eye)
    return portals.filter_map(id => cross(layout, camera, beam, normals, id))
  }

  all = stretches(layout, camera, beam)
  portals.flat_map(id => cross_in_parts(layout, camera, beam, all, id))
}

// Whether a crossing leads out of a room by a portal.
spec fn Crossing.leaves(self, layout: Layout, room: RoomId, id: PortalId) -> Bool {
  @opening.portal == id
    and @opening.from == room
    and @opening.into == @beam.room
    and @beam.room == layout.portals[id].room_beyond(room)
}

fn cross(layout: Layout, camera: Camera, beam: Beam, normals: [Point], id: PortalId) -> Crossing? {
  claim if result is some(crossing) { crossing.leaves(layout, beam.room, id) }
  claim if beam.is_from_eye() and camera.looks_out_of_doorway(layout, beam.room, id) {
    result is not none
  }

  if beam.turns_back_at(layout, camera.eye, id) { return none }
  if layout.is_in_doorway(id, camera.eye) { return cross_at_eye(layout, camera, beam, id) }

  corners = camera.clipped(Aperture.out_of(layout, beam.room, id), beam.sides, normals)
  if corners.is_empty() { return none }

  cross_through(layout, camera, beam, id, corners)
}

// In a room that isn't convex, walls may cut what's seen of a portal into several parts.
fn cross_in_parts(
  layout: Layout,
  camera: Camera,
  beam: Beam,
  all: [Stretch],
  id: PortalId,
) -> List<Crossing> {
  claim every crossing in result { crossing.leaves(layout, beam.room, id) }
  claim if beam.is_from_eye() and camera.looks_out_of_doorway(layout, beam.room, id) {
    result.size > 0
  }

  if beam.turns_back_at(layout, camera.eye, id) { return [] }

  // Lines that have come in by a portal have left the eye's doorway behind.
  if beam.entry is none and layout.is_in_doorway(id, camera.eye) {
    crossing = cross_at_eye(layout, camera, beam, id) else return []
    return [crossing]
  }

  (aperture, part) = (Aperture.out_of(layout, beam.room, id), layout.portals[id].part_in(beam.room))
  parts = all.flat_map(stretch => {
    if stretch.part != part { return [] }
    stretch.parts_of(layout, camera, aperture)
  })

  parts.map(corners => cross_through(layout, camera, beam, id, corners))
}

// From inside a doorway, its frame is edge-on, so clipping would leave nothing.
fn cross_at_eye(layout: Layout, camera: Camera, beam: Beam, id: PortalId) -> Crossing? {
  plane = layout.portals[id].plane_facing(beam.room)
  is_ahead = camera.view.rays.any(ray => plane.normal.dot(ray) < -grazing)
  if plane.depth(camera.eye) >= 0.0 and not is_ahead { return none }

  into = layout.portals[id].room_beyond(beam.room)
  Crossing {
    opening: Opening { portal: id, from: beam.room, into, outline: :around_eye },
    beam: Beam {
      room: into,
      part: layout.portals[id].part_in(into),
      sides: beam.sides,
      grazed: beam.grazed,
    },
  }
}

fn cross_through(
  layout: Layout,
  camera: Camera,
  beam: Beam,
  id: PortalId,
  corners: Outlined,
) -> Crossing {
  (portal, from) = (layout.portals[id], beam.room)
  into = portal.room_beyond(from)
  var grazed = copy beam.grazed
  if layout.is_edge_on(id, camera.eye) {
    grazed.extend([portal.wall_in(from), portal.wall_in(into)])
  }

  outline = Outline.clipped(positions(corners, camera.eye))
  entry = if layout.is_convex(into) { none } else { some(id) }
  Crossing {
    opening: Opening { portal: id, from, into, outline },
    beam: Beam {
      room: into,
      part: portal.part_in(into),
      sides: corners.filter_map(corner => corner.side),
      entry,
      grazed,
    },
  }
}

// Returns what's left of an aperture inside the view and these sides, whose normals are given too.
pub inline fn Camera.clipped(
  self,
  aperture: Aperture,
  sides: [Side],
  normals: [Point],
) -> Outlined {
  outline = aperture.outline

  // A sight line can only leave by an opening that faces the eye, and isn't edge-on.
  depth = aperture.front.depth(@eye)
  if depth <= 0.0 or depth <= grazing * outline.distance_outside(@eye) { return [] }

  // Rounding may have left a corner farther from the plane than the eye is. It's put back, or it
  // wouldn't be on the sides that are named for its edges, and clipping would keep the wrong ones.
  var corners = List.filled_by(outline.corners.size, i => {
    corner = outline.corners[i]
    Corner { at: corner - @eye + aperture.front.way_from(corner), side: some(aperture.side(i)) }
  })

  for i, normal in normals { clip(edit corners, normal, some(sides[i])) }

  // The view clips every opening, even after it has stopped being an edge of the beam. The tip of a
  // sliver is ill defined, and could otherwise slide out of the picture.
  for normal in @view.sides { clip(edit corners, normal, none) }
  corners
}
