// Works out which rooms of a 3D space may be visible, by narrowing the view through each opening,
// and follows a viewer from room to room.

pub module

import vectors { vec3 }
import ./beam as beams { Beam, Camera }
import ./geometry/basics { check_range }
import ./geometry/body { Body }
import ./geometry/floor as floors { Floor }
import ./geometry/polyhedron { Polyhedron }
import ./geometry/segment { Segment }
import ./layout { Layout }
import ./problem
import ./search as searches { Search }
import ./sight
import ./view as views
import ./viewer as viewers

// A position or a direction. It's std's `vectors.Vec3<F64>`.
pub type Point = basics.Point

// How far apart two things may be and still count as touching.
pub type Tolerance = basics.Tolerance

// A space numbers its rooms, and its portals, from 0 in the order they were added. `Int(id)` gives
// the number. Use an id only with the space that it came from.
pub type RoomId = layout.RoomId
pub type PortalId = layout.PortalId

pub type Move = viewers.Move
pub type Opening = beams.Opening
pub type Outline = beams.Outline
pub type Problem = problem.Problem
pub type Sight = sight.Sight
pub type View = views.View
pub type Viewer = viewers.Viewer

pub fn point(x: F64, y: F64, z: F64) -> Point { vec3(x, y, z) }

// Rooms, and the portals that join them. Any axis may be up.
pub type Space { layout: Layout, shut: Set<PortalId> }
  claim every portal in @shut { Int(portal) < @layout.portals.size }

// The default tolerance suits a building that's measured in meters, even if it was saved as F32s.
pub fn Space.new(tolerance: Tolerance = 1e-4) -> Space {
  Space { layout: Layout(tolerance), shut: Set() }
}

// Adds a room whose walls line up with the axes, given any two opposite corners.
pub fn Space.add_box(edit self, corner: Point, opposite: Point) -> RoomId fails Problem {
  @layout.add_room(Body.convex_of(Polyhedron.box(corner, opposite, @layout.tolerance)))
}

// Adds a room with a flat convex floor, whose ceiling is that floor moved by `rise`.
pub fn Space.add_prism(edit self, floor: [Point], rise: Point) -> RoomId fails Problem {
  @layout.add_room(Body.convex_of(Polyhedron.prism(floor, rise, @layout.tolerance)))
}

// Adds any convex room, given the corners of each of its faces.
pub fn Space.add_room(edit self, faces: [List<Point>]) -> RoomId fails Problem {
  @layout.add_room(Body.convex_of(Polyhedron.from_faces(faces, @layout.tolerance)))
}

// Adds a room with any flat floor, whose ceiling is that floor moved by `rise`. The holes are
// pillars or shafts, from floor to ceiling. Corners come in order, either way round.
pub fn Space.add_floor_plan(
  edit self,
  outline: [Point],
  holes: [List<Point>],
  rise: Point,
) -> RoomId fails Problem {
  claim if succeeds {
    Int(result) == (old @layout).rooms.size and @layout.rooms.size == Int(result) + 1
  }

  claim if fails { identical(self, old self) }
  claim identical(@layout.portals, old @layout.portals)

  base = Floor(outline, holes, @layout.tolerance)
  @layout.add_room(Body.raised(base, rise, @layout.tolerance))
}

// Adds an open portal, which is a flat convex opening in the wall between two rooms. Its corners
// may come in any order.
pub fn Space.add_portal(edit self, one: RoomId, other: RoomId, corners: [Point]) -> PortalId
    fails Problem {
  claim if succeeds { @is_open(result) and @joins(result, one, other) }
  claim if fails { identical(self, old self) }
  claim identical(@shut, old @shut)
  claim every earlier: PortalId {
    if Int(earlier) < (old @layout).portals.size {
      identical(@layout.portals[earlier], (old @layout).portals[earlier])
    }
  }

  @layout.add_portal(one, other, corners)
}

// Adds an open portal in a wall, the floor or the ceiling of one room, and a recess that runs from
// it to the other, square to that surface and no farther than `thickest`. The recess becomes part
// of the other room. Where the rooms touch, this is the same as `add_portal`.
pub fn Space.add_doorway(
  edit self,
  one: RoomId,
  other: RoomId,
  corners: [Point],
  thickest: F64,
) -> PortalId fails Problem {
  claim if succeeds { @is_open(result) and @joins(result, one, other) }
  claim if succeeds {
    Int(result) == (old @layout).portals.size and @layout.portals.size == Int(result) + 1
  }

  claim if fails { identical(self, old self) }
  claim identical(@shut, old @shut) and @layout.rooms.size == (old @layout).rooms.size
  claim every earlier: PortalId {
    if Int(earlier) < (old @layout).portals.size {
      identical(@layout.portals[earlier], (old @layout).portals[earlier])
    }
  }

  claim every viewer: Viewer {
    if (old self).holds(viewer) { @holds(viewer) }
  }

  @layout.add_doorway(one, other, corners, thickest)
}

// Opens or shuts a portal. A shut one is as solid as the wall around it.
pub fn Space.set_open(edit self, portal: PortalId, is_open: Bool) {
  require Int(portal) < @layout.portals.size

  claim @is_open(portal) == is_open
  claim every other: PortalId {
    other == portal or @is_open(other) == (old self).is_open(other)
  }

  claim identical(@layout, old @layout)

  if is_open { @shut.swap_remove(portal) } else { @shut.add(portal) }
}

pub fn Space.is_open(self, portal: PortalId) -> Bool { not @shut.has(portal) }

// Returns the room that a position is in, or none if it's in no room. If several hold it, those
// that have it in a doorway, open or shut, come first, then the one that it's deepest inside, and
// then the first that was added. This tries every room.
pub fn Space.room_at(self, position: Point) -> RoomId? { @layout.room_at(position) }

// Places a viewer in the room that `room_at` finds.
pub fn Space.viewer_at(self, position: Point) -> Viewer? {
  claim if result is some(viewer) { @holds(viewer) and identical(viewer.position, position) }
  claim (result is none) == every room: RoomId { not @room_holds(room, position) }
  claim result?.room == @room_at(position)

  @viewer_in(try @room_at(position), position)
}

// Places a viewer in a room that you name, or returns none if the position isn't in it. This needs
// no search, and settles which side of a wall a viewer who touches it is on.
pub fn Space.viewer_in(self, room: RoomId, position: Point) -> Viewer? {
  claim if result is some(viewer) { @holds(viewer) and identical(viewer.position, position) }
  claim if result is some(viewer) { viewer.room == room } else { not @room_holds(room, position) }

  Viewer.place(@layout, room, position)
}

// Moves a viewer straight toward a position, through any open portals on the way. A wall or a shut
// portal stops them the clearance short of it, along the line of the move, even if it's past the
// target. If they began nearer than that, they back away, as far as there's room behind them.
pub fn Space.move(self, edit viewer: Viewer, to: Point, clearance: F64 = 0.0) -> Move
    fails Problem {
  spec is_plain = clearance == 0.0 or to == old viewer.position
  spec farther = if is_plain { to } else { to + step_along(old viewer.position, to, clearance) }

  claim terminates
  claim if @holds(old viewer) { @holds(viewer) }
  claim succeeds
    == (@is_in_range(to) and clearance.is_finite() and clearance >= 0.0 and @is_in_range(farther))

  claim if fails { identical(viewer, old viewer) }
  claim if succeeds and result is :arrived { identical(viewer.position, to) }
  claim if succeeds
      and @holds(old viewer)
      and @room_holds(old viewer.room, to)
      and @room_holds(old viewer.room, farther)
      and @layout.is_convex(old viewer.room) {
    result is :arrived
  }

  claim if succeeds and result is :stopped_by_portal(portal) {
    not @is_open(portal) and (not is_plain or @has_in_doorway(viewer, portal))
  }

  claim every group: Set<RoomId> {
    if @is_sealed(group) and group.has(old viewer.room) { group.has(viewer.room) }
  }

  check_range(to, @layout.tolerance)
  if not (clearance.is_finite() and clearance >= 0.0) { fail :bad_clearance }
  if clearance == 0.0 or to == viewer.position { return viewer.move(@layout, @shut, to) }

  ahead = Segment { from: viewer.position, to }.direction() * clearance
  check_range(to + ahead, @layout.tolerance)
  viewer.move_keeping_clear(@layout, @shut, to, ahead)
}

// Works out what the viewer may see.
pub fn Space.look(self, viewer: Viewer, view: View) -> Sight {
  claim terminates
  claim result.reaches(viewer.room)
  claim every room: RoomId {
    result.reaches(room) == any beam: Beam {
      @search(viewer, view).reaches(@layout.longest_route(), beam) and beam.room == room
    }
  }

  // Every other room that's listed has an opening into it.
  claim every room: RoomId {
    if result.reaches(room) and room != viewer.room { result.openings_into(room).size > 0 }
  }

  // An opening is in an open portal, which leads to its room from another that's listed.
  claim every room: RoomId {
    every opening in result.openings_into(room) {
      opening.into == room
        and @is_open(opening.portal)
        and @joins(opening.portal, opening.from, room)
        and result.reaches(opening.from)
    }
  }

  search = @search(viewer, view)
  Sight(@layout, search.camera, search.run())
}

internal fn Space.search(self, viewer: Viewer, view: View) -> Search {
  camera = Camera { eye: viewer.position, view }
  Search { layout: @layout, shut: @shut, camera, start: viewer.room, part: viewer.part }
}

// Whether a viewer is in the room that they're said to be in, and in their part of it, to within
// the tolerance.
spec fn Space.holds(self, viewer: Viewer) -> Bool {
  Int(viewer.room) < @layout.rooms.size
    and @layout.part_holds(viewer.room, viewer.part, viewer.position)
}

spec fn Space.is_in_range(self, position: Point) -> Bool {
  position.is_finite() and not (position.max_abs_component() > @layout.tolerance * 1e12)
}

spec fn step_along(from: Point, to: Point, length: F64) -> Point {
  Segment { from, to }.direction() * length
}

// Whether a position is under a tenth of the tolerance from a viewer.
internal spec fn Space.is_next_to(self, viewer: Viewer, position: Point) -> Bool {
  (position - viewer.position).length() < @layout.tolerance / 10.0
}

internal spec fn Space.room_holds(self, room: RoomId, position: Point) -> Bool {
  Int(room) < @layout.rooms.size and @layout.holds(room, position)
}

internal spec fn Space.joins(self, portal: PortalId, one: RoomId, other: RoomId) -> Bool {
  @layout.joins(portal, one, other)
}

// Whether a portal is one of those of the viewer's room, and they're standing in it.
internal spec fn Space.has_in_doorway(self, viewer: Viewer, portal: PortalId) -> Bool {
  layout.lists(@layout.rooms, viewer.room, portal)
    and @layout.is_in_doorway(portal, viewer.position)
}

// Whether a position is in this portal's doorway, and in no other.
internal spec fn Space.is_only_doorway(self, portal: PortalId, position: Point) -> Bool {
  every id: PortalId {
    if Int(id) < @layout.portals.size { @layout.is_in_doorway(id, position) == (id == portal) }
  }
}

// Whether every portal that leads out of a group of rooms is shut.
internal spec fn Space.is_sealed(self, group: Set<RoomId>) -> Bool {
  @layout.is_sealed(@shut, group)
}
