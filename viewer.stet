// Someone in a space, and the room that they're in.

import ./geometry/basics { Plane, Point, Tolerance }
import ./geometry/segment { Segment }
import ./layout { Layout, PortalId, RoomId }

// Use a viewer only with the space that it came from.
pub type Viewer { pub readonly room: RoomId, pub readonly position: Point }

// Places a viewer in whichever of these rooms the position is deepest inside.
internal fn Viewer.place(layout: Layout, rooms: [RoomId], position: Point) -> Viewer? {
  claim if result is some(viewer) {
    rooms.has(viewer.room)
      and layout.holds(viewer.room, position)
      and identical(viewer.position, position)
  }

  claim (result is none) == every room in rooms { not layout.holds(room, position) }

  Viewer { room: try layout.best_room(rooms, position), position }
}

// How a move ended.
pub type Move = arrived | stopped_by_wall | stopped_by_portal(PortalId)

// Moves straight toward a position, as far as walls and shut portals allow.
internal fn Viewer.move(edit self, layout: Layout, shut: Set<PortalId>, to: Point) -> Move {
  claim identical(self, old self) or layout.holds(@room, @position)
  claim if result is :arrived { identical(@position, to) }
  claim if layout.holds(old @room, to) { result is :arrived }
  claim if result is :stopped_by_portal(id) {
    shut.has(id) and layout.rooms[@room].portals.has(id) and layout.is_in_doorway(id, @position)
  }

  claim every group: Set<RoomId> {
    if layout.is_sealed(shut, group) and group.has(old @room) { group.has(@room) }
  }

  segment = Segment { from: @position, to }
  rooms = rooms_along(layout, shut, @room, segment)
  if Viewer.place(layout, rooms, to) is some(arrived) {
    self = arrived
    return :arrived
  }

  // The move ends at the farthest wall that it reaches.
  var farthest = 0.0
  for room in rooms {
    for fraction in stops_in(segment, layout, shut, room) {
      if fraction >= farthest
          and Viewer.place(layout, [room], segment.at(fraction)) is some(stopped) {
        self = stopped
        farthest = fraction
      }
    }
  }

  portals = layout.rooms[@room].portals
  match portals.first_where(id => shut.has(id) and @is_up_against(layout, id, to)) {
    some(id) => :stopped_by_portal(id)
    none => :stopped_by_wall
  }
}

// Whether the viewer touches a portal, and the target is behind the wall that it's in. Where their
// path crosses the portal's plane says little, since they may be sliding along it.
fn Viewer.is_up_against(self, layout: Layout, portal: PortalId, to: Point) -> Bool {
  layout.is_in_doorway(portal, @position)
    and layout.walls_around(portal, @room).any(wall => wall.depth(to) < -layout.tolerance)
}

// The rooms that a segment passes through. Where it touches the frames of several portals at once,
// as it does at a corner, each is followed, since some may lead nowhere.
fn rooms_along(
  layout: Layout,
  shut: Set<PortalId>,
  start: RoomId,
  segment: Segment,
) -> List<RoomId> {
  claim result.has(start)
  claim every group: Set<RoomId> {
    if layout.is_sealed(shut, group) and group.has(start) {
      every room in result { group.has(room) }
    }
  }

  // Each room, and how much of the segment comes before it.
  var rooms = Set.of([start]), entries: List<F64> = [0.0]
  for at in 0..layout.rooms.size {
    invariant every group: Set<RoomId> {
      if layout.is_sealed(shut, group) and group.has(start) {
        every each_room in rooms { group.has(each_room) }
      }
    }

    if at >= rooms.size { break }

    room = rooms.key_at(at)
    for id in layout.rooms[room].portals {
      if not shut.has(id) and exit_by(segment, layout, room, entries[at], id) is some(exit) {
        if rooms.put(layout.portals[id].room_beyond(room)) { entries.push(exit) }
      }
    }
  }

  rooms.into_list()
}

// How much of the segment comes before it leaves a room by a portal, if it does. Rough rooms don't
// quite line up, so it may already be past the portal at `entry`, where it comes into the room.
fn exit_by(segment: Segment, layout: Layout, room: RoomId, entry: F64, portal: PortalId) -> F64? {
  crossing = segment.fraction_before(layout.portals[portal].plane_facing(room))
  exit = max(entry, crossing else 0.0)
  spot = segment.at(exit)
  if not layout.is_in_doorway(portal, spot) { return none }

  is_through = layout.walls_around(portal, room).any(wall => {
    is_crossing = crossing is not none or wall.depth(spot) <= 0.0
    wall.depth(spot) < -layout.tolerance
      or (is_crossing and ends_behind(segment, wall, layout.tolerance))
  })

  if is_through { exit } else { none }
}

// Whether the segment ends behind a wall by more than rounding would explain. One that slides along
// the wall is allowed the whole tolerance, since its error grows with its length.
fn ends_behind(segment: Segment, wall: Plane, tolerance: Tolerance) -> Bool {
  (start, end) = (wall.depth(segment.from), wall.depth(segment.to))
  is_sliding = start - end <= (segment.to - segment.from).length() / 100.0
  end < if is_sliding { -tolerance } else { -tolerance / 20.0 }
}

// The fractions at which a room might stop the segment. At a shallow angle, it can come into an
// open doorway and meet another wall before it's through, so the doorway's own wall mustn't stop
// it.
fn stops_in(segment: Segment, layout: Layout, shut: Set<PortalId>, room: RoomId) -> List<F64> {
  var stops: List<F64> = [fraction_within(segment, layout, room)]
  for id in layout.rooms[room].portals {
    if shut.has(id) { continue }

    around = layout.walls_around(id, room)
    others = layout.rooms[room].shape.walls.filter(wall => not around.has(wall))
    fraction = fraction_before_walls(segment, others, layout.tolerance)
    if layout.is_in_doorway(id, segment.at(fraction)) { stops.push(fraction) }
  }

  stops
}

// How much of the segment comes before it passes one of these walls. It may slide along a wall, so
// one that it stays within the tolerance of doesn't count.
fn fraction_before_walls(segment: Segment, walls: [Plane], tolerance: Tolerance) -> F64 {
  var before = 1.0
  for wall in walls {
    if wall.depth(segment.to) < -tolerance and segment.fraction_before(wall) is some(fraction) {
      before = min(before, fraction)
    }
  }

  before
}

// How much of the segment comes before it leaves a room.
fn fraction_within(segment: Segment, layout: Layout, room: RoomId) -> F64 {
  shape = layout.rooms[room].shape
  var within = fraction_before_walls(segment, shape.walls, layout.tolerance)

  // Past a sharp corner, it can be near every wall and yet outside the room's bounds. It stops a
  // little short of those, so that rounding leaves it inside.
  for side in shape.bounds.sides() {
    short = Plane { ..side, point: side.point + side.normal * (layout.tolerance / 2.0) }
    if side.depth(segment.to) < 0.0 and segment.fraction_before(short) is some(fraction) {
      within = min(within, fraction)
    }
  }

  within
}
