// Where the rooms and portals are. It doesn't know which portals are shut, so nothing that's worked
// out from it alone can depend on that.

import ./geometry/basics { Bounds, Plane, Point, Tolerance }
import ./geometry/body { Body, is_around, least_fit, walls_around }
import ./geometry/polygon { Polygon }
import ./geometry/polyhedron { Polyhedron }
import ./geometry/recess { Recess }
import ./geometry/shape { Part, Shape }
import ./problem { Problem }

pub type RoomId = index of Layout.rooms
pub type PortalId = index of Layout.portals

pub type Layout {
  pub readonly tolerance: Tolerance,
  pub readonly rooms: List<Room>,
  pub readonly portals: List<Portal>,
  is_all_convex: Bool,

  // Each room's, with its recesses. They're kept together since `room_at` goes through them all.
  pub readonly bounds: List<Bounds>,
}
  claim @bounds.size == @rooms.size

  claim if @is_all_convex {
    every room in @rooms { room.shape.is_convex() }
  }

  // A room lists only its own portals.
  claim every i, room in @rooms {
    every id in room.portals {
      Int(id) < @portals.size and (Int(@portals[id].front) == i or Int(@portals[id].back) == i)
    }
  }

  // A portal is between two different rooms, and both of them list it.
  claim every id: PortalId {
    if Int(id) < @portals.size {
      (front, back) = (@portals[id].front, @portals[id].back)
      front != back and lists(@rooms, front, id) and lists(@rooms, back, id)
    }
  }

pub data Room { shape: Shape, portals: List<PortalId> }

// The outline's plane faces the front room. A recess is always part of the back room.
pub data Portal {
  outline: Polygon,
  front: RoomId,
  back: RoomId,

  // The wall that it fits best, in each room. A look needs one name for that, which other portals
  // in the wall share, to tell that a line would cross it twice. A move needs every plane that the
  // portal lies in, since any of them could stop it, and finds those by `Layout.any_wall_around`.
  front_wall: RoomWall,
  back_wall: RoomWall,
}

// A wall that takes portals: one of the body's, by its number, or the far end of a recess. The
// floor and the ceiling count as walls.
pub type RoomWall = of_body(Size) | end_of_recess(Size)

pub fn RoomWall.part(self) -> Part {
  match self {
    :of_body(_) => :body
    :end_of_recess(number) => :recess(number)
  }
}

pub data WallId { room: RoomId, wall: RoomWall }

pub fn Portal.wall_in(self, room: RoomId) -> WallId {
  WallId { room, wall: if room == @front { @front_wall } else { @back_wall } }
}

// The part of one of its two rooms that the portal is in.
pub fn Portal.part_in(self, room: RoomId) -> Part {
  if room == @front { :body } else { @back_wall.part() }
}

// The portal's plane, turned toward one of its two rooms.
pub fn Portal.plane_facing(self, room: RoomId) -> Plane {
  if room == @front { @outline.plane } else { @outline.plane.flipped() }
}

pub fn Portal.room_beyond(self, room: RoomId) -> RoomId {
  if room == @front { @back } else { @front }
}

pub fn Layout.new(tolerance: Tolerance) -> Layout {
  Layout { tolerance, rooms: [], portals: [], is_all_convex: true, bounds: [] }
}

pub fn Layout.add_room(edit self, take body: Body) -> RoomId {
  if body is :plan(_) { @is_all_convex = false }
  @bounds.push(body.bounds())
  @rooms.push(Room { shape: Shape { body }, portals: [] })
  RoomId(@rooms.size - 1)
}

pub fn Layout.add_portal(edit self, one: RoomId, other: RoomId, corners: [Point]) -> PortalId {
  claim if fails { identical(self, old self) }
  claim if succeeds {
    @joins(result, one, other) and Int(result) == old @portals.size
  }

  claim @has_parts_of(old self)

  outline = Polygon(corners, @tolerance)
  (ones, others) = (@walls_under(one, corners, outline), @walls_under(other, corners, outline))

  // Either room may be the one in front. It's whichever way round their walls fit better.
  normal = outline.plane.normal
  as_given = min(best_fit(ones, normal), best_fit(others, -normal))
  swapped = min(best_fit(others, normal), best_fit(ones, -normal))
  if one == other or max(as_given, swapped) <= least_fit { fail Problem.not_between_rooms }

  (front, back) = if as_given >= swapped { (one, other) } else { (other, one) }
  (fronts, backs) = if as_given >= swapped { (ones, others) } else { (others, ones) }
  (front_wall, back_wall) = (@best_wall(front, fronts, normal), @best_wall(back, backs, -normal))
  @join(Portal { outline, front, back, front_wall, back_wall })
}

pub fn Layout.add_doorway(
  edit self,
  one: RoomId,
  other: RoomId,
  corners: [Point],
  thickest: F64,
) -> PortalId {
  claim if fails { identical(self, old self) }
  claim if succeeds {
    @joins(result, one, other) and Int(result) == old @portals.size
  }

  claim @has_parts_of(old self)

  if not (thickest >= 0.0) { fail Problem.bad_thickness }

  opening = Polygon(corners, @tolerance)
  walls = @walls_under(one, corners, opening)
  if one == other { fail Problem.not_between_rooms }
  if not @rooms[other].shape.body.walls_under(corners, opening, @tolerance).is_empty() {
    return @add_portal(one, other, corners)
  }

  (recess, inward) = @recess_behind(opening, walls, other, thickest)
  for room in [one, other] {
    if @rooms[room].shape.recesses.any(near => near.touches(recess, @tolerance)) {
      fail Problem.touches_recess
    }
  }

  (outline, front_wall) = (opening.turned_toward(inward), @best_wall(one, walls, inward))
  back_wall = RoomWall.end_of_recess(@rooms[other].shape.recesses.size)
  @is_all_convex = false
  @bounds[Int(other)] = @bounds[Int(other)].union(recess.body.bounds())
  @rooms[other].shape.recesses.push(recess)
  @join(Portal { outline, front: one, back: other, front_wall, back_wall })
}

// Tries each wall that an opening is in, the best fit first. Returns that wall's normal too.
fn Layout.recess_behind(
  self,
  opening: Polygon,
  walls: [Plane],
  room: RoomId,
  thickest: F64,
) -> (Recess, Point) fails Problem {
  fits = walls.map(wall => (wall.normal.dot(opening.plane.normal).abs(), wall.normal))
  for (fit, inward) in fits.sorted_by(each => -each.0) {
    if fit > least_fit
        and Recess.toward(@rooms[room].shape.body, opening, -inward, thickest, @tolerance)
          is some(recess) {
      return (recess, inward)
    }
  }

  fail :misses_room
}

fn Layout.join(edit self, take portal: Portal) -> PortalId {
  proved require portal.front != portal.back

  claim Int(result) == old @portals.size and identical(@portals, old @portals + [old portal])
  claim @rooms.size == old @rooms.size and identical(@tolerance, old @tolerance)
  claim identical(@bounds, old @bounds)
  claim every i, room in @rooms { identical(room.shape, (old @rooms)[i].shape) }

  id = PortalId(@portals.size)
  (front, back) = (portal.front, portal.back)
  @portals.push(portal)
  @rooms[front].portals.push(id)
  @rooms[back].portals.push(id)
  id
}

fn Layout.walls_under(self, room: RoomId, corners: [Point], outline: Polygon) -> List<Plane>
    fails Problem {
  walls = @rooms[room].shape.body.walls_under(corners, outline, @tolerance)
  if walls.is_empty() { fail :not_on_wall }
  walls
}

fn best_fit(walls: [Plane], normal: Point) -> F64 {
  walls.map(wall => wall.normal.dot(normal)).max() else panic("a portal is on some wall")
}

// Whichever of these walls of a room faces most nearly along a normal.
fn Layout.best_wall(self, room: RoomId, walls: [Plane], normal: Point) -> RoomWall {
  best = walls.max_by(wall => wall.normal.dot(normal)) else panic("a portal is on some wall")
  :of_body(@rooms[room].shape.body.walls().find(best) else panic("it's one of the room's walls"))
}

// Tries the walls of one of its rooms that a portal is in. There are several if a wall has several
// faces. A move asks at every portal, so in a convex room this makes no list.
pub inline fn Layout.any_wall_around(
  self,
  id: PortalId,
  room: RoomId,
  test: fn(Plane) -> Bool,
) -> Bool {
  portal = @portals[id]
  corners = portal.outline.corners
  inward = portal.plane_facing(room).normal
  match @body_of(room, portal.part_in(room)) {
    :convex(shape) =>
      shape.walls.any(wall => is_around(wall, corners, inward, @tolerance) and test(wall))
    :plan(shape) => walls_around(shape, corners, inward, @tolerance).any(test)
  }
}

pub fn Layout.body_of(self, room: RoomId, part: Part) -> read Body {
  @rooms[room].shape.body_of(part)
}

pub fn Layout.recess_of(self, id: PortalId) -> read Recess {
  :end_of_recess(number) = @portals[id].back_wall else panic("the portal has a recess")
  @rooms[@portals[id].back].shape.recesses[number]
}

pub fn Layout.is_convex(self, room: RoomId) -> Bool { @rooms[room].shape.is_convex() }

pub fn Layout.convex_shape(self, room: RoomId) -> Frozen<Polyhedron>? {
  if @is_convex(room) and @rooms[room].shape.body is :convex(shape) { shape } else { none }
}

// The most portals that a straight line can pass. It can't come back to a convex room, or to any
// portal.
pub fn Layout.longest_route(self) -> Int {
  claim result >= @rooms.size
  claim every room in @rooms { room.shape.is_convex() or result >= @portals.size }

  if @is_all_convex { @rooms.size } else { max(@rooms.size, @portals.size) }
}

pub inline fn Layout.holds(self, room: RoomId, point: Point) -> Bool {
  claim result == any part: Part { @part_holds(room, part, point) }

  @bounds[Int(room)].holds(point) and @rooms[room].shape.holds(point, @tolerance)
}

pub fn Layout.part_holds(self, room: RoomId, part: Part, point: Point) -> Bool {
  claim if result and @body_of(room, part) is :convex(shape) {
    every wall in shape.walls { wall.depth(point) >= -@tolerance }
  }

  @bounds[Int(room)].holds(point) and @rooms[room].shape.part_holds(part, point, @tolerance)
}

pub fn Layout.depth(self, room: RoomId, point: Point) -> F64 {
  @rooms[room].shape.depth(point, @tolerance)
}

pub fn Layout.is_in_doorway(self, portal: PortalId, point: Point) -> Bool {
  outline = @portals[portal].outline
  outline.is_near(point, outline.doorway_margin(@tolerance))
}

// Whether a portal is so nearly edge-on to an eye that its wall might face the other way.
pub fn Layout.is_edge_on(self, portal: PortalId, eye: Point) -> Bool {
  outline = @portals[portal].outline
  outline.could_tilt_to(eye, outline.doorway_margin(@tolerance))
}

// Of the rooms that hold the point, returns the one that it's deepest inside, or the first of
// those.
fn Layout.best_room(self, rooms: [RoomId], point: Point) -> RoomId? {
  claim if result is some(room) { @holds(room, point) and rooms.has(room) }
  claim (result is none) == every room in rooms { not @holds(room, point) }

  holders = rooms.filter(room => @holds(room, point))
  holders.max_by(room => @depth(room, point))
}

// Chooses among all the rooms that hold the point, and prefers those that have it in a doorway. A
// threshold is also on the ceiling of the room below, from where the door can't be seen.
pub fn Layout.room_at(self, point: Point) -> RoomId? {
  claim every room: RoomId, id: PortalId {
    if lists(@rooms, room, id) and @holds(room, point) and @is_in_doorway(id, point) {
      result is some(chosen) and any own in @rooms[chosen].portals { @is_in_doorway(own, point) }
    }
  }

  holders = @holders_of(point)
  with_doorway = holders.filter(room => @has_doorway_at(room, point))
  @best_room(if with_doorway.is_empty() { holders } else { with_doorway }, point)
}

fn Layout.holders_of(self, point: Point) -> List<RoomId> {
  claim every room: RoomId {
    result.has(room) == (Int(room) < @rooms.size and @holds(room, point))
  }

  var holders = List<RoomId>()
  for i in 0..@rooms.size {
    if @holds(RoomId(i), point) { holders.push(RoomId(i)) }
  }

  holders
}

fn Layout.has_doorway_at(self, room: RoomId, point: Point) -> Bool {
  @rooms[room].portals.any(id => @is_in_doorway(id, point))
}

// Whether a portal is one of a room's own.
pub spec fn lists(rooms: [Room], room: RoomId, id: PortalId) -> Bool {
  Int(room) < rooms.size and rooms[Int(room)].portals.has(id)
}

// Whether a portal is between these two rooms, in either order.
pub spec fn Layout.joins(self, id: PortalId, one: RoomId, other: RoomId) -> Bool {
  Int(id) < @portals.size
    and ((@portals[id].front == one and @portals[id].back == other)
      or (@portals[id].front == other and @portals[id].back == one))
}

// Whether the rooms are those of an earlier layout, with perhaps more recesses.
pub spec fn Layout.has_parts_of(self, earlier: Layout) -> Bool {
  identical(@tolerance, earlier.tolerance)
    and @rooms.size == earlier.rooms.size
    and every i, room in earlier.rooms {
      shape = @rooms[i].shape
      identical(shape.body, room.shape.body)
        and every point: Point {
          if earlier.bounds[i].holds(point) { @bounds[i].holds(point) }
        }
        and shape.recesses.size >= room.shape.recesses.size
        and every number, recess in room.shape.recesses {
          identical(shape.recesses[number], recess)
        }
    }
}

// Whether every portal that leads out of a group of rooms is shut.
pub spec fn Layout.is_sealed(self, shut: Set<PortalId>, group: Set<RoomId>) -> Bool {
  every id: PortalId {
    if Int(id) < @portals.size and group.has(@portals[id].front) != group.has(@portals[id].back) {
      shut.has(id)
    }
  }
}
