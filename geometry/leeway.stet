// Sight lines may start a little behind a floor plan's walls, since an eye or a portal may be off
// by the tolerance. This says which walls give way to them.

import vectors { Vec2 }
import ./basics { Point }
import ./extrusion { Extrusion, WallNumber }
import ./flank { Bearing }

pub type Leeway {
  // The walls of the openings that the lines come in by.
  pierced: [Size],

  // The walls that the eye is on, and those beside them that its lines may come out by.
  touched: List<Size>,
  outlets: List<Outlet>,
}

// For lines that come in from elsewhere.
pub fn Leeway.at_opening(pierced: [Size]) -> Leeway { Leeway { pierced, touched: [], outlets: [] } }

// For lines that start at the eye.
pub fn Leeway.at_eye(room: Extrusion, eye: Point, pierced: [Size]) -> Leeway {
  from pierced

  touched = walls_at(room, eye)
  outlets = touched.flat_map(wall => {
    outlets_from(room, eye, wall, :forward) + outlets_from(room, eye, wall, :backward)
  })

  Leeway { pierced, touched, outlets }
}

// What a wall does to the lines that meet it.
pub type Role =
  // They pass.
  | open
  // It only ends those that would otherwise have no end in the room. That lets an eye on an inner
  // corner see round it, whichever side it's on.
  | last_resort
  // It ends all but those that it lets out.
  | solid

pub fn Leeway.role_of(self, wall: Size, faces_eye: Bool) -> Role {
  if @touched.has(wall) {
    return if faces_eye { :last_resort } else { :open }
  }

  if not faces_eye and @pierced.has(wall) { :open } else { :solid }
}

// Whether a line in this direction comes out of the solid by a wall, and so isn't ended by it.
pub fn Leeway.lets_out(self, wall: Size, ray: Vec2<F64>) -> Bool {
  @outlets.any(outlet => outlet.wall == wall and outlet.inward.dot(ray) > 0.0)
}

// The directions at which the answer of `lets_out` changes.
pub fn Leeway.limits(self) -> List<Bearing> { @outlets.map(outlet => outlet.limit) }

// An eye that's outside the room is on each wall that's within this many times its distance from
// the nearest. It's a little over the square root of 2, so an eye that's no farther from the end of
// a wall than it is behind it is on the next wall too.
const nearly_as_near = 1.5

// The walls that an eye is on. From a doorway, it may be outside the room and every skin.
fn walls_at(room: Extrusion, eye: Point) -> List<Size> {
  if not room.plan_holds(eye) {
    nearest = room.walls.map(wall => wall.distance(eye)).min() else panic("a room has walls")
    return room.wall_numbers().filter(i => room.walls[i].distance(eye) <= nearly_as_near * nearest)
  }

  room.wall_numbers().filter(i => room.walls[i].skin_holds(eye))
}

// A wall that lines may come out by, from an eye that's in the solid behind it. They're those that
// head into the room, by this unit normal. The rest go deeper, and the limit is between the two.
data Outlet { wall: Size, inward: Vec2<F64>, limit: Bearing }

// A way round a ring of walls: the way that they run, or the other.
type Way = forward | backward

// An eye that's behind a wall sees what it would from the wall's face, but a line at a shallow
// angle may pass a corner before it's out. This follows the walls one way, for as long as one could
// come out by them without having gone any deeper.
fn outlets_from(room: Extrusion, eye: Point, touched: Size, way: Way) -> List<Outlet> {
  var found = List<Outlet>(), at = touched, steepest = touched
  for _ in 1..room.walls.size {
    at = if way is :forward { room.walls[at].next } else { room.walls[at].previous }
    wall = room.walls[at]
    if wall.plane.depth(eye) >= 0.0 { break }

    // Where the wall turns into the room, a line has to climb faster than it does.
    (onward, end) = if way is :forward { (wall.along, wall.next) } else { (-wall.along, at) }
    if room.walls[steepest].plane.normal.dot(onward) > 0.0 { steepest = at }

    inward = room.walls[steepest].plane.normal
    number = WallNumber(steepest)
    limit = if way is :forward { Bearing.along(number) } else { Bearing.against(number) }
    found.push(Outlet { wall: at, inward: room.axes.plot(inward), limit })
    if inward.dot(room.walls[end].plane.point - eye) <= 0.0 { break }
  }

  found
}
