// Works out what a floor plan's own walls hide. In the plan, the sight lines fan out from the eye,
// and each wedge of the fan ends on one wall.

import ./basics { Bounds, Point, Tolerance }
import ./clipping { Corner, clip, middle }
import ./extrusion { Extrusion }
import ./fan { Fan, Window }
import ./flank { Bearing, Flank, flanks_between }
import ./leeway { Leeway }

// The sight lines that end on one wall, or on the floor or the ceiling before it.
pub data Wedge { right: Bearing, left: Bearing, angle: F64, wall: Size, bounds: Bounds }

pub fn Wedge.flanks(self) -> [Flank; 2] { flanks_between(@right, @left) }

// Returns the wedges in counterclockwise order. The sight lines come into the room by the polygon
// that has the corners `entry`, relative to the eye, or start at the eye if that's empty. They may
// come in from behind the walls in `pierced`.
pub fn wedges(
  room: Extrusion,
  eye: Point,
  entry: [Point],
  pierced: [Size],
  tolerance: Tolerance,
) -> List<Wedge> {
  window = Window(entry.map(corner => room.axes.plot(corner)))
  leeway = if window.is_all_round() {
    Leeway.at_eye(room, eye, pierced)
  } else {
    Leeway.at_opening(pierced)
  }

  fan = Fan(room, eye, window, leeway.limits())
  ends = fan.ends(room, window, leeway)

  // Begin where the wall changes, so that no wedge is cut in two.
  count = ends.size
  start =
    List.filled_by(count, i => i).find_where(i => ends[i] != ends[(i + count - 1) % count]) else 0
  var found = List<Wedge>(), first = start, angle = 0.0
  for step in start..start + count {
    (at, next) = (step % count, (step + 1) % count)
    angle += fan.width(at)
    if ends[next] == ends[at] and next != start { continue }

    if ends[at] is some(wall) {
      (right, left) = (fan.spokes[first].bearing, fan.spokes[next].bearing)
      found.push(Wedge {
        right,
        left,
        angle,
        wall,
        bounds: fan.bounds(room, eye, wall, [right, left], tolerance),
      })
    }

    (first, angle) = (next, 0.0)
  }

  found
}

// Two flanks only bound a wedge that's under half a turn. This is in radians, and is far enough
// under that for rounding not to matter.
const widest_run = 3.0

// Returns the convex parts of a polygon that no wall hides. The polygon is in the room's surface,
// to within the margin, so in one wedge it's either all hidden or not at all. Its corners are
// relative to the eye, and `name` names the edges that the walls give it.
pub fn unhidden<Name: Plain>(
  room: Extrusion,
  eye: Point,
  all: [Wedge],
  corners: [Corner<Name>],
  margin: F64,
  name: fn(Flank) -> Name,
) -> List<List<Corner<Name>>> {
  bounds = Bounds.around(corners.map(corner => eye + corner.at), margin)

  // Neighbors are joined, for as long as they're convex together.
  var runs = List<Wedge>()
  for wedge in all {
    if wedge.bounds.overlap(bounds) is none { continue }

    part = clip_to(wedge, room, eye, corners, name)
    if not part.is_empty() {
      (wall, spot) = (room.walls[wedge.wall], eye + middle(part))
      if wall.plane.depth(spot) < 0.0 and wall.distance(spot) > margin { continue }
    }

    if edit runs.last() is some(run)
        and run.left == wedge.right
        and run.angle + wedge.angle < widest_run {
      run.left = wedge.left
      run.angle += wedge.angle
    } else if not part.is_empty() {
      runs.push(wedge)
    }
  }

  runs.map(run => clip_to(run, room, eye, corners, name)).filter(part => not part.is_empty())
}

fn clip_to<Name: Plain>(
  wedge: Wedge,
  room: Extrusion,
  eye: Point,
  corners: [Corner<Name>],
  name: fn(Flank) -> Name,
) -> List<Corner<Name>> {
  var part = copy corners
  for flank in wedge.flanks() { clip(edit part, flank.normal(room, eye), name(flank)) }
  part
}
