// What may be visible from one place.

import ./beam { Beam, Camera, Opening }
import ./geometry/basics { Bounds, Plane, Point, Tolerance }
import ./geometry/polyhedron { Polyhedron }
import ./layout { Layout, RoomId }
import ./search { Found }
import ./stretch { Patch, patches }

// It doesn't change when the space does, so look again after a portal opens or shuts.
pub type Sight { camera: Camera, tolerance: Tolerance, glimpses: Map<RoomId, Glimpse> }

// What's seen of one room.
type Glimpse { bounds: Bounds, openings: List<Opening>, extent: Extent }

type Extent =
  // A convex room's shape, and the normals of each beam that reaches it.
  | pyramids(Frozen<Polyhedron>, List<List<Point>>)
  // What those beams show of any other room.
  | patches(List<Patch>)

// Nothing of the room is seen yet.
fn Glimpse.new(layout: Layout, room: RoomId) -> Glimpse {
  extent: Extent = match layout.convex_shape(room) {
    some(shape) => :pyramids(shape, [])
    none => :patches([])
  }

  Glimpse { bounds: layout.bounds[Int(room)], openings: [], extent }
}

fn Glimpse.add(edit self, layout: Layout, camera: Camera, beam: Beam) {
  match edit @extent {
    :pyramids(_, all) => all.push(beam.normals(layout, camera.eye))
    :patches(all) => all.append(patches(layout, camera, beam))
  }
}

internal fn Sight.new(layout: Layout, camera: Camera, take found: Found) -> Sight {
  claim every room: RoomId {
    result.reaches(room) == any beam: Beam { (old found).beams.has(beam) and beam.room == room }
  }

  claim every room: RoomId {
    identical(
      result.openings_into(room),
      (old found).openings.filter(opening => opening.into == room),
    )
  }

  // The box test is given every beam.
  claim every beam in (old found).beams {
    if layout.is_convex(beam.room) {
      result.has_pyramid(beam.room, beam.normals(layout, camera.eye))
    } else {
      every patch in patches(layout, camera, beam) { result.has_patch(beam.room, patch) }
    }
  }

  var glimpses = Map<RoomId, Glimpse>()
  for beam in found.beams {
    // Each glimpse is of its room's kind.
    invariant every room, glimpse in glimpses {
      (glimpse.extent is :pyramids(_, _)) == layout.is_convex(room)
    }

    edit glimpse = glimpses.get_or_insert_by(beam.room, () => Glimpse(layout, beam.room))
    glimpse.add(layout, camera, beam)
  }

  spec all = found.openings
  for at, opening in take found.openings {
    // Each room has its share of the openings so far.
    invariant every room, glimpse in glimpses {
      identical(glimpse.openings, all[..at].filter(each => each.into == room))
    }

    invariant every each in all[..at] { glimpses.has(each.into) }

    glimpses[opening.into].openings.push(opening)
  }

  Sight { camera, tolerance: layout.tolerance, glimpses }
}

spec fn Sight.has_pyramid(self, room: RoomId, normals: [Point]) -> Bool {
  @glimpses.get(room) is some(glimpse)
    and glimpse.extent is :pyramids(_, all)
    and any pyramid in all { identical(pyramid[..], normals) }
}

spec fn Sight.has_patch(self, room: RoomId, patch: Patch) -> Bool {
  @glimpses.get(room) is some(glimpse)
    and glimpse.extent is :patches(all)
    and any kept in all { identical(kept, patch) }
}

// The rooms that may be visible. The viewer's own comes first, and the rest are in order of how few
// portals lead to them.
pub fn Sight.rooms(self) -> List<RoomId> {
  claim every room: RoomId { result.has(room) == @reaches(room) }

  @glimpses.keys()
}

pub fn Sight.reaches(self, room: RoomId) -> Bool { @glimpses.has(room) }

// The clipped openings that a room is seen through. One portal can give several, if it's seen by
// several routes, or in several parts. The viewer's own room needs none, but has those that a
// sight line comes back by.
pub fn Sight.openings_into(self, room: RoomId) -> [Opening] {
  glimpse = @glimpses.get(room) else return []
  glimpse.openings
}

// Whether any of an axis-aligned box might show, given two of its opposite corners. It may be in
// several rooms, and may be flat, a point or infinite. False means that it's certainly hidden.
pub fn Sight.might_show(self, corner: Point, opposite: Point) -> Bool {
  box = box_between(corner, opposite)
  @glimpses.any((_, glimpse) => @might_show_through(glimpse, box))
}

// The same, for just the part of the box that's in one room. This is quicker, if you know which
// room an object is in.
pub fn Sight.might_show_in(self, room: RoomId, corner: Point, opposite: Point) -> Bool {
  @glimpses.get(room) is some(glimpse)
    and @might_show_through(glimpse, box_between(corner, opposite))
}

fn Sight.might_show_through(self, glimpse: Glimpse, box: Bounds) -> Bool {
  part = glimpse.bounds.overlap(box) else return false
  match glimpse.extent {
    :pyramids(shape, all) => @might_show_within(shape, all, part)
    :patches(all) => all.any(patch => @might_show_on(patch, part))
  }
}

// A box is hidden if it's all behind a wall of the room, a side of the view, or a side of every
// beam.
fn Sight.might_show_within(self, shape: Polyhedron, pyramids: [List<Point>], box: Bounds) -> Bool {
  not shape.walls.any(wall => @is_behind(box, wall))
    and @might_meet(box, @camera.view.sides)
    and pyramids.any(normals => @might_meet(box, normals))
}

fn Sight.might_show_on(self, patch: Patch, box: Bounds) -> Bool {
  part = patch.bounds.overlap(box) else return false
  not patch.planes.any(plane => @is_behind(part, plane)) and @might_meet(part, @camera.view.sides)
}

fn Sight.might_meet(self, box: Bounds, pyramid: [Point]) -> Bool {
  not pyramid.any(normal => @is_behind(box, Plane { point: @camera.eye, normal }))
}

fn Sight.is_behind(self, box: Bounds, plane: Plane) -> Bool {
  plane.depth(box.corner_toward(plane.normal)) < -@tolerance
}

// A NaN leaves the box unbounded along its axis, so that it can't hide anything. It's replaced
// first, since `min` and `max` would pass over it.
fn box_between(corner: Point, opposite: Point) -> Bounds {
  far = F64.infinity()
  Bounds {
    low: replace_nans(corner, -far).min(replace_nans(opposite, -far)),
    high: replace_nans(corner, far).max(replace_nans(opposite, far)),
  }
}

fn replace_nans(point: Point, value: F64) -> Point {
  point.map(x => if x.is_nan() { value } else { x })
}
