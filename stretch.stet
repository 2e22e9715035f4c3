// How a beam gets across a room that isn't convex.

import ./beam { Beam, Camera, Outlined, Side }
import ./geometry/basics { Bounds, Plane, Point }
import ./geometry/body { pierced_walls }
import ./geometry/clipping { middle }
import ./geometry/extrusion { Extrusion }
import ./geometry/polygon { Polygon }
import ./geometry/wedges { Wedge, unhidden, wedges }
import ./layout { Layout, PortalId, RoomId }

// The sight lines of a beam, while they're in one room.
pub data Stretch {
  room: RoomId,
  sides: List<Side>,
  normals: List<Point>,

  // The plane that they come in by, which faces the room. It's none if they start at the eye.
  near: Plane?,

  // What the room's walls leave of them.
  wedges: List<Wedge>,
}

pub fn stretches(layout: Layout, camera: Camera, beam: Beam) -> List<Stretch> {
  :plan(shape) = layout.rooms[beam.room].shape.body else panic("the room isn't convex")
  near = beam.entry.map(id => layout.portals[id].plane_facing(beam.room))
  found = match beam.entry {
    some(id) => {
      pierced = walls_pierced_by(layout, beam.room, shape, id)
      wedges(shape, camera.eye, layout.portals[id].outline.corners, pierced, layout.tolerance)
    }
    none => {
      doors = layout.rooms[beam.room].portals.filter(id => layout.is_in_doorway(id, camera.eye))
      pierced = doors.flat_map(id => walls_pierced_by(layout, beam.room, shape, id))
      wedges(shape, camera.eye, [], pierced, layout.tolerance)
    }
  }

  normals = beam.normals(layout, camera.eye)
  [Stretch { room: beam.room, sides: beam.sides, normals, near, wedges: found }]
}

fn walls_pierced_by(layout: Layout, room: RoomId, shape: Extrusion, id: PortalId) -> List<Size> {
  portal = layout.portals[id]
  pierced_walls(shape, portal.outline.corners, portal.plane_facing(room).normal, layout.tolerance)
}

// Returns the convex parts of an opening that the stretch leaves by. `plane` is the opening's own,
// facing the room, and `name` names its edges.
pub fn Stretch.parts_of(
  self,
  layout: Layout,
  camera: Camera,
  outline: Polygon,
  plane: Plane,
  name: fn(Size) -> Side,
) -> List<Outlined> {
  whole = camera.clipped(outline, plane, @sides, @normals, name)
  if whole.is_empty() { return [] }

  // The lines may have passed it before they came in, in another wing of the room.
  margin = 2.0 * layout.tolerance + outline.warp
  if @near is some(near) and near.depth(camera.eye + middle(whole)) < -margin { return [] }

  :plan(shape) = layout.rooms[@room].shape.body else return [whole]
  unhidden(shape, camera.eye, @wedges, whole, margin, flank => some(Side.flank(@room, flank)))
}

// A convex piece of what's seen of a room: all that's in the bounds, and in front of the planes.
pub data Patch { bounds: Bounds, planes: List<Plane> }

// Returns all that a beam shows of its room, apart from the sides of the view.
pub fn patches(layout: Layout, camera: Camera, beam: Beam) -> List<Patch> {
  stretches(layout, camera, beam).flat_map(stretch => stretch.patches(layout, camera.eye))
}

fn Stretch.patches(self, layout: Layout, eye: Point) -> List<Patch> {
  var planes = @normals.map(normal => Plane { point: eye, normal })
  if @near is some(near) { planes.push(near) }

  :plan(shape) = layout.rooms[@room].shape.body else panic("the room isn't convex")
  @wedges.filter_map(wedge => {
    flanks =
      [wedge.right, wedge.left].map(flank => Plane { point: eye, normal: flank.normal(shape, eye) })
    ends = [shape.walls[wedge.wall].plane, shape.floor, shape.ceiling]
    Patch { bounds: try wedge.bounds.overlap(shape.bounds), planes: flanks + ends + planes }
  })
}
