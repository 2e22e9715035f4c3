// How a beam gets across a room that isn't convex, since it has inner corners, holes or recesses.

import ./aperture { Aperture }
import ./beam { Beam, Camera, Outlined }
import ./geometry/basics { Bounds, Plane, Point }
import ./geometry/body { pierced_walls }
import ./geometry/clipping { middle }
import ./geometry/extrusion { Extrusion }
import ./geometry/shape { Part }
import ./geometry/wedges { Wedge, unhidden, wedges }
import ./layout { Layout, PortalId, RoomId }
import ./side { Side, normals_of }

// The sight lines of a beam, while they're in one part of a room.
pub data Stretch {
  room: RoomId,
  part: Part,
  sides: List<Side>,
  normals: List<Point>,

  // The plane that they come in by, which faces the room. It's none if they start at the eye.
  near: Plane?,

  // What the walls leave of them, if the part is a floor plan.
  wedges: List<Wedge>,
}

// A straight line may come out of a recess, cross the body and go into another recess, but no more.
pub fn stretches(layout: Layout, camera: Camera, beam: Beam) -> List<Stretch> {
  inlet = if beam.entry is some(id) { some(Aperture.into(layout, beam.room, id)) } else { none }
  var all: List<Stretch> = [Stretch(layout, camera, beam.room, beam.part, beam.sides, inlet)]
  for id in layout.rooms[beam.room].portals {
    if beam.part is not :body and layout.portals[id].part_in(beam.room) == beam.part {
      all += all[0].past_mouth(layout, camera, id)
    }
  }

  var ends = List<Stretch>()
  for id in layout.rooms[beam.room].portals {
    part = layout.portals[id].part_in(beam.room)
    if part is not :body and part != beam.part and all.last() is some(body) and body.part is :body {
      ends += body.past_mouth(layout, camera, id)
    }
  }

  all + ends
}

// The lines come in by the inlet, or start at the eye if there's none.
fn Stretch.new(
  layout: Layout,
  camera: Camera,
  room: RoomId,
  part: Part,
  take sides: List<Side>,
  inlet: Aperture?,
) -> Stretch {
  normals = normals_of(sides, layout, camera.eye)
  found = match layout.body_of(room, part) {
    :convex(_) => List<Wedge>()
    :plan(shape) => match inlet {
      some(aperture) => {
        entry = lit_corners(camera, aperture, sides, normals)
        pierced =
          pierced_walls(shape, aperture.outline.corners, aperture.back().normal, layout.tolerance)
        wedges(shape, camera.eye, entry, pierced, layout.tolerance)
      }
      none => {
        pierced = open_walls_at(layout, room, shape, camera.eye)
        wedges(shape, camera.eye, [], pierced, layout.tolerance)
      }
    }
  }

  Stretch { room, part, sides, normals, near: inlet?.back(), wedges: found }
}

// Where the lines come in, relative to the eye. Many thin beams may come in by one wide portal, and
// each needs only its own few wedges. Rounding may leave nothing of the very thinnest.
fn lit_corners(camera: Camera, inlet: Aperture, sides: [Side], normals: [Point]) -> List<Point> {
  lit = camera.clipped(inlet, sides, normals)
  if lit.is_empty() {
    return inlet.outline.corners.map(corner => corner - camera.eye)
  }

  lit.map(corner => corner.at)
}

// The walls of the doorways and the mouths that an eye is in. It may be behind them.
fn open_walls_at(layout: Layout, room: RoomId, shape: Extrusion, eye: Point) -> List<Size> {
  var walls = List<Size>()
  for id in layout.rooms[room].portals {
    if layout.is_in_doorway(id, eye) {
      portal = layout.portals[id]
      walls += pierced_walls(
        shape,
        portal.outline.corners,
        portal.plane_facing(room).normal,
        layout.tolerance,
      )
    }
  }

  for recess in layout.rooms[room].shape.recesses {
    if recess.has_in_mouth(eye, layout.tolerance) {
      walls += pierced_walls(shape, recess.mouth.corners, recess.landing.normal, layout.tolerance)
    }
  }

  walls
}

// What goes on through the mouth of a portal's recess, either into the recess or out of it.
fn Stretch.past_mouth(self, layout: Layout, camera: Camera, id: PortalId) -> List<Stretch> {
  recess = layout.recess_of(id)
  (part, front) = if @part is :body {
    (layout.portals[id].back_wall.part(), recess.landing)
  } else {
    (Part.body, recess.landing.flipped())
  }

  // Like a doorway, a mouth that the eye is in narrows nothing.
  if @near is none and recess.has_in_mouth(camera.eye, layout.tolerance) {
    return [Stretch(layout, camera, @room, part, @sides, none)]
  }

  if @near is none
      and part is :body
      and recess.widened_mouth(camera.eye, layout.tolerance) is some(outline) {
    facing = outline.plane.turned_toward(front.normal)
    widened = Aperture { portal: id, kind: :widened_mouth, outline, front: facing }
    return @past(layout, camera, widened, part)
  }

  @past(layout, camera, Aperture { portal: id, kind: :mouth, outline: recess.mouth, front }, part)
}

// What goes on through a mouth, into another part of the room.
fn Stretch.past(
  self,
  layout: Layout,
  camera: Camera,
  mouth: Aperture,
  part: Part,
) -> List<Stretch> {
  @parts_of(layout, camera, mouth).map(corners => {
    Stretch(layout, camera, @room, part, corners.filter_map(corner => corner.side), mouth)
  })
}

// Returns the convex parts of an aperture that the stretch leaves by.
pub fn Stretch.parts_of(
  self,
  layout: Layout,
  camera: Camera,
  aperture: Aperture,
) -> List<Outlined> {
  whole = camera.clipped(aperture, @sides, @normals)
  if whole.is_empty() { return [] }

  // The lines may have passed it before they came in, in another wing of the room.
  margin = aperture.outline.doorway_margin(layout.tolerance)
  if @near is some(near) and near.depth(camera.eye + middle(whole)) < -margin { return [] }

  :plan(shape) = layout.body_of(@room, @part) else return [whole]
  unhidden(shape, camera.eye, @wedges, whole, margin, flank => some(Side.flank(@room, flank)))
}

// A convex piece of what's seen of a room: all that's in the bounds, and in front of the planes.
pub data Patch { bounds: Bounds, planes: List<Plane> }

// Returns all that a beam shows of its room, apart from the sides of the view.
pub fn patches(layout: Layout, camera: Camera, beam: Beam) -> List<Patch> {
  stretches(layout, camera, beam).flat_map(stretch => stretch.patches(layout, camera.eye))
}

fn Stretch.patches(self, layout: Layout, eye: Point) -> List<Patch> {
  var planes = @normals.map(normal => Plane { point: eye, normal })
  if @near is some(near) { planes.push(near) }

  match layout.body_of(@room, @part) {
    :convex(shape) => [Patch { bounds: shape.bounds, planes: shape.walls + planes }]
    :plan(shape) => @wedges.filter_map(wedge => {
      flanks = wedge.flanks().map(flank => Plane { point: eye, normal: flank.normal(shape, eye) })

      ends = [shape.walls[wedge.wall].plane, shape.floor, shape.ceiling]
      Patch { bounds: try wedge.bounds.overlap(shape.bounds), planes: flanks + ends + planes }
    })
  }
}
