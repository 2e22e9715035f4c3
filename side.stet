// The planes through the eye that bound a beam.

import ./geometry/basics { Point }
import ./geometry/clipping { side_through }
import ./geometry/flank { Flank }
import ./geometry/polygon { Polygon }
import ./layout { Layout, PortalId, RoomId }

// A side is named, and not stored as numbers, so that rounding doesn't build up from room to room,
// and two beams that are the same compare equal. A large look is limited by memory, so each case is
// kept to an id and one word.
pub type Side =
  // An edge of a portal, or of the mouth of its recess, by its number.
  | frame(PortalId, Size)
  | mouth(PortalId, Size)
  // An edge of that mouth, as it's widened for an eye that's behind a side of the recess.
  | widened_mouth(PortalId, Size)
  // Where a floor plan's walls cut the lines off.
  | flank(RoomId, Flank)

// The sides' unit normals, which face inward.
pub fn normals_of(sides: [Side], layout: Layout, eye: Point) -> List<Point> {
  var widened = Map<PortalId, Polygon>()
  sides.map(side => match side {
    :frame(portal, edge) => edge_normal(layout.portals[portal].outline, edge, eye)
    :mouth(portal, edge) => edge_normal(layout.recess_of(portal).mouth, edge, eye)
    :widened_mouth(portal, edge) => {
      outline = widened.get_or_insert_by(portal, () => {
        layout.recess_of(portal).widened_mouth(eye, layout.tolerance) else panic("it was widened")
      })

      edge_normal(outline, edge, eye)
    }
    :flank(room, flank) => {
      :plan(shape) = layout.rooms[room].shape.body else panic("only a floor plan has flanks")
      flank.normal(shape, eye)
    }
  })
}

fn edge_normal(outline: Polygon, edge: Size, eye: Point) -> Point {
  side_through(eye, outline.plane, outline.edges[edge])
}
