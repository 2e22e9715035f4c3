// Why a shape, a position or a view was refused.

pub type Problem =
  | out_of_range
  | too_thin
  | not_flat
  | not_convex
  | not_closed
  | touches_itself
  | hole_not_inside
  | holes_touch
  | not_on_wall
  | not_between_rooms
  | bad_thickness
  | misses_room
  | touches_recess
  | bad_direction
  | bad_field_of_view
  | bad_clearance

pub Problem is Shown {
  fn text(self) -> Text {
    match self {
      :out_of_range => "a coordinate isn't a number within 1e12 times the tolerance of 0"
      :too_thin => "the shape is no thicker than the tolerance"
      :not_flat => "a corner is farther than the tolerance from the plane of the others"
      :not_convex => "the shape isn't convex"
      :not_closed => "the faces leave a gap"
      :touches_itself => "an outline or a hole crosses or touches itself"
      :hole_not_inside => "a hole touches the outline, or isn't wholly inside it"
      :holes_touch => "two holes overlap or touch"
      :not_on_wall => "the portal isn't within the tolerance of a wall of each room"
      :not_between_rooms => "both rooms are on the same side of the portal"
      :bad_thickness => "the thickest that a wall may be has to be 0 or more"
      :misses_room =>
        "the doorway doesn't all land on one wall of the second room, within the thickness"
      :touches_recess => "the doorway's recess would touch another of either room"
      :bad_direction => "forward and up have to be finite, and neither zero nor parallel"
      :bad_field_of_view =>
        "the angle has to be between 0 and pi, and the aspect positive and finite"
      :bad_clearance => "a move's clearance has to be finite, and 0 or more"
    }
  }
}
