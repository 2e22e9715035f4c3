// Why a shape, a position or a view was refused.

pub type Problem = out_of_range | too_thin | not_flat | not_convex | not_closed

pub Problem is Shown {
  fn text(self) -> Text {
    match self {
      :out_of_range => "a coordinate isn't a number within 1e12 times the tolerance of 0"
      :too_thin => "the shape is no thicker than the tolerance"
      :not_flat => "a corner is farther than the tolerance from the plane of the others"
      :not_convex => "the shape isn't convex"
      :not_closed => "the faces leave a gap"
    }
  }
}
