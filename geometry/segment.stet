// Straight lines between two points: the edges of shapes, and the paths of moves.

import ./basics { Bounds, Plane, Point, unit }

pub data Segment { from: Point, to: Point }

// The edges of a closed outline. Edge i runs from corner i to the next.
pub fn edges_of(corners: [Point]) -> List<Segment> {
  List.filled_by(corners.size, i => {
    Segment { from: corners[i], to: corners[(i + 1) % corners.size] }
  })
}

pub fn Segment.at(self, fraction: F64) -> Point { @from + (@to - @from) * fraction }

// The ends have to differ. The step is scaled first, since the square of a tiny one would vanish.
pub fn Segment.direction(self) -> Point {
  step = @to - @from
  unit(step / step.max_abs_component())
}

// How much of the segment comes before it passes behind a plane, if it does. One that starts behind
// the plane, and goes farther, passes it at once.
pub fn Segment.fraction_before(self, plane: Plane) -> F64? {
  (start, end) = (plane.depth(@from), plane.depth(@to))
  if end >= 0.0 or end >= start { return none }
  if start <= 0.0 { 0.0 } else { start / (start - end) }
}

// Part of a segment, as fractions of its length.
pub data Span { start: F64, end: F64 }

// The part of the segment, from a fraction on, that's no more than the margin behind any plane.
pub fn Segment.span_within(self, planes: [Plane], margin: F64, from: F64 = 0.0) -> Span? {
  var start = from, end = 1.0
  for plane in planes {
    (first, last) = (plane.depth(@from) + margin, plane.depth(@to) + margin)
    if first < 0.0 and last < 0.0 { return none }
    if first < 0.0 { start = max(start, first / (first - last)) }
    if last < 0.0 { end = min(end, first / (first - last)) }
  }

  if start <= end { Span { start, end } } else { none }
}

pub fn Segment.distance(self, point: Point) -> F64 {
  (step, offset) = (@to - @from, point - @from)
  ahead = offset.dot(step)
  if ahead <= 0.0 { return offset.length() }
  if ahead >= step.length_squared() { return (point - @to).length() }

  (offset - step * (ahead / step.length_squared())).length()
}

// The least distance between two segments. It's from an end of one, or where their lines pass.
pub fn Segment.gap(self, other: Segment) -> F64 {
  at_ends = min(
    min(@distance(other.from), @distance(other.to)),
    min(other.distance(@from), other.distance(@to)),
  )

  step = other.to - other.from
  across = (@to - @from).cross(step)
  passing = (other.from - @from).cross(step).dot(across) / across.length_squared()
  if 0.0 < passing < 1.0 { min(at_ends, other.distance(@at(passing))) } else { at_ends }
}

// Calls `visit` with the positions of each two segments that are within reach of each other, and
// their gap. It sweeps along the axis that they're most spread out on.
pub fn for_near_pairs<E>(segments: [Segment], reach: F64, visit: fn(Size, Size, F64) fails E)
    fails E {
  boxes = segments.map(segment => Bounds.around([segment.from, segment.to], reach))
  whole = Bounds.around(segments.map(segment => segment.from), 0.0)
  axis = (whole.high - whole.low).dominant_axis()
  order = List.filled_by(segments.size, i => i).sorted_by(i => boxes[i].low.component(axis))
  for at, one in order {
    for other in order[at + 1..] {
      if boxes[other].low.component(axis) > boxes[one].high.component(axis) { break }
      if boxes[one].overlap(boxes[other]) is none { continue }

      gap = segments[one].gap(segments[other])
      if gap <= reach { visit(one, other, gap) }
    }
  }
}
