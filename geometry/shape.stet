// The whole shape of a room: the body that it was added with, and the recesses of its doorways.

import ./basics { Point, Tolerance }
import ./body { Body }
import ./recess { Recess }

pub data Shape { body: Body, recesses: List<Recess> = [] }

// Recesses are numbered in the order they were added, so a new one changes no other part. Two parts
// are only joined at a recess's mouth, even if they touch elsewhere.
pub type Part = body | recess(Size)

pub fn Shape.is_convex(self) -> Bool { @body is :convex(_) and @recesses.is_empty() }

pub fn Shape.body_of(self, part: Part) -> read Body {
  match part {
    :body => @body
    :recess(number) => @recesses[number].body
  }
}

pub fn Shape.holds(self, point: Point, tolerance: Tolerance) -> Bool {
  claim result == any part: Part { @part_holds(part, point, tolerance) }

  @part_at(point, tolerance) is not none
}

pub fn Shape.part_holds(self, part: Part, point: Point, tolerance: Tolerance) -> Bool {
  match part {
    :body => @body.holds(point, tolerance)
    :recess(number) => number < @recesses.size and @recesses[number].body.holds(point, tolerance)
  }
}

// Of the parts that hold a point, returns the one that it's deepest inside, or the first of those.
pub fn Shape.part_at(self, point: Point, tolerance: Tolerance) -> Part? {
  claim if result is some(part) {
    @part_holds(part, point, tolerance)
  } else {
    every part: Part { not @part_holds(part, point, tolerance) }
  }

  var best: Part? = if @part_holds(:body, point, tolerance) { some(Part.body) } else { none }
  for number, recess in @recesses {
    invariant if best is some(part) {
      @part_holds(part, point, tolerance)
    } else {
      not @part_holds(:body, point, tolerance)
        and every i in 0..number { not @recesses[i].body.holds(point, tolerance) }
    }

    if recess.body.holds(point, tolerance)
        and not (best is some(part) and @body_of(part).depth(point) >= recess.body.depth(point)) {
      best = Part.recess(number)
    }
  }

  best
}

// The distance from the nearest wall, for a point that the room holds. It's negative outside.
pub fn Shape.depth(self, point: Point, tolerance: Tolerance) -> F64 {
  var depth = @body.depth(point)
  if @recesses.is_empty() { return depth }

  if depth < 0.0 and not @recesses.any(recess => recess.surrounds(point, tolerance)) {
    for recess in @recesses {
      if recess.body.holds(point, tolerance) { depth = max(depth, recess.body.depth(point)) }
    }

    return depth
  }

  var nearest = F64.infinity()
  for recess in @recesses { nearest = min(nearest, recess.distance(point)) }
  for way in @body.ways_to_walls(point) {
    if way.length() < nearest and @has_wall_at(point + way, tolerance) { nearest = way.length() }
  }

  nearest
}

// Whether a point that's in the plane of one of the body's walls is on what's left of that wall.
fn Shape.has_wall_at(self, point: Point, tolerance: Tolerance) -> Bool {
  @body.holds(point, tolerance) and not @recesses.any(recess => recess.opens_at(point, tolerance))
}
