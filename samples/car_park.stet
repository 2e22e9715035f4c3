// A square floor with rows of pillars, which are 8 apart.

import doorways { Point }
import ./shapes { rectangle }
import ./site { Site }

pub fn car_park_width(pillars_across: Size) -> F64 { 8.0 * F64(pillars_across) + 7.4 }

// The outline comes first, and then the pillars.
pub fn car_park(site: Site, pillars_across: Size) -> List<List<Point>> {
  width = car_park_width(pillars_across)
  var rings: List<List<Point>> = [site.place_all(rectangle(0.0, 0.0, width, width))]
  for row in 0..pillars_across {
    for column in 0..pillars_across {
      (x, y) = (7.4 + 8.0 * F64(column), 7.4 + 8.0 * F64(row))
      rings.push(site.place_all(rectangle(x, y, x + 0.6, y + 0.6)))
    }
  }

  rings
}
