// What a measured joining line could really be, given that its readings are rounded to a tenth of a
// millimeter. Extending the line magnifies that rounding, so a crossing is judged with it in mind.
//
// The rest of judging is in fractions, and this is in whole twentieths of a millimeter, which are
// just as exact for a reading. Each line has 16 pairs of corners to try, and doing that in a
// construction's long fractions made the largest request six times as slow (test/blame.py).
import ./canvas { Layout, Mm, displayed }
import ./geometry { Point, Segment }

// Whether any line whose readings are each within 0.05 mm of this measured one's would, if it were
// extended, pass within `distance` of a measured point. Each end may be anywhere in a square, and
// the outermost lines run from corner to corner. So the point is near one of those, or between two.
pub fn may_pass_near(layout: Layout, line: Segment, point: Point, distance: Mm) -> Bool {
  (limit, origin) = (twentieths(distance), readings_of(layout, point))
  ends = corners_around(readings_of(layout, line.end), origin)
  var has_left = false, has_right = false
  for (x, y) in corners_around(readings_of(layout, line.start), origin) {
    for (x2, y2) in ends {
      if x == x2 and y == y2 { continue }

      // Twice the area of a triangle is its base times its height.
      (area, base_squared) = (x * y2 - y * x2, (x2 - x) * (x2 - x) + (y2 - y) * (y2 - y))
      if area * area <= limit * limit * base_squared { return true }
      if area > 0 { has_left = true } else { has_right = true }
    }
  }

  has_left and has_right
}

data Readings { x: Mm, y: Mm }

// The readings that a measured point was made from. `displayed` rounds, but here it loses nothing:
// `Layout.place` scaled them exactly, so scaling back gives whole tenths again. That isn't so for a
// true place, or for where a rule leads, so don't pass one.
fn readings_of(layout: Layout, measured: Point) -> Readings {
  mm = layout.in_mm(measured)
  Readings { x: displayed(mm.x), y: displayed(mm.y) }
}

fn twentieths(mm: Mm) -> i128 { 2 * i128(mm.units) }

// The corners of the square that reads as `end`, in twentieths of a millimeter from `origin`.
fn corners_around(end: Readings, origin: Readings) -> [(i128, i128); 4] {
  (x, y) = (twentieths(end.x) - twentieths(origin.x), twentieths(end.y) - twentieths(origin.y))
  [(x - 1, y - 1), (x + 1, y - 1), (x - 1, y + 1), (x + 1, y + 1)]
}
