fn at(x: Int, y: Int) -> Point { Point { x: Fraction(x), y: Fraction(y) } }

fn line(x: Int, y: Int, end_x: Int, end_y: Int) -> Segment {
  Segment { start: at(x, y), end: at(end_x, end_y) }
}

test "a third of the way is exact" {
  (top, bottom) = (Place.horizontal(Fraction(1)), Place.horizontal(Fraction(11)))
  expect top.toward(bottom, Fraction(1, 3)) == :horizontal(Fraction(13, 3))
  expect Place.point(at(0, 9)).toward(:point(at(6, 0)), Fraction(1, 3)) == :point(at(2, 6))
  expect top.toward(:vertical(Fraction(1)), Fraction(1, 3)) is none
}

test "a mirror image is as far beyond the axis" {
  (upright, level) = (Place.vertical(Fraction(10)), Place.horizontal(Fraction(10)))
  expect Place.vertical(Fraction(7)).mirrored(upright) == :vertical(Fraction(13))
  expect Place.point(at(1, 2)).mirrored(level) == :point(at(1, 18))
  expect Place.segment(line(1, 2, 3, 4)).mirrored(upright) == :segment(line(19, 2, 17, 4))
  expect level.mirrored(upright) is none and level.mirrored(:point(at(1, 2))) is none
}

// These are on a canvas that reaches from (-10, -20) to (90, 180).
fn tilted_down(top: Int, bottom: Int) -> Place { :vertical_span(line(top, -20, bottom, 180)) }
fn tilted_across(left: Int, right: Int) -> Place { :horizontal_span(line(-10, left, 90, right)) }

test "a line between two tilted ones, or the image of one, is worked out end by end" {
  third = Fraction(1, 3)
  expect tilted_down(0, 9).toward(tilted_down(30, 12), third) == tilted_down(10, 10)
  expect tilted_across(0, 0).toward(tilted_across(30, 60), third) == tilted_across(10, 20)
  expect tilted_down(0, 9).toward(tilted_across(30, 12), third) is none

  expect tilted_down(7, 8).mirrored(tilted_down(10, 14)) == tilted_down(13, 20)
  expect tilted_across(7, 8).mirrored(tilted_across(10, 14)) == tilted_across(13, 20)
  expect tilted_across(7, 8).mirrored(tilted_down(10, 14)) is none
}

test "a point is mirrored across a tilted line parallel to the canvas's edges" {
  // This axis is at 45 where y is 30, and at 55 where it's 130.
  expect Place.point(at(5, 30)).mirrored(tilted_down(40, 60)) == :point(at(85, 30))
  expect Place.segment(line(5, 30, 60, 130)).mirrored(tilted_down(40, 60))
    == :segment(line(85, 30, 50, 130))
  expect Place.point(at(15, 5)).mirrored(tilted_across(60, 40)) == :point(at(15, 105))
  expect Place.segment(line(15, 5, 65, 50)).mirrored(tilted_across(60, 40))
    == :segment(line(15, 105, 65, 40))
}

test "lines cross only where they're both ruled" {
  expect line(0, 0, 1, 1).crossing(line(0, 1, 2, 0))
    == Point { x: Fraction(2, 3), y: Fraction(2, 3) }
  expect line(0, 0, 4, 4).crossing(line(4, 4, 8, 0)) == at(4, 4)
  expect line(0, 0, 4, 4).crossing(each(line(1, 0, 5, 4), line(0, 0, 4, 4), line(5, 0, 5, 9)))
    is none
}

test "a crossing lies on both lines" (ends: [u8; 8]) {
  first = line(ends[0], ends[1], ends[2], ends[3])
  second = line(ends[4], ends[5], ends[6], ends[7])
  expect first.crossing(second) == second.crossing(first)
  if first.crossing(second) is some(point) {
    expect first.passes_near(point, Fraction(0)) and second.passes_near(point, Fraction(0))
  }
}

test "nearness is measured at right angles to the line" {
  expect line(0, 0, 8, 6).passes_near(at(1, 7), Fraction(5))
  expect not line(0, 0, 8, 6).passes_near(at(1, 7), Fraction(49, 10))
  expect not line(0, 0, 0, 0).passes_near(at(3, 4), Fraction(49, 10))
}

test "a line passes a square if it touches a corner" {
  (rising, falling) = (line(0, 6, 8, 0), line(0, 0, 8, 6))
  expect falling.passes_square(at(3, 4), Fraction(1))
    and rising.passes_square(at(5, 4), Fraction(1))
  expect not falling.passes_square(each(at(3, 4), at(5, 2)), Fraction(99, 100))
}

test "the frame's edges are inside it" {
  expect Place.segment(line(0, 0, 4, 9)).is_inside(at(4, 9))
  expect not Place.point(each(at(5, 1), at(1, 10), at(-1, 1))).is_inside(at(4, 9))
}
