// Scaling a construction to a canvas. This is the only module that rounds.
import error
import json { Json }
import ./fraction { Fraction }
import ./geometry { Place, Point, Segment, are_within }
import ./ratio {
  Ratio, centers, fits_both, on_terms, on_tops, ratio, scales_distance, signs, undoes, whole,
}
import ./rule { Side }

pub type Tenths = Decimal(1)

// The largest festival scrolls are some 50 meters long.
pub type Mm = Tenths where 0 <= it <= 100_000

pub spec fn millimeters(mm: Mm) -> Ratio { ratio(mm.units, 10) }

pub fn exact(mm: Mm) -> Fraction {
  claim result.value() == millimeters(mm)

  Fraction(mm.units, 10)
}

// Rounds a distance on a canvas, in millimeters, to the nearest tenth.
pub fn displayed(mm: Fraction) -> Mm {
  claim -mm.bottom() <= 2 * (result.units * mm.bottom() - 10 * mm.top()) <= mm.bottom()
  claim millimeters(result).is_near(mm.value(), ratio(1, 20))

  tenths = mm.round_to_tenths() else panic("a distance on a canvas fits in an Int")
  Mm.of(Tenths.units(tenths)) else panic("a distance on a canvas is no longer than the canvas")
}

pub data Canvas is Json { width_mm: Mm, height_mm: Mm, margin_mm: Mm = 0 }
  where margin_mm * 2 < width_mm and margin_mm * 2 < height_mm, "must have room inside its margins"

// A place as a ruler gives it, in millimeters from the canvas's left edge (x) and top edge (y). A
// horizontal line has only y, and a vertical one only x. A joining line has x2 and y2 for its end.
// A span has y2 at the canvas's right edge, or x2 at its bottom.
pub data Position is Json { x: Mm? = none, y: Mm? = none, x2: Mm? = none, y2: Mm? = none }

// The readings of x and x2, and of y and y2, as far as they're given.
pub spec fn Position.xs(self) -> [Ratio] { given(@x) + given(@x2) }
pub spec fn Position.ys(self) -> [Ratio] { given(@y) + given(@y2) }

spec fn given(reading: Mm?) -> [Ratio] {
  if reading is some(mm) { [millimeters(mm)] } else { [] }
}

// Whether it has just the readings that such a place needs.
pub spec fn Position.suits(self, place: Place) -> Bool {
  (@x is none) == (place is :horizontal(_) | :horizontal_span(_))
    and (@y is none) == (place is :vertical(_) | :vertical_span(_))
    and (@x2 is not none) == (place is :segment(_) | :vertical_span(_))
    and (@y2 is not none) == (place is :segment(_) | :horizontal_span(_))
}

// Whether each number is within `distance` of its counterpart.
pub spec fn are_near(ours: [Ratio], theirs: [Ratio], distance: Ratio) -> Bool {
  ours.size == theirs.size and every at, one in ours { one.is_near(theirs[at], distance) }
}

fn Position.of(place: Place) -> Position {
  claim result.suits(place)
  claim are_near(result.xs(), place.xs(), ratio(1, 20))
  claim are_near(result.ys(), place.ys(), ratio(1, 20))

  match place {
    :horizontal(y) => Position { y: displayed(y) }
    :vertical(x) => Position { x: displayed(x) }
    :point(Point { x, y }) => Position { x: displayed(x), y: displayed(y) }
    :segment(Segment { start, end }) => Position {
      x: displayed(start.x),
      y: displayed(start.y),
      x2: displayed(end.x),
      y2: displayed(end.y),
    }
    :horizontal_span(Segment { start, end }) => Position {
      y: displayed(start.y),
      y2: displayed(end.y),
    }
    :vertical_span(Segment { start, end }) => Position {
      x: displayed(start.x),
      x2: displayed(end.x),
    }
  }
}

// Returns the place that these readings give on a canvas that ends at `corner`, or none unless
// they're just those that a place `like` this one needs.
fn Position.place(self, like: Place, corner: Point) -> Place? {
  claim (result is not none) == @suits(like)
  claim if result is some(place) {
    place.is_like(like) and place.xs() == @xs() and place.ys() == @ys()
  }

  claim if result is some(:horizontal_span(line)) {
    line.start.x.value() == whole(0) and line.end.x == corner.x
  }

  claim if result is some(:vertical_span(line)) {
    line.start.y.value() == whole(0) and line.end.y == corner.y
  }

  match (like, @x, @y, @x2, @y2) {
    (:horizontal(_), none, some(y), none, none) => :horizontal(exact(y))
    (:vertical(_), some(x), none, none, none) => :vertical(exact(x))
    (:point(_), some(x), some(y), none, none) => :point(point_at(x, y))
    (:segment(_), some(x), some(y), some(x2), some(y2)) =>
      :segment(Segment { start: point_at(x, y), end: point_at(x2, y2) })
    (:horizontal_span(_), none, some(y), none, some(y2)) => :horizontal_span(Segment {
      start: Point { x: Fraction(0), y: exact(y) },
      end: Point { ..corner, y: exact(y2) },
    })
    (:vertical_span(_), some(x), none, some(x2), none) => :vertical_span(Segment {
      start: Point { x: exact(x), y: Fraction(0) },
      end: Point { ..corner, x: exact(x2) },
    })
    else => none
  }
}

fn point_at(x: Mm, y: Mm) -> Point { Point { x: exact(x), y: exact(y) } }

// The names of the readings that fix such a place.
pub fn readings_for(place: Place) -> List<Text> {
  match place {
    :horizontal(_) => ["y"]
    :vertical(_) => ["x"]
    :point(_) => ["x", "y"]
    :segment(_) => ["x", "y", "x2", "y2"]
    :horizontal_span(_) => ["y", "y2"]
    :vertical_span(_) => ["x", "x2"]
  }
}

// Where a construction's frame lies on a canvas. One scale serves both directions, so that the
// figure isn't stretched.
pub type Layout { far_corner: Point, origin: Point, pub readonly mm_per_unit: Fraction }
  claim @mm_per_unit.is_positive() and @far_corner.x.is_positive() and @far_corner.y.is_positive()

// Exactly how far from the canvas's left edge a place's points are, in millimeters, and from its
// top.
pub spec fn Layout.xs(self, place: Place) -> [Ratio] {
  place.xs().map(x => x.times(@mm_per_unit.value()).plus(@origin.x.value()))
}

pub spec fn Layout.ys(self, place: Place) -> [Ratio] {
  place.ys().map(y => y.times(@mm_per_unit.value()).plus(@origin.y.value()))
}

// Whether each reading is within `distance` millimeters of where the place lies on the canvas.
pub spec fn Layout.is_near(self, position: Position, place: Place, distance: Ratio) -> Bool {
  are_near(position.xs(), @xs(place), distance) and are_near(position.ys(), @ys(place), distance)
}

// Whether a span starts and ends on the canvas's edges. It's true of any other place.
pub spec fn Layout.has_ends_on_edges(self, place: Place) -> Bool {
  match place {
    :horizontal_span(line) => @xs(:segment(line)) == [whole(0), @far_corner.x.value()]
    :vertical_span(line) => @ys(:segment(line)) == [whole(0), @far_corner.y.value()]
    else => true
  }
}

// Makes the frame that ends at `corner` as large as the margins allow, and centers it.
pub fn Layout.new(canvas: Canvas, corner: Point) -> Layout {
  require corner.x.is_positive() and corner.y.is_positive()

  spec width = corner.x.value().times(result.mm_per_unit.value())
  spec height = corner.y.value().times(result.mm_per_unit.value())
  spec room_across = ratio(canvas.width_mm.units - 2 * canvas.margin_mm.units, 10)
  spec room_down = ratio(canvas.height_mm.units - 2 * canvas.margin_mm.units, 10)
  claim width.is_at_most(room_across) and height.is_at_most(room_down)
  claim width == room_across or height == room_down

  // There's as much canvas beyond the frame as before it.
  claim millimeters(canvas.width_mm).minus(width).minus(result.origin.x.value())
    == result.origin.x.value()
  claim millimeters(canvas.height_mm).minus(height).minus(result.origin.y.value())
    == result.origin.y.value()
  claim result.far_corner.x.value() == millimeters(canvas.width_mm)
  claim result.far_corner.y.value() == millimeters(canvas.height_mm)

  far_corner = point_at(canvas.width_mm, canvas.height_mm)
  room = far_corner.minus(point_at(canvas.margin_mm, canvas.margin_mm).times(Fraction(2)))
  (by_width, by_height) = (room.x.over(corner.x), room.y.over(corner.y))
  proof {
    less_margins(canvas.width_mm.units, canvas.margin_mm.units)
    less_margins(canvas.height_mm.units, canvas.margin_mm.units)
    fits_both(by_width.value(), by_height.value(), corner.x.value(), corner.y.value())
    signs(by_width.value(), corner.x.value())
    signs(by_height.value(), corner.y.value())
  }

  mm_per_unit = if by_width.is_at_most(by_height) { by_width } else { by_height }
  origin = far_corner.minus(corner.times(mm_per_unit)).times(Fraction(1, 2))
  proof {
    centers(far_corner.x.value().minus(corner.x.value().times(mm_per_unit.value())))
    centers(far_corner.y.value().minus(corner.y.value().times(mm_per_unit.value())))
  }

  Layout { far_corner, origin, mm_per_unit }
}

proof fn less_margins(side: Int, margin: Int) {
  claim ratio(side, 10).minus(ratio(margin, 10).times(whole(2))) == ratio(side - 2 * margin, 10)

  on_terms(margin, 10, 2, 1)
  on_tops(side, margin * 2, 10)
}

// The same frame at `part` of its size, with its top left corner where it was.
pub fn Layout.shrunk(self, part: Fraction) -> Layout {
  require part.is_positive() and part.is_at_most(Fraction(1))
  claim result.mm_per_unit.value() == @mm_per_unit.value().times(part.value())
  claim result.origin == @origin and result.far_corner == @far_corner

  proof signs(@mm_per_unit.value(), part.value())
  Layout { ..self, mm_per_unit: @mm_per_unit.times(part) }
}

pub fn Layout.distance(self, length: Fraction) -> Mm {
  claim millimeters(result).is_near(length.value().times(@mm_per_unit.value()), ratio(1, 20))

  displayed(length.times(@mm_per_unit))
}

pub fn Layout.position(self, place: Place) -> Position {
  // The exact place is rounded once, to the nearest tenth.
  claim result.suits(place) and @is_near(result, place, ratio(1, 20))

  Position.of(
    place.map(
      x => x.times(@mm_per_unit).plus(@origin.x),
      y => y.times(@mm_per_unit).plus(@origin.y),
    )
  )
}

fn bad_position(take reason: error.Sentence, code: error.Sentence) -> error.Error {
  error.with_field(error.bad_request(reason, code), "position")
}

// Takes a measured position back to the construction's units, with nothing rounded. Fails with a
// 400 if such a place can't have been measured there.
pub fn Layout.place(self, position: Position, like: Place) -> Place {
  claim succeeds
    == (position.suits(like)
      and are_within(position.xs(), @far_corner.x.value())
      and are_within(position.ys(), @far_corner.y.value()))
  claim if succeeds {
    result.is_like(like) and @xs(result) == position.xs() and @ys(result) == position.ys()
  }

  claim if succeeds { @has_ends_on_edges(result) }

  on_canvas = position.place(like, @far_corner)
    else fail bad_position("must have just the readings that this step needs", "wrong_readings")
  if not on_canvas.is_inside(@far_corner) {
    fail bad_position("must be on the canvas", "off_canvas")
  }

  on_canvas.map(x => @unscaled(x, @origin.x), y => @unscaled(y, @origin.y))
}

fn Layout.unscaled(self, mm: Fraction, origin: Fraction) -> Fraction {
  claim result.value().times(@mm_per_unit.value()).plus(origin.value()) == mm.value() by {
    undoes(mm.value(), origin.value())
  }

  mm.minus(origin).over(@mm_per_unit)
}

// Returns a horizontal or vertical line as a span that's square to the canvas, and any other place
// as it is.
pub fn Layout.spanning(self, place: Place) -> Place {
  claim match place {
    :horizontal(y) => result is :horizontal_span(line) and line.start.y == y and line.end.y == y
    :vertical(x) => result is :vertical_span(line) and line.start.x == x and line.end.x == x
    else => result == place
  }

  claim if not place.is_span() { @has_ends_on_edges(result) }

  match place {
    :horizontal(y) => :horizontal_span(Segment {
      start: Point { x: @unscaled(Fraction(0), @origin.x), y },
      end: Point { x: @unscaled(@far_corner.x, @origin.x), y },
    })
    :vertical(x) => :vertical_span(Segment {
      start: Point { x, y: @unscaled(Fraction(0), @origin.y) },
      end: Point { x, y: @unscaled(@far_corner.y, @origin.y) },
    })
    else => place
  }
}

// The millimeters, or the nearer edge if they're off a side of that length.
spec fn held_to(mm: Ratio, side: Ratio) -> Ratio {
  if mm.is_at_most(whole(0)) { whole(0) } else if side.is_at_most(mm) { side } else { mm }
}

// Returns the place with whatever is off the canvas brought to its edge.
pub fn Layout.nearest_on_canvas(self, place: Place) -> Place {
  claim result.is_like(place)
  claim every at, x in @xs(place) { @xs(result)[at] == held_to(x, @far_corner.x.value()) }
  claim every at, y in @ys(place) { @ys(result)[at] == held_to(y, @far_corner.y.value()) }

  place.map(x => @held(x, @origin.x, @far_corner.x), y => @held(y, @origin.y, @far_corner.y))
}

fn Layout.held(self, number: Fraction, origin: Fraction, side: Fraction) -> Fraction {
  claim result.value().times(@mm_per_unit.value()).plus(origin.value())
    == held_to(number.value().times(@mm_per_unit.value()).plus(origin.value()), side.value())

  mm = number.times(@mm_per_unit).plus(origin)
  if mm.is_at_most(Fraction(0)) { return @unscaled(Fraction(0), origin) }
  if side.is_at_most(mm) { @unscaled(side, origin) } else { number }
}

// Whether the point is within `distance` of that edge of the canvas, or is beyond it.
pub fn Layout.reaches(self, point: Point, edge: Side, distance: Mm) -> Bool {
  spec x = @xs(:point(point))[0]
  spec y = @ys(:point(point))[0]
  claim result == match edge {
    :left => x.is_at_most(millimeters(distance))
    :top => y.is_at_most(millimeters(distance))
    :right => @far_corner.x.value().minus(x).is_at_most(millimeters(distance))
    :bottom => @far_corner.y.value().minus(y).is_at_most(millimeters(distance))
  }

  mm = @in_mm(point)
  gap = match edge {
    :left => mm.x
    :top => mm.y
    :right => @far_corner.x.minus(mm.x)
    :bottom => @far_corner.y.minus(mm.y)
  }

  gap.is_at_most(exact(distance))
}

pub fn Layout.in_units(self, distance: Mm) -> Fraction {
  claim result.value().times(@mm_per_unit.value()) == millimeters(distance)

  exact(distance).over(@mm_per_unit)
}

// Exactly where the point lies on the canvas, in millimeters.
pub fn Layout.in_mm(self, point: Point) -> Point { point.times(@mm_per_unit).plus(@origin) }

// Comparing two places in the construction's units is comparing them on the canvas.
pub proof fn compares_alike(layout: Layout, a: Place, b: Place, distance: Ratio) {
  require a.is_like(b)

  spec scale = layout.mm_per_unit.value()
  claim every at, x in a.xs() {
    x.is_near(b.xs()[at], distance)
      == layout.xs(a)[at].is_near(layout.xs(b)[at], distance.times(scale))
  } by {
    scales_distance(x, b.xs()[at], distance, scale, layout.origin.x.value())
  }

  claim every at, y in a.ys() {
    y.is_near(b.ys()[at], distance)
      == layout.ys(a)[at].is_near(layout.ys(b)[at], distance.times(scale))
  } by {
    scales_distance(y, b.ys()[at], distance, scale, layout.origin.y.value())
  }
}
