// Scaling a construction to a canvas. This is the only module that rounds.
import error
import json { Json }
import ./fraction { Fraction }
import ./geometry { Place, Point, Segment }

pub type Tenths = Decimal(1)

// The largest festival scrolls are some 50 meters long.
pub type Mm = Tenths where 0 <= it <= 100_000

pub fn exact(mm: Mm) -> Fraction { Fraction(mm.units, 10) }

// Rounds a distance on a canvas, in millimeters, to the nearest tenth.
pub fn displayed(mm: Fraction) -> Mm {
  claim -mm.bottom() <= 2 * (result.units * mm.bottom() - 10 * mm.top()) <= mm.bottom()

  tenths = mm.round_to_tenths() else panic("a distance on a canvas fits in an Int")
  Mm.of(Tenths.units(tenths)) else panic("a distance on a canvas is no longer than the canvas")
}

pub data Canvas is Json { width_mm: Mm, height_mm: Mm, margin_mm: Mm = 0 }
  where margin_mm * 2 < width_mm and margin_mm * 2 < height_mm, "must have room inside its margins"

// A place as a ruler gives it, in millimeters from the canvas's left edge (x) and top edge (y). A
// horizontal line has only y, and a vertical one only x. A joining line has x2 and y2 for its end.
pub data Position is Json { x: Mm? = none, y: Mm? = none, x2: Mm? = none, y2: Mm? = none }

fn Position.of(place: Place) -> Position {
  match place {
    :horizontal(y) => Position { y: displayed(y) }
    :vertical(x) => Position { x: displayed(x) }
    :point(Point { x, y }) => Position { x: displayed(x), y: displayed(y) }
    :segment(Segment { start, end }) => Position {
      x: displayed(start.x),
      y: displayed(start.y),
      x2: displayed(end.x),
      y2: displayed(end.y),
    }
  }
}

// Returns the place that these readings give, or none unless they're just those that a place
// `like` this one needs.
fn Position.place(self, like: Place) -> Place? {
  match (like, @x, @y, @x2, @y2) {
    (:horizontal(_), none, some(y), none, none) => :horizontal(exact(y))
    (:vertical(_), some(x), none, none, none) => :vertical(exact(x))
    (:point(_), some(x), some(y), none, none) => :point(point_at(x, y))
    (:segment(_), some(x), some(y), some(x2), some(y2)) =>
      :segment(Segment { start: point_at(x, y), end: point_at(x2, y2) })
    else => none
  }
}

fn point_at(x: Mm, y: Mm) -> Point { Point { x: exact(x), y: exact(y) } }

// The names of the readings that fix such a place.
pub fn readings_for(place: Place) -> List<Text> {
  match place {
    :horizontal(_) => ["y"]
    :vertical(_) => ["x"]
    :point(_) => ["x", "y"]
    :segment(_) => ["x", "y", "x2", "y2"]
  }
}

// Where a construction's frame lies on a canvas. One scale serves both directions, so that the
// figure isn't stretched.
pub type Layout { far_corner: Point, origin: Point, pub readonly mm_per_unit: Fraction }

// Makes the frame that ends at `corner` as large as the margins allow, and centers it.
pub fn Layout.new(canvas: Canvas, corner: Point) -> Layout {
  far_corner = point_at(canvas.width_mm, canvas.height_mm)
  room = far_corner.minus(point_at(canvas.margin_mm, canvas.margin_mm).times(Fraction(2)))
  (by_width, by_height) = (room.x.over(corner.x), room.y.over(corner.y))
  mm_per_unit = if by_width.is_at_most(by_height) { by_width } else { by_height }
  origin = far_corner.minus(corner.times(mm_per_unit)).times(Fraction(1, 2))
  Layout { far_corner, origin, mm_per_unit }
}

// The same frame at `part` of its size, with its top left corner where it was.
pub fn Layout.shrunk(self, part: Fraction) -> Layout {
  require part.is_positive() and part.is_at_most(Fraction(1))

  Layout { ..self, mm_per_unit: @mm_per_unit.times(part) }
}

pub fn Layout.distance(self, length: Fraction) -> Mm { displayed(length.times(@mm_per_unit)) }

pub fn Layout.position(self, place: Place) -> Position {
  Position.of(
    place.map(
      x => x.times(@mm_per_unit).plus(@origin.x),
      y => y.times(@mm_per_unit).plus(@origin.y),
    )
  )
}

fn bad_position(take reason: error.Sentence, code: error.Sentence) -> error.Error {
  error.with_field(error.bad_request(reason, code), "position")
}

// Takes a measured position back to the construction's units, with nothing rounded. Fails with a
// 400 if such a place can't have been measured there.
pub fn Layout.place(self, position: Position, like: Place) -> Place {
  on_canvas = position.place(like)
    else fail bad_position("must have just the readings that this step needs", "wrong_readings")
  if not on_canvas.is_inside(@far_corner) {
    fail bad_position("must be on the canvas", "off_canvas")
  }

  on_canvas.map(
    x => x.minus(@origin.x).over(@mm_per_unit),
    y => y.minus(@origin.y).over(@mm_per_unit),
  )
}

pub fn Layout.in_units(self, distance: Mm) -> Fraction { exact(distance).over(@mm_per_unit) }
