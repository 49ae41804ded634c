import random

fn corner(x: Int, y: Int) -> Point { Point { x: Fraction(x), y: Fraction(y) } }

test "the frame is as large as fits, and centered" {
  wide = Layout(Canvas { width_mm: 500, height_mm: 340, margin_mm: 20 }, corner(40, 60))
  expect wide.mm_per_unit == Fraction(5)
  expect wide.position(:point(corner(0, 0))) == Position { x: 150, y: 20 }
  expect wide.position(:point(corner(40, 60))) == Position { x: 350, y: 320 }

  tall = Layout(Canvas { width_mm: 100, height_mm: 900 }, corner(30, 60))
  expect tall.mm_per_unit == Fraction(10, 3)
  expect tall.position(:horizontal(Fraction(0))) == Position { y: 350 }
}

test "a position is scaled from the exact place, so rounding doesn't add up" {
  layout = Layout(Canvas { width_mm: 1000, height_mm: 1000 }, corner(300, 300))
  expect layout.distance(Fraction(1)) == 3.3
  expect layout.position(:horizontal(Fraction(299))) == Position { y: 996.7 }
}

type Units = Int where 1 <= it <= 1_000_000_000

test "every frame fits its canvas, and touches two opposite margins" (
  canvas: Canvas,
  x: Units,
  y: Units,
) {
  Position { x: some(left), y: some(top), x2: some(right), y2: some(bottom) } = Layout(
    canvas,
    corner(x, y),
  ).position(:segment(Segment { start: corner(0, 0), end: corner(x, y) }))
    else panic("a segment has four readings")
  margin = canvas.margin_mm
  expect left >= margin and right <= canvas.width_mm - margin
  expect top >= margin and bottom <= canvas.height_mm - margin
  expect left == margin or top == margin
}

test "a measurement needs the readings that its place has, and has to be on the canvas" {
  layout = Layout(Canvas { width_mm: 100, height_mm: 200, margin_mm: 10 }, corner(8, 18))
  line = Place.horizontal(Fraction(1))
  expect layout.place(Position { y: 25.1 }, line) == :horizontal(Fraction(151, 100))
  expect layout.place(Position { y: 0 }, line) == :horizontal(Fraction(-1))
  expect layout.place(Position { y: 200.1 }, line) fails error.Error { code: "off_canvas", .. }
  wrong = each(Position {}, Position { x: 5 }, Position { x: 5, y: 5 })
  expect layout.place(wrong, line) fails error.Error { code: "wrong_readings", .. }
}

test "a span is read at the canvas's edges, and not at the frame's" {
  layout = Layout(Canvas { width_mm: 100, height_mm: 200, margin_mm: 10 }, corner(8, 18))
  (level, upright) =
    (layout.spanning(:horizontal(Fraction(1))), layout.spanning(:vertical(Fraction(1))))
  expect layout.position(level) == Position { y: 20, y2: 20 }
  expect layout.position(upright) == Position { x: 20, x2: 20 }
  expect layout.place(Position { y: 20, y2: 20 }, level) == level
  expect layout.place(Position { x: 20, x2: 20 }, upright) == upright
  expect layout.place(Position { y: 20, y2: 40 }, level)
    == :horizontal_span(Segment { start: corner(-1, 1), end: corner(9, 3) })
  expect layout.place(Position { x: 20, x2: 40 }, upright)
    == :vertical_span(Segment { start: corner(1, -1), end: corner(3, 19) })

  expect layout.place(Position { x: 20, x2: 100.1 }, upright) fails error.Error {
    code: "off_canvas",
    ..,
  }

  wrong = each(
    Position { y: 20 },
    Position { y2: 20 },
    Position { y: 20, x2: 20 },
    Position { x: 20, x2: 20 },
    Position { x: 0, y: 20, x2: 100, y2: 20 },
  )
  expect layout.place(wrong, level) fails error.Error { code: "wrong_readings", .. }
}

test "a canvas needs room inside its margins" {
  text =
    each(`{"width_mm": 0, "height_mm": 5}`, `{"width_mm": 90, "height_mm": 20, "margin_mm": 10}`)
  expect json.decode<Canvas>(text) fails json.Error { .. }
}

// A plain model, in floats. At `part` of the way along, the lines whose ends are within 1/2 of
// these fill a square, which grows beyond either end. This is how far the origin is from that
// square.
fn gap_at(part: F64, start: (Int, Int), end: (Int, Int)) -> F64 {
  reach = (part.abs() + (1.0 - part).abs()) / 2.0
  across = max((F64(start.0) + part * F64(end.0 - start.0)).abs() - reach, 0.0)
  down = max((F64(start.1) + part * F64(end.1 - start.1)).abs() - reach, 0.0)
  (across * across + down * down).sqrt()
}

// The gap falls and then rises in each of these stretches, so its least can be closed in on.
fn least_gap(start: (Int, Int), end: (Int, Int)) -> F64 {
  var least = F64.infinity()
  for stretch in [(-10_000.0, 0.0), (0.0, 1.0), (1.0, 10_000.0)] {
    var low = stretch.0, high = stretch.1
    for _ in 0..100 {
      (a, b) = (low + (high - low) / 3.0, high - (high - low) / 3.0)
      if gap_at(a, start, end) < gap_at(b, start, end) { high = b } else { low = a }
    }

    least = min(least, gap_at(low, start, end))
  }

  least
}

// Places are in tenths of a millimeter from the point. The squares around a short line's two ends
// may touch, or be the same.
test "a measured line may pass as near a point as a plain model says, and no nearer" (seed: u64) {
  var rng = random.new(seed)
  (far, most) = ([5, 300][rng.below(2)], [1, 3, 100][rng.below(3)])
  (x, y) = (rng.between(-far, far), rng.between(-far, far))
  (x2, y2) = (x + rng.between(-most, most), y + rng.between(-most, most))
  least = (least_gap((x, y), (x2, y2)) - 0.000001).ceil().to_int() else panic("it's finite")

  layout = Layout(Canvas { width_mm: 100, height_mm: 100 }, corner(1_000, 1_000))
  line = Segment { start: corner(500 + x, 500 + y), end: corner(500 + x2, 500 + y2) }
  for tenths in max(least - 1, 0)..=least {
    expect layout.may_pass_near(line, corner(500, 500), Mm(Tenths.units(tenths)))
      == (tenths == least)
  }
}

test "a line is judged from one corner of the largest canvas to another" {
  layout = Layout(Canvas { width_mm: 100_000, height_mm: 100_000 }, corner(1, 1))
  diagonal = Segment { start: corner(0, 0), end: corner(1, 1) }
  expect layout.may_pass_near(diagonal, corner(1, 0), each<Mm>(70_710.7, 100_000))
  expect not layout.may_pass_near(diagonal, corner(1, 0), 70_710.6)
}
