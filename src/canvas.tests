import ./samples { in_units }

test "the frame is as large as fits, and centered" {
  wide = Layout(Canvas { width_mm: 500, height_mm: 340, margin_mm: 20 }, in_units(40, 60))
  expect wide.mm_per_unit == Fraction(5)
  expect wide.position(:point(in_units(0, 0))) == Position { x: 150, y: 20 }
  expect wide.position(:point(in_units(40, 60))) == Position { x: 350, y: 320 }

  tall = Layout(Canvas { width_mm: 100, height_mm: 900 }, in_units(30, 60))
  expect tall.mm_per_unit == Fraction(10, 3)
  expect tall.position(:horizontal(Fraction(0))) == Position { y: 350 }
}

test "a position is scaled from the exact place, so rounding doesn't add up" {
  layout = Layout(Canvas { width_mm: 1000, height_mm: 1000 }, in_units(300, 300))
  expect layout.distance(Fraction(1)) == 3.3
  expect layout.position(:horizontal(Fraction(299))) == Position { y: 996.7 }
}

type Units = Int where 1 <= it <= 1_000_000_000

test "every frame fits its canvas, and touches two opposite margins" (
  canvas: Canvas,
  x: Units,
  y: Units,
) {
  Position { x: some(left), y: some(top), x2: some(right), y2: some(bottom) } = Layout(
    canvas,
    in_units(x, y),
  ).position(:segment(Segment { start: in_units(0, 0), end: in_units(x, y) }))
    else panic("a segment has four readings")
  margin = canvas.margin_mm
  expect left >= margin and right <= canvas.width_mm - margin
  expect top >= margin and bottom <= canvas.height_mm - margin
  expect left == margin or top == margin
}

test "a measurement needs the readings that its place has, and has to be on the canvas" {
  layout = Layout(Canvas { width_mm: 100, height_mm: 200, margin_mm: 10 }, in_units(8, 18))
  line = Place.horizontal(Fraction(1))
  expect layout.place(Position { y: 25.1 }, line) == :horizontal(Fraction(151, 100))
  expect layout.place(Position { y: 0 }, line) == :horizontal(Fraction(-1))
  expect layout.place(Position { y: 200.1 }, line) fails error.Error { code: "off_canvas", .. }
  wrong = each(Position {}, Position { x: 5 }, Position { x: 5, y: 5 })
  expect layout.place(wrong, line) fails error.Error { code: "wrong_readings", .. }
}

test "a span is read at the canvas's edges, and not at the frame's" {
  layout = Layout(Canvas { width_mm: 100, height_mm: 200, margin_mm: 10 }, in_units(8, 18))
  (level, upright) =
    (layout.spanning(:horizontal(Fraction(1))), layout.spanning(:vertical(Fraction(1))))
  expect layout.position(level) == Position { y: 20, y2: 20 }
  expect layout.position(upright) == Position { x: 20, x2: 20 }
  expect layout.place(Position { y: 20, y2: 20 }, level) == level
  expect layout.place(Position { x: 20, x2: 20 }, upright) == upright
  expect layout.place(Position { y: 20, y2: 40 }, level)
    == :horizontal_span(Segment { start: in_units(-1, 1), end: in_units(9, 3) })
  expect layout.place(Position { x: 20, x2: 40 }, upright)
    == :vertical_span(Segment { start: in_units(1, -1), end: in_units(3, 19) })

  expect layout.place(Position { x: 20, x2: 100.1 }, upright) fails error.Error {
    code: "off_canvas",
    ..,
  }

  wrong = each(
    Position { y: 20 },
    Position { y2: 20 },
    Position { y: 20, x2: 20 },
    Position { x: 20, x2: 20 },
    Position { x: 0, y: 20, x2: 100, y2: 20 },
  )
  expect layout.place(wrong, level) fails error.Error { code: "wrong_readings", .. }
}

test "a canvas needs room inside its margins" {
  text =
    each(`{"width_mm": 0, "height_mm": 5}`, `{"width_mm": 90, "height_mm": 20, "margin_mm": 10}`)
  expect json.decode<Canvas>(text) fails json.Error { .. }
}
