import random
import ./canvas { Canvas, Position, Tenths, exact }
import ./samples { in_units }

// A plain model, in floats. At `part` of the way along, the lines whose ends are within 1/2 of
// these fill a square, which grows beyond either end. This is how far the origin is from that
// square.
fn gap_at(part: F64, start: (Int, Int), end: (Int, Int)) -> F64 {
  reach = (part.abs() + (1.0 - part).abs()) / 2.0
  across = max((F64(start.0) + part * F64(end.0 - start.0)).abs() - reach, 0.0)
  down = max((F64(start.1) + part * F64(end.1 - start.1)).abs() - reach, 0.0)
  (across * across + down * down).sqrt()
}

// The gap falls and then rises in each of these stretches, so its least can be closed in on.
fn least_gap(start: (Int, Int), end: (Int, Int)) -> F64 {
  var least = F64.infinity()
  for stretch in [(-10_000.0, 0.0), (0.0, 1.0), (1.0, 10_000.0)] {
    var low = stretch.0, high = stretch.1
    for _ in 0..100 {
      (a, b) = (low + (high - low) / 3.0, high - (high - low) / 3.0)
      if gap_at(a, start, end) < gap_at(b, start, end) { high = b } else { low = a }
    }

    least = min(least, gap_at(low, start, end))
  }

  least
}

// Places are in tenths of a millimeter from the point. The squares around a short line's two ends
// may touch, or be the same.
test "a measured line may pass as near a point as a plain model says, and no nearer" (seed: u64) {
  var rng = random.new(seed)
  (far, most) = ([5, 300][rng.below(2)], [1, 3, 100][rng.below(3)])
  (x, y) = (rng.between(-far, far), rng.between(-far, far))
  (x2, y2) = (x + rng.between(-most, most), y + rng.between(-most, most))
  least = (least_gap((x, y), (x2, y2)) - 0.000001).ceil().to_int() else panic("it's finite")

  layout = Layout(Canvas { width_mm: 100, height_mm: 100 }, in_units(1_000, 1_000))
  line = Segment { start: in_units(500 + x, 500 + y), end: in_units(500 + x2, 500 + y2) }
  for tenths in max(least - 1, 0)..=least {
    expect may_pass_near(layout, line, in_units(500, 500), Mm(Tenths.units(tenths)))
      == (tenths == least)
  }
}

test "a line is judged from one corner of the largest canvas to another" {
  layout = Layout(Canvas { width_mm: 100_000, height_mm: 100_000 }, in_units(1, 1))
  diagonal = Segment { start: in_units(0, 0), end: in_units(1, 1) }
  expect may_pass_near(layout, diagonal, in_units(1, 0), each<Mm>(70_710.7, 100_000))
  expect not may_pass_near(layout, diagonal, in_units(1, 0), 70_710.6)
}

test "on any canvas, a measured point gives back just the readings that it was made from" (
  canvas: Canvas,
  seed: u64,
) {
  var rng = random.new(seed)
  layout = Layout(canvas, in_units(rng.between(1, 1_000_000), rng.between(1, 1_000_000)))
  x = Mm(Tenths.units(rng.between(0, canvas.width_mm.units)))
  y = Mm(Tenths.units(rng.between(0, canvas.height_mm.units)))
  :point(measured) =
    layout.place(Position { x, y }, like: :point(in_units(0, 0))) else panic("it's like a point")
  expect readings_of(layout, measured) == Readings { x, y }
  expect layout.in_mm(measured) == Point { x: exact(x), y: exact(y) }
}
