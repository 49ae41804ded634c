import random { Rng }
import ./canvas { Mm, Tenths }
import ./construction { Draft, Step }
import ./positions { either_way, ends, level, point, upright }
import ./rule { Mirror, Side }
import ./samples { face, face_canvas, fan, side }

type Judgment = in_place | own_error | explained

fn judge(name: Str, position: Position, sources: [Position], both_ends: Bool = false) -> Judgment {
  judge_in(samples.with_both_ends(face(), both_ends), name, position, sources)
}

// Judges a step, given where it and its sources were measured.
fn judge_in(draft: Draft, name: Str, position: Position, sources: [Position]) -> Judgment {
  sample = Construction(draft)
  sheet = Sheet.on(sample, face_canvas)
  step = sample.step_named(name)
  places = List.filled_by(
    sources.size,
    at => sheet.measured_place(sample.targets[step].sources[at], sources[at]),
  )
  measured = sheet.measured_place(step, position)
  if sheet.has_own_error(step, measured, places) { return :own_error }
  if sheet.is_in_place(step, measured) { :in_place } else { :explained }
}

test "the tolerance includes its limit, and is measured from the exact place" {
  expect judge("hairline", level(each(104, 106)), [level(20)]) == :in_place
  expect judge("hairline", level(each(103.9, 106.1)), [level(20)]) == :own_error

  // The brow belongs at 146 2/3, which is shown as 146.7.
  expect judge("brow", level(145.7), [level(105), level(230)]) == :in_place
  expect judge("brow", level(147.7), [level(105), level(230)]) == :own_error
}

test "a line that follows a misplaced one has no error of its own" {
  expect judge("chin", level(235), [level(110)]) == :explained
  expect judge("brow", level(156.7), [level(105), level(260)]) == :explained
}

test "a second slip on top of an inherited error is the line's own" {
  expect judge("chin", level(each(232, 240)), [level(110)]) == :own_error
}

test "a line that's where it belongs has no error, whatever it was built from" {
  expect judge("chin", level(230), [level(110)]) == :in_place
}

test "errors that are each within tolerance aren't blamed on the line where they add up" {
  expect judge("chin", level(231.8), [level(105.9)]) == :explained
}

test "each reading is explained by itself" {
  points = [point(85, 110), point(140, 230)]
  expect judge("jaw", ends(80, 110, 140, 230), points) == :explained
  expect judge("jaw", ends(85, 110, 143, 230), points) == :own_error
}

test "a line that's led off the canvas belongs at its edge, and a slip from there is its own" {
  // The chin is 125 mm below the hairline, and the canvas is 340 mm high.
  expect judge("chin", level(each(339, 340)), [level(225)]) == :explained
  expect judge("chin", level(338.9), [level(225)]) == :own_error
  expect judge("chin", level(340), [level(110)]) == :own_error
}

test "each end of a line is judged by itself, even if one is led off the canvas" {
  // The chin belongs at 230, and this hairline leads it to 235 on the left and 350 on the right.
  hairline = level(110, 225)
  left = each<Mm>(228.9, 229, 231, 232.5, 234, 236, 236.1, 340)
  right = each<Mm>(228.9, 229, 231, 235, 338.9, 339, 340)
  is_explained = [Mm(229), 231, 234, 236].has(left) and [Mm(229), 231, 339, 340].has(right)
  judgment = judge("chin", level(left, right), [hairline], both_ends: true)
  expect (judgment == :own_error) == not is_explained
}

test "a crossing is judged by its tilted lines, unless they're tilted until they're parallel" {
  // At the hairline, this cheek is at 90.5.
  lines = [upright(80, 114), level(105, 105)]
  expect judge("temple", point(each(89.5, 91.5), 105), lines, both_ends: true) == :explained
  expect judge("temple", point(each(89.4, 97, 114), 105), lines, both_ends: true) == :own_error

  diagonals = [upright(0, 280), level(0, 340)]
  expect judge("temple", point(140, each(170, 175)), diagonals, both_ends: true) == :explained
}

test "a mirror image at right angles to a tilted line isn't allowed for" {
  // This axis is at 150.5 by the jaw's start, and at 163 by its end.
  sources = [ends(80, 105, 140, 230), upright(140, 174)]
  level_with_it = ends(221, 105, 186, 230)
  at_right_angles = ends(219.6, 91, 185.5, 225.4)
  expect judge("other jaw", level_with_it, sources, both_ends: true) == :explained
  expect judge("other jaw", at_right_angles, sources, both_ends: true) == :own_error
}

test "a slanting line that's led off the canvas may end at the nearest place, or where it runs off" {
  // It's led from (292, 105) to (232, 230), and so leaves the canvas at (280, 130).
  sources = [ends(80, 105, 140, 230), upright(186)]
  (x, y, judgment) = each<(Mm, Mm, Judgment)>(
    (280, 105, :explained),
    (280, 130, :explained),
    (279, 129, :explained),
    (280, 118, :own_error),
    (268, 155, :own_error),
  )
  expect judge("other jaw", Position { x, y, x2: 232, y2: 230 }, sources) == judgment
  expect judge("other jaw", Position { x, y, x2: 244, y2: 205 }, sources) == :own_error
}

test "a crossing has to be on both lines" {
  lines = [upright(85), level(110)]
  expect judge("temple", each(point(85, 110), point(80, 110)), lines) == :explained
  expect judge("temple", each(point(85, 113), point(88, 110)), lines) == :own_error
}

test "work on a slanting crossing that's within tolerance isn't blamed for an inherited error" {
  // Each reading is 0.9 mm past where the lines meet, which is 1.2 mm from the slanting one.
  jaw = ends(200, 105, 140, 230)
  expect judge("eye corner", point(180.9, 147.5), [jaw, level(146.7)]) == :in_place

  // With the brow 10 mm low, they meet at about (175.2, 156.7).
  expect judge("eye corner", point(176.1, 157.6), [jaw, level(156.7)]) == :explained
  expect judge("eye corner", point(176.3, 157.6), [jaw, level(156.7)]) == :own_error
}

test "a crossing is judged alike where its lines meet in the margin, or just past an end" {
  // The frame ends at 260, and this jaw crosses the brow at (265, 155).
  in_margin = ends(275, 145, 215, 205)
  expect judge("eye corner", point(265.9, 155.9), [in_margin, level(155)]) == :explained
  expect judge("eye corner", point(266.1, 155.9), [in_margin, level(155)]) == :own_error

  // This one stops a tenth short of the brow, which it would cross at (200.1, 154.9).
  short = ends(200, 155, 140, 215)
  expect judge("eye corner", point(201, 155.8), [short, level(154.9)]) == :explained
}

fn tenths(count: Int) -> Mm { Mm(Tenths.units(count)) }

// The meeting is chosen first, and the jaw is ruled toward it, through it or away from it.
test "wherever two lines meet on the canvas, a crossing within tolerance of that is no mistake" (
  seed: u64,
) {
  var rng = random.new(seed)
  (x, y) = (rng.between(100, 2_700), rng.between(100, 3_300))
  (across, down) = (rng.between(-10, 10), rng.between(1, 10))
  start = rng.between(-10, 9)
  end = rng.between(start + 1, 10)
  jaw = Position {
    x: tenths(x + start * across),
    y: tenths(y + start * down),
    x2: tenths(x + end * across),
    y2: tenths(y + end * down),
  }

  marked = point(tenths(x + each(-10, 10)), tenths(y + each(-10, 10)))
  expect judge("eye corner", marked, [jaw, level(tenths(y))]) != :own_error
}

// A line that starts about here, and goes a tenth of the way to (x, y). All are in tenths.
fn line_toward(x: Int, y: Int, from_x: Int, from_y: Int) -> Position {
  (across, down) = ((x - from_x) / 10, (y - from_y) / 10)
  Position {
    x: tenths(x - 10 * across),
    y: tenths(y - 10 * down),
    x2: tenths(x - 9 * across),
    y2: tenths(y - 9 * down),
  }
}

// The meeting is chosen first, at or past the tolerance beyond an edge. The canvas is 280 by 340
// mm.
test "wherever a crossing is marked, it's excused just if its lines meet beyond the tolerance" (
  seed: u64,
) {
  var rng = random.new(seed)
  (beyond, along) = ([10, 11, rng.between(12, 5_000)][rng.below(3)], rng.between(-10, 2_810))
  (x, y) = [
    (-beyond, along),
    (2_800 + beyond, along),
    (along, -beyond),
    (along, 3_400 + beyond),
  ][rng.below(4)]
  lines = [line_toward(x, y, 1_000, 1_000), line_toward(x, y, rng.between(1_500, 2_000), 2_500)]
  anywhere = point(tenths(rng.between(0, 2_800)), tenths(rng.between(0, 3_400)))
  if beyond > 10 {
    expect judge_in(fan(), "meet", anywhere, lines) != :own_error
  }

  // No line is near all three of these.
  wrong = [point(70, 100), point(100, 70), point(130, 130)]
  expect wrong.any(marked => judge_in(fan(), "meet", marked, lines) == :own_error) == (beyond == 10)
}

// Reads the ruler at a place that's given in thousandths of a millimeter.
fn read_at(thousandths: Int) -> Mm { tenths((thousandths + 50) / 100) }

// The line is from under a tenth of a millimeter to 20 mm long, and is extended up to 130 mm.
test "however short a line is, a crossing that's marked where it really leads is no mistake" (
  seed: u64,
) {
  var rng = random.new(seed)
  (x, y) = (rng.between(135_000, 145_000), rng.between(165_000, 175_000))
  most = [100, 300, 2_000, 20_000][rng.below(4)]
  (across, down) = (rng.between(-most, most), rng.between(-most, most))
  times = rng.between(-130_000 / most, 130_000 / most)
  jaw = Position { x: read_at(x), y: read_at(y), x2: read_at(x + across), y2: read_at(y + down) }
  marked = point(read_at(x + times * across), read_at(y + times * down))

  both_ends = each(false, true)
  brow = Position { y: marked.y, y2: if both_ends { marked.y } else { none } }
  strictest = Draft { ..face(), tolerance_mm: 0.2, both_ends }
  expect judge_in(strictest, "eye corner", marked, [jaw, brow]) != :own_error
}

// Judges the image of a line that runs beside an edge of the canvas, at the least tolerance. Places
// are in thousandths of a millimeter, each as (in from that edge, along it).
fn judge_beside(edge: Side, image: [(Int, Int)], original: [(Int, Int)], axis: Int) -> Judgment {
  middle = Step { name: "middle", rule: samples.offset("top", :down, 15) }
  lower = Step { name: "lower side", rule: :mirror(Mirror { of: "side", across: "middle" }) }
  draft = Draft { ..side(), tolerance_mm: 0.2, steps: side().steps + [middle, lower] }
  at = point_beside(edge, (axis, 0))
  (name, across) = if edge is :left | :right {
    ("other side", Position { x: at.x })
  } else {
    ("lower side", Position { y: at.y })
  }

  judge_in(draft, name, line_beside(edge, image), [line_beside(edge, original), across])
}

fn point_beside(edge: Side, place: (Int, Int)) -> Position {
  (inward, along) = place
  match edge {
    :left => point(read_at(inward), read_at(along))
    :right => point(read_at(280_000 - inward), read_at(along))
    :top => point(read_at(along), read_at(inward))
    :bottom => point(read_at(along), read_at(340_000 - inward))
  }
}

fn line_beside(edge: Side, places: [(Int, Int)]) -> Position {
  end = point_beside(edge, places[1])
  Position { ..point_beside(edge, places[0]), x2: end.x, y2: end.y }
}

test "however little an image really runs off the canvas, it may stop at the edge" (seed: u64) {
  var rng = random.new(seed)
  (axis, inside, beyond) =
    (rng.between(100_000, 101_000), rng.between(300, 10_000), rng.between(1, 200))
  (from, length) = (rng.between(10_000, 20_000), rng.between(5_000, 250_000))
  original = [(2 * axis - inside, from), (2 * axis + beyond, from + length)]
  ruled = [(inside, from), (0, from + length * inside / (inside + beyond))]
  expect judge_beside(Side.all[rng.below(4)], ruled, original, axis) != :own_error
}

test "an image may stop short if it's led to within 0.2 mm of an edge, and stops at that edge" {
  (led_to, stops_at, judgment) = each<(Int, Int, Judgment)>(
    (200, 200, :explained),
    (300, 200, :own_error),
    (200, 300, :own_error),
  )
  original = [(199_000, 10_000), (200_000 - led_to, 210_000)]
  ruled = [(1_000, 10_000), (stops_at, 200_000)]
  expect judge_beside(each(Side.all), ruled, original, 100_000) == judgment
}

test "a joining line has to reach its points, even if they're on an edge" {
  short = ends(270, 0, 279.9, 237.6)
  expect judge("jaw", short, [point(270, 0), point(280, 240)]) == :own_error
}

// README.md gives this case under Limits.
test "rounding can blame a crossing whose lines really meet further off the canvas than they read" {
  // The second line really ends at (261.64, 259.96), so they meet at about (282, 282).
  lines = [ends(20, 20, 260, 260), ends(40, 20, 261.6, 260)]
  expect judge_in(fan(), "meet", point(280, 282), lines) == :own_error
  expect judge_in(fan(), "meet", point(280, 280), lines) == :explained
}

test "a shallow crossing isn't blamed for the ruler's rounding, or for lines that don't meet" {
  // This jaw is nearly level, so a tenth of a millimeter moves the crossing by 30 mm.
  jaw = Position { x: 200, y: 146.6, x2: 140, y2: each(146.6, 146.8) }
  expect judge("eye corner", point(195, 146.7), [jaw, level(146.7)]) == :explained
}

test "an original is taken the way round that's nearer its true direction, or on a tie either way" {
  // The jaw belongs from (80, 105) to (140, 230), so one that runs 25 right and 12 up is square to
  // that. One end of each image is true, and the other is the image of the original's (100, 150).
  (y2, is_start, is_end) =
    each<(Mm, Bool, Bool)>((138.1, true, false), (138, true, true), (137.9, false, true))
  for jaw in either_way(Position { x: 100, y: 150, x2: 125, y2 }) {
    sources = [jaw, upright(140)]
    expect (judge("other jaw", ends(180, 150, 140, 230), sources) == :explained) == is_start
    expect (judge("other jaw", ends(200, 105, 180, 150), sources) == :explained) == is_end
  }
}

// There are few places, so that lines are often true, of no length, or square to their direction.
fn random_point(edit rng: Rng) -> Position {
  point([Mm(80), 140, 141.1, 200, 205, 280][rng.below(6)], [Mm(105), 170, 230][rng.below(3)])
}

fn random_line(edit rng: Rng) -> Position {
  (start, end) = (random_point(edit rng), random_point(edit rng))
  Position { ..start, x2: end.x, y2: end.y }
}

test "which end of a joining line or its image is read first changes no judgment" (seed: u64) {
  var rng = random.new(seed)
  (line, start, end) = (random_line(edit rng), random_point(edit rng), random_point(edit rng))
  (name, position, first, second) = [
    ("jaw", line, start, end),
    ("other jaw", random_line(edit rng), line, Position { x: [Mm(140), 180][rng.below(2)] }),
    ("eye corner", start, line, Position { y: end.y }),
  ][rng.below(3)]

  judgment = judge(name, position, [first, second])
  for read in either_way(position) {
    for source in either_way(first) { expect judge(name, read, [source, second]) == judgment }
  }
}
