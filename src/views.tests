// A painter works from the tasks as they're shown, on constructions that are made up at random.
import random { Rng }
import ./canvas { Layout, Mm, Tenths }
import ./construction { Construction, Draft, Step }
import ./fraction { Fraction }
import ./geometry { Place, Point, Segment }
import ./rule {
  Between, Crossing, Direction, Edge, Frame, Join, Length, Mirror, Offset, Rule, Side, Through,
}
import ./samples { with_or_without_both_ends }

// A rule on any of the first `steps`, which may not suit it.
fn random_rule(edit rng: Rng, steps: Size) -> Rule {
  (a, b) = ("s{rng.below(steps)}", "s{rng.below(steps)}")
  match rng.below(8) {
    0 => :offset(Offset {
      from: a,
      direction: Direction.all[rng.below(4)],
      distance: Map.of_pairs([("angula", Fraction(rng.between(1, 100), 7))]),
    })
    1 => :between(Between { from: a, to: b, part: Fraction(rng.between(1, 5), 6) })
    2 | 3 => :mirror(Mirror { of: a, across: b })
    4 | 5 => :crossing(Crossing { of: a, over: b })
    6 => :join(Join { from: a, to: b })
    else => if rng.chance(0.5) {
      :horizontal(Through { through: a })
    } else {
      :vertical(Through { through: a })
    }
  }
}

fn random_construction(edit rng: Rng, tolerance_mm: Mm) -> Construction {
  edges = List.filled_by(4, at => Step { name: "s{at}", rule: :edge(Edge { side: Side.all[at] }) })
  var made = Construction(Draft { ..samples.face(), tolerance_mm, steps: edges })
  while made.targets.size < 40 {
    rule = random_rule(edit rng, made.targets.size)
    sources = rule.sources().map(name => made.targets[made.step_named(name)].place)
    place = rule.place(made.frame, sources) catch _ { continue }
    if made.targets.any(target => target.place == place) { continue }
    step = Step { name: "s{made.targets.size}", rule, check: rng.chance(0.3) }
    made = Construction(Draft { ..made.draft, steps: made.draft.steps + [step] }) catch _ {
      continue
    }
  }

  made
}

fn random_canvas(edit rng: Rng) -> Canvas {
  Canvas {
    width_mm: Mm(Tenths.units(rng.between(1_000, 9_000))),
    height_mm: Mm(Tenths.units(rng.between(1_000, 9_000))),
    margin_mm: if rng.chance(0.3) { 0 } else { 20 },
  }
}

// Places are in millimeters, by the name of their step.
type Painter {
  grid: Grid,
  drawn: Map<Text, Place> = Map(),  // where each line on the canvas really is
  aims: Map<Text, Place> = Map(),  // where it would be, but for a slip of the hand
  readings: Map<Text, Place> = Map(),  // what the ruler said, if it's been measured
  by_rule: Set<Text> = Set(),  // the lines that were built from their sources
  drifted: Map<Text, Place> = Map(),  // where each line was when it was rubbed out for drift
  backward: Set<Text> = Set(),  // the steps that are read from their other end, if they can be
}

// The whole canvas, with the millimeter as its unit.
fn Painter.frame(self) -> Frame {
  Frame {
    units: Map.of_pairs([("mm", Fraction(1))]),
    corner: Point {
      x: canvas.exact(@grid.canvas.width_mm),
      y: canvas.exact(@grid.canvas.height_mm),
    },
  }
}

fn Painter.ruler(self) -> Layout {
  Layout(Canvas { ..@grid.canvas, margin_mm: 0 }, @frame().corner)
}

// The numbers that come just before these words.
fn numbers_before(words: Str, instruction: Str) -> List<Fraction> {
  parts = instruction.replace("(", "").split_text(words).map(part => Text(part))
  parts[..parts.size - 1].map(
    part => json.decode<Fraction>(part.cut_last(' ').1 else panic("a number"))
  )
}

const words_to_extend = ", extending them if they fall short."
const words_for_edges = ". Set it out at both edges of the canvas."
const words_for_mirror = ". Measure parallel to the canvas's edges."

// Where an instruction leads, which may be off the canvas. It's none for a crossing of lines that
// don't meet on the canvas, even if they're extended.
fn Painter.follow(self, instruction: Str, rule: Rule) -> Place? {
  place = try @follow_first_sentence(instruction, rule)
  if instruction.ends_with(words_for_edges) { @edge_to_edge(place) } else { place }
}

fn Painter.edge_to_edge(self, place: Place) -> Place {
  line = place.as_segment(@frame().corner) else return place
  match place {
    :horizontal(_) => :horizontal_span(line)
    :vertical(_) => :vertical_span(line)
    else => place
  }
}

// Lays a ruler through the point, parallel to an edge, and goes as far again beyond the axis.
fn Painter.image_of(self, point: Point, axis: Place) -> Point {
  ruler: Place = if axis is :vertical_span(_) { :horizontal(point.y) } else { :vertical(point.x) }
  middle = @extended(ruler).crossing(@extended(axis)) else panic("the axis runs right across")
  middle.plus(middle.minus(point))
}

fn Painter.follow_first_sentence(self, instruction: Str, rule: Rule) -> Place? {
  xs = numbers_before(" mm from the left", instruction)
  ys = numbers_before(" mm from the top", instruction)
  match (xs[..], ys[..]) {
    ([x], []) => return :vertical(x)
    ([], [y]) => return :horizontal(y)
    ([x], [y]) => return :point(Point { x, y })
    ([x, x2], [y, y2]) =>
      return :segment(Segment { start: Point { x, y }, end: Point { x: x2, y: y2 } })
    else => expect rule.sources().all(name => instruction.contains("'{name}'"))
  }

  in_mm: Rule = if rule is :offset(offset) {
    distance: Length = Map.of_pairs([("mm", numbers_before(" mm)", instruction)[0])])
    :offset(Offset { ..offset, distance })
  } else {
    rule
  }

  sources = rule.sources().map(name => @drawn.get(name) else panic("it's erased"))
  if instruction.ends_with(words_for_mirror) {
    return match sources[0] {
      :point(point) => :point(@image_of(point, sources[1]))
      :segment(Segment { start, end }) =>
        :segment(Segment { start: @image_of(start, sources[1]), end: @image_of(end, sources[1]) })
      else => panic("any other line is mirrored end by end")
    }
  }

  if rule is not :crossing(_) { return in_mm.place(@frame(), sources) }
  meeting = Place.point(try @extended(sources[0]).crossing(@extended(sources[1])))
  if not meeting.is_inside(@frame().corner) { return none }

  // The painter extends nothing unless they're told to.
  if instruction.ends_with(words_to_extend) { return meeting }
  rule.place(@frame(), sources) catch _ { panic("the lines don't cross as they're drawn") }
}

fn Painter.extended(self, line: Place) -> Segment {
  Segment { start, end } = line.as_segment(@frame().corner) else panic("a crossing is of lines")
  reach = end.minus(start).times(Fraction(10_000))
  Segment { start: start.minus(reach), end: end.plus(reach) }
}

// Whether a crossing's lines, as they'd be read, don't meet within tolerance of the canvas.
fn Painter.has_no_meeting(self, rule: Rule, tolerance_mm: Mm) -> Bool {
  lines = rule.sources().map(name => @extended(@reading_of(name)))
  meeting = Place.point(lines[0].crossing(lines[1]) else return true)
  gaps_over(canvas.exact(tolerance_mm), meeting, @at_edge(meeting)).has(true)
}

fn kept_within(mm: Fraction, side: Fraction) -> Fraction {
  if not mm.is_positive() { Fraction(0) } else if side.is_at_most(mm) { side } else { mm }
}

// What's off the canvas is put at its edge.
fn Painter.at_edge(self, place: Place) -> Place {
  corner = @frame().corner
  place.map(x => kept_within(x, corner.x), y => kept_within(y, corner.y))
}

// Or a slanting line that's too long is ruled until it runs off the canvas.
fn Painter.cut_off(self, place: Place) -> Place? {
  :segment(line) = place else return none
  if @at_edge(place) == place { return none }
  start = try @last_on_canvas(Segment { start: line.end, end: line.start })
  :segment(Segment { start, end: try @last_on_canvas(line) })
}

fn Painter.last_on_canvas(self, line: Segment) -> Point? {
  corner = @frame().corner
  if Place.point(line.end).is_inside(corner) { return line.end }
  var edges = List<Place>()
  if not line.end.x.is_between(Fraction(0), corner.x) {
    edges.push(:vertical(kept_within(line.end.x, corner.x)))
  }

  if not line.end.y.is_between(Fraction(0), corner.y) {
    edges.push(:horizontal(kept_within(line.end.y, corner.y)))
  }

  edges.filter_map(edge => line.crossing(try edge.as_segment(corner))).first()
}

fn from_other_end(place: Place) -> Place {
  :segment(Segment { start, end }) = place else return place
  :segment(Segment { start: end, end: start })
}

// About half of the steps.
fn random_steps(edit rng: Rng, made: Construction) -> Set<Text> {
  var names = Set<Text>()
  for step in made.draft.steps {
    if rng.chance(0.5) { names.add(step.name) }
  }

  names
}

fn Painter.reading_of(self, step: Str) -> Place {
  place = @drawn.get(step) else panic("it's erased")
  @ruler().place(@ruler().position(place), like: place)
}

fn Painter.take_readings(edit self, sheet: Sheet, step: Str) {
  place = @reading_of(step)
  @readings[step] = place
  position = @ruler().position(if @backward.has(step) { from_other_end(place) } else { place })
  @grid.measure(sheet, sheet.construction.step_named(step), position, Moment.epoch())
}

// A span's start slips by `slip.x` and its end by `slip.y`, each along its edge, so it's tilted.
fn after_slip(aim: Place, slip: Point) -> Place {
  match aim {
    :horizontal_span(Segment { start, end }) => :horizontal_span(Segment {
      start: Point { ..start, y: start.y.plus(slip.x) },
      end: Point { ..end, y: end.y.plus(slip.y) },
    })
    :vertical_span(Segment { start, end }) => :vertical_span(Segment {
      start: Point { ..start, x: start.x.plus(slip.x) },
      end: Point { ..end, x: end.x.plus(slip.y) },
    })
    else => aim.map(x => x.plus(slip.x), y => y.plus(slip.y))
  }
}

// Does the next task, and returns it. What's drawn is moved by `slip`, if the canvas has room.
fn Painter.do_task(edit self, sheet: Sheet, slip: Point) -> Task {
  next = task(sheet, @grid)
  match next {
    :draw(Draw { step, instruction, .. }) => {
      at = sheet.construction.step_named(step)
      rule = sheet.construction.draft.steps[at].rule

      // A crossing whose lines don't meet on the canvas is marked in the middle of it. Nothing is
      // promised if their readings meet within tolerance of it, so then it's put in place.
      var led_to = @follow(instruction, rule)
      if led_to is none and @has_no_meeting(rule, sheet.construction.draft.tolerance_mm) {
        led_to = Place.point(@frame().corner.times(Fraction(1, 2)))
      }

      cut = if at % 2 == 0 and led_to is some(place) { @cut_off(place) } else { none }
      if led_to is not none and cut is none and not @drifted.has(step) { @by_rule.add(step) }
      aim = cut
        else led_to.map(place => @at_edge(place))
        else @ruler().place(sheet.should_be(at), like: sheet.construction.targets[at].place)
      @aims[step] = aim
      slipped = after_slip(aim, slip)
      @drawn[step] = if slipped.is_inside(@frame().corner) { slipped } else { aim }
      @grid.draw(at)
    }
    :measure(Measure { step, .. }) => @take_readings(sheet, step)
    :redraw(Faulty { step, erase }) => {
      _ = @grid.redraw(sheet, sheet.construction.step_named(step), Moment.epoch())
      for line in erase {
        place = @drawn.swap_remove(line.step) else panic("it's erased")
        _ = @readings.swap_remove(line.step)
        _ = @by_rule.swap_remove(line.step)
        if line.verdict is :drifted { @drifted[line.step] = place }
      }
    }
    :wait_for_teacher | :begin_figure => {}
  }

  next
}

// Follows each instruction exactly, until the grid is with the teacher. That work is never called a
// mistake, and no line of it is at fault twice, so this ends.
fn Painter.finish_exactly(edit self, sheet: Sheet) {
  var exact = Set<Text>(), was_at_fault = Set<Text>()
  while @grid.stage is :drawing {
    match @do_task(sheet, Point { x: Fraction(0), y: Fraction(0) }) {
      :draw(Draw { step, .. }) => exact.add(step)
      :redraw(Faulty { step, erase }) => {
        expect not erase.any(line => line.verdict is :fresh and exact.has(line.step))
        if exact.has(step) { expect was_at_fault.add(step) }
      }
      else => {}
    }
  }
}

// A distance within the tolerance, or now and then up to five times that.
fn wobble(edit rng: Rng, tolerance_mm: Mm) -> Fraction {
  most = if rng.chance(0.05) { 500 } else { 100 }
  canvas.exact(tolerance_mm).times(Fraction(rng.between(-most, most), 100))
}

test "whatever has been drawn, following each instruction exactly takes a grid to the teacher" (
  seed: u64,
) {
  set_time_limit(120s)
  var rng = random.new(seed)
  tolerance_mm: Mm = [Mm(0.2), 0.5, 1, 3][rng.below(4)]
  drafted = random_construction(edit rng, tolerance_mm).draft
  made = Construction(with_or_without_both_ends(drafted))
  on = random_canvas(edit rng)
  sheet = Sheet.on(made, on)
  var painter = Painter { grid: Grid("made up", made, on), backward: random_steps(edit rng, made) }
  for _ in 0..rng.below(200) {
    slip = Point { x: wobble(edit rng, tolerance_mm), y: wobble(edit rng, tolerance_mm) }
    _ = painter.do_task(sheet, slip)
  }

  painter.finish_exactly(sheet)
  _ = painter.grid.send_back(sheet, rng.below(made.targets.size), "", Moment.epoch())
  painter.finish_exactly(sheet)
}

// The rest judges the tasks by what the painter knows: the names in each rule, where each line was
// really drawn, and how far their hand slipped. It doesn't ask a Sheet or a Board.

// Where the step belongs, worked out from the middle of the canvas.
fn Painter.truth(self, made: Construction, step: Str) -> Place {
  (outer, inner) = (@frame().corner, made.frame.corner)
  margins = canvas.exact(@grid.canvas.margin_mm).times(Fraction(2))
  (wide, tall) = (outer.x.minus(margins).over(inner.x), outer.y.minus(margins).over(inner.y))
  (scale, half) = (if wide.is_at_most(tall) { wide } else { tall }, Fraction(1, 2))
  place = made.targets[made.step_named(step)].place.map(
    x => outer.x.times(half).plus(x.minus(inner.x.times(half)).times(scale)),
    y => outer.y.times(half).plus(y.minus(inner.y.times(half)).times(scale)),
  )

  if made.draft.both_ends { @edge_to_edge(place) } else { place }
}

// For each coordinate, whether the two are more than `mm` apart.
fn gaps_over(mm: Fraction, one: Place, other: Place) -> List<Bool> {
  (ours, theirs) = (one.coordinates(), other.coordinates())
  List.filled_by(ours.size, at => not ours[at].is_near(theirs[at], mm))
}

// Which of a measured step's readings are out of tolerance. None is, if it's in place backward.
fn Painter.misses(self, made: Construction, step: Str) -> List<Bool> {
  reading = @readings.get(step) else panic("it hasn't been measured")
  (tolerance, truth) = (canvas.exact(made.draft.tolerance_mm), @truth(made, step))
  backward = gaps_over(tolerance, from_other_end(reading), truth)
  if backward.has(true) { gaps_over(tolerance, reading, truth) } else { backward }
}

fn Painter.is_misplaced(self, made: Construction, step: Str) -> Bool {
  @readings.has(step) and @misses(made, step).has(true)
}

// The step, and each line on the canvas that was built from it.
fn Painter.branch(self, made: Construction, root: Str) -> List<Text> {
  var names = List<Text>()
  for step in made.draft.steps {
    is_in_branch = step.name == root or step.rule.sources().any(source => names.has(source))
    if is_in_branch and @drawn.has(step.name) { names.push(step.name) }
  }

  names
}

fn Painter.check_instruction(self, made: Construction, told: Draw) {
  rule = made.draft.steps[made.step_named(told.step)].rule
  if @drifted.has(told.step) or rule is :edge(_) {
    led_to = @follow(told.instruction, rule) else panic("a true place can always be drawn")
    expect not told.instruction.contains("'")
    expect not gaps_over(Fraction(1, 20), led_to, @truth(made, told.step)).has(true)
  } else {
    expect rule.sources().all(name => told.instruction.contains("'{name}'"))
  }

  // Any other line runs right across the canvas, so only one with two ends can fall short.
  has_ends = rule.sources().any(name => @drawn.get(name) is some(:segment(_)))
  expect told.instruction.ends_with(words_to_extend)
    == (rule is :crossing(_) and has_ends and not @drifted.has(told.step))

  is_square = made.targets[made.step_named(told.step)].place is :horizontal(_) | :vertical(_)
  expect told.instruction.ends_with(words_for_edges) == (made.draft.both_ends and is_square)
  expect told.instruction.ends_with(words_for_mirror)
    == (made.draft.both_ends and not is_square and told.instruction.contains("that mirrors"))
}

fn Painter.check_redraw(self, made: Construction, told: Faulty) {
  expect told.erase.map(line => line.step) == @branch(made, told.step)
  expect @is_misplaced(made, told.step)
  for step in made.draft.steps[..made.step_named(told.step)] {
    expect not @is_misplaced(made, step.name)
    expect @readings.has(step.name) or not @branch(made, step.name).has(told.step)
  }

  for line in told.erase {
    expect (line.verdict is :unmeasured) == not @readings.has(line.step)
    expect (line.verdict is :fresh | :inherited | :drifted) == @is_misplaced(made, line.step)
    if @is_misplaced(made, line.step) { @check_blame(made, line) }
  }
}

// Reading the ruler can move a line by up to 0.2 mm from where its sources seem to lead, so a slip
// that's that close to the tolerance may go either way.
fn Painter.check_blame(self, made: Construction, line: Erased) {
  (tolerance, rounding) = (canvas.exact(made.draft.tolerance_mm), Fraction(1, 5))
  aim = @aims.get(line.step) else panic("it was never drawn")
  place = @drawn.get(line.step) else panic("it's erased")
  rule = made.draft.steps[made.step_named(line.step)].rule
  is_crossing = rule is :crossing(_)

  // No other line can excuse one that was set out from the canvas's own edges.
  if @drifted.has(line.step) or rule is :edge(_) { expect line.verdict is :fresh }

  // A shallow angle magnifies that rounding, but not a crossing's distance from its lines, which is
  // under 10/7 of its larger slip.
  small = tolerance.minus(rounding).times(Fraction(if is_crossing { 7 } else { 10 }, 10))
  if not gaps_over(small, place, aim).has(true) { expect line.verdict is not :fresh }

  (slipped, missed) = (gaps_over(tolerance.plus(rounding), place, aim), @misses(made, line.step))
  if @by_rule.has(line.step)
      and not is_crossing
      and any at, is_out in missed { is_out and slipped[at] } {
    expect line.verdict is :fresh
  }
}

// Mostly none or a small one, and now and then one that's about the tolerance or far beyond it.
fn random_slip(edit rng: Rng, tolerance_mm: Mm) -> Fraction {
  most = [0, 0, 0, 0, 0, 0, 30, 30, 60, 100, 150, 2_000][rng.below(12)]
  canvas.exact(tolerance_mm).times(Fraction(rng.between(-most, most), 100))
}

// Paints with a slip now and then, and checks each instruction and each redraw.
fn check_painting(edit rng: Rng, made: Construction, on: Canvas) {
  tolerance_mm = made.draft.tolerance_mm
  sheet = Sheet.on(made, on)
  var painter = Painter { grid: Grid("made up", made, on), backward: random_steps(edit rng, made) }
  for _ in 0..300 {
    match task(sheet, painter.grid) {
      :draw(told) => painter.check_instruction(made, told)
      :redraw(_) => {
        // Measuring lines that weren't asked for gives more of them a verdict.
        for step in painter.drawn.keys() {
          if rng.chance(0.5) { painter.take_readings(sheet, step) }
        }

        if task(sheet, painter.grid) is :redraw(told) { painter.check_redraw(made, told) }
      }
      :measure(_) => {}
      :wait_for_teacher | :begin_figure => {
        expect made.draft.steps.all(step => not painter.misses(made, step.name).has(true))
        break
      }
    }

    slip = Point { x: random_slip(edit rng, tolerance_mm), y: random_slip(edit rng, tolerance_mm) }
    done = painter.do_task(sheet, slip)

    // Out of habit, a line that drifted may be put back where it was, whatever the painter is told.
    if done is :draw(told) and painter.drifted.get(told.step) is some(habit) and rng.chance(0.5) {
      painter.drawn[told.step] = habit
    }

    if done is :redraw(_) {
      shown = detail("made up", sheet, painter.grid, none).lines.map(line => line.step)
      expect shown.sorted() == painter.drawn.keys().sorted()
    }
  }
}

test "on any construction, an error is traced to its first line, and only slips are mistakes" (
  seed: u64,
) {
  set_time_limit(120s)
  var rng = random.new(seed)
  tolerance_mm: Mm = [Mm(0.2), 0.5, 1, 3][rng.below(4)]
  drafted = random_construction(edit rng, tolerance_mm).draft
  made = Construction(with_or_without_both_ends(drafted))
  on = random_canvas(edit rng)
  check_painting(edit rng, made, on)
}

// A line that slants out to the top left corner, and its mirror images in the frame's two axes. On
// a canvas with little margin, an error in either axis leads them off it.
fn corner_to_corner(edit rng: Rng, tolerance_mm: Mm) -> Construction {
  (across, down) = (Fraction(rng.between(1, 11), 12), Fraction(rng.between(1, 11), 12))
  edges = List.filled_by(4, at => Rule.edge(Edge { side: Side.all[at] }))
  rules = edges + [
    :between(Between { from: "s0", to: "s1", part: Fraction(1, 2) }),
    :between(Between { from: "s2", to: "s3", part: Fraction(1, 2) }),
    :between(Between { from: "s0", to: "s1", part: down }),
    :between(Between { from: "s2", to: "s3", part: across }),
    :crossing(Crossing { of: "s0", over: "s2" }),
    :crossing(Crossing { of: "s6", over: "s7" }),
    :join(Join { from: "s8", to: "s9" }),
    :mirror(Mirror { of: "s0", across: "s4" }),
    :mirror(Mirror { of: "s8", across: "s5" }),
    :mirror(Mirror { of: "s10", across: "s5" }),
    :mirror(Mirror { of: "s10", across: "s5" }),
    :mirror(Mirror { of: "s14", across: "s4" }),
    :mirror(Mirror { of: "s13", across: "s4" }),
  ]

  steps = List.filled_by(rules.size, at => Step { name: "s{at}", rule: rules[at] })
  Construction(Draft { ..samples.face(), tolerance_mm, steps })
}

test "whatever is led off the canvas, only slips are mistakes" (seed: u64) {
  set_time_limit(120s)
  var rng = random.new(seed)
  tolerance_mm: Mm = [Mm(0.2), 0.5, 1, 3][rng.below(4)]
  drafted = corner_to_corner(edit rng, tolerance_mm).draft
  made = Construction(with_or_without_both_ends(drafted))
  check_painting(edit rng, made, samples.bare_canvas)
}

// The same, with crossings at the very ends of its slanting lines, so that any error may leave one
// of them short.
fn with_crossings_at_ends(made: Construction) -> Construction {
  rules: List<Rule> = [
    :join(Join { from: "s12", to: "s9" }),
    :crossing(Crossing { of: "s10", over: "s6" }),
    :crossing(Crossing { of: "s7", over: "s10" }),
    :crossing(Crossing { of: "s13", over: "s6" }),
    :crossing(Crossing { of: "s10", over: "s17" }),
  ]

  var steps = made.draft.steps
  for rule in rules { steps.push(Step { name: "s{steps.size}", rule }) }
  Construction(Draft { ..made.draft, steps })
}

test "whichever line falls short, a crossing's instruction can be followed without blame" (
  seed: u64,
) {
  set_time_limit(120s)
  var rng = random.new(seed)
  tolerance_mm: Mm = [Mm(0.2), 0.5, 1, 3][rng.below(4)]
  made = with_crossings_at_ends(corner_to_corner(edit rng, tolerance_mm))
  check_painting(edit rng, Construction(with_or_without_both_ends(made.draft)), samples.face_canvas)
}
