// A painter works from the tasks as they're shown, on constructions that are made up at random.
import random { Rng }
import ./canvas { Layout, Mm, Tenths }
import ./construction { Construction, Draft, Step }
import ./fraction { Fraction }
import ./geometry { Place, Point, Segment }
import ./rule {
  Between, Crossing, Direction, Edge, Frame, Join, Length, Mirror, Offset, Rule, Side, Through,
}
import ./samples

// A rule on any of the first `steps`, which may not suit it.
fn random_rule(edit rng: Rng, steps: Size) -> Rule {
  (a, b) = ("s{rng.below(steps)}", "s{rng.below(steps)}")
  match rng.below(8) {
    0 => :offset(Offset {
      from: a,
      direction: Direction.all[rng.below(4)],
      distance: Map.of_pairs([("angula", Fraction(rng.between(1, 100), 7))]),
    })
    1 => :between(Between { from: a, to: b, part: Fraction(rng.between(1, 5), 6) })
    2 | 3 => :mirror(Mirror { of: a, across: b })
    4 | 5 => :crossing(Crossing { of: a, over: b })
    6 => :join(Join { from: a, to: b })
    else => if rng.chance(0.5) {
      :horizontal(Through { through: a })
    } else {
      :vertical(Through { through: a })
    }
  }
}

fn random_construction(edit rng: Rng, tolerance_mm: Mm) -> Construction {
  edges = List.filled_by(4, at => Step { name: "s{at}", rule: :edge(Edge { side: Side.all[at] }) })
  var made = Construction(Draft { ..samples.face().draft, tolerance_mm, steps: edges })
  while made.targets.size < 40 {
    rule = random_rule(edit rng, made.targets.size)
    sources = rule.sources().map(name => made.targets[made.step_named(name)].place)
    place = rule.place(made.frame, sources) catch _ { continue }
    if made.targets.any(target => target.place == place) { continue }
    step = Step { name: "s{made.targets.size}", rule, check: rng.chance(0.3) }
    made = Construction(Draft { ..made.draft, steps: made.draft.steps + [step] }) catch _ {
      continue
    }
  }

  made
}

// Where each step that's been drawn really is, in millimeters.
type Painter { grid: Grid, drawn: Map<Text, Place> = Map() }

// The whole canvas, with the millimeter as its unit.
fn Painter.frame(self) -> Frame {
  Frame {
    units: Map.of_pairs([("mm", Fraction(1))]),
    corner: Point {
      x: canvas.exact(@grid.canvas.width_mm),
      y: canvas.exact(@grid.canvas.height_mm),
    },
  }
}

fn Painter.ruler(self) -> Layout {
  Layout(Canvas { ..@grid.canvas, margin_mm: 0 }, @frame().corner)
}

// The numbers that come just before these words.
fn numbers_before(words: Str, instruction: Str) -> List<Fraction> {
  parts = instruction.replace("(", "").split_text(words).map(part => Text(part))
  parts[..parts.size - 1].map(
    part => json.decode<Fraction>(part.cut_last(' ').1 else panic("a number"))
  )
}

// Where an instruction leads. It's none if the lines as drawn don't meet, or lead off the canvas.
fn Painter.follow(self, instruction: Str, rule: Rule) -> Place? {
  xs = numbers_before(" mm from the left", instruction)
  ys = numbers_before(" mm from the top", instruction)
  match (xs[..], ys[..]) {
    ([x], []) => return :vertical(x)
    ([], [y]) => return :horizontal(y)
    ([x], [y]) => return :point(Point { x, y })
    ([x, x2], [y, y2]) =>
      return :segment(Segment { start: Point { x, y }, end: Point { x: x2, y: y2 } })
    else => expect rule.sources().all(name => instruction.contains("'{name}'"))
  }

  in_mm: Rule = if rule is :offset(offset) {
    distance: Length = Map.of_pairs([("mm", numbers_before(" mm)", instruction)[0])])
    :offset(Offset { ..offset, distance })
  } else {
    rule
  }

  sources = rule.sources().map(name => @drawn.get(name) else panic("it's erased"))
  place = in_mm.place(@frame(), sources) catch _ { return none }
  if place.is_inside(@frame().corner) { place } else { none }
}

// Does the next task, and returns it. What's drawn is moved by `slip`, if the canvas has room.
fn Painter.do_task(edit self, sheet: Sheet, slip: Point) -> Task {
  next = task(sheet, @grid)
  match next {
    :draw(Draw { step, instruction, .. }) => {
      at = sheet.construction.step_named(step)

      // Nothing is promised of an instruction that can't be followed, so that step is put in place.
      aim = @follow(instruction, sheet.construction.draft.steps[at].rule)
        else @ruler().place(sheet.should_be(at), like: sheet.construction.targets[at].place)
      slipped = aim.map(x => x.plus(slip.x), y => y.plus(slip.y))
      @drawn[step] = if slipped.is_inside(@frame().corner) { slipped } else { aim }
      @grid.draw(at)
    }
    :measure(Measure { step, .. }) => {
      position = @ruler().position(@drawn.get(step) else panic("it's erased"))
      @grid.measure(sheet, sheet.construction.step_named(step), position, Moment.epoch())
    }
    :redraw(Faulty { step, erase }) => {
      _ = @grid.redraw(sheet, sheet.construction.step_named(step), Moment.epoch())
      for line in erase { _ = @drawn.swap_remove(line.step) }
    }
    :wait_for_teacher | :begin_figure => {}
  }

  next
}

// Follows each instruction exactly, until the grid is with the teacher. That work is never called a
// mistake, and no line of it is at fault twice, so this ends.
fn Painter.finish_exactly(edit self, sheet: Sheet) {
  var exact = Set<Text>(), was_at_fault = Set<Text>()
  while @grid.stage is :drawing {
    match @do_task(sheet, Point { x: Fraction(0), y: Fraction(0) }) {
      :draw(Draw { step, .. }) => exact.add(step)
      :redraw(Faulty { step, erase }) => {
        expect not erase.any(line => line.verdict is :fresh and exact.has(line.step))
        if exact.has(step) { expect was_at_fault.add(step) }
      }
      else => {}
    }
  }
}

// A distance within the tolerance, or now and then up to five times that.
fn wobble(edit rng: Rng, tolerance_mm: Mm) -> Fraction {
  most = if rng.chance(0.05) { 500 } else { 100 }
  canvas.exact(tolerance_mm).times(Fraction(rng.between(-most, most), 100))
}

test "whatever has been drawn, following each instruction exactly takes a grid to the teacher" (
  seed: u64,
) {
  set_time_limit(120s)
  var rng = random.new(seed)
  tolerance_mm: Mm = [Mm(0.2), 0.5, 1, 3][rng.below(4)]
  made = random_construction(edit rng, tolerance_mm)
  on = Canvas {
    width_mm: Mm(Tenths.units(rng.between(1_000, 9_000))),
    height_mm: Mm(Tenths.units(rng.between(1_000, 9_000))),
    margin_mm: if rng.chance(0.3) { 0 } else { 20 },
  }

  sheet = Sheet.on(made, on)
  var painter = Painter { grid: Grid("made up", made, on) }
  for _ in 0..rng.below(200) {
    slip = Point { x: wobble(edit rng, tolerance_mm), y: wobble(edit rng, tolerance_mm) }
    _ = painter.do_task(sheet, slip)
  }

  painter.finish_exactly(sheet)
  _ = painter.grid.send_back(sheet, rng.below(made.targets.size), "", Moment.epoch())
  painter.finish_exactly(sheet)
}
