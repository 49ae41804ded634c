import ./fraction { Fraction }
import ./geometry { Place }
import ./samples { face_canvas, face_construction }

type SampleStep = Int where 0 <= it < 13
type Millimeters = Int where 3 <= it <= 5

// The painter misplaces this step by `mm`, down and to the right or the other way.
data Slip { step: SampleStep, mm: Millimeters, is_back: Bool }

// A painter who builds each step from what's really on the canvas, makes each slip once, and reads
// the ruler to a tenth. Returns each redraw, along with the steps that then had a slip in them.
fn paint(take slips: List<Slip>) -> List<(Redraw, Set<Int>)> {
  sample = face_construction()
  sheet = Sheet.on(sample, face_canvas)
  var grid = Grid("face", sample, face_canvas), redraws = List<(Redraw, Set<Int>)>()
  var on_canvas = Map<Int, Place>(), slipped = Set<Int>()
  loop {
    match grid.board.task() {
      :draw(step) => {
        sources = sample.targets[step].sources.map(
          source => on_canvas.get(source) else panic("it's erased")
        )
        var place = sample.draft.steps[step].rule.place(sample.frame, sources)
        if slips.find_where(slip => slip.step == step) is some(at) {
          slip = slips.remove(at)
          shift = Fraction(if slip.is_back { -slip.mm } else { slip.mm }, 10)
          place = place.map(x => x.plus(shift), y => y.plus(shift))
          slipped.add(step)
        }

        on_canvas[step] = place
        grid.draw(step)
      }
      :check(step) | :trace(step) => {
        place = on_canvas.get(step) else panic("it's erased")
        grid.measure(sheet, step, sheet.layout.position(place), Moment.epoch())
      }
      :redraw(step) => {
        redraw = grid.redraw(sheet, step, Moment.epoch())
        redraws.push((redraw, slipped))
        for finding in redraw.findings {
          _ = on_canvas.swap_remove(finding.step)
          _ = slipped.swap_remove(finding.step)
        }
      }
      :finished => break
    }
  }

  expect grid.stage is :with_teacher(_) and slipped.is_empty()
  redraws
}

test "only a slip is ever called a mistake, and every redraw begins at one" (
  slips: [Slip; 6],
  count: u8,
) {
  for (redraw, slipped) in paint(copy slips[..count % 7]) {
    expect redraw.findings[0].step == redraw.faulty and redraw.findings[0].verdict is :fresh
    for finding in redraw.findings {
      if finding.verdict is :fresh { expect slipped.has(finding.step) }
    }
  }
}

test "a single slip is traced to its step, and is counted once" {
  step = each(0..13)
  [(redraw, _)] = paint([Slip { step, mm: 5, is_back: each(true, false) }]) else panic("one redraw")
  expect redraw.findings.filter(finding => finding.verdict is :fresh).map(finding => finding.step)
    == [step]
}

test "a second slip on top of an inherited error is a mistake too" {
  [(redraw, _)] = paint([
    Slip { step: 3, mm: 5, is_back: false },
    Slip { step: 4, mm: 3, is_back: false },
  ]) else panic("one redraw")
  expect redraw.findings.map(finding => (finding.step, finding.verdict))
    == [(3, :fresh), (4, :fresh), (6, :inherited)]
}

test "a good line that an earlier release saved as misplaced stays so, but is no mistake" {
  sample = face_construction()
  (sheet, jaw) = (Sheet.on(sample, face_canvas), sample.step_named("jaw"))
  var board = Board(sample)
  for step in 0..=jaw {
    expect board.draw(step) and board.measure(step, sheet.should_be(step), is_in_place: true)
  }

  backward = Position { x: 140, y: 230, x2: 80, y2: 105 }
  expect board.measure(jaw, backward, is_in_place: false)
  drifted = if each(false, true) { Set.of([jaw]) } else { Set<Size>() }
  var grid = Grid { construction_id: "face", canvas: face_canvas, board, drifted }
  expect grid.board.task() == :redraw(jaw)
  expect diagnosis.findings(sheet, grid.board, grid.drifted, jaw).map(found => found.verdict)
    == [:drifted]

  grid.measure(sheet, jaw, backward, Moment.epoch())
  expect grid.board.marks[jaw] == :in_place(backward) and grid.board.replaced.get(jaw) == backward
}
