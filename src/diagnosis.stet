// What a redraw covers, and which of its errors are mistakes.
import ./board { Board, rests_on }
import ./canvas { Position }
import ./geometry { Place }
import ./sheet { Sheet }

// Only `fresh` is a mistake. A `drifted` line is the first that's out of tolerance, and got there
// by following lines that are each within it.
pub type Verdict = unmeasured | in_place | fresh | inherited | drifted

pub data Finding { step: Size, verdict: Verdict, measured: Position? }

// Whether `found` lists just the steps that `before` has on the canvas and `after` doesn't, once
// each and in order.
pub spec fn lists_erased(found: [Finding], before: Board, after: Board) -> Bool {
  found.map(finding => Int(finding.step)) == range_list(0, before.marks.size)
    .filter(step => before.is_on_canvas(step) and not after.is_on_canvas(step))
}

// Returns a finding for each step that a redraw of `faulty` covers. Tracing has to be complete.
// `by_place` has the steps that were given by their true places instead of their rules.
pub fn findings(sheet: Sheet, board: Board, by_place: Set<Size>, faulty: Size) -> List<Finding> {
  claim result.map(finding => Int(finding.step)) == range_list(0, board.marks.size)
    .filter(step => board.is_on_canvas(step) and rests_on(board.links, step, faulty))
  claim every finding in result {
    finding.measured == board.marks[finding.step].position()
      and finding.verdict == verdict(sheet, board, by_place, finding.step, faulty)
  }

  claim every finding in result {
    if by_place.has(finding.step) {
      (finding.verdict is :fresh) == is_really_misplaced(sheet, board, finding.step)
    }
  }

  claim every finding in result {
    (finding.verdict is :in_place) == (board.marks[finding.step] is :in_place(_))
  }

  var found = List<Finding>()
  for step, is_covered in board.covered_by(faulty) {
    if not is_covered { continue }
    found.push(Finding {
      step,
      verdict: verdict(sheet, board, by_place, step, faulty),
      measured: board.marks[step].position(),
    })
  }

  found
}

fn verdict(sheet: Sheet, board: Board, by_place: Set<Size>, step: Size, faulty: Size) -> Verdict {
  claim (result is :in_place) == (board.marks[step] is :in_place(_))
  claim (result is :unmeasured) == (board.marks[step].position() is none)

  // Only the first misplaced line can have drifted, and it has nothing to inherit.
  claim if step == faulty { result is not :inherited } else { result is not :drifted }

  // A line that was given by its true place is a mistake just when it's out of tolerance.
  claim if by_place.has(step) {
    (result is :fresh) == is_really_misplaced(sheet, board, step)
  }

  // Any other, of whatever kind, is a mistake just when it's misplaced and has no excuse.
  claim if not by_place.has(step) {
    (result is :fresh)
      == (board.marks[step] is :misplaced(position)
        and sheet.has_own_error(
          step,
          sheet.measured_place(step, position),
          measured_sources(sheet, board, step),
        ))
  }

  // So an error that it inherited is never a mistake.
  claim if not by_place.has(step)
      and board.marks[step] is :misplaced(position)
      and sheet.built_from(step, measured_sources(sheet, board, step)) is some(built)
      and sheet.is_within_tolerance(position, built) {
    result is not :fresh
  }

  match board.marks[step] {
    :blank | :erased | :drawn => :unmeasured
    :in_place(_) => :in_place
    :misplaced(_) if by_place.has(step) => verdict_by_place(sheet, board, step, faulty)
    :misplaced(_) => verdict_by_rule(sheet, board, step, faulty)
  }
}

// For a misplaced line that was given by its rule.
fn verdict_by_rule(sheet: Sheet, board: Board, step: Size, faulty: Size) -> Verdict {
  (measured, sources) = (measured_place(sheet, board, step), measured_sources(sheet, board, step))
  if sheet.has_own_error(step, measured, sources) { :fresh } else { no_mistake(step, faulty) }
}

// For a misplaced line that was given by its true place. It wasn't built from its sources, so they
// excuse nothing.
fn verdict_by_place(sheet: Sheet, board: Board, step: Size, faulty: Size) -> Verdict {
  if is_good_line_from_earlier_release(sheet, board, step) { return no_mistake(step, faulty) }
  :fresh
}

fn no_mistake(step: Size, faulty: Size) -> Verdict {
  if step == faulty { :drifted } else { :inherited }
}

// An earlier release saved a good joining line as misplaced if it was read from its other end. Such
// a mark stays until the line is measured again, and mustn't be blamed. `verdict_by_rule` needn't
// ask, since `Sheet.has_own_error` never blames a line that's in place.
fn is_good_line_from_earlier_release(sheet: Sheet, board: Board, step: Size) -> Bool {
  sheet.is_in_place(step, measured_place(sheet, board, step))
}

// Whether the step is marked as misplaced, and its readings are out of tolerance. The second only
// adds to the first for a mark that `is_good_line_from_earlier_release` finds.
pub spec fn is_really_misplaced(sheet: Sheet, board: Board, step: Size) -> Bool {
  step < board.marks.size
    and board.marks[step] is :misplaced(position)
    and not sheet.is_true_reading(step, position)
}

// Where the steps that this one was built from really are, going by their readings.
fn measured_sources(sheet: Sheet, board: Board, step: Size) -> List<Place> {
  claim result.size == board.links[step].sources.size
  claim every at, place in result {
    board.marks[board.links[step].sources[at]].position() is some(position)
      and sheet.layout.xs(place) == position.xs()
      and sheet.layout.ys(place) == position.ys()
  }

  board.links[step].sources.map(source => measured_place(sheet, board, source))
}

fn measured_place(sheet: Sheet, board: Board, step: Size) -> Place {
  position = board.marks[step].position() else panic("tracing measures a misplaced step's sources")
  sheet.measured_place(step, position) catch _ {
    panic("a measurement is checked before it's kept")
  }
}
