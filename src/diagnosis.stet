// What a redraw covers, and which of its errors are mistakes.
import ./board { Board }
import ./canvas { Position }
import ./geometry { Place }
import ./sheet { Sheet }

// Only `fresh` is a mistake. A `drifted` line is the first that's out of tolerance, and got there
// by following lines that are each within it.
pub type Verdict = unmeasured | in_place | fresh | inherited | drifted

pub data Finding { step: Size, verdict: Verdict, measured: Position? }

// Returns a finding for each step that a redraw of `faulty` covers. Tracing has to be complete.
pub fn findings(sheet: Sheet, board: Board, faulty: Size) -> List<Finding> {
  var found = List<Finding>()
  for step, is_covered in board.covered_by(faulty) {
    if not is_covered { continue }
    found.push(Finding {
      step,
      verdict: verdict(sheet, board, step, faulty),
      measured: board.marks[step].position(),
    })
  }

  found
}

fn verdict(sheet: Sheet, board: Board, step: Size, faulty: Size) -> Verdict {
  claim (result is :fresh)
    == (board.marks[step] is :misplaced(_) and has_own_error(sheet, board, step))

  match board.marks[step] {
    :blank | :erased | :drawn => :unmeasured
    :in_place(_) => :in_place
    :misplaced(_) if has_own_error(sheet, board, step) => :fresh
    :misplaced(_) => if step == faulty { :drifted } else { :inherited }
  }
}

fn has_own_error(sheet: Sheet, board: Board, step: Size) -> Bool {
  sources = board.links[step].sources.map(source => measured_place(sheet, board, source))
  sheet.has_own_error(step, measured_place(sheet, board, step), sources)
}

fn measured_place(sheet: Sheet, board: Board, step: Size) -> Place {
  position = board.marks[step].position() else panic("tracing measures a misplaced step's sources")
  sheet.measured_place(step, position) catch _ {
    panic("a measurement is checked before it's kept")
  }
}
