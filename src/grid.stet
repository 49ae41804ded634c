// One apprentice's drawing of one construction. Each method's `sheet` has to be this grid's own,
// so a route gets it from `State.sheet_of`.
import error
import server/store
import ./board { Board, Mark }
import ./canvas { Canvas, Position }
import ./construction { Construction, Note }
import ./diagnosis { Finding }
import ./sheet { Sheet }

pub data Approval { teacher_id: Text, at: Moment }
pub type Stage = drawing | with_teacher(Moment) | approved(Approval)

pub type Grid {
  pub readonly construction_id: Text,
  pub readonly canvas: Canvas,
  pub readonly board: Board,
  pub readonly stage: Stage = :drawing,

  // The steps that have been redrawn for drift. Their rules would lead to the same error again, so
  // they're given by their true places, and are judged by those alone.
  pub readonly drifted: Set<Size> = Set(),
}
  // The teacher gets every grid that's finished, and no other.
  claim (@stage is not :drawing) == @board.is_finished()

  // Nothing but `approve` approves a grid, and nothing changes one afterward.
  claim every method except [approve] {
    if @stage is :approved(_) { (old @stage) is :approved(_) }
  }
  claim every method {
    if (old @stage) is :approved(_) { fails and identical(self, old self) }
  }

  claim every method except [redraw] { identical(@drifted, old @drifted) }

  // So long as a line is on the canvas, `drifted` says how it was given when it was drawn.
  claim every method {
    every step: Size {
      if @board.is_on_canvas(step) { @drifted.has(step) == (old @drifted).has(step) }
    }
  }

  claim every method { @board.records_corrections(old @board) }

  // While a line stays on the canvas, nothing hides its first failed reading.
  claim every method {
    every step: Size {
      if @board.is_on_canvas(step) and (old @board).first_failure(step) is some(failed) {
        @board.first_failure(step) == failed
      }
    }
  }

  // A grid keeps its construction and its canvas, and a change that's refused changes nothing.
  claim every method {
    @construction_id == old @construction_id and @canvas == old @canvas
  }
  claim every method { succeeds or identical(self, old self) }

pub Grid is store.Row
pub Grid is Equal

pub fn Grid.new(construction_id: Str, construction: Construction, canvas: Canvas) -> Grid {
  claim result.stage is :drawing and result.drifted.is_empty()
  claim result.construction_id == construction_id and result.canvas == canvas

  Grid { construction_id, canvas, board: Board(construction) }
}

pub fn Grid.draw(edit self, step: Size) {
  claim succeeds == ((old @board).task() == :draw(step))
  claim if succeeds {
    @board.marks == (old @board.marks).with_item_at(step, :drawn)
  }

  if not @board.draw(step) { fail out_of_turn() }
}

// The measurement that finishes the grid also sends it to the teacher.
pub fn Grid.measure(edit self, sheet: Sheet, step: Size, position: Position, now: Moment) {
  claim succeeds
    == ((old @stage) is :drawing
      and sheet.measured_place(step, position) succeeds
      and (old @board.marks)[step].is_on_canvas())

  // Only this step's mark changes. It keeps the readings, and is in place just when each of them
  // is within tolerance of the exact place, one way round or the other.
  claim if succeeds {
    is_in_place = sheet.is_true_reading(step, position)
    mark: Mark = if is_in_place { :in_place(position) } else { :misplaced(position) }
    @board.marks == (old @board.marks).with_item_at(step, mark)
  }

  // A grid only reaches the teacher with every line in place, so this keeps a tilted one from them.
  claim if succeeds and sheet.construction.draft.both_ends and @board.marks[step] is :in_place(_) {
    sheet.has_both_ends_in_place(position, sheet.construction.targets[step].place)
  }

  if @stage is not :drawing {
    fail error.conflict("this grid is finished", code: "finished")
  }

  is_in_place = sheet.is_in_place(step, sheet.measured_place(step, position))
  if not @board.measure(step, position, is_in_place) {
    fail error.conflict("that step isn't on the canvas", code: "not_drawn")
  }

  if @board.is_finished() { @stage = :with_teacher(now) }
}

// The record of a redraw, with a finding for each step that was erased. It has a `teacher_note`
// if the teacher sent the grid back.
pub data Redraw { at: Moment, faulty: Size, findings: List<Finding>, teacher_note: Note? = none }

pub fn Redraw.mistakes(self) -> Int { @findings.count(finding => finding.verdict is :fresh) }

// Erases the first misplaced line and what was built from it. Until the apprentice agrees to this,
// they can still correct a measurement that they mistyped.
pub fn Grid.redraw(edit self, sheet: Sheet, faulty: Size, now: Moment) -> Redraw {
  claim succeeds == ((old @board).task() == :redraw(faulty))
  claim if succeeds { @board.is_erased_from(old @board, faulty) }

  // The record has just the lines that were erased, as they were judged beforehand.
  claim if succeeds { diagnosis.lists_erased(result.findings, old @board, @board) }
  claim if succeeds {
    result.faulty == faulty
      and result.findings == diagnosis.findings(sheet, old @board, old @drifted, faulty)
  }

  // A line that was given by its true place is a mistake just when it's out of tolerance.
  claim if succeeds {
    every found in result.findings {
      if (old @drifted).has(found.step) {
        (found.verdict is :fresh) == diagnosis.is_really_misplaced(sheet, old @board, found.step)
      }
    }
  }

  // The steps that drifted are remembered, and none is ever forgotten.
  claim every step: Size {
    @drifted.has(step)
      == ((old @drifted).has(step)
        or (succeeds
          and result.findings.any(found => found.step == step and found.verdict is :drifted)))
  }

  if @board.task() != :redraw(faulty) { fail out_of_turn() }
  findings = diagnosis.findings(sheet, @board, @drifted, faulty)
  for at, finding in findings {
    invariant every step: Size {
      @drifted.has(step)
        == ((old @drifted).has(step)
          or findings[..at].any(found => found.step == step and found.verdict is :drifted))
    }

    if finding.verdict is :drifted { @drifted.add(finding.step) }
  }

  @board.erase(faulty)
  Redraw { at: now, faulty, findings }
}

pub fn Grid.approve(edit self, teacher_id: Str, now: Moment) {
  claim succeeds == ((old @stage) is :with_teacher(_))
  claim if succeeds { @stage == :approved(Approval { teacher_id, at: now }) }
  claim identical(@board, old @board)

  @expect_review()
  @stage = :approved(Approval { teacher_id, at: now })
}

// The teacher may see a fault that the measurements didn't show. That's redrawn like any other.
pub fn Grid.send_back(edit self, sheet: Sheet, faulty: Size, note: Note, now: Moment) -> Redraw {
  require faulty < @board.marks.size
  claim succeeds == ((old @stage) is :with_teacher(_))
  claim if succeeds { @board.is_erased_from(old @board, faulty) }

  // The record has just the lines that were erased, and none of them is a mistake.
  claim if succeeds { diagnosis.lists_erased(result.findings, old @board, @board) }
  claim if succeeds {
    result.faulty == faulty and result.findings.all(finding => finding.verdict is :in_place)
  }

  claim if succeeds { result.mistakes() == 0 }

  @expect_review()
  findings = diagnosis.findings(sheet, @board, @drifted, faulty)
  @board.erase(faulty)
  prove @board.marks[faulty] is :erased  // So the grid is no longer finished.
  @stage = :drawing
  Redraw { at: now, faulty, findings, teacher_note: note }
}

fn Grid.expect_review(self) {
  if @stage is not :with_teacher(_) {
    fail error.conflict("this grid isn't waiting for the teacher", code: "not_waiting")
  }
}

fn out_of_turn() -> error.Error {
  error.conflict("that isn't the next task", code: "out_of_turn")
}
