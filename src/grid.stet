// One apprentice's drawing of one construction. Each method's `sheet` has to be this grid's own.
import error
import server/store
import ./board { Board }
import ./canvas { Canvas, Position }
import ./construction { Construction }
import ./diagnosis { Finding }
import ./sheet { Sheet }

pub type Stage = drawing | with_teacher(Moment)

pub type Grid {
  pub readonly construction_id: Text,
  pub readonly canvas: Canvas,
  pub readonly board: Board,
  pub readonly stage: Stage = :drawing,
}
  // The teacher gets every grid that's finished, and no other.
  claim (@stage is not :drawing) == @board.is_finished()

pub Grid is store.Row
pub Grid is Equal

pub fn Grid.new(construction_id: Str, construction: Construction, canvas: Canvas) -> Grid {
  Grid { construction_id, canvas, board: Board(construction) }
}

pub fn Grid.draw(edit self, step: Size) {
  if not @board.draw(step) { fail out_of_turn() }
}

// The measurement that finishes the grid also sends it to the teacher.
pub fn Grid.measure(edit self, sheet: Sheet, step: Size, position: Position, now: Moment) {
  if @stage is not :drawing {
    fail error.conflict("this grid is finished", code: "finished")
  }

  is_in_place = sheet.is_in_place(step, sheet.measured_place(step, position))
  if not @board.measure(step, position, is_in_place) {
    fail error.conflict("that step isn't on the canvas", code: "not_drawn")
  }

  if @board.is_finished() { @stage = :with_teacher(now) }
}

// The record of a redraw, with a finding for each step that was erased.
pub data Redraw { at: Moment, faulty: Size, findings: List<Finding> }

// Erases the first misplaced line and what was built from it. Until the apprentice agrees to this,
// they can still correct a measurement that they mistyped.
pub fn Grid.redraw(edit self, sheet: Sheet, faulty: Size, now: Moment) -> Redraw {
  if @board.task() != :redraw(faulty) { fail out_of_turn() }
  findings = diagnosis.findings(sheet, @board, faulty)
  @board.erase(faulty)
  Redraw { at: now, faulty, findings }
}

fn out_of_turn() -> error.Error {
  error.conflict("that isn't the next task", code: "out_of_turn")
}
