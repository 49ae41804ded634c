// What a client is shown of a grid. Steps go by their names, and positions are in millimeters.
import json { Json }
import ./canvas { Canvas, Position }
import ./diagnosis { Finding, Verdict }
import ./grid { Grid, Redraw, Stage }
import ./instructions
import ./sheet { Sheet }
import ./state { State }

// `should_be` is only given for a step that's being redrawn, so that a first check is unprompted.
pub data Draw { step: Text, number: Int, instruction: Text, note: Text, should_be: Position? }

pub type Reason = check | trace
pub data Measure { step: Text, readings: List<Text>, reason: Reason }

// `step` is the first misplaced line, and `erase` has it and all that was built from it.
pub data Faulty { step: Text, erase: List<Erased> }
pub data Erased { step: Text, verdict: Verdict, measured: Position?, should_be: Position }

fn erased(sheet: Sheet, findings: [Finding]) -> List<Erased> {
  claim result.size == findings.size
  claim every at, line in result {
    Finding { step, verdict, measured } = findings[at]
    line.step == sheet.name(step)
      and line.verdict == verdict
      and line.measured == measured
      and line.should_be == sheet.should_be(step)
  }

  findings.map((Finding { step, verdict, measured }) => {
    Erased { step: sheet.name(step), verdict, measured, should_be: sheet.should_be(step) }
  })
}

pub type Task = draw(Draw) | measure(Measure) | redraw(Faulty) | wait_for_teacher | begin_figure
pub Task is Json { tag = :member("action") }

fn task(sheet: Sheet, grid: Grid) -> Task {
  claim (result is :begin_figure) == (grid.stage is :approved(_))
  claim (result is :wait_for_teacher) == (grid.stage is :with_teacher(_))

  // A step that has drifted on this grid is given by its true place. Any other is given by its
  // rule, whatever else has happened on the grid.
  claim if grid.board.task() is :draw(step) {
    result is :draw(told)
      and told.step == sheet.name(step)
      and (if grid.drifted.has(step) {
        told.instruction == instructions.by_true_place(sheet, step)
      })
      and (if not grid.drifted.has(step) { told.instruction == instructions.for_step(sheet, step) })
      and (if grid.board.marks[step] is :blank { told.should_be is none })
      and (if grid.board.marks[step] is :erased { told.should_be == sheet.should_be(step) })
  }

  claim if grid.board.task() is :check(step) | :trace(step) {
    result is :measure(told) and told.step == sheet.name(step)
  }

  // The lines to rub out are the ones that `Grid.redraw` will erase and record.
  claim if grid.board.task() is :redraw(faulty) {
    result is :redraw(told)
      and told.step == sheet.name(faulty)
      and told.erase == erased(sheet, diagnosis.findings(sheet, grid.board, grid.drifted, faulty))
  } else {
    result is not :redraw(_)
  }

  match grid.board.task() {
    :draw(step) => :draw(Draw {
      step: sheet.name(step),
      number: step + 1,
      instruction: if grid.drifted.has(step) {
        instructions.by_true_place(sheet, step)
      } else {
        instructions.for_step(sheet, step)
      },
      note: sheet.construction.draft.steps[step].note,
      should_be: if grid.board.marks[step] is :erased { sheet.should_be(step) } else { none },
    })
    :check(step) => measure(sheet, step, :check)
    :trace(step) => measure(sheet, step, :trace)
    :redraw(step) => :redraw(Faulty {
      step: sheet.name(step),
      erase: erased(sheet, diagnosis.findings(sheet, grid.board, grid.drifted, step)),
    })
    :finished => if grid.stage is :approved(_) { :begin_figure } else { :wait_for_teacher }
  }
}

fn measure(sheet: Sheet, step: Size, reason: Reason) -> Task {
  readings = canvas.readings_for(sheet.true_place(step))
  :measure(Measure { step: sheet.name(step), readings, reason })
}

table stage_name(stage: Stage) -> Str {
  :drawing         => "drawing"
  :with_teacher(_) => "with_teacher"
  :approved(_)     => "approved"
}

// The reply to every change to a grid.
pub data Progress is Json { id: Text, stage: Text, task: Task }

pub fn progress(id: Str, sheet: Sheet, grid: Grid) -> Progress {
  claim result.task == task(sheet, grid)

  Progress { id, stage: stage_name(grid.stage), task: task(sheet, grid) }
}

pub type LineState = unmeasured | in_place | misplaced

pub data Line {
  step: Text,
  state: LineState,
  measured: Position?,
  should_be: Position?,
  replaced: Position?,  // its first failed reading, if that was corrected
}

pub data Detail is Json {
  id: Text,
  construction: Text,
  title: Text,
  steps: Int,
  canvas: Canvas,
  stage: Text,
  task: Task,
  lines: List<Line>,
  last_redraw: PastRedraw?,
}

pub fn detail(id: Str, sheet: Sheet, grid: Grid, last_redraw: Redraw?) -> Detail {
  claim result.task == task(sheet, grid)

  // A line's true position isn't given away before it's been measured.
  claim every line in result.lines {
    if line.measured is none { line.should_be is none }
  }

  // Each line on the canvas is shown with its reading, whether that failed, and any that it
  // replaced.
  claim every step, mark in grid.board.marks {
    if mark.is_on_canvas() {
      any line in result.lines {
        line.step == sheet.name(step)
          and line.measured == mark.position()
          and (line.state is :misplaced) == (mark is :misplaced(_))
          and line.replaced == grid.board.replaced.get(step)
      }
    }
  }

  var lines = List<Line>()
  for step, mark in grid.board.marks {
    state: LineState = match mark {
      :blank | :erased => continue
      :drawn => :unmeasured
      :in_place(_) => :in_place
      :misplaced(_) => :misplaced
    }

    measured = mark.position()
    lines.push(Line {
      step: sheet.name(step),
      state,
      measured,
      should_be: measured.map(_ => sheet.should_be(step)),
      replaced: grid.board.replaced.get(step),
    })
  }

  Detail {
    id,
    construction: grid.construction_id,
    title: sheet.construction.draft.title,
    steps: grid.board.marks.size,
    canvas: grid.canvas,
    stage: stage_name(grid.stage),
    task: task(sheet, grid),
    lines,
    last_redraw: last_redraw.map(redraw => past_redraw(sheet, redraw)),
  }
}

pub data PastRedraw is Json { at: Moment, step: Text, erased: List<Erased>, teacher_note: Text? }

pub fn past_redraw(sheet: Sheet, redraw: Redraw) -> PastRedraw {
  claim result.step == sheet.name(redraw.faulty) and result.erased == erased(sheet, redraw.findings)

  PastRedraw {
    at: redraw.at,
    step: sheet.name(redraw.faulty),
    erased: erased(sheet, redraw.findings),
    teacher_note: redraw.teacher_note,
  }
}

// `apprentice` is left out of a grid that a teacher drew, to try a construction.
pub data Summary is Json {
  id: Text,
  apprentice_id: Text,
  apprentice: Text?,
  title: Text,
  stage: Text,
  redraws: Int,
  corrected: Int,  // how many of its lines have a replaced reading
}

pub fn summary(state: State, id: Str, owner: Str, grid: Grid) -> Summary {
  Summary {
    id,
    apprentice_id: owner,
    apprentice: state.apprentices.get(owner)?.name,
    title: state.title(grid.construction_id),
    stage: stage_name(grid.stage),
    redraws: state.redraws.count_under(id),
    corrected: grid.board.replaced.size,
  }
}
