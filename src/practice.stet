// One apprentice's record on one step, and the drills that it sets.
import error
import server/store
import ./canvas { Canvas, Position }
import ./construction { Construction }
import ./fraction { Fraction }
import ./sheet { Sheet }

const mistakes_to_be_weak = 2
const drills_to_clear = 3

pub type Skill {
  pub readonly canvas: Canvas,  // that of the latest mistake, which drills use too
  pub readonly mistakes: Size = 0,
  pub readonly round: Size = 1,  // the number of the next drill
  recent_mistakes: Size = 0,     // since the step was last cleared
  streak: Size = 0,
}
  claim @streak < drills_to_clear

pub Skill is store.Row
pub Skill is Equal

pub fn Skill.new(canvas: Canvas) -> Skill {
  claim result.mistakes == 0 and result.recent_mistakes == 0

  Skill { canvas }
}

pub fn Skill.is_weak(self) -> Bool { @recent_mistakes >= mistakes_to_be_weak }

pub fn Skill.drills_left(self) -> Int {
  if @is_weak() { drills_to_clear - @streak } else { 0 }
}

pub fn Skill.add_mistake(edit self, canvas: Canvas) {
  claim @mistakes == old @mistakes + 1 and @recent_mistakes == old @recent_mistakes + 1

  // From the second mistake since the step was cleared, each one sets three drills afresh.
  claim @drills_left() == if @recent_mistakes >= 2 { 3 } else { 0 }

  // A drill that's already been fetched may be for another canvas, so it's replaced.
  if @is_weak() { @round += 1 }
  @canvas = canvas
  @mistakes += 1
  @recent_mistakes += 1
  @streak = 0
}

// The sheet for the next drill. Its scale changes each round, so that the last answer is no help.
pub fn Skill.drill_sheet(self, take construction: Construction) -> Sheet {
  full = Sheet.on(construction, @canvas)
  layout = full.layout.shrunk(Fraction(10 - @round % 5, 10))
  Sheet { construction: take full.construction, layout }
}

// In a drill, the apprentice copies a step's sources onto scrap paper, builds the step from them
// and measures it. Returns whether it was accurate. A miss starts the streak again, but isn't a
// mistake.
pub fn Skill.attempt(edit self, sheet: Sheet, step: Size, round: Int, position: Position) -> Bool {
  claim @mistakes == old @mistakes
  claim if fails { self == old self }
  claim if succeeds {
    (old self).is_weak() and round == old @round and @round == round + 1
  }

  claim if succeeds {
    @drills_left() == if result { (old self).drills_left() - 1 } else { 3 }
  }

  claim if succeeds {
    @recent_mistakes == if @is_weak() { old @recent_mistakes } else { 0 }
  }

  claim if succeeds and sheet.is_true_reading(step, position) { result }

  if not @is_weak() or round != @round {
    fail error.conflict("that isn't the drill that's set", code: "out_of_turn")
  }

  given = sheet.construction.targets[step].sources.map(source => {
    sheet.measured_place(source, sheet.should_be(source))
  })

  is_accurate = not sheet.has_own_error(step, sheet.measured_place(step, position), given)
  @record_drill(is_accurate)
  is_accurate
}

fn Skill.record_drill(edit self, is_accurate: Bool) {
  @round += 1
  if not is_accurate {
    @streak = 0
  } else if @streak + 1 < drills_to_clear {
    @streak += 1
  } else {
    @streak = 0
    @recent_mistakes = 0
  }
}
