// These tests break each rule in `State.rules` on purpose. The routes never do, so nothing else
// would notice if a rule were weakened or removed.
import ./diagnosis { Finding, Verdict }
import ./samples { face, face_canvas, face_construction }

// Returns whether the rules let `user_id` make this edit. The user called "guru" is a teacher.
fn is_allowed(before: State, user_id: Str, make_edit: fn(edit State)) -> Bool {
  role = if user_id == "guru" { teacher_role } else { 0 }
  var after = copy before, tx = saved_state.fake_tx(user_id, Moment.epoch(), role)
  make_edit(edit after)
  saved_state.run_rules(before, after, edit tx)
  tx.broken_rule is none
}

test "only a teacher enrolls apprentices" {
  pema = Apprentice { name: "pema" }
  expect is_allowed(State {}, "guru", state => state.apprentices.put("pema", pema))
  expect not is_allowed(State {}, "pema", state => state.apprentices.put("pema", pema))
}

fn with_face() -> State {
  var state = State {}
  state.constructions.put("face", face_construction())
  state
}

test "only a teacher enters or retires a construction" {
  user = each("guru", "pema", "")
  expect is_allowed(State {}, user, state => state.constructions.put("face", face_construction()))
    == (user == "guru")
  expect is_allowed(with_face(), user, state => state.retired.put("face", Moment.epoch()))
    == (user == "guru")
}

test "a construction never changes" {
  looser = Construction(construction.Draft { ..face(), tolerance_mm: 5 })
  expect not is_allowed(with_face(), "guru", state => state.constructions.put("face", looser))
  expect not is_allowed(with_face(), "guru", state => state.constructions.remove("face"))
}

fn new_grid() -> Grid { Grid("face", face_construction(), face_canvas) }

fn with_grid(grid: Grid) -> State {
  var state = with_face()
  state.grids.put("g", Private("pema", grid))
  state
}

// Returns whether the rules let `user_id` replace Pema's grid.
fn may_change(user_id: Str, before: Grid, after: Grid) -> Bool {
  is_allowed(with_grid(before), user_id, state => state.grids.put("g", Private("pema", after)))
}

test "only its apprentice draws on a grid" {
  user = each("pema", "dawa", "guru")
  var begun = new_grid()
  begun.draw(0)
  expect may_change(user, new_grid(), begun) == (user == "pema")
  expect not is_allowed(
    with_grid(begun),
    user,
    state => state.grids.put("g", Private("dawa", begun)),
  )
}

test "a grid keeps its construction and its canvas" {
  wider = Canvas { ..face_canvas, width_mm: 300 }
  expect not may_change("pema", new_grid(), Grid("face", face_construction(), wider))
  expect not may_change("pema", new_grid(), Grid("another face", face_construction(), face_canvas))
}

test "a redraw belongs to its grid's apprentice, and never changes" {
  redraw = Redraw { at: Moment.epoch(), faulty: 0, findings: [] }
  var state = with_grid(new_grid())
  expect is_allowed(state, "pema", next => next.add_redraw("g", "pema", redraw))
  expect not is_allowed(state, "dawa", next => next.add_redraw("g", "dawa", redraw))
  state.add_redraw("g", "pema", redraw)
  expect not is_allowed(state, "pema", next => next.redraws.remove(("g", 0)))
}

fn finished_grid() -> Grid {
  sample = face_construction()
  sheet = Sheet.on(sample, face_canvas)
  var grid = new_grid()
  for step in 0..sample.targets.size {
    grid.draw(step)
    grid.measure(sheet, step, sheet.should_be(step), Moment.epoch())
  }

  grid
}

fn approved_grid() -> Grid {
  var grid = finished_grid()
  grid.approve("guru", Moment.epoch())
  grid
}

test "only a teacher approves a grid, once it's finished" {
  user = each("pema", "dawa", "guru", "")
  expect may_change(user, finished_grid(), approved_grid()) == (user == "guru")
  expect not may_change(user, new_grid(), approved_grid())
  expect not is_allowed(
    with_face(),
    user,
    state => state.grids.put("g", Private(user, approved_grid())),
  )
}

test "an approved grid never changes" {
  user = each("pema", "guru")
  expect not may_change(user, approved_grid(), finished_grid())
  expect not is_allowed(with_grid(approved_grid()), user, state => state.grids.remove("g"))
}

test "only its apprentice changes a record of practice" {
  (user, owner) = (each("pema", "dawa", "guru"), each("pema", "dawa"))
  row = Private(owner, Skill(face_canvas))
  expect is_allowed(with_face(), user, state => state.skills.put(("pema", "face", 0), row))
    == (user == "pema" and owner == "pema")
}

test "each fresh error counts as one mistake, and nothing else does" {
  (verdict, counted) = (each(Verdict.all), each(0..3))
  var skill = Skill(face_canvas)
  for _ in 0..counted { skill.add_mistake(face_canvas) }
  findings: List<Finding> = [Finding { step: 0, verdict, measured: none }]
  allowed = is_allowed(with_grid(new_grid()), "pema", state => {
    state.add_redraw("g", "pema", Redraw { at: Moment.epoch(), faulty: 0, findings })
    state.skills.put(("pema", "face", 0), Private("pema", skill))
  })

  expect allowed == (counted == if verdict is :fresh { 1 } else { 0 })
}

test "only its apprentice discards a grid, even one that's with the teacher" {
  (user, grid) = (each("pema", "dawa", "guru", ""), each(new_grid(), finished_grid()))
  expect is_allowed(with_grid(grid), user, state => state.remove_grid("g")) == (user == "pema")
}

// Pema has the grids "g" and "g2", and has made a mistake on each.
fn with_two_mistakes() -> State {
  var state = with_face(), skill = Skill(face_canvas)
  findings: List<Finding> = [Finding { step: 0, verdict: :fresh, measured: none }]
  for id in ["g", "g2"] {
    state.grids.put(id, Private("pema", new_grid()))
    state.add_redraw(id, "pema", Redraw { at: Moment.epoch(), faulty: 0, findings })
    skill.add_mistake(face_canvas)
  }

  state.skills.put(("pema", "face", 0), Private("pema", skill))
  state
}

test "a discarded grid takes its own redraws with it, and no others" {
  var state = with_two_mistakes()
  expect is_allowed(state, "pema", next => next.remove_grid("g"))
  state.remove_grid("g")
  expect state.grids.all().keys() == ["g2"] and state.redraws.all().keys() == [("g2", 0)]
}

type Extra = discard | draw | begin | add_redraw | remove_redraw | uncount | change_canvas

test "discarding a grid changes nothing else" {
  extra = each(Extra.all)
  expect not is_allowed(with_two_mistakes(), "pema", state => {
    state.remove_grid("g")
    var skill = Skill(face_canvas), begun = new_grid()
    skill.add_mistake(face_canvas)
    begun.draw(0)
    match extra {
      :discard => state.remove_grid("g2")
      :draw => state.grids.put("g2", Private("pema", begun))
      :begin => state.grids.put("g3", Private("pema", begun))
      :add_redraw => {
        state.add_redraw("g2", "pema", Redraw { at: Moment.epoch(), faulty: 0, findings: [] })
      }
      :remove_redraw => state.redraws.remove(("g2", 0))
      :uncount => state.skills.put(("pema", "face", 0), Private("pema", skill))
      :change_canvas => {
        skill.add_mistake(Canvas { ..face_canvas, width_mm: 300 })
        state.skills.put(("pema", "face", 0), Private("pema", skill))
      }
    }
  })
}

test "an apprentice has a quota of grids" {
  (count, grid) = (each(max_grids, max_grids + 1), new_grid())
  allowed = is_allowed(with_face(), "pema", state => {
    for id in 0..count { state.grids.put("{id}", Private("pema", grid)) }
  })

  expect allowed == (count == max_grids)
}

test "a grid has a quota of redraws" {
  count = each(max_redraws, max_redraws + 1)
  allowed = is_allowed(with_grid(new_grid()), "pema", state => {
    for _ in 0..count {
      state.add_redraw("g", "pema", Redraw { at: Moment.epoch(), faulty: 0, findings: [] })
    }
  })

  expect allowed == (count == max_redraws)
}
