// The routes for practice on weak steps.
import error
import json { Json }
import server/http { Request, Response, SignedIn, Staff }
import server/verbs { Verbs }
import ./access { Viewer }
import ./canvas { Canvas, Position }
import ./construction { Construction }
import ./instructions
import ./paging { Page, Wanted }
import ./practice { Skill }
import ./rule { Name }
import ./state { database, skill_row, State }

pub fn add_routes(edit router: http.Router<Text>) {
  router.read("GET /practice", list_own)
  router.read("GET /apprentices/:id/practice", list_for_teacher)
  router.write("POST /practice", attempt)
}

data Given { step: Text, position: Position }

data Drill is Json {
  construction: Text,
  title: Text,
  step: Text,
  mistakes: Int,
  drills_left: Int,
  round: Int,
  canvas: Canvas,
  given: List<Given>,
  instruction: Text,
  note: Text,
  readings: List<Text>,
}

fn drill(construction_id: Str, take construction: Construction, step: Size, skill: Skill) -> Drill {
  sheet = skill.drill_sheet(construction)
  Drill {
    construction: construction_id,
    title: sheet.construction.draft.title,
    step: sheet.name(step),
    mistakes: skill.mistakes,
    drills_left: skill.drills_left(),
    round: skill.round,
    canvas: skill.canvas,
    given: sheet.construction.targets[step].sources.map(source => Given {
      step: sheet.name(source),
      position: sheet.should_be(source),
    }),
    instruction: instructions.for_step(sheet, step),
    note: sheet.construction.draft.steps[step].note,
    readings: canvas.readings_for(sheet.true_place(step)),
  }
}

fn drills(state: State, viewer: Viewer, owner: Str, wanted: Wanted) -> Page<Drill> {
  rows = state.skills.all().under(owner)
  page = rows.page<Drill>(wanted.from, wanted.limit, ((_, construction_id, step), stored) => {
    skill = viewer.open(stored)
    if not skill.is_weak() { return none }
    drill(construction_id, state.construction(construction_id), step, skill)
  })

  Page { items: page.items, next: page.next }
}

fn list_own(caller: SignedIn<Text>, request: Request, wanted: Wanted) -> Page<Drill> {
  database.read(request, state => drills(state, access.viewer_for(caller), caller.id, wanted))
}

fn list_for_teacher(
  teacher: Staff<Text>,
  request: Request,
  id: Str,
  wanted: Wanted,
) -> Page<Drill> {
  viewer = access.viewer_for(http.caller_of_staff(teacher))
  database.read(request, state => {
    if not state.apprentices.has(id) { fail error.not_found() }
    drills(state, viewer, id, wanted)
  })
}

data Attempt is Json { construction: Text, step: Name, round: Int, position: Position }

// `next` is left out once the step is cleared.
data Outcome is Json { is_accurate: Bool, should_be: Position, next: Drill? }

fn attempt(caller: SignedIn<Text>, request: Request, tried: Attempt) -> Response {
  database.write(request, caller, (state, tx) => {
    construction = error.found(state.constructions.get(tried.construction))
    step = construction.step_named(tried.step)
    key = (tx.user_id, tried.construction, step)
    var skill = access.writer_for(tx).open(error.found(state.skills.get(key)))
    sheet = skill.drill_sheet(construction)
    is_accurate = skill.attempt(sheet, step, tried.round, tried.position)
    state.skills.put(key, skill_row(tx.user_id, skill))

    should_be = sheet.should_be(step)
    next = if skill.is_weak() {
      some(drill(tried.construction, take sheet.construction, step, skill))
    } else {
      none
    }

    http.json_of(200, Outcome { is_accurate, should_be, next })
  })
}
