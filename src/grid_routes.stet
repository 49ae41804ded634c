// The routes by which an apprentice draws a grid.
import error
import json { Json }
import server/http { Created, Request, Response, SignedIn, Staff }
import server/verbs { Verbs }
import ./access { Viewer }
import ./canvas { Canvas, Position }
import ./grid { Grid }
import ./mistakes { count_mistakes }
import ./paging { Page, Wanted }
import ./rule { Name }
import ./sheet { Sheet }
import ./state { database, grid_row, State }
import ./views

pub fn add_routes(edit router: http.Router<Text>) {
  router.write("POST /grids", begin)
  router.read("GET /grids", list_own)
  router.read("GET /apprentices/:id/grids", list_for_teacher)
  router.read("GET /grids/:id", show)
  router.write("DELETE /grids/:id", discard)
  router.write("POST /grids/:id/drawn", draw)
  router.write("POST /grids/:id/measurements", measure)
  router.write("POST /grids/:id/redraws", redraw)
  router.read("GET /grids/:id/redraws", list_redraws)
}

data NewGrid is Json { construction: Text, canvas: Canvas }

fn begin(caller: SignedIn<Text>, request: Request, new: NewGrid) -> Response {
  database.write(request, caller, (state, tx) => {
    construction = error.found(state.constructions.get(new.construction))
    if state.retired.has(new.construction) {
      fail error.conflict("the teacher has retired this construction", code: "retired")
    }

    (id, grid) = (tx.new_id(), Grid(new.construction, construction, new.canvas))
    state.grids.insert(id, grid_row(tx.user_id, grid))
    Created(views.progress(id, Sheet.on(construction, grid.canvas), grid)).respond()
  })
}

// The latest comes first.
fn grids_of(state: State, viewer: Viewer, owner: Str, wanted: Wanted) -> Page<views.Summary> {
  rows = state.grids.all_with_key(it => it.owner, owner).reversed()
  page = rows.page(
    wanted.from,
    wanted.limit,
    (id, stored) => views.summary(state, id, owner, viewer.open(stored)),
  )
  Page { items: page.items, next: page.next }
}

fn list_own(caller: SignedIn<Text>, request: Request, wanted: Wanted) -> Page<views.Summary> {
  database.read(request, state => grids_of(state, access.viewer_for(caller), caller.id, wanted))
}

fn list_for_teacher(
  teacher: Staff<Text>,
  request: Request,
  id: Str,
  wanted: Wanted,
) -> Page<views.Summary> {
  viewer = access.viewer_for(http.caller_of_staff(teacher))
  database.read(request, state => {
    if not state.apprentices.has(id) { fail error.not_found() }
    grids_of(state, viewer, id, wanted)
  })
}

fn show(caller: SignedIn<Text>, request: Request, id: Str) -> views.Detail {
  database.read(request, state => {
    viewer = access.viewer_for(caller)
    grid = viewer.open(error.found(state.grids.get(id)))
    last_redraw = state.last_redraw(id).map(stored => viewer.open(stored))
    views.detail(id, state.sheet_of(grid), grid, last_redraw)
  })
}

// This doesn't call `access.expect_grid`, so that a repeat gets its first reply, which shows
// nothing.
fn discard(caller: SignedIn<Text>, request: Request, id: Str) -> Response {
  database.write(request, caller, (state, tx) => {
    grid = access.own_grid(state, access.writer_for(tx), id)

    // An approval is never lost, and the grid is its only record.
    if grid.stage is :approved(_) {
      fail error.conflict("a grid that the teacher has approved is kept", code: "approved")
    }

    state.remove_grid(id)
    http.empty(204)
  })
}

// Each change names its step, so that a request that's sent twice can't do the next one too.
data OneStep is Json { step: Name }

fn draw(caller: SignedIn<Text>, request: Request, id: Str, done: OneStep) -> Response {
  access.expect_grid(caller, id)
  database.write(request, caller, (state, tx) => {
    var grid = access.own_grid(state, access.writer_for(tx), id)
    sheet = state.sheet_of(grid)
    grid.draw(sheet.construction.step_named(done.step))
    save(edit state, id, tx.user_id, sheet, grid)
  })
}

data Measurement is Json { step: Name, position: Position }

fn measure(caller: SignedIn<Text>, request: Request, id: Str, taken: Measurement) -> Response {
  access.expect_grid(caller, id)
  database.write(request, caller, (state, tx) => {
    var grid = access.own_grid(state, access.writer_for(tx), id)
    sheet = state.sheet_of(grid)
    grid.measure(sheet, sheet.construction.step_named(taken.step), taken.position, tx.now)
    save(edit state, id, tx.user_id, sheet, grid)
  })
}

fn redraw(caller: SignedIn<Text>, request: Request, id: Str, faulty: OneStep) -> Response {
  access.expect_grid(caller, id)
  database.write(request, caller, (state, tx) => {
    viewer = access.writer_for(tx)
    var grid = access.own_grid(state, viewer, id)
    sheet = state.sheet_of(grid)
    done = grid.redraw(sheet, sheet.construction.step_named(faulty.step), tx.now)
    count_mistakes(edit state.skills, viewer, grid, done)
    state.add_redraw(id, tx.user_id, done)
    save(edit state, id, tx.user_id, sheet, grid)
  })
}

// The latest comes first.
fn list_redraws(
  caller: SignedIn<Text>,
  request: Request,
  id: Str,
  wanted: Wanted,
) -> Page<views.PastRedraw> {
  database.read(request, state => {
    viewer = access.viewer_for(caller)
    grid = viewer.open(error.found(state.grids.get(id)))
    sheet = state.sheet_of(grid)
    page = state.redraws.all().under(id).reversed().page(wanted.from, wanted.limit, (_, stored) => {
      views.past_redraw(sheet, viewer.open(stored))
    })

    Page { items: page.items, next: page.next }
  })
}

// Saves a changed grid, and replies with its next task. `owner` is whose grid it is, which in a
// review isn't who is asking.
pub fn save(edit state: State, id: Str, owner: Str, sheet: Sheet, grid: Grid) -> Response {
  state.grids.put(id, grid_row(owner, grid))
  http.json_of(200, views.progress(id, sheet, grid))
}
