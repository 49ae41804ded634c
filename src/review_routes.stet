// The routes by which the teacher reviews finished grids.
import error
import json { Json }
import server/http { Request, Response, Staff }
import server/verbs { Verbs }
import ./access
import ./construction { Note }
import ./grid_routes
import ./paging { Page, Wanted }
import ./rule { Name }
import ./state { database }
import ./views

pub fn add_routes(edit router: http.Router<Text>) {
  router.read("GET /reviews", list_waiting)
  router.write("POST /grids/:id/approve", approve)
  router.write("POST /grids/:id/send-back", send_back)
}

// The grid that has waited longest comes first.
fn list_waiting(teacher: Staff<Text>, request: Request, wanted: Wanted) -> Page<views.Summary> {
  viewer = access.viewer_for(http.caller_of_staff(teacher))
  database.read(request, state => {
    page = state.grids
      .all_by(it => it.waiting_since)
      .page(wanted.from, wanted.limit, (id, stored) => {
        views.summary(state, id, stored.owner, viewer.open(stored))
      })

    Page { items: page.items, next: page.next }
  })
}

// This needn't call `access.expect_grid`, since a grid that's been approved is never discarded.
fn approve(teacher: Staff<Text>, request: Request, id: Str) -> Response {
  database.write(request, teacher, (state, tx) => {
    stored = error.found(state.grids.get(id))
    var grid = access.grid_to_review(access.writer_for(tx), stored)
    grid.approve(tx.user_id, tx.now)
    sheet = state.sheet_of(grid)
    grid_routes.save(edit state, id, stored.owner, sheet, grid)
  })
}

data Objection is Json { step: Name, note: Note = "" }

fn send_back(teacher: Staff<Text>, request: Request, id: Str, objection: Objection) -> Response {
  access.expect_grid(http.caller_of_staff(teacher), id)
  database.write(request, teacher, (state, tx) => {
    stored = error.found(state.grids.get(id))
    var grid = access.grid_to_review(access.writer_for(tx), stored)
    sheet = state.sheet_of(grid)
    step = sheet.construction.step_named(objection.step)
    redraw = grid.send_back(sheet, step, objection.note, tx.now)
    state.add_redraw(id, stored.owner, redraw)
    grid_routes.save(edit state, id, stored.owner, sheet, grid)
  })
}
