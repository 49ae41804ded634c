// The routes by which the teacher reviews finished grids.
import error
import json { Json }
import server/http { Request, Response, Staff }
import server/verbs { Verbs }
import ./access
import ./construction { Note }
import ./paging { Page, Wanted }
import ./rule { Name }
import ./sheet { Sheet }
import ./state { database, grid_row }
import ./views

pub fn add_routes(edit router: http.Router<Text>) {
  router.read("GET /reviews", list_waiting)
  router.write("POST /grids/:id/approve", approve)
  router.write("POST /grids/:id/send-back", send_back)
}

// The grid that has waited longest comes first.
fn list_waiting(teacher: Staff<Text>, request: Request, wanted: Wanted) -> Page<views.Summary> {
  viewer = access.viewer_for(http.caller_of_staff(teacher))
  database.read(request, state => {
    page = state.grids
      .all_by(it => it.waiting_since)
      .page(wanted.from, wanted.limit, (id, stored) => {
        views.summary(state, id, stored.owner, viewer.open(stored))
      })

    Page { items: page.items, next: page.next }
  })
}

fn approve(teacher: Staff<Text>, request: Request, id: Str) -> Response {
  database.write(request, teacher, (state, tx) => {
    stored = error.found(state.grids.get(id))
    var grid = access.grid_to_review(access.writer_for(tx), stored)
    grid.approve(tx.user_id, tx.now)
    state.grids.put(id, grid_row(stored.owner, grid))
    construction = state.construction(grid.construction_id)
    http.json_of(200, views.progress(id, Sheet.on(construction, grid.canvas), grid))
  })
}

data Objection is Json { step: Name, note: Note = "" }

fn send_back(teacher: Staff<Text>, request: Request, id: Str, objection: Objection) -> Response {
  access.expect_grid(http.caller_of_staff(teacher), id)
  database.write(request, teacher, (state, tx) => {
    stored = error.found(state.grids.get(id))
    var grid = access.grid_to_review(access.writer_for(tx), stored)
    construction = state.construction(grid.construction_id)
    sheet = Sheet.on(construction, grid.canvas)
    redraw = grid.send_back(sheet, construction.step_named(objection.step), objection.note, tx.now)
    state.add_redraw(id, stored.owner, redraw)
    state.grids.put(id, grid_row(stored.owner, grid))
    http.json_of(200, views.progress(id, sheet, grid))
  })
}
