// The school's constructions. Apprentices see only the list, and get the steps one at a time.
import error
import json { Json }
import server/http { Created, Request, Response, SignedIn, Staff }
import server/verbs { Verbs }
import ./construction { Construction, Draft }
import ./paging { Page, Wanted }
import ./state { database }

pub fn add_routes(edit router: http.Router<Text>) {
  router.read("GET /constructions", list)
  router.read("GET /constructions/:id", show)
  router.write("POST /constructions/:id/retire", retire)

  // There's room here for the most steps, each with the longest note.
  router.with(http.Options { max_body: 4 << 20 }, group => {
    group.write("POST /constructions", enter)
  })
}

data Summary is Json { id: Text, title: Text, steps: Int, is_retired: Bool }

fn summary(id: Str, construction: Construction, is_retired: Bool) -> Summary {
  Summary { id, title: construction.draft.title, steps: construction.targets.size, is_retired }
}

fn enter(teacher: Staff<Text>, request: Request, draft: Draft) -> Response {
  construction = request.compute(() => Construction(draft))
  database.write(request, teacher, (state, tx) => {
    id = tx.new_id()
    state.constructions.insert(id, construction)
    Created(summary(id, construction, is_retired: false)).respond()
  })
}

fn list(_: SignedIn<Text>, request: Request, wanted: Wanted) -> Page<Summary> {
  database.read(request, state => {
    page = state.constructions.all().page(wanted.from, wanted.limit, (id, construction) => {
      summary(id, construction, state.retired.has(id))
    })

    Page { items: page.items, next: page.next }
  })
}

// The reply can be edited and entered again, as a corrected construction.
fn show(_: Staff<Text>, request: Request, id: Str) -> Draft {
  database.read(request, state => error.found(state.constructions.get(id)).draft)
}

fn retire(teacher: Staff<Text>, request: Request, id: Str) -> Response {
  database.write(request, teacher, (state, tx) => {
    if not state.constructions.has(id) { fail error.not_found() }
    if not state.retired.has(id) { state.retired.insert(id, tx.now) }
    http.empty(204)
  })
}
