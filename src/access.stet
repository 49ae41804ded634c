// Who may see and change an apprentice's work. Handlers look inside it only through this module.
import error
import server/http
import server/private_rows { Private }
import server/saved_state { Tx }
import ./grid { Grid }
import ./state { database, holds_grid, State, teacher_role }

// Who is asking.
pub check Viewer { pub readonly id: Text, is_teacher: Bool }

pub fn viewer_for(caller: http.SignedIn<Text>) -> Viewer {
  claim result.id == caller.id and result.is_teacher == (caller.role >= teacher_role)

  Viewer { id: caller.id, is_teacher: caller.role >= teacher_role }
}

// Who a change is for, which a handler can't set.
pub fn writer_for(tx: Tx) -> Viewer {
  claim result.id == tx.user_id and result.is_teacher == (tx.role >= teacher_role)

  Viewer { id: tx.user_id, is_teacher: tx.role >= teacher_role }
}

// Someone else's work gets 404, as if it didn't exist.
pub fn Viewer.open<T: Copy + Owned>(self, stored: Private<T>) -> T {
  claim if succeeds { @is_teacher or stored.owner == @id }

  if not @is_teacher and stored.owner != @id { fail error.not_found() }
  stored.read(private_rows.read_as(stored.owner)) else panic("a row can be read as its owner")
}

// Call this before a change whose reply shows a grid that could later be discarded. A request that
// repeats an idempotency key skips the change and gets its first reply, which would still show it.
pub fn expect_grid(caller: http.SignedIn<Text>, id: Str) {
  _ = viewer_for(caller).open(error.found(database.state().grids.get(id)))
}

// Returns a grid to draw on or discard, which even a teacher can't do for someone else.
pub fn own_grid(state: State, viewer: Viewer, id: Str) -> Grid {
  claim if succeeds {
    holds_grid(state.grids.row(id), result) and state.grids.row(id)?.owner == viewer.id
  }

  stored = error.found(state.grids.get(id))
  opened = viewer.open(stored)
  if stored.owner != viewer.id { fail error.forbidden("only its apprentice draws on a grid") }
  opened
}

// Returns a grid to approve or send back.
pub fn grid_to_review(viewer: Viewer, stored: Private<Grid>) -> Grid {
  claim if succeeds { holds_grid(stored, result) and viewer.is_teacher }

  if not viewer.is_teacher { fail error.forbidden("only a teacher reviews a grid") }
  viewer.open(stored)
}
