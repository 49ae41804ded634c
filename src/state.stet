// The stored data, and the rules that every change to it has to pass.
import server/saved_state { Tx }
import server/store

// Apprentices have role 0.
pub const teacher_role = 1

pub data Apprentice { name: Text }

pub type State {
  pub apprentices: store.Table<Text, Apprentice> = store.Table(),  // by member id
}

pub State is store.Tables

pub const database = saved_state.Database<State>.new()

pub State is saved_state.Stored {
  keeps_members = true

  fn rules(before: State, after: State, edit tx: Tx) {
    // A new table won't compile until it's listed here.
    State { apprentices } = after
    is_teacher = tx.role >= teacher_role

    enrolled_by_teacher = apprentices.all_changes(before.apprentices, (_, _, _) => is_teacher)
    tx.guard_rule("only a teacher enrolls apprentices", enrolled_by_teacher)
  }
}
