// The stored data, and the rules that every change to it has to pass.
import server/saved_state { Tx }
import server/store
import ./construction { Construction }

// Apprentices have role 0.
pub const teacher_role = 1

pub data Apprentice { name: Text }

pub type State {
  pub apprentices: store.Table<Text, Apprentice> = store.Table(),  // by member id
  pub constructions: store.Table<Text, Construction> = store.Table(),

  // The constructions on which no new grid may begin, and since when.
  pub retired: store.Table<Text, Moment> = store.Table(),
}

pub State is store.Tables

pub const database = saved_state.Database<State>.new()

pub State is saved_state.Stored {
  keeps_members = true

  fn rules(before: State, after: State, edit tx: Tx) {
    // A new table won't compile until it's listed here.
    State { apprentices, constructions, retired } = after
    is_teacher = tx.role >= teacher_role

    enrolled_by_teacher = apprentices.all_changes(before.apprentices, (_, _, _) => is_teacher)
    tx.guard_rule("only a teacher enrolls apprentices", enrolled_by_teacher)

    from_teacher = constructions.all_changes(before.constructions, (_, _, _) => is_teacher)
      and retired.all_changes(before.retired, (_, _, _) => is_teacher)
    tx.guard_rule("only a teacher enters or retires a construction", from_teacher)

    is_fixed = constructions.all_old_rows(before.constructions, _ => false)
    tx.guard_rule("a construction never changes", is_fixed)
  }
}
