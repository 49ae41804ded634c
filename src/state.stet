// The stored data, and the rules that every change to it has to pass.
import server/private_rows { Private }
import server/saved_state { Tx }
import server/store
import ./canvas { Canvas }
import ./construction { Construction }
import ./grid { Grid, Redraw, Stage }
import ./practice { Skill }
import ./sheet { Sheet }

// Apprentices have role 0.
pub const teacher_role = 1

pub const max_grids = 2_000    // for each apprentice
pub const max_redraws = 1_000  // for each grid

pub data Apprentice { name: Text, has_left: Bool = false }

pub data GridIndexes { owner: store.Index<Text>, waiting_since: store.Index<Moment> }

pub GridIndexes is store.Indexes<Text, Private<Grid>> {
  fn add_keys(edit self, _id: Text, stored: Private<Grid>) {
    @owner.add(stored.owner)
    if stored.read_for_index(@waiting_since).stage is :with_teacher(since) {
      @waiting_since.add(since)
    }
  }
}

pub type State {
  pub apprentices: store.Table<Text, Apprentice> = store.Table(),  // by member id
  pub constructions: store.Table<Text, Construction> = store.Table(),

  // The constructions on which no new grid may begin, and since when.
  pub retired: store.Table<Text, Moment> = store.Table(),

  // An apprentice's work can only be read through access.stet.
  pub grids: store.Table<Text, Private<Grid>, store.InMemory, GridIndexes> = store.Table(),
  pub redraws: store.Table<(Text, Int), Private<Redraw>> = store.Table(),  // by grid and number

  // By apprentice, construction and step. There's a row once a step has had a mistake.
  pub skills: store.Table<(Text, Text, Int), Private<Skill>> = store.Table(),
}

pub State is store.Tables

// For an id that's stored in another row.
pub fn State.construction(self, id: Str) -> Construction {
  @constructions.get(id) else panic("a construction is never removed")
}

// The grid's own construction on its own canvas, which is the sheet that its methods need.
pub fn State.sheet_of(self, grid: Grid) -> Sheet {
  Sheet.on(@construction(grid.construction_id), grid.canvas)
}

pub fn State.title(self, id: Str) -> Text {
  @constructions.read(id, found => copy found.draft.title)
    else panic("a construction is never removed")
}

// Whether the row agrees with this grid in all that the rules read.
pub spec fn holds_grid(row: Private<Grid>?, grid: Grid) -> Bool {
  stage_of(row) == grid.stage and basis_of(row) == (grid.construction_id, grid.canvas)
}

// Routes make their rows by these three, whose claims tell the rules' proofs what's inside.
pub fn grid_row(owner: Str, take grid: Grid) -> Private<Grid> {
  claim result.owner == owner and holds_grid(result, old grid)

  Private(owner, grid)
}

pub fn skill_row(owner: Str, skill: Skill) -> Private<Skill> {
  claim result.owner == owner and mistakes_in(result) == skill.mistakes

  Private(owner, skill)
}

fn redraw_row(owner: Str, take redraw: Redraw) -> Private<Redraw> {
  claim result.owner == owner and fresh_errors_in(result) == (old redraw).mistakes()

  Private(owner, redraw)
}

pub fn State.add_redraw(edit self, grid_id: Str, owner: Str, take redraw: Redraw) {
  @redraws.insert((grid_id, @redraws.count_under(grid_id)), redraw_row(owner, redraw))
}

pub fn State.last_redraw(self, grid_id: Str) -> Private<Redraw>? {
  @redraws.get((grid_id, @redraws.count_under(grid_id) - 1))
}

// The mistakes that its redraws counted are in `skills`, and stay there.
pub fn State.remove_grid(edit self, id: Str) {
  claim @grids.row(id) is none and @grids.differs_only_at(old @grids, id)
  claim every key: (Text, Int) {
    if key.0 == id {
      @redraws.row(key) is none
    } else {
      identical(@redraws.row(key), (old @redraws).row(key))
    }
  }

  @grids.remove(id)
  _ = @redraws.remove_range(:under(id))
}

pub const database = saved_state.Database<State>.new()

pub State is saved_state.Stored {
  keeps_members = true

  fn rules(before: State, after: State, edit tx: Tx) {
    // A new table won't compile until it's listed here.
    State { apprentices, constructions, retired, grids, redraws, skills } = after
    is_teacher = tx.role >= teacher_role

    enrolled_by_teacher = apprentices.all_changes(before.apprentices, (_, _, _) => is_teacher)
    kept_enrolled_by_teacher =
      tx.keeps_rule("only a teacher enrolls apprentices", enrolled_by_teacher)
    proved require kept_enrolled_by_teacher

    from_teacher = constructions.all_changes(before.constructions, (_, _, _) => is_teacher)
      and retired.all_changes(before.retired, (_, _, _) => is_teacher)
    kept_from_teacher =
      tx.keeps_rule("only a teacher enters or retires a construction", from_teacher)
    proved require kept_from_teacher

    is_fixed = constructions.all_old_rows(before.constructions, _ => false)
    kept_is_fixed = tx.keeps_rule("a construction never changes", is_fixed)
    proved require kept_is_fixed

    own_grids = grids.all_changes(before.grids, (_, was, now) => {
      owner = was?.owner else tx.user_id
      is_review = is_teacher and is_with_teacher(was)
      if now is none { return owner == tx.user_id }
      now?.owner == owner and (owner == tx.user_id or is_review)
    })

    kept_own_grids = tx.keeps_rule(
      "only its apprentice changes or discards a grid, apart from a review",
      own_grids,
    )
    proved require kept_own_grids

    approved_by_teacher = grids.all_changes(before.grids, (_, was, now) => {
      not is_approved(now) or (is_teacher and is_with_teacher(was))
    })

    kept_approved_by_teacher =
      tx.keeps_rule("only a teacher approves a grid, once it's finished", approved_by_teacher)
    proved require kept_approved_by_teacher

    same_proportions = grids.all_changes(before.grids, (_, was, now) => {
      was is none or now is none or basis_of(now) == basis_of(was)
    })

    kept_same_proportions =
      tx.keeps_rule("a grid keeps its construction and its canvas", same_proportions)
    proved require kept_same_proportions

    approval_stands = grids.all_changes(before.grids, (_, was, _) => not is_approved(was))
    kept_approval_stands = tx.keeps_rule("an approved grid never changes", approval_stands)
    proved require kept_approval_stands

    history_is_kept = redraws.all_changes(before.redraws, ((grid_id, _), was, now) => {
      if now is none { return before.grids.has(grid_id) and not grids.has(grid_id) }
      was is none and now?.owner == grids.get(grid_id)?.owner
    })

    kept_history_is_kept =
      tx.keeps_rule("a redraw stays as it is, with its grid's apprentice", history_is_kept)
    proved require kept_history_is_kept

    own_skills = skills.all_changes(before.skills, ((owner, _, _), _, now) => {
      owner == tx.user_id and now?.owner == owner
    })

    kept_own_skills = tx.keeps_rule("only its apprentice changes a record of practice", own_skills)
    proved require kept_own_skills

    is_discard = not grids.all_changes(before.grids, (_, _, now) => now is not none)
    only_discards = not is_discard
      or (grids.size() == before.grids.size() - 1
        and grids.all_changes(before.grids, (_, _, now) => now is none)
        and redraws.all_changes(before.redraws, (_, _, now) => now is none)
        and skills.all_changes(before.skills, (_, _, _) => false))
    kept_only_discards =
      tx.keeps_rule("discarding a grid changes no other, and no record of practice", only_discards)
    proved require kept_only_discards

    // A discarded grid's redraws are removed, and their mistakes stay counted.
    newly_fresh = if is_discard { 0 } else { redraws.total_change(before.redraws, fresh_errors_in) }
    only_fresh = skills.total_change(before.skills, mistakes_in) == newly_fresh
    kept_only_fresh =
      tx.keeps_rule("each fresh error counts as one mistake, and nothing else does", only_fresh)
    proved require kept_only_fresh

    // A request may break these two. They have a message, so that it gets a 409.
    few_grids = grids.all_new_values(
      before.grids,
      row => row.owner,
      owner => grids.count_by(it => it.owner, owner) <= max_grids,
    )
    tx.guard_rule("the quota of grids", few_grids, message: "You have too many grids.")

    few_redraws = redraws.all_changes(before.redraws, ((_, number), _, _) => number < max_redraws)
    tx.guard_rule(
      "the quota of redraws",
      few_redraws,
      message: "This grid has had too many redraws. Begin another.",
    )
  }
}

fn is_with_teacher(row: Private<Grid>?) -> Bool { stage_of(row) is some(:with_teacher(_)) }
fn is_approved(row: Private<Grid>?) -> Bool { stage_of(row) is some(:approved(_)) }

// The rules read every apprentice's rows, through these few helpers that give away nothing else.
fn stage_of(row: Private<Grid>?) -> Stage? {
  stored = try row
  stored.read(private_rows.read_as(stored.owner))?.stage
}

fn basis_of(row: Private<Grid>?) -> (Text, Canvas)? {
  stored = try row
  grid = try stored.read(private_rows.read_as(stored.owner))
  (grid.construction_id, grid.canvas)
}

pub fn mistakes_in(stored: Private<Skill>) -> Int {
  stored.read(private_rows.read_as(stored.owner))?.mistakes
    else panic("a row can be read as its owner")
}

fn fresh_errors_in(stored: Private<Redraw>) -> Int {
  redraw =
    stored.read(private_rows.read_as(stored.owner)) else panic("a row can be read as its owner")
  redraw.mistakes()
}
