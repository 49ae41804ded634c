// Errors within tolerance that add up, and the steps that are then given by their true places.
import server/scenarios { TestClient, kill, start }
import ../canvas { Mm }
import ../main { with_server }
import ../positions { ends, level, point, upright }
import ../samples { Readings, with_both_ends }
import ./school {
  at_both_edges, begin_grid, draw_step, enroll, enter, log_in, naming, redraw_after, rub_out,
  verdicts, work,
}

test "small errors that add up are redrawn as drift" with scenarios {
  with_server(() => {
    guru = log_in("guru")
    pema = enroll(guru, "pema")
    grid = begin_grid(pema, enter(guru, samples.face()))
    traced = work(pema, grid, [("left", upright(20.9)), ("axis", upright(141.8))])
    expect verdicts(traced, "task.erase") == "axis: drifted"
    expect pema.post("{grid}/redraws", naming("axis")).text_at("task.note")
      == "Snap this line with the chalk string."
  })
}

// The axis is within tolerance, and the mirror doubles its error.
fn drifted_cheek() -> Readings { [("axis", upright(140.6)), ("other cheek", upright(201.2))] }

const other_cheek_by_place = "Rule a vertical line 200.0 mm from the left of the canvas."

test "a drifted line is redrawn at its true place, and the grid reaches the teacher"
    with scenarios {
  with_server(() => {
    guru = log_in("guru")
    pema = enroll(guru, "pema")
    grid = begin_grid(pema, enter(guru, samples.cheeks()))
    expect verdicts(work(pema, grid, drifted_cheek()), "task.erase") == "other cheek: drifted"
    expect rub_out(pema, grid, "other cheek") == other_cheek_by_place

    kill()
    start([])
    expect pema.get(grid).text_at("task.instruction") == other_cheek_by_place
    expect work(pema, grid).text_at("stage") == "with_teacher"
    expect pema.get("{grid}/redraws").int_at("items.size") == 1
    expect verdicts(pema.get(grid), "last_redraw.erased") == "other cheek: drifted"
  })
}

fn redraw_drifted_cheek(apprentice: TestClient, grid: Str) {
  _ = work(apprentice, grid, drifted_cheek())
  expect rub_out(apprentice, grid, "other cheek") == other_cheek_by_place
}

test "a drifted line keeps its true place when the teacher sends back its source" with scenarios {
  with_server(() => {
    guru = log_in("guru")
    pema = enroll(guru, "pema")
    grid = begin_grid(pema, enter(guru, samples.cheeks()))
    redraw_drifted_cheek(pema, grid)
    _ = work(pema, grid)
    expect guru.post("{grid}/send-back", naming("cheek")).text_at("task.instruction")
      == "Rule a vertical line 6 angula (60.0 mm) left of 'axis'."
    expect draw_step(pema, grid, "cheek") == other_cheek_by_place
  })
}

test "a drifted line keeps its true place after a mistake, and other grids and drills keep its rule"
    with scenarios {
  with_server(() => {
    guru = log_in("guru")
    (pema, cheeks) = (enroll(guru, "pema"), enter(guru, samples.cheeks()))
    (grid, other) = (begin_grid(pema, cheeks), begin_grid(pema, cheeks))
    slip: Readings = [("other cheek", upright(204))]
    redraw_drifted_cheek(pema, grid)
    expect verdicts(work(pema, grid, slip), "task.erase") == "other cheek: fresh"
    expect rub_out(pema, grid, "other cheek") == other_cheek_by_place
    expect pema.get("/practice").int_at("items.size") == 0

    by_rule = "Rule a vertical line that mirrors 'cheek' across 'axis'."
    for step in ["left", "axis"] { _ = draw_step(pema, other, step) }
    expect draw_step(pema, other, "cheek") == by_rule
    expect verdicts(work(pema, other, slip), "task.erase") == "other cheek: fresh"
    expect rub_out(pema, other, "other cheek") == by_rule
    drills = pema.get("/practice")
    expect drills.int_at("items.0.mistakes") == 2
      and drills.text_at("items.0.instruction") == by_rule
  })
}

// The axis is at the limit of its tolerance.
fn cheeks_at(cheek: Mm, other_cheek: Mm) -> Readings {
  [("axis", upright(141)), ("cheek", upright(cheek)), ("other cheek", upright(other_cheek))]
}

test "a line that's given by its true place is a mistake whenever it's out of tolerance"
    with scenarios {
  with_server(() => {
    guru = log_in("guru")
    pema = enroll(guru, "pema")
    grid = begin_grid(pema, enter(guru, samples.cheeks()))
    expect redraw_after(pema, grid, cheeks_at(80, 202)) == "other cheek: drifted"
    expect redraw_after(pema, grid, cheeks_at(80, 202.9)) == "other cheek: fresh"
    expect pema.get("/practice").int_at("items.size") == 0
    expect redraw_after(pema, grid, cheeks_at(80, 202)) == "other cheek: fresh"
    expect pema.get("/practice").int_at("items.0.drills_left") == 3
    expect work(pema, grid, cheeks_at(80, 201)).text_at("stage") == "with_teacher"

    // Its rule would lead from this cheek to 205.
    expect guru.post("{grid}/send-back", naming("cheek")).status() == 200
    expect redraw_after(pema, grid, cheeks_at(77, 205)) == "cheek: fresh, other cheek: fresh"
    expect redraw_after(pema, grid, cheeks_at(77, 200)) == "cheek: fresh, other cheek: in_place"
    expect verdicts(pema.get("{grid}/redraws"), "items.5.erased") == "other cheek: drifted"
  })
}

fn drifted_hairline() -> Readings {
  [("top", level(20.8)), ("hairline", level(106.4)), ("chin", level(231.4)), ("brow", level(148.1))]
}

test "a line that's given by its true place can't drift again, and its error is still inherited"
    with scenarios {
  with_server(() => {
    guru = log_in("guru")
    pema = enroll(guru, "pema")
    grid = begin_grid(pema, enter(guru, samples.face()))
    for verdict in ["drifted", "fresh"] {
      expect redraw_after(pema, grid, drifted_hairline())
        == "hairline: {verdict}, chin: inherited, brow: inherited"
    }
  })
}

test "a line that inherited a drift keeps its rule" with scenarios {
  with_server(() => {
    guru = log_in("guru")
    pema = enroll(guru, "pema")
    grid = begin_grid(pema, enter(guru, samples.face()))
    traced = work(pema, grid, drifted_hairline())
    expect verdicts(traced, "task.erase") == "hairline: drifted, chin: inherited, brow: inherited"
    expect rub_out(pema, grid, "hairline")
      == "Rule a horizontal line 105.0 mm from the top of the canvas."
    expect draw_step(pema, grid, "hairline")
      == "Rule a horizontal line 1 tala 4 yava (125.0 mm) below 'hairline'."
  })
}

test "a drifted point is given by its true place" with scenarios {
  with_server(() => {
    guru = log_in("guru")
    pema = enroll(guru, "pema")
    grid = begin_grid(pema, enter(guru, samples.face()))
    traced = work(pema, grid, [("cheek", upright(80.8)), ("temple", point(81.4, 105))])
    expect traced.text_at("task.erase.0.verdict") == "drifted"
    expect rub_out(pema, grid, "temple")
      == "Mark a point 80.0 mm from the left and 105.0 mm from the top of the canvas."
  })
}

test "a drifted joining line is given by the true places of its ends" with scenarios {
  with_server(() => {
    guru = log_in("guru")
    pema = enroll(guru, "pema")
    grid = begin_grid(pema, enter(guru, samples.face()))
    traced = work(pema, grid, [
      ("axis", upright(140.8)),
      ("chin tip", point(140.8, 230)),
      ("jaw", ends(80, 105, 140.8, 230)),
      ("other jaw", ends(201.6, 105, 140.8, 230)),
      ("eye corner", point(181.3, 146.7)),
      ("eye line", upright(181.3)),
    ])
    expect verdicts(traced, "task.erase")
      == "other jaw: drifted, eye corner: inherited, eye line: inherited"
    expect rub_out(pema, grid, "other jaw")
      == "Rule a line from the point 200.0 mm from the left and 105.0 mm from the top of the canvas"
        + " to the point 140.0 mm from the left and 230.0 mm from the top."
    expect draw_step(pema, grid, "other jaw")
      == "Mark a point where 'other jaw' crosses 'brow', extending them if they fall short."
  })
}

test "a line that drifts at one end is given by its true place, and both ends are held to that"
    with scenarios {
  with_server(() => {
    guru = log_in("guru")
    pema = enroll(guru, "pema")
    grid = begin_grid(pema, enter(guru, with_both_ends(samples.cheeks())))
    tilted: Readings = [("axis", upright(140, 141)), ("other cheek", upright(200, 202))]
    expect redraw_after(pema, grid, tilted) == "other cheek: drifted"
    expect pema.get(grid).text_at("task.instruction") == "{other_cheek_by_place} {at_both_edges}"
    expect redraw_after(pema, grid, tilted) == "other cheek: fresh"
  })
}
