// Joining lines and their images, which may be read from either end.
import json
import server/scenarios
import ../main { with_server }
import ../positions { either_way, ends, point, upright }
import ../samples { Readings, true_position, with_or_without_both_ends }
import ./school {
  begin_grid, enroll, enter, log_in, measure, redraw_after, try_drill, verdicts, work,
}

test "a joining line that's read from its other end is in place, and is shown as it was sent"
    with scenarios {
  with_server(() => {
    guru = log_in("guru")
    pema = enroll(guru, "pema")
    grid = begin_grid(pema, enter(guru, with_or_without_both_ends(samples.face())))
    (jaw, other_jaw) = (ends(140, 230, 80, 105), ends(140, 230, 200, 105))
    expect work(pema, grid, [("jaw", jaw), ("other jaw", other_jaw)]).text_at("stage")
      == "with_teacher"
    finished = guru.get(grid)
    expect finished.json_at("lines.9.measured") == json.encode(jaw)
    expect finished.json_at("lines.10.measured") == json.encode(other_jaw)
    expect guru.get("/reviews").int_at("items.0.redraws") == 0
  })
}

test "a slip is a mistake from either end, and a drill may be read from either" with scenarios {
  with_server(() => {
    guru = log_in("guru")
    (pema, face) = (enroll(guru, "pema"), enter(guru, with_or_without_both_ends(samples.face())))
    grid = begin_grid(pema, face)
    for _ in 0..2 {
      expect redraw_after(pema, grid, [("jaw", ends(140, 230, 80, 110))])
        == "jaw: fresh, other jaw: unmeasured, eye corner: unmeasured, eye line: in_place"
    }

    tried = try_drill(pema, face, "jaw", 1, ends(128, 209, 74, 96.5))
    expect tried.json_at("is_accurate") == "true"
  })
}

test "an error is inherited through joining lines, whichever way round they're read"
    with scenarios {
  with_server(() => {
    guru = log_in("guru")
    (pema, face) = (enroll(guru, "pema"), enter(guru, samples.face()))
    for jaw in either_way(ends(140, 230, 80, 115)) {
      for other_jaw in either_way(ends(200, 115, 140, 230)) {
        readings: Readings = [
          ("temple", point(80, 115)),
          ("jaw", jaw),
          ("other jaw", other_jaw),
          ("eye corner", point(183.5, 146.7)),
          ("eye line", upright(183.5)),
        ]
        expect redraw_after(pema, begin_grid(pema, face), readings)
          == "temple: fresh, jaw: inherited, other jaw: inherited, eye corner: inherited,"
            + " eye line: inherited"
      }
    }
  })
}

test "a line that's copied instead of mirrored is a mistake, whichever way round it's read"
    with scenarios {
  with_server(() => {
    guru = log_in("guru")
    (pema, face) = (enroll(guru, "pema"), enter(guru, samples.face()))
    for jaw in either_way(true_position("jaw")) {
      for copied in either_way(ends(140, 105, 200, 230)) {
        expect redraw_after(pema, begin_grid(pema, face), [("jaw", jaw), ("other jaw", copied)])
          == "other jaw: fresh, eye corner: unmeasured, eye line: in_place"
      }
    }
  })
}

test "a failed reading that's sent again from its other end is a correction, and still a mistake"
    with scenarios {
  with_server(() => {
    guru = log_in("guru")
    pema = enroll(guru, "pema")
    grid = begin_grid(pema, enter(guru, samples.face()))
    (first, second) = (ends(80, 110, 140, 230), ends(140, 230, 80, 110))
    judged = "jaw: fresh, other jaw: unmeasured, eye corner: unmeasured, eye line: in_place"
    expect verdicts(work(pema, grid, [("jaw", first)]), "task.erase") == judged
    expect verdicts(measure(pema, grid, "jaw", second), "task.erase") == judged

    shown = pema.get(grid)
    expect shown.text_at("lines.9.step") == "jaw" and shown.text_at("lines.9.state") == "misplaced"
    expect shown.json_at("lines.9.measured") == json.encode(second)
    expect shown.json_at("lines.9.replaced") == json.encode(first)
    expect pema.get("/grids").int_at("items.0.corrected") == 1
  })
}
