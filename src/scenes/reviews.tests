// Approving a finished grid, or sending it back.
import tasks
import server/scenarios { wait }
import ../main { with_server }
import ../positions { level }
import ../samples
import ./school {
  begin_grid, enroll, enter, id_of, listed, log_in, measure, naming, set_password, verdicts, work,
}

test "a finished grid goes to the teacher, who alone approves the figure" with scenarios {
  with_server(() => {
    guru = log_in("guru")
    (pema, dawa, face) = (enroll(guru, "pema"), enroll(guru, "dawa"), enter(guru, samples.face()))
    (grid, other) = (begin_grid(pema, face), begin_grid(dawa, face))
    expect guru.post("{grid}/approve", "").text_at("error") == "not_waiting"
    expect guru.get("/reviews").int_at("items.size") == 0

    _ = work(dawa, other)
    wait(1m)
    expect work(pema, grid).text_at("task.action") == "wait_for_teacher"
    waiting = guru.get("/reviews")
    expect waiting.text_at("items.0.apprentice") == "dawa"
      and waiting.text_at("items.1.apprentice") == "pema"
    expect pema.get("/reviews").status() == 403 and pema.post("{grid}/approve", "").status() == 403

    expect guru.post("{grid}/approve", "").text_at("stage") == "approved"
    expect pema.get(grid).text_at("task.action") == "begin_figure"
    expect guru.get("/reviews").int_at("items.size") == 1
    expect guru.post("{grid}/send-back", naming("top")).status() == 409
    expect measure(pema, grid, "top", level(25)).status() == 409
  })
}

test "a line that the teacher sends back is redrawn with what was built from it" with scenarios {
  with_server(() => {
    guru = log_in("guru")
    pema = enroll(guru, "pema")
    grid = begin_grid(pema, enter(guru, samples.face()))
    _ = work(pema, grid)
    expect guru.post("{grid}/send-back", `{"step":"brow","note":"It sags."}`).text_at("stage")
      == "drawing"
    expect guru.get("/reviews").int_at("items.size") == 0
    expect guru.post("{grid}/approve", "").status() == 409

    history = pema.get("{grid}/redraws")
    expect history.text_at("items.0.teacher_note") == "It sags."
    expect pema.get(grid).json_at("last_redraw") == history.json_at("items.0")
    expect verdicts(history, "items.0.erased")
      == "brow: in_place, eye corner: in_place, eye line: in_place"
    expect pema.get(grid).text_at("task.step") == "brow"
    _ = work(pema, grid)
    expect guru.get("/reviews").int_at("items.0.redraws") == 1
  })
}

test "when a grid is approved and sent back at once, only one of those happens" with scenarios {
  with_server(() => {
    guru = log_in("guru")
    pema = enroll(guru, "pema")
    grid = begin_grid(pema, enter(guru, samples.face()))
    _ = work(pema, grid)
    statuses = simulate(only: [], () => tasks.map_index(2, at => {
      reply = if at == 0 {
        guru.post("{grid}/approve", "")
      } else {
        guru.post("{grid}/send-back", naming("jaw"))
      }

      reply.status()
    }))

    expect statuses.sorted() == [200, 409]
    expect pema.get(grid).text_at("stage")
      == if statuses[0] == 200 { "approved" } else { "drawing" }
  })
}

test "a teacher's own grid is reviewed like any other, and doesn't put them on the roll"
    with scenarios {
  with_server(() => {
    guru = log_in("guru")
    grid = begin_grid(guru, enter(guru, samples.face()))
    expect work(guru, grid).text_at("stage") == "with_teacher"
    waiting = guru.get("/reviews")
    id = waiting.text_at("items.0.apprentice_id")
    expect listed(waiting) == [grid] and id == id_of("guru")
    expect not waiting.body.contains(`"apprentice":`)
    expect guru.post("{grid}/approve", "").text_at("stage") == "approved"

    expect guru.delete("/apprentices/{id}").status() == 404
    expect set_password(guru, id, "lapis lazuli") == 404
  })
}
