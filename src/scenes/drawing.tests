// Drawing a grid a step at a time, tracing an error, and listing grids.
import tasks
import server/scenarios { kill, start }
import ../main { with_server }
import ../positions { level, upright }
import ../samples { low_hairline }
import ./school { begin_grid, enroll, enter, listed, log_in, measure, naming, verdicts, work }

test "an apprentice is led through a grid one step at a time" with scenarios {
  with_server(() => {
    guru = log_in("guru")
    pema = enroll(guru, "pema")
    grid = begin_grid(pema, enter(guru, samples.face()))
    expect pema.get(grid).text_at("task.step") == "top" and not pema.get(grid).contains("axis")
    expect pema.post("{grid}/drawn", naming("left")).text_at("error") == "out_of_turn"
    expect pema.post("{grid}/drawn", naming("nose")).status() == 400
    expect measure(pema, grid, "top", level(20)).status() == 409
    expect pema.post("{grid}/drawn", naming("top")).text_at("task.step") == "left"
    expect pema.post("{grid}/drawn", naming("left")).text_at("task.note")
      == "Snap this line with the chalk string."
    expect pema.post("{grid}/drawn", naming("axis")).json_at("task")
      == `{"action":"measure","step":"axis","readings":["x"],"reason":"check"}`
    expect measure(pema, grid, "axis", level(140)).status() == 400
    expect measure(pema, grid, "axis", upright(281)).status() == 400

    kill()
    start([])
    expect work(pema, grid).text_at("stage") == "with_teacher"
    expect guru.get(grid).int_at("lines.size") == 13
    expect measure(pema, grid, "top", level(25)).text_at("error") == "finished"
  })
}

test "a reading that's finer than a tenth is refused, and not rounded" with scenarios {
  with_server(() => {
    guru = log_in("guru")
    pema = enroll(guru, "pema")
    grid = begin_grid(pema, enter(guru, samples.face()))
    for step in ["top", "left", "axis"] {
      expect pema.post("{grid}/drawn", naming(step)).status() == 200
    }

    refused = pema.post("{grid}/measurements", `{"step":"axis","position":{"x":140.05}}`)
    expect refused.status() == 400 and refused.text_at("field") == "position.x"
  })
}

test "another apprentice can't find a grid, and the teacher can't draw on it" with scenarios {
  with_server(() => {
    guru = log_in("guru")
    grid = begin_grid(enroll(guru, "pema"), enter(guru, samples.face()))
    dawa = enroll(guru, "dawa")
    expect dawa.get(grid).status() == 404
      and dawa.post("{grid}/drawn", naming("top")).status() == 404
    expect guru.get(grid).status() == 200
      and guru.post("{grid}/drawn", naming("top")).status() == 403
  })
}

test "an error at the brow is traced to the hairline, and the cheek isn't redrawn" with scenarios {
  with_server(() => {
    guru = log_in("guru")
    pema = enroll(guru, "pema")
    grid = begin_grid(pema, enter(guru, samples.face()))
    traced = work(pema, grid, low_hairline())
    expect traced.text_at("task.action") == "redraw" and traced.text_at("task.step") == "hairline"
    expect verdicts(traced, "task.erase") == "hairline: fresh, chin: inherited, brow: inherited"
    expect pema.post("{grid}/drawn", naming("temple")).status() == 409
    expect pema.post("{grid}/redraws", naming("brow")).status() == 409

    again = pema.post("{grid}/redraws", naming("hairline"))
    expect again.text_at("task.step") == "hairline"
      and again.json_at("task.should_be") == `{"y":105.0}`
    expect pema.get(grid).int_at("lines.size") == 4
    expect pema.get(grid).text_at("lines.3.step") == "cheek"
    expect work(pema, grid).text_at("stage") == "with_teacher"
    expect verdicts(guru.get("{grid}/redraws"), "items.0.erased") == verdicts(traced, "task.erase")
  })
}

test "a redraw that's sent twice at once counts one mistake" with scenarios {
  with_server(() => {
    guru = log_in("guru")
    pema = enroll(guru, "pema")
    grid = begin_grid(pema, enter(guru, samples.face()))
    _ = work(pema, grid, low_hairline())
    statuses = simulate(
      only: [],
      () => tasks.map_index(2, _ => pema.post("{grid}/redraws", naming("hairline")).status()),
    )
    expect statuses.sorted() == [200, 409]
    expect pema.get("/practice").int_at("items.size") == 0
  })
}

test "an apprentice's grids are listed for them and the teacher, latest first" with scenarios {
  with_server(() => {
    guru = log_in("guru")
    (pema, dawa, face) = (enroll(guru, "pema"), enroll(guru, "dawa"), enter(guru, samples.face()))
    (first, second) = (begin_grid(pema, face), begin_grid(pema, face))
    page = pema.get("/grids?limit=1")
    expect page.int_at("items.size") == 1 and second.ends_with(page.text_at("items.0.id"))
    expect first.ends_with(pema.get("/grids?from={page.text_at("next")}").text_at("items.0.id"))
    expect dawa.get("/grids").int_at("items.size") == 0

    path = "/apprentices/{page.text_at("items.0.apprentice_id")}/grids"
    expect guru.get(path).body == pema.get("/grids").body and dawa.get(path).status() == 403
  })
}

test "a page has 50 grids, or as many as are asked for up to 200" with scenarios {
  with_server(() => {
    guru = log_in("guru")
    (pema, face) = (enroll(guru, "pema"), enter(guru, samples.face()))
    latest_first = List.filled_by(51, _ => begin_grid(pema, face)).reversed()
    first = pema.get("/grids")
    expect listed(first) == latest_first[..50]
    last = pema.get("/grids?from={first.text_at("next")}")
    expect listed(last) == latest_first[50..] and last.body.ends_with(`"next":null}`)

    expect listed(pema.get("/grids?limit=200")) == latest_first
    for limit in [0, 201] { expect pema.get("/grids?limit={limit}").status() == 400 }
  })
}
