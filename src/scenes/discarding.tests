// Discarding a grid.
import tasks
import server/scenarios { TestClient, anonymous, kill, start }
import ../main { with_server }
import ../positions { level, upright }
import ../samples { wide_axis }
import ./school {
  begin_grid, draw_one_line, draw_step, enroll, enter, id_of, listed, log_in, measure, measuring,
  naming, new_grid, redraw_after, rub_out, try_drill, verdicts, work, work_on_one_line,
}

// The status and body of every kind of request about a grid.
fn replies_about(client: TestClient, grid: Str) -> List<(Int, Text)> {
  replies = [
    client.get(grid),
    client.get("{grid}/redraws"),
    client.post("{grid}/drawn", naming("top")),
    measure(client, grid, "top", level(20)),
    client.post("{grid}/redraws", naming("top")),
    client.delete(grid),
    client.post("{grid}/approve", ""),
    client.post("{grid}/send-back", naming("top")),
  ]
  replies.map(reply => (reply.status(), reply.body))
}

test "a discarded grid is as one that was never begun, and the others are kept" with scenarios {
  with_server(() => {
    guru = log_in("guru")
    (pema, face) = (enroll(guru, "pema"), enter(guru, samples.face()))
    (a, b, c) = (begin_grid(pema, face), begin_grid(pema, face), begin_grid(pema, face))
    expect pema.delete(b).status() == 204
    for _ in 0..2 {
      expect listed(pema.get("/grids")) == [c, a]
      expect listed(guru.get("/apprentices/{id_of("pema")}/grids")) == [c, a]
      expect replies_about(pema, b)[..6].all(reply => reply.0 == 404)
      expect replies_about(guru, b).all(reply => reply.0 == 404)
      expect replies_about(pema, b) == replies_about(pema, "/grids/unknown")
      expect pema.get(a).text_at("task.action") == "draw"
        and pema.get(a).text_at("task.step") == "top"

      kill()
      start([])
    }
  })
}

test "a page's next still works once its grid is discarded" with scenarios {
  with_server(() => {
    guru = log_in("guru")
    (pema, face) = (enroll(guru, "pema"), enter(guru, samples.face()))
    (a, b, c) = (begin_grid(pema, face), begin_grid(pema, face), begin_grid(pema, face))
    page = pema.get("/grids?limit=1")
    expect listed(page) == [c]
    next = "/grids?limit=1&from={page.text_at("next")}"
    expect pema.delete(c).status() == 204 and listed(pema.get(next)) == [b]
    expect pema.delete(b).status() == 204 and listed(pema.get(next)) == [a]
    expect pema.delete(a).status() == 204 and pema.get(next).body == `{"items":[],"next":null}`
  })
}

test "a finished grid that's discarded leaves the reviews" with scenarios {
  with_server(() => {
    guru = log_in("guru")
    (pema, dawa, face) = (enroll(guru, "pema"), enroll(guru, "dawa"), enter(guru, samples.face()))
    (grid, other) = (begin_grid(pema, face), begin_grid(dawa, face))
    _ = work(pema, grid)
    _ = work(dawa, other)
    expect listed(guru.get("/reviews")) == [grid, other]
    next = guru.get("/reviews?limit=1").text_at("next")

    expect guru.delete(grid).status() == 403
    expect pema.delete(grid).status() == 204
    expect listed(guru.get("/reviews")) == [other]
    expect listed(guru.get("/reviews?from={next}")) == [other]
    expect guru.post("{grid}/send-back", naming("top")).status() == 404
  })
}

test "an approved grid can't be discarded, since an approval is never lost" with scenarios {
  with_server(() => {
    guru = log_in("guru")
    (pema, dawa) = (enroll(guru, "pema"), enroll(guru, "dawa"))
    grid = begin_grid(pema, enter(guru, samples.face()))
    _ = work(pema, grid)
    expect guru.post("{grid}/approve", "").status() == 200
    approved = pema.get(grid).body
    refused = pema.delete(grid)
    expect refused.status() == 409 and refused.text_at("error") == "approved"
    expect dawa.delete(grid).status() == 404 and guru.delete(grid).status() == 403
    expect pema.get(grid).body == approved and listed(pema.get("/grids")) == [grid]
  })
}

test "a drill carries on when the grid that set it is discarded" with scenarios {
  with_server(() => {
    guru = log_in("guru")
    (pema, face) = (enroll(guru, "pema"), enter(guru, samples.face()))
    grid = begin_grid(pema, face)
    for _ in 0..2 {
      expect redraw_after(pema, grid, wide_axis()) == "axis: fresh"
    }

    set = pema.get("/practice")
    expect set.text_at("items.0.step") == "axis" and set.int_at("items.0.mistakes") == 2
    expect set.int_at("items.0.drills_left") == 3 and set.int_at("items.0.round") == 1

    expect pema.delete(grid).status() == 204
    expect pema.get("/practice").body == set.body
    expect guru.get("/apprentices/{id_of("pema")}/practice").body == set.body
    tried = try_drill(pema, face, "axis", 1, upright(128))
    expect tried.json_at("is_accurate") == "true" and tried.int_at("next.drills_left") == 2
  })
}

test "a discarded grid's mistakes stay counted, and an unconfirmed error isn't one" with scenarios {
  with_server(() => {
    guru = log_in("guru")
    (pema, face) = (enroll(guru, "pema"), enter(guru, samples.face()))
    grid = begin_grid(pema, face)
    expect redraw_after(pema, grid, wide_axis()) == "axis: fresh"
    expect verdicts(work(pema, grid, wide_axis()), "task.erase") == "axis: fresh"
    expect pema.delete(grid).status() == 204
    expect pema.get("/practice").int_at("items.size") == 0

    expect redraw_after(pema, begin_grid(pema, face), wide_axis()) == "axis: fresh"
    set = pema.get("/practice")
    expect set.text_at("items.0.step") == "axis" and set.int_at("items.0.mistakes") == 2
  })
}

test "only whoever began a grid discards it, even if its construction is retired" with scenarios {
  with_server(() => {
    guru = log_in("guru")
    (pema, dawa, face) = (enroll(guru, "pema"), enroll(guru, "dawa"), enter(guru, samples.face()))
    grid = begin_grid(pema, face)
    _ = draw_step(pema, grid, "top")
    before = pema.get(grid).body
    expect dawa.delete(grid).status() == 404
    expect guru.delete(grid).status() == 403
    expect anonymous().delete(grid).status() == 401
    expect pema.get(grid).body == before
    expect guru.delete(begin_grid(guru, face)).status() == 204

    expect guru.post("/constructions/{face}/retire", "").status() == 204
    expect pema.delete(grid).status() == 204
  })
}

test "a discarded grid makes room for one more" with scenarios {
  set_time_limit(120s)
  with_server(() => {
    guru = log_in("guru")
    (pema, face) = (enroll(guru, "pema"), enter(guru, samples.face()))
    grids = List.filled_by(2_000, _ => begin_grid(pema, face))
    expect pema.post("/grids", new_grid(face)).status() == 409
    expect pema.delete(grids[0]).status() == 204
    expect pema.post("/grids", new_grid(face)).status() == 201
    expect pema.post("/grids", new_grid(face)).status() == 409

    expect guru.post("/constructions/{face}/retire", "").status() == 204
    expect pema.delete(grids[1]).status() == 204
  })
}

test "when a grid is approved and discarded at once, only one of those happens" with scenarios {
  with_server(() => {
    guru = log_in("guru")
    pema = enroll(guru, "pema")
    grid = begin_grid(pema, enter(guru, samples.one_line()))
    draw_one_line(pema, grid, 50)
    statuses = simulate(only: [], () => tasks.map_index(2, at => {
      reply = if at == 0 { guru.post("{grid}/approve", "") } else { pema.delete(grid) }
      reply.status()
    }))

    if statuses[0] == 200 {
      expect statuses[1] == 409 and pema.get(grid).text_at("stage") == "approved"
    } else {
      expect statuses == [404, 204] and pema.get(grid).status() == 404
    }
  })
}

test "a redraw that arrives with two discards is counted just if it's confirmed" with scenarios {
  with_server(() => {
    guru = log_in("guru")
    pema = enroll(guru, "pema")
    grid = begin_grid(pema, enter(guru, samples.face()))
    _ = redraw_after(pema, grid, wide_axis())
    _ = work(pema, grid, wide_axis())
    statuses = simulate(only: [], () => tasks.map_index(3, at => {
      reply = if at == 0 { pema.post("{grid}/redraws", naming("axis")) } else { pema.delete(grid) }
      reply.status()
    }))

    expect statuses[0] is 200 | 404 and statuses[1..].sorted() == [204, 404]
    expect pema.get("/practice").int_at("items.size") == if statuses[0] == 200 { 1 } else { 0 }
    expect pema.get(grid).status() == 404
  })
}

test "whatever fails, a grid is discarded or kept whole, and nothing else changes" with scenarios {
  with_server(() => {
    guru = log_in("guru")
    (pema, construction) = (enroll(guru, "pema"), enter(guru, samples.one_line()))
    (grid, other) = (work_on_one_line(pema, construction), begin_grid(pema, construction))
    draw_one_line(pema, other, 60)
    _ = rub_out(pema, other, "hairline")
    (own, others) = ([grid, "{grid}/redraws"], [other, "{other}/redraws", "/practice"])
    (own_before, others_before) =
      (own.map(path => pema.get(path).body), others.map(path => pema.get(path).body))

    discard = simulate(() => pema.delete(grid))
    if discard.end is :status(204) or pema.get(grid).status() == 404 {
      expect own.all(path => pema.get(path).status() == 404)
      expect listed(pema.get("/grids")) == [other] and listed(guru.get("/reviews")).is_empty()
    } else {
      expect own.map(path => pema.get(path).body) == own_before
      expect listed(pema.get("/grids")) == [other, grid] and listed(guru.get("/reviews")) == [grid]
    }

    expect others.map(path => pema.get(path).body) == others_before
  })
}

// Posts each client's path and body, with its place in the list as its key.
fn send_with_keys(calls: [(TestClient, Text, Text)]) -> List<Int> {
  List.filled_by(calls.size, at => {
    (client, path, body) = calls[at]
    client.with_header("idempotency-key", "call-{at}").post(path, body).status()
  })
}

test "a request that's repeated with its key doesn't show a discarded grid" with scenarios {
  with_server(() => {
    guru = log_in("guru")
    (pema, construction) = (enroll(guru, "pema"), enter(guru, samples.one_line()))
    (grid, other) = (begin_grid(pema, construction), begin_grid(pema, construction))
    step = naming("hairline")
    calls = [
      (pema, "{grid}/drawn", step),
      (pema, "{grid}/measurements", measuring("hairline", level(60))),
      (pema, "{grid}/redraws", step),
      (pema, "{grid}/drawn", step),
      (pema, "{grid}/measurements", measuring("hairline", level(50))),
      (guru, "{grid}/send-back", step),
      (pema, "{other}/drawn", step),
    ]
    expect send_with_keys(calls) == [200, 200, 200, 200, 200, 200, 200]

    discarding = pema.with_header("idempotency-key", "discard")
    expect discarding.delete(grid).status() == 204
    expect send_with_keys(calls) == [404, 404, 404, 404, 404, 404, 200]
    expect discarding.delete(grid).status() == 204

    // A key that's already used doesn't tell another apprentice which grids exist.
    dawa = enroll(guru, "dawa").with_header("idempotency-key", "used")
    _ = begin_grid(dawa, construction)
    expect replies_about(dawa, other) == replies_about(dawa, grid)
  })
}
