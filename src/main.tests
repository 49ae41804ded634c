// Tests of the whole server, on a simulated network, disk and clock: what survives a crash, who may
// send each request, and a search for requests that break a rule. Each subject's are in scenes/.
import json
import server/access_test { Customer }
import server/request_search
import server/scenarios { anonymous }
import server/two_worlds
import ./positions { level }
import ./samples { low_hairline }
import ./scenes/school {
  begin_grid, draw_one_line, enroll, enter, log_in, measure, naming, new_grid, redraw_after, work,
  work_on_one_line,
}

pub fn with_server(scenario: fn()) {
  scenarios.run(main, settings: ["TEACHER_NAME=guru", "TEACHER_PASSWORD=guru password"], scenario)
}

test "the health check needs no token" with scenarios {
  with_server(() => { expect anonymous().get("/healthz").status() == 200 })
}

// This runs many times, each with a different fault: a crash, a power loss, a full disk or a failed
// sync, at each write and sync in turn.
test "whatever fails, an approval that was acknowledged is kept, and a retried redraw counts once"
    with scenarios {
  with_server(() => {
    guru = log_in("guru")
    (pema, face) = (enroll(guru, "pema"), enter(guru, samples.face()))
    (finished, faulty) = (begin_grid(pema, face), begin_grid(pema, face))
    _ = work(pema, finished)
    _ = redraw_after(pema, faulty, low_hairline())
    _ = work(pema, faulty, low_hairline())

    retrying = pema.with_header("idempotency-key", "redraw")
    approval = simulate(() => {
      _ = retrying.post("{faulty}/redraws", naming("hairline"))
      guru.post("{finished}/approve", "")
    })

    if approval.end is :status(200) { expect pema.get(finished).text_at("stage") == "approved" }
    expect retrying.post("{faulty}/redraws", naming("hairline")).status() == 200
    expect pema.get("{faulty}/redraws").int_at("items.size") == 2
    expect pema.get("/practice").int_at("items.0.mistakes") == 2
  })
}

// Each apprentice is a customer, and the teacher serves them all. They end with a weak step, an
// approved grid, one that's with the teacher and one that's just begun.
fn set_up_customer(name: Str) -> Customer {
  guru = log_in("guru")
  (apprentice, spare) = (enroll(guru, name), log_in(name))
  construction = enter(guru, samples.one_line())
  grid = work_on_one_line(apprentice, construction)
  objection = json.object().put("step", "hairline").put("note", "Again, {name}.").finish()
  expect guru.post("{grid}/send-back", objection).status() == 200
  draw_one_line(apprentice, grid, 50)
  expect guru.post("{grid}/approve", "").status() == 200
  draw_one_line(apprentice, begin_grid(apprentice, construction), 50)
  _ = begin_grid(apprentice, construction)

  Customer {
    people: [apprentice],
    staff: [guru],
    staff_only: [
      "/apprentices/*",
      "POST /constructions/*",
      "/constructions/:id",
      "/reviews",
      "/grids/:id/approve",
      "/grids/:id/send-back",
    ],
    leavers: [(spare, spare.new_request("POST", "/logout", ""))],
  }
}

// Constructions belong to the whole school, so anyone there may list one or begin a grid on it.
test "each route keeps apprentices apart" with scenarios {
  set_time_limit(5m)
  access_test.run(with_server, set_up_customer, [
    :shared_reply("GET /constructions"),
    :shared_input("POST /grids", "construction"),
  ])
}

// The scene is played with Pema's work and without it, and Dawa has to be sent the same bytes. Dawa
// works on the same step of the same construction, both before and afterward.
test "an apprentice can't tell whether another has done any work" with scenarios {
  set_time_limit(5m)
  two_worlds.run(with_server, worlds => {
    guru = log_in("guru")
    (pema, dawa) = (enroll(guru, "pema"), enroll(guru, "dawa"))
    construction = enter(guru, samples.one_line())
    draw_one_line(dawa, begin_grid(dawa, construction), 60)
    _ = worlds.secretly(owner: pema, outsiders: [dawa, anonymous()], () => {
      expect guru.post("{work_on_one_line(pema, construction)}/approve", "").status() == 200
      pema.post("/grids", new_grid(construction))
    })

    _ = work_on_one_line(dawa, construction)
    worlds.also_get(["/grids?limit=1", "/practice?limit=1"])
  })
}

// Here Pema's grid has the same id in both worlds, so Dawa's requests for it are compared too.
test "an apprentice can't tell how another's grid went" with scenarios {
  set_time_limit(5m)
  two_worlds.run(with_server, worlds => {
    guru = log_in("guru")
    (pema, dawa) = (enroll(guru, "pema"), enroll(guru, "dawa"))
    construction = enter(guru, samples.one_line())
    grid = begin_grid(pema, construction)
    _ = worlds.secretly_either(
      owner: pema,
      outsiders: [dawa, anonymous()],
      () => {
        draw_one_line(pema, grid, 60)
        pema.post("{grid}/redraws", naming("hairline"))
      },
      () => {
        draw_one_line(pema, grid, 50)
        guru.post("{grid}/approve", "")
      },
    )

    _ = work_on_one_line(dawa, construction)
    for action in ["drawn", "redraws", "send-back"] {
      _ = dawa.post("{grid}/{action}", naming("hairline"))
    }

    _ = measure(dawa, grid, "hairline", level(50))
    _ = dawa.delete(grid)
  })
}

// This sends thousands of generated requests, and fails if one breaks a rule in state.stet, causes
// a panic or gets a 500.
test "no sequence of requests breaks a rule" (seed: request_search.Seed) with scenarios {
  set_time_limit(5m)
  request_search.run(with_server, seed, set_up_customer)
}
