// These tests run the real server on a simulated network, disk and clock.
import json
import server/access_test { Customer }
import server/request_search
import server/scenarios { Reply, TestClient, anonymous }
import server/two_worlds
import ./canvas { Canvas, Mm, Position }
import ./positions { either_way, ends, level, point, upright }
import ./samples {
  Readings, low_hairline, true_position, with_both_ends, with_or_without_both_ends,
}
import ./scenes/school {
  at_both_edges, begin_grid, draw_one_line, draw_step, enroll, enter, log_in, measure, naming,
  new_grid, redraw_after, rub_out, try_drill, verdicts, work, work_on_one_line,
}

pub fn with_server(scenario: fn()) {
  scenarios.run(main, settings: ["TEACHER_NAME=guru", "TEACHER_PASSWORD=guru password"], scenario)
}

// The three lines belong at 1.2, 121.2 and 241.2, and the right one is ruled at the canvas's edge.
fn rule_to_edge(apprentice: TestClient, construction: Str, left: Mm, axis: Mm) -> (Text, Reply) {
  on = Canvas { width_mm: 242.4, height_mm: 300, margin_mm: 1.2 }
  grid = begin_grid(apprentice, construction, on)
  for step in ["left", "axis", "right"] { _ = apprentice.post("{grid}/drawn", naming(step)) }
  _ = measure(apprentice, grid, "right", upright(242.4))
  (grid, work(apprentice, grid, [("left", upright(left)), ("axis", upright(axis))]))
}

test "a line that's led off the canvas, and is ruled at its edge, isn't a mistake" with scenarios {
  with_server(() => {
    guru = log_in("guru")
    (pema, construction) = (enroll(guru, "pema"), enter(guru, samples.borders()))
    for _ in 0..2 {
      (grid, traced) = rule_to_edge(pema, construction, left: 1.2, axis: 125)
      expect verdicts(traced, "task.erase") == "axis: fresh, right: inherited"
      _ = rub_out(pema, grid, "axis")
    }

    expect pema.get("/practice").int_at("items.size") == 1

    // Here both sources are within tolerance, and they lead to 244.1.
    (grid, traced) = rule_to_edge(pema, construction, left: 0.3, axis: 122.2)
    expect verdicts(traced, "task.erase") == "right: drifted"
    expect rub_out(pema, grid, "right")
      == "Rule a vertical line 241.2 mm from the left of the canvas."
  })
}

// The temple is 10 mm low, so both jaws stop short of the hairline.
fn low_temple(other_temple: Position) -> Readings {
  [
    ("temple", point(80, 115)),
    ("jaw", ends(80, 115, 140, 230)),
    ("other jaw", ends(200, 115, 140, 230)),
    ("other temple", other_temple),
  ]
}

test "an apprentice is told to extend a line with two ends, and it's a mistake not to"
    with scenarios {
  with_server(() => {
    guru = log_in("guru")
    pema = enroll(guru, "pema")
    grid = begin_grid(pema, enter(guru, samples.temples()))
    for step in ["top", "left", "axis", "hairline", "chin", "cheek", "brow"] {
      _ = pema.post("{grid}/drawn", naming(step))
      if step is "axis" | "brow" { _ = measure(pema, grid, step, true_position(step)) }
    }

    expect pema.get(grid).text_at("task.instruction")
      == "Mark a point where 'cheek' crosses 'hairline'."
    for step in ["temple", "chin tip", "jaw"] { _ = draw_step(pema, grid, step) }
    told = "Mark a point where 'other jaw' crosses 'hairline', extending them if they fall short."
    expect draw_step(pema, grid, "other jaw") == told

    sources = "temple: fresh, jaw: inherited, other jaw: inherited"
    extended = work(pema, grid, low_temple(point(205.2, 105)))
    expect verdicts(extended, "task.erase") == "{sources}, other temple: inherited"
    _ = rub_out(pema, grid, "temple")
    for _ in 0..2 {
      at_its_end = work(pema, grid, low_temple(point(200, 115)))
      expect verdicts(at_its_end, "task.erase") == "{sources}, other temple: fresh"
      _ = rub_out(pema, grid, "temple")
    }

    drills = pema.get("/practice")
    expect drills.text_at("items.1.step") == "other temple"
    expect drills.text_at("items.1.instruction") == told
  })
}

test "a line is read at both ends where the teacher asks for that, and nowhere else"
    with scenarios {
  with_server(() => {
    guru = log_in("guru")
    (pema, face, plain) = (
      enroll(guru, "pema"),
      enter(guru, with_both_ends(samples.face())),
      enter(guru, samples.face()),
    )
    expect guru.get("/constructions/{face}").json_at("both_ends") == "true"
    expect guru.get("/constructions/{plain}").json_at("both_ends") == "false"

    (grid, other) = (begin_grid(pema, face), begin_grid(pema, plain))
    by_rule = "Rule a vertical line 1 tala (120.0 mm) right of 'left'."
    for (path, told) in [(grid, "{by_rule} {at_both_edges}"), (other, by_rule)] {
      _ = draw_step(pema, path, "top")
      expect draw_step(pema, path, "left") == told
      expect pema.post("{path}/drawn", naming("axis")).status() == 200
    }

    expect pema.get(grid).json_at("task.readings") == `["x","x2"]`
    for (path, position, code) in [
      (grid, upright(140), "wrong_readings"),
      (grid, Position { x2: 140 }, "wrong_readings"),
      (grid, upright(140, 280.1), "off_canvas"),
      (other, upright(140, 140), "wrong_readings"),
    ] {
      refused = measure(pema, path, "axis", position)
      expect refused.status() == 400 and refused.text_at("error") == code
    }

    expect work(pema, grid, [("axis", upright(139, 141))]).text_at("stage") == "with_teacher"
    finished = guru.get(grid)
    expect finished.json_at("lines.0.should_be") == `{"y":20.0,"y2":20.0}`
    expect finished.json_at("lines.2.measured") == `{"x":139.0,"x2":141.0}`
  })
}

test "a tilt is inherited end by end" with scenarios {
  with_server(() => {
    guru = log_in("guru")
    pema = enroll(guru, "pema")
    grid = begin_grid(pema, enter(guru, with_both_ends(samples.face())))
    expect redraw_after(pema, grid, [("left", upright(20, 24)), ("axis", upright(140, 144))])
      == "left: fresh, axis: inherited"
    expect pema.get(grid).json_at("last_redraw.erased.1.should_be") == `{"x":140.0,"x2":140.0}`
    expect pema.get(grid).json_at("task.should_be") == `{"x":20.0,"x2":20.0}`
    expect redraw_after(pema, grid, [("left", upright(20, 24)), ("axis", upright(144, 144))])
      == "left: fresh, axis: fresh"
  })
}

fn tilted_axis(eye_line: Position) -> Readings {
  [
    ("axis", upright(140, 146.8)),
    ("cheek", upright(80, 86.8)),
    ("temple", point(82.1, 105)),
    ("chin tip", point(144.6, 230)),
    ("jaw", ends(82.1, 105, 144.6, 230)),
    ("other jaw", ends(202.1, 105, 144.6, 230)),
    ("eye corner", point(182.9, 146.7)),
    ("eye line", eye_line),
  ]
}

test "what's built from a tilted axis inherits its error, and a line through a point is square"
    with scenarios {
  with_server(() => {
    guru = log_in("guru")
    pema = enroll(guru, "pema")
    grid = begin_grid(pema, enter(guru, with_both_ends(samples.quiet_face())))
    earlier = "axis: fresh, cheek: inherited, temple: inherited, chin tip: inherited,"
      + " jaw: inherited, other jaw: inherited, eye corner: inherited"
    expect redraw_after(pema, grid, tilted_axis(upright(182.9, 182.9)))
      == "{earlier}, eye line: inherited"
    expect redraw_after(pema, grid, tilted_axis(upright(182.9, 186)))
      == "{earlier}, eye line: fresh"
  })
}

fn tilted_hairline(temple_y: Mm, eye_corner: Position, eye_line: Position) -> Readings {
  [
    ("hairline", level(105, 119)),
    ("chin", level(230, 244)),
    ("brow", level(146.7, 160.7)),
    ("temple", point(80, temple_y)),
    ("chin tip", point(140, 237)),
    ("jaw", ends(80, temple_y, 140, 237)),
    ("other jaw", ends(200, temple_y, 140, 237)),
    ("eye corner", eye_corner),
    ("eye line", eye_line),
  ]
}

test "a crossing is judged by where a tilted line really runs" with scenarios {
  with_server(() => {
    guru = log_in("guru")
    pema = enroll(guru, "pema")
    grid = begin_grid(pema, enter(guru, with_both_ends(samples.quiet_face())))
    lines = "hairline: fresh, chin: inherited, brow: inherited"
    later = "chin tip: inherited, jaw: inherited, other jaw: inherited, eye corner: inherited"
    faithful = tilted_hairline(109, point(178.2, 155.6), upright(178.2, 178.2))
    expect redraw_after(pema, grid, faithful)
      == "{lines}, temple: inherited, {later}, eye line: inherited"
    slipped = tilted_hairline(112, point(179, 155.7), upright(177, 179))
    expect redraw_after(pema, grid, slipped) == "{lines}, temple: fresh, {later}, eye line: fresh"
  })
}

test "an end that's led off the canvas is no mistake at the nearest corner" with scenarios {
  with_server(() => {
    guru = log_in("guru")
    pema = enroll(guru, "pema")
    grid = begin_grid(pema, enter(guru, with_both_ends(samples.cheeks())))
    tilted: Readings = [("axis", upright(140, 190)), ("other cheek", upright(200, 280))]
    expect redraw_after(pema, grid, tilted)
      == "axis: fresh, cheek: in_place, other cheek: inherited"
  })
}

test "a drill gives both ends of a line, and asks for both" with scenarios {
  with_server(() => {
    guru = log_in("guru")
    (pema, face) = (enroll(guru, "pema"), enter(guru, with_both_ends(samples.face())))
    grid = begin_grid(pema, face)
    for _ in 0..2 {
      expect redraw_after(pema, grid, [("axis", upright(140, 143))]) == "axis: fresh"
    }

    set = pema.get("/practice")
    expect set.json_at("items.0.given") == `[{"step":"left","position":{"x":20.0,"x2":20.0}}]`
    expect set.json_at("items.0.readings") == `["x","x2"]`
    expect set.text_at("items.0.instruction")
      == "Rule a vertical line 1 tala (108.0 mm) right of 'left'. {at_both_edges}"

    missed = try_drill(pema, face, "axis", 1, upright(128, 129.1))
    expect missed.json_at("is_accurate") == "false"
    expect missed.json_at("should_be") == `{"x":128.0,"x2":128.0}`
    expect try_drill(pema, face, "axis", 2, upright(116)).status() == 400
    expect pema.get("/practice").json_at("items.0") == missed.json_at("next")
    expect try_drill(pema, face, "axis", 2, upright(115, 117)).json_at("is_accurate") == "true"
  })
}

test "a joining line that's read from its other end is in place, and is shown as it was sent"
    with scenarios {
  with_server(() => {
    guru = log_in("guru")
    pema = enroll(guru, "pema")
    grid = begin_grid(pema, enter(guru, with_or_without_both_ends(samples.face())))
    (jaw, other_jaw) = (ends(140, 230, 80, 105), ends(140, 230, 200, 105))
    expect work(pema, grid, [("jaw", jaw), ("other jaw", other_jaw)]).text_at("stage")
      == "with_teacher"
    finished = guru.get(grid)
    expect finished.json_at("lines.9.measured") == json.encode(jaw)
    expect finished.json_at("lines.10.measured") == json.encode(other_jaw)
    expect guru.get("/reviews").int_at("items.0.redraws") == 0
  })
}

test "a slip is a mistake from either end, and a drill may be read from either" with scenarios {
  with_server(() => {
    guru = log_in("guru")
    (pema, face) = (enroll(guru, "pema"), enter(guru, with_or_without_both_ends(samples.face())))
    grid = begin_grid(pema, face)
    for _ in 0..2 {
      expect redraw_after(pema, grid, [("jaw", ends(140, 230, 80, 110))])
        == "jaw: fresh, other jaw: unmeasured, eye corner: unmeasured, eye line: in_place"
    }

    tried = try_drill(pema, face, "jaw", 1, ends(128, 209, 74, 96.5))
    expect tried.json_at("is_accurate") == "true"
  })
}

test "an error is inherited through joining lines, whichever way round they're read"
    with scenarios {
  with_server(() => {
    guru = log_in("guru")
    (pema, face) = (enroll(guru, "pema"), enter(guru, samples.face()))
    for jaw in either_way(ends(140, 230, 80, 115)) {
      for other_jaw in either_way(ends(200, 115, 140, 230)) {
        readings: Readings = [
          ("temple", point(80, 115)),
          ("jaw", jaw),
          ("other jaw", other_jaw),
          ("eye corner", point(183.5, 146.7)),
          ("eye line", upright(183.5)),
        ]
        expect redraw_after(pema, begin_grid(pema, face), readings)
          == "temple: fresh, jaw: inherited, other jaw: inherited, eye corner: inherited,"
            + " eye line: inherited"
      }
    }
  })
}

test "a line that's copied instead of mirrored is a mistake, whichever way round it's read"
    with scenarios {
  with_server(() => {
    guru = log_in("guru")
    (pema, face) = (enroll(guru, "pema"), enter(guru, samples.face()))
    for jaw in either_way(true_position("jaw")) {
      for copied in either_way(ends(140, 105, 200, 230)) {
        expect redraw_after(pema, begin_grid(pema, face), [("jaw", jaw), ("other jaw", copied)])
          == "other jaw: fresh, eye corner: unmeasured, eye line: in_place"
      }
    }
  })
}

fn fan_readings(d_x: Mm, meet: Position) -> Readings {
  [
    ("a", point(20, 20)),
    ("b", point(40, 20)),
    ("foot", point(20, 260)),
    ("c", point(260, 260)),
    ("d", point(d_x, 260)),
    ("one", ends(20, 20, 260, 260)),
    ("two", ends(40, 20, d_x, 260)),
    ("meet", meet),
  ]
}

test "a crossing whose lines meet far off the canvas, or never, is no mistake and sets no drill"
    with scenarios {
  with_server(() => {
    guru = log_in("guru")
    (pema, fan) = (enroll(guru, "pema"), enter(guru, with_or_without_both_ends(samples.fan())))
    (d_x, meet_y) = each<(Mm, Mm)>((264.5, 331.2), (264.5, 280), (280, 280))
    grid = begin_grid(pema, fan)
    for _ in 0..2 {
      expect redraw_after(pema, grid, fan_readings(d_x, point(280, meet_y)))
        == "d: fresh, two: inherited, meet: inherited"
    }

    drills = pema.get("/practice")
    expect drills.int_at("items.size") == 1 and drills.text_at("items.0.step") == "d"
  })
}

test "a crossing is still judged if its lines meet within tolerance of the canvas" with scenarios {
  with_server(() => {
    guru = log_in("guru")
    (pema, fan) = (enroll(guru, "pema"), enter(guru, with_or_without_both_ends(samples.fan())))
    expect redraw_after(pema, begin_grid(pema, fan), fan_readings(261.6, point(200, 100)))
      == "d: fresh, two: inherited, meet: fresh"
    expect redraw_after(pema, begin_grid(pema, fan), fan_readings(261.7, point(200, 100)))
      == "d: fresh, two: inherited, meet: inherited"
  })
}

// The lid really runs from (100, 100.04) to (110, 101.46).
fn sloping_lid() -> Readings {
  [("a", point(100, 100)), ("b", point(110, 101.5)), ("lid", ends(100, 100, 110, 101.5))]
}

test "a crossing that's marked exactly where a short line is extended to is no mistake"
    with scenarios {
  with_server(() => {
    guru = log_in("guru")
    (pema, eye) = (enroll(guru, "pema"), enter(guru, samples.eye()))
    (x, verdict) = each<(Mm, Text)>((244.8, "inherited"), (222, "inherited"), (221, "fresh"))
    readings =
      sloping_lid() + [("lower", level(101.5)), ("level", level(120.6)), ("pupil", point(x, 120.6))]
    expect redraw_after(pema, begin_grid(pema, eye), readings) == "level: fresh, pupil: {verdict}"
  })
}

test "a short line may be extended to a tilted one" with scenarios {
  with_server(() => {
    guru = log_in("guru")
    (pema, eye) = (enroll(guru, "pema"), enter(guru, with_both_ends(samples.eye())))
    readings = sloping_lid() + [
      ("lower", level(101.5, 101.5)),
      ("level", level(100.6, 124.6)),
      ("pupil", point(262.2, 123.1)),
    ]
    expect redraw_after(pema, begin_grid(pema, eye), readings) == "level: fresh, pupil: inherited"
  })
}

// The lid really runs from 100.26 to 100.34, and no line is out of tolerance.
fn flat_lid(pupil: Position) -> Readings {
  [
    ("upper", level(100.3)),
    ("lower", level(100.3)),
    ("a", point(100, 100.3)),
    ("b", point(110, 100.3)),
    ("lid", ends(100, 100.3, 110, 100.3)),
    ("level", level(101.6)),
    ("pupil", pupil),
  ]
}

test "a crossing that a short line leads far out has drifted, and the grid reaches the teacher"
    with scenarios {
  with_server(() => {
    guru = log_in("guru")
    pema = enroll(guru, "pema")
    grid = begin_grid(pema, enter(guru, samples.eye()))
    expect redraw_after(pema, grid, flat_lid(point(267.5, 101.6))) == "pupil: drifted"
    expect pema.get(grid).text_at("task.instruction")
      == "Mark a point 105.0 mm from the left and 100.6 mm from the top of the canvas."
    expect redraw_after(pema, grid, flat_lid(point(267.5, 101.6))) == "pupil: fresh"
    expect work(pema, grid, flat_lid(point(105, 100.6))).text_at("stage") == "with_teacher"
  })
}

test "an image that's led to within 0.2 mm of an edge may be ruled until it runs off"
    with scenarios {
  with_server(() => {
    guru = log_in("guru")
    both_ends = each(false, true)
    (pema, side) = (enroll(guru, "pema"), enter(guru, with_both_ends(samples.side(), both_ends)))
    for (axis, image, verdict) in [
      (Mm(120), ends(230.1, 0, 240, 238.1), "drifted"),
      (Mm(119.9), ends(229.8, 0, 239.7, 238.1), "drifted"),
      (Mm(119.8), ends(229.6, 0, 239.5, 238.1), "fresh"),
    ] {
      grid = begin_grid(pema, side, samples.bare_canvas)
      readings: Readings = [
        ("top", if both_ends { level(0, 0) } else { level(0) }),
        ("left", if both_ends { upright(0, 0) } else { upright(0) }),
        ("axis", if both_ends { upright(axis, axis) } else { upright(axis) }),
        ("a", point(0, 0)),
        ("b", point(10, 0)),
        ("foot", point(0, 240)),
        ("side", ends(10, 0, 0, 240)),
        ("other side", image),
      ]
      expect redraw_after(pema, grid, readings) == "other side: {verdict}"
      by_place = "Rule a line from the point 230.0 mm from the left and 0.0 mm from the top of the"
        + " canvas to the point 240.0 mm from the left and 240.0 mm from the top."
      expect (pema.get(grid).text_at("task.instruction") == by_place) == (verdict == "drifted")
      expect redraw_after(pema, grid, readings) == "other side: fresh"
    }
  })
}

// This runs many times, each with a different fault: a crash, a power loss, a full disk or a failed
// sync, at each write and sync in turn.
test "whatever fails, an approval that was acknowledged is kept, and a retried redraw counts once"
    with scenarios {
  with_server(() => {
    guru = log_in("guru")
    (pema, face) = (enroll(guru, "pema"), enter(guru, samples.face()))
    (finished, faulty) = (begin_grid(pema, face), begin_grid(pema, face))
    _ = work(pema, finished)
    _ = redraw_after(pema, faulty, low_hairline())
    _ = work(pema, faulty, low_hairline())

    retrying = pema.with_header("idempotency-key", "redraw")
    approval = simulate(() => {
      _ = retrying.post("{faulty}/redraws", naming("hairline"))
      guru.post("{finished}/approve", "")
    })

    if approval.end is :status(200) { expect pema.get(finished).text_at("stage") == "approved" }
    expect retrying.post("{faulty}/redraws", naming("hairline")).status() == 200
    expect pema.get("{faulty}/redraws").int_at("items.size") == 2
    expect pema.get("/practice").int_at("items.0.mistakes") == 2
  })
}

// Each apprentice is a customer, and the teacher serves them all. They end with a weak step, an
// approved grid, one that's with the teacher and one that's just begun.
fn set_up_customer(name: Str) -> Customer {
  guru = log_in("guru")
  (apprentice, spare) = (enroll(guru, name), log_in(name))
  construction = enter(guru, samples.one_line())
  grid = work_on_one_line(apprentice, construction)
  objection = json.object().put("step", "hairline").put("note", "Again, {name}.").finish()
  expect guru.post("{grid}/send-back", objection).status() == 200
  draw_one_line(apprentice, grid, 50)
  expect guru.post("{grid}/approve", "").status() == 200
  draw_one_line(apprentice, begin_grid(apprentice, construction), 50)
  _ = begin_grid(apprentice, construction)

  Customer {
    people: [apprentice],
    staff: [guru],
    staff_only: [
      "/apprentices/*",
      "POST /constructions/*",
      "/constructions/:id",
      "/reviews",
      "/grids/:id/approve",
      "/grids/:id/send-back",
    ],
    leavers: [(spare, spare.new_request("POST", "/logout", ""))],
  }
}

// Constructions belong to the whole school, so anyone there may list one or begin a grid on it.
test "each route keeps apprentices apart" with scenarios {
  set_time_limit(5m)
  access_test.run(with_server, set_up_customer, [
    :shared_reply("GET /constructions"),
    :shared_input("POST /grids", "construction"),
  ])
}

// The scene is played with Pema's work and without it, and Dawa has to be sent the same bytes. Dawa
// works on the same step of the same construction, both before and afterward.
test "an apprentice can't tell whether another has done any work" with scenarios {
  set_time_limit(5m)
  two_worlds.run(with_server, worlds => {
    guru = log_in("guru")
    (pema, dawa) = (enroll(guru, "pema"), enroll(guru, "dawa"))
    construction = enter(guru, samples.one_line())
    draw_one_line(dawa, begin_grid(dawa, construction), 60)
    _ = worlds.secretly(owner: pema, outsiders: [dawa, anonymous()], () => {
      expect guru.post("{work_on_one_line(pema, construction)}/approve", "").status() == 200
      pema.post("/grids", new_grid(construction))
    })

    _ = work_on_one_line(dawa, construction)
    worlds.also_get(["/grids?limit=1", "/practice?limit=1"])
  })
}

// Here Pema's grid has the same id in both worlds, so Dawa's requests for it are compared too.
test "an apprentice can't tell how another's grid went" with scenarios {
  set_time_limit(5m)
  two_worlds.run(with_server, worlds => {
    guru = log_in("guru")
    (pema, dawa) = (enroll(guru, "pema"), enroll(guru, "dawa"))
    construction = enter(guru, samples.one_line())
    grid = begin_grid(pema, construction)
    _ = worlds.secretly_either(
      owner: pema,
      outsiders: [dawa, anonymous()],
      () => {
        draw_one_line(pema, grid, 60)
        pema.post("{grid}/redraws", naming("hairline"))
      },
      () => {
        draw_one_line(pema, grid, 50)
        guru.post("{grid}/approve", "")
      },
    )

    _ = work_on_one_line(dawa, construction)
    for action in ["drawn", "redraws", "send-back"] {
      _ = dawa.post("{grid}/{action}", naming("hairline"))
    }

    _ = measure(dawa, grid, "hairline", level(50))
    _ = dawa.delete(grid)
  })
}

// This sends thousands of generated requests, and fails if one breaks a rule in state.stet, causes
// a panic or gets a 500.
test "no sequence of requests breaks a rule" (seed: request_search.Seed) with scenarios {
  set_time_limit(5m)
  request_search.run(with_server, seed, set_up_customer)
}
