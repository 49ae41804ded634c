// These tests run the real server on a simulated network, disk and clock.
import json
import random
import tasks
import server/access_test { Customer }
import server/request_search
import server/scenarios { Reply, TestClient, anonymous, kill, start }
import server/two_worlds
import ./canvas { Canvas, Mm, Position }
import ./positions { either_way, ends, level, point, upright }
import ./samples {
  Readings, low_hairline, true_position, wide_axis, with_both_ends, with_or_without_both_ends,
}
import ./scenes/school {
  at_both_edges, begin_grid, draw_one_line, draw_step, enroll, enter, id_of, listed, log_in,
  measure, measuring, naming, new_grid, redraw_after, rub_out, try_drill, verdicts, work,
  work_on_one_line,
}

pub fn with_server(scenario: fn()) {
  scenarios.run(main, settings: ["TEACHER_NAME=guru", "TEACHER_PASSWORD=guru password"], scenario)
}

test "small errors that add up are redrawn as drift" with scenarios {
  with_server(() => {
    guru = log_in("guru")
    pema = enroll(guru, "pema")
    grid = begin_grid(pema, enter(guru, samples.face()))
    traced = work(pema, grid, [("left", upright(20.9)), ("axis", upright(141.8))])
    expect verdicts(traced, "task.erase") == "axis: drifted"
    expect pema.post("{grid}/redraws", naming("axis")).text_at("task.note")
      == "Snap this line with the chalk string."
  })
}

// The axis is within tolerance, and the mirror doubles its error.
fn drifted_cheek() -> Readings { [("axis", upright(140.6)), ("other cheek", upright(201.2))] }

const other_cheek_by_place = "Rule a vertical line 200.0 mm from the left of the canvas."

test "a drifted line is redrawn at its true place, and the grid reaches the teacher"
    with scenarios {
  with_server(() => {
    guru = log_in("guru")
    pema = enroll(guru, "pema")
    grid = begin_grid(pema, enter(guru, samples.cheeks()))
    expect verdicts(work(pema, grid, drifted_cheek()), "task.erase") == "other cheek: drifted"
    expect rub_out(pema, grid, "other cheek") == other_cheek_by_place

    kill()
    start([])
    expect pema.get(grid).text_at("task.instruction") == other_cheek_by_place
    expect work(pema, grid).text_at("stage") == "with_teacher"
    expect pema.get("{grid}/redraws").int_at("items.size") == 1
    expect verdicts(pema.get(grid), "last_redraw.erased") == "other cheek: drifted"
  })
}

fn redraw_drifted_cheek(apprentice: TestClient, grid: Str) {
  _ = work(apprentice, grid, drifted_cheek())
  expect rub_out(apprentice, grid, "other cheek") == other_cheek_by_place
}

test "a drifted line keeps its true place when the teacher sends back its source" with scenarios {
  with_server(() => {
    guru = log_in("guru")
    pema = enroll(guru, "pema")
    grid = begin_grid(pema, enter(guru, samples.cheeks()))
    redraw_drifted_cheek(pema, grid)
    _ = work(pema, grid)
    expect guru.post("{grid}/send-back", naming("cheek")).text_at("task.instruction")
      == "Rule a vertical line 6 angula (60.0 mm) left of 'axis'."
    expect draw_step(pema, grid, "cheek") == other_cheek_by_place
  })
}

test "a drifted line keeps its true place after a mistake, and other grids and drills keep its rule"
    with scenarios {
  with_server(() => {
    guru = log_in("guru")
    (pema, cheeks) = (enroll(guru, "pema"), enter(guru, samples.cheeks()))
    (grid, other) = (begin_grid(pema, cheeks), begin_grid(pema, cheeks))
    slip: Readings = [("other cheek", upright(204))]
    redraw_drifted_cheek(pema, grid)
    expect verdicts(work(pema, grid, slip), "task.erase") == "other cheek: fresh"
    expect rub_out(pema, grid, "other cheek") == other_cheek_by_place
    expect pema.get("/practice").int_at("items.size") == 0

    by_rule = "Rule a vertical line that mirrors 'cheek' across 'axis'."
    for step in ["left", "axis"] { _ = draw_step(pema, other, step) }
    expect draw_step(pema, other, "cheek") == by_rule
    expect verdicts(work(pema, other, slip), "task.erase") == "other cheek: fresh"
    expect rub_out(pema, other, "other cheek") == by_rule
    drills = pema.get("/practice")
    expect drills.int_at("items.0.mistakes") == 2
      and drills.text_at("items.0.instruction") == by_rule
  })
}

// The axis is at the limit of its tolerance.
fn cheeks_at(cheek: Mm, other_cheek: Mm) -> Readings {
  [("axis", upright(141)), ("cheek", upright(cheek)), ("other cheek", upright(other_cheek))]
}

test "a line that's given by its true place is a mistake whenever it's out of tolerance"
    with scenarios {
  with_server(() => {
    guru = log_in("guru")
    pema = enroll(guru, "pema")
    grid = begin_grid(pema, enter(guru, samples.cheeks()))
    expect redraw_after(pema, grid, cheeks_at(80, 202)) == "other cheek: drifted"
    expect redraw_after(pema, grid, cheeks_at(80, 202.9)) == "other cheek: fresh"
    expect pema.get("/practice").int_at("items.size") == 0
    expect redraw_after(pema, grid, cheeks_at(80, 202)) == "other cheek: fresh"
    expect pema.get("/practice").int_at("items.0.drills_left") == 3
    expect work(pema, grid, cheeks_at(80, 201)).text_at("stage") == "with_teacher"

    // Its rule would lead from this cheek to 205.
    expect guru.post("{grid}/send-back", naming("cheek")).status() == 200
    expect redraw_after(pema, grid, cheeks_at(77, 205)) == "cheek: fresh, other cheek: fresh"
    expect redraw_after(pema, grid, cheeks_at(77, 200)) == "cheek: fresh, other cheek: in_place"
    expect verdicts(pema.get("{grid}/redraws"), "items.5.erased") == "other cheek: drifted"
  })
}

fn drifted_hairline() -> Readings {
  [("top", level(20.8)), ("hairline", level(106.4)), ("chin", level(231.4)), ("brow", level(148.1))]
}

test "a line that's given by its true place can't drift again, and its error is still inherited"
    with scenarios {
  with_server(() => {
    guru = log_in("guru")
    pema = enroll(guru, "pema")
    grid = begin_grid(pema, enter(guru, samples.face()))
    for verdict in ["drifted", "fresh"] {
      expect redraw_after(pema, grid, drifted_hairline())
        == "hairline: {verdict}, chin: inherited, brow: inherited"
    }
  })
}

test "a line that inherited a drift keeps its rule" with scenarios {
  with_server(() => {
    guru = log_in("guru")
    pema = enroll(guru, "pema")
    grid = begin_grid(pema, enter(guru, samples.face()))
    traced = work(pema, grid, drifted_hairline())
    expect verdicts(traced, "task.erase") == "hairline: drifted, chin: inherited, brow: inherited"
    expect rub_out(pema, grid, "hairline")
      == "Rule a horizontal line 105.0 mm from the top of the canvas."
    expect draw_step(pema, grid, "hairline")
      == "Rule a horizontal line 1 tala 4 yava (125.0 mm) below 'hairline'."
  })
}

test "a drifted point is given by its true place" with scenarios {
  with_server(() => {
    guru = log_in("guru")
    pema = enroll(guru, "pema")
    grid = begin_grid(pema, enter(guru, samples.face()))
    traced = work(pema, grid, [("cheek", upright(80.8)), ("temple", point(81.4, 105))])
    expect traced.text_at("task.erase.0.verdict") == "drifted"
    expect rub_out(pema, grid, "temple")
      == "Mark a point 80.0 mm from the left and 105.0 mm from the top of the canvas."
  })
}

test "a drifted joining line is given by the true places of its ends" with scenarios {
  with_server(() => {
    guru = log_in("guru")
    pema = enroll(guru, "pema")
    grid = begin_grid(pema, enter(guru, samples.face()))
    traced = work(pema, grid, [
      ("axis", upright(140.8)),
      ("chin tip", point(140.8, 230)),
      ("jaw", ends(80, 105, 140.8, 230)),
      ("other jaw", ends(201.6, 105, 140.8, 230)),
      ("eye corner", point(181.3, 146.7)),
      ("eye line", upright(181.3)),
    ])
    expect verdicts(traced, "task.erase")
      == "other jaw: drifted, eye corner: inherited, eye line: inherited"
    expect rub_out(pema, grid, "other jaw")
      == "Rule a line from the point 200.0 mm from the left and 105.0 mm from the top of the canvas"
        + " to the point 140.0 mm from the left and 230.0 mm from the top."
    expect draw_step(pema, grid, "other jaw")
      == "Mark a point where 'other jaw' crosses 'brow', extending them if they fall short."
  })
}

// The three lines belong at 1.2, 121.2 and 241.2, and the right one is ruled at the canvas's edge.
fn rule_to_edge(apprentice: TestClient, construction: Str, left: Mm, axis: Mm) -> (Text, Reply) {
  on = Canvas { width_mm: 242.4, height_mm: 300, margin_mm: 1.2 }
  grid = begin_grid(apprentice, construction, on)
  for step in ["left", "axis", "right"] { _ = apprentice.post("{grid}/drawn", naming(step)) }
  _ = measure(apprentice, grid, "right", upright(242.4))
  (grid, work(apprentice, grid, [("left", upright(left)), ("axis", upright(axis))]))
}

test "a line that's led off the canvas, and is ruled at its edge, isn't a mistake" with scenarios {
  with_server(() => {
    guru = log_in("guru")
    (pema, construction) = (enroll(guru, "pema"), enter(guru, samples.borders()))
    for _ in 0..2 {
      (grid, traced) = rule_to_edge(pema, construction, left: 1.2, axis: 125)
      expect verdicts(traced, "task.erase") == "axis: fresh, right: inherited"
      _ = rub_out(pema, grid, "axis")
    }

    expect pema.get("/practice").int_at("items.size") == 1

    // Here both sources are within tolerance, and they lead to 244.1.
    (grid, traced) = rule_to_edge(pema, construction, left: 0.3, axis: 122.2)
    expect verdicts(traced, "task.erase") == "right: drifted"
    expect rub_out(pema, grid, "right")
      == "Rule a vertical line 241.2 mm from the left of the canvas."
  })
}

// The temple is 10 mm low, so both jaws stop short of the hairline.
fn low_temple(other_temple: Position) -> Readings {
  [
    ("temple", point(80, 115)),
    ("jaw", ends(80, 115, 140, 230)),
    ("other jaw", ends(200, 115, 140, 230)),
    ("other temple", other_temple),
  ]
}

test "an apprentice is told to extend a line with two ends, and it's a mistake not to"
    with scenarios {
  with_server(() => {
    guru = log_in("guru")
    pema = enroll(guru, "pema")
    grid = begin_grid(pema, enter(guru, samples.temples()))
    for step in ["top", "left", "axis", "hairline", "chin", "cheek", "brow"] {
      _ = pema.post("{grid}/drawn", naming(step))
      if step is "axis" | "brow" { _ = measure(pema, grid, step, true_position(step)) }
    }

    expect pema.get(grid).text_at("task.instruction")
      == "Mark a point where 'cheek' crosses 'hairline'."
    for step in ["temple", "chin tip", "jaw"] { _ = draw_step(pema, grid, step) }
    told = "Mark a point where 'other jaw' crosses 'hairline', extending them if they fall short."
    expect draw_step(pema, grid, "other jaw") == told

    sources = "temple: fresh, jaw: inherited, other jaw: inherited"
    extended = work(pema, grid, low_temple(point(205.2, 105)))
    expect verdicts(extended, "task.erase") == "{sources}, other temple: inherited"
    _ = rub_out(pema, grid, "temple")
    for _ in 0..2 {
      at_its_end = work(pema, grid, low_temple(point(200, 115)))
      expect verdicts(at_its_end, "task.erase") == "{sources}, other temple: fresh"
      _ = rub_out(pema, grid, "temple")
    }

    drills = pema.get("/practice")
    expect drills.text_at("items.1.step") == "other temple"
    expect drills.text_at("items.1.instruction") == told
  })
}

test "a mistyped measurement can be corrected, and then nothing is redrawn" with scenarios {
  with_server(() => {
    guru = log_in("guru")
    pema = enroll(guru, "pema")
    grid = begin_grid(pema, enter(guru, samples.face()))
    expect work(pema, grid, [("axis", upright(14))]).text_at("task.action") == "redraw"
    corrected = measure(pema, grid, "axis", upright(140))
    expect corrected.text_at("task.step") == "hairline"
    expect pema.get("{grid}/redraws").int_at("items.size") == 0
  })
}

test "the teacher sees a failed reading that was corrected, until its line is rubbed out"
    with scenarios {
  with_server(() => {
    guru = log_in("guru")
    pema = enroll(guru, "pema")
    grid = begin_grid(pema, enter(guru, samples.cheeks()))
    _ = work(pema, grid, [("other cheek", upright(206))])
    expect measure(pema, grid, "other cheek", upright(206)).status() == 200
    expect measure(pema, grid, "other cheek", upright(999)).status() == 400
    uncorrected = pema.get("/grids")
    expect measure(pema, grid, "other cheek", upright(203)).text_at("task.action") == "redraw"
    expect measure(pema, grid, "other cheek", upright(200)).text_at("stage") == "with_teacher"

    kill()
    start([])
    expect guru.get(grid).json_at("lines.3.measured") == `{"x":200.0}`
    expect guru.get(grid).json_at("lines.3.replaced") == `{"x":206.0}`
    expect uncorrected.int_at("items.0.corrected") == 0
    waiting = guru.get("/reviews")
    expect waiting.int_at("items.0.redraws") == 0 and waiting.int_at("items.0.corrected") == 1

    expect guru.post("{grid}/send-back", naming("cheek")).status() == 200
    expect work(pema, grid).text_at("stage") == "with_teacher"
    expect not guru.get(grid).contains("replaced")
    expect guru.get("/reviews").int_at("items.0.corrected") == 0
  })
}

test "a corrected reading outlasts another line's redraw, and approval" with scenarios {
  with_server(() => {
    guru = log_in("guru")
    pema = enroll(guru, "pema")
    grid = begin_grid(pema, enter(guru, samples.cheeks()))
    _ = work(pema, grid, [("other cheek", upright(206)), ("axis", upright(143))])
    expect measure(pema, grid, "axis", upright(140)).status() == 200
    expect measure(pema, grid, "left", upright(20.4)).status() == 200
    expect redraw_after(pema, grid, []) == "other cheek: fresh"
    _ = work(pema, grid)
    expect guru.post("{grid}/approve", "").text_at("stage") == "approved"

    approved = guru.get(grid)
    expect approved.json_at("lines.1.replaced") == `{"x":143.0}`
    for at in [0, 2, 3] {
      expect not approved.json_at("lines.{at}").contains("replaced")
    }

    own = pema.get("/grids")
    expect own.int_at("items.0.corrected") == 1
    expect guru.get("/apprentices/{own.text_at("items.0.apprentice_id")}/grids").body == own.body
  })
}

test "of corrections that arrive at once, none hides the reading that failed first" with scenarios {
  with_server(() => {
    guru = log_in("guru")
    pema = enroll(guru, "pema")
    grid = begin_grid(pema, enter(guru, samples.face()))
    _ = work(pema, grid, [("axis", upright(146))])
    readings: List<Mm> = [140, 143, 146]
    statuses = simulate(
      only: [],
      () => tasks.map_index(3, at => measure(pema, grid, "axis", upright(readings[at])).status()),
    )
    expect statuses == [200, 200, 200]
    expect guru.get(grid).json_at("lines.2.replaced") == `{"x":146.0}`
  })
}

data ShownLine { replaced: Position? }
ShownLine is json.Json { null_is_none = false }

// The first of a line's readings that's over 1 mm out, if a different one has followed it.
fn first_replaced(readings: [Mm], truth: Mm) -> Position? {
  first = try readings.find_where(x => x < truth - 1 or x > truth + 1)
  if readings[first..].all(x => x == readings[first]) { return none }
  Position { x: readings[first] }
}

// Requests come in any order, so many are refused. Each line is built from the one before it.
test "whatever is sent, the teacher sees each line's first failed reading that was replaced" (
  seed: u64,
) with scenarios {
  set_time_limit(120s)
  with_server(() => {
    guru = log_in("guru")
    pema = enroll(guru, "pema")
    grid = begin_grid(pema, enter(guru, samples.cheeks()))
    steps: List<(Text, Mm)> = [("left", 20), ("axis", 140), ("cheek", 80), ("other cheek", 200)]
    var rng = random.new(seed)
    var on_canvas = List<List<Mm>>()  // each line's readings, since it was drawn
    for _ in 0..150 {
      at = rng.below(steps.size)
      (step, truth) = steps[at]
      match rng.below(10) {
        0..=2 => if pema.post("{grid}/drawn", naming(step)).status() == 200 { on_canvas.push([]) }
        3 => if pema.post("{grid}/redraws", naming(step)).status() == 200 { on_canvas.truncate(at) }
        4 => if guru.post("{grid}/send-back", naming(step)).status() == 200 {
          on_canvas.truncate(at)
        }
        else => {
          x: Mm = [truth, truth, truth + 1, truth + 1.1, truth - 6, 999][rng.below(6)]
          if measure(pema, grid, step, upright(x)).status() == 200 { on_canvas[at].push(x) }
        }
      }

      expected =
        List.filled_by(on_canvas.size, line => first_replaced(on_canvas[line], steps[line].1))
      shown = json.decode<List<ShownLine>>(guru.get(grid).json_at("lines"))
      expect shown.map(line => line.replaced) == expected
      expect pema.get("/grids").int_at("items.0.corrected") == expected.count(it => it is not none)
    }
  })
}

test "a line is read at both ends where the teacher asks for that, and nowhere else"
    with scenarios {
  with_server(() => {
    guru = log_in("guru")
    (pema, face, plain) = (
      enroll(guru, "pema"),
      enter(guru, with_both_ends(samples.face())),
      enter(guru, samples.face()),
    )
    expect guru.get("/constructions/{face}").json_at("both_ends") == "true"
    expect guru.get("/constructions/{plain}").json_at("both_ends") == "false"

    (grid, other) = (begin_grid(pema, face), begin_grid(pema, plain))
    by_rule = "Rule a vertical line 1 tala (120.0 mm) right of 'left'."
    for (path, told) in [(grid, "{by_rule} {at_both_edges}"), (other, by_rule)] {
      _ = draw_step(pema, path, "top")
      expect draw_step(pema, path, "left") == told
      expect pema.post("{path}/drawn", naming("axis")).status() == 200
    }

    expect pema.get(grid).json_at("task.readings") == `["x","x2"]`
    for (path, position, code) in [
      (grid, upright(140), "wrong_readings"),
      (grid, Position { x2: 140 }, "wrong_readings"),
      (grid, upright(140, 280.1), "off_canvas"),
      (other, upright(140, 140), "wrong_readings"),
    ] {
      refused = measure(pema, path, "axis", position)
      expect refused.status() == 400 and refused.text_at("error") == code
    }

    expect work(pema, grid, [("axis", upright(139, 141))]).text_at("stage") == "with_teacher"
    finished = guru.get(grid)
    expect finished.json_at("lines.0.should_be") == `{"y":20.0,"y2":20.0}`
    expect finished.json_at("lines.2.measured") == `{"x":139.0,"x2":141.0}`
  })
}

test "a tilt is inherited end by end" with scenarios {
  with_server(() => {
    guru = log_in("guru")
    pema = enroll(guru, "pema")
    grid = begin_grid(pema, enter(guru, with_both_ends(samples.face())))
    expect redraw_after(pema, grid, [("left", upright(20, 24)), ("axis", upright(140, 144))])
      == "left: fresh, axis: inherited"
    expect pema.get(grid).json_at("last_redraw.erased.1.should_be") == `{"x":140.0,"x2":140.0}`
    expect pema.get(grid).json_at("task.should_be") == `{"x":20.0,"x2":20.0}`
    expect redraw_after(pema, grid, [("left", upright(20, 24)), ("axis", upright(144, 144))])
      == "left: fresh, axis: fresh"
  })
}

fn tilted_axis(eye_line: Position) -> Readings {
  [
    ("axis", upright(140, 146.8)),
    ("cheek", upright(80, 86.8)),
    ("temple", point(82.1, 105)),
    ("chin tip", point(144.6, 230)),
    ("jaw", ends(82.1, 105, 144.6, 230)),
    ("other jaw", ends(202.1, 105, 144.6, 230)),
    ("eye corner", point(182.9, 146.7)),
    ("eye line", eye_line),
  ]
}

test "what's built from a tilted axis inherits its error, and a line through a point is square"
    with scenarios {
  with_server(() => {
    guru = log_in("guru")
    pema = enroll(guru, "pema")
    grid = begin_grid(pema, enter(guru, with_both_ends(samples.quiet_face())))
    earlier = "axis: fresh, cheek: inherited, temple: inherited, chin tip: inherited,"
      + " jaw: inherited, other jaw: inherited, eye corner: inherited"
    expect redraw_after(pema, grid, tilted_axis(upright(182.9, 182.9)))
      == "{earlier}, eye line: inherited"
    expect redraw_after(pema, grid, tilted_axis(upright(182.9, 186)))
      == "{earlier}, eye line: fresh"
  })
}

fn tilted_hairline(temple_y: Mm, eye_corner: Position, eye_line: Position) -> Readings {
  [
    ("hairline", level(105, 119)),
    ("chin", level(230, 244)),
    ("brow", level(146.7, 160.7)),
    ("temple", point(80, temple_y)),
    ("chin tip", point(140, 237)),
    ("jaw", ends(80, temple_y, 140, 237)),
    ("other jaw", ends(200, temple_y, 140, 237)),
    ("eye corner", eye_corner),
    ("eye line", eye_line),
  ]
}

test "a crossing is judged by where a tilted line really runs" with scenarios {
  with_server(() => {
    guru = log_in("guru")
    pema = enroll(guru, "pema")
    grid = begin_grid(pema, enter(guru, with_both_ends(samples.quiet_face())))
    lines = "hairline: fresh, chin: inherited, brow: inherited"
    later = "chin tip: inherited, jaw: inherited, other jaw: inherited, eye corner: inherited"
    faithful = tilted_hairline(109, point(178.2, 155.6), upright(178.2, 178.2))
    expect redraw_after(pema, grid, faithful)
      == "{lines}, temple: inherited, {later}, eye line: inherited"
    slipped = tilted_hairline(112, point(179, 155.7), upright(177, 179))
    expect redraw_after(pema, grid, slipped) == "{lines}, temple: fresh, {later}, eye line: fresh"
  })
}

test "a line that drifts at one end is given by its true place, and both ends are held to that"
    with scenarios {
  with_server(() => {
    guru = log_in("guru")
    pema = enroll(guru, "pema")
    grid = begin_grid(pema, enter(guru, with_both_ends(samples.cheeks())))
    tilted: Readings = [("axis", upright(140, 141)), ("other cheek", upright(200, 202))]
    expect redraw_after(pema, grid, tilted) == "other cheek: drifted"
    expect pema.get(grid).text_at("task.instruction") == "{other_cheek_by_place} {at_both_edges}"
    expect redraw_after(pema, grid, tilted) == "other cheek: fresh"
  })
}

test "an end that's led off the canvas is no mistake at the nearest corner" with scenarios {
  with_server(() => {
    guru = log_in("guru")
    pema = enroll(guru, "pema")
    grid = begin_grid(pema, enter(guru, with_both_ends(samples.cheeks())))
    tilted: Readings = [("axis", upright(140, 190)), ("other cheek", upright(200, 280))]
    expect redraw_after(pema, grid, tilted)
      == "axis: fresh, cheek: in_place, other cheek: inherited"
  })
}

test "a drill gives both ends of a line, and asks for both" with scenarios {
  with_server(() => {
    guru = log_in("guru")
    (pema, face) = (enroll(guru, "pema"), enter(guru, with_both_ends(samples.face())))
    grid = begin_grid(pema, face)
    for _ in 0..2 {
      expect redraw_after(pema, grid, [("axis", upright(140, 143))]) == "axis: fresh"
    }

    set = pema.get("/practice")
    expect set.json_at("items.0.given") == `[{"step":"left","position":{"x":20.0,"x2":20.0}}]`
    expect set.json_at("items.0.readings") == `["x","x2"]`
    expect set.text_at("items.0.instruction")
      == "Rule a vertical line 1 tala (108.0 mm) right of 'left'. {at_both_edges}"

    missed = try_drill(pema, face, "axis", 1, upright(128, 129.1))
    expect missed.json_at("is_accurate") == "false"
    expect missed.json_at("should_be") == `{"x":128.0,"x2":128.0}`
    expect try_drill(pema, face, "axis", 2, upright(116)).status() == 400
    expect pema.get("/practice").json_at("items.0") == missed.json_at("next")
    expect try_drill(pema, face, "axis", 2, upright(115, 117)).json_at("is_accurate") == "true"
  })
}

test "changing one end of a failed reading is a correction" with scenarios {
  with_server(() => {
    guru = log_in("guru")
    pema = enroll(guru, "pema")
    grid = begin_grid(pema, enter(guru, with_both_ends(samples.cheeks())))
    expect work(pema, grid, [("other cheek", upright(200, 206))]).text_at("task.action") == "redraw"
    corrected = measure(pema, grid, "other cheek", upright(200, 200))
    expect corrected.text_at("stage") == "with_teacher"

    kill()
    start([])
    expect guru.get("/reviews").int_at("items.0.corrected") == 1
    expect guru.get(grid).json_at("lines.3.replaced") == `{"x":200.0,"x2":206.0}`
  })
}

test "a joining line that's read from its other end is in place, and is shown as it was sent"
    with scenarios {
  with_server(() => {
    guru = log_in("guru")
    pema = enroll(guru, "pema")
    grid = begin_grid(pema, enter(guru, with_or_without_both_ends(samples.face())))
    (jaw, other_jaw) = (ends(140, 230, 80, 105), ends(140, 230, 200, 105))
    expect work(pema, grid, [("jaw", jaw), ("other jaw", other_jaw)]).text_at("stage")
      == "with_teacher"
    finished = guru.get(grid)
    expect finished.json_at("lines.9.measured") == json.encode(jaw)
    expect finished.json_at("lines.10.measured") == json.encode(other_jaw)
    expect guru.get("/reviews").int_at("items.0.redraws") == 0
  })
}

test "a slip is a mistake from either end, and a drill may be read from either" with scenarios {
  with_server(() => {
    guru = log_in("guru")
    (pema, face) = (enroll(guru, "pema"), enter(guru, with_or_without_both_ends(samples.face())))
    grid = begin_grid(pema, face)
    for _ in 0..2 {
      expect redraw_after(pema, grid, [("jaw", ends(140, 230, 80, 110))])
        == "jaw: fresh, other jaw: unmeasured, eye corner: unmeasured, eye line: in_place"
    }

    tried = try_drill(pema, face, "jaw", 1, ends(128, 209, 74, 96.5))
    expect tried.json_at("is_accurate") == "true"
  })
}

test "an error is inherited through joining lines, whichever way round they're read"
    with scenarios {
  with_server(() => {
    guru = log_in("guru")
    (pema, face) = (enroll(guru, "pema"), enter(guru, samples.face()))
    for jaw in either_way(ends(140, 230, 80, 115)) {
      for other_jaw in either_way(ends(200, 115, 140, 230)) {
        readings: Readings = [
          ("temple", point(80, 115)),
          ("jaw", jaw),
          ("other jaw", other_jaw),
          ("eye corner", point(183.5, 146.7)),
          ("eye line", upright(183.5)),
        ]
        expect redraw_after(pema, begin_grid(pema, face), readings)
          == "temple: fresh, jaw: inherited, other jaw: inherited, eye corner: inherited,"
            + " eye line: inherited"
      }
    }
  })
}

test "a line that's copied instead of mirrored is a mistake, whichever way round it's read"
    with scenarios {
  with_server(() => {
    guru = log_in("guru")
    (pema, face) = (enroll(guru, "pema"), enter(guru, samples.face()))
    for jaw in either_way(true_position("jaw")) {
      for copied in either_way(ends(140, 105, 200, 230)) {
        expect redraw_after(pema, begin_grid(pema, face), [("jaw", jaw), ("other jaw", copied)])
          == "other jaw: fresh, eye corner: unmeasured, eye line: in_place"
      }
    }
  })
}

fn fan_readings(d_x: Mm, meet: Position) -> Readings {
  [
    ("a", point(20, 20)),
    ("b", point(40, 20)),
    ("foot", point(20, 260)),
    ("c", point(260, 260)),
    ("d", point(d_x, 260)),
    ("one", ends(20, 20, 260, 260)),
    ("two", ends(40, 20, d_x, 260)),
    ("meet", meet),
  ]
}

test "a crossing whose lines meet far off the canvas, or never, is no mistake and sets no drill"
    with scenarios {
  with_server(() => {
    guru = log_in("guru")
    (pema, fan) = (enroll(guru, "pema"), enter(guru, with_or_without_both_ends(samples.fan())))
    (d_x, meet_y) = each<(Mm, Mm)>((264.5, 331.2), (264.5, 280), (280, 280))
    grid = begin_grid(pema, fan)
    for _ in 0..2 {
      expect redraw_after(pema, grid, fan_readings(d_x, point(280, meet_y)))
        == "d: fresh, two: inherited, meet: inherited"
    }

    drills = pema.get("/practice")
    expect drills.int_at("items.size") == 1 and drills.text_at("items.0.step") == "d"
  })
}

test "a crossing is still judged if its lines meet within tolerance of the canvas" with scenarios {
  with_server(() => {
    guru = log_in("guru")
    (pema, fan) = (enroll(guru, "pema"), enter(guru, with_or_without_both_ends(samples.fan())))
    expect redraw_after(pema, begin_grid(pema, fan), fan_readings(261.6, point(200, 100)))
      == "d: fresh, two: inherited, meet: fresh"
    expect redraw_after(pema, begin_grid(pema, fan), fan_readings(261.7, point(200, 100)))
      == "d: fresh, two: inherited, meet: inherited"
  })
}

// The lid really runs from (100, 100.04) to (110, 101.46).
fn sloping_lid() -> Readings {
  [("a", point(100, 100)), ("b", point(110, 101.5)), ("lid", ends(100, 100, 110, 101.5))]
}

test "a crossing that's marked exactly where a short line is extended to is no mistake"
    with scenarios {
  with_server(() => {
    guru = log_in("guru")
    (pema, eye) = (enroll(guru, "pema"), enter(guru, samples.eye()))
    (x, verdict) = each<(Mm, Text)>((244.8, "inherited"), (222, "inherited"), (221, "fresh"))
    readings =
      sloping_lid() + [("lower", level(101.5)), ("level", level(120.6)), ("pupil", point(x, 120.6))]
    expect redraw_after(pema, begin_grid(pema, eye), readings) == "level: fresh, pupil: {verdict}"
  })
}

test "a short line may be extended to a tilted one" with scenarios {
  with_server(() => {
    guru = log_in("guru")
    (pema, eye) = (enroll(guru, "pema"), enter(guru, with_both_ends(samples.eye())))
    readings = sloping_lid() + [
      ("lower", level(101.5, 101.5)),
      ("level", level(100.6, 124.6)),
      ("pupil", point(262.2, 123.1)),
    ]
    expect redraw_after(pema, begin_grid(pema, eye), readings) == "level: fresh, pupil: inherited"
  })
}

// The lid really runs from 100.26 to 100.34, and no line is out of tolerance.
fn flat_lid(pupil: Position) -> Readings {
  [
    ("upper", level(100.3)),
    ("lower", level(100.3)),
    ("a", point(100, 100.3)),
    ("b", point(110, 100.3)),
    ("lid", ends(100, 100.3, 110, 100.3)),
    ("level", level(101.6)),
    ("pupil", pupil),
  ]
}

test "a crossing that a short line leads far out has drifted, and the grid reaches the teacher"
    with scenarios {
  with_server(() => {
    guru = log_in("guru")
    pema = enroll(guru, "pema")
    grid = begin_grid(pema, enter(guru, samples.eye()))
    expect redraw_after(pema, grid, flat_lid(point(267.5, 101.6))) == "pupil: drifted"
    expect pema.get(grid).text_at("task.instruction")
      == "Mark a point 105.0 mm from the left and 100.6 mm from the top of the canvas."
    expect redraw_after(pema, grid, flat_lid(point(267.5, 101.6))) == "pupil: fresh"
    expect work(pema, grid, flat_lid(point(105, 100.6))).text_at("stage") == "with_teacher"
  })
}

test "an image that's led to within 0.2 mm of an edge may be ruled until it runs off"
    with scenarios {
  with_server(() => {
    guru = log_in("guru")
    both_ends = each(false, true)
    (pema, side) = (enroll(guru, "pema"), enter(guru, with_both_ends(samples.side(), both_ends)))
    for (axis, image, verdict) in [
      (Mm(120), ends(230.1, 0, 240, 238.1), "drifted"),
      (Mm(119.9), ends(229.8, 0, 239.7, 238.1), "drifted"),
      (Mm(119.8), ends(229.6, 0, 239.5, 238.1), "fresh"),
    ] {
      grid = begin_grid(pema, side, samples.bare_canvas)
      readings: Readings = [
        ("top", if both_ends { level(0, 0) } else { level(0) }),
        ("left", if both_ends { upright(0, 0) } else { upright(0) }),
        ("axis", if both_ends { upright(axis, axis) } else { upright(axis) }),
        ("a", point(0, 0)),
        ("b", point(10, 0)),
        ("foot", point(0, 240)),
        ("side", ends(10, 0, 0, 240)),
        ("other side", image),
      ]
      expect redraw_after(pema, grid, readings) == "other side: {verdict}"
      by_place = "Rule a line from the point 230.0 mm from the left and 0.0 mm from the top of the"
        + " canvas to the point 240.0 mm from the left and 240.0 mm from the top."
      expect (pema.get(grid).text_at("task.instruction") == by_place) == (verdict == "drifted")
      expect redraw_after(pema, grid, readings) == "other side: fresh"
    }
  })
}

// The status and body of every kind of request about a grid.
fn replies_about(client: TestClient, grid: Str) -> List<(Int, Text)> {
  replies = [
    client.get(grid),
    client.get("{grid}/redraws"),
    client.post("{grid}/drawn", naming("top")),
    measure(client, grid, "top", level(20)),
    client.post("{grid}/redraws", naming("top")),
    client.delete(grid),
    client.post("{grid}/approve", ""),
    client.post("{grid}/send-back", naming("top")),
  ]
  replies.map(reply => (reply.status(), reply.body))
}

test "a discarded grid is as one that was never begun, and the others are kept" with scenarios {
  with_server(() => {
    guru = log_in("guru")
    (pema, face) = (enroll(guru, "pema"), enter(guru, samples.face()))
    (a, b, c) = (begin_grid(pema, face), begin_grid(pema, face), begin_grid(pema, face))
    expect pema.delete(b).status() == 204
    for _ in 0..2 {
      expect listed(pema.get("/grids")) == [c, a]
      expect listed(guru.get("/apprentices/{id_of("pema")}/grids")) == [c, a]
      expect replies_about(pema, b)[..6].all(reply => reply.0 == 404)
      expect replies_about(guru, b).all(reply => reply.0 == 404)
      expect replies_about(pema, b) == replies_about(pema, "/grids/unknown")
      expect pema.get(a).text_at("task.action") == "draw"
        and pema.get(a).text_at("task.step") == "top"

      kill()
      start([])
    }
  })
}

test "a page's next still works once its grid is discarded" with scenarios {
  with_server(() => {
    guru = log_in("guru")
    (pema, face) = (enroll(guru, "pema"), enter(guru, samples.face()))
    (a, b, c) = (begin_grid(pema, face), begin_grid(pema, face), begin_grid(pema, face))
    page = pema.get("/grids?limit=1")
    expect listed(page) == [c]
    next = "/grids?limit=1&from={page.text_at("next")}"
    expect pema.delete(c).status() == 204 and listed(pema.get(next)) == [b]
    expect pema.delete(b).status() == 204 and listed(pema.get(next)) == [a]
    expect pema.delete(a).status() == 204 and pema.get(next).body == `{"items":[],"next":null}`
  })
}

test "a finished grid that's discarded leaves the reviews" with scenarios {
  with_server(() => {
    guru = log_in("guru")
    (pema, dawa, face) = (enroll(guru, "pema"), enroll(guru, "dawa"), enter(guru, samples.face()))
    (grid, other) = (begin_grid(pema, face), begin_grid(dawa, face))
    _ = work(pema, grid)
    _ = work(dawa, other)
    expect listed(guru.get("/reviews")) == [grid, other]
    next = guru.get("/reviews?limit=1").text_at("next")

    expect guru.delete(grid).status() == 403
    expect pema.delete(grid).status() == 204
    expect listed(guru.get("/reviews")) == [other]
    expect listed(guru.get("/reviews?from={next}")) == [other]
    expect guru.post("{grid}/send-back", naming("top")).status() == 404
  })
}

test "an approved grid can't be discarded, since an approval is never lost" with scenarios {
  with_server(() => {
    guru = log_in("guru")
    (pema, dawa) = (enroll(guru, "pema"), enroll(guru, "dawa"))
    grid = begin_grid(pema, enter(guru, samples.face()))
    _ = work(pema, grid)
    expect guru.post("{grid}/approve", "").status() == 200
    approved = pema.get(grid).body
    refused = pema.delete(grid)
    expect refused.status() == 409 and refused.text_at("error") == "approved"
    expect dawa.delete(grid).status() == 404 and guru.delete(grid).status() == 403
    expect pema.get(grid).body == approved and listed(pema.get("/grids")) == [grid]
  })
}

test "a drill carries on when the grid that set it is discarded" with scenarios {
  with_server(() => {
    guru = log_in("guru")
    (pema, face) = (enroll(guru, "pema"), enter(guru, samples.face()))
    grid = begin_grid(pema, face)
    for _ in 0..2 {
      expect redraw_after(pema, grid, wide_axis()) == "axis: fresh"
    }

    set = pema.get("/practice")
    expect set.text_at("items.0.step") == "axis" and set.int_at("items.0.mistakes") == 2
    expect set.int_at("items.0.drills_left") == 3 and set.int_at("items.0.round") == 1

    expect pema.delete(grid).status() == 204
    expect pema.get("/practice").body == set.body
    expect guru.get("/apprentices/{id_of("pema")}/practice").body == set.body
    tried = try_drill(pema, face, "axis", 1, upright(128))
    expect tried.json_at("is_accurate") == "true" and tried.int_at("next.drills_left") == 2
  })
}

test "a discarded grid's mistakes stay counted, and an unconfirmed error isn't one" with scenarios {
  with_server(() => {
    guru = log_in("guru")
    (pema, face) = (enroll(guru, "pema"), enter(guru, samples.face()))
    grid = begin_grid(pema, face)
    expect redraw_after(pema, grid, wide_axis()) == "axis: fresh"
    expect verdicts(work(pema, grid, wide_axis()), "task.erase") == "axis: fresh"
    expect pema.delete(grid).status() == 204
    expect pema.get("/practice").int_at("items.size") == 0

    expect redraw_after(pema, begin_grid(pema, face), wide_axis()) == "axis: fresh"
    set = pema.get("/practice")
    expect set.text_at("items.0.step") == "axis" and set.int_at("items.0.mistakes") == 2
  })
}

test "only whoever began a grid discards it, even if its construction is retired" with scenarios {
  with_server(() => {
    guru = log_in("guru")
    (pema, dawa, face) = (enroll(guru, "pema"), enroll(guru, "dawa"), enter(guru, samples.face()))
    grid = begin_grid(pema, face)
    _ = draw_step(pema, grid, "top")
    before = pema.get(grid).body
    expect dawa.delete(grid).status() == 404
    expect guru.delete(grid).status() == 403
    expect anonymous().delete(grid).status() == 401
    expect pema.get(grid).body == before
    expect guru.delete(begin_grid(guru, face)).status() == 204

    expect guru.post("/constructions/{face}/retire", "").status() == 204
    expect pema.delete(grid).status() == 204
  })
}

test "a discarded grid makes room for one more" with scenarios {
  set_time_limit(120s)
  with_server(() => {
    guru = log_in("guru")
    (pema, face) = (enroll(guru, "pema"), enter(guru, samples.face()))
    grids = List.filled_by(2_000, _ => begin_grid(pema, face))
    expect pema.post("/grids", new_grid(face)).status() == 409
    expect pema.delete(grids[0]).status() == 204
    expect pema.post("/grids", new_grid(face)).status() == 201
    expect pema.post("/grids", new_grid(face)).status() == 409

    expect guru.post("/constructions/{face}/retire", "").status() == 204
    expect pema.delete(grids[1]).status() == 204
  })
}

test "when a grid is approved and discarded at once, only one of those happens" with scenarios {
  with_server(() => {
    guru = log_in("guru")
    pema = enroll(guru, "pema")
    grid = begin_grid(pema, enter(guru, samples.one_line()))
    draw_one_line(pema, grid, 50)
    statuses = simulate(only: [], () => tasks.map_index(2, at => {
      reply = if at == 0 { guru.post("{grid}/approve", "") } else { pema.delete(grid) }
      reply.status()
    }))

    if statuses[0] == 200 {
      expect statuses[1] == 409 and pema.get(grid).text_at("stage") == "approved"
    } else {
      expect statuses == [404, 204] and pema.get(grid).status() == 404
    }
  })
}

test "a redraw that arrives with two discards is counted just if it's confirmed" with scenarios {
  with_server(() => {
    guru = log_in("guru")
    pema = enroll(guru, "pema")
    grid = begin_grid(pema, enter(guru, samples.face()))
    _ = redraw_after(pema, grid, wide_axis())
    _ = work(pema, grid, wide_axis())
    statuses = simulate(only: [], () => tasks.map_index(3, at => {
      reply = if at == 0 { pema.post("{grid}/redraws", naming("axis")) } else { pema.delete(grid) }
      reply.status()
    }))

    expect statuses[0] is 200 | 404 and statuses[1..].sorted() == [204, 404]
    expect pema.get("/practice").int_at("items.size") == if statuses[0] == 200 { 1 } else { 0 }
    expect pema.get(grid).status() == 404
  })
}

test "whatever fails, a grid is discarded or kept whole, and nothing else changes" with scenarios {
  with_server(() => {
    guru = log_in("guru")
    (pema, construction) = (enroll(guru, "pema"), enter(guru, samples.one_line()))
    (grid, other) = (work_on_one_line(pema, construction), begin_grid(pema, construction))
    draw_one_line(pema, other, 60)
    _ = rub_out(pema, other, "hairline")
    (own, others) = ([grid, "{grid}/redraws"], [other, "{other}/redraws", "/practice"])
    (own_before, others_before) =
      (own.map(path => pema.get(path).body), others.map(path => pema.get(path).body))

    discard = simulate(() => pema.delete(grid))
    if discard.end is :status(204) or pema.get(grid).status() == 404 {
      expect own.all(path => pema.get(path).status() == 404)
      expect listed(pema.get("/grids")) == [other] and listed(guru.get("/reviews")).is_empty()
    } else {
      expect own.map(path => pema.get(path).body) == own_before
      expect listed(pema.get("/grids")) == [other, grid] and listed(guru.get("/reviews")) == [grid]
    }

    expect others.map(path => pema.get(path).body) == others_before
  })
}

test "a request that's repeated with its key doesn't show a discarded grid" with scenarios {
  with_server(() => {
    guru = log_in("guru")
    (pema, construction) = (enroll(guru, "pema"), enter(guru, samples.one_line()))
    (grid, other) = (begin_grid(pema, construction), begin_grid(pema, construction))
    step = naming("hairline")
    calls = [
      (pema, "{grid}/drawn", step),
      (pema, "{grid}/measurements", measuring("hairline", level(60))),
      (pema, "{grid}/redraws", step),
      (pema, "{grid}/drawn", step),
      (pema, "{grid}/measurements", measuring("hairline", level(50))),
      (guru, "{grid}/send-back", step),
      (pema, "{other}/drawn", step),
    ]
    expect send_with_keys(calls) == [200, 200, 200, 200, 200, 200, 200]

    discarding = pema.with_header("idempotency-key", "discard")
    expect discarding.delete(grid).status() == 204
    expect send_with_keys(calls) == [404, 404, 404, 404, 404, 404, 200]
    expect discarding.delete(grid).status() == 204

    // A key that's already used doesn't tell another apprentice which grids exist.
    dawa = enroll(guru, "dawa").with_header("idempotency-key", "used")
    _ = begin_grid(dawa, construction)
    expect replies_about(dawa, other) == replies_about(dawa, grid)
  })
}

// Posts each client's path and body, with its place in the list as its key.
fn send_with_keys(calls: [(TestClient, Text, Text)]) -> List<Int> {
  List.filled_by(calls.size, at => {
    (client, path, body) = calls[at]
    client.with_header("idempotency-key", "call-{at}").post(path, body).status()
  })
}

// This runs many times, each with a different fault: a crash, a power loss, a full disk or a failed
// sync, at each write and sync in turn.
test "whatever fails, an approval that was acknowledged is kept, and a retried redraw counts once"
    with scenarios {
  with_server(() => {
    guru = log_in("guru")
    (pema, face) = (enroll(guru, "pema"), enter(guru, samples.face()))
    (finished, faulty) = (begin_grid(pema, face), begin_grid(pema, face))
    _ = work(pema, finished)
    _ = redraw_after(pema, faulty, low_hairline())
    _ = work(pema, faulty, low_hairline())

    retrying = pema.with_header("idempotency-key", "redraw")
    approval = simulate(() => {
      _ = retrying.post("{faulty}/redraws", naming("hairline"))
      guru.post("{finished}/approve", "")
    })

    if approval.end is :status(200) { expect pema.get(finished).text_at("stage") == "approved" }
    expect retrying.post("{faulty}/redraws", naming("hairline")).status() == 200
    expect pema.get("{faulty}/redraws").int_at("items.size") == 2
    expect pema.get("/practice").int_at("items.0.mistakes") == 2
  })
}

test "a correction and a redraw that arrive at once don't both happen" with scenarios {
  with_server(() => {
    guru = log_in("guru")
    grid = begin_grid(guru, enter(guru, samples.one_line()))
    draw_one_line(guru, grid, 60)
    calls = [("measurements", measuring("hairline", level(50))), ("redraws", naming("hairline"))]
    statuses = simulate(
      only: [],
      () => tasks.map_index(2, at => guru.post("{grid}/{calls[at].0}", calls[at].1).status()),
    )
    expect statuses.sorted() == [200, 409]
    expect guru.get(grid).text_at("stage")
      == if statuses[0] == 200 { "with_teacher" } else { "drawing" }
  })
}

// Each apprentice is a customer, and the teacher serves them all. They end with a weak step, an
// approved grid, one that's with the teacher and one that's just begun.
fn set_up_customer(name: Str) -> Customer {
  guru = log_in("guru")
  (apprentice, spare) = (enroll(guru, name), log_in(name))
  construction = enter(guru, samples.one_line())
  grid = work_on_one_line(apprentice, construction)
  objection = json.object().put("step", "hairline").put("note", "Again, {name}.").finish()
  expect guru.post("{grid}/send-back", objection).status() == 200
  draw_one_line(apprentice, grid, 50)
  expect guru.post("{grid}/approve", "").status() == 200
  draw_one_line(apprentice, begin_grid(apprentice, construction), 50)
  _ = begin_grid(apprentice, construction)

  Customer {
    people: [apprentice],
    staff: [guru],
    staff_only: [
      "/apprentices/*",
      "POST /constructions/*",
      "/constructions/:id",
      "/reviews",
      "/grids/:id/approve",
      "/grids/:id/send-back",
    ],
    leavers: [(spare, spare.new_request("POST", "/logout", ""))],
  }
}

// Constructions belong to the whole school, so anyone there may list one or begin a grid on it.
test "each route keeps apprentices apart" with scenarios {
  set_time_limit(5m)
  access_test.run(with_server, set_up_customer, [
    :shared_reply("GET /constructions"),
    :shared_input("POST /grids", "construction"),
  ])
}

// The scene is played with Pema's work and without it, and Dawa has to be sent the same bytes. Dawa
// works on the same step of the same construction, both before and afterward.
test "an apprentice can't tell whether another has done any work" with scenarios {
  set_time_limit(5m)
  two_worlds.run(with_server, worlds => {
    guru = log_in("guru")
    (pema, dawa) = (enroll(guru, "pema"), enroll(guru, "dawa"))
    construction = enter(guru, samples.one_line())
    draw_one_line(dawa, begin_grid(dawa, construction), 60)
    _ = worlds.secretly(owner: pema, outsiders: [dawa, anonymous()], () => {
      expect guru.post("{work_on_one_line(pema, construction)}/approve", "").status() == 200
      pema.post("/grids", new_grid(construction))
    })

    _ = work_on_one_line(dawa, construction)
    worlds.also_get(["/grids?limit=1", "/practice?limit=1"])
  })
}

// Here Pema's grid has the same id in both worlds, so Dawa's requests for it are compared too.
test "an apprentice can't tell how another's grid went" with scenarios {
  set_time_limit(5m)
  two_worlds.run(with_server, worlds => {
    guru = log_in("guru")
    (pema, dawa) = (enroll(guru, "pema"), enroll(guru, "dawa"))
    construction = enter(guru, samples.one_line())
    grid = begin_grid(pema, construction)
    _ = worlds.secretly_either(
      owner: pema,
      outsiders: [dawa, anonymous()],
      () => {
        draw_one_line(pema, grid, 60)
        pema.post("{grid}/redraws", naming("hairline"))
      },
      () => {
        draw_one_line(pema, grid, 50)
        guru.post("{grid}/approve", "")
      },
    )

    _ = work_on_one_line(dawa, construction)
    for action in ["drawn", "redraws", "send-back"] {
      _ = dawa.post("{grid}/{action}", naming("hairline"))
    }

    _ = measure(dawa, grid, "hairline", level(50))
    _ = dawa.delete(grid)
  })
}

// This sends thousands of generated requests, and fails if one breaks a rule in state.stet, causes
// a panic or gets a 500.
test "no sequence of requests breaks a rule" (seed: request_search.Seed) with scenarios {
  set_time_limit(5m)
  request_search.run(with_server, seed, set_up_customer)
}
