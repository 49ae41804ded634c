// Measuring a line again, and what the teacher sees of that.
import json
import random
import tasks
import server/scenarios { kill, start }
import ../canvas { Mm, Position }
import ../main { with_server }
import ../positions { level, upright }
import ../samples { with_both_ends }
import ./school {
  begin_grid, draw_one_line, enroll, enter, log_in, measure, measuring, naming, redraw_after, work,
}

test "a mistyped measurement can be corrected, and then nothing is redrawn" with scenarios {
  with_server(() => {
    guru = log_in("guru")
    pema = enroll(guru, "pema")
    grid = begin_grid(pema, enter(guru, samples.face()))
    expect work(pema, grid, [("axis", upright(14))]).text_at("task.action") == "redraw"
    corrected = measure(pema, grid, "axis", upright(140))
    expect corrected.text_at("task.step") == "hairline"
    expect pema.get("{grid}/redraws").int_at("items.size") == 0
  })
}

test "the teacher sees a failed reading that was corrected, until its line is rubbed out"
    with scenarios {
  with_server(() => {
    guru = log_in("guru")
    pema = enroll(guru, "pema")
    grid = begin_grid(pema, enter(guru, samples.cheeks()))
    _ = work(pema, grid, [("other cheek", upright(206))])
    expect measure(pema, grid, "other cheek", upright(206)).status() == 200
    expect measure(pema, grid, "other cheek", upright(999)).status() == 400
    uncorrected = pema.get("/grids")
    expect measure(pema, grid, "other cheek", upright(203)).text_at("task.action") == "redraw"
    expect measure(pema, grid, "other cheek", upright(200)).text_at("stage") == "with_teacher"

    kill()
    start([])
    expect guru.get(grid).json_at("lines.3.measured") == `{"x":200.0}`
    expect guru.get(grid).json_at("lines.3.replaced") == `{"x":206.0}`
    expect uncorrected.int_at("items.0.corrected") == 0
    waiting = guru.get("/reviews")
    expect waiting.int_at("items.0.redraws") == 0 and waiting.int_at("items.0.corrected") == 1

    expect guru.post("{grid}/send-back", naming("cheek")).status() == 200
    expect work(pema, grid).text_at("stage") == "with_teacher"
    expect not guru.get(grid).contains("replaced")
    expect guru.get("/reviews").int_at("items.0.corrected") == 0
  })
}

test "a corrected reading outlasts another line's redraw, and approval" with scenarios {
  with_server(() => {
    guru = log_in("guru")
    pema = enroll(guru, "pema")
    grid = begin_grid(pema, enter(guru, samples.cheeks()))
    _ = work(pema, grid, [("other cheek", upright(206)), ("axis", upright(143))])
    expect measure(pema, grid, "axis", upright(140)).status() == 200
    expect measure(pema, grid, "left", upright(20.4)).status() == 200
    expect redraw_after(pema, grid, []) == "other cheek: fresh"
    _ = work(pema, grid)
    expect guru.post("{grid}/approve", "").text_at("stage") == "approved"

    approved = guru.get(grid)
    expect approved.json_at("lines.1.replaced") == `{"x":143.0}`
    for at in [0, 2, 3] {
      expect not approved.json_at("lines.{at}").contains("replaced")
    }

    own = pema.get("/grids")
    expect own.int_at("items.0.corrected") == 1
    expect guru.get("/apprentices/{own.text_at("items.0.apprentice_id")}/grids").body == own.body
  })
}

test "changing one end of a failed reading is a correction" with scenarios {
  with_server(() => {
    guru = log_in("guru")
    pema = enroll(guru, "pema")
    grid = begin_grid(pema, enter(guru, with_both_ends(samples.cheeks())))
    expect work(pema, grid, [("other cheek", upright(200, 206))]).text_at("task.action") == "redraw"
    corrected = measure(pema, grid, "other cheek", upright(200, 200))
    expect corrected.text_at("stage") == "with_teacher"

    kill()
    start([])
    expect guru.get("/reviews").int_at("items.0.corrected") == 1
    expect guru.get(grid).json_at("lines.3.replaced") == `{"x":200.0,"x2":206.0}`
  })
}

test "of corrections that arrive at once, none hides the reading that failed first" with scenarios {
  with_server(() => {
    guru = log_in("guru")
    pema = enroll(guru, "pema")
    grid = begin_grid(pema, enter(guru, samples.face()))
    _ = work(pema, grid, [("axis", upright(146))])
    readings: List<Mm> = [140, 143, 146]
    statuses = simulate(
      only: [],
      () => tasks.map_index(3, at => measure(pema, grid, "axis", upright(readings[at])).status()),
    )
    expect statuses == [200, 200, 200]
    expect guru.get(grid).json_at("lines.2.replaced") == `{"x":146.0}`
  })
}

test "a correction and a redraw that arrive at once don't both happen" with scenarios {
  with_server(() => {
    guru = log_in("guru")
    grid = begin_grid(guru, enter(guru, samples.one_line()))
    draw_one_line(guru, grid, 60)
    calls = [("measurements", measuring("hairline", level(50))), ("redraws", naming("hairline"))]
    statuses = simulate(
      only: [],
      () => tasks.map_index(2, at => guru.post("{grid}/{calls[at].0}", calls[at].1).status()),
    )
    expect statuses.sorted() == [200, 409]
    expect guru.get(grid).text_at("stage")
      == if statuses[0] == 200 { "with_teacher" } else { "drawing" }
  })
}

data ShownLine { replaced: Position? }
ShownLine is json.Json { null_is_none = false }

// The first of a line's readings that's over 1 mm out, if a different one has followed it.
fn first_replaced(readings: [Mm], truth: Mm) -> Position? {
  first = try readings.find_where(x => x < truth - 1 or x > truth + 1)
  if readings[first..].all(x => x == readings[first]) { return none }
  Position { x: readings[first] }
}

// Requests come in any order, so many are refused. Each line is built from the one before it.
test "whatever is sent, the teacher sees each line's first failed reading that was replaced" (
  seed: u64,
) with scenarios {
  set_time_limit(120s)
  with_server(() => {
    guru = log_in("guru")
    pema = enroll(guru, "pema")
    grid = begin_grid(pema, enter(guru, samples.cheeks()))
    steps: List<(Text, Mm)> = [("left", 20), ("axis", 140), ("cheek", 80), ("other cheek", 200)]
    var rng = random.new(seed)
    var on_canvas = List<List<Mm>>()  // each line's readings, since it was drawn
    for _ in 0..150 {
      at = rng.below(steps.size)
      (step, truth) = steps[at]
      match rng.below(10) {
        0..=2 => if pema.post("{grid}/drawn", naming(step)).status() == 200 { on_canvas.push([]) }
        3 => if pema.post("{grid}/redraws", naming(step)).status() == 200 { on_canvas.truncate(at) }
        4 => if guru.post("{grid}/send-back", naming(step)).status() == 200 {
          on_canvas.truncate(at)
        }
        else => {
          x: Mm = [truth, truth, truth + 1, truth + 1.1, truth - 6, 999][rng.below(6)]
          if measure(pema, grid, step, upright(x)).status() == 200 { on_canvas[at].push(x) }
        }
      }

      expected =
        List.filled_by(on_canvas.size, line => first_replaced(on_canvas[line], steps[line].1))
      shown = json.decode<List<ShownLine>>(guru.get(grid).json_at("lines"))
      expect shown.map(line => line.replaced) == expected
      expect pema.get("/grids").int_at("items.0.corrected") == expected.count(it => it is not none)
    }
  })
}
