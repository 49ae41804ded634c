// Lines that are led off the canvas.
import server/scenarios { Reply, TestClient }
import ../canvas { Canvas, Mm }
import ../main { with_server }
import ../positions { ends, level, point, upright }
import ../samples { Readings, with_both_ends }
import ./school {
  begin_grid, enroll, enter, log_in, measure, naming, redraw_after, rub_out, verdicts, work,
}

// The three lines belong at 1.2, 121.2 and 241.2, and the right one is ruled at the canvas's edge.
fn rule_to_edge(apprentice: TestClient, construction: Str, left: Mm, axis: Mm) -> (Text, Reply) {
  on = Canvas { width_mm: 242.4, height_mm: 300, margin_mm: 1.2 }
  grid = begin_grid(apprentice, construction, on)
  for step in ["left", "axis", "right"] { _ = apprentice.post("{grid}/drawn", naming(step)) }
  _ = measure(apprentice, grid, "right", upright(242.4))
  (grid, work(apprentice, grid, [("left", upright(left)), ("axis", upright(axis))]))
}

test "a line that's led off the canvas, and is ruled at its edge, isn't a mistake" with scenarios {
  with_server(() => {
    guru = log_in("guru")
    (pema, construction) = (enroll(guru, "pema"), enter(guru, samples.borders()))
    for _ in 0..2 {
      (grid, traced) = rule_to_edge(pema, construction, left: 1.2, axis: 125)
      expect verdicts(traced, "task.erase") == "axis: fresh, right: inherited"
      _ = rub_out(pema, grid, "axis")
    }

    expect pema.get("/practice").int_at("items.size") == 1

    // Here both sources are within tolerance, and they lead to 244.1.
    (grid, traced) = rule_to_edge(pema, construction, left: 0.3, axis: 122.2)
    expect verdicts(traced, "task.erase") == "right: drifted"
    expect rub_out(pema, grid, "right")
      == "Rule a vertical line 241.2 mm from the left of the canvas."
  })
}

test "an end that's led off the canvas is no mistake at the nearest corner" with scenarios {
  with_server(() => {
    guru = log_in("guru")
    pema = enroll(guru, "pema")
    grid = begin_grid(pema, enter(guru, with_both_ends(samples.cheeks())))
    tilted: Readings = [("axis", upright(140, 190)), ("other cheek", upright(200, 280))]
    expect redraw_after(pema, grid, tilted)
      == "axis: fresh, cheek: in_place, other cheek: inherited"
  })
}

test "an image that's led to within 0.2 mm of an edge may be ruled until it runs off"
    with scenarios {
  with_server(() => {
    guru = log_in("guru")
    both_ends = each(false, true)
    (pema, side) = (enroll(guru, "pema"), enter(guru, with_both_ends(samples.side(), both_ends)))
    for (axis, image, verdict) in [
      (Mm(120), ends(230.1, 0, 240, 238.1), "drifted"),
      (Mm(119.9), ends(229.8, 0, 239.7, 238.1), "drifted"),
      (Mm(119.8), ends(229.6, 0, 239.5, 238.1), "fresh"),
    ] {
      grid = begin_grid(pema, side, samples.bare_canvas)
      readings: Readings = [
        ("top", if both_ends { level(0, 0) } else { level(0) }),
        ("left", if both_ends { upright(0, 0) } else { upright(0) }),
        ("axis", if both_ends { upright(axis, axis) } else { upright(axis) }),
        ("a", point(0, 0)),
        ("b", point(10, 0)),
        ("foot", point(0, 240)),
        ("side", ends(10, 0, 0, 240)),
        ("other side", image),
      ]
      expect redraw_after(pema, grid, readings) == "other side: {verdict}"
      by_place = "Rule a line from the point 230.0 mm from the left and 0.0 mm from the top of the"
        + " canvas to the point 240.0 mm from the left and 240.0 mm from the top."
      expect (pema.get(grid).text_at("task.instruction") == by_place) == (verdict == "drifted")
      expect redraw_after(pema, grid, readings) == "other side: fresh"
    }
  })
}
