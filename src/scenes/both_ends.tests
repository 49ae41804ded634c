// Constructions whose horizontal and vertical lines are read at both ends.
import server/scenarios
import ../canvas { Mm, Position }
import ../main { with_server }
import ../positions { ends, level, point, upright }
import ../samples { Readings, with_both_ends }
import ./school {
  at_both_edges, begin_grid, draw_step, enroll, enter, log_in, measure, naming, redraw_after,
  try_drill, work,
}

test "a line is read at both ends where the teacher asks for that, and nowhere else"
    with scenarios {
  with_server(() => {
    guru = log_in("guru")
    (pema, face, plain) = (
      enroll(guru, "pema"),
      enter(guru, with_both_ends(samples.face())),
      enter(guru, samples.face()),
    )
    expect guru.get("/constructions/{face}").json_at("both_ends") == "true"
    expect guru.get("/constructions/{plain}").json_at("both_ends") == "false"

    (grid, other) = (begin_grid(pema, face), begin_grid(pema, plain))
    by_rule = "Rule a vertical line 1 tala (120.0 mm) right of 'left'."
    for (path, told) in [(grid, "{by_rule} {at_both_edges}"), (other, by_rule)] {
      _ = draw_step(pema, path, "top")
      expect draw_step(pema, path, "left") == told
      expect pema.post("{path}/drawn", naming("axis")).status() == 200
    }

    expect pema.get(grid).json_at("task.readings") == `["x","x2"]`
    for (path, position, code) in [
      (grid, upright(140), "wrong_readings"),
      (grid, Position { x2: 140 }, "wrong_readings"),
      (grid, upright(140, 280.1), "off_canvas"),
      (other, upright(140, 140), "wrong_readings"),
    ] {
      refused = measure(pema, path, "axis", position)
      expect refused.status() == 400 and refused.text_at("error") == code
    }

    expect work(pema, grid, [("axis", upright(139, 141))]).text_at("stage") == "with_teacher"
    finished = guru.get(grid)
    expect finished.json_at("lines.0.should_be") == `{"y":20.0,"y2":20.0}`
    expect finished.json_at("lines.2.measured") == `{"x":139.0,"x2":141.0}`
  })
}

test "a tilt is inherited end by end" with scenarios {
  with_server(() => {
    guru = log_in("guru")
    pema = enroll(guru, "pema")
    grid = begin_grid(pema, enter(guru, with_both_ends(samples.face())))
    expect redraw_after(pema, grid, [("left", upright(20, 24)), ("axis", upright(140, 144))])
      == "left: fresh, axis: inherited"
    expect pema.get(grid).json_at("last_redraw.erased.1.should_be") == `{"x":140.0,"x2":140.0}`
    expect pema.get(grid).json_at("task.should_be") == `{"x":20.0,"x2":20.0}`
    expect redraw_after(pema, grid, [("left", upright(20, 24)), ("axis", upright(144, 144))])
      == "left: fresh, axis: fresh"
  })
}

fn tilted_axis(eye_line: Position) -> Readings {
  [
    ("axis", upright(140, 146.8)),
    ("cheek", upright(80, 86.8)),
    ("temple", point(82.1, 105)),
    ("chin tip", point(144.6, 230)),
    ("jaw", ends(82.1, 105, 144.6, 230)),
    ("other jaw", ends(202.1, 105, 144.6, 230)),
    ("eye corner", point(182.9, 146.7)),
    ("eye line", eye_line),
  ]
}

test "what's built from a tilted axis inherits its error, and a line through a point is square"
    with scenarios {
  with_server(() => {
    guru = log_in("guru")
    pema = enroll(guru, "pema")
    grid = begin_grid(pema, enter(guru, with_both_ends(samples.quiet_face())))
    earlier = "axis: fresh, cheek: inherited, temple: inherited, chin tip: inherited,"
      + " jaw: inherited, other jaw: inherited, eye corner: inherited"
    expect redraw_after(pema, grid, tilted_axis(upright(182.9, 182.9)))
      == "{earlier}, eye line: inherited"
    expect redraw_after(pema, grid, tilted_axis(upright(182.9, 186)))
      == "{earlier}, eye line: fresh"
  })
}

fn tilted_hairline(temple_y: Mm, eye_corner: Position, eye_line: Position) -> Readings {
  [
    ("hairline", level(105, 119)),
    ("chin", level(230, 244)),
    ("brow", level(146.7, 160.7)),
    ("temple", point(80, temple_y)),
    ("chin tip", point(140, 237)),
    ("jaw", ends(80, temple_y, 140, 237)),
    ("other jaw", ends(200, temple_y, 140, 237)),
    ("eye corner", eye_corner),
    ("eye line", eye_line),
  ]
}

test "a crossing is judged by where a tilted line really runs" with scenarios {
  with_server(() => {
    guru = log_in("guru")
    pema = enroll(guru, "pema")
    grid = begin_grid(pema, enter(guru, with_both_ends(samples.quiet_face())))
    lines = "hairline: fresh, chin: inherited, brow: inherited"
    later = "chin tip: inherited, jaw: inherited, other jaw: inherited, eye corner: inherited"
    faithful = tilted_hairline(109, point(178.2, 155.6), upright(178.2, 178.2))
    expect redraw_after(pema, grid, faithful)
      == "{lines}, temple: inherited, {later}, eye line: inherited"
    slipped = tilted_hairline(112, point(179, 155.7), upright(177, 179))
    expect redraw_after(pema, grid, slipped) == "{lines}, temple: fresh, {later}, eye line: fresh"
  })
}

test "a drill gives both ends of a line, and asks for both" with scenarios {
  with_server(() => {
    guru = log_in("guru")
    (pema, face) = (enroll(guru, "pema"), enter(guru, with_both_ends(samples.face())))
    grid = begin_grid(pema, face)
    for _ in 0..2 {
      expect redraw_after(pema, grid, [("axis", upright(140, 143))]) == "axis: fresh"
    }

    set = pema.get("/practice")
    expect set.json_at("items.0.given") == `[{"step":"left","position":{"x":20.0,"x2":20.0}}]`
    expect set.json_at("items.0.readings") == `["x","x2"]`
    expect set.text_at("items.0.instruction")
      == "Rule a vertical line 1 tala (108.0 mm) right of 'left'. {at_both_edges}"

    missed = try_drill(pema, face, "axis", 1, upright(128, 129.1))
    expect missed.json_at("is_accurate") == "false"
    expect missed.json_at("should_be") == `{"x":128.0,"x2":128.0}`
    expect try_drill(pema, face, "axis", 2, upright(116)).status() == 400
    expect pema.get("/practice").json_at("items.0") == missed.json_at("next")
    expect try_drill(pema, face, "axis", 2, upright(115, 117)).json_at("is_accurate") == "true"
  })
}
