// Crossings of lines that are short, or that meet off the canvas or never.
import server/scenarios
import ../canvas { Mm, Position }
import ../main { with_server }
import ../positions { ends, level, point }
import ../samples { Readings, true_position, with_both_ends, with_or_without_both_ends }
import ./school {
  begin_grid, draw_step, enroll, enter, log_in, measure, naming, redraw_after, rub_out, verdicts,
  work,
}

// The temple is 10 mm low, so both jaws stop short of the hairline.
fn low_temple(other_temple: Position) -> Readings {
  [
    ("temple", point(80, 115)),
    ("jaw", ends(80, 115, 140, 230)),
    ("other jaw", ends(200, 115, 140, 230)),
    ("other temple", other_temple),
  ]
}

test "an apprentice is told to extend a line with two ends, and it's a mistake not to"
    with scenarios {
  with_server(() => {
    guru = log_in("guru")
    pema = enroll(guru, "pema")
    grid = begin_grid(pema, enter(guru, samples.temples()))
    for step in ["top", "left", "axis", "hairline", "chin", "cheek", "brow"] {
      _ = pema.post("{grid}/drawn", naming(step))
      if step is "axis" | "brow" { _ = measure(pema, grid, step, true_position(step)) }
    }

    expect pema.get(grid).text_at("task.instruction")
      == "Mark a point where 'cheek' crosses 'hairline'."
    for step in ["temple", "chin tip", "jaw"] { _ = draw_step(pema, grid, step) }
    told = "Mark a point where 'other jaw' crosses 'hairline', extending them if they fall short."
    expect draw_step(pema, grid, "other jaw") == told

    sources = "temple: fresh, jaw: inherited, other jaw: inherited"
    extended = work(pema, grid, low_temple(point(205.2, 105)))
    expect verdicts(extended, "task.erase") == "{sources}, other temple: inherited"
    _ = rub_out(pema, grid, "temple")
    for _ in 0..2 {
      at_its_end = work(pema, grid, low_temple(point(200, 115)))
      expect verdicts(at_its_end, "task.erase") == "{sources}, other temple: fresh"
      _ = rub_out(pema, grid, "temple")
    }

    drills = pema.get("/practice")
    expect drills.text_at("items.1.step") == "other temple"
    expect drills.text_at("items.1.instruction") == told
  })
}

fn fan_readings(d_x: Mm, meet: Position) -> Readings {
  [
    ("a", point(20, 20)),
    ("b", point(40, 20)),
    ("foot", point(20, 260)),
    ("c", point(260, 260)),
    ("d", point(d_x, 260)),
    ("one", ends(20, 20, 260, 260)),
    ("two", ends(40, 20, d_x, 260)),
    ("meet", meet),
  ]
}

test "a crossing whose lines meet far off the canvas, or never, is no mistake and sets no drill"
    with scenarios {
  with_server(() => {
    guru = log_in("guru")
    (pema, fan) = (enroll(guru, "pema"), enter(guru, with_or_without_both_ends(samples.fan())))
    (d_x, meet_y) = each<(Mm, Mm)>((264.5, 331.2), (264.5, 280), (280, 280))
    grid = begin_grid(pema, fan)
    for _ in 0..2 {
      expect redraw_after(pema, grid, fan_readings(d_x, point(280, meet_y)))
        == "d: fresh, two: inherited, meet: inherited"
    }

    drills = pema.get("/practice")
    expect drills.int_at("items.size") == 1 and drills.text_at("items.0.step") == "d"
  })
}

test "a crossing is still judged if its lines meet within tolerance of the canvas" with scenarios {
  with_server(() => {
    guru = log_in("guru")
    (pema, fan) = (enroll(guru, "pema"), enter(guru, with_or_without_both_ends(samples.fan())))
    expect redraw_after(pema, begin_grid(pema, fan), fan_readings(261.6, point(200, 100)))
      == "d: fresh, two: inherited, meet: fresh"
    expect redraw_after(pema, begin_grid(pema, fan), fan_readings(261.7, point(200, 100)))
      == "d: fresh, two: inherited, meet: inherited"
  })
}

// The lid really runs from (100, 100.04) to (110, 101.46).
fn sloping_lid() -> Readings {
  [("a", point(100, 100)), ("b", point(110, 101.5)), ("lid", ends(100, 100, 110, 101.5))]
}

test "a crossing that's marked exactly where a short line is extended to is no mistake"
    with scenarios {
  with_server(() => {
    guru = log_in("guru")
    (pema, eye) = (enroll(guru, "pema"), enter(guru, samples.eye()))
    (x, verdict) = each<(Mm, Text)>((244.8, "inherited"), (222, "inherited"), (221, "fresh"))
    readings =
      sloping_lid() + [("lower", level(101.5)), ("level", level(120.6)), ("pupil", point(x, 120.6))]
    expect redraw_after(pema, begin_grid(pema, eye), readings) == "level: fresh, pupil: {verdict}"
  })
}

test "a short line may be extended to a tilted one" with scenarios {
  with_server(() => {
    guru = log_in("guru")
    (pema, eye) = (enroll(guru, "pema"), enter(guru, with_both_ends(samples.eye())))
    readings = sloping_lid() + [
      ("lower", level(101.5, 101.5)),
      ("level", level(100.6, 124.6)),
      ("pupil", point(262.2, 123.1)),
    ]
    expect redraw_after(pema, begin_grid(pema, eye), readings) == "level: fresh, pupil: inherited"
  })
}

// The lid really runs from 100.26 to 100.34, and no line is out of tolerance.
fn flat_lid(pupil: Position) -> Readings {
  [
    ("upper", level(100.3)),
    ("lower", level(100.3)),
    ("a", point(100, 100.3)),
    ("b", point(110, 100.3)),
    ("lid", ends(100, 100.3, 110, 100.3)),
    ("level", level(101.6)),
    ("pupil", pupil),
  ]
}

test "a crossing that a short line leads far out has drifted, and the grid reaches the teacher"
    with scenarios {
  with_server(() => {
    guru = log_in("guru")
    pema = enroll(guru, "pema")
    grid = begin_grid(pema, enter(guru, samples.eye()))
    expect redraw_after(pema, grid, flat_lid(point(267.5, 101.6))) == "pupil: drifted"
    expect pema.get(grid).text_at("task.instruction")
      == "Mark a point 105.0 mm from the left and 100.6 mm from the top of the canvas."
    expect redraw_after(pema, grid, flat_lid(point(267.5, 101.6))) == "pupil: fresh"
    expect work(pema, grid, flat_lid(point(105, 100.6))).text_at("stage") == "with_teacher"
  })
}

test "a crossing may be marked anywhere if one of its lines reads the same at both ends"
    with scenarios {
  with_server(() => {
    guru = log_in("guru")
    (pema, eye) = (enroll(guru, "pema"), enter(guru, samples.eye()))
    readings: Readings = [
      ("lower", level(101.3)),
      ("a", point(100, 100)),
      ("b", point(110, 101.3)),
      ("lid", ends(100, 100, 100, 100)),
      ("level", level(100.6)),
      ("pupil", point(10, 300)),
    ]
    expect redraw_after(pema, begin_grid(pema, eye), readings) == "lid: fresh, pupil: inherited"
  })
}
