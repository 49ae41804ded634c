// Practice on weak steps.
import json
import server/scenarios
import ../canvas { Canvas }
import ../main { with_server }
import ../positions { level, upright }
import ../samples { Readings, face_canvas, low_hairline, wide_axis }
import ./school { begin_grid, enroll, enter, id_of, log_in, redraw_after, try_drill }

test "practice is set on a step with two mistakes, and not on those that inherited them"
    with scenarios {
  with_server(() => {
    guru = log_in("guru")
    (pema, dawa, face) = (enroll(guru, "pema"), enroll(guru, "dawa"), enter(guru, samples.face()))
    _ = redraw_after(pema, begin_grid(pema, face), low_hairline())
    _ = redraw_after(dawa, begin_grid(dawa, face), low_hairline())
    expect pema.get("/practice").int_at("items.size") == 0

    _ = redraw_after(pema, begin_grid(pema, face), low_hairline())
    set = pema.get("/practice")
    expect set.int_at("items.size") == 1 and set.int_at("items.0.mistakes") == 2
    expect set.json_at("items.0.given") == `[{"step":"top","position":{"y":20.0}}]`
    expect set.text_at("items.0.instruction")
      == "Rule a horizontal line 8 1/2 angula (76.5 mm) below 'top'."
    expect dawa.get("/practice").int_at("items.size") == 0
    expect guru.get("/apprentices/{id_of("pema")}/practice").body == set.body

    // The rounds are at nine, eight, seven and six tenths of the canvas's scale.
    missed = try_drill(pema, face, "hairline", 1, level(105))
    expect missed.json_at("is_accurate") == "false" and missed.json_at("should_be") == `{"y":96.5}`
    expect try_drill(pema, face, "hairline", 1, level(96.5)).status() == 409
    expect try_drill(pema, face, "hairline", 2, level(88)).int_at("next.drills_left") == 2
    expect try_drill(pema, face, "hairline", 3, level(79.5)).int_at("next.drills_left") == 1
    expect not try_drill(pema, face, "hairline", 4, level(71)).contains("drills_left")
    expect pema.get("/practice").int_at("items.size") == 0
  })
}

test "drills are on the canvas of the latest mistake, and a new one replaces the drill that was set"
    with scenarios {
  with_server(() => {
    guru = log_in("guru")
    (pema, face) = (enroll(guru, "pema"), enter(guru, samples.face()))
    small = Canvas { width_mm: 120, height_mm: 150 }
    expect redraw_after(pema, begin_grid(pema, face), wide_axis()) == "axis: fresh"
    readings: Readings = [("left", upright(0)), ("axis", upright(64))]
    expect redraw_after(pema, begin_grid(pema, face, small), readings) == "axis: fresh"

    set = pema.get("/practice")
    expect set.json_at("items.0.canvas") == json.encode(small) and set.int_at("items.0.round") == 1
    expect set.json_at("items.0.given") == `[{"step":"left","position":{"x":0.0}}]`
    expect set.text_at("items.0.instruction")
      == "Rule a vertical line 1 tala (54.0 mm) right of 'left'."
    expect try_drill(pema, face, "axis", 1, upright(54)).json_at("is_accurate") == "true"

    expect redraw_after(pema, begin_grid(pema, face), wide_axis()) == "axis: fresh"
    again = pema.get("/practice")
    expect again.json_at("items.0.canvas") == json.encode(face_canvas)
    expect again.int_at("items.0.round") == 3 and again.int_at("items.0.drills_left") == 3
    expect again.text_at("items.0.instruction")
      == "Rule a vertical line 1 tala (84.0 mm) right of 'left'."
    expect try_drill(pema, face, "axis", 2, upright(104)).status() == 409
  })
}

test "a retired construction's drill carries on, and mistakes on its successor are counted apart"
    with scenarios {
  with_server(() => {
    guru = log_in("guru")
    (pema, retired) = (enroll(guru, "pema"), enter(guru, samples.face()))
    grid = begin_grid(pema, retired)
    for _ in 0..2 {
      expect redraw_after(pema, grid, wide_axis()) == "axis: fresh"
    }

    for _ in 0..2 {
      expect guru.post("/constructions/{retired}/retire", "").status() == 204
    }

    successor = enter(guru, samples.face())
    expect redraw_after(pema, begin_grid(pema, successor), wide_axis()) == "axis: fresh"
    set = pema.get("/practice")
    expect set.int_at("items.size") == 1 and set.text_at("items.0.construction") == retired
    expect set.int_at("items.0.mistakes") == 2 and set.int_at("items.0.round") == 1
    expect try_drill(pema, retired, "axis", 1, upright(128)).json_at("is_accurate") == "true"
  })
}
