// Practice on weak steps.
import server/scenarios
import ../main { with_server }
import ../positions { level }
import ../samples { low_hairline }
import ./school { begin_grid, enroll, enter, id_of, log_in, redraw_after, try_drill }

test "practice is set on a step with two mistakes, and not on those that inherited them"
    with scenarios {
  with_server(() => {
    guru = log_in("guru")
    (pema, dawa, face) = (enroll(guru, "pema"), enroll(guru, "dawa"), enter(guru, samples.face()))
    _ = redraw_after(pema, begin_grid(pema, face), low_hairline())
    _ = redraw_after(dawa, begin_grid(dawa, face), low_hairline())
    expect pema.get("/practice").int_at("items.size") == 0

    _ = redraw_after(pema, begin_grid(pema, face), low_hairline())
    set = pema.get("/practice")
    expect set.int_at("items.size") == 1 and set.int_at("items.0.mistakes") == 2
    expect set.json_at("items.0.given") == `[{"step":"top","position":{"y":20.0}}]`
    expect set.text_at("items.0.instruction")
      == "Rule a horizontal line 8 1/2 angula (76.5 mm) below 'top'."
    expect dawa.get("/practice").int_at("items.size") == 0
    expect guru.get("/apprentices/{id_of("pema")}/practice").body == set.body

    // The rounds are at nine, eight, seven and six tenths of the canvas's scale.
    missed = try_drill(pema, face, "hairline", 1, level(105))
    expect missed.json_at("is_accurate") == "false" and missed.json_at("should_be") == `{"y":96.5}`
    expect try_drill(pema, face, "hairline", 1, level(96.5)).status() == 409
    expect try_drill(pema, face, "hairline", 2, level(88)).int_at("next.drills_left") == 2
    expect try_drill(pema, face, "hairline", 3, level(79.5)).int_at("next.drills_left") == 1
    expect not try_drill(pema, face, "hairline", 4, level(71)).contains("drills_left")
    expect pema.get("/practice").int_at("items.size") == 0
  })
}
