// Entering and retiring constructions.
import json
import server/scenarios { Reply, TestClient, kill, start }
import ../main { with_server }
import ../samples { face_json }
import ./school { begin_grid, enroll, enter, log_in, new_grid, work }

test "proportions come only from the teacher, and are kept exactly" with scenarios {
  with_server(() => {
    guru = log_in("guru")
    pema = enroll(guru, "pema")
    expect pema.get("/constructions").int_at("items.size") == 0
    expect pema.post("/constructions", face_json).status() == 403
    face = guru.post("/constructions", face_json).text_at("id")

    kill()
    start([])
    expect pema.get("/constructions").int_at("items.0.steps") == 13
    expect pema.get("/constructions/{face}").status() == 403
    entered = guru.get("/constructions/{face}")
    expect entered.json_at("both_ends") == "false"  // The example leaves it out.
    expect entered.text_at("steps.6.rule.part") == "1/3"
    expect guru.post("/constructions", entered.body).status() == 201

    refused = guru.post("/constructions", face_json.replace(`"to": "chin"`, `"to": "nose"`))
    expect refused.status() == 400 and refused.text_at("field") == "steps[6]"
  })
}

test "a construction with a long decimal can be fetched and entered again" with scenarios {
  with_server(() => {
    guru = log_in("guru")
    pasted = face_json.replace(`"1/3"`, "0.33333333333333333333333333333333")
    entered = guru.get("/constructions/{guru.post("/constructions", pasted).text_at("id")}")
    expect guru.post("/constructions", entered.body).status() == 201
  })
}

test "the teacher retires a construction" with scenarios {
  with_server(() => {
    guru = log_in("guru")
    (pema, face) = (enroll(guru, "pema"), enter(guru, samples.face()))
    expect pema.post("/constructions/{face}/retire", "").status() == 403
    expect guru.post("/constructions/unknown/retire", "").status() == 404
    expect guru.post("/constructions/{face}/retire", "").status() == 204
    expect pema.get("/constructions").json_at("items.0.is_retired") == "true"
  })
}

test "a retired construction's grids can be finished, and no more begun" with scenarios {
  with_server(() => {
    guru = log_in("guru")
    (pema, face) = (enroll(guru, "pema"), enter(guru, samples.face()))
    grid = begin_grid(pema, face)
    expect guru.post("/constructions/{face}/retire", "").status() == 204
    expect work(pema, grid).text_at("stage") == "with_teacher"
    expect pema.post("/grids", new_grid(face)).text_at("error") == "retired"
  })
}

// Posts the face, with its tolerance, its number of units and its first step's note as given.
fn post_face(
  teacher: TestClient,
  tolerance_mm: Str = "1",
  units: Int = 3,
  note: Str = "",
) -> Reply {
  more_units = List.filled_by(units - 3, at => "\"unit {at}\": 1, ").join("")
  edited = face_json
    .replace(`"tolerance_mm": 1`, "\"tolerance_mm\": {tolerance_mm}")
    .replace(`"tala": 12, `, `"tala": 12, ` + more_units)
    .replace(`"name": "top", `, "\"name\": \"top\", \"note\": {json.quote(note)}, ")
  teacher.post("/constructions", edited)
}

test "a construction may reach the limits on its tolerance, units and notes, and not pass them"
    with scenarios {
  with_server(() => {
    guru = log_in("guru")
    expect post_face(guru, tolerance_mm: "0.2").status() == 201
    expect post_face(guru, units: 20).status() == 201
    expect post_face(guru, note: "क".repeat(500)).status() == 201
    for (refused, field) in [
      (post_face(guru, tolerance_mm: "0.1"), "tolerance_mm"),
      (post_face(guru, tolerance_mm: "0.25"), "tolerance_mm"),
      (post_face(guru, units: 21), "units"),
      (post_face(guru, note: "क".repeat(501)), "steps[0].note"),
    ] {
      expect refused.status() == 400 and refused.text_at("field") == field
    }
  })
}
