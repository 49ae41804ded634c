// These tests run the real server on a simulated network, disk and clock.
import json
import server/access_test { Customer }
import server/request_search
import server/scenarios { Reply, TestClient, anonymous, as_user, kill, start }
import ./samples { face_json }

fn with_server(scenario: fn()) {
  scenarios.run(main, settings: ["TEACHER_NAME=guru", "TEACHER_PASSWORD=guru password"], scenario)
}

fn credentials(name: Str) -> Text {
  json.object().put("name", name).put("password", "{name} password").finish()
}

fn log_in(name: Str) -> TestClient {
  as_user(name).with_login(anonymous().post("/login", credentials(name)))
}

fn enroll(teacher: TestClient, name: Str) -> TestClient {
  expect teacher.post("/apprentices", credentials(name)).status() == 201
  log_in(name)
}

test "only the teacher enrolls apprentices, and they outlast a crash" with scenarios {
  with_server(() => {
    guru = log_in("guru")
    pema = enroll(guru, "pema")
    expect guru.post("/apprentices", credentials("pema")).status() == 409
    expect pema.post("/apprentices", credentials("dawa")).status() == 403
    expect anonymous().post("/apprentices", credentials("dawa")).status() == 401

    kill()
    start([])
    expect anonymous().post("/login", credentials("pema")).status() == 200
  })
}

fn enter_face(teacher: TestClient) -> Text {
  teacher.post("/constructions", face_json).text_at("id")
}

test "proportions come only from the teacher, and are kept exactly" with scenarios {
  with_server(() => {
    guru = log_in("guru")
    pema = enroll(guru, "pema")
    expect pema.get("/constructions").int_at("items.size") == 0
    expect pema.post("/constructions", face_json).status() == 403
    face = enter_face(guru)

    kill()
    start([])
    expect pema.get("/constructions").int_at("items.0.steps") == 13
    expect pema.get("/constructions/{face}").status() == 403
    entered = guru.get("/constructions/{face}")
    expect entered.text_at("steps.6.rule.part") == "1/3"
    expect guru.post("/constructions", entered.body).status() == 201

    refused = guru.post("/constructions", face_json.replace(`"to": "chin"`, `"to": "nose"`))
    expect refused.status() == 400 and refused.text_at("field") == "steps[6]"
  })
}

test "the teacher retires a construction" with scenarios {
  with_server(() => {
    guru = log_in("guru")
    (pema, face) = (enroll(guru, "pema"), enter_face(guru))
    expect pema.post("/constructions/{face}/retire", "").status() == 403
    expect guru.post("/constructions/unknown/retire", "").status() == 404
    expect guru.post("/constructions/{face}/retire", "").status() == 204
    expect pema.get("/constructions").json_at("items.0.is_retired") == "true"
  })
}

// Each apprentice is a customer, and the teacher serves them all.
fn set_up_customer(name: Str) -> Customer {
  guru = log_in("guru")
  (apprentice, spare) = (enroll(guru, name), log_in(name))
  _ = enter_face(guru)
  Customer {
    people: [apprentice],
    staff: [guru],
    staff_only: ["/apprentices/*"],
    leavers: [(spare, spare.new_request("POST", "/logout", ""))],
  }
}

// This sends thousands of generated requests, and fails if one breaks a rule in state.stet, causes
// a panic or gets a 500.
test "no sequence of requests breaks a rule" (seed: request_search.Seed) with scenarios {
  request_search.run(with_server, seed, set_up_customer)
}
