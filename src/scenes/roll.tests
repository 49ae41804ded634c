// Logging in, passwords and the school's roll.
import json
import tasks
import server/scenarios { TestClient, anonymous, as_user, kill, start }
import ../main { with_server }
import ../samples
import ./school {
  begin_grid, credentials, enroll, enter, id_of, log_in, new_grid, set_password, try_login,
  work_on_one_line,
}

test "only the teacher enrolls apprentices, and they outlast a crash" with scenarios {
  with_server(() => {
    guru = log_in("guru")
    pema = enroll(guru, "pema")
    expect guru.post("/apprentices", credentials("pema")).status() == 409
    expect pema.post("/apprentices", credentials("dawa")).status() == 403
    expect anonymous().post("/apprentices", credentials("dawa")).status() == 401

    kill()
    start([])
    expect try_login("pema").status() == 200
  })
}

test "an apprentice is enrolled by their full name in Devanagari" with scenarios {
  with_server(() => {
    expect enroll(log_in("guru"), "कृष्ण बहादुर चित्रकार लामा").get("/grids").status() == 200
  })
}

// These letters take from one to four bytes each.
test "every kind of name may have 60 characters and no more, in any script" with scenarios {
  with_server(() => {
    guru = log_in("guru")
    for letter in ["a", "ā", "क", "\u{11400}"] {
      for (name, status) in [(letter.repeat(60), 201), (letter.repeat(61), 400)] {
        for old_name in ["One line", "tala", "hairline"] {
          renamed = json.encode(samples.one_line()).replace(old_name, name)
          expect guru.post("/constructions", renamed).status() == status
        }

        expect guru.post("/apprentices", credentials(name)).status() == status
        expect try_login(name).status() == if status == 201 { 200 } else { 401 }
      }
    }
  })
}

data OnRoll is json.Json { has_left: Bool }

fn has_left(teacher: TestClient) -> Bool {
  json.decode<OnRoll>(teacher.get("/apprentices").json_at("items.0")).has_left
}

test "an apprentice changes their password, and the teacher resets a forgotten one" with scenarios {
  with_server(() => {
    guru = log_in("guru")
    pema = enroll(guru, "pema")
    expect pema.post("/password", `{"password":"a wrong guess","new_password":"lapis lazuli"}`)
        .status()
      == 403
    expect pema.post("/password", `{"password":"pema password","new_password":"lapis lazuli"}`)
        .status()
      == 200
    expect try_login("pema").status() == 401

    id = guru.get("/apprentices").text_at("items.0.id")
    expect set_password(guru, id, "pema password") == 204
    expect try_login("pema").status() == 200
  })
}

test "logging out ends one session, and changing a password ends them all" with scenarios {
  with_server(() => {
    (first, second, third) = (enroll(log_in("guru"), "pema"), log_in("pema"), log_in("pema"))
    expect first.post("/logout", "").status() == 204
    expect [first, second, third].map(client => client.get("/grids").status()) == [401, 200, 200]

    changed = second.post("/password", `{"password":"pema password","new_password":"lapis lazuli"}`)
    renewed = as_user("pema").with_login(changed)
    expect [second, third, renewed].map(client => client.get("/grids").status()) == [401, 401, 200]
  })
}

test "an apprentice who has left is shut out, and their work is kept" with scenarios {
  with_server(() => {
    guru = log_in("guru")
    pema = enroll(guru, "pema")
    grid = begin_grid(pema, enter(guru, samples.face()))
    id = guru.get("/apprentices").text_at("items.0.id")
    expect pema.delete("/apprentices/{id}").status() == 403
    expect guru.delete("/apprentices/{id}").status() == 204
    expect pema.get(grid).status() == 401 and guru.get(grid).status() == 200
    expect try_login("pema").status() == 403
    expect guru.get("/apprentices").json_at("items.0.has_left") == "true"
  })
}

test "setting a removed apprentice's password lets them back in, with all their work"
    with scenarios {
  with_server(() => {
    guru = log_in("guru")
    (pema, construction) = (enroll(guru, "pema"), enter(guru, samples.one_line()))
    (id, grid) = (id_of("pema"), work_on_one_line(pema, construction))
    expect guru.post("{grid}/approve", "").status() == 200
    (approved, drills) = (pema.get(grid).body, pema.get("/practice").body)
    expect guru.delete("/apprentices/{id}").status() == 204
    expect set_password(guru, id, "a") == 400
    expect has_left(guru) and try_login("pema").status() == 403

    expect set_password(guru, id, "lapis lazuli") == 204
    for _ in 0..2 {
      expect try_login("pema", "lapis lazuli").status() == 200 and not has_left(guru)
      back = as_user("pema").with_login(try_login("pema", "lapis lazuli"))
      expect back.get(grid).body == approved and back.get("/practice").body == drills
      expect back.post("/grids", new_grid(construction)).status() == 201
      expect try_login("pema").status() == 401 and pema.get(grid).status() == 401

      kill()
      start([])
    }

    expect guru.delete("/apprentices/{id}").status() == 204
    expect has_left(guru) and try_login("pema", "lapis lazuli").status() == 403
  })
}

type RollChange = remove | set_password | set_bad_password | restart

test "whatever the teacher does, just the latest password works, and only if they're on the roll" (
  changes: [RollChange; 5],
) with scenarios {
  set_time_limit(120s)
  with_server(() => {
    guru = log_in("guru")
    var clients: List<TestClient> = [enroll(guru, "pema")]
    var password = Text("pema password"), is_removed = false
    id = id_of("pema")
    for at, change in changes {
      match change {
        :remove => {
          expect guru.delete("/apprentices/{id}").status() == 204
          is_removed = true
        }
        :set_password => {
          expect set_password(guru, id, "password number {at}") == 204
          expect try_login("pema", password).status() == 401
          password = "password number {at}"
          is_removed = false
        }
        :set_bad_password => expect set_password(guru, id, "a") == 400
        :restart => {
          kill()
          start([])
        }
      }

      if change is :remove | :set_password {
        expect clients.all(client => client.get("/grids").status() == 401)
      }

      login = try_login("pema", password)
      expect login.status() == if is_removed { 403 } else { 200 }
      expect has_left(guru) == is_removed
      if not is_removed { clients.push(as_user("pema").with_login(login)) }
    }
  })
}

test "when an apprentice is removed and let back in at once, the roll says whether they can log in"
    with scenarios {
  with_server(() => {
    guru = log_in("guru")
    (pema, id) = (enroll(guru, "pema"), id_of("pema"))
    expect guru.delete("/apprentices/{id}").status() == 204
    statuses = simulate(only: [], () => tasks.map_index(2, at => {
      if at == 0 {
        guru.delete("/apprentices/{id}").status()
      } else {
        set_password(guru, id, "lapis lazuli")
      }
    }))

    expect statuses == [204, 204] and pema.get("/grids").status() == 401
    expect try_login("pema", "lapis lazuli").status() == if has_left(guru) { 403 } else { 200 }
  })
}
