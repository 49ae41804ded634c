// What the teacher and the apprentices do in a scene. Each test beside this file is a scene: it
// runs the real server on a simulated network, disk and clock. A grid is known by its path.
import json
import server/scenarios { Reply, TestClient, anonymous, as_user }
import ../canvas { Canvas, Mm, Position }
import ../construction { Draft }
import ../positions { level }
import ../samples { face_canvas, true_position }

// Someone's first password is their name and " password".
pub fn credentials(name: Str, password: Str? = none) -> Text {
  first = "{name} password"
  json.object().put("name", name).put("password", password else first).finish()
}

pub fn try_login(name: Str, password: Str? = none) -> Reply {
  anonymous().post("/login", credentials(name, password))
}

pub fn log_in(name: Str) -> TestClient { as_user(name).with_login(try_login(name)) }

pub fn enroll(teacher: TestClient, name: Str) -> TestClient {
  expect teacher.post("/apprentices", credentials(name)).status() == 201
  log_in(name)
}

pub fn id_of(name: Str) -> Text { try_login(name).text_at("id") }

// Returns the status.
pub fn set_password(teacher: TestClient, id: Str, password: Str) -> Int {
  teacher.post("/apprentices/{id}/password", json.object().put("password", password).finish())
    .status()
}

// Enters a construction, and returns its id.
pub fn enter(teacher: TestClient, draft: Draft) -> Text {
  teacher.post("/constructions", json.encode(draft)).text_at("id")
}

pub fn new_grid(construction: Str, on: Canvas = face_canvas) -> Text {
  json.object().put("construction", construction).put("canvas", on).finish()
}

// Begins a grid, and returns its path.
pub fn begin_grid(apprentice: TestClient, construction: Str, on: Canvas = face_canvas) -> Text {
  "/grids/{apprentice.post("/grids", new_grid(construction, on)).text_at("id")}"
}

pub fn naming(step: Str) -> Text { json.object().put("step", step).finish() }

pub fn measuring(step: Str, position: Position) -> Text {
  json.object().put("step", step).put("position", position).finish()
}

// Draws a step, and returns the instruction that comes next.
pub fn draw_step(apprentice: TestClient, grid: Str, step: Str) -> Text {
  apprentice.post("{grid}/drawn", naming(step)).text_at("task.instruction")
}

pub fn measure(apprentice: TestClient, grid: Str, step: Str, position: Position) -> Reply {
  apprentice.post("{grid}/measurements", measuring(step, position))
}

// The true position, with a line's reading given twice if the task asks for both of its ends.
pub fn true_reading(task: Reply) -> Position {
  truth = true_position(task.text_at("task.step"))
  match task.json_at("task.readings") {
    `["x","x2"]` => Position { ..truth, x2: truth.x }
    `["y","y2"]` => Position { ..truth, y2: truth.y }
    else => truth
  }
}

// Draws and measures until there's some other task, and returns the reply that has it. The steps in
// `wrong` measure as given there, and the others are true.
pub fn work(apprentice: TestClient, grid: Str, wrong: [(Str, Position)] = []) -> Reply {
  var reply = apprentice.get(grid)
  while reply.text_at("task.action") is "draw" | "measure" {
    step = reply.text_at("task.step")
    reply = if reply.text_at("task.action") == "draw" {
      apprentice.post("{grid}/drawn", naming(step))
    } else {
      position = wrong.first_where(pair => pair.0 == step)?.1 else true_reading(reply)
      measure(apprentice, grid, step, position)
    }
  }

  reply
}

// Confirms a redraw, and returns the instruction that comes next.
pub fn rub_out(apprentice: TestClient, grid: Str, step: Str) -> Text {
  apprentice.post("{grid}/redraws", naming(step)).text_at("task.instruction")
}

// Works until there's a redraw, confirms it, and returns the verdicts that were recorded.
pub fn redraw_after(apprentice: TestClient, grid: Str, wrong: [(Str, Position)]) -> Text {
  traced = work(apprentice, grid, wrong)
  _ = rub_out(apprentice, grid, traced.text_at("task.step"))
  recorded = verdicts(apprentice.get(grid), "last_redraw.erased")
  expect recorded == verdicts(traced, "task.erase")
  recorded
}

// The steps and verdicts of a reply's list, as in "chin: fresh, brow: inherited".
pub fn verdicts(reply: Reply, list: Str) -> Text {
  List
    .filled_by(reply.int_at("{list}.size"), at => {
      "{reply.text_at("{list}.{at}.step")}: {reply.text_at("{list}.{at}.verdict")}"
    })
    .join(", ")
}

pub fn try_drill(
  apprentice: TestClient,
  construction: Str,
  step: Str,
  round: Int,
  position: Position,
) -> Reply {
  attempt = json.object()
    .put("construction", construction)
    .put("step", step)
    .put("round", round)
    .put("position", position)
  apprentice.post("/practice", attempt.finish())
}

// The paths of the grids in a list.
pub fn listed(page: Reply) -> List<Text> {
  List.filled_by(page.int_at("items.size"), at => "/grids/{page.text_at("items.{at}.id")}")
}

pub fn draw_one_line(apprentice: TestClient, grid: Str, y: Mm) {
  expect apprentice.post("{grid}/drawn", naming("hairline")).status() == 200
  expect measure(apprentice, grid, "hairline", level(y)).status() == 200
}

// Gives the apprentice a weak step and a drill on it, and a grid that's with the teacher.
pub fn work_on_one_line(apprentice: TestClient, construction: Str) -> Text {
  grid = begin_grid(apprentice, construction)
  for _ in 0..2 {
    draw_one_line(apprentice, grid, 60)
    expect apprentice.post("{grid}/redraws", naming("hairline")).status() == 200
  }

  expect try_drill(apprentice, construction, "hairline", 1, level(50)).status() == 200
  draw_one_line(apprentice, grid, 50)
  grid
}

pub const at_both_edges = "Set it out at both edges of the canvas."
