import json
import ./canvas { Mm }
import ./construction { Draft }
import ./samples { face_canvas, face_construction }

const chin = 4

fn weak_skill() -> Skill {
  var skill = Skill(face_canvas)
  for _ in 0..2 { skill.add_mistake(face_canvas) }
  skill
}

// Does the next drill on the chin, and lands `error_mm` below where it belongs.
fn drill(edit skill: Skill, error_mm: Mm) -> Bool {
  sample = face_construction()
  sheet = skill.drill_sheet(sample)
  y = sheet.should_be(chin).y else panic("the chin is a horizontal line")
  skill.attempt(sheet, chin, skill.round, Position { y: y + error_mm })
}

test "one mistake doesn't make a step weak, and a second does" {
  var skill = Skill(face_canvas)
  skill.add_mistake(face_canvas)
  expect not skill.is_weak() and skill.drills_left() == 0
  expect drill(edit skill, 0) fails error.Error { status: 409, .. }
  skill.add_mistake(face_canvas)
  expect skill.is_weak() and skill.drills_left() == 3
}

test "three accurate drills in a row clear a step" {
  var skill = weak_skill()
  expect drill(edit skill, 0) and drill(edit skill, 1) and skill.drills_left() == 1
  expect not drill(edit skill, 1.1) and skill.drills_left() == 3
  expect drill(edit skill, 0) and drill(edit skill, 0) and drill(edit skill, 0)
  expect not skill.is_weak() and skill.mistakes == 2

  skill.add_mistake(face_canvas)
  expect not skill.is_weak()
}

test "a mistake on a grid starts the drills again" {
  var skill = weak_skill()
  expect drill(edit skill, 0)
  fetched = skill.round
  skill.add_mistake(face_canvas)
  expect skill.drills_left() == 3 and skill.round != fetched
}

test "each round has another answer" {
  sample = face_construction()
  var skill = weak_skill(), answers = List<Position>()
  for _ in 0..5 {
    answers.push_unique(skill.drill_sheet(sample).should_be(chin))
    expect not drill(edit skill, 5)
  }

  expect answers.size == 5
}

test "at a shallow crossing, a point that's far out passes a drill if it's on both lines" {
  // The chin is only 5 yava below the hairline, so the jaw crosses the brow at 6 degrees.
  flat =
    Construction(json.decode<Draft>(samples.face_json.replace(`"tala": 1, "yava": 4`, `"yava": 5`)))
  var skill = weak_skill()
  (sheet, corner) = (skill.drill_sheet(flat), flat.step_named("eye corner"))
  expect sheet.should_be(corner) == Position { x: 164, y: 98.4 }
  expect skill.attempt(sheet, corner, skill.round, Position { x: 146, y: 99.3 })
  expect not skill.attempt(sheet, corner, skill.round, Position { x: 146, y: each(98.4, 100.2) })
}

// Whether a step's fifth drill, which is at the canvas's full scale, passes with these readings.
fn passes_drill(draft: Draft, on: Canvas, name: Str, position: Position) -> Bool {
  made = Construction(samples.with_or_without_both_ends(draft))
  var skill = Skill { canvas: on, round: 5, recent_mistakes: 2 }
  skill.attempt(skill.drill_sheet(made), made.step_named(name), 5, position)
}

test "in a drill, a short line stands for every line that reads the same" {
  // The lid is given as (100, 100) to (110, 101.3), and the level as 100.6.
  (x, is_accurate) = each<(Mm, Bool)>((113, true), (113.1, false))
  expect passes_drill(samples.eye(), face_canvas, "pupil", Position { x, y: 100.6 }) == is_accurate
}

test "in a drill, a crossing may be marked anywhere if its given lines are parallel" {
  // On this canvas, the lid is given as (0.8, 0.8) to (0.9, 0.8).
  tiny = Canvas { width_mm: 2.4, height_mm: 3 }
  expect passes_drill(samples.eye(), tiny, "pupil", Position { x: 2.4, y: 3 })
}

test "in a drill, an image may stop at an edge that it's led to" {
  (x2, y2, is_accurate) = each<(Mm, Mm, Bool)>((239.5, 228, true), (238.9, 213.6, false))
  ruled = Position { x: 230, y: 0, x2, y2 }
  expect passes_drill(samples.side(), samples.bare_canvas, "other side", ruled) == is_accurate
}
