import json
import ./canvas { Mm }
import ./construction { Draft }
import ./samples { face, face_canvas }

const chin = 4

fn weak_skill() -> Skill {
  var skill = Skill(face_canvas)
  for _ in 0..2 { skill.add_mistake(face_canvas) }
  skill
}

// Does the next drill on the chin, and lands `error_mm` below where it belongs.
fn drill(edit skill: Skill, error_mm: Mm) -> Bool {
  sample = face()
  sheet = skill.drill_sheet(sample)
  y = sheet.should_be(chin).y else panic("the chin is a horizontal line")
  skill.attempt(sheet, chin, skill.round, Position { y: y + error_mm })
}

test "one mistake doesn't make a step weak, and a second does" {
  var skill = Skill(face_canvas)
  skill.add_mistake(face_canvas)
  expect not skill.is_weak() and skill.drills_left() == 0
  expect drill(edit skill, 0) fails error.Error { status: 409, .. }
  skill.add_mistake(face_canvas)
  expect skill.is_weak() and skill.drills_left() == 3
}

test "three accurate drills in a row clear a step" {
  var skill = weak_skill()
  expect drill(edit skill, 0) and drill(edit skill, 1) and skill.drills_left() == 1
  expect not drill(edit skill, 1.1) and skill.drills_left() == 3
  expect drill(edit skill, 0) and drill(edit skill, 0) and drill(edit skill, 0)
  expect not skill.is_weak() and skill.mistakes == 2

  skill.add_mistake(face_canvas)
  expect not skill.is_weak()
}

test "a mistake on a grid starts the drills again" {
  var skill = weak_skill()
  expect drill(edit skill, 0)
  fetched = skill.round
  skill.add_mistake(face_canvas)
  expect skill.drills_left() == 3 and skill.round != fetched
}

test "each round has another answer" {
  sample = face()
  var skill = weak_skill(), answers = List<Position>()
  for _ in 0..5 {
    answers.push_unique(skill.drill_sheet(sample).should_be(chin))
    expect not drill(edit skill, 5)
  }

  expect answers.size == 5
}

test "at a shallow crossing, a point that's far out passes a drill if it's on both lines" {
  // The chin is only 5 yava below the hairline, so the jaw crosses the brow at 6 degrees.
  flat =
    Construction(json.decode<Draft>(samples.face_json.replace(`"tala": 1, "yava": 4`, `"yava": 5`)))
  var skill = weak_skill()
  (sheet, corner) = (skill.drill_sheet(flat), flat.step_named("eye corner"))
  expect sheet.should_be(corner) == Position { x: 164, y: 98.4 }
  expect skill.attempt(sheet, corner, skill.round, Position { x: 146, y: 99.3 })
  expect not skill.attempt(sheet, corner, skill.round, Position { x: 146, y: each(98.4, 100.2) })
}
