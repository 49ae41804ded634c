import ./canvas { Canvas }
import ./construction { Construction, Draft, Step }
import ./samples { face, face_canvas, face_construction }

test "each step is put in words" {
  sample = face_construction()
  sheet = Sheet.on(sample, face_canvas)
  expect List.filled_by(sample.targets.size, step => for_step(sheet, step)) == [
    "Rule a horizontal line 20.0 mm from the top of the canvas.",
    "Rule a vertical line 20.0 mm from the left of the canvas.",
    "Rule a vertical line 1 tala (120.0 mm) right of 'left'.",
    "Rule a horizontal line 8 1/2 angula (85.0 mm) below 'top'.",
    "Rule a horizontal line 1 tala 4 yava (125.0 mm) below 'hairline'.",
    "Rule a vertical line 6 angula (60.0 mm) left of 'axis'.",
    "Rule a horizontal line 1/3 of the way from 'hairline' to 'chin'.",
    "Mark a point where 'cheek' crosses 'hairline'.",
    "Mark a point where 'axis' crosses 'chin'.",
    "Rule a line from 'temple' to 'chin tip'.",
    "Rule a line that mirrors 'jaw' across 'axis'.",
    "Mark a point where 'other jaw' crosses 'brow', extending them if they fall short.",
    "Rule a vertical line through 'eye corner'.",
  ]
}

test "another canvas changes the millimeters, and not the proportions" {
  sample = face_construction()
  sheet = Sheet.on(sample, Canvas { width_mm: 100, height_mm: 100 })
  expect for_step(sheet, 1) == "Rule a vertical line 10.0 mm from the left of the canvas."
  expect for_step(sheet, 3) == "Rule a horizontal line 8 1/2 angula (28.3 mm) below 'top'."
}

test "where both ends are read, the apprentice is told what they're judged by" {
  mirrors = [("other temple", "temple"), ("other cheek", "cheek")].map(((name, of)) => Step {
    name,
    rule: :mirror(Mirror { of, across: "axis" }),
  })

  draft = face()
  sample = Construction(Draft { ..draft, both_ends: true, steps: draft.steps + mirrors })
  sheet = Sheet.on(sample, face_canvas)
  (edges, parallel) =
    ("Set it out at both edges of the canvas.", "Measure parallel to the canvas's edges.")
  expect List.filled_by(sample.targets.size, step => for_step(sheet, step)) == [
    "Rule a horizontal line 20.0 mm from the top of the canvas. {edges}",
    "Rule a vertical line 20.0 mm from the left of the canvas. {edges}",
    "Rule a vertical line 1 tala (120.0 mm) right of 'left'. {edges}",
    "Rule a horizontal line 8 1/2 angula (85.0 mm) below 'top'. {edges}",
    "Rule a horizontal line 1 tala 4 yava (125.0 mm) below 'hairline'. {edges}",
    "Rule a vertical line 6 angula (60.0 mm) left of 'axis'. {edges}",
    "Rule a horizontal line 1/3 of the way from 'hairline' to 'chin'. {edges}",
    "Mark a point where 'cheek' crosses 'hairline'.",
    "Mark a point where 'axis' crosses 'chin'.",
    "Rule a line from 'temple' to 'chin tip'.",
    "Rule a line that mirrors 'jaw' across 'axis'. {parallel}",
    "Mark a point where 'other jaw' crosses 'brow', extending them if they fall short.",
    "Rule a vertical line through 'eye corner'. {edges}",
    "Mark a point that mirrors 'temple' across 'axis'. {parallel}",
    "Rule a vertical line that mirrors 'cheek' across 'axis'. {edges}",
  ]

  expect by_true_place(sheet, sample.step_named("other temple"))
    == "Mark a point 200.0 mm from the left and 105.0 mm from the top of the canvas."
}
