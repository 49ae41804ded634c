import ./samples { face_construction, face_json }

// Returns what the teacher is told about the sample, once `before` is replaced by `after`.
fn refusal(before: Str, after: Str) -> Text {
  expect face_json.contains(before)
  draft = json.decode<Draft>(face_json.replace(before, after))
  _ = Construction(draft) catch e { return e.public_message() }
  "accepted"
}

test "each step is worked out exactly from earlier ones" {
  targets = face_construction().targets
  expect targets[6] == Target { sources: [3, 4], place: :horizontal(Fraction(38, 3)) }
  expect targets[11].place == :point(Point { x: Fraction(16), y: Fraction(38, 3) })
}

test "a step can't be defined from itself, a later step or one that isn't there" {
  source = each(`"to": "brow"`, `"to": "jaw"`, `"to": "nose"`)
  expect refusal(`"to": "chin"`, source) == "steps[6]: must be defined from earlier steps"
}

test "the teacher is told which field is wrong, and why" {
  expect refusal(`"name": "cheek"`, `"name": "axis"`) == "steps[5]: has the name of an earlier step"
  expect refusal(`"8 1/2"`, "18") == "steps[4]: lies outside the width and height"
  expect refusal(`"8 1/2"`, `"17 1/2"`) == "accepted"
  expect refusal(`{"tala": 2}`, `{"foot": 2}`)
    == "width: uses a unit that isn't one of this construction's"
  expect refusal(`"of": "cheek"`, `"of": "top"`)
    == "steps[7]: must name two lines that cross at one point"
  expect refusal(`"from": "temple"`, `"from": "chin tip"`)
    == "steps[9]: must join two points that are apart"
}

test "a fraction that grows too long is refused, and not rounded" {
  var draft = json.decode<Draft>(face_json)
  for n in 0..100 {
    to = if n == 0 { "chin" } else { "part {n - 1}" }
    draft.steps.push(Step {
      name: "part {n}",
      rule: :between(rule.Between { from: "top", to, part: Fraction(1, 11) }),
    })
  }

  _ = Construction(draft) catch e {
    expect e.public_message() == "steps[50]: needs a fraction of over 128 bits"
    return
  }

  expect false
}
