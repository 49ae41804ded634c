// Made-up constructions for tests. On `face_canvas`, an angula is 10 mm and the frame begins 20 mm
// from the left and the top.
import json
import ./canvas { Canvas, Position }
import ./construction { Construction, Draft, Step }
import ./fraction { Fraction }
import ./geometry { Point }
import ./positions { ends, level, point, upright }
import ./rule {
  Amount, Between, Crossing, Direction, Edge, Join, Length, Mirror, Name, Offset, Rule,
}

pub const face_canvas = Canvas { width_mm: 280, height_mm: 340, margin_mm: 20 }

// The frame fills this one, so an angula is still 10 mm.
pub const bare_canvas = Canvas { width_mm: 240, height_mm: 300 }

// A point in a construction's own units.
pub fn in_units(x: Int, y: Int) -> Point { Point { x: Fraction(x), y: Fraction(y) } }

pub fn offset(from: Str, direction: Direction, count: Int, unit: Str = "angula") -> Rule {
  :offset(Offset { from, direction, distance: Map.of_pairs([(Text(unit), Fraction(count))]) })
}

pub fn with_both_ends(draft: Draft, both_ends: Bool = true) -> Draft {
  Draft { ..draft, both_ends }
}

// The test is run both ways.
pub fn with_or_without_both_ends(draft: Draft) -> Draft { with_both_ends(draft, each(false, true)) }

pub const face_json: Str = embed "../examples/face.json"

pub fn face() -> Draft { json.decode<Draft>(face_json) }
pub fn face_construction() -> Construction { Construction(face()) }

// The face, with only its last line checked.
pub fn quiet_face() -> Draft {
  draft = face()
  Draft { ..draft, steps: draft.steps.map(step => Step { ..step, check: step.name == "eye line" }) }
}

// The face as far as the other jaw, and then the point where that ends on the hairline.
pub fn temples() -> Draft {
  (draft, crossing) = (face(), Crossing { of: "other jaw", over: "hairline" })
  last = Step { name: "other temple", rule: :crossing(crossing), check: true }
  Draft { ..draft, title: "Temples", steps: draft.steps[..11] + [last] }
}

// The face's frame, with a line that mirrors another.
pub fn cheeks() -> Draft {
  in_face_frame([
    ("left", :edge(Edge { side: :left })),
    ("axis", offset("left", :right, 1, "tala")),
    ("cheek", offset("axis", :left, 6)),
    ("other cheek", :mirror(Mirror { of: "cheek", across: "axis" })),
  ])
}

// The right border mirrors the left one, so any error in the axis is doubled toward the edge.
pub fn borders() -> Draft {
  in_square("Borders", [
    Step { name: "left", rule: :edge(Edge { side: :left }) },
    Step { name: "axis", rule: offset("left", :right, 1, "tala") },
    Step { name: "right", rule: :mirror(Mirror { of: "left", across: "axis" }) },
  ])
}

// A few requests take a grid of this through every stage. On `face_canvas`, its line belongs at 50.
pub fn one_line() -> Draft {
  in_square("One line", [Step { name: "hairline", rule: :edge(Edge { side: :top }) }])
}

// Two long lines that cross at 4 degrees.
pub fn fan() -> Draft {
  from_edges([
    ("a", :crossing(Crossing { of: "top", over: "left" })),
    ("b", offset("a", :right, 2)),
    ("foot", offset("a", :down, 24)),
    ("c", offset("foot", :right, 24)),
    ("d", offset("foot", :right, 23)),
    ("one", :join(Join { from: "a", to: "c" })),
    ("two", :join(Join { from: "b", to: "d" })),
    ("meet", :crossing(Crossing { of: "one", over: "two" })),
  ])
}

// A short line that slants a little, and its crossing with a horizontal one.
pub fn eye() -> Draft {
  from_edges([
    ("upper", offset("top", :down, 8)),
    ("lower", offset("upper", :down, 1, "yava")),
    ("inner", offset("left", :right, 8)),
    ("outer", offset("inner", :right, 1)),
    ("a", :crossing(Crossing { of: "inner", over: "upper" })),
    ("b", :crossing(Crossing { of: "outer", over: "lower" })),
    ("lid", :join(Join { from: "a", to: "b" })),
    ("level", :between(Between { from: "upper", to: "lower", part: Fraction(1, 2) })),
    ("pupil", :crossing(Crossing { of: "lid", over: "level" })),
  ])
}

// A steep line, and its image, which ends on the right edge of `bare_canvas`.
pub fn side() -> Draft {
  from_edges([
    ("axis", offset("left", :right, 12)),
    ("a", :crossing(Crossing { of: "top", over: "left" })),
    ("b", offset("a", :right, 1)),
    ("foot", offset("a", :down, 24)),
    ("side", :join(Join { from: "b", to: "foot" })),
    ("other side", :mirror(Mirror { of: "side", across: "axis" })),
  ])
}

// The face's frame with these steps, of which only the last is checked.
fn in_face_frame(rules: [(Str, Rule)]) -> Draft {
  steps = List.filled_by(rules.size, at => {
    Step { name: rules[at].0, rule: rules[at].1, check: at == rules.size - 1 }
  })

  Draft { ..face(), steps }
}

// The same, after the face's two edges.
fn from_edges(rules: [(Str, Rule)]) -> Draft {
  draft = in_face_frame(rules)
  Draft { ..draft, steps: face().steps[..2] + draft.steps }
}

// A frame of 2 by 2 tala.
fn in_square(title: Str, steps: [Step]) -> Draft {
  length: Length = Map.of_pairs([("tala", Fraction(2))])
  units: Map<Name, Amount> = Map.of_pairs([("tala", Fraction(1))])
  Draft { title, units, width: length, height: length, tolerance_mm: 1, steps }
}

// What some steps read, by name.
pub type Readings = List<(Str, Position)>

// Where each step of the samples belongs on their canvas, worked out by hand.
pub table true_position(step: Str) -> Position {
  "top"          => level(20)
  "left"         => upright(20)
  "axis"         => upright(140)
  "hairline"     => level(105)
  "chin"         => level(230)
  "cheek"        => upright(80)
  "other cheek"  => upright(200)
  "brow"         => level(146.7)
  "temple"       => point(80, 105)
  "chin tip"     => point(140, 230)
  "jaw"          => ends(80, 105, 140, 230)
  "other jaw"    => ends(200, 105, 140, 230)
  "other temple" => point(200, 105)
  "eye corner"   => point(180, 146.7)
  "eye line"     => upright(180)
  "upper"        => level(100)
  "inner"        => upright(100)
  "outer"        => upright(110)
  else           => panic("the samples have no such step")
}

// The hairline is 5 mm low, and the chin and the brow are built faithfully from it.
pub fn low_hairline() -> Readings {
  [("hairline", level(110)), ("chin", level(235)), ("brow", level(151.7))]
}

pub fn wide_axis() -> Readings { [("axis", upright(144))] }
