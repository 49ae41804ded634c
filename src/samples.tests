// Made-up constructions for tests. On `face_canvas`, an angula is 10 mm and the frame begins 20 mm
// from the left and the top.
import json
import ./canvas { Canvas }
import ./construction { Construction, Draft, Step }
import ./fraction { Fraction }
import ./geometry { Point }
import ./rule { Between, Crossing, Direction, Join, Mirror, Offset, Rule }

pub const face_json: Str = embed "../examples/face.json"

pub fn face() -> Construction { Construction(json.decode<Draft>(face_json)) }

// The face's frame, with a line that mirrors another.
pub const cheeks_json = """
  \{"title": "Cheeks", "units": \{"tala": 12, "angula": 1, "yava": "1/8"}, "tolerance_mm": 1,
   "width": \{"tala": 2}, "height": \{"tala": 2, "angula": 6}, "steps": [
    \{"name": "left", "rule": \{"kind": "edge", "side": "left"}},
    \{"name": "axis",
     "rule": \{"kind": "offset", "from": "left", "direction": "right", "distance": \{"tala": 1}}},
    \{"name": "cheek",
     "rule": \{"kind": "offset", "from": "axis", "direction": "left", "distance": \{"angula": 6}}},
    \{"name": "other cheek", "check": true,
     "rule": \{"kind": "mirror", "of": "cheek", "across": "axis"}}]}
  """

pub const face_canvas = Canvas { width_mm: 280, height_mm: 340, margin_mm: 20 }

// A point in a construction's own units.
pub fn in_units(x: Int, y: Int) -> Point { Point { x: Fraction(x), y: Fraction(y) } }

pub fn offset(from: Str, direction: Direction, count: Int, unit: Str = "angula") -> Rule {
  :offset(Offset { from, direction, distance: Map.of_pairs([(Text(unit), Fraction(count))]) })
}

// The face's frame and its two edges, and then these steps, of which only the last is checked.
fn from_edges(rules: [(Str, Rule)]) -> Draft {
  draft = face().draft
  steps = List.filled_by(rules.size, at => {
    Step { name: rules[at].0, rule: rules[at].1, check: at == rules.size - 1 }
  })

  Draft { ..draft, steps: draft.steps[..2] + steps }
}

// Two long lines that cross at 4 degrees.
pub fn fan() -> Draft {
  from_edges([
    ("a", :crossing(Crossing { of: "top", over: "left" })),
    ("b", offset("a", :right, 2)),
    ("foot", offset("a", :down, 24)),
    ("c", offset("foot", :right, 24)),
    ("d", offset("foot", :right, 23)),
    ("one", :join(Join { from: "a", to: "c" })),
    ("two", :join(Join { from: "b", to: "d" })),
    ("meet", :crossing(Crossing { of: "one", over: "two" })),
  ])
}

// A short line that slants a little, and its crossing with a horizontal one.
pub fn eye() -> Draft {
  from_edges([
    ("upper", offset("top", :down, 8)),
    ("lower", offset("upper", :down, 1, "yava")),
    ("inner", offset("left", :right, 8)),
    ("outer", offset("inner", :right, 1)),
    ("a", :crossing(Crossing { of: "inner", over: "upper" })),
    ("b", :crossing(Crossing { of: "outer", over: "lower" })),
    ("lid", :join(Join { from: "a", to: "b" })),
    ("level", :between(Between { from: "upper", to: "lower", part: Fraction(1, 2) })),
    ("pupil", :crossing(Crossing { of: "lid", over: "level" })),
  ])
}

// A steep line, and its image, which ends on the right edge of `bare_canvas`.
pub fn side() -> Draft {
  from_edges([
    ("axis", offset("left", :right, 12)),
    ("a", :crossing(Crossing { of: "top", over: "left" })),
    ("b", offset("a", :right, 1)),
    ("foot", offset("a", :down, 24)),
    ("side", :join(Join { from: "b", to: "foot" })),
    ("other side", :mirror(Mirror { of: "side", across: "axis" })),
  ])
}

// The frame fills this one, so an angula is still 10 mm.
pub const bare_canvas = Canvas { width_mm: 240, height_mm: 300 }
