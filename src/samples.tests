// Made-up constructions for tests. On `face_canvas`, an angula is 10 mm and the frame begins 20 mm
// from the left and the top.
import json
import ./canvas { Canvas }
import ./construction { Construction, Draft }

pub const face_json: Str = embed "../examples/face.json"

pub fn face() -> Construction { Construction(json.decode<Draft>(face_json)) }

// The face's frame, with a line that mirrors another.
pub const cheeks_json = """
  \{"title": "Cheeks", "units": \{"tala": 12, "angula": 1, "yava": "1/8"}, "tolerance_mm": 1,
   "width": \{"tala": 2}, "height": \{"tala": 2, "angula": 6}, "steps": [
    \{"name": "left", "rule": \{"kind": "edge", "side": "left"}},
    \{"name": "axis",
     "rule": \{"kind": "offset", "from": "left", "direction": "right", "distance": \{"tala": 1}}},
    \{"name": "cheek",
     "rule": \{"kind": "offset", "from": "axis", "direction": "left", "distance": \{"angula": 6}}},
    \{"name": "other cheek", "check": true,
     "rule": \{"kind": "mirror", "of": "cheek", "across": "axis"}}]}
  """

pub const face_canvas = Canvas { width_mm: 280, height_mm: 340, margin_mm: 20 }
