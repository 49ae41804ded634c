// A made-up construction for tests. On `face_canvas`, an angula is 10 mm and the frame begins 20 mm
// from the left and the top.
import json
import ./canvas { Canvas }
import ./construction { Construction, Draft }

pub const face_json: Str = embed "../examples/face.json"

pub fn face() -> Construction { Construction(json.decode<Draft>(face_json)) }

pub const face_canvas = Canvas { width_mm: 280, height_mm: 340, margin_mm: 20 }
