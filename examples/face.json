{
  "title": "Face (a made-up example)",
  "units": {"tala": 12, "angula": 1, "yava": "1/8"},
  "width": {"tala": 2},
  "height": {"tala": 2, "angula": 6},
  "tolerance_mm": 1,
  "steps": [
    {"name": "top", "rule": {"kind": "edge", "side": "top"}},
    {"name": "left", "rule": {"kind": "edge", "side": "left"}},
    {"name": "axis", "check": true, "note": "Snap this line with the chalk string.",
     "rule": {"kind": "offset", "from": "left", "direction": "right", "distance": {"tala": 1}}},
    {"name": "hairline",
     "rule": {"kind": "offset", "from": "top", "direction": "down", "distance": {"angula": "8 1/2"}}},
    {"name": "chin",
     "rule": {"kind": "offset", "from": "hairline", "direction": "down", "distance": {"tala": 1, "yava": 4}}},
    {"name": "cheek",
     "rule": {"kind": "offset", "from": "axis", "direction": "left", "distance": {"angula": 6}}},
    {"name": "brow", "check": true,
     "rule": {"kind": "between", "from": "hairline", "to": "chin", "part": "1/3"}},
    {"name": "temple", "rule": {"kind": "crossing", "of": "cheek", "over": "hairline"}},
    {"name": "chin tip", "rule": {"kind": "crossing", "of": "axis", "over": "chin"}},
    {"name": "jaw", "rule": {"kind": "join", "from": "temple", "to": "chin tip"}},
    {"name": "other jaw", "rule": {"kind": "mirror", "of": "jaw", "across": "axis"}},
    {"name": "eye corner", "rule": {"kind": "crossing", "of": "other jaw", "over": "brow"}},
    {"name": "eye line", "check": true, "rule": {"kind": "vertical", "through": "eye corner"}}
  ]
}
