fn frame() -> Frame {
  units = json.decode<Map<Name, Amount>>(`{"tala": 12, "angula": 1, "yava": "1/8"}`)
  Frame { units, corner: Point { x: Fraction(48), y: Fraction(60) } }
}

fn place(rule: Str, sources: [Place] = []) -> Place {
  json.decode<Rule>(rule).place(frame(), sources)
}

fn across(y: Int) -> Place { :horizontal(Fraction(y)) }
fn upright(x: Int) -> Place { :vertical(Fraction(x)) }
fn point(x: Int, y: Int) -> Place { :point(Point { x: Fraction(x), y: Fraction(y) }) }

fn slant(left: Int, right: Int) -> Segment {
  Segment {
    start: Point { x: Fraction(0), y: Fraction(left) },
    end: Point { x: Fraction(48), y: Fraction(right) },
  }
}

fn offset(direction: Str, distance: Str = `{"angula": 2}`) -> Text {
  `{"kind": "offset", "from": "a", "direction": "` + direction + `", "distance": ` + distance + "}"
}

test "an edge is a side of the frame" {
  expect place(`{"kind": "edge", "side": "top"}`) == across(0)
  expect place(`{"kind": "edge", "side": "bottom"}`) == across(60)
  expect place(`{"kind": "edge", "side": "left"}`) == upright(0)
  expect place(`{"kind": "edge", "side": "right"}`) == upright(48)
}

test "an offset moves a line across itself, and a point any way" {
  expect place(offset("up"), [across(5)]) == across(3)
  expect place(offset("down"), [point(5, 5)]) == point(5, 7)
  expect place(offset("left"), [point(5, 5)]) == point(3, 5)
  expect place(offset("right"), [upright(5)]) == upright(7)
  expect place(offset("left"), [across(5)]) fails Flaw.wrong_direction
  expect place(offset("down"), [upright(5)]) fails Flaw.wrong_direction
}

test "an offset from a tilted line takes on its tilt" {
  (line, lower) = (slant(5, 8), slant(7, 10))
  expect place(offset("down"), [:horizontal_span(line)]) == :horizontal_span(lower)
  expect place(offset("left"), [:horizontal_span(line)]) fails Flaw.wrong_direction

  // A joining line still can't be offset.
  expect place(offset("down"), [:segment(line)]) fails Flaw.wrong_direction
}

test "a length adds up the teacher's units, and no others" {
  length = `{"tala": 1, "angula": "4 1/2", "yava": 1}`
  expect place(offset("down", length), [across(0)]) == :horizontal(Fraction(133, 8))
  expect place(offset("down", `{"inch": 1}`), [across(0)]) fails Flaw.unknown_unit
  expect place(offset("down", each("\{}", `{"tala": 0}`, `{"tala": -1}`))) fails json.Error { .. }
}

test "a part of the way is counted from the first source" {
  third = `{"kind": "between", "from": "a", "to": "b", "part": "1/3"}`
  expect place(third, [across(9), across(0)]) == across(6)
  expect place(third, [across(9), upright(0)]) fails Flaw.not_alike
  expect place(third.replace("1/3", "1"), [across(9), across(0)]) fails Flaw.not_between
}

test "a mirror needs an axis" {
  mirror = `{"kind": "mirror", "of": "a", "across": "b"}`
  expect place(mirror, [point(1, 2), upright(3)]) == point(5, 2)
  expect place(mirror, [upright(3), point(1, 2)]) fails Flaw.wrong_axis
}

test "points give lines, and lines give points" {
  (join, cross) =
    (`{"kind": "join", "from": "a", "to": "b"}`, `{"kind": "crossing", "of": "a", "over": "b"}`)
  diagonal = place(join, [point(0, 0), point(10, 20)])
  expect place(cross, [diagonal, across(8)]) == point(4, 8)
  expect place(cross, [across(8), each(across(9), point(1, 8))]) fails Flaw.no_crossing
  expect place(join, [point(0, 0), across(1)]) fails Flaw.not_two_points
  expect place(`{"kind": "horizontal", "through": "a"}`, [point(4, 8)]) == across(8)
  expect place(`{"kind": "vertical", "through": "a"}`, [point(4, 8)]) == upright(4)
  expect place(`{"kind": "vertical", "through": "a"}`, [across(8)]) fails Flaw.not_a_point
}
