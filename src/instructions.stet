// Each step in words, scaled to the canvas.
import ./canvas { Position }
import ./geometry { Place }
import ./rule { Between, Crossing, Direction, Join, Length, Mirror, Offset, Through }
import ./sheet { Sheet }

const at_both_edges = " Set it out at both edges of the canvas."

// Gives the step by its rule. Only edges and offsets have millimeters. Any other distance depends
// on where the sources really are, and following it from a misplaced one would look like a mistake.
pub fn for_step(sheet: Sheet, step: Size) -> Text {
  place = sheet.true_place(step)
  action = action_for(place)
  sentence = match sheet.construction.draft.steps[step].rule {
    :edge(_) => return by_true_place(sheet, step)
    :offset(Offset { from, direction, distance }) =>
      "{action} {scaled(sheet, distance)} {relation(direction)} '{from}'."
    :between(Between { from, to, part }) => "{action} {part} of the way from '{from}' to '{to}'."
    :mirror(Mirror { of, across }) if sheet.construction.draft.both_ends and not place.is_span() =>
      "{action} that mirrors '{of}' across '{across}'. Measure parallel to the canvas's edges."
    :mirror(Mirror { of, across }) => "{action} that mirrors '{of}' across '{across}'."
    :crossing(Crossing { of, over }) if may_fall_short(sheet, step) =>
      "{action} where '{of}' crosses '{over}', extending them if they fall short."
    :crossing(Crossing { of, over }) => "{action} where '{of}' crosses '{over}'."
    :join(Join { from, to }) => "{action} from '{from}' to '{to}'."
    :horizontal(Through { through }) | :vertical(Through { through }) =>
      "{action} through '{through}'."
  }

  if place.is_span() { sentence + at_both_edges } else { sentence }
}

// Whether either of a crossing's lines has two ends.
fn may_fall_short(sheet: Sheet, crossing: Size) -> Bool {
  targets = sheet.construction.targets
  targets[crossing].sources.any(source => targets[source].place is :segment(_))
}

// Gives the step from the canvas's own edges, so that no error in another line can move it.
pub fn by_true_place(sheet: Sheet, step: Size) -> Text {
  claim match (sheet.true_place(step), sheet.should_be(step)) {
    (:horizontal(_), Position { y: some(y), .. }) =>
      result == "Rule a horizontal line {y} mm from the top of the canvas."
    (:vertical(_), Position { x: some(x), .. }) =>
      result == "Rule a vertical line {x} mm from the left of the canvas."
    (:point(_), Position { x: some(x), y: some(y), .. }) =>
      result == "Mark a point {x} mm from the left and {y} mm from the top of the canvas."
    (:segment(_), Position { x: some(x), y: some(y), x2: some(x2), y2: some(y2) }) => result
      == "Rule a line from the point {x} mm from the left and {y} mm from the top of the canvas"
        + " to the point {x2} mm from the left and {y2} mm from the top."
    (:horizontal_span(_), Position { y: some(y), .. }) => result
      == "Rule a horizontal line {y} mm from the top of the canvas."
        + " Set it out at both edges of the canvas."
    (:vertical_span(_), Position { x: some(x), .. }) => result
      == "Rule a vertical line {x} mm from the left of the canvas."
        + " Set it out at both edges of the canvas."
    else => false
  }

  action = action_for(sheet.true_place(step))
  match sheet.should_be(step) {
    Position { x: some(x), y: some(y), x2: some(x2), y2: some(y2) } =>
      "{action} from the point {x} mm from the left and {y} mm from the top of the canvas"
        + " to the point {x2} mm from the left and {y2} mm from the top."
    Position { x: some(x), y: some(y), .. } =>
      "{action} {x} mm from the left and {y} mm from the top of the canvas."
    Position { x: some(x), x2: some(_), .. } =>
      "{action} {x} mm from the left of the canvas." + at_both_edges
    Position { y: some(y), y2: some(_), .. } =>
      "{action} {y} mm from the top of the canvas." + at_both_edges
    Position { x: some(x), .. } => "{action} {x} mm from the left of the canvas."
    Position { y: some(y), .. } => "{action} {y} mm from the top of the canvas."
    else => panic("a place has at least one reading")
  }
}

fn action_for(place: Place) -> Str {
  match place {
    :horizontal(_) | :horizontal_span(_) => "Rule a horizontal line"
    :vertical(_) | :vertical_span(_) => "Rule a vertical line"
    :segment(_) => "Rule a line"
    :point(_) => "Mark a point"
  }
}

table relation(direction: Direction) -> Str {
  :up    => "above"
  :down  => "below"
  :left  => "left of"
  :right => "right of"
}

// As in "1 tala 4 yava (125.0 mm)".
fn scaled(sheet: Sheet, length: Length) -> Text {
  size = rule.size_of(length, sheet.construction.frame.units) catch _ {
    panic("a construction's units were checked")
  }

  words = length.map((unit, amount) => "{amount} {unit}").join(" ")
  "{words} ({sheet.layout.distance(size)} mm)"
}
