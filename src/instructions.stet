// Each step in words, scaled to the canvas.
import ./canvas { Position }
import ./geometry { Place }
import ./rule { Between, Crossing, Direction, Join, Length, Mirror, Offset, Through }
import ./sheet { Sheet }

// Only edges and offsets are given in millimeters. Any other distance depends on where the sources
// really are, and following it from a misplaced one would look like a fresh mistake.
pub fn for_step(sheet: Sheet, step: Size) -> Text {
  place = sheet.construction.targets[step].place
  action = action_for(place)
  match sheet.construction.draft.steps[step].rule {
    :edge(_) => match sheet.should_be(step) {
      Position { y: some(y), .. } => "{action} {y} mm from the top of the canvas."
      Position { x: some(x), .. } => "{action} {x} mm from the left of the canvas."
      else => panic("an edge is a horizontal or vertical line")
    }
    :offset(Offset { from, direction, distance }) =>
      "{action} {scaled(sheet, distance)} {relation(direction)} '{from}'."
    :between(Between { from, to, part }) => "{action} {part} of the way from '{from}' to '{to}'."
    :mirror(Mirror { of, across }) => "{action} that mirrors '{of}' across '{across}'."
    :crossing(Crossing { of, over }) => "{action} where '{of}' crosses '{over}'."
    :join(Join { from, to }) => "{action} from '{from}' to '{to}'."
    :horizontal(Through { through }) | :vertical(Through { through }) =>
      "{action} through '{through}'."
  }
}

fn action_for(place: Place) -> Str {
  match place {
    :horizontal(_) => "Rule a horizontal line"
    :vertical(_) => "Rule a vertical line"
    :segment(_) => "Rule a line"
    :point(_) => "Mark a point"
  }
}

table relation(direction: Direction) -> Str {
  :up    => "above"
  :down  => "below"
  :left  => "left of"
  :right => "right of"
}

// As in "1 tala 4 yava (125.0 mm)".
fn scaled(sheet: Sheet, length: Length) -> Text {
  size = rule.size_of(length, sheet.construction.frame.units) catch _ {
    panic("a construction's units were checked")
  }

  words = length.map((unit, amount) => "{amount} {unit}").join(" ")
  "{words} ({sheet.layout.distance(size)} mm)"
}
