// A construction laid out on one canvas: where each step belongs, where its rule leads, and whether
// it's in place. The part excuses.stet says which errors are a step's own.
//
// A function whose name ends in `_spec` is for claims alone. It says in exact numbers what its
// namesake has to work out, and the two are kept apart so that one slip can't change both.
import ./canvas { Canvas, Layout, Mm, Position, are_near, compares_alike, millimeters }
import ./construction { Construction }
import ./fraction { Fraction }
import ./geometry { Place, Point, Segment }
import ./ratio { Ratio, ratio }
import ./rounding
import ./rule { Side }

part excuses

pub data Sheet { construction: Construction, layout: Layout }

pub fn Sheet.on(take construction: Construction, canvas: Canvas) -> Sheet {
  claim identical(result.construction, old construction)
  claim result.layout == Layout(canvas, result.construction.frame.corner)

  layout = Layout(canvas, construction.frame.corner)
  Sheet { construction, layout }
}

pub fn Sheet.name(self, step: Size) -> Str { @construction.draft.steps[step].name }

// Where the step belongs, in the form in which it's measured.
pub fn Sheet.true_place(self, step: Size) -> Place {
  spec place = @construction.targets[step].place
  claim result == if @construction.draft.both_ends { @layout.spanning(place) } else { place }

  @as_read(@construction.targets[step].place)
}

// Where the teacher asks for both ends, a horizontal or vertical line is read as a span.
fn Sheet.as_read(self, place: Place) -> Place {
  if @construction.draft.both_ends { @layout.spanning(place) } else { place }
}

// Where the step belongs, to the nearest tenth, as the apprentice is shown it. A step is judged
// against `true_place` and never against this. But a drill's sources are copied from this, so
// `Skill.attempt` takes it as their readings.
pub fn Sheet.should_be(self, step: Size) -> Position {
  spec place = @true_place(step)
  claim result.suits(place) and @layout.is_near(result, place, ratio(1, 20))

  @layout.position(@true_place(step))
}

// The teacher's tolerance, in the construction's units and in millimeters.
fn Sheet.tolerance(self) -> Fraction { @layout.in_units(@construction.draft.tolerance_mm) }
spec fn Sheet.tolerance_mm(self) -> Ratio { millimeters(@construction.draft.tolerance_mm) }

// Whether each reading is within the teacher's tolerance of where the place lies on the canvas.
pub spec fn Sheet.is_within_tolerance(self, position: Position, place: Place) -> Bool {
  @layout.is_near(position, place, @tolerance_mm())
}

// Whether the readings are within tolerance of where the step belongs. A joining line's may be from
// either end.
pub spec fn Sheet.is_true_reading(self, step: Size, position: Position) -> Bool {
  truth = @true_place(step)
  @is_within_tolerance(position, truth) or @is_within_tolerance(position, truth.reversed())
}

// Whether a horizontal or vertical line has a reading at each end, and both are within tolerance of
// the construction's own place for it. It's true of any other place.
pub spec fn Sheet.has_both_ends_in_place(self, position: Position, place: Place) -> Bool {
  match place {
    :horizontal(_) =>
      are_near(position.ys(), @layout.ys(place) + @layout.ys(place), @tolerance_mm())
    :vertical(_) => are_near(position.xs(), @layout.xs(place) + @layout.xs(place), @tolerance_mm())
    else => true
  }
}

// Fails with a 400 if the step can't have been measured there.
pub fn Sheet.measured_place(self, step: Size, position: Position) -> Place {
  spec truth = @true_place(step)
  claim if succeeds {
    result.is_like(truth)
      and @layout.xs(result) == position.xs()
      and @layout.ys(result) == position.ys()
  }

  claim if succeeds { @layout.has_ends_on_edges(result) }

  @layout.place(position, like: @true_place(step))
}

// Whether each reading is within tolerance of the teacher's proportions, one way round or the
// other.
pub fn Sheet.is_in_place(self, step: Size, measured: Place) -> Bool {
  spec truth = @true_place(step)
  claim if measured.is_like(truth) {
    result == (@is_close_spec(measured, truth) or @is_close_spec(measured, truth.reversed()))
  }

  place = @true_place(step)
  @is_close(measured, place) or @is_close(measured, place.reversed())
}

// Whether each reading is within tolerance of its counterpart.
fn Sheet.is_close(self, measured: Place, expected: Place) -> Bool {
  claim if measured.is_like(expected) { result == @is_close_spec(measured, expected) }

  (coordinates, tolerance) = (expected.coordinates(), @tolerance())
  proof if measured.is_like(expected) {
    compares_alike(@layout, measured, expected, tolerance.value())
  }

  every at, reading in measured.coordinates() { reading.is_near(coordinates[at], tolerance) }
}

spec fn Sheet.is_close_spec(self, one: Place, other: Place) -> Bool {
  are_near(@layout.xs(one), @layout.xs(other), @tolerance_mm())
    and are_near(@layout.ys(one), @layout.ys(other), @tolerance_mm())
}

fn Sheet.is_crossing(self, step: Size) -> Bool {
  @construction.draft.steps[step].rule is :crossing(_)
}

// Where the step's rule leads from these places. A construction's lines stop at its frame and at
// their ends, but an error can move a crossing beyond those, so here it's none only for parallels.
pub fn Sheet.built_from(self, step: Size, sources: [Place]) -> Place? {
  spec rule = @construction.draft.steps[step].rule
  claim if not @is_crossing(step) {
    if rule.place(@construction.frame, sources) returns place {
      result == @as_read(place)
    } else {
      result is none
    }
  }

  claim if @is_crossing(step) {
    (one, other) = (@as_ruled(sources[0]), @as_ruled(sources[1]))
    if one.is_parallel(other) {
      result is none
    } else {
      result is some(:point(point)) and one.points_at(point) and other.points_at(point)
    }
  }

  if @is_crossing(step) {
    meeting = try @as_ruled(sources[0]).meeting(@as_ruled(sources[1]))
    return :point(meeting.point)
  }

  led_to = @construction.draft.steps[step].rule.place(@construction.frame, sources) catch _ {
    return none
  }

  @as_read(led_to)
}

fn Sheet.as_ruled(self, line: Place) -> Segment {
  line.as_segment(@construction.frame.corner) else panic("only a line is ruled")
}
