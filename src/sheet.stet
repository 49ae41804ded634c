// A construction laid out on one canvas, and how a measured line is judged there.
//
// A function whose name ends in `_spec` is for claims alone. It says in exact numbers what its
// namesake has to work out, and the two are kept apart so that one slip can't change both.
import ./canvas { Canvas, Layout, Mm, Position, are_near, compares_alike, millimeters }
import ./construction { Construction }
import ./fraction { Fraction }
import ./geometry { Place, Point, Segment }
import ./ratio { Ratio, ratio }
import ./rounding
import ./rule { Side }

// Rounded readings can lead an image's end this far onto the canvas, when it really falls off.
const edge_allowance: Mm = 0.2

pub data Sheet { construction: read Construction, layout: Layout }

pub fn Sheet.on(construction: Construction, canvas: Canvas) -> Sheet {
  claim identical(result.construction, construction)
  claim result.layout == Layout(canvas, construction.frame.corner)

  Sheet { construction, layout: Layout(canvas, construction.frame.corner) }
}

pub fn Sheet.name(self, step: Size) -> Str { @construction.draft.steps[step].name }

// Where the step belongs, in the form in which it's measured.
pub fn Sheet.true_place(self, step: Size) -> Place {
  spec place = @construction.targets[step].place
  claim result == if @construction.draft.both_ends { @layout.spanning(place) } else { place }

  @as_read(@construction.targets[step].place)
}

// Where the teacher asks for both ends, a horizontal or vertical line is read as a span.
fn Sheet.as_read(self, place: Place) -> Place {
  if @construction.draft.both_ends { @layout.spanning(place) } else { place }
}

// Where the step belongs, to the nearest tenth, as the apprentice is shown it. A step is judged
// against `true_place` and never against this. But a drill's sources are copied from this, so
// `Skill.attempt` takes it as their readings.
pub fn Sheet.should_be(self, step: Size) -> Position {
  spec place = @true_place(step)
  claim result.suits(place) and @layout.is_near(result, place, ratio(1, 20))

  @layout.position(@true_place(step))
}

spec fn Sheet.tolerance_mm(self) -> Ratio { millimeters(@construction.draft.tolerance_mm) }

// Whether each reading is within the teacher's tolerance of where the place lies on the canvas.
pub spec fn Sheet.is_within_tolerance(self, position: Position, place: Place) -> Bool {
  @layout.is_near(position, place, @tolerance_mm())
}

// Whether the readings are within tolerance of where the step belongs. A joining line's may be from
// either end.
pub spec fn Sheet.is_true_reading(self, step: Size, position: Position) -> Bool {
  truth = @true_place(step)
  @is_within_tolerance(position, truth) or @is_within_tolerance(position, truth.reversed())
}

// Whether a horizontal or vertical line has a reading at each end, and both are within tolerance of
// the construction's own place for it. It's true of any other place.
pub spec fn Sheet.has_both_ends_in_place(self, position: Position, place: Place) -> Bool {
  match place {
    :horizontal(_) =>
      are_near(position.ys(), @layout.ys(place) + @layout.ys(place), @tolerance_mm())
    :vertical(_) => are_near(position.xs(), @layout.xs(place) + @layout.xs(place), @tolerance_mm())
    else => true
  }
}

// Fails with a 400 if the step can't have been measured there.
pub fn Sheet.measured_place(self, step: Size, position: Position) -> Place {
  spec truth = @true_place(step)
  claim if succeeds {
    result.is_like(truth)
      and @layout.xs(result) == position.xs()
      and @layout.ys(result) == position.ys()
  }

  claim if succeeds { @layout.has_ends_on_edges(result) }

  @layout.place(position, like: @true_place(step))
}

// Whether each reading is within tolerance of the teacher's proportions, one way round or the
// other.
pub fn Sheet.is_in_place(self, step: Size, measured: Place) -> Bool {
  spec truth = @true_place(step)
  claim if measured.is_like(truth) {
    result == (@is_close_spec(measured, truth) or @is_close_spec(measured, truth.reversed()))
  }

  place = @true_place(step)
  @is_close(measured, place) or @is_close(measured, place.reversed())
}

// Whether the step has an error that its sources don't explain. `sources` is where they really are
// on the canvas, so a line that was built faithfully from a misplaced one has no error of its own.
pub fn Sheet.has_own_error(self, step: Size, measured: Place, sources: [Place]) -> Bool {
  spec truth = @true_place(step)
  claim if @is_in_place(step, measured) { not result }
  claim if @built_from(step, sources) is some(built) and @is_close_spec(measured, built) {
    not result
  }

  // Nobody can draw beyond the canvas, so what's led off it is rightly put at its edge.
  spec is_stopped =
    @built_from(step, sources) is some(led_to) and @is_stopped_by_edge(step, measured, led_to)
  claim if is_stopped { not result }

  // Any reading that's explained neither by where the step belongs nor by its sources is a slip.
  claim if not @is_crossing(step)
      and not is_stopped
      and measured is not :segment(_)
      and measured.is_like(truth)
      and @built_from(step, sources) is some(built)
      and measured.is_like(built) {
    result == @has_stray_reading_spec(@layout.xs(measured), @layout.ys(measured), truth, built)
  }

  // For a joining line or its image, that has to be so both ways round.
  claim if not @is_crossing(step)
      and measured is :segment(_)
      and truth is :segment(_)
      and @built_from(step, sources) is some(built)
      and built is :segment(_) {
    result
      == (not @is_in_place(step, measured)
        and not is_stopped
        and not @is_stopped_by_edge(step, measured.reversed(), built)
        and every right in @true_ways(step, sources) {
          @strays_both_ways_spec(measured, right, built)
        })
  }

  // A crossing is never a mistake unless its lines meet within tolerance of the canvas.
  spec can_be_marked = @built_from(step, sources) is some(meeting)
    and @is_close_spec(meeting, @layout.nearest_on_canvas(meeting))
  claim if @is_crossing(step) and not can_be_marked { not result }

  // Then it has a slip if it's explained neither by those two places nor by being on its lines.
  claim if @is_crossing(step)
      and can_be_marked
      and not is_stopped
      and measured is :point(point)
      and truth is :point(_) {
    result
      == (not @is_close_spec(measured, truth)
        and not (@built_from(step, sources) is some(built) and @is_close_spec(measured, built))
        and @is_off_a_line_spec(step, point, sources))
  }

  if @is_in_place(step, measured) { return false }
  faithful = @built_from(step, sources)
  if faithful is some(place) and @is_stopped_by_edge(step, measured, place) { return false }
  if @is_crossing(step) {
    return faithful is some(meeting)
      and @is_close(meeting, @layout.nearest_on_canvas(meeting))
      and not @is_close(measured, meeting)
      and @is_off_a_line(step, measured, sources)
  }

  built = faithful
    else panic("only a crossing depends on where its sources are, and not just on their kinds")
  if measured is not :segment(_) {
    return @has_stray_reading(measured, @true_place(step), built)
  }

  not @is_stopped_by_edge(step, measured.reversed(), built)
    and @true_ways(step, sources).all(right => @strays_both_ways(measured, right, built))
}

// Where a joining line or its image belongs, with its ends in the order that its rule leads to
// them. Each reading is explained by itself, so in the other order, a copy could pass for an image.
// An original is taken the way round that's nearer its true direction, and on a tie both ways.
fn Sheet.true_ways(self, step: Size, sources: [Place]) -> List<Place> {
  spec place = @true_place(step)
  claim result == [place] or result == [place.reversed()] or result == [place, place.reversed()]

  (truth, targets) = (@true_place(step), @construction.targets)
  [:segment(original), _] = sources else return [truth]
  belongs = @as_ruled(targets[targets[step].sources[0]].place)
  if not original.runs_with(belongs) { return [truth.reversed()] }
  if original.reversed().runs_with(belongs) { [truth, truth.reversed()] } else { [truth] }
}

fn Sheet.strays_both_ways(self, measured: Place, truth: Place, built: Place) -> Bool {
  claim if @is_close_spec(measured, built) { not result }
  claim if measured is :segment(_) and truth is :segment(_) and built is :segment(_) {
    result == @strays_both_ways_spec(measured, truth, built)
  }

  @has_stray_reading(measured, truth, built)
    and @has_stray_reading(measured.reversed(), truth, built)
}

spec fn Sheet.strays_both_ways_spec(self, line: Place, one: Place, other: Place) -> Bool {
  opaque
  @has_stray_reading_spec(@layout.xs(line), @layout.ys(line), one, other)
    and @has_stray_reading_spec(
      @layout.xs(line.reversed()),
      @layout.ys(line.reversed()),
      one,
      other,
    )
}

// Whether `built` is led off the canvas, and the step was taken as far toward it as the edge
// allows.
pub fn Sheet.is_stopped_by_edge(self, step: Size, measured: Place, built: Place) -> Bool {
  spec truth = @true_place(step)
  spec on_canvas = @layout.nearest_on_canvas(built)
  claim if on_canvas == built and not @is_image_at_edge(step, built) { not result }
  claim if on_canvas != built and measured.is_like(built) {
    if built is :segment(_) {
      if @is_close_spec(measured, on_canvas) { result }
    } else if built.is_span() {
      if measured.is_like(truth) {
        result == not @has_stray_reading_spec(
          @layout.xs(measured),
          @layout.ys(measured),
          truth,
          on_canvas,
        )
      }
    } else {
      result == @is_close_spec(measured, on_canvas)
    }
  }

  nearest = @layout.nearest_on_canvas(built)
  if nearest == built and not @is_image_at_edge(step, built) { return false }

  // A span's ends are judged apart, so one may be at a corner and the other where it belongs.
  if built.is_span() {
    return not @has_stray_reading(measured, @true_place(step), nearest)
  }

  if @is_close(measured, nearest) { return true }
  (:segment(ruled), :segment(line), :segment(held)) = (measured, built, nearest) else return false
  @ends_at_edge(ruled.start, line.start, held.start, line)
    and @ends_at_edge(ruled.end, line.end, held.end, line)
}

// Whether it's a joining line's image, with an end that counts as led off the canvas. A joining
// line itself ends at two marks that are on the canvas, so it can always be ruled in full.
fn Sheet.is_image_at_edge(self, step: Size, built: Place) -> Bool {
  @construction.draft.steps[step].rule is :mirror(_)
    and built is :segment(line)
    and Side.all.any(edge => @is_led_off(line.start, edge) or @is_led_off(line.end, edge))
}

fn Sheet.is_led_off(self, end: Point, edge: Side) -> Bool {
  @layout.reaches(end, edge, edge_allowance)
}

// A slanting line may also be ruled until it runs off the canvas. It then ends on an edge that
// `end` is led off, but not at `nearest`.
fn Sheet.ends_at_edge(self, ruled: Point, end: Point, nearest: Point, line: Segment) -> Bool {
  tolerance = @tolerance()
  if ruled.x.is_near(nearest.x, tolerance) and ruled.y.is_near(nearest.y, tolerance) { return true }
  line.passes_square(ruled, tolerance) and Side.all.any(edge => {
    @is_led_off(end, edge) and @layout.reaches(ruled, edge, @construction.draft.tolerance_mm)
  })
}

fn Sheet.has_stray_reading(self, measured: Place, truth: Place, built: Place) -> Bool {
  claim if @is_close_spec(measured, built) { not result }
  claim if measured.is_like(truth) and measured.is_like(built) {
    result == @has_stray_reading_spec(@layout.xs(measured), @layout.ys(measured), truth, built)
  }

  (right, faithful, tolerance) = (truth.coordinates(), built.coordinates(), @tolerance())
  proof if measured.is_like(truth) { compares_alike(@layout, measured, truth, tolerance.value()) }
  proof if measured.is_like(built) { compares_alike(@layout, measured, built, tolerance.value()) }
  any at, reading in measured.coordinates() {
    not reading.is_near(right[at], tolerance) and not reading.is_near(faithful[at], tolerance)
  }
}

// Whether some reading is out of tolerance of both places.
pub spec fn Sheet.has_stray_reading_spec(
  self,
  xs: [Ratio],
  ys: [Ratio],
  one: Place,
  other: Place,
) -> Bool {
  any_strays(xs, @layout.xs(one), @layout.xs(other), @tolerance_mm())
    or any_strays(ys, @layout.ys(one), @layout.ys(other), @tolerance_mm())
}

spec fn any_strays(readings: [Ratio], one: [Ratio], other: [Ratio], distance: Ratio) -> Bool {
  one.size == readings.size and other.size == readings.size and any at, reading in readings {
    not reading.is_near(one[at], distance) and not reading.is_near(other[at], distance)
  }
}

pub spec fn Sheet.is_close_spec(self, one: Place, other: Place) -> Bool {
  are_near(@layout.xs(one), @layout.xs(other), @tolerance_mm())
    and are_near(@layout.ys(one), @layout.ys(other), @tolerance_mm())
}

fn Sheet.is_close(self, measured: Place, expected: Place) -> Bool {
  claim if measured.is_like(expected) { result == @is_close_spec(measured, expected) }

  (coordinates, tolerance) = (expected.coordinates(), @tolerance())
  proof if measured.is_like(expected) {
    compares_alike(@layout, measured, expected, tolerance.value())
  }

  every at, reading in measured.coordinates() { reading.is_near(coordinates[at], tolerance) }
}

pub fn Sheet.is_crossing(self, step: Size) -> Bool {
  @construction.draft.steps[step].rule is :crossing(_)
}

// Where the step's rule leads from these places. A construction's lines stop at its frame and at
// their ends, but an error can move a crossing beyond those, so here it's none only for parallels.
pub fn Sheet.built_from(self, step: Size, sources: [Place]) -> Place? {
  spec rule = @construction.draft.steps[step].rule
  claim if not @is_crossing(step) {
    if rule.place(@construction.frame, sources) returns place {
      result == @as_read(place)
    } else {
      result is none
    }
  }

  claim if @is_crossing(step) {
    (one, other) = (@as_ruled(sources[0]), @as_ruled(sources[1]))
    if one.is_parallel(other) {
      result is none
    } else {
      result is some(:point(point)) and one.points_at(point) and other.points_at(point)
    }
  }

  if @is_crossing(step) {
    meeting = try @as_ruled(sources[0]).meeting(@as_ruled(sources[1]))
    return :point(meeting.point)
  }

  led_to = @construction.draft.steps[step].rule.place(@construction.frame, sources) catch _ {
    return none
  }

  @as_read(led_to)
}

fn Sheet.as_ruled(self, line: Place) -> Segment {
  line.as_segment(@construction.frame.corner) else panic("only a line is ruled")
}

// A crossing is also judged by how far it is from each line. Going only by where the measured lines
// meet would blame the apprentice for the ruler's rounding, which a shallow angle magnifies.
fn Sheet.is_off_a_line(self, step: Size, measured: Place, lines: [Place]) -> Bool {
  claim if measured is :point(marked) { result == @is_off_a_line_spec(step, marked, lines) }

  :point(point) = measured else panic("a crossing is a point")
  any at, source in @construction.targets[step].sources {
    not @is_near_line(lines[at], point)
      and not @is_near_line(@construction.targets[source].place, point)
      and not @is_near_possible_line(lines[at], point)
  }
}

// Whether the point is out of tolerance of one of its lines, both as it belongs and wherever its
// readings in `lines` allow it to be.
spec fn Sheet.is_off_a_line_spec(self, step: Size, point: Point, lines: [Place]) -> Bool {
  targets = @construction.targets
  step < targets.size and any at, source in targets[step].sources {
    at < lines.size
      and not @is_near_line_spec(lines[at], point)
      and not @is_near_line_spec(targets[source].place, point)
      and not @is_near_possible_line(lines[at], point)
  }
}

spec fn Sheet.is_near_line_spec(self, line: Place, point: Point) -> Bool {
  opaque
  line.as_segment(@construction.frame.corner) is some(ruled)
    and ruled.is_within(@tolerance().value(), point)
}

fn Sheet.is_near_line(self, line: Place, point: Point) -> Bool {
  claim result == @is_near_line_spec(line, point)

  @as_ruled(line).passes_near(point, @tolerance())
}

// A measured joining line stands for every line that its readings could have been rounded from,
// since extending it magnifies that rounding. No other kind of line is extended.
fn Sheet.is_near_possible_line(self, line: Place, point: Point) -> Bool {
  line is :segment(measured)
    and rounding.may_pass_near(@layout, measured, point, @construction.draft.tolerance_mm)
}

fn Sheet.tolerance(self) -> Fraction { @layout.in_units(@construction.draft.tolerance_mm) }
