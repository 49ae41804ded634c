// Which errors are a step's own, and which are excused. Each kind of step has its excuses in one
// function, in the order and the words of "What counts as a mistake" in README.md.
//
// Throughout, `measured` is where the step was read, `sources` is where its sources were read, and
// `built` is where its rule leads from those.
part of sheet

// Whether the step is out of tolerance, with no excuse.
pub fn Sheet.has_own_error(self, step: Size, measured: Place, sources: [Place]) -> Bool {
  claim if @is_in_place(step, measured) { not result }

  // Faithful work is never blamed, even if it had to stop at the canvas's edge.
  claim if @built_from(step, sources) is some(built) {
    if @is_close_spec(measured, built)
        or @is_close_spec(measured, @layout.nearest_on_canvas(built)) {
      not result
    }
  }

  // A step has the excuses of its own kind, and no others.
  claim if not @is_in_place(step, measured) {
    if @is_crossing(step) {
      result != @excuses_crossing(step, measured, sources)
    } else if @built_from(step, sources) is some(built) {
      if measured is :segment(_) {
        result != @excuses_joining_line(step, measured, built, sources)
      } else if built.is_span() {
        result != @excuses_span(step, measured, built)
      } else {
        result != @excuses_plain_step(step, measured, built)
      }
    }
  }

  if @is_in_place(step, measured) { return false }
  if @is_crossing(step) { return not @excuses_crossing(step, measured, sources) }
  built = @built_from(step, sources)
    else panic("only a crossing depends on where its sources are, and not just on their kinds")
  if measured is :segment(_) {
    return not @excuses_joining_line(step, measured, built, sources)
  }

  if built.is_span() { return not @excuses_span(step, measured, built) }
  not @excuses_plain_step(step, measured, built)
}

// A point that isn't a crossing, or a horizontal or vertical line that's read just once.
fn Sheet.excuses_plain_step(self, step: Size, measured: Place, built: Place) -> Bool {
  spec truth = @true_place(step)
  spec on_canvas = @layout.nearest_on_canvas(built)
  claim if measured.is_like(truth) and measured.is_like(built) {
    result
      == (not @has_stray_reading_spec(measured, truth, built)
        or (on_canvas != built and @is_close_spec(measured, on_canvas)))
  }

  // Each reading is within tolerance of its true place, or of where its rule leads.
  if not @has_stray_reading(measured, @true_place(step), built) { return true }

  // Its rule leads off the canvas, and it's within tolerance of the nearest place on it.
  nearest = @layout.nearest_on_canvas(built)
  nearest != built and @is_close(measured, nearest)
}

// A horizontal or vertical line that's read at both ends.
fn Sheet.excuses_span(self, step: Size, measured: Place, built: Place) -> Bool {
  spec truth = @true_place(step)
  spec on_canvas = @layout.nearest_on_canvas(built)
  claim if measured.is_like(truth) and measured.is_like(built) {
    result
      == (not @has_stray_reading_spec(measured, truth, built)
        or (on_canvas != built and not @has_stray_reading_spec(measured, truth, on_canvas)))
  }

  // Each end is within tolerance of its true place, or of where its rule leads.
  place = @true_place(step)
  if not @has_stray_reading(measured, place, built) { return true }

  // The same, with an end that's led off the canvas taken to be led to the nearest corner.
  nearest = @layout.nearest_on_canvas(built)
  nearest != built and not @has_stray_reading(measured, place, nearest)
}

// A joining line or its image. Each excuse may hold either way round.
fn Sheet.excuses_joining_line(
  self,
  step: Size,
  measured: Place,
  built: Place,
  sources: [Place],
) -> Bool {
  spec on_canvas = @layout.nearest_on_canvas(built)
  spec is_stopped = (on_canvas != built or @is_image_near_edge(step, built))
    and (@stops_at_edge(measured, built, on_canvas)
      or @stops_at_edge(measured.reversed(), built, on_canvas))
  claim if is_stopped { result }
  claim if measured is :segment(_) and @true_place(step) is :segment(_) and built is :segment(_) {
    result
      == (is_stopped or any truth in @true_ways(step, sources) {
        not @strays_both_ways_spec(measured, truth, built)
      })
  }

  // Its rule leads off the canvas, or for an image to within 0.2 mm of an edge, and it stops there.
  nearest = @layout.nearest_on_canvas(built)
  if nearest != built or @is_image_near_edge(step, built) {
    if @stops_at_edge(measured, built, nearest) { return true }
    if @stops_at_edge(measured.reversed(), built, nearest) { return true }
  }

  // Each reading is within tolerance of its true place, or of where its rule leads.
  @true_ways(step, sources).any(truth => not @strays_both_ways(measured, truth, built))
}

// The point where two lines cross.
fn Sheet.excuses_crossing(self, step: Size, measured: Place, sources: [Place]) -> Bool {
  require @is_crossing(step)

  spec can_be_marked = @built_from(step, sources) is some(meeting)
    and @is_close_spec(meeting, @layout.nearest_on_canvas(meeting))
  claim if not can_be_marked { result }
  claim if can_be_marked
      and @built_from(step, sources) is some(meeting)
      and measured is :point(point) {
    result
      == (@is_close_spec(measured, meeting)
        or @is_close_spec(measured, @layout.nearest_on_canvas(meeting))
        or not @is_off_a_line_spec(step, point, sources))
  }

  // Its lines, as measured, are parallel or meet more than the tolerance beyond an edge.
  built = @built_from(step, sources) else return true
  nearest = @layout.nearest_on_canvas(built)
  if not @is_close(built, nearest) { return true }

  // It's within tolerance of where they meet, or of the nearest place to that on the canvas.
  if @is_close(measured, built) or @is_close(measured, nearest) { return true }

  // It's within tolerance of both its lines. Going only by where they meet would blame the
  // apprentice for the ruler's rounding, which a shallow angle magnifies.
  not @is_off_a_line(step, measured, sources)
}

// The rest is what those four ask, beginning with what all but a crossing do.

// Whether some reading is out of tolerance of both places.
fn Sheet.has_stray_reading(self, measured: Place, truth: Place, built: Place) -> Bool {
  claim if @is_close_spec(measured, built) { not result }
  claim if measured.is_like(truth) and measured.is_like(built) {
    result == @has_stray_reading_spec(measured, truth, built)
  }

  (right, faithful, tolerance) = (truth.coordinates(), built.coordinates(), @tolerance())
  proof if measured.is_like(truth) { compares_alike(@layout, measured, truth, tolerance.value()) }
  proof if measured.is_like(built) { compares_alike(@layout, measured, built, tolerance.value()) }
  any at, reading in measured.coordinates() {
    not reading.is_near(right[at], tolerance) and not reading.is_near(faithful[at], tolerance)
  }
}

spec fn Sheet.has_stray_reading_spec(self, measured: Place, one: Place, other: Place) -> Bool {
  any_strays(@layout.xs(measured), @layout.xs(one), @layout.xs(other), @tolerance_mm())
    or any_strays(@layout.ys(measured), @layout.ys(one), @layout.ys(other), @tolerance_mm())
}

spec fn any_strays(readings: [Ratio], one: [Ratio], other: [Ratio], distance: Ratio) -> Bool {
  one.size == readings.size and other.size == readings.size and any at, reading in readings {
    not reading.is_near(one[at], distance) and not reading.is_near(other[at], distance)
  }
}

// For a joining line or its image.

// Whether it has a stray reading, whichever end is taken as its start.
fn Sheet.strays_both_ways(self, measured: Place, truth: Place, built: Place) -> Bool {
  claim if @is_close_spec(measured, built) { not result }
  claim if measured is :segment(_) and truth is :segment(_) and built is :segment(_) {
    result == @strays_both_ways_spec(measured, truth, built)
  }

  @has_stray_reading(measured, truth, built)
    and @has_stray_reading(measured.reversed(), truth, built)
}

spec fn Sheet.strays_both_ways_spec(self, line: Place, one: Place, other: Place) -> Bool {
  opaque
  @has_stray_reading_spec(line, one, other) and @has_stray_reading_spec(line.reversed(), one, other)
}

// Where it belongs, with its ends in the order that its rule leads to them. Each reading is
// explained by itself, so in the other order, a copy could pass for an image. An original is taken
// the way round that's nearer its true direction, and on a tie both ways.
fn Sheet.true_ways(self, step: Size, sources: [Place]) -> List<Place> {
  spec place = @true_place(step)
  claim result == [place] or result == [place.reversed()] or result == [place, place.reversed()]

  (truth, targets) = (@true_place(step), @construction.targets)
  [:segment(original), _] = sources else return [truth]
  belongs = @as_ruled(targets[targets[step].sources[0]].place)
  if not original.runs_with(belongs) { return [truth.reversed()] }
  if original.reversed().runs_with(belongs) { [truth, truth.reversed()] } else { [truth] }
}

// Rounded readings can lead an image's end this far onto the canvas, when it really falls off.
const edge_allowance: Mm = 0.2

// Whether it's an image, with an end that counts as led off the canvas. A joining line itself ends
// at two marks that are on the canvas, so it can always be ruled in full.
fn Sheet.is_image_near_edge(self, step: Size, built: Place) -> Bool {
  @construction.draft.steps[step].rule is :mirror(_)
    and built is :segment(line)
    and Side.all.any(edge => @is_led_off(line.start, edge) or @is_led_off(line.end, edge))
}

fn Sheet.is_led_off(self, end: Point, edge: Side) -> Bool {
  @layout.reaches(end, edge, edge_allowance)
}

// Whether each end goes as far toward `built` as the canvas allows. `nearest` is `built` with its
// ends brought onto the canvas.
fn Sheet.stops_at_edge(self, measured: Place, built: Place, nearest: Place) -> Bool {
  claim if @is_close_spec(measured, nearest) { result }

  if @is_close(measured, nearest) { return true }
  (:segment(ruled), :segment(line), :segment(held)) = (measured, built, nearest) else return false
  @end_stops_at_edge(ruled.start, line.start, held.start, line)
    and @end_stops_at_edge(ruled.end, line.end, held.end, line)
}

// It may be at the nearest place on the canvas. Or the line may be ruled until it runs off, and
// then this end is within tolerance both of the line and of an edge that `end` is led off.
fn Sheet.end_stops_at_edge(self, ruled: Point, end: Point, nearest: Point, line: Segment) -> Bool {
  tolerance = @tolerance()
  if ruled.x.is_near(nearest.x, tolerance) and ruled.y.is_near(nearest.y, tolerance) { return true }
  line.passes_square(ruled, tolerance) and Side.all.any(edge => {
    @is_led_off(end, edge) and @layout.reaches(ruled, edge, @construction.draft.tolerance_mm)
  })
}

// For a crossing.

// Whether it's out of tolerance of one of its lines: as that was measured, as it belongs, and
// wherever its rounded readings allow it to be.
fn Sheet.is_off_a_line(self, step: Size, measured: Place, lines: [Place]) -> Bool {
  claim if measured is :point(marked) { result == @is_off_a_line_spec(step, marked, lines) }

  :point(point) = measured else panic("a crossing is a point")
  any at, source in @construction.targets[step].sources {
    not @is_near_line(lines[at], point)
      and not @is_near_line(@construction.targets[source].place, point)
      and not @is_near_possible_line(lines[at], point)
  }
}

// `is_near_possible_line` has no spec, so just how much it excuses is only tested.
spec fn Sheet.is_off_a_line_spec(self, step: Size, point: Point, lines: [Place]) -> Bool {
  targets = @construction.targets
  step < targets.size and any at, source in targets[step].sources {
    at < lines.size
      and not @is_near_line_spec(lines[at], point)
      and not @is_near_line_spec(targets[source].place, point)
      and not @is_near_possible_line(lines[at], point)
  }
}

// Whether the point is within tolerance of this very line, at right angles, extended if need be.
fn Sheet.is_near_line(self, line: Place, point: Point) -> Bool {
  claim result == @is_near_line_spec(line, point)

  @as_ruled(line).passes_near(point, @tolerance())
}

spec fn Sheet.is_near_line_spec(self, line: Place, point: Point) -> Bool {
  opaque
  line.as_segment(@construction.frame.corner) is some(ruled)
    and ruled.is_within(@tolerance().value(), point)
}

// The same, of any line that a measured joining line's readings could have been rounded from. It's
// false for other kinds of line, which are never extended.
fn Sheet.is_near_possible_line(self, line: Place, point: Point) -> Bool {
  line is :segment(measured)
    and rounding.may_pass_near(@layout, measured, point, @construction.draft.tolerance_mm)
}
