// A construction laid out on one canvas, and how a measured line is judged there.
import ./canvas { Canvas, Layout, Position }
import ./construction { Construction }
import ./fraction { Fraction }
import ./geometry { Place }

pub data Sheet { construction: read Construction, layout: Layout }

pub fn Sheet.on(construction: Construction, canvas: Canvas) -> Sheet {
  Sheet { construction, layout: Layout(canvas, construction.frame.corner) }
}

pub fn Sheet.name(self, step: Size) -> Str { @construction.draft.steps[step].name }

// Where the step belongs, for display. Nothing is judged against this, since it's rounded.
pub fn Sheet.should_be(self, step: Size) -> Position { @layout.position(@true_place(step)) }

// Fails with a 400 if the step can't have been measured there.
pub fn Sheet.measured_place(self, step: Size, position: Position) -> Place {
  @layout.place(position, like: @true_place(step))
}

// Whether each reading is within tolerance of the teacher's proportions.
pub fn Sheet.is_in_place(self, step: Size, measured: Place) -> Bool {
  @is_close(measured, @true_place(step))
}

// Whether the step has an error that its sources don't explain. `sources` is where they really are
// on the canvas, so a line that was built faithfully from a misplaced one has no error of its own.
pub fn Sheet.has_own_error(self, step: Size, measured: Place, sources: [Place]) -> Bool {
  claim if @is_in_place(step, measured) { not result }
  claim if @built_from(step, sources) is some(built) and @is_close(measured, built) { not result }

  if @is_in_place(step, measured) { return false }
  if @is_crossing(step) {
    return @misses_a_line(step, measured, sources)
      and not (@built_from(step, sources) is some(meeting) and @is_close(measured, meeting))
  }

  built = @built_from(step, sources)
    else panic("only a crossing depends on where its sources are, and not just on their kinds")
  (truth, faithful) = (@true_place(step).coordinates(), built.coordinates())
  tolerance = @tolerance()
  any at, reading in measured.coordinates() {
    not reading.is_near(truth[at], tolerance) and not reading.is_near(faithful[at], tolerance)
  }
}

fn Sheet.is_close(self, measured: Place, expected: Place) -> Bool {
  (coordinates, tolerance) = (expected.coordinates(), @tolerance())
  every at, reading in measured.coordinates() { reading.is_near(coordinates[at], tolerance) }
}

fn Sheet.is_crossing(self, step: Size) -> Bool {
  @construction.draft.steps[step].rule is :crossing(_)
}

// Where the step's rule leads from these places. It's none for a crossing of lines that don't meet.
fn Sheet.built_from(self, step: Size, sources: [Place]) -> Place? {
  @construction.draft.steps[step].rule.place(@construction.frame, sources) catch _ { return none }
}

// A crossing is also judged by how far it is from each line. Going only by where the measured lines
// meet would blame the apprentice for the ruler's rounding, which a shallow angle magnifies.
fn Sheet.misses_a_line(self, step: Size, measured: Place, lines: [Place]) -> Bool {
  :point(point) = measured else panic("a crossing is a point")
  for at, source in @construction.targets[step].sources {
    is_on_it = [lines[at], @true_place(source)].any(place => {
      line = place.as_segment(@construction.frame.corner) else panic("a crossing is of lines")
      line.passes_near(point, @tolerance())
    })

    if not is_on_it { return true }
  }

  false
}

fn Sheet.true_place(self, step: Size) -> read Place { @construction.targets[step].place }

fn Sheet.tolerance(self) -> Fraction { @layout.in_units(@construction.draft.tolerance_mm) }
