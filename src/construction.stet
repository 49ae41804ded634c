// A construction as the teacher enters it, and the checks that it has to pass.
import error
import json { Json }
import server/store
import ./canvas { Mm }
import ./fraction { Fraction }
import ./geometry { Place, Point }
import ./rule { Amount, Flaw, Frame, Length, Name, Rule }

pub const max_steps = 500
const max_units = 20

// Crossings of crossings can double the length of a fraction at each step.
const max_bits = 128

pub type Note = Text where it.char_count() <= 500

// Readings are rounded to a tenth, and a mirror image adds up four such roundings. With less
// tolerance than this, perfect work could be called a mistake.
pub type Tolerance = Mm where it >= 0.2

// If `check` is true, the apprentice measures this step as soon as it's drawn.
pub data Step is Json { name: Name, rule: Rule, check: Bool = false, note: Note = "" }

pub data Draft is Json {
  title: Name,
  units: Map<Name, Amount> where it.size <= max_units,
  width: Length,
  height: Length,
  tolerance_mm: Tolerance,
  both_ends: Bool = false,  // whether horizontal and vertical lines are read at both ends
  steps: List<Step> where 1 <= it.size <= max_steps,
}

// What a step's rule works out to. `sources` has the index of each step that the rule names.
pub data Target { sources: List<Size>, place: Place }

// A draft that has passed every check, with a target for each step. Nothing edits one.
pub type Construction {
  pub readonly draft: Draft,
  pub readonly frame: Frame,
  pub readonly targets: List<Target>,
}
  claim @targets.size == @draft.steps.size
  claim every at, target in @targets {
    every source in target.sources { source < at }
  }

pub Construction is store.Row
pub Construction is Equal

// Fails with a 400 that names the first field at fault.
pub fn Construction.new(take draft: Draft) -> Construction {
  claim if succeeds { identical(result.draft, old draft) }
  claim if succeeds {
    identical(result.frame.units, result.draft.units)
      and result.frame.corner.x == rule.size_of(result.draft.width, result.draft.units)
      and result.frame.corner.y == rule.size_of(result.draft.height, result.draft.units)
  }

  // No two steps share a name, and a step's sources are the steps that its rule names, in order.
  claim if succeeds {
    steps = result.draft.steps
    every at, step in steps {
      steps[..at].all(other => other.name != step.name)
        and are_named(result.targets[at].sources, step.rule.sources(), steps)
    }
  }

  // Each step is where its rule leads from those steps.
  claim if succeeds {
    every at, target in result.targets {
      follows_rule(result.draft.steps[at].rule, result.frame, target, result.targets)
    }
  }

  corner = Point {
    x: side_length(draft, draft.width, "width"),
    y: side_length(draft, draft.height, "height"),
  }

  frame = Frame { units: draft.units, corner }
  var targets = List<Target>()
  for at, step in draft.steps {
    invariant targets.size == at
    invariant every done, target in targets {
      target.sources.all(source => source < done)
        and follows_rule(draft.steps[done].rule, frame, target, targets)
    }

    field = "steps[{at}]"
    sources = find_sources(step, draft.steps[..at], field)
    place = step.rule.place(frame, sources.map(source => targets[source].place)) catch flaw {
      fail invalid(field, "{flaw.reason}")
    }

    check_place(place, corner, field)
    targets.push(Target { sources, place })
  }

  Construction { draft, frame, targets }
}

spec fn follows_rule(rule: Rule, frame: Frame, target: Target, targets: [Target]) -> Bool {
  rule.leads_to(target.place, frame, target.sources.map(source => targets[source].place))
}

fn invalid(field: Str, take reason: error.Sentence) -> error.Error {
  error.with_field(error.bad_request(reason, code: "bad_construction"), field)
}

fn side_length(draft: Draft, length: Length, field: Str) -> Fraction {
  size = rule.size_of(length, draft.units) catch flaw { fail invalid(field, "{flaw.reason}") }
  check_precision(size, field)
  size
}

spec fn are_named(sources: [Size], names: [Name], steps: [Step]) -> Bool {
  sources.size == names.size
    and every at, source in sources { source < steps.size and steps[source].name == names[at] }
}

fn find_sources(step: Step, earlier: [Step], field: Str) -> List<Size> {
  claim if succeeds {
    every source in result { source < earlier.size }
  }

  claim if succeeds { are_named(result, step.rule.sources(), earlier) }
  claim succeeds
    == (earlier.all(other => other.name != step.name)
      and step.rule.sources().all(name => earlier.any(other => other.name == name)))

  if earlier.any(other => other.name == step.name) {
    fail invalid(field, "has the name of an earlier step")
  }

  var sources = List<Size>()
  for name in step.rule.sources() {
    found = earlier.find_where(other => other.name == name)
    sources.push(found else fail invalid(field, "must be defined from earlier steps"))
  }

  sources
}

fn check_place(place: Place, corner: Point, field: Str) {
  for coordinate in place.coordinates() { check_precision(coordinate, field) }
  if not place.is_inside(corner) { fail invalid(field, "lies outside the width and height") }
  if place is :segment(segment) and segment.start == segment.end {
    fail invalid(field, "{Flaw.not_two_points.reason}")
  }
}

fn check_precision(number: Fraction, field: Str) {
  if number.bit_length() > max_bits {
    fail invalid(field, "needs a fraction of over {max_bits} bits")
  }
}

// Returns the index of the step that a request names, or fails with a 400.
pub fn Construction.step_named(self, name: Str) -> Size {
  claim succeeds == @draft.steps.any(step => step.name == name)
  claim if succeeds {
    result < @draft.steps.size and @draft.steps[result].name == name
  }

  @draft.steps.find_where(step => step.name == name)
    else fail error.with_field(error.bad_request("isn't a step of this construction"), "step")
}
