// How far a grid has come, what to do next, and what a redraw covers. This module knows which step
// is built from which, and no geometry.
import server/store
import ./canvas { Position }
import ./construction { Construction }

// An `erased` step was drawn once, and waits to be redrawn. A `drawn` one isn't measured yet.
pub type Mark = blank | erased | drawn | in_place(Position) | misplaced(Position)

pub fn Mark.is_on_canvas(self) -> Bool { self is not :blank and self is not :erased }

pub fn Mark.position(self) -> Position? {
  match self {
    :in_place(position) | :misplaced(position) => position
    :blank | :erased | :drawn => none
  }
}

pub data Link { sources: List<Size>, is_checked: Bool }

pub type Board {
  pub readonly links: List<Link>,
  pub readonly marks: List<Mark>,

  // By step, the first reading that was out of tolerance, once another has taken its place.
  pub readonly replaced: Map<Size, Position> = Map(),
}
  claim @marks.size == @links.size
  claim is_ordered(@links)
  claim every step, _ in @replaced { step < @marks.size and @marks[step].is_on_canvas() }

  // Nothing is left on the canvas without what it was built from.
  claim every step, link in @links {
    if @marks[step].is_on_canvas() {
      every source in link.sources { @marks[source].is_on_canvas() }
    }
  }

  claim every method { identical(@links, old @links) }
  claim every method { @records_corrections(old self) }

pub Board is store.Row
pub Board is Equal

fn is_ordered(links: [Link]) -> Bool {
  every step, link in links { link.sources.all(source => source < step) }
}

// Whether `step` is `base`, or was built from it through any number of other steps.
pub spec fn rests_on(links: [Link], step: Int, base: Int) -> Bool {
  decreases max(step, 0)

  step == base
    or (0 <= step < links.size
      and any source in links[step].sources { source < step and rests_on(links, source, base) })
}

pub spec fn Board.is_on_canvas(self, step: Int) -> Bool {
  0 <= step < @marks.size and @marks[step].is_on_canvas()
}

// The step's first reading that was out of tolerance, whether or not it has been replaced.
pub spec fn Board.first_failure(self, step: Size) -> Position? {
  if @replaced.get(step) is some(first) { return first }
  if step < @marks.size and @marks[step] is :misplaced(position) { position } else { none }
}

// Whether each line on the canvas has gained a replaced reading just if its first failed one has
// given way to a different one, and otherwise has what it had in `before`.
pub spec fn Board.records_corrections(self, before: Board) -> Bool {
  every step, was in before.marks {
    if @is_on_canvas(step) {
      if was is :misplaced(first) and @marks[step] != was and not before.replaced.has(step) {
        @replaced.get(step) == first
      } else {
        @replaced.get(step) == before.replaced.get(step)
      }
    }
  }
}

pub fn Board.new(construction: Construction) -> Board {
  claim result.links.size == construction.targets.size
  claim every step, link in result.links { link.sources == construction.targets[step].sources }
  claim every step, link in result.links { link.is_checked == construction.draft.steps[step].check }
  claim every mark in result.marks { mark is :blank }

  links = List.filled_by(construction.targets.size, step => Link {
    sources: construction.targets[step].sources,
    is_checked: construction.draft.steps[step].check,
  })

  Board { marks: List.filled(links.size, Mark.blank), links }
}

// A `check` is a measurement that the teacher asked for, or one of those that end the grid. A
// `trace` is one that follows an error back.
pub type Task = draw(Size) | check(Size) | trace(Size) | redraw(Size) | finished

pub fn Board.task(self) -> Task {
  claim (result is :finished) == @is_finished()
  claim if result is :draw(step) {
    step < @marks.size
      and not @marks[step].is_on_canvas()
      and (every earlier in 0..step { @marks[earlier].is_on_canvas() })
      and (every mark in @marks { mark is not :misplaced(_) })
  }

  // Nothing more is drawn while a check that the teacher asked for is still to be made.
  claim if result is :draw(_) {
    every step, mark in @marks { not (mark is :drawn and @links[step].is_checked) }
  }

  claim if result is :check(step) | :trace(step) { step < @marks.size and @marks[step] is :drawn }

  // Tracing only asks about lines that a misplaced one was built from.
  claim if result is :trace(step) { @is_under_error(step) }

  // The line to redraw is misplaced, and all that it was built from has been measured in place.
  claim if result is :redraw(step) {
    step < @marks.size and @marks[step] is :misplaced(_) and every base in 0..step {
      if rests_on(@links, step, base) { @marks[base] is :in_place(_) }
    }
  }

  claim if result is :redraw(step) {
    every earlier in 0..step { @marks[earlier] is not :misplaced(_) }
  }

  // No error is judged until all that it could have come from has been measured.
  claim if result is :redraw(_) {
    every step, mark in @marks {
      if mark is :misplaced(_) {
        every base in 0..step {
          if rests_on(@links, step, base) { @marks[base].position() is not none }
        }
      }
    }
  }

  if @marks.find_where(mark => mark is :misplaced(_)) is some(first) {
    return if @unmeasured_suspect() is some(step) { :trace(step) } else { :redraw(first) }
  }

  for step, mark in @marks {
    if mark is :drawn and @links[step].is_checked { return :check(step) }
  }

  if @marks.find_where(mark => not mark.is_on_canvas()) is some(step) { return :draw(step) }
  if @marks.find_where(mark => mark is :drawn) is some(step) { return :check(step) }
  :finished
}

pub fn Board.is_finished(self) -> Bool { @marks.all(mark => mark is :in_place(_)) }

// Whether some misplaced step rests on this one.
spec fn Board.is_under_error(self, base: Int) -> Bool {
  any step, mark in @marks { mark is :misplaced(_) and rests_on(@links, step, base) }
}

// Returns the latest unmeasured step that a misplaced one rests on. It doesn't stop at a step
// that's in place, since halfway between a misplaced line and a good one can be within tolerance.
fn Board.unmeasured_suspect(self) -> Size? {
  claim if result is some(step) { step < @marks.size and @marks[step] is :drawn }
  claim if result is some(step) { @is_under_error(step) }
  claim if result is none {
    every step, mark in @marks {
      if mark is :misplaced(_) {
        every base in 0..step {
          if rests_on(@links, step, base) { @marks[base].position() is not none }
        }
      }
    }
  }

  var is_suspect = @marks.map(mark => mark is :misplaced(_))
  for step in reverse 0..@marks.size {
    invariant is_suspect.size == @marks.size
    invariant every at, mark in @marks {
      if mark is :misplaced(_) { is_suspect[at] }
    }

    invariant every done in step..@marks.size {
      if is_suspect[done] {
        @marks[done] is not :drawn and @links[done].sources.all(source => is_suspect[source])
      }
    }

    invariant every at, mark in @marks {
      if is_suspect[at] { mark.is_on_canvas() }
    }

    invariant every at in 0..@marks.size {
      if is_suspect[at] { @is_under_error(at) }
    }

    if not is_suspect[step] { continue }
    if @marks[step] is :drawn { return step }
    prove every source in @links[step].sources { @is_under_error(source) } by {
      suspects_source(self, step, source)
    }

    for source in @links[step].sources { is_suspect[source] = true }
  }

  prove every step in 0..@marks.size {
    every base in 0..step {
      if is_suspect[step] and rests_on(@links, step, base) { is_suspect[base] }
    }
  } by {
    reaches_bases(@links, is_suspect, step, base)
  }

  none
}

proof fn suspects_source(board: Board, base: Int, source: Size) {
  require 0 <= base < board.links.size,
    board.links[base].sources.has(source),
    board.is_under_error(base)
  claim board.is_under_error(source)

  prove every step in 0..board.marks.size {
    if rests_on(board.links, step, base) { rests_on(board.links, step, source) }
  } by {
    rests_on_source(board.links, step, base, source)
  }
}

proof fn rests_on_source(links: [Link], step: Int, base: Int, source: Size) {
  require source < base < links.size, links[base].sources.has(source)
  claim if rests_on(links, step, base) { rests_on(links, step, source) }
  decreases max(step, 0)

  if step != base and 0 <= step < links.size {
    prove every next in links[step].sources {
      if next < step and rests_on(links, next, base) { rests_on(links, next, source) }
    } by {
      if next < step { rests_on_source(links, next, base, source) }
    }
  }
}

// A set of steps that has each one's sources has all that they rest on.
proof fn reaches_bases(links: [Link], chosen: [Bool], step: Int, base: Int) {
  require chosen.size == links.size, 0 <= step < links.size, 0 <= base < links.size
  require every at, link in links {
    if chosen[at] {
      every source in link.sources { source < at and chosen[source] }
    }
  }

  claim if chosen[step] and rests_on(links, step, base) { chosen[base] }
  decreases step

  prove every source in links[step].sources {
    if source < step and chosen[source] and rests_on(links, source, base) { chosen[base] }
  } by {
    if source < step { reaches_bases(links, chosen, source, base) }
  }
}

// Returns false unless drawing this step is the next task.
pub fn Board.draw(edit self, step: Size) -> Bool {
  claim result == ((old self).task() == :draw(step))
  claim @marks == if result { (old @marks).with_item_at(step, :drawn) } else { old @marks }

  if @task() != :draw(step) { return false }
  @marks[step] = :drawn
  true
}

// Any step that's on the canvas may be measured, or measured again. Returns false for another.
pub fn Board.measure(edit self, step: Size, position: Position, is_in_place: Bool) -> Bool {
  spec mark = if is_in_place { Mark.in_place(position) } else { Mark.misplaced(position) }
  claim result == (old @marks)[step].is_on_canvas()
  claim @marks == if result { (old @marks).with_item_at(step, mark) } else { old @marks }

  was = @marks[step]
  if not was.is_on_canvas() { return false }
  @marks[step] = if is_in_place { :in_place(position) } else { :misplaced(position) }
  if was is :misplaced(failed) and @marks[step] != was and not @replaced.has(step) {
    @replaced[step] = failed
  }

  true
}

// For each step, whether a redraw of `faulty` covers it.
pub fn Board.covered_by(self, faulty: Size) -> List<Bool> {
  claim result.size == @marks.size
  claim every step, is_covered in result {
    is_covered == (@marks[step].is_on_canvas() and rests_on(@links, step, faulty))
  }

  var covered = List<Bool>()
  for step, link in @links {
    is_affected = step == faulty or link.sources.any(source => covered[source])
    covered.push(is_affected and @marks[step].is_on_canvas())
  }

  covered
}

// Whether this is `before` with the faulty step and what was built from it erased, and every other
// step as it was.
pub spec fn Board.is_erased_from(self, before: Board, faulty: Int) -> Bool {
  identical(@links, before.links) and every step, mark in before.marks {
    @marks[step]
      == if mark.is_on_canvas() and rests_on(@links, step, faulty) { Mark.erased } else { mark }
  }
}

pub fn Board.erase(edit self, faulty: Size) {
  claim @is_erased_from(old self, faulty)

  covered = @covered_by(faulty)
  @replaced.retain((step, _) => not covered[step])
  @marks =
    List.filled_by(covered.size, step => if covered[step] { Mark.erased } else { @marks[step] })
}
