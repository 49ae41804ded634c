// The ways in which a teacher can define a line or a point from earlier ones.
import json { Json }
import ./fraction { Fraction }
import ./geometry { Place, Point, Segment }
import ./ratio { Ratio, whole }

pub type Name = Text
  where 1 <= it.char_count() <= 60 and not it.is_blank(), "must have 1 to 60 characters"

pub type Amount = Fraction where it.is_positive(), "must be more than 0"

// A length in the school's own units, such as 1 tala and 4 angula.
pub type Length = Map<Name, Amount> where not it.is_empty(), "must name a unit"

// The rectangle that a construction fills, from the origin to `corner`. `units` has the size of
// each unit, on the same scale.
pub data Frame { units: Map<Name, Amount>, corner: Point }

pub type Side = top | bottom | left | right
pub type Direction = up | down | left | right

pub data Edge { side: Side }
pub data Offset { from: Name, direction: Direction, distance: Length }
pub data Between { from: Name, to: Name, part: Amount }
pub data Mirror { of: Name, across: Name }
pub data Crossing { of: Name, over: Name }
pub data Join { from: Name, to: Name }
pub data Through { through: Name }

pub type Rule =
  | edge(Edge)
  | offset(Offset)
  | between(Between)
  | mirror(Mirror)
  | crossing(Crossing)
  | join(Join)
  | horizontal(Through)
  | vertical(Through)

pub Rule is Json { tag = :member("kind") }

// Why a rule gives no place.
pub table Flaw    | reason: Literal {
  unknown_unit    | "uses a unit that isn't one of this construction's"
  wrong_direction | "must move a horizontal line up or down, a vertical line left or right, or a point"
  not_alike       | "must lie between two points, two horizontal lines or two vertical lines"
  not_between     | "must have a part that's less than 1"
  wrong_axis      | "must mirror left to right across a vertical line, or top to bottom across a horizontal one"
  no_crossing     | "must name two lines that cross at one point"
  not_two_points  | "must join two points that are apart"
  not_a_point     | "must pass through a point"
}

// The names of the steps that this one is built from.
pub fn Rule.sources(self) -> List<Name> {
  match self {
    :edge(_) => []
    :offset(Offset { from, .. }) => [from]
    :between(Between { from, to, .. }) | :join(Join { from, to }) => [from, to]
    :mirror(Mirror { of, across }) => [of, across]
    :crossing(Crossing { of, over }) => [of, over]
    :horizontal(Through { through }) | :vertical(Through { through }) => [through]
  }
}

// Each amount times the size of its unit, added up.
pub spec fn exact_size(parts: [MapEntry<Name, Amount>], units: Map<Name, Amount>) -> Ratio {
  last = parts.last() else return whole(0)
  size = if units.get(last.key) is some(unit) { unit.value() } else { whole(0) }
  exact_size(parts[..parts.size - 1], units).plus(last.value.value().times(size))
}

pub fn size_of(length: Length, units: Map<Name, Amount>) -> Fraction {
  claim succeeds == every unit, _ in length { units.has(unit) }
  claim if succeeds { result.value() == exact_size(length.entry_list(), units) }

  var total = Fraction(0)
  for unit, amount in length {
    size = units.get(unit) else fail Flaw.unknown_unit
    total = total.plus(amount.times(size))
  }

  total
}

// What each kind of rule means.
pub spec fn Rule.leads_to(self, place: Place, frame: Frame, sources: [Place]) -> Bool {
  opaque
  match (self, sources) {
    (:edge(Edge { side }), _) => match side {
      :top => place is :horizontal(y) and y.value() == whole(0)
      :bottom => place == :horizontal(frame.corner.y)
      :left => place is :vertical(x) and x.value() == whole(0)
      :right => place == :vertical(frame.corner.x)
    }
    (:offset(Offset { direction, distance, .. }), [from, ..]) =>
      is_moved(place, from, direction, exact_size(distance.entry_list(), frame.units))
    (:between(Between { part, .. }), [from, to, ..]) => place.is_part_way(from, to, part.value())
    (:mirror(_), [of, across, ..]) => place.is_image(of, across)
    (:crossing(_), [of, over, ..]) => place is :point(point)
      and of.passes_through(point, frame.corner)
      and over.passes_through(point, frame.corner)
    (:join(_), [:point(start), :point(end)]) => place == :segment(Segment { start, end })
    (:horizontal(_), [:point(point), ..]) => place == :horizontal(point.y)
    (:vertical(_), [:point(point), ..]) => place == :vertical(point.x)
    else => false
  }
}

// Where this rule leads from `sources`, which are the places of its `sources()`.
pub fn Rule.place(self, frame: Frame, sources: [Place]) -> Place {
  claim if succeeds { @leads_to(result, frame, sources) }

  match self {
    :edge(Edge { side }) => match side {
      :top => :horizontal(Fraction(0))
      :bottom => :horizontal(frame.corner.y)
      :left => :vertical(Fraction(0))
      :right => :vertical(frame.corner.x)
    }
    :offset(Offset { direction, distance, .. }) =>
      moved(sources[0], direction, size_of(distance, frame.units))
    :between(Between { part, .. }) => {
      if Fraction(1).is_at_most(part) { fail Flaw.not_between }
      sources[0].toward(sources[1], part) else fail Flaw.not_alike
    }
    :mirror(_) => sources[0].mirrored(sources[1]) else fail Flaw.wrong_axis
    :crossing(_) => :point(crossing(frame, sources[0], sources[1]) else fail Flaw.no_crossing)
    :join(_) => match sources {
      [:point(start), :point(end)] => :segment(Segment { start, end })
      else => fail Flaw.not_two_points
    }
    :horizontal(_) => :horizontal(point_at(sources[0]).y)
    :vertical(_) => :vertical(point_at(sources[0]).x)
  }
}

// Whether `to` is that far from `from` in that direction, and hasn't moved in any other.
pub spec fn is_moved(to: Place, from: Place, direction: Direction, distance: Ratio) -> Bool {
  (xs, ys) = (from.xs(), from.ys())
  from is not :segment(_) and match direction {
    :up => ys.size > 0 and to.xs() == xs and to.ys() == ys.map(y => y.minus(distance))
    :down => ys.size > 0 and to.xs() == xs and to.ys() == ys.map(y => y.plus(distance))
    :left => xs.size > 0 and to.ys() == ys and to.xs() == xs.map(x => x.minus(distance))
    :right => xs.size > 0 and to.ys() == ys and to.xs() == xs.map(x => x.plus(distance))
  }
}

fn moved(from: Place, direction: Direction, distance: Fraction) -> Place {
  claim if succeeds { is_moved(result, from, direction, distance.value()) }

  is_point = from is :point(_)
  match direction {
    :up if is_point or from.is_horizontal() => from.map(x => x, y => y.minus(distance))
    :down if is_point or from.is_horizontal() => from.map(x => x, y => y.plus(distance))
    :left if is_point or from.is_vertical() => from.map(x => x.minus(distance), y => y)
    :right if is_point or from.is_vertical() => from.map(x => x.plus(distance), y => y)
    else => fail Flaw.wrong_direction
  }
}

fn crossing(frame: Frame, first: Place, second: Place) -> Point? {
  claim if result is some(point) {
    first.passes_through(point, frame.corner) and second.passes_through(point, frame.corner)
  }

  (try first.as_segment(frame.corner)).crossing(try second.as_segment(frame.corner))
}

fn point_at(place: Place) -> Point {
  :point(point) = place else fail Flaw.not_a_point
  point
}
