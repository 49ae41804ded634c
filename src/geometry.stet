// Lines and points at exact positions. As on a canvas, x runs to the right and y runs down.
import ./fraction { Fraction }
import ./ratio {
  Ratio, commutes, cramers_rule, ends_meet, scales, sums, undoes, whole, zero_and_one,
}

pub data Point { x: Fraction, y: Fraction }

// A straight line that's ruled from one point to another, and no further.
pub data Segment { start: Point, end: Point }

// Where a line or a point lies. A span is a horizontal or vertical line that's known at both edges
// of a canvas, and so may be tilted. It starts at the left or top edge, and ends at the other. Only
// a Layout makes one, so a construction's own places are never spans.
pub type Place =
  | horizontal(Fraction)
  | vertical(Fraction)
  | point(Point)
  | segment(Segment)
  | horizontal_span(Segment)
  | vertical_span(Segment)

pub fn Place.is_span(self) -> Bool { self is :horizontal_span(_) | :vertical_span(_) }
pub fn Place.is_horizontal(self) -> Bool { self is :horizontal(_) | :horizontal_span(_) }
pub fn Place.is_vertical(self) -> Bool { self is :vertical(_) | :vertical_span(_) }

pub fn Point.plus(self, other: Point) -> Point {
  Point { x: @x.plus(other.x), y: @y.plus(other.y) }
}

pub fn Point.minus(self, other: Point) -> Point {
  Point { x: @x.minus(other.x), y: @y.minus(other.y) }
}

pub fn Point.times(self, factor: Fraction) -> Point {
  Point { x: @x.times(factor), y: @y.times(factor) }
}

fn Point.cross(self, other: Point) -> Fraction { @x.times(other.y).minus(@y.times(other.x)) }
fn Point.dot(self, other: Point) -> Fraction { @x.times(other.x).plus(@y.times(other.y)) }
fn Point.length_squared(self) -> Fraction { @x.times(@x).plus(@y.times(@y)) }

// The numbers that fix this place.
pub fn Place.coordinates(self) -> List<Fraction> {
  match self {
    :horizontal(y) => [y]
    :vertical(x) => [x]
    :point(point) => [point.x, point.y]
    :segment(Segment { start, end }) => [start.x, start.y, end.x, end.y]
    :horizontal_span(Segment { start, end }) => [start.y, end.y]
    :vertical_span(Segment { start, end }) => [start.x, end.x]
  }
}

// Returns this place with each of its x and y coordinates replaced.
pub fn Place.map(self, new_x: fn(Fraction) -> Fraction, new_y: fn(Fraction) -> Fraction) -> Place {
  match self {
    :horizontal(y) => :horizontal(new_y(y))
    :vertical(x) => :vertical(new_x(x))
    :point(point) => :point(Point { x: new_x(point.x), y: new_y(point.y) })
    :segment(line) => :segment(line.map(new_x, new_y))
    :horizontal_span(line) => :horizontal_span(line.map(new_x, new_y))
    :vertical_span(line) => :vertical_span(line.map(new_x, new_y))
  }
}

fn Segment.map(self, new_x: fn(Fraction) -> Fraction, new_y: fn(Fraction) -> Fraction) -> Segment {
  Segment {
    start: Point { x: new_x(@start.x), y: new_y(@start.y) },
    end: Point { x: new_x(@end.x), y: new_y(@end.y) },
  }
}

pub spec fn are_within(numbers: [Ratio], limit: Ratio) -> Bool {
  every number in numbers { whole(0).is_at_most(number) and number.is_at_most(limit) }
}

// Whether this lies between the origin and `corner`, edges included.
pub fn Place.is_inside(self, corner: Point) -> Bool {
  claim if corner.x.is_positive() and corner.y.is_positive() {
    result == (are_within(@xs(), corner.x.value()) and are_within(@ys(), corner.y.value()))
  }

  shares = @map(x => share_of(x, corner.x), y => share_of(y, corner.y)).coordinates()
  shares.all(share => share.is_between(Fraction(0), Fraction(1)))
}

fn share_of(number: Fraction, limit: Fraction) -> Fraction {
  claim if limit.is_positive() {
    whole(0).is_at_most(result.value()) == whole(0).is_at_most(number.value())
      and result.value().is_at_most(whole(1)) == number.value().is_at_most(limit.value())
  } by {
    scales(whole(0), result.value(), limit.value())
    scales(result.value(), whole(1), limit.value())
    zero_and_one(limit.value())
  }

  number.over(limit)
}

// The exact x of each of its points or upright lines, and the same for y.
pub spec fn Place.xs(self) -> [Ratio] {
  match self {
    :horizontal(_) | :horizontal_span(_) => []
    :vertical(x) => [x.value()]
    :point(point) => [point.x.value()]
    :segment(line) | :vertical_span(line) => [line.start.x.value(), line.end.x.value()]
  }
}

pub spec fn Place.ys(self) -> [Ratio] {
  match self {
    :horizontal(y) => [y.value()]
    :vertical(_) | :vertical_span(_) => []
    :point(point) => [point.y.value()]
    :segment(line) | :horizontal_span(line) => [line.start.y.value(), line.end.y.value()]
  }
}

// Whether both are points, or both are the same kind of line.
pub spec fn Place.is_like(self, other: Place) -> Bool {
  @xs().size == other.xs().size and @ys().size == other.ys().size
}

// Whether this has gone `part` of the way from `from` to `to`, in each coordinate.
pub spec fn Place.is_part_way(self, from: Place, to: Place, part: Ratio) -> Bool {
  @is_like(from)
    and @is_like(to)
    and (every at, x in @xs() {
      x.minus(from.xs()[at]) == to.xs()[at].minus(from.xs()[at]).times(part)
    })
    and (every at, y in @ys() {
      y.minus(from.ys()[at]) == to.ys()[at].minus(from.ys()[at]).times(part)
    })
}

// Whether this is as far beyond the axis as `of` is short of it, and level with it.
pub spec fn Place.is_image(self, of: Place, axis: Place) -> Bool {
  @is_like(of) and match axis {
    :vertical(line) => @ys() == of.ys() and are_opposite(@xs(), of.xs(), line.value())
    :horizontal(line) => @xs() == of.xs() and are_opposite(@ys(), of.ys(), line.value())
    :vertical_span(_) | :horizontal_span(_) if of.is_span() => @is_like(axis)
      and are_opposite_ends(@xs(), of.xs(), axis.xs())
      and are_opposite_ends(@ys(), of.ys(), axis.ys())
    :vertical_span(_) | :horizontal_span(_) => match (self, of) {
      (:point(image), :point(point)) => image.is_image(point, axis)
      (:segment(image), :segment(line)) =>
        image.start.is_image(line.start, axis) and image.end.is_image(line.end, axis)
      else => false
    }
    else => false
  }
}

// Whether going parallel to the canvas's edges from `of` reaches the span, and going as far again
// reaches this point.
spec fn Point.is_image(self, of: Point, span: Place) -> Bool {
  opaque
  match span {
    :vertical_span(line) => @y == of.y and any part: Ratio {
      middle = along(line.start.x, line.end.x, part)
      along(line.start.y, line.end.y, part) == of.y.value()
        and @x.value().minus(middle) == middle.minus(of.x.value())
    }
    :horizontal_span(line) => @x == of.x and any part: Ratio {
      middle = along(line.start.y, line.end.y, part)
      along(line.start.x, line.end.x, part) == of.x.value()
        and @y.value().minus(middle) == middle.minus(of.y.value())
    }
    else => false
  }
}

spec fn along(from: Fraction, to: Fraction, part: Ratio) -> Ratio {
  from.value().plus(to.value().minus(from.value()).times(part))
}

spec fn are_opposite_ends(ours: [Ratio], theirs: [Ratio], middles: [Ratio]) -> Bool {
  ours.size == theirs.size
    and ours.size == middles.size
    and every at, one in ours { one.minus(middles[at]) == middles[at].minus(theirs[at]) }
}

spec fn are_opposite(ours: [Ratio], theirs: [Ratio], middle: Ratio) -> Bool {
  ours.size == theirs.size
    and every at, one in ours { one.minus(middle) == middle.minus(theirs[at]) }
}

fn part_way(from: Fraction, to: Fraction, part: Fraction) -> Fraction {
  spec way = to.value().minus(from.value()).times(part.value())
  claim result.value().minus(from.value()) == way by { undoes(from.value(), way) }

  from.plus(to.minus(from).times(part))
}

fn reflected(of: Fraction, middle: Fraction) -> Fraction {
  claim result.value().minus(middle.value()) == middle.value().minus(of.value()) by {
    sums(middle.value(), middle.value(), of.value())
    undoes(middle.value(), middle.value().minus(of.value()))
  }

  middle.plus(middle).minus(of)
}

fn Point.toward(self, other: Point, part: Fraction) -> Point {
  Point { x: part_way(@x, other.x, part), y: part_way(@y, other.y, part) }
}

fn Segment.toward(self, other: Segment, part: Fraction) -> Segment {
  Segment { start: @start.toward(other.start, part), end: @end.toward(other.end, part) }
}

// Returns the place that's `part` of the way to `other`, or none unless they're two points or two
// horizontal or vertical lines.
pub fn Place.toward(self, other: Place, part: Fraction) -> Place? {
  claim (result is not none) == (@is_like(other) and self is not :segment(_))
  claim if result is some(place) { place.is_part_way(self, other, part.value()) }

  match (self, other) {
    (:horizontal(a), :horizontal(b)) => :horizontal(part_way(a, b, part))
    (:vertical(a), :vertical(b)) => :vertical(part_way(a, b, part))
    (:point(a), :point(b)) => :point(a.toward(b, part))
    (:horizontal_span(a), :horizontal_span(b)) => :horizontal_span(a.toward(b, part))
    (:vertical_span(a), :vertical_span(b)) => :vertical_span(a.toward(b, part))
    else => none
  }
}

// Returns none unless `axis` is a horizontal or vertical line that moves this kind of place.
pub fn Place.mirrored(self, axis: Place) -> Place? {
  claim if result is some(place) { place.is_image(self, axis) }

  match (self, axis) {
    (_, :vertical(at)) if not @is_horizontal() => @map(x => reflected(x, at), y => y)
    (_, :horizontal(at)) if not @is_vertical() => @map(x => x, y => reflected(y, at))
    (:horizontal_span(line), :horizontal_span(middle)) => :horizontal_span(line.opposite(middle))
    (:vertical_span(line), :vertical_span(middle)) => :vertical_span(line.opposite(middle))
    (:point(point), _) => :point(try point.mirrored(axis))
    (:segment(Segment { start, end }), _) =>
      :segment(Segment { start: try start.mirrored(axis), end: try end.mirrored(axis) })
    else => none
  }
}

// The image in a span, measured parallel to the canvas's edges. It's none for any other place.
fn Point.mirrored(self, span: Place) -> Point? {
  claim (result is not none) == span.is_span()
  claim if result is some(image) { image.is_image(self, span) }

  match span {
    :vertical_span(Segment { start, end }) => {
      part = part_at(@y, start.y, end.y)
      Point { x: reflected(@x, part_way(start.x, end.x, part)), y: @y }
    }
    :horizontal_span(Segment { start, end }) => {
      part = part_at(@x, start.x, end.x)
      Point { x: @x, y: reflected(@y, part_way(start.y, end.y, part)) }
    }
    else => none
  }
}

// What part of the way from `from` to `to` the number is.
fn part_at(number: Fraction, from: Fraction, to: Fraction) -> Fraction {
  claim along(from, to, result.value()) == number.value() by {
    undoes(number.value(), from.value())
    commutes(result.value(), to.value().minus(from.value()))
  }

  number.minus(from).over(to.minus(from))
}

fn Segment.opposite(self, middle: Segment) -> Segment {
  Segment { start: @start.opposite(middle.start), end: @end.opposite(middle.end) }
}

fn Point.opposite(self, middle: Point) -> Point {
  Point { x: reflected(@x, middle.x), y: reflected(@y, middle.y) }
}

// Whether this line has the point, as it's ruled in a frame that ends at `corner`.
pub spec fn Place.passes_through(self, point: Point, corner: Point) -> Bool {
  @as_segment(corner) is some(line) and line.has(point)
}

// Returns a line as it's ruled in a frame that reaches from the origin to `corner`, or none for a
// point.
pub fn Place.as_segment(self, corner: Point) -> Segment? {
  claim (result is none) == (self is :point(_))
  claim if result is some(segment) {
    line = Place.segment(segment)
    match self {
      :horizontal(y) =>
        line.xs() == [whole(0), corner.x.value()] and line.ys() == [y.value(), y.value()]
      :vertical(x) =>
        line.xs() == [x.value(), x.value()] and line.ys() == [whole(0), corner.y.value()]
      :horizontal_span(ends) | :vertical_span(ends) => segment == ends
      else => line == self
    }
  }

  match self {
    :horizontal(y) => Segment { start: Point { x: Fraction(0), y }, end: Point { x: corner.x, y } }
    :vertical(x) => Segment { start: Point { x, y: Fraction(0) }, end: Point { x, y: corner.y } }
    :segment(line) | :horizontal_span(line) | :vertical_span(line) => line
    :point(_) => none
  }
}

fn Segment.direction(self) -> Point { @end.minus(@start) }

pub fn Segment.reversed(self) -> Segment { Segment { start: @end, end: @start } }

// Returns a joining line from its other end, and any other place as it is.
pub fn Place.reversed(self) -> Place {
  claim match self {
    :segment(line) => result is :segment(back) and back.start == line.end and back.end == line.start
    else => result == self
  }

  :segment(line) = self else return self
  :segment(line.reversed())
}

// Whether this is at least as near `other`'s direction as it would be the other way round.
pub fn Segment.runs_with(self, other: Segment) -> Bool {
  direction = other.direction()
  @start.dot(direction).is_at_most(@end.dot(direction))
}

// Whether the point is `part` of the way along this line, which may be beyond an end.
spec fn Segment.has_at(self, point: Point, part: Ratio) -> Bool {
  point.x.value() == @start.x.value().plus(@end.x.value().minus(@start.x.value()).times(part))
    and point.y.value() == @start.y.value().plus(@end.y.value().minus(@start.y.value()).times(part))
}

pub spec fn Segment.has(self, point: Point) -> Bool {
  any part: Ratio {
    whole(0).is_at_most(part) and part.is_at_most(whole(1)) and @has_at(point, part)
  }
}

// Whether this line would have the point if it were extended.
pub spec fn Segment.points_at(self, point: Point) -> Bool {
  any part: Ratio { @has_at(point, part) }
}

// A line of no length is parallel to every other.
pub spec fn Segment.is_parallel(self, other: Segment) -> Bool {
  (across, down) = (@end.x.value().minus(@start.x.value()), @end.y.value().minus(@start.y.value()))
  across.times(other.end.y.value().minus(other.start.y.value()))
      .minus(down.times(other.end.x.value().minus(other.start.x.value())))
    == whole(0)
}

// Returns none if the two are parallel, or would only meet beyond an end.
pub fn Segment.crossing(self, other: Segment) -> Point? {
  claim if result is some(point) { @has(point) and other.has(point) }

  found = try @meeting(other)
  if found.is_ruled { found.point } else { none }
}

// Where two lines meet if they're extended, and whether both are ruled that far.
pub data Meeting { point: Point, is_ruled: Bool }

pub fn Segment.meeting(self, other: Segment) -> Meeting? {
  claim (result is none) == @is_parallel(other)
  claim if result is some(found) { @points_at(found.point) and other.points_at(found.point) }
  claim if result is some(found) and found.is_ruled { @has(found.point) and other.has(found.point) }

  (ours, theirs, gap) = (@direction(), other.direction(), other.start.minus(@start))
  turn = ours.cross(theirs)
  if turn.is_zero() { return none }
  (our_part, their_part) = (gap.cross(theirs).over(turn), gap.cross(ours).over(turn))
  is_ruled = our_part.is_between(Fraction(0), Fraction(1))
    and their_part.is_between(Fraction(0), Fraction(1))

  point = @start.plus(ours.times(our_part))
  proof {
    (u, v) = (our_part.value(), their_part.value())
    cramers_rule(
      ours.x.value(),
      ours.y.value(),
      theirs.x.value(),
      theirs.y.value(),
      gap.x.value(),
      gap.y.value(),
      u,
      v,
    )
    ends_meet(
      @start.x.value(),
      ours.x.value().times(u),
      other.start.x.value(),
      theirs.x.value().times(v),
    )
    ends_meet(
      @start.y.value(),
      ours.y.value().times(u),
      other.start.y.value(),
      theirs.y.value().times(v),
    )
    prove @has_at(point, u)
    prove other.has_at(point, v)
  }

  Meeting { point, is_ruled }
}

// Twice the area of a triangle is its base times its height, which here is the point's distance.
pub spec fn Segment.is_within(self, distance: Ratio, point: Point) -> Bool {
  (across, down) = (@end.x.value().minus(@start.x.value()), @end.y.value().minus(@start.y.value()))
  (x, y) = (point.x.value().minus(@start.x.value()), point.y.value().minus(@start.y.value()))
  if @start == @end {
    return x.squared().plus(y.squared()).is_at_most(distance.squared())
  }

  area = across.times(y).minus(down.times(x))
  area.squared().is_at_most(distance.squared().times(across.squared().plus(down.squared())))
}

// Whether this line, if it were extended, would pass within `distance` of the point. Squares are
// compared, since a length is seldom a fraction.
pub fn Segment.passes_near(self, point: Point, distance: Fraction) -> Bool {
  claim result == @is_within(distance.value(), point)

  (direction, gap, limit) = (@direction(), point.minus(@start), distance.times(distance))
  if @start == @end { return gap.length_squared().is_at_most(limit) }
  area = direction.cross(gap)
  area.times(area).is_at_most(limit.times(direction.length_squared()))
}

// Whether this line, if it were extended, would have a point that's within `distance` of this one
// in both x and y. Of that square's corners, two are furthest to either side of the line.
pub fn Segment.passes_square(self, center: Point, distance: Fraction) -> Bool {
  direction = @direction()
  reach = direction.x.abs().plus(direction.y.abs()).times(distance)
  direction.cross(center.minus(@start)).abs().is_at_most(reach)
}
