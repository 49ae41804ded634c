// Lines and points at exact positions. As on a canvas, x runs to the right and y runs down.
import ./fraction { Fraction }

pub data Point { x: Fraction, y: Fraction }

// A straight line that's ruled from one point to another, and no further.
pub data Segment { start: Point, end: Point }

// Where a line or a point lies.
pub type Place = horizontal(Fraction) | vertical(Fraction) | point(Point) | segment(Segment)

pub fn Point.plus(self, other: Point) -> Point {
  Point { x: @x.plus(other.x), y: @y.plus(other.y) }
}

pub fn Point.minus(self, other: Point) -> Point {
  Point { x: @x.minus(other.x), y: @y.minus(other.y) }
}

pub fn Point.times(self, factor: Fraction) -> Point {
  Point { x: @x.times(factor), y: @y.times(factor) }
}

fn Point.cross(self, other: Point) -> Fraction { @x.times(other.y).minus(@y.times(other.x)) }
fn Point.length_squared(self) -> Fraction { @x.times(@x).plus(@y.times(@y)) }

// The numbers that fix this place.
pub fn Place.coordinates(self) -> List<Fraction> {
  match self {
    :horizontal(y) => [y]
    :vertical(x) => [x]
    :point(point) => [point.x, point.y]
    :segment(Segment { start, end }) => [start.x, start.y, end.x, end.y]
  }
}

// Returns this place with each of its x and y coordinates replaced.
pub fn Place.map(self, new_x: fn(Fraction) -> Fraction, new_y: fn(Fraction) -> Fraction) -> Place {
  match self {
    :horizontal(y) => :horizontal(new_y(y))
    :vertical(x) => :vertical(new_x(x))
    :point(point) => :point(Point { x: new_x(point.x), y: new_y(point.y) })
    :segment(Segment { start, end }) => :segment(Segment {
      start: Point { x: new_x(start.x), y: new_y(start.y) },
      end: Point { x: new_x(end.x), y: new_y(end.y) },
    })
  }
}

// Whether this lies between the origin and `corner`, edges included.
pub fn Place.is_inside(self, corner: Point) -> Bool {
  shares = @map(x => x.over(corner.x), y => y.over(corner.y)).coordinates()
  shares.all(share => share.is_between(Fraction(0), Fraction(1)))
}

// Returns the place that's `part` of the way to `other`, or none unless they're two points or two
// horizontal or vertical lines.
pub fn Place.toward(self, other: Place, part: Fraction) -> Place? {
  match (self, other) {
    (:horizontal(a), :horizontal(b)) => :horizontal(a.plus(b.minus(a).times(part)))
    (:vertical(a), :vertical(b)) => :vertical(a.plus(b.minus(a).times(part)))
    (:point(a), :point(b)) => :point(a.plus(b.minus(a).times(part)))
    else => none
  }
}

// Returns none unless `axis` is a horizontal or vertical line that moves this kind of place.
pub fn Place.mirrored(self, axis: Place) -> Place? {
  match axis {
    :vertical(at) if self is not :horizontal(_) => @map(x => at.plus(at).minus(x), y => y)
    :horizontal(at) if self is not :vertical(_) => @map(x => x, y => at.plus(at).minus(y))
    else => none
  }
}

// Returns a line as it's ruled in a frame that reaches from the origin to `corner`, or none for a
// point.
pub fn Place.as_segment(self, corner: Point) -> Segment? {
  match self {
    :horizontal(y) => Segment { start: Point { x: Fraction(0), y }, end: Point { x: corner.x, y } }
    :vertical(x) => Segment { start: Point { x, y: Fraction(0) }, end: Point { x, y: corner.y } }
    :segment(segment) => segment
    :point(_) => none
  }
}

fn Segment.direction(self) -> Point { @end.minus(@start) }

// Returns none if the two are parallel, or would only meet beyond an end.
pub fn Segment.crossing(self, other: Segment) -> Point? {
  (ours, theirs, gap) = (@direction(), other.direction(), other.start.minus(@start))
  turn = ours.cross(theirs)
  if turn.is_zero() { return none }
  (our_part, their_part) = (gap.cross(theirs).over(turn), gap.cross(ours).over(turn))
  if not [our_part, their_part].all(part => part.is_between(Fraction(0), Fraction(1))) {
    return none
  }

  @start.plus(ours.times(our_part))
}

// Whether this line, if it were extended, would pass within `distance` of the point. Squares are
// compared, since a length is seldom a fraction.
pub fn Segment.passes_near(self, point: Point, distance: Fraction) -> Bool {
  (direction, gap, limit) = (@direction(), point.minus(@start), distance.times(distance))
  if @start == @end { return gap.length_squared().is_at_most(limit) }
  area = direction.cross(gap)
  area.times(area).is_at_most(limit.times(direction.length_squared()))
}
