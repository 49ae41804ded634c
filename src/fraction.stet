// Exact fractions of any size. Only `round_to_tenths` loses anything.
import big { Integer }
import ./ratio { Ratio, equal_terms, near_on_terms, on_terms, ratio, whole }

// Always in lowest terms, so `==` compares values.
pub type Fraction { numerator: Integer, denominator: Integer }
  claim not @denominator.negative and not @denominator.is_zero()

pub Fraction is Equal

pub spec fn Fraction.top(self) -> Int { @numerator.value() }
pub spec fn Fraction.bottom(self) -> Int { @denominator.value() }

// The number that this stands for.
pub spec fn Fraction.value(self) -> Ratio { ratio(@top(), @bottom()) }

// Whether this is the same number as top / bottom.
pub spec fn Fraction.equals(self, top: Int, bottom: Int) -> Bool {
  @top() * bottom == top * @bottom()
}

pub fn Fraction.new(numerator: Int, denominator: Int = 1) -> Fraction {
  require denominator != 0
  claim result.equals(numerator, denominator)
  claim if denominator > 0 { result.value() == ratio(numerator, denominator) }

  reduced(Integer.from_int(numerator), Integer.from_int(denominator))
}

fn reduced(numerator: Integer, denominator: Integer) -> Fraction {
  require not denominator.is_zero()
  claim result.equals(numerator.value(), denominator.value())
  claim if denominator.value() > 0 {
    result.value() == ratio(numerator.value(), denominator.value())
  } by {
    equal_terms(result.top(), result.bottom(), numerator.value(), denominator.value())
  }

  common = numerator.magnitude.gcd(denominator.magnitude)
  factor = Integer.from_sign_and_magnitude(denominator.negative, common)
  Fraction {
    numerator: divide_evenly(numerator, factor),
    denominator: divide_evenly(denominator, factor),
  }
}

fn divide_evenly(number: Integer, factor: Integer) -> Integer {
  claim factor.value() != 0 and result.value() * factor.value() == number.value()

  division = number.div_rem_truncated(factor) else panic("a common factor isn't zero")
  if not division.remainder.is_zero() { panic("a common factor leaves no remainder") }
  division.quotient
}

pub fn Fraction.plus(self, other: Fraction) -> Fraction {
  claim result.equals(@top() * other.bottom() + other.top() * @bottom(), @bottom() * other.bottom())
  claim result.value() == @value().plus(other.value()) by {
    on_terms(@top(), @bottom(), other.top(), other.bottom())
  }

  reduced(
    @numerator.mul(other.denominator).add(other.numerator.mul(@denominator)),
    @denominator.mul(other.denominator),
  )
}

pub fn Fraction.minus(self, other: Fraction) -> Fraction {
  claim result.equals(@top() * other.bottom() - other.top() * @bottom(), @bottom() * other.bottom())
  claim result.value() == @value().minus(other.value()) by {
    on_terms(@top(), @bottom(), other.top(), other.bottom())
  }

  reduced(
    @numerator.mul(other.denominator).sub(other.numerator.mul(@denominator)),
    @denominator.mul(other.denominator),
  )
}

pub fn Fraction.times(self, other: Fraction) -> Fraction {
  claim result.equals(@top() * other.top(), @bottom() * other.bottom())
  claim result.value() == @value().times(other.value()) by {
    on_terms(@top(), @bottom(), other.top(), other.bottom())
  }

  reduced(@numerator.mul(other.numerator), @denominator.mul(other.denominator))
}

pub fn Fraction.over(self, divisor: Fraction) -> Fraction {
  require not divisor.is_zero()
  claim result.equals(@top() * divisor.bottom(), @bottom() * divisor.top())
  claim result.value().times(divisor.value()) == @value() by {
    on_terms(result.top(), result.bottom(), divisor.top(), divisor.bottom())
    equal_terms(result.top() * divisor.top(), result.bottom() * divisor.bottom(), @top(), @bottom())
  }

  reduced(@numerator.mul(divisor.denominator), @denominator.mul(divisor.numerator))
}

pub fn Fraction.abs(self) -> Fraction { Fraction { ..self, numerator: @numerator.abs() } }

pub fn Fraction.is_zero(self) -> Bool {
  claim result == (@value() == whole(0))

  @numerator.is_zero()
}

pub fn Fraction.is_positive(self) -> Bool {
  claim result == @value().is_positive()

  @numerator.sign() > 0
}

pub fn Fraction.is_at_most(self, other: Fraction) -> Bool {
  claim result == (@top() * other.bottom() <= other.top() * @bottom())
  claim result == @value().is_at_most(other.value()) by {
    on_terms(@top(), @bottom(), other.top(), other.bottom())
  }

  @numerator.mul(other.denominator).compare(other.numerator.mul(@denominator)) <= 0
}

pub fn Fraction.is_between(self, low: Fraction, high: Fraction) -> Bool {
  low.is_at_most(self) and @is_at_most(high)
}

// Whether the two are at most `distance` apart.
pub fn Fraction.is_near(self, other: Fraction, distance: Fraction) -> Bool {
  claim result
    == ((@top() * other.bottom() - other.top() * @bottom()).abs() * distance.bottom()
      <= distance.top() * (@bottom() * other.bottom()))
  claim result == @value().is_near(other.value(), distance.value()) by {
    near_on_terms(@top(), @bottom(), other.top(), other.bottom(), distance.top(), distance.bottom())
  }

  gap = @numerator.mul(other.denominator).sub(other.numerator.mul(@denominator)).abs()
  limit = distance.numerator.mul(@denominator.mul(other.denominator))
  gap.mul(distance.denominator).compare(limit) <= 0
}

// The number of bits in the longer of its two terms.
pub fn Fraction.bit_length(self) -> Int {
  max(@numerator.magnitude.bit_length(), @denominator.magnitude.bit_length())
}

// Returns the nearest number of tenths, or none if that doesn't fit in an Int.
pub fn Fraction.round_to_tenths(self) -> Int? {
  claim if result is some(n) { -@bottom() <= 2 * (n * @bottom() - 10 * @top()) <= @bottom() }
  claim if result is some(n) { ratio(n, 10).is_near(@value(), ratio(1, 20)) } by {
    if result is some(n) { near_on_terms(n, 10, @top(), @bottom(), 1, 20) }
  }

  (try @numerator.mul_int(10).div_rounded(@denominator, :half_up)).to_int()
}

// Written as a painter would: "3", "1/8" or "4 1/2".
pub Fraction is Shown {
  fn text(self) -> Text {
    sign = if @numerator.negative { "-" } else { "" }
    parts = @numerator.abs().div_rem_truncated(@denominator) else panic("a denominator isn't zero")
    if parts.remainder.is_zero() { return "{sign}{parts.quotient}" }
    if parts.quotient.is_zero() { return "{sign}{parts.remainder}/{@denominator}" }
    "{sign}{parts.quotient} {parts.remainder}/{@denominator}"
  }
}

const max_typed_length = 40

pub Fraction is FromText {
  is_number = true
  misfit = "must be a number or a fraction, such as 3, 0.5, 1/8 or 4 1/2"

  fn read(text: Str) -> Fraction? {
    if text.size <= max_typed_length { return parse(text) }

    // A decimal can be twice as long once it's written as a fraction, and that has to read back.
    if text.size > 2 * max_typed_length or not text.contains("/") { return none }
    number = try parse(text)
    if "{number}" == text { number } else { none }
  }

  fn read_saved(text: Str) -> Fraction? { parse(text) }
}

fn parse(text: Str) -> Fraction? {
  if text.strip_prefix("-") is some(rest) { return Fraction(0).minus(try parse_unsigned(rest)) }
  parse_unsigned(text)
}

fn parse_unsigned(text: Str) -> Fraction? {
  if text.cut(' ') is (whole, some(part)) { return (try digits(whole)).plus(try parse_ratio(part)) }
  if text.cut('.') is (whole, some(places)) {
    part = try parse_ratio("{places}/1{"0".repeat(places.size)}")
    return (try digits(whole)).plus(part)
  }

  if text.contains("/") { parse_ratio(text) } else { digits(text) }
}

fn parse_ratio(text: Str) -> Fraction? {
  (numerator, denominator) = text.cut('/')
  divisor = try digits(try denominator)
  if divisor.is_zero() { none } else { (try digits(numerator)).over(divisor) }
}

fn digits(text: Str) -> Fraction? {
  numerator = (try big.Nat.parse_decimal(text)).to_integer()
  Fraction { numerator, denominator: Integer.from_int(1) }
}
