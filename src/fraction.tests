import json
import random { Rng }

type Denominator = i16 where it != 0

expect Fraction(1, 3).plus(Fraction(1, 3)).plus(Fraction(1, 3)) == Fraction(1)
expect Fraction(1, 2).minus(Fraction(2, 3)) == Fraction(1, -6)
expect Fraction(2, 3).times(Fraction(9, 4)) == Fraction(3, 2)
expect Fraction(2, 3).over(Fraction(-4, 9)) == Fraction(-3, 2)
expect Fraction(1, 4).round_to_tenths() == 3 and Fraction(7, 3).round_to_tenths() == 23

test "a fraction is read in the ways that a teacher writes one" {
  expect Fraction.read(each("4 1/2", "9/2", "18/4", "4.5", "4.50")) == Fraction(9, 2)
}

test "anything else is refused" {
  text =
    each("", "1/0", "1/", "/2", "1 2", "1.5/2", "1/2/3", "1e3", ".5", "1.", "--1", "1".repeat(41))
  expect Fraction.read(text) is none
}

test "a fraction reads back as it's written" (numerator: Int, denominator: Denominator) {
  fraction = Fraction(numerator, denominator)
  expect Fraction.read("{fraction}") == fraction
}

fn random_digits(edit rng: Rng, count: Int) -> Text {
  List.filled_by(count, _ => "{rng.between(1, 9)}").join("")
}

test "any number that can be typed is accepted as it's written back" (seed: u64) {
  var rng = random.new(seed), typed = Text(each("", "-"))
  marks = [List<Text>(), ["."], ["/"], [" ", "/"]][each(0..4)]
  for at, mark in marks {
    room = 40 - typed.size - 2 * (marks.size - at)
    typed += random_digits(edit rng, rng.between(1, room)) + mark
  }

  typed += random_digits(edit rng, 40 - typed.size)
  number = Fraction.read(typed) else panic("40 characters are allowed")
  expect Fraction.read("{number}") == number
}

test "a fraction may only be longer in the form that it's written back, and up to 80 characters" {
  expect Fraction.read("1/{"3".repeat(78)}") is not none
  expect Fraction.read(each("1/{"3".repeat(79)}", "3/{"3".repeat(39)}", "0.{"3".repeat(39)}"))
    is none
}

test "JSON gives a fraction as a number or a string, and gets a string" {
  fractions = json.decode<List<Fraction>>(`[12, 0.1, "1/3", "9/2"]`)
  expect json.encode(fractions) == `["12","1/10","1/3","4 1/2"]`
}

test "nothing is lost beyond the range of an Int" {
  var tiny = Fraction(1)
  for _ in 0..100 { tiny = tiny.over(Fraction(7)) }
  var back = Fraction(1).plus(tiny).minus(Fraction(1))
  for _ in 0..100 { back = back.times(Fraction(7)) }
  expect back == Fraction(1)
}
