// Exact fractions of any size, as they're read from a model and written in a report.
import big { Integer, Nat }
import system
import ./integers { divide_exactly, gcd, is_negative, is_positive, lcm, one }

// It's in lowest terms with a positive denominator, so `==` compares values.
pub type Fraction { pub readonly numerator: Integer, pub readonly denominator: Integer }
  claim @denominator.value() > 0

pub fn Fraction.new(numerator: Integer, denominator: Integer) -> Fraction {
  require not denominator.is_zero()
  claim result.equals(numerator.value(), denominator.value())

  common = gcd(numerator, denominator)
  factor = if is_negative(denominator) { common.neg() } else { common }
  Fraction {
    numerator: divide_exactly(numerator, factor),
    denominator: divide_exactly(denominator, factor),
  }
}

pub spec fn Fraction.equals(self, numerator: Int, denominator: Int) -> Bool {
  @denominator.value() != 0 and @numerator.value() * denominator == numerator * @denominator.value()
}

// Any rational number, if its denominator is positive. It needn't be in lowest terms.
pub spec data Ratio { numerator: Int, denominator: Int }

pub spec fn Fraction.value(self) -> Ratio {
  Ratio { numerator: @numerator.value(), denominator: @denominator.value() }
}

pub spec fn Ratio.is_positive(self) -> Bool { @numerator > 0 and @denominator > 0 }

pub spec fn Ratio.inverse(self) -> Ratio {
  Ratio { numerator: @denominator, denominator: @numerator }
}

pub spec fn Ratio.times(self, other: Ratio) -> Ratio {
  Ratio { numerator: @numerator * other.numerator, denominator: @denominator * other.denominator }
}

pub spec fn Ratio.squared(self) -> Ratio { @times(self) }

pub spec fn Ratio.is_at_most(self, other: Ratio) -> Bool {
  @numerator * other.denominator <= other.numerator * @denominator
}

pub spec fn Ratio.equals(self, other: Ratio) -> Bool {
  @numerator * other.denominator == other.numerator * @denominator
}

pub proof fn at_most_is_transitive(a: Ratio, b: Ratio, c: Ratio) {
  require a.denominator > 0, b.denominator > 0, c.denominator > 0
  claim if a.is_at_most(b) and b.is_at_most(c) { a.is_at_most(c) }
}

pub proof fn equal_ratios_compare_alike(a: Ratio, b: Ratio, other: Ratio) {
  require a.denominator > 0, b.denominator > 0, other.denominator > 0, a.equals(b)
  claim a.is_at_most(other) == b.is_at_most(other) and other.is_at_most(a) == other.is_at_most(b)
}

pub proof fn equal_ratios_have_equal_products(a: Ratio, b: Ratio, other: Ratio) {
  require a.equals(b)
  claim a.times(other).equals(b.times(other)) and other.times(a).equals(other.times(b))
}

// Reads a number such as 3, -2.5 or 7/3.
pub fn Fraction.parse(text: Str) -> Fraction? {
  unsigned = text.strip_prefix("-") else text.trim_prefix("+")
  (magnitude, denominator) = try parse_unsigned(unsigned)
  if denominator.is_zero() { return none }
  Fraction(if text.starts_with("-") { magnitude.neg() } else { magnitude }, denominator)
}

// Returns the numerator and the denominator as they're written.
fn parse_unsigned(text: Str) -> (Integer, Integer)? {
  if text.cut('/') is (above, some(below)) {
    return (try parse_digits(above), try parse_digits(below))
  }

  if text.cut('.') is (whole, some(places)) {
    return (try parse_digits(whole + places), Integer.from_int(10).pow(places.size))
  }

  (try parse_digits(text), one)
}

fn parse_digits(text: Str) -> Integer? {
  (try Nat.parse_decimal(text, system.no_limit)).to_integer()
}

pub fn Fraction.is_zero(self) -> Bool { @numerator.is_zero() }

pub fn Fraction.is_one(self) -> Bool { @numerator == @denominator }

pub fn Fraction.is_positive(self) -> Bool { is_positive(@numerator) }

pub fn Fraction.is_negative(self) -> Bool { is_negative(@numerator) }

pub fn Fraction.is_at_most(self, other: Fraction) -> Bool {
  claim result == @value().is_at_most(other.value())

  @numerator.mul(other.denominator).compare(other.numerator.mul(@denominator)) <= 0
}

pub fn Fraction.max(self, other: Fraction) -> Fraction {
  claim @value().is_at_most(result.value())
  claim every bound: Ratio {
    if bound.denominator > 0 {
      result.value().is_at_most(bound)
        == (@value().is_at_most(bound) and other.value().is_at_most(bound))
    }
  }

  if other.is_at_most(self) { self } else { other }
}

pub fn Fraction.abs(self) -> Fraction { Fraction { ..self, numerator: @numerator.abs() } }

pub fn Fraction.mul(self, other: Fraction) -> Fraction {
  Fraction(@numerator.mul(other.numerator), @denominator.mul(other.denominator))
}

pub fn Fraction.div(self, other: Fraction) -> Fraction {
  Fraction(@numerator.mul(other.denominator), @denominator.mul(other.numerator))
}

pub fn Fraction.inverse(self) -> Fraction {
  require @is_positive()
  claim result.value() == @value().inverse()

  Fraction { numerator: @denominator, denominator: @numerator }
}

pub fn Fraction.floor(self) -> Integer {
  (@numerator.div_rem_floor(@denominator) else panic("a denominator is never zero")).quotient
}

// The first of the candidates whose measure is the greatest.
pub fn greatest_by(candidates: [Size], measure: fn(Size) -> Fraction) -> Size? {
  var greatest: (Size, Fraction)? = none
  for candidate in candidates {
    value = measure(candidate)
    if greatest is some((_, most)) and value.is_at_most(most) { continue }
    greatest = (candidate, value)
  }

  greatest.map(((candidate, _)) => candidate)
}

pub fn common_denominator(numbers: [Fraction]) -> Integer {
  var common = one
  for number in numbers { common = lcm(common, number.denominator) }
  common
}

// The numerator when the fraction is written over `denominator`, which is a multiple of its own.
pub fn Fraction.numerator_over(self, denominator: Integer) -> Integer {
  claim @equals(result.value(), denominator.value())

  @numerator.mul(divide_exactly(denominator, @denominator))
}

pub Fraction is Shown {
  fn text(self) -> Text {
    if @denominator == one { "{@numerator}" } else { "{@numerator}/{@denominator}" }
  }
}
