// Writes numbers as decimals, which are easier to read. Nothing is ever computed from these.
import big { Integer, Nat }
import ./fraction { Fraction, Ratio }

// The least number that has six digits.
const six_digits = Nat.from_u64(100_000)

// Rounds to six significant digits, or to a whole number if that's longer. A ~ marks a decimal that
// isn't exact.
pub fn decimal(number: Fraction) -> Text { signed_root(number.is_negative(), number.mul(number)) }

// Writes `factor` times the square root of `square` in the same way.
pub fn decimal_times_root(factor: Fraction, square: Fraction) -> Text {
  require not square.is_negative()

  signed_root(factor.is_negative(), factor.mul(factor).mul(square))
}

// Writes the square root of `square` in the same way.
pub fn decimal_root(square: Fraction) -> Text {
  require not square.is_negative()

  signed_root(false, square)
}

// Writes exactly three places, rounded down, so that a margin is never overstated.
pub fn three_places_down(number: Fraction) -> Text {
  require not number.is_negative()

  digits = thousandths(number).text().pad_start(4, '0')
  point = digits.size - 3
  "{digits[..point]}.{digits[point..]}"
}

fn thousandths(number: Fraction) -> Integer {
  // It's never too much, and it's short by less than a thousandth.
  claim Ratio { numerator: result.value(), denominator: 1000 }.is_at_most(number.value())
  claim not Ratio { numerator: result.value() + 1, denominator: 1000 }.is_at_most(number.value())

  division = number.numerator.mul_int(1000).div_rem_floor(number.denominator)
  (division else panic("a denominator is never zero")).quotient
}

fn signed_root(is_negative: Bool, square: Fraction) -> Text {
  if square.is_zero() { return "0" }

  denominator = square.denominator.magnitude
  enough = six_digits.pow(2).mul(denominator)
  var scaled = square.numerator.magnitude, places: Size = 0
  while scaled.compare(enough) < 0 {
    scaled = scaled.mul(Nat.from_u64(100))
    places += 1
  }

  // The whole number nearest to a root is half of one more than twice that root, rounded down.
  quadrupled = scaled.shl(2).div_rem(denominator) else panic("a denominator is never zero")
  var digits = quadrupled.quotient.sqrt().add(Nat.from_u64(1)).shr(1)
  is_exact = digits.pow(2).mul(denominator) == scaled

  // Rounding up may carry into a seventh digit, as from 9.999999 to 10.00000.
  if places > 0 and digits == six_digits.mul(Nat.from_u64(10)) {
    digits = six_digits
    places -= 1
  }

  padded = digits.decimal().pad_start(places + 1, '0')
  point = padded.size - places
  var end = padded.size
  while is_exact and end > point and padded[end - 1] == '0' { end -= 1 }

  mark = if is_exact { "" } else { "~" }
  sign = if is_negative { "-" } else { "" }
  whole = "{mark}{sign}{padded[..point]}"
  if end == point { whole } else { "{whole}.{padded[point..end]}" }
}
