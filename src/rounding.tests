import big { Integer }
import ./samples { number }

test "a decimal is marked unless it's exact" {
  expect decimal(number("0")) == "0"
  expect decimal(number("100")) == "100"
  expect decimal(number("-5/2")) == "-2.5"
  expect decimal(number("-2/3")) == "~-0.666667"
  expect decimal(number("1.0000001")) == "~1.00000"
  expect decimal(number("123456789.5")) == "~123456790"
}

test "rounding up to a power of ten doesn't add a seventh digit" {
  expect decimal(number("0.99999999")) == "~1.00000"
  expect decimal(number("-99999.96")) == "~-100000"
  expect decimal(number("999999.5")) == "~1000000"
}

test "a tiny force is never written as zero" {
  expect decimal(number("1/3000000000000")) == "~0.000000000000333333"
}

test "a root is exact only if it's rational" {
  expect decimal_times_root(number("-3/2"), number("25")) == "-7.5"
  expect decimal_times_root(number("5"), number("2")) == "~7.07107"
}

test "it agrees with floating point to half of the sixth digit" (factor: i16, square: u32) {
  text = decimal_times_root(number("{factor}/7"), number("{square}"))
  written = text.trim_prefix("~").to_float() else panic("it should be a decimal")
  expected = F64(factor) / 7.0 * F64(square).sqrt()
  expect (written - expected).abs() <= expected.abs() * 0.000005
}

test "a root is the nearest decimal with six digits, or with all its whole digits" (
  drawn: u32,
  nudge: i16,
) {
  // Half of these are close to a power of ten, where rounding carries.
  numerator = Integer.from_int(each(Int(drawn) + 1, 1_000_000_000 + Int(nudge)))
  ten = Integer.from_int(10)
  square = Fraction(numerator.mul(ten.pow(8)), ten.pow(each(0..24)))
  text = decimal_times_root(number("1"), square)

  (whole, after_point) = text.trim_prefix("~").cut('.')
  places = after_point else ""
  digits = (whole + places).to_int() else panic("it should be a decimal")
  digit_count = "{digits}".size
  is_rounded = text.starts_with("~")
  expect places.is_empty() or digit_count <= 6
  expect digit_count >= 6 or not is_rounded

  // Twice the root, in units of the last place, is within 1 of twice the digits.
  target = square.numerator.mul(ten.pow(2 * places.size)).mul(Integer.from_int(4))
  squares =
    [-1, 0, 1].map(step => Integer.from_int(2 * digits + step).pow(2).mul(square.denominator))
  expect squares[0].compare(target) <= 0 and target.compare(squares[2]) < 0
  expect is_rounded == (squares[1] != target)
}

test "a factor has three places, and is rounded down" {
  expect three_places_down(number("0.9999")) == "0.999"
  expect three_places_down(number("1")) == "1.000"
  expect three_places_down(number("1/1001")) == "0.000"
  expect three_places_down(number("0.05")) == "0.050"
  expect three_places_down(number("100000000000000000000/3")) == "33333333333333333333.333"
}
