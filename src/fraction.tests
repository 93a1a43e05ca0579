fn reprinted(text: Str) -> Text? { Fraction.parse(text).map(number => number.text()) }

test "whole numbers, decimals and fractions are read exactly, in lowest terms" {
  expect reprinted("+12") == "12"
  expect reprinted("-0") == "0"
  expect reprinted("0.1") == "1/10"
  expect reprinted("-2.50") == "-5/2"
  expect reprinted(".5") == "1/2"
  expect reprinted("-14/6") == "-7/3"
}

test "anything else is refused" {
  text = each("", "-", ".", "1/0", "1/", "/2", "1/-2", "1.5/2", "1.2.3", "-+1", "1e3", "1,5", "½")
  expect Fraction.parse(text) is none
}

test "a number may have any length" {
  digits = "7".repeat(6000)
  expect reprinted(digits) == digits
}

test "a fraction reads back as it was written" (numerator: Int, denominator: Int) {
  if denominator == 0 { return }
  number = Fraction(Integer.from_int(numerator), Integer.from_int(denominator))
  expect Fraction.parse(number.text()) == number
}

test "the greatest measure is found exactly, and the first wins a tie" {
  measures = ["-1", "1/3", "0.33333333333333333333", "2/6"].filter_map(text => Fraction.parse(text))
  expect greatest_by([0, 2, 3, 1], i => measures[i]) == 3
  expect greatest_by([0], i => measures[i]) == 0
  expect greatest_by([], i => measures[i]) == none
}
