import ./model_file
import ./samples { number }

fn limit(force: Str, squared_length: Str) -> Fraction {
  limit_on_q(number(force), number(squared_length))
}

test "a bar has two limits, a cable has one, and a member with no capacity has none" {
  structure = model_file.parse("""
    joint A 0 0
    joint B 1.5 2
    support A
    cable stay A B
    cable unknown A B
    bar strut A B
    capacity strut 10 1
    capacity stay 5/3
    """)

  expect limits_of(structure) == [
    Limit { member: 2, side: :pull, q: number("2/3") },
    Limit { member: 4, side: :pull, q: number("4") },
    Limit { member: 4, side: :push, q: number("2/5") },
  ]
}

test "a limit is exact if the length is a fraction, however many digits it has" {
  expect limit("50/3", "49/9") == number("50/7")
  expect limit("1.000000000001", "1") == number("1.000000000001")
}

test "any other limit is rounded down to nine significant digits" {
  expect limit("1", "2") == number("0.707106781")
  expect limit("3", "3") == number("1.73205080")
  expect limit("1", "4/3") == number("0.866025403")
  expect limit("2000000000000", "2") == number("1414213560000")
  expect limit("0.000000000002", "2") == number("0.00000000000141421356")
  expect limit("1", "1.00000000000000000001") == number("0.999999999")
  expect limit("1", "0.99999999999999999999") == number("1")
}

test "a rounded limit is the largest safe one with nine digits" (drawn: u32, half_square: u16) {
  // Twice an odd number is never a square.
  squared_length = number("{2 * (2 * Int(half_square) + 1)}")
  force =
    number("{Int(drawn) + 1}/{Int(10).pow(each(0, 5, 11))}").mul(number(each("1", "100000000")))
  rounded = limit_on_q(force, squared_length)

  var last_place = number("1/1{"0".repeat(30)}")
  while "{rounded.div(last_place).floor()}".size > 9 { last_place = last_place.mul(number("10")) }
  digits = rounded.div(last_place)
  expect digits.denominator == one and "{digits}".size == 9

  for (q, is_safe) in [
    (rounded, true),
    (Fraction(digits.numerator.add(one), one).mul(last_place), false),
  ] {
    used = q.mul(q).mul(squared_length).div(force.mul(force))
    expect used.floor().is_zero() == is_safe
  }
}
