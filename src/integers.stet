// What exact arithmetic needs of big integers, beyond the library's own operations.
import big { Integer }

pub const zero = Integer.from_int(0)
pub const one = Integer.from_int(1)

pub fn is_positive(number: Integer) -> Bool {
  claim result == (number.value() > 0)

  number.compare(zero) > 0
}

pub fn is_negative(number: Integer) -> Bool {
  claim result == (number.value() < 0)

  number.compare(zero) < 0
}

pub fn squared(number: Integer) -> Integer { number.mul(number) }

pub fn sum(numbers: [Integer]) -> Integer {
  var total = zero
  for number in numbers { total = total.add(number) }
  total
}

// The greatest common divisor, which is never negative.
pub fn gcd(a: Integer, b: Integer) -> Integer { a.magnitude.gcd(b.magnitude).to_integer() }

// The least common multiple of two positive numbers.
pub fn lcm(a: Integer, b: Integer) -> Integer { a.mul(divide_exactly(b, gcd(a, b))) }

// Panics unless `factor` divides `number`.
pub fn divide_exactly(number: Integer, factor: Integer) -> Integer {
  claim factor.value() != 0 and result.value() * factor.value() == number.value()

  division = number.div_rem_truncated(factor) else panic("a factor is never zero")
  if not division.remainder.is_zero() { panic("a factor leaves no remainder") }
  division.quotient
}
