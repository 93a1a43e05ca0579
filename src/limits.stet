// Turns each member's capacity, which is a force, into limits on its q.
import big { Integer }
import ./fraction { Fraction }
import ./integers { one, zero }
import ./statics { Forces }
import ./structure { Structure }

pub table Side | sign: Int {
  pull         | 1
  push         | -1
}

// The member's q, times its side's sign, may be as much as `q`, which is above zero.
pub data Limit { member: Size, side: Side, q: Fraction }

// The share of the limit that the forces use, which is 1 at the limit.
pub fn Limit.usage(self, forces: Forces) -> Fraction {
  Fraction(forces.numerators[@member].mul_int(@side.sign), forces.denominator).div(@q)
}

// This is 0 if the forces load no member toward a limit.
pub fn highest_usage(limits: [Limit], forces: Forces) -> Fraction {
  var highest = Fraction(zero, one)
  for limit in limits {
    usage = limit.usage(forces)
    if not usage.is_at_most(highest) { highest = usage }
  }

  highest
}

// The limits are in the order of their members.
pub fn limits_of(structure: Structure) -> List<Limit> {
  var limits = List<Limit>()
  for index, element in structure.elements {
    :member(member) = element else continue
    capacity = member.capacity else continue
    squared_length = structure.squared_length(member)
    limits.push(Limit { member: index, side: :pull, q: limit_on_q(capacity.pull, squared_length) })
    if capacity.push is some(push) {
      limits.push(Limit { member: index, side: :push, q: limit_on_q(push, squared_length) })
    }
  }

  limits
}

// The force divided by the length. If that isn't a fraction, it's rounded down to nine digits.
fn limit_on_q(force: Fraction, squared_length: Fraction) -> Fraction {
  square = force.mul(force).div(squared_length)
  root = Fraction(whole_root(square.numerator), whole_root(square.denominator))
  if root.mul(root) == square { root } else { nine_digit_root(square) }
}

// A number has nine whole digits just if its square is at least the first and below the second.
const least_square = Integer.from_int(10).pow(16)
const too_large_square = Integer.from_int(10).pow(18)

fn nine_digit_root(square: Fraction) -> Fraction {
  require square.is_positive()

  ten = Fraction(Integer.from_int(10), one)
  var last_place = Fraction(one, one)
  loop {
    scaled = square.div(last_place.mul(last_place)).floor()
    if scaled.compare(least_square) < 0 {
      last_place = last_place.div(ten)
    } else if scaled.compare(too_large_square) >= 0 {
      last_place = last_place.mul(ten)
    } else {
      return Fraction(whole_root(scaled), one).mul(last_place)
    }
  }
}

fn whole_root(square: Integer) -> Integer { square.magnitude.sqrt().to_integer() }
