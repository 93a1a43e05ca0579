// Turns each member's capacity, which is a force, into limits on its q. Rounding never raises one.
import big { Integer }
import ./fraction { Fraction }
import ./integers { one, squared }
import ./limits { Limit }
import ./overload { are_safe_for, is_covered, is_safe, shorter_is_safe }
import ./structure { Member, Structure }

// The limits are in the order of their members.
pub fn limits_of(structure: Structure) -> List<Limit> {
  claim are_safe_for(result, structure)

  var limits = List<Limit>()
  for index in 0..structure.elements.size { limits += limits_on(structure, index) }

  limits
}

fn limits_on(structure: Structure, element: Size) -> List<Limit> {
  claim is_covered(result, structure, element)

  :member(member) = structure.elements[element] else return []
  capacity = member.capacity else return []
  pull = Limit { member: element, side: :pull, q: confirm_limit(structure, member, capacity.pull) }
  push = capacity.push else return [pull]
  [pull, Limit { member: element, side: :push, q: confirm_limit(structure, member, push) }]
}

// The library's square root isn't proved, so this checks the limit, and panics if it's too high.
fn confirm_limit(structure: Structure, member: Member, force: Fraction) -> Fraction {
  claim structure.true_squared_length(member).denominator > 0
  claim is_safe(result.value(), structure.true_squared_length(member), force.value())

  squared_length = structure.squared_length(member)
  q = limit_on_q(force, squared_length)
  if not check_safe(q, squared_length, force) {
    panic("a limit is on the safe side of its capacity")
  }

  proof shorter_is_safe(
    q.value(),
    structure.true_squared_length(member),
    squared_length.value(),
    force.value(),
  )
  q
}

fn check_safe(q: Fraction, squared_length: Fraction, force: Fraction) -> Bool {
  claim result == is_safe(q.value(), squared_length.value(), force.value())

  carried = squared(q.numerator).mul(squared_length.numerator)
  denominator = squared(q.denominator).mul(squared_length.denominator)
  carried.mul(squared(force.denominator)).compare(squared(force.numerator).mul(denominator)) <= 0
}

// The force divided by the length. If that isn't a fraction, it's rounded down to nine digits.
fn limit_on_q(force: Fraction, squared_length: Fraction) -> Fraction {
  square = force.mul(force).div(squared_length)
  root = Fraction(whole_root(square.numerator), whole_root(square.denominator))
  if root.mul(root) == square { root } else { nine_digit_root(square) }
}

// A number has nine whole digits just if its square is at least the first and below the second.
const least_square = Integer.from_int(10).pow(16)
const too_large_square = Integer.from_int(10).pow(18)

fn nine_digit_root(square: Fraction) -> Fraction {
  require square.is_positive()

  ten = Fraction(Integer.from_int(10), one)
  var last_place = Fraction(one, one)
  loop {
    scaled = square.div(last_place.mul(last_place)).floor()
    if scaled.compare(least_square) < 0 {
      last_place = last_place.div(ten)
    } else if scaled.compare(too_large_square) >= 0 {
      last_place = last_place.mul(ten)
    } else {
      return Fraction(whole_root(scaled), one).mul(last_place)
    }
  }
}

fn whole_root(square: Integer) -> Integer { square.magnitude.sqrt().to_integer() }
