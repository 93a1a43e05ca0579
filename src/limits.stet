// Turns each member's capacity, which is a force, into limits on its q.
import big { Integer }
import ./equations { AnyForces }
import ./fraction { Fraction, Ratio, at_most_is_transitive }
import ./integers { one, zero }
import ./statics { Forces }
import ./structure { Structure }
import ./vectors { entry }

pub table Side | sign: Int {
  pull         | 1
  push         | -1
}

// The member's q, times its side's sign, may be as much as `q`.
pub data Limit { member: Size, side: Side, q: Fraction } where q.is_positive()

// The share of the limit that the forces use, which is 1 at the limit.
pub spec fn Limit.usage_by(self, forces: AnyForces) -> Ratio {
  Ratio {
    numerator: @side.sign * entry(forces.numerators, @member) * @q.denominator.value(),
    denominator: forces.denominator * @q.numerator.value(),
  }
}

// Times the factor, the forces pass no limit. They then hold that factor times the loads.
pub spec fn are_kept(limits: [Limit], forces: AnyForces, factor: Ratio) -> Bool {
  every limit in limits { limit.usage_by(forces).is_at_most(factor.inverse()) }
}

pub spec fn Limit.is_reached(self, forces: AnyForces, factor: Ratio) -> Bool {
  factor.inverse().is_at_most(@usage_by(forces))
}

pub spec fn is_at_a_limit(limits: [Limit], forces: AnyForces, factor: Ratio, member: Int) -> Bool {
  any limit in limits { limit.member == member and limit.is_reached(forces, factor) }
}

pub fn Limit.check_reached(self, forces: Forces, factor: Fraction) -> Bool {
  require factor.is_positive()
  proved require forces.denominator.value() > 0
  claim result == @is_reached(forces.value(), factor.value())

  usage = @usage(forces)
  proof at_most_is_transitive(factor.value().inverse(), usage.value(), @usage_by(forces.value()))
  proof at_most_is_transitive(factor.value().inverse(), @usage_by(forces.value()), usage.value())
  factor.inverse().is_at_most(usage)
}

fn Limit.usage(self, forces: Forces) -> Fraction {
  proved require forces.denominator.value() > 0
  claim result.value().is_at_most(@usage_by(forces.value()))
  claim @usage_by(forces.value()).is_at_most(result.value())

  Fraction(
    forces.numerators[@member].mul_int(@side.sign).mul(@q.denominator),
    forces.denominator.mul(@q.numerator),
  )
}

// This is 0 if the forces load no member toward a limit.
pub fn highest_usage(limits: [Limit], forces: Forces) -> Fraction {
  proved require forces.denominator.value() > 0
  claim result.numerator.value() >= 0
  claim every factor: Ratio {
    if factor.is_positive() {
      are_kept(limits, forces.value(), factor) == result.value().is_at_most(factor.inverse())
    }
  }

  var highest = Fraction(zero, one)
  for done, limit in limits {
    invariant highest.numerator.value() >= 0
    invariant every factor: Ratio {
      if factor.is_positive() {
        are_kept(limits[..done], forces.value(), factor)
          == highest.value().is_at_most(factor.inverse())
      }
    }

    usage = limit.usage(forces)
    prove every factor: Ratio {
      if factor.is_positive() {
        limit.usage_by(forces.value()).is_at_most(factor.inverse())
          == usage.value().is_at_most(factor.inverse())
      }
    } by {
      at_most_is_transitive(usage.value(), limit.usage_by(forces.value()), factor.inverse())
      at_most_is_transitive(limit.usage_by(forces.value()), usage.value(), factor.inverse())
    }

    highest = highest.max(usage)
  }

  highest
}

// The limits are in the order of their members.
pub fn limits_of(structure: Structure) -> List<Limit> {
  var limits = List<Limit>()
  for index, element in structure.elements {
    :member(member) = element else continue
    capacity = member.capacity else continue
    squared_length = structure.squared_length(member)
    limits.push(Limit { member: index, side: :pull, q: limit_on_q(capacity.pull, squared_length) })
    if capacity.push is some(push) {
      limits.push(Limit { member: index, side: :push, q: limit_on_q(push, squared_length) })
    }
  }

  limits
}

// The force divided by the length. If that isn't a fraction, it's rounded down to nine digits.
fn limit_on_q(force: Fraction, squared_length: Fraction) -> Fraction {
  square = force.mul(force).div(squared_length)
  root = Fraction(whole_root(square.numerator), whole_root(square.denominator))
  if root.mul(root) == square { root } else { nine_digit_root(square) }
}

// A number has nine whole digits just if its square is at least the first and below the second.
const least_square = Integer.from_int(10).pow(16)
const too_large_square = Integer.from_int(10).pow(18)

fn nine_digit_root(square: Fraction) -> Fraction {
  require square.is_positive()

  ten = Fraction(Integer.from_int(10), one)
  var last_place = Fraction(one, one)
  loop {
    scaled = square.div(last_place.mul(last_place)).floor()
    if scaled.compare(least_square) < 0 {
      last_place = last_place.div(ten)
    } else if scaled.compare(too_large_square) >= 0 {
      last_place = last_place.mul(ten)
    } else {
      return Fraction(whole_root(scaled), one).mul(last_place)
    }
  }
}

fn whole_root(square: Integer) -> Integer { square.magnitude.sqrt().to_integer() }
