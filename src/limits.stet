// Turns each member's capacity, which is a force, into limits on its q, and measures forces by
// them.
import big { Integer }
import ./equations { AnyForces }
import ./fraction { Fraction, Ratio, at_most_is_transitive }
import ./integers { one, squared, zero }
import ./statics { Forces }
import ./structure { Member, Structure }
import ./vectors { entry }

pub table Side | sign: Int {
  pull         | 1
  push         | -1
}

// The member's q, times its side's sign, may be as much as `q`.
pub data Limit { member: Size, side: Side, q: Fraction } where q.is_positive()

// The share of the limit that the forces use, which is 1 at the limit.
pub spec fn Limit.usage_by(self, forces: AnyForces) -> Ratio {
  Ratio {
    numerator: @side.sign * entry(forces.numerators, @member) * @q.denominator.value(),
    denominator: forces.denominator * @q.numerator.value(),
  }
}

// Times the factor, the forces pass no limit. They then hold that factor times the loads.
pub spec fn are_kept(limits: [Limit], forces: AnyForces, factor: Ratio) -> Bool {
  every limit in limits { limit.usage_by(forces).is_at_most(factor.inverse()) }
}

pub spec fn Limit.is_reached(self, forces: AnyForces, factor: Ratio) -> Bool {
  factor.inverse().is_at_most(@usage_by(forces))
}

// Times the factor, the forces use at least 0.999999 of the limit.
pub spec fn Limit.is_nearly_reached(self, forces: AnyForces, factor: Ratio) -> Bool {
  share = Ratio { numerator: 999_999, denominator: 1_000_000 }
  share.times(factor.inverse()).is_at_most(@usage_by(forces))
}

pub spec fn is_at_a_limit(limits: [Limit], forces: AnyForces, factor: Ratio, member: Int) -> Bool {
  any limit in limits { limit.member == member and limit.is_reached(forces, factor) }
}

pub fn Limit.check_reached(self, forces: Forces, factor: Fraction) -> Bool {
  require factor.is_positive()
  proved require forces.denominator.value() > 0
  claim result == @is_reached(forces.value(), factor.value())

  factor.inverse().is_at_most(@usage(forces))
}

pub fn Limit.check_nearly_reached(self, forces: Forces, factor: Fraction) -> Bool {
  require factor.is_positive()
  proved require forces.denominator.value() > 0
  claim result == @is_nearly_reached(forces.value(), factor.value())

  carried = forces.numerators[@member].mul_int(@side.sign).mul(factor.numerator).mul(@q.denominator)
  allowed = forces.denominator.mul(factor.denominator).mul(@q.numerator)
  is_nearly_all(carried, allowed)
}

pub fn is_nearly_all(part: Integer, whole: Integer) -> Bool {
  part.mul_int(1_000_000).compare(whole.mul_int(999_999)) >= 0
}

fn Limit.usage(self, forces: Forces) -> Fraction {
  proved require forces.denominator.value() > 0
  claim result.value().is_at_most(@usage_by(forces.value()))
  claim @usage_by(forces.value()).is_at_most(result.value())

  Fraction(
    forces.numerators[@member].mul_int(@side.sign).mul(@q.denominator),
    forces.denominator.mul(@q.numerator),
  )
}

// This is 0 if the forces load no member toward a limit.
pub fn highest_usage(limits: [Limit], forces: Forces) -> Fraction {
  proved require forces.denominator.value() > 0
  claim result.numerator.value() >= 0
  claim every factor: Ratio {
    if factor.is_positive() {
      are_kept(limits, forces.value(), factor) == result.value().is_at_most(factor.inverse())
    }
  }

  var highest = Fraction(zero, one)
  for done, limit in limits {
    invariant highest.numerator.value() >= 0
    invariant every factor: Ratio {
      if factor.is_positive() {
        are_kept(limits[..done], forces.value(), factor)
          == highest.value().is_at_most(factor.inverse())
      }
    }

    usage = limit.usage(forces)
    prove every factor: Ratio {
      if factor.is_positive() {
        limit.usage_by(forces.value()).is_at_most(factor.inverse())
          == usage.value().is_at_most(factor.inverse())
      }
    } by {
      at_most_is_transitive(usage.value(), limit.usage_by(forces.value()), factor.inverse())
      at_most_is_transitive(limit.usage_by(forces.value()), usage.value(), factor.inverse())
    }

    highest = highest.max(usage)
  }

  highest
}

// Times the factor, no member's real force passes its capacity. This has nothing to do with limits,
// and rounds nothing.
pub spec fn overloads_nothing(structure: Structure, forces: AnyForces, factor: Ratio) -> Bool {
  every k in 0..structure.elements.size {
    every side: Side { is_within_capacity(structure, forces, factor, k, side) }
  }
}

spec fn is_within_capacity(
  structure: Structure,
  forces: AnyForces,
  factor: Ratio,
  element: Int,
  side: Side,
) -> Bool {
  q = side.q_in(forces, element)
  if structure.elements.get(element) is some(:member(member))
      and capacity_of(member, side) is some(capacity) {
    q.numerator <= 0
      or is_safe(q.times(factor), structure.true_squared_length(member), capacity.value())
  }
}

spec fn Side.q_in(self, forces: AnyForces, element: Int) -> Ratio {
  Ratio { numerator: @sign * entry(forces.numerators, element), denominator: forces.denominator }
}

spec fn capacity_of(member: Member, side: Side) -> Fraction? {
  capacity = member.capacity else return none
  if side is :pull { some(capacity.pull) } else { capacity.push }
}

// q times the length is at most the force. They're squared, since the length needn't be a fraction.
spec fn is_safe(q: Ratio, squared_length: Ratio, force: Ratio) -> Bool {
  q.squared().times(squared_length).is_at_most(force.squared())
}

// Each capacity has a limit that's on the safe side of it.
pub spec fn are_safe_for(limits: [Limit], structure: Structure) -> Bool {
  every k in 0..structure.elements.size { is_covered(limits, structure, k) }
}

spec fn is_covered(limits: [Limit], structure: Structure, element: Int) -> Bool {
  every side: Side {
    if structure.elements.get(element) is some(:member(member))
        and capacity_of(member, side) is some(capacity) {
      any limit in limits {
        limit.member == element
          and limit.side == side
          and structure.true_squared_length(member).denominator > 0
          and is_safe(limit.q.value(), structure.true_squared_length(member), capacity.value())
      }
    }
  }
}

// The limits are in the order of their members.
pub fn limits_of(structure: Structure) -> List<Limit> {
  claim are_safe_for(result, structure)

  var limits = List<Limit>()
  for index in 0..structure.elements.size { limits += limits_on(structure, index) }

  limits
}

fn limits_on(structure: Structure, element: Size) -> List<Limit> {
  claim is_covered(result, structure, element)

  :member(member) = structure.elements[element] else return []
  capacity = member.capacity else return []
  pull = Limit { member: element, side: :pull, q: confirm_limit(structure, member, capacity.pull) }
  push = capacity.push else return [pull]
  [pull, Limit { member: element, side: :push, q: confirm_limit(structure, member, push) }]
}

// The library's square root isn't proved, so this checks the limit, and panics if it's too high.
fn confirm_limit(structure: Structure, member: Member, force: Fraction) -> Fraction {
  claim structure.true_squared_length(member).denominator > 0
  claim is_safe(result.value(), structure.true_squared_length(member), force.value())

  squared_length = structure.squared_length(member)
  q = limit_on_q(force, squared_length)
  if not check_safe(q, squared_length, force) {
    panic("a limit is on the safe side of its capacity")
  }

  proof shorter_is_safe(
    q.value(),
    structure.true_squared_length(member),
    squared_length.value(),
    force.value(),
  )
  q
}

fn check_safe(q: Fraction, squared_length: Fraction, force: Fraction) -> Bool {
  claim result == is_safe(q.value(), squared_length.value(), force.value())

  carried = squared(q.numerator).mul(squared_length.numerator)
  denominator = squared(q.denominator).mul(squared_length.denominator)
  carried.mul(squared(force.denominator)).compare(squared(force.numerator).mul(denominator)) <= 0
}

// The force divided by the length. If that isn't a fraction, it's rounded down to nine digits.
fn limit_on_q(force: Fraction, squared_length: Fraction) -> Fraction {
  square = force.mul(force).div(squared_length)
  root = Fraction(whole_root(square.numerator), whole_root(square.denominator))
  if root.mul(root) == square { root } else { nine_digit_root(square) }
}

// A number has nine whole digits just if its square is at least the first and below the second.
const least_square = Integer.from_int(10).pow(16)
const too_large_square = Integer.from_int(10).pow(18)

fn nine_digit_root(square: Fraction) -> Fraction {
  require square.is_positive()

  ten = Fraction(Integer.from_int(10), one)
  var last_place = Fraction(one, one)
  loop {
    scaled = square.div(last_place.mul(last_place)).floor()
    if scaled.compare(least_square) < 0 {
      last_place = last_place.div(ten)
    } else if scaled.compare(too_large_square) >= 0 {
      last_place = last_place.mul(ten)
    } else {
      return Fraction(whole_root(scaled), one).mul(last_place)
    }
  }
}

fn whole_root(square: Integer) -> Integer { square.magnitude.sqrt().to_integer() }

pub proof fn kept_limits_overload_nothing(
  structure: Structure,
  limits: [Limit],
  forces: AnyForces,
  factor: Ratio,
) {
  require are_safe_for(limits, structure), are_kept(limits, forces, factor)
  require forces.denominator > 0, factor.is_positive()
  claim overloads_nothing(structure, forces, factor)

  prove every k in 0..structure.elements.size {
    every side: Side { is_within_capacity(structure, forces, factor, k, side) }
  } by {
    prove is_covered(limits, structure, k)
    if structure.elements[k] is :member(member) and capacity_of(member, side) is some(capacity) {
      squared_length = structure.true_squared_length(member)
      q = side.q_in(forces, k).times(factor)
      safe = limits.first_where(
        each => each.member == k
          and each.side == side
          and is_safe(each.q.value(), squared_length, capacity.value())
      )
      if safe is some(limit) and side.q_in(forces, k).numerator > 0 {
        prove limit.usage_by(forces).is_at_most(factor.inverse())
        less_is_safe(q, limit.q.value(), squared_length, capacity.value())
      }
    }
  }
}

proof fn less_is_safe(q: Ratio, limit: Ratio, squared_length: Ratio, force: Ratio) {
  require q.is_positive(), limit.is_positive(), q.is_at_most(limit)
  require squared_length.denominator > 0,
    force.denominator > 0,
    is_safe(limit, squared_length, force)
  claim is_safe(q, squared_length, force)

  if squared_length.numerator > 0 {
    prove q.squared().is_at_most(limit.squared())
    prove q.squared().times(squared_length).is_at_most(limit.squared().times(squared_length))
  }
}

proof fn shorter_is_safe(q: Ratio, shorter: Ratio, longer: Ratio, force: Ratio) {
  require q.denominator > 0, shorter.denominator > 0, longer.denominator > 0, force.denominator > 0
  require shorter.is_at_most(longer), is_safe(q, longer, force)
  claim is_safe(q, shorter, force)

  prove q.squared().times(shorter).is_at_most(q.squared().times(longer))
}
