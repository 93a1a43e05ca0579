// What it means to overload a member, and the proof that forces within safe limits overload none.
import ./equations { AnyForces }
import ./fraction { Fraction, Ratio }
import ./limits { Limit, are_kept }
import ./statics { Side }
import ./structure { Member, Structure }

// Times the factor, no member's real force passes its capacity. This has nothing to do with limits,
// and rounds nothing.
pub spec fn overloads_nothing(structure: Structure, forces: AnyForces, factor: Ratio) -> Bool {
  every k in 0..structure.elements.size {
    every side: Side { is_within_capacity(structure, forces, factor, k, side) }
  }
}

spec fn is_within_capacity(
  structure: Structure,
  forces: AnyForces,
  factor: Ratio,
  element: Int,
  side: Side,
) -> Bool {
  q = side.q_in(forces, element)
  if structure.elements.get(element) is some(:member(member))
      and capacity_of(member, side) is some(capacity) {
    q.numerator <= 0
      or is_safe(q.times(factor), structure.true_squared_length(member), capacity.value())
  }
}

spec fn capacity_of(member: Member, side: Side) -> Fraction? {
  capacity = member.capacity else return none
  if side is :pull { some(capacity.pull) } else { capacity.push }
}

// q times the length is at most the force. They're squared, since the length needn't be a fraction.
pub spec fn is_safe(q: Ratio, squared_length: Ratio, force: Ratio) -> Bool {
  q.squared().times(squared_length).is_at_most(force.squared())
}

// Each capacity has a limit that's on the safe side of it.
pub spec fn are_safe_for(limits: [Limit], structure: Structure) -> Bool {
  every k in 0..structure.elements.size { is_covered(limits, structure, k) }
}

pub spec fn is_covered(limits: [Limit], structure: Structure, element: Int) -> Bool {
  every side: Side {
    if structure.elements.get(element) is some(:member(member))
        and capacity_of(member, side) is some(capacity) {
      any limit in limits {
        limit.member == element
          and limit.side == side
          and structure.true_squared_length(member).denominator > 0
          and is_safe(limit.q.value(), structure.true_squared_length(member), capacity.value())
      }
    }
  }
}

pub proof fn kept_limits_overload_nothing(
  structure: Structure,
  limits: [Limit],
  forces: AnyForces,
  factor: Ratio,
) {
  require are_safe_for(limits, structure), are_kept(limits, forces, factor)
  require forces.denominator > 0, factor.is_positive()
  claim overloads_nothing(structure, forces, factor)

  prove every k in 0..structure.elements.size {
    every side: Side { is_within_capacity(structure, forces, factor, k, side) }
  } by {
    prove is_covered(limits, structure, k)
    if structure.elements[k] is :member(member) and capacity_of(member, side) is some(capacity) {
      squared_length = structure.true_squared_length(member)
      q = side.q_in(forces, k).times(factor)
      safe = limits.first_where(
        each => each.member == k
          and each.side == side
          and is_safe(each.q.value(), squared_length, capacity.value())
      )
      if safe is some(limit) and side.q_in(forces, k).numerator > 0 {
        prove limit.usage_by(forces).is_at_most(factor.inverse())
        less_is_safe(q, limit.q.value(), squared_length, capacity.value())
      }
    }
  }
}

proof fn less_is_safe(q: Ratio, limit: Ratio, squared_length: Ratio, force: Ratio) {
  require q.is_positive(), limit.is_positive(), q.is_at_most(limit)
  require squared_length.denominator > 0,
    force.denominator > 0,
    is_safe(limit, squared_length, force)
  claim is_safe(q, squared_length, force)

  if squared_length.numerator > 0 {
    prove q.squared().times(squared_length).is_at_most(limit.squared().times(squared_length))
  }
}

pub proof fn shorter_is_safe(q: Ratio, shorter: Ratio, longer: Ratio, force: Ratio) {
  require q.denominator > 0, shorter.denominator > 0, longer.denominator > 0, force.denominator > 0
  require shorter.is_at_most(longer), is_safe(q, longer, force)
  claim is_safe(q, shorter, force)

  prove q.squared().times(shorter).is_at_most(q.squared().times(longer))
}
