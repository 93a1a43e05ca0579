// A limit on a member's q, and how much of it some forces use.
import big { Integer }
import ./equations { AnyForces }
import ./fraction { Fraction, Ratio, at_most_is_transitive }
import ./integers { one, zero }
import ./statics { Forces, Side }
import ./vectors { entry }

// The member's q, times its side's sign, may be as much as `q`.
pub data Limit { member: Size, side: Side, q: Fraction } where q.is_positive()

// The share of the limit that the forces use, which is 1 at the limit.
pub spec fn Limit.usage_by(self, forces: AnyForces) -> Ratio {
  Ratio {
    numerator: @side.sign * entry(forces.numerators, @member) * @q.denominator.value(),
    denominator: forces.denominator * @q.numerator.value(),
  }
}

// Times the factor, the forces pass no limit. They then hold that factor times the loads.
pub spec fn are_kept(limits: [Limit], forces: AnyForces, factor: Ratio) -> Bool {
  every limit in limits { limit.usage_by(forces).is_at_most(factor.inverse()) }
}

pub spec fn Limit.is_reached(self, forces: AnyForces, factor: Ratio) -> Bool {
  factor.inverse().is_at_most(@usage_by(forces))
}

// Times the factor, the forces use at least 0.999999 of the limit.
pub spec fn Limit.is_nearly_reached(self, forces: AnyForces, factor: Ratio) -> Bool {
  share = Ratio { numerator: 999_999, denominator: 1_000_000 }
  share.times(factor.inverse()).is_at_most(@usage_by(forces))
}

pub spec fn is_at_a_limit(limits: [Limit], forces: AnyForces, factor: Ratio, member: Int) -> Bool {
  any limit in limits { limit.member == member and limit.is_reached(forces, factor) }
}

pub fn Limit.check_reached(self, forces: Forces, factor: Fraction) -> Bool {
  require factor.is_positive()
  proved require forces.denominator.value() > 0
  claim result == @is_reached(forces.value(), factor.value())

  factor.inverse().is_at_most(@usage(forces))
}

pub fn Limit.check_nearly_reached(self, forces: Forces, factor: Fraction) -> Bool {
  require factor.is_positive()
  proved require forces.denominator.value() > 0
  claim result == @is_nearly_reached(forces.value(), factor.value())

  carried = forces.numerators[@member].mul_int(@side.sign).mul(factor.numerator).mul(@q.denominator)
  allowed = forces.denominator.mul(factor.denominator).mul(@q.numerator)
  is_nearly_all(carried, allowed)
}

pub fn is_nearly_all(part: Integer, whole: Integer) -> Bool {
  part.mul_int(1_000_000).compare(whole.mul_int(999_999)) >= 0
}

// Whether this q would use at most that share of the limit. It saves reducing a fraction.
pub fn Limit.is_usage_at_most(self, q: Fraction, share: Fraction) -> Bool {
  claim result == q.value().times(@q.value().inverse()).is_at_most(share.value())

  carried = q.numerator.mul(@q.denominator).mul(share.denominator)
  carried.compare(q.denominator.mul(@q.numerator).mul(share.numerator)) <= 0
}

fn Limit.usage(self, forces: Forces) -> Fraction {
  proved require forces.denominator.value() > 0
  claim result.value().is_at_most(@usage_by(forces.value()))
  claim @usage_by(forces.value()).is_at_most(result.value())

  Fraction(
    forces.numerators[@member].mul_int(@side.sign).mul(@q.denominator),
    forces.denominator.mul(@q.numerator),
  )
}

// This is 0 if the forces load no member toward a limit.
pub fn highest_usage(limits: [Limit], forces: Forces) -> Fraction {
  proved require forces.denominator.value() > 0
  claim result.numerator.value() >= 0
  claim every factor: Ratio {
    if factor.is_positive() {
      are_kept(limits, forces.value(), factor) == result.value().is_at_most(factor.inverse())
    }
  }

  var highest = Fraction(zero, one)
  for done, limit in limits {
    invariant highest.numerator.value() >= 0
    invariant every factor: Ratio {
      if factor.is_positive() {
        are_kept(limits[..done], forces.value(), factor)
          == highest.value().is_at_most(factor.inverse())
      }
    }

    usage = limit.usage(forces)
    prove every factor: Ratio {
      if factor.is_positive() {
        limit.usage_by(forces.value()).is_at_most(factor.inverse())
          == usage.value().is_at_most(factor.inverse())
      }
    } by {
      at_most_is_transitive(usage.value(), limit.usage_by(forces.value()), factor.inverse())
      at_most_is_transitive(limit.usage_by(forces.value()), usage.value(), factor.inverse())
    }

    highest = highest.max(usage)
  }

  highest
}
