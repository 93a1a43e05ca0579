// Checks the evidence for the sure factor, and proves what follows. It panics if that's wrong.
import ./ceiling_search { Ceiling }
import ./ceilings { confirm_ceiling }
import ./equations { AnyForces }
import ./fraction { Fraction, Ratio, at_most_is_transitive }
import ./integers { is_negative, is_positive }
import ./limits { Limit, highest_usage }
import ./margins { Factor, is_always_within, is_sure_factor }
import ./relations { Relations }
import ./statics { Case, Forces }
import ./sure_search { Worst, WorstForces }
import ./vectors { entry, values, weighted_sum }

// The largest factor at which all forces that hold the case are within the limits, if there's any.
pub fn confirm_sure(case: Case, relations: Relations, limits: [Limit], worst: Worst) -> Factor? {
  proved require relations.is_true_of(case)
  claim is_sure_factor(case, limits, result)

  match worst {
    :runaway(stress) => {
      confirm_runaway(case, relations.base, limits, stress)
      none
    }
    :bounded(found) => confirm_worst(case, relations, limits, found)
  }
}

fn confirm_worst(case: Case, relations: Relations, limits: [Limit], worst: WorstForces) -> Factor {
  proved require relations.is_true_of(case)
  claim every factor: Ratio {
    if factor.is_positive() {
      is_always_within(case, limits, factor) == result.allows(factor)
    }
  }

  if not case.check_held_by(worst.forces) { panic("the worst forces hold the case") }
  usage = highest_usage(limits, worst.forces)
  for i, limit in limits {
    invariant every earlier in limits[..i] { never_passes(case, earlier, usage.value()) }

    confirm_usage(case, relations, limit, worst.ceilings[i], usage)
  }

  prove every factor: Ratio {
    if factor.is_positive() and usage.value().is_at_most(factor.inverse()) {
      is_always_within(case, limits, factor)
    }
  }

  factor_for(usage)
}

// The factor that takes forces with this usage to their limit.
fn factor_for(usage: Fraction) -> Factor {
  proved require usage.numerator.value() >= 0
  claim every factor: Ratio {
    if factor.is_positive() {
      result.allows(factor) == usage.value().is_at_most(factor.inverse())
    }
  }

  if usage.is_zero() { :unlimited } else { :up_to(usage.inverse()) }
}

spec fn never_passes(case: Case, limit: Limit, usage: Ratio) -> Bool {
  every forces: AnyForces {
    if case.is_held_by(forces) { limit.usage_by(forces).is_at_most(usage) }
  }
}

fn confirm_usage(
  case: Case,
  relations: Relations,
  limit: Limit,
  ceiling: Ceiling,
  usage: Fraction,
) {
  proved require relations.is_true_of(case)
  claim never_passes(case, limit, usage.value())

  confirm_ceiling(case, relations, limit.member, limit.side, ceiling)
  if not limit.is_usage_at_most(ceiling.q, usage) {
    panic("no forces use more of a limit than the worst ones do")
  }

  prove every forces: AnyForces {
    if case.is_held_by(forces) { limit.usage_by(forces).is_at_most(usage.value()) }
  } by {
    usage_grows_with_q(limit, forces, ceiling.q.value(), usage.value())
  }
}

fn confirm_runaway(case: Case, base: Forces, limits: [Limit], stress: Forces) {
  proved require case.is_held_by(base.value())
  claim every factor: Ratio {
    if factor.is_positive() { not is_always_within(case, limits, factor) }
  }

  if not case.check_locked_in(stress) { panic("a runaway stress balances with no load") }
  for k, role in case.roles {
    if role is :pull_only and is_negative(stress.numerators[k]) {
      panic("a runaway stress lets no cable push")
    }
  }

  loaded = limits.first_where(
    limit => is_positive(stress.numerators[limit.member].mul_int(limit.side.sign))
  ) else panic("a runaway stress loads a member toward its limit")

  prove every factor: Ratio {
    if factor.is_positive() { not is_always_within(case, limits, factor) }
  } by {
    enough_stress_passes(case, base.value(), values(stress.numerators), loaded, factor.inverse())
  }
}

proof fn enough_stress_passes(
  case: Case,
  base: AnyForces,
  stress: [Int],
  limit: Limit,
  usage: Ratio,
) {
  require case.is_held_by(base), case.is_locked_in(stress), usage.is_positive()
  require every k, role in case.roles {
    if role is :pull_only { entry(stress, k) >= 0 }
  }

  require limit.side.sign * entry(stress, limit.member) > 0
  claim not never_passes(case, limit, usage)

  carried = limit.side.sign * entry(base.numerators, limit.member)
  allowed = usage.numerator * base.denominator * limit.q.numerator.value()
  amount = max(allowed - carried, 0) + 1
  stressed = AnyForces { ..base, numerators: weighted_sum(1, base.numerators, amount, stress) }
  equations = case.equations
  prove every row in 0..equations.rows.size {
    equations.net_force(row, stressed.numerators) == equations.net_force(row, base.numerators)
  } by {
    vectors.dot_is_linear(values(equations.rows[row].entries), 1, base.numerators, amount, stress)
  }

  prove case.is_held_by(stressed)
  prove limit.side.sign * entry(stressed.numerators, limit.member) > allowed
  prove not limit.usage_by(stressed).is_at_most(usage)
}

proof fn usage_grows_with_q(limit: Limit, forces: AnyForces, q: Ratio, usage: Ratio) {
  require forces.denominator > 0, q.denominator > 0, usage.denominator > 0
  require limit.side.q_in(forces, limit.member).is_at_most(q)
  require q.times(limit.q.value().inverse()).is_at_most(usage)
  claim limit.usage_by(forces).is_at_most(usage)

  at_ceiling = q.times(limit.q.value().inverse())
  more = limit.side.q_in(forces, limit.member).numerator * q.denominator
    - q.numerator * forces.denominator
  prove more * (limit.q.numerator.value() * limit.q.denominator.value()) <= 0
  prove limit.usage_by(forces).is_at_most(at_ceiling)
}
