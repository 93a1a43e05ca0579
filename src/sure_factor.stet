// Checks the evidence for the sure factor, and proves what follows. It panics if that's wrong.
import ./equations { AnyForces }
import ./fraction { Fraction, Ratio, at_most_is_transitive }
import ./integers { is_negative, is_positive }
import ./limits { Limit, highest_usage }
import ./margin_search { Peak, Worst }
import ./margins { Factor, is_always_within, is_sure_factor }
import ./relations { Relations, Weights, has_sum }
import ./statics { Case, Forces }
import ./vectors { entry, values, weighted_sum }

// The largest factor at which all forces that hold the case are within the limits, if there's any.
pub fn confirm_sure(case: Case, relations: Relations, limits: [Limit], worst: Worst) -> Factor? {
  proved require relations.is_true_of(case)
  claim is_sure_factor(case, limits, result)

  match worst {
    :runaway(stress) => {
      confirm_runaway(case, relations.base, limits, stress)
      none
    }
    :bounded(peak) => confirm_peak(case, relations, limits, peak)
  }
}

fn confirm_peak(case: Case, relations: Relations, limits: [Limit], peak: Peak) -> Factor {
  proved require relations.is_true_of(case)
  claim every factor: Ratio {
    if factor.is_positive() {
      is_always_within(case, limits, factor) == result.allows(factor)
    }
  }

  if not case.check_held_by(peak.forces) { panic("the worst forces hold the case") }
  usage = highest_usage(limits, peak.forces)
  for i, limit in limits {
    invariant every earlier in limits[..i] { never_passes(case, earlier, usage.value()) }

    confirm_ceiling(case, relations, limit, peak.ceilings[i], usage)
  }

  prove every factor: Ratio {
    if factor.is_positive() and usage.value().is_at_most(factor.inverse()) {
      is_always_within(case, limits, factor)
    }
  }

  factor_for(usage)
}

// The factor that takes forces with this usage to their limit.
fn factor_for(usage: Fraction) -> Factor {
  proved require usage.numerator.value() >= 0
  claim every factor: Ratio {
    if factor.is_positive() {
      result.allows(factor) == usage.value().is_at_most(factor.inverse())
    }
  }

  if usage.is_zero() { :unlimited } else { :up_to(usage.inverse()) }
}

pub spec fn never_passes(case: Case, limit: Limit, usage: Ratio) -> Bool {
  every forces: AnyForces {
    if case.is_held_by(forces) { limit.usage_by(forces).is_at_most(usage) }
  }
}

fn confirm_runaway(case: Case, base: Forces, limits: [Limit], stress: Forces) {
  proved require case.is_held_by(base.value())
  claim every factor: Ratio {
    if factor.is_positive() { not is_always_within(case, limits, factor) }
  }

  if not case.check_locked_in(stress) { panic("a runaway stress balances with no load") }
  for k, role in case.roles {
    if role is :pull_only and is_negative(stress.numerators[k]) {
      panic("a runaway stress lets no cable push")
    }
  }

  loaded = limits.first_where(
    limit => is_positive(stress.numerators[limit.member].mul_int(limit.side.sign))
  ) else panic("a runaway stress loads a member toward its limit")

  prove every factor: Ratio {
    if factor.is_positive() { not is_always_within(case, limits, factor) }
  } by {
    enough_stress_passes(case, base.value(), values(stress.numerators), loaded, factor.inverse())
  }
}

proof fn enough_stress_passes(
  case: Case,
  base: AnyForces,
  stress: [Int],
  limit: Limit,
  usage: Ratio,
) {
  require case.is_held_by(base), case.is_locked_in(stress), usage.is_positive()
  require every k, role in case.roles {
    if role is :pull_only { entry(stress, k) >= 0 }
  }

  require limit.side.sign * entry(stress, limit.member) > 0
  claim not never_passes(case, limit, usage)

  carried = limit.side.sign * entry(base.numerators, limit.member)
  allowed = usage.numerator * base.denominator * limit.q.numerator.value()
  amount = max(allowed - carried, 0) + 1
  stressed = AnyForces { ..base, numerators: weighted_sum(1, base.numerators, amount, stress) }
  equations = case.equations
  prove every row in 0..equations.rows.size {
    equations.net_force(row, stressed.numerators) == equations.net_force(row, base.numerators)
  } by {
    vectors.dot_is_linear(values(equations.rows[row].entries), 1, base.numerators, amount, stress)
  }

  prove case.is_held_by(stressed)
  prove limit.side.sign * entry(stressed.numerators, limit.member) > allowed
  prove not limit.usage_by(stressed).is_at_most(usage)
}

// The cables can only add to the weighted sum, so the member can't carry more than makes up all of
// it.
pub fn confirm_ceiling(
  case: Case,
  relations: Relations,
  limit: Limit,
  weights: Weights,
  usage: Fraction,
) {
  proved require relations.is_true_of(case)
  claim never_passes(case, limit, usage.value())

  own_weight = weights[limit.member].mul_int(limit.side.sign)
  if not is_positive(own_weight) { panic("a ceiling's weights include its own member") }
  for k, role in case.roles {
    if k == limit.member or weights[k].is_zero() { continue }
    if role is not :pull_only or is_negative(weights[k]) {
      panic("a ceiling's other weights are positive, and on cables")
    }
  }

  sum = relations.confirm_fixed_sum(case, weights)
  ceiling = Fraction(
    sum.numerator.mul(limit.q.denominator),
    sum.denominator.mul(own_weight).mul(limit.q.numerator),
  )
  if not ceiling.is_at_most(usage) {
    panic("no forces use more of a limit than the worst ones do")
  }

  spec exact = ceiling_of(limit, values(weights), sum.value())
  proof at_most_is_transitive(exact, ceiling.value(), usage.value())
  prove every forces: AnyForces {
    if case.is_held_by(forces) { limit.usage_by(forces).is_at_most(usage.value()) }
  } by {
    stays_under_ceiling(limit, values(weights), sum.value(), forces)
    at_most_is_transitive(limit.usage_by(forces), exact, usage.value())
  }
}

spec fn ceiling_of(limit: Limit, weights: [Int], sum: Ratio) -> Ratio {
  Ratio {
    numerator: sum.numerator * limit.q.denominator.value(),
    denominator: sum.denominator * (entry(weights, limit.member) * limit.side.sign)
      * limit.q.numerator.value(),
  }
}

proof fn stays_under_ceiling(limit: Limit, weights: [Int], sum: Ratio, forces: AnyForces) {
  require has_sum(weights, forces, sum), sum.denominator > 0, limit.member < weights.size
  require every k in 0..weights.size {
    k == limit.member or entry(weights, k) * entry(forces.numerators, k) >= 0
  }

  claim limit.usage_by(forces).is_at_most(ceiling_of(limit, weights, sum))

  own = entry(weights, limit.member) * entry(forces.numerators, limit.member)
  vectors.term_is_at_most_dot(weights, forces.numerators, limit.member)
  scale = limit.q.numerator.value() * limit.q.denominator.value()
  prove own * sum.denominator * scale <= sum.numerator * forces.denominator * scale
}
