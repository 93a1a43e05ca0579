// The factors on the loads that a case's limits allow. They're made only from evidence that passes
// an exact check, which panics if it's wrong, so that a bug in the search can't give a wrong
// margin.
import big { Integer }
import ./fraction { Fraction }
import ./integers { is_negative, is_positive, one }
import ./limits { Limit, highest_usage }
import ./margin_search { Best, Weights, Worst, find_best, find_worst }
import ./relations { Relations }
import ./statics { Case, Forces }
import ./vectors { Sparse, indexes_where }

pub type Factor = up_to(Fraction) | unlimited

pub data AtBest { factor: Factor, limited_by: List<Size> }

// `sure` is none if locked-in stress could pass a limit at any load.
pub data Margins { sure: Factor?, best: AtBest }

pub type Strength = within | depends | overloaded

pub fn Margins.strength(self) -> Strength {
  if @sure is some(sure) and sure.is_at_least_one() { return :within }
  if @best.factor.is_at_least_one() { :depends } else { :overloaded }
}

fn Factor.is_at_least_one(self) -> Bool {
  match self {
    :up_to(largest) => Fraction(one, one).is_at_most(largest)
    :unlimited => true
  }
}

pub fn find_margins(case: Case, relations: Relations, limits: [Limit]) -> Margins {
  Margins {
    sure: confirm_sure(case, relations, limits, find_worst(case, relations, limits)),
    best: confirm_best(case, relations, limits, find_best(case, relations, limits)),
  }
}

// The factor that takes forces with this usage to their limit.
fn factor_for(usage: Fraction) -> Factor {
  if usage.is_zero() { :unlimited } else { :up_to(Fraction(usage.denominator, usage.numerator)) }
}

// The largest factor at which all forces that hold the case are within the limits, if there's any.
fn confirm_sure(case: Case, relations: Relations, limits: [Limit], worst: Worst) -> Factor? {
  match worst {
    :runaway(stress) => {
      confirm_runaway(case, limits, stress)
      none
    }
    :bounded(peak) => {
      if not case.check_held_by(peak.forces) { panic("the worst forces hold the case") }
      usage = highest_usage(limits, peak.forces)
      for i, limit in limits {
        if not confirm_ceiling(case, relations, limit, peak.ceilings[i]).is_at_most(usage) {
          panic("no forces use more of a limit than the worst ones do")
        }
      }

      factor_for(usage)
    }
  }
}

fn confirm_runaway(case: Case, limits: [Limit], stress: Forces) {
  if not case.check_locked_in(stress) { panic("a runaway stress balances with no load") }
  for k, role in case.roles {
    if role is :pull_only and is_negative(stress.numerators[k]) {
      panic("a runaway stress lets no cable push")
    }
  }

  if not limits.any(
    limit => is_positive(stress.numerators[limit.member].mul_int(limit.side.sign))
  ) {
    panic("a runaway stress loads a member toward its limit")
  }
}

// Returns a usage of the limit that no forces exceed. The cables can only add to the weighted sum,
// so the member carries the most if it makes up all of that.
fn confirm_ceiling(case: Case, relations: Relations, limit: Limit, weights: Weights) -> Fraction {
  own_weight = weights[limit.member].mul_int(limit.side.sign)
  if not is_positive(own_weight) { panic("a ceiling's weights include its own member") }
  for k, role in case.roles {
    if k == limit.member or weights[k].is_zero() { continue }
    if role is not :pull_only or is_negative(weights[k]) {
      panic("a ceiling's other weights are positive, and on cables")
    }
  }

  total = confirm_weighted_sum(relations, weights)
  Fraction(total, relations.base.denominator.mul(own_weight)).div(limit.q)
}

// The largest factor at which some forces that hold the case are within the limits.
fn confirm_best(case: Case, relations: Relations, limits: [Limit], best: Best) -> AtBest {
  Best { forces, weights } = best
  if not case.check_held_by(forces) { panic("the best forces hold the case") }
  usage = highest_usage(limits, forces)
  if usage.is_zero() { return AtBest { factor: :unlimited, limited_by: [] } }

  // Each weight favors a change that would pass a limit or make a cable push. So at this factor the
  // weighted sum is as large as it can be, and yet it has to grow with the loads.
  reached = limits.filter(limit => usage.is_at_most(limit.usage(forces)))
  if not reached.all(limit => is_positive(weights[limit.member].mul_int(limit.side.sign))) {
    panic("a member that reaches a limit has a weight toward it")
  }

  is_limiting = List.filled_by(case.roles.size, k => reached.any(limit => limit.member == k))
  for k, role in case.roles {
    if is_limiting[k] or weights[k].is_zero() { continue }
    if role is not :pull_only or not forces.numerators[k].is_zero() or is_positive(weights[k]) {
      panic("the other weights are negative, and on cables that carry nothing")
    }
  }

  if not is_positive(confirm_weighted_sum(relations, weights)) {
    panic("the weighted sum grows with the loads")
  }

  AtBest { factor: factor_for(usage), limited_by: indexes_where(is_limiting, each => each) }
}

// Returns the weighted sum that all forces that hold the case share, over the base's denominator.
fn confirm_weighted_sum(relations: Relations, weights: Weights) -> Integer {
  sparse = Sparse(weights)
  if not relations.stresses.all(stress => sparse.dot(stress.forces.numerators).is_zero()) {
    panic("no locked-in stress changes a weighted sum")
  }

  sparse.dot(relations.base.numerators)
}
