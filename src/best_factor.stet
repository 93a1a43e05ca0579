// Checks the evidence for the best factor, and proves what follows. It panics if that's wrong.
import ./best_search { Best }
import ./equations { AnyForces }
import ./fraction { Ratio }
import ./limits { Limit, are_kept, highest_usage }
import ./margins { Factor, is_best_factor }
import ./relations { Relations, is_fixed_sum }
import ./statics { Case }
import ./vectors { entry, values }
import ./weighted_sums {
  confirm_weight, element_adds_no_more, excess, is_fully_used, sum_of_excess,
}

// The largest factor at which some forces that hold the case are within the limits.
pub fn confirm_best_factor(
  case: Case,
  relations: Relations,
  limits: [Limit],
  best: Best,
) -> Factor {
  proved require relations.is_true_of(case)
  claim is_best_factor(case, limits, result)
  claim if result is :up_to(found) { uses_all_fully(case, limits, best, found.value()) }

  if not case.check_held_by(best.forces) { panic("the best forces hold the case") }
  usage = highest_usage(limits, best.forces)
  if usage.is_zero() { return :unlimited }

  largest = usage.inverse()
  for k in 0..case.roles.size {
    invariant every done in 0..k {
      is_fully_used(case, limits, values(best.weights), best.forces.value(), largest.value(), done)
    }

    confirm_weight(case, limits, best.weights, best.forces, largest, k)
  }

  sum = relations.confirm_fixed_sum(case, best.weights)
  if not sum.is_positive() { panic("the weighted sum grows with the loads") }

  spec forces = best.forces.value()
  spec weights = values(best.weights)
  prove every factor: Ratio {
    every other: AnyForces {
      if factor.is_positive() and case.is_held_by(other) and are_kept(limits, other, factor) {
        factor.is_at_most(largest.value())
      }
    }
  } by {
    nothing_is_better(case, limits, weights, sum.value(), forces, largest.value(), other, factor)
  }

  :up_to(largest)
}

// The best forces hold the case, and no stress changes their weighted sum. At this factor they're
// within the limits, and every element is fully used.
pub spec fn uses_all_fully(case: Case, limits: [Limit], best: Best, factor: Ratio) -> Bool {
  weights = values(best.weights)
  case.is_held_by(best.forces.value())
    and are_kept(limits, best.forces.value(), factor)
    and weights.size == case.roles.size
    and (any sum: Ratio { is_fixed_sum(case, weights, sum) })
    and every k in 0..weights.size {
      is_fully_used(case, limits, weights, best.forces.value(), factor, k)
    }
}

// No element adds more to the weighted sum than it does in the best forces, and the sum grows with
// the loads.
proof fn nothing_is_better(
  case: Case,
  limits: [Limit],
  weights: [Int],
  sum: Ratio,
  best: AnyForces,
  largest: Ratio,
  other: AnyForces,
  factor: Ratio,
) {
  require weights.size == case.roles.size, is_fixed_sum(case, weights, sum), sum.is_positive()
  require case.is_held_by(best), largest.is_positive()
  require every k in 0..weights.size { is_fully_used(case, limits, weights, best, largest, k) }
  require case.is_held_by(other), factor.is_positive(), are_kept(limits, other, factor)
  claim factor.is_at_most(largest)

  difference = excess(best, largest, other, factor)
  prove every k in 0..weights.size { entry(weights, k) * entry(difference, k) >= 0 } by {
    element_adds_no_more(case, limits, weights, best, largest, other, factor, k)
  }

  sum_of_excess(weights, sum, best, largest, other, factor)
}
