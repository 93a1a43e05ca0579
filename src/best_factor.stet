// Checks the evidence for the best factor, and proves what follows. It panics if that's wrong.
import ./equations { AnyForces }
import ./fraction { Fraction, Ratio }
import ./integers { is_positive }
import ./limits { Limit, are_kept, highest_usage, is_at_a_limit }
import ./margin_search { Best }
import ./margins { AtBest, is_limiting }
import ./relations { Relations, has_sum, is_fixed_sum }
import ./statics { Case }
import ./vectors { dot, entry, indexes_where, values, weighted_sum }

// The largest factor at which some forces that hold the case are within the limits.
pub fn confirm_best(case: Case, relations: Relations, limits: [Limit], best: Best) -> AtBest {
  proved require relations.is_true_of(case)
  claim result.is_true_of(case, limits)

  if not case.check_held_by(best.forces) { panic("the best forces hold the case") }
  usage = highest_usage(limits, best.forces)
  if usage.is_zero() { return AtBest { factor: :unlimited, limited_by: [] } }

  largest = usage.inverse()
  is_at_limit = List.filled_by(case.roles.size, k => confirm_weight(case, limits, best, largest, k))
  sum = relations.confirm_fixed_sum(case, best.weights)
  if not sum.is_positive() { panic("the weighted sum grows with the loads") }

  spec forces = best.forces.value()
  spec weights = values(best.weights)
  prove every factor: Ratio {
    every other: AnyForces {
      if factor.is_positive() and case.is_held_by(other) and are_kept(limits, other, factor) {
        factor.is_at_most(largest.value())
      }
    }
  } by {
    nothing_is_better(case, limits, weights, sum.value(), forces, largest.value(), other, factor)
  }

  prove every k in 0..case.roles.size {
    is_at_limit[k] == is_limiting(case, limits, largest.value(), k)
  } by {
    stays_at_limit(case, limits, weights, sum.value(), forces, largest.value(), k)
  }

  AtBest { factor: :up_to(largest), limited_by: indexes_where(is_at_limit, each => each) }
}

// An element can only add more to the weighted sum by passing a limit, or by pushing if it's a
// cable. And if it's at a limit, it can't leave that without adding less.
spec fn is_fully_used(
  case: Case,
  limits: [Limit],
  weights: [Int],
  forces: AnyForces,
  factor: Ratio,
  element: Int,
) -> Bool {
  weight = entry(weights, element)
  if is_at_a_limit(limits, forces, factor, element) {
    every limit in limits {
      if limit.member == element and limit.is_reached(forces, factor) {
        limit.side.sign * weight > 0
      }
    }
  } else {
    weight == 0
      or (weight < 0
        and case.roles.get(element) is some(:pull_only)
        and entry(forces.numerators, element) == 0)
  }
}

// Returns whether the element is at a limit.
fn confirm_weight(
  case: Case,
  limits: [Limit],
  best: Best,
  factor: Fraction,
  element: Size,
) -> Bool {
  require factor.is_positive()
  proved require best.forces.denominator.value() > 0
  claim result == is_at_a_limit(limits, best.forces.value(), factor.value(), element)
  claim is_fully_used(
    case,
    limits,
    values(best.weights),
    best.forces.value(),
    factor.value(),
    element,
  )

  weight = best.weights[element]
  var is_at_limit = false
  for limit in limits {
    if limit.member != element or not limit.check_reached(best.forces, factor) { continue }
    if not is_positive(weight.mul_int(limit.side.sign)) {
      panic("a member that's at a limit has a weight toward it")
    }

    is_at_limit = true
  }

  if is_at_limit or weight.is_zero() { return is_at_limit }
  is_slack = case.roles[element] is :pull_only and best.forces.numerators[element].is_zero()
  if not is_slack or is_positive(weight) {
    panic("the other weights are negative, and on cables that carry nothing")
  }

  false
}

// The numerators of `a` times its factor, less those of `b` times its own.
spec fn excess(a: AnyForces, a_factor: Ratio, b: AnyForces, b_factor: Ratio) -> [Int] {
  weighted_sum(
    a_factor.numerator * b_factor.denominator * b.denominator,
    a.numerators,
    -(b_factor.numerator * a_factor.denominator * a.denominator),
    b.numerators,
  )
}

// No element adds more to the weighted sum than it does in the best forces, and the sum grows with
// the loads.
proof fn nothing_is_better(
  case: Case,
  limits: [Limit],
  weights: [Int],
  sum: Ratio,
  best: AnyForces,
  largest: Ratio,
  other: AnyForces,
  factor: Ratio,
) {
  require weights.size == case.roles.size, is_fixed_sum(case, weights, sum), sum.is_positive()
  require case.is_held_by(best), largest.is_positive()
  require every k in 0..weights.size { is_fully_used(case, limits, weights, best, largest, k) }
  require case.is_held_by(other), factor.is_positive(), are_kept(limits, other, factor)
  claim factor.is_at_most(largest)
  claim every k in 0..weights.size {
    entry(weights, k) * entry(excess(best, largest, other, factor), k) >= 0
  }

  claim if factor == largest { dot(weights, excess(best, largest, other, factor)) == 0 }

  difference = excess(best, largest, other, factor)
  prove every k in 0..weights.size { entry(weights, k) * entry(difference, k) >= 0 } by {
    element_adds_no_more(case, limits, weights, best, largest, other, factor, k)
  }

  sum_of_excess(weights, sum, best, largest, other, factor)
}

proof fn element_adds_no_more(
  case: Case,
  limits: [Limit],
  weights: [Int],
  best: AnyForces,
  largest: Ratio,
  other: AnyForces,
  factor: Ratio,
  element: Int,
) {
  require best.denominator > 0, largest.is_positive()
  require is_fully_used(case, limits, weights, best, largest, element)
  require case.is_held_by(other), factor.is_positive(), are_kept(limits, other, factor)
  claim entry(weights, element) * entry(excess(best, largest, other, factor), element) >= 0

  if limits.first_where(each => each.member == element and each.is_reached(best, largest))
      is some(limit) {
    excess_at_limit(limit, best, largest, other, factor)
  } else if entry(weights, element) < 0 {
    prove entry(excess(best, largest, other, factor), element) <= 0
  }
}

proof fn excess_at_limit(
  limit: Limit,
  a: AnyForces,
  a_factor: Ratio,
  b: AnyForces,
  b_factor: Ratio,
) {
  require a.denominator > 0, b.denominator > 0, a_factor.is_positive(), b_factor.is_positive()
  require limit.is_reached(a, a_factor)
  claim limit.side.sign * entry(excess(a, a_factor, b, b_factor), limit.member) > 0
    or limit.is_reached(b, b_factor)
  claim if limit.usage_by(b).is_at_most(b_factor.inverse()) {
    limit.side.sign * entry(excess(a, a_factor, b, b_factor), limit.member) >= 0
  }

  (used_a, used_b) = (limit.usage_by(a), limit.usage_by(b))
  over_a = used_a.numerator * a_factor.numerator - a_factor.denominator * used_a.denominator
  over_b = used_b.numerator * b_factor.numerator - b_factor.denominator * used_b.denominator
  more = limit.side.sign * entry(excess(a, a_factor, b, b_factor), limit.member)
  (scale_a, scale_b) = (a_factor.denominator * a.denominator, b_factor.denominator * b.denominator)

  // The excess is how far `a` is over the limit, less how far `b` is.
  prove more * limit.q.denominator.value() == over_a * scale_b - over_b * scale_a
  sign_of_difference(more, limit.q.denominator.value(), over_a, scale_b, over_b, scale_a)
}

proof fn sign_of_difference(difference: Int, scale: Int, a: Int, x: Int, b: Int, y: Int) {
  require difference * scale == a * x - b * y, scale > 0, x > 0, y > 0, a >= 0
  claim if b < 0 { difference > 0 }
  claim if b <= 0 { difference >= 0 }
}

proof fn sum_of_excess(
  weights: [Int],
  sum: Ratio,
  a: AnyForces,
  a_factor: Ratio,
  b: AnyForces,
  b_factor: Ratio,
) {
  require has_sum(weights, a, sum), has_sum(weights, b, sum), sum.is_positive()
  require a.denominator > 0, b.denominator > 0
  claim (dot(weights, excess(a, a_factor, b, b_factor)) >= 0) == b_factor.is_at_most(a_factor)
  claim if a_factor == b_factor { dot(weights, excess(a, a_factor, b, b_factor)) == 0 }

  vectors.dot_is_linear(
    weights,
    a_factor.numerator * b_factor.denominator * b.denominator,
    a.numerators,
    -(b_factor.numerator * a_factor.denominator * a.denominator),
    b.numerators,
  )

  gap = a_factor.numerator * b_factor.denominator - b_factor.numerator * a_factor.denominator
  scale = sum.numerator * a.denominator * b.denominator
  prove dot(weights, excess(a, a_factor, b, b_factor)) * sum.denominator == scale * gap
}

// At the same factor, the weighted sums are equal, so no element can add less either.
proof fn stays_at_limit(
  case: Case,
  limits: [Limit],
  weights: [Int],
  sum: Ratio,
  best: AnyForces,
  largest: Ratio,
  element: Int,
) {
  require weights.size == case.roles.size, is_fixed_sum(case, weights, sum), sum.is_positive()
  require case.is_held_by(best), largest.is_positive(), are_kept(limits, best, largest)
  require every k in 0..weights.size { is_fully_used(case, limits, weights, best, largest, k) }
  require 0 <= element < weights.size
  claim is_at_a_limit(limits, best, largest, element) == is_limiting(case, limits, largest, element)

  if limits.first_where(each => each.member == element and each.is_reached(best, largest))
      is some(limit) {
    prove limit.side.sign * entry(weights, element) > 0
    prove every other: AnyForces {
      if case.is_held_by(other) and are_kept(limits, other, largest) {
        limit.is_reached(other, largest)
      }
    } by {
      nothing_is_better(case, limits, weights, sum, best, largest, other, largest)
      vectors.term_is_at_most_dot(weights, excess(best, largest, other, largest), element)
      excess_at_limit(limit, best, largest, other, largest)
    }
  }
}
