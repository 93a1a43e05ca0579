// Checks the evidence for the best factor, and proves what follows. It panics if that's wrong.
import ./best_search { Best, Relief }
import ./equations { AnyForces }
import ./fraction { Fraction, Ratio }
import ./integers { is_positive }
import ./limits { Limit, are_kept, highest_usage, is_at_a_limit }
import ./margins { AtBest, is_always_near, is_limiting }
import ./relations { Relations, Weights, has_sum, is_fixed_sum }
import ./statics { Case, Forces }
import ./vectors { dot, entry, indexes_where, values, weighted_sum }

// The largest factor at which some forces that hold the case are within the limits.
pub fn confirm_best(case: Case, relations: Relations, limits: [Limit], best: Best) -> AtBest {
  proved require relations.is_true_of(case)
  claim result.is_true_of(case, limits)

  if not case.check_held_by(best.forces) { panic("the best forces hold the case") }
  usage = highest_usage(limits, best.forces)
  if usage.is_zero() { return AtBest { factor: :unlimited, limited_by: [] } }

  largest = usage.inverse()
  for k in 0..case.roles.size {
    invariant every done in 0..k {
      is_fully_used(case, limits, values(best.weights), best.forces.value(), largest.value(), done)
    }

    confirm_weight(case, limits, best.weights, best.forces, largest, k)
  }

  sum = relations.confirm_fixed_sum(case, best.weights)
  if not sum.is_positive() { panic("the weighted sum grows with the loads") }

  spec forces = best.forces.value()
  spec weights = values(best.weights)
  prove every factor: Ratio {
    every other: AnyForces {
      if factor.is_positive() and case.is_held_by(other) and are_kept(limits, other, factor) {
        factor.is_at_most(largest.value())
      }
    }
  } by {
    nothing_is_better(case, limits, weights, sum.value(), forces, largest.value(), other, factor)
  }

  prove every limit in limits {
    if limit.member < case.roles.size
        and limit.is_reached(forces, largest.value())
        and limit.is_nearly_reached(forces, largest.value()) {
      is_always_near(case, limits, largest.value(), limit)
    }
  } by {
    stays_near_limit(case, limits, weights, sum.value(), forces, largest.value(), limit)
  }

  var is_named = List.filled(case.roles.size, false)
  for i, limit in limits {
    invariant every k, named in is_named {
      named == any done in limits[..i] {
        done.member == k and is_always_near(case, limits, largest.value(), done)
      }
    }

    if not limit.check_nearly_reached(best.forces, largest) { continue }
    if limit.check_reached(best.forces, largest)
        or confirm_relief(case, relations, limits, largest, limit, best.reliefs[i]) {
      is_named[limit.member] = true
    }
  }

  AtBest { factor: :up_to(largest), limited_by: indexes_where(is_named, named => named) }
}

// Returns whether the limit is nearly reached even in the forces that use the least of it.
fn confirm_relief(
  case: Case,
  relations: Relations,
  limits: [Limit],
  factor: Fraction,
  limit: Limit,
  relief: Relief?,
) -> Bool {
  require factor.is_positive()
  proved require relations.is_true_of(case)
  claim result == is_always_near(case, limits, factor.value(), limit)

  Relief { forces, weights } = relief else panic("a limit that's only nearly reached has a relief")
  if not case.check_held_by(forces)
      or not highest_usage(limits, forces).is_at_most(factor.inverse()) {
    panic("a relief's forces hold the case, within the limits")
  }

  if not limit.check_nearly_reached(forces, factor) { return false }
  if not is_positive(weights[limit.member].mul_int(limit.side.sign)) {
    panic("a relief's own member has a weight toward its limit")
  }

  for k in 0..case.roles.size {
    invariant every done in 0..k {
      done == limit.member
        or adds_its_most(case, limits, values(weights), forces.value(), factor.value(), done)
    }

    if k != limit.member and not weights[k].is_zero() {
      confirm_weight(case, limits, weights, forces, factor, k)
    }
  }

  sum = relations.confirm_fixed_sum(case, weights)
  proof stays_near_limit(
    case,
    limits,
    values(weights),
    sum.value(),
    forces.value(),
    factor.value(),
    limit,
  )
  true
}

// An element can only add more to the weighted sum by passing a limit, or by pushing if it's a
// cable. And if it's at a limit, it can't leave that without adding less.
spec fn is_fully_used(
  case: Case,
  limits: [Limit],
  weights: [Int],
  forces: AnyForces,
  factor: Ratio,
  element: Int,
) -> Bool {
  weight = entry(weights, element)
  if is_at_a_limit(limits, forces, factor, element) {
    every limit in limits {
      if limit.member == element and limit.is_reached(forces, factor) {
        limit.side.sign * weight > 0
      }
    }
  } else {
    weight == 0
      or (weight < 0
        and case.roles.get(element) is some(:pull_only)
        and entry(forces.numerators, element) == 0)
  }
}

// The same, but an element that has no weight may be at a limit too.
spec fn adds_its_most(
  case: Case,
  limits: [Limit],
  weights: [Int],
  forces: AnyForces,
  factor: Ratio,
  element: Int,
) -> Bool {
  entry(weights, element) == 0 or is_fully_used(case, limits, weights, forces, factor, element)
}

fn confirm_weight(
  case: Case,
  limits: [Limit],
  weights: Weights,
  forces: Forces,
  factor: Fraction,
  element: Size,
) {
  require factor.is_positive()
  proved require forces.denominator.value() > 0
  claim is_fully_used(case, limits, values(weights), forces.value(), factor.value(), element)

  weight = weights[element]
  var is_at_limit = false
  for limit in limits {
    if limit.member != element or not limit.check_reached(forces, factor) { continue }
    if not is_positive(weight.mul_int(limit.side.sign)) {
      panic("a member that's at a limit has a weight toward it")
    }

    is_at_limit = true
  }

  if is_at_limit or weight.is_zero() { return }
  is_slack = case.roles[element] is :pull_only and forces.numerators[element].is_zero()
  if not is_slack or is_positive(weight) {
    panic("the other weights are negative, and on cables that carry nothing")
  }
}

// The numerators of `a` times its factor, less those of `b` times its own.
spec fn excess(a: AnyForces, a_factor: Ratio, b: AnyForces, b_factor: Ratio) -> [Int] {
  weighted_sum(
    a_factor.numerator * b_factor.denominator * b.denominator,
    a.numerators,
    -(b_factor.numerator * a_factor.denominator * a.denominator),
    b.numerators,
  )
}

// No element adds more to the weighted sum than it does in the best forces, and the sum grows with
// the loads.
proof fn nothing_is_better(
  case: Case,
  limits: [Limit],
  weights: [Int],
  sum: Ratio,
  best: AnyForces,
  largest: Ratio,
  other: AnyForces,
  factor: Ratio,
) {
  require weights.size == case.roles.size, is_fixed_sum(case, weights, sum), sum.is_positive()
  require case.is_held_by(best), largest.is_positive()
  require every k in 0..weights.size { is_fully_used(case, limits, weights, best, largest, k) }
  require case.is_held_by(other), factor.is_positive(), are_kept(limits, other, factor)
  claim factor.is_at_most(largest)

  difference = excess(best, largest, other, factor)
  prove every k in 0..weights.size { entry(weights, k) * entry(difference, k) >= 0 } by {
    element_adds_no_more(case, limits, weights, best, largest, other, factor, k)
  }

  sum_of_excess(weights, sum, best, largest, other, factor)
}

proof fn element_adds_no_more(
  case: Case,
  limits: [Limit],
  weights: [Int],
  best: AnyForces,
  largest: Ratio,
  other: AnyForces,
  factor: Ratio,
  element: Int,
) {
  require best.denominator > 0, largest.is_positive()
  require is_fully_used(case, limits, weights, best, largest, element)
  require case.is_held_by(other), factor.is_positive(), are_kept(limits, other, factor)
  claim entry(weights, element) * entry(excess(best, largest, other, factor), element) >= 0

  if limits.first_where(each => each.member == element and each.is_reached(best, largest))
      is some(limit) {
    excess_at_limit(limit, best, largest, other, factor)
  } else if entry(weights, element) < 0 {
    prove entry(excess(best, largest, other, factor), element) <= 0
  }
}

proof fn excess_at_limit(
  limit: Limit,
  a: AnyForces,
  a_factor: Ratio,
  b: AnyForces,
  b_factor: Ratio,
) {
  require a.denominator > 0, b.denominator > 0, a_factor.is_positive(), b_factor.is_positive()
  require limit.is_reached(a, a_factor)
  claim if limit.usage_by(b).is_at_most(b_factor.inverse()) {
    limit.side.sign * entry(excess(a, a_factor, b, b_factor), limit.member) >= 0
  }

  (used_a, used_b) = (limit.usage_by(a), limit.usage_by(b))
  over_a = used_a.numerator * a_factor.numerator - a_factor.denominator * used_a.denominator
  over_b = used_b.numerator * b_factor.numerator - b_factor.denominator * used_b.denominator
  more = limit.side.sign * entry(excess(a, a_factor, b, b_factor), limit.member)
  (scale_a, scale_b) = (a_factor.denominator * a.denominator, b_factor.denominator * b.denominator)

  // The excess is how far `a` is over the limit, less how far `b` is.
  prove more * limit.q.denominator.value() == over_a * scale_b - over_b * scale_a
  sign_of_difference(more, limit.q.denominator.value(), over_a, scale_b, over_b, scale_a)
}

proof fn sign_of_difference(difference: Int, scale: Int, a: Int, x: Int, b: Int, y: Int) {
  require difference * scale == a * x - b * y, scale > 0, x > 0, y > 0, a >= 0
  claim if b <= 0 { difference >= 0 }
}

proof fn sum_of_excess(
  weights: [Int],
  sum: Ratio,
  a: AnyForces,
  a_factor: Ratio,
  b: AnyForces,
  b_factor: Ratio,
) {
  require has_sum(weights, a, sum), has_sum(weights, b, sum), sum.denominator > 0
  require a.denominator > 0, b.denominator > 0
  claim if sum.is_positive() {
    (dot(weights, excess(a, a_factor, b, b_factor)) >= 0) == b_factor.is_at_most(a_factor)
  }

  claim if a_factor == b_factor { dot(weights, excess(a, a_factor, b, b_factor)) == 0 }

  vectors.dot_is_linear(
    weights,
    a_factor.numerator * b_factor.denominator * b.denominator,
    a.numerators,
    -(b_factor.numerator * a_factor.denominator * a.denominator),
    b.numerators,
  )

  gap = a_factor.numerator * b_factor.denominator - b_factor.numerator * a_factor.denominator
  scale = sum.numerator * a.denominator * b.denominator
  prove dot(weights, excess(a, a_factor, b, b_factor)) * sum.denominator == scale * gap
}

// At the same factor, the weighted sums are equal. No other element can add more than it does in
// these forces, so the limit's own member can't add less.
proof fn stays_near_limit(
  case: Case,
  limits: [Limit],
  weights: [Int],
  sum: Ratio,
  least: AnyForces,
  factor: Ratio,
  limit: Limit,
) {
  require is_fixed_sum(case, weights, sum), case.is_held_by(least), factor.is_positive()
  require limit.side.sign * entry(weights, limit.member) > 0, limit.is_nearly_reached(least, factor)
  require every k in 0..weights.size {
    k == limit.member or adds_its_most(case, limits, weights, least, factor, k)
  }

  claim is_always_near(case, limits, factor, limit)

  prove every other: AnyForces {
    if case.is_held_by(other) and are_kept(limits, other, factor) {
      limit.is_nearly_reached(other, factor)
    }
  } by {
    difference = excess(least, factor, other, factor)
    prove every k in 0..weights.size {
      if k != limit.member and entry(weights, k) != 0 {
        entry(weights, k) * entry(difference, k) >= 0
      }
    } by {
      element_adds_no_more(case, limits, weights, least, factor, other, factor, k)
    }

    sum_of_excess(weights, sum, least, factor, other, factor)
    vectors.term_is_at_most_dot(weights, difference, limit.member)

    // The terms add up to zero, so the member carries at least as much in the other forces.
    prove limit.side.sign * entry(difference, limit.member) <= 0
    more_is_still_near(limit, least, other, factor)
  }
}

proof fn more_is_still_near(limit: Limit, a: AnyForces, b: AnyForces, factor: Ratio) {
  require a.denominator > 0, b.denominator > 0, factor.is_positive()
  require limit.side.sign * entry(excess(a, factor, b, factor), limit.member) <= 0
  require limit.is_nearly_reached(a, factor)
  claim limit.is_nearly_reached(b, factor)

  carried_a = limit.side.sign * entry(a.numerators, limit.member)
  carried_b = limit.side.sign * entry(b.numerators, limit.member)
  more = carried_a * b.denominator - carried_b * a.denominator
  prove more <= 0
  prove more * (limit.q.numerator.value() * limit.q.denominator.value()) <= 0
  prove limit.usage_by(a).is_at_most(limit.usage_by(b))
}
