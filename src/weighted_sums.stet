// The evidence for the best factor, and for "limited by", is a weighted sum of the forces to which
// the elements add all that their limits allow. This checks each weight, and compares two such
// sums.
import ./equations { AnyForces }
import ./fraction { Fraction, Ratio }
import ./integers { is_positive }
import ./limits { Limit, are_kept, is_at_a_limit }
import ./relations { Weights, has_sum }
import ./statics { Case, Forces }
import ./vectors { dot, entry, values, weighted_sum }

// The element could only add more to the weighted sum by passing a limit, or by pushing if it's a
// cable. One with no weight adds nothing whatever it carries, so it may be at a limit or not.
pub spec fn adds_its_most(
  case: Case,
  limits: [Limit],
  weights: [Int],
  forces: AnyForces,
  factor: Ratio,
  element: Int,
) -> Bool {
  entry(weights, element) == 0 or is_fully_used(case, limits, weights, forces, factor, element)
}

// The element adds its most to the weighted sum. And if it's at a limit, it has a weight toward
// that, so it can't leave the limit without adding less.
pub spec fn is_fully_used(
  case: Case,
  limits: [Limit],
  weights: [Int],
  forces: AnyForces,
  factor: Ratio,
  element: Int,
) -> Bool {
  weight = entry(weights, element)
  if is_at_a_limit(limits, forces, factor, element) {
    every limit in limits {
      if limit.member == element and limit.is_reached(forces, factor) {
        limit.side.sign * weight > 0
      }
    }
  } else {
    weight == 0
      or (weight < 0
        and case.roles.get(element) is some(:pull_only)
        and entry(forces.numerators, element) == 0)
  }
}

pub fn confirm_weight(
  case: Case,
  limits: [Limit],
  weights: Weights,
  forces: Forces,
  factor: Fraction,
  element: Size,
) {
  require factor.is_positive()
  proved require forces.denominator.value() > 0
  claim is_fully_used(case, limits, values(weights), forces.value(), factor.value(), element)

  weight = weights[element]
  var is_at_limit = false
  for limit in limits {
    if limit.member != element or not limit.check_reached(forces, factor) { continue }
    if not is_positive(weight.mul_int(limit.side.sign)) {
      panic("a member that's at a limit has a weight toward it")
    }

    is_at_limit = true
  }

  if is_at_limit or weight.is_zero() { return }
  is_slack = case.roles[element] is :pull_only and forces.numerators[element].is_zero()
  if not is_slack or is_positive(weight) {
    panic("the other weights are negative, and on cables that carry nothing")
  }
}

// The numerators of `a` times its factor, less those of `b` times its own.
pub spec fn excess(a: AnyForces, a_factor: Ratio, b: AnyForces, b_factor: Ratio) -> [Int] {
  weighted_sum(
    a_factor.numerator * b_factor.denominator * b.denominator,
    a.numerators,
    -(b_factor.numerator * a_factor.denominator * a.denominator),
    b.numerators,
  )
}

pub proof fn element_adds_no_more(
  case: Case,
  limits: [Limit],
  weights: [Int],
  best: AnyForces,
  largest: Ratio,
  other: AnyForces,
  factor: Ratio,
  element: Int,
) {
  require best.denominator > 0, largest.is_positive()
  require is_fully_used(case, limits, weights, best, largest, element)
  require case.is_held_by(other), factor.is_positive(), are_kept(limits, other, factor)
  claim entry(weights, element) * entry(excess(best, largest, other, factor), element) >= 0

  if limits.first_where(each => each.member == element and each.is_reached(best, largest))
      is some(limit) {
    excess_at_limit(limit, best, largest, other, factor)
  } else if entry(weights, element) < 0 {
    prove entry(excess(best, largest, other, factor), element) <= 0
  }
}

proof fn excess_at_limit(
  limit: Limit,
  a: AnyForces,
  a_factor: Ratio,
  b: AnyForces,
  b_factor: Ratio,
) {
  require a.denominator > 0, b.denominator > 0, a_factor.is_positive(), b_factor.is_positive()
  require limit.is_reached(a, a_factor)
  claim if limit.usage_by(b).is_at_most(b_factor.inverse()) {
    limit.side.sign * entry(excess(a, a_factor, b, b_factor), limit.member) >= 0
  }

  (used_a, used_b) = (limit.usage_by(a), limit.usage_by(b))
  over_a = used_a.numerator * a_factor.numerator - a_factor.denominator * used_a.denominator
  over_b = used_b.numerator * b_factor.numerator - b_factor.denominator * used_b.denominator
  more = limit.side.sign * entry(excess(a, a_factor, b, b_factor), limit.member)
  (scale_a, scale_b) = (a_factor.denominator * a.denominator, b_factor.denominator * b.denominator)

  // The excess is how far `a` is over the limit, less how far `b` is.
  prove more * limit.q.denominator.value() == over_a * scale_b - over_b * scale_a
  sign_of_difference(more, limit.q.denominator.value(), over_a, scale_b, over_b, scale_a)
}

proof fn sign_of_difference(difference: Int, scale: Int, a: Int, x: Int, b: Int, y: Int) {
  require difference * scale == a * x - b * y, scale > 0, x > 0, y > 0, a >= 0
  claim if b <= 0 { difference >= 0 }
}

pub proof fn sum_of_excess(
  weights: [Int],
  sum: Ratio,
  a: AnyForces,
  a_factor: Ratio,
  b: AnyForces,
  b_factor: Ratio,
) {
  require has_sum(weights, a, sum), has_sum(weights, b, sum), sum.denominator > 0
  require a.denominator > 0, b.denominator > 0
  claim if sum.is_positive() {
    (dot(weights, excess(a, a_factor, b, b_factor)) >= 0) == b_factor.is_at_most(a_factor)
  }

  claim if a_factor == b_factor { dot(weights, excess(a, a_factor, b, b_factor)) == 0 }

  vectors.dot_is_linear(
    weights,
    a_factor.numerator * b_factor.denominator * b.denominator,
    a.numerators,
    -(b_factor.numerator * a_factor.denominator * a.denominator),
    b.numerators,
  )

  gap = a_factor.numerator * b_factor.denominator - b_factor.numerator * a_factor.denominator
  scale = sum.numerator * a.denominator * b.denominator
  prove dot(weights, excess(a, a_factor, b, b_factor)) * sum.denominator == scale * gap
}
