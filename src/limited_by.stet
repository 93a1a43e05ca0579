// Checks the evidence for "limited by", and proves what follows. It panics if that's wrong.
import ./best_factor { uses_all_fully }
import ./best_search { Best, Relief }
import ./equations { AnyForces }
import ./fraction { Fraction, Ratio }
import ./integers { is_positive }
import ./limits { Limit, are_kept, highest_usage }
import ./margins { is_always_near, limiting_members }
import ./relations { Relations, is_fixed_sum }
import ./statics { Case }
import ./vectors { entry, indexes_where, values }
import ./weighted_sums {
  adds_its_most, confirm_weight, element_adds_no_more, excess, sum_of_excess,
}

// The best forces' own weights settle a limit that they reach. One that they only nearly reach is
// settled by its relief.
pub fn confirm_limited_by(
  case: Case,
  relations: Relations,
  limits: [Limit],
  best: Best,
  largest: Fraction,
) -> List<Size> {
  require largest.is_positive()
  proved require relations.is_true_of(case), uses_all_fully(case, limits, best, largest.value())
  claim result == limiting_members(case, limits, largest.value())

  spec forces = best.forces.value()
  spec weights = values(best.weights)
  prove every limit in limits {
    every sum: Ratio {
      if is_fixed_sum(case, weights, sum)
          and limit.member < case.roles.size
          and limit.is_reached(forces, largest.value())
          and limit.is_nearly_reached(forces, largest.value()) {
        is_always_near(case, limits, largest.value(), limit)
      }
    }
  } by {
    stays_near_limit(case, limits, weights, sum, forces, largest.value(), limit)
  }

  var is_named = List.filled(case.roles.size, false)
  for i, limit in limits {
    invariant every k, named in is_named {
      named == any done in limits[..i] {
        done.member == k and is_always_near(case, limits, largest.value(), done)
      }
    }

    if not limit.check_nearly_reached(best.forces, largest) { continue }
    if limit.check_reached(best.forces, largest)
        or confirm_relief(case, relations, limits, largest, limit, best.reliefs[i]) {
      is_named[limit.member] = true
    }
  }

  indexes_where(is_named, named => named)
}

// Returns whether the limit is nearly reached even in the forces that use the least of it.
fn confirm_relief(
  case: Case,
  relations: Relations,
  limits: [Limit],
  factor: Fraction,
  limit: Limit,
  relief: Relief?,
) -> Bool {
  require factor.is_positive()
  proved require relations.is_true_of(case)
  claim result == is_always_near(case, limits, factor.value(), limit)

  Relief { forces, weights } = relief else panic("a limit that's only nearly reached has a relief")
  if not case.check_held_by(forces)
      or not highest_usage(limits, forces).is_at_most(factor.inverse()) {
    panic("a relief's forces hold the case, within the limits")
  }

  if not limit.check_nearly_reached(forces, factor) { return false }
  if not is_positive(weights[limit.member].mul_int(limit.side.sign)) {
    panic("a relief's own member has a weight toward its limit")
  }

  for k in 0..case.roles.size {
    invariant every done in 0..k {
      done == limit.member
        or adds_its_most(case, limits, values(weights), forces.value(), factor.value(), done)
    }

    if k != limit.member and not weights[k].is_zero() {
      confirm_weight(case, limits, weights, forces, factor, k)
    }
  }

  sum = relations.confirm_fixed_sum(case, weights)
  proof stays_near_limit(
    case,
    limits,
    values(weights),
    sum.value(),
    forces.value(),
    factor.value(),
    limit,
  )
  true
}

// At the same factor, the weighted sums are equal. No other element can add more than it does in
// these forces, so the limit's own member can't add less.
proof fn stays_near_limit(
  case: Case,
  limits: [Limit],
  weights: [Int],
  sum: Ratio,
  least: AnyForces,
  factor: Ratio,
  limit: Limit,
) {
  require is_fixed_sum(case, weights, sum), case.is_held_by(least), factor.is_positive()
  require limit.side.sign * entry(weights, limit.member) > 0, limit.is_nearly_reached(least, factor)
  require every k in 0..weights.size {
    k == limit.member or adds_its_most(case, limits, weights, least, factor, k)
  }

  claim is_always_near(case, limits, factor, limit)

  prove every other: AnyForces {
    if case.is_held_by(other) and are_kept(limits, other, factor) {
      limit.is_nearly_reached(other, factor)
    }
  } by {
    difference = excess(least, factor, other, factor)
    prove every k in 0..weights.size {
      if k != limit.member and entry(weights, k) != 0 {
        entry(weights, k) * entry(difference, k) >= 0
      }
    } by {
      element_adds_no_more(case, limits, weights, least, factor, other, factor, k)
    }

    sum_of_excess(weights, sum, least, factor, other, factor)
    vectors.term_is_at_most_dot(weights, difference, limit.member)

    // The terms add up to zero, so the member carries at least as much in the other forces.
    prove limit.side.sign * entry(difference, limit.member) <= 0
    more_is_still_near(limit, least, other, factor)
  }
}

proof fn more_is_still_near(limit: Limit, a: AnyForces, b: AnyForces, factor: Ratio) {
  require a.denominator > 0, b.denominator > 0, factor.is_positive()
  require limit.side.sign * entry(excess(a, factor, b, factor), limit.member) <= 0
  require limit.is_nearly_reached(a, factor)
  claim limit.is_nearly_reached(b, factor)

  carried_a = limit.side.sign * entry(a.numerators, limit.member)
  carried_b = limit.side.sign * entry(b.numerators, limit.member)
  more = carried_a * b.denominator - carried_b * a.denominator
  prove more <= 0
  prove more * (limit.q.numerator.value() * limit.q.denominator.value()) <= 0
  prove limit.usage_by(a).is_at_most(limit.usage_by(b))
}
