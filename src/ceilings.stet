// Checks the evidence for a ceiling, and proves what follows. It panics if that's wrong.
import ./ceiling_search { Ceiling }
import ./equations { AnyForces }
import ./fraction { Ratio, at_most_is_transitive }
import ./integers { is_negative, is_positive }
import ./relations { Relations, has_sum }
import ./statics { Case, Side }
import ./vectors { entry, values }

// In no forces that hold the case does the member's q pass this, on that side.
pub spec fn is_ceiling(case: Case, member: Int, side: Side, q: Ratio) -> Bool {
  every forces: AnyForces {
    if case.is_held_by(forces) { side.q_in(forces, member).is_at_most(q) }
  }
}

// The cables can only add to the weighted sum, so the member can't carry more than makes up all of
// it.
pub fn confirm_ceiling(
  case: Case,
  relations: Relations,
  member: Size,
  side: Side,
  ceiling: Ceiling,
) {
  proved require relations.is_true_of(case)
  claim is_ceiling(case, member, side, ceiling.q.value())

  Ceiling { q, weights } = ceiling
  own_weight = weights[member].mul_int(side.sign)
  if not is_positive(own_weight) { panic("a ceiling's weights include its own member") }
  for k, role in case.roles {
    if k == member or weights[k].is_zero() { continue }
    if role is not :pull_only or is_negative(weights[k]) {
      panic("a ceiling's other weights are positive, and on cables")
    }
  }

  sum = relations.confirm_fixed_sum(case, weights)
  divisor = sum.denominator.mul(own_weight)
  if sum.numerator.mul(q.denominator).compare(q.numerator.mul(divisor)) > 0 {
    panic("at its ceiling, a member makes up all of the weighted sum")
  }

  spec most = whole_share(member, side, values(weights), sum.value())
  prove every forces: AnyForces {
    if case.is_held_by(forces) { side.q_in(forces, member).is_at_most(q.value()) }
  } by {
    stays_under_whole_share(member, side, values(weights), sum.value(), forces)
    at_most_is_transitive(side.q_in(forces, member), most, q.value())
  }
}

// The q at which the member alone makes up the weighted sum.
spec fn whole_share(member: Int, side: Side, weights: [Int], sum: Ratio) -> Ratio {
  Ratio {
    numerator: sum.numerator,
    denominator: sum.denominator * (entry(weights, member) * side.sign),
  }
}

proof fn stays_under_whole_share(
  member: Int,
  side: Side,
  weights: [Int],
  sum: Ratio,
  forces: AnyForces,
) {
  require has_sum(weights, forces, sum), sum.denominator > 0, 0 <= member < weights.size
  require every k in 0..weights.size {
    k == member or entry(weights, k) * entry(forces.numerators, k) >= 0
  }

  claim side.q_in(forces, member).is_at_most(whole_share(member, side, weights, sum))

  vectors.term_is_at_most_dot(weights, forces.numerators, member)
}
