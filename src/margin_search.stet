// Looks for the forces that use the most of a case's limits. Nothing here is trusted, since the
// margins module checks the evidence.
//
// Any forces that hold the case are a *mix*: some amount of the base, and then of each locked-in
// stress. The search is among those few amounts, so the joints always balance.
import big { Integer }
import ./fraction { Fraction }
import ./integers { one, zero }
import ./limits { Limit }
import ./relations { Relations }
import ./simplex { Region }
import ./statics { Case, Forces }
import ./vectors { Sparse, indexes_where }

// A weight for each element, such that no locked-in stress changes the weighted sum of the forces.
pub type Weights = List<Integer>

pub type Worst =
  | runaway(Forces)  // A locked-in stress that loads a limited member, and lets no cable push.
  | bounded(Peak)

pub data Peak {
  forces: Forces,           // They use as much of some limit as any forces use of any.
  ceilings: List<Weights>,  // For each limit, weights on just its member and some cables.
}

pub fn find_worst(case: Case, relations: Relations, limits: [Limit]) -> Worst {
  terms = terms_of(relations)
  cables = indexes_where(case.roles, role => role is :pull_only)
  var region = Region(cables.map(cable => terms[cable]), relations.stresses.size)
  var worst_mix = copy region.point, highest = Fraction(zero, one), ceilings = List<Weights>()
  for limit in limits {
    objective = Sparse(terms[limit.member].entries.map(term => term.mul_int(limit.side.sign)))
    multipliers = match region.maximize(objective) {
      :top(found) => found
      :endless(mix) => return :runaway(Forces { ..mixed(relations, terms, mix), denominator: one })
    }

    var weights = List.filled(terms.size, zero)
    for i, cable in cables { weights[cable] = multipliers.constraints[i] }
    weights[limit.member] =
      weights[limit.member].add(multipliers.objective.mul_int(limit.side.sign))
    ceilings.push(weights)

    height = Fraction(objective.dot(region.point), region.point[0]).div(limit.q)
    if not height.is_at_most(highest) {
      highest = height
      worst_mix = region.point
    }
  }

  :bounded(Peak { forces: mixed(relations, terms, worst_mix), ceilings })
}

// For each element, what each part of a mix adds to its numerator.
fn terms_of(relations: Relations) -> List<Sparse> {
  parts = [relations.base] + relations.stresses.map(stress => stress.forces)
  List.filled_by(relations.base.numerators.size, k => Sparse(parts.map(part => part.numerators[k])))
}

// The mix, scaled so that it balances the loads just once.
fn mixed(relations: Relations, terms: [Sparse], mix: [Integer]) -> Forces {
  Forces {
    numerators: terms.map(element_terms => element_terms.dot(mix)),
    denominator: relations.base.denominator.mul(mix[0]),
  }
}
