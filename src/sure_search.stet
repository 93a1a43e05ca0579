// Looks for the forces that use the most of a case's limits. Nothing here is trusted, since the
// sure_factor module checks the evidence.
import ./ceiling_search { Ceiling, CeilingSearch }
import ./fraction { Fraction }
import ./integers { one, zero }
import ./limits { Limit }
import ./mixes { Mixes }
import ./relations { Relations }
import ./statics { Case, Forces }

pub type Worst =
  | runaway(Forces)  // A locked-in stress that loads a limited member, and lets no cable push.
  | bounded(WorstForces)

pub data WorstForces {
  forces: Forces,           // They use as much of some limit as any forces use of any.
  ceilings: List<Ceiling>,  // There's one for each limit.
}

pub fn find_worst(case: Case, relations: Relations, limits: [Limit]) -> Worst {
  var search = CeilingSearch(Mixes(relations), case.cables())
  var worst_mix = search.mix(), highest = Fraction(zero, one), ceilings = List<Ceiling>()
  for limit in limits {
    ceiling = match search.climb(limit.member, limit.side) {
      :ceiling(found) => found
      :endless(mix) => return :runaway(Forces { ..search.mixes.forces(mix), denominator: one })
    }

    if not limit.is_usage_at_most(ceiling.q, highest) {
      highest = ceiling.q.div(limit.q)
      worst_mix = search.mix()
    }

    ceilings.push(ceiling)
  }

  :bounded(WorstForces { forces: search.mixes.forces(worst_mix), ceilings })
}
