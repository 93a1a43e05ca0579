// Looks for the forces that use the most of a case's limits, and the least. Nothing here is
// trusted, since the margins module checks the evidence.
import big { Integer }
import ./fraction { Fraction }
import ./integers { one, sum, zero }
import ./limits { Limit, is_nearly_all }
import ./mixes { Mixes }
import ./relations { Relations, Weights }
import ./simplex { Multipliers, Region, Vector, unit }
import ./statics { Case, Forces, Side }
import ./vectors { Sparse, indexes_where }

pub type Worst =
  | runaway(Forces)  // A locked-in stress that loads a limited member, and lets no cable push.
  | bounded(Peak)

pub data Peak {
  forces: Forces,           // They use as much of some limit as any forces use of any.
  ceilings: List<Weights>,  // For each limit, weights on just its member and some cables.
}

pub data Best {
  forces: Forces,    // They use the least, and only reach the limits that all such forces do.
  weights: Weights,  // They're on the members that reach a limit, and on cables that carry nothing.

  // For each limit, a relief if those forces nearly reach it, but not quite.
  reliefs: List<Relief?>,
}

// Of all the best forces, these use the least of one limit. The weights are on that limit's member,
// on others that reach a limit, and on cables that carry nothing.
pub data Relief { forces: Forces, weights: Weights }

pub fn find_worst(case: Case, relations: Relations, limits: [Limit]) -> Worst {
  mixes = Mixes(relations)
  cables = case.cables()
  var region = Region(cables.map(cable => mixes.terms[cable]), mixes.stress_scales)
  var worst_mix = copy region.point, highest = Fraction(zero, one), ceilings = List<Weights>()
  for limit in limits {
    objective = Sparse(mixes.terms[limit.member].entries.map(term => term.mul_int(limit.side.sign)))
    multipliers = match region.maximize(objective) {
      :top(found) => found
      :endless(mix) => return :runaway(Forces { ..mixes.forces(mix), denominator: one })
    }

    ceilings.push(ceiling_weights(limit.member, limit.side, cables, multipliers, mixes.terms.size))

    height = Fraction(objective.dot(region.point), region.point[0]).div(limit.q)
    if not height.is_at_most(highest) {
      highest = height
      worst_mix = region.point
    }
  }

  :bounded(Peak { forces: mixes.forces(worst_mix), ceilings })
}

// The multipliers are from maximizing the member's force, with a constraint for each cable.
pub fn ceiling_weights(
  member: Size,
  side: Side,
  cables: [Size],
  multipliers: Multipliers,
  element_count: Size,
) -> Weights {
  var weights = List.filled(element_count, zero)
  for i, cable in cables { weights[cable] = multipliers.constraints[i] }
  weights[member] = weights[member].add(multipliers.objective.mul_int(side.sign))
  weights
}

// The member's q times `slope`, plus `constant`, mustn't be negative.
type Bound { member: Size, constant: Integer, slope: Integer }

// Here the amount of the base is a variable too, so the loads can grow until the limits stop them.
pub fn find_best(case: Case, relations: Relations, limits: [Limit]) -> Best {
  mixes = Mixes(relations)
  bounds = limits.map(limit => bound_for(limit))
    + case.cables().map(cable => Bound { member: cable, constant: zero, slope: one })

  constraints = bounds.map(bound => {
    Sparse([bound.constant] + mixes.terms[bound.member].entries.map(term => term.mul(bound.slope)))
  })

  size = relations.stresses.size + 2
  load = Sparse(unit(1, size))
  var region = Region(constraints, [mixes.base_denominator] + mixes.stress_scales)
  if region.maximize(load) is :endless(direction) {
    return Best { forces: mixes.forces(direction[1..]), weights: [], reliefs: [] }
  }

  // Among the best points, it leaves as many of the limits as it can.
  region.keep_level(load)
  var point = copy region.point, weights = List<Integer>()
  loop {
    spares = constraints[..limits.size].map(constraint => constraint.dot(point))
    reached = indexes_where(spares, spare => spare.is_zero())
    room = Sparse(List.filled_by(size, j => sum(reached.map(i => constraints[i].entries[j]))))
    :top(multipliers) = region.maximize(room) else panic("a member is bounded on both sides")
    if room.dot(region.point).is_zero() {
      weights = weights_for(bounds, reached, multipliers, mixes.terms.size)
      break
    }

    point = between(point, region.point)
  }

  // Each limit that's still nearly reached needs a search of its own.
  var reliefs = List<Relief?>.filled(limits.size, none)
  for i, constraint in constraints[..limits.size] {
    spare = constraint.dot(point)
    allowed = bounds[i].constant.mul(point[0])
    if spare.is_zero() or not is_nearly_all(allowed.sub(spare), allowed) { continue }
    :top(multipliers) = region.maximize(constraint) else panic("a member is bounded on both sides")
    reliefs[i] = Relief {
      forces: mixes.forces(region.point[1..]),
      weights: weights_for(bounds, [i], multipliers, mixes.terms.size),
    }
  }

  Best { forces: mixes.forces(point[1..]), weights, reliefs }
}

// The sum of two points is between them, so it only reaches the limits that both do. With
// denominators of one length, it's near the middle, and so isn't near their other limits either.
fn between(a: Vector, b: Vector) -> Vector {
  gap = a[0].magnitude.bit_length() - b[0].magnitude.bit_length()
  List.filled_by(a.size, j => a[j].shl(max(-gap, 0)).add(b[j].shl(max(gap, 0))))
}

fn bound_for(limit: Limit) -> Bound {
  slope = limit.q.denominator.mul_int(-limit.side.sign)
  Bound { member: limit.member, constant: limit.q.numerator, slope }
}

// The objective was the sum of the bounds that were reached, so each has its multiplier too.
fn weights_for(
  bounds: [Bound],
  reached: [Size],
  multipliers: Multipliers,
  element_count: Size,
) -> Weights {
  var weights = List.filled(element_count, zero)
  for i, bound in bounds {
    multiplier =
      multipliers.constraints[i].add(if reached.has(i) { multipliers.objective } else { zero })
    weights[bound.member] = weights[bound.member].sub(multiplier.mul(bound.slope))
  }

  weights
}
