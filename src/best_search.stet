// Looks for the forces that use the least of a case's limits. Nothing here is trusted, since the
// best_factor module checks the evidence.
import big { Integer }
import ./integers { one, sum, zero }
import ./limits { Limit, is_nearly_all }
import ./mixes { Mixes }
import ./relations { Relations, Weights }
import ./simplex { Multipliers, Region, Vector, unit }
import ./statics { Case, Forces }
import ./vectors { Sparse, indexes_where }

pub data Best {
  forces: Forces,    // They use the least, and only reach the limits that all such forces do.
  weights: Weights,  // They're on the members that reach a limit, and on cables that carry nothing.

  // For each limit, a relief if those forces nearly reach it, but not quite.
  reliefs: List<Relief?>,
}

// Of all the best forces, these use the least of one limit. The weights are on that limit's member,
// on others that reach a limit, and on cables that carry nothing.
pub data Relief { forces: Forces, weights: Weights }

// The member's q times `slope`, plus `constant`, mustn't be negative.
type Bound { member: Size, constant: Integer, slope: Integer }

// Here the amount of the base is a variable too, so the loads can grow until the limits stop them.
pub fn find_best(case: Case, relations: Relations, limits: [Limit]) -> Best {
  mixes = Mixes(relations)
  bounds = limits.map(limit => bound_for(limit))
    + case.cables().map(cable => Bound { member: cable, constant: zero, slope: one })

  constraints = bounds.map(bound => {
    Sparse([bound.constant] + mixes.terms[bound.member].entries.map(term => term.mul(bound.slope)))
  })

  size = relations.stresses.size + 2
  load = Sparse(unit(1, size))
  var region = Region(constraints, [mixes.base_denominator] + mixes.stress_scales)
  if region.maximize(load) is :endless(direction) {
    return Best { forces: mixes.forces(direction[1..]), weights: [], reliefs: [] }
  }

  // Among the best points, it leaves as many of the limits as it can.
  region.keep_level(load)
  var point = copy region.point, weights = List<Integer>()
  loop {
    spares = constraints[..limits.size].map(constraint => constraint.dot(point))
    reached = indexes_where(spares, spare => spare.is_zero())
    room = Sparse(List.filled_by(size, j => sum(reached.map(i => constraints[i].entries[j]))))
    :top(multipliers) = region.maximize(room) else panic("a member is bounded on both sides")
    if room.dot(region.point).is_zero() {
      weights = weights_for(bounds, reached, multipliers, mixes.terms.size)
      break
    }

    point = between(point, region.point)
  }

  // Each limit that's still nearly reached needs a search of its own.
  var reliefs = List<Relief?>.filled(limits.size, none)
  for i, constraint in constraints[..limits.size] {
    spare = constraint.dot(point)
    allowed = bounds[i].constant.mul(point[0])
    if spare.is_zero() or not is_nearly_all(allowed.sub(spare), allowed) { continue }
    :top(multipliers) = region.maximize(constraint) else panic("a member is bounded on both sides")
    reliefs[i] = Relief {
      forces: mixes.forces(region.point[1..]),
      weights: weights_for(bounds, [i], multipliers, mixes.terms.size),
    }
  }

  Best { forces: mixes.forces(point[1..]), weights, reliefs }
}

// The sum of two points is between them, so it only reaches the limits that both do. With
// denominators of one length, it's near the middle, and so isn't near their other limits either.
fn between(a: Vector, b: Vector) -> Vector {
  gap = a[0].magnitude.bit_length() - b[0].magnitude.bit_length()
  List.filled_by(a.size, j => a[j].shl(max(-gap, 0)).add(b[j].shl(max(gap, 0))))
}

fn bound_for(limit: Limit) -> Bound {
  slope = limit.q.denominator.mul_int(-limit.side.sign)
  Bound { member: limit.member, constant: limit.q.numerator, slope }
}

// The objective was the sum of the bounds that were reached, so each has its multiplier too.
fn weights_for(
  bounds: [Bound],
  reached: [Size],
  multipliers: Multipliers,
  element_count: Size,
) -> Weights {
  var weights = List.filled(element_count, zero)
  for i, bound in bounds {
    multiplier =
      multipliers.constraints[i].add(if reached.has(i) { multipliers.objective } else { zero })
    weights[bound.member] = weights[bound.member].sub(multiplier.mul(bound.slope))
  }

  weights
}
