// Looks for the forces that use the least of a case's limits. Nothing here is trusted, since the
// best_factor and limited_by modules check the evidence.
import big { Integer }
import ./integers { one, sum, zero }
import ./limits { Limit, is_nearly_all }
import ./mixes { Mixes }
import ./relations { Relations, Weights }
import ./simplex { Multipliers, Region, Vector, unit }
import ./statics { Case, Forces }
import ./vectors { Sparse, indexes_where }

pub data Best {
  forces: Forces,    // They use the least, and only reach the limits that all such forces do.
  weights: Weights,  // They're on the members that reach a limit, and on cables that carry nothing.

  // For each limit, a relief if those forces nearly reach it, but not quite.
  reliefs: List<Relief?>,
}

// Of all the best forces, these use the least of one limit. The weights are on that limit's member,
// on others that reach a limit, and on cables that carry nothing.
pub data Relief { forces: Forces, weights: Weights }

// The member's q times `slope`, plus `constant`, is what the bound has to spare. That mustn't be
// negative.
type Bound { member: Size, constant: Integer, slope: Integer }

// The points at which the loads are as large as the limits allow. A point is a denominator and then
// a mix, since here the amount of the base is a variable too.
//
// No search changes which points these are. Each starts where the last one ended, which saves time,
// but any start would do.
type BestPoints {
  mixes: Mixes,
  bounds: List<Bound>,  // One for each limit, and then one for each cable, which mustn't push.
  limit_count: Size,
  spares: List<Sparse>,  // What each bound has to spare at a point.
  region: Region,
}

type LargestLoads =
  | limited(BestPoints)
  | unlimited(Forces)  // They hold the case, and load no member toward a limit.

pub fn find_best(case: Case, relations: Relations, limits: [Limit]) -> Best {
  var points = match raise_loads(case, Mixes(relations), limits) {
    :limited(found) => found
    :unlimited(forces) => return Best { forces, weights: [], reliefs: [] }
  }

  (point, weights) = points.leave_limits()
  reliefs = points.find_reliefs(point)
  Best { forces: points.forces_at(point), weights, reliefs }
}

fn raise_loads(case: Case, take mixes: Mixes, limits: [Limit]) -> LargestLoads {
  bounds = limits.map(limit => bound_for(limit))
    + case.cables().map(cable => Bound { member: cable, constant: zero, slope: one })

  spares = bounds.map(bound => {
    terms = mixes.terms[bound.member].entries
    Sparse([bound.constant] + terms.map(term => term.mul(bound.slope)))
  })

  var region = Region(spares, [mixes.base_denominator] + mixes.stress_scales)
  load = Sparse(unit(1, region.point.size))
  if region.maximize(load) is :endless(direction) {
    return :unlimited(mixes.forces(direction[1..]))
  }

  region.keep_level(load)
  :limited(BestPoints { mixes, bounds, limit_count: limits.size, spares, region })
}

fn bound_for(limit: Limit) -> Bound {
  slope = limit.q.denominator.mul_int(-limit.side.sign)
  Bound { member: limit.member, constant: limit.q.numerator, slope }
}

// Returns a point that only reaches the limits that all of them do, and weights that show it.
fn BestPoints.leave_limits(edit self) -> (Vector, Weights) {
  var point = copy @region.point
  loop {
    to_spare = @spares[..@limit_count].map(spare => spare.dot(point))
    reached = indexes_where(to_spare, amount => amount.is_zero())
    total = Sparse(List.filled_by(point.size, j => sum(reached.map(i => @spares[i].entries[j]))))
    multipliers = maximize_spare(edit @region, total)
    if total.dot(@region.point).is_zero() { return (point, @weights_for(reached, multipliers)) }

    point = between(point, @region.point)
  }
}

// Each limit that the point nearly reaches, but not quite, needs a search of its own.
fn BestPoints.find_reliefs(edit self, point: Vector) -> List<Relief?> {
  var reliefs = List<Relief?>.filled(@limit_count, none)
  for i in 0..@limit_count {
    spare = @spares[i].dot(point)
    allowed = @bounds[i].constant.mul(point[0])
    if spare.is_zero() or not is_nearly_all(allowed.sub(spare), allowed) { continue }
    multipliers = maximize_spare(edit @region, @spares[i])
    reliefs[i] = Relief {
      forces: @forces_at(@region.point),
      weights: @weights_for([i], multipliers),
    }
  }

  reliefs
}

// Moves to a point that has the most to spare, of one bound or of several together.
fn maximize_spare(edit region: Region, spare: Sparse) -> Multipliers {
  :top(multipliers) = region.maximize(spare) else panic("a member is bounded on both sides")
  multipliers
}

// The multipliers are from maximizing what the chosen bounds have to spare between them. So each of
// those has the objective's multiplier, as well as its own.
fn BestPoints.weights_for(self, chosen: [Size], multipliers: Multipliers) -> Weights {
  var weights = List.filled(@mixes.terms.size, zero)
  for i, bound in @bounds {
    multiplier =
      multipliers.constraints[i].add(if chosen.has(i) { multipliers.objective } else { zero })
    weights[bound.member] = weights[bound.member].sub(multiplier.mul(bound.slope))
  }

  weights
}

fn BestPoints.forces_at(self, point: Vector) -> Forces { @mixes.forces(point[1..]) }

// The sum of two points is between them, so it only reaches the limits that both do. With
// denominators of one length, it's near the middle, and so isn't near their other limits either.
fn between(a: Vector, b: Vector) -> Vector {
  gap = a[0].magnitude.bit_length() - b[0].magnitude.bit_length()
  List.filled_by(a.size, j => a[j].shl(max(-gap, 0)).add(b[j].shl(max(gap, 0))))
}
