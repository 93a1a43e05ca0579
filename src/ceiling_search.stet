// Looks for the most that a member can carry, in any forces that hold a case. Nothing here is
// trusted, since the ceilings module checks the evidence.
import ./fraction { Fraction }
import ./integers { zero }
import ./mixes { Mixes }
import ./relations { Weights }
import ./simplex { Multipliers, Region, Vector }
import ./statics { Side }
import ./vectors { Sparse }

// The most that a member's q can be on one side. The weights are on just it and some cables.
pub data Ceiling { q: Fraction, weights: Weights }

pub type Reach =
  | ceiling(Ceiling)
  | endless(Vector)  // Any amount of this mix can be added, and it loads the member on that side.

// The region has the mixes in which no cable pushes. Each climb starts where the last one ended.
pub type CeilingSearch { pub readonly mixes: Mixes, cables: List<Size>, region: Region }

pub fn CeilingSearch.new(take mixes: Mixes, take cables: List<Size>) -> CeilingSearch {
  region = Region(cables.map(cable => mixes.terms[cable]), mixes.stress_scales)
  CeilingSearch { mixes, cables, region }
}

// The mix at which the last climb ended. If that found a ceiling, this mix reaches it.
pub fn CeilingSearch.mix(self) -> Vector { @region.point }

pub fn CeilingSearch.climb(edit self, member: Size, side: Side) -> Reach {
  terms = @mixes.terms[member]
  carried = if side is :pull { terms } else { Sparse(terms.entries.map(term => term.neg())) }
  match @region.maximize(carried) {
    :endless(direction) => :endless(direction)
    :top(multipliers) => :ceiling(Ceiling {
      q: Fraction(carried.dot(@region.point), @mixes.denominator(@region.point)),
      weights: @weights(member, side, multipliers),
    })
  }
}

fn CeilingSearch.weights(self, member: Size, side: Side, multipliers: Multipliers) -> Weights {
  var weights = List.filled(@mixes.terms.size, zero)
  for i, cable in @cables { weights[cable] = multipliers.constraints[i] }
  weights[member] = weights[member].add(multipliers.objective.mul_int(side.sign))
  weights
}
