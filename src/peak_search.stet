// Looks for forces in which some cable carries more than a given tension. Nothing here is trusted,
// since the peak_tension module checks the evidence.
import ./fraction { Fraction }
import ./integers { one }
import ./margin_search { ceiling_weights }
import ./mixes { Mixes }
import ./relations { Relations, Weights }
import ./simplex { Region }
import ./statics { Forces }

// It's a square, since a tension divided by the cable's length needn't be a fraction.
pub data Allowance { cable: Size, squared_q: Fraction }

pub type Excess =
  | found(Forces)              // They hold the case, and give some cable more than its allowance.
  | impossible(List<Ceiling>)  // There's one for each cable.

// The most that a cable can carry. The weights are on just that cable and some others.
pub data Ceiling { q: Fraction, weights: Weights }

// Each of the case's cables needs an allowance.
pub fn find_excess(relations: Relations, allowances: [Allowance]) -> Excess {
  require allowances.all(allowance => allowance.cable < relations.base.numerators.size)

  mixes = Mixes(relations)
  cables = allowances.map(allowance => allowance.cable)
  var region = Region(cables.map(cable => mixes.terms[cable]), mixes.stress_scales)
  var ceilings = List<Ceiling?>.filled(allowances.size, none)
  for i in likeliest_first(relations.base, allowances) {
    Allowance { cable, squared_q } = allowances[i]
    climb = region.maximize(mixes.terms[cable])
    denominator = mixes.denominator(region.point)
    match climb {
      :top(multipliers) => {
        q = Fraction(mixes.terms[cable].dot(region.point), denominator)
        if not q.mul(q).is_at_most(squared_q) { return :found(mixes.forces(region.point)) }

        weights = ceiling_weights(cable, :pull, cables, multipliers, mixes.terms.size)
        ceilings[i] = Ceiling { q, weights }
      }
      :endless(direction) => {
        // Each step adds at least 1 to q's numerator, so these take q itself past the square.
        steps = squared_q.floor().add(one).mul(denominator)
        far = List.filled_by(direction.size, j => region.point[j].add(direction[j].mul(steps)))
        return :found(mixes.forces(far))
      }
    }
  }

  :impossible(ceilings.map(ceiling => ceiling else panic("each cable was tried")))
}

// One excess is enough, so it starts with the cables that already use most of their allowances.
fn likeliest_first(base: Forces, allowances: [Allowance]) -> List<Size> {
  shares = allowances.map(allowance => {
    q = base.at(allowance.cable)
    if allowance.squared_q.is_zero() { q } else { q.mul(q).div(allowance.squared_q) }
  })

  var order = List<Size>.filled_by(shares.size, i => i)
  order.sort_with((a, b) => not shares[a].is_at_most(shares[b]))
  order
}
