// Looks for forces in which some cable carries more than a given tension. Nothing here is trusted,
// since the peak_tension module checks the evidence.
import ./ceiling_search { Ceiling, CeilingSearch }
import ./fraction { Fraction }
import ./integers { one }
import ./mixes { Mixes }
import ./relations { Relations }
import ./statics { Forces }

// It's a square, since a tension divided by the cable's length needn't be a fraction.
pub data Allowance { cable: Size, squared_q: Fraction }

pub type Excess =
  | found(Forces)              // They hold the case, and give some cable more than its allowance.
  | impossible(List<Ceiling>)  // There's one for each cable.

// Each of the case's cables needs an allowance.
pub fn find_excess(relations: Relations, allowances: [Allowance]) -> Excess {
  require allowances.all(allowance => allowance.cable < relations.base.numerators.size)

  var search = CeilingSearch(Mixes(relations), allowances.map(allowance => allowance.cable))
  var ceilings = List<Ceiling?>.filled(allowances.size, none)
  for i in likeliest_first(relations.base, allowances) {
    Allowance { cable, squared_q } = allowances[i]
    match search.climb(cable, :pull) {
      :ceiling(ceiling) => {
        if not ceiling.q.mul(ceiling.q).is_at_most(squared_q) {
          return :found(search.mixes.forces(search.mix()))
        }

        ceilings[i] = ceiling
      }
      :endless(direction) => {
        // Each step adds at least 1 to q's numerator, so these take q itself past the square.
        start = search.mix()
        steps = squared_q.floor().add(one).mul(search.mixes.denominator(start))
        far = List.filled_by(direction.size, j => start[j].add(direction[j].mul(steps)))
        return :found(search.mixes.forces(far))
      }
    }
  }

  :impossible(ceilings.map(ceiling => ceiling else panic("each cable was tried")))
}

// One excess is enough, so it starts with the cables that already use most of their allowances.
fn likeliest_first(base: Forces, allowances: [Allowance]) -> List<Size> {
  shares = allowances.map(allowance => {
    q = base.at(allowance.cable)
    if allowance.squared_q.is_zero() { q } else { q.mul(q).div(allowance.squared_q) }
  })

  var order = List<Size>.filled_by(shares.size, i => i)
  order.sort_with((a, b) => not shares[a].is_at_most(shares[b]))
  order
}
