// The largest tension among a case's cables. It's made only from evidence that passes an exact
// check. Tensions are compared by their squares, since a length needn't be a fraction.
import ./fraction { Fraction }
import ./integers { one, zero }
import ./limits { Limit }
import ./outcome { Solution }
import ./peak_search { Allowance, Ceiling, Excess, find_excess }
import ./relations { Relations }
import ./statics { Case, Forces }
import ./structure { Structure }
import ./sure_factor { confirm_ceiling }
import ./vectors { indexes_where }

pub type PeakTension = determined(Hardest) | undetermined

// The cables carry that tension in all forces that hold the case. If it's zero, none are listed.
pub data Hardest { squared_tension: Fraction, cables: List<Size> }

// Starting from the taut forces, each undetermined cable could carry more. So unless some cable can
// pass the largest tension in those, only determined cables reach it, and it's the peak in all.
pub fn find_peak(structure: Structure, case: Case, solution: Solution) -> PeakTension {
  cables = indexes_where(case.roles, role => role is :pull_only)
  square = largest_square(structure, cables, solution.taut)
  allowances = cables.map(cable => {
    Allowance { cable, squared_q: square.div(squared_length(structure, cable)) }
  })

  confirm_peak(structure, case, solution, square, find_excess(solution.relations, allowances))
}

// Panics if the evidence is wrong, so that a bug in the search can't give a wrong answer.
fn confirm_peak(
  structure: Structure,
  case: Case,
  solution: Solution,
  square: Fraction,
  excess: Excess,
) -> PeakTension {
  cables = indexes_where(case.roles, role => role is :pull_only)
  match excess {
    :found(forces) => {
      if not case.check_held_by(forces) { panic("the forces with an excess hold the case") }
      if largest_square(structure, cables, forces).is_at_most(square) {
        panic("an excess passes the largest tension in the taut forces")
      }

      :undetermined
    }
    :impossible(ceilings) => {
      for i, cable in cables {
        confirm_under(structure, case, solution.relations, cable, ceilings[i], square)
      }

      hardest = cables.filter(cable => confirm_carries(structure, solution, cable, square))
      :determined(Hardest { squared_tension: square, cables: hardest })
    }
  }
}

fn confirm_under(
  structure: Structure,
  case: Case,
  relations: Relations,
  cable: Size,
  ceiling: Ceiling,
  square: Fraction,
) {
  // A cable's usage of this limit is just its q.
  unit_limit = Limit { member: cable, side: :pull, q: Fraction(one, one) }
  confirm_ceiling(case, relations, unit_limit, ceiling.weights, ceiling.q)
  if not squared_tension(structure, cable, ceiling.q).is_at_most(square) {
    panic("no cable's ceiling is above the peak")
  }
}

fn confirm_carries(
  structure: Structure,
  solution: Solution,
  cable: Size,
  square: Fraction,
) -> Bool {
  if square.is_zero() { return false }
  if not square.is_at_most(squared_tension(structure, cable, solution.taut.at(cable))) {
    return false
  }

  if solution.forces[cable] is :undetermined { panic("only a determined cable carries a peak") }
  true
}

// This is zero if there are no cables.
fn largest_square(structure: Structure, cables: [Size], forces: Forces) -> Fraction {
  var largest = Fraction(zero, one)
  for cable in cables {
    largest = largest.max(squared_tension(structure, cable, forces.at(cable)))
  }

  largest
}

fn squared_tension(structure: Structure, cable: Size, q: Fraction) -> Fraction {
  q.mul(q).mul(squared_length(structure, cable))
}

fn squared_length(structure: Structure, cable: Size) -> Fraction {
  :member(member) = structure.elements[cable] else panic("a cable is a member")
  structure.squared_length(member)
}
