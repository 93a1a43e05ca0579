// The largest tension among a case's cables. It's made only from evidence that passes an exact
// check. Tensions are compared by their squares, since a length needn't be a fraction.
import ./ceiling_search { Ceiling }
import ./ceilings { confirm_ceiling }
import ./equations { AnyForces }
import ./fraction {
  Fraction, Ratio, at_most_is_transitive, equal_ratios_compare_alike,
  equal_ratios_have_equal_products,
}
import ./integers { one, squared, zero }
import ./outcome { Solution }
import ./peak_search { Allowance, Excess, find_excess }
import ./relations { Relations }
import ./statics { Case, Forces, Side }
import ./structure { Structure }

pub type PeakTension = determined(Hardest) | undetermined

// The cables carry that tension in all forces that hold the case. If it's zero, none are listed.
pub data Hardest { squared_tension: Fraction, cables: List<Size> }

pub spec fn PeakTension.is_true_of(self, structure: Structure, case: Case) -> Bool {
  match self {
    :determined(hardest) => hardest.is_true_of(structure, case)
    :undetermined => any square: Ratio { is_sometimes_exceeded(structure, case, square) }
  }
}

spec fn Hardest.is_true_of(self, structure: Structure, case: Case) -> Bool {
  square = @squared_tension.value()
  is_never_exceeded(structure, case, square)
    and if square.numerator == 0 {
      @cables.is_empty()
    } else {
      not @cables.is_empty()
        and @cables == always_reaching(structure, case, case.roles.size, square)
    }
}

// In some forces that hold the case, no cable carries more than this. In some others, one does.
spec fn is_sometimes_exceeded(structure: Structure, case: Case, square: Ratio) -> Bool {
  square.denominator > 0
    and (any low: AnyForces {
      case.is_held_by(low) and are_under(structure, case, low, square)
    })
    and not is_never_exceeded(structure, case, square)
}

// The cable that's out is absent, so this and the terms below leave it out.
spec fn are_under(structure: Structure, case: Case, forces: AnyForces, square: Ratio) -> Bool {
  every k, role in case.roles {
    if role is :pull_only { squared_force(structure, forces, k).is_at_most(square) }
  }
}

spec fn is_never_exceeded(structure: Structure, case: Case, square: Ratio) -> Bool {
  every k, role in case.roles {
    if role is :pull_only { never_exceeds(structure, case, k, square) }
  }
}

spec fn never_exceeds(structure: Structure, case: Case, cable: Int, square: Ratio) -> Bool {
  every forces: AnyForces {
    if case.is_held_by(forces) { squared_force(structure, forces, cable).is_at_most(square) }
  }
}

// The cables before `end` that always carry that much.
spec fn always_reaching(structure: Structure, case: Case, end: Int, square: Ratio) -> [Int] {
  range_list(0, end).filter(
    k => case.roles.get(k) is some(:pull_only) and always_reaches(structure, case, k, square)
  )
}

spec fn always_reaches(structure: Structure, case: Case, cable: Int, square: Ratio) -> Bool {
  every forces: AnyForces {
    if case.is_held_by(forces) { square.is_at_most(squared_force(structure, forces, cable)) }
  }
}

// A member's force is its q times its length.
spec fn squared_force(structure: Structure, forces: AnyForces, member: Int) -> Ratio {
  Side.pull.q_in(forces, member).squared().times(true_squared_length(structure, member))
}

spec fn true_squared_length(structure: Structure, element: Int) -> Ratio {
  if structure.elements.get(element) is some(:member(member)) {
    structure.true_squared_length(member)
  } else {
    Ratio { numerator: 0, denominator: 1 }
  }
}

// Starting from the taut forces, each undetermined cable could carry more. So unless some cable can
// pass the largest tension in those, only determined cables reach it, and it's the peak in all.
pub fn find_peak(structure: Structure, case: Case, solution: Solution) -> PeakTension {
  proved require solution.is_true_of(case)
  claim result.is_true_of(structure, case)

  cables = case.cables()
  square = largest_square(structure, cables, solution.taut)
  allowances = cables.map(cable => {
    Allowance { cable, squared_q: square.div(squared_length(structure, cable)) }
  })

  confirm_peak(structure, case, solution, square, find_excess(solution.relations, allowances))
}

// This is zero if there are no cables.
fn largest_square(structure: Structure, cables: [Size], forces: Forces) -> Fraction {
  var largest = Fraction(zero, one)
  for cable in cables {
    largest = largest.max(squared_tension(structure, cable, forces.at(cable)))
  }

  largest
}

// Panics if the evidence is wrong, so that a bug in the search can't give a wrong answer.
fn confirm_peak(
  structure: Structure,
  case: Case,
  solution: Solution,
  square: Fraction,
  excess: Excess,
) -> PeakTension {
  proved require solution.is_true_of(case)
  claim result.is_true_of(structure, case)

  match excess {
    :found(forces) => {
      confirm_excess(structure, case, solution.taut, forces, square)
      :undetermined
    }
    :impossible(ceilings) => {
      confirm_ceilings(structure, case, solution.relations, ceilings, square)
      if square.is_zero() {
        return :determined(Hardest { squared_tension: square, cables: [] })
      }

      hardest = confirm_hardest(structure, case, solution, square)
      :determined(Hardest { squared_tension: square, cables: hardest })
    }
  }
}

fn confirm_excess(structure: Structure, case: Case, low: Forces, high: Forces, square: Fraction) {
  proved require case.is_held_by(low.value())
  claim is_sometimes_exceeded(structure, case, square.value())

  if not case.check_held_by(high) { panic("the forces with an excess hold the case") }
  if not check_all_under(structure, case, low, square)
      or check_all_under(structure, case, high, square) {
    panic("an excess passes the largest tension in the taut forces")
  }
}

fn check_all_under(structure: Structure, case: Case, forces: Forces, square: Fraction) -> Bool {
  proved require forces.denominator.value() > 0
  claim result == are_under(structure, case, forces.value(), square.value())

  for k, role in case.roles {
    if role is :pull_only and not check_under(structure, forces, k, square) { return false }
  }

  true
}

fn check_under(structure: Structure, forces: Forces, cable: Size, square: Fraction) -> Bool {
  proved require forces.denominator.value() > 0
  claim result == squared_force(structure, forces.value(), cable).is_at_most(square.value())

  q = forces.at(cable)
  tension = squared_tension(structure, cable, q)
  proof same_q_has_same_force(structure, forces.value(), cable, q.value(), tension.value())
  tension.is_at_most(square)
}

fn confirm_ceilings(
  structure: Structure,
  case: Case,
  relations: Relations,
  ceilings: [Ceiling],
  square: Fraction,
) {
  proved require relations.is_true_of(case)
  claim is_never_exceeded(structure, case, square.value())

  var cables_done = 0
  for k, role in case.roles {
    if role is not :pull_only { continue }
    confirm_under(structure, case, relations, k, ceilings[cables_done], square)
    cables_done += 1
  }
}

fn confirm_under(
  structure: Structure,
  case: Case,
  relations: Relations,
  cable: Size,
  ceiling: Ceiling,
  square: Fraction,
) {
  proved require relations.is_true_of(case), case.roles.get(cable) is some(:pull_only)
  claim never_exceeds(structure, case, cable, square.value())

  confirm_ceiling(case, relations, cable, :pull, ceiling)
  highest = squared_tension(structure, cable, ceiling.q)
  if not highest.is_at_most(square) { panic("no cable's ceiling is above the peak") }

  spec length = true_squared_length(structure, cable)
  spec exact = ceiling.q.value().squared().times(length)
  proof equal_ratios_compare_alike(highest.value(), exact, square.value())
  prove every forces: AnyForces {
    if case.is_held_by(forces) {
      squared_force(structure, forces, cable).is_at_most(square.value())
    }
  } by {
    force_grows_with_q(Side.pull.q_in(forces, cable), ceiling.q.value(), length)
  }
}

fn confirm_hardest(
  structure: Structure,
  case: Case,
  solution: Solution,
  square: Fraction,
) -> List<Size> {
  proved require solution.is_true_of(case)
  claim not result.is_empty()
    and result == always_reaching(structure, case, case.roles.size, square.value())

  var hardest = List<Size>()
  for k, role in case.roles {
    invariant hardest == always_reaching(structure, case, k, square.value())

    if role is :pull_only and confirm_reaches(structure, case, solution, k, square) {
      hardest.push(k)
    }
  }

  if hardest.is_empty() { panic("some cable carries the peak") }
  hardest
}

fn confirm_reaches(
  structure: Structure,
  case: Case,
  solution: Solution,
  cable: Size,
  square: Fraction,
) -> Bool {
  proved require solution.is_true_of(case)
  claim result == always_reaches(structure, case, cable, square.value())

  q = solution.taut.at(cable)
  tension = squared_tension(structure, cable, q)
  spec taut = solution.taut.value()
  proof same_q_has_same_force(structure, taut, cable, q.value(), tension.value())
  if not square.is_at_most(tension) { return false }
  if not (solution.forces[cable] is :determined(value) and value == q) {
    panic("only a determined cable carries a peak")
  }

  prove case.determines(cable, q)
  prove every forces: AnyForces {
    if case.is_held_by(forces) {
      square.value().is_at_most(squared_force(structure, forces, cable))
    }
  } by {
    same_q_has_same_force(structure, forces, cable, q.value(), tension.value())
  }

  true
}

fn squared_tension(structure: Structure, cable: Size, q: Fraction) -> Fraction {
  spec length = true_squared_length(structure, cable)
  claim length.numerator >= 0 and length.denominator > 0
  claim result.value().equals(q.value().squared().times(length))

  found = squared_length(structure, cable)
  tension = Fraction(
    squared(q.numerator).mul(found.numerator),
    squared(q.denominator).mul(found.denominator),
  )
  proof equal_ratios_compare_alike(
    q.value().squared().times(found.value()),
    q.value().squared().times(length),
    tension.value(),
  )
  tension
}

fn squared_length(structure: Structure, cable: Size) -> Fraction {
  spec length = true_squared_length(structure, cable)
  claim length.numerator >= 0 and length.denominator > 0 and result.value().equals(length)

  :member(member) = structure.elements[cable] else panic("a cable is a member")
  structure.squared_length(member)
}

proof fn same_q_has_same_force(
  structure: Structure,
  forces: AnyForces,
  cable: Int,
  q: Ratio,
  force: Ratio,
) {
  spec length = true_squared_length(structure, cable)

  require q.denominator > 0, forces.denominator > 0, length.denominator > 0, force.denominator > 0
  require q.equals(Side.pull.q_in(forces, cable)), force.equals(q.squared().times(length))

  claim force.equals(squared_force(structure, forces, cable))
  claim squared_force(structure, forces, cable).denominator > 0

  equal_ratios_have_equal_products(q.squared(), Side.pull.q_in(forces, cable).squared(), length)
}

proof fn force_grows_with_q(low: Ratio, high: Ratio, squared_length: Ratio) {
  require low.denominator > 0, high.denominator > 0
  require squared_length.numerator >= 0, squared_length.denominator > 0
  require low.numerator >= 0, low.is_at_most(high)
  claim low.squared().times(squared_length).is_at_most(high.squared().times(squared_length))

  prove low.squared().is_at_most(high.squared())
}
