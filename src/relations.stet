// The report gives the forces as relations: a base, plus each locked-in stress times the force in
// that stress's redundant element. This checks them, and proves what they say.
import big { Integer }
import ./equations { AnyForces }
import ./fraction { Fraction, Ratio }
import ./held_case { HeldCase, agree_on }
import ./integers { is_positive }
import ./search { Stress }
import ./statics { Case, Forces, Motion, differ_at }
import ./vectors { Sparse, dot, entry, values, weighted_sum }

pub data Relations {
  // It's just one of the ways to hold the case, so it mustn't be shown as the value of an
  // undetermined force.
  base: Forces,
  stresses: List<Stress>,
}

// What the relations come to when each redundant element has its force from `chosen`.
pub spec fn Relations.evaluate(self, chosen: AnyForces) -> AnyForces {
  superpose(@base.value(), @stresses, chosen)
}

spec fn superpose(base: AnyForces, stresses: [Stress], chosen: AnyForces) -> AnyForces {
  last = stresses.last() else return base
  add_stress(superpose(base, stresses[..stresses.size - 1], chosen), last, chosen)
}

spec fn add_stress(forces: AnyForces, stress: Stress, chosen: AnyForces) -> AnyForces {
  scale = chosen.denominator * stress.forces.denominator.value()
  amount = entry(chosen.numerators, stress.redundant) * forces.denominator
  AnyForces {
    numerators: weighted_sum(scale, forces.numerators, amount, values(stress.forces.numerators)),
    denominator: scale * forces.denominator,
  }
}

pub spec fn Relations.vary(self, element: Int) -> Bool {
  any stress in @stresses { stress.forces.numerator(element) != 0 }
}

pub spec fn Relations.is_true_of(self, case: Case) -> Bool {
  case.is_held_by(@base.value())
    and (every stress in @stresses { case.is_locked_in(values(stress.forces.numerators)) })
    and is_in_solved_form(@base.value(), @stresses)
    and (every k in 0..case.roles.size {
      if @vary(k) { case.leaves_open(k) }
    })
    and (every chosen: AnyForces {
      if chosen.denominator > 0 { @balance_for(case, chosen) }
    })
    and (every forces: AnyForces {
      if case.is_held_by(forces) { @are_met_by(case, forces) }
    })
}

// Each redundant element has 1 in its own stress, and 0 in the others and in the base.
spec fn is_in_solved_form(base: AnyForces, stresses: [Stress]) -> Bool {
  every i, stress in stresses {
    stress.forces.denominator.value() > 0
      and stress.forces.numerator(stress.redundant) == stress.forces.denominator.value()
      and entry(base.numerators, stress.redundant) == 0
      and every j, other in stresses { i == j or other.forces.numerator(stress.redundant) == 0 }
  }
}

// The relations give the redundant elements the forces that were chosen, and each joint balances.
spec fn Relations.balance_for(self, case: Case, chosen: AnyForces) -> Bool {
  case.is_balanced_by(@evaluate(chosen))
    and every stress in @stresses { not differ_at(stress.redundant, @evaluate(chosen), chosen) }
}

// Each element's force is what its relation says, so these forces need no stress that's left out.
spec fn Relations.are_met_by(self, case: Case, forces: AnyForces) -> Bool {
  every element in 0..case.roles.size { not differ_at(element, @evaluate(forces), forces) }
}

// Panics if the relations are wrong, which only a bug in the search could cause.
pub fn Relations.confirm(self, held: HeldCase, isolations: [Motion?]) {
  claim @is_true_of(held.case)

  if not held.case.check_held_by(@base) { panic("the base forces hold the case") }
  if not @stresses.all(stress => held.check_can_be_present(stress.forces)) {
    panic("each locked-in stress balances, without any slack cable")
  }

  prove every k in 0..held.case.roles.size {
    if @vary(k) { held.case.leaves_open(k) }
  } by {
    if @stresses.first_where(each => each.forces.numerator(k) != 0) is some(stress) {
      held.stress_leaves_open(values(stress.forces.numerators), k)
    }
  }

  if not @check_solved_form() {
    panic("a redundant element has a force in just its own stress")
  }

  prove every chosen: AnyForces {
    if chosen.denominator > 0 { @balance_for(held.case, chosen) }
  } by {
    superposed_forces_balance(held, @base.value(), @stresses, chosen)
    redundant_forces_are_as_chosen(@base.value(), @stresses, chosen)
  }

  is_redundant =
    List.filled_by(held.case.roles.size, k => @stresses.any(stress => stress.redundant == k))
  for element in 0..held.case.roles.size {
    held.confirm_settled(element, is_redundant, isolations[element])
  }

  prove every forces: AnyForces {
    if held.case.is_held_by(forces) { @are_met_by(held.case, forces) }
  } by {
    superposed_forces_balance(held, @base.value(), @stresses, forces)
    prove held.is_balanced_by(forces)
    prove agree_on(is_redundant, @evaluate(forces), forces)
  }
}

// Returns the force in an element that no stress changes.
pub fn Relations.unstressed_force(self, case: Case, element: Size) -> Fraction {
  require element < case.roles.size
  proved require @is_true_of(case)
  proved require every stress in @stresses { stress.forces.numerator(element) == 0 }
  claim case.determines(element, result)

  force = @base.at(element)
  prove every forces: AnyForces {
    if case.is_held_by(forces) {
      force.equals(entry(forces.numerators, element), forces.denominator)
    }
  } by {
    unstressed_force_is_base(@base.value(), @stresses, forces, element)
    same_fraction(force, element, @base.value(), @evaluate(forces))

    // The relations give the element its base force, and these forces meet the relations.
    same_fraction(force, element, @evaluate(forces), forces)
  }

  force
}

// A weight for each element, such that no locked-in stress changes the weighted sum of the forces.
pub type Weights = List<Integer>

// All forces that hold the case have this weighted sum.
pub spec fn is_fixed_sum(case: Case, weights: [Int], sum: Ratio) -> Bool {
  sum.denominator > 0 and every forces: AnyForces {
    if case.is_held_by(forces) { has_sum(weights, forces, sum) }
  }
}

pub spec fn has_sum(weights: [Int], forces: AnyForces, sum: Ratio) -> Bool {
  dot(weights, forces.numerators) * sum.denominator == sum.numerator * forces.denominator
}

// Returns a weighted sum of the forces. Panics if some stress changes it.
pub fn Relations.confirm_fixed_sum(self, case: Case, weights: Weights) -> Fraction {
  require weights.size == case.roles.size
  proved require @is_true_of(case)
  claim is_fixed_sum(case, values(weights), result.value())

  sparse = Sparse(weights)
  if not @stresses.all(stress => sparse.dot(stress.forces.numerators).is_zero()) {
    panic("no locked-in stress changes a fixed sum")
  }

  sum = Fraction(sparse.dot(@base.numerators), @base.denominator)
  prove every forces: AnyForces {
    if case.is_held_by(forces) { has_sum(values(weights), forces, sum.value()) }
  } by {
    stresses_keep_sum(@base.value(), @stresses, forces, values(weights), sum.value())
    same_forces_have_same_sum(@evaluate(forces), forces, values(weights), sum.value())
  }

  sum
}

fn Relations.check_solved_form(self) -> Bool {
  claim result == is_in_solved_form(@base.value(), @stresses)

  for i, stress in @stresses {
    Stress { redundant, forces } = stress
    if not is_positive(forces.denominator) { return false }
    if forces.numerators[redundant].compare(forces.denominator) != 0 { return false }
    if not @base.numerators[redundant].is_zero() { return false }
    for j, other in @stresses {
      if i != j and not other.forces.numerators[redundant].is_zero() { return false }
    }
  }

  true
}

proof fn superposed_forces_balance(
  held: HeldCase,
  base: AnyForces,
  stresses: [Stress],
  chosen: AnyForces,
) {
  require held.is_balanced_by(base), chosen.denominator > 0
  require every stress in stresses {
    stress.forces.denominator.value() > 0 and held.can_be_present(values(stress.forces.numerators))
  }

  claim held.is_balanced_by(superpose(base, stresses, chosen))

  if stresses.last() is some(last) {
    earlier = stresses[..stresses.size - 1]
    before = superpose(base, earlier, chosen)
    superposed_forces_balance(held, base, earlier, chosen)
    added_stress_keeps_balance(held, before, last, chosen)
  }
}

proof fn added_stress_keeps_balance(
  held: HeldCase,
  forces: AnyForces,
  stress: Stress,
  chosen: AnyForces,
) {
  require held.is_balanced_by(forces), held.can_be_present(values(stress.forces.numerators))
  require chosen.denominator > 0, stress.forces.denominator.value() > 0
  claim held.is_balanced_by(add_stress(forces, stress, chosen))

  equations = held.case.equations
  sum = add_stress(forces, stress, chosen)
  prove every row in 0..equations.rows.size {
    equations.net_force(row, sum.numerators) + sum.denominator * equations.load(row) == 0
  } by {
    vectors.dot_is_linear(
      values(equations.rows[row].entries),
      chosen.denominator * stress.forces.denominator.value(),
      forces.numerators,
      entry(chosen.numerators, stress.redundant) * forces.denominator,
      values(stress.forces.numerators),
    )
  }
}

proof fn unstressed_force_is_base(
  base: AnyForces,
  stresses: [Stress],
  chosen: AnyForces,
  element: Int,
) {
  require every stress in stresses { stress.forces.numerator(element) == 0 }
  claim not differ_at(element, superpose(base, stresses, chosen), base)

  if stresses.size > 0 {
    unstressed_force_is_base(base, stresses[..stresses.size - 1], chosen, element)
  }
}

proof fn redundant_forces_are_as_chosen(base: AnyForces, stresses: [Stress], chosen: AnyForces) {
  require base.denominator > 0, is_in_solved_form(base, stresses)
  claim every stress in stresses {
    not differ_at(stress.redundant, superpose(base, stresses, chosen), chosen)
  }

  if stresses.last() is some(last) {
    earlier = stresses[..stresses.size - 1]
    redundant_forces_are_as_chosen(base, earlier, chosen)
    unstressed_force_is_base(base, earlier, chosen, last.redundant)
    before = superpose(base, earlier, chosen)
    prove every i, stress in stresses {
      not differ_at(stress.redundant, add_stress(before, last, chosen), chosen)
    } by {
      if i < earlier.size {
        stress_keeps_choice(before, last, chosen, stress.redundant)
      } else {
        stress_makes_choice(before, last, chosen)
      }
    }
  }
}

proof fn stress_makes_choice(forces: AnyForces, stress: Stress, chosen: AnyForces) {
  require entry(forces.numerators, stress.redundant) == 0
  require stress.forces.numerator(stress.redundant) == stress.forces.denominator.value()
  claim not differ_at(stress.redundant, add_stress(forces, stress, chosen), chosen)
}

proof fn stress_keeps_choice(forces: AnyForces, stress: Stress, chosen: AnyForces, element: Int) {
  require stress.forces.numerator(element) == 0, not differ_at(element, forces, chosen)
  claim not differ_at(element, add_stress(forces, stress, chosen), chosen)
}

proof fn same_fraction(force: Fraction, element: Int, a: AnyForces, b: AnyForces) {
  require force.equals(entry(a.numerators, element), a.denominator)
  require a.denominator > 0, not differ_at(element, a, b)
  claim force.equals(entry(b.numerators, element), b.denominator)
}

proof fn stresses_keep_sum(
  base: AnyForces,
  stresses: [Stress],
  chosen: AnyForces,
  weights: [Int],
  sum: Ratio,
) {
  require has_sum(weights, base, sum)
  require every stress in stresses { dot(weights, values(stress.forces.numerators)) == 0 }
  claim has_sum(weights, superpose(base, stresses, chosen), sum)

  if stresses.last() is some(last) {
    earlier = stresses[..stresses.size - 1]
    before = superpose(base, earlier, chosen)
    stresses_keep_sum(base, earlier, chosen, weights, sum)
    vectors.dot_is_linear(
      weights,
      chosen.denominator * last.forces.denominator.value(),
      before.numerators,
      entry(chosen.numerators, last.redundant) * before.denominator,
      values(last.forces.numerators),
    )
  }
}

proof fn same_forces_have_same_sum(a: AnyForces, b: AnyForces, weights: [Int], sum: Ratio) {
  require a.denominator > 0, has_sum(weights, a, sum)
  require every k in 0..weights.size { not differ_at(k, a, b) }
  claim has_sum(weights, b, sum)

  vectors.dot_is_linear(weights, b.denominator, a.numerators, -a.denominator, b.numerators)
  prove dot(weights, weighted_sum(b.denominator, a.numerators, -a.denominator, b.numerators)) == 0
}
