// Draws conclusions about a case that some forces are known to hold. Each function checks the
// evidence that it's given, and panics if that's wrong, which only a bug in the search could cause.
import ./equations { AnyForces }
import ./statics { AnyMotion, Case, Forces, Motion, differ_at }
import ./vectors { entry, sum_of_one_term, values, weighted_sum }

// An element is *engaged* if it's a support, a bar, or a cable that can be in tension.
pub type HeldCase { pub readonly case: Case, taut: Forces, is_engaged: List<Bool> }
  claim @case.is_held_by(@taut.value()) and @is_engaged.size == @case.roles.size
  claim every k, engaged in @is_engaged {
    if engaged { never_gives_way(@case, k) } else { never_carries(@case, k) }
  }
  claim every k, engaged in @is_engaged {
    if engaged and @case.roles[k] is :pull_only { @taut.numerator(k) > 0 }
  }

spec fn never_gives_way(case: Case, element: Int) -> Bool {
  every motion: AnyMotion {
    if case.is_free(motion.displacements) {
      case.equations.work(element, motion.displacements) == 0
    }
  }
}

spec fn never_carries(case: Case, element: Int) -> Bool {
  every forces: AnyForces {
    if case.is_held_by(forces) { entry(forces.numerators, element) == 0 }
  }
}

pub spec fn is_taut_or_slackened(
  case: Case,
  taut: Forces,
  motions: [Motion],
  element: Int,
) -> Bool {
  if case.roles.get(element) is some(:pull_only) and taut.numerator(element) == 0 {
    any motion in motions { case.slackens(element, values(motion)) }
  }
}

// Each cable has to be in tension in `taut`, or else be slackened by one of the motions.
pub fn HeldCase.new(case: Case, taut: Forces, one_way_motions: [Motion]) -> HeldCase {
  claim identical(result.case, case) and case.is_held_by(taut.value())
  claim every k in 0..case.roles.size { is_taut_or_slackened(case, taut, one_way_motions, k) }

  if not case.check_held_by(taut) { panic("the forces that were found hold the case") }
  is_engaged =
    List.filled_by(case.roles.size, element => check_engaged(case, taut, one_way_motions, element))
  HeldCase { case, taut, is_engaged }
}

fn check_engaged(case: Case, taut: Forces, one_way_motions: [Motion], element: Size) -> Bool {
  proved require case.is_held_by(taut.value())
  claim if result { never_gives_way(case, element) } else { never_carries(case, element) }
  claim if result and case.roles[element] is :pull_only { taut.numerator(element) > 0 }
  claim is_taut_or_slackened(case, taut, one_way_motions, element)

  if case.roles[element] is not :pull_only { return case.roles[element] is :two_way }
  if not taut.numerators[element].is_zero() {
    prove every motion: AnyMotion {
      if case.is_free(motion.displacements) {
        case.equations.work(element, motion.displacements) == 0
      }
    } by {
      case.free_motion_does_no_work(taut.value(), motion.displacements)
    }

    return true
  }

  column = case.equations.columns[element]
  slackening = one_way_motions.first_where(motion => not column.dot(motion).is_zero()) else {
    panic("a cable that's left without tension is slackened by some motion")
  }

  if not case.check_free(slackening) { panic("a motion that slackens a cable is free") }
  prove every forces: AnyForces {
    if case.is_held_by(forces) { entry(forces.numerators, element) == 0 }
  } by {
    case.free_motion_does_no_work(forces, values(slackening))
  }

  false
}

// The engaged elements balance the loads by themselves, though a cable among them may push.
pub spec fn HeldCase.is_balanced_by(self, forces: AnyForces) -> Bool {
  @case.is_balanced_by(forces) and @uses_only_engaged(forces.numerators)
}

// The stress is locked in, and needs no force in a slack cable.
pub spec fn HeldCase.can_be_present(self, stress: [Int]) -> Bool {
  @case.is_locked_in(stress) and @uses_only_engaged(stress)
}

spec fn HeldCase.uses_only_engaged(self, unknowns: [Int]) -> Bool {
  every k, engaged in @is_engaged { engaged or entry(unknowns, k) == 0 }
}

pub fn HeldCase.check_can_be_present(self, stress: Forces) -> Bool {
  claim result == @can_be_present(values(stress.numerators))

  for k, engaged in @is_engaged {
    if not engaged and not stress.numerators[k].is_zero() { return false }
  }

  @case.check_locked_in(stress)
}

// Once the redundant elements have their forces, there's only one for this element.
pub spec fn HeldCase.is_settled_by(self, element: Int, is_redundant: [Bool]) -> Bool {
  every a: AnyForces {
    every b: AnyForces {
      if @is_balanced_by(a) and @is_balanced_by(b) and agree_on(is_redundant, a, b) {
        not differ_at(element, a, b)
      }
    }
  }
}

pub spec fn agree_on(is_redundant: [Bool], a: AnyForces, b: AnyForces) -> Bool {
  every k, redundant in is_redundant { not redundant or not differ_at(k, a, b) }
}

// An engaged element that isn't redundant needs a motion in which it does work, and no other such
// element does. Virtual work then gives its force.
pub fn HeldCase.confirm_settled(self, element: Size, is_redundant: [Bool], isolation: Motion?) {
  require is_redundant.size == @case.roles.size
  claim @is_settled_by(element, is_redundant)

  if is_redundant[element] or not @is_engaged[element] { return }
  motion = isolation else panic("an element that isn't redundant is isolated by some motion")
  for k, engaged in @is_engaged {
    if not engaged or is_redundant[k] { continue }
    if @case.equations.columns[k].dot(motion).is_zero() == (k == element) {
      panic("a motion isolates just one element")
    }
  }

  prove every a: AnyForces {
    every b: AnyForces {
      if @is_balanced_by(a) and @is_balanced_by(b) and agree_on(is_redundant, a, b) {
        not differ_at(element, a, b)
      }
    }
  } by {
    @motion_settles_force(element, is_redundant, values(motion), a, b)
  }
}

proof fn HeldCase.motion_settles_force(
  self,
  element: Int,
  is_redundant: [Bool],
  motion: [Int],
  a: AnyForces,
  b: AnyForces,
) {
  require 0 <= element < @is_engaged.size, is_redundant.size == @is_engaged.size
  require @is_balanced_by(a), @is_balanced_by(b), agree_on(is_redundant, a, b)
  require every k, engaged in @is_engaged {
    if engaged and not is_redundant[k] { (@case.equations.work(k, motion) != 0) == (k == element) }
  }

  claim not differ_at(element, a, b)

  // The difference between the two needs no load, so it does no work in all.
  equations = @case.equations
  difference = weighted_sum(b.denominator, a.numerators, -a.denominator, b.numerators)
  prove every row in 0..equations.rows.size { equations.net_force(row, difference) == 0 } by {
    vectors.dot_is_linear(
      values(equations.rows[row].entries),
      b.denominator,
      a.numerators,
      -a.denominator,
      b.numerators,
    )
  }

  equations.virtual_work(AnyForces { numerators: difference, denominator: 0 }, motion)

  sum_of_one_term(
    equations.columns.size,
    element,
    k => entry(difference, k) * equations.work(k, motion),
  )
}

// So little of the stress can be added to `taut` that no cable goes slack.
pub proof fn HeldCase.stress_leaves_open(self, stress: [Int], element: Int) {
  require @can_be_present(stress), entry(stress, element) != 0
  claim @case.leaves_open(element)

  taut = @taut.value()
  scale = bound(stress)
  other = AnyForces {
    numerators: weighted_sum(scale, taut.numerators, 1, stress),
    denominator: scale * taut.denominator,
  }

  equations = @case.equations
  prove every row in 0..equations.rows.size {
    equations.net_force(row, other.numerators) + other.denominator * equations.load(row) == 0
  } by {
    vectors.dot_is_linear(values(equations.rows[row].entries), scale, taut.numerators, 1, stress)
  }

  prove @case.is_held_by(other)
}

spec fn bound(numbers: [Int]) -> Int {
  claim result > 0 and every number in numbers { result + number >= 0 }

  last = numbers.last() else return 1
  max(bound(numbers[..numbers.size - 1]), -last)
}
