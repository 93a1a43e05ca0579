// What's reported about a case. It's made only from evidence that passes an exact check.
import ./equations { AnyForces }
import ./fraction { Fraction }
import ./held_case { HeldCase }
import ./integers { is_positive }
import ./mechanisms { are_complete, are_independent }
import ./relations { Relations }
import ./search { Collapse, Equilibrium, Evidence }
import ./statics { AnyMotion, Case, Forces, Motion }
import ./vectors { entry, values }

pub type Outcome =
  | falls(FreeMotion)  // The loads drive this motion.
  | balances(Solution)

// The members that aren't `slackened` keep their lengths.
pub data FreeMotion { displacements: Motion, slackened: List<Size> }

pub data Solution {
  forces: List<Force>,  // One for each element.
  motions: List<FreeMotion>,
  relations: Relations,

  // Every cable that can be in tension is. Like the relations' base, it's just one of the ways to
  // hold the case, so it mustn't be shown as the value of an undetermined force.
  taut: Forces,
}

// A member's tension divided by its length, or a support's reaction.
pub type Force = determined(Fraction) | undetermined

pub type Verdict = stands | movable | falls

pub fn Outcome.verdict(self) -> Verdict {
  match self {
    :falls(_) => :falls
    :balances(solution) => if solution.motions.is_empty() { :stands } else { :movable }
  }
}

pub spec fn Outcome.is_true_of(self, case: Case) -> Bool {
  match self {
    :falls(motion) => motion.is_collapse_of(case)
    :balances(solution) => solution.is_true_of(case)
  }
}

spec fn FreeMotion.is_true_of(self, case: Case) -> Bool {
  case.is_free(values(@displacements))
    and @displacements.size == case.equations.rows.size
    and @names_slackened(case)
    and any displacement in @displacements { displacement.value() != 0 }
}

// It names each cable whose ends come closer together, and nothing else.
spec fn FreeMotion.names_slackened(self, case: Case) -> Bool {
  @slackened == range_list(0, case.roles.size).filter(k => case.slackens(k, values(@displacements)))
}

// The loads drive the motion, so they can only be balanced if a cable that it names pushes.
spec fn FreeMotion.is_collapse_of(self, case: Case) -> Bool {
  @is_true_of(case)
    and case.equations.load_work(values(@displacements)) > 0
    and (every forces: AnyForces { not case.is_held_by(forces) })
    and (every forces: AnyForces {
      if case.is_balanced_by(forces) { @names_a_push(forces) }
    })
    and (@slackened.is_empty() or any forces: AnyForces { case.is_balanced_by(forces) })
}

spec fn FreeMotion.names_a_push(self, forces: AnyForces) -> Bool {
  any cable in @slackened { entry(forces.numerators, cable) < 0 }
}

pub spec fn Solution.is_true_of(self, case: Case) -> Bool {
  @relations.is_true_of(case)
    and case.is_held_by(@taut.value())
    and @forces.size == case.roles.size
    and (every element, force in @forces { force.is_true_of(case, element) })
    and (every element, force in @forces { (force is :undetermined) == @relations.vary(element) })
    and (every motion in @motions { motion.is_true_of(case) })
    and (every motion in @motions { case.equations.load_work(values(motion.displacements)) == 0 })
    and (every k, force in @forces {
      if is_slack(case, k, force) { is_slackened(k, @motions) }
    })
    and are_complete(case, two_way(@motions))
    and are_independent(case, two_way(@motions))
    and @motions.is_empty() == case.is_rigid()
}

spec fn is_slack(case: Case, element: Int, force: Force) -> Bool {
  case.roles.get(element) is some(:pull_only) and force is :determined(value) and value.equals(0, 1)
}

spec fn is_slackened(cable: Int, motions: [FreeMotion]) -> Bool {
  any motion in motions {
    any named in motion.slackened { named == cable }
  }
}

spec fn two_way(motions: [FreeMotion]) -> [Motion] {
  motions.filter(motion => motion.slackened.is_empty()).map(motion => motion.displacements)
}

pub spec fn Force.is_true_of(self, case: Case, element: Int) -> Bool {
  match self {
    :determined(force) => case.determines(element, force)
    :undetermined => case.leaves_open(element)
  }
}

// Panics if the evidence is wrong, so that a bug in the search can't give a wrong answer.
pub fn confirm(case: Case, evidence: Evidence) -> Outcome {
  claim result.is_true_of(case)

  match evidence {
    :collapse(found) => :falls(confirm_collapse(case, found))
    :equilibrium(found) => :balances(confirm_equilibrium(case, found))
  }
}

fn confirm_collapse(case: Case, found: Collapse) -> FreeMotion {
  claim result.is_collapse_of(case)

  free = confirm_motion(case, found.motion)
  if not is_positive(case.equations.loads.dot(found.motion)) { panic("the loads drive a collapse") }
  if not free.slackened.is_empty() and not case.check_balanced_by(found.pushing) {
    panic("cables are only named if pushing would balance the loads")
  }

  prove every forces: AnyForces {
    if case.is_balanced_by(forces) { free.names_a_push(forces) }
  } by {
    case.driven_motion_needs_a_push(forces, values(found.motion))
  }

  free
}

fn confirm_motion(case: Case, motion: Motion) -> FreeMotion {
  claim result.is_true_of(case) and result.displacements == motion

  if motion.all(displacement => displacement.is_zero()) { panic("a motion moves some joint") }
  if not case.check_free(motion) { panic("nothing resists a motion that was found") }
  var slackened = List<Size>()
  for k, role in case.roles {
    invariant slackened == range_list(0, k).filter(cable => case.slackens(cable, values(motion)))

    if role is :pull_only and is_positive(case.equations.columns[k].dot(motion)) {
      slackened.push(k)
    }
  }

  FreeMotion { displacements: motion, slackened }
}

fn confirm_motions(case: Case, found: Equilibrium) -> List<FreeMotion> {
  claim result.map(motion => motion.displacements) == found.mechanisms + found.one_way_motions
  claim every motion in result { motion.is_true_of(case) }
  claim are_complete(case, two_way(result)) and are_independent(case, two_way(result))

  either_way = found.mechanisms.map(motion => confirm_motion(case, motion))
  one_way = found.one_way_motions.map(motion => confirm_motion(case, motion))
  if not either_way.all(motion => motion.slackened.is_empty()) {
    panic("a mechanism slackens nothing")
  }

  if one_way.any(motion => motion.slackened.is_empty()) {
    panic("a one-way motion slackens a cable")
  }

  mechanisms.confirm(case, found.mechanisms, found.restraints)
  prove either_way.filter(motion => motion.slackened.is_empty()) == either_way
  prove one_way.filter(motion => motion.slackened.is_empty()).is_empty()
  either_way + one_way
}

fn confirm_equilibrium(case: Case, found: Equilibrium) -> Solution {
  claim result.is_true_of(case)

  held = HeldCase(case, found.taut, found.one_way_motions)
  motions = confirm_motions(case, found)
  prove if motions.is_empty() { case.is_rigid() } by {
    mechanisms.taut_case_is_rigid(case, found.taut.value())
  }

  prove if motions.size > 0 { not case.is_rigid() } by { motions[0].shows_movement(case) }

  relations = Relations { base: found.base, stresses: found.stresses }
  relations.confirm(held, found.isolations)
  forces = List.filled_by(case.roles.size, element => force_in(case, relations, element))
  prove every motion in motions { case.equations.load_work(values(motion.displacements)) == 0 } by {
    case.free_motion_does_no_work(found.taut.value(), values(motion.displacements))
  }

  prove every k, force in forces {
    if is_slack(case, k, force) { is_slackened(k, motions) }
  } by {
    prove found.taut.numerator(k) == 0
    if found.one_way_motions.find_where(motion => case.slackens(k, values(motion))) is some(i) {
      shown = motions[found.mechanisms.size + i]
      prove shown.displacements == found.one_way_motions[i]
      prove any named in shown.slackened { named == k }
    }
  }

  Solution { forces, motions, relations, taut: found.taut }
}

fn force_in(case: Case, relations: Relations, element: Size) -> Force {
  require element < case.roles.size
  proved require relations.is_true_of(case)
  claim result.is_true_of(case, element) and (result is :undetermined) == relations.vary(element)

  if relations.stresses.any(stress => not stress.forces.numerators[element].is_zero()) {
    :undetermined
  } else {
    :determined(relations.unstressed_force(case, element))
  }
}

proof fn FreeMotion.shows_movement(self, case: Case) {
  require @is_true_of(case)
  claim not case.is_rigid()
}
