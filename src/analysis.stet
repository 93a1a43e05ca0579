// Solves a structure, whole or with one member removed. Its claims are the program's promises.
import ./equations { AnyForces }
import ./fraction { Ratio }
import ./limits { Limit, are_kept }
import ./margins { Margins, as_loaded, find_margins, is_right_strength }
import ./outcome { Outcome, Verdict, confirm }
import ./overload { are_safe_for, kept_limits_overload_nothing, overloads_nothing }
import ./peak_tension { PeakTension, find_peak }
import ./search { find_evidence, find_obstacle }
import ./statics { Case }
import ./structure { Structure }
import ./tableau { Tableau }
import ./vectors { entry }

// Each case starts from the whole structure's tableau, and so takes only a few pivots.
pub type Analysis { pub readonly structure: Structure, whole: Case, tableau: Tableau }
  claim @structure.has_case(@whole, none)
  claim every forces: AnyForces { @whole.is_held_by(forces) == @structure.is_held_by(forces) }

pub fn Analysis.new(take structure: Structure) -> Analysis {
  claim identical(result.structure, structure)

  whole = structure.whole_case()
  var tableau = Tableau(whole)
  _ = find_obstacle(edit tableau)  // Otherwise, each case would repeat these pivots.
  Analysis { structure, whole, tableau }
}

// What each verdict means. Just one of them is right for any structure.
pub spec fn is_right_verdict(structure: Structure, removed: Size?, verdict: Verdict) -> Bool {
  match verdict {
    :stands => structure.can_be_held(removed) and not structure.can_move(removed)
    :movable => structure.can_be_held(removed) and structure.can_move(removed)
    :falls => not structure.can_be_held(removed)
  }
}

pub spec fn is_right_outcome(structure: Structure, removed: Size?, outcome: Outcome) -> Bool {
  is_right_verdict(structure, removed, outcome.verdict()) and any case: Case {
    structure.has_case(case, removed)
      and is_held_alike(structure, removed, case)
      and outcome.is_true_of(case)
  }
}

// The forces that hold the case are just those with no cable pushing, and nothing in the removed
// one.
spec fn is_held_alike(structure: Structure, removed: Size?, case: Case) -> Bool {
  case.roles.size == structure.elements.size and every forces: AnyForces {
    case.is_held_by(forces) == structure.is_held_without(removed, forces)
  }
}

pub fn Analysis.solve(self, removed: Size?) -> Outcome {
  claim is_right_outcome(@structure, removed, result)

  // This says which case that is, for the callers that go on to work with it.
  claim result.is_true_of(@case(removed))

  var tableau = copy @tableau
  if removed is some(member) { tableau.remove(member) }
  case = @case(removed)
  proof @structure.moves_as_its_case_does(case, removed)
  confirm(case, find_evidence(tableau))
}

// The chief promises, spelled out. They all follow from `is_right_outcome`, and so hold of whatever
// `solve` returns. They're here so that a slip in that definition can't quietly weaken them.
pub proof fn right_outcome_keeps_promises(structure: Structure, removed: Size?, outcome: Outcome) {
  require is_right_outcome(structure, removed, outcome)

  // It only falls if no forces could hold it.
  claim if outcome is :falls(_) {
    every forces: AnyForces { not structure.is_held_without(removed, forces) }
  }

  // Otherwise, the forces that the relations start from do hold it.
  claim if outcome is :balances(solution) {
    structure.is_held_without(removed, solution.relations.base.value())
  }

  // No value is invented: whatever holds the structure agrees with each one that's given.
  claim if outcome is :balances(solution) {
    every element, force in solution.forces {
      every forces: AnyForces {
        if force is :determined(value) and structure.is_held_without(removed, forces) {
          value.equals(entry(forces.numerators, element), forces.denominator)
        }
      }
    }
  }

  // No cable is ever shown in compression.
  claim if outcome is :balances(solution) {
    every k, element in structure.elements {
      if element.is_cable() and solution.forces[k] is :determined(value) { not value.is_negative() }
    }
  }

  // It only stands if no joint can move freely.
  claim if outcome.verdict() is :stands {
    outcome is :balances(_) and not structure.can_move(removed)
  }
}

// A case has margins unless it falls.
pub data Rating { removed: Size?, verdict: Verdict, margins: Margins? }

pub spec fn is_right_rating(structure: Structure, limits: [Limit], rating: Rating) -> Bool {
  is_right_verdict(structure, rating.removed, rating.verdict)
    and (rating.margins is none) == (rating.verdict is :falls)
    and if rating.margins is some(margins) {
      any case: Case {
        is_held_alike(structure, rating.removed, case)
          and margins.is_true_of(case, limits)
          and is_right_strength(case, limits, margins.strength())
      }
    }
}

// The whole structure stands, and all forces that hold it are within every limit.
pub spec fn is_sound(structure: Structure, limits: [Limit]) -> Bool {
  is_right_verdict(structure, none, :stands) and every forces: AnyForces {
    if structure.is_held_by(forces) { are_kept(limits, forces, as_loaded()) }
  }
}

// At any factor up to the sure one, no forces that hold the case overload a member. At any up to
// the best one, some don't.
pub spec fn Rating.is_safe_for(self, structure: Structure) -> Bool {
  every factor: Ratio {
    if @margins is some(margins) and factor.is_positive() {
      is_sure = margins.sure is some(sure) and sure.allows(factor)
      (if is_sure { is_never_overloaded(structure, @removed, factor) })
        and if margins.best.factor.allows(factor) {
          can_avoid_overload(structure, @removed, factor)
        }
    }
  }
}

pub spec fn is_never_overloaded(structure: Structure, removed: Size?, factor: Ratio) -> Bool {
  every forces: AnyForces {
    if structure.is_held_without(removed, forces) { overloads_nothing(structure, forces, factor) }
  }
}

spec fn can_avoid_overload(structure: Structure, removed: Size?, factor: Ratio) -> Bool {
  any forces: AnyForces {
    structure.is_held_without(removed, forces) and overloads_nothing(structure, forces, factor)
  }
}

pub fn Rating.is_sound(self) -> Bool {
  @verdict is :stands and @margins?.strength() is some(:within)
}

pub fn Analysis.rate(self, removed: Size?, limits: [Limit]) -> Rating {
  proved require are_safe_for(limits, @structure)
  claim result.removed == removed and is_right_rating(@structure, limits, result)
  claim if removed is none { result.is_sound() == is_sound(@structure, limits) }

  // No margin is overstated, whatever the limits' rounding did.
  claim result.is_safe_for(@structure)
  claim if result.margins is some(margins) and margins.strength() is :within {
    is_never_overloaded(@structure, removed, as_loaded())
  }

  prove every factor: Ratio {
    every forces: AnyForces {
      if factor.is_positive() and forces.denominator > 0 and are_kept(limits, forces, factor) {
        overloads_nothing(@structure, forces, factor)
      }
    }
  } by {
    kept_limits_overload_nothing(@structure, limits, forces, factor)
  }

  outcome = @solve(removed)
  margins = match outcome {
    :falls(_) => none
    :balances(solution) => some(find_margins(@case(removed), solution.relations, limits))
  }

  Rating { removed, verdict: outcome.verdict(), margins }
}

// A case has a peak tension unless it falls.
pub data PeakCase { removed: Size, verdict: Verdict, peak: PeakTension? }

pub spec fn is_right_peak(structure: Structure, found: PeakCase) -> Bool {
  is_right_verdict(structure, found.removed, found.verdict)
    and (found.peak is none) == (found.verdict is :falls)
    and if found.peak is some(peak) {
      any case: Case {
        structure.has_case(case, found.removed)
          and is_held_alike(structure, found.removed, case)
          and peak.is_true_of(structure, case)
      }
    }
}

// It names only cables, and never the one that's out.
pub spec fn PeakCase.names_only_cables_left(self, structure: Structure) -> Bool {
  if @peak is some(:determined(hardest)) {
    every cable in hardest.cables {
      cable != @removed and structure.elements.get(cable) is some(element) and element.is_cable()
    }
  }
}

pub fn Analysis.peak_without(self, removed: Size) -> PeakCase {
  claim result.removed == removed and is_right_peak(@structure, result)
  claim result.names_only_cables_left(@structure)

  outcome = @solve(removed)
  peak = match outcome {
    :falls(_) => none
    :balances(solution) => some(find_peak(@structure, @case(removed), solution))
  }

  PeakCase { removed, verdict: outcome.verdict(), peak }
}

fn Analysis.case(self, removed: Size?) -> Case {
  claim @structure.has_case(result, removed)
  claim every forces: AnyForces {
    result.is_held_by(forces) == @structure.is_held_without(removed, forces)
  }

  var case = @whole
  if removed is some(member) { case.roles[member] = :absent }
  case
}
