// The factors on the loads that a case's limits allow. They're made only from evidence that passes
// an exact check, so that a bug in the search can't give a wrong margin.
import ./best_factor { confirm_best_factor }
import ./best_search { Best, find_best }
import ./equations { AnyForces }
import ./fraction { Fraction, Ratio }
import ./limited_by { confirm_limited_by }
import ./limits { Limit, are_kept }
import ./relations { Relations }
import ./statics { Case }
import ./sure_factor { confirm_sure }
import ./sure_search { find_worst }

type Positive = Fraction where it.is_positive()

pub type Factor = up_to(Positive) | unlimited

pub data AtBest { factor: Factor, limited_by: List<Size> }

// `sure` is none if locked-in stress could pass a limit at any load.
pub data Margins { sure: Factor?, best: AtBest }

pub type Strength = within | depends | overloaded

pub spec fn Factor.allows(self, factor: Ratio) -> Bool {
  match self {
    :up_to(largest) => factor.is_at_most(largest.value())
    :unlimited => true
  }
}

// At this factor on the loads, all forces that hold the case are within every limit.
pub spec fn is_always_within(case: Case, limits: [Limit], factor: Ratio) -> Bool {
  every forces: AnyForces {
    if case.is_held_by(forces) { are_kept(limits, forces, factor) }
  }
}

// At this factor on the loads, some forces that hold the case are within every limit.
pub spec fn can_be_within(case: Case, limits: [Limit], factor: Ratio) -> Bool {
  any forces: AnyForces { case.is_held_by(forces) and are_kept(limits, forces, factor) }
}

pub spec fn limiting_members(case: Case, limits: [Limit], factor: Ratio) -> [Int] {
  range_list(0, case.roles.size).filter(k => is_limiting(case, limits, factor, k))
}

// In all forces that hold the case within every limit, the member carries at least 0.999999 of one
// of its limits.
spec fn is_limiting(case: Case, limits: [Limit], factor: Ratio, member: Int) -> Bool {
  any limit in limits {
    limit.member == member and is_always_near(case, limits, factor, limit)
  }
}

pub spec fn is_always_near(case: Case, limits: [Limit], factor: Ratio, limit: Limit) -> Bool {
  every forces: AnyForces {
    if case.is_held_by(forces) and are_kept(limits, forces, factor) {
      limit.is_nearly_reached(forces, factor)
    }
  }
}

pub spec fn Margins.is_true_of(self, case: Case, limits: [Limit]) -> Bool {
  is_sure_factor(case, limits, @sure) and @best.is_true_of(case, limits)
}

pub spec fn AtBest.is_true_of(self, case: Case, limits: [Limit]) -> Bool {
  is_best_factor(case, limits, @factor) and match @factor {
    :up_to(largest) => @limited_by == limiting_members(case, limits, largest.value())
    :unlimited => @limited_by.is_empty()
  }
}

pub spec fn is_best_factor(case: Case, limits: [Limit], best: Factor) -> Bool {
  every factor: Ratio {
    if factor.is_positive() { can_be_within(case, limits, factor) == best.allows(factor) }
  }
}

pub spec fn is_sure_factor(case: Case, limits: [Limit], sure: Factor?) -> Bool {
  every factor: Ratio {
    if factor.is_positive() {
      is_always_within(case, limits, factor) == (sure is some(found) and found.allows(factor))
    }
  }
}

pub spec fn as_loaded() -> Ratio { Ratio { numerator: 1, denominator: 1 } }

pub spec fn is_right_strength(case: Case, limits: [Limit], strength: Strength) -> Bool {
  match strength {
    :within => is_always_within(case, limits, as_loaded())
    :depends =>
      can_be_within(case, limits, as_loaded()) and not is_always_within(case, limits, as_loaded())
    :overloaded => not can_be_within(case, limits, as_loaded())
  }
}

pub fn Margins.strength(self) -> Strength {
  if @sure is some(sure) and sure.is_at_least_one() { return :within }
  if @best.factor.is_at_least_one() { :depends } else { :overloaded }
}

fn Factor.is_at_least_one(self) -> Bool {
  claim result == @allows(as_loaded())

  match self {
    :up_to(largest) => largest.numerator.compare(largest.denominator) >= 0
    :unlimited => true
  }
}

pub fn find_margins(case: Case, relations: Relations, limits: [Limit]) -> Margins {
  proved require relations.is_true_of(case)
  claim result.is_true_of(case, limits) and is_right_strength(case, limits, result.strength())

  Margins {
    sure: confirm_sure(case, relations, limits, find_worst(case, relations, limits)),
    best: confirm_best(case, relations, limits, find_best(case, relations, limits)),
  }
}

fn confirm_best(case: Case, relations: Relations, limits: [Limit], best: Best) -> AtBest {
  proved require relations.is_true_of(case)
  claim result.is_true_of(case, limits)

  factor = confirm_best_factor(case, relations, limits, best)
  :up_to(largest) = factor else return AtBest { factor, limited_by: [] }
  AtBest { factor, limited_by: confirm_limited_by(case, relations, limits, best, largest) }
}
