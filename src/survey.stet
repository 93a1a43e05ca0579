// Solves the whole structure, and then the structure without each member, and reports on them all.
import parallel
import ./analysis {
  Analysis, PeakCase, Rating, is_right_peak, is_right_rating, is_right_verdict, is_sound,
}
import ./capacities { limits_of }
import ./outcome { Verdict }
import ./report { Removal }
import ./structure { Member, Structure }
import ./vectors { indexes_where }

pub data Survey { report: Text, whole: Verdict, removals: List<Removal> }

spec fn members_of(structure: Structure) -> [Int] {
  range_list(0, structure.elements.size).filter(k => structure.elements.get(k) is some(:member(_)))
}

// The summary covers bars too, but only cables get a section of their own.
pub fn run(structure: Structure, is_summary_only: Bool) -> Survey {
  claim is_right_verdict(structure, none, result.whole)

  // Each bar and cable is listed once, with the verdict for the structure without it.
  claim result.removals.map(removal => Int(removal.member)) == members_of(structure)
  claim every removal in result.removals {
    is_right_verdict(structure, removal.member, removal.verdict)
  }

  // Those are the verdicts that the summary is written from.
  claim result.report.ends_with(report.summary(structure, result.whole, result.removals))

  analysis = Analysis(structure)
  members = indexes_where(structure.elements, element => element is :member(_))
  prove members == members_of(structure)
  cases = parallel.filled_by(members.size, i => {
    member = members[i]
    outcome = analysis.solve(member)
    is_shown = structure.elements[member].is_cable() and not is_summary_only
    section = if is_shown { some(report.case_section(structure, member, outcome)) } else { none }
    (Removal { member, verdict: outcome.verdict() }, section)
  })

  whole = analysis.solve(none)
  var sections = List<Text>()
  if not is_summary_only {
    sections = [report.legend, report.case_section(structure, none, whole)]
  }

  sections += cases.filter_map(((_, section)) => section)
  removals = cases.map(((removal, _)) => removal)
  sections.push(report.summary(structure, whole.verdict(), removals))
  Survey { report: sections.join("\n"), whole: whole.verdict(), removals }
}

spec fn cables_of(structure: Structure) -> [Int] {
  range_list(0, structure.elements.size)
    .filter(k => structure.elements.get(k) is some(:member(Member { kind: :cable, .. })))
}

// It's sound if the whole structure both stands and is within its capacities.
pub data StrengthSurvey { report: Text, is_sound: Bool, ratings: List<Rating> }

// Rates the whole structure, and then the structure without each cable.
pub fn check_strength(structure: Structure) -> StrengthSurvey {
  claim result.is_sound == is_sound(structure, limits_of(structure))

  // The whole structure comes first, and then each cable once, with the rating for its own case.
  claim result.ratings.size == cables_of(structure).size + 1 and result.ratings[0].removed is none
  claim every i, cable in cables_of(structure) { result.ratings[i + 1].removed == cable }
  claim every rating in result.ratings {
    is_right_rating(structure, limits_of(structure), rating) and rating.is_safe_for(structure)
  }

  // Those are the ratings that the table is written from.
  claim result.report == report.strength(structure, result.ratings)

  analysis = Analysis(structure)
  limits = limits_of(structure)
  cables = indexes_where(structure.elements, element => element.is_cable())
  ratings = parallel.filled_by(cables.size + 1, i => {
    analysis.rate(if i == 0 { none } else { cables[i - 1] }, limits)
  })

  StrengthSurvey {
    report: report.strength(structure, ratings),
    is_sound: ratings[0].is_sound(),
    ratings,
  }
}

pub data PeakSurvey { report: Text, whole: Verdict, cases: List<PeakCase> }

// Finds the peak tension without each cable. The whole structure has no row, only a verdict.
pub fn find_peaks(structure: Structure) -> PeakSurvey {
  claim is_right_verdict(structure, none, result.whole)

  // Each cable is listed once, with the verdict and the peak for the structure without it.
  claim result.cases.map(case => Int(case.removed)) == cables_of(structure)
  claim every case in result.cases {
    is_right_peak(structure, case) and case.names_only_cables_left(structure)
  }

  // Those are the cases that the table is written from.
  claim result.report == report.peak_tensions(structure, result.cases)

  analysis = Analysis(structure)
  cables = indexes_where(structure.elements, element => element.is_cable())
  cases = parallel.filled_by(cables.size, i => analysis.peak_without(cables[i]))
  PeakSurvey {
    report: report.peak_tensions(structure, cases),
    whole: analysis.solve(none).verdict(),
    cases,
  }
}
