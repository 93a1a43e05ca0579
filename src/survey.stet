// Solves the whole structure, and then the structure without each member, and reports on them all.
import parallel
import ./analysis { Analysis }
import ./report { Removal }
import ./structure { Structure }
import ./vectors { indexes_where }

pub data Survey { report: Text, does_whole_stand: Bool }

// The summary covers bars too, but only cables get a section of their own.
pub fn run(take model: Structure, is_summary_only: Bool) -> Survey {
  analysis = Analysis(model)
  structure = analysis.structure
  members = indexes_where(structure.elements, element => element is :member(_))
  cases = parallel.map(members, member => {
    outcome = analysis.solve(member)
    is_shown = structure.elements[member].is_cable() and not is_summary_only
    section = if is_shown { some(report.case_section(structure, member, outcome)) } else { none }
    (Removal { member, verdict: outcome.verdict() }, section)
  })

  whole = analysis.solve(none)
  var sections = List<Text>()
  if not is_summary_only {
    sections = [report.legend, report.case_section(structure, none, whole)]
  }

  sections += cases.filter_map(((_, section)) => section)
  sections.push(report.summary(structure, whole.verdict(), cases.map(((removal, _)) => removal)))
  Survey { report: sections.join("\n"), does_whole_stand: whole.verdict() is :stands }
}
