import ./model_file
import ./outcome { Verdict }
import ./samples { hanger, random_model, three_cables }

fn analysis_of(model: Str) -> Analysis { Analysis(model_file.parse(model)) }

fn verdicts_without(model: Str, count: Size) -> List<Verdict> {
  analysis = analysis_of(model)
  List.filled_by(count, member => analysis.solve(member).verdict())
}

expect verdicts_without(hanger, 2) == [:falls, :falls]

test "a temporary cable beside an old one lets either of them be removed" {
  expect verdicts_without("cable spare A C\n{hanger}", 3) == [:stands, :stands, :falls]
}

test "without one side cable, the other goes slack and the weight can swing" {
  expect verdicts_without(three_cables, 3) == [:stands, :movable, :movable]
}

test "removing a member is the same as never having had it" (seed: u32) {
  for variant in 0..5 {
    analysis = analysis_of(random_model(u64(Int(seed) * 5 + variant)))
    for member, element in analysis.structure.elements {
      if element is not :member(_) { continue }
      var smaller = analysis.structure
      _ = smaller.elements.remove(member)
      afresh = Analysis(smaller).solve(none)
      outcome = analysis.solve(member)
      expect outcome.verdict() == afresh.verdict()
      if outcome is :balances(solution) and afresh is :balances(expected) {
        expect solution.forces[..member] + solution.forces[member + 1..] == expected.forces
        expect solution.relations.stresses.size == expected.relations.stresses.size
      }
    }
  }
}
