import ./capacities { limits_of }
import ./margins { Strength }
import ./model_file
import ./outcome { Verdict }
import ./samples { hanger, random_model, random_rated_model, three_cables }
import ./structure { Element }

fn analysis_of(model: Str) -> Analysis { Analysis(model_file.parse(model)) }

fn verdicts_without(model: Str, count: Size) -> List<Verdict> {
  analysis = analysis_of(model)
  List.filled_by(count, member => analysis.solve(member).verdict())
}

expect verdicts_without(hanger, 2) == [:falls, :falls]

test "a temporary cable beside an old one lets either of them be removed" {
  expect verdicts_without("cable spare A C\n{hanger}", 3) == [:stands, :stands, :falls]
}

test "without one side cable, the other goes slack and the weight can swing" {
  expect verdicts_without(three_cables, 3) == [:stands, :movable, :movable]
}

// Draws five models. For each of their members that's wanted, `check` gets the model's analysis,
// the member, and the structure as if it had never had that member.
fn for_each_rebuilt(
  seed: u32,
  draw_model: fn(u64) -> Text,
  is_wanted: fn(Element) -> Bool,
  check: fn(Analysis, Size, Structure),
) {
  for variant in 0..5 {
    analysis = analysis_of(draw_model(u64(Int(seed) * 5 + variant)))
    for member, element in analysis.structure.elements {
      if not is_wanted(element) { continue }
      var smaller = copy analysis.structure
      _ = smaller.elements.remove(member)
      check(analysis, member, smaller)
    }
  }
}

// Turns positions in the smaller structure into those in the one that has the member.
fn make_room_for(member: Size, edit positions: List<Size>) {
  for edit position in positions {
    if position >= member { position += 1 }
  }
}

fn is_member(element: Element) -> Bool { element is :member(_) }

test "removing a member is the same as never having had it" (seed: u32) {
  for_each_rebuilt(seed, random_model, is_member, (analysis, member, smaller) => {
    afresh = Analysis(smaller).solve(none)
    outcome = analysis.solve(member)
    expect outcome.verdict() == afresh.verdict()
    if outcome is :balances(solution) and afresh is :balances(expected) {
      expect solution.forces[..member] + solution.forces[member + 1..] == expected.forces
      expect solution.relations.stresses.size == expected.relations.stresses.size
    }
  })
}

test "no margin relies on the member that's out" (seed: u32) {
  for_each_rebuilt(seed, random_rated_model, Element.is_cable, (analysis, member, smaller) => {
    var expected = Analysis(smaller).rate(none, limits_of(smaller)).margins
    if edit expected is some(margins) { make_room_for(member, edit margins.best.limited_by) }
    expect analysis.rate(member, limits_of(analysis.structure)).margins == expected
  })
}

test "a force that equals its capacity is within it" {
  // The middle cable carries from 0 to 8, and the left one from 5 to 0.
  (middle, left, strength) = each(
    ("8", "5", Strength.within),
    ("7.99999999999999999999", "5", Strength.depends),
    ("1.6", "4", Strength.depends),
    ("1.59999999999999999999", "4", Strength.overloaded),
  )

  analysis = analysis_of("{three_cables}\ncapacity middle {middle}\ncapacity left {left}")
  expect analysis.rate(none, limits_of(analysis.structure)).margins?.strength() == strength
}

test "no peak tension relies on the cable that's out, or names it" (seed: u32) {
  for_each_rebuilt(seed, random_model, Element.is_cable, (analysis, member, smaller) => {
    var expected: PeakTension? = match Analysis(smaller).solve(none) {
      :falls(_) => none
      :balances(solution) => some(find_peak(smaller, smaller.whole_case(), solution))
    }

    if edit expected is some(:determined(hardest)) { make_room_for(member, edit hardest.cables) }
    expect analysis.peak_without(member).peak == expected
  })
}
