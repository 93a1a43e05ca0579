import sim
import ./samples { Solved, hanger, number, numbers, panics, solve, three_cables }

fn peak_of(model: Str) -> PeakTension {
  Solved { structure, case, solution } = solve(model)
  find_peak(structure, case, solution)
}

fn carried(square: Str, take cables: List<Size>) -> PeakTension {
  :determined(Hardest { squared_tension: number(square), cables })
}

// A lamp on a cord of its own, which is the first element.
fn with_lamp(weight: Str, model: Str) -> Text {
  "joint L 3 1\ncable cord B L\nload L 0 -{weight}\n{model}"
}

expect peak_of(hanger) == carried("25", [0, 1])

test "the least difference breaks a tie" {
  expect peak_of("{hanger}\nload C 0.00000000000000000003 0") is :determined(hardest)
    and hardest.cables == [0]
}

test "the peak is zero, and in no cable, if they're all slack or there are none" {
  expect peak_of("{hanger}\nload C 0 8") == carried("0", [])
  expect peak_of(hanger.replace("cable", "bar")) == carried("0", [])
}

test "cables of different lengths tie by their forces, and not by their q" {
  expect peak_of(with_lamp("5", hanger)) == carried("25", [0, 1, 2])
  expect peak_of(with_lamp("4", hanger)) == carried("25", [1, 2])
}

// The middle cable carries from 0 to 8, and each of the others from 5 to 0.
test "the peak is undetermined if an undetermined cable could carry the most" {
  expect peak_of(three_cables) == :undetermined
  expect peak_of(with_lamp("7.99999999999999999999", three_cables)) == :undetermined
}

test "the peak has a value if no undetermined cable could pass it, and those aren't named" {
  expect peak_of(with_lamp("9", three_cables)) == carried("81", [0])
  expect peak_of(with_lamp("8", three_cables)) == carried("64", [0])
}

test "a cable that can be tightened without end leaves the peak undetermined, under any load" {
  expect peak_of(with_lamp("1000000", "{hanger}\ncable tie A B")) == :undetermined
  expect peak_of("{hanger}\nload C 0 8\ncable tie A B") == :undetermined
}

test "undetermined bars don't hide the peak" {
  expect peak_of(with_lamp("1", three_cables.replace("cable", "bar"))) == carried("1", [0])
}

fn refuses(solved: Solved, excess: Excess) -> Bool {
  Solved { structure, case, solution } = solved
  cables = case.cables()
  square = largest_square(structure, cables, solution.taut)
  panics(() => { _ = confirm_peak(structure, case, solution, square, excess) })
}

test "an excess is refused if it doesn't hold the case, or passes nothing" {
  sim.allow_panics(2)
  solved = solve(hanger)
  expect refuses(solved, :found(Forces {
    numerators: numbers([9, 9, 0, 0, 0, 0]),
    denominator: one,
  }))

  expect refuses(solved, :found(solved.solution.taut))
}

test "ceilings are refused if they're above the peak, or too low to be true" {
  sim.allow_panics(2)
  solved = solve(with_lamp("7.9", three_cables))
  generous = List.filled_by(4, cable => Allowance { cable, squared_q: number("100") })
  :impossible(found) = find_excess(solved.solution.relations, generous) else panic("none can pass")
  var ceilings = copy found
  expect refuses(solved, :impossible(ceilings))

  ceilings[1].q = number("1")
  expect refuses(solved, :impossible(ceilings))
}
