import big { Integer }
import sim
import ./best_search { Relief }
import ./capacities { limits_of }
import ./integers { one }
import ./samples {
  Solved, hanger, number, numbers, panics, random_rated_model, solve, three_cables, try_solve,
}
import ./statics { Forces }
import ./sure_search { Worst, WorstForces }

type Rated { case: Case, relations: Relations, limits: List<Limit> }

fn Rated.new(solved: Solved) -> Rated {
  Solved { structure, case, solution } = solved
  Rated { case, relations: solution.relations, limits: limits_of(structure) }
}

fn rate(model: Str) -> Rated { Rated(solve(model)) }

fn Rated.worst(self) -> Worst { find_worst(@case, @relations, @limits) }

fn Rated.sure(self) -> Factor? { confirm_sure(@case, @relations, @limits, @worst()) }

fn Rated.refuses_worst(self, worst: Worst) -> Bool {
  panics(() => { _ = confirm_sure(@case, @relations, @limits, worst) })
}

fn Rated.best(self) -> Best { find_best(@case, @relations, @limits) }

fn Rated.at_best(self) -> AtBest { confirm_best(@case, @relations, @limits, @best()) }

fn Rated.refuses_best(self, best: Best) -> Bool {
  panics(() => { _ = confirm_best(@case, @relations, @limits, best) })
}

// The middle cable carries from 0 to 8, and each of the others from 5 to 0.
const rated_cables = "{three_cables}\ncapacity middle 6\ncapacity left 4\ncapacity right 20"

// The bar can be tightened against the cables, and its push then grows without end.
const propped = three_cables.replace("cable middle", "bar middle")

expect rate("{hanger}\ncapacity left 20\ncapacity right 15").sure() == :up_to(number("3"))

test "the sure factor allows for any way of sharing the load" {
  expect rate(rated_cables).sure() == :up_to(number("6/8"))
  expect rate(rated_cables.replace("middle 6", "middle 7")).sure() == :up_to(number("4/5"))
}

test "no factor is sure if locked-in stress can grow in a member with a capacity" {
  expect rate("{propped}\ncapacity middle 1000 1000").sure() == none
  expect rate("{propped}\ncapacity left 1000").sure() == none
}

test "locked-in stress in members with no capacity doesn't matter" {
  expect rate("{hanger}\nbar wall A B\ncapacity left 20").sure() == :up_to(number("4"))
}

test "a cable that's always slack is sure at any factor" {
  expect rate("{three_cables}\nload C 6 0\ncapacity middle 1").sure() == :unlimited
}

test "false evidence for the sure factor is refused" {
  sim.allow_panics(8)
  rated = rate(rated_cables)
  :bounded(worst) = rated.worst() else panic("it should be bounded")
  expect not rated.refuses_worst(:bounded(worst))

  // These forces hold the case but aren't the worst, and those need the side cables to push.
  shared = Forces {
    numerators: numbers([2, 1, 1, -3, 4, 3, 4, 0, 8]),
    denominator: Integer.from_int(2),
  }

  pushing = Forces { numerators: numbers([4, -1, -1, 3, -4, -3, -4, 0, 16]), denominator: one }
  expect rated.case.check_held_by(shared) and rated.case.check_balanced_by(pushing)
  expect rated.refuses_worst(:bounded(WorstForces { ..worst, forces: shared }))
  expect rated.refuses_worst(:bounded(WorstForces { ..worst, forces: pushing }))

  // A stress changes the first sum, the second counts on a support, and the third leaves out its
  // member.
  for weights in [[1, 0, 0, 0, 0, 0, 0, 0, 0], [4, 0, 0, 0, 0, 0, 0, 0, -1], [0; 9]] {
    var forged = worst
    forged.ceilings[0].weights = numbers(weights)
    expect rated.refuses_worst(:bounded(forged))
  }

  // The middle cable's ceiling is too low to be true.
  var lowered = worst
  lowered.ceilings[0].q = number("1")
  expect rated.refuses_worst(:bounded(lowered))

  expect rated.refuses_worst(:runaway(rated.relations.stresses[0].forces))
  expect rated.refuses_worst(:runaway(rated.relations.base))
}

fn limited(factor: Str, members: [Size]) -> AtBest {
  AtBest { factor: :up_to(number(factor)), limited_by: members }
}

test "at best, the load is shared so that several members reach their capacities" {
  expect rate(rated_cables).at_best() == limited("31/20", [0, 1])
  expect rate(rated_cables.replace("right 20", "right 4")).at_best() == limited("31/20", [0, 1, 2])
}

test "a member isn't named if the best factor can also be had with it below its capacity" {
  // Either twin could be at its capacity, but needn't be unless they have nothing to spare.
  twins = "cable twin A C\n{hanger}\ncapacity right 5\ncapacity twin 2\ncapacity left"
  expect rate("{twins} 4").at_best() == limited("1", [2])
  expect rate("{twins} 3").at_best() == limited("1", [0, 1, 2])
}

test "members with the same force and capacity are named together, whatever their lengths" (
  across: u8,
  up: u8,
  longer: u8,
  capacity: u16,
) {
  (x, y, times) = (Int(across) + 1, Int(up) + 1, Int(longer) + 1)
  (kind, load, push) = each(("cable", -10, ""), ("bar", 10, "{Int(capacity) + 1}/7"))
  model = """
    joint A -{x} {y}
    joint B {x * times}/3 {y * times}/3
    joint C 0 0
    {kind} left A C
    {kind} right B C
    support A
    support B
    load C 0 {load}
    capacity left {Int(capacity) + 1} {push}
    capacity right {Int(capacity) + 1} {push}
    """
  expect rate(model).at_best().limited_by == [0, 1]
}

test "a cable can't push to relieve another member" {
  // If the side cables were bars, they could take the uplift by pushing.
  lifted = "{propped}\nload C 0 16\ncapacity middle 100 4"
  expect rate(lifted).at_best() == limited("1/2", [0])
  expect rate(lifted.replace("cable", "bar")).at_best().factor == :unlimited
}

test "the best factor is unlimited if there's no load, or members with no capacity can take it" {
  model = each("{rated_cables}\nload C 0 8", "{three_cables}\ncapacity middle 1")
  expect rate(model).at_best() == AtBest { factor: :unlimited, limited_by: [] }
}

test "false evidence for the best factor is refused" {
  sim.allow_panics(4)
  rated = rate(rated_cables)
  best = rated.best()
  expect not rated.refuses_best(best)
  expect rated.refuses_best(Best { ..best, forces: rated.relations.base })
  expect rated.refuses_best(Best { ..best, weights: numbers([1, 1, 0, 0, 0, 0, 0, 0, 0]) })

  unloaded = Forces { numerators: numbers([0; 9]), denominator: one }
  expect rated.refuses_best(Best { ..best, forces: unloaded })

  // These forces are among the best, but would name a twin that needn't be at its capacity.
  twins = rate("cable twin A C\n{hanger}\ncapacity right 5\ncapacity twin 2\ncapacity left 4")
  forces = Forces {
    numerators: numbers([2, 3, 5, -15, 20, 15, 20]),
    denominator: Integer.from_int(5),
  }

  expect twins.case.check_held_by(forces)
  expect twins.refuses_best(Best { ..twins.best(), forces })
}

// At the best factor, the twins share what the right cable carries. The first always carries more
// than 0.999999 of its capacity, and the second needn't.
const close_twins = """
  cable twin A C
  {hanger}
  capacity right 5
  capacity twin 4.000003
  capacity left 1
  """

// The twins' q are in ten millionths, and the rest is as in any forces that hold the case.
fn twin_forces(twin: Int, left: Int) -> Forces {
  rest = [1, -3, 4, 3, 4].map(whole => whole * 10_000_000)
  Forces { numerators: numbers([twin, left] + rest), denominator: Integer.from_int(10_000_000) }
}

test "false evidence about a limit that's nearly reached is refused" {
  sim.allow_panics(6)
  rated = rate(close_twins)

  // Between them, these show that the first twin is named, and the second isn't.
  between = twin_forces(8_000_001, 1_999_999)
  first = Relief {
    forces: twin_forces(8_000_000, 2_000_000),
    weights: numbers([1, 1, 0, 0, 0, 0, 0]),
  }

  second = Relief { ..first, forces: twin_forces(8_000_006, 1_999_994) }
  best = Best { ..rated.best(), forces: between, reliefs: [first, second, none] }
  expect confirm_best(rated.case, rated.relations, rated.limits, best) == limited("1", [0, 2])
  expect rated.at_best() == limited("1", [0, 2])

  // The first twin can only carry less if the second is overloaded, or the joint doesn't balance.
  for forces in [twin_forces(7_000_000, 3_000_000), twin_forces(7_000_000, 2_000_000)] {
    expect rated.refuses_best(Best { ..best, reliefs: [Relief { ..first, forces }, second, none] })
  }

  // These weights count on a twin that could carry more, are changed by a stress, and leave out
  // their own member.
  for weights in [[1, 1, 0, 0, 0, 0, 0], [0, 1, 0, 0, 0, 0, 0], [0, 0, 1, 0, 0, 0, 0]] {
    forged = Relief { forces: between, weights: numbers(weights) }
    expect rated.refuses_best(Best { ..best, reliefs: [first, forged, none] })
  }

  expect rated.refuses_best(Best { ..best, reliefs: [first, none, none] })
}

test "the search's evidence is never refused" (seed: u32) {
  for variant in 0..20 {
    rated = Rated(try_solve(random_rated_model(u64(Int(seed) * 20 + variant))) else continue)
    _ = (rated.sure(), rated.at_best())
  }
}
