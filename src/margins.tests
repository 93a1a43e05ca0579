import sim
import tasks
import ./limits { limits_of }
import ./margin_search { Peak, find_worst }
import ./model_file
import ./outcome
import ./samples { hanger, number, numbers, random_rated_model, three_cables }
import ./search { find_evidence }
import ./tableau { Tableau }

type Rated { case: Case, relations: Relations, limits: List<Limit> }

// This is none if the model falls.
fn try_rate(model: Str) -> Rated? {
  structure = model_file.parse(model)
  case = structure.whole_case()
  :balances(solution) = outcome.confirm(case, find_evidence(Tableau(case))) else return none
  Rated { case, relations: solution.relations, limits: limits_of(structure) }
}

fn rate(model: Str) -> Rated { try_rate(model) else panic("it should balance") }

fn Rated.worst(self) -> Worst { find_worst(@case, @relations, @limits) }

fn Rated.sure(self) -> Factor? { confirm_sure(@case, @relations, @limits, @worst()) }

fn Rated.refuses_worst(self, worst: Worst) -> Bool {
  _ = tasks.isolated(() => confirm_sure(@case, @relations, @limits, worst)) catch _ { return true }
  false
}

// The middle cable carries from 0 to 8, and each of the others from 5 to 0.
const rated_cables = "{three_cables}\ncapacity middle 6\ncapacity left 4\ncapacity right 20"

// The bar can be tightened against the cables, and its push then grows without end.
const propped = three_cables.replace("cable middle", "bar middle")

expect rate("{hanger}\ncapacity left 20\ncapacity right 15").sure() == :up_to(number("3"))

test "the sure factor allows for any way of sharing the load" {
  expect rate(rated_cables).sure() == :up_to(number("6/8"))
  expect rate(rated_cables.replace("middle 6", "middle 7")).sure() == :up_to(number("4/5"))
}

test "no factor is sure if locked-in stress can grow in a member with a capacity" {
  expect rate("{propped}\ncapacity middle 1000 1000").sure() == none
  expect rate("{propped}\ncapacity left 1000").sure() == none
}

test "locked-in stress in members with no capacity doesn't matter" {
  expect rate("{hanger}\nbar wall A B\ncapacity left 20").sure() == :up_to(number("4"))
}

test "a cable that's always slack is sure at any factor" {
  expect rate("{three_cables}\nload C 6 0\ncapacity middle 1").sure() == :unlimited
}

test "false evidence for the sure factor is refused" {
  sim.allow_panics(7)
  rated = rate(rated_cables)
  :bounded(peak) = rated.worst() else panic("it should be bounded")
  expect not rated.refuses_worst(:bounded(peak))

  // These forces hold the case but aren't the worst, and those need the side cables to push.
  shared = Forces {
    numerators: numbers([2, 1, 1, -3, 4, 3, 4, 0, 8]),
    denominator: Integer.from_int(2),
  }

  pushing = Forces { numerators: numbers([4, -1, -1, 3, -4, -3, -4, 0, 16]), denominator: one }
  expect rated.case.check_held_by(shared) and rated.case.check_balanced_by(pushing)
  expect rated.refuses_worst(:bounded(Peak { ..peak, forces: shared }))
  expect rated.refuses_worst(:bounded(Peak { ..peak, forces: pushing }))

  // A stress changes the first sum, the second counts on a support, and the third leaves out its
  // member.
  for weights in [[1, 0, 0, 0, 0, 0, 0, 0, 0], [4, 0, 0, 0, 0, 0, 0, 0, -1], [0; 9]] {
    var forged = peak
    forged.ceilings[0] = numbers(weights)
    expect rated.refuses_worst(:bounded(forged))
  }

  expect rated.refuses_worst(:runaway(rated.relations.stresses[0].forces))
  expect rated.refuses_worst(:runaway(rated.relations.base))
}

test "the search's evidence is never refused" (seed: u32) {
  for variant in 0..20 {
    rated = try_rate(random_rated_model(u64(Int(seed) * 20 + variant))) else continue
    _ = rated.sure()
  }
}
