// Models and helpers that several modules' tests share.
import big { Integer }
import random
import tasks
import ./fraction { Fraction }
import ./model_file
import ./outcome { Outcome, Solution }
import ./search { Equilibrium, find_evidence }
import ./statics { Case }
import ./structure { Structure, axis_names }
import ./tableau { Tableau }

pub const canopy: [u8] = embed "../examples/canopy.txt"
pub const mast: [u8] = embed "../examples/mast.txt"
pub const prism: [u8] = embed "../examples/prism.txt"

// A weight that hangs from two cables.
pub const hanger = """
  joint A -3 4
  joint B 3 4
  joint C 0 0
  cable left A C
  cable right B C
  support A
  support B
  load C 0 -8
  """

// The same with a third cable, straight up, as the first element.
pub const three_cables = "joint D 0 4\ncable middle D C\n{hanger}\nsupport D"

// Each cable carries about 7.071, which is a hair more than its capacity.
pub const hook = """
  joint a -1 1
  joint b 1 1
  joint hook 0 0
  support a
  support b
  cable left a hook
  cable right b hook
  load hook 0 -10
  capacity right 7.07
  capacity left 7.07
  """

pub fn number(text: Str) -> Fraction { Fraction.parse(text) else panic("it should be a number") }

pub fn numbers(values: [Int]) -> List<Integer> { values.map(value => Integer.from_int(value)) }

pub fn whole_case(model: Str) -> Case { model_file.parse(model).whole_case() }

pub fn equilibrium_of(model: Str) -> Equilibrium {
  :equilibrium(found) = find_evidence(Tableau(whole_case(model))) else panic("it should balance")
  found
}

pub fn outcome_of(case: Case) -> Outcome { outcome.confirm(case, find_evidence(Tableau(case))) }

// A whole structure whose loads balance.
pub data Solved { structure: Structure, case: Case, solution: Solution }

// This is none if the model falls.
pub fn try_solve(model: Str) -> Solved? {
  structure = model_file.parse(model)
  case = structure.whole_case()
  :balances(solution) = outcome_of(case) else return none
  Solved { structure, case, solution }
}

pub fn solve(model: Str) -> Solved { try_solve(model) else panic("it should balance") }

// A check refuses false evidence by panicking, so the test has to call sim.allow_panics.
pub fn panics(check: fn()) -> Bool {
  tasks.isolated(() => check()) catch _ { return true }
  false
}

// A model on a small grid, where joints often line up and forces often cancel.
pub fn random_model(seed: u64) -> Text {
  var rng = random.new(seed)
  axes = axis_names[..2 + rng.below(2)]
  joint_count = 1 + rng.below(6)
  var model = "", positions = List<Text>()
  for joint in 0..joint_count {
    positions.push(random_vector(edit rng, axes.size))
    model += "joint J{joint} {positions[joint]}\n"
    if rng.below(3) == 0 {
      model += "load J{joint} {random_vector(edit rng, axes.size)}\n"
    }

    is_pinned = rng.below(2) == 0
    for axis in axes {
      if is_pinned or rng.below(5) == 0 { model += "support J{joint} {axis}\n" }
    }
  }

  for member in 0..rng.below(4 * joint_count) {
    (from, to) = (rng.below(joint_count), rng.below(joint_count))
    kind = if rng.below(3) == 0 { "bar" } else { "cable" }
    if positions[from] != positions[to] { model += "{kind} m{member} J{from} J{to}\n" }
  }

  model
}

// Most of its members have capacities, which are small, so that several are often reached at once.
pub fn random_rated_model(seed: u64) -> Text {
  var rng = random.new(seed)
  plain = random_model(seed)
  var model = copy plain
  for line in plain.lines() {
    [kind, name, ..] = line.words().list() else continue
    if rng.below(5) == 0 { continue }
    if kind == "cable" { model += "capacity {name} {1 + rng.below(2)}\n" }
    if kind == "bar" {
      model += "capacity {name} {1 + rng.below(2)} {1 + rng.below(2)}\n"
    }
  }

  model
}

fn random_vector(edit rng: random.Rng, size: Size) -> Text {
  List.filled_by(size, _ => "{rng.below(4) - 1}/2").join(" ")
}
