import sim
import ./integers { one }
import ./samples {
  equilibrium_of, hanger, numbers, outcome_of, panics, random_model, solve, three_cables,
  whole_case,
}
import ./search { Stress }
import ./statics { Forces }

fn outcome_for(model: Str) -> Outcome { outcome_of(whole_case(model)) }

fn is_refused(model: Str, evidence: Evidence) -> Bool {
  panics(() => { _ = confirm(whole_case(model), evidence) })
}

// For a model with six elements, none of which carries anything.
fn collapse_by(motion: [Int]) -> Evidence {
  pushing = Forces { numerators: numbers([0; 6]), denominator: one }
  :collapse(Collapse { motion: numbers(motion), pushing })
}

// Two members in a straight line, between two pins.
fn in_line(kind: Str) -> Text {
  "joint A 0 0\njoint B 1 0\njoint C 3 0\n{kind} ab A B\n{kind} bc B C\nsupport A\nsupport C\n"
}

expect outcome_for(hanger).verdict() == :stands
expect outcome_for("{hanger}\nload C 0 9").verdict() == :falls
expect outcome_for("joint A 0 0\nsupport A").verdict() == :stands
expect solve("joint A 0 0 0").solution.motions.size == 3

test "bars in line hide a mechanism, though there are as many unknowns as equations" {
  sideways = FreeMotion { displacements: numbers([0, 0, 0, 1, 0, 0]), slackened: [] }
  expect solve(in_line("bar")).solution.motions == [sideways]
  expect outcome_for(in_line("bar") + "load B 0 1/1000000000000000000000000") == :falls(sideways)
}

test "cables that nothing pulls on hold nothing still" {
  motions = solve("{hanger}\nload C 0 8").solution.motions
  expect motions.map(motion => motion.slackened) == [[0], [1]]
}

test "a cable that's exactly slack is the boundary between standing and falling" {
  expect outcome_for("{hanger}\nload C 5.99999999999999999999 0").verdict() == :stands
  expect outcome_for("{hanger}\nload C 6 0").verdict() == :movable
  expect outcome_for("{hanger}\nload C 6.00000000000000000001 0").verdict() == :falls
}

test "false evidence for a verdict is refused" {
  sim.allow_panics(4)
  expect not is_refused(hanger, :equilibrium(equilibrium_of(hanger)))
  expect is_refused(hanger, collapse_by([0, 0, 0, 0, 0, -1]))
  expect is_refused(in_line("bar"), collapse_by([0, 0, 0, 1, 0, 0]))

  lifted = "{hanger}\nload C 0 9"
  expect is_refused(lifted, :equilibrium(equilibrium_of(lifted.replace("cable", "bar"))))

  // Bars would hold the unloaded joint still, but slack cables don't.
  unloaded = "{hanger}\nload C 0 8"
  expect is_refused(unloaded, :equilibrium(equilibrium_of(unloaded.replace("cable", "bar"))))
}

test "a motion that slackens a cable is refused as a mechanism, and one that doesn't as one-way" {
  sim.allow_panics(2)
  tether = "joint A 0 0\njoint B 1 0\ncable ab A B\nsupport A"
  found = equilibrium_of(tether)
  expect not is_refused(tether, :equilibrium(found))

  slanting = [numbers([0, 0, -1, 1])]
  expect is_refused(tether, :equilibrium(Equilibrium { ..found, mechanisms: slanting }))

  repeated = found.one_way_motions + found.mechanisms
  expect is_refused(tether, :equilibrium(Equilibrium { ..found, one_way_motions: repeated }))
}

test "a cable isn't named as having to push if pushing wouldn't help" {
  sim.allow_panics(1)
  sideways = in_line("cable").replace("C 3 0", "C -1 0") + "load B 0 1"
  expect not is_refused(sideways, collapse_by([0, 0, 0, 1, 0, 0]))
  expect is_refused(sideways, collapse_by([0, 0, -1, 1, 0, 0]))
}

// The forces of the first `count` elements, with a question mark for each undetermined one.
fn first_forces(model: Str, count: Size) -> Text {
  forces = solve(model).solution.forces[..count]
  forces.map(force => if force is :determined(value) { value.text() } else { "?" }).join(" ")
}

expect first_forces(hanger, 6) == "1 1 -3 4 3 4"

test "a third cable makes the shares depend on stiffness" {
  expect first_forces(three_cables, 9) == "? ? ? ? ? ? ? 0 ?"
}

test "forces that the equations leave open are determined if a cable would otherwise push" {
  expect first_forces("{three_cables}\nload C 6 0", 3) == "0 2 0"
  expect first_forces("{three_cables}\nload C 6 0".replace("cable", "bar"), 3) == "? ? ?"
}

test "unloaded cables that can be tightened against each other aren't given zero" {
  expect first_forces(in_line("cable"), 2) == "? ?"
}

test "a locked-in stress has 1 in its redundant member, and includes the reactions" {
  [stress] =
    solve(in_line("cable")).solution.relations.stresses else panic("there should be just one")
  expect stress.redundant == 1
  expect stress.forces.numerators == numbers([2, 1, -2, 0, 2, 0])
  expect solve(hanger).solution.relations.stresses.is_empty()
}

test "a locked-in stress or a base that doesn't balance is refused" {
  sim.allow_panics(2)
  found = equilibrium_of(three_cables)
  loaded = Stress { redundant: 2, forces: found.base }
  expect is_refused(three_cables, :equilibrium(Equilibrium { ..found, stresses: [loaded] }))
  expect is_refused(three_cables, :equilibrium(Equilibrium {
    ..found,
    base: found.stresses[0].forces,
  }))
}

test "a force that depends on stiffness can't be passed off as determined" {
  sim.allow_panics(1)
  var found = equilibrium_of(three_cables)
  found.stresses = []
  found.isolations[0] = each(none, some(numbers([0, 0, 0, 0, 0, 0, 0, 1])))
  expect is_refused(three_cables, :equilibrium(found))
}

test "a force that equilibrium settles can't be passed off as undetermined" {
  sim.allow_panics(1)
  var found = equilibrium_of(three_cables)
  found.stresses[0].forces.numerators[7] = one
  expect is_refused(three_cables, :equilibrium(found))
}

test "the search's evidence is never refused" (seed: u32) {
  for variant in 0..20 { _ = outcome_for(random_model(u64(Int(seed) * 20 + variant))) }
}
