import sim
import tasks
import ./samples { equilibrium_of, numbers, whole_case }

// B can swing along y, and along z.
const arm = "joint A 0 0 0\njoint B 1 0 0\nbar ab A B\nsupport A"

fn is_refused(case: Case, mechanisms: [Motion], restraints: Restraints) -> Bool {
  tasks.isolated(() => confirm(case, mechanisms, restraints)) catch _ { return true }
  false
}

test "a mechanism can't be left out, even though another is listed" {
  sim.allow_panics(1)
  var found = equilibrium_of(arm)
  expect not is_refused(whole_case(arm), found.mechanisms, found.restraints)

  hidden = each(0, 1)
  _ = found.mechanisms.remove(hidden)
  _ = found.restraints.props.remove(hidden)
  expect is_refused(whole_case(arm), found.mechanisms, found.restraints)
}

test "a mix of the other mechanisms can't be listed as one more" {
  sim.allow_panics(1)
  var found = equilibrium_of(arm)
  found.mechanisms.push(numbers([0, 0, 0, 0, 1, 1]))
  found.restraints.props.push(numbers([0, 0, 0, 0, each(0, 1), 0]))
  expect is_refused(whole_case(arm), found.mechanisms, found.restraints)
}

test "restraints with no forces hide nothing" {
  sim.allow_panics(1)
  nothing_at_all = Restraints { props: [], forces: List.filled(6, numbers([0; 4])), scale: zero }
  expect is_refused(whole_case(arm), [], nothing_at_all)
}

test "a removed member can't hide the mechanism that it leaves" {
  sim.allow_panics(1)
  found = equilibrium_of(arm)
  var case = whole_case(arm)
  case.roles[0] = :absent
  expect is_refused(case, found.mechanisms, found.restraints)
}
