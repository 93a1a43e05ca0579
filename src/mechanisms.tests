import sim
import ./samples { equilibrium_of, numbers, panics, whole_case }

// B can swing along y, and along z.
const arm = "joint A 0 0 0\njoint B 1 0 0\nbar ab A B\nsupport A"

test "a mechanism can't be left out, even though another is listed" {
  sim.allow_panics(1)
  var found = equilibrium_of(arm)
  expect not panics(() => confirm(whole_case(arm), found.mechanisms, found.restraints))

  hidden = each(0, 1)
  _ = found.mechanisms.remove(hidden)
  _ = found.restraints.props.remove(hidden)
  expect panics(() => confirm(whole_case(arm), found.mechanisms, found.restraints))
}

test "a mix of the other mechanisms can't be listed as one more" {
  sim.allow_panics(1)
  var found = equilibrium_of(arm)
  found.mechanisms.push(numbers([0, 0, 0, 0, 1, 1]))
  found.restraints.props.push(numbers([0, 0, 0, 0, each(0, 1), 0]))
  expect panics(() => confirm(whole_case(arm), found.mechanisms, found.restraints))
}

test "restraints with no forces hide nothing" {
  sim.allow_panics(1)
  nothing_at_all = Restraints { props: [], forces: List.filled(6, numbers([0; 4])), scale: zero }
  expect panics(() => confirm(whole_case(arm), [], nothing_at_all))
}

test "a removed member can't hide the mechanism that it leaves" {
  sim.allow_panics(1)
  found = equilibrium_of(arm)
  var case = whole_case(arm)
  case.roles[0] = :absent
  expect panics(() => confirm(case, found.mechanisms, found.restraints))
}
