import ./samples { hanger, numbers, whole_case }

// The hanger's unknowns are its two cables, and then its four reactions.
test "forces hold a case only if they balance, with no cable pushing and none absent" {
  var case = whole_case(hanger)
  forces = Forces { numerators: numbers([1, 1, -3, 4, 3, 4]), denominator: Integer.from_int(1) }
  expect case.check_held_by(forces)
  expect not case.check_held_by(Forces { ..forces, denominator: Integer.from_int(2) })

  pushing = Forces { ..forces, numerators: forces.numerators.map(force => force.neg()) }
  expect not whole_case("{hanger}\nload C 0 16").check_held_by(pushing)

  case.roles[0] = :absent
  expect not case.check_held_by(forces)
}

test "a motion is free only if it stretches nothing and lifts no load" {
  up = numbers([0, 0, 0, 0, 0, 1])
  down = numbers([0, 0, 0, 0, 0, -1])
  expect whole_case("{hanger}\nload C 0 8").check_free(up)
  expect not whole_case(hanger).check_free(up)
  expect not whole_case(hanger).check_free(down)
  expect not whole_case(hanger).check_free(numbers([1, 0, 1, 0, 1, 0]))
}
