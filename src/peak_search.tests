import ./samples { equilibrium_of, number, three_cables, whole_case }

// The model's first elements are its cables.
fn excess_in(model: Str, squares: [Str]) -> Excess {
  found = equilibrium_of(model)
  allowances =
    List.filled_by(squares.size, i => Allowance { cable: i, squared_q: number(squares[i]) })
  find_excess(Relations { base: found.base, stresses: found.stresses }, allowances)
}

test "cables that can only just reach their allowances each get a ceiling" {
  :impossible(ceilings) = excess_in(three_cables, ["4", "1", "1"]) else panic("none can pass")
  expect ceilings.map(ceiling => ceiling.q.text()) == ["2", "1", "1"]
}

test "it finds forces that pass an allowance by a hair" {
  :found(forces) = excess_in(three_cables, ["4", "1", "0.999999999999"]) else panic("one can pass")
  expect whole_case(three_cables).check_held_by(forces) and forces.at(2).is_one()
}

test "a cable that can be tightened without end passes any allowance" {
  square = each("0", "1/4", "1", "1000000000000000000000000000001/7")
  model = "joint A 0 0\njoint B 1/3 1\ncable tie A B\nsupport A\nsupport B"
  :found(forces) = excess_in(model, [square]) else panic("it has no ceiling")
  expect whole_case(model).check_held_by(forces)
  expect not forces.at(0).mul(forces.at(0)).is_at_most(number(square))
}
