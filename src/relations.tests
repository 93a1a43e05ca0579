import sim
import ./integers { one }
import ./samples { equilibrium_of, numbers, panics, three_cables, whole_case }

// Three bars side by side share a load of 6. The last three elements are the supports.
const triple = """
  joint A 0 0
  joint B 1 0
  bar first A B
  bar second A B
  bar third A B
  support A
  support B y
  load B 6 0
  """

fn forces_of(numerators: [Int]) -> Forces {
  Forces { numerators: numbers(numerators), denominator: one }
}

fn triple_base(bars: [Int]) -> Forces { forces_of(bars + [-6, 0, 0]) }

fn triple_stress(redundant: Size, bars: [Int]) -> Stress {
  Stress { redundant, forces: forces_of(bars + [0, 0, 0]) }
}

fn triple_relations() -> Relations {
  Relations {
    base: triple_base([6, 0, 0]),
    stresses: [triple_stress(1, [-1, 1, 0]), triple_stress(2, [-1, 0, 1])],
  }
}

fn is_refused(model: Str, relations: Relations) -> Bool {
  found = equilibrium_of(model)
  held = HeldCase(whole_case(model), found.taut, found.one_way_motions)
  panics(() => relations.confirm(held, found.isolations))
}

expect not is_refused(triple, triple_relations())

test "a stress that balances is refused unless it has 1 in just its own redundant member" {
  sim.allow_panics(1)
  var relations = triple_relations()
  relations.stresses[0] = triple_stress(1, each([0, 0, 0], [-2, 2, 0], [1, -1, 0], [-2, 1, 1]))
  expect is_refused(triple, relations)
}

test "a stress that's listed twice is refused" {
  sim.allow_panics(1)
  var relations = triple_relations()
  relations.stresses.push(triple_stress(1, [-1, 1, 0]))
  expect is_refused(triple, relations)
}

test "relations that leave out a stress are refused" {
  sim.allow_panics(1)
  var relations = triple_relations()
  _ = relations.stresses.remove(each(0, 1))
  expect is_refused(triple, relations)
}

test "a base that balances is refused if it has a force in a redundant member" {
  sim.allow_panics(1)
  expect is_refused(triple, Relations { ..triple_relations(), base: triple_base([5, 0, 1]) })
}

test "a stress that needs a force in a slack cable is refused" {
  sim.allow_panics(1)
  pulled_aside = "{three_cables}\nload C 6 0"
  base = equilibrium_of(pulled_aside).base
  expect not is_refused(pulled_aside, Relations { base, stresses: [] })
  expect is_refused(pulled_aside, Relations {
    base,
    stresses: equilibrium_of(three_cables).stresses,
  })
}
