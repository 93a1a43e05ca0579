// Checks that a list of mechanisms has none too many and none too few. It panics if the evidence is
// wrong, which only a bug in the search could cause.
import ./equations { AnyForces, Equations }
import ./integers { zero }
import ./restraints { Restraints }
import ./statics { AnyMotion, Case, Motion }
import ./vectors { Sparse, dot, entry, sum_of_one_term, values }

// Any rational amount of each mechanism, written over a common denominator.
spec data AnyMix { amounts: List<Int>, denominator: Int }

// How far a mix moves along one row, times its denominator.
spec fn AnyMix.displacement(self, mechanisms: [Motion], row: Int) -> Int {
  range_list(0, mechanisms.size).sum(i => entry(motion_at(mechanisms, i), row) * entry(@amounts, i))
}

spec fn motion_at(mechanisms: [Motion], index: Int) -> [Int] {
  if mechanisms.get(index) is some(mechanism) { values(mechanism) } else { [] }
}

spec fn AnyMix.makes(self, mechanisms: [Motion], motion: [Int], row_count: Int) -> Bool {
  @denominator != 0 and every row in 0..row_count {
    @displacement(mechanisms, row) == @denominator * entry(motion, row)
  }
}

// Every motion in which the members keep their lengths is a mix of these.
pub spec fn are_complete(case: Case, mechanisms: [Motion]) -> Bool {
  every motion: AnyMotion {
    if case.is_mechanism(motion.displacements) {
      any mix: AnyMix {
        mix.makes(mechanisms, motion.displacements, case.equations.rows.size)
      }
    }
  }
}

// No mix of them cancels out.
pub spec fn are_independent(case: Case, mechanisms: [Motion]) -> Bool {
  every mix: AnyMix {
    if mix.makes(mechanisms, [], case.equations.rows.size) {
      every i in 0..mechanisms.size { entry(mix.amounts, i) == 0 }
    }
  }
}

pub fn confirm(case: Case, mechanisms: [Motion], restraints: Restraints) {
  claim are_independent(case, mechanisms) and are_complete(case, mechanisms)

  if restraints.props.size != mechanisms.size { panic("each mechanism has a prop") }
  no_loads = List.filled(case.equations.rows.size, zero)
  props = Equations(restraints.props.map(prop => Sparse(prop)), no_loads)
  confirm_independent(case, mechanisms, props)
  confirm_complete(case, mechanisms, props, restraints)
}

fn confirm_independent(case: Case, mechanisms: [Motion], props: Equations) {
  require props.rows.size == case.equations.rows.size, props.columns.size == mechanisms.size
  claim are_independent(case, mechanisms)

  for prop in 0..mechanisms.size { confirm_prop(mechanisms, props, prop) }
  prove every mix: AnyMix {
    if mix.makes(mechanisms, [], props.rows.size) {
      every i in 0..mechanisms.size { entry(mix.amounts, i) == 0 }
    }
  } by {
    prove every i in 0..mechanisms.size { entry(mix.amounts, i) == 0 } by {
      prop_measures_amount(mechanisms, props, i, mix)
    }
  }
}

spec fn stops_just_its_own(mechanisms: [Motion], props: Equations, prop: Int) -> Bool {
  every i, mechanism in mechanisms { (props.work(prop, values(mechanism)) != 0) == (i == prop) }
}

fn confirm_prop(mechanisms: [Motion], props: Equations, prop: Size) {
  claim stops_just_its_own(mechanisms, props, prop)

  for i, mechanism in mechanisms {
    if props.columns[prop].dot(mechanism).is_zero() == (i == prop) {
      panic("a prop does work in just its own mechanism")
    }
  }
}

fn confirm_complete(case: Case, mechanisms: [Motion], props: Equations, restraints: Restraints) {
  require props.rows.size == case.equations.rows.size, props.columns.size == mechanisms.size
  claim are_complete(case, mechanisms)

  if restraints.scale.is_zero() { panic("a restraint resists some force") }
  for row in 0..props.rows.size { confirm_restraint(case, mechanisms, props, restraints, row) }
  prove every motion: AnyMotion {
    if case.is_mechanism(motion.displacements) {
      measured_mix(props, restraints.scale.value(), motion.displacements)
        .makes(mechanisms, motion.displacements, props.rows.size)
    }
  }
}

// Each prop's work measures how much of its mechanism there is in a motion.
spec fn measured_mix(props: Equations, scale: Int, motion: [Int]) -> AnyMix {
  amounts = range_list(0, props.columns.size).map(prop => props.work(prop, motion))
  AnyMix { amounts, denominator: scale }
}

// Along this row, every mechanism moves just as the mix that the props measure in it does.
spec fn mix_matches_at(
  case: Case,
  mechanisms: [Motion],
  props: Equations,
  scale: Int,
  row: Int,
) -> Bool {
  every motion: AnyMotion {
    if case.is_mechanism(motion.displacements) {
      measured_mix(props, scale, motion.displacements).displacement(mechanisms, row)
        == scale * entry(motion.displacements, row)
    }
  }
}

fn confirm_restraint(
  case: Case,
  mechanisms: [Motion],
  props: Equations,
  restraints: Restraints,
  row: Size,
) {
  require row < props.rows.size
  require props.rows.size == case.equations.rows.size, props.columns.size == mechanisms.size
  claim mix_matches_at(case, mechanisms, props, restraints.scale.value(), row)

  forces = restraints.forces[row]
  for k, role in case.roles {
    if role is :absent and not forces[k].is_zero() { panic("a removed member restrains nothing") }
  }

  prop_forces = mechanisms.map(mechanism => mechanism[row])
  spec scale = restraints.scale.value()
  for i, equation in case.equations.rows {
    invariant every done in 0..i {
      case.equations.net_force(done, values(forces)) + props.net_force(done, values(prop_forces))
        == if done == row { scale } else { 0 }
    }

    net_force = equation.dot(forces).add(props.rows[i].dot(prop_forces))
    is_right = if i == row { net_force.compare(restraints.scale) == 0 } else { net_force.is_zero() }
    if not is_right { panic("a restraint acts on just its row") }
  }

  prove every motion: AnyMotion {
    if case.is_mechanism(motion.displacements) {
      measured_mix(props, scale, motion.displacements).displacement(mechanisms, row)
        == scale * entry(motion.displacements, row)
    }
  } by {
    props_do_the_work(
      case,
      props,
      values(forces),
      values(prop_forces),
      scale,
      row,
      motion.displacements,
    )
    prove measured_mix(props, scale, motion.displacements).displacement(mechanisms, row)
      == props.total_work(values(prop_forces), motion.displacements)
  }
}

// A restraint's elements do no work in a mechanism, so its props do it all.
proof fn props_do_the_work(
  case: Case,
  props: Equations,
  forces: [Int],
  prop_forces: [Int],
  scale: Int,
  row: Int,
  motion: [Int],
) {
  require 0 <= row < props.rows.size, props.rows.size == case.equations.rows.size
  require case.is_mechanism(motion)
  require every k, role in case.roles { role is not :absent or entry(forces, k) == 0 }
  require every i in 0..props.rows.size {
    case.equations.net_force(i, forces) + props.net_force(i, prop_forces)
      == if i == row { scale } else { 0 }
  }

  claim props.total_work(prop_forces, motion) == scale * entry(motion, row)

  equations = case.equations
  prove every k in 0..equations.columns.size { entry(forces, k) * equations.work(k, motion) == 0 }
  equations.work_by_joint(forces, motion)
  props.work_by_joint(prop_forces, motion)
  sum_of_one_term(
    props.rows.size,
    row,
    i => entry(motion, i) * equations.net_force(i, forces)
      + entry(motion, i) * props.net_force(i, prop_forces),
  )
}

// A prop does no work in a mix that cancels out, and only its own mechanism could contribute any.
proof fn prop_measures_amount(mechanisms: [Motion], props: Equations, prop: Int, mix: AnyMix) {
  require 0 <= prop < mechanisms.size, props.columns.size == mechanisms.size
  require stops_just_its_own(mechanisms, props, prop), mix.makes(mechanisms, [], props.rows.size)
  claim entry(mix.amounts, prop) == 0

  column = values(props.columns[prop].entries)
  mix.work_by_mechanism(mechanisms, column)
  prove every row in 0..column.size { entry(column, row) * mix.displacement(mechanisms, row) == 0 }
  sum_of_one_term(
    mechanisms.size,
    prop,
    i => entry(mix.amounts, i) * dot(column, motion_at(mechanisms, i)),
  )
}

// The work that a column does in a mix can be added up by row or by mechanism.
proof fn AnyMix.work_by_mechanism(self, mechanisms: [Motion], column: [Int]) {
  claim range_list(0, column.size).sum(row => entry(column, row) * @displacement(mechanisms, row))
    == range_list(0, mechanisms.size)
      .sum(i => entry(@amounts, i) * dot(column, motion_at(mechanisms, i)))

  rows = range_list(0, column.size)
  indexes = range_list(0, mechanisms.size)
  prove every row in rows {
    entry(column, row) * @displacement(mechanisms, row)
      == indexes.sum(i => @share(mechanisms, column, row, i))
  } by {
    sum_scaled(
      indexes,
      entry(column, row),
      i => entry(motion_at(mechanisms, i), row) * entry(@amounts, i),
      i => @share(mechanisms, column, row, i),
    )
  }

  prove every i in indexes {
    entry(@amounts, i) * dot(column, motion_at(mechanisms, i))
      == rows.sum(row => @share(mechanisms, column, row, i))
  } by {
    sum_scaled(
      rows,
      entry(@amounts, i),
      row => entry(column, row) * entry(motion_at(mechanisms, i), row),
      row => @share(mechanisms, column, row, i),
    )
  }

  sum_by_rows_or_columns(
    rows,
    indexes,
    (row, i) => @share(mechanisms, column, row, i),
    row => entry(column, row) * @displacement(mechanisms, row),
    i => entry(@amounts, i) * dot(column, motion_at(mechanisms, i)),
  )
}

spec fn AnyMix.share(self, mechanisms: [Motion], column: [Int], row: Int, i: Int) -> Int {
  entry(column, row) * entry(motion_at(mechanisms, i), row) * entry(@amounts, i)
}

// A taut cable never slackens, so only a mechanism could move such a case.
pub proof fn taut_case_is_rigid(case: Case, taut: AnyForces) {
  require case.is_held_by(taut), are_complete(case, [])
  require every k, role in case.roles { role is not :pull_only or entry(taut.numerators, k) != 0 }
  claim case.is_rigid()

  prove every motion: AnyMotion {
    if case.is_free(motion.displacements) { case.is_mechanism(motion.displacements) }
  } by {
    case.free_motion_does_no_work(taut, motion.displacements)
  }
}
