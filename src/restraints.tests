import ./samples { random_model, whole_case }

test "each prop stops just its own mechanism, however many elements are removed" (seed: u64) {
  var tableau = Tableau(whole_case(random_model(seed)))
  for element in 0..tableau.roles.size {
    tableau.remove(element)
    mechanisms = tableau.mechanisms()
    restraints = find_restraints(tableau)
    expect restraints.props.size == mechanisms.size and restraints.forces.size == tableau.rows.size
    for i, prop in restraints.props {
      for j, mechanism in mechanisms { expect Sparse(prop).dot(mechanism).is_zero() == (i != j) }
    }
  }
}
