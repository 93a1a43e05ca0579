// Finds evidence that a case has no mechanisms but those that are listed: with a prop for each of
// them, it could resist a force on any joint. Nothing here is trusted.
import big { Integer }
import ./fraction { Fraction, common_denominator }
import ./integers { is_negative, one, zero }
import ./statics { Motion }
import ./tableau { Row, Tableau }
import ./vectors { Sparse }

// An imaginary element, with a force for each row, that does work in just one of the mechanisms.
pub type Prop = List<Integer>

pub data Restraints {
  props: List<Prop>,  // One for each mechanism.

  // For each row, a force in each element. With each prop taken as many times as its mechanism
  // moves along that row, they add up to `scale` there, and cancel everywhere else.
  forces: List<List<Integer>>,
  scale: Integer,
}

// Once every row is solved, their motions make up the inverse of the basic elements' columns.
pub fn find_restraints(take tableau: Tableau) -> Restraints {
  element_count = tableau.roles.size
  var props = find_props(tableau)
  for prop in props { tableau.add(Sparse(prop)) }

  basics = tableau.rows.map(row => row.basic else panic("the props stop every mechanism"))
  factors = List.filled_by(basics.size, i => Fraction(one, tableau.rows[i].work[basics[i]]))
  scale = common_denominator(factors)
  var forces = List.filled(basics.size, List.filled(element_count, zero))
  for i, basic in basics {
    factor = factors[i].numerator_over(scale)
    if basic >= element_count {
      for edit force in props[basic - element_count] { force = force.mul(factor) }
      continue
    }

    for j, displacement in tableau.rows[i].motion {
      if not displacement.is_zero() { forces[j][basic] = displacement.mul(factor) }
    }
  }

  Restraints { props, forces, scale }
}

// Starts each prop as a force along one row, and eliminates its work in the other mechanisms. Here
// a Row's `motion` is the prop, and it has `work` for each mechanism.
fn find_props(tableau: Tableau) -> List<Prop> {
  mechanisms = tableau.mechanisms()
  var props = List<Row?>.filled(mechanisms.size, none)

  // An unsolved row's mechanism is usually the only one that moves along it, so those go first.
  order =
    List.filled_by(tableau.rows.size, i => i).sorted_by(i => tableau.rows[i].basic is not none)
  for row in order {
    if props.all(prop => prop is not none) { break }
    var candidate = Row.along(row, tableau.rows.size, mechanisms.map(motion => motion[row]), zero)
    for mechanism, prop in props {
      if prop is some(earlier) { candidate.eliminate(mechanism, earlier) }
    }

    stopped = candidate.work.find_where(work => not work.is_zero()) else continue
    if is_negative(candidate.work[stopped]) { candidate.negate() }
    for edit prop in props {
      if edit prop is some(earlier) { earlier.eliminate(stopped, candidate) }
    }

    props[stopped] = candidate
  }

  props.map(prop => (prop else panic("the mechanisms are independent")).motion)
}
