// Looks for forces that hold a case, or for a motion that shows that there are none. Nothing here
// is trusted, since the outcome module checks the evidence against the original equations.
import big { Integer }
import ./fraction { Fraction, common_denominator, greatest_by }
import ./integers { is_negative, is_positive, one, sum, zero }
import ./restraints { Restraints, find_restraints }
import ./statics { Forces, Motion }
import ./tableau { Row, Tableau }

pub type Evidence = collapse(Collapse) | equilibrium(Equilibrium)

pub data Collapse {
  motion: Motion,   // A free motion that the loads drive.
  pushing: Forces,  // If that slackens any cable, these balance the loads by letting cables push.
}

pub data Equilibrium {
  taut: Forces,                   // Every cable that can be in tension is.
  mechanisms: List<Motion>,       // A basis of the motions in which every member keeps its length.
  one_way_motions: List<Motion>,  // Between them, they slacken each cable that can't be in tension.
  isolations: List<Motion?>,      // For each element that a row is solved for, that row's motion.
  base: Forces,                   // Holds the case with no force in any redundant element.
  stresses: List<Stress>,
  restraints: Restraints,
}

// A locked-in stress, with 1 in its own redundant element and 0 in the other redundant ones.
pub data Stress { redundant: Size, forces: Forces }

// A free motion in which the loads do no work, so the cables that it slackens can't carry anything.
type Slackening { row: Row, cables: List<Size> }

pub fn find_evidence(take tableau: Tableau) -> Evidence {
  mechanisms = tableau.mechanisms()
  var intact: Tableau? = none  // The tableau as it was before any slack cable was removed.
  var slackenings = List<Slackening>()
  loop {
    var row = find_obstacle(edit tableau) else break
    undo_stretching(edit row, slackenings)
    if is_positive(row.load_work) {
      pushing = back_substitute(intact else tableau, [], one)
      return :collapse(Collapse { motion: row.motion, pushing })
    }

    if intact is none { intact = tableau }
    cables = tableau.cables().filter(cable => is_positive(row.work[cable]))

    // The row's own cable goes last, or each of the others could take the row over in turn.
    for cable in cables.sorted_by(each => each == row.basic) { tableau.remove(cable) }
    slackenings.push(Slackening { row, cables })
  }

  taut = taut_forces(tableau)
  stresses = tableau.redundant_elements()
    .map(redundant => Stress { redundant, forces: back_substitute(tableau, [redundant], zero) })

  :equilibrium(Equilibrium {
    taut,
    mechanisms,
    one_way_motions: slackenings.map(slackening => slackening.row.motion),
    isolations: isolations(tableau),
    base: back_substitute(tableau, [], one),
    stresses,
    restraints: find_restraints(intact else tableau),
  })
}

// Pivots until a small enough tension in each redundant cable puts every cable in tension. If that
// can't be done, it returns a row whose motion is free, and is driven by the loads or slackens a
// cable.
pub fn find_obstacle(edit tableau: Tableau) -> Row? {
  for i in tableau.unsolved_rows() {
    if tableau.rows[i].load_work.is_zero() { continue }
    var driven = copy tableau.rows[i]
    if is_negative(driven.load_work) { driven.negate() }
    return driven
  }

  cables = tableau.cables()
  var visited = Set<List<Size>>()
  loop {
    lacking = tableau.cable_rows().filter(i => not is_taut(tableau.rows[i], cables))
    first = try lacking.first()

    // Taking the first cable that will do is Bland's rule, which can't cycle. But it can take
    // minutes, depending on the order of the model's lines, so it's only used to leave a cycle.
    is_new = visited.add(tableau.redundant_elements())
    at = if is_new { most_urgent(tableau, lacking, cables) } else { first }
    stretched = cables.filter(cable => is_negative(tableau.rows[at].work[cable]))
    entering = if is_new { tableau.sparsest_element(stretched) } else { stretched.first() }
    tableau.pivot(at, entering else return tableau.rows[at])
  }
}

// Cables that the loads would make push come before those that are only slack. Of their rows, this
// takes one that's an obstacle, or else the one that's furthest from taut for its motion's size.
fn most_urgent(tableau: Tableau, lacking: [Size], cables: [Size]) -> Size {
  pushing = lacking.filter(i => is_positive(tableau.rows[i].load_work))
  urgent = if pushing.is_empty() { lacking } else { pushing[..] }
  for i in urgent {
    if not cables.any(cable => is_negative(tableau.rows[i].work[cable])) { return i }
  }

  greatest_by(urgent, i => {
    row = tableau.rows[i]
    shortfall = if pushing.is_empty() { total_work(row, cables) } else { row.load_work }
    Fraction(shortfall, sum(row.motion.map(displacement => displacement.abs())))
  }) else panic("some row isn't taut")
}

// Whether the row's own cable carries at least as much as each redundant one, if that's very
// little.
fn is_taut(row: Row, cables: [Size]) -> Bool {
  if row.load_work.is_zero() {
    not is_positive(total_work(row, cables))
  } else {
    is_negative(row.load_work)
  }
}

fn total_work(row: Row, elements: [Size]) -> Integer {
  var total = zero
  for element in elements {
    if not row.work[element].is_zero() { total = total.add(row.work[element]) }
  }

  total
}

// A slack cable leaves the tableau, but it's still in the structure. If a later motion stretches
// one, this adds just enough of the motion that slackened it.
fn undo_stretching(edit row: Row, slackenings: [Slackening]) {
  for earlier in slackenings {
    for cable in earlier.cables {
      if is_negative(row.work[cable]) { row.eliminate(cable, earlier.row) }
    }
  }
}

// Gives each redundant cable so little tension that it can't outweigh the loads in any other cable.
fn taut_forces(tableau: Tableau) -> Forces {
  cables = tableau.redundant_elements().filter(element => tableau.roles[element] is :pull_only)
  var load_factor = one
  for i in tableau.cable_rows() {
    load_factor = load_factor.add(total_work(tableau.rows[i], cables).abs())
  }

  scaled = back_substitute(tableau, cables, load_factor)
  Forces { ..scaled, denominator: scaled.denominator.mul(load_factor) }
}

// Solves for the basic elements, given `load_factor` times the loads, 1 in the `chosen` redundant
// elements and 0 in the others.
fn back_substitute(tableau: Tableau, chosen: [Size], load_factor: Integer) -> Forces {
  var unknowns = List.filled(tableau.roles.size, Fraction(zero, one))
  for element in chosen { unknowns[element] = Fraction(one, one) }
  for row in tableau.rows {
    basic = row.basic else continue
    other_work = total_work(row, chosen).add(row.load_work.mul(load_factor))
    if not other_work.is_zero() {
      unknowns[basic] = Fraction(other_work.neg(), row.work[basic])
    }
  }

  // Most of a stress is zeros, which needn't each cost a long division.
  denominator = common_denominator(unknowns.filter(unknown => not unknown.is_zero()))
  numerators = unknowns.map(unknown => if unknown.is_zero() {
    zero
  } else {
    unknown.numerator_over(denominator)
  })

  Forces { numerators, denominator }
}

fn isolations(tableau: Tableau) -> List<Motion?> {
  var motions = List<Motion?>.filled(tableau.roles.size, none)
  for row in tableau.rows {
    if row.basic is some(basic) { motions[basic] = row.motion }
  }

  motions
}
