// Puts outcomes into words and tables.
import unicode { Align }
import ./analysis { PeakCase, Rating, is_right_outcome }
import ./fraction { Fraction }
import ./integers { zero }
import ./margins { Factor }
import ./outcome { Force, FreeMotion, Outcome, Solution, Verdict }
import ./relations { Relations }
import ./rounding { decimal, decimal_root, decimal_times_root, three_places_down }
import ./search { Stress }
import ./structure { Element, Structure, axis_names }
import ./vectors { indexes_where }

pub const legend = """
  Tension is positive. q is a member's force divided by its length, and R is a support's reaction.
  A number that begins with ~ is rounded, and all the others are exact.

  """

fn label(verdict: Verdict) -> Text { verdict.name.upper_ascii() }

pub data Removal { member: Size, verdict: Verdict }

table whole_conclusion(verdict: Verdict) -> Str {
  :stands  => "The whole structure stands."
  :movable => "The whole structure balances its loads, but it can move."
  :falls   => "The whole structure falls, even before any member is removed."
}

table removal_conclusion(verdict: Verdict) -> Str {
  :stands  => "the rest holds its shape"
  :movable => "the rest balances, but can move"
  :falls   => "can't be removed"
}

pub fn summary(structure: Structure, whole: Verdict, removals: [Removal]) -> Text {
  opening = "== Summary ==\n\n{whole_conclusion(whole)}\n"
  if removals.is_empty() { return opening }

  var rows = List<List<Text>>()
  for Removal { member, verdict } in removals {
    rows.push([describe(structure, member), label(verdict), removal_conclusion(verdict)])
  }

  "{opening}\nWith one member removed at a time:\n{indented_table(rows, [])}"
}

pub fn strength(structure: Structure, ratings: [Rating]) -> Text {
  headings: List<Text> = ["case", "verdict", "strength", "sure", "at best", "limited by"]
  rows = [headings] + ratings.map(rating => strength_row(structure, rating))
  text = "== Strength ==\n\n{indented_table(rows, [])}"
  unchecked = indexes_where(
    structure.elements,
    element => element is :member(_) and not element.has_capacity(),
  )
  if unchecked.is_empty() {
    text
  } else {
    "{text}\nNot checked: {list_names(structure, unchecked)}\n"
  }
}

fn strength_row(structure: Structure, rating: Rating) -> List<Text> {
  case: Text = if rating.removed is some(cable) {
    "without {name_of(structure, cable)}"
  } else {
    "whole"
  }

  var row: List<Text> = [case, label(rating.verdict)]
  margins = rating.margins else return row
  row.push(margins.strength().name.upper_ascii())
  row.push(if margins.sure is some(sure) { factor_text(sure) } else { "none" })
  row.push(factor_text(margins.best.factor))
  if margins.best.factor is :up_to(_) { row.push(list_names(structure, margins.best.limited_by)) }
  row
}

fn factor_text(factor: Factor) -> Text {
  match factor {
    :up_to(largest) => three_places_down(largest)
    :unlimited => "unlimited"
  }
}

pub fn peak_tensions(structure: Structure, cases: [PeakCase]) -> Text {
  headings: List<Text> = ["case", "verdict", "tension", "in"]
  rows = [headings] + cases.map(case => peak_row(structure, case))
  "== Peak tension ==\n\n{indented_table(rows, [])}"
}

fn peak_row(structure: Structure, case: PeakCase) -> List<Text> {
  var row: List<Text> = ["without {name_of(structure, case.removed)}", label(case.verdict)]
  peak = case.peak else return row
  match peak {
    :undetermined => row.push("undetermined")
    :determined(hardest) => {
      row.push(decimal_root(hardest.squared_tension))
      if not hardest.cables.is_empty() { row.push(list_names(structure, hardest.cables)) }
    }
  }

  row
}

pub fn case_section(structure: Structure, removed: Size?, outcome: Outcome) -> Text {
  // No outcome is ever shown under another case's title.
  proved require is_right_outcome(structure, removed, outcome)

  title = match removed {
    some(member) => "Without {describe(structure, member)}"
    none => "Whole structure"
  }

  paragraphs = match outcome {
    :falls(motion) => collapse_paragraphs(structure, motion)
    :balances(solution) => solution_paragraphs(structure, removed, solution)
  }

  "== {title}: {label(outcome.verdict())} ==\n\n{paragraphs.join("\n")}"
}

fn collapse_paragraphs(structure: Structure, motion: FreeMotion) -> List<Text> {
  cables = list_elements(structure, motion.slackened)
  reason: Text = match motion.slackened.size {
    0 => "No forces can balance the loads in this shape.\n"
    1 => "To balance the loads in this shape, {cables} would have to push.\n"
    else => "To balance the loads in this shape, one of these would have to push: {cables}.\n"
  }

  [reason, "The loads drive this motion:\n{motion_table(structure, motion)}"]
}

fn solution_paragraphs(structure: Structure, removed: Size?, solution: Solution) -> List<Text> {
  var paragraphs = List<Text>()
  if not solution.motions.is_empty() {
    paragraphs.push("The loads balance, but the structure can move, and it may not be stable.\n")
  }

  paragraphs.push(force_paragraph(structure, removed, solution))
  for i, stress in solution.relations.stresses {
    heading =
      "Locked-in stress {i + 1}, which may be added in any amount that leaves no cable pushing"
    paragraphs.push("{heading}:\n{stress_table(structure, stress)}")
  }

  for i, motion in solution.motions {
    kind: Text = if motion.slackened.is_empty() {
      "either way, with every member keeping its length"
    } else {
      "this way only, slackening {list_elements(structure, motion.slackened)}"
    }

    paragraphs.push("Free motion {i + 1}, {kind}:\n{motion_table(structure, motion)}")
  }

  paragraphs
}

fn force_paragraph(structure: Structure, removed: Size?, solution: Solution) -> Text {
  var rows: List<List<Text>> = [["element", "state", "force", "exactly"]]
  for index, element in structure.elements {
    if index == removed { continue }
    cells: List<Text> = match solution.forces[index] {
      :determined(value) => [
        state(element, value),
        force_text(structure, element, value),
        equation(element, value.text()),
      ]
      :undetermined => ["undetermined", "", relation(structure, solution.relations, index)]
    }

    rows.push([describe(structure, index)] + cells)
  }

  if rows.size == 1 {
    return "Forces: none, since there are no members or supports.\n"
  }

  "Forces:\n{indented_table(rows, [:left, :left, :right])}"
}

fn state(element: Element, value: Fraction) -> Text {
  if element is :support(_) { return "reaction" }
  if value.is_zero() {
    return if element.is_cable() { "slack" } else { "unloaded" }
  }

  if value.is_negative() { "compression" } else { "tension" }
}

fn force_text(structure: Structure, element: Element, value: Fraction) -> Text {
  match element {
    :member(member) => decimal_times_root(value, structure.squared_length(member))
    :support(_) => decimal(value)
  }
}

// Gives an undetermined force in terms of the redundant ones, as in "q = 2 - 1/2 * q(stay)".
fn relation(structure: Structure, relations: Relations, index: Size) -> Text {
  if relations.stresses.any(stress => stress.redundant == index) { return "depends on stiffness" }

  constant = relations.base.at(index)
  var sum: Text = if constant.is_zero() { "" } else { constant.text() }
  for stress in relations.stresses {
    factor = stress.forces.at(index)
    if factor.is_zero() { continue }
    if not sum.is_empty() {
      sum += if factor.is_negative() { " - " } else { " + " }
    } else if factor.is_negative() {
      sum += "-"
    }

    :member(redundant) =
      structure.elements[stress.redundant] else panic("only members are redundant")
    if not factor.abs().is_one() { sum += "{factor.abs()} * " }
    sum += "q({redundant.name})"
  }

  equation(structure.elements[index], sum)
}

fn equation(element: Element, right_side: Str) -> Text {
  if element is :member(_) { "q = {right_side}" } else { "R = {right_side}" }
}

// These are changes, so a negative one doesn't mean that a cable is in compression.
fn stress_table(structure: Structure, stress: Stress) -> Text {
  var rows: List<List<Text>> = [["element", "added force", "exactly"]]
  for index, element in structure.elements {
    value = stress.forces.at(index)
    if value.is_zero() { continue }
    rows.push([
      describe(structure, index),
      force_text(structure, element, value),
      equation(element, value.text()),
    ])
  }

  indented_table(rows, [:left, :right])
}

// Lists the joints that move, scaled so that the largest displacement along any axis is 1.
fn motion_table(structure: Structure, motion: FreeMotion) -> Text {
  var largest = zero
  for displacement in motion.displacements {
    if displacement.abs().compare(largest) > 0 { largest = displacement.abs() }
  }

  var rows: List<List<Text>> = [["joint", "moves by", "exactly"]]
  for index, displacements in motion.displacements.chunks(structure.dimensions) {
    if displacements.all(displacement => displacement.is_zero()) { continue }
    parts = displacements.map(displacement => Fraction(displacement, largest))
    rounded = parts.map(part => decimal(part)).join(", ")
    exact = parts.map(part => part.text()).join(", ")
    rows.push([structure.joints[index].name, "({rounded})", "({exact})"])
  }

  indented_table(rows, [])
}

fn describe(structure: Structure, element: Size) -> Text {
  match structure.elements[element] {
    :member(member) => "{member.kind.name} {member.name}"
    :support(held) => "support {structure.joints[held.joint].name} {axis_names[held.axis]}"
  }
}

fn list_elements(structure: Structure, elements: [Size]) -> Text {
  elements.map(element => describe(structure, element)).join(", ")
}

fn name_of(structure: Structure, element: Size) -> Text {
  :member(member) = structure.elements[element] else panic("only members have names")
  member.name
}

fn list_names(structure: Structure, members: [Size]) -> Text {
  members.map(member => name_of(structure, member)).join(", ")
}

fn indented_table(rows: [List<Text>], alignments: [Align]) -> Text {
  unicode.format_table(rows, alignments).lines().map(line => "  {line}\n").join("")
}
