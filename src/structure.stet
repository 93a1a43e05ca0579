// A pin-jointed structure, in a plane or in space.
import big { Integer }
import ./equations { AnyForces, Equations }
import ./fraction { Fraction, Ratio }
import ./integers { squared, zero }
import ./statics { AnyMotion, Case, Role }
import ./vectors { Sparse, entry, values }

pub const axis_names: List<Text> = ["x", "y", "z"]

pub type Dimensions = Int where 2 <= it <= 3

// Each list has a numerator for each axis, over the structure's denominator.
pub data Joint { name: Text, position: List<Integer>, load: List<Integer> }

pub type MemberKind = bar | cable
pub data Member { name: Text, kind: MemberKind, from: Size, to: Size, capacity: Capacity? = none }

// The greatest forces that a member may carry, each above zero. Only a bar has a push.
pub data Capacity { pull: Fraction, push: Fraction? }

// Holds a joint along one axis, so a pin is two or three of these.
pub data Support { joint: Size, axis: Size }

// Each element has one unknown: a member's tension divided by its length, or a support's reaction.
pub type Element = member(Member) | support(Support)

pub data Structure {
  dimensions: Dimensions,
  denominator: Integer,  // Every coordinate and load shares it, so the equations are in integers.
  joints: List<Joint>,
  elements: List<Element>,
}

// The equations and motions go joint by joint, with a row for each axis.
fn Structure.row_count(self) -> Size { @joints.size * @dimensions }

// The joints balance, and no cable pushes.
pub spec fn Structure.is_held_by(self, forces: AnyForces) -> Bool {
  forces.denominator > 0 and @joints_balance(forces) and every k, element in @elements {
    if element is :member(Member { kind: :cable, .. }) { entry(forces.numerators, k) >= 0 }
  }
}

// The forces at each joint add up to zero along each axis.
spec fn Structure.joints_balance(self, forces: AnyForces) -> Bool {
  every joint in 0..@joints.size {
    every axis in 0..@dimensions {
      @force_on(joint, axis, forces.numerators)
          + forces.denominator * entry(values(@joints[joint].load), axis)
        == 0
    }
  }
}

spec fn Structure.force_on(self, joint: Int, axis: Int, unknowns: [Int]) -> Int {
  range_list(0, @elements.size).sum(k => @pull(k, joint, axis) * entry(unknowns, k))
}

// The force on a joint from one unit of an element's unknown, over the structure's denominator.
// A member in tension pulls each of its ends toward the other.
spec fn Structure.pull(self, element: Int, joint: Int, axis: Int) -> Int {
  match @elements.get(element) {
    some(:member(member)) if member.from == joint => @offset(joint, member.to, axis)
    some(:member(member)) if member.to == joint => @offset(joint, member.from, axis)
    some(:support(held)) if held.joint == joint and held.axis == axis => @denominator.value()
    else => 0
  }
}

spec fn Structure.offset(self, from: Int, to: Int, axis: Int) -> Int {
  @coordinate(to, axis) - @coordinate(from, axis)
}

spec fn Structure.coordinate(self, joint: Int, axis: Int) -> Int {
  if @joints.get(joint) is some(found) { entry(values(found.position), axis) } else { 0 }
}

// Some forces hold it, with nothing in the removed member.
pub spec fn Structure.can_be_held(self, removed: Size?) -> Bool {
  any forces: AnyForces { @is_held_without(removed, forces) }
}

pub spec fn Structure.is_held_without(self, removed: Size?, forces: AnyForces) -> Bool {
  @is_held_by(forces) and if removed is some(member) { entry(forces.numerators, member) == 0 }
}

pub spec fn Structure.can_move(self, removed: Size?) -> Bool {
  any motion: AnyMotion {
    @is_free(removed, motion.displacements)
      and any row in 0..@joints.size * @dimensions { entry(motion.displacements, row) != 0 }
  }
}

// The loads aren't lifted, no cable stretches, and the bars and supports don't give at all.
spec fn Structure.is_free(self, removed: Size?, motion: [Int]) -> Bool {
  @load_work(motion) >= 0 and every k, element in @elements {
    removed == k
      or if element is :member(Member { kind: :cable, .. }) {
        @work(k, motion) >= 0
      } else {
        @work(k, motion) == 0
      }
  }
}

spec fn Structure.work(self, element: Int, motion: [Int]) -> Int {
  range_list(0, @joints.size * @dimensions)
    .sum(row => @pull(element, row / @dimensions, row % @dimensions) * entry(motion, row))
}

spec fn Structure.load_work(self, motion: [Int]) -> Int {
  range_list(0, @joints.size * @dimensions)
    .sum(row => @load(row / @dimensions, row % @dimensions) * entry(motion, row))
}

spec fn Structure.load(self, joint: Int, axis: Int) -> Int {
  if @joints.get(joint) is some(found) { entry(values(found.load), axis) } else { 0 }
}

// This ties each row to a joint and an axis, so that a claim about a case's motions is one about
// the structure's joints.
spec fn Structure.has_equations(self, equations: Equations) -> Bool {
  equations.rows.size == @joints.size * @dimensions
    and equations.columns.size == @elements.size
    and (every k, column in equations.columns { @has_column(k, column.entries) })
    and every row in 0..equations.rows.size {
      equations.load(row) == entry(values(@joints[row / @dimensions].load), row % @dimensions)
    }
}

spec fn Structure.has_column(self, element: Int, column: [Integer]) -> Bool {
  every row, coefficient in column {
    coefficient.value() == @pull(element, row / @dimensions, row % @dimensions)
  }
}

pub spec fn Structure.has_case(self, case: Case, removed: Size?) -> Bool {
  @has_equations(case.equations) and every k, element in @elements {
    (case.roles[k] is :absent) == (removed == k)
      and (case.roles[k] is :pull_only)
        == (removed != k and element is :member(Member { kind: :cable, .. }))
  }
}

pub fn Element.is_cable(self) -> Bool { self is :member(member) and member.kind is :cable }

pub fn Element.has_capacity(self) -> Bool {
  self is :member(member) and member.capacity is not none
}

pub fn Structure.has_cable(self) -> Bool { @elements.any(element => element.is_cable()) }

pub fn Structure.has_capacity(self) -> Bool { @elements.any(element => element.has_capacity()) }

// The case in which every member is in place.
pub fn Structure.whole_case(self) -> Case {
  claim @has_case(result, none)
  claim every forces: AnyForces { result.is_held_by(forces) == @is_held_by(forces) }

  roles = @elements.map(element => if element.is_cable() { Role.pull_only } else { Role.two_way })
  Case { equations: Frozen.of(@equations()), roles }
}

fn Structure.equations(self) -> Equations {
  claim @has_equations(result)
  claim every forces: AnyForces { result.is_balanced_by(forces) == @joints_balance(forces) }

  columns = List.filled_by(@elements.size, element => Sparse(@column(element)))
  loads = List.filled_by(@row_count(), row => @joints[row / @dimensions].load[row % @dimensions])
  equations = Equations(columns, loads)
  prove every forces: AnyForces { equations.is_balanced_by(forces) == @joints_balance(forces) } by {
    @rows_match_joints(equations, forces)
  }

  equations
}

fn Structure.column(self, element: Size) -> List<Integer> {
  claim result.size == @joints.size * @dimensions and @has_column(element, result)

  List.filled_by(@row_count(), row => @coefficient(element, row / @dimensions, row % @dimensions))
}

fn Structure.coefficient(self, element: Size, joint: Size, axis: Size) -> Integer {
  claim result.value() == @pull(element, joint, axis)

  match @elements[element] {
    :member(member) if member.from == joint => @span(member, axis)
    :member(member) if member.to == joint => @span(member, axis).neg()
    :support(support) if support == Support { joint, axis } => @denominator
    else => zero
  }
}

pub spec fn Structure.true_squared_length(self, member: Member) -> Ratio {
  Ratio {
    numerator: range_list(0, @dimensions).sum(axis => @squared_span(member, axis)),
    denominator: @denominator.value() * @denominator.value(),
  }
}

spec fn Structure.squared_span(self, member: Member, axis: Int) -> Int {
  @offset(member.from, member.to, axis) * @offset(member.from, member.to, axis)
}

pub fn Structure.squared_length(self, member: Member) -> Fraction {
  claim @true_squared_length(member).denominator > 0
  claim @true_squared_length(member).is_at_most(result.value())
  claim result.value().is_at_most(@true_squared_length(member))

  var total = zero
  for axis in 0..@dimensions {
    invariant total.value() == range_list(0, axis).sum(done => @squared_span(member, done))

    total = total.add(squared(@span(member, axis)))
  }

  Fraction(total, squared(@denominator))
}

fn Structure.span(self, member: Member, axis: Size) -> Integer {
  @joints[member.to].position[axis].sub(@joints[member.from].position[axis])
}

proof fn Structure.rows_match_joints(self, equations: Equations, forces: AnyForces) {
  require @has_equations(equations)
  claim equations.is_balanced_by(forces) == @joints_balance(forces)

  unknowns = forces.numerators
  prove every row in 0..equations.rows.size {
    equations.net_force(row, unknowns) == @force_on(row / @dimensions, row % @dimensions, unknowns)
  }

  prove every joint in 0..@joints.size {
    every axis in 0..@dimensions {
      row = joint * @dimensions + axis
      0 <= row < equations.rows.size
        and equations.net_force(row, unknowns) == @force_on(joint, axis, unknowns)
        and equations.load(row) == entry(values(@joints[joint].load), axis)
    }
  } by {
    cases @dimensions
  }
}

pub proof fn Structure.moves_as_its_case_does(self, case: Case, removed: Size?) {
  require @has_case(case, removed)
  claim @can_move(removed) == not case.is_rigid()

  prove every motion: AnyMotion {
    case.is_free(motion.displacements) == @is_free(removed, motion.displacements)
  } by {
    prove case.equations.load_work(motion.displacements) == @load_work(motion.displacements)
    prove every k in 0..@elements.size {
      case.equations.work(k, motion.displacements) == @work(k, motion.displacements)
    } by {
      @column_matches_element(k, case.equations.columns[k].entries, motion.displacements)
    }
  }
}

proof fn Structure.column_matches_element(self, element: Int, column: [Integer], motion: [Int]) {
  require column.size == @joints.size * @dimensions, @has_column(element, column)
  claim vectors.dot(values(column), motion) == @work(element, motion)

  sum_same(
    range_list(0, column.size),
    row => entry(values(column), row) * entry(motion, row),
    row => @pull(element, row / @dimensions, row % @dimensions) * entry(motion, row),
  )
}
