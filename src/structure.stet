// A pin-jointed structure, in a plane or in space.
import big { Integer }
import ./equations { AnyForces, Equations }
import ./fraction { Fraction }
import ./statics { Case, Role }
import ./vectors { Sparse, entry, values }

pub const axis_names: List<Text> = ["x", "y", "z"]

pub type Dimensions = Int where 2 <= it <= 3

// Each list has a numerator for each axis, over the structure's denominator.
pub data Joint { name: Text, position: List<Integer>, load: List<Integer> }

pub type MemberKind = bar | cable
pub data Member { name: Text, kind: MemberKind, from: Size, to: Size }

// Holds a joint along one axis, so a pin is two or three of these.
pub data Support { joint: Size, axis: Size }

// Each element has one unknown: a member's tension divided by its length, or a support's reaction.
pub type Element = member(Member) | support(Support)

pub data Structure {
  dimensions: Dimensions,
  denominator: Integer,  // Every coordinate and load shares it, so the equations are in integers.
  joints: List<Joint>,
  elements: List<Element>,
}

// The equations and motions go joint by joint, with a row for each axis.
fn Structure.row_count(self) -> Size { @joints.size * @dimensions }

// The joints balance, and no cable pushes.
pub spec fn Structure.is_held_by(self, forces: AnyForces) -> Bool {
  forces.denominator > 0 and @joints_balance(forces) and every k, element in @elements {
    if element is :member(Member { kind: :cable, .. }) { entry(forces.numerators, k) >= 0 }
  }
}

// The forces at each joint add up to zero along each axis.
spec fn Structure.joints_balance(self, forces: AnyForces) -> Bool {
  every joint in 0..@joints.size {
    every axis in 0..@dimensions {
      @force_on(joint, axis, forces.numerators)
          + forces.denominator * entry(values(@joints[joint].load), axis)
        == 0
    }
  }
}

spec fn Structure.force_on(self, joint: Int, axis: Int, unknowns: [Int]) -> Int {
  range_list(0, @elements.size).sum(k => @pull(k, joint, axis) * entry(unknowns, k))
}

// The force on a joint from one unit of an element's unknown, over the structure's denominator.
// A member in tension pulls each of its ends toward the other.
spec fn Structure.pull(self, element: Int, joint: Int, axis: Int) -> Int {
  match @elements.get(element) {
    some(:member(member)) if member.from == joint => @offset(joint, member.to, axis)
    some(:member(member)) if member.to == joint => @offset(joint, member.from, axis)
    some(:support(held)) if held.joint == joint and held.axis == axis => @denominator.value()
    else => 0
  }
}

spec fn Structure.offset(self, from: Int, to: Int, axis: Int) -> Int {
  @coordinate(to, axis) - @coordinate(from, axis)
}

spec fn Structure.coordinate(self, joint: Int, axis: Int) -> Int {
  if @joints.get(joint) is some(found) { entry(values(found.position), axis) } else { 0 }
}

// This ties each row to a joint and an axis, so that a claim about a case's motions is one about
// the structure's joints.
spec fn Structure.has_equations(self, equations: Equations) -> Bool {
  equations.rows.size == @joints.size * @dimensions
    and equations.columns.size == @elements.size
    and (every k, column in equations.columns { @has_column(k, column.entries) })
    and every row in 0..equations.rows.size {
      equations.load(row) == entry(values(@joints[row / @dimensions].load), row % @dimensions)
    }
}

spec fn Structure.has_column(self, element: Int, column: [Integer]) -> Bool {
  every row, coefficient in column {
    coefficient.value() == @pull(element, row / @dimensions, row % @dimensions)
  }
}

pub spec fn Structure.has_case(self, case: Case, removed: Size?) -> Bool {
  @has_equations(case.equations) and every k, element in @elements {
    (case.roles[k] is :absent) == (removed == k)
      and (case.roles[k] is :pull_only)
        == (removed != k and element is :member(Member { kind: :cable, .. }))
  }
}

pub fn Element.is_cable(self) -> Bool { self is :member(member) and member.kind is :cable }

// The case in which every member is in place.
pub fn Structure.whole_case(self) -> Case {
  claim @has_case(result, none)
  claim every forces: AnyForces { result.is_held_by(forces) == @is_held_by(forces) }

  roles = @elements.map(element => if element.is_cable() { Role.pull_only } else { Role.two_way })
  Case { equations: Frozen.of(@equations()), roles }
}

fn Structure.equations(self) -> Equations {
  claim @has_equations(result)
  claim every forces: AnyForces { result.is_balanced_by(forces) == @joints_balance(forces) }

  columns = List.filled_by(@elements.size, element => Sparse(@column(element)))
  loads = List.filled_by(@row_count(), row => @joints[row / @dimensions].load[row % @dimensions])
  equations = Equations(columns, loads)
  prove every forces: AnyForces { equations.is_balanced_by(forces) == @joints_balance(forces) } by {
    @rows_match_joints(equations, forces)
  }

  equations
}

fn Structure.column(self, element: Size) -> List<Integer> {
  claim result.size == @joints.size * @dimensions and @has_column(element, result)

  List.filled_by(@row_count(), row => @coefficient(element, row / @dimensions, row % @dimensions))
}

fn Structure.coefficient(self, element: Size, joint: Size, axis: Size) -> Integer {
  claim result.value() == @pull(element, joint, axis)

  match @elements[element] {
    :member(member) if member.from == joint => @span(member, axis)
    :member(member) if member.to == joint => @span(member, axis).neg()
    :support(support) if support == Support { joint, axis } => @denominator
    else => Integer.from_int(0)
  }
}

pub fn Structure.squared_length(self, member: Member) -> Fraction {
  var total = Integer.from_int(0)
  for axis in 0..@dimensions { total = total.add(@span(member, axis).pow(2)) }
  Fraction(total, @denominator.pow(2))
}

fn Structure.span(self, member: Member, axis: Size) -> Integer {
  @joints[member.to].position[axis].sub(@joints[member.from].position[axis])
}

proof fn Structure.rows_match_joints(self, equations: Equations, forces: AnyForces) {
  require @has_equations(equations)
  claim equations.is_balanced_by(forces) == @joints_balance(forces)

  unknowns = forces.numerators
  prove every row in 0..equations.rows.size {
    equations.net_force(row, unknowns) == @force_on(row / @dimensions, row % @dimensions, unknowns)
  }

  prove every joint in 0..@joints.size {
    every axis in 0..@dimensions {
      row = joint * @dimensions + axis
      0 <= row < equations.rows.size
        and equations.net_force(row, unknowns) == @force_on(joint, axis, unknowns)
        and equations.load(row) == entry(values(@joints[joint].load), axis)
    }
  } by {
    cases @dimensions
  }
}
