// One case of a structure, which may have a member taken out: which forces can hold it, and which
// motions nothing resists. Each definition has an exact test that the program can run.
import big { Integer }
import ./equations { AnyForces, Equations }
import ./fraction { Fraction, Ratio }
import ./integers { is_negative, is_positive }
import ./vectors { entry, indexes_where, values }

// What an element can do. Bars and supports act both ways, and cables only pull.
pub type Role = two_way | pull_only | absent

pub data Case { equations: Frozen<Equations>, roles: List<Role> }
  where roles.size == equations.columns.size

// This leaves out a cable that's absent.
pub fn Case.cables(self) -> List<Size> { indexes_where(@roles, role => role is :pull_only) }

// A value for each element's unknown.
pub data Forces { numerators: List<Integer>, denominator: Integer }

// A small displacement for each row of the equations. Only the proportions matter.
pub type Motion = List<Integer>

pub spec fn Forces.value(self) -> AnyForces {
  AnyForces { numerators: values(@numerators), denominator: @denominator.value() }
}

pub spec fn Forces.numerator(self, element: Int) -> Int { entry(values(@numerators), element) }

pub fn Forces.at(self, element: Size) -> Fraction { Fraction(@numerators[element], @denominator) }

pub table Side | sign: Int {
  pull         | 1
  push         | -1
}

// The element's q, which is positive if it's on this side.
pub spec fn Side.q_in(self, forces: AnyForces, element: Int) -> Ratio {
  Ratio { numerator: @sign * entry(forces.numerators, element), denominator: forces.denominator }
}

spec fn Role.can_carry(self, force: Int) -> Bool {
  match self {
    :two_way => true
    :pull_only => force >= 0
    :absent => force == 0
  }
}

// A cable's ends may come closer together, which is when it does positive work.
spec fn Role.gives_way(self, work: Int) -> Bool {
  match self {
    :two_way => work == 0
    :pull_only => work >= 0
    :absent => true
  }
}

pub spec fn Case.is_held_by(self, forces: AnyForces) -> Bool {
  forces.denominator > 0
    and @equations.is_balanced_by(forces)
    and every k, role in @roles { role.can_carry(entry(forces.numerators, k)) }
}

// The forces would hold the case if its cables could push.
pub spec fn Case.is_balanced_by(self, forces: AnyForces) -> Bool {
  forces.denominator > 0 and @equations.is_balanced_by(forces) and every k, role in @roles {
    if role is :absent { entry(forces.numerators, k) == 0 }
  }
}

// The forces balance at each joint without any load.
pub spec fn Case.is_locked_in(self, stress: [Int]) -> Bool {
  (every i in 0..@equations.rows.size { @equations.net_force(i, stress) == 0 })
    and every k, role in @roles {
      if role is :absent { entry(stress, k) == 0 }
    }
}

// Every way to hold the case gives the element this force, so stiffness can't change it.
pub spec fn Case.determines(self, element: Int, force: Fraction) -> Bool {
  every forces: AnyForces {
    if @is_held_by(forces) {
      force.equals(entry(forces.numerators, element), forces.denominator)
    }
  }
}

// Two ways to hold the case give the element different forces.
pub spec fn Case.leaves_open(self, element: Int) -> Bool {
  any a: AnyForces {
    any b: AnyForces {
      @is_held_by(a) and @is_held_by(b) and differ_at(element, a, b)
    }
  }
}

pub spec fn differ_at(element: Int, a: AnyForces, b: AnyForces) -> Bool {
  entry(a.numerators, element) * b.denominator != entry(b.numerators, element) * a.denominator
}

// No element resists the motion, and it doesn't have to lift the loads.
pub spec fn Case.is_free(self, motion: [Int]) -> Bool {
  @equations.load_work(motion) >= 0
    and every k, role in @roles { role.gives_way(@equations.work(k, motion)) }
}

// Every member keeps its length, and every support holds.
pub spec fn Case.is_mechanism(self, motion: [Int]) -> Bool {
  every k, role in @roles { role is :absent or @equations.work(k, motion) == 0 }
}

pub spec fn Case.slackens(self, element: Int, motion: [Int]) -> Bool {
  @roles.get(element) is some(:pull_only) and @equations.work(element, motion) > 0
}

pub spec data AnyMotion { displacements: List<Int> }

pub spec fn Case.is_rigid(self) -> Bool {
  every row in 0..@equations.rows.size { @never_moves(row) }
}

pub spec fn Case.never_moves(self, row: Int) -> Bool {
  every motion: AnyMotion {
    if @is_free(motion.displacements) { entry(motion.displacements, row) == 0 }
  }
}

pub fn Case.check_held_by(self, forces: Forces) -> Bool {
  claim result == @is_held_by(forces.value())

  for k, role in @roles {
    if role is :pull_only and is_negative(forces.numerators[k]) { return false }
  }

  @check_balanced_by(forces)
}

pub fn Case.check_balanced_by(self, forces: Forces) -> Bool {
  claim result == @is_balanced_by(forces.value())

  if not is_positive(forces.denominator) { return false }
  for i, row in @equations.rows {
    load = @equations.loads.entries[i].mul(forces.denominator)
    if not row.dot(forces.numerators).add(load).is_zero() { return false }
  }

  for k, role in @roles {
    if role is :absent and not forces.numerators[k].is_zero() { return false }
  }

  true
}

pub fn Case.check_locked_in(self, stress: Forces) -> Bool {
  claim result == @is_locked_in(values(stress.numerators))

  for k, role in @roles {
    if role is :absent and not stress.numerators[k].is_zero() { return false }
  }

  @equations.rows.all(row => row.dot(stress.numerators).is_zero())
}

pub fn Case.check_free(self, motion: Motion) -> Bool {
  require motion.size == @equations.rows.size
  claim result == @is_free(values(motion))

  for k, role in @roles {
    work = @equations.columns[k].dot(motion)
    if role is :two_way and not work.is_zero() { return false }
    if role is :pull_only and is_negative(work) { return false }
  }

  not is_negative(@equations.loads.dot(motion))
}

// If any forces hold a case, its loads drive no free motion, and a cable that such a motion
// slackens carries nothing.
pub proof fn Case.free_motion_does_no_work(self, forces: AnyForces, motion: [Int]) {
  require @is_held_by(forces), @is_free(motion)
  claim @equations.load_work(motion) == 0
  claim every k in 0..@roles.size {
    entry(forces.numerators, k) * @equations.work(k, motion) == 0
  }

  elements = range_list(0, @roles.size)
  terms = elements.map(k => entry(forces.numerators, k) * @equations.work(k, motion))
  @equations.virtual_work(forces, motion)
  prove every term in terms { term >= 0 }

  // These terms and the loads' work add up to zero, and none of them is negative.
  prove terms.sum() == 0
  prove every k in 0..@roles.size { terms[k] == 0 }
}

// If the loads drive a free motion, only a push in a cable that it slackens can take up their work.
pub proof fn Case.driven_motion_needs_a_push(self, forces: AnyForces, motion: [Int]) {
  require @is_balanced_by(forces), @is_free(motion), @equations.load_work(motion) > 0
  claim any k in 0..@roles.size { @slackens(k, motion) and entry(forces.numerators, k) < 0 }

  elements = range_list(0, @roles.size)
  terms = elements.map(k => entry(forces.numerators, k) * @equations.work(k, motion))
  @equations.virtual_work(forces, motion)

  // These terms and the loads' work add up to zero, so one of them is negative.
  prove terms.sum() < 0
  prove any k in 0..@roles.size { terms[k] < 0 }
}
