// The simplex method, in integers. Nothing here is trusted.
//
// A point is a vector whose first entry is the denominator of the others, and a direction has 0
// there. So a linear function, with its constant first, is just a dot product.
import big { Integer }
import ./fraction { Fraction, common_denominator, greatest_by }
import ./integers { divide_exactly, gcd, is_negative, is_positive, one, zero }
import ./vectors { Sparse }

pub type Vector = List<Integer>

// The points at which no constraint is negative, with one of them to search from.
pub type Region {
  constraints: List<Sparse>,
  scales: List<Integer>,  // What 1 in each variable is worth, in units that they all share.
  pub readonly point: Vector,
  edges: List<Edge>,
}

// A way to leave the point. If it `loosens` a constraint, that's zero at the point, grows along
// this edge and stays zero along the others. If not, the edge can be followed either way.
type Edge { direction: Vector, loosens: Size? }

pub type Climb =
  | top(Multipliers)
  | endless(Vector)  // The objective grows in this direction, and no constraint shrinks.

// They show that no point is higher. The objective and the constraints, each times its multiplier,
// add up to a constant. None is negative, and a constraint only has one if it's zero at the top.
pub data Multipliers { objective: Integer, constraints: List<Integer> }

// It starts at the origin, which has to meet the constraints.
pub fn Region.new(take constraints: List<Sparse>, take scales: List<Integer>) -> Region {
  require scales.all(scale => is_positive(scale))

  size = scales.size + 1
  edges = List.filled_by(scales.size, i => Edge { direction: unit(i + 1, size), loosens: none })
  Region { constraints, scales, point: unit(0, size), edges }
}

pub fn unit(index: Size, size: Size) -> Vector {
  List.filled_by(size, i => if i == index { one } else { zero })
}

// Leaves just the points at which the objective is as high as it is here, or higher.
pub fn Region.keep_level(edit self, objective: Sparse) {
  var entries = objective.entries.map(entry => entry.mul(@point[0]))
  entries[0] = entries[0].sub(objective.dot(@point))
  @constraints.push(Sparse(entries))
}

// Moves the point to where the objective is highest, if there's such a place.
pub fn Region.maximize(edit self, objective: Sparse) -> Climb {
  var visited = Set<List<Size>>()
  loop {
    gains = @edges.map(edge => objective.dot(edge.direction))
    is_new = visited.add(@edges.filter_map(edge => edge.loosens).sorted())
    chosen = if is_new { @steepest_edge(gains) } else { @first_edge(gains) }
    rising = chosen else return :top(@multipliers(gains))
    if is_negative(gains[rising]) { @edges[rising].reverse() }
    blocker =
      @first_blocker(@edges[rising].direction) else return :endless(@edges[rising].direction)
    @pivot(rising, blocker)
  }
}

// The rising edge that gains the most for its length.
fn Region.steepest_edge(self, gains: [Integer]) -> Size? {
  greatest_by(@rising_edges(gains), i => {
    var length = zero
    for j, step in @edges[i].direction[1..] {
      if not step.is_zero() { length = length.add(step.abs().mul(@scales[j])) }
    }

    Fraction(gains[i].abs(), length)
  })
}

// This and `first_blocker` pick the first constraint that will do, which is Bland's rule. It can't
// cycle, but its time depends on the constraints' order, so it's only used to leave a cycle.
fn Region.first_edge(self, gains: [Integer]) -> Size? {
  @rising_edges(gains)
    .min_by(i => if @edges[i].loosens is some(constraint) { constraint } else { -1 })
}

fn Region.rising_edges(self, gains: [Integer]) -> List<Size> {
  List<Size>.filled_by(gains.size, i => i).filter(i => if @edges[i].loosens is none {
    not gains[i].is_zero()
  } else {
    is_positive(gains[i])
  })
}

// The constraint that reaches zero soonest in this direction.
fn Region.first_blocker(self, direction: Vector) -> Size? {
  var blocker: Size? = none, least_room = one, its_fall = zero
  for i, constraint in @constraints {
    fall = constraint.dot(direction).neg()
    if not is_positive(fall) { continue }
    room = constraint.dot(@point)
    if room.mul(its_fall).compare(least_room.mul(fall)) < 0 {
      blocker = i
      least_room = room
      its_fall = fall
    }
  }

  blocker
}

// Follows an edge until the blocker is zero. The way back is then the edge that loosens the
// blocker.
fn Region.pivot(edit self, followed: Size, blocker: Size) {
  constraint = @constraints[blocker]
  direction = copy @edges[followed].direction
  slide(edit @point, direction, constraint)
  for i, edit edge in @edges {
    if i != followed { slide(edit edge.direction, direction, constraint) }
  }

  @edges[followed].reverse()
  @edges[followed].loosens = blocker
}

fn Edge.reverse(edit self) { @direction = @direction.map(entry => entry.neg()) }

// Adds as much of the direction as makes the constraint zero, which has to shrink along it.
fn slide(edit vector: Vector, direction: Vector, constraint: Sparse) {
  room = constraint.dot(vector)
  if room.is_zero() { return }
  step = Fraction(room, constraint.dot(direction).neg())
  var common = zero
  for i, edit entry in vector {
    entry = entry.mul(step.denominator).add(direction[i].mul(step.numerator))
    common = gcd(entry, common)
  }

  for edit entry in vector { entry = divide_exactly(entry, common) }
}

fn Region.multipliers(self, gains: [Integer]) -> Multipliers {
  var losses = List<(Size, Fraction)>()
  for i, edge in @edges {
    loosened = edge.loosens else continue
    losses.push((loosened, Fraction(gains[i].neg(), @constraints[loosened].dot(edge.direction))))
  }

  objective = common_denominator(losses.map(((_, loss)) => loss))
  var constraints = List.filled(@constraints.size, zero)
  for (loosened, loss) in losses { constraints[loosened] = loss.numerator_over(objective) }
  Multipliers { objective, constraints }
}
