// The equations in solved form, by Gauss-Jordan elimination in integers.
import big { Integer }
import ./integers { divide_exactly, gcd, is_negative, one, zero }
import ./statics { Case, Motion, Role }
import ./vectors { Sparse, indexes_where }

// A sum of the joints' equations, each weighted by an entry of `motion`. It says that the unknowns
// times `work`, plus `load_work`, add up to zero. So whatever a row shows, its motion is evidence
// that can be checked against the original equations.
pub data Row {
  motion: Motion,
  work: List<Integer>,
  load_work: Integer,
  // The element that it's solved for, whose work is positive here and zero elsewhere.
  basic: Size?,
}

// An unsolved row, whose motion has 1 at `index` and 0 everywhere else.
pub fn Row.along(
  index: Size,
  size: Size,
  take work: List<Integer>,
  take load_work: Integer,
) -> Row {
  motion = List.filled_by(size, i => if i == index { one } else { zero })
  Row { motion, work, load_work, basic: none }
}

// A row that's solved for a cable has no work for any two-way element, and a row that's solved for
// nothing has none for any element that's present.
pub type Tableau { pub readonly rows: List<Row>, pub readonly roles: List<Role> }

pub fn Tableau.new(case: Case) -> Tableau {
  equations = case.equations
  size = equations.rows.size
  rows = List.filled_by(
    size,
    i => Row.along(i, size, equations.rows[i].entries, equations.loads.entries[i]),
  )

  // Supports have the fewest entries, so they go first, and only members are ever redundant.
  order = List.filled_by(case.roles.size, element => element).sorted_by(element => {
    entry_count = equations.columns[element].entries.count(entry => not entry.is_zero())
    (case.roles[element] is :pull_only, entry_count)
  })

  var tableau = Tableau { rows, roles: case.roles }
  for element in order {
    if case.roles[element] is :absent { continue }
    if tableau.sparsest_unsolved_row(element) is some(row) { tableau.pivot(row, element) }
  }

  tableau
}

pub fn Tableau.cables(self) -> List<Size> { indexes_where(@roles, role => role is :pull_only) }

// The elements that are present, but that no row is solved for.
pub fn Tableau.redundant_elements(self) -> List<Size> {
  basics = Set.of(@rows.filter_map(row => row.basic))
  indexes_where(@roles, role => role is not :absent).filter(element => not basics.has(element))
}

// The rows that are solved for cables, in the order of those cables.
pub fn Tableau.cable_rows(self) -> List<Size> {
  var row_of = List<Size?>.filled(@roles.size, none)
  for i, row in @rows {
    if row.basic is some(basic) { row_of[basic] = i }
  }

  @cables().filter_map(cable => row_of[cable])
}

pub fn Tableau.unsolved_rows(self) -> List<Size> { indexes_where(@rows, row => row.basic is none) }

// The motions in which every member that's present keeps its length.
pub fn Tableau.mechanisms(self) -> List<Motion> { @unsolved_rows().map(i => @rows[i].motion) }

fn Tableau.sparsest_unsolved_row(self, element: Size) -> Size? {
  candidates = @unsolved_rows().filter(i => not @rows[i].work[element].is_zero())
  candidates.min_by(i => @rows[i].work.count(work => not work.is_zero()))
}

// Solving for the one that's in the fewest rows keeps the tableau sparse, and its numbers small.
pub fn Tableau.sparsest_element(self, elements: [Size]) -> Size? {
  elements.min_by(element => @rows.count(row => not row.work[element].is_zero()))
}

// Solves a row for an element, and eliminates that element from the other rows.
pub fn Tableau.pivot(edit self, row: Size, element: Size) {
  require not @rows[row].work[element].is_zero()

  if is_negative(@rows[row].work[element]) { @rows[row].negate() }
  @rows[row].basic = element
  pivot_row = copy @rows[row]
  for i, edit other in @rows {
    if i != row { other.eliminate(element, pivot_row) }
  }
}

// Adds a two-way element, which has to do work in some mechanism.
pub fn Tableau.add(edit self, column: Sparse) {
  element = @roles.size
  @roles.push(:two_way)
  for edit row in @rows { row.work.push(column.dot(row.motion)) }
  @pivot(@sparsest_unsolved_row(element) else panic("a new element stops a mechanism"), element)
}

// Makes an element absent. If a row was solved for it, another element takes that row over.
pub fn Tableau.remove(edit self, element: Size) {
  @roles[element] = :absent
  row = @rows.find_where(each => each.basic == element) else return
  successor = @first_at_work(row, :two_way) else @first_at_work(row, :pull_only)
  if successor is some(next) { @pivot(row, next) } else { @rows[row].basic = none }
}

fn Tableau.first_at_work(self, row: Size, role: Role) -> Size? {
  for element, work in @rows[row].work {
    if @roles[element] == role and not work.is_zero() { return element }
  }

  none
}

// Cancels an element's work with a multiple of `other`, in which that work is positive. This row is
// only scaled by a positive number, so its motion isn't reversed.
pub fn Row.eliminate(edit self, element: Size, other: Row) {
  if @work[element].is_zero() { return }
  common = gcd(@work[element], other.work[element])
  keep = divide_exactly(other.work[element], common)
  subtract = divide_exactly(@work[element], common)
  combine(edit @motion, keep, other.motion, subtract)
  combine(edit @work, keep, other.work, subtract)
  @load_work = @load_work.mul(keep).sub(other.load_work.mul(subtract))
  @reduce()
}

fn combine(edit numbers: [Integer], keep: Integer, others: [Integer], subtract: Integer) {
  for i, edit number in numbers {
    if not number.is_zero() and keep != one { number = number.mul(keep) }
    if not others[i].is_zero() { number = number.sub(others[i].mul(subtract)) }
  }
}

// Keeps the numbers small. A factor of the whole motion divides all the work that's done in it too.
fn Row.reduce(edit self) {
  var common = zero
  for displacement in @motion {
    if not displacement.is_zero() { common = gcd(displacement, common) }
    if common == one { return }
  }

  @divide(common)
}

pub fn Row.negate(edit self) { @divide(one.neg()) }

fn Row.divide(edit self, factor: Integer) {
  divide_all(edit @motion, factor)
  divide_all(edit @work, factor)
  @load_work = divide_exactly(@load_work, factor)
}

fn divide_all(edit numbers: [Integer], factor: Integer) {
  for edit number in numbers {
    if not number.is_zero() { number = divide_exactly(number, factor) }
  }
}
