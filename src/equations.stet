// The equations of equilibrium. There's a row for each axis of each joint, and a column for each
// element. A *motion* has a displacement for each row.
import big { Integer }
import ./vectors { Sparse, dot, entry, values }

// The same matrix is kept by rows, to add up the forces at a joint, and by columns, to find the
// work that an element does in a motion.
pub type Equations {
  pub readonly rows: List<Sparse>,
  pub readonly columns: List<Sparse>,
  pub readonly loads: Sparse,
}
  claim @loads.entries.size == @rows.size
  claim every row in @rows { row.entries.size == @columns.size }
  claim every column in @columns { column.entries.size == @rows.size }
  claim every i in 0..@rows.size {
    every k in 0..@columns.size { @rows[i].entries[k] == @columns[k].entries[i] }
  }

pub fn Equations.new(take columns: List<Sparse>, take loads: List<Integer>) -> Equations {
  require columns.all(column => column.entries.size == loads.size)
  claim identical(result.columns, columns) and result.loads.entries == loads

  rows = List.filled_by(loads.size, i => Sparse(columns.map(column => column.entries[i])))
  Equations { rows, columns, loads: Sparse(loads) }
}

// Any rational value for each unknown, written over a common denominator.
pub spec data AnyForces { numerators: List<Int>, denominator: Int }

pub spec fn Equations.is_balanced_by(self, forces: AnyForces) -> Bool {
  every i in 0..@rows.size {
    @net_force(i, forces.numerators) + forces.denominator * @load(i) == 0
  }
}

pub spec fn Equations.load(self, row: Int) -> Int { entry(values(@loads.entries), row) }

pub spec fn Equations.net_force(self, row: Int, unknowns: [Int]) -> Int {
  if 0 <= row < @rows.size { dot(values(@rows[row].entries), unknowns) } else { 0 }
}

// The work that one unit of an element's unknown does in a motion. For a member, it's the length
// times how much the member shortens. For a support, it's zero just if the joint is held.
pub spec fn Equations.work(self, element: Int, motion: [Int]) -> Int {
  if 0 <= element < @columns.size { dot(values(@columns[element].entries), motion) } else { 0 }
}

pub spec fn Equations.load_work(self, motion: [Int]) -> Int { dot(values(@loads.entries), motion) }

pub spec fn Equations.total_work(self, unknowns: [Int], motion: [Int]) -> Int {
  range_list(0, @columns.size).sum(k => entry(unknowns, k) * @work(k, motion))
}

// Work can be added up by element or by joint.
pub proof fn Equations.work_by_joint(self, unknowns: [Int], motion: [Int]) {
  claim @total_work(unknowns, motion)
    == range_list(0, @rows.size).sum(i => entry(motion, i) * @net_force(i, unknowns))

  rows = range_list(0, @rows.size)
  columns = range_list(0, @columns.size)
  prove every i in rows {
    entry(motion, i) * @net_force(i, unknowns) == columns.sum(k => @share(i, k, unknowns, motion))
  } by {
    sum_scaled(
      columns,
      entry(motion, i),
      k => entry(values(@rows[i].entries), k) * entry(unknowns, k),
      k => @share(i, k, unknowns, motion),
    )
  }

  prove every k in columns {
    entry(unknowns, k) * @work(k, motion) == rows.sum(i => @share(i, k, unknowns, motion))
  } by {
    sum_scaled(
      rows,
      entry(unknowns, k),
      i => entry(values(@columns[k].entries), i) * entry(motion, i),
      i => @share(i, k, unknowns, motion),
    )
  }

  sum_by_rows_or_columns(
    rows,
    columns,
    (i, k) => @share(i, k, unknowns, motion),
    i => entry(motion, i) * @net_force(i, unknowns),
    k => entry(unknowns, k) * @work(k, motion),
  )
}

// The work that one element does along one row's axis.
spec fn Equations.share(self, row: Int, element: Int, unknowns: [Int], motion: [Int]) -> Int {
  if not (0 <= row < @rows.size) { return 0 }
  entry(values(@rows[row].entries), element) * entry(unknowns, element) * entry(motion, row)
}

// The principle of virtual work: forces that balance do no work in all, whatever the motion.
pub proof fn Equations.virtual_work(self, forces: AnyForces, motion: [Int]) {
  require @is_balanced_by(forces)
  claim @total_work(forces.numerators, motion) + forces.denominator * @load_work(motion) == 0

  @work_by_joint(forces.numerators, motion)
  sum_scaled(
    range_list(0, @rows.size),
    -forces.denominator,
    i => entry(values(@loads.entries), i) * entry(motion, i),
    i => entry(motion, i) * @net_force(i, forces.numerators),
  )
}
