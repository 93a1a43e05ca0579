import ./samples { random_model, whole_case }

fn expect_solved_form(case: Case, tableau: Tableau) {
  for row in tableau.rows {
    expect row.work == case.equations.columns.map(column => column.dot(row.motion))
    expect row.load_work == case.equations.loads.dot(row.motion)
    for element, work in row.work {
      if work.is_zero() or tableau.roles[element] is :absent { continue }
      basic = row.basic else panic("a row that could be solved isn't")
      expect tableau.roles[basic] is :two_way or tableau.roles[element] is :pull_only
    }

    if row.basic is some(basic) {
      expect row.work[basic].sign() == 1 and tableau.roles[basic] is not :absent
      expect tableau.rows.count(other => not other.work[basic].is_zero()) == 1
    }
  }
}

test "a tableau stays in solved form as elements are removed" (seed: u64) {
  case = whole_case(random_model(seed))
  var tableau = Tableau(case)
  expect_solved_form(case, tableau)
  for element in 0..case.roles.size by 2 {
    tableau.remove(element)
    expect_solved_form(case, tableau)
  }
}
