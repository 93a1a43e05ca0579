import random
import ./samples { numbers }

fn function(entries: [Int]) -> Sparse { Sparse(numbers(entries)) }

// 0 <= x <= 4, y >= 0 and x + 2y <= 5.
fn trapezoid() -> Region {
  Region([[0, 1, 0], [4, -1, 0], [0, 0, 1], [5, -1, -2]].map(row => function(row)), [one, one])
}

test "the top is a corner, with multipliers for the constraints that meet there" {
  var region = trapezoid()
  expect region.maximize(function([0, 1, 1]))
    == :top(Multipliers { objective: Integer.from_int(2), constraints: numbers([0, 1, 0, 1]) })
  expect region.point == numbers([2, 8, 1])
}

test "a level that's kept limits the next objective" {
  var region = trapezoid()
  _ = region.maximize(function([0, 1, 2]))
  region.keep_level(function([0, 1, 2]))
  _ = region.maximize(function([0, 0, -1]))
  expect region.point == numbers([2, 8, 1])
}

test "a variable may fall without end" {
  var region = Region([function([1, -1])], [one])
  expect region.maximize(function([0, -1])) == :endless(numbers([0, -1]))
}

fn random_function(edit rng: random.Rng, variable_count: Size) -> Sparse {
  // Most are zero at the origin, where a careless rule could cycle.
  function([rng.below(3) / 2] + List.filled_by(variable_count, _ => rng.below(7) - 3))
}

test "each climb ends with evidence that it's right" (seed: u64) {
  var rng = random.new(seed)
  variable_count = rng.below(6)
  constraints = List.filled_by(rng.below(14), _ => random_function(edit rng, variable_count))
  scales = numbers(List.filled_by(variable_count, _ => 1 + rng.below(9)))
  var region = Region(constraints, scales)
  for _ in 0..5 {
    objective = random_function(edit rng, variable_count)
    match region.maximize(objective) {
      :endless(direction) => {
        expect direction[0].is_zero() and is_positive(objective.dot(direction))
        expect constraints.all(constraint => not is_negative(constraint.dot(direction)))
      }
      :top(multipliers) => {
        expect is_positive(multipliers.objective)
        var sum = objective.entries.map(entry => entry.mul(multipliers.objective))
        for i, multiplier in multipliers.constraints {
          expect not is_negative(multiplier)
          expect multiplier.mul(constraints[i].dot(region.point)).is_zero()
          for j, edit entry in sum { entry = entry.add(constraints[i].entries[j].mul(multiplier)) }
        }

        expect sum[1..].all(entry => entry.is_zero())
      }
    }

    expect is_positive(region.point[0])
    expect constraints.all(constraint => not is_negative(constraint.dot(region.point)))
  }
}

// The numbers are so large that there are no ties, which may be settled by the order.
test "the constraints' order doesn't decide which way it climbs" (seed: u64) {
  var rng = random.new(seed)
  constraints = List.filled_by(16, _ => {
    function([1_000_000_000] + List.filled_by(4, _ => rng.below(2_000_000_000) - 1_000_000_000))
  })

  // A whole face may be at the top, and then the point that's reached shows the way that was taken.
  objective = Sparse(constraints[0].entries.map(entry => entry.neg()))
  scales = List.filled(4, one)
  var forward = Region(constraints, scales), backward = Region(constraints.reversed(), scales)
  _ = (forward.maximize(objective), backward.maximize(objective))
  expect forward.point == backward.point
}
