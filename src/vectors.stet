// Vectors of integers, and dot products that skip the zeros.
import big { Integer }

pub spec fn values(numbers: [Integer]) -> [Int] { numbers.map(number => number.value()) }

pub spec fn entry(vector: [Int], index: Int) -> Int { vector.get(index) else 0 }

pub spec fn dot(a: [Int], b: [Int]) -> Int {
  range_list(0, a.size).sum(index => entry(a, index) * entry(b, index))
}

// x times a, plus y times b.
pub spec fn weighted_sum(x: Int, a: [Int], y: Int, b: [Int]) -> [Int] {
  range_list(0, max(a.size, b.size)).map(index => x * entry(a, index) + y * entry(b, index))
}

pub proof fn entry_of_weighted_sum(x: Int, a: [Int], y: Int, b: [Int], index: Int) {
  about entry(weighted_sum(x, a, y, b), index)
  claim entry(weighted_sum(x, a, y, b), index) == x * entry(a, index) + y * entry(b, index)
}

pub proof fn dot_is_linear(vector: [Int], x: Int, a: [Int], y: Int, b: [Int]) {
  claim dot(vector, weighted_sum(x, a, y, b)) == x * dot(vector, a) + y * dot(vector, b)

  indexes = range_list(0, vector.size)
  sum_scaled(
    indexes,
    x,
    i => entry(vector, i) * entry(a, i),
    i => x * entry(vector, i) * entry(a, i),
  )
  sum_scaled(
    indexes,
    y,
    i => entry(vector, i) * entry(b, i),
    i => y * entry(vector, i) * entry(b, i),
  )
}

pub proof fn sum_of_one_term(count: Int, only: Int, term: fn(Int) -> Int) {
  require every i in 0..count { i == only or term(i) == 0 }
  claim range_list(0, count).sum(term) == if 0 <= only < count { term(only) } else { 0 }
}

pub proof fn term_is_at_most_dot(a: [Int], b: [Int], index: Int) {
  require 0 <= index < a.size
  require every i in 0..a.size { i == index or entry(a, i) * entry(b, i) >= 0 }
  claim entry(a, index) * entry(b, index) <= dot(a, b)

  terms = range_list(0, a.size).map(i => entry(a, i) * entry(b, i))
  prove terms.without(index).sum() >= 0
}

pub fn indexes_where<T>(items: [T], is_wanted: fn(T) -> Bool) -> List<Size> {
  claim result
    == range_list(0, items.size).filter(i => items.get(i) is some(item) and is_wanted(item))

  var indexes = List<Size>()
  for index, item in items {
    if is_wanted(item) { indexes.push(index) }
  }

  indexes
}

// A vector that knows where its few nonzero entries are.
pub type Sparse { pub readonly entries: List<Integer>, nonzero: List<Size> }
  claim @nonzero == nonzero_below(values(@entries), @entries.size)

spec fn nonzero_below(vector: [Int], end: Int) -> [Int] {
  range_list(0, end).filter(index => entry(vector, index) != 0)
}

pub fn Sparse.new(take entries: List<Integer>) -> Sparse {
  claim result.entries == entries

  var nonzero = List<Size>()
  for index, number in entries {
    if not number.is_zero() { nonzero.push(index) }
  }

  Sparse { entries, nonzero }
}

pub fn Sparse.dot(self, other: [Integer]) -> Integer {
  require other.size == @entries.size
  claim result.value() == dot(values(@entries), values(other))

  spec a = values(@entries)
  spec b = values(other)

  // Copying the constant `zero` costs more than making one, and this is called very often.
  var total = Integer.from_int(0)
  for done, index in @nonzero {
    invariant total.value() == @nonzero[..done].sum(i => entry(a, i) * entry(b, i))

    if other[index].is_zero() { continue }
    product = @entries[index].mul(other[index])

    // Adding to zero would copy.
    total = if total.is_zero() { product } else { total.add(product) }
  }

  total
}

test "a dot product counts every nonzero pair" {
  sparse = Sparse([2, 0, -3, 5].map(n => Integer.from_int(n)))
  expect sparse.dot([7, 9, 1, 0].map(n => Integer.from_int(n))).to_int() == 11
}
