// Models and helpers that several modules' tests share.
import big { Integer }
import ./model_file
import ./statics { Case }

// A weight that hangs from two cables.
pub const hanger = """
  joint A -3 4
  joint B 3 4
  joint C 0 0
  cable left A C
  cable right B C
  support A
  support B
  load C 0 -8
  """

pub fn numbers(values: [Int]) -> List<Integer> { values.map(value => Integer.from_int(value)) }

pub fn whole_case(model: Str) -> Case { model_file.parse(model).whole_case() }
