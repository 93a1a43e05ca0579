import big { Integer }
import ./samples { number, numbers, random_model }

test "numbers share one denominator, and a joint's loads add up" {
  model = parse("joint A 1/2 -3\nload A 0.2 1\nload A 1/3 -1")
  expect model.denominator == Integer.from_int(30)
  expect model.joints == [Joint { name: "A", position: numbers([15, -90]), load: numbers([16, 0]) }]
}

test "a support holds the axes that it names, or else all of them" {
  model = parse("joint A 0 0 0\njoint B 1 0 0\nsupport A\nsupport B z")
  held = [(0, 0), (0, 1), (0, 2), (1, 2)]
  expect model.elements == held.map(((joint, axis)) => Element.support(Support { joint, axis }))
}

test "lines may come in any order, with comments, tabs, CR LF and a byte-order mark" {
  model = parse("\u{FEFF}cable\tstay B A # old\r\n\r\n# joints\r\n joint A 0 0\r\njoint B 1 0")
  expect model.elements == [:member(Member { name: "stay", kind: :cable, from: 1, to: 0 })]
}

// All that Unicode says must end a line, and what converting a file twice makes of CR LF.
table LineEnding      | text: Str {
  lf                  | "\n"
  cr_lf               | "\r\n"
  cr_cr_lf            | "\r\r\n"
  cr                  | "\r"
  vertical_tab        | "\u{B}"
  form_feed           | "\u{C}"
  next_line           | "\u{85}"
  line_separator      | "\u{2028}"
  paragraph_separator | "\u{2029}"
}

test "however a line ends, every line is read or the model is refused" (seed: u64, position: u8) {
  ending = each(LineEnding.all)
  comment = each("", "#", " # a note\t\u{5D0}\u{200F} ")
  plain = random_model(seed)
  var lines = plain.lines().map(line => "{line}\n")
  index = Int(position) % lines.size
  lines[index] = "{lines[index].trim()}{comment}{ending.text}"

  model = parse(lines.join("")) catch mistake {
    expect not ending.text.ends_with("\n") and mistake.line_number is not none
    return
  }

  expect model == parse(plain)
}

fn mistake_in(text: Str) -> Mistake? {
  _ = parse(text) catch mistake { return mistake }
  none
}

test "each mistake is explained, with its line" {
  (line, message) = each(
    ("beam b A B", "expected joint, support, bar, cable, load or capacity, but found 'beam'"),
    ("joint C 1", "expected: joint NAME X Y [Z]"),
    ("joint C 1 2 3", "expected 2 coordinates, as the first joint has"),
    ("joint C 1 1/0", "'1/0' isn't a number like 3, -2.5 or 7/3"),
    ("joint A 5 5", "there's already a joint named A"),
    ("joint \u{1B}C 5 5", "the line has a control character"),
    ("support", "expected: support JOINT [AXIS...]"),
    ("support C", "there's no joint named C"),
    ("support A z", "'z' isn't one of the axes x, y"),
    ("support A y y", "A is already supported along y"),
    ("cable A B", "expected: cable NAME JOINT JOINT"),
    ("cable tie A B", "there's already a member named tie"),
    ("bar b A C", "there's no joint named C"),
    ("bar b A A", "b has no length, since its ends are at the same point"),
    ("bar b B C\njoint C 2/2 0.0", "b has no length, since its ends are at the same point"),
    ("load A", "expected: load JOINT X Y [Z]"),
    ("load A 1 2 3", "expected 2 numbers, one for each axis"),
  )

  text = "joint A 0 0\njoint B 1 0\nbar tie A B\n{line}"
  expect mistake_in(text) == Mistake { line_number: 4, message }
}

test "a capacity goes with its member, wherever its line is, and changes nothing else" {
  plain = "joint A 0 0\njoint B 1 0\nsupport A\nbar b A B\ncable c A B\ncable d A B"
  var expected = parse(plain)
  bar = Capacity { pull: number("2.5"), push: number("7/3") }
  cable = Capacity { pull: number("9"), push: none }
  expected.elements[2] = :member(Member { name: "b", kind: :bar, from: 0, to: 1, capacity: bar })
  expected.elements[4] =
    :member(Member { name: "d", kind: :cable, from: 0, to: 1, capacity: cable })
  expect parse("capacity d 9\n{plain}\ncapacity b 2.5 7/3") == expected
}

test "each mistake in a capacity is explained, with its line" {
  (line, message) = each(
    ("capacity", "expected: capacity MEMBER PULL [PUSH]"),
    ("capacity A 1", "there's no member named A"),
    ("capacity Stay 1", "there's no member named Stay"),
    ("capacity old 5", "old already has a capacity"),
    ("capacity tie", "tie is a bar, so expected: capacity MEMBER PULL PUSH"),
    ("capacity tie 1", "tie is a bar, so expected: capacity MEMBER PULL PUSH"),
    ("capacity tie 1 2 3", "tie is a bar, so expected: capacity MEMBER PULL PUSH"),
    ("capacity stay", "stay is a cable, so expected: capacity MEMBER PULL"),
    ("capacity stay 1 2", "stay is a cable, so expected: capacity MEMBER PULL"),
    ("capacity stay 1e3", "'1e3' isn't a number like 3, -2.5 or 7/3"),
    ("capacity stay 0.0", "a capacity has to be above zero"),
    ("capacity tie -1 2", "a capacity has to be above zero"),
    ("capacity tie 1 -2", "a capacity has to be above zero"),
    ("capacity tie 1 0", "a capacity has to be above zero"),
  )

  members = "bar tie A B\ncable stay A B\ncable old A B"
  text = "joint A 0 0\njoint B 1 0\ncapacity old 5\n{line}\n{members}"
  expect mistake_in(text) == Mistake { line_number: 4, message }
}

expect parse("# nothing yet") fails Mistake { line_number: none, .. }

test "damaged text is read or refused, and never panics" (position: u8, new_byte: u8?) {
  var text = copy "joint A 0 0\njoint B 1/2 2.5\nsupport A x\nbar b A B\nload B 0 -1".bytes
  index = Int(position) % text.size
  if new_byte is some(byte) { text[index] = byte } else { text.truncate(index) }
  _ = parse(text.utf8_lossy()) catch _ {}
}
