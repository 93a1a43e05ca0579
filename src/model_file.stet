// Reads the text of a model. README.md describes the format.
import ./fraction { Fraction, common_denominator }
import ./integers { zero }
import ./structure {
  Capacity, Dimensions, Element, Joint, Member, MemberKind, Structure, Support, axis_names,
}

// `line_number` is none for a mistake in the model as a whole.
pub data Mistake { line_number: Int?, message: Text }

type Line { number: Int, words: List<Str> }

// A joint as it's written, before its numbers are put over the common denominator.
type DraftJoint { name: Text, position: List<Fraction>, loads: List<List<Fraction>> = [] }

type Draft {
  joints: List<DraftJoint> = [],
  joint_indexes: Map<Text, Size> = Map(),
  member_indexes: Map<Text, Size> = Map(),  // Where each member is among the elements.
  elements: List<Element> = [],
}

pub fn parse(text: Str) -> Structure {
  lines = split_lines(text)
  var draft = Draft {}

  // The joints are read first, so that any line may name one that's declared below it.
  for line in lines {
    if line.words[0] == "joint" { draft.add_joint(line) }
  }

  for line in lines {
    match line.words[0] {
      "joint" | "capacity" => {}
      "support" => draft.add_support(line)
      "bar" => draft.add_member(line, :bar)
      "cable" => draft.add_member(line, :cable)
      "load" => draft.add_load(line)
      other => {
        fail line.mistake(
          "expected joint, support, bar, cable, load or capacity, but found '{other}'"
        )
      }
    }
  }

  // The capacities are read last, so that each may name a member that's declared below it.
  for line in lines {
    if line.words[0] == "capacity" { draft.add_capacity(line) }
  }

  draft.finish()
}

// Leaves out comments, blank lines and a byte-order mark.
fn split_lines(text: Str) -> List<Line> {
  var lines = List<Line>()
  for index, content in text.trim_prefix("\u{FEFF}").lines() {
    line = Line { number: index + 1, words: content.cut('#').0.words().list() }

    // A comment mustn't swallow what an editor may show as the next line.
    if content.trim().char_list().any(is_other_line_break) {
      fail line.mistake("the line has a line break that isn't LF or CR LF")
    }

    if line.words.any(word => word.char_list().any(c => c.is_unsafe_to_print())) {
      fail line.mistake("the line has a control character")
    }

    if not line.words.is_empty() { lines.push(line) }
  }

  lines
}

fn is_other_line_break(c: Char) -> Bool {
  c is '\r' | '\u{B}' | '\u{C}' | '\u{85}' | '\u{2028}' | '\u{2029}'
}

fn Line.mistake(self, message: Str) -> Mistake { Mistake { line_number: @number, message } }

// Reads the words after the keyword and the name.
fn Line.numbers(self) -> List<Fraction> {
  var numbers = List<Fraction>()
  for word in @words[2..] {
    number = Fraction.parse(word) else fail @mistake("'{word}' isn't a number like 3, -2.5 or 7/3")
    numbers.push(number)
  }

  numbers
}

fn Draft.find_joint(self, line: Line, name: Str) -> Size {
  @joint_indexes.get(name) else fail line.mistake("there's no joint named {name}")
}

// The first joint decides this, so there has to be one.
fn Draft.dimensions(self) -> Dimensions { @joints[0].position.size }

fn Draft.add_joint(edit self, line: Line) {
  if line.words.size is not 4..=5 { fail line.mistake("expected: joint NAME X Y [Z]") }
  name = line.words[1]
  position = line.numbers()
  if @joint_indexes.has(name) { fail line.mistake("there's already a joint named {name}") }
  if not @joints.is_empty() and position.size != @dimensions() {
    fail line.mistake("expected {@dimensions()} coordinates, as the first joint has")
  }

  @joint_indexes[name] = @joints.size
  @joints.push(DraftJoint { name, position })
}

fn Draft.add_support(edit self, line: Line) {
  [_, name, ..] = line.words else fail line.mistake("expected: support JOINT [AXIS...]")
  joint = @find_joint(line, name)
  all_axes = axis_names[..@dimensions()].map(axis_name => axis_name[..])
  held_axes = if line.words.size == 2 { all_axes[..] } else { line.words[2..] }
  for word in held_axes {
    axis = all_axes.find(word)
      else fail line.mistake("'{word}' isn't one of the axes {all_axes.join(", ")}")

    support = Element.support(Support { joint, axis })
    if @elements.has(support) {
      fail line.mistake("{name} is already supported along {word}")
    }

    @elements.push(support)
  }
}

fn Draft.add_member(edit self, line: Line, kind: MemberKind) {
  [_, name, from_name, to_name] =
    line.words else fail line.mistake("expected: {kind.name} NAME JOINT JOINT")

  from = @find_joint(line, from_name)
  to = @find_joint(line, to_name)
  if @member_indexes.has(name) { fail line.mistake("there's already a member named {name}") }
  if @joints[from].position == @joints[to].position {
    fail line.mistake("{name} has no length, since its ends are at the same point")
  }

  @member_indexes[name] = @elements.size
  @elements.push(:member(Member { name, kind, from, to }))
}

fn Draft.add_load(edit self, line: Line) {
  [_, name, _, ..] = line.words else fail line.mistake("expected: load JOINT X Y [Z]")
  joint = @find_joint(line, name)
  load = line.numbers()
  if load.size != @dimensions() {
    fail line.mistake("expected {@dimensions()} numbers, one for each axis")
  }

  @joints[joint].loads.push(load)
}

fn Draft.add_capacity(edit self, line: Line) {
  [_, name, ..] = line.words else fail line.mistake("expected: capacity MEMBER PULL [PUSH]")
  index = @member_indexes.get(name) else fail line.mistake("there's no member named {name}")
  :member(member) = @elements[index] else panic("only members have names")
  if member.capacity is not none { fail line.mistake("{name} already has a capacity") }

  forces = line.numbers()
  if member.kind is :bar and forces.size != 2 {
    fail line.mistake("{name} is a bar, so expected: capacity MEMBER PULL PUSH")
  }

  if member.kind is :cable and forces.size != 1 {
    fail line.mistake("{name} is a cable, so expected: capacity MEMBER PULL")
  }

  if not forces.all(force => force.is_positive()) {
    fail line.mistake("a capacity has to be above zero")
  }

  capacity = Capacity { pull: forces[0], push: forces.get(1) }
  @elements[index] = :member(Member { ..member, capacity })
}

fn Draft.finish(self) -> Structure {
  if @joints.is_empty() {
    fail Mistake { line_number: none, message: "the model has no joints" }
  }

  numbers = @joints.flat_map(joint => joint.position + joint.loads.flat_map(load => load))
  denominator = common_denominator(numbers)
  joints = @joints.map(joint => {
    var total = List.filled(@dimensions(), zero)
    for load in joint.loads {
      for axis, part in load {
        total[axis] = total[axis].add(part.numerator_over(denominator))
      }
    }

    position = joint.position.map(coordinate => coordinate.numerator_over(denominator))
    Joint { name: joint.name, position, load: total }
  })

  Structure { dimensions: @dimensions(), denominator, joints, elements: @elements }
}
