// These tests run the real main on a simulated machine.
import server/scenarios { CommandResult, run_command, start_command, write_file }
import ./samples { hanger }

const canopy: [u8] = embed "../examples/canopy.txt"
const mast: [u8] = embed "../examples/mast.txt"
const prism: [u8] = embed "../examples/prism.txt"

fn with_model(model: [u8], scene: fn()) {
  scenarios.run(main, autostart: false, () => {
    write_file("model", model)
    scene()
  })
}

fn lines_starting(text: Str, prefix: Str) -> List<Text> {
  text.lines().filter(line => line.starts_with(prefix)).map(line => "{line}")
}

test "the report has the whole structure, each cable's removal and a summary" with scenarios {
  with_model(canopy, () => {
    run = run_command("model")
    expect run.exit_code == 0 and run.stderr == ""
    expect lines_starting(run.stdout, "==") == [
      "== Whole structure: STANDS ==",
      "== Without cable lower: STANDS ==",
      "== Without cable upper: STANDS ==",
      "== Summary ==",
    ]
    expect run.stdout.contains("cable upper      tension       13.6  q = 8/5\n")
  })
}

test "the summary names the bars and cables that can't be removed" with scenarios {
  expected = """
    == Summary ==

    The whole structure stands.

    With one member removed at a time:
      bar mast     FALLS    can't be removed
      cable north  MOVABLE  the rest balances, but can move
      cable east   STANDS   the rest holds its shape
      cable south  MOVABLE  the rest balances, but can move
      cable west   FALLS    can't be removed

    """
  with_model(mast, () => {
    expect run_command("--summary model") == CommandResult { stdout: expected }
  })
}

test "a tensegrity prism has one hidden mechanism and one locked-in stress" with scenarios {
  with_model(prism, () => {
    run = run_command("model")
    (whole, _) = run.stdout.cut_text("== Without")
    expect run.exit_code == 1 and whole.contains("== Whole structure: MOVABLE ==")
    expect lines_starting(whole, "Free motion").size == 1
    expect lines_starting(whole, "Locked-in stress").size == 1
  })
}

test "capacities change no report or exit code, though the members are overloaded" with scenarios {
  arguments = each("", "--summary")
  with_model("", () => {
    run = run_command(arguments, input: "{hanger}\ncapacity left 1/7\ncapacity right 0.1")
    expect run == run_command(arguments, input: hanger) and run.exit_code == 0
  })
}

test "a model on standard input that falls exits with 1" with scenarios {
  arguments = each("", "-")
  with_model("", () => {
    run = run_command(arguments, input: "{hanger}\nload C 0 9")
    expect run.exit_code == 1 and run.stdout.contains("The whole structure falls")
    expect not run.stdout.contains("STANDS")
  })
}

test "input that can't be used exits with 2, and prints no report" with scenarios {
  with_model([0xFF], () => {
    for (arguments, input, message) in [
      ("model", "", "the model isn't UTF-8 text"),
      ("missing", "", "\"missing\": no such file or folder"),
      ("", "", "the model has no joints"),
      ("", "joint A 0 0\nbar b A B", "line 2: there's no joint named B"),
    ] {
      expect run_command(arguments, input: input)
        == CommandResult { exit_code: 2, stderr: "struts: {message}\n" }
    }
  })
}

test "a wrong command line exits with 2, and prints no report" with scenarios {
  arguments = each("--sumary model", "model model", "--summary=maybe model")
  with_model(canopy, () => {
    run = run_command(arguments)
    expect run.exit_code == 2 and run.stdout == "" and run.stderr.contains("--help")
  })
}

test "--help describes a model's lines, and exits with 0" with scenarios {
  with_model("", () => {
    run = run_command("--help")
    expect run.exit_code == 0 and run.stdout.contains("cable NAME JOINT JOINT")
    expect run.stdout.contains("capacity MEMBER PULL [PUSH]") and run.stdout.contains("--strength")
  })
}

test "a load that follows a comment and a lone CR isn't quietly lost" with scenarios {
  with_model("{hanger} # its weight\rload C 0 9\n", () => {
    message = "struts: line 8: the line has a line break that isn't LF or CR LF\n"
    expect run_command("--summary model") == CommandResult { exit_code: 2, stderr: message }
  })
}

test "if its reader stops early, it exits quietly with 141, though the structure stands"
    with scenarios {
  with_model("", () => {
    process = start_command("", has_piped_output: true)
    process.close_output()
    process.type_text(hanger)
    process.close_input()
    expect process.wait_for_exit(5s) == 141 and process.stderr() == ""
  })
}

fn expect_strength(model: [u8], exit_code: u8, stdout: Str) {
  with_model(model, () => {
    expect run_command("--strength model") == CommandResult { exit_code, stdout }
  })
}

test "a structure that stands within its capacities exits with 0" with scenarios {
  capacities = "capacity boom 50 24\ncapacity lower 20\ncapacity upper 17"
  expected = """
    == Strength ==

      case           verdict  strength  sure   at best  limited by
      whole          STANDS   WITHIN    1.000  2.250    boom, lower, upper
      without lower  STANDS   WITHIN    1.250  1.250    upper
      without upper  STANDS   WITHIN    1.000  1.000    lower

    """
  expect_strength(concat([canopy, capacities]), 0, expected)
}

test "strength may depend on how the load is shared" with scenarios {
  capacities = "capacity upper 10\ncapacity boom 50 12\ncapacity lower 30\n"
  expected = """
    == Strength ==

      case           verdict  strength    sure   at best  limited by
      whole          STANDS   DEPENDS     0.735  1.191    boom, upper
      without lower  STANDS   OVERLOADED  0.735  0.735    upper
      without upper  STANDS   OVERLOADED  0.750  0.750    boom

    """
  expect_strength(concat([capacities, canopy]), 1, expected)
}

test "no factor is sure for a mast whose guys can be tightened" with scenarios {
  guys = ["north", "east", "south", "west"].map(guy => "capacity {guy} 13\n").join("")
  expected = """
    == Strength ==

      case           verdict  strength  sure  at best  limited by
      whole          STANDS   DEPENDS   none  2.542    mast
      without north  MOVABLE  DEPENDS   none  2.542    mast
      without east   STANDS   DEPENDS   none  2.542    mast
      without south  MOVABLE  DEPENDS   none  2.542    mast
      without west   FALLS

    """
  expect_strength(concat([mast, "capacity mast 100 60\n", guys]), 1, expected)
}

const hook = """
  joint a -1 1
  joint b 1 1
  joint hook 0 0
  support a
  support b
  cable left a hook
  cable right b hook
  load hook 0 -10
  capacity right 7.07
  capacity left 7.07
  """

test "a factor that's just below 1 is rounded down" with scenarios {
  expected = """
    == Strength ==

      case           verdict  strength    sure   at best  limited by
      whole          STANDS   OVERLOADED  0.999  0.999    left, right
      without left   FALLS
      without right  FALLS

    """
  expect_strength(hook, 1, expected)
}

test "a member with no capacity can carry anything, and is listed" with scenarios {
  model = """
    joint top 0 0
    joint w 0 -7/3
    support top
    support w x
    bar rod top w
    cable tie top w
    load w 0 -10
    capacity tie 25
    """
  expected = """
    == Strength ==

      case         verdict  strength  sure       at best    limited by
      whole        STANDS   DEPENDS   none       unlimited
      without tie  STANDS   WITHIN    unlimited  unlimited

    Not checked: rod

    """
  expect_strength(model, 1, expected)
}

test "a movable structure exits with 1, though it's within its capacities" with scenarios {
  model = """
    joint top 0 0
    joint w 0 -7/3
    support top
    cable one top w
    cable two top w
    load w 0 -10
    capacity one 10
    capacity two 50/3
    """
  expected = """
    == Strength ==

      case         verdict  strength  sure   at best  limited by
      whole        MOVABLE  WITHIN    1.000  2.666    one, two
      without one  MOVABLE  WITHIN    1.666  1.666    two
      without two  MOVABLE  WITHIN    1.000  1.000    one

    """
  expect_strength(model, 1, expected)
}

test "the summary doesn't look at capacities" with scenarios {
  expected = """
    == Summary ==

    The whole structure stands.

    With one member removed at a time:
      cable left   FALLS  can't be removed
      cable right  FALLS  can't be removed

    """
  with_model(hook, () => {
    expect run_command("--summary model") == CommandResult { stdout: expected }
  })
}

test "--strength is refused without a capacity, or with a wrong one" with scenarios {
  (line, message) = each(
    ("", "--strength needs a capacity, but the model has none"),
    ("capacity boom 50", "line 16: boom is a bar, so expected: capacity MEMBER PULL PUSH"),
  )

  with_model(concat([canopy, line]), () => {
    expect run_command("--strength model")
      == CommandResult { exit_code: 2, stderr: "struts: {message}\n" }
  })
}

test "--strength is refused with --summary" with scenarios {
  arguments = each("--strength --summary model", "-s --strength model")
  with_model(hook, () => {
    run = run_command(arguments)
    expect run.exit_code == 2 and run.stdout == ""
    expect run.stderr.contains("--strength can't be used with --summary")
  })
}
