// These tests run the real main on a simulated machine.
import server/scenarios { CommandResult, run_command, start_command, write_file }
import ./samples { hanger, three_cables }

const canopy: [u8] = embed "../examples/canopy.txt"
const mast: [u8] = embed "../examples/mast.txt"
const prism: [u8] = embed "../examples/prism.txt"

fn with_model(model: [u8], scene: fn()) {
  scenarios.run(main, autostart: false, () => {
    write_file("model", model)
    scene()
  })
}

fn lines_starting(text: Str, prefix: Str) -> List<Text> {
  text.lines().filter(line => line.starts_with(prefix)).map(line => "{line}")
}

test "the report has the whole structure, each cable's removal and a summary" with scenarios {
  with_model(canopy, () => {
    run = run_command("model")
    expect run.exit_code == 0 and run.stderr == ""
    expect lines_starting(run.stdout, "==") == [
      "== Whole structure: STANDS ==",
      "== Without cable lower: STANDS ==",
      "== Without cable upper: STANDS ==",
      "== Summary ==",
    ]
    expect run.stdout.contains("cable upper      tension       13.6  q = 8/5\n")
  })
}

test "the summary names the bars and cables that can't be removed" with scenarios {
  expected = """
    == Summary ==

    The whole structure stands.

    With one member removed at a time:
      bar mast     FALLS    can't be removed
      cable north  MOVABLE  the rest balances, but can move
      cable east   STANDS   the rest holds its shape
      cable south  MOVABLE  the rest balances, but can move
      cable west   FALLS    can't be removed

    """
  with_model(mast, () => {
    expect run_command("--summary model") == CommandResult { stdout: expected }
  })
}

test "a tensegrity prism has one hidden mechanism and one locked-in stress" with scenarios {
  with_model(prism, () => {
    run = run_command("model")
    (whole, _) = run.stdout.cut_text("== Without")
    expect run.exit_code == 1 and whole.contains("== Whole structure: MOVABLE ==")
    expect lines_starting(whole, "Free motion").size == 1
    expect lines_starting(whole, "Locked-in stress").size == 1
  })
}

test "capacities change no report or exit code, though the members are overloaded" with scenarios {
  arguments = each("", "--summary", "--peak")
  with_model("", () => {
    run = run_command(arguments, input: "{hanger}\ncapacity left 1/7\ncapacity right 0.1")
    expect run == run_command(arguments, input: hanger) and run.exit_code == 0
  })
}

test "a model on standard input that falls exits with 1" with scenarios {
  arguments = each("", "-")
  with_model("", () => {
    run = run_command(arguments, input: "{hanger}\nload C 0 9")
    expect run.exit_code == 1 and run.stdout.contains("The whole structure falls")
    expect not run.stdout.contains("STANDS")
  })
}

test "input that can't be used exits with 2, and prints no report" with scenarios {
  with_model([0xFF], () => {
    for (arguments, input, message) in [
      ("model", "", "the model isn't UTF-8 text"),
      ("missing", "", "\"missing\": no such file or folder"),
      ("", "", "the model has no joints"),
      ("", "joint A 0 0\nbar b A B", "line 2: there's no joint named B"),
    ] {
      expect run_command(arguments, input: input)
        == CommandResult { exit_code: 2, stderr: "struts: {message}\n" }
    }
  })
}

test "a wrong command line exits with 2, and prints no report" with scenarios {
  arguments = each("--sumary model", "model model", "--summary=maybe model")
  with_model(canopy, () => {
    run = run_command(arguments)
    expect run.exit_code == 2 and run.stdout == "" and run.stderr.contains("--help")
  })
}

test "--help describes a model's lines, and exits with 0" with scenarios {
  with_model("", () => {
    run = run_command("--help")
    expect run.exit_code == 0 and run.stdout.contains("cable NAME JOINT JOINT")
    expect run.stdout.contains("capacity MEMBER PULL [PUSH]") and run.stdout.contains("--strength")
    expect run.stdout.contains("--peak")
  })
}

test "a load that follows a comment and a lone CR isn't quietly lost" with scenarios {
  with_model("{hanger} # its weight\rload C 0 9\n", () => {
    message = "struts: line 8: the line has a line break that isn't LF or CR LF\n"
    expect run_command("--summary model") == CommandResult { exit_code: 2, stderr: message }
  })
}

test "if its reader stops early, it exits quietly with 141, though the structure stands"
    with scenarios {
  with_model("", () => {
    process = start_command("", has_piped_output: true)
    process.close_output()
    process.type_text(hanger)
    process.close_input()
    expect process.wait_for_exit(5s) == 141 and process.stderr() == ""
  })
}

fn expect_strength(model: [u8], exit_code: u8, stdout: Str) {
  with_model(model, () => {
    expect run_command("--strength model") == CommandResult { exit_code, stdout }
  })
}

test "a structure that stands within its capacities exits with 0" with scenarios {
  capacities = "capacity boom 50 24\ncapacity lower 20\ncapacity upper 17"
  expected = """
    == Strength ==

      case           verdict  strength  sure   at best  limited by
      whole          STANDS   WITHIN    1.000  2.250    boom, lower, upper
      without lower  STANDS   WITHIN    1.250  1.250    upper
      without upper  STANDS   WITHIN    1.000  1.000    lower

    """
  expect_strength(concat([canopy, capacities]), 0, expected)
}

test "strength may depend on how the load is shared" with scenarios {
  capacities = "capacity upper 10\ncapacity boom 50 12\ncapacity lower 30\n"
  expected = """
    == Strength ==

      case           verdict  strength    sure   at best  limited by
      whole          STANDS   DEPENDS     0.735  1.191    boom, upper
      without lower  STANDS   OVERLOADED  0.735  0.735    upper
      without upper  STANDS   OVERLOADED  0.750  0.750    boom

    """
  expect_strength(concat([capacities, canopy]), 1, expected)
}

test "no factor is sure for a mast whose guys can be tightened" with scenarios {
  guys = ["north", "east", "south", "west"].map(guy => "capacity {guy} 13\n").join("")
  expected = """
    == Strength ==

      case           verdict  strength  sure  at best  limited by
      whole          STANDS   DEPENDS   none  2.542    mast
      without north  MOVABLE  DEPENDS   none  2.542    mast
      without east   STANDS   DEPENDS   none  2.542    mast
      without south  MOVABLE  DEPENDS   none  2.542    mast
      without west   FALLS

    """
  expect_strength(concat([mast, "capacity mast 100 60\n", guys]), 1, expected)
}

const hook = """
  joint a -1 1
  joint b 1 1
  joint hook 0 0
  support a
  support b
  cable left a hook
  cable right b hook
  load hook 0 -10
  capacity right 7.07
  capacity left 7.07
  """

test "a factor that's just below 1 is rounded down" with scenarios {
  expected = """
    == Strength ==

      case           verdict  strength    sure   at best  limited by
      whole          STANDS   OVERLOADED  0.999  0.999    left, right
      without left   FALLS
      without right  FALLS

    """
  expect_strength(hook, 1, expected)
}

test "a member with no capacity can carry anything, and is listed" with scenarios {
  model = """
    joint top 0 0
    joint w 0 -7/3
    support top
    support w x
    bar rod top w
    cable tie top w
    load w 0 -10
    capacity tie 25
    """
  expected = """
    == Strength ==

      case         verdict  strength  sure       at best    limited by
      whole        STANDS   DEPENDS   none       unlimited
      without tie  STANDS   WITHIN    unlimited  unlimited

    Not checked: rod

    """
  expect_strength(model, 1, expected)
}

test "a movable structure exits with 1, though it's within its capacities" with scenarios {
  model = """
    joint top 0 0
    joint w 0 -7/3
    support top
    cable one top w
    cable two top w
    load w 0 -10
    capacity one 10
    capacity two 50/3
    """
  expected = """
    == Strength ==

      case         verdict  strength  sure   at best  limited by
      whole        MOVABLE  WITHIN    1.000  2.666    one, two
      without one  MOVABLE  WITHIN    1.666  1.666    two
      without two  MOVABLE  WITHIN    1.000  1.000    one

    """
  expect_strength(model, 1, expected)
}

test "cables with the same force and capacity are both named, whatever their lengths"
    with scenarios {
  model = """
    joint L -1 1
    joint R 2 2
    joint W 0 0
    support L
    support R
    load W 0 -10
    cable left L W
    cable right R W
    capacity left 10
    capacity right 10
    """
  expected = """
    == Strength ==

      case           verdict  strength  sure   at best  limited by
      whole          STANDS   WITHIN    1.414  1.414    left, right
      without left   FALLS
      without right  FALLS

    """
  expect_strength(model, 0, expected)
}

test "so are three rafter bars that are pushed alike" with scenarios {
  model = """
    joint A 0 0
    joint M 2 1
    joint T 6 3
    joint B 12 0
    joint C 6 0
    support A
    support B y
    bar lower A M
    bar upper M T
    bar rafter T B
    bar web M C
    bar post T C
    bar tie1 A C
    bar tie2 C B
    load T 0 -20
    capacity lower 60 30
    capacity upper 60 30
    capacity rafter 60 30
    capacity web 10 10
    capacity post 10 10
    capacity tie1 50 10
    capacity tie2 50 10
    """
  expected = """
    == Strength ==

      case   verdict  strength  sure   at best  limited by
      whole  STANDS   WITHIN    1.341  1.341    lower, upper, rafter

    """
  expect_strength(model, 0, expected)
}

test "a member is only named if it's near its limit however the load is shared" with scenarios {
  model = """
    joint L -1 1
    joint R 2 2
    joint W 0 0
    support L
    support R
    load W 0 -10
    cable left L W
    cable one R W
    cable two R W
    capacity left 10
    capacity one 4
    capacity two 6.000005
    """
  expected = """
    == Strength ==

      case          verdict  strength    sure   at best  limited by
      whole         STANDS   DEPENDS     0.565  1.414    left, two
      without left  FALLS
      without one   STANDS   OVERLOADED  0.848  0.848    two
      without two   STANDS   OVERLOADED  0.565  0.565    one

    """
  expect_strength(model, 1, expected)
}

test "exactly 0.999999 of a limit counts, and any less doesn't" with scenarios {
  model = """
    joint top 0 0
    joint a 0 -1
    joint b 0 -3
    joint w 0 -6
    support top
    support a x
    support b x
    support w x
    cable first top a
    cable second a b
    cable third b w
    load w 0 -500000
    capacity first 1000000
    capacity second 999999
    capacity third 1000000.1
    """
  expected = """
    == Strength ==

      case            verdict  strength  sure   at best  limited by
      whole           STANDS   WITHIN    1.999  1.999    first, second
      without first   FALLS
      without second  FALLS
      without third   FALLS

    """
  expect_strength(model, 0, expected)
}

test "the summary doesn't look at capacities" with scenarios {
  expected = """
    == Summary ==

    The whole structure stands.

    With one member removed at a time:
      cable left   FALLS  can't be removed
      cable right  FALLS  can't be removed

    """
  with_model(hook, () => {
    expect run_command("--summary model") == CommandResult { stdout: expected }
  })
}

test "--strength is refused without a capacity, or with a wrong one" with scenarios {
  (line, message) = each(
    ("", "--strength needs a capacity, but the model has none"),
    ("capacity boom 50", "line 16: boom is a bar, so expected: capacity MEMBER PULL PUSH"),
  )

  with_model(concat([canopy, line]), () => {
    expect run_command("--strength model")
      == CommandResult { exit_code: 2, stderr: "struts: {message}\n" }
  })
}

test "--strength is refused with --summary" with scenarios {
  arguments = each("--strength --summary model", "-s --strength model")
  with_model(hook, () => {
    run = run_command(arguments)
    expect run.exit_code == 2 and run.stdout == ""
    expect run.stderr.contains("--strength can't be used with --summary")
  })
}

fn expect_peaks(model: [u8], exit_code: u8, stdout: Str) {
  with_model(model, () => {
    expect run_command("--peak model") == CommandResult { exit_code, stdout }
  })
}

test "--peak shows the hardest-working cable with each cable out" with scenarios {
  expected = """
    == Peak tension ==

      case           verdict  tension  in
      without lower  STANDS   13.6     upper
      without upper  STANDS   20       lower

    """
  expect_peaks(concat([canopy, "capacity upper 10"]), 0, expected)
}

const fan = """
  joint hook 0 0
  joint A -1 1
  joint B 0 1
  joint C 1 1
  support A
  support B
  support C
  cable west A hook
  cable middle B hook
  cable east C hook
  load hook 0 -10
  """

test "cables that carry exactly the peak are all named" with scenarios {
  expected = """
    == Peak tension ==

      case            verdict  tension   in
      without west    MOVABLE  10        middle
      without middle  STANDS   ~7.07107  west, east
      without east    MOVABLE  10        middle

    """
  expect_peaks(fan, 0, expected)
}

test "tensions that only round alike aren't a tie" with scenarios {
  expected = """
    == Peak tension ==

      case            verdict  tension   in
      without west    FALLS
      without middle  STANDS   ~7.07107  west
      without east    STANDS   ~10.0000  middle

    """
  expect_peaks("{fan}\nload hook 0.0000001 0", 0, expected)
}

test "the peak is a force and not a q, and bars and supports don't count" with scenarios {
  model = """
    joint hook 0 0
    joint A -30 40
    joint B 4 3
    joint C 12 5
    joint D 50 10
    joint E 50 0
    support A
    support B
    support C
    support D
    support E x
    cable long A hook
    cable short B hook
    cable flat C hook
    bar rod D E
    load hook 0 -10
    load E 0 -100
    """
  expected = """
    == Peak tension ==

      case           verdict  tension   in
      without long   FALLS
      without short  STANDS   ~9.52381  long
      without flat   STANDS   8         long

    """
  expect_peaks(model, 0, expected)
}

test "--peak works in space" with scenarios {
  model = """
    joint hook 0 0 0
    joint A 3 0 4
    joint B 0 3 4
    joint C -3 0 4
    joint D 0 -3 4
    support A
    support B
    support C
    support D
    cable east A hook
    cable north B hook
    cable west C hook
    cable south D hook
    load hook 3 3/2 -20
    """
  expected = """
    == Peak tension ==

      case           verdict  tension  in
      without east   STANDS   11.25    south
      without north  STANDS   13.75    west
      without west   FALLS
      without south  FALLS

    """
  expect_peaks(model, 0, expected)
}

test "slack cables have a peak of 0, and a movable structure exits with 1" with scenarios {
  model = """
    joint roof 0 5
    joint lamp 0 0
    joint east 4 0
    joint far 8 3
    support roof
    support east
    support far
    bar rod roof lamp
    cable near lamp east
    cable long lamp far
    load lamp 0 -8
    """
  expected = """
    == Peak tension ==

      case          verdict  tension  in
      without near  MOVABLE  0
      without long  MOVABLE  0

    """
  expect_peaks(model, 1, expected)
}

test "the peak is 0 if no cable is left" with scenarios {
  expected = """
    == Peak tension ==

      case           verdict  tension  in
      without right  MOVABLE  0

    """
  expect_peaks("{hanger.replace("cable left", "bar left")}\nload C 6 0", 1, expected)
}

test "a peak that depends on stiffness has no value, and names no cable" with scenarios {
  expected = """
    == Peak tension ==

      case            verdict  tension       in
      without middle  STANDS   undetermined
      without left    MOVABLE  undetermined
      without right   MOVABLE  undetermined
      without spare   STANDS   undetermined

    """
  expect_peaks("{three_cables}\ncable spare D C", 0, expected)
}

test "an undetermined peak names no cable, even one that always works hardest" with scenarios {
  model = """
    joint T 0 4
    joint W 0 0
    joint L -3 -4
    joint R 3 -4
    support T
    support L
    support R
    support W x
    cable top T W
    cable left L W
    cable right R W
    load W 0 -10
    """
  expected = """
    == Peak tension ==

      case           verdict  tension       in
      without top    FALLS
      without left   STANDS   undetermined
      without right  STANDS   undetermined

    """
  expect_peaks(model, 0, expected)
}

test "a peak that no undetermined cable could pass has its value" with scenarios {
  lamp = "joint L 3 1\nsupport L x\ncable cord B L\nload L 0 -9"
  expected = """
    == Peak tension ==

      case            verdict  tension  in
      without middle  STANDS   9        cord
      without left    MOVABLE  9        cord
      without right   MOVABLE  9        cord
      without cord    FALLS
      without spare   STANDS   9        cord

    """
  expect_peaks("{three_cables}\n{lamp}\ncable spare D C", 0, expected)
}

test "--peak is refused without a cable, or with a wrong capacity" with scenarios {
  rod = "joint roof 0 5\njoint lamp 0 0\nsupport roof\nsupport lamp x\nbar rod roof lamp"
  (model, message) = each(
    ("{rod}\nload lamp 0 -8", "--peak needs a cable, but the model has none"),
    ("{rod}\ncapacity rod 50", "line 6: rod is a bar, so expected: capacity MEMBER PULL PUSH"),
  )

  with_model(model, () => {
    expect run_command("--peak model")
      == CommandResult { exit_code: 2, stderr: "struts: {message}\n" }
  })
}

test "--peak is refused with --summary or --strength" with scenarios {
  other = each("--summary", "--strength")
  with_model(concat([canopy, "capacity upper 10"]), () => {
    run = run_command("--peak {other} model")
    expect run.exit_code == 2 and run.stdout == ""
    expect run.stderr.contains("--peak can't be used with {other}")
  })
}
