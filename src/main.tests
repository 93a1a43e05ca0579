// These tests run the real main on a simulated machine.
import server/scenarios { CommandResult, run_command, start_command, write_file }
import ./samples { hanger }

const canopy: [u8] = embed "../examples/canopy.txt"
const mast: [u8] = embed "../examples/mast.txt"
const prism: [u8] = embed "../examples/prism.txt"

fn with_model(model: [u8], scene: fn()) {
  scenarios.run(main, autostart: false, () => {
    write_file("model", model)
    scene()
  })
}

fn lines_starting(text: Str, prefix: Str) -> List<Text> {
  text.lines().filter(line => line.starts_with(prefix)).map(line => "{line}")
}

test "the report has the whole structure, each cable's removal and a summary" with scenarios {
  with_model(canopy, () => {
    run = run_command("model")
    expect run.exit_code == 0 and run.stderr == ""
    expect lines_starting(run.stdout, "==") == [
      "== Whole structure: STANDS ==",
      "== Without cable lower: STANDS ==",
      "== Without cable upper: STANDS ==",
      "== Summary ==",
    ]
    expect run.stdout.contains("cable upper      tension       13.6  q = 8/5\n")
  })
}

test "the summary names the bars and cables that can't be removed" with scenarios {
  expected = """
    == Summary ==

    The whole structure stands.

    With one member removed at a time:
      bar mast     FALLS    can't be removed
      cable north  MOVABLE  the rest balances, but can move
      cable east   STANDS   the rest holds its shape
      cable south  MOVABLE  the rest balances, but can move
      cable west   FALLS    can't be removed

    """
  with_model(mast, () => {
    expect run_command("--summary model") == CommandResult { stdout: expected }
  })
}

test "a tensegrity prism has one hidden mechanism and one locked-in stress" with scenarios {
  with_model(prism, () => {
    run = run_command("model")
    (whole, _) = run.stdout.cut_text("== Without")
    expect run.exit_code == 1 and whole.contains("== Whole structure: MOVABLE ==")
    expect lines_starting(whole, "Free motion").size == 1
    expect lines_starting(whole, "Locked-in stress").size == 1
  })
}

test "capacities change no report or exit code, though the members are overloaded" with scenarios {
  arguments = each("", "--summary")
  with_model("", () => {
    run = run_command(arguments, input: "{hanger}\ncapacity left 1/7\ncapacity right 0.1")
    expect run == run_command(arguments, input: hanger) and run.exit_code == 0
  })
}

test "a model on standard input that falls exits with 1" with scenarios {
  arguments = each("", "-")
  with_model("", () => {
    run = run_command(arguments, input: "{hanger}\nload C 0 9")
    expect run.exit_code == 1 and run.stdout.contains("The whole structure falls")
    expect not run.stdout.contains("STANDS")
  })
}

test "input that can't be used exits with 2, and prints no report" with scenarios {
  with_model([0xFF], () => {
    for (arguments, input, message) in [
      ("model", "", "the model isn't UTF-8 text"),
      ("missing", "", "\"missing\": no such file or folder"),
      ("", "", "the model has no joints"),
      ("", "joint A 0 0\nbar b A B", "line 2: there's no joint named B"),
    ] {
      expect run_command(arguments, input: input)
        == CommandResult { exit_code: 2, stderr: "struts: {message}\n" }
    }
  })
}

test "a wrong command line exits with 2, and prints no report" with scenarios {
  arguments = each("--sumary model", "model model", "--summary=maybe model")
  with_model(canopy, () => {
    run = run_command(arguments)
    expect run.exit_code == 2 and run.stdout == "" and run.stderr.contains("--help")
  })
}

test "--help describes a model's lines, and exits with 0" with scenarios {
  with_model("", () => {
    run = run_command("--help")
    expect run.exit_code == 0 and run.stdout.contains("cable NAME JOINT JOINT")
  })
}

test "a load that follows a comment and a lone CR isn't quietly lost" with scenarios {
  with_model("{hanger} # its weight\rload C 0 9\n", () => {
    message = "struts: line 8: the line has a line break that isn't LF or CR LF\n"
    expect run_command("--summary model") == CommandResult { exit_code: 2, stderr: message }
  })
}

test "if its reader stops early, it exits quietly with 141, though the structure stands"
    with scenarios {
  with_model("", () => {
    process = start_command("", has_piped_output: true)
    process.close_output()
    process.type_text(hanger)
    process.close_input()
    expect process.wait_for_exit(5s) == 141 and process.stderr() == ""
  })
}
