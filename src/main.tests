// The report, the summary and the streams. The tables and the refusals have files of their own.
import server/scenarios { run_command, start_command }
import ./command { expect_output, with_model }
import ./samples { canopy, hanger, hook, mast, prism }

fn lines_starting(text: Str, prefix: Str) -> List<Text> {
  text.lines().filter(line => line.starts_with(prefix)).map(line => "{line}")
}

test "the report has the whole structure, each cable's removal and a summary" with scenarios {
  with_model(canopy, () => {
    run = run_command("model")
    expect run.exit_code == 0 and run.stderr == ""
    expect lines_starting(run.stdout, "==") == [
      "== Whole structure: STANDS ==",
      "== Without cable lower: STANDS ==",
      "== Without cable upper: STANDS ==",
      "== Summary ==",
    ]
    expect run.stdout.contains("cable upper      tension       13.6  q = 8/5\n")
  })
}

test "the summary names the bars and cables that can't be removed" with scenarios {
  expected = """
    == Summary ==

    The whole structure stands.

    With one member removed at a time:
      bar mast     FALLS    can't be removed
      cable north  MOVABLE  the rest balances, but can move
      cable east   STANDS   the rest holds its shape
      cable south  MOVABLE  the rest balances, but can move
      cable west   FALLS    can't be removed

    """
  expect_output("--summary", mast, 0, expected)
}

test "a tensegrity prism has one hidden mechanism and one locked-in stress" with scenarios {
  with_model(prism, () => {
    run = run_command("model")
    (whole, _) = run.stdout.cut_text("== Without")
    expect run.exit_code == 1 and whole.contains("== Whole structure: MOVABLE ==")
    expect lines_starting(whole, "Free motion").size == 1
    expect lines_starting(whole, "Locked-in stress").size == 1
  })
}

test "capacities change no report or exit code, though the members are overloaded" with scenarios {
  arguments = each("", "--summary", "--peak")
  with_model("", () => {
    run = run_command(arguments, input: "{hanger}\ncapacity left 1/7\ncapacity right 0.1")
    expect run == run_command(arguments, input: hanger) and run.exit_code == 0
  })
}

test "the summary doesn't look at capacities" with scenarios {
  expected = """
    == Summary ==

    The whole structure stands.

    With one member removed at a time:
      cable left   FALLS  can't be removed
      cable right  FALLS  can't be removed

    """
  expect_output("--summary", hook, 0, expected)
}

test "a model on standard input that falls exits with 1" with scenarios {
  arguments = each("", "-")
  with_model("", () => {
    run = run_command(arguments, input: "{hanger}\nload C 0 9")
    expect run.exit_code == 1 and run.stdout.contains("The whole structure falls")
    expect not run.stdout.contains("STANDS")
  })
}

test "--help describes a model's lines, and exits with 0" with scenarios {
  with_model("", () => {
    run = run_command("--help")
    expect run.exit_code == 0 and run.stdout.contains("cable NAME JOINT JOINT")
    expect run.stdout.contains("capacity MEMBER PULL [PUSH]") and run.stdout.contains("--strength")
    expect run.stdout.contains("--peak")
  })
}

test "if its reader stops early, it exits quietly with 141, though the structure stands"
    with scenarios {
  with_model("", () => {
    process = start_command("", has_piped_output: true)
    process.close_output()
    process.type_text(hanger)
    process.close_input()
    expect process.wait_for_exit(5s) == 141 and process.stderr() == ""
  })
}
