// Models and command lines that are refused, with exit code 2 and no report.
import server/scenarios { CommandResult, run_command }
import ./command { with_model }
import ./samples { canopy, hanger, hook }

test "input that can't be used exits with 2, and prints no report" with scenarios {
  with_model([0xFF], () => {
    for (arguments, input, message) in [
      ("model", "", "the model isn't UTF-8 text"),
      ("missing", "", "\"missing\": no such file or folder"),
      ("", "", "the model has no joints"),
      ("", "joint A 0 0\nbar b A B", "line 2: there's no joint named B"),
    ] {
      expect run_command(arguments, input: input)
        == CommandResult { exit_code: 2, stderr: "struts: {message}\n" }
    }
  })
}

test "a wrong command line exits with 2, and prints no report" with scenarios {
  arguments = each("--sumary model", "model model", "--summary=maybe model")
  with_model(canopy, () => {
    run = run_command(arguments)
    expect run.exit_code == 2 and run.stdout == "" and run.stderr.contains("--help")
  })
}

test "a load that follows a comment and a lone CR isn't quietly lost" with scenarios {
  with_model("{hanger} # its weight\rload C 0 9\n", () => {
    message = "struts: line 8: the line has a line break that isn't LF or CR LF\n"
    expect run_command("--summary model") == CommandResult { exit_code: 2, stderr: message }
  })
}

test "a model on standard input is refused for a lone CR, or a member of no length" with scenarios {
  (option, model, message) = each(
    (
      "-s",
      "joint A 0 0\njoint B 1 0\nsupport A\nsupport B # the pier\rload B 0 -9\n",
      "line 4: the line has a line break that isn't LF or CR LF",
    ),
    (
      "--summary",
      "joint A 0 0\njoint B 0.5 0\njoint C 1/2 0\nsupport A\nbar stub B C\n",
      "line 5: stub has no length, since its ends are at the same point",
    ),
  )

  with_model("", () => {
    expect run_command(option, input: model)
      == CommandResult { exit_code: 2, stderr: "struts: {message}\n" }
  })
}

test "--strength is refused without a capacity, or with a wrong one" with scenarios {
  (line, message) = each(
    ("", "--strength needs a capacity, but the model has none"),
    ("capacity boom 50", "line 16: boom is a bar, so expected: capacity MEMBER PULL PUSH"),
  )

  with_model(concat([canopy, line]), () => {
    expect run_command("--strength model")
      == CommandResult { exit_code: 2, stderr: "struts: {message}\n" }
  })
}

test "--strength is refused with --summary" with scenarios {
  arguments = each("--strength --summary model", "-s --strength model")
  with_model(hook, () => {
    run = run_command(arguments)
    expect run.exit_code == 2 and run.stdout == ""
    expect run.stderr.contains("--strength can't be used with --summary")
  })
}

test "--peak is refused without a cable, or with a wrong capacity" with scenarios {
  rod = "joint roof 0 5\njoint lamp 0 0\nsupport roof\nsupport lamp x\nbar rod roof lamp"
  (model, message) = each(
    ("{rod}\nload lamp 0 -8", "--peak needs a cable, but the model has none"),
    ("{rod}\ncapacity rod 50", "line 6: rod is a bar, so expected: capacity MEMBER PULL PUSH"),
  )

  with_model(model, () => {
    expect run_command("--peak model")
      == CommandResult { exit_code: 2, stderr: "struts: {message}\n" }
  })
}

test "--peak is refused with --summary or --strength" with scenarios {
  other = each("--summary", "--strength")
  with_model(concat([canopy, "capacity upper 10"]), () => {
    run = run_command("--peak {other} model")
    expect run.exit_code == 2 and run.stdout == ""
    expect run.stderr.contains("--peak can't be used with {other}")
  })
}
