// struts [--summary | --strength | --peak] [FILE]
import cli
import io
import system
import ./analysis { is_right_verdict, is_sound }
import ./capacities { limits_of }
import ./model_file { Mistake }
import ./survey

// Solves a pin-jointed structure exactly, first whole and then without each member.
//
// The model is read from FILE or standard input, and has lines like these:
//   joint NAME X Y [Z]
//   support JOINT [AXIS...]
//   bar NAME JOINT JOINT
//   cable NAME JOINT JOINT
//   load JOINT X Y [Z]
//   capacity MEMBER PULL [PUSH]
// Numbers look like 3, -2.5 or 7/3, and # begins a comment.
//
// A capacity is the greatest force that a member may carry. A bar needs PULL and PUSH, and a cable
// takes only PULL. --strength needs at least one, and can't go with --summary.
//
// --peak needs a cable, and can't go with --summary or --strength. Where the largest tension
// depends on stiffness, it says "undetermined".
//
// Exits with 0 if the whole structure stands, and with 1 if it falls or can move. With --strength,
// it only exits with 0 if the whole structure both STANDS and is WITHIN its capacities.
data Options {
  file: cli.FileOrDash?,  // the model
  summary: Bool,          // print only the verdicts
  strength: Bool,         // print only the margins on the capacities, with each cable out
  peak: Bool,             // print only the hardest-working cable, with each cable out
}
  where not (summary and strength), "--strength can't be used with --summary",
    not (peak and summary), "--peak can't be used with --summary",
    not (peak and strength), "--peak can't be used with --strength"

Options is cli.Cli { file as "FILE", summary as "-s --summary" }

fn explain(mistake: Mistake) -> Text {
  match mistake.line_number {
    some(number) => "line {number}: {mistake.message}"
    none => mistake.message
  }
}

fn main() -> u8 {
  // Unless the report is lost, it exits with 0 if the model stands, and with 1 if it doesn't.
  claim every cli.read<Options> returned asked {
    every model_file.parse(_) returned structure {
      asked.strength
        or (asked.peak and not structure.has_cable())
        or result == 3
        or result == if is_right_verdict(structure, none, :stands) { 0 } else { 1 }
    }
  }

  // With --strength, it also has to be within its limits, and it's refused if it has none.
  claim every cli.read<Options> returned asked {
    every model_file.parse(_) returned structure {
      if asked.strength and structure.has_capacity() {
        result == 3 or result == if is_sound(structure, limits_of(structure)) { 0 } else { 1 }
      } else if asked.strength {
        result == 2
      }
    }
  }

  // With --peak, it's refused if it has no cable.
  claim every cli.read<Options> returned asked {
    every model_file.parse(_) returned structure {
      if asked.peak and not structure.has_cable() { result == 2 }
    }
  }

  // However it's run, it only exits with 0 if the model stands.
  claim every model_file.parse(_) returned structure {
    result != 0 or is_right_verdict(structure, none, :stands)
  }

  // 0 and 1 always mean that a model was solved and its whole report printed. For --help, cli.read
  // ends the program itself, so main doesn't return.
  claim if result <= 1 {
    any cli.read<Options> returned asked {
      if asked.strength {
        any survey.check_strength(_) returned findings { io.printed() == findings.report }
      } else if asked.peak {
        any survey.find_peaks(_) returned findings { io.printed() == findings.report }
      } else {
        any survey.run(_, _) returned findings { io.printed() == findings.report }
      }
    }
  }

  // The model that's solved is the one that was read.
  claim before survey.run(solved, _) {
    last model_file.parse returned parsed and identical(parsed, solved)
  }

  claim before survey.check_strength(solved) {
    last model_file.parse returned parsed and identical(parsed, solved)
  }

  claim before survey.find_peaks(solved) {
    last model_file.parse returned parsed and identical(parsed, solved)
  }

  options = cli.read<Options>("struts") catch e { return cli.report(e) }
  input = io.reader_or_stdin(options.file?.path()).read_all() catch e {
    return io.report(2, "struts: {e}")
  }

  text = input.utf8() else return io.report(2, "struts: the model isn't UTF-8 text")
  structure = model_file.parse(text) catch mistake {
    return io.report(2, "struts: {system.unquoted_line(explain(mistake))}")
  }

  if options.strength {
    if not structure.has_capacity() {
      return io.report(2, "struts: --strength needs a capacity, but the model has none")
    }

    findings = survey.check_strength(structure)
    return finish(findings.report, findings.is_sound)
  }

  if options.peak {
    if not structure.has_cable() {
      return io.report(2, "struts: --peak needs a cable, but the model has none")
    }

    findings = survey.find_peaks(structure)
    return finish(findings.report, findings.whole is :stands)
  }

  findings = survey.run(structure, is_summary_only: options.summary)
  finish(findings.report, findings.whole is :stands)
}

// Prints the report, and returns the exit code.
fn finish(report: Str, has_passed: Bool) -> u8 {
  io.with_stdout(print => print(report)) catch e {
    return io.report(3, "struts: the report is incomplete: {e}")
  }

  if has_passed { 0 } else { 1 }
}
