// struts [--summary | --strength | --peak] [FILE]
import cli
import io
import system
import ./analysis { is_right_verdict, is_sound }
import ./capacities { limits_of }
import ./model_file { Mistake }
import ./structure { Structure }
import ./survey

// Solves a pin-jointed structure exactly, first whole and then without each member.
//
// The model is read from FILE or standard input, and has lines like these:
//   joint NAME X Y [Z]
//   support JOINT [AXIS...]
//   bar NAME JOINT JOINT
//   cable NAME JOINT JOINT
//   load JOINT X Y [Z]
//   capacity MEMBER PULL [PUSH]
// Numbers look like 3, -2.5 or 7/3, and # begins a comment.
//
// A capacity is the greatest force that a member may carry. A bar needs PULL and PUSH, and a cable
// takes only PULL. --strength needs at least one, and can't go with --summary.
//
// --peak needs a cable, and can't go with --summary or --strength. Where the largest tension
// depends on stiffness, it says "undetermined".
//
// Exits with 0 if the whole structure stands, and with 1 if it falls or can move. With --strength,
// it only exits with 0 if the whole structure both STANDS and is WITHIN its capacities.
data Options {
  file: cli.FileOrDash?,  // the model
  summary: Bool,          // print only the verdicts
  strength: Bool,         // print only the margins on the capacities, with each cable out
  peak: Bool,             // print only the hardest-working cable, with each cable out
}
  where not (summary and strength), "--strength can't be used with --summary",
    not (peak and summary), "--peak can't be used with --summary",
    not (peak and strength), "--peak can't be used with --strength"

Options is cli.Cli { file as "FILE", summary as "-s --summary" }

fn explain(mistake: Mistake) -> Text {
  match mistake.line_number {
    some(number) => "line {number}: {mistake.message}"
    none => mistake.message
  }
}

type Mode = report | summary | strength | peak

fn Options.mode(self) -> Mode {
  // main's claims rely on this, so it has one of its own.
  claim (result is :summary) == @summary
    and (result is :strength) == @strength
    and (result is :peak) == @peak

  if @strength { return :strength }
  if @peak { return :peak }
  if @summary { :summary } else { :report }
}

// The exit code for a model that was read, if nothing that's printed is lost.
spec fn exit_code_for(mode: Mode, structure: Structure) -> Int {
  match mode {
    :strength if not structure.has_capacity() => 2
    :peak if not structure.has_cable() => 2
    :strength => if is_sound(structure, limits_of(structure)) { 0 } else { 1 }
    :report | :summary | :peak => if is_right_verdict(structure, none, :stands) { 0 } else { 1 }
  }
}

fn main() -> u8 {
  // It exits with that code, or with 3 if it had a report and couldn't write it.
  claim every cli.read<Options> returned asked {
    every model_file.parse(_) returned structure {
      code = exit_code_for(asked.mode(), structure)
      result == code or (result == 3 and code != 2)
    }
  }

  // The harm to rule out, whatever `exit_code_for` says: it only exits with 0 if the model stands.
  claim every model_file.parse(_) returned structure {
    result != 0 or is_right_verdict(structure, none, :stands)
  }

  // 0 and 1 always mean that a model was solved and its whole report printed. For --help, cli.read
  // ends the program itself, so main doesn't return.
  claim if result <= 1 {
    any cli.read<Options> returned asked {
      match asked.mode() {
        :report | :summary => any survey.run(_, _) returned findings {
          io.printed() == findings.report
        }
        :strength => any survey.check_strength(_) returned findings {
          io.printed() == findings.report
        }
        :peak => any survey.find_peaks(_) returned findings { io.printed() == findings.report }
      }
    }
  }

  // The model that's solved is the one that was read.
  claim before survey.run(solved, _) {
    last model_file.parse returned parsed and identical(parsed, solved)
  }

  claim before survey.check_strength(solved) {
    last model_file.parse returned parsed and identical(parsed, solved)
  }

  claim before survey.find_peaks(solved) {
    last model_file.parse returned parsed and identical(parsed, solved)
  }

  options = cli.read<Options>("struts") catch e { return cli.report(e) }
  input = io.reader_or_stdin(options.file?.path()).read_all() catch e {
    return io.report(2, "struts: {e}")
  }

  text = input.utf8() else return io.report(2, "struts: the model isn't UTF-8 text")
  structure = model_file.parse(text) catch mistake {
    return io.report(2, "struts: {system.unquoted_line(explain(mistake))}")
  }

  mode = options.mode()
  match mode {
    :report | :summary => {
      findings = survey.run(structure, is_summary_only: mode is :summary)
      finish(findings.report, findings.whole is :stands)
    }
    :strength if not structure.has_capacity() =>
      io.report(2, "struts: --strength needs a capacity, but the model has none")
    :strength => {
      findings = survey.check_strength(structure)
      finish(findings.report, findings.is_sound)
    }
    :peak if not structure.has_cable() =>
      io.report(2, "struts: --peak needs a cable, but the model has none")
    :peak => {
      findings = survey.find_peaks(structure)
      finish(findings.report, findings.whole is :stands)
    }
  }
}

// Prints the report, and returns the exit code.
fn finish(report: Str, has_passed: Bool) -> u8 {
  io.with_stdout(print => print(report)) catch e {
    return io.report(3, "struts: the report is incomplete: {e}")
  }

  if has_passed { 0 } else { 1 }
}
