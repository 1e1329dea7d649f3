// lineage scan FOLDER [--facts FILE]
// lineage check FOLDER [--facts FILE]
// lineage rebuild FOLDER RESULT [--facts FILE] [--assume-no-feedback] [--inputs-only]
//
// Works out which of a folder's Python scripts produce which of its data files.
import cli
import io
import system
import ./facts { Refusal, Statement }
import ./folder
import ./layout { Output }
import ./reports

// Works out which Python scripts produce which data files, without running them.
data Options {
  facts: cli.File?,  // a file that states what the scripts can't show
  command: Command,
}

type Command =
  | scan(folder: cli.File)   // list what each script reads and writes
  | check(folder: cli.File)  // report conflicts, missing inputs and files that no script uses
  // list a result's original inputs and the scripts to run
  | rebuild(folder: cli.File, result: Text, Rebuild)

data Rebuild {
  assume_no_feedback: Bool,  // break a circle where a script only seems to read later results
  inputs_only: Bool,         // print just the names of the original inputs, one on each line
}

Rebuild is cli.Cli
Options is cli.Cli { facts as "--facts FILE", command as "COMMAND" }

// Spells a result's name as the folder's listing would.
fn tidy(name: Str) -> Text {
  start = if name.starts_with("/") { "/" } else { "" }
  start + name.split('/').filter(part => part != "" and part != ".").join("/")
}

fn run(options: Options) -> Output {
  stated = if options.facts is some(file) { Statement(io.read(file.path())) } else { Statement() }
  match options.command {
    :scan(top) => :report(reports.scan(folder.load(top.path(), stated)))
    :check(top) => :report(reports.check(folder.load(top.path(), stated)))
    :rebuild(top, name, how) => {
      survey = folder.load(top.path(), stated)
      if how.inputs_only {
        return reports.inputs_only(survey, tidy(name), how.assume_no_feedback)
      }

      :report(reports.rebuild(survey, tidy(name), how.assume_no_feedback))
    }
  }
}

fn main() -> u8 {
  // **A problem always shows in the exit code.** Unless output is lost, the whole report or
  // list is printed.
  claim every run(_) returned output {
    result == 3 or match output {
      :report(report) =>
        io.printed() == report.text().bytes and result == Int(report.has_problems())
      :list(names, notes) => io.printed()
          == names.flat_map(name => system.raw_name_bytes(name) + ['\n'])
        and result == Int(notes.has_problems())
    }
  }

  options = cli.read<Options>("lineage") catch e { return cli.report(e) }
  output = run(options) catch e {
    return match e {
      io.Error(error) => io.report(2, "lineage: {error}")
      Refusal(refusal) => {
        file = options.facts else panic("only facts are refused")
        message = "{file.text()}:{refusal.line}: {refusal.reason}"
        io.report(2, "lineage: {system.unquoted_line(message)}")
      }
      reports.UnknownResult(_) => io.report(
        2,
        "lineage: no script writes that result, and the folder has no such file. Its name starts at the folder's top",
      )
      NoAnswer(_) => io.report(2, "lineage: Python gave no answer about the scripts")
    }
  }

  io.write_stdout(output.bytes()) catch e { return io.report(3, "lineage: output was lost: {e}") }
  if output is :list(_, notes) and not notes.parts.is_empty() {
    io.print_error(notes.text().trim_suffix("\n"))
  }

  if output.has_problems() { 1 } else { 0 }
}
