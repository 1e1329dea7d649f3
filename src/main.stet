// lineage scan FOLDER [--facts FILE]
// lineage check FOLDER [--facts FILE]
// lineage rebuild FOLDER RESULT [--facts FILE] [--assume-no-feedback]
//
// Works out which of a folder's Python scripts produce which of its data files.
import cli
import io
import system
import ./facts { Refusal, Statement }
import ./folder
import ./layout { Report }
import ./reports

// Works out which Python scripts produce which data files, without running them.
data Options {
  facts: cli.File?,  // a file that states what the scripts can't show
  command: Command,
}

type Command =
  | scan(folder: cli.File)   // list what each script reads and writes
  | check(folder: cli.File)  // report conflicts, missing inputs and files that no script uses
  // list a result's original inputs and the scripts to run
  | rebuild(folder: cli.File, result: Text, Rebuild)

data Rebuild {
  assume_no_feedback: Bool,  // break a circle where a script only seems to read later results
}

Rebuild is cli.Cli
Options is cli.Cli { facts as "--facts FILE", command as "COMMAND" }

// Spells a result's name as the folder's listing would.
fn tidy(name: Str) -> Text {
  start = if name.starts_with("/") { "/" } else { "" }
  start + name.split('/').filter(part => part != "" and part != ".").join("/")
}

fn run(options: Options) -> Report {
  stated = if options.facts is some(file) { Statement(io.read(file.path())) } else { Statement() }
  match options.command {
    :scan(top) => reports.scan(folder.load(top.path(), stated))
    :check(top) => reports.check(folder.load(top.path(), stated))
    :rebuild(top, name, how) =>
      reports.rebuild(folder.load(top.path(), stated), tidy(name), how.assume_no_feedback)
  }
}

fn main() -> u8 {
  // **A problem always shows in the exit code.** Unless output is lost, the whole report is
  // printed.
  claim every run(_) returned report {
    result == 3 or (io.printed() == report.text().bytes and result == Int(report.has_problems()))
  }

  options = cli.read<Options>("lineage") catch e { return cli.report(e) }
  report = run(options) catch e {
    return match e {
      io.Error(error) => io.report(2, "lineage: {error}")
      Refusal(refusal) => {
        file = options.facts else panic("only facts are refused")
        message = "{file.text()}:{refusal.line}: {refusal.reason}"
        io.report(2, "lineage: {system.unquoted_line(message)}")
      }
      reports.UnknownResult(_) => io.report(
        2,
        "lineage: no script writes that result, and the folder has no such file. Its name starts at the folder's top",
      )
      NoAnswer(_) => io.report(2, "lineage: Python gave no answer about the scripts")
    }
  }

  io.write_stdout(report.text()) catch e { return io.report(3, "lineage: output was lost: {e}") }
  if report.has_problems() { 1 } else { 0 }
}
