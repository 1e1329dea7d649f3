// What each command prints.
import printf
import ./folder { Folder }
import ./reader { Doubt }
import ./scripts { Script }

pub type Report { pub readonly text: Text = "", pub readonly has_problems: Bool = false }

// Names come from the folder, so they mustn't be able to start a line or move the cursor.
fn Report.add_line(edit self, line: Str) { @text.add("{printf.replace_control_chars(line)}\n") }

fn Report.add_section(edit self, title: Str, lines: [Text]) {
  if lines.is_empty() { return }
  if not @text.is_empty() { @add_line("") }
  @add_line("{title}:")
  for line in lines { @add_line("  {line}") }
}

fn Report.add_problems(edit self, title: Str, lines: [Text]) {
  @add_section(title, lines)
  if not lines.is_empty() { @has_problems = true }
}

fn doubt_line(script: Script, doubt: Doubt) -> Text {
  if doubt.line is some(line) {
    "{script.name}:{line} {doubt.message}"
  } else {
    "{script.name} {doubt.message}"
  }
}

fn Report.add_doubts(edit self, scripts: [Script]) {
  @add_problems(
    "Not understood",
    scripts.flat_map(script => script.doubts.map(doubt => doubt_line(script, doubt))),
  )
}

pub fn scan(folder: Folder) -> Report {
  var report = Report {}
  for script in folder.scripts {
    report.add_section(
      script.name,
      script.accesses.map(
        access => "{access.direction.name} {access.pattern.text()} (line {access.line})"
      ),
    )
  }

  report.add_doubts(folder.scripts)
  report
}
