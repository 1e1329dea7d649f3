// The parts of a report, and how they're printed.
import printf
import system

pub data Section { title: Text, lines: List<Text>, is_problem: Bool }
pub type Part = remark(Text) | section(Section)

pub type Report { pub readonly parts: List<Part> = [] }

pub fn Report.new() -> Report { Report {} }

// Whether it has just these lines under that title. With no lines, there's no section.
pub spec fn Report.shows(self, title: Str, lines: [Text]) -> Bool {
  lines.is_empty() or any part in @parts {
    part is :section(section) and section.title == title and section.lines == lines
  }
}

// Whether it has the line under that title, as a problem.
pub spec fn Report.flags(self, title: Str, line: Text) -> Bool {
  any part in @parts {
    part is :section(section)
      and section.is_problem
      and section.title == title
      and section.lines.has(line)
  }
}

pub spec fn Report.has_section(self, title: Str) -> Bool {
  any part in @parts { part is :section(section) and section.title == title }
}

pub fn Report.add_remark(edit self, line: Str) { @parts.push(:remark(line)) }

pub fn Report.add_section(edit self, title: Str, lines: [Text]) {
  if not lines.is_empty() {
    @parts.push(:section(Section { title, lines, is_problem: false }))
  }
}

pub fn Report.add_problems(edit self, title: Str, lines: [Text]) {
  if not lines.is_empty() {
    @parts.push(:section(Section { title, lines, is_problem: true }))
  }
}

// All of it but the sections with these titles. A problem is never left out.
pub fn Report.without(self, titles: [Str]) -> Report {
  claim every part in @parts {
    if part is :section(section) and section.is_problem { result.parts.has(part) }
  }

  claim result.has_problems() == @has_problems()

  Report {
    parts: @parts.filter(part => match part {
      :remark(_) => true
      :section(section) => section.is_problem or not titles.has(section.title)
    }),
  }
}

pub fn Report.has_problems(self) -> Bool {
  claim every title: Text {
    every line: Text {
      if @flags(title, line) { result }
    }
  }

  @parts.any(part => part is :section(section) and section.is_problem)
}

fn indented(line: Str) -> Text { "  {line}" }

fn Report.lines(self) -> List<Text> {
  // No line of a section is left out.
  claim every part in @parts {
    if part is :section(section) {
      every line in section.lines { result.has(indented(line)) }
    }
  }

  var lines = List<Text>()
  for part in @parts {
    match part {
      :remark(line) => lines.push(line)
      :section(section) => {
        if not lines.is_empty() { lines.push("") }
        lines.push("{section.title}:")
        lines.extend(section.lines.map(line => indented(line)))
      }
    }
  }

  lines
}

// Names come from the folder, so they mustn't be able to start a line or move the cursor.
fn printable(line: Str) -> Text { "{printf.replace_control_chars(line)}\n" }

pub fn Report.text(self) -> Text {
  claim every line in @lines() { result.contains(printable(line)) }

  var text = ""
  for line in @lines() { text.add(printable(line)) }
  text
}

// What a command prints. A list is for another program to read, so the report that goes with it is
// for standard error.
pub type Output = report(Report) | list(names: List<Text>, notes: Report)

pub fn Output.has_problems(self) -> Bool {
  match self {
    :report(report) | :list(_, report) => report.has_problems()
  }
}

// Some copying tools end a line at a carriage return too.
pub fn has_line_break(name: Str) -> Bool { name.has('\n') or name.has('\r') }

// A copying tool needs the very bytes that are on disk, whether or not they're printable.
fn list_line(name: Str) -> List<u8> { concat([system.raw_name_bytes(name), "\n"]) }

// What goes to standard output.
pub fn Output.bytes(self) -> List<u8> {
  match self {
    :report(report) => report.text().into_bytes()
    :list(names, _) => names.flat_map(name => list_line(name))
  }
}
