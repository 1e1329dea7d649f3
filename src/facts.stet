// What the user states about the folder, which its scripts can't show.
import ./patterns { Pattern }
import ./reader { Place }
import ./scripts { Script }

// Each name starts at the folder's top, which is itself empty.
type Fact =
  | path(old_path: Text, folder: Text)
  | runs_from(script: Text, folder: Text)
  | retired(script: Text)
  | original(file: Text)
  | optional(script: Text, line: Size)

// The facts with no trace of their order, or of how often each was stated.
pub data Facts {
  places: Map<Text, Text> = Map(),  // the folder that each old path stands for
  homes: Map<Text, Text> = Map(),   // by script
  retired: Set<Text> = Set(),
  originals: Set<Text> = Set(),
  optional_lines: Map<Text, Set<Size>> = Map(),  // by script
}

pub fn Facts.sorted_places(self) -> List<Place> {
  @places.keys().sorted().map(old_path => Place { old_path, folder: @places[old_path] })
}

pub data Refusal { line: Size, reason: Text }

// A file of facts. They can't all be judged until the scripts have been read, and that takes the
// facts. So a line that's wrong in itself is only noted, in case an earlier one turns out wrong
// too.
pub type Statement {
  pub readonly facts: Facts = Facts {},
  lines: List<(Size, Fact)> = [],
  refusal: Refusal? = none,  // for the first line that's wrong in itself
}

data Wrong { reason: Text }

const usage = "expected `path OLD = FOLDER`, `runs-from SCRIPT = FOLDER`, `retired SCRIPT`,"
  + " `original FILE` or `optional SCRIPT:LINE`"

// The parts of a name, with no . or empty part, and with each .. and the folder before it gone.
fn parts_of(name: Str) -> List<Text> {
  var parts = List<Text>()
  for part in name.split('/') {
    if part == ".." and parts.last() is some(last) and last != ".." {
      _ = parts.pop()
    } else if part != "" and part != "." {
      parts.push(part)
    }
  }

  parts
}

fn spelled(given: Str) -> Text {
  if given.is_blank() { fail Wrong { reason: usage } }
  given.trim().replace("\\", "/")
}

// A name such as ~$logs.xlsx isn't a home folder.
fn is_absolute(name: Str) -> Bool {
  (first, rest) = name.cut('/')
  is_drive = first.strip_suffix(":") is some(letters) and letters.bytes.all(b => b.is_letter())
  first == "" or first == "~" or is_drive or (first.starts_with("~") and rest is not none)
}

fn inside(given: Str) -> Text {
  name = spelled(given)
  parts = parts_of(name)
  if is_absolute(name) or parts.has("..") {
    fail Wrong { reason: "{name} is outside the folder. Start at the folder's top" }
  }

  parts.join("/")
}

fn outside(given: Str) -> Text {
  name = spelled(given)
  if not is_absolute(name) { fail Wrong { reason: "{name} isn't an absolute path" } }
  start = if name.starts_with("/") { "/" } else { "" }
  start + parts_of(name).join("/")
}

// A name may have an equals sign of its own, if that has no spaces around it.
fn sides_of(text: Str) -> (Str, Str) {
  (left, right) = if text.contains(" = ") { text.cut_text(" = ") } else { text.cut('=') }
  (left, right else fail Wrong { reason: usage })
}

fn parse_fact(line: Str) -> Fact {
  at = line.find_in(ascii_set(" \t")) else fail Wrong { reason: usage }
  rest = line[at..]
  match line[..at] {
    "path" => {
      (old_path, folder) = sides_of(rest)
      :path(outside(old_path), inside(folder))
    }
    "runs-from" => {
      (script, folder) = sides_of(rest)
      :runs_from(inside(script), inside(folder))
    }
    "retired" => :retired(inside(rest))
    "original" => :original(inside(rest))
    "optional" => {
      (script, some(digits)) = rest.cut_last(':') else fail Wrong { reason: usage }
      number = digits.trim().parse_digits(10) else fail Wrong { reason: usage }
      :optional(inside(script), Size.of(number) else fail Wrong { reason: usage })
    }
    else => fail Wrong { reason: usage }
  }
}

fn shown(name: Str) -> Str {
  if name.is_empty() { "." } else { name }
}

fn add_folder(edit folders: Map<Text, Text>, name: Str, folder: Str) {
  first = folders.get_or_insert(name, folder)
  if first != folder {
    fail Wrong { reason: "{name} already has the folder {shown(first)}" }
  }
}

fn Facts.add(edit self, fact: Fact) {
  match fact {
    :path(old_path, folder) => add_folder(edit @places, old_path, folder)
    :runs_from(script, folder) => add_folder(edit @homes, script, folder)
    :retired(script) => { @retired.add(script) }
    :original(file) => { @originals.add(file) }
    :optional(script, line) => { @optional_lines.get_or_insert(script, Set()).add(line) }
  }
}

fn Statement.add(edit self, number: Size, bytes: [u8]) {
  line = bytes.trim()
  if line.is_empty() or line.starts_with("#") { return }

  fact = parse_fact(line.utf8() else fail Wrong { reason: "the line isn't UTF-8" })
  @facts.add(fact)
  @lines.push((number, fact))
}

pub fn Statement.new(contents: [u8] = []) -> Statement {
  var statement = Statement {}
  for at, line in (contents.strip_prefix("\u{feff}") else contents).split('\n').list() {
    statement.add(at + 1, line) catch e {
      if statement.refusal is none {
        statement.refusal = Refusal { line: at + 1, reason: e.reason }
      }
    }
  }

  statement
}

fn script_named(all: [Script], name: Str) -> read Script {
  all.first_where(script => script.name == name)
    else fail Wrong { reason: "the folder has no script called {shown(name)}" }
}

fn check_original(file: Str, all: [Script], retired: Set<Text>) {
  name = file.char_list()
  if file.is_empty() or not all.any(script => script.may_read(name)) {
    fail Wrong { reason: "no script has a read that fits {shown(file)}" }
  }

  exact = Pattern.exact(name)
  for script in all {
    if retired.has(script.name) { continue }
    for access in script.accesses {
      if access.direction is :writes and access.pattern == exact {
        fail Wrong { reason: "{file} is no original, since {script.name}:{access.line} writes it" }
      }
    }
  }
}

fn Fact.check(self, all: [Script], retired: Set<Text>) {
  match self {
    :path(old_path, _) => if not all.any(script => script.expects.has(old_path)) {
      fail Wrong { reason: "no script uses {old_path}" }
    }
    :runs_from(script, _) | :retired(script) => _ = script_named(all, script)
    :original(file) => check_original(file, all, retired)
    :optional(script, line) => if not script_named(all, script).read_lines.has(line) {
      fail Wrong { reason: "{script} has no read on line {line}" }
    }
  }
}

// Fails with a Refusal for the first line that's wrong. `all` has the retired scripts too.
pub fn Statement.check(self, all: [Script]) {
  for (line, fact) in @lines {
    if @refusal is some(refusal) and refusal.line < line { break }
    fact.check(all, @facts.retired) catch e { fail Refusal { line, reason: e.reason } }
  }

  if @refusal is some(refusal) { fail copy refusal }
}
