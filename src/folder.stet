// Reads the folder: the names of all its files, and the text of its scripts.
import file_details
import io
import system
import ./facts { Statement }
import ./links { Links }
import ./patterns
import ./reader { Source }
import ./scripts { Doubt, Script }
import ./strays
import ./survey { Survey }

// Folders that tools keep for themselves, which hold neither data nor the library's scripts.
const skipped: List<Text> = [
  ".git", ".hg", ".svn", ".venv", "site-packages", ".ipynb_checkpoints", "__pycache__",
]

fn is_skipped(path: Str) -> Bool {
  (before, after) = path.cut_last('/')
  skipped.has(after else before)
}

// What's at the end of a link is unknown if it leaves the folder, which is all that may be read.
type Target = file(io.Stat) | folder | nothing(name: Text) | unknown

fn names_along(path: Str) -> List<Text> {
  var names = List<Text>()
  for name in path.split('/') {
    if name == ".." { _ = names.pop() } else if name != "" and name != "." { names.push(name) }
  }

  names
}

// The name that a link points to, from the folder's top. It's none if that's outside the folder.
fn pointed_to(top: Path, link: io.WalkEntry) -> Text? {
  (home, target) = (io.real_path(top), system.decode_file_name(file_details.link_target(link.path)))
  whole =
    names_along(if target.starts_with("/") { target } else { "{home}/{link.name}/../{target}" })
  start = names_along(home)
  if whole.starts_with(start) { whole[start.size..].join("/") } else { none }
}

const max_hops = 40  // Linux follows no more links than this for one name.

// The name at the end of all the links along one, or none if any of them leaves the folder.
fn end_of(name: Str, pointers: Map<Text, Text?>) -> Text? {
  var done = List<Text>(), left = names_along(name).reversed(), hops = 0
  while left.pop() is some(next) {
    done.push(next)
    if hops < max_hops and pointers.get(done.join("/")) is some(pointer) {
      left.append(names_along(try pointer).reversed())
      done.clear()
      hops += 1
    }
  }

  done.join("/")
}

fn target_of(entry: io.WalkEntry, pointers: Map<Text, Text?>) -> Target {
  if entry.stat.kind is not :link { return :file(entry.stat) }

  // To try a link that leaves the folder would put a warning in the log.
  end = end_of(entry.name, pointers) else return :unknown

  // Any other failure is of a link that leads round in a circle, or that the scripts can't use.
  found = io.stat(entry.path) catch e {
    return if e.reason is :denied { :unknown } else { :nothing(end) }
  }

  stat = found else return :nothing(end)
  if stat.kind is :folder { :folder } else { :file(stat) }
}

// The names of the files that are there, and what the links among the entries may hide.
fn sort_out(top: Path, entries: [io.WalkEntry]) -> (List<Text>, Links) {
  var files = List<Text>(), links = Links {}
  var names_by_file = Map<(Int, Int), List<Text>>(), linked = Set<(Int, Int)>()
  pointers = Map.of(
    entries.filter(entry => entry.stat.kind is :link),
    link => (link.name, pointed_to(top, link)),
  )
  for entry in entries {
    target = target_of(entry, pointers)
    if target is :nothing(name) { links.broken[entry.name] = name }
    if target is :file(_) | :unknown { files.push(entry.name) }
    if target is :file(stat) {
      names_by_file.get_or_insert((stat.device, stat.inode), []).push(entry.name)
      if entry.stat.kind is :link { linked.add((stat.device, stat.inode)) }
    } else if target is :folder or patterns.ending_of(entry.name.char_list()).is_empty() {
      links.folders.push(entry.name)
    }
  }

  links.twins = linked.map(file => copy names_by_file[file])
  (files, links)
}

pub fn load(top: Path, stated: Statement) -> Survey {
  // **No report has a retired script,** since each is made from the survey alone.
  claim if succeeds {
    every script in result.scripts { not stated.facts.retired.has(script.name) }
  }

  claim if succeeds {
    every name in stated.facts.originals { result.stated.names.has(name) }
  }

  entries = io
    .walk(top, enter: below => not is_skipped(below))
    .filter(entry => entry.stat.kind is not :folder)

  var sources = List<Source>(), unread = List<Script>()
  for entry in entries {
    if not entry.name.ends_with(".py") { continue }

    code = io.read(entry.path) catch e {
      doubt = Doubt { line: none, message: "can't be read: {e.reason}" }
      unread.push(Script { name: entry.name, accesses: [], doubts: [doubt] })
      continue
    }

    sources.push(Source {
      name: entry.name,
      code,
      home: stated.facts.homes.get(entry.name),
      optional_lines: stated.facts.optional_lines.get(entry.name)?.keys() else [],
    })
  }

  (files, links) = sort_out(top, entries)
  var all = scripts.analyze(sources, files, stated.facts) + unread
  stated.check(all)
  all.retain(script => not stated.facts.retired.has(script.name))
  links.add_doubts(edit all, stated.facts.originals)
  broken = links.doubt_broken(edit all, stated.facts.originals)
  strays.add_doubts(edit all, stated.facts.sorted_places(), files)
  Survey.new(all.sorted_by(script => script.name[..]), files, stated.facts.originals.keys(), broken)
}
