// Reads the folder: the names of all its files, and the text of its scripts.
import io
import ./reader { Doubt, Source }
import ./scripts { Script }
import ./survey { Survey }

// Folders that tools keep for themselves, which hold neither data nor the library's scripts.
const skipped: List<Text> = [".git", ".hg", ".svn", ".venv", ".ipynb_checkpoints", "__pycache__"]

fn is_skipped(path: Str) -> Bool {
  (before, after) = path.cut_last('/')
  skipped.has(after else before)
}

pub fn load(top: Path) -> Survey {
  var files = List<Text>(), sources = List<Source>(), unread = List<Script>()
  for entry in io.walk(top, enter: below => not is_skipped(below)) {
    if entry.stat.kind is :folder { continue }
    files.push(entry.name)
    if not entry.name.ends_with(".py") { continue }

    code = io.read(entry.path) catch e {
      doubt = Doubt { line: none, message: "can't be read: {e.reason}" }
      unread.push(Script { name: entry.name, accesses: [], doubts: [doubt] })
      continue
    }

    sources.push(Source { name: entry.name, code })
  }

  all = scripts.analyze(sources, files) + unread
  Survey.new(all.sorted_by(script => script.name[..]), files)
}
