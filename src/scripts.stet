// The scripts in a folder, each with the patterns of the files that it reads and writes.
import ./patterns { Blank, Pattern, Piece }
import ./reader { Direction, Doubt, Finding, Part, Reader, Source }
import ./searches { Search }

pub data Access {
  direction: Direction,
  line: Size,
  pattern: Pattern,
  is_outside: Bool,
  searched: List<Blank> = [],
  searches: List<Search> = [],
}

// The accesses are in the order in which the script would reach them.
pub data Script { name: Text, accesses: List<Access>, doubts: List<Doubt> }

fn to_pattern(name: [Part]) -> Pattern {
  pieces = name.flat_map(part => match part {
    :text(text) => Pattern.exact(text.char_list()).pieces
    :blank(blank) => [Piece.blank(blank)]
  })

  Pattern { pieces }
}

fn to_search(search: reader.Search) -> Search {
  Search { pattern: to_pattern(search.name), finds: search.finds, searched: search.searched }
}

fn to_access(finding: Finding) -> Access {
  Access {
    direction: finding.direction,
    line: finding.line,
    pattern: to_pattern(finding.name),
    is_outside: finding.is_outside,
    searched: finding.searched,
    searches: finding.searches.map(search => to_search(search)),
  }
}

pub fn analyze(sources: [Source]) -> List<Script> {
  :ok(readings) = Reader.read_all(sources) else fail NoAnswer {}
  readings.map(reading => Script {
    name: reading.script,
    accesses: reading.findings.map(finding => to_access(finding)),
    doubts: reading.doubts,
  })
}
