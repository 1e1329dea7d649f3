// The scripts in a folder, each with the patterns of the files that it reads and writes.
import ./patterns { Blank, Pattern, Piece }
import ./reader { Direction, Doubt, Finding, Reader, Source }

pub data Access {
  direction: Direction,
  line: Size,
  pattern: Pattern,
  is_outside: Bool,
  searched: List<Blank> = [],
}

// The accesses are in the order in which the script would reach them.
pub data Script { name: Text, accesses: List<Access>, doubts: List<Doubt> }

fn to_access(finding: Finding) -> Access {
  pieces = finding.name.flat_map(part => match part {
    :text(text) => Pattern.exact(text.char_list()).pieces
    :blank(blank) => [Piece.blank(blank)]
  })

  Access {
    direction: finding.direction,
    line: finding.line,
    pattern: Pattern { pieces },
    is_outside: finding.is_outside,
    searched: finding.searched,
  }
}

pub fn analyze(sources: [Source]) -> List<Script> {
  :ok(readings) = Reader.read_all(sources) else fail NoAnswer {}
  readings.map(reading => Script {
    name: reading.script,
    accesses: reading.findings.map(finding => to_access(finding)),
    doubts: reading.doubts,
  })
}
