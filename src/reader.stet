// Asks Python's ast module what each script reads and writes. reader.py answers the port, with the
// package in analysis/. The scripts are only parsed, and never run.
import ./patterns { Blank }

pub data Source {
  name: Text,
  code: List<u8>,
  home: Text? = none,  // the folder that it's stated to run from, which is empty for the top
  optional_lines: List<Size> = [],
}

// An old absolute folder, and the one inside that it stands for.
pub data Place { old_path: Text, folder: Text }

pub type Direction = reads | writes
pub type Part = text(Text) | blank(Blank)

// A script's test of a found name, with or without its folders, and which way the test has to go.
pub data Test { shape: List<Part>, ignores_case: Bool, has_folders: Bool, holds: Bool }

// A name gets through if it passes all the tests of any one way.
pub type Ways = List<List<Test>>

// Which of the names that fit a search count.
pub type Finds =
  | files
  | folders
  | folders_or_else_files  // for a name that's used as a folder, but not where it was found
  | numbers                // for a range, which looks at no file

// A search or a listing of a folder. `searched` has the blanks that it fills in.
pub data Search {
  name: List<Part>,
  finds: Finds,
  searched: List<Blank>,
  ways: Ways,
  skips_broken_links: Bool,  // as it does after a test by isfile
}

// As in ranges.Range.
pub data Range { name: List<Part>, reached: List<Text>, skipped: List<Text> }

// A read or a write. Its name starts at the folder's top, unless it's outside the folder.
pub data Finding {
  direction: Direction,
  // whether it's a write that keeps what's in the file, and makes one if there's none
  appends: Bool,
  is_optional: Bool,  // whether it's a read that's stated to do without its files
  line: Size,
  name: List<Part>,
  is_outside: Bool,
  // the blanks that a search or a listing filled in, if these are the very files that it found
  searched: List<Blank>,
  ways: Ways,
  // the searches that its blanks come from, apart from any that a read opens in full
  searches: List<Search>,
  // whether it has a blank that's made from a found name in an unknown way
  is_obscure: Bool,
  // a number for each loop of unknown length that it's in, from the outermost
  loops: List<Int>,
  sources: List<Search>,  // all the searches that its blanks come from
  ranges: List<Range>,    // and the fixed ranges
  // for a read, the positions of the script's earlier writes that may not have happened by then
  unsure_writes: List<Size>,
  // whether it's a read that allows for its file to be gone, in a script that would then make it
  has_fallback: Bool,
  // for a write, its first line that may change a file, and not just make one that's absent
  changes_on: Size?,
  // for a write, the positions of the reads whose files have to be there for it to happen
  guards: List<Size>,
}

// Something that may hide a read or a write. The line is none if it's about the whole script.
pub data Doubt { line: Size?, message: Text }

// The findings are in the order in which the script would reach them.
pub data Reading {
  script: Text,
  home: Text?,          // the subfolder that it's run from, unless that's the top
  expects: List<Text>,  // the old paths that it uses, in order
  findings: List<Finding>,
  read_lines: List<Size>,  // each line with a read, even one that isn't a finding
  ranges: List<Range>,     // those that say which boreholes count
  // the listings whose names get into no file's name, which fill in no blank
  searches: List<Search>,
  doubts: List<Doubt>,
  // A cut such as name[:-4] is taken to be at the last dot. These would find the names where it
  // isn't.
  wrong_cuts: List<Search>,
}

pub port Reader {
  // No such cut is followed in the scripts that `distrusted` names.
  // The glue limits the steps that it spends on each script, so this needs no time limit.
  read_all(sources: [Source], places: [Place], distrusted: [Text]) within forever -> List<Reading>
}
