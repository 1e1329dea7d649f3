// Asks Python's ast module what each script reads and writes. reader.py answers the port, with the
// package in analysis/. The scripts are only parsed, and never run.
import ./scripts { Script }
import ./searches { Search }

pub data Source {
  name: Text,
  code: List<u8>,
  home: Text? = none,  // the folder that it's stated to run from, which is empty for the top
  optional_lines: List<Size> = [],
}

// An old absolute folder, and the one inside that it stands for.
pub data Place { old_path: Text, folder: Text }

pub data Reading {
  script: Script,
  // A cut such as name[:-4] is taken to be at the last dot. These would find the names where it
  // isn't.
  wrong_cuts: List<Search>,
}

pub port Reader {
  // No such cut is followed in the scripts that `distrusted` names.
  // The glue limits the steps that it spends on each script, so this needs no time limit.
  read_all(sources: [Source], places: [Place], distrusted: [Text]) within forever -> List<Reading>
}
