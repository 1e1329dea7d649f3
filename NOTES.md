# Notes

## Rules that must always hold
1. When I follow a rebuilding order, no script runs before a script that makes what it reads or lists. If no such order exists, I'm told so, and am not given one.
2. If two scripts may write the same file, I'm told.
3. A blank that appears twice in one name stands for the same text both times.
4. Each original that a result is made from, including one that I call an original, is listed as an input, or as missing if it's gone. If a script would stop because one of its boreholes has lost a file, I'm told of that file even when the others still have theirs, or else that its boreholes can't be worked out.
5. A file that's there is never reported as missing.
6. If a script or a file name can't be worked out, I'm told. It's never passed over in silence.
7. If a step would overwrite a stated original for a borehole that it finds, I'm told.
8. My scripts are never run, and nothing in my folder is changed.
9. No plan has a retired script.
10. The order of accepted facts never changes an answer.
11. With `--inputs-only`, each line on standard output is the name of one file in my folder, and no name comes twice.

## Other rules
These are the ones that neither SPEC.md nor README.md gives.

### The folder and its links
- A script is a file whose name ends in .py. The skipped folders are .git, .hg, .svn, .venv, site-packages, .ipynb_checkpoints and \_\_pycache\_\_, and what's in them counts as not there.
- A link to a file counts as that file. A link to a folder isn't followed, so what's in it counts as not there, and each script that may look there is reported. So is a script that writes a file that's used under another name through a link.
- A broken link is a lost file, unless a script may make its target and that isn't a stated original. A search still finds it, so it's a borehole, unless the script tests it by `exists` or `isfile`. If it's opened, it's missing by its own name, even if the read has no other file.

### Following a script
- Both sides of a condition count, unless a plain variable settles it. So an input that a script can do without is reported as missing if it's absent, and two variables that one condition sets are taken in every combination.
- A dict's `get` may give its default, or None, unless the dict is sure to have that key. So a fallback is an input for every borehole that's found, even one with its own entry.
- A function that's never called or passed on doesn't count. If a class is passed to a library, all its methods do. What an imported module does is put down to the script that imports it, on the line that leads there.
- A library may call a function that it's given at any time until the script ends, unless it's a call such as `sorted`, `map` or `apply`. A later change isn't reported if the new name has a blank, and fits a pattern that its line has already.
- A script that takes more than two million steps to follow is reported, and what was found up to there still counts. An ordinary script takes a few thousand.
- A package is an outermost subfolder with an \_\_init\_\_.py, or else the top if it has one. Once its scripts that aren't understood have taken three million steps between them, beyond 20,000 each, its other scripts get only those 20,000.

### Names
- A backslash in a script's path is a slash, and a name that starts with ~ is absolute.
- An unknown value has no slash in it, unless it was made from a path or is only ever a name's first folder.
- A command-line option whose default looks like a path has that value. Any other option is a blank.
- A loop over a list that's written out gives exact names, and the script needs all of them.
- An extension or a word that a script replaces in a name's fixed text, or splits it at, is taken not to be in its blanks too.
- If a copy's target has no extension and may be a file or a folder, both count. An unknown name is taken to lack the extension that `savefig` or `numpy.save` would add.
- A subfolder's script climbs out of the folder if any name that it reads, writes, searches or gives to an unknown function does, even one that starts at `__file__`. What it adds to `sys.path` doesn't count.
- An absolute write is also reported if it may end with a name that a script only searches for, unless that search is a plain listing of the folder's top.

### Found names
- If a found name is opened as a file, folders don't count. If it's neither opened nor used as a folder, both files and folders do.
- As in Python, a dot that starts a name doesn't start its ending, so to a listing raw/.DS_Store is the borehole .DS_Store.
- A script's own results aren't boreholes, even if they fit one of its reads. Nor is BH1_depth.csv, for a script that reads both {hole}.csv and {hole}_depth.csv.
- If a name can be split in several ways, as BH_1_a can for {hole}_{run}, a file for any of them will do. If there's none, one line gives them all.
- A read under a test of a found name is only needed by the boreholes that pass it, though `check` gives its pattern if it has no file at all. A found file that's opened in several branches is one read, on the first of those lines.
- A skipped borehole's other files aren't inputs if their own names show it, as depth/._BH1.txt and holes/.old/log do. Otherwise they're listed, like any spare file that fits a read.
- A name that's cut or made from a walked folder, or from what `**` found, is a blank of its own, so its result lists every file that's found. Only the whole path below the walk's top ties the two, as when a tree is mirrored.
- A name that's read from inside a found file isn't made from the found name, so it's an ordinary blank.

### Ranges
- `xrange`, and `numpy.arange` with whole numbers, are ranges too. An argument that depends on a condition isn't fixed. A range says nothing where the script only picks from it, by an index, a slice, `min` or a `zip` with a shorter list.
- A loop tests for a file or catches errors if anything that it runs does, whichever file or error that is. To test what a search found counts. A `try` around the whole loop doesn't, nor does an inner loop's `break`.
- Only a test of a range's very number skips it, so `n % 2 == 0` and `n > 2` skip nothing. Nor does a test against a list that the script changes, or one that only skips a pair of numbers from two ranges.
- A write doesn't make the file of a number that it skips, so another script's read takes that file as an original, or misses it. If the name has another blank too, the script still counts as its producer, and is asked for its inputs.

### A script's own files
A file that one script both reads and writes is its own result, and so no input, if it's sure to have written the file by the time of the read. If it reads the file first, it's an original, and is missing once it's gone, in `check` too. In detail:
- **Writing.** To touch a file or log to it is to append. Mode a+, and h5py's mode a, are also a read once the script seeks, reads or looks something up.
- **Being sure.** A write isn't sure if it's under a condition, in a `try` that goes on after an error, or for a borehole that its search doesn't find. Nor is a write of one name in a loop that may have no turn. Two conditions are never taken to go together.
- **Doing without.** A file isn't missing if the script tests for it, or catches its absence, and would then write it under the same name. Nor is one that an earlier turn through a range has written, as when each turn reads state/{n} and writes state/{n + 1}.
- **Names that are alike.** A script that opens one output, such as {hole}\_{run}.csv, and then reads {hole}\_raw.csv or {hole}.csv, means another file. After a loop of such writes has ended, it may be reading one back.
- **Earlier runs.** A file that fits its script's fuller output, as BH1_clean.csv does, isn't an original unless the result needs it by name, or the script merges or appends to what it finds. If that output has a blank of its own, as {hole}\_{run}.csv does, BH_01.csv is an original unless there's a BH.csv.
- **Merging.** Only the result that's named on the command line is left out of a merge's inputs. A blank that's in the search too, as {site} is in data/{site}/\*.csv, doesn't count as shared.

### Plans
- The order keeps every link between its scripts, even one that the result doesn't use. Ties go by name.
- Appending is writing, so two scripts that share a log are in conflict. One script never conflicts with itself. If two scripts may write a file that's needed, both are in the order.
- If a result reads all of clean/\*.csv, each such file that's there now has to be rebuildable, or its input is reported as missing.
- A listing needs its fillers even if its names are only counted or written out, and then no test of them is followed. It doesn't if the script just removes what it finds, or looks for one fixed name, as in `"out" in os.listdir(".")`.
- A script doesn't fill a listing by rewriting a file that it has read, or by adding to a listed folder that it has found or read from.
- `rebuild` lists everything that wasn't understood, in any script that isn't retired, since that script may be a producer.

### Facts
- The facts are UTF-8. A line is split at its first ` = `, or else at its first `=`. A name may have `.`, `..` and doubled slashes, which are tidied away, so \\\\server\share is shown as /server/share.
- An old path's case matters, even in a drive's letter. A script uses an old path if that's the longest match for a name that it reads, writes, searches, changes its folder to or gives to an unknown function. A path that a longer one always beats is unused.
- The folder that a script runs from needn't be there.
- A file that only retired scripts use is one that no script uses.
- An optional line is the line that reports give for a read, and a search by itself isn't a read. An optional file's producer reports what it lacks, unless its own read is optional too.
- If an optional line and then another line read the same name, they're two reads. In the other order they're one, which isn't optional, unless the optional line takes more boreholes.

### Stated originals
- A read with blanks needs each stated original that fits it, unless its boreholes come from a range, or from a search that wouldn't find that file. So does a search whose files are never opened, and if the file is gone, the line says `which count.py looks for`.
- A file that only goes into stated originals isn't an input, however far back it is, and a script that only makes such files isn't in the plan.
- A borehole that would overwrite one may be found in what an earlier step would make. In `check`, that's what any other script would make. A borehole doesn't count if the script tests for its input, or tries to open it, and wouldn't find it. Any condition that isn't followed may hold.
- A write only happens if its file is absent when its mode is x, or it's under a test of that file by `exists`, `isfile` or `in os.listdir(...)`, or it handles the error from opening just that file. It still overwrites if the script may have removed or moved the file first.
- A script that writes one name on several lines is reported for the first that may change the file.

### Just the inputs
- A carriage return in a name is a line break too, since some copying tools end a line there.
- Any other name is printed byte for byte, even to a terminal, and even if it has a tab or an escape or isn't UTF-8. A report shows each of those as U+FFFD.
- A result that isn't there, and that only a script that isn't understood may write, gives an empty list and exit code 1.
