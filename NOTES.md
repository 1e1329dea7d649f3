# Notes

## Open questions
- If a.py only gives cal.txt a default and never reads it, and b.py reads it, then another script writes it, so it isn't an input. Should it be? That would also list each cached result that a script skips when it's there.
- `original cal.txt` is refused even if the only write of that very name is a default. Should it be accepted then? That would settle the case above, one file at a time.

## Rules that must always hold
1. When I follow a rebuilding order, no script runs before a script that makes what it reads or lists. If no such order exists, I'm told so, and am not given one.
2. If two scripts may write the same file, I'm told.
3. A blank that appears twice in one name stands for the same text both times.
4. A result's list of original inputs has every file that it's made from, and a file that's needed but gone is reported as missing, even when other boreholes still have theirs.
5. If a script or a file name can't be worked out, I'm told. It's never passed over in silence.
6. My scripts are never run, and nothing in my folder is changed.
7. A file that's there is never reported as missing.
8. If a script would stop because one of the boreholes that it finds has lost a file, I'm told of the file, or that the script's boreholes can't be worked out.
9. No plan has a retired script.
10. A file that I call an original is listed as an input, or as missing, whenever the result needs it.
11. The order of accepted facts never changes an answer.
12. With `--inputs-only`, each line on standard output is the name of one file in my folder, and no name comes twice.
13. If a step would overwrite a stated original for a borehole that it finds, I'm told.

## Other rules
- A script is a file whose name ends in .py. The folders .git, .hg, .svn, .venv, site-packages, .ipynb_checkpoints and \_\_pycache\_\_ are skipped, and what's in them counts as not there.
- A link to a file counts as that file, and a broken one as lost. A link to a folder isn't followed, so what's in it counts as not there, and each script that may look there is reported. So is a script that writes a file that's used under another name through a link.
- A search finds a broken link, which is then a borehole, unless the script tests it by `exists` or `isfile`. If it's opened, it's missing by its own name, even if the read has no other file. A link whose target a script may make is never missing, unless it's a stated original.
- Unless a fact says where it runs, a subfolder's script climbs out if any name that it reads, writes, searches or gives to an unknown function does, even one that starts at `__file__`. What it adds to `sys.path` doesn't count.
- An absolute write is also reported if it may end with a name that a script only searches for, unless that search is a plain listing of the folder's top. A name that starts with ~ is absolute.
- Names are case-sensitive, and a backslash in a script's path is a slash.
- An unknown value has no slash in it, unless it was made from a path or is only ever a name's first folder.
- A command-line option whose default looks like a path has that value. Any other option is a blank.
- A loop over a list that's written out gives exact names, and the script needs all of them. A loop over a range gives a blank.
- `xrange`, and `numpy.arange` with whole numbers, are ranges too. An argument that depends on a condition isn't fixed. A range says nothing where the script only picks from it, by an index, a slice, `min` or a `zip` with a shorter list.
- A loop tests for a file or catches errors if anything that it runs does, whichever file or error that is. To test what a search found counts. A `try` around the whole loop doesn't, nor does an inner loop's `break`.
- Only a test of a range's very number skips it, so `n % 2 == 0` and `n > 2` skip nothing. Nor does a test against a list that the script changes, or one that only skips a pair of numbers from two ranges.
- A write doesn't make the file of a number that it skips, so another script's read takes that file as an original, or misses it. If the name has another blank too, the script still counts as its producer, and is asked for its inputs.
- A file that an earlier turn through a range has written isn't missing, as when each turn reads state/{n} and writes state/{n + 1}.
- An extension or a word that a script replaces in a name's fixed text, or splits it at, is taken not to be in its blanks too. For a found name that's split at its dots, that's checked.
- Both sides of a condition count, unless a plain variable settles it. So an optional input that's absent is reported as missing, and two variables that one condition sets are taken in every combination.
- A dict's `get` may give its default, or None, unless the dict is sure to have that key. So a fallback is an input for every borehole that's found, even one with its own entry.
- A function that's never called or passed on doesn't count. If a class is passed to a library, all its methods do. What an imported module does is put down to the script that imports it.
- A library may call a function that it's given at any time until the script ends, unless it's a call such as `sorted`, `map` or `apply`. A later change isn't reported if the new name has a blank, and fits a pattern that its line has already.
- Appending is writing, so two scripts that share a log are in conflict. One script never conflicts with itself.
- If two scripts may write a file that's needed, both are in the order, and the conflict is reported with it.
- A file that one script reads and then rewrites is an original. One that it's sure to have written when it reads it back isn't an input.
- A write isn't sure if it's under a condition, in a `try` that goes on after an error, or for a borehole that its search doesn't find. Nor is a write of one name in a loop that may have no turn. Two conditions are never taken to go together.
- A file that a script tests for, or catches the absence of, isn't missing if the script would then write it under the same name.
- To touch a file or log to it is to append. Mode a+, and h5py's mode a, are also a read once the script seeks, reads or looks something up. A file that's read before it's appended to is missing if it's gone, since the script would stop.
- Where a script merges files into their own folder, only the result that's named on the command line is left out of its inputs. A blank that's in the search too, as {site} is in data/{site}/\*.csv, doesn't count as shared.
- A script that opens one output, such as {hole}\_{run}.csv, and then reads {hole}\_raw.csv or {hole}.csv, means another file. After a loop of such writes has ended, it may be reading one back.
- A file that fits its script's fuller output, as BH1_clean.csv does, isn't an original unless the result needs it by name, or the script merges or appends to what it finds. If that output has a blank of its own, as {hole}\_{run}.csv does, BH_01.csv is an original unless there's a BH.csv.
- If a copy's target has no extension and may be a file or a folder, both count. An unknown name is taken to lack the extension that `savefig` or `numpy.save` would add.
- If a result reads all of clean/*.csv, each such file that's there now has to be rebuildable, or its input is reported as missing.
- A script's own results aren't boreholes, even if they fit one of its reads. Nor is BH1_depth.csv, for a script that reads both {hole}.csv and {hole}_depth.csv.
- A lost file that its script would read and then rewrite is missing, in `check` too, if the script would stop at the read.
- If a name can be split in several ways, as BH_1_a can for {hole}_{run}, a file for any of them will do. If there's none, one line gives them all.
- As in Python, a dot that starts a name doesn't start its ending, so to a listing raw/.DS_Store is the borehole .DS_Store.
- If a found name is opened as a file, folders don't count. If it's neither opened nor used as a folder, both files and folders do.
- A skipped borehole's other files aren't inputs if their own names show it, as depth/._BH1.txt and holes/.old/log do. Otherwise they're listed, like any spare file that fits a read.
- A read under a test of a found name is only needed by the boreholes that pass it. If it has no file at all, `check` still gives its pattern.
- A found file that's opened in several branches is one read, on the first of those lines.
- A read with names from two separate searches needs a file for every pair of them.
- A listing needs its fillers even if its names are only counted or written out, and then no test of them is followed. It doesn't if the script just removes what it finds, or looks for one fixed name, as in `"out" in os.listdir(".")`.
- A script doesn't fill a listing by rewriting a file that it has read, or by adding to a listed folder that it has found or read from.
- A name that's cut or made from a walked folder, or from what `**` found, is a blank of its own, so its result lists every file that's found. Only the whole path below the walk's top ties the two, as when a tree is mirrored.
- A name that's read from inside a found file isn't made from the found name, so it's an ordinary blank.
- The order keeps every link between its scripts, even one that the result doesn't use. Ties go by name.
- `rebuild` lists everything that wasn't understood, in any script that isn't retired, since that script may be a producer.
- A script that takes more than two million steps to follow is reported, and what was found up to there still counts.
- A package is an outermost subfolder with an \_\_init\_\_.py, or else the top if it has one. Once its scripts that aren't understood have taken three million steps between them, beyond 20,000 each, its other scripts get only those 20,000. An ordinary script takes a few thousand.

### Facts
- The facts are UTF-8. A line is split at its first ` = `, or else at its first `=`. A name may have `.`, `..` and doubled slashes, which are tidied away, so \\\\server\share is shown as /server/share.
- An old path has to be absolute, and its case matters, even in a drive's letter.
- A script uses an old path if that's the longest match for a name that it reads, writes, searches, changes its folder to or gives to an unknown function. A path that a longer one always beats is unused.
- A name that's only under an old path for some texts of a blank, such as D:/{site}/a.csv, isn't taken to be. If that may hide a link, a conflict or a file, it's reported as not understood.
- The folder that a script runs from needn't be there.
- A file that only retired scripts use is one that no script uses.
- An optional line is the line that reports give for a read, so an imported function's read is on the line that calls it. A search by itself isn't a read.
- If an optional line and then another line read the same name, they're two reads. In the other order they're one, which isn't optional, unless the optional line takes more boreholes.
- An optional file's producer still reports what it lacks, unless its own read is optional too.
- To append to a file, or to rewrite it in place, is to write it, so such an exact name can't be called an original.
- A search whose files are never opened also fits a stated original, and needs it. If it's gone, the line says `which count.py looks for`.
- A read with blanks needs each stated original that fits it, unless its boreholes come from a range, or from a search that wouldn't find that file. A read with no file at all still has just one line, with its pattern.
- A borehole that would overwrite a stated original may be found in what an earlier step would make. In `check`, that's what any other script would make.
- If a write fits a stated original, and its name is made from a found name or a range in a way that isn't followed, that's under "Not understood". A name that only a run could tell, as from the command line, isn't reported.
- A write only happens if its file is absent when its mode is x, or it's under a test of that file by `exists`, `isfile` or `in os.listdir(...)`, or it handles the error from opening just that file. It still counts if the script may have removed or moved the file first.
- A write doesn't count for a borehole whose input the script tests for, or tries to open, and wouldn't find. Any condition that isn't followed may hold.
- A script that writes one name on several lines is reported for the first that may change the file.
- A conflict's example may be a stated original.
- A file that only goes into stated originals isn't an input, however far back it is, and a script that only makes such files isn't in the plan.

### Just the inputs
- A list that may be short is still printed, with exit code 1. There's no list with NUL between its names.
- A carriage return in a name is a line break too, since some copying tools end a line there.
- Any other name is printed byte for byte, even to a terminal, and even if it has a tab or an escape or isn't UTF-8. Reports still show those as U+FFFD.
- A result that isn't there, and that only a script that isn't understood may write, gives an empty list and exit code 1.
