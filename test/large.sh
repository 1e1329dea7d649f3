#!/bin/sh
# A large library: 5,000 boreholes, 25,000 files, and 300 scripts in chains of 100.
set -eu
python3 - <<'PYTHON'
import os

for folder in ["raw/a", "raw/b", "raw/c", "a/50", "b/99"]:
    os.makedirs(f"lab/{folder}")
    for number in range(5000):
        open(f"lab/{folder}/BH{number:04d}.csv", "w").close()
for chain in "abc":
    for step in range(100):
        source = f"{chain}/{step - 1}" if step else f"raw/{chain}"
        with open(f"lab/{chain}_{99 - step:02d}.py", "w") as script:
            script.write(f"h = input()\nopen(f'{source}/{{h}}.csv')\nopen(f'{chain}/{step}/{{h}}.csv', 'w')\n")
with open("lab/total.py", "w") as script:
    script.write("import glob\nfor f in glob.glob('a/99/*') + glob.glob('b/99/*'): open(f)\nopen('total', 'w')\n")
PYTHON

"$PROGRAM" check lab > out
"$PROGRAM" rebuild lab c/99/BH4321.csv > out
[ "$(grep -c '^  raw/' out)" = 1 ]
grep -qxF '  raw/c/BH4321.csv' out
grep -qxF '  100. c_00.py' out

"$PROGRAM" rebuild lab total > out
[ "$(grep -c '^  raw/' out)" = 10000 ]
grep -qxF '  201. total.py' out
"$PROGRAM" rebuild lab total --inputs-only > list
sed -n '/^Original inputs:/,/^$/s/^  //p' out | diff list -

# A thousand of the files at the end of one chain were made by hand, so their raw files aren't needed.
seq -f 'original b/99/BH%04g.csv' 0 999 > facts
"$PROGRAM" rebuild lab total --facts facts > out
[ "$(grep -c '^  raw/' out)" = 9000 ]
[ "$(grep -c '^  b/99/' out)" = 1000 ]

# Two of 5,000 depth files are lost, and the boreholes that need them come down a chain of 100.
mkdir lab/depth
(cd lab/depth && seq -f 'BH%04g.txt' 0 4999 | xargs touch && rm BH0007.txt BH4321.txt)
echo "h = input(); open(f'c/99/{h}.csv'); open(f'depth/{h}.txt'); open('deep', 'w')" > lab/deep.py
if "$PROGRAM" rebuild lab deep > out; then exit 1; fi
printf '  depth/BH%s.txt, which deep.py:1 reads\n' 0007 4321 > expected
sed '1,/^Missing inputs:/d' out | diff expected -

# The same two are lost for a script that lists 5,000 files, and for one that never opens them.
start='import os
for f in os.listdir("raw/a"):
  if f.lower().endswith(".csv"): open(f"depth/{f[:-4]}.txt"); open("listed", "w")'
for opening in '' '; open("raw/a/" + f)'; do
  echo "$start$opening" > lab/deep.py
  if "$PROGRAM" rebuild lab listed > out; then exit 1; fi
  sed '1,/^Missing inputs:/d; s/:3 reads/:1 reads/' out | diff expected -
done

# They're lost for the longest range too, which also numbers 5,000 results that are there already.
mkdir lab/numbered
(cd lab/numbered && seq 0 4999 | xargs touch)
(cd lab/depth && seq -f 'BH%04g.txt' 5000 9999 | xargs touch)
echo "for n in range(10000): open(f'depth/BH{n:04d}.txt'); open(f'numbered/{n}', 'w')" > lab/deep.py
echo "import glob; [open(f) for f in glob.glob('numbered/*')]; open('counted', 'w')" > lab/count.py
if "$PROGRAM" rebuild lab counted > out; then exit 1; fi
sed '1,/^Missing inputs:/d' out | diff expected -
