#!/bin/sh
# Runs the built program, $PROGRAM, on real folders. It starts in an empty folder.
set -eu
example=$(dirname "$0")/../example

# Runs the program, saves what it prints in the file out, and checks its exit code.
expect_exit() {
  expected_code=$1
  shift
  code=0
  "$PROGRAM" "$@" > out 2>&1 || code=$?
  [ "$code" = "$expected_code" ] || { echo "$*: expected exit code $expected_code, but got $code: $(cat out)"; exit 1; }
}

expect_line() {
  grep -qxF -- "$1" out || { echo "expected the line '$1', but got: $(cat out)"; exit 1; }
}

# The example's plan really does rebuild its result, from nothing but what the plan lists.
expect_exit 0 rebuild "$example" averages/BH02.txt
for input in $(sed -n '/^Original inputs:/,/^$/s/^  //p' out); do
  mkdir -p "fresh/$(dirname "$input")"
  cp "$example/$input" "fresh/$input"
done
for script in $(sed -n 's/^  [0-9]*\. //p' out); do
  cp "$example/$script" fresh/
  (cd fresh && python3 "$script")
done
[ "$(cat fresh/averages/BH02.txt)" = 2.54 ]
[ ! -e fresh/raw/BH01 ]

# Whichever file is lost, it's reported just when the script really does stop for want of it.
mkdir -p whole/raw whole/depth whole/holes/A whole/holes/B
(cd whole && touch raw/A.csv raw/B.csv depth/A.txt depth/B.txt depth/spare.txt holes/A/log holes/B/log)
cat > whole/join.py <<'PYTHON'
from pathlib import Path
for f in Path("raw").glob("*.csv"):
    open(f"depth/{f.stem}.txt"), open(f), open(f"holes/{f.stem}/log")
open("all.csv", "w")
PYTHON
for file in $(cd whole && ls raw/* depth/* holes/*/log); do
  rm -rf damaged && cp -R whole damaged && rm "damaged/$file"
  if (cd damaged && python3 join.py 2> /dev/null); then stops=0; else stops=1; fi
  for command in 'check damaged' 'rebuild damaged all.csv'; do
    expect_exit $stops $command
    [ $stops = 0 ] || expect_line "  $file, which join.py:3 reads"
  done
done

# Scripts are never run, and the folder is left as it was.
mkdir lab
echo "open('ran', 'w'); open('$PWD/ran', 'w')" > lab/writes.py
echo "import writes" > lab/imports.py
ls -lR --full-time lab > before
expect_exit 1 rebuild lab ran
ls -lR --full-time lab | diff before -
[ ! -e ran ]

# Odd files are reported, and don't stop the others from being read.
mkdir odd
printf 'open("a.csv", "w")\n' > odd/good.py
printf '\0\377' > odd/binary.py
printf 'open("\\ud800")\n' > "odd/$(printf 'caf\351').py"
ln -s nowhere odd/dangling.py
mkfifo odd/pipe.py
expect_exit 1 scan odd
expect_line '  writes a.csv (line 1, 0 files)'
expect_line '  reads \ud800 (line 1, 0 files)'
for script in binary dangling pipe; do grep -q "^  $script.py can't be" out; done

# The facts may be anywhere, and their option may come first.
mkdir "my facts" && echo 'retired writes.py' > "my facts/lab.txt" && cp "my facts/lab.txt" lab/
for facts in "my facts/lab.txt" "$PWD/my facts/lab.txt" lab/lab.txt; do
  expect_exit 0 rebuild lab ran --facts "$facts"
  expect_line '  1. imports.py'
  expect_exit 0 --facts "$facts" check lab
done
expect_exit 2 scan odd --facts "my facts/lab.txt"
expect_line 'lineage: my facts/lab.txt:1: the folder has no script called writes.py'
expect_exit 2 scan odd --facts "my facts"

# A script that can't be read may be retired.
printf 'retired %s.py\n' binary dangling pipe > facts
expect_exit 0 scan odd --facts facts
