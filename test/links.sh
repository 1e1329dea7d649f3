#!/bin/sh
# Turns each of a folder's files and subfolders into a link, in each way. The plan then has to be as
# good as it was, or else exit with 1.
set -eu
mkdir -p whole/raw/1990 whole/raw/1991 whole/depth whole/clean whole/store
(cd whole && touch raw/1990/A.csv raw/1991/B.csv depth/A.txt depth/B.txt clean/A.csv clean/B.csv)
cat > whole/join.py <<'PYTHON'
import glob, os
for f in glob.glob("raw/*/*.csv"):
    hole = os.path.basename(f)[:-4]
    open(f), open(f"depth/{hole}.txt"), open(f"clean/{hole}.csv", "w")
PYTHON
echo "import glob; [open(f) for f in glob.glob('clean/*')]; open('all', 'w')" > whole/total.py
"$PROGRAM" rebuild whole all > expected

wrong=0
for name in $(cd whole && ls -d raw raw/* raw/*/* depth depth/* clean clean/*); do
  up=$(dirname "./$name" | sed 's|/[^/]*|/..|g')
  for way in inside outside broken; do
    rm -rf lab moved && cp -R whole lab
    case $way in
      inside) mv "lab/$name" lab/store/moved && ln -s "$up/store/moved" "lab/$name" ;;
      outside) mv "lab/$name" moved && ln -s "$PWD/moved" "lab/$name" ;;
      broken) rm -r "lab/$name" && ln -s "$up/store/gone" "lab/$name" ;;
    esac
    if "$PROGRAM" rebuild lab all > out 2>&1; then code=0; else code=$?; fi
    case $way/$name in
      # A lost input is reported. A lost result is made again.
      broken/clean/*) cmp -s expected out ;;
      broken/*) [ $code = 1 ] ;;
      # A linked file is as good as the file, and a linked folder is reported.
      *.*) cmp -s expected out ;;
      *) [ $code = 1 ] && grep -qF "may look in $name, which is a link" out ;;
    esac || { echo "$name, as a link ($way), gave: $(cat out)"; wrong=$((wrong + 1)); }
  done
done
[ $wrong = 0 ] || { echo "$wrong links got a wrong plan"; exit 1; }
