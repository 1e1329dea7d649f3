#!/bin/sh
# Hands the list from --inputs-only to a real copying tool, for names of every kind.
set -eu
mkdir -p lab/raw
cat > lab/join.py <<'PYTHON'
import os
with open("all", "w") as out:
    for name in sorted(os.listdir("raw")):
        out.write(open("raw/" + name).read())
PYTHON

# Each byte that a name on one line may have, alone and between letters, and some longer names. The
# last two are the characters that stand for a byte that isn't UTF-8, in a report and in the program.
python3 - <<'PYTHON'
odd = [bytes([byte]) for byte in range(1, 256) if byte not in b"\n\r/."]
longer = ["Bjørnøya 1.las", "e\u0301", "\u00e9", "{hole}", "a\\nb", "\u2028", "\ufffd", "\U0010fee9"]
for number, name in enumerate(odd + [b"a%bb" % byte for byte in odd] + [name.encode() for name in longer]):
    with open(b"lab/raw/" + name, "w") as file:
        print(number, file=file)
PYTHON

# One input is a link, whose data has to be copied too.
mkdir lab/store && echo stored > lab/store/x && ln -s ../store/x lab/raw/linked

"$PROGRAM" rebuild lab all --inputs-only > list 2> notes
[ ! -s notes ]
(cd lab && find -L raw -type f) | LC_ALL=C sort > expected
LC_ALL=C sort list | cmp expected -

# The result can be rebuilt from what's copied.
mkdir fresh && cp lab/join.py fresh/
tar -chf - -C lab --verbatim-files-from -T list | tar -xf - -C fresh
(cd lab && python3 join.py) && (cd fresh && python3 join.py)
cmp lab/all fresh/all

# A result that's its own original is spelled as it's on disk too.
latin=$(printf 'raw/a\351b')
"$PROGRAM" rebuild lab "$latin" --inputs-only > own 2> notes
printf '%s\n' "$latin" | cmp own -

# A name with a line break can't pass for another file's, even as the result.
broken=$(printf 'raw/A\njoin.py')
touch "lab/$broken"
code=0 && "$PROGRAM" rebuild lab all --inputs-only > out 2> notes || code=$?
[ $code = 1 ]
cmp list out
grep -q '^  raw/A.*join.py$' notes
code=0 && "$PROGRAM" rebuild lab "$broken" --inputs-only > out 2> notes || code=$?
[ $code = 1 ]
[ ! -s out ]

# A list that can't be written isn't taken for a whole one.
code=0 && "$PROGRAM" rebuild lab all --inputs-only > /dev/full 2> notes || code=$?
[ $code = 3 ]
