#!/bin/sh
# Puts a fresh virtual environment in a copy of the example, and then a copy of one of its packages.
set -eu
cp -R "$(dirname "$0")/../example" lab
"$PROGRAM" rebuild lab averages/BH02.txt > expected

python3 -m venv lab/venv
timeout 60 "$PROGRAM" rebuild lab averages/BH02.txt > out 2>&1 || { echo "with venv, the exit code is $?"; exit 1; }
diff expected out

# Since Python 3.12, an environment has only pip.
package=$(ls -d lab/venv/lib/*/site-packages/pip lab/venv/lib/*/site-packages/setuptools 2> /dev/null | tail -n 1)
mv "$package" lab/ && rm -r lab/venv
if timeout 60 "$PROGRAM" rebuild lab averages/BH02.txt > out; then code=0; else code=$?; fi
[ $code = 1 ] || { echo "with $package, the exit code is $code"; exit 1; }
{ cat expected; printf '\nNot understood:\n'; } > start
sed '/^Not understood:/q' out | diff start -
