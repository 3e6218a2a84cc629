#!/bin/sh
# Runs the built program, $PROGRAM, on the example, and checks its output and its exit codes.
set -eu
example=$(dirname "$0")/../example

"$PROGRAM" "$example/housing.model" "$example/old.csv" "$example/new.csv" > out
diff "$example/expected.txt" out

code=0
"$PROGRAM" "$example/housing.model" "$example/old.csv" missing.csv 2> err || code=$?
test "$code" = 2
grep -q 'missing.csv: no such file or folder' err

"$PROGRAM" --help | grep -q usage
