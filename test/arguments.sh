#!/bin/sh
# Runs the built program, $PROGRAM, on a file that's missing, and with --help.
set -eu
example=$(dirname "$0")/../example

code=0
"$PROGRAM" "$example/housing.model" "$example/old.csv" missing.csv 2> err || code=$?
test "$code" = 2
grep -q 'missing.csv: no such file or folder' err

"$PROGRAM" --help | grep -q usage
