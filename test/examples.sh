#!/bin/sh
# Runs the built program, $PROGRAM, on the examples, and checks what it prints.
set -eu
example=$(dirname "$0")/../example

"$PROGRAM" "$example/housing.model" "$example/old.csv" "$example/new.csv" > out
diff "$example/expected.txt" out

"$PROGRAM" "$example/housing.model" "$example/old.csv" "$example/new.csv" --total > out
{ cat "$example/expected.txt"; echo; cat "$example/expected-total.txt"; } | diff - out

meals=$example/compounding
"$PROGRAM" "$meals/meals.model" "$meals/old.csv" "$meals/new.csv" > out
diff "$meals/expected.txt" out
