#!/bin/sh
# Runs the built program, $PROGRAM, on the examples, and checks its output and its exit codes.
set -eu
example=$(dirname "$0")/../example

"$PROGRAM" "$example/housing.model" "$example/old.csv" "$example/new.csv" > out
diff "$example/expected.txt" out

"$PROGRAM" "$example/housing.model" "$example/old.csv" "$example/new.csv" --total > out
{ cat "$example/expected.txt"; echo; cat "$example/expected-total.txt"; } | diff - out

meals=$example/compounding
"$PROGRAM" "$meals/meals.model" "$meals/old.csv" "$meals/new.csv" > out
diff "$meals/expected.txt" out

code=0
"$PROGRAM" "$example/housing.model" "$example/old.csv" missing.csv 2> err || code=$?
test "$code" = 2
grep -q 'missing.csv: no such file or folder' err

"$PROGRAM" --help | grep -q usage

# A power that's too large for any machine is harmless in a branch that isn't chosen.
printf 'cause Term: term\nforecast = if(term <= 40, 3 ^ term, 0)\n' > model
printf 'assumption,2027\nterm,3\n' > old
printf 'assumption,2027\nterm,999999999999\n' > new
(ulimit -t 5; "$PROGRAM" model old new > out)
grep -q '2027: the forecast fell by 27.00' out

# Nor is it worked out as a FIRST after the first year, in that year or when a later one looks back.
printf 'cause Term: term\nforecast = previous(forecast, 3 ^ term)\n' > model
printf 'assumption,2027,2028,2029\nterm,1,1,1\n' > old
printf 'assumption,2027,2028,2029\nterm,2,999999999999,1\n' > new
(ulimit -t 5; "$PROGRAM" model old new > out)
grep -q '2029: the forecast rose by 6.00' out

# The system kills Python in the second year, as it would if memory ran out.
printf 'cause Term: term\nforecast = 3 ^ term\n' > model
printf 'assumption,2027,2028\nterm,1,1\n' > old
printf 'assumption,2027,2028\nterm,2,999999999999\n' > new
code=0
(ulimit -t 3; "$PROGRAM" model old new > out 2> err) || code=$?
test "$code" = 3
grep -q '2027: the forecast rose by 6.00' out
grep -q 'forecast-moved: stopped at 2028' err

# A warning that can't be written changes neither the report nor the exit code.
printf 'cause A: a, spare\nforecast = 10 ^ (30000 * a)\n' > model
printf 'assumption,2027,2028\na,1,1\nspare,1,1\n' > old
printf 'assumption,2027,2028\na,2,2\nspare,1,1\n' > new
"$PROGRAM" model old new > expected 2> err
echo "forecast-moved: the forecast doesn't use spare" | diff - err
"$PROGRAM" model old new > out 2> /dev/full
cmp expected out
"$PROGRAM" model old new > out 2>&-
cmp expected out

# Each year of that report is more than a pipe holds. A reader's pause doesn't make it a slow year.
"$PROGRAM" model old new 2> err | { sleep 6; cat > out; }
cmp expected out
echo "forecast-moved: the forecast doesn't use spare" | diff - err
