#!/bin/sh
# Runs the built program, $PROGRAM, with a standard error that fails, and with a reader that pauses.
set -eu

# A warning that can't be written changes neither the report nor the exit code.
printf 'cause A: a, spare\nforecast = 10 ^ (30000 * a)\n' > model
printf 'assumption,2027,2028\na,1,1\nspare,1,1\n' > old
printf 'assumption,2027,2028\na,2,2\nspare,1,1\n' > new
"$PROGRAM" model old new > expected 2> err
echo "forecast-moved: the forecast doesn't use spare" | diff - err
"$PROGRAM" model old new > out 2> /dev/full
cmp expected out
"$PROGRAM" model old new > out 2>&-
cmp expected out

# Each year of that report is more than a pipe holds. A reader's pause doesn't make it a slow year.
"$PROGRAM" model old new 2> err | { sleep 6; cat > out; }
cmp expected out
echo "forecast-moved: the forecast doesn't use spare" | diff - err
