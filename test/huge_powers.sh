#!/bin/sh
# Runs the built program, $PROGRAM, on powers that it could never finish, with a limit on CPU time.
set -eu

# A power that's too large for any machine is harmless in a branch that isn't chosen.
printf 'cause Term: term\nforecast = if(term <= 40, 3 ^ term, 0)\n' > model
printf 'assumption,2027\nterm,3\n' > old
printf 'assumption,2027\nterm,999999999999\n' > new
(ulimit -t 5; "$PROGRAM" model old new > out)
grep -q '2027: the forecast fell by 27.00' out

# Nor is it worked out as a FIRST after the first year, in that year or when a later one looks back.
printf 'cause Term: term\nforecast = previous(forecast, 3 ^ term)\n' > model
printf 'assumption,2027,2028,2029\nterm,1,1,1\n' > old
printf 'assumption,2027,2028,2029\nterm,2,999999999999,1\n' > new
(ulimit -t 5; "$PROGRAM" model old new > out)
grep -q '2029: the forecast rose by 6.00' out

# The system kills Python in the second year, as it would if memory ran out.
printf 'cause Term: term\nforecast = 3 ^ term\n' > model
printf 'assumption,2027,2028\nterm,1,1\n' > old
printf 'assumption,2027,2028\nterm,2,999999999999\n' > new
code=0
(ulimit -t 3; "$PROGRAM" model old new > out 2> err) || code=$?
test "$code" = 3
grep -q '2027: the forecast rose by 6.00' out
grep -q 'forecast-moved: stopped at 2028' err
