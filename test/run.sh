#!/bin/sh
# Tries the built program, $PROGRAM. It runs in an empty folder.
set -eu

printf 'time,direction,plate,confidence\n2027-01-04T07:30:00Z,entry,AB12CDE,0.97\n' > readings.csv
test "$("$PROGRAM" readings.csv)" = '1 reading'
