#!/bin/sh
# Runs the built program, $PROGRAM, on a year in which many plates are only partly read.
set -eu
. "$(dirname "$0")/large_lots.sh"

write_year

# Half of the exits are read as one partial plate, which fits a regular's.
awk -F, -v OFS=, '
  NR == 2 { part = substr($4, 1, 3) "????" }
  $3 == "exit" && NR % 4 < 2 { $4 = part }
  1' year.csv > partial.csv
pair partial
check_accounts partial
