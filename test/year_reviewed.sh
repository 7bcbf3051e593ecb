#!/bin/sh
# Runs the built program, $PROGRAM, on a year at a large lot, and then on its review.
set -eu
. "$(dirname "$0")/large_lots.sh"

write_year
pair year

# The year is handed back with 10,000 decisions of each kind, in two files.
awk '
  BEGIN { split("bill waive reject", word) }
  NR == 1 { print $0 ",decision"; next }
  NR % 15 == 0 && count < 30000 { print $0 "," word[1 + count++ % 3] }' year/firm.csv > stays.csv
awk -F, '
  NR == 1 { print "decision,id,plate" }
  NR % 15 == 7 && count < 20000 { print (count++ % 2 ? "correct" : "discard") "," $5 "," $1 }
  ' year/firm.csv > photos.csv
cp year.csv reviewed.csv
pair reviewed --decisions stays.csv --decisions photos.csv > summary
test "$(tail -n 1 summary)" = \
  'Decisions: 10000 billed, 10000 waived, 10000 rejected, 10000 corrected, 10000 discarded'
check_accounts reviewed
