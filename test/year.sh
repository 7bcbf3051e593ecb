#!/bin/sh
# Runs the built program, $PROGRAM, on a year at a large lot.
set -eu
. "$(dirname "$0")/large_lots.sh"

write_year
pair year
check_accounts year
test "$(wc -l < year/firm.csv)" -gt 450000  # Of 504,000 visits.
