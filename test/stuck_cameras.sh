#!/bin/sh
# Runs the built program, $PROGRAM, on cameras that give every car the same plate.
set -eu
. "$(dirname "$0")/large_lots.sh"

write_year

# However often one plate is read, in either direction or both, a year takes seconds.
for stuck in exit entry_exit entry; do
  awk -F, -v OFS=, -v stuck=$stuck 'index(stuck, $3) { $4 = "NOREAD" } 1' year.csv > $stuck.csv
  pair $stuck
  check_accounts $stuck
done

# Both cameras give every car the same plate for a day, while cars keep coming and going.
awk 'BEGIN {
  print "id,time,direction,plate,confidence"
  for (t = 0; t < 86400; t += 4) {
    printf "%d,2027-01-04T%02d:%02d:%02dZ,%s,NOREAD,0.9\n",
      t, t / 3600, t / 60 % 60, t % 60, t % 8 ? "exit" : "entry"
  }
}' > stuck.csv
pair stuck
check_accounts stuck
