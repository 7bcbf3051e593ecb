#!/bin/sh
# Runs the built program, $PROGRAM, on a year at a large lot, and on cameras that are stuck.
set -eu
example="$(dirname "$0")/../example"

pair() {
  name=$1
  shift
  timeout 90 "$PROGRAM" "$name.csv" --confusions "$example/confusions.csv" \
    --tariff "$example/tariff.csv" --out "$name" "$@"
}

# Each reading has to be in exactly one firm, proposed or decided stay, or unmatched or discarded.
# A row's cells may be in quotes, but none of them has a comma.
check_accounts() {
  {
    awk -F, 'NR > 1 { print $5; print $9 }' "$1/firm.csv"
    awk -F, '$2 ~ /proposed/ { print $8; print $12 }' "$1/review.csv"
    awk -F, 'NR > 1 { print $1 }' "$1/unmatched.csv"
    if [ -f "$1/decided.csv" ]; then
      awk -F, 'NR > 1 { print $5; print $9 }' "$1/decided.csv"
      awk -F, 'NR > 1 { print $1 }' "$1/discarded.csv"
    fi
  } | tr -d '"' | sort > reported
  awk -F, 'NR > 1 { print $1 }' "$1.csv" | sort | cmp - reported
}

# 1,300 regulars and 200 one-time visitors a day, which is about a million readings.
awk '
  function any_character() { return substr("ABCDEFGHIKLMNOPRSTZ0123456789", 1 + int(rand() * 29), 1) }
  function new_plate(   plate) {
    while (length(plate) < 7) plate = plate any_character()
    return plate
  }
  function pass(hour, direction, plate,   at, confidence) {
    if (rand() < 0.02) return
    confidence = 0.75 + rand() / 4
    if (rand() < 0.05) {
      at = int(rand() * 7)
      plate = substr(plate, 1, at) (rand() < 0.5 ? "?" : any_character()) substr(plate, at + 2)
      confidence -= 0.4
    }
    printf "%d,2027-%02d-%02dT%02d:%02d:00Z,%s,%s,%.2f\n",
      ++id, month, day, hour + rand() * 3, rand() * 59, direction, plate, confidence
  }
  BEGIN {
    srand(1)
    print "id,time,direction,plate,confidence"
    for (car = 0; car < 1300; car++) regular[car] = new_plate()
    for (month = 1; month <= 12; month++) for (day = 1; day <= 28; day++) {
      for (car = 0; car < 1500; car++) {
        plate = car < 1300 ? regular[car] : new_plate()
        pass(6, "entry", plate)
        pass(16, "exit", plate)
      }
    }
  }' > year.csv
pair year
check_accounts year
test "$(wc -l < year/firm.csv)" -gt 450000  # Of 504,000 visits.

# The year is handed back with 10,000 decisions of each kind, in two files.
awk '
  BEGIN { split("bill waive reject", word) }
  NR == 1 { print $0 ",decision"; next }
  NR % 15 == 0 && count < 30000 { print $0 "," word[1 + count++ % 3] }' year/firm.csv > stays.csv
awk -F, '
  NR == 1 { print "decision,id,plate" }
  NR % 15 == 7 && count < 20000 { print (count++ % 2 ? "correct" : "discard") "," $5 "," $1 }
  ' year/firm.csv > photos.csv
cp year.csv reviewed.csv
pair reviewed --decisions stays.csv --decisions photos.csv > summary
test "$(tail -n 1 summary)" = \
  'Decisions: 10000 billed, 10000 waived, 10000 rejected, 10000 corrected, 10000 discarded'
check_accounts reviewed

# However often one plate is read, in either direction or both, a year takes seconds.
for stuck in exit entry_exit entry; do
  awk -F, -v OFS=, -v stuck=$stuck 'index(stuck, $3) { $4 = "NOREAD" } 1' year.csv > $stuck.csv
  pair $stuck
  check_accounts $stuck
done

# Half of the exits are read as one partial plate, which fits a regular's.
awk -F, -v OFS=, '
  NR == 2 { part = substr($4, 1, 3) "????" }
  $3 == "exit" && NR % 4 < 2 { $4 = part }
  1' year.csv > partial.csv
pair partial
check_accounts partial

# The clocks are stuck, so that every car comes and goes along with every other.
awk 'BEGIN {
  print "id,time,direction,plate,confidence"
  for (car = 0; car < 100000; car++) {
    plate = sprintf("%05d%05d", car, car)
    printf "in%d,2027-01-04T07:00:00Z,entry,%s,0.9\n", car, plate
    printf "out%d,2027-01-04T17:00:00Z,exit,%s,0.9\n", car, plate
  }
}' > crowd.csv
pair crowd
check_accounts crowd

# Both cameras give every car the same plate for a day, while cars keep coming and going.
awk 'BEGIN {
  print "id,time,direction,plate,confidence"
  for (t = 0; t < 86400; t += 4) {
    printf "%d,2027-01-04T%02d:%02d:%02dZ,%s,NOREAD,0.9\n",
      t, t / 3600, t / 60 % 60, t % 60, t % 8 ? "exit" : "entry"
  }
}' > stuck.csv
pair stuck
check_accounts stuck
