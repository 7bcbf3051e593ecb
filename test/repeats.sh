#!/bin/sh
# Runs the built program, $PROGRAM, with --repeat-window on a year at a large lot, and on a camera
# that's stuck.
set -eu
example="$(dirname "$0")/../example"

pair() {
  timeout 90 "$PROGRAM" "$1.csv" --confusions "$example/confusions.csv" \
    --tariff "$example/tariff.csv" --repeat-window "$2" --out "$1" > summary
}

# 1,500 cars a day, which is a million passages. One in 20 is first read with less confidence.
awk '
  function pass(hour, direction,   minute) {
    minute = sprintf("2027-%02d-%02dT%02d:%02d", month, day, hour + rand() * 3, rand() * 59)
    if (++id % 20 == 0) printf "early%d,%s:00Z,%s,%s,0.6\n", id, minute, direction, plate
    printf "%d,%s:08Z,%s,%s,0.9\n", id, minute, direction, plate
  }
  BEGIN {
    srand(1)
    print "id,time,direction,plate,confidence"
    for (month = 1; month <= 12; month++) for (day = 1; day <= 28; day++) {
      for (car = 0; car < 1500; car++) {
        plate = sprintf("%04d%04d", car, car)
        pass(6, "entry")
        pass(16, "exit")
      }
    }
  }' > year.csv
pair year 30s
diff - summary <<END
504,000 firm stays, 0 doubtful stays, 0 unmatched readings
Repeats: 50400 set aside
END

awk -F, 'NR > 1 { print $1 "," $6 }' year/repeats.csv | tr -d '"' | sort > listed
awk -F, '/^early/ { print $1 "," substr($1, 6) }' year.csv | sort | cmp - listed

# One plate is read a million times in a minute.
awk 'BEGIN {
  print "id,time,direction,plate,confidence"
  for (id = 0; id < 1000000; id++) {
    printf "%d,2027-01-04T07:00:%02dZ,entry,NOREAD,0.9\n", id, id % 60
  }
}' > stuck.csv
pair stuck 60s
diff - summary <<END
0 firm stays, 0 doubtful stays, 1 unmatched reading
Repeats: 999999 set aside
END
