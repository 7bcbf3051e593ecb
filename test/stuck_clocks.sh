#!/bin/sh
# Runs the built program, $PROGRAM, on gates whose clocks are stuck.
set -eu
. "$(dirname "$0")/large_lots.sh"

# Every car comes and goes along with every other.
awk 'BEGIN {
  print "id,time,direction,plate,confidence"
  for (car = 0; car < 100000; car++) {
    plate = sprintf("%05d%05d", car, car)
    printf "in%d,2027-01-04T07:00:00Z,entry,%s,0.9\n", car, plate
    printf "out%d,2027-01-04T17:00:00Z,exit,%s,0.9\n", car, plate
  }
}' > crowd.csv
pair crowd
check_accounts crowd
