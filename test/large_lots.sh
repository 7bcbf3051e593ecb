# What the scripts that try large lots share. It has no #! line, so it isn't run by itself.
example="$(dirname "$0")/../example"

pair() {
  name=$1
  shift
  timeout 90 "$PROGRAM" "$name.csv" --confusions "$example/confusions.csv" \
    --tariff "$example/tariff.csv" --out "$name" "$@"
}

# Each reading has to be in exactly one firm, proposed or decided stay, or unmatched or discarded.
# A row's cells may be in quotes, but none of them has a comma.
check_accounts() {
  {
    awk -F, 'NR > 1 { print $5; print $9 }' "$1/firm.csv"
    awk -F, '$2 ~ /proposed/ { print $8; print $12 }' "$1/review.csv"
    awk -F, 'NR > 1 { print $1 }' "$1/unmatched.csv"
    if [ -f "$1/decided.csv" ]; then
      awk -F, 'NR > 1 { print $5; print $9 }' "$1/decided.csv"
      awk -F, 'NR > 1 { print $1 }' "$1/discarded.csv"
    fi
  } | tr -d '"' | sort > reported
  awk -F, 'NR > 1 { print $1 }' "$1.csv" | sort | cmp - reported
}

# Writes year.csv, with 1,300 regulars and 200 one-time visitors a day. That's about a million
# readings.
write_year() {
  awk '
    function any_character() {
      return substr("ABCDEFGHIKLMNOPRSTZ0123456789", 1 + int(rand() * 29), 1)
    }
    function new_plate(   plate) {
      while (length(plate) < 7) plate = plate any_character()
      return plate
    }
    function pass(hour, direction, plate,   at, confidence) {
      if (rand() < 0.02) return
      confidence = 0.75 + rand() / 4
      if (rand() < 0.05) {
        at = int(rand() * 7)
        plate = substr(plate, 1, at) (rand() < 0.5 ? "?" : any_character()) substr(plate, at + 2)
        confidence -= 0.4
      }
      printf "%d,2027-%02d-%02dT%02d:%02d:00Z,%s,%s,%.2f\n",
        ++id, month, day, hour + rand() * 3, rand() * 59, direction, plate, confidence
    }
    BEGIN {
      srand(1)
      print "id,time,direction,plate,confidence"
      for (car = 0; car < 1300; car++) regular[car] = new_plate()
      for (month = 1; month <= 12; month++) for (day = 1; day <= 28; day++) {
        for (car = 0; car < 1500; car++) {
          plate = car < 1300 ? regular[car] : new_plate()
          pass(6, "entry", plate)
          pass(16, "exit", plate)
        }
      }
    }' > year.csv
}
