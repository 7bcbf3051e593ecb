#!/bin/sh
# Runs the built program, $PROGRAM, on the README's example. It starts in an empty folder.
set -eu
example="$(dirname "$0")/../example"

pair() {
  "$PROGRAM" "$example/readings.csv" --confusions "$example/confusions.csv" \
    --tariff "$example/tariff.csv" --outages "$example/outages.csv" --out "$@"
}

test "$(pair week)" = '2 firm stays, 3 doubtful stays, 2 unmatched readings'

cut -d, -f1,2,5,9 week/firm.csv > firm
diff - firm <<END
plate,fee,entry_id,exit_id
AB12CDE,4.50,r01,r05
AB12CDE,4.50,r07,r09
END

cut -d, -f1-5,8,12 week/review.csv > review
diff - review <<END
case,role,doubts,plate,fee,entry_id,exit_id
1,proposed,close_rival,KLS0MNP,4.50,r03,r06
1,rival,,,4.50,r02,r06
2,proposed,long_stay,WX77YHT,12.50,r04,r10
3,proposed,outage,RT33UVE,4.50,r08,r12
END

# A second run can't overwrite the first, but it can fill an empty folder.
code=0
pair week 2> error || code=$?
test "$code" = 3
mkdir empty
pair empty > summary
diff -r week empty

# The README's round of review.
pair reviewed --decisions "$example/decisions.csv" > summary
diff - summary <<END
2 firm stays, 0 doubtful stays, 1 unmatched reading
Decisions: 2 billed, 1 waived, 0 rejected, 0 corrected, 1 discarded
END

cut -d, -f1-3,5,9 reviewed/decided.csv > decided
diff - decided <<END
decision,plate,fee,entry_id,exit_id
bill,KL50MNP,4.50,r02,r06
bill,WX77YHT,12.50,r04,r10
waive,RT33UVE,0.00,r08,r12
END
