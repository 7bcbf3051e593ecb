# pair-stays

Pairs a parking lot's entry and exit readings into stays, even where plates were misread. It looks
at the whole period at once, so two daily visits with misread plates in the middle come out as two
stays, and not as one long overnight one. It bills only what's clear, and sends the rest to review.

## Running it

    stet build
    tmp/main example/readings.csv --confusions example/confusions.csv \
      --tariff example/tariff.csv --outages example/outages.csv --out tmp/week

This prints `2 firm stays, 3 doubtful stays, 2 unmatched readings`. The folder after `--out` has to
be new or empty. `--outages` is optional, and `--long-stay 30h` moves the limit above which a stay
goes to review, which is 16 hours otherwise. The exit code is 1 for a mistake in a file, 2 for a
wrong option or a file that can't be read, and 3 if the folder can't be written.

### What it reads
Each file is UTF-8 CSV with a header, and other columns are ignored. Times need an offset, as in
`2027-01-04T07:12:00+01:00`.

| File | Columns |
|-|-|
| readings | `time`, `direction` (entry or exit), `plate`, `confidence` (0 to 1), and optionally a unique `id`, which is otherwise the line number. In a plate, `?` is a character that wasn't read. Leave the plate blank if none was read. |
| confusions | `first`, `second`: two characters that gates mistake for each other. |
| tariff | `up_to_minutes`, `fee`: bands from shortest to longest. A stay pays for the first band that covers it. If it outlasts the last band, it pays for that and starts again, so a last band of 1440 is a daily rate. |
| outages | `start`, `end`: when any gate was out of order. A blank `end` means that it still is. |

### What it writes
- **firm.csv** has the stays to bill, each with its plate, its fee and both readings.
- **review.csv** has the doubtful stays, whose role is `proposed`. A `rival` row is another pairing
  that's about as good. Rows that share readings have the same case number.
- **unmatched.csv** has the readings that are in no stay. One that's in a rival names its case.

| Doubt | Meaning |
|-|-|
| `outage` | A gate was out of order during the stay. |
| `close_rival` | Another pairing of one of its readings is about as good. |
| `long_stay` | It's over the limit, and may be two visits with the readings between them missed. |
| `seen_between` | Its plate, or a similar one that nothing explains, passed a gate during it. |
| `weak_match` | It scores under 30. |
| `unsure_plate` | It isn't clear which plate to bill. |

## How it pairs
A possible stay starts with 60 points, and loses:
- 8 for a listed confusion, 12 for a `?`, and 24 for another wrong or dropped character. These count
  for half if a gate had no confidence, and up to one and a half if both were sure.
- up to 10 for each reading's lack of confidence.
- up to 20 for a length that's rare among this period's clear stays, or 25 and more for a long stay.
- 15 to 45 for each reading of its plate in the middle of it, or 3 if that may be a repeated read.

The program chooses the stays with the highest total. A pairing is a rival if the whole period could
be paired around it for at most 10 points less. The weights are set by hand, and have been tried
only on simulated lots.

A million readings of 100,000 different plates take about 15 seconds on four cores, and 400 MB.

## What's proved, and what isn't
**Proved,** for the stays that are handed to the code that writes the files:
- Each reading is in exactly one stay, or else is listed once as unmatched, and each stay is an entry
  and a later exit. The search isn't proved to propose only such stays. That's checked on every run,
  which would stop before it wrote anything.
- No firm stay overlaps a listed outage, or is longer than the limit. Two visits that together fit
  within the limit, with both middle readings missed, still look like one.
- No firm stay shares a reading with a rival that was found. Finding the rivals is only tested.
- A chosen stay with none of the six doubts is firm. Finding the last three is only tested.
- A stay's fee is what the tariff gives for the minutes that it began, as described above. No fee is
  negative, and leaving sooner never costs more.

**Checked on every run:** that no other choice of stays has a higher total.

**Only tested:** reading and writing the files, the scores, and the choice of plate. The search for
near plates, the matching and the rivals are compared with slow versions that try everything. The
output folder appears whole or not at all under simulated crashes. On simulated lots with 3% of
readings missed, 8% misread and a tenth of the plates looking like another's, 87% of visits are
billed automatically, none as two visits merged, and under 1 bill in 1,000 is wrong.
