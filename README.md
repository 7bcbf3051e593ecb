# pair-stays

pair-stays works out whom to bill at a parking lot whose gates read number plates, and sometimes
miss or misread them. You give it a period's readings, a table of easily confused characters and the
tariff. It pairs each entry with an exit, and calls such a pair a *stay*.

It looks at the whole period at once, so two daily visits with misread plates in the middle come out
as two stays, and not as one long overnight one. It bills only the stays that are clear, which it
calls *firm*, and lists the doubtful ones for a person to review.

## Billing a period
Build the program, and run it on the two days in example/:

    stet build
    tmp/main example/readings.csv --confusions example/confusions.csv \
      --tariff example/tariff.csv --outages example/outages.csv --out tmp/week

It prints:

    2 firm stays, 3 doubtful stays, 2 unmatched readings

The folder after `--out` has to be new or empty. The run leaves three files there:
- **firm.csv** has the stays to bill, each with its plate, its fee and both readings. Here AB12CDE
  pays 4.50 for each of two days, though both readings between them were wrong.
- **review.csv** has the doubtful stays, whose role is `proposed`, with the reasons for doubt. A
  `rival` row is another pairing that's about as good. Rows that share readings have the same case
  number.
- **unmatched.csv** has the readings that are in no stay. One that's in a rival names its case.

These options can be left out:
- `--outages FILE` lists the times when a gate was out of order. A stay that spans one is reviewed.
- `--long-stay 30h` moves the limit above which a stay is reviewed, which is 16 hours otherwise.
- `--repeat-window 30s` counts a car once if a gate reads it again within that time.
- `--decisions FILE` carries out what the reviewers decided, as the next section shows.

The exit code is 1 for a mistake in a file, 2 for a wrong option or a file that can't be read, and 3
if the folder can't be written. Read "Limits", below, before you send real bills.

## Reviewing the doubtful stays
Reviewers check review.csv and unmatched.csv against the gates' photos. They can add a `decision`
column to either file and hand it straight back, or write a file like example/decisions.csv:

    decision,entry_id,exit_id,id,plate
    bill,r02,r06,,KL50 MNP
    bill,r04,r10,,WX77 YHT
    waive,r08,r12,,RT33 UVE
    discard,,,r11,

Then run the same period again, into a new folder:

    tmp/main example/readings.csv --confusions example/confusions.csv \
      --tariff example/tariff.csv --outages example/outages.csv \
      --decisions example/decisions.csv --out tmp/reviewed

It prints:

    2 firm stays, 0 doubtful stays, 1 unmatched reading
    Decisions: 2 billed, 1 waived, 0 rejected, 0 corrected, 1 discarded

There are now two more files, whose readings are in no other:
- **decided.csv** has the *decided* stays, which are those billed or waived, in order of entry.
- **discarded.csv** has the discarded readings, in order of time.

**Each run replaces the period's earlier bills.** Its firm.csv and decided.csv are all that's owed
for the period, so don't add them to an earlier run's. The other readings are paired afresh, so a
decision may make another stay firm, or hold one that was. Nothing is remembered between runs, so
for the next round, give `--decisions` for every file so far. They count as one, in any order.

## What's proved, and what isn't
In short, it's proved that each fee is the tariff's, and that no stay is billed automatically if
it's long, spans an outage or has a listed rival. Every run also checks that no reading is lost or
used twice. Words such as *repeat*, *double* and *fits* are explained under "The rules in full".

The proofs cover runs that finish, from the parsed input to the text that's to be saved. They rely
on three jobs that are only tested:
- The files are read, their plates are tidied and their confidences are rounded.
- The program finds which plates are similar, which stays are possible and what each scores. A stay
  that this missed would be neither chosen nor a rival.
- The text is saved in the output folder.

**Proved of the readings and decisions:**
- No outage, reading, tariff band or decision is lost or altered on its way from the parser, and the
  run uses the `--long-stay` and `--repeat-window` that you gave.
- Each reading gets its correction, if it has one, and still has the plate that the gate read. It's
  discarded if a row says so. Any other reading either goes to the pairing or is listed once as a
  repeat.
- Readings are grouped into passages, and kept, as "When a gate reads a car twice" says. Each repeat
  names a kept reading of its plate and direction, at most the window away. No billed or waived
  reading is a repeat, and without the option none is.
- Each `bill` or `waive` row has a decided stay with its readings and plate, and each decided stay
  has such a row. No other stay or rival uses one of those readings.
- No stay or rival is the very pair of readings that a row rejects.
- Nothing is written if a decision has an unknown id or a pair that isn't an entry and a later exit,
  or if two rows clash over a reading or a pair.
- No two `bill` stays of one plate overlap.

**Proved of the stays.** From here on, a corrected plate counts as read, except for doubles, and
discarded readings and repeats don't count at all.
- No firm stay overlaps a listed outage, or is longer than `--long-stay`.
- During a firm stay, the plate that it bills isn't read again, and no unmatched reading fits the
  plate at either end. That includes an exit up to five minutes before it, and an entry up to five
  minutes after. "Limits" says when two visits can still be billed as one.
- Nor is there an unmatched reading during it whose plate is similar to that at either end, unless
  that plate has a stay of its own.
- A firm stay bills a plate that was read at its entry or its exit, with a confidence of 0.5 or
  more. That plate isn't blank and has no `?`. If the two ends differ, it's the one that the rule in
  NOTES.md picks. If either end was corrected, it's the plate that the reviewer gave. It's never
  billed if the other end has a different plate, with no `?`, whose confidence is 0.15 or more above
  its own.
- No firm stay has a double, whatever plates reviewers gave them, or overlaps another stay that
  shows the same plate. That one may be firm, doubtful or decided. A decided stay shows the plate in
  its row, so a `waive` with no plate holds nothing by overlapping it.
- Each stay has just the doubts that apply to it, and is firm if none does. It has `close_rival`
  just when a listed rival shares one of its readings.
- A stay is an entry and a later exit. A waived one costs 0.00, and any other what the tariff gives,
  with a begun minute counted in full. No fee is negative or overflows, and by the tariff, leaving
  sooner never costs more.

**Proved of the files,** apart from the quotes and apostrophes that CSV adds:
- Each file has a row for every stay, rival or reading that belongs in it, and no others.
- Each reading is shown with its id, time and plate, and each repeat with its `kept_id`.
- Each stay is shown with its readings, plate, fee and minutes, and its score or decision. Each
  rival is shown with its readings and score. Rows of review.csv that share a reading are in one
  case.
- The command changes no files except when it saves this report.

**Checked on every run.** The search for the best pairing isn't proved. The program checks its
answer, and stops without writing anything if a check fails. It's proved that when the checks pass:
- Each reading that isn't discarded or a repeat is in exactly one firm, doubtful or decided stay, or
  else is listed once as unmatched.
- No other way to pair the possible stays that the decisions leave open has a higher total.
- If another way is within 10 points, then each stay that's only in that way is listed as a rival,
  and each that's only in the chosen way goes to review.

**Only tested:**
- The possible stays, their scores, the doubts and the plates are compared with a plain model that
  tries everything, on small random lots, with and without decisions. That also tests that no more
  rivals are listed than have to be. The search for similar plates and the matching have models of
  their own.
- Tests show that a plate which only a decision names, or which a correction replaced, changes no
  score, and that bills which don't overlap are accepted. They also cover the refusal of a bad word,
  a blank cell, a partial plate or readings without ids, the line that a refusal names, and the
  counts that are printed.
- Tests cover parsing the files and the options, and handing the confusions to the pairing. They
  read random files of outages back exactly. They also show that the order of the rows doesn't
  matter, with or without `--repeat-window`, and that control characters in plates change no answer.
- Tests cover the quoting, the headers, each file's name, and the cells that aren't named above,
  such as a reading's confidence and direction, the list of doubts, a rival's fee and the case in
  unmatched.csv. They also show that unrelated rows are in separate cases.
- Simulated crashes test that the output folder appears whole or not at all.
- On simulated lots with 3% of readings missed, 8% misread and a tenth of the plates looking like
  another's, 87% of visits are billed automatically, none as two visits merged, and under 1 bill in
  1,000 is wrong.

## The rules in full
NOTES.md lists the rules that must always hold, and a few finer ones that aren't given here.

### What it reads
Each file is UTF-8 CSV with a header, and other columns are ignored. Times need an offset, as in
`2027-01-04T07:12:00+01:00`.

| File | Columns |
|-|-|
| readings | `time`, `direction` (entry or exit), `plate`, `confidence` (0 to 1), and optionally a unique `id`, which is otherwise the line number. |
| confusions | `first` and `second`, which are two characters that gates mistake for each other. |
| tariff | `up_to_minutes` and `fee`, with the bands from shortest to longest. |
| outages | `start` and `end` of a time when any gate was out of order. A blank `end` means that it still is. |

In a plate, `?` is a character that wasn't read, and a blank means that none was. Control
characters, such as the NULs that a camera may pad a plate with, are left out of plates in readings
and decisions alike, and a plate of nothing else is blank. Confidences are rounded to two decimals,
so 0.951 ties with 0.954, and 0.495 counts as 0.5.

A stay pays for the first band that covers it. If it outlasts the last band, it pays for that and
starts again, so a last band of 1440 is a daily rate.

### How it pairs
A possible stay starts with 60 points.
- It loses 8 for a listed confusion, 12 for a `?`, and 24 for another wrong or dropped character.
  These count for half if a gate had no confidence, and up to one and a half if both were sure.
- It loses up to 10 for each reading's lack of confidence.
- It loses up to 20 for a length that's rare among this period's clear stays, or 25 and more for a
  long stay.
- It loses 15 to 45 for each reading of its plate in the middle of it, or just 3 for a *reread*,
  which is one within an hour of its entry or exit, in the same direction.

The program chooses the stays with the highest total. A pairing is a rival if the whole period could
be paired around it for at most 10 points less.

### Why a stay is held for review
| Doubt | Meaning |
|-|-|
| `outage` | A gate was out of order during the stay. |
| `close_rival` | Another pairing of one of its readings is about as good. |
| `long_stay` | It's over the limit, and may be two visits with the readings between them missed. |
| `seen_between` | Its plate, a similar one that nothing explains, or an unmatched one that fits it passed a gate during it. |
| `weak_match` | It scores under 30. |
| `unsure_plate` | It isn't clear which plate to bill. |
| `parked_twice` | Another stay has the same plate and overlaps it, or is its double, so the two may be one visit. |

For `seen_between`, an exit up to five minutes before a stay's entry counts as during the stay, and
so does an entry up to five minutes after its exit. That's how a drop-off looks when the exit's
clock is behind. A car that really does come back within five minutes has both stays reviewed.

A similar plate that differs by 24 points or more is taken for another car's if it has a stay of its
own. That's a decided stay whose row has that very plate, or a firm or doubtful stay that has it at
both ends and is neither weak nor long.

An unmatched reading *fits* a stay if it's as long as the plate at either end, has at least three
characters that aren't `?`, and each of those is that plate's character in that place. So `AB1????`
fits `AB12CDE`, in either direction and at any confidence, even if it was really another car.

Two stays, of whatever kind, are *doubles* if their entries are at most 60 seconds apart, their
exits are too, and any plate of one is the same as any of the other, or near enough to be paired
with it. A stay has up to three plates for this: the one that it shows, and the two that the gates
read at its ends, before any correction. A blank matches nothing. That also holds two real cars with
such plates that come and go together, and deciding one of their stays doesn't release the other.

### When a gate reads a car twice
A camera may read a car again as it waits at the barrier, which often sends the visit to review.
`--repeat-window` counts each passage once. Its time has to be more than 0 and at most 60 seconds.
Without the option, nothing is set aside.

Readings of the very same plate in the same direction are grouped into *passages*. The earliest
begins one, which takes every such reading up to and including that time after it. The next after
that begins another. Plates are compared as tidied and corrected. Discarded readings take no part,
nor does a plate that's blank or has a `?`. **A second reading with a different plate isn't a
repeat,** even if it's as similar as `A812CDE` is to `AB12CDE`.

A passage keeps its reading with the highest confidence. On a tie it keeps the earliest, and then
the one whose id sorts first as text, so `10` is before `9`. The others are *repeats*, and all goes
as if the gate had never read them. But a reading that a reviewer has billed or waived is always
kept, in place of a more confident one, so decisions from a run without the option are still carried
out.

With the option there's one more file, **repeats.csv**, which has the repeats in order of time:

    id,time,plate,confidence,direction,kept_id
    a,2027-01-04T07:12:00Z,AB12CDE,0.81,entry,b

They're in no other file, and aren't counted in the first printed line. A last line counts them, as
in `Repeats: 1 set aside`. If a reviewer discards a kept reading, its repeats are grouped afresh, so
discard those too to be rid of the whole passage.

### What reviewers can decide
| Decision | Needs | Meaning |
|-|-|-|
| `bill` | `entry_id`, `exit_id`, `plate` | They're one stay, which is billed to that plate by the tariff. A `rival` row's plate has to be filled in. |
| `waive` | `entry_id`, `exit_id` | They're one stay, which costs 0.00. It shows the row's `plate`, if any. |
| `reject` | `entry_id`, `exit_id` | These two are never a stay or a rival together. Each may pair with another. |
| `correct` | `id`, `plate` | The reading has that plate, with confidence 1. A stay that has the reading is never billed automatically to another. |
| `discard` | `id` | Pairing goes as if the reading weren't there. |

**With `--repeat-window`, `correct` may not be enough.** A corrected reading loses a tie to an
earlier one of its passage that a gate read at 1.00. It's then a repeat and counts for nothing, so a
regular with a similar plate can still be billed. If repeats.csv lists a reading that you corrected,
correct the kept reading as well, or `bill` the stay.

Other cells are ignored, as are rows with a blank decision. Any entry and later exit can be billed
or waived, whatever their plates, even across an outage or over `--long-stay`. `bill`, `waive` and
`reject` change no score. A decided stay can still hold another: as `seen_between` if one of its
readings has that stay's very plate, or as `parked_twice` if it's that stay's double, or overlaps it
and has its plate in its row.

The run is refused, naming the file and line, if:
- the readings have no `id` column, since line numbers shift.
- a decision or an id is unknown, or a needed cell is blank or missing.
- an `entry_id` isn't an entry, or an `exit_id` isn't a later exit.
- the plate of a `bill` or a `correct` is empty or has a `?`.
- a reading is in two rows that bill, waive or discard, a reading is corrected twice, or a pair is
  in two rows. To change a decision, edit its row.
- two `bill` rows for one plate overlap in time. One may begin just as the other ends.

## Limits
The weights that score a stay are set by hand, and have been tried only on simulated lots.

### Two visits can be billed as one
Each of these needs the two visits to be within `--long-stay`.
- Both readings between them may be missed, blank or badly misread, which looks just like a night
  shift. `AB?????`, `AB1???` and `A81????` are all too far from `AB12CDE` to hold its stay.
- A plate that's misread alike at both ends of one visit passes for another car, for the whole
  period. So can one that's misread alike at the first entry and last exit of two visits within
  `--long-stay`. Two other visits with only that misread between them can then be billed as one.
- If the exit's clock is over five minutes behind, two drop-offs can be billed as a stay.

### The wrong plate can be billed
- Only a blank or a `?` means unread. If your gates write a word such as `NOREAD`, or another mark
  as in `AB1*CDE`, **convert it first**. Otherwise it's paired and billed like any plate.
- Separators never tell plates apart, so B-AB 123 and BA-B 123 are one car, billed as `BAB123`.
- A visit that's read twice can be billed to two plates if either gate's readings are over 60
  seconds apart, or the plates are too different to be paired.
- **A spreadsheet may change a plate, and `bill` takes it as written,** with no warning. It may turn
  `01234` into `1234` or `123E45` into `1.23E+47`, or garble a letter that has an accent. Import the
  files as UTF-8 with every column as text, and check the plates before you hand a file back.

### `--repeat-window` can lose what a repeat knew
- A corrected reading loses a tie to an earlier one that was read at 1.00, and then counts for
  nothing, so a regular can still be billed. Correct the kept reading as well, or `bill` the stay.
- A reading in the other direction doesn't end a passage, so a car that turns round within the
  window can lose its second entry. Say that it enters, leaves 20 seconds later, and enters again 30
  seconds after that with less confidence. With a window of 60 seconds, it's billed for just the 20
  seconds, and its real exit is unmatched.
- A `reject` doesn't pass to the reading that's kept in a repeat's place.
- A stay goes by the times of the readings that are kept, as chosen by their rounded confidences. So
  a repeat that was read during an outage holds no stay, and one just across the edge of a band
  doesn't change the fee.

### Time and memory
A year of about 1,050,000 readings and 100,000 different plates takes about 15 seconds on four
cores, and about 465 MB. 50,000 decisions and `--repeat-window` add little to either.

Three kinds of input are far slower. The ranges are from different made-up lots of each kind.
- **Most plates are similar, and many readings are missed.** With 1,000 consecutive plates and 5% of
  readings misread, a month takes 3 seconds if 10% are missed, 40 seconds if 20% are, and up to two
  minutes if 30% are. Three months with 20% missed take two and a half minutes.
- **A parked car is read over and over, and often misread.** If it's read every 10 seconds in either
  direction, and 30% of that is wrong, a week takes 10 to 45 seconds. A month takes up to two and a
  half minutes, and 660 MB.
- **The table of confusions is long.** 100,000 visitors take up to 4 seconds with 10 confusions, 15
  to 60 seconds with 100, and one to three minutes with 200.

## Working on the code
A change has to pass `stet prove --thorough`, and then `stet test --thorough --scripts`.

`run` in src/main.stet shows the steps in order. The pairing is `pair_up` in src/pairing.stet, whose
claims name the rules of NOTES.md that they prove. Each module's tests are beside it, src/scenes/
runs the whole command on a simulated machine, and the scripts in test/ run the built program on the
example and on large lots.
