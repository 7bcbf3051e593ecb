# Notes

## Rules that must always hold
1. Each reading is in exactly one firm, doubtful or decided stay, or is unmatched, discarded or
   set aside as a repeat.
2. A stay begins with an entry, and ends with an exit that comes later.
3. A stay that spans any outage in the operator's file is never billed automatically.
4. When two pairings are about equally good, both go to review, and neither is billed
   automatically.
5. Two daily visits are never billed automatically as one long overnight stay, which is one over
   `--long-stay`.
6. A billed stay costs what the tariff says, and a shorter one never costs more than a longer one.
7. No plate is billed twice for the same time, automatically or by decision.
8. A stay is never billed automatically if its plate left up to five minutes before its entry, or
   entered up to five minutes after its exit.
9. A stay is never billed automatically if an unmatched reading during it fits either of its plates,
   or is similar to either and has no stay of its own.
10. Neither of two doubles is ever billed automatically, whatever plates reviewers gave them. They
    passed each gate within 60 seconds of each other, and show or were read as the same or similar
    plates.
11. Every decision is carried out exactly, or the run is refused and writes nothing.
12. A passage always keeps a reading, and every reading that's set aside is listed once in
    repeats.csv.
13. The order of the readings' rows doesn't affect the pairing, or what's billed.
14. A stay with a corrected reading is never billed automatically to another plate.
15. Control characters in a plate, U+0000 to U+001F and U+007F to U+009F, change no answer.

## Other rules

### Plates
- Plates are compared and reported in capitals, without spaces, dashes, dots or invisible
  characters. A plate of nothing else is blank, and a confusion can't name one of them. A letter is
  the same whether or not its accent is written as a separate character.
- Confusions work in both directions, and don't chain: 0/O and O/Q don't make 0/Q.
- Two plates are similar, and so may be paired, if they differ by at most 40 points, and at most 6
  for each character of the longer one. So there's at most one difference that's neither a listed
  confusion nor a `?`.
- A stay shows the plate at the end that's trusted more, or on a tie the entry's, even if the exit's
  was corrected. Trust is 0 for a plate with a `?`. Otherwise it's the reading's confidence, less
  0.4 if a similar plate was read three times as often in the period and the reading wasn't
  corrected. The stay is held as `unsure_plate` if the plate shown is trusted less than 0.5. If the
  other end has a different plate, it's also held if the lead in trust is under 0.15, or if that
  plate has no `?` and was read with at least 0.15 more confidence than the one shown.

### Stays
- Ordinary lengths of stay are learned from the period's own clear stays. A clear stay is an entry
  whose plate is next read leaving, even if a reviewer rejected that pair.
- A second reading in the same direction within an hour, unless it's set aside, may be a reread of a
  car that's still at the gate. If it scores about as well, the stay goes to review. About 20 such
  readings at one instant are all left unmatched.
- Of two readings that differ only in direction, the exit counts as the earlier.
- A car that was already parked when the period began, or still is at its end, has an unmatched
  reading.
- A rival isn't a stay, so a reading that's only in a rival is unmatched, and can hold a stay.
- A stay spans an outage if it overlaps one of any gate, even for an instant at either end.
- For `seen_between`, a similar plate's reading is explained if it's in a decided stay, or in one
  that's neither weak nor long. For whether a reading fits, a `?` in the stay's own plate isn't the
  same as any character.
- Fees go by elapsed time, and not by the calendar or the time of day.

### Decisions
- A corrected reading may also be billed, waived or discarded. Every file shows it as corrected.
- A waived stay's plate may have a `?`, and the stay may overlap any other decided stay.
- If rows bill or waive several readings of one passage, `kept_id` is the best of them.
- A `reject` may name a reading that another row bills, waives or discards, or that's set aside as a
  repeat, and is still counted.
- Of two rows that clash, the later is the one in the later `--decisions` file, or else further
  down. Two identical rows clash too.

### Files and options
- One bad row refuses the whole run, since a skipped reading could make two visits look like one. If
  there are several mistakes, just one is named.
- No two columns of a file may have the same name, even if they're ignored.
- A band's fee is at most 1,000,000, and its length at most a billion minutes, so that no fee can
  overflow. A longer band can't cost less.
- An output cell that a spreadsheet would run as a formula gets a `'` in front. A decision's ids and
  plate are read as the output spells them, so that mark is taken off again.
- Any option but `--decisions` that's given twice refuses the run, so all the gates' outages go in
  one file.
- `--out` can't be `.` or a link, and the folder that it's in has to exist.
