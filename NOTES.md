# Notes

## Open questions about the spec
- Should a passage keep its corrected reading ahead of an earlier one that a gate read at 1.00? The
  ticket leaves passages as they are, so it keeps the earlier. The correction is then a repeat and
  counts for nothing, so a rare plate still loses 0.4, and a regular can be billed for the stay.

## Rules that must always hold
1. Each reading is in exactly one firm, doubtful or decided stay, or is unmatched, discarded or
   set aside as a repeat.
2. A stay begins with an entry, and ends with an exit that comes later.
3. A stay that spans any outage in the operator's file is never billed automatically.
4. When two pairings are about equally good, both go to review, and neither is billed
   automatically.
5. Two daily visits are never billed automatically as one long overnight stay, which is one over
   `--long-stay`.
6. A billed stay costs what the tariff says, and a shorter one never costs more than a longer one.
7. No plate is billed twice for the same time, automatically or by decision.
8. A stay is never billed automatically if its plate left up to five minutes before its entry, or
   entered up to five minutes after its exit.
9. A stay is never billed automatically if an unmatched reading during it fits either of its plates,
   or is similar to either and has no stay of its own.
10. Neither of two doubles is ever billed automatically, whatever plates reviewers gave them. They
    passed each gate within 60 seconds of each other, and show or were read as the same or similar
    plates.
11. Every decision is carried out exactly, or the run is refused and writes nothing.
12. A passage always keeps a reading, and every reading that's set aside is listed once in
    repeats.csv.
13. The order of the readings' rows doesn't affect the pairing, or what's billed.
14. A stay with a corrected reading is never billed automatically to another plate.
15. Control characters in a plate, U+0000 to U+001F and U+007F to U+009F, change no answer.

## Other rules
- Every stay over `--long-stay` goes to review, however well its plates match. A night shift within
  the limit is billed, though two visits with both middle readings missed look the same.
- When two pairings are about equally good, one is the proposed stay and the other is its rival,
  which isn't a stay. A reading that's only in a rival is unmatched, so it can hold a stay.
- A stay spans an outage if it overlaps one of any gate, even for an instant at either end.
- Ordinary lengths of stay are learned from the period's own clear stays. A clear stay is an entry
  whose plate is next read leaving, even if a reviewer rejected that pair.
- Separators never tell plates apart, so B-AB 123 and BA-B 123 are one car, billed as `BAB123`.
- Plates are compared and reported in capitals, without spaces, dashes, dots, or control or other
  invisible characters. A plate of nothing else is blank, and a confusion can't name one of them. A
  letter is the same whether or not its accent is written as a separate character.
- Confidence is rounded to two decimals.
- An exit at the very instant of an entry isn't paired with it.
- Two plates aren't paired if they differ by more than 40 points, or 6 for each character of the
  longer one. So there's at most one difference that's neither a listed confusion nor a `?`.
- Confusions work in both directions, and don't chain: 0/O and O/Q don't make 0/Q.
- A second reading in the same direction within an hour, unless it's set aside, may still be of the
  same passage. If it scores about as well, the stay goes to review. About 20 such readings at one
  instant are all left unmatched.
- A passage took place at the time of the reading that it keeps. Its repeats count for nothing, so
  they hold no stay under rules 3 to 10.
- If rows bill or waive several readings of one passage, all of those are kept, and `kept_id` is the
  best of them.
- A reading in the other direction doesn't end a passage.
- A passage's confidences are compared as rounded, and its ids byte by byte, so `10` is before `9`.
- The plate that's billed is the one read with more confidence, less 0.4 if a similar plate was read
  three times as often in the period and the reading wasn't corrected. It needs 0.5, a lead of 0.15
  over a different plate at the other end, and no `?`. On a tie, the entry's plate is the one that's
  shown, even if the exit's was corrected.
- A stay is also held as `unsure_plate` if its other end has a different plate, with no `?`, that
  was read with at least 0.15 more confidence than the one shown, before any 0.4 is taken off.
- A similar plate doesn't count as `seen_between` if it's in a decided stay or one that's neither
  weak nor long.
- For whether a reading fits, a `?` in the stay's own plate isn't the same as any character.
- A car that was already parked when the period began, or still is at its end, has an unmatched
  reading.
- A minute that has begun counts in full. Fees go by elapsed time, and not by the calendar or the
  time of day.
- A band's fee is at most 1,000,000, and its length at most a billion minutes, so that no fee can
  overflow. A longer band can't cost less.
- No two columns of a file may have the same name, even if they're ignored.
- `--out` can't be `.` or a link, and the folder that it's in has to exist.
- Any option but `--decisions` that's given twice refuses the run, so all the gates' outages go in
  one file.
- One bad row refuses the whole run, since a skipped reading could make two visits look like one.
- Of two readings that differ only in direction, the exit counts as the earlier.
- An output cell that a spreadsheet would run as a formula gets a `'` in front. A decision's ids and
  plate are read as the output spells them, so that mark is taken off again.
- A waived stay's plate may have a `?`. If it has no plate, it holds no stay by overlapping it, but
  still holds its double. It may overlap any other decided stay.
- A decided stay holds another as `parked_twice` by overlapping it or by being its double, even if
  no gate read its plate.
- A corrected reading may also be billed, waived or discarded. Every file shows it as corrected.
- A `reject` may name a reading that another row bills, waives or discards, or that's set aside as a
  repeat, and is still counted. It doesn't pass to the reading that's kept in a repeat's place.
- Of two rows that clash, the later is the one in the later `--decisions` file, or else further
  down. Two identical rows clash too. If there are several mistakes, just one is named.
