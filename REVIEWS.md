# Reviews

## 2027-01-09, after `--repeat-window` (at 08909e7)
One bug, which needs odd input, and some gaps for the owner to decide. Every case was run on the
built program, with example/'s tariff and confusions. Times are on 2027-01-04, in UTC.

### Bug: an invisible control character makes another plate
A camera pads its plates with NULs, written `\0` here:

    printf '%b\n' id,time,direction,plate,confidence \
      'a,2027-01-04T18:00:00Z,entry,AB12CDE,0.9' \
      'b,2027-01-04T19:00:00Z,exit,AB12CDE\0\0,0.9' \
      'c,2027-01-05T07:00:00Z,entry,AB12CDE\0\0,0.9' \
      'd,2027-01-05T09:30:00Z,exit,AB12CDE,0.9' > readings.csv

- **Right:** two stays of AB12CDE, a to b for 2.00 and c to d for 4.50. NOTES.md says that plates
  are compared and reported without invisible characters.
- **Seen:** one firm night, a to d, for 8.00. b and c are unmatched, and nothing warns of it.

Likewise, a visit that each gate reads twice, two seconds apart and once with the padding, is billed
twice, even with `--repeat-window 30s`. A plate of nothing but NULs is billed. U+0002, U+001A,
U+001F, U+007F and U+009D also stay in the plate that's billed.

### For the owner to decide
These follow the tickets or NOTES.md, but could hurt someone. The worst are first.

1. **A correction can bill one visit twice.** AB12CDE is read entering at 07:00:00 (a, 0.8) and
   07:00:05 (b, 0.9), and leaving at 17:00:00 (c, 0.9) and 17:00:05 (d, 0.8). With a 30s window, b
   and c are kept. A reviewer corrects both to AB72CDF. Then a and d stop being repeats, and
   firm.csv bills 4.50 to each plate. Discarding b and c also leaves AB12CDE billed. README.md warns
   of this for `discard` alone. A `bill` of b and c to AB72CDF gives just the one bill. Should a
   decision apply to the whole passage?
2. **A correction can be overruled.** AB12CDE is a regular, with four clear stays. A reviewer
   corrects another entry to A812CDE, whose exit was read as AB12CDE at 0.8. The stay is billed,
   firm, to AB12CDE, since a rare plate loses 0.4 even when it's from the photo. Should it be held?
3. **A `reject` doesn't pass to the kept reading.** Entries a (07:00:00, 0.8) and b (07:00:20, 0.97)
   and exit c (17:00) have one plate. With a 30s window, `reject,a,c` still bills b to c, firm. And
   `reject,b,c`, which without the window leaves a to c for review, leaves no stay at all.
4. **A repeat doesn't count for an outage.** With those readings and an outage that ends at
   07:00:10, b to c is billed, though the car was first read during the outage.
5. **A car that turns round loses its real entry.** It enters at 07:00:00, leaves at 07:00:20,
   enters at 07:00:50 with less confidence, and leaves at 17:00. With a 60s window it's billed 0.00
   and the last exit is unmatched. Without one, both stays are reviewed.
6. **A `waive` with no plate frees its double.** One visit is read as AB12CDE and, two seconds
   later at each gate, as A812CDE. Waiving the first with no `plate` bills the second 4.50, firm.
7. **Rounding can keep the less confident reading.** Of entries at 07:00:00 (0.951) and 07:00:20
   (0.954), the first is kept. An exit at 07:15:10 then costs 2.00, where the second gives 0.00.
8. **Consecutive plates can take minutes.** 1,000 commuters have FL00000 to FL00999, and 5% of
   readings have one wrong or unread character. With 30% missed, a month takes 83 s, where README.md
   says half a minute (it's 20 s with no misreads). With 20% missed, a month takes 38 s, and three
   months about two and a half minutes. With 10% missed, a month takes 3 s.
9. **Limits that README.md or NOTES.md already gives.** Each of these is billed, firm:
   - two visits within 16 hours, as one night, if the readings between them are blank, or are
     `A81????` and `AB?????` for AB12CDE.
   - two drop-offs, as a day's stay, if the exit's clock is six minutes behind.
   - one visit, to two similar plates, if their entries are 61 seconds apart.
   - the plate `NOREAD`, and B-AB 123's entry with BA-B 123's exit.

### What else was tried, and was right
- 1,500 random lots with ties, mixed offsets, corrections and discards. Their repeats matched a
  separate model of the ticket, and their other files matched a run with the repeats deleted.
  Shuffling the rows changed nothing.
- Handing review.csv and unmatched.csv back, with 3,600 ids and 1,200 plates full of quotes,
  apostrophes, line breaks and formula signs.
- Byte-order marks, each line ending, stray quotes, repeated columns, the same rows twice, the
  example's readings cut short at every byte, odd fees and confidences, the night that the clocks go
  back, and the years 0 and 9999.
- The window's limits and spellings, empty and repeated options, input through a link or a pipe, a
  private output folder, and two runs into one folder at once.
- Years of 700,000 to a million readings, with four-digit plates, many partial plates, 30% `NOREAD`,
  consecutive plates, or shuttles every ten minutes. None panicked. Run four at a time, they took 14
  to 73 s, and at most 1.2 GB.

## 2027-01-09, a second look (at cf5879f)
This one followed wrong bills on simulated lots whose true visits were known, and whole rounds of
review. One bug, on ordinary input. The code hasn't changed since the review above, so its findings
stand too. Cases were run on the built program, with example/'s tariff and confusions.

### Bug: a misread that happens twice lets two visits be billed as one
A gate drops the last character of AB12CDE on Friday (w), and again on Monday evening (b). Tuesday's
entry is missed.

    id,time,direction,plate,confidence
    w,2027-01-01T08:00:00Z,entry,AB12CD,0.7
    x,2027-01-01T17:00:00Z,exit,AB12CDE,0.95
    a,2027-01-04T18:00:00Z,entry,AB12CDE,0.95
    b,2027-01-04T19:00:00Z,exit,AB12CD,0.7
    d,2027-01-05T09:30:00Z,exit,AB12CDE,0.95

- **Right:** a to d goes to review as `seen_between`, as it does without Friday's rows. b is a
  similar plate that nothing explains, which is README.md's meaning of that doubt. README.md warns
  of merged visits only where the readings between are "missed, blank or badly misread", and b is
  one character off. Catching these is the first thing that SPEC.md asks for.
- **Seen:** a to d is a firm night, for 8.00, and b is unmatched. It stays firm after a reviewer
  bills w to x to AB12CDE and rejects w to b, which leaves no sign of any car called AB12CD.

A wrong character, as in `AB12CDF`, does the same. No reading has to be missed: in a 500-car month,
with Friday as above, visits of 07:00 to 11:00 and 15:00 to 17:00 were one firm stay when both
middle readings were `AB12CD`. It also came up by chance, in a year of 500 cars with 3% missed and
8% misread. With 30% of them coming twice a day, 5 of 150,315 firm bills were two visits with such a
reading between them. With one visit a day and `--long-stay 48h`, 3 were, of 34 to 36 hours each.

NOTES.md's line on a similar plate with "a clear stay of its own" allows this, so it has to change
with any fix. I count it as a bug even so, since the only such stay here is w to b: 83 hours long,
not chosen, and ending in the very reading that it excuses.

### For the owner to decide
1. **A partial plate that fits holds nothing once it's in a doubtful stay.** AB12CDE enters at 07:00
   and leaves at 19:30 (both 0.95). `AB12C??` enters at 12:00 and leaves at 13:00 (both 0.6). Those
   two go to review, but the day around them, which may be three visits, is billed 8.00, firm. The
   ticket's rule covers only unmatched readings. Should it cover those in weak stays too?
2. **A sure reading can lose to a regular's plate, with no correction involved.** A visitor enters
   as KL50MNP (0.99) and leaves as KLS0MNP (0.75). If KLS0MNP has just two other stays in the
   period, it's billed 4.50, firm. This widens item 2 above.
3. **A spreadsheet may change the plate that's billed.** The files have no byte-order mark, and
   plates such as `01234` and `123E45` are written bare. `stet doc csv.Writer.for_people` warns that
   Excel then garbles non-ASCII letters, and changes such codes. A `bill` row takes any plate, so
   `1.23E+47` is billed as `123E+47`, and a garbled `MÜAB123` as `MÃŒAB123`, with no warning. I had
   no spreadsheet here, and wrote those rows by hand. Should a plate unlike both readings' be noted?
4. **Two more slow cases.** A parked car that's read every 10 s, in either direction and 30%
   misread, takes 9 s for a week, 29 s for two, and 78 s for a month. With no misreads, two weeks
   take under a second. And 100,000 visitors take 1.4 s with 10 random confusions, 14 s with 100,
   and 49 s with 200.

### What else was tried, and was right
- Nine simulated lots, of a month or a year, with habitual misreads, plates misread alike at both
  gates, two visits a day, and plates of four or five digits. No firm stay joined two cars or billed
  the wrong plate. The only other wrong bills were two visits with both middle readings missed.
- 3,000 random lots of similar plates and tied times, each run three times, with more decisions of
  all five kinds each time, and half with `--repeat-window`. Every reading was accounted for once,
  fees, minutes, cases and counts of decisions were right, and shuffling both files changed nothing.
- A million readings with 20,000 outages, with a band for every minute of a month, or with dates
  but no times of day. Each took under 15 s. Also frozen clocks, and 10% of plates beginning `???`.
- A microsecond past a band, leap seconds, odd offsets, blank lines and unnamed columns, and
  `--long-stay` from a microsecond to ten years.
- A save that runs out of room, and a run that's interrupted, which left no folder. Also odd names
  for `--out`, decided.csv handed back as decisions, and the wrong file given for an option.
