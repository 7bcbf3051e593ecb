# Reviews

## 2027-01-09, after `--repeat-window` (at 08909e7)
One bug, which needs odd input, and some gaps for the owner to decide. Every case was run on the
built program, with example/'s tariff and confusions. Times are on 2027-01-04, in UTC.

### Bug: an invisible control character makes another plate
A camera pads its plates with NULs, written `\0` here:

    printf '%b\n' id,time,direction,plate,confidence \
      'a,2027-01-04T18:00:00Z,entry,AB12CDE,0.9' \
      'b,2027-01-04T19:00:00Z,exit,AB12CDE\0\0,0.9' \
      'c,2027-01-05T07:00:00Z,entry,AB12CDE\0\0,0.9' \
      'd,2027-01-05T09:30:00Z,exit,AB12CDE,0.9' > readings.csv

- **Right:** two stays of AB12CDE, a to b for 2.00 and c to d for 4.50. NOTES.md says that plates
  are compared and reported without invisible characters.
- **Seen:** one firm night, a to d, for 8.00. b and c are unmatched, and nothing warns of it.

Likewise, a visit that each gate reads twice, two seconds apart and once with the padding, is billed
twice, even with `--repeat-window 30s`. A plate of nothing but NULs is billed. U+0002, U+001A,
U+001F, U+007F and U+009D also stay in the plate that's billed.

### For the owner to decide
These follow the tickets or NOTES.md, but could hurt someone. The worst are first.

1. **A correction can bill one visit twice.** AB12CDE is read entering at 07:00:00 (a, 0.8) and
   07:00:05 (b, 0.9), and leaving at 17:00:00 (c, 0.9) and 17:00:05 (d, 0.8). With a 30s window, b
   and c are kept. A reviewer corrects both to AB72CDF. Then a and d stop being repeats, and
   firm.csv bills 4.50 to each plate. Discarding b and c also leaves AB12CDE billed. README.md warns
   of this for `discard` alone. A `bill` of b and c to AB72CDF gives just the one bill. Should a
   decision apply to the whole passage?
2. **A correction can be overruled.** AB12CDE is a regular, with four clear stays. A reviewer
   corrects another entry to A812CDE, whose exit was read as AB12CDE at 0.8. The stay is billed,
   firm, to AB12CDE, since a rare plate loses 0.4 even when it's from the photo. Should it be held?
3. **A `reject` doesn't pass to the kept reading.** Entries a (07:00:00, 0.8) and b (07:00:20, 0.97)
   and exit c (17:00) have one plate. With a 30s window, `reject,a,c` still bills b to c, firm. And
   `reject,b,c`, which without the window leaves a to c for review, leaves no stay at all.
4. **A repeat doesn't count for an outage.** With those readings and an outage that ends at
   07:00:10, b to c is billed, though the car was first read during the outage.
5. **A car that turns round loses its real entry.** It enters at 07:00:00, leaves at 07:00:20,
   enters at 07:00:50 with less confidence, and leaves at 17:00. With a 60s window it's billed 0.00
   and the last exit is unmatched. Without one, both stays are reviewed.
6. **A `waive` with no plate frees its double.** One visit is read as AB12CDE and, two seconds
   later at each gate, as A812CDE. Waiving the first with no `plate` bills the second 4.50, firm.
7. **Rounding can keep the less confident reading.** Of entries at 07:00:00 (0.951) and 07:00:20
   (0.954), the first is kept. An exit at 07:15:10 then costs 2.00, where the second gives 0.00.
8. **Consecutive plates can take minutes.** 1,000 commuters have FL00000 to FL00999, and 5% of
   readings have one wrong or unread character. With 30% missed, a month takes 83 s, where README.md
   says half a minute (it's 20 s with no misreads). With 20% missed, a month takes 38 s, and three
   months about two and a half minutes. With 10% missed, a month takes 3 s.
9. **Limits that README.md or NOTES.md already gives.** Each of these is billed, firm:
   - two visits within 16 hours, as one night, if the readings between them are blank, or are
     `A81????` and `AB?????` for AB12CDE.
   - two drop-offs, as a day's stay, if the exit's clock is six minutes behind.
   - one visit, to two similar plates, if their entries are 61 seconds apart.
   - the plate `NOREAD`, and B-AB 123's entry with BA-B 123's exit.

### What else was tried, and was right
- 1,500 random lots with ties, mixed offsets, corrections and discards. Their repeats matched a
  separate model of the ticket, and their other files matched a run with the repeats deleted.
  Shuffling the rows changed nothing.
- Handing review.csv and unmatched.csv back, with 3,600 ids and 1,200 plates full of quotes,
  apostrophes, line breaks and formula signs.
- Byte-order marks, each line ending, stray quotes, repeated columns, the same rows twice, the
  example's readings cut short at every byte, odd fees and confidences, the night that the clocks go
  back, and the years 0 and 9999.
- The window's limits and spellings, empty and repeated options, input through a link or a pipe, a
  private output folder, and two runs into one folder at once.
- Years of 700,000 to a million readings, with four-digit plates, many partial plates, 30% `NOREAD`,
  consecutive plates, or shuttles every ten minutes. None panicked. Run four at a time, they took 14
  to 73 s, and at most 1.2 GB.
