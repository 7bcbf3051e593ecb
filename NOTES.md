# Notes

## Open questions about the spec
- **May a real overnight stay be billed automatically?** If the gates miss both the evening exit and
  the morning entry, two visits leave exactly the readings of one overnight stay. So every stay over
  16 hours goes to review, however well its plates match. `--long-stay` moves that limit.
- **How can both pairings go to review, if a reading belongs to at most one stay?** One of them is
  the proposed stay, and the other is listed beside it as a rival, which isn't a stay. A reading
  that's only in a rival is listed as unmatched, with the number of its review case.
- **What does it mean to span an outage?** Here it's any overlap with an outage of any gate, even
  for an instant at either end, since the car could have used that gate unseen.
- **Who says what an ordinary length of stay is?** The spec doesn't list it among the inputs, so it's
  learned from the period's own clear stays.

## Rules that must always hold
1. Each reading belongs to at most one stay, and none is lost: it's in a firm stay, in a doubtful
   stay or unmatched.
2. A stay begins with an entry, and ends with an exit that comes later.
3. A stay that spans a known gate outage is never billed automatically.
4. When two pairings are about equally good, both go to review, and neither is billed.
5. Two daily visits are never billed as one long overnight stay.
6. A firm stay costs what the tariff says, and a shorter stay never costs more than a longer one.
