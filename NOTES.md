# Notes

## Open questions
None.

## Rules that must always hold
1. A tied vote is always marked uncertain. It's never passed off as a byte.
2. Every other hole, and whether a row is there at all, goes the way that most readings say.
3. When a row points to a position in a reading, that reading really has that row there.
4. No reading votes twice on a row, and no row of a full reading is lost or reordered.
5. A reread that fits equally well in two places doesn't get a vote.
6. I'm only asked to reread stretches that are still in doubt, and the asking comes to an end.
7. A tape that's waiting for me never holds up another, and never gets another's rereads.
8. Whatever the lead, a disputed row is never kept or left out by a single vote without my being told
   that it's in doubt.
9. Beside faultless full readings, one that was only cut short supports each row that it read, in
   its true place.

## Other rules
- Only the readings that saw a row vote on its holes. All that passed its place vote on whether it
  exists.
- Holes are voted on one by one, so a row may have no reading that got it wholly right. Its `support`
  is then empty, and `dissent` points to the rows that it was built from.
- The order in which the full readings are supplied doesn't change the bytes.
- A full reading that was cut short counts as having skipped the rest of the tape. Where its later
  rows would fit just as well in a later copy, they belong in the earliest. Ordinary wear that happens
  to favor a later copy doesn't move them.
- A reading that's a row short in the tape's last run, such as its trailer, skipped the run's last row.
- A reading whose last rows clearly fit the end of the tape better is taken to have slipped, and not
  to have been cut short. A single row isn't enough to show a slip of over 16 rows.
- A stretch has 12 changes of row on each side of its doubts, so it reaches past a run of like rows.
  That doubles after each reread that didn't get to vote on the doubt, up to 512 rows a side. So
  deep inside a block that's punched twice, every reread is ambiguous, and the doubt stays.
- When a reread is placed, the holes and rows that are in doubt count neither for nor against a
  place. But a reread can't pick and choose among more than 64 doubtful rows together. Such runs are
  tried three ways: all there, none there, and as the votes stand.
- A reread to an end of the tape that's a row short or long has no say on that end, since the
  volunteer may have stopped early.
- A repeat of more than about 500 rows stays in doubt, as no stretch reaches past both copies.
- A counted reread votes only between the first and last rows that all its best fits agree on, or
  out to an end of the tape if it was asked to reach one. So it has no say on the doubtful length of
  a run that it stops inside, or on a row beyond an end that it only strayed to.
- A reread that would vote on over 64 doubtful rows together loses its votes at each end, back to
  where that end has one place by itself. If that leaves nothing, it's `ambiguous`.
- A request takes one answer. A reread that's rejected as too long leaves its request open.
- A line that's unfinished when the workstation stops sending is ignored.
- A shutdown doesn't wait for open calls.
