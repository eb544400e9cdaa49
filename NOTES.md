# Notes

## Open questions
1. May a flagged piece vote past the tape's other end, if that isn't open? The ticket only rules that
   out for a piece that's placed by its contents. For now, no piece may.
2. Should a piece that stops inside a run of like rows have a say on the run's length? It votes "from
   its first row to its last", so for now it votes on a disputed row there, and sides with the votes
   so far, or with the row if they're tied. Two such pieces can settle a length that neither saw.
3. Is a piece that's nearly all blank `ambiguous`? Moved by a row, it still differs in under an
   eighth, so by the ticket's letter it has two places. That would keep out a short tape with a long
   leader. For now, a place has to fit better than those a row to either side, and the piece's 32
   changes have to lie across from the tape's.

## Rules that must always hold
1. A tied vote is always marked uncertain. It's never passed off as a byte.
2. Every other hole, and whether a row is there at all, goes the way that most readings say.
3. When a row points to a position in a reading, that reading really has that row there.
4. No reading votes twice on a row, and no row of a full reading is lost or reordered.
5. A reread that fits equally well in two places doesn't get a vote.
6. I'm only asked to reread stretches that are still in doubt, and the asking comes to an end.
7. A tape that's waiting for me never holds up another, and never gets another's rereads.
8. Whatever the lead, a disputed row is never kept or left out by a single vote without my being told
   that it's in doubt.
9. Beside faultless full readings, one that was only cut short supports each row that it read, in
   its true place.
10. A piece never has a say on a part of the tape that it didn't reach, and one that fits in two
    places has no say at all.
11. Apart from blank rows at an open end, every row that only one reading passed is listed in `doubts`.

## Other rules
- Only the readings that saw a row vote on its holes. All that passed its place vote on whether it
  exists.
- Holes are voted on one by one, so a row may have no reading that got it wholly right. Its `support`
  is then empty, and `dissent` points to the rows that it was built from.
- The order in which the full readings or the pieces are supplied doesn't change the bytes.
- A full reading that was cut short counts as having skipped the rest of the tape. Where its later
  rows would fit just as well in a later copy, they belong in the earliest. Ordinary wear that happens
  to favor a later copy doesn't move them.
- A reading that's a row short in the tape's last run, such as its trailer, skipped the run's last row.
- A reading whose last rows clearly fit the end of the tape better is taken to have slipped, and not
  to have been cut short. A single row isn't enough to show a slip of over 16 rows.
- Of the pieces that fit, the one with the longest overlap joins first. The piece that the tape starts
  as is always `counted`.
- An overlap differs by one for each row that's changed, dropped or added. A tied hole doesn't count,
  and nor does a row that's kept or left out by one vote at most. Rows that were firmly voted out
  aren't part of the tape, so a piece can't fit there.
- An overlap is as long as its shorter side, without the rows past an end.
- One odd row in a run doesn't count toward an overlap's 32 changes if it may be wear, so a worn
  leader doesn't fit a worn trailer.
- A second place needn't fit as well as the first, but rows that only the piece itself added to an end
  don't make one.
- Where a piece repeats its last row as it jams, those are added rows, and not a vote on the next ones.
- A piece that's flagged for an open end closes it, and votes against any rows that other pieces have
  beyond it, even blank ones.
- A flagged piece is only taken to have slipped if 32 changes of row follow the slip, or as many as it
  passed over.
- A stretch has 12 changes of row on each side of its doubts, so it reaches past a run of like rows.
  That doubles after each reread that didn't get to vote on the doubt, up to 512 rows a side. So
  deep inside a block that's punched twice, every reread is ambiguous, and the doubt stays.
- When a reread is placed, the holes and rows that are in doubt count neither for nor against a
  place. But a reread can't pick and choose among more than 64 doubtful rows together. Such runs are
  tried three ways: all there, none there, and as the votes stand.
- A reread to an end of the tape that's a row short or long has no say on that end, since the
  volunteer may have stopped early.
- A repeat of more than about 500 rows stays in doubt, as no stretch reaches past both copies.
- A counted reread votes only between the first and last rows that all its best fits agree on, or
  out to an end of the tape if it was asked to reach one. So it has no say on the doubtful length of
  a run that it stops inside, or on a row beyond an end that it only strayed to.
- A reread's rows past an open end get no vote, and don't make it `no_fit` if 8 or more of its rows
  lie on the tape. It votes right up to that end if its stretch and its rows both reach it, and no
  row on the way may be missing.
- A reread that would vote on over 64 doubtful rows together loses its votes at each end, back to
  where that end has one place by itself. If that leaves nothing, it's `ambiguous`.
- A request takes one answer. A reread that's rejected as too long leaves its request open.
- A line that's unfinished when the workstation stops sending is ignored.
- A shutdown doesn't wait for open calls.
