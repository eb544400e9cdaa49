# Notes
README.md explains the words that are used here.

## Rules that must always hold
1. A tied vote is always marked uncertain. It's never passed off as a byte.
2. Every other hole, and whether a row is there at all, goes the way that most readings say.
3. When a row points to a position in a reading, that reading really has that row there.
4. No reading votes twice on a row, and no row of a full reading is lost or reordered.
5. A reread that fits as well or better in another place gets no vote.
6. I'm only asked to reread stretches that are still in doubt, and the asking comes to an end.
7. A tape that's waiting for me never holds up another, and never gets another's rereads.
8. Whatever the lead or the parity, a disputed row is never kept or left out by a single vote without
   my being told that it's in doubt.
9. Beside faultless full readings, one that was only cut short supports each row that it read, in
   its true place.
10. A piece never has a say on a part of the tape that it didn't reach, and one that fits in two
    places has no say at all.
11. Apart from blank rows at an open end, every row that only one reading passed is listed in `doubts`,
    whatever its parity.
12. With `parity`, every recovered row whose byte isn't blank and has the wrong parity is listed in
    `doubts`. With `rounds` 0, the rows and `bytes` are the same with `parity` as without.
13. Away from the tape's ends, a slip of up to 150 rows in a part that only one piece read never
    survives faultless rereads without a doubt being listed.

## Other rules
**Votes**
- All the readings that passed a row's place vote on whether it exists, but only those that saw it vote
  on its holes. Holes are voted on one by one, so a row may have no reading that got it wholly right.
  Its `support` is then empty, and `dissent` points to the rows that it was built from.
- The order in which the full readings or the pieces are supplied doesn't change the bytes.
- Where a disputed row is kept or left out by two votes or more, a reading on the winning side is taken
  to have dropped or repeated a nearby row instead, if more of its rows then agree with the votes.

**Full readings that are short**
- Where a short reading's later rows would fit just as well in a later copy, they belong in the
  earliest. Ordinary wear that happens to favor a later copy doesn't move them.
- A reading whose last rows clearly fit the end of the tape better is taken to have slipped, and not
  to have been cut short. A single row isn't enough to show a slip of over 16 rows.
- A reading that's a row short in the tape's last run, such as its trailer, skipped the run's last row.

**Pieces**
- Of the pieces that fit, the one with the longest overlap joins first. The piece that the tape starts
  as is always `counted`.
- An overlap is as long as its shorter side, without the rows past an end. It differs by one for each
  row that's changed, dropped or added. A tied hole doesn't count, and nor does a row that's kept or
  left out by one vote at most. Rows that were firmly voted out aren't part of the tape, so a piece
  can't fit there.
- A piece's place has to fit better than those a row to either side, and its 32 changes have to lie
  across from the tape's. One odd row in a run doesn't count toward them if it may be wear. So a piece
  isn't `ambiguous` just for being nearly all blank, and a worn leader doesn't fit a worn trailer.
- A second place needn't fit as well as the first, but rows that only the piece itself added to an end
  don't make one.
- A stutter is added rows at either end of a piece, flagged or not, even if some rows follow it, and
  whichever piece joins first. One stray hole in a long run is taken for wear, unless two readings saw
  it.
- If a piece that stops inside a run would pass a disputed row there, the run's disputed rows are put
  last. A reading that starts inside that run then has no vote on any of it. The runs are taken in
  order, so it may give up the next such run too, if the two adjoin.
- A piece that's flagged for an open end closes it, and votes against any rows that other pieces have
  beyond it, even blank ones. It never votes past the other end, unless that's open.
- A flagged piece is only taken to have slipped if 32 changes of row follow the slip, or as many as it
  passed over.

**Requests**
- A stretch has 12 changes of row on each side of its doubts, so it reaches past a run. Beside a row
  that only one reading passed, they're counted from 150 rows further out. They double after each
  reread that didn't get to vote on the doubt, up to 512 rows a side. So a repeat of more than about
  500 rows stays in doubt, and so does a doubt deep inside a block that's punched twice, where every
  reread is `ambiguous`.

**Rereads**
- When a reread is placed, the holes and rows whose votes are short of the lead count neither for nor
  against a place. But a reread can't pick and choose among more than 64 such rows together. Those are
  tried three ways: all there, none there, and as the votes stand. A reread that would vote on them
  loses its votes at each end, back to where that end has one place by itself. If that leaves nothing,
  it's `ambiguous`.
- A reread fits better in another place if it fits the stretch that was asked for, but its best fits
  there put no row where its best fits anywhere do. The stretch is first widened to hold it. So among
  lines that are nearly alike, a reread that starts and stops a whole line off may be `ambiguous`.
- A counted reread votes only between the first and last rows that all its best fits agree on, or
  out to an end of the tape if it was asked to reach one. So it has no say on the doubtful length of
  a run that it stops inside, or on a row beyond an end that it only strayed to. If it's a row short or
  long at an end of the tape, it has no say on that end, since the volunteer may have stopped early.
- One that would vote on a row that only one reading passed votes instead between rows whose place is
  sure, even allowing for a slip. Only at the tape's ends does it confirm a run, or like lines, that it
  stops inside. If the unsure rows at one of its ends differ from the tape, it gives up as many sure
  ones, up to 75. If that leaves nothing, it's `ambiguous`.
- A reread's rows past an open end get no vote, and don't make it `no_fit` if 8 or more of its rows
  lie on the tape. It votes right up to that end if its stretch and its rows both reach it, and no
  row on the way may be missing.

**Connections**
- A `parity` of `null` is a `bad_message`, like any other value but `"even"` and `"odd"`.
- A line that's unfinished when the workstation stops sending is ignored.
- A shutdown doesn't wait for open calls.
