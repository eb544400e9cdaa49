# Notes

## Open questions
SPEC.md is a brief, so these were decided without the owner.

- **Is a narrow win "in doubt"?** Yes. A vote is in doubt while some reading dissents and the winner
  leads by fewer than 2 votes. A call can set another lead. Only a tie makes a row *uncertain*.
- **Where are a reread's "two places" looked for?** On the whole tape, and not just near the stretch
  that was asked for, since the volunteer may have wound to the wrong copy of a repeated passage.
- **What supports a row that no reading got wholly right?** Holes are voted on one by one, so this
  can happen. Its `support` is then empty, and `dissent` points to the rows that it was built from.
- **Is blank leader part of the tape?** Yes. It's voted on like any other rows, so a workstation
  should start and stop every full reading at the same marks.
- **Who may call?** Anyone who can reach the port. There's no sign-in, and nothing is saved.

## Rules that must always hold
1. A tied vote is always marked uncertain. It's never passed off as a byte.
2. Every other hole, and whether a row is there at all, goes the way that most readings say.
3. When a row points to a position in a reading, that reading really has that row there.
4. No reading votes twice on a row, and no row of a full reading is lost or reordered.
5. A reread that fits equally well in two places doesn't get a vote.
6. I'm only asked to reread stretches that are still in doubt, and the asking comes to an end.
7. A tape that's waiting for me never holds up another, and never gets another's rereads.
