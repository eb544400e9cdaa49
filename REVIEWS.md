# Reviews

## 2027-01-07, at c3c9ec7
Three bugs were found, all through the built server.

**Tried:** 2,500 drawn tapes where all readings agree on a wrong hole, at the ends too; 3,500 drawn
calls with pieces, faultless and worn, of random rows, listings, records and blocks; stutters and
drops at a piece's end; full rolls of seven kinds in pieces; odd values of `parity`; and a stranger, a
repeated call and answer, and two connections with one call number. Nothing is saved, so a restart
wasn't tried.

In Python, the inputs below are:

    even = lambda rows: bytes(row | row.bit_count() % 2 << 7 for row in rows)
    T = even(b"".join(b"%05d\n" % n for n in range(500)))
    J = T[:1000] + T[999:1000] * 18  # jams at row 999, and repeats it
    U = T[:600] + even(b"      SHIFT LEFT 1\r\n") * 3 + T[600:]
    chance = random.Random(1)
    CARDS = b"".join((b"%d" % chance.randrange(1000)).ljust(80) + b"\r\n" for _ in range(1460))

### Bug 1: a piece that stutters as it jams votes on rows that it never reached
- **Input:** two full readings of T, three pieces J with no flag, and `"parity":"even"`. Any request is
  answered with exactly its stretch of T.
- **Right answer:** T, as it is when the pieces are `from_start`. NOTES.md says that such repeats "are
  added rows, and not a vote on the next ones", and rule 10 says that a piece has no say where it
  didn't reach. Added rows kept 3 to 2 would be asked about, and voted out.
- **What happened:** nothing is asked for, and `doubts` is empty, but 14 bytes are wrong. The text
  `00166\n00167\n00168\n00169` comes back as `00166666666666666666669`.
- **Smallest form:** two full readings of T, one piece J, and `rounds` 0. The piece votes on rows 1,000
  to 1,017. It dissents on row 1,003, for one.
- **How often:** with 20 repeats, such a piece voted past its jam on 106 of 200 drawn listings, and on
  31 of 200 random tapes. With 5 repeats, it was 11 and 5.
- **Flagged pieces do it too,** here with `rounds` 0:
  - With just the `from_start` pieces `T[:1000] + T[999:1000] * 30` and `T[:1020]`, the first votes on
    T's rows 1,000 to 1,019, and 16 of them come back as `??`.
  - Beside two full readings, the `from_start` piece `T[:1000] + T[999:1000] * 100 + T[1000:1002]`
    dissents as far as row 1,101.

### Bug 2: one faultless piece of a tape of padded lines takes minutes, or fails the call
- **Input:** two full readings of CARDS (119,720 rows, about one roll), the piece `CARDS[:60000]` with
  no flag, and `rounds` 0.
- **Right answer:** a verdict and CARDS, within seconds. The input is well inside README.md's limits.
- **What happened:** after 600 s the call ended as `failed`, "the work used up its CPU time", with no
  rows.
- The piece `CARDS[:28000]` takes 270 s to be called `ambiguous`, or 0.5 s to be counted if it's
  `from_start`. `CARDS[100:28000]`, which can't be flagged, takes 249 s. On like tapes, a piece of that
  size from the middle took 1 to 34 s. The first 28,000 rows of an assembly listing that's padded to
  80 columns took 52 s.

### Bug 3: a reread that fits better in a nearby copy is counted there
- **Input:** three readings of U, all with hole 0 wrong in row 616, and `"parity":"even"`. The first
  request is for rows 599 to 634, as reading 3. Answer it with exactly `U[599:634]`.
- **Right answer:** `ambiguous`, with no vote. README.md says so of a reread that "fits as well or
  better in another place". This one has one fault where it was asked for, and none a line later.
- **What happened:** it's `counted`, and supports rows 619 to 653. So each of its pointers is 20 rows
  off, it supports 20 rows that it never read, and it has no vote on row 616. Four more rereads put
  the bytes right, but the false support stays.

### For the owner to decide
Each of these follows the written rules, and each could hurt a user. All were seen.
1. **A block can be lost where pieces are joined, with nothing repeated but blank gaps.** Take random
   blocks of 1,000, 50, 50 and 1,000 rows, with 300 blank rows between them. Send rows 0 to 1,650 four
   times as `from_start`, and rows 1,350 to 3,000 twice as `to_end`. They share only a gap, but the two
   short blocks are laid across each other, as under an eighth of that overlap differs. All are
   `counted`, and the third block is gone, with no request, no doubt and no open end. Should blank
   rows count toward the eighth?
2. **Tapes that are mostly padding can't be read in parts.** By the same rule, on a roll of short lines
   padded to 80 columns, or of short blocks between long gaps, every piece that had to be placed by
   its contents was `ambiguous`, even with an overlap of 20,000 rows.
3. **The right parity overrides a high lead.** With a lead of 8, a row that three of four readings
   repeated is kept and isn't listed. Without `parity`, it's asked about. A row where two of three
   readings have the same two holes wrong isn't listed either.
4. **Jammed readings that are sent as full ones can cut the tape short.** With three of four stopped at
   row 2,000 of 3,000, the result has 2,000 rows and no doubts.
5. **A flagged piece of another tape always joins.** Three such pieces were `counted` against one full
   reading, and the first doubt was at row 919.
6. **A piece that stops inside a run can still settle its length wrongly,** with no doubt listed. That's
   already planned for a later ticket.
7. **On a tape that's punched twice, a wrong hole that all readings share can't be mended.** Parity
   lists it, but all eight true rereads were `ambiguous`.
8. **A leader or trailer that's a row too long can stay in doubt** through eight rounds of faultless
   rereads to that end, since a reread that's a row short has no say there.
9. **An empty line closes the connection** as `not_a_message`, and its open calls get no result.
