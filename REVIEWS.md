# Reviews
Bugs 1 and 3 to 6 have since been fixed, and so has item 6 for the owner. README.md says what holds today.

## 2027-01-07, at c3c9ec7
Three bugs were found, all through the built server.

**Tried:** 2,500 drawn tapes where all readings agree on a wrong hole, at the ends too; 3,500 drawn
calls with pieces, faultless and worn, of random rows, listings, records and blocks; stutters and
drops at a piece's end; full rolls of seven kinds in pieces; odd values of `parity`; and a stranger, a
repeated call and answer, and two connections with one call number. Nothing is saved, so a restart
wasn't tried.

In Python, the inputs below are:

    even = lambda rows: bytes(row | row.bit_count() % 2 << 7 for row in rows)
    T = even(b"".join(b"%05d\n" % n for n in range(500)))
    J = T[:1000] + T[999:1000] * 18  # jams at row 999, and repeats it
    U = T[:600] + even(b"      SHIFT LEFT 1\r\n") * 3 + T[600:]
    chance = random.Random(1)
    CARDS = b"".join((b"%d" % chance.randrange(1000)).ljust(80) + b"\r\n" for _ in range(1460))

### Bug 1: a piece that stutters as it jams votes on rows that it never reached
- **Input:** two full readings of T, three pieces J with no flag, and `"parity":"even"`. Any request is
  answered with exactly its stretch of T.
- **Right answer:** T, as it is when the pieces are `from_start`. NOTES.md says that such repeats "are
  added rows, and not a vote on the next ones", and rule 10 says that a piece has no say where it
  didn't reach. Added rows kept 3 to 2 would be asked about, and voted out.
- **What happened:** nothing is asked for, and `doubts` is empty, but 14 bytes are wrong. The text
  `00166\n00167\n00168\n00169` comes back as `00166666666666666666669`.
- **Smallest form:** two full readings of T, one piece J, and `rounds` 0. The piece votes on rows 1,000
  to 1,017. It dissents on row 1,003, for one.
- **How often:** with 20 repeats, such a piece voted past its jam on 106 of 200 drawn listings, and on
  31 of 200 random tapes. With 5 repeats, it was 11 and 5.
- **Flagged pieces do it too,** here with `rounds` 0:
  - With just the `from_start` pieces `T[:1000] + T[999:1000] * 30` and `T[:1020]`, the first votes on
    T's rows 1,000 to 1,019, and 16 of them come back as `??`.
  - Beside two full readings, the `from_start` piece `T[:1000] + T[999:1000] * 100 + T[1000:1002]`
    dissents as far as row 1,101.

### Bug 2: one faultless piece of a tape of padded lines takes minutes, or fails the call
- **Input:** two full readings of CARDS (119,720 rows, about one roll), the piece `CARDS[:60000]` with
  no flag, and `rounds` 0.
- **Right answer:** a verdict and CARDS, within seconds. The input is well inside README.md's limits.
- **What happened:** after 600 s the call ended as `failed`, "the work used up its CPU time", with no
  rows.
- The piece `CARDS[:28000]` takes 270 s to be called `ambiguous`, or 0.5 s to be counted if it's
  `from_start`. `CARDS[100:28000]`, which can't be flagged, takes 249 s. On like tapes, a piece of that
  size from the middle took 1 to 34 s. The first 28,000 rows of an assembly listing that's padded to
  80 columns took 52 s.

### Bug 3: a reread that fits better in a nearby copy is counted there
- **Input:** three readings of U, all with hole 0 wrong in row 616, and `"parity":"even"`. The first
  request is for rows 599 to 634, as reading 3. Answer it with exactly `U[599:634]`.
- **Right answer:** `ambiguous`, with no vote. README.md says so of a reread that "fits as well or
  better in another place". This one has one fault where it was asked for, and none a line later.
- **What happened:** it's `counted`, and supports rows 619 to 653. So each of its pointers is 20 rows
  off, it supports 20 rows that it never read, and it has no vote on row 616. Four more rereads put
  the bytes right, but the false support stays.

### For the owner to decide
Each of these follows the written rules, and each could hurt a user. All were seen.
1. **A block can be lost where pieces are joined, with nothing repeated but blank gaps.** Take random
   blocks of 1,000, 50, 50 and 1,000 rows, with 300 blank rows between them. Send rows 0 to 1,650 four
   times as `from_start`, and rows 1,350 to 3,000 twice as `to_end`. They share only a gap, but the two
   short blocks are laid across each other, as under an eighth of that overlap differs. All are
   `counted`, and the third block is gone, with no request, no doubt and no open end. Should blank
   rows count toward the eighth?
2. **Tapes that are mostly padding can't be read in parts.** By the same rule, on a roll of short lines
   padded to 80 columns, or of short blocks between long gaps, every piece that had to be placed by
   its contents was `ambiguous`, even with an overlap of 20,000 rows.
3. **The right parity overrides a high lead.** With a lead of 8, a row that three of four readings
   repeated is kept and isn't listed. Without `parity`, it's asked about. A row where two of three
   readings have the same two holes wrong isn't listed either.
4. **Jammed readings that are sent as full ones can cut the tape short.** With three of four stopped at
   row 2,000 of 3,000, the result has 2,000 rows and no doubts.
5. **A flagged piece of another tape always joins.** Three such pieces were `counted` against one full
   reading, and the first doubt was at row 919.
6. **A piece that stops inside a run can still settle its length wrongly,** with no doubt listed. That's
   already planned for a later ticket.
7. **On a tape that's punched twice, a wrong hole that all readings share can't be mended.** Parity
   lists it, but all eight true rereads were `ambiguous`.
8. **A leader or trailer that's a row too long can stay in doubt** through eight rounds of faultless
   rereads to that end, since a reread that's a row short has no say there.
9. **An empty line closes the connection** as `not_a_message`, and its open calls get no result.

## 2027-01-07, second review, at a472e43
Three more bugs were found, all through the built server. Each gives wrong bytes with no doubt listed,
though every reread is faultless. They're numbered on from those above.

**Tried:** mostly rereads and full readings, since the first review looked at pieces and parity.
- Slips in a part that only one piece read, and 120,000 clusters of single faults, at the ends too.
- 16,000 calls with long slips in full readings, and 6,800 with readings cut short. No result was wrong
  without a doubt, and rule 9 held.
- 63,000 calls with wild readings, pieces and answers. None failed, and those that were sent again in
  another order gave the same bytes.
- Full rolls that are worn, jammed, backward, upside down or read with a dead sensor. The slowest took
  107 s: short blocks between gaps of 1,000 rows, with 830 rereads.
- Odd JSON, the quota of rows, a slow reader that has stopped sending, a reset while busy, and a small
  call beside 24 heavy ones. One small call on a new connection waited 11 s, but that didn't recur. The
  timeouts weren't waited out.

In Python, with `even` and T as above, the inputs are:

    R = random.Random(1).randbytes(3000)
    G = R[:480] + bytes(100) + R[580:]
    FOX = T[:600] + even(b"THE QUICK BROWN FOX") + T[600:]
    N = b"".join(b"%05d\n" % n for n in range(500))  # T without its parity holes

`lead` and `rounds` are left out unless they're given. Each request is answered with exactly the
stretch of the true tape that its `places` cover.

### Bug 4: faultless rereads confirm rows that one piece repeated
- **Input:** the `from_start` piece `R[:510] + R[490:1800]`, whose feed slipped back 20 rows, and the
  `to_end` piece `R[1500:]`. The first two answers are `R[:510]` and `R[490:1016]`.
- **Right answer:** R, or else a doubt on the repeat. One piece alone has those rows twice, and each
  reread has them once. README.md says that faultless rereads don't settle a doubt the wrong way, on
  repeats and stutters of up to 150 rows.
- **What happened:** all six rereads are `counted`, and the call ends after one round. `bytes` is
  `R[:510] + R[490:]`, which is 3,020 rows, and `doubts` is empty. It's the same with a lead of 8.
- **How often:** with the slip at every fifth row from 200 to 1,195, that happened at 21 of the 200
  places for a repeat of 20 rows, at 52 for 40 rows, and at 103 for 100 rows.
- **A stutter in a blank gap does it too.** Send `G[:500] + bytes(15) + G[500:1800]` and `G[1500:]`.
  The answers `G[:592]` and `G[468:1021]` each hold the whole gap, with 12 rows or more on both sides.
  Both are `counted`, yet the gap comes back 115 rows long, with no doubt.

### Bug 5: a line that one piece dropped is lost, though five rereads have it
- **Input:** the `from_start` piece `N[:504] + N[510:1800]`, which lacks the line `00084`, and the
  `to_end` piece `N[1500:]`.
- **Right answer:** N, or else a doubt there. By rule 2, a row that most readings saw is kept.
- **What happened:** readings 2, 3, 8, 9 and 10 are `N[:538]`, `N[494:1044]`, `N[472:527]`,
  `N[472:552]` and `N[435:588]`. Each holds the whole line, and each is `counted`. But the call ends
  after four rounds with 2,994 rows, `00083` followed by `00085`, and no doubts.
- **How often:** at the same 200 places, a drop of 6 rows gave wrong bytes and no doubts once, one of 12
  rows 4 times, and one of 36 rows 18 times. On an assembly listing, a drop of 40 did at 11 of 200.

### Bug 6: three readings that each drop a different row of one damaged spot lose a row
- **Input:** three full readings of FOX. The first lacks row 604 (Q), the second row 605 (U), and the
  third row 606 (I). The one request is answered with `FOX[587:619]`.
- **Right answer:** FOX, or else a doubt there. No two readings have the same fault. Two of the three
  saw each of those rows, and so did the reread, so rule 2 keeps them all.
- **What happened:** the reread is `counted`, and the call ends with `THE QICK BROWN FOX` and no doubts.
  With `"parity":"even"`, the result is the same, and nothing is asked for, even with a lead of 8.
- **How often:** on random rows, with the three drops within six rows, 30 of 200 calls ended wrong with
  no doubts. With `parity` it was 38, and 23 for three repeated rows in place of the drops.

### For the owner to decide
10. **A false row at an end can survive any number of faultless rereads, unlisted.** Take the tape
    `N + b"END"`, and two readings that end in `ENDD` and `ENND`. The rereads to the end are `counted`,
    and the result ends in `ENDD` with no doubts, even with a lead of 8. It happens at the start too.
    That follows NOTES.md, where a reread that's a row short has no say on that end. Should such an
    end at least be listed?
11. **One reading that's threaded backward or upside down can spoil two faultless ones.** The two are
    then lined up differently from each other, though they're identical. A listing of 120,000 rows,
    with an upside-down third reading, came back 76 rows short, even after 453 faultless rereads. The
    places were listed in `doubts`, but nothing says that one reading is to blame.
12. **Faultless rereads can't mend a long repeat or a dead sensor,** as NOTES.md and README.md say. With
    two readings, a repeat of 600 rows stayed in the result as `??`. With one hole dead in both and
    `parity`, all 48 rereads were `no_fit`. Both were listed in `doubts`.
