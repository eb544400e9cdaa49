# Worn paper tape recovery

Old punched paper tapes are hard to read. Worn holes change rows, and a slipping feed drops or repeats
them, so no one pass through a reader can be trusted. This program is a TCP server that works out what
a tape holds from several such passes.

A volunteer's workstation sends the server its readings of a tape. The server lines them up and votes
on each hole. Where a vote is too close, it asks the workstation to read just that stretch again. It
then returns the tape's bytes, says which readings support each one, and lists what's still in doubt.
Many tapes can share one connection.

How the votes are counted and reported is proved. Whether the right rows were lined up to vote together
is only tested. So read [Before you put a tape away](#before-you-put-a-tape-away) before you rely on a
result.

## Recovering a first tape
Build the server and start it. It runs until you stop it.

    stet build
    tmp/main --listen 127.0.0.1:7800

There's no sign-in or encryption, so listen only where you trust the callers. Nothing is saved, so if a
connection ends, send its tapes again.

Then run these lines in bash, in a second terminal. They send two readings of a tape of two rows, in
hex. `"lead":1` says that a majority of one is enough to settle a hole.

    exec 3<>/dev/tcp/127.0.0.1/7800
    echo '{"type":"recover","call":1,"readings":["4849","484b"],"lead":1}' >&3
    head -n 1 <&3
    echo '{"type":"reread","call":1,"reading":2,"rows":"4849"}' >&3
    head -n 3 <&3

The two readings tie on a hole of the second row, so the server asks for a third reading. The second
`echo` supplies that, and it settles the tie. The last line that's printed has the tape's bytes:

    {"type":"read_again","call":1,"reading":2,"places":[{"reading":0,"from":0,"to":2},{"reading":1,"from":0,"to":2}],"from_start":true,"to_end":true,"max_rows":67}
    {"type":"verdict","call":1,"reading":2,"outcome":"counted"}
    {"type":"rows","call":1,"from":0,"rows":[{"byte":72,"support":[{"reading":0,"at":0},{"reading":1,"at":0},{"reading":2,"at":0}],"dissent":[],"skipped_by":[]},{"byte":73,"support":[{"reading":0,"at":1},{"reading":2,"at":1}],"dissent":[{"reading":1,"at":1}],"skipped_by":[]}]}
    {"type":"recovered","call":1,"bytes":"4849","doubts":[]}

For a whole client, see test/workstation.py.

## The words that are used here
**The tape**
- A *row* is one line of eight holes across the tape, which makes one byte. A *blank* row has no hole
  punched.
- A *run* is a stretch of *like* rows, which have the same holes. The *leader* and the *trailer* are
  the blank runs at the tape's start and end.
- A tape's *parity*, if it has one, says that every row has an even number of holes punched, or that
  every row has an odd number.

**Readings**
- A *reading* is the rows from one pass through the reader. A *full reading* is meant to cover the
  whole tape, a *piece* covers one part of it, and a *reread* is one that the server asked for.
- A piece is *flagged* for an end of the tape if the workstation says that it reached that end. It
  *joins* once the server has found its place, and its *overlap* is the part that it shares with the
  readings that joined before it.
- An *open end* is an end of the recovered tape that no full reading or joined piece is known to have
  reached. The real tape may go on past it.

**Faults**
- *Wear* is a scattered fault, which changes, drops or repeats a single row.
- A *slip* is where the feed jumped, so that a reading dropped or repeated one or more rows together.
- A *jam* is where the reader stopped early, which cuts a reading short.
- A *stutter* is one row that's repeated over and over, as often happens at a jam.

**Votes**
- A *call* is the recovery of one tape. The server asks for its rereads in batches, called *rounds*.
- A reading that *passed* a place on the tape either saw a row there or *skipped* it. A row is *voted
  out* if more readings skipped it than saw it.
- A vote is *disputed* if the readings disagree. The *lead* is how many votes ahead its winner has to
  be, to settle it.
- A *doubt* is a row that isn't settled. The server asks for rereads of its doubts, and lists those
  that are left in the result. A row with a tied vote is also *uncertain*, and is given no byte.

## The protocol
Each message is one line of JSON, with a `type` and the `call` that it's about. The workstation
numbers its calls, from 0 up to 2^53, and may use a number again once that call has ended. Messages
of different calls interleave, so keep reading while you write.

Rows are sent as hex, with a bit for each hole. Positions count from 0, and a `to` isn't included. The
full readings are numbered from 0, then the pieces, and then the rereads.

| The workstation sends | Fields | |
|-|-|-|
| `recover` | `readings`, `pieces`, `lead`, `rounds`, `parity` | Opens a call with 2 to 16 full readings and pieces in all. Either list may be left out. A disputed vote on a hole is in doubt until its winner is `lead` votes ahead (1 to 8, by default 2). One on whether a row exists needs a lead of 2, or `lead` if that's more. The server asks for at most `rounds` rounds of rereads (0 to 32, by default 8). `parity` is `"even"` or `"odd"`, or is left out, and changes what's in doubt, as below. |
| `reread` | `reading`, `rows` | Answers a `read_again`. It may start and stop a little off, since it's placed by its contents. |
| `decline` | `reading` | Answers a `read_again` that can't be done. Those doubts aren't asked about again. |
| `finish` | | Asks for the result now, with the rereads so far. Closing the sending side does that for every call. |

| The server sends | Fields | |
|-|-|-|
| `read_again` | `reading`, `places`, `from_start`, `to_end`, `max_rows` | Asks for a stretch. `places` says where it lies in each full reading, and in each joined piece that reaches it, cut to what that piece holds. The reread may have up to `max_rows` rows. With `from_start` or `to_end`, read from the tape's very first row, or to its very last. They're false at an open end, where a reread doesn't lengthen the tape. A round's requests come together, in the tape's order, and may be answered in any order. |
| `verdict` | `reading`, `outcome` | Comes for each reread, once its whole round is answered. It was `counted`, or it got no vote: `ambiguous` if it fits as well or better in another place (NOTES.md has more cases), and `no_fit` if over a quarter of it differs from the stretch. Each piece gets one too, in order, before any request or rows, and that's final. |
| `rows` | `from`, `rows` | The next recovered rows, starting at position `from`. |
| `recovered` | `bytes`, `doubts`, and maybe `open_start` or `open_end` | Ends the call. `bytes` is hex, with `??` for each uncertain row. `doubts` lists the stretches still in doubt. An empty stretch is where a row was only narrowly voted out. `open_start` or `open_end` is there, and true, if some tape may be missing at that end. |
| `failed` | `detail` | Ends a call that was stopped, as when memory ran out. Other calls go on. |
| `rejected` | `reason`, and maybe `reading` or `detail` | A message was refused, and changed nothing: `bad_message`, `too_long`, `call_in_use`, `busy`, `no_such_call` or `not_asked`. For a line that's too long, there's no `call`. |
| `goodbye` | `reason`, and no `call` | The connection is closing: `not_a_message` after a line that names no call, `full`, `idle` or `shutting_down`. |

Each recovered row has these fields:
- `byte` is its value. If any of its votes is tied, it has `uncertain` instead. That holds the
  `punched_holes` that won, the `tied_holes`, and `tied_presence`, which is true if the tie is on
  whether the row exists.
- `support` lists the reading and position of each row that agrees with every hole that was decided.
- `dissent` lists the same for each row that was outvoted on some hole.
- `skipped_by` lists the readings that passed this place and saw no row.

**Pieces.** Send a reading of one unbroken part of the tape, read forward, as a piece:
`{"rows":"4849","from_start":false,"to_end":false}`. A flag, false if left out, says that it reached
that end of the tape. Both can't be true.
- The tape starts as the full readings or, if there are none, the longest piece.
- A piece that's flagged for an end that isn't open lines up from there, and always joins.
- Any other piece fits where its overlap with what has joined holds at least 32 changes from one row
  to the next, and at most an eighth of the overlap differs. It may hang over an open end, and then
  lengthens the tape. Rows past any other end get no vote, and differ unless they're blank. It's
  `counted` if it has one such place, `ambiguous` if it has two, and otherwise `no_fit`.
- A joined piece votes from its first row to its last, and out to an end that it's flagged for. If it
  stutters as it jams, the repeats count as rows that it added, and not as votes on the rows that
  follow. If it stops inside a run, it has no say on the run's length, unless it has read more of it
  than some reading that got through. A piece that starts inside that same run may then lose its votes
  there, and a very short one may be left with none.
- A row that only one reading passed keeps its byte, but is in doubt until another votes on it. The
  run of blank rows at an open end is exempt. That reading may have slipped, so a request reaches over
  150 rows past such rows, and a reread doesn't confirm a run or a repeat that it stops inside.

Pieces that overlap only inside a repeated passage may be joined wrongly, which can leave out or
repeat the rows between its copies. So let them overlap on rows that the tape has only once.

**Parity.** If a `recover` gives the tape's `parity`, that changes which rows are in doubt.
- A row whose byte has the wrong parity is in doubt, even if every reading agrees. It keeps its byte,
  and is listed and asked about like any other doubt.
- A row whose byte has the right parity isn't in doubt, whatever the lead, if every row that dissents
  from it has the wrong parity. If one is blank or has the right parity, it goes by its votes and the
  lead.
- Parity can't show a dropped or repeated row. So any row is still in doubt if only one reading passed
  it, or if just one more reading saw it than skipped it.
- A row that's blank, uncertain or voted out has no parity, and goes by its votes and the lead.
- Parity plays no part in lining up readings, in placing pieces and rereads, or in counting votes. So
  it takes four rereads to outvote three readings. If the readings agree on wrong holes in over a
  quarter of a stretch's rows, as with a dead sensor, a true reread of it is `no_fit`.

A row with two wrong holes has the right parity, and so does a repeated one. So parity doesn't show such
a fault where the readings share it.

**Limits.** A reading or a piece has up to 150,000 rows, which is more than a 1,000-foot roll, and a
line up to 5 MiB. A connection may have 64 calls open, with 5 million rows in their full readings and
pieces. A call may use 2 GiB and 10 minutes of processor time. After 30 minutes with no answer on its
connection, a waiting call finishes with what it has. A connection is closed if it's silent for an
hour, or for a minute partway through a line, or if it reads none of its replies for 10 minutes.

Blank leader is voted on like any other rows, so start and stop every full reading at the same
marks. Where the readings started far apart, by over 64 rows, the leader's length may be a row off.

A full reading that was cut short lines up with the rows that it read, however many copies the tape
has, and counts as having skipped the rest. But a slip of many hundreds of rows, on a tape of more
than ten copies, may leave too many rows in doubt. So may a slip that's taken for a jam, as it can
be among records that differ in very few rows. If you know that a reading jammed, send it as a piece.

## Before you put a tape away
Where only one reading passed, there are two things that rereads can't settle, so they stay listed in
`doubts`. One is a stretch of like rows or like lines that's over about 1,000 rows long. The other is
some slips of over 60 rows, and shorter ones among padded or repeated lines. For either, open the call
again with another piece that reads right across the place.

The cases in this table can give a wrong tape with no doubt listed, or no tape at all:

| What can go wrong | What to do |
|-|-|
| On a tape that's mostly padding, a piece that's placed by its contents may be `ambiguous`, take minutes, or fail the call. | Send full readings. Beside one, a piece that's read from or to an end of the tape, and flagged for it, needn't be placed by its contents. |
| Pieces that share only a blank gap may lose a block, with no doubt listed. | Let pieces overlap on a whole block of varied rows, and start and stop them among such rows. Count the blocks in the result. |
| A false row at the very start or end may survive rereads unlisted. | Read some leader and trailer each time, and check the first and last rows by eye. |
| If most full readings jammed, the result is cut short, with no doubt listed. | Send a reading that jammed as a `from_start` piece. Check that the result is about as long as the longest reading. |
| Where most readings drop or repeat rows at one spot, that may be taken for the truth. With a `lead` of 1 it often is, even if each slipped at a different row. | Keep `lead` at 2 or more, and raise it for a torn tape. |
| A slip of over 150 rows, in a part that only one reading passed, may go unnoticed. | Read every part twice. |
| A piece's stutter can still vote on a row or two beyond it, where the other piece ends just past the jam. | Let the other piece go on well past the jam, and check the rows just after the jam by eye. |

## What's proved, and what's tested
The proofs cover how votes are counted and reported. That the right rows were lined up to vote together
is only tested, so a result with no doubts isn't proved to be the true tape. The table above has cases
where it isn't.

The proofs start at a message that's been parsed, and stop at the values that are put in a reply. They
don't show that a call gets a result, and say nothing of one that ends as `failed`.

### Proved
A few lines here also name a neighboring job that's only tested.

**Ties and majorities**
- A row has `uncertain`, and no byte, exactly when the vote on a hole, or on whether the row exists,
  is tied. `uncertain` names just the tied votes, and the holes that won.
- Otherwise each hole goes to the majority. A row is left out just if more readings skipped it than
  saw it.
- `bytes` has two characters for each recovered row, in order: `??` if it has a tied vote, and
  otherwise the majority's byte in hex.
- `doubts` covers just the rows that are in doubt, which include every tied one, whatever the lead or
  the parity. It also reaches each place where a row was narrowly voted out. That it has no needless
  empty stretch is only tested.
- Whatever the lead or the parity, `doubts` lists each disputed row that's kept or left out by a
  single vote.
- `doubts` lists each row that only one reading passed, apart from the blank ones at an open end.

**Parity**
- With `parity`, `doubts` lists every recovered row whose byte isn't blank and has the wrong parity.
- It lists each row that has a vote short of the lead, if a row that dissents from it is blank or has
  the right parity.
- It lists no other row whose byte isn't blank and has the right parity, if at least two more readings
  saw it than skipped it.
- In every round, the same rules decide which rows need a reread.
- With `rounds` 0, the rows and `bytes` are worked out from the readings and pieces alone, so parity
  doesn't change them. That it has no part in placing a reread is only tested.

**Support**
- A row lists every vote that was cast on it, once, and nothing else: in `dissent` if it was
  outvoted on a hole, in `skipped_by` if it saw no row, and otherwise in `support`.
- Every position in `support` or `dissent` exists in that reading. If the row has a byte, its
  support has that very byte there, and its dissent doesn't.
- The readings that a result is worked out from are the call's own: the full readings and pieces of
  its `recover`, in their order, and rereads that were handed to that call under those numbers. A
  reread is handed only to the call and number that it names, and a request takes one answer.
- No reading has two votes on one row.
- Every full reading votes on every row, and each of its own rows is lined up once, in order,
  whatever is reread. A row that's voted out isn't sent, so the positions in a result can have gaps.

**Pieces**
- Each piece is given one verdict, in order. One that isn't `counted` has no vote, whatever is reread.
- As a piece joins, it votes on one unbroken stretch, which begins and ends with rows of its own,
  except at an end that it's flagged for. It isn't proved that this is the stretch that it really read,
  or that it stays unbroken as other readings add rows, and as votes are moved or taken back.
- No request is worked out with `from_start` or `to_end` at an open end. Copying those flags into a
  `read_again`, and a piece's flags out of a `recover`, is only tested.

**Rereads**
- A round gives no vote to a reread that fits equally well in two places, anywhere on the tape as it
  stood when the round began. Two fits are in different places if they put no row of the reread in the
  same spot. src/fit.stet defines a fit.
- Where it's in doubt whether rows exist, that proof covers three cases: all are there, none is, or
  they go as the votes stand. Other mixes are tried for up to 64 such rows together, but that's only
  tested.
- Each reread that a round takes is given a verdict. One that isn't `counted` has no vote, and a round
  that counts none changes no vote.
- Each stretch that's asked for holds a doubt that hasn't been declined, and a round's requests
  cover every such doubt.
- A call asks for at most `rounds` rounds. That it goes on asking while it has doubts and rounds left
  is only tested.
- Each verdict that's sent, and each request's `reading` and `places`, is as the call worked it out.
  That all of them are sent, once each and in order, is only tested.

### Checked on every call
- The search that lines up a reading is checked to stay inside its table, and a reread's place is
  checked to be found again after other rereads have added rows. A fault there would end the call as
  `failed`.
- Each piece that joined by its contents is looked for again on the finished tape. If that finds two
  places, the tape is built again without it. The search itself is only tested.

### Only tested
Nothing in this list is proved. A *drawn* tape is one that a test makes up at random, and the *script*
is test/workstation.py, which runs the built server.
- Rows are lined up together by a heuristic, and like any vote it can be wrong where most readings have
  the same fault. It can also take two readings' drops of neighboring rows for changed holes. Of three
  readings, that leaves the rows in doubt, and rereads restore them. Where three or four readings each
  slip at a different row of one spot, rereads are tested to give the true tape, on rows that are all
  different. Among like rows, or with more such readings, they now and then don't.
- A reading that was cut short supports each row in its true place. That's tested on every cut of every
  tape of up to 9 rows of two values, and on drawn tapes of up to 40 copies, with and without wear. The
  script does it on full rolls.
- Tests check which pieces join, and where. Two rules rest on that: a piece has no say on rows that it
  didn't reach, and none at all if it fits in two places. The count of faults is tested against a plain
  table, and the places against sliding a piece along the tape. Drawn worn pieces are checked against
  their rows' true places, and the script does that on full rolls. Wear in a piece's last few rows can
  move its end by as many. Drawn pieces also stutter near an end, or start or stop inside a run.
- Tests check that the order of the pieces doesn't change the bytes, which ends are open, and that a
  reread doesn't lengthen the tape there.
- A reread with one good place is counted, and any other is `ambiguous` or `no_fit` as described above.
  That's tested against a search of every layout on tapes of up to 8 rows, and a plain model on tapes
  of up to 160, both at the tape's ends and between them. Where a long run is in doubt, it's tested
  only by examples.
- A counted reread lies where it was asked for, and votes on just the rows where it was placed. One
  that fits better in the next like line is `ambiguous`.
- Faultless rereads don't settle a doubt the wrong way. That's tested on drops, repeats and stutters of
  up to 150 rows: in full readings, alone and overlapping, and in a part that only one piece read, on
  tapes of five kinds.
- Tests check how wide a stretch is, where it lies in each reading, and which doubts a `decline` covers.
- Tests cover reading and writing the JSON, and cutting the rows into pages.
- Tests cover calls that run side by side, the timeouts and the quotas. The script recovers full rolls,
  and recounts every row's votes from the readings.

To run the proofs and then all the tests, which takes a few minutes:

    stet prove --thorough
    stet test --thorough --scripts
