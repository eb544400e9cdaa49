// These tests run the real main on a simulated network and clock.
import codec
import json
import random
import tasks
import server/scenarios { checkpoint, close, send_sigterm, wait, write_bytes }
import ./report
import ./vote { Parity }
import ./wire { Outgoing }
import ./worn {
  blank, counting, in_even_parity, misread, numbered_lines, origins, pointers, read_worn, texts,
  true_reread, varied_tape,
}

// ---- Talking to the server ----

fn with_server(scenario: fn()) {
  scenarios.run(main, settings: ["--listen", "127.0.0.1:8090"], scenario)
}

// Sends a line on the named connection, and returns the lines that arrive within a second.
fn send(connection: Str, line: Str) -> List<Text> { exchange(connection, "{line}\n") }

fn receive(connection: Str) -> List<Text> { exchange(connection, "") }

fn exchange(connection: Str, text: Str) -> List<Text> {
  write_bytes(connection, text, 1s).bytes().utf8_lossy().lines().map(reply => copy reply)
}

// A `recover`. Any field but `call` is left out of it, unless it's given.
fn recover(
  readings: List<List<u8>>? = none,
  pieces: List<Text>? = none,
  call: Int = 1,
  lead: Int? = none,
  rounds: Int? = none,
  parity: Parity? = none,
) -> Text {
  var message = json.object().put("type", "recover").put("call", call)
  if readings is some(all) {
    message = message.texts("readings", all.map(rows => codec.hex(rows)))
  }

  if pieces is some(all) { message = message.raw_list("pieces", all) }
  if lead is some(votes) { message = message.put("lead", votes) }
  if rounds is some(count) { message = message.put("rounds", count) }
  if parity is some(wanted) { message = message.text("parity", wanted.name) }
  message.finish()
}

// A piece as it's sent, with the flags that are named set to true.
fn piece(rows: [u8], flags: [Str] = []) -> Text {
  `{"rows":"` + codec.hex(rows) + `"` + flags.map(flag => ",\"{flag}\":true").join("") + "}"
}

fn reread(call: Int, reading: Int, rows: [u8]) -> Text {
  json.object()
    .put("type", "reread")
    .put("call", call)
    .put("reading", reading)
    .put("rows", codec.hex(rows))
    .finish()
}

// Cuts each line down to the fields that say what happened, as in "verdict 1 2 counted".
fn gist(lines: [Text]) -> List<Text> {
  lines.map(line => {
    message = json.parse(line) catch e { panic("{e}") }
    ["type", "call", "reading", "outcome", "reason", "bytes"]
      .filter_map(name => message.at(name).as_text() else message.at(name).as_int().map(n => "{n}"))
      .join(" ")
  })
}

// A call's replies. Verdicts have to come before any request or rows.
data Replies {
  verdicts: List<Text> = [],
  requests: List<wire.ReadAgain> = [],
  answered: List<Size> = [],  // how many requests were answered in each round
  rows: List<report.Row> = [],
  last: Text = "",
}

fn replies_to(line: Str) -> Replies {
  var replies = Replies {}
  for reply in send("a", line) {
    match json.decode<Outgoing>(reply) catch e { panic("{e}") } {
      :verdict(verdict) => {
        expect replies.requests.is_empty() and replies.rows.is_empty()
        replies.verdicts.push("{verdict.reading} {verdict.outcome.name}")
      }
      :read_again(asked) => replies.requests.push(asked)
      :rows(page) => replies.rows.extend(page.rows)
      else => replies.last = reply
    }
  }

  replies
}

fn recovered(hex: Str, doubts: [(Int, Int)], open: [Str] = []) -> Text {
  spans = doubts.map(((from, to)) => "\{\"from\":{from},\"to\":{to}}").join(",")
  ends = open.map(end => ",\"open_{end}\":true").join("")
  `{"type":"recovered","call":1,"bytes":"` + hex + `","doubts":` + "[{spans}]{ends}}"
}

fn voters(row: report.Row) -> List<Size> {
  (row.support + row.dissent).map(source => source.reading) + row.skipped_by
}

// Opens a call, and answers all its requests truly. `seen` is as for `true_reread`.
fn replies_with_rereads(line: Str, tape: [u8], seen: [List<Int>] = []) -> Replies {
  var replies = replies_to(line)
  while not replies.requests.is_empty() { replies = replies.after_true_rereads(tape, seen) }
  replies
}

// Plays one round, and adds its verdicts to those so far.
fn Replies.after_true_rereads(self, tape: [u8], seen: [List<Int>]) -> Replies {
  answers = @requests.map(it => reread(it.call, it.reading, true_reread(tape, it.places, seen)))
  next = replies_to(answers.join("\n"))
  Replies { ..next, verdicts: @verdicts + next.verdicts, answered: @answered + [answers.size] }
}

fn even_lines() -> List<u8> { in_even_parity(numbered_lines(500, copies: 1)) }

fn even_lines_with(text: Str) -> List<u8> {
  even_lines()[..600] + in_even_parity(text) + even_lines()[600..]
}

// ---- Votes and results ----

test "the majority recovers a tape, and a tie is marked" with scenarios {
  with_server(() => {
    expect send("a", recover(texts(["TAPE", "TAPD", "PAPE"]), rounds: 0)).last()
      == `{"type":"recovered","call":1,"bytes":"54415045","doubts":[{"from":0,"to":1},{"from":3,"to":4}]}`
    expect send("a", recover(texts(["TAPE", "TAPD"]), call: 2, rounds: 0)).last()
      == `{"type":"recovered","call":2,"bytes":"544150??","doubts":[{"from":3,"to":4}]}`
  })
}

test "each row comes with its support" with scenarios {
  with_server(() => {
    expect send("a", recover(texts(["AB", "AC"]), rounds: 0))[0]
      == `{"type":"rows","call":1,"from":0,"rows":[`
        + `{"byte":65,"support":[{"reading":0,"at":0},{"reading":1,"at":0}],`
        + `"dissent":[],"skipped_by":[]},`
        + `{"uncertain":{"punched_holes":66,"tied_holes":1,"tied_presence":false},`
        + `"support":[{"reading":0,"at":1},{"reading":1,"at":1}],"dissent":[],"skipped_by":[]}]}`
  })
}

test "at a lead of 1, a row that's kept or left out by one vote is in doubt" with scenarios {
  with_server(() => {
    expect send("a", recover(texts(["ABC", "ABC", "AC"]), lead: 1, rounds: 0)).last()
      == `{"type":"recovered","call":1,"bytes":"414243","doubts":[{"from":1,"to":2}]}`
    expect send("a", recover(texts(["AC", "AC", "ABC"]), call: 2, lead: 1, rounds: 0)).last()
      == `{"type":"recovered","call":2,"bytes":"4143","doubts":[{"from":1,"to":1}]}`
  })
}

test "at a lead of 1, one vote settles a hole" with scenarios {
  with_server(() => {
    replies = send("a", recover(texts(["HI", "HI", "HK"]), lead: 1))
    expect gist(replies) == ["rows 1", "recovered 1 4849"]
    expect replies[1].contains(`"doubts":[]`)
  })
}

test "the highest call number works, and hex may be in either case" with scenarios {
  with_server(() => {
    expect send("a", `{"type":"recover","call":9007199254740991,"readings":["4A4b","4a4B"]}`).last()
      == `{"type":"recovered","call":9007199254740991,"bytes":"4a4b","doubts":[]}`
  })
}

// ---- Rereads ----

test "the server calls back for a reread, which settles a tie" with scenarios {
  with_server(() => {
    expect send("a", recover(texts(["TAPE", "TAPD"]), lead: 1)) == [
      `{"type":"read_again","call":1,"reading":2,"places":[{"reading":0,"from":0,"to":4},`
        + `{"reading":1,"from":0,"to":4}],"from_start":true,"to_end":true,"max_rows":70}`,
    ]

    replies = send("a", reread(1, 2, "TAPE"))
    expect gist(replies) == ["verdict 1 2 counted", "rows 1", "recovered 1 54415045"]
    expect replies[1].contains(
      `"support":[{"reading":0,"at":3},{"reading":2,"at":3}],"dissent":[{"reading":1,"at":3}]`
    )
  })
}

test "a request is from the start, or to the end, only if its stretch is" with scenarios {
  with_server(() => {
    middle = "bcdefghijklmnopqrstuvwxyz0123456789"
    [first, last] = send("a", recover(texts(["A{middle}A", "C{middle}C"]), lead: 1))
      else panic("two requests are due")
    expect first.contains(`"from_start":true,"to_end":false`)
    expect last.contains(`"from_start":false,"to_end":true`)
  })
}

test "a reread that fits in two places gets no vote, and the asking ends" with scenarios {
  with_server(() => {
    expect gist(send("a", recover(texts(["ABC.ABC", "ABC.ACC"]), rounds: 2))) == ["read_again 1 2"]
    expect gist(send("a", reread(1, 2, "ABC"))) == ["verdict 1 2 ambiguous", "read_again 1 3"]
    expect gist(send("a", reread(1, 3, "wxyz")))
      == ["verdict 1 3 no_fit", "rows 1", "recovered 1 4142432e41??43"]
  })
}

test "a reread that fits better a line later than it was asked for has no vote" with scenarios {
  with_server(() => {
    tape = even_lines_with("      SHIFT LEFT 1\r\n".repeat(3))
    var rows = copy tape
    rows[616] ^= 1
    replies = replies_with_rereads(recover([rows, rows, rows], parity: :even), tape)
    expect replies.verdicts[0] == "3 ambiguous" and replies.answered.all(count => count == 1)
    expect replies.rows.all(row => not voters(row).has(3))
    expect replies.last == recovered(codec.hex(tape), [])
  })
}

test "a request takes one answer, of a sensible length" with scenarios {
  with_server(() => {
    _ = send("a", recover(texts(["TAPE", "TAPD"]), lead: 2))
    expect gist(send("a", reread(9, 2, "TAPE"))) == ["rejected 9 2 no_such_call"]
    expect gist(send("b", reread(1, 2, "TAPE"))) == ["rejected 1 2 no_such_call"]
    expect gist(send("a", reread(1, 3, "TAPE"))) == ["rejected 1 3 not_asked"]
    expect gist(send("a", reread(1, 2, "E".repeat(71)))) == ["rejected 1 2 too_long"]
    expect gist(send("a", reread(1, 2, "TAPE") + "\n" + reread(1, 2, "TAPE"))).sorted()
      == ["read_again 1 3", "rejected 1 2 not_asked", "verdict 1 2 counted"]
  })
}

test "a rejected finish or decline leaves the request open" with scenarios {
  with_server(() => {
    expect gist(send("a", recover(texts(["HI", "HK"]), lead: 1))) == ["read_again 1 2"]
    expect gist(send("a", `{"type":"finish","call":9}`)) == ["rejected 9 no_such_call"]
    expect gist(send("a", `{"type":"decline","call":1,"reading":3}`)) == ["rejected 1 3 not_asked"]
    expect gist(send("a", reread(1, 2, "HI")))
      == ["verdict 1 2 counted", "rows 1", "recovered 1 4849"]
  })
}

test "declining or finishing leaves the tie marked" with scenarios {
  with_server(() => {
    for answer in [`{"type":"decline","call":1,"reading":2}`, `{"type":"finish","call":1}`] {
      _ = send("a", recover(texts(["TAPE", "TAPD"]), lead: 1))
      expect gist(send("a", answer)) == ["rows 1", "recovered 1 544150??"]
    }
  })
}

// ---- Pieces ----

test "jammed readings that are sent as pieces vote only on the rows that they reached"
    with scenarios {
  with_server(() => {
    tape = varied_tape(3000)
    var full = copy tape
    for at in [500, 1700] { full[at] ^= 4 }
    pieces = [1000, 1500, 2000].map(to => piece(tape[..to], ["from_start"]))
    replies = replies_to(recover([full], pieces, rounds: 0))
    expect replies.verdicts == ["1 counted", "2 counted", "3 counted"]
    hex = codec.hex(tape[..1700]) + "??" + codec.hex(tape[1701..])
    expect replies.last == recovered(hex, [(1700, 1701), (2000, 3000)])
    expect pointers(replies.rows[500].support) == [(1, 500), (2, 500), (3, 500)]
    expect pointers(replies.rows[500].dissent) == [(0, 500)]
    expect replies.rows.all(row => row.skipped_by.is_empty())
  })
}

test "jammed readings cut the tape short if most are, unless they're sent as pieces"
    with scenarios {
  with_server(() => {
    tape = counting(1, 201)
    full = replies_to(recover([tape] + List.filled(3, counting(1, 101))))
    expect full.requests.is_empty() and full.last == recovered(codec.hex(tape[..100]), [])

    pieces = List.filled(3, piece(tape[..100], ["from_start"]))
    expect replies_to(recover([tape], pieces, rounds: 0)).last
      == recovered(codec.hex(tape), [(100, 200)])
  })
}

test "overlapping halves, each read twice, need no rereads" with scenarios {
  with_server(() => {
    tape = varied_tape(3000)
    (first, second) = (piece(tape[..1800], ["from_start"]), piece(tape[1200..], ["to_end"]))
    readings: List<List<u8>>? = each(none, some([]))
    replies = replies_to(recover(readings, [first, first, second, second]))
    expect replies.requests.is_empty() and replies.last == recovered(codec.hex(tape), [])
    expect pointers(replies.rows[2000].support) == [(2, 800), (3, 800)]
  })
}

fn three_parts(tape: [u8]) -> List<Text> {
  [piece(tape[..1200]), piece(tape[1900..]), piece(tape[1000..2000])]
}

test "pieces with no flags join in any order, and leave both ends open" with scenarios {
  with_server(() => {
    tape = varied_tape(3000)
    var pieces = three_parts(tape)
    pieces.swap(0, each(0..3))
    pieces.swap(1, each(1..3))
    replies = replies_to(recover(pieces: pieces, rounds: 0))
    expect replies.verdicts == ["0 counted", "1 counted", "2 counted"]
    expect replies.last
      == recovered(codec.hex(tape), [(0, 1000), (1200, 1900), (2000, 3000)], ["start", "end"])
  })
}

test "rereads confirm the rows that one piece passed, and the ends stay open" with scenarios {
  with_server(() => {
    tape = varied_tape(3000)
    replies = replies_to(recover(pieces: three_parts(tape)))
    expect replies.verdicts.size == 3 and replies.requests[0].reading == 3
    expect replies.requests.all(asked => not asked.from_start and not asked.to_end)
    expect gist(send("a", reread(1, 2, tape[..100]))) == ["rejected 1 2 not_asked"]

    seen = [origins(0, 1200), origins(1900, 3000), origins(1000, 2000)]
    expect replies.after_true_rereads(tape, seen).last
      == recovered(codec.hex(tape), [], ["start", "end"])
  })
}

test "a piece with too short an overlap stays out, and its end stays open" with scenarios {
  with_server(() => {
    tape = varied_tape(3000)
    first = piece(tape[..2000], ["from_start"])
    short = replies_to(recover(pieces: [first, first, piece(tape[1980..], ["to_end"])], rounds: 0))
    expect short.verdicts == ["0 counted", "1 counted", "2 no_fit"]
    expect short.last == recovered(codec.hex(tape[..2000]), [], ["end"])

    long = replies_to(recover(pieces: [first, first, piece(tape[1950..], ["to_end"])], rounds: 0))
    expect long.verdicts == ["0 counted", "1 counted", "2 counted"]
    expect long.last == recovered(codec.hex(tape), [(2000, 3000)])
  })
}

test "a piece inside a passage that's punched twice is in no row's lists" with scenarios {
  with_server(() => {
    once = varied_tape(3000)
    tape = once[..2000] + once[500..800] + once[2000..]
    pieces = [
      piece(tape[..1900], ["from_start"]),
      piece(tape[550..750]),
      piece(tape[1500..], ["to_end"]),
    ]

    replies = replies_to(recover(pieces: pieces, rounds: 0))
    expect replies.verdicts == ["0 counted", "1 ambiguous", "2 counted"]
    expect replies.last == recovered(codec.hex(tape), [(0, 1500), (1900, 3300)])
    for row in replies.rows { expect not voters(row).has(1) }
  })
}

test "a tape may be threaded anywhere in its leader" with scenarios {
  with_server(() => {
    tape = varied_tape(3000)
    pieces = [(200, 50), (80, 300), (10, 120)].map(
      ((before, after)) => piece(blank(before) + tape + blank(after))
    )
    replies = replies_to(recover(pieces: pieces))
    expect replies.requests.is_empty()
    expect replies.last
      == recovered(codec.hex(blank(200) + tape + blank(300)), [], ["start", "end"])
  })
}

test "a piece that closes the start votes against the blank rows before it" with scenarios {
  with_server(() => {
    tape = counting(1, 201)
    pieces = [piece(blank(10) + tape), piece(tape[..100], ["from_start"])]
    expect replies_to(recover(pieces: pieces, rounds: 0)).last
      == recovered("??".repeat(10) + codec.hex(tape), [(0, 10), (110, 210)], ["end"])
  })
}

// ---- Stutters and runs in pieces ----

// The first thousand rows of `even_lines`, and then more copies of the last. Row 1,000 is like it.
fn jammed(repeats: Size) -> List<u8> {
  even_lines()[..1000] + List.filled(repeats, even_lines()[999])
}

test "three pieces that stutter as they jam don't outvote two faultless readings" with scenarios {
  with_server(() => {
    tape = even_lines()
    call = recover([tape, tape], List.filled(3, piece(jammed(18))), parity: :even)
    replies = replies_with_rereads(call, tape)
    expect replies.answered.all(count => count == 1)
    expect replies.last == recovered(codec.hex(tape), [])
  })
}

test "a piece that stutters as it jams has no vote on the rows that follow" with scenarios {
  with_server(() => {
    tape = even_lines()
    (sent, reached) =
      each((piece(jammed(18)), 1001), (piece(jammed(100) + tape[1000..1002], ["from_start"]), 1002))
    replies = replies_to(recover([tape, tape], [sent], rounds: 0))
    expect replies.verdicts == ["2 counted"] and replies.last.contains("\"{codec.hex(tape)}\"")
    expect replies.rows.find_last_where(row => voters(row).has(2)) == reached - 1
  })
}

test "the piece that the tape starts as has no vote on the rows that follow its stutter"
    with scenarios {
  with_server(() => {
    tape = even_lines()
    pieces = [jammed(30), copy tape[..1020]].map(rows => piece(rows, ["from_start"]))
    rows = replies_to(recover(pieces: pieces, rounds: 0)).rows
    for at in 1001..1020 {
      row = rows.first_where(it => pointers(it.support).has((1, at))) else panic("it's recovered")
      expect row.byte == tape[at] and voters(row) == [1]
    }
  })
}

test "a piece that stops inside a run doesn't break a tie on its length" with scenarios {
  with_server(() => {
    rows = counting(1, 201)
    readings = [10, 11].map(size => rows[..100] + List.filled(size, u8(255)) + rows[100..])
    flags: List<Str> = if each(false, true) { ["from_start"] } else { [] }
    sent = piece(rows[..100] + List.filled(each(1, 5, 10), u8(255)), flags)
    count = each(1, 2)
    replies = replies_to(recover(readings, List.filled(count, sent), rounds: 0))
    expect replies.verdicts == List.filled_by(count, at => "{at + 2} counted")
    hex = codec.hex(rows[..100]) + "ff".repeat(10) + "??" + codec.hex(rows[100..])
    expect replies.last == recovered(hex, [(110, 111)])
  })
}

// The stretches of the recovered tape that a reading votes on.
fn Replies.voted_on(self, reading: Size) -> List<(Int, Int)> {
  var stretches = List<(Int, Int)>(), from = 0
  for part in @rows.chunks_by(row => voters(row).has(reading)) {
    if voters(part[0]).has(reading) { stretches.push((from, from + part.size)) }
    from += part.size
  }

  stretches
}

test "a piece that starts inside a run gives it up, once another stops inside it" with scenarios {
  with_server(() => {
    (before, after, run) = (counting(1, 101), counting(101, 201), List.filled(11, u8(255)))
    readings = [10, 11].map(size => before + run[..size] + after)
    (starting, stopping) = (piece(run[..5] + after), piece(before + run[..5]))

    one = replies_to(recover(readings, [starting], rounds: 0))
    expect one.last
      == recovered(codec.hex(before) + "??" + codec.hex(run[..10] + after), [(100, 101)])
    expect one.voted_on(2) == [(106, 211)]

    both = replies_to(recover(readings, [starting, stopping], rounds: 0))
    expect both.verdicts == ["2 counted", "3 counted"]
    expect both.last
      == recovered(codec.hex(before + run[..10]) + "??" + codec.hex(after), [(110, 111)])
    expect both.voted_on(2) == [(111, 211)] and both.voted_on(3) == [(0, 105)]
  })
}

// ---- Slips ----

test "at a lead of 1, rereads restore rows where two readings dropped neighbors" with scenarios {
  with_server(() => {
    tape = "TAD K7\r\nDCA PTR\r\n"
    call = recover(texts([tape, "TAD K7\r\nPTR\r\n", "TAD K7\r\nDCA \n"]), lead: 1)
    replies = replies_with_rereads(call, tape)
    expect replies.answered.all(count => count == 1)
    expect replies.last
      == `{"type":"recovered","call":1,"bytes":"544144204b370d0a444341205054520d0a","doubts":[]}`
  })
}

test "three readings that each drop a different row of one spot are asked about" with scenarios {
  with_server(() => {
    tape = even_lines_with("THE QUICK BROWN FOX")
    readings = [604, 605, 606].map(at => tape[..at] + tape[at + 1..])
    expect replies_to(recover(readings, parity: each(none, some(Parity.even)))).requests.size == 1
  })
}

test "a reread restores a row, where three readings each dropped a different one" with scenarios {
  with_server(() => {
    tape = even_lines_with("THE QUICK BROWN FOX")
    seen = [604, 605, 606].map(at => origins(0, at) + origins(at + 1, tape.size))
    readings = seen.map(reading => reading.map(at => tape[at]))
    call = recover(readings, parity: each(none, some(Parity.even)))
    expect replies_with_rereads(call, tape, seen).last == recovered(codec.hex(tape), [])
  })
}

// The first piece's feed slips from row `at` to row `next`, in a part that the second doesn't read.
fn expect_slip_mended(tape: [u8], at: Size, next: Size) {
  seen: List<List<Int>> = [origins(0, at) + origins(next, 1800), origins(1500, 3000)]
  pieces = [piece(seen[0].map(it => tape[it]), ["from_start"]), piece(tape[1500..], ["to_end"])]
  expect replies_with_rereads(recover(pieces: pieces), tape, seen).last
    == recovered(codec.hex(tape), [])
}

test "rereads vote out rows that one piece repeated" with scenarios {
  with_server(() => expect_slip_mended(varied_tape(3000), 510, 490))
}

test "rereads vote out one piece's stutter in a blank gap" with scenarios {
  rows = varied_tape(3000)
  with_server(() => expect_slip_mended(rows[..480] + blank(100) + rows[580..], 515, 500))
}

test "rereads restore a line that one piece dropped" with scenarios {
  with_server(() => expect_slip_mended(numbered_lines(500, copies: 1), 504, 510))
}

// ---- Parity ----

test "a narrow vote for a row of the right parity is neither listed nor asked about"
    with scenarios {
  with_server(() => {
    tape = varied_tape(3000, parity: :even)
    readings = [tape, tape, misread(tape, 500)]
    replies = replies_to(recover(readings, lead: each(none, some(8)), parity: :even))
    expect replies.requests.is_empty() and replies.last == recovered(codec.hex(tape), [])
    expect pointers(replies.rows[500].support) == [(0, 500), (1, 500)]
    expect pointers(replies.rows[500].dissent) == [(2, 500)]

    expect replies_to(recover(readings, rounds: 0)).last == recovered(codec.hex(tape), [(500, 501)])
  })
}

test "the right parity doesn't clear a row whose dissent has the right parity too" with scenarios {
  with_server(() => {
    tape = even_lines()
    var readings = List.filled(3, tape)
    readings[2][500] = tape[500] ^ 3
    expect replies_to(recover(readings, rounds: 0, parity: :even)).last
      == recovered(codec.hex(tape), [(500, 501)])
    expect replies_to(recover(readings, lead: 1, rounds: 0, parity: :even)).last
      == recovered(codec.hex(tape), [])

    readings[2][500] = tape[500] ^ 1
    expect replies_to(recover(readings, rounds: 0, parity: :even)).last
      == recovered(codec.hex(tape), [])
  })
}

test "a row of the wrong parity keeps its byte and its support, but is listed" with scenarios {
  with_server(() => {
    rows = misread(varied_tape(3000, parity: :even), 700)
    readings = [rows, rows, rows]
    replies = replies_to(recover(readings, lead: each(none, some(1)), rounds: 0, parity: :even))
    expect replies.last == recovered(codec.hex(rows), [(700, 701)])
    expect pointers(replies.rows[700].support) == [(0, 700), (1, 700), (2, 700)]

    expect replies_to(recover(readings, rounds: 0)).last == recovered(codec.hex(rows), [])
  })
}

test "a row of the wrong parity is asked about until rereads outvote it" with scenarios {
  with_server(() => {
    tape = varied_tape(3000, parity: :even)
    rows = misread(tape, 700)
    replies = replies_with_rereads(recover([rows, rows, rows], parity: :even), tape)
    expect replies.verdicts == ["3 counted", "4 counted", "5 counted", "6 counted"]
    expect replies.answered == [1, 1, 1, 1]
    expect replies.last == recovered(codec.hex(tape), [])
    expect replies.rows[700].support.map(source => source.reading) == [3, 4, 5, 6]
    expect pointers(replies.rows[700].dissent) == [(0, 700), (1, 700), (2, 700)]
  })
}

test "a row that was punched with the wrong parity stays listed, and the asking ends"
    with scenarios {
  with_server(() => {
    tape = misread(varied_tape(3000, parity: :even), 700)
    call = recover([tape, tape, tape], rounds: 3, parity: :even)
    replies = replies_with_rereads(call, tape)
    expect replies.verdicts == ["3 counted", "4 counted", "5 counted"]
    expect replies.answered == [1, 1, 1]
    expect replies.last == recovered(codec.hex(tape), [(700, 701)])

    expect gist(send("a", call)) == ["read_again 1 3"]
    declined = replies_to(`{"type":"decline","call":1,"reading":3}`)
    expect declined.requests.is_empty() and declined.last == replies.last
  })
}

test "blank leader and trailer have no parity" with scenarios {
  with_server(() => {
    odd = varied_tape(3000).filter(row => row.count_ones() % 2 == 1)
    tape = blank(50) + odd[..1000] + blank(50)
    expect replies_to(recover([tape, tape], rounds: 0, parity: :odd)).last
      == recovered(codec.hex(tape), [])
    expect replies_to(recover([tape, tape], rounds: 0, parity: :even)).last
      == recovered(codec.hex(tape), [(50, 1050)])
  })
}

test "even parity doesn't settle a narrow vote for a blank row" with scenarios {
  with_server(() => {
    var tape = varied_tape(3000, parity: :even)
    tape[900] = 0
    expect replies_to(recover([tape, misread(tape, 900), tape], rounds: 0, parity: :even)).last
      == recovered(codec.hex(tape), [(900, 901)])
  })
}

test "parity is checked on a tape that's made of pieces" with scenarios {
  with_server(() => {
    tape = misread(varied_tape(3000, parity: :even), 2500)
    (first, second) = (piece(tape[..1800], ["from_start"]), piece(tape[1200..], ["to_end"]))
    replies = replies_to(recover(pieces: [first, first, second, second], rounds: 0, parity: :even))
    expect replies.verdicts == ["0 counted", "1 counted", "2 counted", "3 counted"]
    expect replies.last == recovered(codec.hex(tape), [(2500, 2501)])
  })
}

// ---- Bad messages ----

test "a bad message is rejected, and the connection stays open" with scenarios {
  with_server(() => {
    for message in [
      `{"type":"recover","call":7,"readings":["41"]}`,
      `{"type":"recover","call":7,"readings":["41",""]}`,
      `{"type":"recover","call":7,"readings":["41","4"]}`,
      `{"type":"recover","call":7,"readings":["41","zz"]}`,
      `{"type":"recover","call":7,"readings":["41","41"],"colour":1}`,
      `{"type":"rewind","call":7}`,
      recover(List.filled(17, blank(1)), call: 7),
    ] {
      [reply] = send("a", message) else panic("one reply is due")
      expect reply.starts_with(`{"type":"rejected","call":7,"reason":"bad_message","detail":`)
    }
  })
}

test "a lead is from 1 to 8, and there are 0 to 32 rounds" with scenarios {
  with_server(() => {
    readings = texts(["A", "A"])
    for message in [
      recover(readings, lead: 0),
      recover(readings, lead: 9),
      recover(readings, rounds: -1),
      recover(readings, rounds: 33),
    ] {
      expect gist(send("a", message)) == ["rejected 1 bad_message"]
    }

    expect replies_to(recover(readings, lead: 8, rounds: 32)).last == recovered("41", [])
  })
}

test "too few or too many pieces, or a bad one, is a bad message" with scenarios {
  with_server(() => {
    full = varied_tape(5)
    for message in [
      recover(pieces: [piece(full)]),
      recover([full], List.filled(16, piece(full))),
      recover([full, full], [piece(full, ["from_start", "to_end"])]),
      recover([full, full], [piece([])]),
      recover([full, full], [piece(blank(150_001))]),
      recover(),
    ] {
      expect gist(send("a", message)) == ["rejected 1 bad_message"]
    }

    expect send("a", recover(texts(["A"]), rounds: 0))[0]
      .ends_with(`"detail":"\"readings\": must have 2 to 16 readings"}`)
  })
}

test "any parity but even or odd is a bad message" with scenarios {
  with_server(() => {
    tape = varied_tape(3000, parity: :even)
    for value in [
      `"none"`,
      `"EVEN"`,
      "true",
      "null",
      `""`,
      "0",
      `["even"]`,
      `{"even":[]}`,
      `{"even":null}`,
      `{"type":"even"}`,
    ] {
      expect gist(send("a", recover([tape, tape], parity: :even).replace(`"even"`, value)))
        == ["rejected 1 bad_message"]
    }
  })
}

test "a line that names no call closes the connection" with scenarios {
  with_server(() => {
    reply = write_bytes("a", "hello\n", 1s)
    expect reply.bytes() == `{"type":"goodbye","reason":"not_a_message"}` + "\n"
    expect reply.is_closed()
  })
}

test "an empty line closes the connection, and a waiting call gets no result" with scenarios {
  with_server(() => {
    expect gist(send("a", recover(texts(["HI", "HK"])))) == ["read_again 1 2"]
    reply = write_bytes("a", "\n", 1s)
    expect reply.bytes() == `{"type":"goodbye","reason":"not_a_message"}` + "\n"
    expect reply.is_closed()
  })
}

// ---- Calls side by side ----

test "calls on one connection, and on several, each get their own result" with scenarios {
  with_server(() => {
    replies = simulate(only: [], () => tasks.map_index(2, station => {
      calls = List.filled_by(
        3,
        call => recover(texts(["{station}{call}", "{station}{call}"]), call: call, rounds: 0),
      )
      send("station-{station}", calls.join("\n"))
    }))

    for station, lines in replies {
      expect lines.filter(line => line.contains("recovered")).sorted()
        == List.filled_by(3, call => {
          `{"type":"recovered","call":`
            + "{call}"
            + `,"bytes":"`
            + "3{station}3{call}"
            + `","doubts":[]}`
        })
    }
  })
}

test "a call's number is in use until its result is sent" with scenarios {
  with_server(() => {
    replies = send(
      "a",
      recover(texts(["A", "A"]), rounds: 0) + "\n" + recover(texts(["B", "B"]), rounds: 0),
    )
    expect replies.has(`{"type":"rejected","call":1,"reason":"call_in_use"}`)
    expect gist(replies).last() == "recovered 1 41"
    expect gist(send("a", recover(texts(["B", "B"]), rounds: 0))).last() == "recovered 1 42"
  })
}

test "other tapes proceed while one waits, and each gets its own rereads" with scenarios {
  with_server(() => {
    tied = recover(texts(["TAPE", "TAPD"]), lead: 1)
    expect gist(send("a", tied)) == ["read_again 1 2"]
    expect gist(send("b", tied)) == ["read_again 1 2"]
    expect gist(send("a", recover(texts(["TAPE", "TAPD"]), call: 2, lead: 1))) == ["read_again 2 2"]
    expect gist(send("a", recover(texts(["A", "A"]), call: 3, lead: 1)))
      == ["rows 3", "recovered 3 41"]

    replies = simulate(
      only: [],
      () => tasks.map(
        [("a", reread(2, 2, "TAPD") + "\n" + reread(1, 2, "TAPE")), ("b", reread(1, 2, "TAPD"))],
        ((station, lines)) => gist(send(station, lines)).filter(line => line.contains("recovered")),
      ),
    )
    expect replies[0].sorted() == ["recovered 1 54415045", "recovered 2 54415044"]
    expect replies[1] == ["recovered 1 54415044"]
  })
}

test "calls that wait side by side each keep their own parity" with scenarios {
  with_server(() => {
    for call, parity in [some(Parity.even), some(Parity.odd), none] {
      expect gist(send("a", recover(texts(["AC", "AC", "@B"]), call: call, parity: parity)))
        == ["read_again {call} 3"]
    }

    finishes = List.filled_by(3, call => `{"type":"finish","call":` + "{call}}")
    expect send("a", finishes.join("\n")).filter(line => line.contains("recovered")).sorted() == [
      `{"type":"recovered","call":0,"bytes":"4143","doubts":[{"from":1,"to":2}]}`,
      `{"type":"recovered","call":1,"bytes":"4143","doubts":[{"from":0,"to":1}]}`,
      `{"type":"recovered","call":2,"bytes":"4143","doubts":[{"from":0,"to":2}]}`,
    ]
  })
}

test "a connection takes 64 open calls, which end when it does" with scenarios {
  with_server(() => {
    calls = List.filled_by(65, call => recover(texts(["A", "B"]), call: call, lead: 1)).join("\n")
    for _ in 0..2 {
      replies = gist(send("a", calls))
      expect replies.size == 65
      expect replies.filter(line => not line.starts_with("read_again")) == ["rejected 64 busy"]
      close("a")
    }
  })
}

// What a workstation has sent for one tape, and has been told.
data Job {
  tape: List<u8>,
  sent: Map<Size, List<u8>> = Map(),  // A reread is dropped from this if it gets no vote.
  pairs: List<Text> = [],
  next_at: Map<Size, Int> = Map(),
  is_over: Bool = false,
}

// Checks a page of rows against the readings that were really sent.
fn Job.check_page(edit self, page: wire.Page) {
  expect page.from == @pairs.size
  for row in page.rows {
    sources = row.support + row.dissent
    voters = sources.map(source => source.reading) + row.skipped_by
    expect voters.has(0) and voters.has(1) and voters.all(reading => @sent.has(reading))
    expect sources.size >= row.skipped_by.size

    seen = sources.map(source => @sent[source.reading][source.at])
    is_tied = sources.size == row.skipped_by.size
      or 8.any_below(hole => 2 * seen.count(one => ((one >> hole) & 1) == 1) == seen.size)
    expect (row.uncertain is not none) == is_tied and (row.byte is none) == is_tied
    if row.byte is some(byte) { expect seen.count(one => one == byte) == row.support.size }
    @pairs.push(row.byte.map(byte => Int(byte).hex(2)) else "??")

    for source in sources {
      expect source.at >= (@next_at.get(source.reading) else 0)
      @next_at[source.reading] = source.at + 1
    }
  }
}

// Recovers three tapes on one connection. It answers in any order, and declines some requests.
fn play_workstation(name: Str, seed: Int) -> List<Job> {
  var rng = random.new(seed), jobs = List<Job>(), lines = List<Text>()
  for call in 0..3 {
    tape = rng.bytes(300)  // This takes two pages.
    readings = List.filled_by(2, _ => read_worn(tape, 0.01, edit rng))
    jobs.push(Job { tape, sent: Map.of_pairs([(Size(0), readings[0]), (Size(1), readings[1])]) })
    lines.push(recover(readings, call: call, rounds: 2))
  }

  while not lines.is_empty() {
    rng.shuffle(edit lines)
    for reply in send(name, replace(edit lines, []).join("\n")) {
      match json.decode<Outgoing>(reply) catch e { panic("{e}") } {
        :read_again(asked) => if rng.chance(0.3) {
          lines.push(json.encode(wire.Incoming.decline(wire.Decline {
            call: asked.call,
            reading: asked.reading,
          })))
        } else {
          edit job = jobs[asked.call]
          place = asked.places[0]
          rows = read_worn(job.tape[min(place.from, 295)..min(place.to, 300)], 0.05, edit rng)
          lines.push(reread(asked.call, asked.reading, rows))
          job.sent[asked.reading] = rows
        }
        :verdict(verdict) => if verdict.outcome is not :counted {
          jobs[verdict.call].sent.swap_remove(verdict.reading)
        }
        :rows(page) => jobs[page.call].check_page(page)
        :recovered(result) => {
          edit job = jobs[result.call]
          expect result.bytes == job.pairs.join("")
          for at, pair in job.pairs {
            if pair == "??" { expect result.doubts.any(span => span.from <= at < span.to) }
          }

          job.is_over = true
        }
        else => panic("{reply} isn't due")
      }
    }
  }

  jobs
}

test "busy workstations each get rows that agree with what they sent" with scenarios {
  with_server(() => {
    jobs = simulate(
      only: [],
      () => tasks.map_index(2, station => play_workstation("station-{station}", station)),
    ).flat_map(own => own)
    expect jobs.all(job => job.is_over and job.pairs.size > 256)
    expect jobs.any(job => job.pairs.has("??")) and jobs.any(job => job.next_at.size > 2)
  })
}

// ---- Timeouts and shutdown ----

test "after 30 minutes with no answer, a call ends with the rereads that it has" with scenarios {
  with_server(() => {
    middle = "bcdefghijklmnopqrstuvwxyz0123456789"
    expect gist(send("a", recover(texts(["A{middle}A", "C{middle}C"]), lead: 2)))
      == ["read_again 1 2", "read_again 1 3"]
    wait(20m)
    expect send("a", reread(1, 2, "Abcdefghijklm")).is_empty()
    wait(29m)
    expect receive("a").is_empty()
    wait(1m)
    expect gist(receive("a"))
      == ["verdict 1 2 counted", "rows 1", "recovered 1 41{codec.hex(middle)}??"]

    wait(31m)
    expect gist(receive("a")) == ["goodbye idle"]
  })
}

test "a tape keeps its turn while the workstation is answering for another" with scenarios {
  with_server(() => {
    for call in 1..=2 {
      _ = send("a", recover(texts(["TAPE", "TAPD"]), call: call, lead: 1))
    }

    for call in 1..=2 {
      wait(20m)
      expect gist(send("a", reread(call, 2, "TAPE"))).last() == "recovered {call} 54415045"
    }
  })
}

test "a shutdown doesn't wait for a reread" with scenarios {
  with_server(() => {
    _ = send("a", recover(texts(["A", "B"]), lead: 1))
    since = checkpoint()
    send_sigterm()
    expect since.exit_codes() == [0]
    expect checkpoint().at - since.at < 1000
    expect gist(receive("a")) == ["goodbye shutting_down"]
  })
}
