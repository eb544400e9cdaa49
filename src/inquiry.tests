import codec
import random
import ./report
import ./worn {
  SmallReading, TapeKind, blank, bytes, counting, misread, origins, read_worn, rows_of, tape_of,
  texts, true_reread, varied_tape,
}

const pangram = "pack my box with five dozen liquor jugs, and then quickly vex the jumping wizard"

fn open(readings: [Str], lead: Lead = 2) -> Inquiry { Inquiry.open(texts(readings), lead) }

fn Inquiry.hex(self) -> Text { report.bytes_in_hex(@lineup) }

// Answers each request of a round with what `read` makes of its places.
fn Inquiry.play_round(edit self, read: fn([Place]) -> List<u8>) -> List<Outcome> {
  requests = @requests()
  answers = Map.of(requests, request => (request.reading, Answer.reread(read(request.places))))
  @end_round(requests, answers).map(verdict => verdict.outcome)
}

// Answers every request truly, for up to so many rounds. `seen` is as for `true_reread`.
fn Inquiry.reread_truly(
  edit self,
  tape: [u8],
  seen: [List<Int>] = [],
  rounds: Size = 1,
) -> List<Outcome> {
  var outcomes = List<Outcome>()
  for _ in 0..rounds {
    round = @play_round(places => true_reread(tape, places, seen))
    if round.is_empty() { break }
    outcomes.extend(round)
  }

  outcomes
}

// Answers the requests of a round in their order. Those that are left over get no answer.
fn Inquiry.answer_with(edit self, rereads: [Text]) -> List<Outcome> {
  requests = @requests()
  var answers = Map<Size, Answer>()
  for at, reread in rereads { answers[requests[at].reading] = :reread(bytes(reread)) }
  @end_round(requests, answers).map(verdict => verdict.outcome)
}

// ---- What is asked for ----

test "readings that agree need no rereads" {
  expect open([pangram, pangram], lead: each(1, 8)).requests().is_empty()
}

test "every tie is asked about, and every row that's asked for is near a dispute" (seed: Int) {
  var rng = random.new(seed)
  tape = counting(0, 150)
  readings = List.filled_by(rng.between(2, 4), _ => read_worn(tape, 0.01, edit rng))
  inquiry = Inquiry.open(readings, rng.between(1, 3))
  asked = inquiry.requests().map(request => request.stretch.columns)
  columns = inquiry.lineup.columns
  for at, column in columns {
    is_asked = asked.any(span => span.from <= at < span.to)
    if column.byte() is none and not column.presence().is_lost() { expect is_asked }
    if is_asked {
      expect columns[max(at - 20, 0)..min(at + 20, columns.size)].any(near => {
        not near.skipped_by.is_empty() or near.marks.any(mark => mark.row != near.marks[0].row)
      })
    }
  }
}

test "a request says where its stretch is in each reading" {
  [request] = open([pangram, "##" + pangram, pangram, pangram.replace("jugs", "mugs")], lead: 3)
      .requests()[1..]
    else panic("one request is due after the lead-in's")
  expect request.reading == 5
  expect request.places.map(place => (Int(place.from), Int(place.to)))
    == [(23, 48), (25, 50), (23, 48), (23, 48)]
}

fn places_of(request: Request) -> List<(Int, Int, Int)> {
  request.places.map(place => (Int(place.reading), Int(place.from), Int(place.to)))
}

test "a request lists each joined piece that reaches its stretch, cut to what it holds" {
  tape = varied_tape(300)
  var worn = copy tape
  worn[100] ^= 1
  inquiry = Inquiry.open([tape, worn], 8, [
    Piece { rows: blank(7) + tape[..95] },
    Piece { rows: tape[..88], from_start: true },
    Piece { rows: tape[90..110] },
    Piece { rows: tape[112..200] },
    Piece { rows: tape[113..], to_end: true },
  ])

  expect inquiry.piece_verdicts.map(verdict => verdict.outcome)
    == [:counted, :counted, :no_fit, :counted, :counted]
  [request] = inquiry.requests() else panic("one request is due")
  expect request.reading == 7
  expect places_of(request) == [(0, 88, 113), (1, 88, 113), (2, 95, 102), (5, 0, 1)]
}

test "a miss or a decline is remembered by a column that has moved" {
  mugs = pangram.replace("jugs", "mugs")
  var inquiry = open([pangram, pangram, mugs, "##" + mugs], lead: 1)
  expect inquiry.requests().map(request => Int(request.stretch.columns.size())) == [25]
  expect inquiry.answer_with(["0123456789"]) == [:no_fit]
  expect inquiry.requests().map(request => Int(request.stretch.columns.size())) == [49]

  _ = inquiry.end_round(inquiry.requests(), Map.of_pairs([(Size(5), Answer.declined)]))
  expect inquiry.requests().is_empty()
}

test "a declined stretch isn't asked for again, and stays uncertain" {
  var inquiry = open([pangram, pangram.replace("jugs", "mugs")])
  _ = inquiry.end_round(inquiry.requests(), Map.of_pairs([(Size(2), Answer.declined)]))
  expect inquiry.requests().is_empty() and inquiry.hex().contains("??")
}

// ---- Settling doubts ----

test "rereads settle a changed, dropped or repeated row, and go on until the lead is reached" {
  at = each(0, 1, 40, pangram.size - 1)
  fault = each("#", "", pangram[at..at + 1].repeat(2))
  var inquiry = open([pangram, pangram[..at] + fault + pangram[at + 1..]])
  expect inquiry.hex().contains("??")

  expect inquiry.reread_truly(pangram) == [:counted]
  expect inquiry.hex() == codec.hex(pangram)
  expect inquiry.reread_truly(pangram) == [:counted]
  expect inquiry.requests().is_empty()
}

test "a reread settles the length of a run" {
  tape = pangram[..40] + "0".repeat(200) + pangram[40..]
  var inquiry = open([tape, tape.replace("0".repeat(200), "0".repeat(each(197, 201)))], lead: 1)
  expect inquiry.reread_truly(tape) == [:counted]
  expect inquiry.hex() == codec.hex(tape)
}

test "worn rereads recover a worn tape, and no reading votes twice" {
  var rng = random.new(each(0..6))
  tape = rng.bytes(600)
  var inquiry = Inquiry.open(List.filled_by(2, _ => read_worn(tape, 0.02, edit rng)), 3)
  for _ in 0..12 {
    // The places are in a faulty reading, so allow for its drift.
    _ = inquiry.play_round(places => {
      place = places[0]
      read_worn(tape[max(place.from - 6, 0)..min(place.to + 6, tape.size)], 0.02, edit rng)
    })
  }

  expect inquiry.requests().is_empty()
  expect inquiry.hex() == codec.hex(tape)
  for column in inquiry.lineup.columns {
    expect Set.of(column.voters()).size == column.voters().size
  }
}

test "true rereads confirm the rest of a tape that only one reading reached" {
  var rng = random.new(1)
  tape = rng.bytes(600) + List.filled(60, u8(0)) + rng.bytes(700)
  var inquiry = Inquiry.open([tape, copy tape[..100]], 1)
  _ = inquiry.reread_truly(tape, rounds: 3)
  expect inquiry.hex() == codec.hex(tape)
}

test "whatever is reread, the full readings keep every row, in order" (
  first: SmallReading,
  second: SmallReading,
  rereads: List<SmallReading>,
  lead: Lead,
) {
  readings = [rows_of(first), rows_of(second)]
  var inquiry = Inquiry.open(readings, lead)
  for reread in rereads.first_items(6) { _ = inquiry.play_round(_ => rows_of(reread)) }

  columns = inquiry.lineup.columns
  for reading, rows in readings {
    expect columns.all(column => column.voters().has(reading))
    marks = columns.flat_map(column => column.marks.filter(mark => mark.reading == reading))
    expect marks.map(mark => Int(mark.at)) == List.filled_by(rows.size, at => at)
  }
}

// ---- Which rereads get a vote ----

test "an ambiguous reread changes nothing, and more is asked for until it has one place" {
  tape = "<" + pangram + "|" + pangram + ">"
  var inquiry = open([tape, tape[..40] + "#" + tape[41..]], lead: 1)
  before = copy inquiry.lineup.columns
  expect inquiry.reread_truly(tape) == [:ambiguous]
  expect inquiry.reread_truly(tape) == [:ambiguous]
  expect inquiry.lineup.columns == before

  expect inquiry.reread_truly(tape) == [:counted]
  expect inquiry.hex() == codec.hex(tape)
}

test "a reread of something else changes nothing" {
  var inquiry = open([pangram, pangram.replace("jugs", "mugs")])
  before = copy inquiry.lineup.columns
  expect inquiry.play_round(_ => bytes("0123456789012345678901234")) == [:no_fit]
  expect inquiry.lineup.columns == before
}

test "in one round, a reread with two places gets no vote while its neighbors do" {
  tape = pangram + "|" + pangram.upper_ascii() + "|" + pangram.upper_ascii() + "|" + "0123456789"
  worn = tape.replace("box", "bax").replace("345", "3#5")
  var inquiry = open([tape, worn[..120] + "#" + worn[121..]], lead: 1)
  expect inquiry.reread_truly(tape) == [:counted, :ambiguous, :counted]
  expect inquiry.lineup.columns.all(column => not column.voters().has(3))
  expect inquiry.hex() == codec.hex(tape[..120]) + "??" + codec.hex(tape[121..])
}

test "rows that were firmly voted out don't count against a reread" {
  stuttering = pangram.replace("liquor", "l".repeat(each(20, 100)) + "iquor")
  mugs = pangram.replace("jugs", "mugs")
  var inquiry = open([pangram, stuttering, mugs, mugs])
  expect inquiry.play_round(_ => bytes(pangram[15..50])) == [:counted]
  expect inquiry.hex() == codec.hex(pangram)
}

test "a reread has its one place, however many rows were firmly voted out beside its doubt" {
  stuttering = pangram.replace("jugs", "jugs" + ",".repeat(each(100, 1500)))
  mugs = pangram.replace("jugs", "mugs")
  var inquiry = open([pangram, stuttering, mugs, mugs])
  expect inquiry.answer_with([pangram[23..each(39, 45)]]) == [:counted]
  expect inquiry.hex() == codec.hex(pangram)
}

test "a long stutter in one reading doesn't hide a reread's second place" {
  tape = "<" + pangram + "|" + pangram + ">"
  stuttering = tape[..120] + "#".repeat(each(64, 65)) + tape[120..]
  var inquiry = open([tape, tape[..40] + "#" + tape[41..], stuttering])
  expect inquiry.answer_with([tape[28..53]]) == [:ambiguous]
}

test "a reread that the recovered tape holds twice gets no vote, whatever slipped" (seed: Int) {
  var rng = random.new(seed)
  block = rng.bytes(60)
  tape = rng.bytes(40) + block + rng.bytes(40) + block + rng.bytes(100)
  var worn = copy tape
  worn[70] ^= 1

  // The third reading slips in the second copy, and a fifth may stop short of it.
  for slip in Slip.all {
    for count in [rng.between(1, 64), rng.between(65, 100)] {
      faulty =
        slipped(origins(0, tape.size), slip, rng.between(158, 182), count).map(at => tape[at])
      all: List<List<u8>> = [tape, worn, faulty, tape, copy tape[..130]]
      for reading_count in [Size(3), Size(5)] {
        var inquiry = Inquiry.open(all[..reading_count], 4)
        expect inquiry.hex().count(codec.hex(block)) == 2
        answers = Map.of_pairs([(reading_count, Answer.reread(copy block[15..45]))])
        expect inquiry.end_round(inquiry.requests(), answers)[0].outcome is :ambiguous
      }
    }
  }
}

test "rows that only one piece passed count in placing a reread" {
  tape = "<" + pangram + "|" + pangram + ">"
  var inquiry =
    Inquiry.open([], 2, [tape, "<"].map(it => Piece { rows: bytes(it), from_start: true }))
  expect inquiry.answer_with([pangram]) == [:ambiguous]
  expect inquiry.answer_with([tape.upper_ascii()]) == [:no_fit]
  expect inquiry.answer_with([tape]) == [:counted]
  expect inquiry.requests().is_empty()
}

// ---- Where a counted reread votes ----

test "overlapping rereads that see the same new row share a column for it" {
  var inquiry = open([pangram, pangram.replace("five", "fave").replace("quickly", "quackly")])
  longer = pangram.replace("jugs", "jugs!")
  expect inquiry.play_round(_ => bytes(longer[5..75])) == [:counted, :counted]
  expect inquiry.lineup.columns.size == longer.size
  expect inquiry.lineup.columns[39].presence().is_tied()
}

test "a reread keeps its place when another in its round adds a row before it" {
  var inquiry = open([pangram, pangram.replace("five", "fave").replace("quickly", "quackly")])
  expect inquiry.answer_with([pangram[10..30], pangram.replace("pack", "pa!ck")[..70]])
    == [:counted, :counted]
  expect inquiry.lineup.columns_of(2) == List.filled_by(20, at => Size(11 + at))
  expect inquiry.lineup.columns.all(column => not column.skipped_by.has(2))
}

test "a reread that only strays to the last row has no say on a row beyond it" {
  var inquiry = open([pangram, pangram.replace("then", "than").replace("wizard", "wizarf")])
  strays = pangram[40..] + each("", "!")
  if each(false, true) { expect inquiry.answer_with([strays]) == [:counted] }
  expect inquiry.answer_with([strays, pangram[65..] + "!"]) == [:counted, :counted]
  expect inquiry.lineup.columns[pangram.size].skipped_by.sorted() == [0, 1]
}

test "a reread that only strays to the first row has no say on a row before it" {
  var inquiry = open([pangram, pangram.replace("pack", "peck").replace("jugs", "mugs")])
  strays = each("", "!") + pangram[..50]
  expect inquiry.answer_with(["!" + pangram[..15], strays]) == [:counted, :counted]
  expect inquiry.lineup.columns[0].skipped_by.sorted() == [0, 1]
}

test "a reread that was asked to reach an end votes on a row that's found there later" {
  var inquiry = open(["TAPE", "TAPD"], lead: 3)
  expect inquiry.answer_with(["TAPE"]) == [:counted]
  expect inquiry.answer_with([each("!TAPE", "TAPE!")]) == [:counted]
  expect inquiry.lineup.columns.flat_map(column => column.skipped_by.sorted()) == [0, 1, 2]
}

// Where a counted reread was placed, among the columns that there were then.
data Placed { reading: Size, ids: List<Size>, place: Span, from_start: Bool, to_end: Bool }

fn Inquiry.expect_votes_as_placed(self, placed: Placed) {
  columns = @lineup.columns
  first = columns.find_where(column => column.voters().has(placed.reading)) else panic("it votes")
  last = columns.find_last_where(column => column.voters().has(placed.reading)) else first
  voted = columns[first..last + 1]
  expect voted.all(column => column.voters().has(placed.reading))

  ids = placed.ids[placed.place.from..placed.place.to]
  expect voted.map(column => column.id).filter(id => placed.ids.has(id)) == ids

  // Beyond those columns it has only its own rows, unless it reached an end of the tape.
  for (at, id, has_reached, end) in [
    (first, ids[0], placed.from_start, 0),
    (last, ids[ids.size - 1], placed.to_end, columns.size - 1),
  ] {
    if has_reached {
      expect at == end
    } else {
      expect columns[at].id == id or not columns[at].skipped_by.has(placed.reading)
    }
  }
}

test "a counted reread votes just where it was placed, however rows are added later" (seed: Int) {
  var rng = random.new(seed)
  tape = rng.bytes(100)
  var inquiry = Inquiry.open(List.filled_by(2, _ => read_worn(tape[2..98], 0.02, edit rng)), 4)
  var counted = List<Placed>()
  for _ in 0..3 {
    requests = inquiry.requests()
    versions = matching.versions_of(inquiry.lineup.columns, 4)
    var answers = Map<Size, Answer>()
    for request in requests {
      asked = request.stretch.columns
      early = if rng.chance(0.3) { 60 } else { 5 }
      from = max(asked.from + rng.between(-early, 2), 0)
      rows = read_worn(tape[from..min(asked.to + rng.between(2, 15), 100)], 0.05, edit rng)
      answers[request.reading] = :reread(rows)
      :fits(_, place) = placing.place(versions, asked, rows) else continue
      counted.push(Placed {
        reading: request.reading,
        ids: inquiry.lineup.columns.map(column => column.id),
        place,
        from_start: asked.from == 0 and place.from == 0,
        to_end: asked.to == versions[0].size and place.to == asked.to,
      })
    }

    _ = inquiry.end_round(requests, answers)
  }

  expect inquiry.lineup.readings.size == 2 + counted.size
  for placed in counted { inquiry.expect_votes_as_placed(placed) }
}

test "a reread that stops inside a long repeat doesn't vote for it, though one row there is real" {
  tape = "ABCDEFGHIJKLMNOPQRST" + pangram + "0123456789"
  var inquiry = open([tape.replace("box", "bx"), tape.replace(pangram, pangram + pangram)], lead: 1)
  _ = inquiry.answer_with([tape[16..50]])
  expect inquiry.hex().count(codec.hex(" with five")) == 1
}

test "among like lines, a faultless reread votes only on rows that it read" (seed: Int) {
  var rng = random.new(seed)
  rows = varied_tape(240, seed, parity: :even)
  lines =
    List.filled(rng.between(2, 6), rows[200..].first_items(rng.between(2, 40))).flat_map(it => it)
  tape = rows[..100] + lines + rows[100..200]
  faulty = misread(tape, 100 + rng.below(lines.size))
  var inquiry = Inquiry.open([faulty, faulty], 2, parity: :even), starts = List<Int>()
  for _ in 0..8 {
    _ = inquiry.play_round(places => {
      place = places[0]
      from = max(place.from + rng.between(-2, 2), 0)
      starts.push(from)
      copy tape[from..min(place.to + rng.between(-2, 2), tape.size)]
    })
  }

  for at, column in inquiry.lineup.columns {
    for mark in column.marks[2..] { expect starts[mark.reading - 2] + mark.at == at }
  }

  expect inquiry.hex() == codec.hex(tape)
}

test "a piece that stopped inside a run has no say on a row that a reread adds to it" {
  (before, after) = (varied_tape(100), varied_tape(100, 2))
  tape = before + blank(11) + after
  var inquiry = Inquiry.open([before + blank(10) + after], 2, [Piece { rows: tape[..105] }])
  expect inquiry.play_round(_ => tape) == [:counted]
  expect inquiry.hex().count("??") == 1 and inquiry.hex().replace("??", "00") == codec.hex(tape)
}

// ---- Open ends ----

test "rereads put the rows at an open end right, and don't lengthen the tape" {
  var tape = varied_tape(400)
  (tape[48], tape[351]) = (tape[50], tape[349])  // These could pass for the end rows.
  var rows = copy tape[50..350]
  if each(false, true) { (rows[0], rows[299]) = (rows[0] ^ 1, rows[299] ^ 1) }

  var inquiry = Inquiry.open([], 2, [Piece { rows }, Piece { rows: tape[150..250] }])
  beyond = each(0, 3)
  for _ in 0..3 {
    expect inquiry.requests().all(request => not request.from_start and not request.to_end)
    _ = inquiry.play_round(
      places => copy tape[50 + places[0].from - beyond..50 + places[0].to + beyond]
    )
  }

  expect inquiry.requests().is_empty() and inquiry.hex() == codec.hex(tape[50..350])
  expect inquiry.lineup.open_ends() == layout.OpenEnds { start: true, end: true }
}

test "whatever is reread, open ends stay put, and a piece's votes stay between its own rows" (
  seed: Int,
) {
  var rng = random.new(seed)
  tape = List.filled_by(240, _ => u8(rng.below(4)))
  pieces =
    [tape[20..160], tape[80..220]].map(rows => Piece { rows: read_worn(rows, 0.02, edit rng) })
  var inquiry = Inquiry.open([], 3, pieces)
  ids = inquiry.lineup.columns.map(column => column.id)
  for _ in 0..4 {
    _ = inquiry.play_round(places => {
      place = places[0]
      start = 20 + 60 * place.reading
      read_worn(
        tape[start + place.from - rng.below(5)..].first_items(place.to - place.from + 8),
        0.1,
        edit rng,
      )
    })
  }

  columns = inquiry.lineup.columns
  expect columns.first()?.id == ids.first() and columns.last()?.id == ids.last()
  for at, column in columns {
    for reading in column.skipped_by.filter(it => it < pieces.size) {
      own = inquiry.lineup.columns_of(reading)
      expect own[0] < at < own[own.size - 1]
    }
  }
}

test "a reread may run far past an open end, though its stretch is short" {
  body = varied_tape(500)
  tape = each(body, blank(55) + body[55..445] + blank(55))
  var inquiry = Inquiry.open([], 2, [Piece { rows: tape[50..450] }, Piece { rows: tape[60..440] }])
  expect inquiry.play_round(_ => varied_tape(70, 2)) == [:no_fit, :no_fit]
  expect inquiry.play_round(places => if places[0].from == 0 {
    copy tape[..72]
  } else {
    copy tape[428..]
  }) == [:counted, :counted]

  expect inquiry.requests().is_empty() and inquiry.hex() == codec.hex(tape[50..450])
}

// ---- Slips ----

type Slip = drop | repeat | stutter

fn slipped(seen: [Int], slip: Slip, at: Size, count: Size) -> List<Int> {
  to = min(at + count, seen.size - 1)
  match slip {
    :drop => seen[..at] + seen[to..]
    :repeat => seen[..to] + seen[at..]
    :stutter => seen[..at] + List.filled(count, seen[at]) + seen[at..]
  }
}

test "true rereads vote out a long repeat, and a long leader or trailer" {
  tape = "0".repeat(30) + pangram + "0".repeat(100)
  faulty =
    each(tape.replace(pangram, pangram + pangram), tape + "0".repeat(65), "0".repeat(65) + tape)
  var inquiry = open([tape, faulty])
  _ = inquiry.reread_truly(tape, rounds: 8)
  expect inquiry.hex() == codec.hex(tape)
}

fn tape_with_blanks(edit rng: random.Rng) -> List<u8> {
  var tape = List<u8>()
  for _ in 0..2 {
    tape.grow_by(rng.below(120), 0)
    tape.append(rng.bytes(rng.between(20, 150)))
  }

  tape + List.filled(rng.below(120), u8(0))
}

// Whether settling the doubts one way or another could still give the tape.
fn Inquiry.could_be(self, tape: [u8]) -> Bool {
  var reached: List<Int> = [0]
  for column in @lineup.columns {
    is_optional = column.is_presence_in_doubt(@lead)
    if column.presence().is_lost() and not is_optional { continue }
    (holes, doubtful) = (column.punched_holes(), column.doubtful_holes(@lead))
    taken = reached
      .filter(at => at < tape.size and ((tape[at] ^ holes) & ~doubtful) == 0)
      .map(at => at + 1)
    reached = if is_optional { Set.of(reached + taken).keys() } else { taken }
  }

  reached.has(tape.size)
}

// Answers with faultless rereads that start and stop a little off, going by reading 0.
fn expect_no_false_settling(tape: [u8], readings: [List<Int>], edit rng: random.Rng) {
  lead = rng.between(1, 2)
  var inquiry = Inquiry.open(readings.map(seen => seen.map(at => tape[at])), lead)
  if not inquiry.could_be(tape) { return }  // Most of the readings have the same fault.

  for _ in 0..5 {
    requests = inquiry.requests()
    if requests.is_empty() { break }

    var answers = Map<Size, Answer>()
    for request in requests {
      asked = request.stretch.columns
      place = request.places[0]
      start = if asked.from == 0 { 0 } else { readings[0].get(place.from) else tape.size }
      end = if asked.to == inquiry.lineup.columns.size {
        tape.size
      } else {
        readings[0].get(place.to) else tape.size
      }

      from = max(start - rng.below(5), 0)
      to = min(max(start, end) + rng.below(5), tape.size)
      if from < to { answers[request.reading] = :reread(copy tape[from..to]) }
    }

    _ = inquiry.end_round(requests, answers)
    expect inquiry.could_be(tape)
  }
}

test "faultless rereads never settle a slip the wrong way, however long it is" (seed: Int) {
  var rng = random.new(seed)
  tape = tape_with_blanks(edit rng)
  for slip in Slip.all {
    for count in [rng.between(1, 64), rng.between(65, 150)] {
      faulty = slipped(origins(0, tape.size), slip, rng.below(max(tape.size - count, 1)), count)
      var readings = List.filled(rng.between(1, 2), origins(0, tape.size)) + [faulty]
      rng.shuffle(edit readings)
      expect_no_false_settling(tape, readings, edit rng)
    }
  }
}

test "faultless rereads never settle two readings' slips the wrong way, where they overlap" (
  seed: Int,
) {
  var rng = random.new(seed)
  tape = rng.bytes(300)
  for slip in Slip.all {
    at = rng.between(60, 120)
    count = rng.between(1, 150)
    within = at + rng.below(count)
    for other in [
      slipped(origins(0, tape.size), :drop, within, rng.between(1, 5)),
      slipped(origins(0, tape.size), :repeat, within, rng.between(1, 5)),
      origins(0, rng.between(20, 60)),
    ] {
      readings = [slipped(origins(0, tape.size), slip, at, count), other]
      expect_no_false_settling(
        tape,
        if rng.chance(0.5) { readings } else { readings.reversed() },
        edit rng,
      )
    }
  }
}

test "where two of three readings drop neighboring rows, true rereads restore them at any lead" (
  seed: Int,
) {
  var rng = random.new(seed)
  tape = counting(0, 120)
  count = rng.between(1, 20)
  at = rng.between(20, 60)
  readings: List<List<u8>> = [
    tape,
    tape[..at] + tape[at + count..],
    tape[..at + count] + tape[at + 2 * count..],
  ]
  for lead in [Lead(1), Lead(rng.between(2, 8))] {
    var inquiry = Inquiry.open(readings, lead)
    _ = inquiry.reread_truly(tape, rounds: 4)
    expect inquiry.hex() == codec.hex(tape)
  }
}

test "where readings each slip at a different row of one spot, faultless rereads give the tape" (
  slip: Slip,
  seed: Int,
) {
  var rng = random.new(seed)
  var tape = counting(0, 120)
  rng.shuffle(edit tape)
  var seen = List.filled(rng.below(2), origins(0, tape.size)), at = 40
  count = rng.between(1, 3)
  for _ in 0..rng.between(3, 4) {
    seen.push(slipped(origins(0, tape.size), slip, at, count))
    at += count + rng.below(2)
  }

  var inquiry = Inquiry.open(seen.map(reading => reading.map(row => tape[row])), 2)
  _ = inquiry.reread_truly(tape, seen, rounds: 8)
  expect inquiry.hex() == codec.hex(tape)
}

test "no slip in a part that only one piece read survives faultless rereads unlisted" (
  kind: TapeKind,
  slip: Slip,
  seed: Int,
) {
  set_time_limit(300s)
  var rng = random.new(seed)
  tape = tape_of(kind, 900, edit rng) + varied_tape(100)
  count = rng.between(1, 150)
  at = rng.between(200, 900 - count)
  seen: List<List<Int>> = [slipped(origins(0, tape.size), slip, at, count), origins(900, tape.size)]
  var inquiry = Inquiry.open([], 2, [
    Piece { rows: seen[0].map(it => tape[it]), from_start: true },
    Piece { rows: tape[900..], to_end: true },
  ])

  _ = inquiry.reread_truly(tape, seen, rounds: 12)

  // Across a longer slip, a reread may differ too much, or fit better in another place.
  is_settled = report.doubts(inquiry.lineup, 2).is_empty()
  if kind is :noise | :numbered | :blocks_and_gaps and count <= 60 { expect is_settled }
  if is_settled { expect inquiry.hex() == codec.hex(tape) }
}

test "a gap that only one piece read stays in doubt, if no reread can reach across it" {
  tape = varied_tape(100) + blank(1600) + varied_tape(100, 2)
  seen: List<List<Int>> = [slipped(origins(0, tape.size), :stutter, 700, 15), origins(1750, 1800)]
  var inquiry = Inquiry.open([], 2, seen.map(it => Piece { rows: it.map(at => tape[at]) }))
  _ = inquiry.reread_truly(tape, seen, rounds: 3)
  expect report.doubts(inquiry.lineup, 2).any(span => span.from <= 100 and 1715 <= span.to)
}

// ---- Parity ----

test "rereads outvote a row of the wrong parity, even at an end of the tape, open or not" {
  tape = varied_tape(100, parity: :even)
  rows = misread(tape, each(0, 1, 50, 98, 99))
  var inquiry = if each(false, true) {
    Inquiry.open([rows, rows], 2, parity: :even)
  } else {
    Inquiry.open([], 2, [Piece { rows }, Piece { rows }], :even)
  }

  for _ in 0..3 { expect inquiry.reread_truly(tape) == [:counted] }

  expect inquiry.requests().is_empty() and inquiry.hex() == codec.hex(tape)
}

test "rereads vote out a row that two of three readings repeated, though its parity is right" {
  tape = varied_tape(100, parity: :even)
  repeated = tape[..51] + tape[50..]
  var inquiry = Inquiry.open([tape, repeated, repeated], 2, parity: :even)
  for _ in 0..3 { expect inquiry.reread_truly(tape) == [:counted] }

  expect inquiry.requests().is_empty() and inquiry.hex() == codec.hex(tape)
}

test "a narrow vote that parity settled doesn't choose between a reread's two places" {
  once = varied_tape(200, parity: :even)
  var tape = once + once[30..80]
  tape[225] ^= 3  // The copies differ in just this row.
  first = misread(tape, 50)
  var second = copy tape, third = copy tape
  second[225] ^= 1
  third[225] ^= 2

  var inquiry = Inquiry.open([first, first, second, third], 3, parity: :even)
  expect inquiry.requests().map(request => request.stretch.doubts) == [[50]]
  expect inquiry.reread_truly(tape) == [:ambiguous]
}

test "a row of the wrong parity still tells a reread's place from a passage like it" {
  once = varied_tape(200, parity: :even)
  tape = misread(once, 50) + once[30..80]
  var inquiry = Inquiry.open([tape, tape], 2, parity: :even)
  expect inquiry.reread_truly(tape) == [:counted]
}
