import random
import ./lineup { Lineup }
import ./worn { blank, read_worn, trace_worn, varied_tape }

const both_open = OpenEnds { start: true, end: true }

fn among(readings: [List<u8>], rows: [u8], open: OpenEnds = OpenEnds {}) -> Location {
  locate(Lineup.of(readings).columns, open, rows)
}

fn at(columns: (Int, Int), rows: (Int, Int)) -> Location {
  :fits(Overlap {
    start: Point { column: columns.0, row: rows.0 },
    end: Point { column: columns.1, row: rows.1 },
  })
}

// ---- What makes a fit ----

test "an overlap needs 32 changes, inside the tape or over an open end" {
  tape = varied_tape(400)
  size = each(32, 33)
  found = [tape[150..150 + size], tape[..100 + size], tape[300 - size..]].map(
    rows => among([copy tape[100..300]], rows, both_open)
  )
  expect found
    == if size == 32 {
      List.filled(3, Location.no_fit)
    } else {
      [at((50, 83), (0, 33)), at((0, 33), (100, 133)), at((167, 200), (0, 33))]
    }
}

test "an overlap of just 32 changes fits, though a slip that makes it shorter would save a fault" {
  var tape = varied_tape(100), rows = tape[67..] + varied_tape(50, 2)
  (rows[31], rows[32]) = (tape[99], ~tape[99])
  if each(false, true) {
    tape.reverse()
    rows.reverse()
  }

  expect among([tape], rows, both_open) is :fits(_)
}

test "an odd row among just three like ones has both its changes counted" {
  tape = varied_tape(30) + [u8(0), 0, 9, 0]
  var rows = copy tape
  rows[10] ^= 1
  expect among([tape], rows) == at((0, 34), (0, 34))
}

test "an eighth of an overlap may differ, and no more" {
  tape = varied_tape(400)
  holes = each(u8(1), u8(255))
  var rows = copy tape[120..]
  for row in [0, 9, 18, 27, 36, 45, 54, 63, 72, 79] { rows[row] ^= holes }
  expect among([copy tape[..200]], rows, both_open) == at((120, 200), (0, 80))
  rows[40] ^= holes
  expect among([copy tape[..200]], rows, both_open) == :no_fit
}

test "rows past an end that isn't open differ, unless they're blank" {
  tape = varied_tape(400)
  part = copy tape[100..180]
  expect among([part], tape[90..180]) == at((0, 80), (10, 90))
  expect among([part], tape[100..190]) == at((0, 80), (0, 80))
  expect among([part], tape[89..180]) == :no_fit
  expect among([part], tape[100..191]) == :no_fit
  expect among([part], blank(500) + part + blank(500)) == at((0, 80), (500, 580))
}

test "what's in doubt doesn't count against a piece" {
  tape = varied_tape(600)
  count = each(40, 100)
  faulty = each(
    tape[..250] + tape[250..250 + count].map(row => row ^ 1) + tape[250 + count..],
    tape[..250] + tape[250 + count..],
    tape[..250] + blank(count) + tape[250..],
  )

  columns = Lineup.of([tape, faulty]).columns
  expect locate(columns, OpenEnds {}, tape[200..400]) == at((200, columns.size - 200), (0, 200))
}

// ---- Second places ----

test "a second place rules a piece out, even if it's worse or hangs over an open end" {
  tape = varied_tape(400)
  var worse = copy tape[100..200]
  for row in 5..100 by 10 { worse[row] ^= 1 }
  expect among([tape + worse], tape[100..200]) == :ambiguous
  expect among([tape + tape[100..140]], tape[100..200], both_open) == :ambiguous
  expect among([tape + tape[100..140]], tape[100..200]) == at((100, 200), (0, 100))
}

test "a second place counts where just an eighth differs, all at one end of the piece" {
  tape = varied_tape(200)
  var near_copy = tape[50..55].map(row => ~row) + tape[55..91]
  near_copy[4] = tape[50] ^ 1
  is_reversed = each(false, true)
  [both, rows] = [tape[..150] + near_copy + tape[150..], copy tape[50..91]].map(
    it => if is_reversed { it.reversed() } else { it }
  ) else panic("two")
  expect among([both], rows) == :ambiguous
}

test "two places may overlap, even if the piece's ends are worn" {
  block = varied_tape(each(2, 3, 40))
  var rows = List.filled(120 / block.size, block).flat_map(it => it)
  tape = varied_tape(50, 2) + rows + block + varied_tape(50, 3)
  if each(false, true) { rows[0] ^= 1 }
  if each(false, true) { rows[119] ^= 1 }
  expect among([tape], rows) == :ambiguous
}

fn expect_one_place_between_blanks(seed: Int) {
  var rng = random.new(seed)
  tape = blank(1500) + varied_tape(100) + blank(1700)
  wear = [0.0, 0.03][rng.below(2)]
  reading = read_worn(tape, wear, edit rng)
  for open in [OpenEnds {}, both_open] {
    expect among([reading], read_worn(tape[..[1600, 3300][rng.below(2)]], wear, edit rng), open)
        is :fits(overlap)
      and overlap.start.column < 50
  }
}

test "a long leader and trailer don't make a second place, however they're worn" (seed: Int) {
  expect_one_place_between_blanks(seed)
}

test "a patch of wear in the leader doesn't pass for the piece's own changes" {
  expect_one_place_between_blanks(65281)
}

// The slow model slides the piece along the tape, with no slips, and counts the places that fit.
fn straight_places(tape: [u8], rows: [u8], open: OpenEnds) -> Int {
  var places = 0
  for offset in -rows.size..tape.size {
    var size = 0, differing = 0, changed = 0
    for row, holes in rows {
      column = row + offset
      if tape.get(column) is some(other) {
        differing += Int(holes != other)
        changed += Int(size > 0 and holes != rows[row - 1] and other != tape[column - 1])
        size += 1
      } else if not (if column < 0 { open.start } else { open.end }) {
        differing += Int(holes != 0)
      }
    }

    if changed >= 32 and 8 * differing <= size { places += 1 }
  }

  places
}

test "no place that sliding the piece along would find is missed" (seed: Int) {
  var rng = random.new(seed)
  passages = List.filled_by(4, _ => rng.bytes(rng.between(20, 60)))
  whole = List.filled_by(8, _ => passages[rng.below(4)]).flat_map(rows => rows)
  tape = whole[20..whole.size - 20]
  for _ in 0..10 {
    open = OpenEnds { start: rng.chance(0.5), end: rng.chance(0.5) }
    rows = whole[rng.below(whole.size - 30)..].first_items(rng.between(30, 120))
      .map(row => if rng.chance(0.05) { row ^ 1 } else { row })
    found = among([copy tape], rows, open)
    places = straight_places(tape, rows, open)
    if places == 1 { expect found != :no_fit }
    if places > 1 { expect found == :ambiguous }
  }
}

// ---- Where an overlap starts and ends ----

test "a stutter at either end of a piece isn't spread over the rows beyond it" {
  tape = varied_tape(600)
  count = each(1, 2, 20)
  rows = List.filled(count, tape[100]) + tape[100..500] + List.filled(count, tape[499])
  expect among([tape], rows) == at((100, 500), (0, rows.size))
}

test "where a piece stops inside a run of doubtful length, its overlap goes by the votes" {
  tape = varied_tape(200)
  readings = [50, each(50, 51), 51].map(size => tape[..100] + blank(size) + tape[100..])
  voted_out = Int(readings[1].size == 250)
  expect among(readings, tape[..100] + blank(20)) == at((0, 120 + voted_out), (0, 120))
}

test "a worn piece is found near its true place, unless the tape has its rows twice" (seed: Int) {
  var rng = random.new(seed)
  tape = rng.bytes(1000)
  from = rng.below(700)
  to = rng.between(max(from, 200) + 100, 1000)
  reading = trace_worn(tape[200..800], 0.01, edit rng)
  (seen, rows) = (reading.map(it => it.row), read_worn(tape[from..to], 0.01, edit rng))
  :fits(overlap) = among([seen], rows, both_open) else panic("it fits")
  expect (reading[overlap.start.column].origin + 200 - max(from, 200)).abs() <= 2
  expect (reading[overlap.end.column - 1].origin + 201 - min(to, 800)).abs() <= 2

  again = read_worn(tape[from..to], 0.01, edit rng)
  away = if from < 200 { seen.size } else { 0 }
  if from >= 200 or to <= 800 {
    expect among([seen[..away] + again + seen[away..]], rows, both_open) == :ambiguous
  }
}
