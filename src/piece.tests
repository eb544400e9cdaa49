import random
import ./lineup { Lineup }
import ./worn { blank, numbered_lines, trace_worn, varied_tape }

// The columns that a flagged piece votes in, and the rows that it votes with, beside one full
// reading. It tries both ends of the tape, and counts from the one that's flagged.
fn anchored(tape: [u8], rows: [u8]) -> (Int, Int) {
  from_start = each(true, false)
  columns = Lineup.of([if from_start { copy tape } else { tape.reversed() }]).columns
  piece = if from_start {
    Piece { rows, from_start }
  } else {
    Piece { rows: rows.reversed(), to_end: true }
  }

  laid = piece.layout(columns, OpenEnds {}, piece.anchored_overlap(columns))
  (start, end) = (laid.start, laid.end())
  expect if from_start { start.column == 0 } else { end.column == tape.size }
  (end.column - start.column, end.row - start.row)
}

test "a flagged piece lines up from its end, on a repeated tape too" {
  tape = numbered_lines(50, copies: each(2, 12))
  size = each(1, 5, 300, 301, tape.size - 1, tape.size)
  expect anchored(tape, tape[..size]) == (size, size)
}

test "a flagged piece is followed past a long slip" {
  tape = numbered_lines(200, copies: each(2, 12))
  count = each(5, 300)
  expect anchored(tape, tape[..700] + tape[700 + count..1200]) == (1200, 1200 - count)
  expect anchored(tape, tape[..700 + count] + tape[700..1200]) == (1200, 1200 + count)
}

test "a flagged piece may have more or less leader than the tape" {
  body = varied_tape(500)
  leader = each(20, 400)
  expect anchored(blank(200) + body, blank(leader) + body[..20]) == (220, leader + 20)
}

test "a flagged piece that stutters as it jams has no say on the rows after that" {
  tape = varied_tape(500)
  count = each(1, 3, 50)
  expect anchored(tape, tape[..200] + List.filled(count, tape[199])) == (200, 200 + count)
}

test "a flagged piece's last rows don't jump ahead to where they happen to match" {
  tape = varied_tape(1000) + blank(100)
  expect anchored(tape, tape[..200] + blank(80)).0 <= 201
  expect anchored(tape, tape[..200] + tape[900..920]) == (220, 220)
}

test "a flagged piece's rows past the other end get no vote" {
  tape = varied_tape(300) + blank(100)
  size = each(200, 350)
  expect anchored(tape[..size], tape) == (size, size)
}

test "a worn flagged piece stops near its last row, on any number of copies" (seed: Int) {
  var rng = random.new(seed)
  block = rng.bytes(rng.between(30, 300))
  tape = List.filled(rng.between(1, 14), block).flat_map(rows => rows)
  full = trace_worn(tape, 0.01, edit rng)
  size = rng.between(20, tape.size)
  rows = trace_worn(tape[..size], 0.01, edit rng).map(seen => seen.row)
  (columns, _) = anchored(full.map(seen => seen.row), rows)
  expect (full[columns - 1].origin - (size - 1)).abs() <= 2
}

test "a piece lengthens the tape at an open end, and only there" {
  tape = varied_tape(100)
  open = OpenEnds { start: each(false, true), end: each(false, true) }
  overlap = Overlap { start: Point { column: 0, row: 10 }, end: Point { column: 70, row: 80 } }
  laid = Piece { rows: tape }.layout(Lineup.of([copy tape[10..80]]).columns, open, overlap)
  expect laid.start.row == if open.start { 0 } else { 10 }
  expect laid.end().row == if open.end { 100 } else { 80 }
}

test "a piece votes out to an open end only if it's flagged for it" {
  tape = varied_tape(100)
  (from_start, to_end) = each((false, false), (true, false), (false, true))
  overlap = Overlap { start: Point { column: 10, row: 0 }, end: Point { column: 80, row: 70 } }
  laid = Piece { rows: tape[10..80], from_start, to_end }.layout(
    Lineup.of([tape]).columns,
    OpenEnds { start: true, end: true },
    overlap,
  )
  expect laid.start.column == if from_start { 0 } else { 10 }
  expect laid.end().column == if to_end { 100 } else { 80 }
}
