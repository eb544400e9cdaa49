import random
import ./lineup { Lineup }
import ./worn { bytes, numbered_lines }

fn shared_with(tape: [u8], rows: [u8]) -> (Int, Int) {
  shared = shared_part(Lineup.of([copy tape]).columns, rows)
  (shared.column, shared.row)
}

// It makes no difference which of the two is lined up first.
fn expect_stop(tape: [u8], rows: [u8], at: Int) {
  expect shared_with(tape, rows) == (at, Int(rows.size))
  expect shared_with(rows, tape) == (Int(rows.size), at)
}

test "a reading that slips and then jams stops in the right copy" {
  tape = numbered_lines(200, copies: each(2, 12))
  count = each(5, 40, 300)
  expect_stop(tape, tape[..700] + tape[700 + count..1900], 1900)
  expect_stop(tape, tape[..700 + count] + tape[700..1900], 1900)
}

test "a reading that jams at the end of a copy stays there, though wear favors the last copy" {
  var tape = numbered_lines(200, copies: 3)
  rows = copy tape[..1200]
  for back in [each(1, 2, 9), 30, 200, 500] { tape[1200 - back] ^= 1 }
  expect_stop(tape, rows, 1200)
}

test "a reading that garbles its last rows as it jams stops where it jammed" {
  tape = numbered_lines(200, copies: 3)
  count = each(1, 3, 50)
  expect_stop(tape, tape[..1000] + List.filled(count, u8(255)), 1000 + count)
}

test "a long drop shortly before the end isn't taken for a jam" {
  var rng = random.new(1)
  tape = rng.bytes(2000) + List.filled(each(0, 5, 100), u8(0))
  left = each(2, 5, 12, 40, 200)
  expect_stop(tape, tape[..2000 - left - each(3, 20, 1000)] + tape[2000 - left..], tape.size)
}

test "a drop of most of a copy isn't taken for a repeat and a jam" {
  tape = numbered_lines(20, copies: 30)
  expect_stop(tape, tape[..1000] + tape[1000 + each(90, 210)..], tape.size)
}

test "a slip doesn't pass for wear among records that differ only in their numbers" {
  tape = bytes(List.filled_by(200, n => "{n.zero_pad(3)} {"NO OPERATION ".repeat(3)}\n").join(""))
  to = each(7000, tape.size)
  expect_stop(tape, tape[..2000] + tape[2000 + 5 * 44..to], to)
}

test "readings of different tapes are lined up whole" {
  var rng = random.new(1)
  expect_stop(rng.bytes(500), rng.bytes(300), 500)
}

test "the vote on a trailer's length stays together, though one reading has a changed row there" {
  var rng = random.new(1)
  body = rng.bytes(100) + [u8(255)]
  var readings = [60, 62, each(59, 61, 63, 90)].map(size => body + List.filled(size, u8(0)))
  readings[each(0..3)][body.size + each(10, 50)] = 1
  kept = Lineup.of(readings).columns.count(column => not column.presence().is_lost())
  expect kept == readings.map(rows => rows.size).sorted()[1]
}
