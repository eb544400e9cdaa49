import random
import ./lineup { Lineup }
import ./worn { read_worn }

fn expect_same_as_whole_table(earlier: [List<u8>], rows: [u8]) {
  columns = Lineup.of(earlier).columns
  whole_table = List.filled(columns.size + 1, Span { from: 0, to: rows.size + 1 })
  expect steps(columns, rows) == steps_within(whole_table, columns, rows)
}

test "the corridor holds the best path for a worn tape" {
  var rng = random.new(each(0..3))
  tape = List.filled(60, u8(0)) + rng.bytes(300) + List.filled(90, u8(255)) + rng.bytes(100)
  readings = List.filled_by(3, _ => read_worn(tape, 0.08, edit rng))
  expect_same_as_whole_table(readings[..2], readings[2])
}

test "the corridor holds the best path across a long slip, in either reading" {
  var rng = random.new(1)
  tape = rng.bytes(600)
  (from, to) = each((0, 250), (100, 400), (300, 600))
  slipped = read_worn(tape[..from] + tape[to..], 0.03, edit rng)
  expect_same_as_whole_table([tape], slipped)
  expect_same_as_whole_table([slipped], tape)
}

test "the same fault in two copies of a block isn't taken for a landmark" {
  var rng = random.new(2)
  block = rng.bytes(5000)
  var first = block + block, second = block + block
  first[100] ^= 1
  second[5100] ^= 1
  expect steps(Lineup.of([first]).columns, second) == List.filled(10_000, Step.paired)
}
