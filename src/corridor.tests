import random
import ./lineup { Lineup }
import ./worn { trace_worn }

test "the spans join the corners, however the passages are shuffled" (seed: Int, order: List<u8>) {
  var rng = random.new(seed)
  pieces = List.filled_by(4, _ => rng.bytes(rng.between(1, 60)))
  columns = Lineup.of([pieces.flat_map(piece => piece)]).columns
  rows = order.first_items(8).flat_map(piece => pieces[piece % 4])

  spans = find(columns, rows)
  expect spans.size == columns.size + 1
  expect spans[0].from == 0 and spans[columns.size].to == rows.size + 1
  for i in 1..spans.size {
    expect spans[i - 1].from <= spans[i].from < spans[i - 1].to <= spans[i].to
  }
}

test "the corridor is narrow where there are landmarks" {
  var rng = random.new(1)
  tape = rng.bytes(2000)
  expect find(Lineup.of([tape]).columns, tape).all(span => span.size() < 100)
}

test "the corridor starts in the corner when the reading has a long lead-in" {
  var rng = random.new(1)
  tape = rng.bytes(40)
  expect find(Lineup.of([tape]).columns, rng.bytes(100) + tape)[0].from == 0
}

test "the corridor follows any slip on a full roll, however often its block is punched" (
  seed: Int,
) {
  var rng = random.new(seed)
  block = rng.bytes(120_000 / rng.between(1, 10))
  tape = List.filled(120_000 / block.size, block).flat_map(rows => rows)
  count = rng.between(1, 5000)
  at = [0, tape.size - count, rng.below(tape.size - count)][rng.below(3)]
  shorter = tape[..at] + tape[at + count..]

  // Either reading may be the one that's lined up first.
  in_shorter = find(Lineup.of([tape]).columns, shorter)
  in_tape = find(Lineup.of([shorter]).columns, tape)
  for row in 0..shorter.size by 50 {
    origin = if row < at { row } else { row + count }
    expect in_shorter[origin].from <= row < in_shorter[origin].to
    expect in_tape[row].from <= origin < in_tape[row].to
  }
}

test "the corridor keeps to the right copy when wear hides some copies of each passage" (
  seed: Int,
) {
  var rng = random.new(seed)
  for copies in 9..=14 {
    tape = List.filled(copies, rng.bytes(300)).flat_map(rows => rows)
    [first, second] = List.filled_by(2, _ => trace_worn(tape, 0.02, edit rng)) else panic("two")
    spans = find(Lineup.of([first.map(seen => seen.row)]).columns, second.map(seen => seen.row))
    for column in 0..first.size by 50 {
      row = second.partition_point(seen => seen.origin < first[column].origin)
      expect spans[column].from - 8 <= row < spans[column].to + 8
    }
  }
}
