import random
import ./worn { read_worn }

// The whole table, a cell at a time.
fn plain_faults(slots: [Slot], rows: [u8], start: Start, is_end_open: Bool) -> List<Int> {
  var line = List.filled_by(rows.size + 1, j => match start {
    :corner => j
    :open_end => 0
    :closed_end => Int(rows[..j].count(row => row != 0))
  })

  var found: List<Int> = [line[rows.size]]
  for slot in slots {
    skip = Int(slot.presence is :required)
    var next: List<Int> = [if start is :corner { line[0] + skip } else { 0 }]
    for j, row in rows {
      differs = slot.presence is :absent
        or (row | slot.doubtful_holes) != (slot.holes | slot.doubtful_holes)
      next.push(min(line[j] + Int(differs), min(line[j + 1] + skip, next[j] + 1)))
    }

    line = next
    found.push(line[rows.size])
  }

  for j in reverse 0..rows.size {
    found.push(line[j] + if is_end_open { 0 } else { rows[j..].count(row => row != 0) })
  }

  found
}

test "the edges are those of the whole table, up to any limit" (seed: Int) {
  var rng = random.new(seed)
  values = [2, 4, 256][rng.below(3)]
  tape = List.filled_by(rng.between(1, [200, 1400][rng.below(2)]), _ => u8(rng.below(values)))
  slots = tape[rng.below(tape.size) / 2..].map(holes => Slot {
    holes,
    doubtful_holes: if rng.chance(0.1) { u8(rng.below(256)) } else { 0 },
    presence: if rng.chance(0.9) {
      :required
    } else if rng.chance(0.5) {
      :optional
    } else {
      :absent
    },
  })

  rows =
    read_worn(tape[rng.below(tape.size) / 2..tape.size - rng.below(tape.size) / 2], 0.1, edit rng)
  for start in Start.all {
    is_end_open = rng.chance(0.5)
    plain = plain_faults(slots, rows, start, is_end_open)
    for limit in [0, rng.below(100), 3000] {
      expect faults(slots, rows, start, is_end_open, limit)
        == plain.map(cost => min(cost, limit + 1))
    }
  }
}

test "the cells go along the last row, and then back along the last slot" {
  expect List.filled_by(5, number => cell(number, 2, 2)).map(at => (Int(at.column), Int(at.row)))
    == [(0, 2), (1, 2), (2, 2), (2, 1), (2, 0)]
}
