// Made-up tapes and faulty readings of them, for other tests.
import random { Rng }
import ./inquiry { Place }

// Few values, so that generated tapes are full of runs and look-alike rows.
pub type SmallRow = u8 where it < 4
pub type SmallReading = List<SmallRow> where 1 <= it.size <= 12

pub fn rows_of(reading: SmallReading) -> List<u8> { reading.map(row => u8(row)) }

pub fn bytes(text: Str) -> List<u8> { copy text.bytes }

pub fn blank(count: Size) -> List<u8> { List.filled(count, u8(0)) }

// Rows drawn at random, with none blank and no two neighbors alike.
pub fn varied_tape(size: Size, seed: Int = 1) -> List<u8> {
  var rng = random.new(seed), tape = List<u8>()
  while tape.size < size {
    row = u8(rng.between(1, 255))
    if tape.last() != row { tape.push(row) }
  }

  tape
}

// The same, with an even number of holes in each row.
pub fn even_tape(size: Size, seed: Int = 1) -> List<u8> {
  var rng = random.new(seed), tape = List<u8>()
  while tape.size < size {
    row = u8(rng.between(1, 255))
    if tape.last() != row and row.count_ones() % 2 == 0 { tape.push(row) }
  }

  tape
}

// The tape, with one hole wrong in one row.
pub fn misread(tape: [u8], at: Size) -> List<u8> { tape[..at] + [tape[at] ^ 4] + tape[at + 1..] }

// The lines 00000, 00001 and so on, punched `copies` times.
pub fn numbered_lines(count: Size, copies: Size) -> List<u8> {
  bytes(List.filled_by(count, line => "{line.zero_pad(5)}\n").join("").repeat(copies))
}

pub type TapeKind = noise | numbered | blocks_and_gaps | padded_lines | like_lines

pub fn tape_of(kind: TapeKind, size: Size, edit rng: Rng) -> List<u8> {
  var tape = List<u8>()
  while tape.size < size {
    tape.append(match kind {
      :noise => rng.bytes(size)
      :numbered => numbered_lines(size.ceil_div(6), copies: 1)
      :blocks_and_gaps => rng.bytes(rng.between(20, 100)) + blank(rng.below(300))
      :padded_lines => bytes("{rng.below(100_000)}".pad_end(40) + "\r\n")
      :like_lines =>
        List.filled(rng.between(1, 4), rng.bytes(rng.between(2, 50))).flat_map(it => it)
    })
  }

  copy tape[..size]
}

// Punches each row's top hole, where that makes its parity even.
pub fn in_even_parity(rows: [u8]) -> List<u8> {
  rows.map(row => if row.count_ones() % 2 == 0 { row } else { row | 128 })
}

// A row of a reading, and where on the tape it came from.
pub data Seen { row: u8, origin: Size }

// Reads `tape`. Each row has a `wear` chance of being changed, dropped or repeated.
pub fn read_worn(tape: [u8], wear: F64, edit rng: Rng) -> List<u8> {
  trace_worn(tape, wear, edit rng).map(seen => seen.row)
}

pub fn trace_worn(tape: [u8], wear: F64, edit rng: Rng) -> List<Seen> {
  var rows = List<Seen>()
  for origin, row in tape {
    seen = Seen { row, origin }
    if not rng.chance(wear) {
      rows.push(seen)
      continue
    }

    match rng.below(4) {
      0 => {}
      1 => rows.extend([seen, seen])
      else => rows.push(Seen { row: row ^ (u8(1) << rng.below(8)), origin })
    }
  }

  rows
}

pub fn origins(from: Int, to: Int) -> List<Int> { List.filled_by(to - from, at => from + at) }

// Exactly the stretch of `tape` that the places cover. `seen` has the origins of each reading's
// rows.
pub fn true_reread(tape: [u8], seen: [List<Int>], places: [Place]) -> List<u8> {
  covered = places.flat_map(place => seen[place.reading][place.from..place.to]).sorted()
  copy tape[covered[0]..covered[covered.size - 1] + 1]
}
