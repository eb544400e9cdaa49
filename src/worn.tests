// What the tests share: made-up tapes, faulty readings of them, and short ways to write results.
import random { Rng }
import ./fit { Slot }
import ./inquiry { Place }
import ./lineup { Lineup }
import ./matching { versions_of }
import ./report { Source }
import ./span { Span }
import ./vote { Parity }

// Few values, so that generated tapes are full of runs and look-alike rows.
pub type SmallRow = u8 where it < 4
pub type SmallReading = List<SmallRow> where 1 <= it.size <= 12
pub type SmallReadings = List<SmallReading> where 2 <= it.size <= 5

pub fn rows_of(reading: SmallReading) -> List<u8> { reading.map(row => u8(row)) }

pub fn bytes(text: Str) -> List<u8> { copy text.bytes }

pub fn texts(readings: [Str]) -> List<List<u8>> { readings.map(reading => bytes(reading)) }

pub fn blank(count: Size) -> List<u8> { List.filled(count, u8(0)) }

// Rows drawn at random, with none blank and no two neighbors alike. With `parity`, they all have
// it.
pub fn varied_tape(size: Size, seed: Int = 1, parity: Parity? = none) -> List<u8> {
  var rng = random.new(seed), tape = List<u8>()
  while tape.size < size {
    row = u8(rng.between(1, 255))
    has_parity = parity is none or (row.count_ones() % 2 == 0) == (parity == :even)
    if tape.last() != row and has_parity { tape.push(row) }
  }

  tape
}

// The rows `from`, `from + 1` and so on, so that none recurs.
pub fn counting(from: Size, to: Size) -> List<u8> { origins(from, to).map(at => u8(at)) }

// The tape, with one hole wrong in one row.
pub fn misread(tape: [u8], at: Size) -> List<u8> { tape[..at] + [tape[at] ^ 4] + tape[at + 1..] }

// The lines 00000, 00001 and so on, punched `copies` times.
pub fn numbered_lines(count: Size, copies: Size) -> List<u8> {
  bytes(List.filled_by(count, line => "{line.zero_pad(5)}\n").join("").repeat(copies))
}

pub type TapeKind = noise | numbered | blocks_and_gaps | padded_lines | like_lines

pub fn tape_of(kind: TapeKind, size: Size, edit rng: Rng) -> List<u8> {
  var tape = List<u8>()
  while tape.size < size {
    tape.append(match kind {
      :noise => rng.bytes(size)
      :numbered => numbered_lines(size.ceil_div(6), copies: 1)
      :blocks_and_gaps => rng.bytes(rng.between(20, 100)) + blank(rng.below(300))
      :padded_lines => bytes("{rng.below(100_000)}".pad_end(40) + "\r\n")
      :like_lines =>
        List.filled(rng.between(1, 4), rng.bytes(rng.between(2, 50))).flat_map(it => it)
    })
  }

  copy tape[..size]
}

// Punches each row's top hole, where that makes its parity even.
pub fn in_even_parity(rows: [u8]) -> List<u8> {
  rows.map(row => if row.count_ones() % 2 == 0 { row } else { row | 128 })
}

// A row of a reading, and where on the tape it came from.
pub data Seen { row: u8, origin: Size }

// Reads `tape`. Each row has a `wear` chance of being changed, dropped or repeated.
pub fn read_worn(tape: [u8], wear: F64, edit rng: Rng) -> List<u8> {
  trace_worn(tape, wear, edit rng).map(seen => seen.row)
}

pub fn trace_worn(tape: [u8], wear: F64, edit rng: Rng) -> List<Seen> {
  var rows = List<Seen>()
  for origin, row in tape {
    seen = Seen { row, origin }
    if not rng.chance(wear) {
      rows.push(seen)
      continue
    }

    match rng.below(4) {
      0 => {}
      1 => rows.extend([seen, seen])
      else => rows.push(Seen { row: row ^ (u8(1) << rng.below(8)), origin })
    }
  }

  rows
}

// A faultless reading of part of a tape, as the position on the tape of each row that it saw.
pub fn origins(from: Int, to: Int) -> List<Int> { List.filled_by(to - from, at => from + at) }

// Exactly the stretch of `tape` that a request's places cover. `seen` has the origins of each
// reading's rows. Without it, this goes by reading 0, whose rows have to be in step with the tape.
pub fn true_reread(tape: [u8], places: [Place], seen: [List<Int>]) -> List<u8> {
  if seen.is_empty() { return copy tape[places[0].from..places[0].to] }
  covered = places.flat_map(place => seen[place.reading][place.from..place.to]).sorted()
  copy tape[covered[0]..covered[covered.size - 1] + 1]
}

pub fn versions_from(readings: [Str]) -> List<List<Slot>> {
  versions_of(Lineup.of(texts(readings)).columns, 2)
}

pub fn random_slots(count: Size, edit rng: Rng) -> List<Slot> {
  List.filled_by(count, _ => Slot {
    holes: u8(rng.below(4)),
    doubtful_holes: if rng.chance(0.2) { 1 } else { 0 },
    presence: if rng.chance(0.2) {
      :optional
    } else if rng.chance(0.1) {
      :absent
    } else {
      :required
    },
  })
}

// Each source, as its reading and its position there.
pub fn pointers(sources: [Source]) -> List<(Int, Int)> {
  sources.map(source => (Int(source.reading), Int(source.at)))
}

pub fn bounds(spans: [Span]) -> List<(Int, Int)> {
  spans.map(span => (Int(span.from), Int(span.to)))
}
