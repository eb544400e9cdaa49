// Made-up tapes and faulty readings of them, for other tests.
import random { Rng }

// Few values, so that generated tapes are full of runs and look-alike rows.
pub type SmallRow = u8 where it < 4
pub type SmallReading = List<SmallRow> where 1 <= it.size <= 12

pub fn rows_of(reading: SmallReading) -> List<u8> { reading.map(row => u8(row)) }

pub fn bytes(text: Str) -> List<u8> { copy text.bytes }

// The lines 00000, 00001 and so on, punched `copies` times.
pub fn numbered_lines(count: Size, copies: Size) -> List<u8> {
  bytes(List.filled_by(count, line => "{line.zero_pad(5)}\n").join("").repeat(copies))
}

// Reads `tape`. Each row has a `wear` chance of being changed, dropped or repeated.
pub fn read_worn(tape: [u8], wear: F64, edit rng: Rng) -> List<u8> {
  var rows = List<u8>()
  for row in tape {
    if not rng.chance(wear) {
      rows.push(row)
      continue
    }

    match rng.below(4) {
      0 => {}
      1 => rows.extend([row, row])
      else => rows.push(row ^ (u8(1) << rng.below(8)))
    }
  }

  rows
}
