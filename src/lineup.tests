import codec
import random
import ./report
import ./worn {
  Seen, SmallReading, SmallReadings, bounds, bytes, numbered_lines, read_worn, rows_of, texts,
  trace_worn,
}
import ./span { Span }

// ---- Readings that reach the end ----

// The recovered text, with "?" for an uncertain row.
fn recovered(readings: [Str]) -> Text {
  Lineup.of(texts(readings)).columns
    .filter(column => not column.presence().is_lost())
    .map(column => column.byte() else '?')
    .utf8_lossy()
}

test "changed, dropped and repeated rows are outvoted" {
  expect recovered(["PAPER TAPE", "PAER TAPPE", "PAPES TAPE"]) == "PAPER TAPE"
  expect recovered(["APER TAPE", "PAPER TAP", "PPAPER TAPEE"]) == "PAPER TAPE"
}

test "a run gets the length that most readings reach" {
  expect recovered(["A00B", "A00000B", "A000B"]) == "A000B"
  expect recovered(["A00B", "A000B"]) == "A?00B"
}

test "a long slip stays in one piece" {
  tape = bytes("one two three two one three four")
  lineup = Lineup.of([tape, tape, bytes("one two four")])
  skips = lineup.columns.map(column => column.skipped_by.size)
  expect skips.chunks_by(count => count).size == 3
}

test "each reading votes once in every column, with all its rows in order" (small: SmallReadings) {
  readings = small.map(reading => rows_of(reading))
  columns = Lineup.of(readings).columns
  for column in columns {
    expect column.voters().sorted() == List.filled_by(readings.size, n => Size(n))
    expect not column.marks.is_empty()
  }

  for reading, rows in readings {
    marks = columns.flat_map(column => column.marks.filter(mark => mark.reading == reading))
    expect marks == List.filled_by(rows.size, at => Mark { reading, at, row: rows[at] })
  }
}

test "the order of the readings doesn't change the result" (small: SmallReadings, seed: Int) {
  var readings = small.map(reading => rows_of(reading)), rng = random.new(seed)
  before = report.bytes_in_hex(Lineup.of(readings))
  rng.shuffle(edit readings)
  expect report.bytes_in_hex(Lineup.of(readings)) == before
}

test "lining up can't hide an even split" (first: SmallReading, second: SmallReading) {
  copies = each(1..=3)
  readings = List.filled(copies, rows_of(first)) + List.filled(copies, rows_of(second))
  expect report.bytes_in_hex(Lineup.of(readings)).contains("??") == (first != second)
}

test "five worn readings recover a tape" {
  var rng = random.new(each(0..5))
  tape = rng.bytes(200)
  readings = List.filled_by(5, _ => read_worn(tape, 0.03, edit rng))
  columns = Lineup.of(readings).columns.filter(column => not column.presence().is_lost())
  expect columns.map(column => column.byte()) == tape.map(row => some(row))
}

test "a long slip on a tape that's punched twice leaves only the slipped rows uncertain" {
  var rng = random.new(1)
  block = rng.bytes(20_000)
  tape = block + block
  expect report.bytes_in_hex(Lineup.of([tape, tape[..500] + tape[1500..]])).count("??") == 1000
}

// ---- Readings that were cut short ----

fn Lineup.doubts(self) -> List<(Int, Int)> { bounds(report.doubts(self, 2)) }

// The position at which a reading supports each recovered row, if it does.
fn Lineup.support_from(self, reading: Size) -> List<Int?> {
  report.rows(self, Span { from: 0, to: @columns.size })
    .map(row => row.support.first_where(source => source.reading == reading).map(it => Int(it.at)))
}

// What `support_from` should give for a reading of just the first `count` rows.
fn first_rows(count: Size, tape: [u8]) -> List<Int?> {
  List.filled_by(tape.size, at => if at < count { some(at) } else { none })
}

test "a reading that jams on a tape that's punched twice lines up with the rows that it read" {
  tape = numbered_lines(3000, copies: 2)
  (whole, jammed) = each((Size(0), Size(1)), (Size(1), Size(0)))
  var readings = List.filled(2, tape)
  readings[jammed].truncate(12_001)
  lineup = Lineup.of(readings)
  expect lineup.doubts() == [(12_001, 36_000)]
  expect report.bytes_in_hex(lineup) == codec.hex(tape[..12_001]) + "??".repeat(23_999)
  expect lineup.support_from(whole) == first_rows(36_000, tape)
  expect lineup.support_from(jammed) == first_rows(12_001, tape)
}

test "a reading that drops a row and then jams doesn't skip ahead to the next copy" {
  tape = numbered_lines(3000, copies: 2)
  lineup = Lineup.of([tape, tape[..6001] + tape[6002..12_001]])
  expect lineup.doubts() == [(6001, 6002), (12_001, 36_000)]
  expect report.bytes_in_hex(lineup).count("??") == 24_000
}

test "a reading that jams on a tape of twelve copies lines up with the rows that it read" {
  tape = numbered_lines(1500, copies: 12)
  lineup = Lineup.of([tape, tape, copy tape[..30_001]])
  expect lineup.doubts() == [(30_001, 108_000)]
  expect report.bytes_in_hex(lineup) == codec.hex(tape)
  expect report.rows(lineup, Span { from: 0, to: tape.size }).all(row => row.dissent.is_empty())
  expect lineup.support_from(2) == first_rows(30_001, tape)
}

// Lines up faultless readings that stop after so many rows each.
fn expect_true_places(tape: [u8], sizes: [Size]) {
  lineup = Lineup.of(sizes.map(size => copy tape[..size]))
  expect lineup.columns.size == sizes.max()
  expect lineup.columns.map(column => column.marks.map(mark => Int(mark.at)))
    == List.filled_by(lineup.columns.size, at => List.filled(sizes.count(size => at < size), at))
}

test "wherever a reading of any short tape of two rows is cut, each row is in its true place" {
  size = each(2..=9)
  for bits in 0..1 << size {
    tape = List.filled_by(size, at => u8((bits >> at) & 1))
    for cut in 1..size {
      expect_true_places(tape, [size, cut])
      expect_true_places(tape, [cut, size, cut])
    }
  }
}

// A block of noise or of numbered lines, punched up to 40 times, with or without leader and
// trailer.
fn repeated_tape(min_block: Size, edit rng: random.Rng) -> List<u8> {
  size = rng.between(min_block, [min_block + 10, 300, 1500][rng.below(3)])
  block = if rng.chance(0.5) { rng.bytes(size) } else { numbered_lines(size.ceil_div(6), 1) }
  copies = rng.between(1, min(40, 4000 / size))
  blank = List.filled(if rng.chance(0.5) { 0 } else { rng.below(30) }, u8(0))
  blank + List.filled(copies, block).flat_map(rows => rows) + blank
}

test "however many faultless readings are cut short, each row is in its true place" (seed: Int) {
  var rng = random.new(seed)
  tape = repeated_tape(1, edit rng)
  var sizes = List.filled(rng.between(1, 2), Size(tape.size))
  for _ in 0..rng.between(1, 4) { sizes.push(rng.between(1, tape.size)) }
  rng.shuffle(edit sizes)
  expect_true_places(tape, sizes)
}

// Reading 0 reached the end. Wear can blur which neighbor a row is, but no more than that.
fn expect_near_true_places(readings: [List<Seen>]) {
  var origin = 0
  for column in Lineup.of(readings.map(rows => rows.map(seen => seen.row))).columns {
    if column.mark_of(0) is some(mark) { origin = readings[0][mark.at].origin }

    for mark in column.marks {
      expect (readings[mark.reading][mark.at].origin - origin).abs() <= 8
    }
  }
}

test "worn readings that jam line up with the rows that they read, on any number of copies" (
  seed: Int,
) {
  var rng = random.new(seed)
  tape = repeated_tape(30, edit rng)
  var readings = List.filled_by(rng.between(1, 2), _ => trace_worn(tape, 0.01, edit rng))
  for _ in 0..rng.between(1, 2) {
    readings.push(trace_worn(tape[..rng.between(20, tape.size)], 0.01, edit rng))
  }

  expect_near_true_places(readings)
}

test "a worn reading that jams in the last of twelve short copies keeps to its own copies" {
  var rng = random.new(68)
  tape = List.filled(12, rng.bytes(300)).flat_map(rows => rows)
  expect_near_true_places([tape.size, 3500].map(size => trace_worn(tape[..size], 0.01, edit rng)))
}
