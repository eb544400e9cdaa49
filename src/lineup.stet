// The readings of one tape, lined up in columns.
part proofs/lineup

import ./align
import ./span { Span }
import ./vote { Column, Mark }

pub type Lineup {
  pub readonly readings: Map<Size, List<u8>> = Map(),
  pub readonly columns: List<Column> = [],
  ends: Ends = Ends {},
}
  claim every column in @columns { is_sound(column, @readings) }
  claim is_sound(@ends.start, @readings) and is_sound(@ends.end, @readings)

// The places just beyond the tape. Those that read from or to its very end are in `skipped_by`.
data Ends { start: Column = Column {}, end: Column = Column {} }

// Where a reading votes. It has a say beyond the first or the last column only if it was read from
// or to that end, since one that just stopped there might have gone on.
pub data Extent { columns: Span, from_start: Bool, to_end: Bool }

pub spec fn has_row(readings: Map<Size, List<u8>>, mark: Mark) -> Bool {
  readings.get(mark.reading) is some(rows) and mark.at < rows.size and rows[mark.at] == mark.row
}

spec fn votes_of(column: Column, reading: Size) -> Int {
  column.marks.count(mark => mark.reading == reading)
    + column.skipped_by.count(other => other == reading)
}

// Each mark is really in its reading. A reading has one vote at most, and none until it's added.
pub spec fn is_sound(column: Column, readings: Map<Size, List<u8>>) -> Bool {
  (every mark in column.marks { has_row(readings, mark) }) and every reading: Size {
    votes_of(column, reading) <= if readings.has(reading) { 1 } else { 0 }
  }
}

// Lines up full readings of a tape, which are numbered from 0.
pub fn Lineup.of(readings: [List<u8>]) -> Lineup {
  var lineup = Lineup {}
  for reading in typical_first(readings) {
    rows = readings[reading]
    columns = Span { from: 0, to: lineup.columns.size }
    whole_tape = Extent { columns, from_start: true, to_end: true }
    lineup.add(reading, rows, Span { from: 0, to: rows.size }, whole_tape)
  }

  lineup
}

// Early readings shape the columns, so those of the most usual length go first. Their contents
// settle the rest, so that the order in which they were supplied can't sway a vote.
fn typical_first(readings: [List<u8>]) -> List<Size> {
  lengths = readings.map(rows => rows.size).sorted()
  usual = lengths.get(lengths.size / 2) else return []
  List
    .filled_by(readings.size, reading => Size(reading))
    .sorted_by(reading => ((readings[reading].size - usual).abs(), readings[reading][..]))
}

// Where a column is now, given where it once was. Columns only ever move toward the end.
pub fn Lineup.find(self, id: Size, was_at: Size) -> Size {
  was_at + (@columns[was_at..].find_where(column => column.id == id) else panic("columns are kept"))
}

// The column of each row that a reading votes with.
pub fn Lineup.columns_of(self, reading: Size) -> List<Size> {
  var found = List<Size>()
  for at, column in @columns {
    if column.marks.any(mark => mark.reading == reading) { found.push(at) }
  }

  found
}

// Gives `part` of a new reading its votes, in the columns of `extent`.
pub fn Lineup.add(edit self, reading: Size, take rows: List<u8>, part: Span, extent: Extent) {
  require not @readings.has(reading), part.to <= rows.size, extent.columns.to <= @columns.size

  place = extent.columns
  steps = align.steps(@columns[place.from..place.to], rows[part.from..part.to])
  make_room(edit @columns, place.from, steps, @ends, proof_only(@readings))
  @readings[reading] = rows
  if extent.from_start { @ends.start.skipped_by.push(reading) }
  if extent.to_end { @ends.end.skipped_by.push(reading) }

  var at = part.from
  for offset, step in steps {
    invariant every column in @columns { is_sound(column, @readings) }
    invariant every later in place.from + offset..@columns.size {
      votes_of(@columns[later], reading) == 0
    }

    edit column = @columns[place.from + offset]
    if step is :skipped {
      column.skipped_by.push(reading)
    } else {
      column.marks.push(Mark { reading, at, row: rows[at] })
      at += 1
    }
  }
}

// Inserts a column for each extra row, so that the steps match the columns from `from` one to one.
fn make_room(
  edit columns: List<Column>,
  from: Size,
  steps: [align.Step],
  ends: Ends,
  readings: ProofOnly<Map<Size, List<u8>>>,
) {
  proved require every column in columns { is_sound(column, readings) }
  proved require is_sound(ends.start, readings) and is_sound(ends.end, readings)
  claim every column in columns { is_sound(column, readings) }

  var added = List<(Size, Column)>(), next = from
  for step in steps {
    invariant every entry in added { is_sound(entry.1, readings) }

    if step is :extra {
      before = if next == 0 { ends.start } else { columns[next - 1] }
      after = if next == columns.size { ends.end } else { columns[next] }
      added.push(
        (next, Column { id: columns.size + added.size, skipped_by: passers(before, after) })
      )
    } else {
      next += 1
    }
  }

  // Working from the end moves each column just once.
  var unmoved = columns.size
  columns.grow_by(added.size, Column {})
  while added.pop() is some((before, column)) {
    invariant every entry in added { is_sound(entry.1, readings) }
    invariant every kept in columns { is_sound(kept, readings) }

    for at in reverse before..unmoved {
      invariant every kept in columns { is_sound(kept, readings) }

      columns.swap(at, at + added.size + 1)
    }

    columns[before + added.size] = column
    unmoved = before
  }
}

// The readings that ran across the gap between two columns, and so saw no row there.
fn passers(before: Column, after: Column) -> List<Size> {
  claim every reading: Size {
    result.count(other => other == reading)
      == if votes_of(after, reading) > 0 { votes_of(before, reading) } else { 0 }
  }

  earlier = before.voters()
  later = after.voters()
  common = earlier.filter(reading => later.has(reading))
  prove every reading: Size {
    common.count(other => other == reading)
      == if votes_of(after, reading) > 0 { votes_of(before, reading) } else { 0 }
  } by {
    voters_are_counted(before, earlier, reading)
    voters_are_counted(after, later, reading)
    common_are_counted(earlier, later, reading)
  }

  common
}
