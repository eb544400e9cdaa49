// The readings of one tape, lined up in columns.
import ./align
import ./span { Span }
import ./vote { Column, Mark }

pub type Lineup {
  pub readonly readings: Map<Size, List<u8>> = Map(),
  pub readonly columns: List<Column> = [],
}
  claim every column in @columns { is_sound(column, @readings) }

pub spec fn has_row(readings: Map<Size, List<u8>>, mark: Mark) -> Bool {
  readings.get(mark.reading) is some(rows) and mark.at < rows.size and rows[mark.at] == mark.row
}

spec fn votes_of(column: Column, reading: Size) -> Int {
  column.marks.count(mark => mark.reading == reading)
    + column.skipped_by.count(other => other == reading)
}

// Each mark is really in its reading. A reading has one vote at most, and none until it's added.
pub spec fn is_sound(column: Column, readings: Map<Size, List<u8>>) -> Bool {
  (every mark in column.marks { has_row(readings, mark) }) and every reading: Size {
    votes_of(column, reading) <= if readings.has(reading) { 1 } else { 0 }
  }
}

// Lines up full readings of a tape, which are numbered from 0.
pub fn Lineup.of(readings: [List<u8>]) -> Lineup {
  var lineup = Lineup {}
  for reading in typical_first(readings) {
    rows = readings[reading]
    whole_tape = Span { from: 0, to: lineup.columns.size }
    lineup.add(reading, rows, Span { from: 0, to: rows.size }, whole_tape)
  }

  lineup
}

// Early readings shape the columns, so those of the most usual length go first. Their contents
// settle the rest, so that the order in which they were supplied can't sway a vote.
fn typical_first(readings: [List<u8>]) -> List<Size> {
  lengths = readings.map(rows => rows.size).sorted()
  usual = lengths.get(lengths.size / 2) else return []
  List
    .filled_by(readings.size, reading => Size(reading))
    .sorted_by(reading => ((readings[reading].size - usual).abs(), readings[reading][..]))
}

// Where a column is now, given where it once was. Columns only ever move toward the end.
pub fn Lineup.find(self, id: Size, was_at: Size) -> Size {
  was_at + (@columns[was_at..].find_where(column => column.id == id) else panic("columns are kept"))
}

// The column of each row that a reading votes with.
pub fn Lineup.columns_of(self, reading: Size) -> List<Size> {
  var found = List<Size>()
  for at, column in @columns {
    if column.marks.any(mark => mark.reading == reading) { found.push(at) }
  }

  found
}

// Gives `part` of a new reading its votes, in the columns of `place`.
pub fn Lineup.add(edit self, reading: Size, take rows: List<u8>, part: Span, place: Span) {
  require not @readings.has(reading), part.to <= rows.size, place.to <= @columns.size

  steps = align.steps(@columns[place.from..place.to], rows[part.from..part.to])
  make_room(edit @columns, place.from, steps, proof_only(@readings))
  @readings[reading] = rows

  var at = part.from
  for offset, step in steps {
    invariant every column in @columns { is_sound(column, @readings) }
    invariant every later in place.from + offset..@columns.size {
      votes_of(@columns[later], reading) == 0
    }

    edit column = @columns[place.from + offset]
    if step is :skipped {
      column.skipped_by.push(reading)
    } else {
      column.marks.push(Mark { reading, at, row: rows[at] })
      at += 1
    }
  }
}

// Inserts a column for each extra row, so that the steps match the columns from `from` one to one.
fn make_room(
  edit columns: List<Column>,
  from: Size,
  steps: [align.Step],
  readings: ProofOnly<Map<Size, List<u8>>>,
) {
  proved require every column in columns { is_sound(column, readings) }
  claim every column in columns { is_sound(column, readings) }

  var added = List<(Size, Column)>(), next = from
  for step in steps {
    invariant every entry in added { is_sound(entry.1, readings) }

    if step is :extra {
      added.push(
        (next, Column { id: columns.size + added.size, skipped_by: passers(columns, next) })
      )
    } else {
      next += 1
    }
  }

  // Working from the end moves each column just once.
  var unmoved = columns.size
  columns.grow_by(added.size, Column {})
  while added.pop() is some((before, column)) {
    invariant every entry in added { is_sound(entry.1, readings) }
    invariant every kept in columns { is_sound(kept, readings) }

    for at in reverse before..unmoved {
      invariant every kept in columns { is_sound(kept, readings) }

      columns.swap(at, at + added.size + 1)
    }

    columns[before + added.size] = column
    unmoved = before
  }
}

// The readings that ran across the gap before `columns[next]`, and so saw no row there. At an end
// of the tape, they're those that reached it.
fn passers(columns: [Column], next: Size) -> List<Size> {
  claim if columns.is_empty() {
    result.is_empty()
  } else {
    every reading: Size {
      result.count(other => other == reading) <= votes_of(columns[max(next - 1, 0)], reading)
    }
  }

  if columns.is_empty() { return [] }
  after = columns[min(next, columns.size - 1)].voters()
  columns[max(next - 1, 0)].voters().filter(reading => after.has(reading))
}
