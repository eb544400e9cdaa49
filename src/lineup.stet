// The readings of one tape, lined up in columns.
import ./align
import ./span { Span }
import ./vote { Column, Mark }

pub type Lineup {
  pub readonly readings: Map<Size, List<u8>> = Map(),
  pub readonly columns: List<Column> = [],
}

// Lines up full readings of a tape, which are numbered from 0.
pub fn Lineup.of(readings: [List<u8>]) -> Lineup {
  var lineup = Lineup {}
  for reading in typical_first(readings) {
    rows = readings[reading]
    whole_tape = Span { from: 0, to: lineup.columns.size }
    lineup.add(reading, rows, Span { from: 0, to: rows.size }, whole_tape)
  }

  lineup
}

// Early readings shape the columns, so those of the most usual length go first. Their contents
// settle the rest, so that the order in which they were supplied can't sway a vote.
fn typical_first(readings: [List<u8>]) -> List<Size> {
  lengths = readings.map(rows => rows.size).sorted()
  usual = lengths.get(lengths.size / 2) else return []
  List
    .filled_by(readings.size, reading => Size(reading))
    .sorted_by(reading => ((readings[reading].size - usual).abs(), readings[reading][..]))
}

// Where a column is now, given where it once was. Columns only ever move toward the end.
pub fn Lineup.find(self, id: Size, was_at: Size) -> Size {
  was_at + (@columns[was_at..].find_where(column => column.id == id) else panic("columns are kept"))
}

// The column of each row that a reading votes with.
pub fn Lineup.columns_of(self, reading: Size) -> List<Size> {
  var found = List<Size>()
  for at, column in @columns {
    if column.marks.any(mark => mark.reading == reading) { found.push(at) }
  }

  found
}

// Gives `part` of a new reading its votes, in the columns of `place`.
pub fn Lineup.add(edit self, reading: Size, take rows: List<u8>, part: Span, place: Span) {
  require not @readings.has(reading), part.to <= rows.size, place.to <= @columns.size

  steps = align.steps(@columns[place.from..place.to], rows[part.from..part.to])
  make_room(edit @columns, place.from, steps)

  var at = part.from
  for offset, step in steps {
    edit column = @columns[place.from + offset]
    if step is :skipped {
      column.skipped_by.push(reading)
    } else {
      column.marks.push(Mark { reading, at, row: rows[at] })
      at += 1
    }
  }

  @readings[reading] = rows
}

// Inserts a column for each extra row, so that the steps match the columns from `from` one to one.
fn make_room(edit columns: List<Column>, from: Size, steps: [align.Step]) {
  var added = List<(Size, Column)>(), next = from
  for step in steps {
    if step is :extra {
      added.push(
        (next, Column { id: columns.size + added.size, skipped_by: passers(columns, next) })
      )
    } else {
      next += 1
    }
  }

  // Working from the end moves each column just once.
  var unmoved = columns.size
  columns.grow_by(added.size, Column {})
  while added.pop() is some((before, column)) {
    for at in reverse before..unmoved { columns.swap(at, at + added.size + 1) }
    columns[before + added.size] = column
    unmoved = before
  }
}

// The readings that ran across the gap before `columns[next]`, and so saw no row there. At an end
// of the tape, they're those that reached it.
fn passers(columns: [Column], next: Size) -> List<Size> {
  if columns.is_empty() { return [] }
  after = columns[min(next, columns.size - 1)].voters()
  columns[max(next - 1, 0)].voters().filter(reading => after.has(reading))
}
