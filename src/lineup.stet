// The readings of one tape, lined up in columns.
part proofs/lineup

import ./align
import ./layout { Layout, OpenEnds }
import ./point { Point }
import ./vote { Column, Lead, Mark, Parity, is_blank, is_lone, is_suspect }

pub type Lineup {
  pub readonly readings: Map<Size, List<u8>> = Map(),
  pub readonly columns: List<Column> = [],
  ends: Ends = Ends {},
}
  claim every column in @columns { is_sound(column, @readings) }
  claim every column in @columns { not column.marks.is_empty() }
  claim is_sound(@ends.start, @readings) and is_sound(@ends.end, @readings)

// The places just beyond the tape. Those that read from or to its very end are in `skipped_by`.
data Ends { start: Column = Column {}, end: Column = Column {} }

pub spec fn has_row(readings: Map<Size, List<u8>>, mark: Mark) -> Bool {
  readings.get(mark.reading) is some(rows) and mark.at < rows.size and rows[mark.at] == mark.row
}

pub spec fn votes_of(column: Column, reading: Size) -> Int {
  column.marks.count(mark => mark.reading == reading)
    + column.skipped_by.count(other => other == reading)
}

// Each mark is really in its reading. A reading has one vote at most, and none until it's added.
pub spec fn is_sound(column: Column, readings: Map<Size, List<u8>>) -> Bool {
  (every mark in column.marks { has_row(readings, mark) }) and every reading: Size {
    votes_of(column, reading) <= if readings.has(reading) { 1 } else { 0 }
  }
}

spec fn positions_in(column: Column, reading: Size) -> [Int] {
  column.marks.filter(mark => mark.reading == reading).map(mark => Int(mark.at))
}

// The positions in a reading of the rows that it votes with, in the order of the tape.
pub spec fn positions(columns: [Column], reading: Size) -> [Int] {
  columns.flat_map(column => positions_in(column, reading))
}

spec fn votes_throughout(columns: [Column], ends: Ends, reading: Size) -> Bool {
  (every column in columns { votes_of(column, reading) == 1 })
    and votes_of(ends.start, reading) == 1
    and votes_of(ends.end, reading) == 1
}

// The reading votes in every column, and each of its rows is there once, in order.
pub spec fn Lineup.has_whole(self, reading: Size) -> Bool {
  @readings.get(reading) is some(rows)
    and positions(@columns, reading) == range_list(0, rows.size)
    and votes_throughout(@columns, @ends, reading)
}

// Lines up full readings of a tape, which are numbered from 0.
pub fn Lineup.of(readings: [List<u8>]) -> Lineup {
  claim every reading: Size { result.readings.get(reading) == readings.get(reading) }
  claim every reading in 0..readings.size { result.has_whole(reading) }

  var lineup = Lineup {}
  order = typical_first(readings)
  for done, reading in order {
    invariant every other: Size {
      if order[..done].has(other) {
        lineup.readings.get(other) == readings.get(other) and lineup.has_whole(other)
      } else {
        not lineup.readings.has(other)
      }
    }

    rows = readings[reading]
    lineup.add(reading, rows, Layout {
      start: Point { column: 0, row: 0 },
      steps: align.steps_of_full(lineup.columns, rows),
      from_start: true,
      to_end: true,
    })
  }

  lineup
}

// Early readings shape the columns, so those of the most usual length go first. Their contents
// settle the rest, so that the order in which they were supplied can't sway a vote.
fn typical_first(readings: [List<u8>]) -> List<Size> {
  claim every reading: Size { result.has(reading) == (reading < readings.size) }

  lengths = readings.map(rows => rows.size).sorted()
  usual = lengths.get(lengths.size / 2) else return []
  List
    .filled_by(readings.size, reading => Size(reading))
    .sorted_by(reading => ((readings[reading].size - usual).abs(), readings[reading][..]))
}

pub fn Lineup.open_ends(self) -> OpenEnds {
  OpenEnds { start: @ends.start.skipped_by.is_empty(), end: @ends.end.skipped_by.is_empty() }
}

// The column is in the run of blank rows at an open end.
pub spec fn Lineup.is_threading(self, at: Int) -> Bool {
  (@open_ends().start and every other, column in @columns { other > at or is_blank(column) })
    or (@open_ends().end and every other, column in @columns { other < at or is_blank(column) })
}

// The column is suspect, or no second reading has confirmed its row.
pub spec fn Lineup.is_doubtful(self, at: Int, lead: Lead, parity: Parity?) -> Bool {
  @columns.get(at) is some(column)
    and (is_suspect(column, lead, parity) or (is_lone(column) and not @is_threading(at)))
}

// Whether each column is in doubt.
pub fn Lineup.doubtful(self, lead: Lead, parity: Parity?) -> List<Bool> {
  claim result.size == @columns.size
  claim every at, is_in_doubt in result { is_in_doubt == @is_doubtful(at, lead, parity) }

  open = @open_ends()
  from = if open.start {
    @columns.find_where(column => column.has_contents()) else @columns.size
  } else {
    0
  }

  last = if open.end {
    @columns.find_last_where(column => column.has_contents()).map(at => Int(at)) else -1
  } else {
    Int(@columns.size)
  }

  List.filled_by(@columns.size, at => {
    column = @columns[at]
    column.is_in_doubt(lead, parity) or (column.has_one_voter() and from <= at <= last)
  })
}

// Where a column is now, given where it once was. Columns only ever move toward the end.
pub fn Lineup.find(self, id: Size, was_at: Size) -> Size {
  was_at + (@columns[was_at..].find_where(column => column.id == id) else panic("columns are kept"))
}

// The column of each row that a reading votes with.
pub fn Lineup.columns_of(self, reading: Size) -> List<Size> {
  var found = List<Size>()
  for at, column in @columns {
    if column.mark_of(reading) is not none { found.push(at) }
  }

  found
}

// Gives a new reading its votes.
// allow(slow-guard): it goes through the steps anyway
pub fn Lineup.add(edit self, reading: Size, take rows: List<u8>, layout: Layout) {
  require not @readings.has(reading)
  require layout.end().row <= rows.size, layout.end().column <= @columns.size
  claim @readings.get(reading) == old rows
  claim positions(@columns, reading) == range_list(layout.start.row, layout.end().row)
  claim every at, column in @columns {
    votes_of(column, reading) == Int(0 <= at - layout.start.column < layout.steps.size)
  }

  claim if layout.from_start and layout.to_end and columns_in(layout.steps) == old @columns.size {
    votes_throughout(@columns, @ends, reading)
  }

  // The earlier readings keep their rows, and a full one votes in any new column too.
  claim every other: Size {
    other == reading
      or (@readings.get(other) == (old @readings).get(other)
        and positions(@columns, other) == positions(old @columns, other))
  }

  claim every other: Size {
    if (old self).has_whole(other) { @has_whole(other) }
  }

  (start, steps) = (layout.start, layout.steps[..])
  make_room(edit @columns, start.column, steps, @ends, proof_only(@readings))

  spec roomy = @columns
  spec earlier = @readings
  cast_votes(edit @columns, start.column, steps, reading, rows, start.row)
  @readings[reading] = rows
  proof votes_are_added(roomy, @columns, start.column, steps, reading, start.row)
  proof votes_are_sound(
    roomy, @columns, start.column, steps, reading, start.row, earlier, @readings,
  )
  if layout.from_start { @ends.start.skipped_by.push(reading) }
  if layout.to_end { @ends.end.skipped_by.push(reading) }
}

// The readings are the same, and none that was whole has lost a row or a vote.
pub spec fn has_same_rows(before: Lineup, after: Lineup) -> Bool {
  identical(after.readings, before.readings) and every reading: Size {
    if before.has_whole(reading) { after.has_whole(reading) }
  }
}

// Moves a reading's row to another column. It has to have skipped that one, and any between.
pub fn Lineup.move_row(edit self, reading: Size, from: Size, to: Size) {
  claim has_same_rows(old self, self)

  for at in from..to {
    pass_row(edit @columns, reading, at, at + 1, proof_only(@readings))
  }

  for at in reverse to..from {
    pass_row(edit @columns, reading, at + 1, at, proof_only(@readings))
  }
}

// Moves a reading's row to a new column, just before or after its own.
pub fn Lineup.set_apart(edit self, reading: Size, at: Size, is_later: Bool) {
  require at < @columns.size
  claim has_same_rows(old self, self)

  (from, to) = (at + Int(not is_later), at + Int(is_later))
  make_room(edit @columns, to, [align.Step.extra], @ends, proof_only(@readings))
  pass_row(edit @columns, reading, from, to, proof_only(@readings))
}

// Whether a reading votes in this column or, just beyond the columns, reached that end of the tape.
pub fn Lineup.has_passed(self, reading: Size, at: Int) -> Bool {
  column = if at < 0 { @ends.start } else if at < @columns.size { @columns[at] } else { @ends.end }
  column.has_vote_of(reading)
}

// Takes back any vote that a reading has in a column. It can't be one that read the whole tape.
// allow(slow-guard): a column has few votes
pub fn Lineup.withdraw(edit self, reading: Size, at: Size) {
  require not (@has_passed(reading, -1) and @has_passed(reading, @columns.size))
  require at < @columns.size, @columns[at].marks.any(mark => mark.reading != reading)
  claim has_same_rows(old self, self)

  take_vote(edit @columns[at], reading)
}

fn take_vote(edit column: Column, reading: Size) {
  claim column.marks == (old column).marks.filter(mark => mark.reading != reading)
  claim every other: Size {
    votes_of(column, other) == if other == reading { 0 } else { votes_of(old column, other) }
  }

  claim every other: Size {
    other == reading or positions_in(column, other) == positions_in(old column, other)
  }

  spec marks = column.marks
  column.marks.retain(mark => mark.reading != reading)
  prove every other: Size {
    other == reading
      or column.marks.filter(mark => mark.reading == other)
        == marks.filter(mark => mark.reading == other)
  } by {
    other_marks_are_kept(marks, reading, other)
  }

  column.skipped_by.retain(other => other != reading)
}

// Swaps a reading's mark in one column with its skip in the next, or the one before.
fn pass_row(
  edit columns: List<Column>,
  reading: Size,
  from: Size,
  to: Size,
  readings: ProofOnly<Map<Size, List<u8>>>,
) {
  proved require to == from + 1 or to == from - 1
  proved require every column in columns { is_sound(column, readings) }
  require from < columns.size, to < columns.size, columns[from].marks.size > 1
  claim columns.size == old columns.size
  claim every column in columns { is_sound(column, readings) }
  claim every at, column in columns {
    not column.marks.is_empty() or (at != to and (old columns)[at].marks.is_empty())
  }

  claim every other: Size {
    every at, column in columns {
      votes_of(column, other) == votes_of((old columns)[at], other)
    }
  }

  claim every other: Size { positions(columns, other) == positions(old columns, other) }

  spec before = columns
  mark = take_mark(edit columns[from], reading)
  give_mark(edit columns[to], mark)
  prove every other: Size { positions(columns, other) == positions(before, other) } by {
    trading_keeps_positions(before, columns, min(from, to), other)
  }
}

// Turns a reading's mark into a skip.
fn take_mark(edit column: Column, reading: Size) -> Mark {
  proved require votes_of(column, reading) <= 1
  claim result.reading == reading and has_mark_for_skip(old column, column, result)

  at = column.marks.find_where(mark => mark.reading == reading) else panic("it saw a row")
  column.skipped_by.push(reading)
  column.marks.remove(at)
}

fn give_mark(edit column: Column, mark: Mark) {
  proved require votes_of(column, mark.reading) <= 1
  claim has_mark_for_skip(column, old column, mark)

  column.skipped_by.remove(column.skipped_by.find(mark.reading) else panic("it skipped the column"))
  column.marks.push(mark)
}

// Gives a reading a vote for each step, in the columns from `from`. Its first mark is row `first`.
fn cast_votes(
  edit columns: List<Column>,
  from: Size,
  steps: [align.Step],
  reading: Size,
  rows: [u8],
  first: Size,
) {
  proved require from + steps.size <= columns.size
  claim has_cast(old columns, columns, from, steps, reading, first)
  claim every offset, step in steps {
    step is :skipped
      or (columns[from + offset].marks.last() is some(mark) and rows.get(mark.at) == mark.row)
  }

  var at = first
  for offset, step in steps {
    invariant at == first + rows_in(steps[..offset])

    edit column = columns[from + offset]
    if step is :skipped {
      column.skipped_by.push(reading)
    } else {
      column.marks.push(Mark { reading, at, row: rows[at] })
      at += 1
    }
  }
}

// Inserts a column for each extra row, so that the steps match the columns from `from` one to one.
fn make_room(
  edit columns: List<Column>,
  from: Size,
  steps: [align.Step],
  ends: Ends,
  readings: ProofOnly<Map<Size, List<u8>>>,
) {
  proved require every column in columns {
    is_sound(column, readings) and not column.marks.is_empty()
  }

  proved require is_sound(ends.start, readings) and is_sound(ends.end, readings)
  proved require from + columns_in(steps) <= columns.size
  claim columns.size == old columns.size + steps.size - columns_in(steps)
  claim every column in columns { is_sound(column, readings) }
  claim every at, column in columns {
    not column.marks.is_empty() or steps.get(at - from) is some(:extra)
  }

  claim every reading: Size {
    positions(columns, reading) == positions(old columns, reading)
  }

  claim every reading: Size {
    if votes_throughout(old columns, ends, reading) { votes_throughout(columns, ends, reading) }
  }

  var added = List<(Size, Column)>(), next = from
  for offset, step in steps {
    invariant next == from + columns_in(steps[..offset]) and next + added.size == from + offset
    invariant are_in_order(added, next)
    invariant every n, entry in added {
      is_sound(entry.1, readings)
        and entry.1.marks.is_empty()
        and steps.get(entry.0 + n - from) is some(:extra)
    }

    invariant every reading: Size {
      if votes_throughout(columns, ends, reading) {
        every entry in added { votes_of(entry.1, reading) == 1 }
      }
    }

    if step is :extra {
      before = if next == 0 { ends.start } else { columns[next - 1] }
      after = if next == columns.size { ends.end } else { columns[next] }
      added.push(
        (next, Column { id: columns.size + added.size, skipped_by: passers(before, after) })
      )
    } else {
      next += 1
    }
  }

  proof weaving_keeps_columns(columns, added)
  proof weaving_keeps_positions(columns, added)
  weave(edit columns, added)
}

// Puts each added column in front of the one that was at its position.
fn weave(edit columns: List<Column>, take added: List<(Size, Column)>) {
  proved require are_in_order(added, columns.size)
  claim columns == woven(old columns, old added)

  // Working from the end moves each column just once.
  var unmoved = columns.size
  columns.grow_by(added.size, Column {})
  while added.pop() is some((before, column)) {
    invariant are_in_order(added, unmoved) and unmoved + added.size <= columns.size
    invariant woven(columns[..unmoved], added) + columns[unmoved + added.size..]
      == woven(old columns, old added)

    spec start = columns
    for at in reverse before..unmoved {
      invariant every i in 0..at { columns[i] == start[i] }
      invariant every i in at + added.size + 1..columns.size {
        columns[i] == if i <= unmoved + added.size { start[i - added.size - 1] } else { start[i] }
      }

      columns.swap(at, at + added.size + 1)
    }

    columns[before + added.size] = column
    unmoved = before
  }
}

// The readings that ran across the gap between two columns, and so saw no row there.
fn passers(before: Column, after: Column) -> List<Size> {
  claim every reading: Size {
    result.count(other => other == reading)
      == if votes_of(after, reading) > 0 { votes_of(before, reading) } else { 0 }
  }

  earlier = before.voters()
  later = after.voters()
  common = earlier.filter(reading => later.has(reading))
  prove every reading: Size {
    common.count(other => other == reading)
      == if votes_of(after, reading) > 0 { votes_of(before, reading) } else { 0 }
  } by {
    voters_are_counted(before, earlier, reading)
    voters_are_counted(after, later, reading)
  }

  common
}
