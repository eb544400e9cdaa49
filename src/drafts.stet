// A *draft* is the tape without rows that lost their votes, so that a reading can be matched
// against it row for row. A losing row is usually one reading's slip, and would put the match out
// of step. Each kind of draft below says which losers it keeps all the same, and why.
import ./fit { Slot }
import ./point { Point }
import ./runs { Pattern }
import ./span { Span }
import ./vote { Column }

pub type Draft<T> { pub readonly rows: List<T>, column_of: List<Size> }

// Keeps each of these columns that `row_in` gives a row for.
inline fn draft_of<T>(columns: Span, row_in: fn(Size) -> T?) -> Draft<T> {
  var rows = List<T>(), column_of = List<Size>()
  for at in columns.from..columns.to {
    rows.push(row_in(at) else continue)
    column_of.push(at)
  }

  Draft { rows, column_of }
}

// Takes the point where a match with the draft starts, and returns it among the columns. Any that
// were left out just there stay outside the match.
pub fn Draft.start_in_columns(self, start: Point) -> Point {
  if start.column == @rows.size { return @end_in_columns(start) }
  Point { column: @column_of[start.column], row: start.row }
}

// The same for the point where a match ends.
pub fn Draft.end_in_columns(self, end: Point) -> Point {
  column = if end.column == 0 { @column_of[0] } else { @column_of[end.column - 1] + 1 }
  Point { column, row: end.row }
}

// How many of the draft's rows come before this column.
pub fn Draft.rows_before(self, column: Size) -> Size {
  @column_of.partition_point(at => at < column)
}

// For finding landmarks. It keeps no losers, since the corridor runs to the last column whether or
// not there are landmarks on the way.
pub fn as_voted(columns: [Column]) -> Draft<u8> {
  without_losers_between(columns, -1, columns.size)
}

// For finding where a full reading stopped. Past the last row that won its vote, the losers may be
// the only readings that got so far, so it keeps those. Every full reading began at the start, so
// the losers there really did slip.
pub fn with_last_losers(columns: [Column]) -> Draft<u8> {
  without_losers_between(columns, -1, last_winner(columns))
}

// For following a flagged piece. That may go backward, so the losers are kept at both ends.
pub fn with_outer_losers(columns: [Column]) -> Draft<u8> {
  first_winner = columns.find_where(column => not column.presence().is_lost()) else 0
  without_losers_between(columns, first_winner, last_winner(columns))
}

fn last_winner(columns: [Column]) -> Size {
  columns.find_last_where(column => not column.presence().is_lost()) else 0
}

fn without_losers_between(columns: [Column], after: Int, before: Int) -> Draft<u8> {
  draft_of(Span { from: 0, to: columns.size }, at => {
    if after < at < before and columns[at].presence().is_lost() { return none }
    some(columns[at].punched_holes())
  })
}

// For placing a piece or a reread by its contents, within part of a version of the tape. It keeps
// the rows that only narrowly lost, which are optional, since what's in doubt mustn't count for or
// against a place.
pub fn of_version(slots: [Slot], within: Span) -> Draft<Slot> {
  draft_of(within, at => if slots[at].presence is :absent { none } else { some(slots[at]) })
}

// For looking again at the end of a piece's overlap. `is_skipped` says which of the overlap's last
// columns the piece skips, starting at column `from`. There the draft goes by the piece, and keeps
// a disputed row just if the piece has it too, so that no dispute counts as the piece's fault.
// Beyond the overlap it goes by the votes.
pub fn along_overlap(tape: [Pattern], from: Size, is_skipped: [Bool]) -> Draft<Pattern> {
  draft_of(Span { from, to: tape.size }, at => {
    is_left_out = if is_skipped.get(at - from) is some(skips) {
      skips and tape[at].is_disputed
    } else {
      tape[at].is_voted_out
    }

    if is_left_out { none } else { some(tape[at]) }
  })
}
