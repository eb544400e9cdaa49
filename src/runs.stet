// A run is a stretch of like rows, such as a blank gap. Wear can break one up, and there are two
// tests for that, since a mistake costs more in one use than in the other:
// - An *odd row* only counts for less toward placing a piece, so any row will do that may be wear.
// - A *stray hole* is overlooked in finding where a run ends, which moves votes. So it has to be a
//   single hole, in a steadier run, that no second reading saw.
import ./reach { rows_per_fault }
import ./span { Span }
import ./vote { Column, holes_apart }

// Both tests look at a window of rows: the one in question, and a few on each side.
const neighbors = 4
const window = 2 * neighbors + 1

// How many rows of the window have to be the run's. The rest are the row in question, and some room
// for more wear or for the run's end.
const run_rows_around_odd_row = window - 3
const run_rows_around_stray_hole = window - 2

// A row of a piece, or a column of the tape, as it's compared with the rest of a run.
pub data Pattern {
  holes: u8,
  unsure_holes: u8 = 0,
  is_confirmed: Bool = false,  // Two readings saw just these holes.
  is_disputed: Bool = false,
  is_voted_out: Bool = false,
}

pub fn Pattern.seen(holes: u8) -> Pattern { Pattern { holes } }

pub fn Pattern.voted(column: Column) -> Pattern {
  holes = column.punched_holes()
  Pattern {
    holes,
    unsure_holes: column.tied_holes(),
    is_confirmed: column.marks.count(mark => mark.row == holes) > 1,
    is_disputed: not column.skipped_by.is_empty(),
    is_voted_out: column.presence().is_lost(),
  }
}

pub fn Pattern.is_like(self, other: Pattern) -> Bool {
  ((@holes ^ other.holes) & ~(@unsure_holes | other.unsure_holes)) == 0
}

// The run around each of these columns.
pub fn around(columns: [Column], places: [Int]) -> List<Span> {
  rows = without_stray_holes(columns.map(column => Pattern.voted(column)))
  places.map(at => Span {
    from: start_of_last(rows[..at + 1]),
    to: rows[at..].find_where(row => not row.is_like(rows[at])).map(count => at + count)
      else rows.size,
  })
}

// Where the run that these end with starts.
pub fn start_of_last(rows: [Pattern]) -> Size {
  rows.find_last_where(row => not row.is_like(rows[rows.size - 1])).map(at => at + 1) else 0
}

// Whether this row differs from the run that goes on just before and just after it.
pub fn is_odd_row(rows: [u8], at: Size) -> Bool {
  require 1 <= at < rows.size

  usual = rows[at - 1]
  rows[at] != usual
    and rows.get(at + 1) == usual
    and rows[max(at - neighbors, 0)..].first_items(window).count(row => row == usual)
      >= run_rows_around_odd_row
}

// Gives each row that has a stray hole its run's holes, and marks that hole as unsure.
pub fn without_stray_holes(rows: [Pattern]) -> List<Pattern> {
  var calm = copy rows
  for at, row in rows {
    if row.is_confirmed { continue }

    // The window is centered on the row, or starts with it. So the run has to go on after it, if
    // any rows do. Near an end of the rows, the window slides inward.
    for from in [at - neighbors, at] {
      near = rows.first_items(max(from, 0) + window).last_items(window)
      usual = near.first_where(it => {
        holes_apart(it.holes, row.holes) == 1
          and near.count(other => other.holes == it.holes) >= run_rows_around_stray_hole
      }) else continue

      calm[at] = Pattern { holes: usual.holes, unsure_holes: usual.holes ^ row.holes }
    }
  }

  calm
}

// Whether these rows may all be one run. Each fault cuts two more parts out of it, and there may be
// one more fault than wear usually makes.
pub fn may_be_worn_run(rows: [u8]) -> Bool {
  rows.chunks_by(row => row).size <= 1 + 2 * (rows.size + rows_per_fault) / rows_per_fault
}
