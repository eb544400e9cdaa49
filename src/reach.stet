// Quick matching of two lists of rows, from their starts. A fault is a row that's changed, dropped
// or added.
import ./point { Point }

pub const rows_per_fault = 8  // Faults that come closer than this aren't wear.

// A match gets to `point` with so many faults.
pub data Reach { point: Point = Point { column: 0, row: 0 }, faults: Size = 0 }

pub fn Reach.rows(self) -> Size { min(@point.column, @point.row) }

// This is negative if there are too many faults for wear.
pub fn Reach.worth(self) -> Int { @rows() - rows_per_fault * @faults }

pub fn Reach.runs_out(self, draft: [u8], rows: [u8]) -> Bool {
  @point.column == draft.size or @point.row == rows.size
}

pub fn most_worth(found: [Reach]) -> Reach {
  found.max_by(reach => reach.worth()) else panic("there's always a match with no faults")
}

// How far the two sides can be matched from their starts with no faults, with one, and so on. The
// list ends early if a side runs out. This is Ukkonen's algorithm.
pub fn reaches(draft: [u8], rows: [u8], max_faults: Size) -> List<Reach> {
  // The most rows that have been matched at each offset, counted from -max_faults - 1.
  var front = List.filled(2 * max_faults + 3, -2), found = List<Reach>()
  front[max_faults + 1] = -1
  for faults in 0..=max_faults {
    var best = Reach {}, lower = -2
    for offset in -faults..=faults {
      at = max_faults + 1 + offset
      var row = max(lower, max(front[at], front[at + 1]) + 1)
      lower = front[at]
      while row < rows.size and row + offset < draft.size and draft[row + offset] == rows[row] {
        row += 1
      }

      front[at] = row
      reach = Reach { point: Point { column: row + offset, row }, faults }
      if offset == -faults or reach.rank(draft, rows) > best.rank(draft, rows) { best = reach }
    }

    found.push(best)
    if best.runs_out(draft, rows) { break }
  }

  found
}

// Of two ways to run out, prefer one that ends in a match, and then the one that slips least.
fn Reach.rank(self, draft: [u8], rows: [u8]) -> (Bool, Int, Int) {
  slip = @point.offset().abs()
  if not @runs_out(draft, rows) { return (false, @rows(), -slip) }
  is_match = @rows() > 0 and draft[@point.column - 1] == rows[@point.row - 1]
  (true, Int(is_match), -slip)
}
