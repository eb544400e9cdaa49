// Changes from one row to the next. They're what tells one place on a tape from another.
import ./runs

// It takes this many to place a piece.
pub const enough = 32

pub fn count(rows: [u8]) -> Size {
  var changes: Size = 0
  for at in 1..rows.size {
    if rows[at] != rows[at - 1] { changes += 1 }
  }

  changes
}

// Running counts of some rows' changes, and of their odd rows, which runs.stet defines.
pub type Totals {
  changes: List<Int> = [0],   // how many there are up to each row
  odd_rows: List<Int> = [0],  // likewise
  firm: List<Size> = [],      // the rows that differ from the one before, where neither is odd
}

pub fn Totals.of(rows: [u8]) -> Totals {
  var totals = Totals {}, follows_odd = false
  for at in 1..rows.size {
    is_change = rows[at] != rows[at - 1]
    is_odd = runs.is_odd_row(rows, at)
    totals.changes.push(totals.changes[at - 1] + Int(is_change))
    totals.odd_rows.push(totals.odd_rows[at - 1] + Int(is_odd))
    if is_change and not is_odd and not follows_odd { totals.firm.push(at) }
    follows_odd = is_odd
  }

  totals
}

// The changes among these rows that count for a fit with so many faults. Odd rows that may be those
// very faults don't, or a long worn leader would fit a long worn trailer. There are no changes
// beyond the ends.
pub fn Totals.between(self, from: Int, to: Int, faults: Int) -> Int {
  (first, last) = (max(from, 0), min(to, @changes.size) - 1)
  if last <= first { return 0 }
  @changes[last] - @changes[first] - 2 * min(@odd_rows[last] - @odd_rows[first], faults)
}

// The same for the first rows, less those that have no change of `other` across from them. That
// lies between `least_offset` and `most_offset` rows further on.
pub fn Totals.shared(
  self,
  other: Totals,
  row_count: Size,
  least_offset: Int,
  most_offset: Int,
  faults: Int,
) -> Int {
  var total = @between(0, row_count, faults)
  var next = other.firm.partition_point(at => at < least_offset)
  for row in @firm {
    if row >= row_count { break }
    while other.firm.get(next) is some(at) and at < row + least_offset { next += 1 }
    if other.firm.get(next) is some(at) and at <= row + most_offset {
      next += 1
    } else {
      total -= 1
    }
  }

  total
}
