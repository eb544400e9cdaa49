// Changes from one row to the next. They're what tells one place on a tape from another.

// It takes this many to place a piece.
pub const enough = 32

pub fn count(rows: [u8]) -> Size {
  var changes: Size = 0
  for at in 1..rows.size {
    if rows[at] != rows[at - 1] { changes += 1 }
  }

  changes
}

// A stray is one odd row in a run.
pub type Totals {
  changes: List<Int> = [0],  // how many there are up to each row
  strays: List<Int> = [0],   // likewise
  firm: List<Size> = [],     // the rows that differ from the one before, where neither is a stray
}

pub fn Totals.of(rows: [u8]) -> Totals {
  var totals = Totals {}, follows_stray = false
  for at in 1..rows.size {
    before = rows[at - 1]
    is_change = rows[at] != before
    is_stray = is_change
      and rows.get(at + 1) == before
      and rows[max(at - 4, 0)..].first_items(9).count(row => row == before) >= 6
    totals.changes.push(totals.changes[at - 1] + Int(is_change))
    totals.strays.push(totals.strays[at - 1] + Int(is_stray))
    if is_change and not is_stray and not follows_stray { totals.firm.push(at) }
    follows_stray = is_stray
  }

  totals
}

// The changes among these rows that count for a fit with so many faults. Strays that may be those
// very faults don't, or a long worn leader would fit a long worn trailer. There are no changes
// beyond the ends.
pub fn Totals.between(self, from: Int, to: Int, faults: Int) -> Int {
  (first, last) = (max(from, 0), min(to, @changes.size) - 1)
  if last <= first { return 0 }
  @changes[last] - @changes[first] - 2 * min(@strays[last] - @strays[first], faults)
}

// The same for the first rows, less those that have no change of `other` across from them. That
// lies between `least_offset` and `most_offset` rows further on.
pub fn Totals.shared(
  self,
  other: Totals,
  row_count: Size,
  least_offset: Int,
  most_offset: Int,
  faults: Int,
) -> Int {
  var total = @between(0, row_count, faults)
  var next = other.firm.partition_point(at => at < least_offset)
  for row in @firm {
    if row >= row_count { break }
    while other.firm.get(next) is some(at) and at < row + least_offset { next += 1 }
    if other.firm.get(next) is some(at) and at <= row + most_offset {
      next += 1
    } else {
      total -= 1
    }
  }

  total
}
