// Changes from one row to the next. They're what tells one place on a tape from another.

// It takes this many to place a piece.
pub const enough = 32

pub fn count(rows: [u8]) -> Size {
  var changes: Size = 0
  for at in 1..rows.size {
    if rows[at] != rows[at - 1] { changes += 1 }
  }

  changes
}
