fn column_of(rows: [u8], skips: Size = 0) -> Column {
  Column {
    marks: List.filled_by(rows.size, reading => Mark { reading, at: 0, row: rows[reading] }),
    skipped_by: List.filled_by(skips, n => rows.size + n),
  }
}

test "each hole is voted on by itself" { expect column_of([0b110, 0b101, 0b011]).byte() == 0b111 }

test "a tied hole leaves no byte, but the other holes are still decided" {
  column = column_of([0b1001, 0b0011])
  expect column.byte() is none
  expect column.tied_holes() == 0b1010
  expect column.punched_holes() == 0b0001
}

test "a tie on whether the row is there leaves no byte" {
  expect column_of([7, 7], skips: 2).byte() is none
  expect column_of([7, 7], skips: 1).byte() == 7
}

test "a reading that skipped the row has no say on its holes" {
  expect column_of([1, 1, 0], skips: 2).byte() == 1
}
