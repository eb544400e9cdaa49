fn column_of(rows: [u8], skips: Size = 0) -> Column {
  Column {
    marks: List.filled_by(rows.size, reading => Mark { reading, at: 0, row: rows[reading] }),
    skipped_by: List.filled_by(skips, n => rows.size + n),
  }
}

test "each hole is voted on by itself" { expect column_of([0b110, 0b101, 0b011]).byte() == 0b111 }

test "a tied hole leaves no byte, but the other holes are still decided" {
  column = column_of([0b1001, 0b0011])
  expect column.byte() is none
  expect column.tied_holes() == 0b1010
  expect column.punched_holes() == 0b0001
}

test "a tie on whether the row is there leaves no byte" {
  expect column_of([7, 7], skips: 2).byte() is none
  expect column_of([7, 7], skips: 1).byte() == 7
}

test "a reading that skipped the row has no say on its holes" {
  expect column_of([1, 1, 0], skips: 2).byte() == 1
}

test "the wrong parity is in doubt, even if every reading agrees" {
  (row, right, wrong) =
    each((u8(0x81), Parity.even, Parity.odd), (u8(0x80), Parity.odd, Parity.even))
  (column, lead) = (column_of([row, row, row]), Lead(each(1, 8)))
  expect column.is_in_doubt(lead, wrong)
  expect not column.is_in_doubt(lead, right) and not column.is_in_doubt(lead, none)
}

test "the right parity settles a narrow vote on a hole, if all its dissent has the wrong parity" {
  column = column_of(each([u8(3), 3, 1], [u8(1), 2, 7]))
  expect column.is_in_doubt(2, none) and not column.is_in_doubt(each(2, 8), :even)
}

test "with dissent that's blank or has the right parity, a row goes by its votes" {
  (column, parity) = each(
    (column_of([3, 3, 5]), Parity.even),
    (column_of([3, 3, 0]), Parity.even),
    (column_of([1, 1, 0]), Parity.odd),
    (column_of([3, 3, 3, 1, 5]), Parity.even),
    (column_of([3, 3, 3, 3, 5], skips: 3), Parity.even),
  )
  for lead in 1..=8 {
    expect column.is_in_doubt(lead, parity) == column.is_in_doubt(lead, none)
  }
}

test "the right parity settles a row that's kept by two votes, but not by one" {
  expect column_of([3, 3, 3], skips: 1).is_in_doubt(8, none)
  expect not column_of([3, 3, 3], skips: 1).is_in_doubt(8, :even)
  expect column_of([3, 3], skips: 1).is_in_doubt(each(1, 8), :even)
}

test "parity says nothing of a row that's blank, uncertain or voted out" {
  column = each(
    column_of([0, 0]),
    column_of([0, 0, 1]),
    column_of([3, 7]),
    column_of([3], skips: 1),
    column_of([3], skips: 2),
    column_of([3], skips: 3),
  )
  for lead in [Lead(1), 2, 8] {
    for parity in Parity.all {
      expect column.is_in_doubt(lead, parity) == column.is_in_doubt(lead, none)
    }
  }
}
