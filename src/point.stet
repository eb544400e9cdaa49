// How far the tape and a reading have been lined up: the first `column` columns with the first
// `row` rows. It's also a cell of the table that an alignment fills in.
pub data Point { column: Size, row: Size }

pub fn Point.offset(self) -> Int { @column - @row }

pub fn Point.plus(self, other: Point) -> Point {
  Point { column: @column + other.column, row: @row + other.row }
}

pub fn Point.minus(self, other: Point) -> Point {
  Point { column: @column - other.column, row: @row - other.row }
}

// Pairs one more column with a row.
pub fn Point.next(self) -> Point { Point { column: @column + 1, row: @row + 1 } }

// Pairs each further column with a row, until one of them runs out.
pub fn Point.straight_on(self, column_count: Size, row_count: Size) -> Point {
  count = min(column_count - @column, row_count - @row)
  @plus(Point { column: count, row: count })
}
