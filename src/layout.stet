// Where a reading's votes go.
import ./align { Step }
import ./corridor { Point }

// The reading has a vote for each step from `start`. It has a say beyond the first or the last
// column only if it was read from or to that end, since one that just stopped there might have gone
// on.
pub data Layout { start: Point, steps: List<Step>, from_start: Bool, to_end: Bool }

pub fn Layout.end(self) -> Point {
  Point {
    column: @start.column + @steps.count(step => step is not :extra),
    row: @start.row + @steps.count(step => step is not :skipped),
  }
}
