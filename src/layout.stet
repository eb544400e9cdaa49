// Where a reading's votes go.
import ./align { Step }
import ./point { Point }

// The ends of the tape that no reading has reached.
pub data OpenEnds { start: Bool = false, end: Bool = false }

// The reading has a vote for each step from `start`. It has a say beyond the first or the last
// column only if it was read from or to that end, since one that just stopped there might have gone
// on.
pub data Layout { start: Point, steps: List<Step>, from_start: Bool, to_end: Bool }

pub fn Layout.end(self) -> Point {
  Point {
    column: @start.column + @steps.count(step => step is not :extra),
    row: @start.row + @steps.count(step => step is not :skipped),
  }
}

// Leaves off any steps of this kind that come first.
pub fn Layout.trim_start(edit self, kind: Step) {
  count = @steps.find_where(step => step != kind) else @steps.size
  if kind is not :extra { @start.column += count }
  if kind is not :skipped { @start.row += count }
  @steps.remove_range(0, count)
}

pub fn Layout.trim_end(edit self, kind: Step) {
  while @steps.last() == kind { _ = @steps.pop() }
}
