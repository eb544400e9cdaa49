// The part of the tape that a piece or a reread shares with the columns.
import ./align { Step }
import ./point { Point }
import ./vote { Column }

// The columns and rows from `start` up to `end` are the same part of the tape.
pub data Overlap { start: Point, end: Point }

pub fn Overlap.row_count(self) -> Int { @end.row - @start.row }

pub fn Overlap.steps(self, columns: [Column], rows: [u8]) -> List<Step> {
  align.steps(columns[@start.column..@end.column], rows[@start.row..@end.row], may_stop: true)
}

// The ends of an overlap that are fixed, because it's known to reach that end of the tape.
pub data Anchors { start: Bool = false, end: Bool = false }
