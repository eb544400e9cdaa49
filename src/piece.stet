// A reading of only part of a tape, and how it's laid along the columns once its place is known.
import ./align { Step }
import ./drafts
import ./layout { Layout, OpenEnds }
import ./overlap { Anchors, Overlap }
import ./point { Point }
import ./stutters
import ./vote { Column }

// A flag says that the piece reached that end of the tape.
pub data Piece { rows: List<u8>, from_start: Bool = false, to_end: Bool = false }
  where rows.size > 0

// The ends that it's flagged for, and that another reading has reached.
fn Piece.anchors(self, open: OpenEnds) -> Anchors {
  Anchors { start: @from_start and not open.start, end: @to_end and not open.end }
}

// It lines up from an end, so its contents needn't place it.
pub fn Piece.is_anchored(self, open: OpenEnds) -> Bool { @anchors(open) != Anchors {} }

// Follows the piece from the end that it's flagged for.
pub fn Piece.anchored_overlap(self, columns: [Column]) -> Overlap {
  draft = drafts.with_outer_losers(columns)
  if @from_start {
    stop = stutters.flagged_stop(draft.rows, @rows)
    Overlap { start: Point { column: 0, row: 0 }, end: draft.end_in_columns(stop) }
  } else {
    back = stutters.flagged_stop(draft.rows.reversed(), @rows.reversed())
    stop = Point { column: draft.rows.size, row: @rows.size }.minus(back)
    Overlap {
      start: draft.start_in_columns(stop),
      end: Point { column: columns.size, row: @rows.size },
    }
  }
}

// A piece votes from its first row to its last, and out to an end that it's flagged for. Its rows
// past an open end lengthen the tape, and those past any other get no vote.
pub fn Piece.layout(self, columns: [Column], open: OpenEnds, found: Overlap) -> Layout {
  claim result.from_start == @from_start and result.to_end == @to_end

  // It never votes against a row that lies beyond its own, unless it's flagged for that end.
  claim @from_start or result.steps.first() is not some(:skipped)
  claim @to_end or result.steps.last() is not some(:skipped)

  (overlap, steps) = stutters.take_back(found, columns, @rows, open, @anchors(open))
  var laid = Layout {
    start: Point { column: 0, row: 0 },
    steps: List.filled(overlap.start.row, Step.extra)
      + List.filled(overlap.start.column, Step.skipped)
      + steps
      + List.filled(columns.size - overlap.end.column, Step.skipped)
      + List.filled(@rows.size - overlap.end.row, Step.extra),
    from_start: @from_start,
    to_end: @to_end,
  }

  if not @from_start {
    if not open.start { laid.trim_start(:extra) }
    laid.trim_start(:skipped)
  }

  if not @to_end {
    if not open.end { laid.trim_end(:extra) }
    laid.trim_end(:skipped)
  }

  laid
}
