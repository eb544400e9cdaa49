// A reader may repeat a row many times as it jams, which is a *stutter*. Counted as a fault each,
// those rows are no worse laid along the tape that follows, where some match by chance. A piece
// would then vote on rows that it never reached.
//
// A piece's overlap is first found in one of two ways, and each has to allow for that:
// - `flagged_stop` follows a piece from an end of the tape. It sets the piece's last run aside, and
//   gives it only as many rows as the tape has of that run.
// - `locating.locate` places a piece by its contents. Where several ends cost the same, its
//   `Search.straightest` picks one that doesn't spread a stutter. It needs true ends at once, to
//   tell one place from another, and to say which overlap is longest.
//
// Then `take_back` has the last word, as the piece is laid out. It looks at each end again, with a
// whole stutter as one fault. That catches what the others can't: a stutter that has rows after it,
// one that chance matches make cheaper to spread, and an earlier piece's stutter at an open end.
// But it only moves an end if a stutter explains it better than wear does, so otherwise the first
// answer stands.
import ./align { Step }
import ./changes
import ./drafts
import ./jam
import ./layout { OpenEnds }
import ./overlap { Anchors, Overlap }
import ./point { Point }
import ./runs { Pattern }
import ./vote { Column, holes_apart }

const fault = 150      // What a fault costs, where each further row of a stutter costs 1.
const max_tail = 2048  // How far back to look, before the run that a side ends with.
const min_tail = 512   // Among like lines, rows may agree with the wrong copy for a while.
const unreachable = 1 << 60

// How far a piece and the tape go on together, from an end that both reached.
pub fn flagged_stop(draft: [u8], rows: [u8]) -> Point {
  require draft.size > 0, rows.size > 0

  last = rows[rows.size - 1]
  run_start = rows.find_last_where(row => row != last).map(at => at + 1) else 0
  body = rows[..run_start + 1]
  stop = jam.piece_stop(draft, body)

  // The last row's repeats go only as far as the tape has them, give or take a hole.
  repeats = draft[stop.column..].first_items(rows.size - body.size)
  var column = max(stop.column, 1), score = 0, best = 0
  for at, row in repeats {
    score += if holes_apart(row, last) <= 1 { 1 } else { -1 }
    if score > best {
      best = score
      column = stop.column + at + 1
    }
  }

  Point { column, row: if column == draft.size { stop.row + repeats.size } else { rows.size } }
}

// Takes back any end of a piece's overlap that a stutter has carried too far. Also returns its
// steps.
pub fn take_back(
  found: Overlap,
  columns: [Column],
  rows: [u8],
  open: OpenEnds,
  anchors: Anchors,
) -> (Overlap, List<Step>) {
  (tape, piece) = (columns.map(column => Pattern.voted(column)), rows.map(row => Pattern.seen(row)))
  var overlap = found, steps = found.steps(columns, rows)
  if not anchors.end {
    overlap.end = overlap_end(tape, piece, steps, found.end, open.end)
    if overlap.end != found.end { steps = overlap.steps(columns, rows) }
  }

  if not anchors.start {
    far = Point { column: tape.size, row: piece.size }
    back = overlap_end(
      tape.reversed(),
      piece.reversed(),
      steps.reversed(),
      far.minus(found.start),
      open.start,
    )
    overlap.start = far.minus(back)
    if overlap.start != found.start { steps = overlap.steps(columns, rows) }
  }

  (overlap, steps)
}

// Where the overlap really ends, given the steps that lead to `end`. At an open end it may be an
// earlier piece that stuttered, so there the two sides are treated alike.
fn overlap_end(
  tape: [Pattern],
  piece: [Pattern],
  steps: [Step],
  end: Point,
  is_open: Bool,
) -> Point {
  (tape_run, piece_run) = (runs.start_of_last(tape), runs.start_of_last(piece))

  // Go back to where the two surely agree. Disputed rows that the piece skips play no part.
  var from = end, is_skipped = List<Bool>(), agreed = 0, has_faults = false
  for step in reverse steps {
    back = min(min(end.column, tape_run) - from.column, min(end.row, piece_run) - from.row)
    if (agreed >= changes.enough and back >= min_tail) or back >= max_tail { break }
    if step is not :extra { from.column -= 1 }
    if step is not :skipped { from.row -= 1 }
    if step is not :extra { is_skipped.push(step is :skipped) }
    if step is :skipped and tape[from.column].is_disputed { continue }
    if step is :paired and tape[from.column].is_like(piece[from.row]) {
      agreed += Int(from.row > 0 and piece[from.row - 1] != piece[from.row])
    } else {
      (agreed, has_faults) = (0, true)
    }
  }

  if not has_faults { return end }
  draft = drafts.along_overlap(tape, from.column, is_skipped.reversed())
  so_far = Point { column: draft.rows_before(end.column), row: end.row - from.row }

  var columns = Tail.of(draft.rows, may_have_jammed: is_open)
  if not is_open and end.column < tape.size { columns.may_run_out = false }
  rows = Tail.of(piece[from.row..], may_have_jammed: true)
  found = endings(columns, rows)
  best = found.min_by(it => (it.cost, it.point != so_far, -(it.point.column + it.point.row)))
    else return end
  if best.point == so_far { return end }
  if endings(columns.steady(), rows.steady()).any(it => it.cost <= best.cost) { return end }

  // A tail that was cut short runs out at the very end of its side.
  column = if best.point.column == columns.rows.size { draft.rows.size } else { best.point.column }
  row = if best.point.row == rows.rows.size { piece.size } else { from.row + best.point.row }
  if column == 0 { return Point { column: from.column, row } }
  draft.end_in_columns(Point { column, row })
}

// The last rows of the tape or the piece, and what it costs if the other side lacks each one: as
// the first of a slip, and after the row before. A long tail is cut short, and then can only run
// out if that was in its last run.
data Tail { rows: List<Pattern>, opening: List<Int>, going_on: List<Int>, may_run_out: Bool }

fn Tail.of(all: [Pattern], may_have_jammed: Bool) -> Tail {
  calm = runs.without_stray_holes(all)
  run = runs.start_of_last(calm)
  var tail = Tail {
    rows: calm.first_items(2 * max_tail),
    opening: [],
    going_on: [],
    may_run_out: run < 2 * max_tail,
  }.steady()

  for at in 1..tail.rows.size {
    if at > run and may_have_jammed {
      (tail.opening[at], tail.going_on[at]) = (0, 0)
    } else if calm[at].is_like(calm[at - 1]) {
      tail.going_on[at] = 1
    }
  }

  tail
}

// The same tail, if the reader never stutters.
fn Tail.steady(self) -> Tail {
  costs = List.filled(@rows.size, fault)
  Tail { ..self, opening: costs, going_on: costs }
}

data Ending { point: Point, cost: Int }

// The least cost of each way for one side to run out. This is Gotoh's algorithm.
fn endings(tape: Tail, piece: Tail) -> List<Ending> {
  var best = List.filled(piece.rows.size + 1, unreachable), skipping = copy best
  var found = List<Ending>()
  for i in 0..=tape.rows.size {
    var diagonal = unreachable, adding = unreachable
    for j in 0..=piece.rows.size {
      var paired = if i == 0 and j == 0 { 0 } else { unreachable }
      if i > 0 {
        skipping[j] = min(best[j] + tape.opening[i - 1], skipping[j] + tape.going_on[i - 1])
      }

      if j > 0 {
        adding = min(best[j - 1] + piece.opening[j - 1], adding + piece.going_on[j - 1])
      }

      if i > 0 and j > 0 {
        paired = diagonal + (if tape.rows[i - 1].is_like(piece.rows[j - 1]) { 0 } else { fault })
      }

      diagonal = best[j]
      best[j] = min(paired, min(skipping[j], adding))
      if (j == piece.rows.size and piece.may_run_out)
          or (i == tape.rows.size and tape.may_run_out) {
        found.push(Ending { point: Point { column: i, row: j }, cost: best[j] })
      }
    }
  }

  found
}
