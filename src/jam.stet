// Finds where a full reading stopped, if it was cut short. The cheapest alignment can't tell: the
// rest of the tape is skipped in any case, so a row would jump ahead to wherever it matched best.
// Instead the reading is followed from the start, for as long as it differs only by wear.
//
// It may be the earlier readings that were cut short, so the two sides are treated alike.
import ./changes
import ./corridor
import ./drafts
import ./point { Point }
import ./reach { Reach, most_worth, reaches, rows_per_fault }
import ./runs
import ./vote { Column }

const stride = 16      // How many faults to look past, before moving on.
const last_faults = 4  // No rows follow a reading's last faults to make up for them, so these pass.
const sure_rows = 64   // A match of this many rows is no accident.
const short_tail = 16  // To stop this close to the end is no likelier than to drop a few rows.
const run_slack = 64   // The corridor is always wider than this.

const start = Point { column: 0, row: 0 }

// How many columns and rows there are on the part of the tape that both sides reached.
pub fn shared_part(columns: [Column], rows: [u8]) -> Point {
  if columns.is_empty() or rows.is_empty() { return start }

  draft = drafts.with_last_losers(columns)

  // Where rows nearly repeat, a slip can pass for wear. Landmarks see through that, but are slow to
  // find, so they only give a second opinion.
  whole = Point { column: columns.size, row: rows.size }
  if find_stop(draft.rows, rows, start) is none { return whole }
  landmark = corridor.last_sure_landmark(draft.rows, rows)
  stop = find_stop(draft.rows, rows, landmark) else return whole
  draft.end_in_columns(Point {
    column: past_run(draft.rows, stop.column),
    row: past_run(rows, stop.row),
  })
}

// How far a piece and the tape go on together, from an end that both reached. Unlike a full
// reading, a piece is no likelier to stop at the tape's other end than anywhere else. Its last rows
// are laid straight on even if they don't match, so stutters.stet first sets any stutter aside.
pub fn piece_stop(draft: [u8], rows: [u8]) -> Point {
  landmark = corridor.last_sure_landmark(draft, rows)
  followed = follow(draft, rows, landmark, is_piece: true).map(found => found.0) else landmark
  followed.straight_on(draft.size, rows.size)
}

// Inside a run, the alignment is given some slack. It can then have this reading skip the same
// columns as the others, which keeps the vote on the run's length together.
fn past_run(rows: [u8], stop: Size) -> Size {
  to = min(stop + run_slack, rows.size)
  around = rows[max(stop - rows_per_fault, 0)..to]
  if runs.may_be_worn_run(around) { to } else { stop }
}

// Returns none unless one side was cut short.
fn find_stop(draft: [u8], rows: [u8], from: Point) -> Point? {
  (stop, slipped) = try follow(draft, rows, from)
  (longer, stopped_at, repeated) = if stop.row == rows.size {
    (draft, stop.column, -slipped)
  } else {
    (rows, stop.row, slipped)
  }

  tail = longer.size - stopped_at
  if tail == 0 { return none }

  // To drop most of a copy looks like repeating the rest of it, and then stopping a copy early.
  is_copy = ends_as_before(longer, stopped_at)
  if is_copy and tail <= 16 * repeated { return none }

  // A slip shortly before the end leaves too few rows to follow, so match back from there too.
  at_stop = reaches_back(draft[..stop.column], rows[..stop.row])
  at_end = reaches_back(draft, rows)
  fits_end_better = has_burst(at_stop.filter(here => here.rows() < at_end[0].rows()))
    or at_end.any(there => at_stop.any(here => {
      here.rows() < there.rows() and here.faults >= excused_faults(here, there, tail, is_copy)
    }))

  if fits_end_better { none } else { stop }
}

// How many faults the last rows may have where they seem to stop, given their match `there`, at the
// end of the tape. Wear alone makes one copy fit better than another, so copies get the most room.
fn excused_faults(here: Reach, there: Reach, tail: Size, is_copy: Bool) -> Size {
  like_there = if is_copy { 3 * there.faults } else { there.faults }
  if tail <= short_tail {
    like_there
  } else if is_copy {
    like_there + stride
  } else {
    like_there + 1 + here.rows() / rows_per_fault
  }
}

// Whether four of these matches are stopped by faults within five rows.
fn has_burst(found: [Reach]) -> Bool {
  found.size.any_below(
    n => found.get(n + 3) is some(fourth) and fourth.rows() - found[n].rows() < 5
  )
}

// Whether the tape ends with a copy of what comes before row `at`. With many more faults, the match
// could skip the tail, and any tape would be a copy of itself.
fn ends_as_before(tape: [u8], at: Size) -> Bool {
  wanted = min(at, sure_rows)
  reaches(tape[..at].reversed(), tape.reversed(), wanted / rows_per_fault)
    .any(reach => reach.point.column >= wanted)
}

fn reaches_back(draft: [u8], rows: [u8]) -> List<Reach> {
  reaches(draft.reversed(), rows.reversed(), 4 * stride)
}

// Follows both sides until one runs out. Also returns how far long slips moved the draft ahead.
fn follow(draft: [u8], rows: [u8], from: Point, is_piece: Bool = false) -> (Point, Int)? {
  var at = from, slipped = 0
  loop {
    (draft_left, rows_left) = (draft[at.column..], rows[at.row..])
    found = reaches(draft_left, rows_left, stride)
    best = most_worth(found)
    last = found[found.size - 1]
    end = at.plus(last.point)
    if last.runs_out(draft_left, rows_left)
        and last.worth() + last_faults * rows_per_fault >= best.worth()
        and 4 * last.faults <= end.row {
      return (end, slipped)
    }

    if best.worth() > 0 {
      at = at.plus(best.point)
      continue
    }

    past = if is_piece {
      past_piece_slip(draft_left, rows_left)
    } else {
      past_slip(draft_left, rows_left, min(draft_left.size, rows_left.size))
    }

    if past is some(next) {
      at = at.plus(next)
      slipped += next.offset()
    } else {
      // The last rows fit nowhere. A reader may garble some as it jams, but not most of a reading.
      garbled = min(draft_left.size, rows_left.size)
      if garbled >= at.row { return none }
      return (at.plus(Point { column: garbled, row: garbled }), slipped)
    }
  }
}

// Enough has to follow a piece's slip to show that it happened. Otherwise its last few rows could
// give it a say on the whole way to wherever they match.
fn past_piece_slip(draft: [u8], rows: [u8]) -> Point? {
  left = min(changes.count(draft), changes.count(rows))
  past = try past_slip(draft, rows, left)
  passed_over = (changes.count(draft[..past.column]) - changes.count(rows[..past.row])).abs()
  if left >= min(passed_over, changes.enough) { past } else { none }
}

// Gets past rows that only one side has, or that one garbled, to the nearest good match. `left` is
// how many rows there are to go by.
fn past_slip(draft: [u8], rows: [u8], left: Size) -> Point? {
  var wanted = (left / 2).clamp(rows_per_fault, sure_rows)

  // Wear just before the slip may have hidden where it starts, so also look from a bit further on.
  later = min(left / 4, sure_rows / 2)
  var best: Point? = none, far = 1, limit = max(draft.size, rows.size)
  while far < limit {
    for (column, row) in [(far, 0), (0, far), (far, later), (later, far), (far, far)] {
      if min(draft.size - column, rows.size - row) < wanted { continue }

      // A quick look turns most places away.
      (draft_left, rows_left) = (draft[column..], rows[row..])
      if reaches(draft_left, rows_left, 2).all(reach => reach.rows() < rows_per_fault) { continue }
      found = most_worth(reaches(draft_left, rows_left, stride))
      if found.worth() < wanted { continue }

      // In a run, a start that's a little short of the true one passes too, so try a few more.
      best = found.point.plus(Point { column, row })
      wanted = found.worth() + 1
      limit = min(limit, far + stride + 1)
    }

    far += 1
  }

  best
}
