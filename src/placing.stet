// Decides whether a reread gets a vote, and where.
import ./fit { Slot, fits_in_two_places, is_pinned }
import ./layout { OpenEnds }
import ./matching { agreement, near_to }
import ./span { Span }

// The shortest end of a reread that's tried by itself.
const min_anchor_rows = 4

pub type Placement =
  | fits(part: Span, place: Span)  // This part of the reread votes, in those columns.
  | ambiguous                      // It, or an end of it, fits at least as well in another place.
  | no_fit                         // Over a quarter of it differs from the stretch asked for.

// Places a reread of the columns `asked`. It votes only between the first and last rows that all of
// its best fits put in the same column. So one that stops inside a run of like rows has no say on
// a length that's in doubt.
pub fn place(
  versions: [List<Slot>],
  asked: Span,
  rows: [u8],
  open: OpenEnds = OpenEnds {},
) -> Placement {
  require versions.size > 0, every slots in versions { slots.size == versions[0].size }
  claim if fits_in_two_places(versions, rows) { result is not :fits(_, _) }
  claim if result is :fits(part, columns) {
    (is_pinned(versions, rows, part.from, columns.from) or (asked.from == 0 and columns.from == 0))
      and (is_pinned(versions, rows, part.to - 1, columns.to - 1)
        or (asked.to == versions[0].size and columns.to == asked.to))
  }

  near = near_to(versions[0], asked, rows.size)
  may_pass = OpenEnds {
    start: open.start and near.from == 0,
    end: open.end and near.to == versions[0].size,
  }

  agreed = agreement(versions, near, rows, may_pass) catch e {
    return if e is :no_fit { :no_fit } else { :ambiguous }
  }

  pins = agreed.pins
  var first = pins.find_where(pin => pin is not none) else return :ambiguous
  var last = pins.find_last_where(pin => pin is not none) else first
  if has_strayed(versions, asked, rows, pins) { return :ambiguous }

  // An end of the tape is as good as a pinned row, if the reread was to be read from or to there.
  reaches_start = asked.from == 0 and agreed.reaches_from
  reaches_end = asked.to == versions[0].size and agreed.reaches_to
  start: Size? = if reaches_start and not open.start { 0 } else { none }
  end: Size? = if reaches_end and not open.end { asked.to } else { none }

  // A long doubtful run may be only partly there, which no version allows for. So an end of the
  // reread could be pinned in a false copy of its passage, and has to have one place by itself.
  if has_guesses(versions, start else agreed.slot(first), end else agreed.slot(last) + 1) {
    if start is none {
      first = first_anchor(versions, near, rows, pins) else return :ambiguous
    }

    if end is none {
      last = last_anchor(versions, near, rows, pins) else return :ambiguous
    }

    if start is none and end is none and first > last { return :ambiguous }
  }

  // Nothing beyond an open end can pin the rows beside it, so they could never be put right. A
  // reread is laid straight out to such an end, if it has the rows.
  (from, to) = (agreed.slot(first), agreed.slot(last) + 1)
  earlier = if reaches_start and can_fill(versions, 0, from, first) { from } else { 0 }
  later = if reaches_end and can_fill(versions, to, asked.to, rows.size - last - 1) {
    asked.to - to
  } else {
    0
  }

  :fits(
    Span {
      from: if start is none { first - earlier } else { 0 },
      to: if end is none { last + 1 + later } else { rows.size },
    },
    Span { from: start else (from - earlier), to: end else (to + later) },
  )
}

// Whether the reread fits the stretch that was asked for, but in another place than its best fits.
// It may well differ there, as that's where the tape is in doubt.
fn has_strayed(versions: [List<Slot>], asked: Span, rows: [u8], pins: [Size?]) -> Bool {
  required = versions[0][asked.from..asked.to].count(slot => slot.presence is :required)
  home = near_to(versions[0], asked, max(rows.size - required, 0))
  matching.fits_apart_from(pins, versions, home, rows)
}

// Whether these slots are all surely there, and so many rows would fill them.
fn can_fill(versions: [List<Slot>], from: Size, to: Size, row_count: Size) -> Bool {
  to - from <= row_count
    and versions.all(slots => slots[from..to].all(slot => slot.presence is :required))
}

// Whether some of these slots belong to a long doubtful run.
fn has_guesses(versions: [List<Slot>], from: Size, to: Size) -> Bool {
  versions.any(slots => slots[from..to] != versions[0][from..to])
}

// An early row that the rows up to it would pin by themselves, just as the whole reread does.
fn first_anchor(versions: [List<Slot>], near: Span, rows: [u8], pins: [Size?]) -> Size? {
  var size = min_anchor_rows
  while size < rows.size {
    if pins_alone(versions, near, rows[..size], size - 1, pins[size - 1]) { return size - 1 }
    size += size / 2
  }

  none
}

// The same for a late row, and the rows from there on.
fn last_anchor(versions: [List<Slot>], near: Span, rows: [u8], pins: [Size?]) -> Size? {
  var size = min_anchor_rows
  while size < rows.size {
    row = rows.size - size
    if pins_alone(versions, near, rows[row..], 0, pins[row]) { return row }
    size += size / 2
  }

  none
}

fn pins_alone(versions: [List<Slot>], near: Span, piece: [u8], row: Size, pin: Size?) -> Bool {
  pin is not none and (agreement(versions, near, piece) catch _ { return false }).pins[row] == pin
}
