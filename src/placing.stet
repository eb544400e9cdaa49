// Takes a reread to its verdict. A row of it is *pinned* if all its best fits put that row in the
// same column. The steps are:
// 1. Find its best fits near the stretch that was asked for. It's `no_fit` if over a quarter
//    differs, and `ambiguous` if it fits as well anywhere else, or no row is pinned.
// 2. It's `ambiguous` if it has strayed: it fits the very stretch too, but in another place.
// 3. It votes from its first pinned row to its last, or out to a closed end that it reaches.
// 4. If that takes in a long doubtful run, it votes only between rows that have one place by
//    themselves.
// 5. It's laid straight out to an open end that it reaches.
// 6. If that takes in a row that only one reading passed, its ends are found again, allowing for a
//    slip in that reading.
//
// It's `ambiguous` if step 4 or 6 leaves nothing, and otherwise `counted`. `place` takes the first
// five steps, and `Snapshot.judge` adds the last.
import ./fit { Slot, fits_in_two_places, is_pinned }
import ./layout { OpenEnds }
import ./lineup { Lineup }
import ./matching { agreement, near_to, versions_of }
import ./overlap { Anchors, Overlap }
import ./point { Point }
import ./slips
import ./span { Span }
import ./vote { Lead }

// The shortest end of a reread that's tried by itself.
const min_end_rows = 4

pub type Placement =
  | fits(part: Span, place: Span)  // This part of the reread votes, in those columns.
  | ambiguous                      // It, or an end of it, fits at least as well in another place.
  | no_fit                         // Over a quarter of it differs from the stretch asked for.

// The tape as it stood when a round's rereads were asked for.
pub data Snapshot { versions: List<List<Slot>>, is_lone: List<Bool>, open: OpenEnds }

pub fn Snapshot.of(lineup: Lineup, lead: Lead) -> Snapshot {
  claim result.versions == versions_of(lineup.columns, lead)

  Snapshot {
    versions: versions_of(lineup.columns, lead),
    is_lone: lineup.columns.map(column => column.has_one_voter()),
    open: lineup.open_ends(),
  }
}

// Decides where a reread of the columns `asked` votes, if anywhere.
pub fn Snapshot.judge(self, asked: Span, rows: [u8]) -> Placement {
  claim if fits_in_two_places(@versions, rows) { result is not :fits(_, _) }

  placement = place(@versions, asked, rows, @open)
  if placement is :fits(part, columns) and @is_lone[columns.from..columns.to].has(true) {
    return slips.allow_for(@versions[0], rows, part, columns)
  }

  placement
}

// Places a reread by its best fits. It votes only between the first and last rows that all of
// its best fits put in the same column. So one that stops inside a run of like rows has no say on
// a length that's in doubt.
pub fn place(
  versions: [List<Slot>],
  asked: Span,
  rows: [u8],
  open: OpenEnds = OpenEnds {},
) -> Placement {
  require versions.size > 0, every slots in versions { slots.size == versions[0].size }
  claim if fits_in_two_places(versions, rows) { result is not :fits(_, _) }
  claim if result is :fits(part, columns) {
    (is_pinned(versions, rows, part.from, columns.from) or (asked.from == 0 and columns.from == 0))
      and (is_pinned(versions, rows, part.to - 1, columns.to - 1)
        or (asked.to == versions[0].size and columns.to == asked.to))
  }

  reread = Reread.of(versions, asked, rows, open) catch e {
    return if e is :no_fit { :no_fit } else { :ambiguous }
  }

  pinned = reread.pinned_part() else return :ambiguous
  if reread.has_strayed() { return :ambiguous }
  sure = reread.clear_of_guesses(reread.out_to_closed_ends(pinned)) else return :ambiguous
  voting = reread.out_to_open_ends(sure)
  :fits(
    Span { from: voting.start.row, to: voting.end.row },
    Span { from: voting.start.column, to: voting.end.column },
  )
}

// A reread, with what its best fits come to. It `reaches` an end of the tape if it was asked to,
// and one of those fits does.
type Reread {
  versions: [List<Slot>],
  asked: Span,
  rows: [u8],
  open: OpenEnds,
  near: Span,
  pins: List<Size?>,
  reaches_start: Bool,
  reaches_end: Bool,
}
  claim every row, pin in @pins {
    if pin is some(slot) { is_pinned(@versions, @rows, row, slot) }
  }

  claim if @reaches_start { @asked.from == 0 }
  claim if @reaches_end { @versions.first() is some(slots) and @asked.to == slots.size }

fn Reread.of(versions: [List<Slot>], asked: Span, rows: [u8], open: OpenEnds) -> Reread {
  claim if succeeds {
    result.versions == versions and result.asked == asked and result.rows == rows
  }

  (near, tape_size) = (near_to(versions[0], asked, rows.size), versions[0].size)
  may_pass = OpenEnds {
    start: open.start and near.from == 0,
    end: open.end and near.to == tape_size,
  }

  agreed = agreement(versions, near, rows, may_pass)
  Reread {
    versions,
    asked,
    rows,
    open,
    near,
    pins: agreed.pins,
    reaches_start: asked.from == 0 and agreed.reaches_from,
    reaches_end: asked.to == tape_size and agreed.reaches_to,
  }
}

// Each end of this part is a pinned row, or else an end of the tape that was asked for.
spec fn Reread.may_vote(self, part: Overlap) -> Bool {
  (is_pinned(@versions, @rows, part.start.row, part.start.column)
      or (@asked.from == 0 and part.start.column == 0))
    and (is_pinned(@versions, @rows, part.end.row - 1, part.end.column - 1)
      or (@versions.first() is some(slots)
        and @asked.to == slots.size
        and part.end.column == @asked.to))
}

// Where a pinned row starts.
fn Reread.start_of(self, row: Size) -> Point {
  claim is_pinned(@versions, @rows, result.row, result.column)

  Point { column: @pins[row] else panic("it's pinned"), row }
}

// From the first pinned row to the last.
fn Reread.pinned_part(self) -> Overlap? {
  claim if result is some(part) {
    @may_vote(part) and is_pinned(@versions, @rows, part.start.row, part.start.column)
  }

  first = try @pins.find_where(pin => pin is not none)
  last = @pins.find_last_where(pin => pin is not none) else first
  Overlap { start: @start_of(first), end: @start_of(last).next() }
}

// Whether it fits the stretch that was asked for, but in another place than its best fits. It may
// well differ there, as that's where the tape is in doubt.
fn Reread.has_strayed(self) -> Bool {
  required = @versions[0][@asked.from..@asked.to].count(slot => slot.presence is :required)
  home = near_to(@versions[0], @asked, max(@rows.size - required, 0))
  matching.fits_apart_from(@pins, @versions, home, @rows)
}

// An end of the tape that it reaches is as good as a pinned row, unless that end is open.
fn Reread.anchors(self) -> Anchors {
  Anchors { start: @reaches_start and not @open.start, end: @reaches_end and not @open.end }
}

fn Reread.out_to_closed_ends(self, part: Overlap) -> Overlap {
  claim if @may_vote(part) { @may_vote(result) }

  Overlap {
    start: if @anchors().start { Point { column: 0, row: 0 } } else { part.start },
    end: if @anchors().end { Point { column: @asked.to, row: @rows.size } } else { part.end },
  }
}

// A long doubtful run may be only partly there, which no version allows for. So if the part has
// such a run, an end of it could be pinned in a false copy of its passage. Each end is then moved
// inward, until it has one place by itself.
fn Reread.clear_of_guesses(self, part: Overlap) -> Overlap? {
  claim if @may_vote(part) and result is some(sure) { @may_vote(sure) }

  (from, to) = (part.start.column, part.end.column)
  if @versions.all(slots => slots[from..to] == @versions[0][from..to]) { return part }
  start = if @anchors().start { part.start } else { @start_of(try @first_sure_row()) }
  end = if @anchors().end { part.end } else { @start_of(try @last_sure_row()).next() }
  if start.row < end.row { Overlap { start, end } } else { none }
}

// An early row that the rows up to it would pin by themselves, just as the whole reread does.
fn Reread.first_sure_row(self) -> Size? {
  var size = min_end_rows
  while size < @rows.size {
    if @pins_alone(Span { from: 0, to: size }, size - 1) { return size - 1 }
    size += size / 2
  }

  none
}

// The same for a late row, and the rows from there on.
fn Reread.last_sure_row(self) -> Size? {
  var size = min_end_rows
  while size < @rows.size {
    row = @rows.size - size
    if @pins_alone(Span { from: row, to: @rows.size }, row) { return row }
    size += size / 2
  }

  none
}

fn Reread.pins_alone(self, part: Span, row: Size) -> Bool {
  if @pins[row] is none { return false }
  alone = agreement(@versions, @near, @rows[part.from..part.to]) catch _ { return false }
  alone.pins[row - part.from] == @pins[row]
}

// Nothing beyond an open end can pin the rows beside it, so they could never be put right. A reread
// that reaches such an end is laid straight out to it, if it has the rows.
fn Reread.out_to_open_ends(self, part: Overlap) -> Overlap {
  claim if @may_vote(part) { @may_vote(result) }

  var start = part.start, end = part.end
  if @reaches_start and @can_fill(0, start.column, start.row) {
    start = Point { column: 0, row: start.row - start.column }
  }

  if @reaches_end and @can_fill(end.column, @asked.to, @rows.size - end.row) {
    end = Point { column: @asked.to, row: end.row + @asked.to - end.column }
  }

  Overlap { start, end }
}

// Whether these slots are all surely there, and so many rows would fill them.
fn Reread.can_fill(self, from: Size, to: Size, row_count: Size) -> Bool {
  to - from <= row_count
    and @versions.all(slots => slots[from..to].all(slot => slot.presence is :required))
}
