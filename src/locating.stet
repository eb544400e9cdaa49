// Decides where on the tape a piece belongs, by its contents alone. Unlike a reread, it may be
// anywhere, or hang over an end, and any second place rules it out, even one that fits less well.
import ./changes { Totals, enough }
import ./drafts { Draft }
import ./edges
import ./fit { Slot }
import ./layout { OpenEnds }
import ./matching
import ./overlap { Overlap }
import ./point { Point }
import ./reach { rows_per_fault }
import ./span { Span }
import ./vote { Column, holes_apart }

const max_straight = 512  // A longer match says no more about where a fit ends.
const samples = 4         // Of many ends that tie, the first is tried and this many more.
const drift = 8           // How far wear is taken to move a fit off the line between its ends.

pub type Location = fits(Overlap) | ambiguous | no_fit

pub fn locate(columns: [Column], open: OpenEnds, rows: [u8]) -> Location {
  search = Search.of(columns, open, rows)
  var candidates = List<Candidate>()

  // The call's lead only says what to ask about, so it has no bearing on this.
  for slots in matching.versions_of(columns, 1) {
    tape = Tape.of(slots)
    for end in search.likely_ends(tape) {
      found = search.candidate_ending(tape, end) else continue
      if candidates.any(other => are_apart(columns, rows, other.overlap, found.overlap)) {
        return :ambiguous
      }

      candidates.push(found)
    }
  }

  best = candidates.min_by(it => (it.faults, -it.straight)) else return :no_fit
  :fits(best.overlap)
}

// Whether the two put no row in the same column.
fn are_apart(columns: [Column], rows: [u8], one: Overlap, other: Overlap) -> Bool {
  if one.start == other.start or one.end == other.end { return false }
  (first, second) = (columns_by_row(columns, rows, one), columns_by_row(columns, rows, other))
  rows.size.all_below(row => first[row] is none or first[row] != second[row])
}

fn columns_by_row(columns: [Column], rows: [u8], overlap: Overlap) -> List<Size?> {
  var found: List<Size?> = List.filled(rows.size, none), at = overlap.start
  for step in overlap.steps(columns, rows) {
    if step is :paired { found[at.row] = at.column }
    if step is not :extra { at.column += 1 }
    if step is not :skipped { at.row += 1 }
  }

  found
}

// One version of the tape, without the rows that it lacks.
data Tape { draft: Draft<Slot>, backward: List<Slot>, totals: Totals, optional: Size }

fn Tape.of(version: [Slot]) -> Tape {
  draft = drafts.of_version(version, Span { from: 0, to: version.size })
  Tape {
    backward: draft.rows.reversed(),
    totals: Totals.of(draft.rows.map(slot => slot.holes)),
    optional: draft.rows.count(slot => slot.presence is :optional),
    draft,
  }
}

// Where a fit may end, among a version's slots. A slip may save a fault by chance, and leave an
// overlap that's just too short. So either the end or the start needn't be the cheapest, but if
// that went for both, any overlap could be made longer than it is.
data End { point: Point, faults: Size, is_cheapest: Bool }

// A place where the piece fits. `straight` is how many rows match with no slip, from its two ends
// inward.
data Candidate { overlap: Overlap, faults: Size, straight: Int }

type Search {
  open: OpenEnds,
  voted: List<u8?>,  // each column's row, unless it was voted out
  rows: [u8],
  backward: List<u8>,
  totals: Totals,
}

fn Search.of(columns: [Column], open: OpenEnds, rows: [u8]) -> Search {
  voted = columns.map(column => {
    if column.presence().is_lost() { none } else { some(column.punched_holes()) }
  })

  Search { open, voted, rows, backward: rows.reversed(), totals: Totals.of(rows) }
}

// The ends that pass a quick look, and have fewer faults than any neighbor that does.
fn Search.likely_ends(self, tape: Tape) -> List<End> {
  slots = tape.draft.rows[..]
  limit = min(slots.size, @rows.size) / rows_per_fault
  start: edges.Start = if @open.start { :open_end } else { :closed_end }
  all = edges.faults(slots, @rows, start, @open.end, limit)
  costs = List.filled_by(all.size, number => {
    end = edges.cell(number, slots.size, @rows.size)
    if @may_end(tape, end, all[number]) { all[number] } else { limit + 1 }
  })

  var ends = List<End>(), to = 0
  for level in costs.chunks_by(cost => cost) {
    (from, faults) = (to, level[0])
    to += level.size
    (before, after) = (max(from - 1, 0), min(to + 1, costs.size))
    if faults > limit or costs[before..after].min() != faults { continue }

    is_cheapest = all[before..after].min() == faults
    points = List.filled_by(level.size, at => edges.cell(from + at, slots.size, @rows.size))
    ends.push(End { point: @straightest(tape, points, :end), faults, is_cheapest })

    // Where a few rows repeat over and over, ends that tie may belong to different places.
    for sample in 0..=samples {
      end = End { point: points[(points.size - 1) * sample / samples], faults, is_cheapest }
      if not ends.last_items(samples + 1).has(end) { ends.push(end) }
    }
  }

  ends
}

// Whether the longest overlap that could end here would do.
fn Search.may_end(self, tape: Tape, end: Point, faults: Int) -> Bool {
  size = min(end.column, end.row)
  faults * rows_per_fault <= size
    and @totals.between(end.row - size - faults, end.row, faults) >= enough
    and tape.totals.between(end.column - size - faults - tape.optional, end.column, faults)
      >= enough
}

fn Search.will_do(self, tape: Tape, start: Point, end: Point, faults: Int) -> Bool {
  faults * rows_per_fault <= min(end.column - start.column, end.row - start.row)
    and @totals.between(start.row, end.row, faults) >= enough
    and tape.totals.between(start.column, end.column, faults) >= enough
}

// Works back to where the fit starts, if its overlap will do.
fn Search.start_for(self, tape: Tape, ending: End) -> Point? {
  end = ending.point
  limit = ending.faults + Int(ending.is_cheapest)
  (slots, rows) = (tape.backward.last_items(end.column), @backward.last_items(end.row))
  hanging = if @open.end { 0 } else { @rows[end.row..].count(row => row != 0) }
  var cheapest = List<Point>(), will_do = false
  for number, cost in edges.faults(slots, rows, :corner, @open.start, limit) {
    faults = cost + hanging
    if faults > limit { continue }
    back = edges.cell(number, end.column, end.row)
    start = Point { column: end.column - back.column, row: end.row - back.row }
    if faults == ending.faults { cheapest.push(start) }
    if @will_do(tape, start, end, faults) { will_do = true }
  }

  if will_do { @straightest(tape, cheapest, :start) } else { none }
}

// Where nearly all rows are blank, a piece differs little wherever it's put. So its changes have to
// lie across from the tape's. A rough test of that comes first, since finding the start is slow.
fn Search.candidate_ending(self, tape: Tape, ending: End) -> Candidate? {
  (end, faults) = (ending.point, ending.faults)
  (earliest, latest) = (end.offset() - faults - tape.optional, end.offset() + faults)
  if @totals.shared(tape.totals, end.row, earliest, latest, faults) < enough { return none }

  start = try @start_for(tape, ending)
  least = min(start.offset(), end.offset()) - drift
  most = max(start.offset(), end.offset()) + drift
  if @totals.shared(tape.totals, end.row, least, most, faults) < enough { return none }

  // Rows that hang over this version may still lie along columns that it lacks.
  (first, last) = (tape.in_columns(start, :start), tape.in_columns(end, :end))
  earlier = min(first.column, first.row)
  Candidate {
    overlap: Overlap {
      start: Point { column: first.column - earlier, row: first.row - earlier },
      end: last.straight_on(@voted.size, @rows.size),
    },
    faults,
    straight: @straight_rows(first, :start) + @straight_rows(last, :end),
  }
}

// One of an overlap's two ends.
type Tip = start | end

fn Tape.in_columns(self, point: Point, tip: Tip) -> Point {
  match tip {
    :start => @draft.start_in_columns(point)
    :end => @draft.end_in_columns(point)
  }
}

// Chooses among points where a fit starts, or ends, at the same cost. A row with one hole wrong
// belongs where it lies, but a stutter mustn't be spread over rows that the piece never reached.
// This only breaks ties, and stutters.stet says what has the last word.
fn Search.straightest(self, tape: Tape, points: [Point], tip: Tip) -> Point {
  points.max_by(point => {
    straight = @straight_rows(tape.in_columns(point, tip), tip)
    outward = (point.column + point.row) * (if tip is :end { 1 } else { -1 })
    (straight, if straight == 0 { outward } else { -outward })
  }) else panic("there's a point")
}

// How many rows match the tape as it's voted, give or take a hole, from this tip of an overlap.
fn Search.straight_rows(self, from: Point, tip: Tip) -> Int {
  step = if tip is :start { 1 } else { -1 }
  var column = from.column + min(step, 0), at = from.row + min(step, 0), count = 0
  while count < max_straight and @rows.get(at) is some(row) and @voted.get(column) is some(voted) {
    column += step
    holes = voted else continue
    if holes_apart(holes, row) > 1 { break }
    at += step
    count += 1
  }

  count
}
