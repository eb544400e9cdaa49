// Checks a reread's place among rows that only one reading passed. A long slip in that reading
// shows nowhere else, and the best fit may well hide it: where lines are much alike, it's cheaper
// to lay the rows beyond the slip along the wrong ones. So here a slip costs the same however long
// it is.
import ./drafts
import ./fit { Slot }
import ./matching { near_to, pairing_cost, skipping_cost }
import ./placing { Placement }
import ./point { Point }
import ./span { Span }

pub const max_slip = 150  // No slip of up to this many rows may go unnoticed.

const slip_cost = 2
const drift = 8     // How far wear is taken to move a sure row off the line of the one before.
const min_leg = 32  // Fewer sure rows than this may be just a phrase that the tape has elsewhere.

// `part` of the reread fits at `place`. This moves each end of that to a row whose place is sure,
// so the reread either votes right across a slip, or leaves the rows beside it in doubt.
pub fn allow_for(tape: [Slot], rows: [u8], part: Span, place: Span) -> Placement {
  near = near_to(tape, place, rows.size - part.size() + max_slip)
  draft = drafts.of_version(tape, near)
  slots = draft.rows[..]
  legs = legs_of(slots, rows)

  // At an end of the tape, no reread could be surer.
  keeps_start = legs.size <= 1 and is_off_tape(tape[..place.from], rows[..part.from])
  keeps_end = legs.size <= 1 and is_off_tape(tape[place.to..], rows[part.to..])
  if keeps_start and keeps_end { return :fits(part, place) }

  sure = legs.flat_map(leg => leg)
  var start = Point { column: place.from, row: part.from }
  if not keeps_start {
    edge = sure.first() else return :ambiguous
    spare = rows_to_give_up(slots[..edge.column].reversed(), rows[..edge.row].reversed())
    first = sure.get(spare) else return :ambiguous
    start = draft.start_in_columns(first)
  }

  var end = Point { column: place.to, row: part.to }
  if not keeps_end {
    edge = sure.last() else return :ambiguous
    spare = rows_to_give_up(slots[edge.column + 1..], rows[edge.row + 1..])
    last = sure.get(sure.size - 1 - spare) else return :ambiguous
    end = draft.end_in_columns(last.next())
  }

  if start.column >= end.column or start.row >= end.row { return :ambiguous }
  :fits(Span { from: start.row, to: end.row }, Span { from: start.column, to: end.column })
}

// Takes what lies beyond the outermost sure row. If that differs, it may hold rows that the tape
// lacks, and those may begin as the tape's next rows do. So some sure rows don't vote either, or
// two rereads could meet there and confirm the slip.
fn rows_to_give_up(slots: [Slot], rows: [u8]) -> Size {
  differs =
    rows.size.any_below(at => slots.get(at) is some(slot) and pairing_cost(slot, rows[at]) > 0)
  if differs { min(rows.size, max_slip / 2) } else { 0 }
}

// Whether the slots beyond an end of a fit are none, or just leader or trailer. The reread's rows
// out there have to agree, apart from wear.
fn is_off_tape(slots: [Slot], rows: [u8]) -> Bool {
  slots.is_empty()
    or (slots.all(slot => slot.holes == 0) and rows.all(row => row.count_ones() <= 1))
}

// The sure rows, in legs that have no slip inside them. A row is sure if the rows up to it and the
// rows from it on each put it in the same one slot, which it matches.
fn legs_of(slots: [Slot], rows: [u8]) -> List<List<Point>> {
  forward = likeliest_slots(slots, rows)
  backward = likeliest_slots(slots.reversed(), rows.reversed())

  var legs = List<List<Point>>(), offset = 0
  for row, found in forward {
    slot = found else continue
    if backward[rows.size - 1 - row] != slots.size - 1 - slot { continue }
    if pairing_cost(slots[slot], rows[row]) > 0 { continue }
    if legs.is_empty() or (slot - row - offset).abs() > drift { legs.push([]) }
    legs[legs.size - 1].push(Point { column: slot, row })
    offset = slot - row
  }

  longest = legs.map(leg => leg.size).max() else 0
  legs.filter(leg => leg.size >= min(longest, min_leg))
}

// For each row, the one slot where the rows up to it end most cheaply, if there's just one.
fn likeliest_slots(slots: [Slot], rows: [u8]) -> List<Size?> {
  // The least cost of the rows so far, if they end just before each slot.
  var costs = List.filled(slots.size + 1, 0), found = List<Size?>()
  for row in rows {
    var diagonal = costs[0], least = Int.max_value(), likeliest: Size? = none
    costs[0] += 1
    for at, slot in slots {
      paired = diagonal + pairing_cost(slot, row)
      diagonal = costs[at + 1]
      costs[at + 1] = min(paired, min(diagonal + 1, costs[at] + skipping_cost(slot)))
      if paired <= least {
        likeliest = if paired < least { at } else { none }
        least = paired
      }
    }

    for edit cost in costs { cost = min(cost, least + slip_cost) }
    found.push(likeliest)
  }

  found
}
