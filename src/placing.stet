// Decides where on the tape a reread belongs, by its contents alone. fit.stet says what a fit is.
// A fit's cost is its number of faults.
part proofs/placing

import ./fit {
  Fit, Point, Presence, Slot, fits_in_two_places, is_best, is_fit, is_path, is_pinned, is_step,
  pairing_faults, skipping_faults, stands_for,
}
import ./span { Span }
import ./vote { Column, Lead }

// Almost any reread could pick its rows out of a longer run of optional slots than this.
const max_optional_run = 64

// How much of a table may be spent on each side of the stretch that was asked for.
const max_margin_cells = 8_000_000

fn pairing_cost(slot: Slot, row: u8) -> Int {
  claim result == pairing_faults(slot, row)

  if ((row ^ slot.holes) & ~slot.doubtful_holes) == 0 and slot.presence is not :absent {
    0
  } else {
    1
  }
}

fn skipping_cost(slot: Slot) -> Int {
  claim result == skipping_faults(slot)

  if slot.presence is :required { 1 } else { 0 }
}

fn slot_of(column: Column, lead: Lead) -> Slot {
  claim stands_for(result, column, lead)

  votes = column.presence()
  presence: Presence = if votes.is_in_doubt(lead) {
    :optional
  } else if votes.is_lost() {
    :absent
  } else {
    :required
  }

  Slot { holes: column.punched_holes(), doubtful_holes: column.doubtful_holes(lead), presence }
}

pub fn slots_of(columns: [Column], lead: Lead) -> List<Slot> {
  claim result.size == columns.size
  claim every at, slot in result { stands_for(slot, columns[at], lead) }

  plain = columns.map(column => slot_of(column, lead))
  runs = plain.chunks_by(slot => slot.presence is :required)
  var slots = List<Slot>()
  for done, run in runs {
    invariant slots.size <= plain.size
      and plain[slots.size..] == runs[done..].flat_map(rest => rest)

    spec start = slots.size
    prove plain[start..] == run + runs[done + 1..].flat_map(rest => rest)
    is_too_long = run.count(slot => slot.presence is :optional) > max_optional_run
    for offset, slot in run {
      invariant slots.size == start + offset
      invariant every at, earlier in slots { stands_for(earlier, columns[at], lead) }

      is_required = is_too_long and slot.presence is :optional
      slots.push(if is_required { Slot { ..slot, presence: :required } } else { slot })
    }
  }

  slots
}

pub type Placement =
  | fits(part: Span, place: Span)  // This part of the reread votes, in those columns.
  | ambiguous                      // It fits at least as well in another place.
  | no_fit                         // Over a quarter of it differs from the stretch asked for.

// Places a reread of the columns `asked`. It votes only between the first and last rows that all of
// its best fits put in the same column. So one that stops inside a run of like rows has no say on
// that run.
pub fn place(slots: [Slot], asked: Span, rows: [u8]) -> Placement {
  claim if fits_in_two_places(slots, rows) { result is not :fits(_, _) }
  claim if result is :fits(part, columns) {
    (is_pinned(slots, rows, part.from, columns.from) or (asked.from == 0 and columns.from == 0))
      and (is_pinned(slots, rows, part.to - 1, columns.to - 1)
        or (asked.to == slots.size and columns.to == slots.size))
  }

  near = near_to(slots, asked, rows.size)
  fits = Fits.of(slots[near.from..near.to], rows)
  if fits.cost > rows.size / 4 { return :no_fit }
  if has_rival(slots, near, rows, fits.cost) { return :ambiguous }

  pins = List.filled_by(rows.size, row => fits.pinned_slot(row))
  first = pins.find_where(pin => pin is not none) else return :ambiguous
  last = pins.find_last_where(pin => pin is not none) else first
  var part = Span { from: first, to: last + 1 }
  var columns = Span {
    from: near.from + (pins[first] else panic("it's pinned")),
    to: near.from + (pins[last] else panic("it's pinned")) + 1,
  }

  proof pin_holds(slots, near, fits, first, columns.from - near.from)
  proof pin_holds(slots, near, fits, last, columns.to - 1 - near.from)

  // An end of the tape is as good as a pinned row, if the reread was to be read from or to there.
  if asked.from == 0 and fits.cost_from(0, 0) == fits.cost {
    part.from = 0
    columns.from = 0
  }

  if asked.to == slots.size and fits.cost_to(near.size(), rows.size) == fits.cost {
    part.to = rows.size
    columns.to = slots.size
  }

  :fits(part, columns)
}

// The slots that a reread of `asked` may lie in. It can be off by its own length, which is measured
// in required slots, since it passes any number of the others for free.
fn near_to(slots: [Slot], asked: Span, row_count: Size) -> Span {
  max_margin = max_margin_cells / (row_count + 1)

  var from = asked.from, passed = 0
  while from > 0 and passed < row_count and asked.from - from < max_margin {
    from -= 1
    passed += skipping_cost(slots[from])
  }

  var to = asked.to
  passed = 0
  while to < slots.size and passed < row_count and to - asked.to < max_margin {
    passed += skipping_cost(slots[to])
    to += 1
  }

  Span { from, to }
}

// All the fits of a reread among some slots. `cost` is that of the best.
type Fits {
  slots: [Slot],
  rows: [u8],
  forward: List<List<u16>>,
  backward: List<List<u16>>,
  cost: Int,
}
  claim is_table(@forward, @slots, @rows)
    and is_table(@backward, @slots.reversed(), @rows.reversed())
  claim any costs in @forward { costs.last() is some(last) and last == @cost }

fn Fits.of(slots: [Slot], rows: [u8]) -> Fits {
  claim result.slots == slots and result.rows == rows

  forward = cost_table(slots, rows)
  cost = forward.map(costs => costs[rows.size]).min() else panic("a table is never empty")
  Fits { slots, rows, forward, backward: cost_table(slots.reversed(), rows.reversed()), cost }
}

// The least cost of the rows before `row`, if they end just before `slot`.
fn Fits.cost_to(self, slot: Size, row: Size) -> Int { @forward[slot][row] }

// The least cost of the rows from `row` on, if they begin at `slot`.
fn Fits.cost_from(self, slot: Size, row: Size) -> Int {
  @backward[@slots.size - slot][@rows.size - row]
}

// The slot that every best fit puts this row in, if they agree on one.
fn Fits.pinned_slot(self, row: Size) -> Size? {
  claim if result is some(pin) { has_one_way(@slots, @rows, @cost, row, pin, @slots.size + 1) }

  var pinned: Size? = none
  for slot in 0..@slots.size + 1 {
    invariant has_one_way(@slots, @rows, @cost, row, pinned.map(pin => Int(pin)) else -1, slot)

    before = @cost_to(slot, row)
    if before + 1 + @cost_from(slot, row + 1) <= @cost { return none }  // It may be an added row.
    if slot == @slots.size { break }
    if before + pairing_cost(@slots[slot], @rows[row]) + @cost_from(slot + 1, row + 1) <= @cost {
      if pinned is not none { return none }
      pinned = slot
    }
  }

  pinned
}

// Cell (i, j) is the least cost of the first j rows, if they end just before slot i.
fn cost_table(slots: [Slot], rows: [u8]) -> List<List<u16>> {
  claim is_table(result, slots, rows)

  var table: List<List<u16>> = [List.filled_by(rows.size + 1, count => u16(count))]
  for i, slot in slots {
    invariant table.size == i + 1 and every done, line in table { is_line(line, slots, rows, done) }

    above = table[i]
    var costs = List.filled(rows.size + 1, u16(0))
    for j, row in rows {
      invariant every done in 0..j + 1 { costs[done] == least(slots, rows, i + 1, done) }

      slipped = min(Int(above[j + 1]) + skipping_cost(slot), Int(costs[j]) + 1)
      costs[j + 1] = u16(min(Int(above[j]) + pairing_cost(slot, row), slipped))
    }

    table.push(costs)
  }

  table
}

// Whether some fit that reaches outside `near` costs no more than `cost`.
//
// This passes over the whole tape, so it keeps one line of the table, and only as much of that as
// is cheap enough to matter. An entry is twice a cost, plus 1 unless the fit began before `near`.
fn has_rival(slots: [Slot], near: Span, rows: [u8], cost: Int) -> Bool {
  proved require cost >= 0
  claim if not result and cost < rows.size { has_no_rival(slots, near, rows, cost) }

  limit = 2 * cost + 1
  var line = List.filled_by(rows.size + 1, count => 2 * count + (if near.from > 0 { 0 } else { 1 }))
  var reach = cost  // The entries after this one are over the limit.
  for i, slot in slots {
    // Whatever has been passed over was too costly to be part of a rival.
    invariant every j, kept in line {
      keeps(kept, j, reach, entry(slots, near.from, rows, i, j), limit)
    }

    var diagonal = line[0], new_reach = 0
    line[0] = if i + 1 < near.from { 0 } else { 1 }
    for j, row in rows {
      invariant keeps(diagonal, j, reach, entry(slots, near.from, rows, i, j), limit)
      invariant every done in 0..j + 1 {
        keeps(line[done], done, new_reach, entry(slots, near.from, rows, i + 1, done), limit)
      }

      invariant every later in j + 1..line.size {
        keeps(line[later], later, reach, entry(slots, near.from, rows, i, later), limit)
      }

      if j > reach and line[j] > limit {
        proof rest_of_line_is_over(slots, near.from, rows, i, j, limit)
        break
      }

      slipped = min(line[j + 1] + 2 * skipping_cost(slot), line[j] + 2)
      paired = diagonal + 2 * pairing_cost(slot, row)
      diagonal = line[j + 1]
      line[j + 1] = min(paired, slipped)
      if line[j + 1] <= limit { new_reach = j + 1 }
    }

    reach = new_reach
    whole = line[rows.size]
    if whole < limit or (whole == limit and i >= near.to) { return true }
  }

  proof no_rival_was_missed(slots, near, rows, cost)
  false
}
