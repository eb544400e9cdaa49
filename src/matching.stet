// Matches a reread against the tape by its contents: finds its best fits near a stretch, whether
// any fit elsewhere is as good, and which rows they all agree on. placing.stet decides what
// follows.
//
// fit.stet says what a fit is. A fit's cost is its number of faults.
part proofs/matching

import ./fit {
  Fit, Guess, Presence, Progress, Slot, is_best, is_fit, is_path, is_pinned, is_step, is_version,
  pairing_faults, skipping_faults, stands_for,
}
import ./layout { OpenEnds }
import ./span { Span }
import ./vote { Column, Lead }

// Almost any reread could pick its rows out of a longer run of optional slots than this.
const max_optional_run = 64

// A reread that hangs over an open end could match fewer rows than this by chance.
const min_rows_inside = 8

// How much of a table may be spent on each side of the stretch that was asked for.
const max_margin_cells = 8_000_000

pub fn pairing_cost(slot: Slot, row: u8) -> Int {
  claim result == pairing_faults(slot, row)

  if ((row ^ slot.holes) & ~slot.doubtful_holes) == 0 and slot.presence is not :absent {
    0
  } else {
    1
  }
}

pub fn skipping_cost(slot: Slot) -> Int {
  claim result == skipping_faults(slot)

  if slot.presence is :required { 1 } else { 0 }
}

fn slot_of(column: Column, lead: Lead) -> Slot {
  claim every guess: Guess { stands_for(result, column, lead, guess) }

  presence: Presence = if column.is_presence_in_doubt(lead) {
    :optional
  } else if column.presence().is_lost() {
    :absent
  } else {
    :required
  }

  Slot { holes: column.punched_holes(), doubtful_holes: column.doubtful_holes(lead), presence }
}

// The versions of the tape. There's just one, unless some long run is in doubt.
pub fn versions_of(columns: [Column], lead: Lead) -> List<List<Slot>> {
  claim every slots in result {
    any guess: Guess { is_version(slots, columns, lead, guess) }
  }

  claim every guess: Guess {
    any slots in result { is_version(slots, columns, lead, guess) }
  }

  plain = columns.map(column => slot_of(column, lead))
  var versions = List<List<Slot>>()
  for done, guess in Guess.all {
    // Each guess so far has its version, which may be shared with another guess.
    invariant every tried in Guess.all[..done] {
      any slots in versions { is_version(slots, columns, lead, tried) }
    }

    version = guessed(plain, columns, guess)
    prove is_version(version, columns, lead, guess)
    versions.push_unique(version)
  }

  versions
}

// Settles the optional slots of each long run by the guess.
fn guessed(plain: [Slot], columns: [Column], guess: Guess) -> List<Slot> {
  proved require plain.size == columns.size
  claim result.size == plain.size
  claim every at, slot in result {
    slot == plain[at]
      or (plain[at].presence is :optional and slot == settled(plain[at], columns[at], guess))
  }

  runs = plain.chunks_by(slot => slot.presence is :required)
  var slots = List<Slot>()
  for done, run in runs {
    invariant slots.size <= plain.size
      and plain[slots.size..] == runs[done..].flat_map(rest => rest)

    spec start = slots.size
    prove plain[start..] == run + runs[done + 1..].flat_map(rest => rest)
    is_too_long = run.count(slot => slot.presence is :optional) > max_optional_run
    for offset, slot in run {
      invariant slots.size == start + offset

      is_guessed = is_too_long and slot.presence is :optional
      slots.push(if is_guessed { settled(slot, columns[slots.size], guess) } else { slot })
    }
  }

  slots
}

fn settled(slot: Slot, column: Column, guess: Guess) -> Slot {
  is_there = match guess {
    :all_of_them => true
    :as_voted => not column.presence().is_lost()
    :none_of_them => false
  }

  Slot { ..slot, presence: if is_there { :required } else { :absent } }
}

// What a reread's best fits come to: the slot of each row that they all agree on, and whether one
// of them reaches each end of the slots that are near.
pub data Agreement { pins: List<Size?>, reaches_from: Bool, reaches_to: Bool }

pub type Misfit = has_rival | no_fit

pub fn agreement(
  versions: [List<Slot>],
  near: Span,
  rows: [u8],
  open: OpenEnds = OpenEnds {},
) -> Agreement fails Misfit {
  claim if succeeds {
    result.pins.size == rows.size and every row, pin in result.pins {
      if pin is some(slot) { is_pinned(versions, rows, row, slot) }
    }
  }

  all = versions.map(slots => Fits.of(slots[near.from..near.to], rows))
  cost = all.map(fits => fits.cost).min() else panic("there's a version")
  if cost > rows.size / 4
      and not (cost < rows.size and all.any(fits => fits.fits_but_for_overhang(open))) {
    fail Misfit.no_fit
  }

  if versions.any(slots => has_rival(slots, near, rows, cost)) { fail Misfit.has_rival }

  var pins = List<Size?>()
  for row in 0..rows.size {
    invariant pins.size == row and every done, pin in pins {
      if pin is some(slot) { is_pinned(versions, rows, done, slot) }
    }

    if pinned_slot(all, cost, row) is some(slot) {
      proof pin_holds(versions, near, rows, all, cost, row, slot)
      pins.push(near.from + slot)
    } else {
      pins.push(none)
    }
  }

  Agreement {
    pins,
    reaches_from: all.any(fits => fits.cost_from(0, 0) == cost),
    reaches_to: all.any(fits => fits.cost_to(near.size(), rows.size) == cost),
  }
}

// Whether the reread fits among the slots `within`, and none of its best fits there has any of
// these pins.
pub fn fits_apart_from(pins: [Size?], versions: [List<Slot>], within: Span, rows: [u8]) -> Bool {
  all = versions.map(slots => Fits.of(slots[within.from..within.to], rows))
  cost = all.map(fits => fits.cost).min() else panic("there's a version")
  cost <= rows.size / 4 and not rows.size.any_below(row => {
    pins[row] is some(slot)
      and within.from <= slot < within.to
      and all.any(fits => fits.cost_through(slot - within.from, row) == cost)
  })
}

// The slots that a reread of `asked` may lie in. It can be off by its own length, which is measured
// in required slots, since it passes any number of the others for free.
pub fn near_to(slots: [Slot], asked: Span, row_count: Size) -> Span {
  max_margin = max_margin_cells / (row_count + 1)

  var from = asked.from, passed = 0
  while from > 0 and passed < row_count and asked.from - from < max_margin {
    from -= 1
    passed += skipping_cost(slots[from])
  }

  var to = asked.to
  passed = 0
  while to < slots.size and passed < row_count and to - asked.to < max_margin {
    passed += skipping_cost(slots[to])
    to += 1
  }

  Span { from, to }
}

// All the fits of a reread among some slots. `cost` is that of the best.
type Fits {
  slots: [Slot],
  rows: [u8],
  forward: List<List<u16>>,
  backward: List<List<u16>>,
  cost: Int,
}
  claim is_table(@forward, @slots, @rows)
    and is_table(@backward, @slots.reversed(), @rows.reversed())
  claim any costs in @forward { costs.last() is some(last) and last == @cost }

fn Fits.of(slots: [Slot], rows: [u8]) -> Fits {
  claim result.slots == slots and result.rows == rows

  forward = cost_table(slots, rows)
  cost = forward.map(costs => costs[rows.size]).min() else panic("a table is never empty")
  Fits { slots, rows, forward, backward: cost_table(slots.reversed(), rows.reversed()), cost }
}

// The least cost of the rows before `row`, if they end just before `slot`.
fn Fits.cost_to(self, slot: Size, row: Size) -> Int { @forward[slot][row] }

// The least cost of the rows from `row` on, if they begin at `slot`.
fn Fits.cost_from(self, slot: Size, row: Size) -> Int {
  @backward[@slots.size - slot][@rows.size - row]
}

// The least cost of a fit that puts this row in this slot.
fn Fits.cost_through(self, slot: Size, row: Size) -> Int {
  @cost_to(slot, row) + pairing_cost(@slots[slot], @rows[row]) + @cost_from(slot + 1, row + 1)
}

// The tape may well go on past an open end, so rows out there aren't known to differ.
fn Fits.fits_but_for_overhang(self, open: OpenEnds) -> Bool {
  var before = 0, after = 0
  for count in 1..@rows.size {
    if open.start and count + @cost_from(0, count) == @cost { before = count }
    if open.end and count + @cost_to(@slots.size, @rows.size - count) == @cost { after = count }
  }

  inside = @rows.size - before - after
  inside >= min_rows_inside and @cost - before - after <= inside / 4
}

// The slot that every fit of this cost puts the row in, if they agree on one.
fn pinned_slot(all: [Fits], cost: Int, row: Size) -> Size? {
  claim if result is some(pin) {
    every fits in all {
      has_one_way(fits.slots, fits.rows, cost, row, pin, fits.slots.size + 1)
    }
  }

  var pinned: Size? = none
  for done, fits in all {
    invariant every earlier in all[..done] {
      has_one_way(earlier.slots, earlier.rows, cost, row, pin_of(pinned), earlier.slots.size + 1)
    }

    for slot in 0..fits.slots.size + 1 {
      invariant has_one_way(fits.slots, fits.rows, cost, row, pin_of(pinned), slot)

      may_be_added = fits.cost_to(slot, row) + 1 + fits.cost_from(slot, row + 1) <= cost
      if may_be_added { return none }
      if slot == fits.slots.size { break }

      if fits.cost_through(slot, row) <= cost {
        if pinned is some(other) and other != slot { return none }
        pinned = slot
      }
    }
  }

  pinned
}

// Cell (i, j) is the least cost of the first j rows, if they end just before slot i.
fn cost_table(slots: [Slot], rows: [u8]) -> List<List<u16>> {
  claim is_table(result, slots, rows)

  var table: List<List<u16>> = [List.filled_by(rows.size + 1, count => u16(count))]
  for i, slot in slots {
    invariant table.size == i + 1 and every done, line in table { is_line(line, slots, rows, done) }

    above = table[i]
    var costs = List.filled(rows.size + 1, u16(0))
    for j, row in rows {
      invariant every done in 0..j + 1 { costs[done] == least(slots, rows, i + 1, done) }

      slipped = min(Int(above[j + 1]) + skipping_cost(slot), Int(costs[j]) + 1)
      costs[j + 1] = u16(min(Int(above[j]) + pairing_cost(slot, row), slipped))
    }

    table.push(costs)
  }

  table
}

// Whether some fit that reaches outside `near` costs no more than `cost`.
//
// This passes over the whole tape, so it keeps one line of the table, and only as much of that as
// is cheap enough to matter. An entry is twice a cost, plus 1 unless the fit began before `near`.
fn has_rival(slots: [Slot], near: Span, rows: [u8], cost: Int) -> Bool {
  proved require cost >= 0
  claim if not result and cost < rows.size { has_no_rival(slots, near, rows, cost) }

  limit = 2 * cost + 1
  var line = List.filled_by(rows.size + 1, count => 2 * count + (if near.from > 0 { 0 } else { 1 }))
  var reach = cost  // The entries after this one are over the limit.
  for i, slot in slots {
    // Whatever has been passed over was too costly to be part of a rival.
    invariant every j, kept in line {
      keeps(kept, j, reach, entry(slots, near.from, rows, i, j), limit)
    }

    var diagonal = line[0], new_reach = 0
    line[0] = if i + 1 < near.from { 0 } else { 1 }
    for j, row in rows {
      invariant keeps(diagonal, j, reach, entry(slots, near.from, rows, i, j), limit)
      invariant every done in 0..j + 1 {
        keeps(line[done], done, new_reach, entry(slots, near.from, rows, i + 1, done), limit)
      }

      // The rest of the line still holds the entries for the slot before.
      invariant every later in j + 1..line.size {
        keeps(line[later], later, reach, entry(slots, near.from, rows, i, later), limit)
      }

      if j > reach and line[j] > limit {
        proof rest_of_line_is_over(slots, near.from, rows, i, j, limit)
        break
      }

      slipped = min(line[j + 1] + 2 * skipping_cost(slot), line[j] + 2)
      paired = diagonal + 2 * pairing_cost(slot, row)
      diagonal = line[j + 1]
      line[j + 1] = min(paired, slipped)
      if line[j + 1] <= limit { new_reach = j + 1 }
    }

    reach = new_reach
    whole = line[rows.size]
    if whole < limit or (whole == limit and i >= near.to) { return true }
  }

  proof no_rival_was_missed(slots, near, rows, cost)
  false
}
