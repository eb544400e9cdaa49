// Lemmas for the claims in matching.stet.
part of matching

// What a cell of `cost_table` holds.
spec fn least(slots: [Slot], rows: [u8], slot: Int, row: Int) -> Int {
  require 0 <= slot <= slots.size, 0 <= row <= rows.size
  decreases slot + row

  if slot == 0 or row == 0 { return row }
  paired = least(slots, rows, slot - 1, row - 1) + pairing_faults(slots[slot - 1], rows[row - 1])
  skipped = least(slots, rows, slot - 1, row) + skipping_faults(slots[slot - 1])
  min(paired, min(skipped, least(slots, rows, slot, row - 1) + 1))
}

spec fn is_line(costs: [u16], slots: [Slot], rows: [u8], slot: Int) -> Bool {
  0 <= slot <= slots.size
    and costs.size == rows.size + 1
    and every row in 0..rows.size + 1 { costs[row] == least(slots, rows, slot, row) }
}

spec fn is_table(table: [List<u16>], slots: [Slot], rows: [u8]) -> Bool {
  table.size == slots.size + 1 and every slot, costs in table { is_line(costs, slots, rows, slot) }
}

// A path that costs just what the table says. `slots` begins at `offset` on the tape.
spec fn traced(slots: [Slot], rows: [u8], offset: Int, slot: Int, row: Int) -> [Progress] {
  require 0 <= slot <= slots.size, 0 <= row <= rows.size
  decreases slot + row
  claim result.size > 0

  faults = least(slots, rows, slot, row)
  end = Progress { slot: offset + slot, row, faults }
  if row == 0 { return [end] }
  if faults == least(slots, rows, slot, row - 1) + 1 or slot == 0 {
    traced(slots, rows, offset, slot, row - 1) + [end]
  } else if faults == least(slots, rows, slot - 1, row) + skipping_faults(slots[slot - 1]) {
    traced(slots, rows, offset, slot - 1, row) + [end]
  } else {
    traced(slots, rows, offset, slot - 1, row - 1) + [end]
  }
}

spec fn is_window(window: [Slot], slots: [Slot], offset: Int) -> Bool {
  0 <= offset
    and offset + window.size <= slots.size
    and every at in 0..window.size { window[at] == slots[offset + at] }
}

proof fn table_is_reached(
  slots: [Slot],
  window: [Slot],
  rows: [u8],
  offset: Int,
  slot: Int,
  row: Int,
) {
  require is_window(window, slots, offset), 0 <= slot <= window.size, 0 <= row <= rows.size
  decreases slot + row

  spec points = traced(window, rows, offset, slot, row)
  claim is_path(slots, rows, points, row)
  claim points[points.size - 1]
    == Progress { slot: offset + slot, row, faults: least(window, rows, slot, row) }

  if row > 0 {
    table_is_reached(slots, window, rows, offset, slot, row - 1)
    if slot > 0 {
      table_is_reached(slots, window, rows, offset, slot - 1, row)
      table_is_reached(slots, window, rows, offset, slot - 1, row - 1)
    }
  }
}

spec fn stays_within(fit: Fit, from: Int, to: Int) -> Bool {
  every point in fit.points { from <= point.slot <= to }
}

proof fn start_costs_no_less(
  slots: [Slot],
  window: [Slot],
  rows: [u8],
  offset: Int,
  fit: Fit,
  at: Int,
) {
  require is_window(window, slots, offset), is_fit(slots, rows, fit)
  require stays_within(fit, offset, offset + window.size), 0 <= at < fit.points.size

  spec point = fit.points[at]
  claim 0 <= point.row <= rows.size
    and least(window, rows, point.slot - offset, point.row) <= point.faults

  if at > 0 {
    start_costs_no_less(slots, window, rows, offset, fit, at - 1)
  }
}

proof fn rest_costs_no_less(
  slots: [Slot],
  window: [Slot],
  rows: [u8],
  offset: Int,
  fit: Fit,
  at: Int,
) {
  require is_window(window, slots, offset), is_fit(slots, rows, fit)
  require stays_within(fit, offset, offset + window.size), 0 <= at < fit.points.size
  decreases fit.points.size - at

  spec point = fit.points[at]
  claim 0 <= point.row <= rows.size
    and least(
      window.reversed(),
      rows.reversed(),
      offset + window.size - point.slot,
      rows.size - point.row,
    ) <= fit.faults() - point.faults

  if at + 1 < fit.points.size { rest_costs_no_less(slots, window, rows, offset, fit, at + 1) }
}

// The first point of a fit that has this row down.
spec fn point_after(fit: Fit, row: Int) -> Int {
  fit.points.find_where(point => point.row > row) else 0
}

proof fn fit_passes_pin(
  slots: [Slot],
  offset: Int,
  fits: Fits,
  cost: Int,
  fit: Fit,
  row: Int,
  slot: Int,
) {
  require is_window(fits.slots, slots, offset), is_fit(slots, fits.rows, fit)
  require stays_within(fit, offset, offset + fits.slots.size), fit.faults() <= cost
  require 0 <= row < fits.rows.size,
    has_one_way(fits.slots, fits.rows, cost, row, slot, fits.slots.size + 1)
  claim fit.puts(row, offset + slot)

  at = point_after(fit, row)
  start_costs_no_less(slots, fits.slots, fits.rows, offset, fit, at - 1)
  rest_costs_no_less(slots, fits.slots, fits.rows, offset, fit, at)
}

// It costs over `cost` to add the row before `slot`, or to put it in there unless that's `pin`.
spec fn is_ruled_out(slots: [Slot], rows: [u8], cost: Int, row: Int, pin: Int, slot: Int) -> Bool {
  if not (0 <= row < rows.size and 0 <= slot <= slots.size) { return false }
  before = least(slots, rows, slot, row)
  rest = rows.size - row - 1
  before + 1 + least(slots.reversed(), rows.reversed(), slots.size - slot, rest) > cost
    and (slot == pin
      or slot == slots.size
      or before
          + pairing_faults(slots[slot], rows[row])
          + least(slots.reversed(), rows.reversed(), slots.size - slot - 1, rest)
        > cost)
}

spec fn pin_of(pinned: Size?) -> Int { pinned.map(pin => Int(pin)) else -1 }

spec fn has_one_way(slots: [Slot], rows: [u8], cost: Int, row: Int, pin: Int, tried: Int) -> Bool {
  every slot in 0..tried { is_ruled_out(slots, rows, cost, row, pin, slot) }
}

// No fit that reaches outside `near` has as few faults as `cost`.
spec fn has_no_rival(slots: [Slot], near: Span, rows: [u8], cost: Int) -> Bool {
  every fit: Fit {
    if is_fit(slots, rows, fit) and fit.faults() <= cost { stays_within(fit, near.from, near.to) }
  }
}

proof fn pin_holds(
  versions: [List<Slot>],
  near: Span,
  rows: [u8],
  all: [Fits],
  cost: Int,
  row: Int,
  slot: Int,
) {
  require all.size == versions.size, 0 <= row < rows.size
  require any fits in all { fits.cost == cost }
  require every n, slots in versions {
    near.to <= slots.size
      and all[n].slots == slots[near.from..near.to]
      and all[n].rows == rows
      and has_no_rival(slots, near, rows, cost)
      and has_one_way(all[n].slots, rows, cost, row, slot, all[n].slots.size + 1)
  }

  claim is_pinned(versions, rows, row, near.from + slot)

  best = all.find_where(fits => fits.cost == cost) else 0
  end = all[best].forward.find_where(costs => costs.last() is some(last) and last == cost) else 0
  table_is_reached(versions[best], all[best].slots, rows, near.from, end, rows.size)

  // Some fit really has this cost, so no best fit costs more.
  prove is_fit(versions[best], rows, Fit {
    points: traced(all[best].slots, rows, near.from, end, rows.size),
  })

  prove every fit: Fit {
    if is_best(versions, rows, fit) { fit.puts(row, near.from + slot) }
  } by {
    n = versions.find_where(slots => is_fit(slots, rows, fit)) else 0
    fit_passes_pin(versions[n], near.from, all[n], cost, fit, row, slot)
  }
}

// What an entry of `has_rival`'s line would hold, if none were passed over.
spec fn entry(slots: [Slot], from: Int, rows: [u8], slot: Int, row: Int) -> Int {
  require 0 <= slot <= slots.size, 0 <= row <= rows.size
  decreases slot + row

  if slot == 0 or row == 0 { return 2 * row + Int(slot >= from) }
  paired =
    entry(slots, from, rows, slot - 1, row - 1) + 2 * pairing_faults(slots[slot - 1], rows[row - 1])
  skipped = entry(slots, from, rows, slot - 1, row) + 2 * skipping_faults(slots[slot - 1])
  min(paired, min(skipped, entry(slots, from, rows, slot, row - 1) + 2))
}

// If the true entry is within the limit, then the line's is no higher, and is within its reach.
spec fn keeps(kept: Int, row: Int, reach: Int, true_entry: Int, limit: Int) -> Bool {
  true_entry > limit or (kept <= true_entry and row <= reach)
}

proof fn rest_of_line_is_over(
  slots: [Slot],
  from: Int,
  rows: [u8],
  slot: Int,
  row: Int,
  limit: Int,
) {
  require 0 <= slot < slots.size, 0 <= row <= rows.size
  require entry(slots, from, rows, slot + 1, row) > limit
  require every later in row..rows.size + 1 { entry(slots, from, rows, slot, later) > limit }
  claim every later in row..rows.size + 1 { entry(slots, from, rows, slot + 1, later) > limit }
}

proof fn entry_is_no_higher(slots: [Slot], from: Int, rows: [u8], fit: Fit, at: Int) {
  require is_fit(slots, rows, fit), 0 <= at < fit.points.size

  spec point = fit.points[at]
  claim 0 <= point.row <= rows.size
    and 0 <= point.slot <= slots.size
    and (point.row > 0 or at == 0)
    and entry(slots, from, rows, point.slot, point.row)
      <= 2 * point.faults + Int(fit.points[0].slot >= from)

  if at > 0 { entry_is_no_higher(slots, from, rows, fit, at - 1) }
}

spec fn ends_have_no_rival(slots: [Slot], near: Span, rows: [u8], limit: Int, passed: Int) -> Bool {
  passed <= slots.size and every end in 1..passed + 1 {
    entry(slots, near.from, rows, end, rows.size) >= limit + Int(end > near.to)
  }
}

proof fn no_rival_was_missed(slots: [Slot], near: Span, rows: [u8], cost: Int) {
  require ends_have_no_rival(slots, near, rows, 2 * cost + 1, slots.size)
  claim if cost < rows.size { has_no_rival(slots, near, rows, cost) }

  if cost < rows.size {
    prove every fit: Fit {
      if is_fit(slots, rows, fit) and fit.faults() <= cost { stays_within(fit, near.from, near.to) }
    } by {
      entry_is_no_higher(slots, near.from, rows, fit, fit.points.size - 1)
    }
  }
}
