import random
import ./lineup { Lineup }
import ./worn { bytes, read_worn }

fn span(from: Size, to: Size) -> Span { Span { from, to } }

fn slots_from(readings: [Str]) -> List<Slot> {
  slots_of(Lineup.of(readings.map(reading => bytes(reading))).columns, 2)
}

test "a reread is found by its contents, a little off from where it was asked for" {
  slots = slots_from(["the quick brown fox", "the quick crown fox"])
  expect place(slots, span(8, 13), "k brown f") == :fits(span(0, 9), span(8, 17))
  expect place(slots, span(8, 13), "lazy dogs") == :no_fit
}

test "a second copy anywhere on the tape makes a reread ambiguous" {
  filler = "0123456789".repeat(each(0, 100))
  slots = slots_from(["<brown fox>{filler}[brown fox]", "<crown fox>{filler}[brown fox]"])
  expect place(slots, span(1, 10), "brown fox") == :ambiguous
  expect place(slots, span(filler.size + 12, filler.size + 21), "brown fox") == :ambiguous
  expect place(slots, span(1, 10), "<brown fox") == :fits(span(0, 10), span(0, 10))
}

test "a narrow majority can't break the tie between two places" {
  slots = slots_from(["<crown>[brown]", "<crown>[brown]", "<brown>[brown]"])
  expect place(slots, span(8, 13), "brown") == :ambiguous
}

test "a reread has no say on a run that it doesn't see both ends of" {
  slots = slots_from(["abc00000000def", "abc000000000def"])
  expect place(slots, span(1, 14), "0000") == :ambiguous
  expect place(slots, span(1, 14), "bc0000") == :fits(span(0, 2), span(1, 3))
  expect place(slots, span(1, 14), "bc00000000de") == :fits(span(0, 12), span(1, 14))
}

test "a reread to an end of the tape votes on the rows there" {
  slots = slots_from(["0abcdef", "00abcdefg"])
  expect place(slots, span(0, 9), "0abcdef") == :fits(span(0, 7), span(0, 9))
  expect place(slots, span(1, 8), "0abcdef") == :fits(span(0, 7), span(1, 8))
}

test "a reading that was cut short doesn't make the rest of the tape optional" {
  tape = "abcdefghij".repeat(10)
  expect slots_from([tape, tape, "abc"]).all(slot => slot.presence is :required)
}

// The slow model lists every way to put the rows in slots, in order. None stands for an added row.
fn every_layout(row_count: Size, from: Size, slot_count: Size) -> List<List<Int?>> {
  if row_count == 0 { return [[]] }
  var layouts = List<List<Int?>>()
  for rest in every_layout(row_count - 1, from, slot_count) { layouts.push([none] + rest) }
  for slot in from..slot_count {
    for rest in every_layout(row_count - 1, slot + 1, slot_count) {
      layouts.push([some(Int(slot))] + rest)
    }
  }

  layouts
}

fn faults_in(layout: [Int?], slots: [Slot], rows: [u8]) -> Int {
  used = layout.filter_map(slot => slot)
  var faults = layout.size - used.size
  for at, row in rows {
    slot = slots[layout[at] else continue]
    if slot.presence is :absent
        or (row | slot.doubtful_holes) != (slot.holes | slot.doubtful_holes) {
      faults += 1
    }
  }

  for at in (used.first() else 0)..(used.last() else 0) {
    if not used.has(at) and slots[at].presence is :required { faults += 1 }
  }

  faults
}

// What `place` should say of a reread, if the tape's ends don't come into it.
fn model(slots: [Slot], rows: [u8]) -> Placement {
  layouts = every_layout(rows.size, 0, slots.size)
  fewest = layouts.map(layout => faults_in(layout, slots, rows)).min() else panic("there's one")
  if fewest * 4 > rows.size { return :no_fit }

  best = layouts.filter(layout => faults_in(layout, slots, rows) == fewest)
  var agreed = List<(Int, Int)>()
  for row, slot in best[0] {
    if slot is some(at) and best.all(layout => layout[row] == slot) { agreed.push((row, at)) }
  }

  first = agreed.first() else return :ambiguous
  last = agreed[agreed.size - 1]
  :fits(span(first.0, last.0 + 1), span(first.1, last.1 + 1))
}

fn random_slots(count: Size, edit rng: random.Rng) -> List<Slot> {
  List.filled_by(count, _ => Slot {
    holes: u8(rng.below(4)),
    doubtful_holes: if rng.chance(0.2) { 1 } else { 0 },
    presence: if rng.chance(0.2) {
      :optional
    } else if rng.chance(0.1) {
      :absent
    } else {
      :required
    },
  })
}

test "a reread is placed as a search of every layout would place it" (seed: Int) {
  var rng = random.new(seed)
  slots = random_slots(rng.between(5, 8), edit rng)
  rows = List.filled_by(rng.between(3, 5), _ => u8(rng.below(4)))
  expect place(slots, span(1, slots.size - 1), rows) == model(slots, rows)
}

test "a reread that votes would vote the same way if the whole tape were near" (seed: Int) {
  var rng = random.new(seed)
  slots = random_slots(60, edit rng)
  for _ in 0..20 {
    from = rng.between(1, 45)
    asked = span(from, from + rng.between(3, 12))
    rows = read_worn(slots[asked.from..asked.to].map(slot => slot.holes), 0.15, edit rng)
    if rows.is_empty() { continue }

    placement = place(slots, asked, rows)
    if placement is :fits(_, _) { expect placement == place(slots, span(1, 59), rows) }
  }
}

test "the quick search for a rival agrees with the whole table" (seed: Int) {
  var rng = random.new(seed)
  var slots = random_slots(40, edit rng)
  rows = List.filled_by(rng.between(1, 8), _ => u8(rng.below(4)))
  near = span(rng.between(0, 15), rng.between(25, 40))

  // The table would count a fit that only skips this slot as a second one, which began outside.
  if near.from > 0 { slots[near.from - 1].presence = :required }

  cost = Fits.of(slots[near.from..near.to], rows).cost
  if cost == rows.size { return }  // Such a reread fits nowhere, and isn't searched for.

  all = Fits.of(slots, rows)
  starts_before = near.from.any_below(slot => all.cost_from(slot, 0) <= cost)
  ends_after = (40 - near.to).any_below(past => all.cost_to(40 - past, rows.size) <= cost)
  expect has_rival(slots, near, rows, cost) == (starts_before or ends_after)
}
