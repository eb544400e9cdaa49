import random
import ./lineup { Lineup }
import ./matching { versions_of }
import ./worn { random_slots, read_worn, texts, versions_from }

fn span(from: Size, to: Size) -> Span { Span { from, to } }

// ---- Examples ----

test "a reread is found by its contents, a little off from where it was asked for" {
  versions = versions_from(["the quick brown fox", "the quick crown fox"])
  expect place(versions, span(8, 13), "k brown f") == :fits(span(0, 9), span(8, 17))
  expect place(versions, span(8, 13), "lazy dogs") == :no_fit
}

test "a second copy anywhere on the tape makes a reread ambiguous" {
  filler = "0123456789".repeat(each(0, 100))
  versions = versions_from(["<brown fox>{filler}[brown fox]", "<crown fox>{filler}[brown fox]"])
  expect place(versions, span(1, 10), "brown fox") == :ambiguous
  expect place(versions, span(filler.size + 12, filler.size + 21), "brown fox") == :ambiguous
  expect place(versions, span(1, 10), "<brown fox") == :fits(span(0, 10), span(0, 10))
}

test "a narrow majority can't break the tie between two places" {
  versions = versions_from(["<crown>[brown]", "<crown>[brown]", "<brown>[brown]"])
  expect place(versions, span(8, 13), "brown") == :ambiguous
}

test "even at a lead of 1, one vote on whether a row exists can't choose between two places" {
  readings = ["<brown>[brown]", "<brown>[bro!wn]", each("<brown>[brown]", "<brown>[bro!wn]")]
  versions = versions_of(Lineup.of(texts(readings)).columns, 1)
  expect place(versions, span(1, 6), "brown") == :ambiguous
  expect place(versions, span(8, 14), "bro!wn") == :fits(span(0, 6), span(8, 14))
}

test "a reread has no say on a run that it doesn't see both ends of" {
  versions = versions_from(["abc00000000def", "abc000000000def"])
  expect place(versions, span(1, 14), "0000") == :ambiguous
  expect place(versions, span(1, 14), "bc0000") == :fits(span(0, 2), span(1, 3))
  expect place(versions, span(1, 14), "bc00000000de") == :fits(span(0, 12), span(1, 14))
}

test "a reread to an end of the tape votes on the rows there" {
  versions = versions_from(["0abcdef", "00abcdefg"])
  expect place(versions, span(0, 9), "0abcdef") == :fits(span(0, 7), span(0, 9))
  expect place(versions, span(1, 8), "0abcdef") == :fits(span(0, 7), span(1, 8))
}

test "the longest stretch is placed, unless it has an exact copy far away" {
  var rng = random.new(1)
  stretch = rng.bytes(1536)
  var twin = copy stretch
  is_exact = each(true, false)
  if not is_exact { twin[700] ^= 1 }

  tape = rng.bytes(100) + stretch + rng.bytes(3000) + twin
  slots = tape.map(holes => Slot { holes, doubtful_holes: 0, presence: :required })
  expect place([slots], span(100, 1636), stretch)
    == if is_exact { :ambiguous } else { :fits(span(0, 1536), span(100, 1636)) }
}

// ---- The slow models ----

// The slow model lists every way to put the rows in slots, in order. None stands for an added row.
fn every_layout(row_count: Size, from: Size, slot_count: Size) -> List<List<Int?>> {
  if row_count == 0 { return [[]] }
  var layouts = List<List<Int?>>()
  for rest in every_layout(row_count - 1, from, slot_count) { layouts.push([none] + rest) }
  for slot in from..slot_count {
    for rest in every_layout(row_count - 1, slot + 1, slot_count) {
      layouts.push([some(Int(slot))] + rest)
    }
  }

  layouts
}

fn faults_in(layout: [Int?], slots: [Slot], rows: [u8]) -> Int {
  used = layout.filter_map(slot => slot)
  var faults = layout.size - used.size
  for at, row in rows {
    slot = slots[layout[at] else continue]
    if slot.presence is :absent
        or (row | slot.doubtful_holes) != (slot.holes | slot.doubtful_holes) {
      faults += 1
    }
  }

  for at in (used.first() else 0)..(used.last() else 0) {
    if not used.has(at) and slots[at].presence is :required { faults += 1 }
  }

  faults
}

// What `place` should say of a reread, if the whole tape is near the stretch that was asked for.
fn model(slots: [Slot], asked: Span, rows: [u8]) -> Placement {
  layouts = every_layout(rows.size, 0, slots.size)
  fewest = layouts.map(layout => faults_in(layout, slots, rows)).min() else panic("there's one")
  if fewest * 4 > rows.size { return :no_fit }

  best = layouts.filter(layout => faults_in(layout, slots, rows) == fewest)
  agreed = List.filled_by(rows.size, row => {
    if best.all(layout => layout[row] == best[0][row]) { best[0][row] } else { none }
  })

  if fits_apart_where_asked(slots, asked, rows, agreed) { return :ambiguous }

  used = best.map(layout => layout.filter_map(slot => slot))
  from_start = asked.from == 0 and used.any(taken => may_be_empty(slots[..taken[0]]))
  to_end =
    asked.to == slots.size and used.any(taken => may_be_empty(slots[taken[taken.size - 1] + 1..]))
  placement_of(agreed, slots.size, from_start, to_end)
}

fn may_be_empty(slots: [Slot]) -> Bool { slots.all(slot => slot.presence is not :required) }

// `agreed` has the slot of each row that all the best layouts agree on.
fn placement_of(agreed: [Int?], slot_count: Size, from_start: Bool, to_end: Bool) -> Placement {
  var pins = List<(Int, Int)>()
  for row, slot in agreed {
    if slot is some(at) { pins.push((row, at)) }
  }

  if pins.is_empty() { return :ambiguous }
  first = if from_start { (0, 0) } else { pins[0] }
  last = if to_end { (agreed.size - 1, slot_count - 1) } else { pins[pins.size - 1] }
  :fits(span(first.0, last.0 + 1), span(first.1, last.1 + 1))
}

// The model for long tapes carries all the best layouts along the whole tape, merged into one.
data Layouts { faults: Int, agreed: List<Int?>, first_start: Size }

fn Layouts.then(self, faults: Int, slots: [Int?]) -> Layouts {
  Layouts { faults: @faults + faults, agreed: @agreed + slots, first_start: @first_start }
}

fn merged(choices: [Layouts]) -> Layouts {
  faults = choices.map(choice => choice.faults).min() else panic("there's a choice")
  best = choices.filter(choice => choice.faults == faults)
  Layouts {
    faults,
    agreed: List.filled_by(best[0].agreed.size, row => {
      if best.all(choice => choice.agreed[row] == best[0].agreed[row]) {
        best[0].agreed[row]
      } else {
        none
      }
    }),
    first_start: best.map(choice => choice.first_start).min() else panic("there's a best"),
  }
}

// The best layouts of all the rows that end just before each slot, and at the end of the tape.
fn layouts_by_end(slots: [Slot], rows: [u8]) -> List<Layouts> {
  var by_end = List<Layouts>(), above = List<Layouts>()
  for end in 0..=slots.size {
    var line: List<Layouts> = [Layouts { faults: 0, agreed: [], first_start: end }]
    for at, row in rows {
      var choices: List<Layouts> = [line[at].then(1, [none])]
      if end > 0 {
        slot = slots[end - 1]
        choices.push(above[at].then(faults_in([some(0)], [slot], [row]), [some(end - 1)]))
        choices.push(above[at + 1].then(Int(slot.presence is :required), []))
      }

      line.push(merged(choices))
    }

    by_end.push(line[rows.size])
    above = line
  }

  by_end
}

// The stretch, with `count` more required slots on each side.
fn widened(slots: [Slot], asked: Span, count: Int) -> (Int, Int) {
  if count <= 0 { return (asked.from, asked.to) }
  required = List.filled_by(slots.size, at => at).filter(at => slots[at].presence is :required)
  from = required.filter(at => at < asked.from).reversed().get(count - 1) else 0
  to = (required.filter(at => at >= asked.to).get(count - 1) else (slots.size - 1)) + 1
  (from, to)
}

// Whether the reread fits the stretch, once that has room for it, and none of its best layouts
// there puts a row in its `agreed` slot.
fn fits_apart_where_asked(slots: [Slot], asked: Span, rows: [u8], agreed: [Int?]) -> Bool {
  room = slots[asked.from..asked.to].count(slot => slot.presence is :required)
  (from, to) = widened(slots, asked, rows.size - room)
  fewest = merged(layouts_by_end(slots[from..to], rows)).faults
  for row, slot in agreed {
    at = slot else continue
    if at < from or at >= to { continue }
    before = layouts_by_end(slots[from..at], rows[..row])[at - from]
    after = layouts_by_end(slots[at + 1..to].reversed(), rows[row + 1..].reversed())[to - at - 1]
    own = faults_in([some(0)], [slots[at]], [rows[row]])
    if before.faults + own + after.faults == fewest { return false }
  }

  fewest * 4 <= rows.size
}

fn long_model(slots: [Slot], asked: Span, rows: [u8]) -> Placement {
  (from, to) = widened(slots, asked, rows.size)
  if merged(layouts_by_end(slots[from..to], rows)).faults * 4 > rows.size { return :no_fit }

  by_end = layouts_by_end(slots, rows)
  best = merged(by_end)
  last_end = by_end.find_last_where(layouts => layouts.faults == best.faults) else panic("it ends")
  if best.first_start < from or last_end > to { return :ambiguous }
  if fits_apart_where_asked(slots, asked, rows, best.agreed) { return :ambiguous }

  from_start = asked.from == 0 and may_be_empty(slots[..best.first_start])
  placement_of(
    best.agreed,
    slots.size,
    from_start,
    asked.to == slots.size and last_end == slots.size,
  )
}

// ---- Drawn tapes ----

test "a reread is placed as a search of every layout would place it" (seed: Int) {
  var rng = random.new(seed)
  slots = random_slots(rng.between(5, 8), edit rng)
  rows = List.filled_by(rng.between(3, 5), _ => u8(rng.below(4)))
  for (from, short_by) in [(1, 1), (0, 1), (1, 0), (0, 0)] {
    asked = span(from, slots.size - short_by)
    expected = model(slots, asked, rows)
    expect place([slots], asked, rows) == expected
    expect long_model(slots, asked, rows) == expected
  }
}

// Returns a stretch of a tape, and a worn reread of it that starts and stops a little off. The
// stretch may be at an end of the tape, and may have a copy or a near copy elsewhere.
fn long_case(edit rng: random.Rng) -> (List<Slot>, Span, List<u8>) {
  var slots = random_slots(rng.between(60, 160), edit rng)
  size = rng.between(8, 40)
  from = [0, slots.size - size, rng.below(slots.size - size)][rng.below(3)]
  if rng.chance(0.5) {
    again = rng.below(slots.size - size + 1)
    for offset in 0..size { slots[again + offset] = slots[from + offset] }
    if rng.chance(0.5) { slots[again + rng.below(size)].holes ^= 2 }
  }

  start = max(from + rng.between(-2, 2), 0)
  end = min(from + size + rng.between(-2, 2), slots.size)
  seen = slots[start..end].filter(slot => slot.presence is not :absent).map(slot => slot.holes)
  (slots, span(from, from + size), read_worn(seen, [0.0, 0.1, 0.5][rng.below(3)], edit rng))
}

test "a long reread is placed as the model for long tapes places it" (seed: Int) {
  var rng = random.new(seed)
  (slots, asked, rows) = long_case(edit rng)
  expect place([slots], asked, rows) == long_model(slots, asked, rows)
}

// Where the span is, once `count` slots have been put in before slot `at`.
fn Span.moved(self, at: Size, count: Size) -> Span {
  span(if @from >= at { @from + count } else { @from }, if @to > at { @to + count } else { @to })
}

test "rows that were firmly voted out make no difference to where a reread is placed" (seed: Int) {
  var rng = random.new(seed)
  (slots, asked, rows) = long_case(edit rng)
  at = rng.between(asked.from - 5, asked.to + 5).clamp(1, slots.size - 1)
  junk = List.filled(rng.between(1, 200), Slot { holes: 0, doubtful_holes: 0, presence: :absent })
  expect place([slots[..at] + junk + slots[at..]], asked.moved(at, junk.size), rows)
    == match place([slots], asked, rows) {
      :fits(part, columns) => Placement.fits(part, columns.moved(at, junk.size))
      :ambiguous => :ambiguous
      :no_fit => :no_fit
    }
}

test "the long cases come to every outcome, at the ends of the tape and between them" {
  var rng = random.new(1), seen = Set<(Text, Bool, Bool)>()
  for _ in 0..300 {
    (slots, asked, rows) = long_case(edit rng)
    outcome = match place([slots], asked, rows) {
      :fits(_, _) => "fits"
      :ambiguous => "ambiguous"
      :no_fit => "no fit"
    }

    seen.add((copy outcome, asked.from == 0, asked.to == slots.size))
  }

  expect seen.size == 9
}

test "a reread that votes would vote the same way if the whole tape were near" (seed: Int) {
  var rng = random.new(seed)
  slots = random_slots(60, edit rng)
  for _ in 0..20 {
    from = rng.between(1, 45)
    asked = span(from, from + rng.between(3, 12))
    rows = read_worn(slots[asked.from..asked.to].map(slot => slot.holes), 0.15, edit rng)
    if rows.is_empty() { continue }

    placement = place([slots], asked, rows)
    if placement is :fits(_, _) { expect placement == place([slots], span(1, 59), rows) }
  }
}
