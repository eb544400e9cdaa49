// Lemmas for the claims in lineup.stet.
part of lineup

proof fn voters_are_counted(column: Column, voters: [Size], reading: Size) {
  require voters == column.marks.map(mark => mark.reading) + column.skipped_by
  claim voters.count(other => other == reading) == votes_of(column, reading)
  claim voters.has(reading) == (votes_of(column, reading) > 0)
}

spec fn columns_in(steps: [align.Step]) -> Int { steps.count(step => step is not :extra) }
spec fn rows_in(steps: [align.Step]) -> Int { steps.count(step => step is not :skipped) }

spec fn are_in_order(added: [(Size, Column)], limit: Int) -> Bool {
  every j in 0..added.size {
    added[j].0 <= limit and every i in 0..j { added[i].0 <= added[j].0 }
  }
}

spec fn woven(columns: [Column], added: [(Size, Column)]) -> [Column] {
  claim result.size == columns.size + added.size

  last = added.last() else return columns
  before = min(last.0, columns.size)
  woven(columns[..before], added[..added.size - 1]) + [last.1] + columns[before..]
}

proof fn weaving_keeps_columns(columns: [Column], added: [(Size, Column)]) {
  require are_in_order(added, columns.size)
  claim every at, column in woven(columns, added) {
    columns.has(column) or any n, entry in added { entry.1 == column and at == entry.0 + n }
  }

  if added.last() is some(last) {
    weaving_keeps_columns(columns[..last.0], added[..added.size - 1])
  }
}

proof fn weaving_keeps_positions(columns: [Column], added: [(Size, Column)]) {
  require every entry in added { entry.1.marks.is_empty() }
  claim every reading: Size {
    positions(woven(columns, added), reading) == positions(columns, reading)
  }

  if added.last() is some(last) {
    before = min(last.0, columns.size)
    weaving_keeps_positions(columns[..before], added[..added.size - 1])
  }
}

// `after` is `before` with one more vote. If that's a mark, it's the reading's row `at`.
spec fn has_voted(before: Column, after: Column, step: align.Step, reading: Size, at: Int) -> Bool {
  if step is :skipped {
    after.marks == before.marks and after.skipped_by == before.skipped_by + [reading]
  } else {
    after.skipped_by == before.skipped_by
      and after.marks.last() is some(mark)
      and after.marks == before.marks + [mark]
      and mark.reading == reading
      and mark.at == at
  }
}

spec fn has_cast(
  before: [Column],
  after: [Column],
  from: Size,
  steps: [align.Step],
  reading: Size,
  first: Size,
) -> Bool {
  after.size == before.size and from + steps.size <= before.size and every at in 0..before.size {
    if from <= at < from + steps.size {
      has_voted(
        before[at],
        after[at],
        steps[at - from],
        reading,
        first + rows_in(steps[..at - from]),
      )
    } else {
      after[at] == before[at]
    }
  }
}

proof fn vote_is_added(before: Column, after: Column, step: align.Step, reading: Size, at: Int) {
  require has_voted(before, after, step, reading, at)
  claim every other: Size {
    votes_of(after, other) == votes_of(before, other) + Int(other == reading)
  }

  claim every other: Size {
    other == reading or positions_in(after, other) == positions_in(before, other)
  }

  claim if votes_of(before, reading) == 0 {
    positions_in(after, reading) == if step is :skipped { [] } else { [at] }
  }
}

proof fn votes_are_added(
  before: [Column],
  after: [Column],
  from: Size,
  steps: [align.Step],
  reading: Size,
  first: Size,
) {
  require has_cast(before, after, from, steps, reading, first)
  require every column in before { votes_of(column, reading) == 0 }
  claim every other: Size {
    every at in 0..after.size {
      votes_of(after[at], other)
        == votes_of(before[at], other) + Int(other == reading and from <= at < from + steps.size)
    }
  }

  claim every other: Size {
    other == reading or positions(after, other) == positions(before, other)
  }

  claim positions(after, reading) == range_list(first, first + rows_in(steps))

  prove every at in 0..after.size {
    (every other: Size {
      votes_of(after[at], other)
        == votes_of(before[at], other) + Int(other == reading and from <= at < from + steps.size)
    })
      and (every other: Size {
        other == reading or positions_in(after[at], other) == positions_in(before[at], other)
      })
      and positions_in(after[at], reading)
        == if steps.get(at - from) is some(step) and step is not :skipped {
          [first + rows_in(steps[..at - from])]
        } else {
          []
        }
  } by {
    if from <= at < from + steps.size {
      vote_is_added(
        before[at],
        after[at],
        steps[at - from],
        reading,
        first + rows_in(steps[..at - from]),
      )
    }
  }

  prove every other: Size {
    other == reading or positions(after, other) == positions(before, other)
  } by {
    if other != reading {
      flat_map_same(
        after,
        column => positions_in(column, other),
        before,
        column => positions_in(column, other),
      )
    }
  }

  positions_follow_steps(after, after.size, from, steps, reading, first)
}

proof fn positions_follow_steps(
  columns: [Column],
  count: Int,
  from: Size,
  steps: [align.Step],
  reading: Size,
  first: Size,
) {
  require 0 <= count <= columns.size
  require every at in 0..columns.size {
    positions_in(columns[at], reading)
      == if steps.get(at - from) is some(step) and step is not :skipped {
        [first + rows_in(steps[..at - from])]
      } else {
        []
      }
  }

  claim positions(columns[..count], reading)
    == range_list(first, first + rows_in(steps[..min(max(count - from, 0), steps.size)]))

  if count > 0 {
    positions_follow_steps(columns, count - 1, from, steps, reading, first)
  }
}

proof fn votes_are_sound(
  before: [Column],
  after: [Column],
  from: Size,
  steps: [align.Step],
  reading: Size,
  first: Size,
  earlier: Map<Size, List<u8>>,
  readings: Map<Size, List<u8>>,
) {
  require has_cast(before, after, from, steps, reading, first)
  require every column in before { is_sound(column, earlier) }
  require not earlier.has(reading), readings.has(reading)
  require every other: Size {
    other == reading or readings.get(other) == earlier.get(other)
  }

  require every offset, step in steps {
    step is :skipped
      or (after[from + offset].marks.last() is some(mark)
        and readings[reading].get(mark.at) == mark.row)
  }

  claim every column in after { is_sound(column, readings) }
}

// The columns have the same votes, except that `seen` has this mark where `skipped` has a skip.
spec fn has_mark_for_skip(seen: Column, skipped: Column, mark: Mark) -> Bool {
  seen.marks.size == skipped.marks.size + 1
    and seen.marks.has(mark)
    and (every other in seen.marks { other == mark or skipped.marks.has(other) })
    and (every other in skipped.marks { seen.marks.has(other) })
    and (every reading: Size { votes_of(seen, reading) == votes_of(skipped, reading) })
    and positions_in(seen, mark.reading) == [Int(mark.at)]
    and positions_in(skipped, mark.reading) == []
    and every reading: Size {
      reading == mark.reading or positions_in(seen, reading) == positions_in(skipped, reading)
    }
}

proof fn trading_keeps_positions(before: [Column], after: [Column], at: Size, reading: Size) {
  require at + 2 <= before.size, after.size == before.size
  require after[..at] == before[..at], after[at + 2..] == before[at + 2..]
  require positions_in(after[at], reading) + positions_in(after[at + 1], reading)
    == positions_in(before[at], reading) + positions_in(before[at + 1], reading)
  claim positions(after, reading) == positions(before, reading)
}

proof fn other_marks_are_kept(marks: [Mark], reading: Size, other: Size) {
  claim other == reading
    or marks.filter(mark => mark.reading != reading).filter(mark => mark.reading == other)
      == marks.filter(mark => mark.reading == other)
}
