// What it means for a reread to fit the tape. matching.stet and placing.stet are proved against
// this.
//
// A *fit* lays the reread along any stretch of the tape, with a fault for each row that's changed,
// dropped or added. Whatever is in doubt is no fault either way, or the very thing that's being
// voted on would choose between two places. Here that means a close vote, since parity plays no
// part.
//
// But almost any reread could pick its rows out of a long run of doubtful ones. So the tape has a
// *version* for each guess about such runs, and a fit may be to any version.
import ./vote { Column, Lead, has_hole, is_hole_close, is_presence_close, majority }

// Whether the tape has a row in a column. It's optional while that's in doubt.
pub type Presence = required | optional | absent

// A column, as a reread is matched against it.
pub data Slot { holes: u8, doubtful_holes: u8, presence: Presence }

// Which rows of the long doubtful runs are there.
pub type Guess = all_of_them | as_voted | none_of_them

pub spec fn is_there(column: Column, guess: Guess) -> Bool {
  guess is :all_of_them or (guess is :as_voted and column.marks.size >= column.skipped_by.size)
}

// A slot has its column's votes. A row that's in doubt is optional, or else goes by the guess.
pub spec fn stands_for(slot: Slot, column: Column, lead: Lead, guess: Guess) -> Bool {
  is_in_doubt = is_presence_close(column, lead)
  (every hole in 0..8 { has_hole(slot.holes, hole) == (majority(column, hole) > 0) })
    and (every hole in 0..8 {
      has_hole(slot.doubtful_holes, hole) == is_hole_close(column, hole, lead)
    })
    and if slot.presence is :optional {
      is_in_doubt
    } else {
      (slot.presence is :required) == is_there(column, if is_in_doubt { guess } else { :as_voted })
    }
}

pub spec fn is_version(slots: [Slot], columns: [Column], lead: Lead, guess: Guess) -> Bool {
  slots.size == columns.size
    and every at, slot in slots { stands_for(slot, columns[at], lead, guess) }
}

pub spec fn matches(slot: Slot, row: u8) -> Bool {
  slot.presence is not :absent and every hole in 0..8 {
    has_hole(slot.doubtful_holes, hole) or has_hole(row, hole) == has_hole(slot.holes, hole)
  }
}

pub spec fn pairing_faults(slot: Slot, row: u8) -> Int {
  opaque

  claim 0 <= result <= 1

  if matches(slot, row) { 0 } else { 1 }
}

pub spec fn skipping_faults(slot: Slot) -> Int {
  if slot.presence is :required { 1 } else { 0 }
}

// How far a fit has got: up to this slot and this row, with so many faults.
pub spec data Progress { slot: Int, row: Int, faults: Int }
pub spec data Fit { points: List<Progress> }

pub spec fn Fit.faults(self) -> Int { @points.last()?.faults else 0 }

// A step puts a row in a slot, adds a row, or skips a slot once the first row is down.
pub spec fn is_step(slots: [Slot], rows: [u8], from: Progress, to: Progress) -> Bool {
  faults = to.faults - from.faults
  if not (0 <= from.slot <= to.slot <= slots.size and 0 <= from.row <= to.row <= rows.size) {
    false
  } else if to.slot == from.slot + 1 and to.row == from.row + 1 {
    faults == pairing_faults(slots[from.slot], rows[from.row])
  } else if to.slot == from.slot + 1 and to.row == from.row {
    from.row > 0 and faults == skipping_faults(slots[from.slot])
  } else {
    to.slot == from.slot and to.row == from.row + 1 and faults == 1
  }
}

// The points start at any slot, and lay the first `row_count` rows.
pub spec fn is_path(slots: [Slot], rows: [u8], points: [Progress], row_count: Int) -> Bool {
  points.size > 0
    and 0 <= points[0].slot <= slots.size
    and points[0].row == 0
    and points[0].faults == 0
    and points[points.size - 1].row == row_count
    and every at in 1..points.size { is_step(slots, rows, points[at - 1], points[at]) }
}

pub spec fn is_fit(slots: [Slot], rows: [u8], fit: Fit) -> Bool {
  is_path(slots, rows, fit.points, rows.size)
}

pub spec fn fits_a_version(versions: [List<Slot>], rows: [u8], fit: Fit) -> Bool {
  any slots in versions { is_fit(slots, rows, fit) }
}

// No fit anywhere on any version of the tape has fewer faults.
pub spec fn is_best(versions: [List<Slot>], rows: [u8], fit: Fit) -> Bool {
  fits_a_version(versions, rows, fit) and every rival: Fit {
    if fits_a_version(versions, rows, rival) { fit.faults() <= rival.faults() }
  }
}

pub spec fn Fit.puts(self, row: Int, slot: Int) -> Bool {
  any at in 1..@points.size {
    @points[at - 1].row == row
      and @points[at - 1].slot == slot
      and @points[at].row == row + 1
      and @points[at].slot == slot + 1
  }
}

// Every best fit puts this row in this slot.
pub spec fn is_pinned(versions: [List<Slot>], rows: [u8], row: Int, slot: Int) -> Bool {
  every fit: Fit {
    if is_best(versions, rows, fit) { fit.puts(row, slot) }
  }
}

pub spec fn are_apart(one: Fit, other: Fit) -> Bool {
  every point in one.points {
    not (one.puts(point.row, point.slot) and other.puts(point.row, point.slot))
  }
}

// Two of the best fits put no row in the same slot. Their stretches of the tape may overlap.
pub spec fn fits_in_two_places(versions: [List<Slot>], rows: [u8]) -> Bool {
  any one: Fit {
    any other: Fit {
      is_best(versions, rows, one) and is_best(versions, rows, other) and are_apart(one, other)
    }
  }
}

spec fn is_copy_at(versions: [List<Slot>], rows: [u8], start: Int) -> Bool {
  any slots in versions {
    0 <= start
      and start + rows.size <= slots.size
      and every at, row in rows { matches(slots[start + at], row) }
  }
}

// The plainest case of two places: the reread matches the tape row for row, from two starts.
pub proof fn two_copies_are_two_places(versions: [List<Slot>], rows: [u8], one: Int, other: Int) {
  require one != other, is_copy_at(versions, rows, one), is_copy_at(versions, rows, other)
  claim fits_in_two_places(versions, rows)

  copy_is_best(versions, rows, one)
  copy_is_best(versions, rows, other)
}

spec fn straight(start: Int, row_count: Int) -> Fit {
  Fit {
    points: range_list(0, row_count + 1).map(row => Progress { slot: start + row, row, faults: 0 }),
  }
}

proof fn copy_is_best(versions: [List<Slot>], rows: [u8], start: Int) {
  require is_copy_at(versions, rows, start)
  claim is_best(versions, rows, straight(start, rows.size))

  prove every rival: Fit {
    if fits_a_version(versions, rows, rival) { rival.faults() >= 0 }
  } by {
    prove every at in 0..rival.points.size { rival.points[at].faults >= 0 }
  }
}
