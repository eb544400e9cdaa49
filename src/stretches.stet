// Chooses the stretches to read again: the columns in doubt, with enough on each side to place
// them.
import ./slips { max_slip }
import ./span { Span }
import ./vote { Column }

const first_context = 12
const max_context = 512
const max_core = 512

// A column that's in doubt. `misses` counts the rereads of it that didn't get to vote on it.
pub data Doubt { column: Size, misses: Size }

pub data Stretch { columns: Span, doubts: List<Size> }

pub spec fn Stretch.has(self, column: Int) -> Bool { @columns.from <= column < @columns.to }

spec fn has_a_doubt(stretch: Stretch, doubts: [Doubt]) -> Bool {
  any doubt in doubts { stretch.has(doubt.column) }
}

spec fn is_covered(doubt: Doubt, stretches: [Stretch]) -> Bool {
  any stretch in stretches { stretch.has(doubt.column) }
}

// Covers the doubts, which are in order. Those whose contexts touch share a stretch, unless that
// would make it very long.
pub fn covering(columns: [Column], doubts: [Doubt]) -> List<Stretch> {
  claim every stretch in result { has_a_doubt(stretch, doubts) }
  claim every doubt in doubts { is_covered(doubt, result) }

  holes = columns.map(column => column.punched_holes())
  var stretches = List<Stretch>()
  for doubt in doubts {
    // The one reading that passed a row may have slipped there, so the context starts beyond that.
    clearance = if columns[doubt.column].has_one_voter() { max_slip } else { 0 }
    around = with_context(holes, doubt, clearance)
    if edit stretches.last() is some(last)
        and around.from <= last.columns.to
        and doubt.column - last.doubts[0] < max_core {
      last.columns = Span {
        from: min(last.columns.from, around.from),
        to: max(last.columns.to, around.to),
      }

      last.doubts.push(doubt.column)
    } else {
      stretches.push(Stretch { columns: around, doubts: [doubt.column] })
    }
  }

  stretches
}

// Context is measured in changes from one row to the next, since only a reread that sees both ends
// of a run can tell its length. Each miss doubles it, to get clear of a repeated passage.
fn with_context(holes: [u8], doubt: Doubt, clearance: Size) -> Span {
  claim result.from <= doubt.column < result.to

  wanted = first_context << min(doubt.misses, 6)

  var from = doubt.column, changes = 0
  while from > 0 and changes < wanted and doubt.column - from < max_context {
    from -= 1
    if doubt.column - from > clearance and holes[from] != holes[from + 1] { changes += 1 }
  }

  var to = doubt.column + 1
  changes = 0
  while to < holes.size and changes < wanted and to - doubt.column <= max_context {
    if to - doubt.column > clearance and holes[to] != holes[to - 1] { changes += 1 }
    to += 1
  }

  Span { from, to }
}
