// Finds the cheapest way to line a reading up with the columns of earlier ones. This is Gotoh's
// algorithm, with each cost summed over the readings that are already in the column.
import ./corridor
import ./jam
import ./span { Span }
import ./vote { Column }

pub type Step =
  | paired   // The next row goes in the next column.
  | skipped  // The reading has nothing for the next column.
  | extra    // The next row needs a column of its own.

// A slip costs something to start as well as for each row, which keeps a long one in one piece.
const slip_cost = 2
const gap_cost = 3
const unreachable = 1 << 60

// Wear usually changes one hole, so a row that differs in few is likelier to be the same row.
fn change_cost(a: u8, b: u8) -> Int {
  if a == b { 0 } else { min(2 + (a ^ b).count_ones(), 6) }
}

fn pairing_cost(column: Column, row: u8) -> Int {
  column.marks.sum(mark => change_cost(mark.row, row)) + gap_cost * column.skipped_by.size
}

// How the cheapest paths reach one cell of the table. There are millions, so each is one byte.
data Choice { bits: u8 }

fn Choice.new(last: Step, continues_skip: Bool, continues_extra: Bool) -> Choice {
  skip_bit: u8 = if continues_skip { 4 } else { 0 }
  extra_bit: u8 = if continues_extra { 8 } else { 0 }
  Choice { bits: u8(Int(last)) | skip_bit | extra_bit }
}

fn Choice.last(self) -> Step { Step.all[Int(@bits & 3)] }

// Whether the cheapest path that ends with this step took the same step just before.
fn Choice.continues(self, step: Step) -> Bool {
  match step {
    :paired => false
    :skipped => (@bits & 4) != 0
    :extra => (@bits & 8) != 0
  }
}

// The steps take up just so many columns and rows.
pub spec fn uses_up(steps: [Step], columns: Int, rows: Int) -> Bool {
  steps.count(step => step is not :extra) == columns
    and steps.count(step => step is not :skipped) == rows
}

// A full reading may have been cut short, or may go on where the earlier ones were.
pub fn steps_of_full(columns: [Column], rows: [u8]) -> List<Step> {
  claim uses_up(result, columns.size, rows.size)

  shared = jam.shared_part(columns, rows)
  steps(columns[..shared.column], rows[..shared.row], may_stop: true)
    + List.filled(columns.size - shared.column, Step.skipped)
    + List.filled(rows.size - shared.row, Step.extra)
}

// With `may_stop`, a tie between stopping early and slipping further back goes to stopping.
pub fn steps(columns: [Column], rows: [u8], may_stop: Bool = false) -> List<Step> {
  claim uses_up(result, columns.size, rows.size)

  if columns.is_empty() { return List.filled(rows.size, Step.extra) }
  steps_within(corridor.find(columns, rows), columns, rows, may_stop)
}

fn steps_within(
  spans: [Span],
  columns: [Column],
  rows: [u8],
  may_stop: Bool = false,
) -> List<Step> {
  claim uses_up(result, columns.size, rows.size)

  choices = choose(spans, columns, rows, may_stop)
  var path = List<Step>(), i: Size = columns.size, j: Size = rows.size
  var slip: Step? = none
  while i > 0 or j > 0 {
    invariant uses_up(path, columns.size - i, rows.size - j)

    choice = choices[i][j - spans[i].from]
    step = slip else choice.last()
    path.push(step)
    if step is not :extra { i -= 1 }
    if step is not :skipped { j -= 1 }
    slip = if choice.continues(step) { step } else { none }
  }

  path.reverse()
  path
}

// Fills in the corridor's part of the table, whose cell (i, j) lines up the first i columns with
// the first j rows.
fn choose(spans: [Span], columns: [Column], rows: [u8], may_stop: Bool) -> List<List<Choice>> {
  var table = List<List<Choice>>()
  var best = List.filled(rows.size + 1, unreachable)
  var skipping = List.filled(rows.size + 1, unreachable)
  for i, span in spans {
    column = columns[max(i - 1, 0)]
    seen = column.marks.size

    // A reading that stopped in this column has nothing against a row after it.
    next = columns.get(i) else column
    passed = min(seen + column.skipped_by.size, next.marks.size + next.skipped_by.size)

    var choices = List<Choice>(), left = unreachable, extra = unreachable
    var diagonal = if i > 0 and span.from > spans[i - 1].from {
      best[span.from - 1]
    } else {
      unreachable
    }

    choices.reserve(span.size())
    for j in span.from..span.to {
      new_skip = best[j] + slip_cost * seen - Int(may_stop and j == rows.size)
      new_extra = left + slip_cost * passed - Int(may_stop and i == columns.size)
      continues_skip = skipping[j] <= new_skip
      continues_extra = extra <= new_extra
      skipping[j] = min(skipping[j], new_skip) + gap_cost * seen
      extra = min(extra, new_extra) + gap_cost * passed
      paired = if j > 0 { diagonal + pairing_cost(column, rows[j - 1]) } else { unreachable }

      slipped: Step = if extra <= skipping[j] { :extra } else { :skipped }
      cheapest = min(paired, min(skipping[j], extra))
      last: Step = if cheapest == paired { :paired } else { slipped }
      choices.push(Choice(last, continues_skip, continues_extra))

      diagonal = best[j]
      left = if i == 0 and j == 0 { 0 } else { cheapest }
      best[j] = left
    }

    table.push(choices)
  }

  table
}
