import ./worn { SmallReading, rows_of }

// The plain table of edit distances, whose cell (i, j) is for the first i and j rows.
fn distances(draft: [u8], rows: [u8]) -> List<List<Int>> {
  var table = List.filled_by(draft.size + 1, i => List.filled_by(rows.size + 1, j => i + j))
  for i, column in draft {
    for j, row in rows {
      slipped = min(table[i][j + 1], table[i + 1][j]) + 1
      table[i + 1][j + 1] = min(table[i][j] + Int(column != row), slipped)
    }
  }

  table
}

test "each match gets as far as its faults allow, and the list ends when a side can run out" (
  first: SmallReading,
  second: SmallReading,
) {
  (draft, rows) = (rows_of(first), rows_of(second))
  table = distances(draft, rows)
  found = reaches(draft, rows, 12)
  for faults, reach in found {
    expect reach.faults == faults and table[reach.point.column][reach.point.row] <= faults
    can_run_out =
      table[draft.size].any(cost => cost <= faults) or table.any(line => line[rows.size] <= faults)
    expect reach.runs_out(draft, rows) == can_run_out
    expect (faults == found.size - 1) == can_run_out
    if can_run_out { break }

    further = reach.rows() + 1
    expect table[further..].all(line => line[further..].all(cost => cost > faults))
  }
}
