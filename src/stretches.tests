import ./lineup { Lineup }
import ./worn { bounds, bytes }

fn spans_for(tape: Str, doubts: [Size], misses: Size = 0, readings: Size = 2) -> List<(Int, Int)> {
  columns = Lineup.of(List.filled(readings, bytes(tape))).columns
  stretches = covering(columns, doubts.map(column => Doubt { column, misses }))
  bounds(stretches.map(stretch => stretch.columns))
}

test "a doubt gets twelve rows on each side, as far as the tape goes" {
  expect spans_for("ab".repeat(100), [3, 100, 199]) == [(0, 16), (88, 113), (187, 200)]
}

test "doubts that are close share a stretch" {
  expect spans_for("ab".repeat(100), [50, 75, 101]) == [(38, 88), (89, 114)]
}

test "each miss doubles the context, up to a limit" {
  expect spans_for("ab".repeat(1000), [1000], misses: 2) == [(952, 1049)]
  expect spans_for("ab".repeat(1000), [1000], misses: 100) == [(488, 1513)]
}

test "a stretch reaches past both ends of a run" {
  expect spans_for("ab".repeat(25) + "0".repeat(100) + "ab".repeat(25), [50]) == [(38, 162)]
}

test "a long patch of doubt is asked for in pieces" {
  doubts = List.filled_by(1000, column => Size(column))
  expect spans_for("ab".repeat(500), doubts) == [(0, 524), (500, 1000)]
}

test "a row that only one reading passed gets 150 more rows on each side, up to the same limit" {
  expect spans_for("ab".repeat(1000), [1000], readings: 1) == [(838, 1163)]
  expect spans_for("ab".repeat(1000), [1000], misses: 100, readings: 1) == [(488, 1513)]
}
