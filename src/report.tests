import ./worn { SmallReading, bytes, rows_of }

fn all_rows(lineup: Lineup) -> List<Row> { rows(lineup, Span { from: 0, to: lineup.columns.size }) }

fn rows_from(readings: [Str]) -> List<Row> {
  all_rows(Lineup.of(readings.map(reading => bytes(reading))))
}

fn pairs(sources: [Source]) -> List<(Int, Int)> {
  sources.map(source => (Int(source.reading), Int(source.at)))
}

test "a row points to its own position in each reading" {
  [_, a, p, _] = rows_from(["TAPE", "TPE", "TTAQE"]) else panic("four rows are due")
  expect pairs(a.support) == [(0, 1), (2, 2)] and a.skipped_by == [1]
  expect pairs(p.support) == [(0, 2), (1, 1)] and pairs(p.dissent) == [(2, 3)]
}

test "a row that no reading got right points to the rows that it was built from" {
  row = rows_from(["xFy", "xEy", "xCy"])[1]
  expect row.byte == 'G' and row.support.is_empty()
  expect pairs(row.dissent) == [(0, 1), (1, 1), (2, 1)]
}

test "an uncertain row says which votes were tied" {
  [_, hole, _, _, presence] = rows_from(["xAyzw", "xCyz"]) else panic("five rows are due")
  expect hole.byte is none and presence.byte is none
  expect hole.uncertain == Tie { punched_holes: 'A', tied_holes: 2, tied_presence: false }
  expect presence.uncertain == Tie { punched_holes: 'w', tied_holes: 0, tied_presence: true }
}

type SmallReadings = List<SmallReading> where 2 <= it.size <= 5

test "the hex agrees with the rows" (small: SmallReadings) {
  lineup = Lineup.of(small.map(reading => rows_of(reading)))
  expect bytes_in_hex(lineup)
    == all_rows(lineup).map(row => row.byte.map(byte => Int(byte).hex(2)) else "??").join("")
}

test "narrow votes are listed as doubts, even where the row was voted out" {
  lineup = Lineup.of([bytes("abcdefgh"), bytes("aBCdefgh"), bytes("abcdef#gh")])
  expect doubts(lineup, 2) == [Span { from: 1, to: 3 }, Span { from: 6, to: 6 }]
  expect doubts(lineup, 1) == [Span { from: 6, to: 6 }]
}

test "a row that was narrowly voted out joins the doubt that it touches" {
  lineup = Lineup.of([bytes("abcdef"), bytes("abCdef"), bytes("abc#def")])
  expect doubts(lineup, 2) == [Span { from: 2, to: 3 }]
}
