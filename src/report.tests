import ./joining
import ./piece { Piece }
import ./worn {
  SmallReadings, blank, bounds, bytes, misread, pointers, rows_of, texts, varied_tape,
}

fn all_rows(lineup: Lineup) -> List<Row> { rows(lineup, Span { from: 0, to: lineup.columns.size }) }

fn rows_from(readings: [Str]) -> List<Row> { all_rows(Lineup.of(texts(readings))) }

test "a row points to its own position in each reading" {
  [_, a, p, _] = rows_from(["TAPE", "TPE", "TTAQE"]) else panic("four rows are due")
  expect pointers(a.support) == [(0, 1), (2, 2)] and a.skipped_by == [1]
  expect pointers(p.support) == [(0, 2), (1, 1)] and pointers(p.dissent) == [(2, 3)]
}

test "a row that no reading got right points to the rows that it was built from" {
  row = rows_from(["xFy", "xEy", "xCy"])[1]
  expect row.byte == 'G' and row.support.is_empty()
  expect pointers(row.dissent) == [(0, 1), (1, 1), (2, 1)]
}

test "an uncertain row says which votes were tied" {
  [_, hole, _, _, presence] = rows_from(["xAyzw", "xCyz"]) else panic("five rows are due")
  expect hole.byte is none and presence.byte is none
  expect hole.uncertain == Tie { punched_holes: 'A', tied_holes: 2, tied_presence: false }
  expect presence.uncertain == Tie { punched_holes: 'w', tied_holes: 0, tied_presence: true }
}

test "the hex agrees with the rows" (small: SmallReadings) {
  lineup = Lineup.of(small.map(reading => rows_of(reading)))
  expect bytes_in_hex(lineup)
    == all_rows(lineup).map(row => row.byte.map(byte => Int(byte).hex(2)) else "??").join("")
}

test "narrow votes are listed as doubts, even where the row was voted out" {
  lineup = Lineup.of([bytes("abcdefgh"), bytes("aBCdefgh"), bytes("abcdef#gh")])
  expect doubts(lineup, 2) == [Span { from: 1, to: 3 }, Span { from: 6, to: 6 }]
  expect doubts(lineup, 1) == [Span { from: 6, to: 6 }]
}

test "a row that was narrowly voted out joins the doubt that it touches" {
  lineup = Lineup.of([bytes("abcdef"), bytes("abCdef"), bytes("abc#def")])
  expect doubts(lineup, 2) == [Span { from: 2, to: 3 }]
}

fn doubts_of(pieces: [Piece]) -> List<(Int, Int)> {
  bounds(doubts(joining.join([], pieces).lineup, each(1, 8)))
}

test "a row that only one reading passed is in doubt, but not the blank ones at an open end" {
  tape = blank(20) + varied_tape(100) + blank(10) + varied_tape(10, 2) + blank(30)
  inner = Piece { rows: tape[50..100] }
  expect doubts_of([Piece { rows: tape }, inner]) == [(20, 50), (100, 140)]
  expect doubts_of([Piece { rows: tape, from_start: true }, inner]) == [(0, 50), (100, 140)]
  expect doubts_of([Piece { rows: tape, to_end: true }, inner]) == [(20, 50), (100, 170)]
}

test "the blank run at an open end stops at a stray hole, and a tie there is still in doubt" {
  tape = blank(20) + varied_tape(100)
  var stray = blank(30) + tape
  at = each(10, 40)
  stray[at] = 1
  expect doubts_of([Piece { rows: tape }, Piece { rows: stray }]) == [(at, max(at + 1, 30))]
}

test "a tape that's all blank has no doubts if either end is open" {
  (from_start, to_end) = each((false, false), (true, false), (false, true))
  expect doubts_of([50, 20].map(size => Piece { rows: blank(size), from_start, to_end })).is_empty()
}

test "a row of the wrong parity is listed by its place among the recovered rows" {
  rows = misread(varied_tape(40, parity: :even), 30)
  lineup = Lineup.of([rows, rows, rows, rows[..10] + [1, 2] + rows[10..]])
  expect doubts(lineup, 2, :even) == [Span { from: 30, to: 31 }]
  expect doubts(lineup, 3, :even) == [Span { from: 10, to: 10 }, Span { from: 30, to: 31 }]
}

test "a row that only one reading passed is in doubt, though its parity is right" {
  tape = blank(20) + varied_tape(100, parity: :even)
  lineup = joining.join([], [Piece { rows: tape }, Piece { rows: tape[50..] }]).lineup
  expect doubts(lineup, 2, :even) == [Span { from: 20, to: 50 }]
  expect doubts(lineup, 2, :odd) == [Span { from: 20, to: 120 }]
}
