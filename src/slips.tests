import ./lineup { Lineup }
import ./worn { blank, counting, numbered_lines, varied_tape }

// The rows that a reread votes with and the columns that it votes in, beside just one reading.
fn votes(reading: [u8], asked: (Int, Int), rows: [u8]) -> List<Int> {
  versions = matching.versions_of(Lineup.of([copy reading]).columns, 2)
  :fits(best_part, best_place) =
    placing.place(versions, Span { from: asked.0, to: asked.1 }, rows) else panic("it fits")
  :fits(part, place) = allow_for(versions[0], rows, best_part, best_place) else return []
  [part.from, part.to, place.from, place.to]
}

test "where no row recurs, a reread keeps all its votes" {
  tape = counting(1, 200)
  expect votes(tape, (50, 100), tape[50..100]) == [0, 50, 50, 100]
}

test "a reread has no vote on a run or a repeat that it stops inside" {
  repeated = each(blank(20), counting(101, 121))
  tape = counting(1, 101) + repeated + repeated + counting(121, 200)
  expect votes(tape, (10, 110), tape[10..110]) == [0, 90, 10, 100]
}

test "a reread that ends in rows that the tape lacks stops short of their place" {
  tape = counting(1, 200)
  [_, _, _, last] =
    votes(tape, (10, 100), tape[10..100] + counting(200, 210)) else panic("it votes")
  expect last <= 90
}

test "a reread votes across a slip, though it would have fewer faults along the wrong lines" {
  tape = numbered_lines(100, copies: 1)
  [from, to, first, last] =
    votes(tape[..300] + tape[360..], (50, 400), tape[50..460]) else panic("it votes")
  expect first == 50 + from and last == 50 + to - 60 and first < 300 < last
}

test "a reread votes out into the leader, unless it has rows there that the tape lacks" {
  body = varied_tape(300)
  rows = blank(50) + body[..200]
  expect votes(blank(400) + body, (350, 600), rows)[2] == 350
  expect votes(blank(400) + body[10..], (350, 590), rows)[2] > 400
}
