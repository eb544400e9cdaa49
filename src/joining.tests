import codec
import random
import ./report
import ./separating
import ./vote { Column }
import ./worn {
  Seen, SmallReading, TapeKind, blank, numbered_lines, rows_of, tape_of, trace_worn, varied_tape,
}

fn Joined.hex(self) -> Text { report.bytes_in_hex(@lineup) }

fn Joined.counted(self) -> List<Size> { @lineup.readings.keys().sorted() }

// Cuts a tape into overlapping parts, and reads each once or twice. Origins are on the whole tape.
fn worn_parts(tape: [u8], edit rng: random.Rng) -> List<(Piece, List<Seen>)> {
  var parts = List<(Piece, List<Seen>)>(), from = 0
  loop {
    to = min(from + rng.between(200, 400), tape.size)
    for _ in 0..rng.between(1, 2) {
      seen = trace_worn(tape[from..to], 0.01, edit rng)
        .map(it => Seen { row: it.row, origin: from + it.origin })
      is_flagged = rng.chance(0.5)
      parts.push(
        (
          Piece {
            rows: seen.map(it => it.row),
            from_start: is_flagged and from == 0,
            to_end: is_flagged and to == tape.size,
          },
          seen,
        )
      )
    }

    if to == tape.size { return parts }
    from = to - rng.between(100, 150)
  }
}

data SmallPiece { rows: SmallReading, flag: Bool?, is_long: Bool }
type SmallPieces = List<SmallPiece> where 1 <= it.size <= 5

// Some are odd rows around a common passage, so that they can be placed by their contents.
fn pieces_of(small: SmallPieces) -> List<Piece> {
  small.map(it => {
    rows = rows_of(it.rows)
    middle = if it.is_long { varied_tape(100) } else { [] }
    Piece {
      rows: rows[..rows.size / 2] + middle + rows[rows.size / 2..],
      from_start: it.flag == true,
      to_end: it.flag == false,
    }
  })
}

// ---- Which pieces join ----

test "a piece joins once another has bridged the gap to it" {
  tape = varied_tape(900)
  joined = join([], [tape[..400], tape[550..], tape[350..600]].map(rows => Piece { rows }))
  expect joined.counted() == [0, 1, 2] and joined.hex() == codec.hex(tape)
  expect joined.lineup.open_ends() == OpenEnds { start: true, end: true }
}

test "a piece that closes an end lets another line up from there, though it fits nowhere" {
  tape = varied_tape(900)
  joined = join(
    [],
    [
      Piece { rows: tape[890..], to_end: true },
      Piece { rows: tape[600..], to_end: true },
      Piece { rows: tape[..700] },
      Piece { rows: tape[..10], from_start: true },
    ],
  )

  expect joined.counted() == [0, 1, 2] and joined.hex() == codec.hex(tape)
  expect joined.lineup.columns_of(0) == List.filled_by(10, at => Size(890 + at))
  expect joined.lineup.open_ends() == OpenEnds { start: true }
}

test "a piece stays out if a later one supplies its second place, as does any that needed it" {
  body = varied_tape(1500)
  tape = body[..1200] + body[750..1050] + body[1200..]
  var pieces =
    [tape[..950], tape[750..1050], tape[900..1260], tape[1150..1600]].map(rows => Piece { rows })
  expect join([], pieces[..2]).counted() == [0, 1]
  joined = join([], pieces)
  expect joined.counted() == [0, 2, 3] and joined.ambiguous.has(1)
  expect joined.hex() == codec.hex(tape[..1600])

  // Here the second place is before the start, and the third piece only overlaps the second.
  pieces = [
    body[100..950],
    body[750..1050],
    body[1000..1200],
    (body[700..1050] + body[..200])[..],
  ].map(rows => Piece { rows })
  for at in 0..50 { pieces[3].rows[at] ^= 255 }
  expect join([], pieces).counted() == [0, 3]
}

test "a piece doesn't supply its own second place" {
  body = varied_tape(700)
  tape = body + body[450..500]
  expect join([], [Piece { rows: tape[..500] }, Piece { rows: tape[450..] }]).hex()
    == codec.hex(tape)
}

test "a long overlap goes before a false one that lies inside a repeated passage" {
  body = varied_tape(1200)
  tape = body[..700] + body[550..600] + body[700..]
  joined = join([], [tape[..600], tape[700..], tape[400..850]].map(rows => Piece { rows }))
  expect joined.hex() == codec.hex(tape)
}

test "flagged pieces line up beside a full reading, however many copies the tape has" {
  tape = numbered_lines(50, copies: 12)
  joined = join(
    [tape],
    [
      Piece { rows: tape[..1001], from_start: true },
      Piece { rows: tape[1001..], to_end: true },
      Piece { rows: tape[1001..2001] },
    ],
  )

  expect joined.lineup.columns_of(1) + joined.lineup.columns_of(2) == joined.lineup.columns_of(0)
  expect joined.counted() == [0, 1, 2] and joined.ambiguous.has(3)
}

test "the order of the pieces doesn't change the bytes" (small: SmallPieces, seed: Int) {
  var rng = random.new(seed)
  for given in [pieces_of(small), worn_parts(rng.bytes(600), edit rng).map(part => part.0)] {
    var pieces = copy given
    rng.shuffle(edit pieces)
    expect join([], pieces).hex() == join([], given).hex()
  }
}

// ---- Where a piece votes ----

test "worn pieces all join, and each votes on just the part that it reached" (seed: Int) {
  var rng = random.new(seed)
  parts = worn_parts(rng.bytes(800), edit rng)
  lineup = join([], parts.map(part => part.0)).lineup
  expect lineup.readings.size == parts.size

  // Wear can blur which neighbor a row is, but no more than that.
  for column in lineup.columns {
    origin = parts[column.marks[0].reading].1[column.marks[0].at].origin
    for mark in column.marks {
      expect (parts[mark.reading].1[mark.at].origin - origin).abs() <= 3
    }

    for reading, (_, seen) in parts {
      inside = min(origin - seen[0].origin, seen[seen.size - 1].origin - origin)
      if inside.abs() > 3 { expect column.voters().has(reading) == (inside > 0) }
    }
  }
}

// Whether all of a reading's rows lie in one run, which has a row that some reading skipped. That's
// judged once slips have been moved, as they can change the rows, but before any vote is taken
// back.
fn is_inside_disputed_run(readings: [List<u8>], pieces: [Piece], reading: Size) -> Bool {
  var lineup = lay_out(readings, pieces).lineup
  separating.separate_slips(edit lineup)
  (columns, own) = (lineup.columns[..], lineup.columns_of(reading))
  rows = List.filled_by(columns.size, at => (columns[at].punched_holes(), loose_holes(columns, at)))
  rows.any(((model, loose)) => {
    is_in_run = rows.map(row => ((row.0 ^ model) & ~(row.1 | loose)) == 0)
    from = is_in_run[..own[0]].find_last_where(it => not it).map(at => at + 1) else 0
    to = own[0] + (is_in_run[own[0]..].find(false) else (columns.size - own[0]))
    own[own.size - 1] < to and columns[from..to].any(column => not column.skipped_by.is_empty())
  })
}

// The holes of a column that don't end a run: those that are tied, and a stray one that's wear.
fn loose_holes(columns: [Column], at: Size) -> u8 {
  holes = columns[at].punched_holes()
  near = columns[max(at - 8, 0)..min(at + 9, columns.size)].map(column => column.punched_holes())
  usual =
    near.first_where(row => (row ^ holes).count_ones() == 1 and near.count(it => it == row) >= 7)
  is_seen_twice = columns[at].marks.count(mark => mark.row == holes) > 1
  columns[at].tied_holes()
    | (if usual is some(row) and not is_seen_twice { row ^ holes } else { 0 })
}

test "a piece votes from its first row to its last, and further only if it's flagged" (
  full: SmallReading?,
  small: SmallPieces,
) {
  readings: List<List<u8>> = if full is some(rows) {
    [rows_of(rows) + varied_tape(100)]
  } else {
    []
  }

  pieces = pieces_of(small)
  lineup = join(readings, pieces).lineup
  for at, piece in pieces {
    reading = readings.size + at
    if piece.is_anchored(lineup.open_ends()) { expect lineup.readings.has(reading) }
    if not lineup.readings.has(reading) { continue }

    // One that lies wholly inside a run of disputed length may be left with no vote.
    own = lineup.columns_of(reading)
    if own.is_empty() {
      expect piece.rows.size <= 12 and not lineup.columns.any(column => column.has_vote_of(reading))
      expect is_inside_disputed_run(readings, pieces, reading)
      continue
    }

    from = if piece.from_start { 0 } else { own[0] }
    to = if piece.to_end { lineup.columns.size } else { own[own.size - 1] + 1 }
    expect lineup.columns.map(column => column.voters().has(reading))
      == List.filled_by(lineup.columns.size, column => from <= column < to)
  }
}

test "a piece may lose its votes in a run that only forms once a slip has been moved" {
  readings = [blank(1) + varied_tape(100)]
  pieces = [
    Piece { rows: blank(3) + varied_tape(100) + blank(4), to_end: true },
    Piece { rows: [1, 0, 3, 1, 0, 0], to_end: true },
    Piece { rows: [1, 0, 0], to_end: true },
    Piece { rows: blank(1) + varied_tape(100) + blank(2) },
  ]

  expect join(readings, pieces).lineup.columns_of(3).is_empty()
  expect is_inside_disputed_run(readings, pieces, 3)
}

// The drawn test above doesn't excuse this, and would fail on it. It takes about a million draws.
test "a piece that lies across two adjoining runs of disputed length gives up both" {
  body = varied_tape(100)
  pieces = [
    Piece { rows: [0, 1, 0], to_end: true },
    Piece { rows: [u8(0), 0, 1, 0] + body + [0, 1, 0, 0], from_start: true },
    Piece { rows: [u8(0), 1, 1, 0] + body + [0, 0, 1, 1], from_start: true },
    Piece { rows: [u8(1), 1, 0, 0] + body + [0, 1, 1, 1, 1], from_start: true },
    Piece { rows: [u8(0)] + body + [1], to_end: true },
  ]

  expect join([], pieces).lineup.columns_of(0).is_empty()
  expect not is_inside_disputed_run([], pieces, 0)
}

// ---- Stutters ----

test "a piece that stutters near either of its ends has no vote beyond the rows that it read" (
  kind: TapeKind,
  is_flagged: Bool,
  is_backward: Bool,
  seed: Int,
) {
  var rng = random.new(seed)
  tape = varied_tape(1300) + tape_of(kind, 900, edit rng) + varied_tape(20, 2)
  jam = rng.between(1400, 1700)
  stop = jam + [0, rng.between(2, 100)][rng.below(2)]
  stuttering = tape[..jam] + List.filled(rng.between(1, 150), tape[jam - 1]) + tape[jam..stop]

  // Inside a run, there's no telling how far it got.
  reached = stop + (tape[stop..].find_where(row => row != tape[stop - 1]) else panic("it ends"))
  full_count = rng.below(3)
  other = tape[..if full_count == 0 { reached + rng.between(1, 100) } else { tape.size }]
  sent = [copy other, stuttering].map(rows => Piece {
    rows: if is_backward { rows.reversed() } else { rows },
    from_start: is_flagged and not is_backward,
    to_end: is_flagged and is_backward,
  })

  lineup = join(List.filled(full_count, sent[0].rows), sent[min(full_count, 1)..]).lineup
  piece = max(full_count, 1)
  expect lineup.readings.has(0) and lineup.readings.has(piece)
  for column in lineup.columns {
    mark = column.mark_of(0) else continue
    origin = if is_backward { other.size - 1 - mark.at } else { mark.at }
    if origin >= reached { expect not column.has_vote_of(piece) }
    if origin < 1300 { expect column.has_vote_of(piece) }
  }
}

test "a stutter of thousands of rows isn't spread over the rows that follow" {
  tape = numbered_lines(8500, copies: 1)
  stuttering = Piece { rows: tape[..45_004] + List.filled(5000, tape[45_003]) }
  lineup = if each(false, true) {
    join([tape], [stuttering]).lineup
  } else {
    join([], [Piece { rows: tape[..50_000] }, stuttering]).lineup
  }

  expect lineup.columns_of(1)[stuttering.rows.size - 1] < lineup.columns_of(0)[45_005]
}

test "a stray hole in a gap doesn't make a piece that stops there a stutter" {
  tape = varied_tape(100) + blank(100) + varied_tape(100, 2)
  var full = copy tape, rows = copy tape[..180]
  at = each(100, 101, 170, 179)
  if each(false, true) { full[at] = 4 } else { rows[at] = 4 }
  lineup = join([full], [Piece { rows, from_start: each(false, true) }]).lineup
  expect lineup.columns.size == tape.size

  // In the gap's first row, it could as well be a row that was dropped.
  if at > 100 {
    expect lineup.columns_of(1) == List.filled_by(180, column => Size(column))
  }
}

// ---- Pieces that start or stop inside a run ----

// The votes for and against each disputed row.
fn Joined.disputes(self) -> List<(Size, Size)> {
  @lineup.columns
    .filter(column => not column.skipped_by.is_empty())
    .map(column => (column.presence().yes, column.presence().no))
    .sorted()
}

test "pieces that start or stop inside a run, having read no more of it, change no vote on its length" (
  seed: Int,
) {
  var rng = random.new(seed)
  (before, after) = (varied_tape(300), varied_tape(300, 2))
  sizes = List.filled_by(rng.between(2, 4), _ => rng.between(1, 8))
  shortest = sizes.sorted()[0]

  // Those that get through it may be pieces too, which join before or after the others.
  full_count = rng.between(1, sizes.size)
  readings = sizes[..full_count].map(size => before + blank(size) + after)
  through =
    sizes[full_count..].map(size => Piece { rows: before[200..] + blank(size) + after[..100] })
  partial = List.filled_by(rng.between(1, 4), _ => {
    (run, size) = (blank(rng.between(1, shortest)), [100, 300][rng.below(2)])
    is_flagged = size == 300 and rng.chance(0.5)
    if rng.chance(0.7) {
      Piece { rows: before.last_items(size) + run, from_start: is_flagged }
    } else {
      Piece { rows: run + after[..size], to_end: is_flagged }
    }
  })

  joined = join(readings, through + partial)
  expect joined.counted().size == sizes.size + partial.size
  expect joined.disputes() == join(readings, through).disputes()
}

test "a piece that has read more of a run than some reading has a say on just those rows" {
  (before, after) = (varied_tape(100), varied_tape(100, 2))
  piece = Piece { rows: before + blank(11), from_start: each(false, true) }
  joined = join([10, 12].map(size => before + blank(size) + after), [piece])
  expect joined.hex() == codec.hex(piece.rows) + "??" + codec.hex(after)
}
