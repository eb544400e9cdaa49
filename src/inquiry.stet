// The recovery of one tape, in rounds. Each round asks for the stretches in doubt, so that it takes
// one pass over the tape, and then counts the rereads that came back.
import ./align
import ./fit { fits_in_two_places }
import ./joining
import ./layout { Layout }
import ./lineup { Lineup, votes_of }
import ./matching
import ./piece { Piece }
import ./placing { Placement, Snapshot }
import ./point { Point }
import ./realigning
import ./span { Span }
import ./stretches { Doubt, Stretch }
import ./vote { Lead, Parity }

// Where a stretch lies in a full reading or a piece.
pub data Place { reading: Size, from: Size, to: Size }

// A stretch to read again. `reading` is the number that the reread will go by. The flags ask for
// an end of the tape, which an open end may not be.
pub data Request {
  reading: Size,
  stretch: Stretch,
  places: List<Place>,
  from_start: Bool,
  to_end: Bool,
}

// Leaves room for a volunteer to start early and stop late.
pub fn Request.max_rows(self) -> Size { @stretch.columns.size() * 3 / 2 + 64 }

pub type Answer = reread(List<u8>) | declined
pub type Outcome = counted | ambiguous | no_fit

// What became of a piece or a reread.
pub data Verdict { reading: Size, outcome: Outcome }

pub type Inquiry {
  pub readonly lineup: Lineup,
  pub readonly lead: Lead,
  pub readonly parity: Parity?,
  pub readonly full_readings: Size,
  pub readonly piece_verdicts: List<Verdict>,
  next_reading: Size,
  misses: Map<Size, Size> = Map(),  // by column id
  declined: Set<Size> = Set(),      // column ids
}
  // Whatever is reread, no row of a full reading is lost or reordered.
  claim every reading in 0..@full_readings { @lineup.has_whole(reading) }
  claim every reading: Size {
    if @lineup.readings.has(reading) { reading < @next_reading }
  }

  // Rereads are numbered after the pieces, so a piece's verdict is final.
  claim @next_reading >= @full_readings + @piece_verdicts.size
  claim every at, verdict in @piece_verdicts {
    verdict.reading == @full_readings + at
      and (verdict.outcome is :counted) == @lineup.readings.has(@full_readings + at)
  }

// Each request has a number of its own, which no earlier reading has had.
pub spec fn Inquiry.is_next_round(self, requests: [Request]) -> Bool {
  every at, request in requests { request.reading == @next_reading + at }
}

pub fn Inquiry.open(
  readings: [List<u8>],
  lead: Lead,
  pieces: [Piece] = [],
  parity: Parity? = none,
) -> Inquiry {
  claim joining.is_made_of(result.lineup, readings, pieces)
  claim result.full_readings == readings.size and result.lead == lead and result.parity == parity

  // Neither the lead nor the parity has a part in lining them up.
  claim identical(result.lineup, joining.join(readings, pieces).lineup)

  // Each piece gets one verdict, in order, and has no vote unless that's `counted`.
  claim result.piece_verdicts.size == pieces.size
  claim every verdict in result.piece_verdicts {
    verdict.outcome is :counted
      or every column in result.lineup.columns { votes_of(column, verdict.reading) == 0 }
  }

  joined = joining.join(readings, pieces)
  piece_verdicts = List.filled_by(pieces.size, at => {
    reading = readings.size + at
    outcome: Outcome = if joined.lineup.readings.has(reading) {
      :counted
    } else if joined.ambiguous.has(reading) {
      :ambiguous
    } else {
      :no_fit
    }

    Verdict { reading, outcome }
  })

  Inquiry {
    lineup: joined.lineup,
    lead,
    parity,
    full_readings: readings.size,
    piece_verdicts,
    next_reading: readings.size + pieces.size,
  }
}

// This column is still in doubt, and the workstation hasn't declined to reread it.
spec fn Inquiry.is_open(self, at: Size) -> Bool {
  @lineup.columns.get(at) is some(column)
    and @lineup.is_doubtful(at, @lead, @parity)
    and not @declined.has(column.id)
}

// The next round's requests, in the order of the tape.
pub fn Inquiry.requests(self) -> List<Request> {
  claim @is_next_round(result)
  claim every request in result {
    any at: Size { request.stretch.has(at) and @is_open(at) }
  }

  claim every at: Size {
    if @is_open(at) {
      any request in result { request.stretch.has(at) }
    }
  }

  // Nobody is asked to read from or to an end of the tape that no reading has reached.
  claim every request in result {
    not (request.from_start and @lineup.open_ends().start)
      and not (request.to_end and @lineup.open_ends().end)
  }

  is_in_doubt = @lineup.doubtful(@lead, @parity)
  var doubts = List<Doubt>()
  for at, column in @lineup.columns {
    invariant every doubt in doubts { @is_open(doubt.column) }
    invariant every done in 0..at {
      if @is_open(done) {
        any doubt in doubts { doubt.column == done }
      }
    }

    if is_in_doubt[at] and not @declined.has(column.id) {
      doubts.push(Doubt { column: at, misses: @misses.get(column.id) else 0 })
    }
  }

  tracks = List
    .filled_by(@full_readings + @piece_verdicts.size, reading => Size(reading))
    .filter_map(reading => Track.of(@lineup, reading))
  var requests = List<Request>()
  chosen = stretches.covering(@lineup.columns, doubts)
  for done, stretch in chosen {
    invariant requests.size == done
      and every at, request in requests { request.stretch == chosen[at] }

    requests.push(Request {
      reading: @next_reading + requests.size,
      stretch,
      places: tracks.filter_map(track => track.place(stretch.columns)),
      from_start: stretch.columns.from == 0 and not @lineup.open_ends().start,
      to_end: stretch.columns.to == @lineup.columns.size and not @lineup.open_ends().end,
    })
  }

  requests
}

// The columns that a reading passed, and the one for each of its rows from `first_row` on.
data Track { reading: Size, passed: Span, first_row: Size, columns: List<Size> }

fn Track.of(lineup: Lineup, reading: Size) -> Track? {
  first = try lineup.columns.find_where(column => column.has_vote_of(reading))
  last = lineup.columns.find_last_where(column => column.has_vote_of(reading)) else first
  columns = lineup.columns_of(reading)
  mark = try lineup.columns[try columns.first()].mark_of(reading)
  Track { reading, passed: Span { from: first, to: last + 1 }, first_row: mark.at, columns }
}

// The part of a stretch that the reading holds, if it reaches the stretch at all.
fn Track.place(self, stretch: Span) -> Place? {
  if stretch.to <= @passed.from or @passed.to <= stretch.from { return none }
  Place {
    reading: @reading,
    from: @first_row + @columns.partition_point(column => column < stretch.from),
    to: @first_row + @columns.partition_point(column => column < stretch.to),
  }
}

// The earlier readings are as they were. Any other is just what was sent under its number.
pub spec fn only_adds(before: Lineup, after: Lineup, answers: Map<Size, Answer>) -> Bool {
  every reading: Size {
    after.readings.get(reading) == before.readings.get(reading)
      or (not before.readings.has(reading)
        and answers.get(reading) is some(:reread(rows))
        and after.readings.get(reading) == rows)
  }
}

// Ends the round that asked for `requests`. The answers are keyed by the requests' readings.
pub fn Inquiry.end_round(
  edit self,
  requests: [Request],
  answers: Map<Size, Answer>,
) -> List<Verdict> {
  proved require @is_next_round(requests)
  claim only_adds(old @lineup, @lineup, answers)
  claim @full_readings == old @full_readings and @lead == old @lead and @parity == old @parity
  claim @piece_verdicts == old @piece_verdicts

  // A reread that fits equally well in two places, anywhere on the tape, has no vote in any column.
  claim every reading: Size {
    if answers.get(reading) is some(:reread(rows))
        and not (old @lineup).readings.has(reading)
        and fits_in_two_places(matching.versions_of((old @lineup).columns, old @lead), rows) {
      not @lineup.readings.has(reading)
        and every column in @lineup.columns { votes_of(column, reading) == 0 }
    }
  }

  // Each reread gets a verdict, and has joined the lineup just if that's `counted`.
  claim every request in requests {
    if answers.get(request.reading) is some(:reread(_)) {
      any verdict in result { verdict.reading == request.reading }
    }
  }

  claim every verdict in result {
    (verdict.outcome is :counted) == @lineup.readings.has(verdict.reading)
  }

  claim if result.all(verdict => verdict.outcome is not :counted) {
    identical(@lineup, old @lineup)
  }

  // Every reread is placed on the tape as it stood when it was asked for. Columns move as rereads
  // add rows, so they're found again by their ids.
  tape = Snapshot.of(@lineup, @lead)
  ids = @lineup.columns.map(column => column.id)

  // Working backward, few of the columns that are still to be found have moved.
  var verdicts = List<Verdict>()
  for at, request in reverse requests {
    invariant every reading: Size {
      if @lineup.readings.has(reading) {
        reading < @next_reading or @next_reading + at <= reading < @next_reading + requests.size
      }
    }

    // No reread with two places has joined the lineup.
    invariant every reading: Size {
      if answers.get(reading) is some(:reread(rows)) and fits_in_two_places(tape.versions, rows) {
        @lineup.readings.has(reading) == (old @lineup).readings.has(reading)
      }
    }

    // Each reread so far has its verdict.
    invariant every done in at..requests.size {
      if answers.get(requests[done].reading) is some(:reread(_)) {
        any verdict in verdicts { verdict.reading == requests[done].reading }
      }
    }

    invariant every verdict in verdicts {
      verdict.reading >= @next_reading + at
        and (verdict.outcome is :counted) == @lineup.readings.has(verdict.reading)
    }

    invariant identical(@lineup, old @lineup)
      or any verdict in verdicts { verdict.outcome is :counted }

    match answers.get(request.reading) else continue {
      :declined => for column in request.stretch.doubts { @declined.add(ids[column]) }
      :reread(rows) => {
        placement = tape.judge(request.stretch.columns, rows)
        outcome = cast_reread(edit @lineup, ids, request, rows, placement)
        verdicts.push(Verdict { reading: request.reading, outcome })
        count_misses(edit @misses, ids, request, placement)
      }
    }
  }

  if verdicts.any(verdict => verdict.outcome is :counted) {
    realigning.realign(edit @lineup, @full_readings + @piece_verdicts.size)
  }

  @next_reading += requests.size
  verdicts.reversed()
}

// Counts a miss for each of the request's doubts that its reread didn't get to vote on.
fn count_misses(edit misses: Map<Size, Size>, ids: [Size], request: Request, placement: Placement) {
  for column in request.stretch.doubts {
    has_voted = placement is :fits(_, place) and place.from <= column < place.to
    if not has_voted { misses.get_or_insert(ids[column], 0) += 1 }
  }
}

// Gives a reread its votes, if it has one place. `ids` are the columns that it was placed among.
fn cast_reread(
  edit lineup: Lineup,
  ids: [Size],
  request: Request,
  rows: [u8],
  placement: Placement,
) -> Outcome {
  claim (result is :counted) == (placement is :fits(_, _))
  claim if result is not :counted { identical(lineup, old lineup) }
  claim if result is :counted {
    lineup.readings.get(request.reading) is some(kept) and kept == rows
  }

  claim every other: Size {
    other == request.reading or lineup.readings.get(other) == (old lineup).readings.get(other)
  }

  claim every other: Size {
    if (old lineup).has_whole(other) { lineup.has_whole(other) }
  }

  match placement {
    :ambiguous => :ambiguous
    :no_fit => :no_fit
    :fits(part, place) => {
      from_start = request.from_start and place.from == 0
      to_end = request.to_end and place.to == ids.size
      from = if from_start { 0 } else { lineup.find(ids[place.from], place.from) }
      to = if to_end {
        lineup.columns.size
      } else {
        lineup.find(ids[place.to - 1], place.to - 1) + 1
      }

      var laid = Layout {
        start: Point { column: from, row: part.from },
        steps: align.steps(lineup.columns[from..to], rows[part.from..part.to]),
        from_start,
        to_end,
      }

      // A reread doesn't lengthen the tape at an open end.
      open = lineup.open_ends()
      if open.start and from == 0 { laid.trim_start(:extra) }
      if open.end and to == lineup.columns.size { laid.trim_end(:extra) }
      lineup.add(request.reading, copy rows, laid)
      :counted
    }
  }
}
