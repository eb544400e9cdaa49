// The recovery of one tape, in rounds. Each round asks for the stretches in doubt, so that it takes
// one pass over the tape, and then counts the rereads that came back.
import ./align
import ./corridor { Point }
import ./fit { fits_in_two_places }
import ./layout { Layout }
import ./lineup { Lineup, votes_of }
import ./placing { Placement }
import ./span { Span }
import ./stretches { Doubt, Stretch }
import ./vote { Lead }

// Where a stretch lies in one of the full readings.
pub data Place { reading: Size, from: Size, to: Size }

// A stretch to read again. `reading` is the number that the reread will go by.
pub data Request { reading: Size, stretch: Stretch, places: List<Place> }

// Leaves room for a volunteer to start early and stop late.
pub fn Request.max_rows(self) -> Size { @stretch.columns.size() * 3 / 2 + 64 }

pub type Answer = reread(List<u8>) | declined
pub type Outcome = counted | ambiguous | no_fit

// What became of a reread.
pub data Verdict { reading: Size, outcome: Outcome }

pub type Inquiry {
  pub readonly lineup: Lineup,
  pub readonly lead: Lead,
  pub readonly full_readings: Size,
  next_reading: Size,
  misses: Map<Size, Size> = Map(),  // by column id
  declined: Set<Size> = Set(),      // column ids
}
  // Whatever is reread, no row of a full reading is lost or reordered.
  claim every reading in 0..@full_readings { @lineup.has_whole(reading) }
  claim every reading: Size {
    if @lineup.readings.has(reading) { reading < @next_reading }
  }

// Each request has a number of its own, which no earlier reading has had.
pub spec fn Inquiry.is_next_round(self, requests: [Request]) -> Bool {
  every at, request in requests { request.reading == @next_reading + at }
}

pub fn Inquiry.open(readings: [List<u8>], lead: Lead) -> Inquiry {
  claim every reading: Size { result.lineup.readings.get(reading) == readings.get(reading) }
  claim result.full_readings == readings.size and result.lead == lead

  Inquiry {
    lineup: Lineup.of(readings),
    lead,
    full_readings: readings.size,
    next_reading: readings.size,
  }
}

// The vote in this column is still in doubt, and the workstation hasn't declined to reread it.
spec fn Inquiry.is_open(self, at: Size) -> Bool {
  @lineup.columns.get(at) is some(column)
    and @lineup.is_doubtful(at, @lead)
    and not @declined.has(column.id)
}

// The next round's requests, in the order of the tape.
pub fn Inquiry.requests(self) -> List<Request> {
  claim @is_next_round(result)
  claim every request in result {
    any at: Size { request.stretch.has(at) and @is_open(at) }
  }

  claim every at: Size {
    if @is_open(at) {
      any request in result { request.stretch.has(at) }
    }
  }

  is_in_doubt = @lineup.doubtful(@lead)
  var doubts = List<Doubt>()
  for at, column in @lineup.columns {
    invariant every doubt in doubts { @is_open(doubt.column) }
    invariant every done in 0..at {
      if @is_open(done) {
        any doubt in doubts { doubt.column == done }
      }
    }

    if is_in_doubt[at] and not @declined.has(column.id) {
      doubts.push(Doubt { column: at, misses: @misses.get(column.id) else 0 })
    }
  }

  columns_by_reading = List.filled_by(@full_readings, reading => @lineup.columns_of(reading))
  var requests = List<Request>()
  chosen = stretches.covering(@lineup.columns, doubts)
  for done, stretch in chosen {
    invariant requests.size == done
      and every at, request in requests { request.stretch == chosen[at] }

    places = List.filled_by(@full_readings, reading => Place {
      reading,
      from: columns_by_reading[reading].partition_point(column => column < stretch.columns.from),
      to: columns_by_reading[reading].partition_point(column => column < stretch.columns.to),
    })

    requests.push(Request { reading: @next_reading + requests.size, stretch, places })
  }

  requests
}

// The earlier readings are as they were. Any other is just what was sent under its number.
pub spec fn only_adds(before: Lineup, after: Lineup, answers: Map<Size, Answer>) -> Bool {
  every reading: Size {
    after.readings.get(reading) == before.readings.get(reading)
      or (not before.readings.has(reading)
        and answers.get(reading) is some(:reread(rows))
        and after.readings.get(reading) == rows)
  }
}

// Ends the round that asked for `requests`. The answers are keyed by the requests' readings.
pub fn Inquiry.end_round(
  edit self,
  requests: [Request],
  answers: Map<Size, Answer>,
) -> List<Verdict> {
  proved require @is_next_round(requests)
  claim only_adds(old @lineup, @lineup, answers)
  claim @full_readings == old @full_readings and @lead == old @lead

  // A reread that fits equally well in two places, anywhere on the tape, has no vote in any column.
  claim every reading: Size {
    if answers.get(reading) is some(:reread(rows))
        and not (old @lineup).readings.has(reading)
        and fits_in_two_places(placing.versions_of((old @lineup).columns, old @lead), rows) {
      not @lineup.readings.has(reading)
        and every column in @lineup.columns { votes_of(column, reading) == 0 }
    }
  }

  // Each reread gets a verdict, and has joined the lineup just if that's `counted`.
  claim every request in requests {
    if answers.get(request.reading) is some(:reread(_)) {
      any verdict in result { verdict.reading == request.reading }
    }
  }

  claim every verdict in result {
    (verdict.outcome is :counted) == @lineup.readings.has(verdict.reading)
  }

  claim if result.all(verdict => verdict.outcome is not :counted) {
    identical(@lineup, old @lineup)
  }

  // Every reread is placed on the tape as it stood when it was asked for. Columns move as rereads
  // add rows, so they're found again by their ids.
  versions = placing.versions_of(@lineup.columns, @lead)
  ids = @lineup.columns.map(column => column.id)

  // Working backward, few of the columns that are still to be found have moved.
  var verdicts = List<Verdict>()
  for at, request in reverse requests {
    invariant every reading: Size {
      if @lineup.readings.has(reading) {
        reading < @next_reading or @next_reading + at <= reading < @next_reading + requests.size
      }
    }

    // No reread with two places has joined the lineup.
    invariant every reading: Size {
      if answers.get(reading) is some(:reread(rows)) and fits_in_two_places(versions, rows) {
        @lineup.readings.has(reading) == (old @lineup).readings.has(reading)
      }
    }

    // Each reread so far has its verdict.
    invariant every done in at..requests.size {
      if answers.get(requests[done].reading) is some(:reread(_)) {
        any verdict in verdicts { verdict.reading == requests[done].reading }
      }
    }

    invariant every verdict in verdicts {
      verdict.reading >= @next_reading + at
        and (verdict.outcome is :counted) == @lineup.readings.has(verdict.reading)
    }

    invariant identical(@lineup, old @lineup)
      or any verdict in verdicts { verdict.outcome is :counted }

    match answers.get(request.reading) else continue {
      :declined => for column in request.stretch.doubts { @declined.add(ids[column]) }
      :reread(rows) => {
        placement = placing.place(versions, request.stretch.columns, rows)
        outcome = count(edit @lineup, ids, request, rows, placement)
        verdicts.push(Verdict { reading: request.reading, outcome })
        for column in request.stretch.doubts {
          has_voted = placement is :fits(_, place) and place.from <= column < place.to
          if not has_voted { @misses.get_or_insert(ids[column], 0) += 1 }
        }
      }
    }
  }

  @next_reading += requests.size
  verdicts.reversed()
}

// Gives a reread its votes, if it has one place. `ids` are the columns that it was placed among.
fn count(
  edit lineup: Lineup,
  ids: [Size],
  request: Request,
  rows: [u8],
  placement: Placement,
) -> Outcome {
  claim (result is :counted) == (placement is :fits(_, _))
  claim if result is not :counted { identical(lineup, old lineup) }
  claim if result is :counted {
    lineup.readings.get(request.reading) is some(kept) and kept == rows
  }

  claim every other: Size {
    other == request.reading or lineup.readings.get(other) == (old lineup).readings.get(other)
  }

  claim every other: Size {
    if (old lineup).has_whole(other) { lineup.has_whole(other) }
  }

  match placement {
    :ambiguous => :ambiguous
    :no_fit => :no_fit
    :fits(part, place) => {
      asked = request.stretch.columns
      from_start = asked.from == 0 and place.from == 0
      to_end = asked.to == ids.size and place.to == ids.size
      from = if from_start { 0 } else { lineup.find(ids[place.from], place.from) }
      to = if to_end {
        lineup.columns.size
      } else {
        lineup.find(ids[place.to - 1], place.to - 1) + 1
      }

      lineup.add(request.reading, copy rows, Layout {
        start: Point { column: from, row: part.from },
        steps: align.steps(lineup.columns[from..to], rows[part.from..part.to]),
        from_start,
        to_end,
      })

      :counted
    }
  }
}
