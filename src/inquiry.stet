// The recovery of one tape, in rounds. Each round asks for the stretches in doubt, so that it takes
// one pass over the tape, and then counts the rereads that came back.
import ./lineup { Extent, Lineup }
import ./placing { Placement }
import ./span { Span }
import ./stretches { Doubt, Stretch }
import ./vote { Lead }

// Where a stretch lies in one of the full readings.
pub data Place { reading: Size, from: Size, to: Size }

// A stretch to read again. `reading` is the number that the reread will go by.
pub data Request { reading: Size, stretch: Stretch, places: List<Place> }

// Leaves room for a volunteer to start early and stop late.
pub fn Request.max_rows(self) -> Size { @stretch.columns.size() * 3 / 2 + 64 }

pub type Answer = reread(List<u8>) | declined
pub type Outcome = counted | ambiguous | no_fit

// What became of a reread.
pub data Verdict { reading: Size, outcome: Outcome }

pub type Inquiry {
  pub readonly lineup: Lineup,
  pub readonly lead: Lead,
  full_readings: Size,
  next_reading: Size,
  misses: Map<Size, Size> = Map(),  // by column id
  declined: Set<Size> = Set(),      // column ids
}

pub fn Inquiry.open(readings: [List<u8>], lead: Lead) -> Inquiry {
  Inquiry {
    lineup: Lineup.of(readings),
    lead,
    full_readings: readings.size,
    next_reading: readings.size,
  }
}

// The next round's requests, in the order of the tape.
pub fn Inquiry.requests(self) -> List<Request> {
  var doubts = List<Doubt>()
  for at, column in @lineup.columns {
    if column.is_in_doubt(@lead) and not @declined.has(column.id) {
      doubts.push(Doubt { column: at, misses: @misses.get(column.id) else 0 })
    }
  }

  columns_by_reading = List.filled_by(@full_readings, reading => @lineup.columns_of(reading))
  var requests = List<Request>()
  for stretch in stretches.covering(@lineup.columns, doubts) {
    places = List.filled_by(@full_readings, reading => Place {
      reading,
      from: columns_by_reading[reading].partition_point(column => column < stretch.columns.from),
      to: columns_by_reading[reading].partition_point(column => column < stretch.columns.to),
    })

    requests.push(Request { reading: @next_reading + requests.size, stretch, places })
  }

  requests
}

// Ends the round that asked for `requests`. The answers are keyed by the requests' readings.
pub fn Inquiry.end_round(
  edit self,
  requests: [Request],
  answers: Map<Size, Answer>,
) -> List<Verdict> {
  // Every reread is placed on the tape as it stood when it was asked for. Columns move as rereads
  // add rows, so they're found again by their ids.
  slots = placing.slots_of(@lineup.columns, @lead)
  ids = @lineup.columns.map(column => column.id)

  // Working backward, few of the columns that are still to be found have moved.
  var verdicts = List<Verdict>()
  for request in reverse requests {
    match answers.get(request.reading) else continue {
      :declined => for column in request.stretch.doubts { @declined.add(ids[column]) }
      :reread(rows) => {
        placement = placing.place(slots, request.stretch.columns, rows)
        outcome = count(edit @lineup, ids, request, rows, placement)
        verdicts.push(Verdict { reading: request.reading, outcome })
        for column in request.stretch.doubts {
          has_voted = placement is :fits(_, place) and place.from <= column < place.to
          if not has_voted { @misses.get_or_insert(ids[column], 0) += 1 }
        }
      }
    }
  }

  @next_reading += requests.size
  verdicts.reversed()
}

// Gives a reread its votes, if it has one place. `ids` are the columns that it was placed among.
fn count(
  edit lineup: Lineup,
  ids: [Size],
  request: Request,
  rows: [u8],
  placement: Placement,
) -> Outcome {
  claim (result is :counted) == (placement is :fits(_, _))
  claim if result is not :counted { identical(lineup, old lineup) }

  match placement {
    :ambiguous => :ambiguous
    :no_fit => :no_fit
    :fits(part, place) => {
      asked = request.stretch.columns
      from_start = asked.from == 0 and place.from == 0
      to_end = asked.to == ids.size and place.to == ids.size
      from = if from_start { 0 } else { lineup.find(ids[place.from], place.from) }
      to = if to_end {
        lineup.columns.size
      } else {
        lineup.find(ids[place.to - 1], place.to - 1) + 1
      }

      lineup.add(request.reading, copy rows, part, Extent {
        columns: Span { from, to },
        from_start,
        to_end,
      })

      :counted
    }
  }
}
