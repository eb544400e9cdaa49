// Builds up a tape from its full readings and its pieces.
import ./layout { OpenEnds }
import ./lineup { Lineup }
import ./locating { locate }
import ./overlap { Overlap }
import ./piece { Piece }
import ./point { Point }
import ./realigning

// The pieces are numbered after the full readings. Of those that aren't in the lineup, some are
// `ambiguous`, and the rest fit nowhere.
pub data Joined {
  lineup: Lineup,
  ambiguous: Set<Size> = Set(),
  located: List<Size> = [],  // those that were placed by their contents
}

// The lineup has all of each full reading. Any other reading is the piece with that number.
pub spec fn is_made_of(lineup: Lineup, readings: [List<u8>], pieces: [Piece]) -> Bool {
  every reading: Size {
    if reading < readings.size {
      lineup.readings.get(reading) == readings.get(reading) and lineup.has_whole(reading)
    } else if lineup.readings.get(reading) is some(rows) {
      pieces.get(reading - readings.size) is some(piece) and piece.rows == rows
    } else {
      true
    }
  }
}

pub fn join(readings: [List<u8>], pieces: [Piece]) -> Joined {
  claim is_made_of(result.lineup, readings, pieces)

  var joined = lay_out(readings, pieces)
  realigning.realign(edit joined.lineup, readings.size + pieces.size)
  joined
}

// Joins the pieces, and leaves each vote where it was cast.
fn lay_out(readings: [List<u8>], pieces: [Piece]) -> Joined {
  claim is_made_of(result.lineup, readings, pieces)

  // A later piece may supply an earlier one's second place. Others may have joined by way of that
  // one, so the tape is built again without it.
  var barred = Set<Size>()
  loop {
    joined = join_all_but(barred, readings, pieces)
    doubled = joined.located.filter(reading => has_second_place(joined.lineup, reading))
    if doubled.is_empty() { return joined }
    barred.extend(doubled)
  }
}

// A barred piece isn't placed by its contents, but may still line up from an end.
fn join_all_but(barred: Set<Size>, readings: [List<u8>], pieces: [Piece]) -> Joined {
  claim is_made_of(result.lineup, readings, pieces)

  first = readings.size
  var joined = Joined { lineup: Lineup.of(readings) }
  var queue = List<Size>()
  loop {
    (columns, open) = (joined.lineup.columns[..], joined.lineup.open_ends())
    waiting = longest_first(pieces).filter(at => not joined.lineup.readings.has(first + at))
    if waiting.is_empty() { return joined }

    if columns.is_empty() {
      nowhere = Point { column: 0, row: 0 }
      joined.add(first, pieces, waiting[0], Overlap { start: nowhere, end: nowhere })
    } else if waiting.first_where(at => pieces[at].is_anchored(open)) is some(at) {
      joined.add(first, pieces, at, pieces[at].anchored_overlap(columns))
    } else if queue.pop() is some(at) {
      // The tape has changed since this piece was found to fit.
      if waiting.has(at) and locate(columns, open, pieces[at].rows) is :fits(overlap) {
        joined.add(first, pieces, at, overlap)
        joined.located.push(first + at)
      }
    } else {
      var fitting = List<(Size, Overlap)>(), ambiguous = copy barred
      for at in waiting.filter(at => not barred.has(first + at)) {
        match locate(columns, open, pieces[at].rows) {
          :fits(overlap) => fitting.push((at, overlap))
          :ambiguous => ambiguous.add(first + at)
          :no_fit => {}
        }
      }

      // The longest overlaps go first, as they're the least likely to lie inside a repeated
      // passage.
      joined.ambiguous = ambiguous
      fitting.sort_by(((_, overlap)) => -overlap.row_count())
      (at, overlap) = fitting.first() else return joined
      joined.add(first, pieces, at, overlap)
      joined.located.push(first + at)
      queue = fitting[1..].map(found => found.0).reversed()
    }
  }
}

fn Joined.add(edit self, first: Size, pieces: [Piece], at: Size, overlap: Overlap) {
  piece = pieces[at]
  @lineup.add(first + at, piece.rows, piece.layout(@lineup.columns, @lineup.open_ends(), overlap))
}

// Flags and contents settle the rest, so that the order in which they were supplied can't matter.
fn longest_first(pieces: [Piece]) -> List<Size> {
  List.filled_by(pieces.size, at => Size(at)).sorted_by(at => {
    piece = pieces[at]
    (-piece.rows.size, not piece.from_start, not piece.to_end, piece.rows[..])
  })
}

// Rows that only the piece itself added to an end of the tape can't be its second place.
fn has_second_place(lineup: Lineup, reading: Size) -> Bool {
  columns = lineup.columns[..]
  from =
    columns.find_where(column => column.voters() != [reading]) else panic("it overlaps another")
  to = (columns.find_last_where(column => column.voters() != [reading]) else from) + 1
  ends = lineup.open_ends()
  open = OpenEnds { start: ends.start or from > 0, end: ends.end or to < columns.size }
  locate(columns[from..to], open, lineup.readings[reading]) is :ambiguous
}
