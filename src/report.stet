// What the votes come to, as the workstation is told it.
import ./lineup { Lineup }
import ./span { Span }
import ./vote { Column, Lead }

// A position in a reading.
pub data Source { reading: Size, at: Size }

// What's known of a row that has a tied vote.
pub data Tie { punched_holes: u8, tied_holes: u8, tied_presence: Bool }

// A recovered row, which has either a `byte` or an `uncertain`.
pub data Row {
  byte: u8?,
  uncertain: Tie?,
  support: List<Source>,  // These agree with every hole that was decided.
  dissent: List<Source>,  // These were outvoted on some hole.
  skipped_by: List<Size>,
}

spec fn row_at(lineup: Lineup, source: Source) -> u8? {
  (try lineup.readings.get(source.reading)).get(source.at)
}

spec fn supports(source: Source, byte: u8?, lineup: Lineup) -> Bool {
  row_at(lineup, source) is some(seen) and (byte is none or byte == seen)
}

spec fn dissents(source: Source, byte: u8?, lineup: Lineup) -> Bool {
  row_at(lineup, source) is some(seen) and byte != seen
}

// Whatever a row points to is really there. Its support is its byte, and its dissent isn't.
spec fn points_truly(row: Row, lineup: Lineup) -> Bool {
  (every source in row.support { supports(source, row.byte, lineup) })
    and every source in row.dissent { dissents(source, row.byte, lineup) }
}

// The recovered rows among some of the columns.
pub fn rows(lineup: Lineup, columns: Span) -> List<Row> {
  require columns.to <= lineup.columns.size
  claim every row in result { points_truly(row, lineup) }
  claim result.map(row => row.byte)
    == lineup.columns[columns.from..columns.to]
      .filter(column => column.marks.size >= column.skipped_by.size)
      .map(column => column.byte())

  var found = List<Row>()
  for at in columns.from..columns.to {
    if not lineup.columns[at].presence().is_lost() { found.push(row_of(lineup, at)) }
  }

  found
}

fn row_of(lineup: Lineup, at: Size) -> Row {
  require at < lineup.columns.size
  claim points_truly(result, lineup)
  claim result.byte == lineup.columns[at].byte()
  claim (result.uncertain is none) == (result.byte is not none)
  claim result.support.size + result.dissent.size == lineup.columns[at].marks.size

  column = lineup.columns[at]
  byte = column.byte()
  tie = Tie {
    punched_holes: column.punched_holes(),
    tied_holes: column.tied_holes(),
    tied_presence: column.presence().is_tied(),
  }

  var support = List<Source>(), dissent = List<Source>()
  for mark in column.marks.sorted_by(mark => mark.reading) {
    invariant every earlier in support { supports(earlier, byte, lineup) }
    invariant every earlier in dissent { dissents(earlier, byte, lineup) }

    source = Source { reading: mark.reading, at: mark.at }
    prove column.marks.has(mark)
    prove row_at(lineup, source) == mark.row
    agrees = (mark.row & ~tie.tied_holes) == tie.punched_holes
    if agrees { support.push(source) } else { dissent.push(source) }
  }

  uncertain = if byte is none { some(tie) } else { none }
  Row { byte, uncertain, support, dissent, skipped_by: column.skipped_by.sorted() }
}

// The recovered tape in hex. An uncertain row is "??", so that it can't be decoded by accident.
pub fn bytes_in_hex(lineup: Lineup) -> Text {
  var hex = ""
  for column in lineup.columns {
    if column.presence().is_lost() { continue }
    hex.add(if column.byte() is some(byte) { Int(byte).hex(2) } else { "??" })
  }

  hex
}

// The stretches of the recovered tape that are still in doubt. An empty one is a place where a row
// was only narrowly voted out.
pub fn doubts(lineup: Lineup, lead: Lead) -> List<Span> {
  var spans = List<Span>(), at = 0
  for column in lineup.columns {
    to = if column.presence().is_lost() { at } else { at + 1 }
    if column.is_in_doubt(lead) {
      if edit spans.last() is some(last) and last.to == at {
        last.to = to
      } else {
        spans.push(Span { from: at, to })
      }
    }

    at = to
  }

  spans
}
