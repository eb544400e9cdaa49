// What the votes come to, as the workstation is told it.
part proofs/report

import codec
import ./lineup { Lineup }
import ./span { Span }
import ./vote {
  Column, Lead, Mark, Parity, hangs_on_one_vote, has_hole, has_tie, hole_count, is_close, is_lone,
  is_suspect, majority,
}

// A position in a reading.
pub data Source { reading: Size, at: Size }

// What's known of a row that has a tied vote.
pub data Tie { punched_holes: u8, tied_holes: u8, tied_presence: Bool }

// A recovered row, which has either a `byte` or an `uncertain`.
pub data Row {
  byte: u8?,
  uncertain: Tie?,
  support: List<Source>,  // These agree with every hole that was decided.
  dissent: List<Source>,  // These were outvoted on some hole.
  skipped_by: List<Size>,
}

spec fn row_at(lineup: Lineup, source: Source) -> u8? {
  (try lineup.readings.get(source.reading)).get(source.at)
}

spec fn supports(source: Source, byte: u8?, lineup: Lineup) -> Bool {
  row_at(lineup, source) is some(seen) and (byte is none or byte == seen)
}

spec fn dissents(source: Source, byte: u8?, lineup: Lineup) -> Bool {
  row_at(lineup, source) is some(seen) and byte != seen
}

// Whatever a row points to is really there. Its support is its byte, and its dissent isn't.
spec fn points_truly(row: Row, lineup: Lineup) -> Bool {
  (every source in row.support { supports(source, row.byte, lineup) })
    and every source in row.dissent { dissents(source, row.byte, lineup) }
}

// The columns that make up the recovered tape, which are all but those that most readings skipped.
spec fn recovered(columns: [Column]) -> [Column] {
  columns.filter(column => column.marks.size >= column.skipped_by.size)
}

// A row is uncertain just if a vote is tied, and then says which votes, and how the others went.
spec fn names_its_ties(row: Row, column: Column) -> Bool {
  tie = row.uncertain else return not has_tie(column)
  has_tie(column)
    and tie.tied_presence == (column.marks.size == column.skipped_by.size)
    and (every hole in 0..8 {
      has_hole(tie.tied_holes, hole) == (majority(column, hole) == 0)
    })
    and every hole in 0..8 {
      has_hole(tie.punched_holes, hole) == (majority(column, hole) > 0)
    }
}

spec fn is_outvoted(seen: u8, column: Column) -> Bool {
  any hole in 0..8 {
    if has_hole(seen, hole) { majority(column, hole) < 0 } else { majority(column, hole) > 0 }
  }
}

spec fn sources(marks: [Mark], column: Column, outvoted: Bool) -> [Source] {
  marks
    .filter(mark => is_outvoted(mark.row, column) == outvoted)
    .map(mark => Source { reading: mark.reading, at: mark.at })
}

// A row lists each of its votes once, on the right side, and lists nothing else.
spec fn lists_its_votes(row: Row, column: Column) -> Bool {
  is_permutation(row.support, sources(column.marks, column, outvoted: false))
    and is_permutation(row.dissent, sources(column.marks, column, outvoted: true))
    and is_permutation(row.skipped_by, column.skipped_by)
}

// The recovered rows among some of the columns.
pub fn rows(lineup: Lineup, columns: Span) -> List<Row> {
  require columns.to <= lineup.columns.size
  claim every row in result { points_truly(row, lineup) }

  spec kept = recovered(lineup.columns[columns.from..columns.to])
  claim result.size == kept.size
  claim result.map(row => row.byte) == kept.map(column => column.byte())
  claim every at, row in result {
    names_its_ties(row, kept[at]) and lists_its_votes(row, kept[at])
  }

  var found = List<Row>()
  for at in columns.from..columns.to {
    spec done = recovered(lineup.columns[columns.from..at])

    invariant found.size == done.size
    invariant every n, row in found {
      names_its_ties(row, done[n]) and lists_its_votes(row, done[n])
    }

    if not lineup.columns[at].presence().is_lost() { found.push(row_of(lineup, at)) }
  }

  found
}

fn row_of(lineup: Lineup, at: Size) -> Row {
  require at < lineup.columns.size
  claim points_truly(result, lineup)
  claim result.byte == lineup.columns[at].byte()
  claim names_its_ties(result, lineup.columns[at])
  claim lists_its_votes(result, lineup.columns[at])

  column = lineup.columns[at]
  byte = column.byte()
  tie = Tie {
    punched_holes: column.punched_holes(),
    tied_holes: column.tied_holes(),
    tied_presence: column.presence().is_tied(),
  }

  var support = List<Source>(), dissent = List<Source>()
  marks = column.marks.sorted_by(mark => mark.reading)
  for done, mark in marks {
    invariant support == sources(marks[..done], column, outvoted: false)
    invariant dissent == sources(marks[..done], column, outvoted: true)
    invariant every earlier in support { supports(earlier, byte, lineup) }
    invariant every earlier in dissent { dissents(earlier, byte, lineup) }

    source = Source { reading: mark.reading, at: mark.at }
    prove column.marks.has(mark)
    prove row_at(lineup, source) == mark.row
    agrees = (mark.row & ~tie.tied_holes) == tie.punched_holes
    prove agrees == not is_outvoted(mark.row, column)
    if agrees { support.push(source) } else { dissent.push(source) }
  }

  proof sorting_keeps_sources(marks, column, false)
  proof sorting_keeps_sources(marks, column, true)
  uncertain = if byte is none { some(tie) } else { none }
  Row { byte, uncertain, support, dissent, skipped_by: column.skipped_by.sorted() }
}

// Two characters give a row: "??" if a vote is tied, and otherwise the majority's holes in hex.
spec fn spells(pair: [u8], column: Column) -> Bool {
  if has_tie(column) { return pair == "??" }
  codec.hex_decoded(pair) is some([byte])
    and every hole in 0..8 { has_hole(byte, hole) == (majority(column, hole) > 0) }
}

spec fn spells_all(hex: [u8], columns: [Column]) -> Bool {
  hex.size == 2 * columns.size
    and every at, column in columns { spells(hex[2 * at..2 * at + 2], column) }
}

// The recovered tape in hex. An uncertain row is "??", so that it can't be decoded by accident.
pub fn bytes_in_hex(lineup: Lineup) -> Text {
  claim spells_all(result, recovered(lineup.columns))

  var hex = ""
  for column in lineup.columns {
    if column.presence().is_lost() { continue }
    hex.add(pair_for(column))
  }

  hex
}

fn pair_for(column: Column) -> Text {
  claim result.size == 2 and spells(result, column)

  if column.byte() is some(byte) { codec.hex([byte]) } else { "??" }
}

spec fn covers(spans: [Span], at: Int) -> Bool {
  any span in spans { span.from <= at < span.to }
}

spec fn touches(spans: [Span], at: Int) -> Bool {
  any span in spans { span.from <= at <= span.to }
}

// The spans cover just the recovered rows that are in doubt.
spec fn covers_doubtful_rows(spans: [Span], lineup: Lineup, lead: Lead, parity: Parity?) -> Bool {
  (every span in spans { span.to <= recovered(lineup.columns).size })
    and every at, column in lineup.columns {
      if column.marks.size >= column.skipped_by.size {
        covers(spans, recovered(lineup.columns[..at]).size) == lineup.is_doubtful(at, lead, parity)
      }
    }
}

// The spans reach each suspect place, even if its row was voted out.
spec fn touches_suspect_places(
  spans: [Span],
  columns: [Column],
  lead: Lead,
  parity: Parity?,
) -> Bool {
  every at, column in columns {
    if is_suspect(column, lead, parity) { touches(spans, recovered(columns[..at]).size) }
  }
}

// A byte's holes are as the parity says.
spec fn obeys(byte: u8, parity: Parity) -> Bool { hole_count(byte) % 2 == Int(parity is :odd) }

// Some reading saw another row than `byte`, which is blank or has the right parity.
spec fn has_credible_dissent(column: Column, byte: u8, parity: Parity) -> Bool {
  any mark in column.marks {
    mark.row != byte and (mark.row == 0 or obeys(mark.row, parity))
  }
}

// The stretches of the recovered tape that are still in doubt. An empty one is a place where a row
// was only narrowly voted out.
pub fn doubts(lineup: Lineup, lead: Lead, parity: Parity? = none) -> List<Span> {
  claim covers_doubtful_rows(result, lineup, lead, parity)
  claim touches_suspect_places(result, lineup.columns, lead, parity)

  // No lead is so small that a tie goes unlisted.
  claim every at, column in recovered(lineup.columns) {
    if has_tie(column) { covers(result, at) }
  }

  // A disputed row is never kept or left out by a single vote without being listed.
  claim every at, column in recovered(lineup.columns) {
    if hangs_on_one_vote(column) { covers(result, at) }
  }

  claim every at, column in lineup.columns {
    if hangs_on_one_vote(column) { touches(result, recovered(lineup.columns[..at]).size) }
  }

  // No row is taken on one reading's word, apart from the blank ones at an open end.
  claim every at, column in lineup.columns {
    if is_lone(column) and not lineup.is_threading(at) {
      covers(result, recovered(lineup.columns[..at]).size)
    }
  }

  // No byte of the wrong parity goes unlisted, however many readings agree on it.
  claim every at, column in recovered(lineup.columns) {
    if parity is some(wanted) and column.byte() is some(byte) and byte != 0 {
      obeys(byte, wanted) or covers(result, at)
    }
  }

  // A byte of the right parity isn't listed if its row is kept by two votes or more, unless a vote
  // on it is short of the lead and some reading saw another row that's blank or has the right
  // parity.
  claim every at, column in lineup.columns {
    if parity is some(wanted)
        and column.byte() is some(byte)
        and byte != 0
        and obeys(byte, wanted)
        and column.marks.size >= column.skipped_by.size + 2
        and not (is_close(column, lead) and has_credible_dissent(column, byte, wanted)) {
      not covers(result, recovered(lineup.columns[..at]).size)
    }
  }

  // Parity never hides a narrow win over a row that could just as well be on the tape.
  claim every at, column in recovered(lineup.columns) {
    if parity is some(wanted)
        and column.byte() is some(byte)
        and is_close(column, lead)
        and has_credible_dissent(column, byte, wanted) {
      covers(result, at)
    }
  }

  is_in_doubt = lineup.doubtful(lead, parity)
  var spans = List<Span>(), at = 0
  for done, column in lineup.columns {
    invariant at == recovered(lineup.columns[..done]).size
    invariant every row, kept in recovered(lineup.columns[..done]) {
      if is_suspect(kept, lead, parity) { covers(spans, row) }
    }

    to = if column.presence().is_lost() { at } else { at + 1 }
    if is_in_doubt[done] { cover(edit spans, Span { from: at, to }) }
    at = to
  }

  spans
}

// Adds a span, or joins it to the last one if they meet.
fn cover(edit spans: List<Span>, span: Span) {
  proved require every earlier in spans { earlier.to <= span.from }
  claim has_joined(old spans, spans, span.from, span.to)

  if edit spans.last() is some(last) and last.to == span.from {
    last.to = span.to
  } else {
    spans.push(span)
  }
}
