// A piece that stops inside a run can't know how long the run is. But a run's disputed rows are
// usually lined up first, where such a piece passes them, and so votes on them. This puts them
// last. A reading that starts inside the run would then pass them, so it gives up the run.
import ./lineup { Lineup, has_same_rows }
import ./runs
import ./span { Span }

// The readings from `first_reread` on are rereads.
pub fn keep_pieces_off(edit lineup: Lineup, first_reread: Size) {
  claim has_same_rows(old lineup, lineup)

  stops = lineup.readings.keys()
    .filter(
      reading => reading < first_reread and not lineup.has_passed(reading, lineup.columns.size)
    )
    .filter_map(piece => lineup.columns.find_last_where(column => column.has_vote_of(piece)))
  if stops.is_empty() { return }
  for run in runs.around(lineup.columns, stops.sorted()) {
    keep_off_length(edit lineup, run, first_reread)
  }
}

// A reading that lacks some of a run's rows. It may have skipped them, or not have gone all the way
// through. One that has every row keeps its votes as they are.
data ShortReading { reading: Size, starts_inside: Bool, stops_inside: Bool }

// Those of the readings in the run's first or last column.
fn short_readings(lineup: Lineup, run: Span) -> List<ShortReading> {
  columns = lineup.columns[run.from..run.to]
  Set.of(columns[0].voters() + columns[run.size() - 1].voters())
    .keys()
    .filter(reading => columns.any(column => column.mark_of(reading) is none))
    .map(reading => ShortReading {
      reading,
      starts_inside: not lineup.has_passed(reading, run.from - 1),
      stops_inside: not lineup.has_passed(reading, run.to),
    })
}

// Whether it votes on a disputed row of the run, though it didn't get all the way through.
fn ShortReading.has_undue_say(self, lineup: Lineup, run: Span) -> Bool {
  (@starts_inside or @stops_inside)
    and lineup.columns[run.from..run.to].any(
      column => not column.skipped_by.is_empty() and column.has_vote_of(@reading)
    )
}

fn keep_off_length(edit lineup: Lineup, run: Span, first_reread: Size) {
  claim has_same_rows(old lineup, lineup)

  short = short_readings(lineup, run)
  if not short.any(it => it.reading < first_reread and it.has_undue_say(lineup, run)) { return }

  // Each step is done for all of them before the next, since it changes which rows are alone
  // in their columns.
  for it in short {
    if it.starts_inside { give_up(edit lineup, it.reading, run) }
  }

  for it in short {
    if not it.starts_inside { close_up(edit lineup, it.reading, run) }
  }

  for it in short {
    if it.stops_inside { drop_last_skips(edit lineup, it.reading, run) }
  }
}

// Takes back a reading's votes up to its first row after the run, or to a row that no other reading
// has, since no column may be left empty.
fn give_up(edit lineup: Lineup, reading: Size, run: Span) {
  claim has_same_rows(old lineup, lineup)

  for at in run.from..lineup.columns.size {
    column = lineup.columns[at]
    if column.mark_of(reading) is not none and (at >= run.to or column.marks.size == 1) { break }
    lineup.withdraw(reading, at)
  }
}

// Moves a reading's rows to the start of the run, so that it skips the last ones.
fn close_up(edit lineup: Lineup, reading: Size, run: Span) {
  claim has_same_rows(old lineup, lineup)

  var next = run.from
  for at in run.from..run.to {
    if lineup.columns[at].mark_of(reading) is none { continue }
    if lineup.columns[at].marks.size == 1 { next = at }  // No column may be left empty.
    lineup.move_row(reading, at, next)
    next += 1
  }
}

// Takes back a reading's votes after its last row, as it never got that far.
fn drop_last_skips(edit lineup: Lineup, reading: Size, run: Span) {
  claim has_same_rows(old lineup, lineup)

  for at in reverse 0..run.to {
    if lineup.columns[at].mark_of(reading) is not none { break }
    lineup.withdraw(reading, at)
  }
}
