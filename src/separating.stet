// Readings that each slipped at a different row of one spot are lined up as if they had only
// changed holes. They then outvote a reading that has the right number of rows, as if they'd all
// made one slip. This moves each slip to its own row.
import ./lineup { Lineup, has_same_rows }
import ./slips { max_slip }

pub fn separate_slips(edit lineup: Lineup) {
  claim has_same_rows(old lineup, lineup)

  var at = 1
  while at < lineup.columns.size {
    // A narrower vote is listed as a doubt, whatever the lead.
    column = lineup.columns[at]
    starts_gap =
      not column.skipped_by.is_empty() and column.skipped_by != lineup.columns[at - 1].skipped_by
    if starts_gap and not column.is_presence_in_doubt(1) { separate_at(edit lineup, at) }
    at += 1
  }
}

fn separate_at(edit lineup: Lineup, was_at: Size) {
  claim has_same_rows(old lineup, lineup)

  column = copy lineup.columns[was_at]
  disputes = if column.presence().is_lost() {
    column.skipped_by.map(it => Dispute {
      longer: column.marks[0].reading,
      shorter: it,
      slip: :drop,
    })
  } else {
    column.marks.map(it => Dispute {
      longer: it.reading,
      shorter: column.skipped_by[0],
      slip: :repeat,
    })
  }

  for dispute in disputes {
    at = lineup.find(column.id, was_at)
    (earlier, later) = (dispute.best_slide(lineup, at, -1), dispute.best_slide(lineup, at, 1))
    slide = if later.gain > earlier.gain { later } else { earlier }
    if slide.gain > 0 { dispute.apply(slide, edit lineup) }
  }
}

// One reading has rows that another skipped. The one that won the vote is suspected of the slip.
data Dispute { longer: Size, shorter: Size, slip: Slip }

type Slip = drop | repeat

// A way to move a slip in the direction `step`. `line` is the longer reading's columns on the way,
// of which the shorter skipped the first `gap`. Afterward, `gain` more rows agree with the votes.
data Slide { step: Int, line: List<Size> = [], gap: Size = 0, gain: Int = 0 }

fn Dispute.best_slide(self, lineup: Lineup, at: Size, step: Int) -> Slide {
  columns = lineup.columns[..]
  var best = Slide { step }, slide = Slide { step }, edge = Int(at)
  while (edge - at).abs() <= max_slip and columns.get(edge)?.skipped_by.has(@shorter) == true {
    edge -= step
  }

  if columns.get(edge)?.mark_of(@shorter) is none { return best }
  for distance in 1..=2 * max_slip {
    // The first and last rows of a piece or a reread stay where they are.
    here = edge + step * distance
    next = columns.get(here + step) else break
    if not next.has_vote_of(@longer) or not next.has_vote_of(@shorter) { break }

    (long, short) = (columns[here].mark_of(@longer), columns[here].mark_of(@shorter))
    if long is none and short is none { continue }
    long_mark = long else break
    if @slip is :repeat and columns[here].marks.size == 1 { break }  // It would be left empty.
    slide.line.push(here)
    if short is none and slide.gap == slide.line.size - 1 {
      slide.gap += 1
      continue
    }

    short_mark = short else break
    (voted, back) =
      (columns[here].punched_holes(), columns[slide.line[slide.line.size - 1 - slide.gap]])
    slide.gain += match @slip {
      :drop => Int(short_mark.row == back.punched_holes()) - Int(short_mark.row == voted)
      :repeat => Int(back.mark_of(@longer)?.row == voted) - Int(long_mark.row == voted)
    }

    if slide.gain < 0 { break }
    if slide.gain > best.gain
        and (@slip is :drop or slide.ends_in_repeat(lineup.readings[@longer], long_mark.at)) {
      best = slide
    }
  }

  best
}

// Whether the rows that would be left over, up to row `last`, are a copy of those beside them. If
// not, a worn row in a run could pass for an added one.
fn Slide.ends_in_repeat(self, rows: [u8], last: Size) -> Bool {
  [-@gap, Int(@gap)].any(shift => {
    @gap.all_below(n => rows.get(last - @step * n + shift) == rows[last - @step * n])
  })
}

fn Dispute.apply(self, slide: Slide, edit lineup: Lineup) {
  claim has_same_rows(old lineup, lineup)

  (line, count) = (slide.line[..], slide.line.size - slide.gap)
  if @slip is :drop {
    for n in 0..count { lineup.move_row(@shorter, line[n + slide.gap], line[n]) }
    return
  }

  // The repeated rows get columns of their own. Any that go in before the line move it along.
  var moved = 0
  last = line[line.size - 1]
  for from in reverse line[count..] {
    lineup.move_row(@longer, from + moved, last + moved)
    lineup.set_apart(@longer, last + moved, is_later: slide.step > 0)
    moved += Int(slide.step < 0)
  }

  for n in reverse 0..count {
    lineup.move_row(@longer, line[n] + moved, line[n + slide.gap] + moved)
  }
}
