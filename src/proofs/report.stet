// Lemmas for the claims in report.stet.
part of report

proof fn sorting_keeps_sources(marks: [Mark], column: Column, outvoted: Bool) {
  require is_permutation(marks, column.marks)
  claim is_permutation(sources(marks, column, outvoted), sources(column.marks, column, outvoted))

  permutation_filter(marks, column.marks, mark => is_outvoted(mark.row, column) == outvoted)
  permutation_map(
    marks.filter(mark => is_outvoted(mark.row, column) == outvoted),
    column.marks.filter(mark => is_outvoted(mark.row, column) == outvoted),
    mark => Source { reading: mark.reading, at: mark.at },
  )
}

proof fn spelling_goes_on(hex: [u8], columns: [Column], pair: [u8], column: Column) {
  require spells_all(hex, columns), pair.size == 2, spells(pair, column)
  claim spells_all(hex + pair, columns + [column])

  prove every at in 0..columns.size { (hex + pair)[2 * at..2 * at + 2] == hex[2 * at..2 * at + 2] }
  prove (hex + pair)[hex.size..hex.size + 2] == pair
}

spec fn has_joined(before: [Span], after: [Span], from: Int, to: Int) -> Bool {
  (every at: Int { covers(after, at) == (covers(before, at) or from <= at < to) })
    and (every at: Int {
      touches(after, at) == (touches(before, at) or from <= at <= to)
    })
    and every span in after { span.to <= to }
}

proof fn doubts_go_on(before: [Span], after: [Span], columns: [Column], done: Int, lead: Lead) {
  require 0 <= done < columns.size
  require covers_close_rows(before, columns[..done], lead),
    touches_close_places(before, columns[..done], lead)
  require if is_close(columns[done], lead) {
    has_joined(before, after, recovered(columns[..done]).size, recovered(columns[..done + 1]).size)
  } else {
    after == before
  }

  claim covers_close_rows(after, columns[..done + 1], lead)
  claim touches_close_places(after, columns[..done + 1], lead)

  prove recovered(columns[..done + 1]) == recovered(columns[..done]) + recovered([columns[done]])
  prove every at in 0..done + 1 { columns[..done + 1][..at] == columns[..at] }
  prove every at in 0..done { columns[..done][..at] == columns[..at] }
}
