// Lemmas for the claims in report.stet.
part of report

proof fn sorting_keeps_sources(marks: [Mark], column: Column, outvoted: Bool) {
  require is_permutation(marks, column.marks)
  claim is_permutation(sources(marks, column, outvoted), sources(column.marks, column, outvoted))
}

spec fn has_joined(before: [Span], after: [Span], from: Int, to: Int) -> Bool {
  (every at: Int { covers(after, at) == (covers(before, at) or from <= at < to) })
    and (every at: Int {
      touches(after, at) == (touches(before, at) or from <= at <= to)
    })
    and every span in after { span.to <= to }
}
