// Lemmas for the claims in lineup.stet.
part of lineup

proof fn voters_are_counted(column: Column, voters: [Size], reading: Size) {
  require voters == column.marks.map(mark => mark.reading) + column.skipped_by
  claim voters.count(other => other == reading) == votes_of(column, reading)
  claim voters.has(reading) == (votes_of(column, reading) > 0)

  count_range(voters, other => other == reading)
}

proof fn common_are_counted(some_readings: [Size], others: [Size], reading: Size) {
  claim some_readings.filter(one => others.has(one)).count(one => one == reading)
    == if others.has(reading) { some_readings.count(one => one == reading) } else { 0 }
}
