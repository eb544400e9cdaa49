// The readings of one tape, lined up in columns.
import ./vote { Column, Mark }

pub type Lineup { pub readonly columns: List<Column> }

// Lines the readings up by position.
pub fn Lineup.of(readings: [List<u8>]) -> Lineup {
  length = readings.map(rows => rows.size).max() else 0
  var columns = List.filled(length, Column {})
  for reading, rows in readings {
    for at, edit column in columns {
      match rows.get(at) {
        some(row) => column.marks.push(Mark { reading, at, row })
        none => column.skipped_by.push(reading)
      }
    }
  }

  Lineup { columns }
}
