// What the votes come to, as the workstation is told it.
import ./lineup { Lineup }

// The recovered tape in hex. An uncertain row is "??", so that it can't be decoded by accident.
pub fn bytes_in_hex(lineup: Lineup) -> Text {
  var hex = ""
  for column in lineup.columns {
    if column.presence().is_lost() { continue }
    hex.add(if column.byte() is some(byte) { Int(byte).hex(2) } else { "??" })
  }

  hex
}
