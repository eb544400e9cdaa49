// Readings are lined up one at a time, so a later one can show that an earlier one's votes are in
// the wrong columns. This moves them, once the pieces have joined and after each round.
import ./lineup { Lineup, has_same_rows }
import ./run_lengths
import ./separating

// The readings from `first_reread` on are rereads.
pub fn realign(edit lineup: Lineup, first_reread: Size) {
  claim has_same_rows(old lineup, lineup)

  separating.separate_slips(edit lineup)
  run_lengths.keep_pieces_off(edit lineup, first_reread)
}
