// The votes on one row of the tape: whether it's there at all, and which holes it has.

// One of a row's eight holes. Hole n is the bit worth 2 to the n.
pub type Hole = Int where 0 <= it < 8

pub fn has_hole(row: u8, hole: Hole) -> Bool { ((row >> hole) & 1) == 1 }

pub fn holes_apart(one: u8, other: u8) -> Int { (one ^ other).count_ones() }

// Whether a row has an even or an odd number of holes.
pub type Parity = even | odd

pub spec fn hole_count(row: u8) -> Int { range_list(0, 8).count(hole => has_hole(row, hole)) }

fn parity_of(row: u8) -> Parity {
  claim (result is :even) == (hole_count(row) % 2 == 0)

  if row.count_ones() % 2 == 0 { :even } else { :odd }
}

fn breaks_parity(row: u8, wanted: Parity) -> Bool { row != 0 and parity_of(row) != wanted }

// What a reading saw: `row`, at position `at` in that reading.
pub data Mark { reading: Size, at: Size, row: u8 }

// The rows of several readings that line up with each other. A reading that passed this place
// without seeing a row is in `skipped_by`. The `id` stays the same as columns are added around it.
pub data Column { id: Size = 0, marks: List<Mark> = [], skipped_by: List<Size> = [] }

pub fn Column.voters(self) -> List<Size> { @marks.map(mark => mark.reading) + @skipped_by }

pub fn Column.mark_of(self, reading: Size) -> Mark? {
  @marks.first_where(mark => mark.reading == reading)
}

pub fn Column.has_vote_of(self, reading: Size) -> Bool {
  @mark_of(reading) is not none or @skipped_by.has(reading)
}

pub data Tally { yes: Size, no: Size }

pub fn Tally.is_won(self) -> Bool { @yes > @no }
pub fn Tally.is_lost(self) -> Bool { @yes < @no }
pub fn Tally.is_tied(self) -> Bool { @yes == @no }

// How far ahead the winner of a disputed vote has to be, for the vote to be out of doubt.
pub type Lead = Int where 1 <= it <= 8

fn Tally.is_in_doubt(self, lead: Lead) -> Bool {
  @yes > 0 and @no > 0 and (@yes - @no).abs() < lead
}

// The vote on whether the tape has a row here.
pub fn Column.presence(self) -> Tally { Tally { yes: @marks.size, no: @skipped_by.size } }

// One vote is never enough to settle that. Two readings that dropped different rows can be lined up
// as if they had dropped the same ones.
pub fn Column.is_presence_in_doubt(self, lead: Lead) -> Bool {
  @presence().is_in_doubt(max(lead, 2))
}

// The vote on a hole. Only the readings that saw the row take part.
fn Column.tally(self, hole: Hole) -> Tally {
  punched = @marks.count(mark => has_hole(mark.row, hole))
  Tally { yes: punched, no: @marks.size - punched }
}

// How many more readings saw the hole punched than saw it blank.
pub spec fn majority(column: Column, hole: Hole) -> Int {
  2 * column.marks.count(mark => has_hole(mark.row, hole)) - column.marks.size
}

// Some vote is tied: on whether the row is there, or on one of its holes.
pub spec fn has_tie(column: Column) -> Bool {
  column.marks.size == column.skipped_by.size or any hole in 0..8 { majority(column, hole) == 0 }
}

inline fn holes_where(is_chosen: fn(Hole) -> Bool) -> u8 {
  var holes: u8 = 0
  for hole in 0..8 {
    if is_chosen(hole) { holes |= u8(1) << hole }
  }

  holes
}

pub fn Column.punched_holes(self) -> u8 {
  claim every hole in 0..8 { has_hole(result, hole) == (majority(self, hole) > 0) }

  holes_where(hole => @tally(hole).is_won())
}

pub fn Column.tied_holes(self) -> u8 {
  claim every hole in 0..8 { has_hole(result, hole) == (majority(self, hole) == 0) }

  holes_where(hole => @tally(hole).is_tied())
}

// Some reading dissents on the hole, and the winner is less than `lead` ahead.
pub spec fn is_hole_close(column: Column, hole: Hole, lead: Lead) -> Bool {
  majority(column, hole).abs() < min(lead, column.marks.size)
}

// The same, of the vote on whether the row is there, whose winner also has to be 2 ahead.
pub spec fn is_presence_close(column: Column, lead: Lead) -> Bool {
  (column.marks.size - column.skipped_by.size).abs()
    < min(max(lead, 2), column.marks.size + column.skipped_by.size)
}

// The readings disagree on whether the row is there, and one vote at most keeps it or leaves it
// out.
pub spec fn hangs_on_one_vote(column: Column) -> Bool {
  not column.marks.is_empty()
    and not column.skipped_by.is_empty()
    and -1 <= column.marks.size - column.skipped_by.size <= 1
}

// The holes of a row that was voted out don't matter.
pub spec fn is_close(column: Column, lead: Lead) -> Bool {
  is_presence_close(column, lead)
    or (column.marks.size >= column.skipped_by.size
      and any hole in 0..8 { is_hole_close(column, hole, lead) })
}

pub fn Column.doubtful_holes(self, lead: Lead) -> u8 {
  claim every hole in 0..8 { has_hole(result, hole) == is_hole_close(self, hole, lead) }

  holes_where(hole => @tally(hole).is_in_doubt(lead))
}

// The parity of the row that the votes give. One that's voted out, blank or uncertain has none.
pub spec fn voted_parity(column: Column) -> Parity? {
  if is_blank(column) or has_tie(column) { return none }
  holes = range_list(0, 8).count(hole => majority(column, hole) > 0)
  if holes % 2 == 0 { Parity.even } else { Parity.odd }
}

// The row has the right parity, and each row that dissents from it has the wrong one.
pub spec fn is_cleared(column: Column, parity: Parity?) -> Bool {
  parity is some(wanted) and voted_parity(column) == wanted and every mark in column.marks {
    mark.row == column.punched_holes() or breaks_parity(mark.row, wanted)
  }
}

pub spec fn has_wrong_parity(column: Column, parity: Parity?) -> Bool {
  parity is some(wanted) and voted_parity(column) is some(found) and found != wanted
}

// The votes or the tape's parity, if it has one, give cause for doubt.
pub spec fn is_suspect(column: Column, lead: Lead, parity: Parity?) -> Bool {
  has_wrong_parity(column, parity)
    or hangs_on_one_vote(column)
    or (is_close(column, lead) and not is_cleared(column, parity))
}

pub fn Column.is_in_doubt(self, lead: Lead, parity: Parity?) -> Bool {
  claim result == is_suspect(self, lead, parity)

  if parity is some(wanted) and @has_contents() and @byte() is some(byte) {
    if breaks_parity(byte, wanted) { return true }

    // Any other dissent may be a true row that's lined up with its neighbor.
    if @marks.all(mark => mark.row == byte or breaks_parity(mark.row, wanted)) {
      // A row that the feed repeated has the right parity too, so one vote still can't keep it.
      return @is_presence_in_doubt(1)
    }
  }

  @is_presence_in_doubt(lead) or (not @presence().is_lost() and @doubtful_holes(lead) != 0)
}

// The byte that the votes give, or none if any of them is tied.
pub fn Column.byte(self) -> u8? {
  claim if result is some(byte) { byte == @punched_holes() and @tied_holes() == 0 }
  claim (result is none) == has_tie(self)
  claim if result is some(byte) {
    every hole in 0..8 { has_hole(byte, hole) == (majority(self, hole) > 0) }
  }

  if @presence().is_tied() or @tied_holes() != 0 { none } else { @punched_holes() }
}

// Only one reading passed this place.
pub spec fn is_lone(column: Column) -> Bool { column.marks.size + column.skipped_by.size == 1 }

pub fn Column.has_one_voter(self) -> Bool {
  claim result == is_lone(self)

  @marks.size + @skipped_by.size == 1
}

// The recovered tape has no row here, or one that's surely without holes.
pub spec fn is_blank(column: Column) -> Bool {
  column.marks.size < column.skipped_by.size
    or (not has_tie(column) and every hole in 0..8 { majority(column, hole) < 0 })
}

pub fn Column.has_contents(self) -> Bool {
  claim result == not is_blank(self)

  not @presence().is_lost() and @byte() != 0
}
