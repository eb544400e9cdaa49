// How cheaply a piece can be laid along the tape, at every place at once. This is the table of edit
// distances, whose cell (i, j) is for a fit that ends after i slots and j rows. It may have
// billions of cells, so Myers's algorithm fills in 64 at a time, and only its far edges are kept.
import ./corridor { Point }
import ./fit { Slot }
import ./vote { has_hole }

const tile_size = 64

// Where a fit may begin.
pub type Start =
  | corner      // Only with the first slot and the first row.
  | open_end    // At any slot, or with rows hanging over the first.
  | closed_end  // The same, but each of those rows is a fault unless it's blank.

// A fit ends where the rows or the slots run out. Those cells are numbered along the last row, and
// then back along the last slot, so that each moves the piece one row further along the tape.
pub fn cell(number: Size, slot_count: Size, row_count: Size) -> Point {
  Point { column: min(number, slot_count), row: row_count - max(number - slot_count, 0) }
}

// The fewest faults of a fit that ends in each of those cells. Anything over `limit` is given as
// one more than that. Rows that hang over the last slot count as they do over the first.
pub fn faults(
  slots: [Slot],
  rows: [u8],
  start: Start,
  is_end_open: Bool,
  limit: Size,
) -> List<Int> {
  var tops = slots.chunks(tile_size).map(tile => Side {
    rises: bits_where(tile.size, at => start is :corner and tile[at].presence is :required),
  })

  var last_slot: List<Int> = [tops.sum(top => top.total())], first_corner = 0
  for stripe in rows.chunks(tile_size) {
    matcher = Matcher.of(stripe)
    var side = Side {
      rises: bits_where(
        stripe.size,
        at => start is :corner or (start is :closed_end and stripe[at] != 0),
      ),
    }

    var corner = first_corner
    first_corner += side.total()
    for at, edit top in tops {
      // Neighbors differ by one at most. So if a tile's corner is this costly, all of it is over
      // the limit, and stays so if its far sides are just copies of its near ones.
      is_needed = corner <= limit + 2 * tile_size
      corner += top.total()
      if is_needed {
        cross(slots[at * tile_size..].first_items(tile_size), matcher, edit top, edit side)
      }
    }

    side.push_cells(edit last_slot, stripe.size)
  }

  var found: List<Int> = [first_corner], hanging = 0
  for top in tops {
    top.push_cells(edit found, min(slots.size + 1 - found.size, tile_size))
  }

  for at, row in reverse rows {
    if not is_end_open and row != 0 { hanging += 1 }
    found.push(last_slot[at] + hanging)
  }

  found.map(cost => min(cost, limit + 1))
}

// One side of a tile: the cells that cost one more than the cell before, and those that cost one
// less.
data Side { rises: u64 = 0, falls: u64 = 0 }

fn Side.total(self) -> Int { @rises.count_ones() - @falls.count_ones() }

fn Side.push_cells(self, edit cells: List<Int>, count: Size) {
  for bit in 0..count {
    cells.push(cells[cells.size - 1] + Int((@rises >> bit) & 1) - Int((@falls >> bit) & 1))
  }
}

inline fn bits_where(count: Size, is_set: fn(Size) -> Bool) -> u64 {
  var bits: u64 = 0
  for bit in 0..count {
    if is_set(bit) { bits |= u64(1) << bit }
  }

  bits
}

// Which rows of a stripe have each byte, and which have each hole.
data Matcher { by_byte: [u64; 256], by_hole: [u64; 8], last_row: u64 }

fn Matcher.of(stripe: [u8]) -> Matcher {
  var matcher = Matcher {
    by_byte: [0; 256],
    by_hole: [0; 8],
    last_row: u64(1) << (stripe.size - 1),
  }

  for bit, row in stripe { matcher.by_byte[row] |= u64(1) << bit }
  for hole in 0..8 {
    matcher.by_hole[hole] = bits_where(stripe.size, at => has_hole(stripe[at], hole))
  }

  matcher
}

inline fn Matcher.rows_for(self, slot: Slot) -> u64 {
  if slot.presence is :absent { return 0 }
  if slot.doubtful_holes == 0 { return @by_byte[slot.holes] }

  var rows = u64.max_value()
  for hole in 0..8 {
    if has_hole(slot.doubtful_holes, hole) { continue }
    rows &= if has_hole(slot.holes, hole) { @by_hole[hole] } else { ~@by_hole[hole] }
  }

  rows
}

// Turns a tile's top into its bottom, and its left side into its right.
fn cross(tile: [Slot], matcher: Matcher, edit top: Side, edit side: Side) {
  require tile.size <= tile_size

  var bottom = Side {}, rises = side.rises, falls = side.falls
  for bit, slot in tile {
    (top_rises, top_falls) = ((top.rises >> bit) & 1, (top.falls >> bit) & 1)
    matches = matcher.rows_for(slot) | top_falls
    like_diagonal = (((matches & rises) +% rises) ^ rises) | matches | falls

    // How each cell compares with the one for the slot before. It's never more if that's free to
    // skip.
    dearer = if slot.presence is :required { falls | ~(like_diagonal | rises) } else { 0 }
    cheaper = rises & like_diagonal
    bottom.rises |= u64((dearer & matcher.last_row) != 0) << bit
    bottom.falls |= u64((cheaper & matcher.last_row) != 0) << bit

    dearer_above = (dearer <<% 1) | top_rises
    cheaper_above = (cheaper <<% 1) | top_falls
    if slot.presence is :required {
      rises = cheaper_above | ~(like_diagonal | dearer_above)
      falls = dearer_above & like_diagonal
    } else {
      rises = (rises & ~cheaper) | (cheaper_above & ~falls)
      falls &= ~cheaper_above
    }
  }

  top = bottom
  side = Side { rises, falls }
}
