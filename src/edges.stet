// How cheaply a piece can be laid along the tape, at every place at once. This is the table of edit
// distances, whose cell (i, j) is for a fit that ends after i slots and j rows. It may have
// billions of cells, so Myers's algorithm fills in 64 at a time, and only its far edges are kept.
import ./fit { Slot }
import ./point { Point }
import ./vote { has_hole }

const tile_size = 64
const lanes = 8  // This many tiles are crossed side by side.

// Where a fit may begin.
pub type Start =
  | corner      // Only with the first slot and the first row.
  | open_end    // At any slot, or with rows hanging over the first.
  | closed_end  // The same, but each of those rows is a fault unless it's blank.

// A fit ends where the rows or the slots run out. Those cells are numbered along the last row, and
// then back along the last slot, so that each moves the piece one row further along the tape.
pub fn cell(number: Size, slot_count: Size, row_count: Size) -> Point {
  Point { column: min(number, slot_count), row: row_count - max(number - slot_count, 0) }
}

// The fewest faults of a fit that ends in each of those cells. Anything over `limit` is given as
// one more than that. Rows that hang over the last slot count as they do over the first.
pub fn faults(
  slots: [Slot],
  rows: [u8],
  start: Start,
  is_end_open: Bool,
  limit: Size,
) -> List<Int> {
  // Each lane has a stripe of rows, and keeps one tile behind the lane above, whose bottom it
  // needs. Empty tiles change nothing, and keep the lanes busy at each end.
  padding = List.filled(lanes - 1, Tile.of([]))
  tiles = padding + slots.chunks(tile_size).map(part => Tile.of(part)) + padding
  var tops = tiles.map(tile => Border { rises: if start is :corner { tile.required } else { 0 } })
  var last_slot: List<Int> = [tops.sum(top => top.total())], first_corner = 0
  for band in rows.chunks(lanes * tile_size) {
    var stripes = List<Stripe>()
    for part in band.chunks(tile_size) {
      stripes.push(Stripe.of(part, start, first_corner))
      first_corner += stripes[stripes.size - 1].side.total()
    }

    for lead in lanes - 1..tiles.size {
      // Neighbors differ by one at most. So if a tile's corner is this costly, all of it is over
      // the limit, and stays so if its far sides are just copies of its near ones.
      is_needed = stripes.any(stripe => stripe.corner <= limit + 2 * tile_size)
      for lane, edit stripe in stripes { stripe.corner += tops[lead - lane].total() }
      if is_needed { cross(tiles, lead, edit stripes, edit tops) }
    }

    for stripe in stripes { stripe.side.push_cells(edit last_slot, stripe.size) }
  }

  var found: List<Int> = [first_corner], hanging = 0
  for at, top in tops { top.push_cells(edit found, tiles[at].slots.size) }
  for at, row in reverse rows {
    if not is_end_open and row != 0 { hanging += 1 }
    found.push(last_slot[at] + hanging)
  }

  found.map(cost => min(cost, limit + 1))
}

// One side of a tile: the cells that cost one more than the cell before, and those that cost one
// less.
data Border { rises: u64 = 0, falls: u64 = 0 }

fn Border.total(self) -> Int { @rises.count_ones() - @falls.count_ones() }

fn Border.push_cells(self, edit cells: List<Int>, count: Size) {
  for bit in 0..count {
    cells.push(cells[cells.size - 1] + Int((@rises >> bit) & 1) - Int((@falls >> bit) & 1))
  }
}

inline fn bits_where(count: Size, is_set: fn(Size) -> Bool) -> u64 {
  var bits: u64 = 0
  for bit in 0..count {
    if is_set(bit) { bits |= u64(1) << bit }
  }

  bits
}

// Up to 64 slots. The `plain` ones match just the rows that have their `holes`.
data Tile { slots: [Slot], holes: [u8; tile_size], required: u64, plain: u64 }

fn Tile.of(slots: [Slot]) -> Tile {
  var holes = [u8(0); tile_size]
  for at, slot in slots { holes[at] = slot.holes }
  Tile {
    slots,
    holes,
    required: bits_where(slots.size, at => slots[at].presence is :required),
    plain: bits_where(
      slots.size,
      at => slots[at].presence is not :absent and slots[at].doubtful_holes == 0,
    ),
  }
}

// Up to 64 rows, on their way across the tiles.
data Stripe {
  size: Size,
  by_byte: [u64; 256] = [0; 256],  // the rows that are each byte
  by_hole: [u64; 8] = [0; 8],      // the rows that have each hole
  side: Border,                    // the next tile's left side
  corner: Int,                     // the cost at the top of that
}

fn Stripe.of(rows: [u8], start: Start, corner: Int) -> Stripe {
  rises = bits_where(rows.size, at => start is :corner or (start is :closed_end and rows[at] != 0))
  var stripe = Stripe { size: rows.size, side: Border { rises }, corner }
  for bit, row in rows { stripe.by_byte[row] |= u64(1) << bit }
  for hole in 0..8 {
    stripe.by_hole[hole] = bits_where(rows.size, at => has_hole(rows[at], hole))
  }

  stripe
}

fn Stripe.rows_matching(self, slot: Slot) -> u64 {
  if slot.presence is :absent { return 0 }

  var rows = u64.max_value()
  for hole in 0..8 {
    like = if has_hole(slot.holes, hole) { @by_hole[hole] } else { ~@by_hole[hole] }
    rows &= if has_hole(slot.doubtful_holes, hole) { u64.max_value() } else { like }
  }

  rows
}

// In each lane, turns a tile's top into its bottom, and its left side into its right.
fn cross(tiles: [Tile], lead: Size, edit stripes: [Stripe], edit tops: [Border]) {
  var work = Lanes {}
  for lane, stripe in stripes {
    tile = tiles[lead - lane]
    for bit in 0..tile.slots.size { work.matches[bit][lane] = stripe.by_byte[tile.holes[bit]] }

    var others = ~tile.plain
    while tile.slots.get(others.trailing_zeros()) is some(slot) {
      work.matches[others.trailing_zeros()][lane] = stripe.rows_matching(slot)
      others &= others - 1
    }

    work.required[lane] = tile.required
    work.last_row[lane] = u64(stripe.size - 1)
    (work.rises[lane], work.falls[lane]) = (stripe.side.rises, stripe.side.falls)
    (work.top_rises[lane], work.top_falls[lane]) =
      (tops[lead - lane].rises, tops[lead - lane].falls)
  }

  work.run()
  for lane, edit stripe in stripes {
    stripe.side = Border { rises: work.rises[lane], falls: work.falls[lane] }
    tops[lead - lane] = Border { rises: work.top_rises[lane], falls: work.top_falls[lane] }
  }
}

// The same tiles and stripes, laid out for vector instructions.
data Lanes {
  matches: [[u64; lanes]; tile_size] = [[0; lanes]; tile_size],
  required: [u64; lanes] = [0; lanes],
  last_row: [u64; lanes] = [0; lanes],
  rises: [u64; lanes] = [0; lanes],
  falls: [u64; lanes] = [0; lanes],
  top_rises: [u64; lanes] = [0; lanes],
  top_falls: [u64; lanes] = [0; lanes],
}

// For each slot, one bit of the top is shifted out, and one bit of the bottom is shifted in.
simd fn Lanes.run(edit self) {
  for slot in 0..tile_size {
    for lane in 0..lanes {
      (rises, falls) = (@rises[lane], @falls[lane])
      (top_rises, top_falls) = (@top_rises[lane], @top_falls[lane])
      required = u64(0) -% ((@required[lane] >> slot) & 1)
      matches = @matches[slot][lane] | (top_falls & 1)
      like_diagonal = (((matches & rises) +% rises) ^ rises) | matches | falls

      // How each cell compares with the one for the slot before. It's never more if the slot is
      // free to skip.
      dearer = (falls | ~(like_diagonal | rises)) & required
      cheaper = rises & like_diagonal
      last_row = @last_row[lane] & 63
      @top_rises[lane] = (top_rises >> 1) | ((dearer >> last_row) <<% 63)
      @top_falls[lane] = (top_falls >> 1) | ((cheaper >> last_row) <<% 63)

      dearer_above = (dearer <<% 1) | (top_rises & 1)
      cheaper_above = (cheaper <<% 1) | (top_falls & 1)
      @rises[lane] = (required & (cheaper_above | ~(like_diagonal | dearer_above)))
        | (~required & ((rises & ~cheaper) | (cheaper_above & ~falls)))
      @falls[lane] = (dearer_above & like_diagonal) | (~required & falls & ~cheaper_above)
    }
  }
}
