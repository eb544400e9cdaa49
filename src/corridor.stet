// Narrows the search for an alignment, since the whole table for a full roll has billions of cells.
// A passage is a landmark if it occurs as often in the columns as in the reading: usually once, but
// a tape may be punched several times over. The corridor keeps close to the landmarks, and widens
// where there are none.
import ./drafts
import ./point { Point }
import ./span { Span }
import ./vote { Column }

const landmark_rows = 8
const landmark_worth = 32  // The rows of slippage that it takes to outweigh one landmark.
const lookback = 256       // How many false landmarks in a row a route can pass over.
const min_spacing = 256    // A passage that recurs sooner may be part of a run.
const max_copies = 10      // Among more, wear would often pair a copy with the wrong one.
const few_copies = 6       // More may be just what wear has left of over `max_copies`.
const sure_after = 8       // A landmark is sure once its route goes on through this many more.
const min_radius = 8
const cell_budget = 64_000_000

data Landmark { point: Point, copies: Size = 1 }

// If wear hid different copies on the two sides, the rest pair up wrongly, and all those false
// landmarks agree with each other. So they count for less where that's likely.
fn Landmark.worth(self) -> Int {
  if @copies <= few_copies { landmark_worth } else { landmark_worth / 3 }
}

// For each count of columns, from none to all, returns the counts of rows that are worth trying.
// Neither end of these spans ever moves back, and they hold a path from corner to corner.
pub fn find(columns: [Column], rows: [u8]) -> List<Span> {
  draft = drafts.as_voted(columns)
  var found = landmarks(draft.rows, rows)
  for edit landmark in found { landmark.point = draft.start_in_columns(landmark.point) }
  route = best_route(found, Point { column: columns.size, row: rows.size })
  max_radius = max(cell_budget / (2 * (columns.size + rows.size + 1)), min_radius)

  // Join the landmarks with straight lines.
  var guide = List<Int>(), radii = List<Int>()
  for leg in 1..route.size {
    start = route[leg - 1]
    height = route[leg].column - start.column
    width = route[leg].row - start.row
    for step in 0..height {
      guide.push(start.row + width * step / height)
      radii.push(min(min_radius + min(height, width), max_radius))
    }
  }

  guide.push(rows.size)
  radii.push(radii.last() else min_radius)
  widen(guide, radii, rows.size)
}

// How far the landmarks lead, if either side may stop anywhere. With none, that's the start. Only
// passages that occur once will do, since a side that stops early has fewer copies of the others.
pub fn last_sure_landmark(draft: [u8], rows: [u8]) -> Point {
  route = best_route(landmarks(draft, rows).filter(landmark => landmark.copies == 1), none)
  route[max(route.size - 1 - sure_after, 0)]
}

// Takes in every cell that's within a radius of the guide, both along the columns and the rows.
fn widen(guide: [Int], radii: [Int], row_count: Size) -> List<Span> {
  var spans = List<Span>(), to = 0
  for i, radius in radii {
    to = max(to, min(guide[min(i + radius, guide.size - 1)] + radius, row_count) + 1)
    spans.push(Span { from: max(guide[max(i - radius, 0)] - radius, 0), to })
  }

  spans[0].from = 0  // A landmark in the first column starts the guide partway along the reading.
  for i in reverse 1..spans.size { spans[i - 1].from = min(spans[i - 1].from, spans[i].from) }
  spans
}

// Returns landmarks that don't overlap in the reading, in its order.
fn landmarks(draft: [u8], rows: [u8]) -> List<Landmark> {
  in_draft = passages(draft)
  in_reading = passages(rows)
  var found = List<Landmark>(), free_from = 0
  for row in 0..rows.size {
    if row < free_from { continue }
    passage = rows.be64(row) else break
    copies = in_reading.get(passage) else continue
    originals = in_draft.get(passage) else continue
    if copies.size != originals.size { continue }

    column = originals[copies.partition_point(earlier => earlier < row)]
    found.push(Landmark { point: Point { column, row }, copies: copies.size })
    free_from = row + landmark_rows
  }

  found
}

// Maps each passage of eight rows to its positions, if those are few and well apart.
fn passages(rows: [u8]) -> Map<u64, List<Size>> {
  var places = Map<u64, List<Size>>()
  for at in 0..rows.size { places.get_or_insert(rows.be64(at) else break, []).push(at) }
  places.retain(
    (_, at) => at.size <= max_copies
      and (at.size - 1).all_below(n => at[n + 1] - at[n] >= min_spacing)
  )
  places
}

// Chooses landmarks to pass on the way to `end`, if there is one. Slippage counts against a route,
// because the same fault in two copies of a repeated block makes a false landmark that's far off
// course.
fn best_route(candidates: [Landmark], end: Point?) -> List<Point> {
  var points = [Point { column: 0, row: 0 }] + candidates.map(landmark => landmark.point)
  if end is some(corner) { points.push(corner) }
  var scores = List.filled(points.size, 0), previous = List.filled(points.size, 0)
  for at in 1..points.size {
    point = points[at]
    var best = -point.offset().abs()
    for before in max(at - lookback, 1)..at {
      if points[before].column >= point.column { continue }
      score = scores[before] - (point.offset() - points[before].offset()).abs()
      if score > best {
        best = score
        previous[at] = before
      }
    }

    scores[at] = best + (candidates.get(at - 1)?.worth() else 0)
  }

  var at = if end is none { scores.find_max_by(score => score) else 0 } else { points.size - 1 }
  var route: List<Point> = [points[at]]
  while at > 0 {
    at = previous[at]
    route.push(points[at])
  }

  route.reversed()
}
