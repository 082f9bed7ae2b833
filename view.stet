// What a viewport shows of a list. Its `offset` is how far down the list its top edge is.

import ./layout { Height, Kind, Row }
import ./tree { Tree }

// A row as it's to be drawn.
pub data PlacedRow {
  // The row's position in the list, which counts hidden rows too.
  index: Size,
  // Pixels from the top of the viewport. It's negative if the row starts above that.
  top: Int,
  height: Height,
  kind: Kind,
  // If this is false, `height` is an estimate, and the viewer should report the true one.
  is_measured: Bool,
}

// Returns the offset at which the list runs out.
pub fn max_offset(rows: Tree, viewport: Height) -> Int { max(rows.height() - viewport, 0) }

pub fn rows_in_view(rows: Tree, viewport: Height, offset: Int) -> List<PlacedRow> {
  end = min(offset + viewport, rows.height())
  var placed = List<PlacedRow>(), y = offset
  while y < end {
    found = rows.row_at(y)
    placed.push(place(found.row, found.index, found.top - offset))
    y = found.top + found.row.height
  }

  placed
}

// Returns the heading of the top row's group, placed at the top of the viewport, or higher if the
// next heading in `view` is pushing it out.
pub fn pinned_heading(rows: Tree, view: [PlacedRow]) -> PlacedRow? {
  first = try view.first()
  index = (try rows.above(first.index + 1).last_heading).index
  heading = rows.row(index)

  next = view[1..].first_where(row => row.kind is not :item) else return place(heading, index, 0)
  place(heading, index, min(next.top - heading.height, 0))
}

fn place(row: Row, index: Size, top: Int) -> PlacedRow {
  PlacedRow { index, top, height: row.height, kind: row.kind, is_measured: row.is_measured }
}
