// The reader's place in a list, and how it's kept through scrolling and changes.

import ./layout { Height }
import ./tree { Tree }
import ./view { PlacedRow, max_offset, rows_in_view }

// `anchor` is the index of a row that's in view, or 0 if the list is empty.
pub data Place { offset: Int, anchor: Size }

// Returns the place that puts the top of row `index` at `y` on screen, or as near as the list has
// room for. That row is the anchor if it's then in view, and otherwise the nearest one that is. A
// hidden row stands for the next one that's shown.
pub fn Place.holding(rows: Tree, viewport: Height, index: Size, y: Int) -> Place {
  if rows.height() == 0 { return Place { offset: 0, anchor: 0 } }

  top = rows.top(index)
  offset = top - y.clamp(top - max_offset(rows, viewport), top)
  last_pixel = min(offset + viewport, rows.height()) - 1
  Place { offset, anchor: rows.row_at(top.clamp(offset, last_pixel)).index }
}

// Returns the place after a scroll of `pixels`, which stops at the end of the list.
pub fn Place.scrolled(self, rows: Tree, viewport: Height, pixels: Int) -> Place {
  moved = pixels.clamp(-@offset, max_offset(rows, viewport) - @offset)
  if moved == 0 { return self }

  offset = @offset + moved
  view = rows_in_view(rows, viewport, offset)
  Place { offset, anchor: choose_anchor(view, @anchor, -moved).index }
}

// The anchor should be near the top. But the rows that a scroll has just uncovered there are about
// to be measured, and would push what the reader was looking at if they were below the anchor. So
// it climbs from the old anchor only over rows that have been measured and were already in view.
// `old_edge` is where the viewport's old top edge now is on screen.
fn choose_anchor(view: [PlacedRow], old_anchor: Size, old_edge: Int) -> PlacedRow {
  var at = view.find_last_where(row => row.index <= old_anchor) else 0
  while at > 0 and view[at - 1].is_measured and view[at].top > old_edge { at -= 1 }

  // A row that's cut off is a poor anchor, since it grows downward into the rows being read.
  if view[at].top < 0 and at + 1 < view.size { view[at + 1] } else { view[at] }
}
