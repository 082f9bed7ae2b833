// What a viewport shows of a list. Its `offset` is how far down the list its top edge is.

import ./layout { Height, Kind, Row, ends_of_list, height_of, is_hidden, last_heading_in, top_of }
import ./tree { Tree }

// A row as it's to be drawn.
pub data PlacedRow {
  // The row's position in the list, which counts hidden rows too.
  index: Size,
  // Pixels from the top of the viewport. It's negative if the row starts above that.
  top: Int,
  height: Height,
  kind: Kind,
  // If this is false, `height` is an estimate, and the viewer should report the true one.
  is_measured: Bool,
}

pub spec fn PlacedRow.is_from(self, rows: [Row]) -> Bool {
  @index < rows.size
    and rows[@index] == Row { height: @height, kind: @kind, is_measured: @is_measured }
}

pub spec fn is_in_view(rows: [Row], viewport: Int, offset: Int, index: Int) -> Bool {
  0 <= index < rows.size
    and not is_hidden(rows, index)
    and -Int(rows[index].height) < top_of(rows, index) - offset < viewport
}

// `view` has each row that's in view and no other, in order, where the layout puts it.
pub spec fn is_view_of(view: [PlacedRow], rows: [Row], viewport: Int, offset: Int) -> Bool {
  (every row in view {
    row.is_from(rows)
      and is_in_view(rows, viewport, offset, row.index)
      and row.top == top_of(rows, row.index) - offset
  })
    and (every at in 1..view.size { view[at - 1].index < view[at].index })
    and (every index in 0..rows.size {
      if is_in_view(rows, viewport, offset, index) {
        any row in view { row.index == index }
      }
    })
}

// The rows meet exactly, and cover the screen from its top down to `bottom`.
pub spec fn is_seamless(view: [PlacedRow], bottom: Int) -> Bool {
  if view.is_empty() { return bottom == 0 }

  last = view[view.size - 1]
  view[0].top <= 0
    and last.top + last.height >= bottom
    and every at in 1..view.size { view[at].top == view[at - 1].top + view[at - 1].height }
}

// `pinned` is the last heading at or above the top row. It's at the top of the screen, unless it
// rests on the next heading, and it covers no later heading, whether or not that's in view. The
// same goes for a `tracked` cursor on another row, unless that starts above the viewport.
pub spec fn is_pinned_over(
  pinned: PlacedRow?,
  view: [PlacedRow],
  rows: [Row],
  offset: Int,
  tracked: Size?,
) -> Bool {
  if view.is_empty() { return pinned is none }

  below = view[0].index + 1
  heading = last_heading_in(rows[..below])
  pin = pinned else return heading is none
  bottom = offset + pin.top + pin.height
  cursor = tracked else pin.index
  is_pushing = cursor != pin.index and top_of(rows, cursor) >= offset
  heading == pin.index
    and pin.is_from(rows)
    and pin.top <= 0
    and (pin.top == 0
      or (is_pushing and top_of(rows, cursor) == bottom)
      or any next in below..rows.size {
        rows[next].kind is not :item and top_of(rows, next) == bottom
      })
    and (every next in below..rows.size {
      rows[next].kind is :item or top_of(rows, next) >= bottom
    })
    and if is_pushing { top_of(rows, cursor) >= bottom }
}

// Returns the offset at which the list runs out.
pub fn max_offset(rows: Tree, viewport: Height) -> Int { max(rows.height() - viewport, 0) }

pub fn rows_in_view(rows: Tree, viewport: Height, offset: Int) -> List<PlacedRow> {
  proved require 0 <= offset <= max_offset(rows, viewport)
  claim is_view_of(result, rows.list(), viewport, offset)
  claim is_seamless(result, min(viewport, rows.height()))

  proof ends_of_list(rows.list())
  end = min(offset + viewport, rows.height())
  var placed = List<PlacedRow>(), y = offset
  while y < end {
    invariant is_seamless(placed, y - offset) and y >= offset
    invariant if placed.last() is some(last) {
      y == top_of(rows.list(), last.index + 1) and y == offset + last.top + last.height
    }

    invariant every row in placed {
      row.is_from(rows.list())
        and is_in_view(rows.list(), viewport, offset, row.index)
        and row.top == top_of(rows.list(), row.index) - offset
    }

    invariant every index in 0..rows.count() {
      if is_in_view(rows.list(), viewport, offset, index)
          and top_of(rows.list(), index) < y
          and y > offset {
        any row in placed { row.index == index }
      }
    }

    found = rows.row_at(y)
    placed.push(place(found.row, found.index, found.top - offset))
    y = found.top + found.row.height
  }

  placed
}

// Returns the heading of the top row's group, placed at the top of the viewport, or higher if the
// next heading is pushing it out. A tall heading is pushed before the next one comes into view.
// The `tracked` cursor pushes it too, unless it starts above the viewport or is that heading.
pub fn pinned_heading(rows: Tree, view: [PlacedRow], offset: Int, tracked: Size?) -> PlacedRow? {
  proved require offset >= 0 and every row in view { row.index < rows.count() }
  proved require if tracked is some(cursor) { cursor < rows.count() }
  claim is_pinned_over(result, view, rows.list(), offset, tracked)

  below = (try view.first()).index + 1
  index = (try rows.above(below).last_heading).index
  heading = rows.row(index)

  var bottom = Int(heading.height)
  if rows.first_heading_from(below) is some(next) { bottom = min(bottom, rows.top(next) - offset) }
  if tracked is some(cursor) and cursor != index {
    y = rows.top(cursor) - offset
    if y >= 0 { bottom = min(bottom, y) }
  }

  place(heading, index, bottom - heading.height)
}

fn place(row: Row, index: Size, top: Int) -> PlacedRow {
  PlacedRow { index, top, height: row.height, kind: row.kind, is_measured: row.is_measured }
}
