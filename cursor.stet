// Where the cursor goes, and how the list scrolls to show it.

import ./layout { Height, Row, ends_of_list, is_first_shown, is_hidden, top_of }
import ./place { Place, within_room }
import ./tree { Tree }
import ./view { max_offset }

// A key that moves the cursor.
pub type Move = down | up | page_down | page_up | first | last

// A row of this height at `y` is wholly in view, or else it's too tall for that and fills the
// viewport.
pub spec fn is_in_full(y: Int, height: Int, viewport: Int) -> Bool {
  if height <= viewport {
    y >= 0 and y + height <= viewport
  } else {
    y <= 0 and y + height >= viewport
  }
}

// Row `index` is the anchor, grows downward, and is shown in full.
pub spec fn tracks(place: Place, rows: [Row], viewport: Int, index: Int) -> Bool {
  0 <= index < rows.size
    and not is_hidden(rows, index)
    and place.anchor == index
    and place.edge is :top
    and is_in_full(top_of(rows, index) - place.offset, rows[index].height, viewport)
}

// It's also as near to `y` as it can be while it's shown in full and the list has room.
pub spec fn tracks_near(place: Place, rows: [Row], viewport: Int, index: Int, y: Int) -> Bool {
  if not tracks(place, rows, viewport, index) { return false }

  spare = viewport - rows[index].height
  nearest = max(min(y, max(spare, 0)), min(spare, 0))
  place.offset == within_room(rows, viewport, top_of(rows, index) - nearest)
}

pub spec fn is_last_shown(rows: [Row], index: Int) -> Bool {
  not is_hidden(rows, index) and every later in index + 1..rows.size { is_hidden(rows, later) }
}

// Row `index` is the first from `start` on that isn't hidden, or else the last such row.
pub spec fn is_shown_from(rows: [Row], start: Int, index: Int) -> Bool {
  0 <= index < rows.size
    and if index >= start { is_first_shown(rows, start, index) } else { is_last_shown(rows, index) }
}

// Returns the place that puts row `index` at `y` on screen, or at the nearest position where it's
// wholly in view or fills the viewport.
pub fn showing(rows: Tree, viewport: Height, index: Size, y: Int) -> Place {
  proved require index < rows.count() and not is_hidden(rows.list(), index)
  claim result.is_valid(rows.list(), viewport)
  claim tracks_near(result, rows.list(), viewport, index, y)

  proof ends_of_list(rows.list())
  spare = Int(viewport) - rows.row(index).height
  Place.holding(rows, viewport, index, y.clamp(min(spare, 0), max(spare, 0)))
}

// Returns the place that's nearest to `offset` and shows row `index`, with its room above it if
// that fits.
pub fn revealing(rows: Tree, viewport: Height, offset: Int, index: Size) -> Place {
  proved require index < rows.count() and not is_hidden(rows.list(), index) and offset >= 0

  y = rows.top(index) - offset
  fits = rows.row(index).height <= viewport
  showing(rows, viewport, index, if fits { max(y, room_for(rows, index)) } else { y })
}

// Returns the place that ends the row covering `pixel` at the viewport's bottom.
fn ending_with(rows: Tree, viewport: Height, pixel: Int) -> Place {
  proved require 0 <= pixel < rows.height()

  found = rows.row_at(pixel)
  showing(rows, viewport, found.index, Int(viewport) - found.row.height)
}

pub fn at_first(rows: Tree, viewport: Height) -> Place {
  proved require rows.count() > 0

  showing(rows, viewport, 0, 0)
}

pub fn at_last(rows: Tree, viewport: Height) -> Place {
  proved require rows.count() > 0

  ending_with(rows, viewport, rows.height() - 1)
}

// Goes to the first row that starts below the viewport's top and ends below its bottom.
pub fn paged_down(rows: Tree, viewport: Height, offset: Int) -> Place {
  proved require rows.count() > 0 and offset >= 0

  if offset >= max_offset(rows, viewport) { return at_last(rows, viewport) }

  // Only a row that fills the viewport can run past its bottom without starting below its top.
  cut = rows.row_at(offset + viewport)
  pixel = if cut.top > offset { cut.top } else { cut.top + cut.row.height }
  if pixel == rows.height() { return at_last(rows, viewport) }

  index = rows.row_at(pixel).index
  showing(rows, viewport, index, room_for(rows, index))
}

// Goes to the last row that starts above `covered`, which is the pinned heading's bottom on screen,
// and ends above the viewport's bottom.
pub fn paged_up(rows: Tree, viewport: Height, offset: Int, covered: Int) -> Place {
  proved require rows.count() > 0 and 0 <= offset <= max_offset(rows, viewport) and covered >= 0

  // The rows that end above the viewport's bottom are those that start above this.
  lowest = if rows.height() < viewport {
    rows.height()
  } else {
    rows.row_at(offset + viewport - 1).top
  }

  limit = offset + min(covered, lowest - offset)
  if limit == 0 { at_first(rows, viewport) } else { ending_with(rows, viewport, limit - 1) }
}

// Returns the space that row `index` needs above it to be clear of its pinned heading.
fn room_for(rows: Tree, index: Size) -> Int {
  proved require index < rows.count()

  heading = rows.above(index + 1).last_heading else return 0
  if heading.index == index { 0 } else { Int(rows.row(heading.index).height) }
}

// Returns the first row from `start` on that isn't hidden, or else the last such row.
pub fn shown_from(rows: Tree, start: Size) -> Size {
  proved require start <= rows.count() and rows.count() > 0
  claim is_shown_from(rows.list(), start, result)

  proof ends_of_list(rows.list())
  rows.row_at(min(rows.top(start), rows.height() - 1)).index
}

// Returns the last row before `end` that isn't hidden, or else the first row.
pub fn shown_before(rows: Tree, end: Size) -> Size {
  proved require end < rows.count()

  rows.row_at(max(rows.top(end) - 1, 0)).index
}
