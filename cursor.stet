// Where the cursor goes, and how the list scrolls to show it.

import ./layout {
  Height, Row, ends_of_list, height_of, is_first_shown, is_hidden, is_last_shown, last_heading_in,
  top_of,
}
import ./place { Place, within_room }
import ./tree { Tree }
import ./view { max_offset }

// A key that moves the cursor.
pub type Move = down | up | page_down | page_up | first | last

// A row of this height at `y` is wholly in view, or else it's too tall for that and fills the
// viewport.
pub spec fn is_in_full(y: Int, height: Int, viewport: Int) -> Bool {
  if height <= viewport {
    y >= 0 and y + height <= viewport
  } else {
    y <= 0 and y + height >= viewport
  }
}

// Row `index` is the anchor, grows downward, and is shown in full.
pub spec fn tracks(place: Place, rows: [Row], viewport: Int, index: Int) -> Bool {
  0 <= index < rows.size
    and not is_hidden(rows, index)
    and place.anchor == index
    and place.edge is :top
    and is_in_full(top_of(rows, index) - place.offset, rows[index].height, viewport)
}

// It's also as near to `y` as it can be while it's shown in full and the list has room.
pub spec fn tracks_near(place: Place, rows: [Row], viewport: Int, index: Int, y: Int) -> Bool {
  if not tracks(place, rows, viewport, index) { return false }

  spare = viewport - rows[index].height
  nearest = max(min(y, max(spare, 0)), min(spare, 0))
  place.offset == within_room(rows, viewport, top_of(rows, index) - nearest)
}

// Row `index` is the first from `start` on that isn't hidden, or else the last such row.
pub spec fn is_shown_from(rows: [Row], start: Int, index: Int) -> Bool {
  0 <= index < rows.size
    and if index >= start { is_first_shown(rows, start, index) } else { is_last_shown(rows, index) }
}

// Row `index` is the last before `end` that isn't hidden, or else the first row.
pub spec fn is_shown_before(rows: [Row], end: Int, index: Int) -> Bool {
  0 <= index < rows.size
    and (index < end or index == end == 0)
    and not is_hidden(rows, index)
    and every skipped in index + 1..end { is_hidden(rows, skipped) }
}

// A row's clearance is its heading's height, or 0 if it's a heading or in no group.
pub spec fn clearance_of(rows: [Row], index: Int) -> Int {
  if rows[index].kind is not :item { return 0 }

  heading = last_heading_in(rows[..index]) else return 0
  Int(rows[heading].height)
}

// The list has scrolled from `offset` by the least that shows the whole anchor below its clearance.
// If that doesn't fit, the anchor ends at the viewport's bottom, and if it doesn't itself, it
// fills the viewport.
pub spec fn is_revealed(place: Place, rows: [Row], viewport: Int, offset: Int) -> Bool {
  if not tracks(place, rows, viewport, place.anchor) { return false }

  before = top_of(rows, place.anchor) - offset
  at_bottom = viewport - rows[place.anchor].height
  clearance = clearance_of(rows, place.anchor)
  top_of(rows, place.anchor) - place.offset
    == if at_bottom < 0 {
      max(min(before, 0), at_bottom)
    } else if at_bottom < clearance {
      at_bottom
    } else {
      max(min(before, at_bottom), clearance)
    }
}

pub spec fn is_at_first(place: Place, rows: [Row], viewport: Int) -> Bool {
  tracks(place, rows, viewport, 0) and place.offset == 0
}

pub spec fn is_at_last(place: Place, rows: [Row], viewport: Int) -> Bool {
  tracks(place, rows, viewport, place.anchor)
    and is_last_shown(rows, place.anchor)
    and place.offset == max(height_of(rows, false) - viewport, 0)
}

// Row `index` isn't hidden, starts below pixel `start` and ends below pixel `end`.
spec fn lies_below(rows: [Row], index: Int, start: Int, end: Int) -> Bool {
  not is_hidden(rows, index) and top_of(rows, index) > start and top_of(rows, index + 1) > end
}

spec fn lies_above(rows: [Row], index: Int, start: Int, end: Int) -> Bool {
  not is_hidden(rows, index) and top_of(rows, index) < start and top_of(rows, index + 1) < end
}

// The anchor is the first row that started below the viewport's top and ended below its bottom,
// with the list at `offset`. If there was none, it's the last row.
pub spec fn is_page_down(place: Place, rows: [Row], viewport: Int, offset: Int) -> Bool {
  place.anchor < rows.size
    and (every row in 0..place.anchor { not lies_below(rows, row, offset, offset + viewport) })
    and if lies_below(rows, place.anchor, offset, offset + viewport) {
      tracks_near(place, rows, viewport, place.anchor, clearance_of(rows, place.anchor))
    } else {
      is_at_last(place, rows, viewport)
    }
}

// The anchor is the last row that started above `covered` on screen and ended above the viewport's
// bottom, with the list at `offset`. If there was none, it's the first row.
pub spec fn is_page_up(
  place: Place,
  rows: [Row],
  viewport: Int,
  offset: Int,
  covered: Int,
) -> Bool {
  place.anchor < rows.size
    and (every row in place.anchor + 1..rows.size {
      not lies_above(rows, row, offset + covered, offset + viewport)
    })
    and if lies_above(rows, place.anchor, offset + covered, offset + viewport) {
      tracks_near(place, rows, viewport, place.anchor, viewport - rows[place.anchor].height)
    } else {
      is_at_first(place, rows, viewport)
    }
}

// Returns the place that puts row `index` at `y` on screen, or at the nearest position where it's
// wholly in view or fills the viewport.
pub fn showing(rows: Tree, viewport: Height, index: Size, y: Int) -> Place {
  proved require index < rows.count() and not is_hidden(rows.list(), index)
  claim result.is_valid(rows.list(), viewport)
  claim tracks_near(result, rows.list(), viewport, index, y)

  spare = Int(viewport) - rows.row(index).height
  Place.holding(rows, viewport, index, y.clamp(min(spare, 0), max(spare, 0)))
}

// Returns the place that's scrolled as far down as it can be while row `index` is shown in full.
pub fn showing_highest(rows: Tree, viewport: Height, index: Size) -> Place {
  proved require index < rows.count() and not is_hidden(rows.list(), index)

  // This `y` is above any at which a row can be shown, so the nearest to it is the highest.
  showing(rows, viewport, index, Int.min_value())
}

// Returns the place that's nearest to `offset` and shows row `index`, with its clearance above it
// if that fits.
pub fn revealing(rows: Tree, viewport: Height, offset: Int, index: Size) -> Place {
  proved require index < rows.count() and not is_hidden(rows.list(), index)
  proved require 0 <= offset <= max_offset(rows, viewport)
  claim result.is_valid(rows.list(), viewport) and result.anchor == index
  claim is_revealed(result, rows.list(), viewport, offset)

  y = rows.top(index) - offset
  fits = rows.row(index).height <= viewport
  showing(rows, viewport, index, if fits { max(y, clearance_for(rows, index)) } else { y })
}

// Returns the place that ends the row covering `pixel` at the viewport's bottom.
fn ending_with(rows: Tree, viewport: Height, pixel: Int) -> Place {
  proved require 0 <= pixel < rows.height()

  found = rows.row_at(pixel)
  showing(rows, viewport, found.index, Int(viewport) - found.row.height)
}

pub fn at_first(rows: Tree, viewport: Height) -> Place {
  proved require rows.count() > 0
  claim result.is_valid(rows.list(), viewport) and is_at_first(result, rows.list(), viewport)

  showing(rows, viewport, 0, 0)
}

pub fn at_last(rows: Tree, viewport: Height) -> Place {
  proved require rows.count() > 0
  claim result.is_valid(rows.list(), viewport) and is_at_last(result, rows.list(), viewport)

  ending_with(rows, viewport, rows.height() - 1)
}

// Goes to the first row that starts below the viewport's top and ends below its bottom.
pub fn paged_down(rows: Tree, viewport: Height, offset: Int) -> Place {
  proved require rows.count() > 0 and offset >= 0
  claim result.is_valid(rows.list(), viewport)
  claim is_page_down(result, rows.list(), viewport, offset)

  proof ends_of_list(rows.list())
  if offset >= max_offset(rows, viewport) { return at_last(rows, viewport) }

  // Only a row that fills the viewport can run past its bottom without starting below its top.
  cut = rows.row_at(offset + viewport)
  pixel = if cut.top > offset { cut.top } else { cut.top + cut.row.height }
  if pixel == rows.height() { return at_last(rows, viewport) }

  index = rows.row_at(pixel).index
  showing(rows, viewport, index, clearance_for(rows, index))
}

// Goes to the last row that starts above `covered`, which is the pinned heading's bottom on screen,
// and ends above the viewport's bottom.
pub fn paged_up(rows: Tree, viewport: Height, offset: Int, covered: Int) -> Place {
  proved require rows.count() > 0 and 0 <= offset <= max_offset(rows, viewport) and covered >= 0
  claim result.is_valid(rows.list(), viewport)
  claim is_page_up(result, rows.list(), viewport, offset, covered)
  claim result.offset < offset or result.offset == 0

  proof ends_of_list(rows.list())

  // The rows that end above the viewport's bottom are those that start above this.
  lowest = if rows.height() < viewport {
    rows.height()
  } else {
    rows.row_at(offset + viewport - 1).top
  }

  limit = offset + min(covered, lowest - offset)
  if limit == 0 { at_first(rows, viewport) } else { ending_with(rows, viewport, limit - 1) }
}

// Returns the space that row `index` needs above it to be clear of its pinned heading.
fn clearance_for(rows: Tree, index: Size) -> Int {
  proved require index < rows.count()
  claim result == clearance_of(rows.list(), index) and result <= top_of(rows.list(), index)

  heading = rows.above(index + 1).last_heading else return 0
  if heading.index == index { 0 } else { Int(rows.row(heading.index).height) }
}

// Returns the first row from `start` on that isn't hidden, or else the last such row.
pub fn shown_from(rows: Tree, start: Size) -> Size {
  proved require start <= rows.count() and rows.count() > 0
  claim is_shown_from(rows.list(), start, result)

  proof ends_of_list(rows.list())
  rows.row_at(min(rows.top(start), rows.height() - 1)).index
}

// Returns the last row before `end` that isn't hidden, or else the first row.
pub fn shown_before(rows: Tree, end: Size) -> Size {
  proved require end < rows.count()
  claim is_shown_before(rows.list(), end, result)

  proof ends_of_list(rows.list())
  rows.row_at(max(rows.top(end) - 1, 0)).index
}
