// The reader's place in a list, and how it's kept through scrolling and changes.

import ./layout { Height, Row, ends_of_list, height_of, is_hidden, is_last_shown, top_of }
import ./tree { Tree }
import ./view { PlacedRow, is_in_view, max_offset, rows_in_view }

pub type Edge = top | bottom

pub data Place {
  offset: Int,
  // The index of a row that's in view, or 0 if the list is empty.
  anchor: Size,
  // The anchor's edge that stays still when a measurement replaces an estimate or a stale height.
  edge: Edge = :top,
  // A scroll up brought the anchor into view, and it hasn't been measured since, so any measurement
  // that it has may be out of date. This lasts while it's the anchor, even if `edge` changes.
  is_stale: Bool = false,
}

// Returns whether the next measurement of the anchor, which is `row`, holds its bottom still.
pub fn Place.grows_upward(self, row: Row) -> Bool {
  @edge is :bottom and (@is_stale or not row.is_measured)
}

// Returns `next` as the successor of this place. An anchor that they share is as stale as it was.
pub fn Place.moved_to(self, next: Place) -> Place {
  if next.anchor == @anchor { Place { ..next, is_stale: @is_stale } } else { next }
}

// Returns the edge to hold when row `anchor` takes over from row `index`, which held `edge`. It
// faces that row, so that measuring the new anchor doesn't move it.
fn edge_facing(index: Size, edge: Edge, anchor: Size) -> Edge {
  if anchor == index { edge } else if anchor < index { :bottom } else { :top }
}

pub spec fn Place.faces(self, index: Int, edge: Edge) -> Bool {
  (@edge is :bottom) == (@anchor < index or (@anchor == index and edge is :bottom))
}

// Returns the offset that's nearest to `wanted` and doesn't scroll past an end of the list.
pub spec fn within_room(rows: [Row], viewport: Int, wanted: Int) -> Int {
  max(min(wanted, height_of(rows, false) - viewport), 0)
}

pub spec fn Place.is_valid(self, rows: [Row], viewport: Int) -> Bool {
  @offset == within_room(rows, viewport, @offset)
    and if rows.is_empty() {
      self == Place { offset: 0, anchor: 0 }
    } else {
      is_in_view(rows, viewport, @offset, @anchor)
    }
}

// No row in view is nearer to row `index` than the anchor is. So that row is the anchor if it's in
// view, and otherwise the anchor is at the edge of the view that faces it.
pub spec fn Place.is_nearest_to(self, rows: [Row], viewport: Int, index: Int) -> Bool {
  every row in 0..rows.size {
    if is_in_view(rows, viewport, @offset, row) { min(index, row) <= @anchor <= max(index, row) }
  }
}

// The list is scrolled to its end, and is held by the bottom of the last row that isn't hidden.
pub spec fn Place.is_anchored_at_end(self, rows: [Row], viewport: Int) -> Bool {
  @offset == max(height_of(rows, false) - viewport, 0)
    and (rows.is_empty() or (@edge is :bottom and is_last_shown(rows, @anchor)))
}

// A scroll of `pixels` is a fling if an end of the list cuts it short, and no row stays in view.
pub spec fn Place.is_fling(self, rows: [Row], viewport: Int, pixels: Int) -> Bool {
  offset = within_room(rows, viewport, @offset + pixels)
  offset != @offset + pixels and every row in 0..rows.size {
    not (is_in_view(rows, viewport, @offset, row) and is_in_view(rows, viewport, offset, row))
  }
}

// Row `index` is clear of what a scroll from `before` leaves unsettled: no row in view that's at or
// below it, and above the old anchor, was just uncovered or has yet to be measured. The last row in
// view doesn't count, since it has nothing on screen to push.
spec fn Place.is_clear(self, rows: [Row], viewport: Int, before: Place, index: Int) -> Bool {
  every row in index..before.anchor {
    if is_in_view(rows, viewport, @offset, row) and top_of(rows, row + 1) < @offset + viewport {
      rows[row].is_measured and is_in_view(rows, viewport, before.offset, row)
    }
  }
}

// The anchor is the first row that starts in view and is clear, or else it fills the viewport.
pub spec fn Place.is_anchored_after_scroll(
  self,
  rows: [Row],
  viewport: Int,
  before: Place,
) -> Bool {
  @is_clear(rows, viewport, before, @anchor)
    and @faces(before.anchor, before.edge)
    and (top_of(rows, @anchor) >= @offset or top_of(rows, @anchor + 1) >= @offset + viewport)
    and every row in 0..@anchor {
      if is_in_view(rows, viewport, @offset, row) and top_of(rows, row) >= @offset {
        not @is_clear(rows, viewport, before, row)
      }
    }
}

// The anchor is the first row that starts in view, or else it fills the viewport.
pub spec fn Place.is_anchored_at_first_start(self, rows: [Row], viewport: Int) -> Bool {
  (top_of(rows, @anchor) >= @offset or top_of(rows, @anchor + 1) >= @offset + viewport)
    and @edge is :top
    and every row in 0..@anchor { is_hidden(rows, row) or top_of(rows, row) < @offset }
}

// The list is held by its last row if it's at its end, and otherwise by the first that starts in
// view.
pub spec fn Place.is_anchored_after_jump(self, rows: [Row], viewport: Int) -> Bool {
  if @offset == height_of(rows, false) - viewport { return @is_anchored_at_end(rows, viewport) }

  @is_anchored_at_first_start(rows, viewport)
}

// Returns the place that puts the top of row `index` at `y` on screen, or as near as the list has
// room for. That row is the anchor if it's then in view, and otherwise the nearest one that is. A
// hidden row stands for the next one that's shown. `edge` is the one that row `index` holds.
pub fn Place.holding(
  rows: Tree,
  viewport: Height,
  index: Size,
  y: Int,
  edge: Edge = :top,
) -> Place {
  spec top_of_row = top_of(rows.list(), index)

  proved require index <= rows.count()
  claim result.is_valid(rows.list(), viewport) and not result.is_stale
  claim result.offset == within_room(rows.list(), viewport, top_of_row - y)
  claim if rows.count() > 0 { result.faces(index, edge) }
  claim every row in 0..rows.count() {
    if top_of(rows.list(), row) == top_of_row
        and not is_hidden(rows.list(), row)
        and -Int(rows.list()[row].height) < y < viewport {
      result.anchor == row
    }
  }

  claim if index < rows.count() and not is_hidden(rows.list(), index) {
    result.is_nearest_to(rows.list(), viewport, index)
  }

  claim if top_of_row == height_of(rows.list(), false) and y < viewport {
    result.is_anchored_at_end(rows.list(), viewport)
  }

  proof ends_of_list(rows.list())
  if rows.height() == 0 { return Place { offset: 0, anchor: 0 } }

  top = rows.top(index)
  offset = top - y.clamp(top - max_offset(rows, viewport), top)
  last_pixel = min(offset + viewport, rows.height()) - 1
  anchor = rows.row_at(top.clamp(offset, last_pixel)).index
  Place { offset, anchor, edge: edge_facing(index, edge, anchor) }
}

// Returns the place that's scrolled to the end, and holds the last row that isn't hidden.
pub fn Place.at_end(rows: Tree, viewport: Height) -> Place {
  claim result.is_valid(rows.list(), viewport) and result.is_anchored_at_end(rows.list(), viewport)

  // The row after the last starts where the list ends. Asking for it at the top of the screen
  // scrolls as far as there's room for, and the row above it takes over, held by its bottom.
  Place.holding(rows, viewport, rows.count(), 0)
}

// Returns the place that holds the same edge of the same anchor, with its top at `y` on screen.
pub fn Place.held_at(self, rows: Tree, viewport: Height, y: Int) -> Place {
  proved require @anchor <= rows.count()

  Place.holding(rows, viewport, @anchor, y, @edge)
}

// Returns the place after a scroll of `pixels`, which stops at the end of the list.
pub fn Place.scrolled(self, rows: Tree, viewport: Height, pixels: Int) -> Place {
  proved require @is_valid(rows.list(), viewport)
  claim result.is_valid(rows.list(), viewport)
  claim result.offset == within_room(rows.list(), viewport, @offset + pixels)
  claim if result.offset == @offset {
    result == self
  } else if @is_fling(rows.list(), viewport, pixels) {
    result.is_anchored_after_jump(rows.list(), viewport)
  } else {
    result.is_anchored_after_scroll(rows.list(), viewport, self)
  }

  claim if result.anchor != @anchor {
    result.is_stale
      == (pixels < 0 and not is_in_view(rows.list(), viewport, @offset, result.anchor))
  }

  moved = pixels.clamp(-@offset, max_offset(rows, viewport) - @offset)
  if moved == 0 { return self }

  offset = @offset + moved
  if moved != pixels and not shares_a_row(rows, viewport, @offset, offset) {
    jumped = Place.jumped(rows, viewport, offset)
    return Place { ..jumped, is_stale: @is_above_view(rows, jumped.anchor) }
  }

  view = rows_in_view(rows, viewport, offset)

  // These steps carry what `choose_anchor` says of positions on screen over to the list's rows.
  spec list = rows.list()
  prove every at in 0..view.size {
    top_of(list, view[at].index + 1) == offset + view[at].top + view[at].height
  }

  prove every at in 1..view.size { 0 < view[at].top < viewport }

  // A row was in view before just if it ends below where the viewport's top edge was.
  prove every at in 1..view.size {
    if view[at - 1].index < @anchor {
      (view[at].top > -moved) == is_in_view(list, viewport, @offset, view[at - 1].index)
    }
  }

  chosen = choose_anchor(view, @anchor, -moved)
  prove every at in chosen..view.size {
    if view[at].index < @anchor and top_of(list, view[at].index + 1) < offset + viewport {
      at + 1 < view.size
        and is_passable(view, @anchor, -moved, at + 1)
        and list[view[at].index].is_measured
        and is_in_view(list, viewport, @offset, view[at].index)
    }
  }

  anchor = view[chosen].index
  edge = edge_facing(@anchor, @edge, anchor)
  Place { offset, anchor, edge, is_stale: @is_above_view(rows, anchor) }
}

// Returns whether row `index` is wholly above the viewport. The first test often saves a lookup.
fn Place.is_above_view(self, rows: Tree, index: Size) -> Bool {
  proved require 0 <= @offset < rows.height()

  index < @anchor and index < rows.row_at(@offset).index
}

pub fn Place.can_scroll_down(self, rows: Tree, viewport: Height) -> Bool {
  @offset < max_offset(rows, viewport)
}

// Returns whether some row is in view at both offsets.
fn shares_a_row(rows: Tree, viewport: Height, offset: Int, other: Int) -> Bool {
  spec list = rows.list()

  proved require 0 <= min(offset, other) and max(offset, other) <= rows.height() - viewport
  claim result == any row in 0..list.size {
    is_in_view(list, viewport, offset, row) and is_in_view(list, viewport, other, row)
  }

  // If any is, then so is the last row of the upper view.
  last = rows.row_at(min(offset, other) + viewport - 1)
  last.top + last.row.height > max(offset, other)
}

// Returns the place after a jump to `offset`, where what was in view before doesn't matter. A jump
// to the end holds the bottom of the last row, so that measuring can't push the end out of view.
pub fn Place.jumped(rows: Tree, viewport: Height, offset: Int) -> Place {
  proved require 0 <= offset <= max_offset(rows, viewport) and rows.height() > viewport
  claim result.is_valid(rows.list(), viewport) and result.offset == offset
  claim result.is_anchored_after_jump(rows.list(), viewport) and not result.is_stale

  view = rows_in_view(rows, viewport, offset)
  if offset == max_offset(rows, viewport) {
    Place { offset, anchor: view[view.size - 1].index, edge: :bottom }
  } else {
    Place { offset, anchor: view[uncut(view, 0)].index }
  }
}

// Returns the position in `view` of the anchor after a scroll.
//
// The anchor should be near the top. But the rows that a scroll has just uncovered there are about
// to be measured, and would push what the reader was looking at if they were below the anchor. So
// it climbs from the old anchor only over rows that have been measured and were already in view.
// `old_edge` is where the viewport's old top edge now is on screen.
fn choose_anchor(view: [PlacedRow], old_anchor: Size, old_edge: Int) -> Size {
  proved require not view.is_empty()
  proved require every a in 0..view.size {
    every b in a + 1..view.size { view[a].index < view[b].index }
  }

  proved require every at in 1..view.size {
    view[at].top > 0 and if view[at - 1].index < old_anchor { view[at].index <= old_anchor }
  }

  claim result < view.size and (view[result].top >= 0 or result == view.size - 1)
  claim every at in result + 1..view.size { is_passable(view, old_anchor, old_edge, at) }
  claim result == 0
    or view[result - 1].top < 0
    or not is_passable(view, old_anchor, old_edge, result)

  var at = view.find_last_where(row => row.index <= old_anchor) else 0
  while at > 0 and view[at - 1].is_measured and view[at].top > old_edge { at -= 1 }
  uncut(view, at)
}

// The anchor may be above `view[at]`, as far as the row just above that one is concerned.
spec fn is_passable(view: [PlacedRow], old_anchor: Int, old_edge: Int, at: Int) -> Bool {
  view[at - 1].index >= old_anchor or (view[at - 1].is_measured and view[at].top > old_edge)
}

// Steps past a row that's cut off at the top, if there's another. It would be a poor anchor, since
// it would grow downward into the rows being read.
fn uncut(view: [PlacedRow], at: Size) -> Size {
  if view[at].top < 0 and at + 1 < view.size { at + 1 } else { at }
}
