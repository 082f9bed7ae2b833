// The scroll model of a long list, for a viewer that draws only the rows on screen.

part laws

import ./cursor {
  Move, at_first, at_last, is_at_first, is_at_last, is_in_full, is_last_shown, is_page_down,
  is_page_up, is_revealed, is_shown_before, is_shown_from, paged_down, paged_up, revealing, showing,
  shown_before, shown_from, tracks, tracks_near,
}
import ./layout {
  Height, Kind, Row, ends_of_list, height_of, is_first_shown, is_hidden, last_heading_in,
  measuring_shifts_rows_below, same_height_from, too_large, top_of,
}
import ./place { Edge, Place, within_room }
import ./scrollbar { Thumb, Track, is_drag, length_of_thumb, thumb_follows_list }
import ./tree { Tree }
import ./view {
  PlacedRow, is_in_view, is_pinned_over, is_seamless, is_view_of, max_offset, pinned_heading,
  rows_in_view,
}

// A row that hasn't been drawn yet. A heading starts a group, which is open at first.
pub data NewRow { estimate: Height, is_heading: Bool }

// All that a viewer needs in order to draw the list.
pub data Frame {
  // The rows that are at least partly in view, from top to bottom.
  rows: List<PlacedRow>,
  // The heading to draw over the top of `rows`. It's none if the top row isn't in a group. A
  // tracked cursor can push it out of sight.
  pinned: PlacedRow?,
  // The scrollbar's thumb. It's none if the whole list fits in the viewport.
  thumb: Thumb?,
  // The index of the row that's held still. It's one of `rows`, unless the list is empty.
  anchor: Size?,
  // The index of the cursor's row, which may be out of view but is never hidden.
  cursor: Size?,
  // Whether the list is following its end, which is then in view.
  is_following: Bool,
  // How many pixels of the list are above the viewport.
  offset: Int,
  // The height of all the rows that aren't hidden.
  total_height: Int,
}

// Returns how far down the screen the pinned heading reaches.
fn Frame.pinned_bottom(self) -> Int {
  claim if @pinned is some(heading) { result - heading.height == heading.top } else { result == 0 }

  @pinned.map(heading => heading.top + heading.height) else 0
}

// All of `row` can be read, or else it's too tall for that and fills the viewport.
spec fn Frame.shows_in_full(self, row: PlacedRow, viewport: Int) -> Bool {
  is_in_full(row.top, row.height, viewport)
    and if row.height <= viewport and @pinned is some(heading) and heading.index != row.index {
      heading.top + heading.height <= row.top
    }
}

// Why a call was refused. A call that's refused changes nothing.
pub type Problem = no_such_row(Size) | bad_range(Size, Size) | not_a_heading(Size)

Problem is Shown {
  fn text(self) -> Text {
    match self {
      :no_such_row(index) => "there's no row {index}"
      :bad_range(start, end) => "{start}..{end} isn't a range of the list's rows"
      :not_a_heading(index) => "row {index} isn't a heading"
    }
  }
}

// A list of rows, and the reader's place in it. A panic would cost the viewer its list, so each
// export claims that it has none. The recursion that they allow for is down a balanced tree.
pub type ScrollList {
  rows: Tree,
  viewport: Height,
  min_thumb: Height,
  place: Place,
  // A scroll up brought the anchor into view, and it hasn't been measured since. Any measurement
  // that it has may be out of date, so it counts as an estimate.
  is_anchor_stale: Bool = false,
  cursor: Size? = none,
  // From a put or a move until the reader scrolls, the cursor is the anchor and is kept in view.
  // The exception is a last or a page down while the list is following.
  is_tracking: Bool = false,
  // The list is at its end, and goes on to the new end after each edit.
  is_following: Bool = false,
}
  // The list is never scrolled past an end, and its anchor is in view.
  claim @place.is_valid(@rows.list(), @viewport)
  // **I see the cursor.** It's never on a hidden row, and while it's tracked it's shown in full.
  claim if @cursor is some(cursor) {
    cursor < @rows.count() and not is_hidden(@rows.list(), cursor)
  }
  claim if @is_tracking {
    @cursor is some(cursor) and tracks(@place, @rows.list(), @viewport, cursor)
  }
  // **I see the end** while the list is following, and following never comes on by itself.
  claim if @is_following { height_of(@rows.list(), false) <= @place.offset + @viewport }
  claim every method except [set_following, follow_end] { old @is_following or not @is_following }
  claim every method except [measure, insert, remove, set_collapsed, put_cursor] {
    identical(@rows, old @rows)
  }
  // A stale anchor stays so until another row takes over. Each export left out has its own claim.
  claim every method except [scroll_by, measure, insert, remove, follow_end] {
    @is_anchor_stale == (old @is_anchor_stale and @place.anchor == old @place.anchor)
  }
  claim every method except [resize] { @viewport == old @viewport }
  claim every method { @min_thumb == old @min_thumb }
  claim every method except [insert, remove, set_collapsed, put_cursor, move_cursor, clear_cursor] {
    @cursor == old @cursor
  }

  claim every method except [
    scroll_by,
    drag_thumb,
    scroll_to_row,
    remove,
    put_cursor,
    move_cursor,
    clear_cursor,
    set_following,
  ] { @is_tracking == old @is_tracking }

spec fn ScrollList.screen_top(self, index: Int) -> Int {
  top_of(@rows.list(), index) - @place.offset
}

// Row `index` is at `y` on screen unless the list has run out of room: it can be higher only if the
// list is at its top, and lower only if the list's end is in view.
spec fn ScrollList.is_held(self, index: Int, y: Int) -> Bool {
  (@screen_top(index) >= y or @place.offset == 0)
    and (@screen_top(index) <= y or @screen_top(@rows.list().size) <= @viewport)
}

spec fn ScrollList.is_anchored(self, index: Int, y: Int, edge: Edge) -> Bool {
  @place.anchor == index and @place.edge == edge and @is_held(index, y)
}

// Row `index` is at `y` on screen, or as near as the list has room for. It's the anchor if that
// leaves it in view, and otherwise the nearest row in view is.
spec fn ScrollList.is_placed(self, index: Int, y: Int, edge: Edge) -> Bool {
  @place.offset == within_room(@rows.list(), @viewport, top_of(@rows.list(), index) - y)
    and @place.is_nearest_to(@rows.list(), @viewport, index)
    and @place.faces(index, edge)
}

// The first row from `start` on that isn't hidden is the anchor, at `y` if the list has room. If
// there's no such row, the list shows its end.
spec fn ScrollList.is_taken_over(self, start: Int, y: Int) -> Bool {
  rows = @rows.list()
  if every next in start..rows.size { is_hidden(rows, next) } {
    return @place.is_at_end(rows, @viewport)
  }

  every next in start..rows.size {
    if is_first_shown(rows, start, next) { @is_anchored(next, y, :top) }
  }
}

// The cursor is tracked, and is as near to `y` on screen as it can be while it's shown in full.
spec fn ScrollList.is_tracked_near(self, y: Int) -> Bool {
  @is_tracking and tracks_near(@place, @rows.list(), @viewport, @place.anchor, y)
}

// The list is at its end, and is anchored as after a drag there. But a tracked cursor goes no
// higher than it can while it's shown in full, and the list is still following only if that's far
// enough.
spec fn ScrollList.has_followed(self) -> Bool {
  rows = @rows.list()
  if not @is_tracking { return @is_following and @place.is_at_end(rows, @viewport) }

  highest = min(Int(@viewport) - rows[@place.anchor].height, 0)
  @is_tracked_near(highest) and @is_following == @shows_end()
}

// Makes a list that's scrolled to its top, in a viewport that's `viewport` pixels tall.
// `min_thumb` is the shortest that the scrollbar's thumb may get.
export fn ScrollList.new(rows: [NewRow], viewport: Height, min_thumb: Height = 16) -> ScrollList {
  claim terminates
  claim never panics except [too_large, "deep recursion"]

  claim result.rows.list() == rows.map(estimated)
  claim result.viewport == viewport and result.min_thumb == min_thumb
  claim result.place == Place { offset: 0, anchor: 0 } and not result.is_anchor_stale
  claim result.cursor is none and not result.is_following

  place = Place { offset: 0, anchor: 0 }
  ScrollList { rows: Tree.of(rows.map(estimated)), viewport, min_thumb, place }
}

fn estimated(row: NewRow) -> Row {
  claim result.height == row.estimate and not result.is_measured
  claim (result.kind is :item) != row.is_heading and result.kind is not :collapsed_heading

  Row {
    height: row.estimate,
    kind: if row.is_heading { :open_heading } else { :item },
    is_measured: false,
  }
}

// Returns the number of rows, including hidden ones.
export fn ScrollList.count(self) -> Size {
  claim terminates
  claim never panics

  claim result == @rows.list().size

  @rows.count()
}

// Returns what to draw.
export fn ScrollList.frame(self) -> Frame {
  spec total = height_of(@rows.list(), false)
  spec tracked = if @is_tracking { @cursor } else { none }

  claim terminates
  claim never panics except [too_large, "deep recursion"]

  // **No gaps.**
  claim is_seamless(result.rows, min(@viewport, total))

  // **The right rows.**
  claim is_view_of(result.rows, @rows.list(), @viewport, @place.offset)
  claim result.offset == @place.offset and result.total_height == total

  // **My place is kept.** The anchor is drawn at its `screen_top`, which the edits' claims are
  // about.
  claim match result.anchor {
    some(anchor) => anchor == @place.anchor
      and any row in result.rows { row.index == anchor and row.top == @screen_top(anchor) }
    none => @rows.list().is_empty()
  }

  // **The right heading.**
  claim is_pinned_over(result.pinned, result.rows, @rows.list(), @place.offset, tracked)

  // **I see the cursor:** all of it if it fits, and then never under the pinned heading.
  claim result.cursor == @cursor
  claim if @is_tracking {
    any row in result.rows {
      row.index == @cursor and result.shows_in_full(row, @viewport)
    }
  }

  // **I see the end.**
  claim result.is_following == @is_following
  claim if @is_following {
    match result.rows.last() {
      some(last) => is_last_shown(@rows.list(), last.index) and last.top + last.height <= @viewport
      none => @rows.list().is_empty()
    }
  }

  // **An honest scrollbar.**
  claim match result.thumb {
    some(thumb) => total > @viewport and thumb.is_honest(@viewport, total, @place.offset)
    none => total <= @viewport
  }

  claim if result.thumb is some(thumb) {
    thumb.length == length_of_thumb(@viewport, @min_thumb, total)
  }

  rows = rows_in_view(@rows, @viewport, @place.offset)
  pinned = pinned_heading(@rows, rows, @place.offset, if @is_tracking { @cursor } else { none })
  Frame {
    rows,
    pinned,
    thumb: @track().map(track => track.thumb(@place.offset)),
    anchor: if @count() == 0 { none } else { @place.anchor },
    cursor: @cursor,
    is_following: @is_following,
    offset: @place.offset,
    total_height: @rows.height(),
  }
}

// Scrolls down, or up if `pixels` is negative, and stops at the end of the list. If that cuts it
// short and no row stays in view, the list is held at that end, as it is after a drag there.
export fn ScrollList.scroll_by(edit self, pixels: Int) {
  claim terminates
  claim never panics except ["deep recursion"]

  claim @place.offset == within_room(@rows.list(), @viewport, old @place.offset + pixels)
  claim not @is_tracking
  claim @is_following == (old @is_following and @shows_end())

  // **My place is kept.** The new anchor is below the rows that are about to be measured, unless
  // the reader has flung the list to an end.
  claim if @place.offset == old @place.offset {
    @place == old @place
  } else if (old @place).is_fling(@rows.list(), @viewport, pixels) {
    @place.follows_jump(@rows.list(), @viewport)
  } else {
    @place.follows_scroll(@rows.list(), @viewport, old @place)
  }

  // **Paging skips nothing.** The anchor is stale if a scroll up has just uncovered it.
  claim @is_anchor_stale
    == if @place.anchor == old @place.anchor {
      old @is_anchor_stale
    } else {
      pixels < 0 and not (old self).shows(@place.anchor)
    }

  from = @place
  @is_tracking = false
  @place = from.scrolled(@rows, @viewport, pixels)
  if @place.anchor != from.anchor {
    @is_anchor_stale = @place.anchor < @rows.row_at(from.offset).index
  }

  @is_following = @is_following and @place.reaches_end(@rows, @viewport)
}

// Scrolls so that the top of the scrollbar's thumb is at `top`, or as near as its track allows.
export fn ScrollList.drag_thumb(edit self, top: Int) {
  spec before = old self
  spec rows = before.rows.list()
  spec room = height_of(rows, false) - before.viewport
  spec travel =
    before.viewport - length_of_thumb(before.viewport, before.min_thumb, height_of(rows, false))

  claim terminates
  claim never panics except ["deep recursion"]

  claim not @is_tracking
  claim @is_following == (old @is_following and @shows_end())

  // **An honest scrollbar.**
  claim if room > 0 {
    is_drag(top, travel, before.place.offset, @place.offset, room)
  }

  // **My place is kept.**
  claim if room > 0 and @place.offset == room {
    @place.is_at_end(rows, @viewport)
  } else if room > 0 and (@place.offset == 0 or @place.offset != before.place.offset) {
    @place.is_at_first_start(rows, @viewport)
  } else {
    @place == before.place
  }

  @is_tracking = false
  track = @track() else return
  offset = track.dragged(@place.offset, top)

  // A drag to an end anchors the row at that end, even if the list was already there.
  if offset != @place.offset or offset == 0 or offset == max_offset(@rows, @viewport) {
    held = @place.anchor
    @place = Place.jumped(@rows, @viewport, offset)
    if @place.anchor != held { @is_anchor_stale = false }
  }

  @is_following = @is_following and @place.reaches_end(@rows, @viewport)
}

fn ScrollList.track(self) -> Track? { Track.of(@viewport, @min_thumb, @rows.height()) }

// Reports the true height of a row. It can be reported again whenever it changes. The anchor grows
// downward, unless the reader came to it from below and this is its first measurement, or its first
// since a scroll up uncovered it. If it shrinks off the top of the screen, the next row takes over
// there. But a tracked cursor is scrolled back into view.
export fn ScrollList.measure(edit self, index: Size, height: Height) fails Problem {
  spec before = old self
  spec rows = before.rows.list()
  spec anchor = before.place.anchor
  spec edge = before.place.edge
  spec holds_bottom = index == anchor < rows.size
    and edge is :bottom
    and (before.is_anchor_stale or not rows[index].is_measured)
  spec is_tracked = index == anchor and before.is_tracking
  spec is_plain = not is_tracked and not before.is_following
  spec shrinks_off_top =
    index == anchor and not holds_bottom and before.screen_top(anchor) + height <= 0

  claim terminates
  claim never panics except [too_large, "deep recursion"]

  claim fails == (index >= rows.size)
  claim if fails {
    identical(self, before)
  } else {
    @rows.list() == rows.with_item_at(index, Row { ..rows[index], height, is_measured: true })
  }

  // **My place is kept,** unless the anchor itself shrinks out of view. Its top stays still, except
  // when an estimate or a stale height that's held by its bottom is replaced.
  claim if succeeds and is_plain and not holds_bottom and not shrinks_off_top {
    @is_anchored(anchor, before.screen_top(anchor), edge)
  }

  // Even below the screen, that edge stays where it was, and the nearest row in view takes over.
  claim if succeeds and is_plain and not shrinks_off_top {
    top = if holds_bottom {
      before.screen_top(anchor + 1) - height
    } else {
      before.screen_top(anchor)
    }

    @is_placed(anchor, top, edge)
  }

  // A change above it doesn't move it in a list that's following, either.
  claim if index < anchor { @is_held(anchor, before.screen_top(anchor)) }

  // **The next row takes over.**
  claim if succeeds and is_plain and shrinks_off_top { @is_taken_over(anchor + 1, 0) }

  // **I see the cursor.**
  claim if succeeds and is_tracked and not before.is_following {
    @is_tracked_near(before.screen_top(anchor))
  }

  // **I see the end.**
  claim if succeeds and before.is_following { @has_followed() }

  // **Nothing is skipped.** No part of a row after the anchor is pushed off the top of the screen,
  // except by following a change below it.
  claim if index <= anchor or before.is_tracking or not before.is_following {
    every later in anchor + 1..rows.size { @screen_top(later) >= 0 }
  }

  claim if succeeds {
    @is_anchor_stale == (before.is_anchor_stale and index != anchor and @place.anchor == anchor)
  }

  if index >= @count() { fail :no_such_row(index) }

  row = @rows.row(index)
  held = @place.anchor
  grows_upward =
    index == held and @place.edge is :bottom and (@is_anchor_stale or not row.is_measured)
  y = if grows_upward { @anchor_y() + row.height - height } else { @anchor_y() }
  @rows.put(index, Row { ..row, height, is_measured: true })
  @place = if @is_tracking and index == @place.anchor {
    showing(@rows, @viewport, index, y)
  } else if index == @place.anchor and y + height <= 0 {
    Place.holding(@rows, @viewport, index + 1, 0)
  } else {
    Place.holding(@rows, @viewport, @place.anchor, y, @place.edge)
  }

  // The rows after the anchor were all in view at the end, and still fit if they haven't changed.
  proof measuring_shifts_rows_below(rows, index, @rows.list()[index], anchor + 1)
  proof measuring_shifts_rows_below(rows, index, @rows.list()[index], rows.size)
  prove if before.is_following and index <= anchor {
    height_of(@rows.list(), false) - top_of(@rows.list(), anchor + 1) < @viewport
  }

  if replace(edit @is_following, false) { @follow_end() }
  if index == held or @place.anchor != held { @is_anchor_stale = false }
}

// Inserts rows before row `index`, or at the end if that's the count. Items join the group above
// them, and a heading takes over the items below it.
export fn ScrollList.insert(edit self, index: Size, rows: [NewRow]) fails Problem {
  spec before = old self
  spec old_rows = before.rows.list()
  spec old_anchor = before.place.anchor

  claim terminates
  claim never panics except [too_large, "deep recursion"]

  claim fails == (index > old_rows.size)
  claim if fails {
    identical(self, before)
  } else {
    @rows.list() == old_rows[..index] + rows.map(estimated) + old_rows[index..]
  }

  // **My place is kept.**
  claim if succeeds and not old_rows.is_empty() and not before.is_following {
    @is_anchored(
      old_anchor + if index <= old_anchor { rows.size } else { 0 },
      before.screen_top(old_anchor),
      before.place.edge,
    )
  }

  claim if succeeds and index <= old_anchor < old_rows.size {
    @is_held(old_anchor + rows.size, before.screen_top(old_anchor))
  }

  claim if old_rows.is_empty() and not before.is_following {
    @place == Place { offset: 0, anchor: 0 }
  }

  // **I see the end.**
  claim if succeeds and before.is_following { @has_followed() }

  // The cursor keeps to its row.
  claim match before.cursor {
    some(cursor) => @cursor == cursor + if succeeds and index <= cursor { rows.size } else { 0 }
    none => @cursor is none
  }

  claim if succeeds {
    spec shift = if index <= old_anchor < old_rows.size { rows.size } else { 0 }
    @is_anchor_stale == (before.is_anchor_stale and @place.anchor == old_anchor + shift)
  }

  if index > @count() { fail :no_such_row(index) }

  y = @anchor_y()
  is_above = index <= @place.anchor and @count() > 0
  anchor = if is_above { @place.anchor + rows.size } else { @place.anchor }
  @rows.splice(index, index, rows.map(estimated))
  @place = Place.holding(@rows, @viewport, anchor, y, @place.edge)
  if @cursor is some(cursor) and index <= cursor { @cursor = cursor + rows.size }
  if replace(edit @is_following, false) { @follow_end() }
  if @place.anchor != anchor { @is_anchor_stale = false }
}

// Removes the rows in `start..end`. If the anchor is one of them, the next row takes its place.
// Items that lose their heading join the group above them, which opens if it would hide them.
export fn ScrollList.remove(edit self, start: Size, end: Size) fails Problem {
  spec before = old self
  spec anchor = before.place.anchor
  spec y_before = before.screen_top(anchor)

  claim terminates
  claim never panics except [too_large, "deep recursion"]

  claim fails == not (start <= end <= before.rows.list().size)
  claim if fails {
    identical(self, before)
  } else {
    is_removal(before.rows.list(), start, end, @rows.list())
  }

  // **My place is kept.**
  claim if succeeds and not before.is_following and anchor < min(start, before.rows.list().size) {
    @is_anchored(anchor, y_before, before.place.edge)
  }

  claim if succeeds and end <= anchor < before.rows.list().size {
    @is_held(anchor - (end - start), y_before)
      and (before.is_following or @is_anchored(anchor - (end - start), y_before, before.place.edge))
  }

  // **The next row takes over.**
  claim if succeeds and not before.is_following and start <= anchor < end {
    if not @is_tracking {
      @is_taken_over(start, max(y_before, 0))
    } else if @place.anchor >= start {
      @is_tracked_near(max(y_before, 0))
    } else {
      @shows_end()
    }
  }

  // **I see the end.**
  claim if succeeds and before.is_following { @has_followed() }

  // The cursor keeps to its row, or passes to the next.
  claim if succeeds {
    match before.cursor {
      some(cursor) if cursor < start => @cursor == cursor
      some(cursor) if cursor >= end => @cursor == cursor - (end - start)
      some(_) if @count() > 0 => @cursor is some(next) and is_shown_from(@rows.list(), start, next)
      else => @cursor is none
    }
  }

  claim @is_tracking == (before.is_tracking and @count() > 0)
  claim if succeeds {
    spec shift = if end <= anchor { end - start } else { 0 }
    @is_anchor_stale
      == (before.is_anchor_stale and not start <= anchor < end and @place.anchor == anchor - shift)
  }

  if not start <= end <= @count() { fail :bad_range(start, end) }

  y = @anchor_y()
  remove_without_hiding(edit @rows, start, end)
  held = if @place.anchor >= end { @place.anchor - (end - start) } else { @place.anchor }
  proof same_height_from(before.rows.list(), anchor, @rows.list(), held)
  if start <= @place.anchor < end {
    // If the anchor was cut off at the top, a shorter row in its place could be out of view.
    @place = Place.holding(@rows, @viewport, start, max(y, 0))
    @is_anchor_stale = false
  } else {
    @place = Place.holding(@rows, @viewport, held, y, @place.edge)
  }

  if @rows.count() == 0 {
    @cursor = none
    @is_tracking = false
  } else if @cursor is some(cursor) and cursor >= start {
    @cursor = if cursor >= end { cursor - (end - start) } else { shown_from(@rows, start) }
  }

  if @is_tracking {
    @place = showing(@rows, @viewport, @place.anchor, @rows.top(@place.anchor) - @place.offset)
  }

  if replace(edit @is_following, false) { @follow_end() }
  if @place.anchor != held { @is_anchor_stale = false }
}

// `after` has the rows of `before` that are outside `start..end`. They're unchanged, except that
// the group just above may have opened.
spec fn is_removal(before: [Row], start: Int, end: Int, after: [Row]) -> Bool {
  survivors = before[..start] + before[end..]
  if end == before.size or is_hidden(before, end) or not is_hidden(survivors, start) {
    return after == survivors
  }

  heading = last_heading_in(survivors[..start]) else return false
  after == survivors.with_item_at(heading, Row { ..survivors[heading], kind: :open_heading })
}

// Without this, removing a heading far above the anchor could hide all that's on screen.
fn remove_without_hiding(edit rows: Tree, start: Size, end: Size) {
  spec before = (old rows).list()

  proved require start <= end <= rows.count()
  claim is_removal(before, start, end, rows.list())
  claim every index in 0..start {
    is_hidden(before, index) or not is_hidden(rows.list(), index)
  }

  claim every index in end..before.size {
    is_hidden(before, index) or not is_hidden(rows.list(), index - (end - start))
  }

  was_next_shown = end < rows.count() and rows.hidden_by(end) is none
  rows.splice(start, end, [])
  if was_next_shown and rows.hidden_by(start) is some(heading) {
    rows.put(heading, Row { ..rows.row(heading), kind: :open_heading })
  }
}

// Collapses or opens the group whose heading is row `index`. If that hides the anchor, the heading
// takes over, where it is on screen or else at the top.
export fn ScrollList.set_collapsed(edit self, index: Size, is_collapsed: Bool) fails Problem {
  spec before = old self
  spec rows = before.rows.list()
  spec anchor = before.place.anchor
  spec new_kind = if is_collapsed { Kind.collapsed_heading } else { Kind.open_heading }

  claim terminates
  claim never panics except [too_large, "deep recursion"]

  claim fails == (index >= rows.size or rows[index].kind is :item)
  claim if fails {
    identical(self, before)
  } else {
    @rows.list() == rows.with_item_at(index, Row { ..rows[index], kind: new_kind })
  }

  // **My place is kept.**
  claim if succeeds and not before.is_following {
    if is_hidden(@rows.list(), anchor) {
      @is_anchored(index, max(before.screen_top(index), 0), :top)
    } else {
      @is_anchored(anchor, before.screen_top(anchor), before.place.edge)
    }
  }

  claim if index < anchor and not is_hidden(@rows.list(), anchor) {
    @is_held(anchor, before.screen_top(anchor))
  }

  // **I see the end.**
  claim if succeeds and before.is_following { @has_followed() }

  // The cursor keeps to its row, or passes to its heading.
  claim match before.cursor {
    some(cursor) => @cursor == if is_hidden(@rows.list(), cursor) { index } else { cursor }
    none => @cursor is none
  }

  if index >= @count() { fail :no_such_row(index) }
  heading = @rows.row(index)
  if heading.kind is :item { fail :not_a_heading(index) }

  held = @place.anchor
  y = @anchor_y()
  kind: Kind = if is_collapsed { :collapsed_heading } else { :open_heading }
  @rows.put(index, Row { ..heading, kind })
  proof same_height_from(rows, anchor, @rows.list(), anchor)

  // A heading that hides the anchor ended above it, so it's in full view if it takes over.
  prove if is_hidden(@rows.list(), anchor) {
    index < anchor and top_of(@rows.list(), index) + heading.height <= top_of(rows, anchor)
  }

  @place = if @rows.hidden_by(@place.anchor) is none {
    Place.holding(@rows, @viewport, @place.anchor, y, @place.edge)
  } else {
    Place.holding(@rows, @viewport, index, max(@rows.top(index) - @place.offset, 0))
  }

  if @cursor is some(cursor) and @rows.hidden_by(cursor) is not none { @cursor = index }
  if replace(edit @is_following, false) { @follow_end() }
  if @place.anchor != held { @is_anchor_stale = false }
}

// Puts the top of row `index` at `y` on screen, or as near as the list has room for, and makes it
// the anchor if it's then in view. A hidden row's heading stands in for it.
export fn ScrollList.scroll_to_row(edit self, index: Size, y: Int) fails Problem {
  spec rows = (old self).rows.list()

  claim terminates
  claim never panics except [too_large, "deep recursion"]

  claim fails == (index >= rows.size)
  claim if fails { identical(self, old self) } else { not @is_tracking and not @is_following }
  claim if succeeds and not is_hidden(rows, index) and 0 <= y < @viewport {
    @is_anchored(index, y, :top)
  }

  claim if succeeds and not is_hidden(rows, index) { @is_placed(index, y, :top) }
  claim if succeeds and is_hidden(rows, index) {
    last_heading_in(rows[..index]) is some(heading) and @is_placed(heading, y, :top)
  }

  if index >= @count() { fail :no_such_row(index) }

  held = @place.anchor
  @is_tracking = false
  @is_following = false
  @place = Place.holding(@rows, @viewport, @rows.hidden_by(index) else index, y)
  if @place.anchor != held { @is_anchor_stale = false }
}

// Changes the viewport's height, and keeps its top edge where it is in the list, unless it has to
// scroll to keep a tracked cursor in view, or to follow the end.
export fn ScrollList.resize(edit self, viewport: Height) {
  claim terminates
  claim never panics except [too_large, "deep recursion"]

  claim @viewport == viewport
  claim if old @is_following {
    @has_followed()
  } else if @is_tracking {
    @is_tracked_near((old self).screen_top(@place.anchor))
  } else {
    @place.offset == within_room(@rows.list(), viewport, old @place.offset)
  }

  // **My place is kept.** The anchor changes only if it's left out of view, or by following.
  claim if @is_tracking or not old @is_following {
    @place.is_nearest_to(@rows.list(), viewport, old @place.anchor)
      and @place.faces(old @place.anchor, old @place.edge)
  }

  held = @place.anchor
  @place = if @is_tracking {
    showing(@rows, viewport, @place.anchor, @anchor_y())
  } else {
    Place.holding(@rows, viewport, @place.anchor, @anchor_y(), @place.edge)
  }

  @viewport = viewport
  if replace(edit @is_following, false) { @follow_end() }
  if @place.anchor != held { @is_anchor_stale = false }
}

// Turns following on or off. Turning it on is a scroll to the list's end, and the list then goes on
// to the new end after each edit or resize. It goes off by itself when the viewer goes to a row, or
// a call leaves the list short of its end, as an edit does if going on would take a tracked cursor
// off the screen. Going off doesn't scroll.
export fn ScrollList.set_following(edit self, is_following: Bool) {
  claim terminates
  claim never panics except [too_large, "deep recursion"]

  claim @is_following == is_following
  claim if is_following {
    not @is_tracking and @place.is_at_end(@rows.list(), @viewport)
  } else {
    @is_tracking == old @is_tracking and @place == old @place
  }

  if is_following {
    held = @place.anchor
    @is_tracking = false
    @follow_end()
    if @place.anchor != held { @is_anchor_stale = false }
  } else {
    @is_following = false
  }
}

// Scrolls toward the end as far as a tracked cursor allows, and follows if that reaches it. An edit
// turns following off before it calls this, since a list that's passed to a method mustn't be
// following while it's short of its end.
fn ScrollList.follow_end(edit self) {
  claim @has_followed()

  @place = if @is_tracking {
    showing(@rows, @viewport, @place.anchor, Int.min_value())
  } else {
    Place.holding(@rows, @viewport, @count(), 0)
  }

  @is_following = @place.reaches_end(@rows, @viewport)
}

// Puts the cursor on row `index`, and scrolls the least that shows that row below its pinned
// heading. If the row is hidden, its group opens first. The cursor is then tracked: it's the
// anchor, and is kept in view until it's cleared or the list is scrolled.
export fn ScrollList.put_cursor(edit self, index: Size) fails Problem {
  spec before = old self
  spec rows = before.rows.list()
  spec anchor = before.place.anchor

  claim terminates
  claim never panics except [too_large, "deep recursion"]

  claim fails == (index >= rows.size)
  claim if fails { identical(self, before) } else { @cursor == index and @is_tracking }
  claim @is_following == (old @is_following and @shows_end())
  claim if succeeds and not is_hidden(rows, index) {
    @rows.list() == rows and is_revealed(@place, rows, @viewport, before.place.offset)
  }

  // The group opens with the old anchor held still, or the end followed, and the scroll is from
  // there.
  claim if succeeds and is_hidden(rows, index) {
    spec held = if before.is_following {
      height_of(@rows.list(), false)
    } else {
      top_of(@rows.list(), anchor) - before.screen_top(anchor)
    }

    last_heading_in(rows[..index]) is some(heading)
      and @rows.list() == rows.with_item_at(heading, Row { ..rows[heading], kind: :open_heading })
      and is_revealed(@place, @rows.list(), @viewport, within_room(@rows.list(), @viewport, held))
  }

  if index >= @count() { fail :no_such_row(index) }

  // The cursor's old row mustn't hold back a list that follows the opening.
  @is_tracking = false
  if @rows.hidden_by(index) is some(heading) { @set_collapsed(heading, false) }
  if @place.anchor != index { @is_anchor_stale = false }
  @place = revealing(@rows, @viewport, @place.offset, index)
  @cursor = index
  @is_tracking = true
  @is_following = @is_following and @place.reaches_end(@rows, @viewport)
}

// Moves the cursor past any hidden rows, scrolls to show it, and tracks it as `put_cursor` does.
// With no cursor, down and up put it on the anchor. While the list is following, last and page down
// put it on the last row that isn't hidden and don't track it, so that following carries on.
export fn ScrollList.move_cursor(edit self, move: Move) {
  spec before = old self
  spec rows = before.rows.list()
  spec offset = before.place.offset
  spec asks_to_follow = before.is_following and move is :last | :page_down

  claim terminates
  claim never panics except [too_large, "deep recursion"]

  claim if rows.is_empty() { identical(self, before) } else { @is_tracking != asks_to_follow }
  claim @is_following == (old @is_following and @shows_end())
  claim if not rows.is_empty() and asks_to_follow {
    @is_following and @place.is_at_end(rows, @viewport) and @cursor == @place.anchor
  }

  claim if not rows.is_empty() and not asks_to_follow {
    match move {
      :down | :up => is_revealed(@place, rows, @viewport, offset)
      :page_down => is_page_down(@place, rows, @viewport, offset)
      :page_up => is_page_up(@place, rows, @viewport, offset, before.frame().pinned_bottom())
      :first => is_at_first(@place, rows, @viewport)
      :last => is_at_last(@place, rows, @viewport)
    }
  }

  claim if move is :page_up { @place.offset < offset or @place.offset == 0 }
  claim if not rows.is_empty() and move is :down | :up {
    match before.cursor {
      some(cursor) if move is :down => is_shown_from(rows, cursor + 1, @place.anchor)
      some(cursor) => is_shown_before(rows, cursor, @place.anchor)
      none => @cursor == before.place.anchor
    }
  }

  if @count() == 0 { return }

  // A list that's following is at its end, where a page down always does as last.
  if @is_following and move is :last | :page_down {
    @set_following(true)
    @cursor = @place.anchor
    return
  }

  held = @place.anchor
  @place = match move {
    :down => @stepped_to(@cursor.map(cursor => shown_from(@rows, cursor + 1)))
    :up => @stepped_to(@cursor.map(cursor => shown_before(@rows, cursor)))
    :page_down => paged_down(@rows, @viewport, @place.offset)
    :page_up => paged_up(@rows, @viewport, @place.offset, @frame().pinned_bottom())
    :first => at_first(@rows, @viewport)
    :last => at_last(@rows, @viewport)
  }

  if @place.anchor != held { @is_anchor_stale = false }
  @cursor = @place.anchor
  @is_tracking = true
  @is_following = @is_following and @place.reaches_end(@rows, @viewport)
}

// Returns the place after a step to row `index`, or to the anchor if there was no cursor to step
// from.
fn ScrollList.stepped_to(self, index: Size?) -> Place {
  proved require (index else @place.anchor) < @rows.count()
  proved require not is_hidden(@rows.list(), index else @place.anchor)

  revealing(@rows, @viewport, @place.offset, index else @place.anchor)
}

// Takes the cursor away, and doesn't scroll.
export fn ScrollList.clear_cursor(edit self) {
  claim terminates
  claim never panics

  claim @cursor is none and @place == old @place and @is_following == old @is_following

  @cursor = none
  @is_tracking = false
}

// Returns where the top of the anchor is on screen.
fn ScrollList.anchor_y(self) -> Int { @rows.top(@place.anchor) - @place.offset }
