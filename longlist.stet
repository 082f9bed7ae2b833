// The scroll model of a long list, for a viewer that draws only the rows on screen.

part laws

import ./cursor {
  Move, at_first, at_last, is_at_first, is_at_last, is_in_full, is_page_down, is_page_up,
  is_revealed, is_shown_before, is_shown_from, paged_down, paged_up, revealing, showing,
  shown_before, shown_from, tracks, tracks_near,
}
import ./layout {
  Height, Kind, Row, ends_of_list, height_of, is_first_shown, is_hidden, is_last_shown, is_shifted,
  last_heading_in, measuring_shifts_rows_below, same_height_from, too_large, top_of,
}
import ./place { Edge, Place, within_room }
import ./reader { Reader }
import ./scrollbar { Thumb, Track, is_drag, length_of_thumb, thumb_keeps_direction }
import ./tree { Tree }
import ./view {
  PlacedRow, is_in_view, is_pinned_over, is_seamless, is_view_of, max_offset, pinned_heading,
  rows_in_view,
}

// A row that hasn't been drawn yet. A heading starts a group, which is open at first.
pub data NewRow { estimate: Height, is_heading: Bool }

// All that a viewer needs in order to draw the list.
pub data Frame {
  // The rows that are at least partly in view, from top to bottom.
  rows: List<PlacedRow>,
  // The heading to draw over the top of `rows`. It's none if the top row isn't in a group. A
  // tracked cursor can push it out of sight.
  pinned: PlacedRow?,
  // The scrollbar's thumb. It's none if the whole list fits in the viewport.
  thumb: Thumb?,
  // The index of the row that's held still. It's one of `rows`, unless the list is empty.
  anchor: Size?,
  // The index of the cursor's row, which may be out of view but is never hidden.
  cursor: Size?,
  // Whether the list is following its end, which is then in view.
  is_following: Bool,
  // How many pixels of the list are above the viewport.
  offset: Int,
  // The height of all the rows that aren't hidden.
  total_height: Int,
}

// Returns how far down the screen the pinned heading reaches.
fn Frame.pinned_bottom(self) -> Int {
  claim if @pinned is some(heading) { result - heading.height == heading.top } else { result == 0 }

  @pinned.map(heading => heading.top + heading.height) else 0
}

// All of `row` can be read, or else it's too tall for that and fills the viewport.
spec fn Frame.shows_in_full(self, row: PlacedRow, viewport: Int) -> Bool {
  is_in_full(row.top, row.height, viewport)
    and if row.height <= viewport and @pinned is some(heading) and heading.index != row.index {
      heading.top + heading.height <= row.top
    }
}

// Why a call was refused. A call that's refused changes nothing.
pub type Problem = no_such_row(Size) | bad_range(Size, Size) | not_a_heading(Size)

Problem is Shown {
  fn text(self) -> Text {
    match self {
      :no_such_row(index) => "there's no row {index}"
      :bad_range(start, end) => "{start}..{end} isn't a range of the list's rows"
      :not_a_heading(index) => "row {index} isn't a heading"
    }
  }
}

// A list of rows, and the reader's place in it. A panic would cost the viewer its list, so each
// export claims that it has none. The recursion that they allow for is down a balanced tree.
pub type ScrollList { rows: Tree, viewport: Height, min_thumb: Height, reader: Reader }
  // The list is never scrolled past an end, and its anchor is in view.
  claim @reader.place.is_valid(@rows.list(), @viewport)
  // **I see the cursor.** It's never on a hidden row, and while it's tracked it's shown in full.
  claim if @reader.cursor is some(cursor) {
    cursor < @rows.count() and not is_hidden(@rows.list(), cursor)
  }
  claim if @reader.is_tracking {
    @reader.cursor is some(cursor) and tracks(@reader.place, @rows.list(), @viewport, cursor)
  }
  // **I see the end** while the list is following, and following never comes on by itself.
  claim if @reader.is_following { height_of(@rows.list(), false) <= @offset() + @viewport }
  claim every method except [set_following] { old @reader.is_following or not @reader.is_following }
  claim every method except [measure, insert, remove, set_collapsed, put_cursor] {
    identical(@rows, old @rows)
  }
  // **Paging skips nothing,** since a stale anchor stays so until another row takes over. Each call
  // that's left out has its own claim.
  claim every method except [scroll_by, measure, insert, remove] {
    @keeps_staleness(old self, (old self).anchor())
  }
  claim every method except [resize] { @viewport == old @viewport }
  claim every method { @min_thumb == old @min_thumb }
  claim every method except [insert, remove, set_collapsed, put_cursor, move_cursor, clear_cursor] {
    @reader.cursor == old @reader.cursor
  }

  claim every method except [
    scroll_by,
    drag_thumb,
    scroll_to_row,
    remove,
    put_cursor,
    move_cursor,
    clear_cursor,
    set_following,
  ] { @reader.is_tracking == old @reader.is_tracking }

spec fn ScrollList.anchor(self) -> Size { @reader.place.anchor }

spec fn ScrollList.offset(self) -> Int { @reader.place.offset }

spec fn ScrollList.screen_top(self, index: Int) -> Int { top_of(@rows.list(), index) - @offset() }

spec fn ScrollList.shows(self, index: Int) -> Bool {
  is_in_view(@rows.list(), @viewport, @offset(), index)
}

spec fn ScrollList.shows_top(self) -> Bool { @screen_top(0) >= 0 }

spec fn ScrollList.shows_end(self) -> Bool { @screen_top(@rows.list().size) <= @viewport }

// Row `index` is at `y` on screen unless the list has run out of room: it can be higher only if the
// list is at its top, and lower only if the list's end is in view.
spec fn ScrollList.is_held(self, index: Int, y: Int) -> Bool {
  (@screen_top(index) >= y or @offset() == 0) and (@screen_top(index) <= y or @shows_end())
}

spec fn ScrollList.is_anchored(self, index: Int, y: Int, edge: Edge) -> Bool {
  @anchor() == index and @reader.place.edge == edge and @is_held(index, y)
}

// Row `index` is at `y` on screen, or as near as the list has room for. It's the anchor if that
// leaves it in view, and otherwise the nearest row in view is.
spec fn ScrollList.is_placed(self, index: Int, y: Int, edge: Edge) -> Bool {
  @offset() == within_room(@rows.list(), @viewport, top_of(@rows.list(), index) - y)
    and @reader.place.is_nearest_to(@rows.list(), @viewport, index)
    and @reader.place.faces(index, edge)
}

// An edit has left the old anchor, which is now row `index`, anchored where it was on screen. A
// list that was following has gone on to its end, so it only keeps that row still if
// `is_edit_above` it.
spec fn ScrollList.keeps_place(self, before: ScrollList, index: Int, is_edit_above: Bool) -> Bool {
  y = before.screen_top(before.anchor())
  if not before.reader.is_following { return @is_anchored(index, y, before.reader.place.edge) }

  if is_edit_above { @is_held(index, y) }
}

// The anchor is stale just if the old one was, and is the same row, which is now row `index`.
spec fn ScrollList.keeps_staleness(self, before: ScrollList, index: Int) -> Bool {
  @reader.place.is_stale == (before.reader.place.is_stale and @anchor() == index)
}

// The reader came to the anchor from below, and its height is an estimate or is stale.
spec fn ScrollList.holds_bottom(self) -> Bool {
  @reader.place.edge is :bottom
    and (@reader.place.is_stale or not @rows.list()[@anchor()].is_measured)
}

// The first row from `start` on that isn't hidden is the anchor, at `y` if the list has room. If
// there's no such row, the list shows its end.
spec fn ScrollList.is_taken_over(self, start: Int, y: Int) -> Bool {
  rows = @rows.list()
  if every next in start..rows.size { is_hidden(rows, next) } {
    return @reader.place.is_anchored_at_end(rows, @viewport)
  }

  every next in start..rows.size {
    if is_first_shown(rows, start, next) { @is_anchored(next, y, :top) }
  }
}

// The cursor is tracked, and is as near to `y` on screen as it can be while it's shown in full.
spec fn ScrollList.is_tracked_near(self, y: Int) -> Bool {
  @reader.is_tracking and tracks_near(@reader.place, @rows.list(), @viewport, @anchor(), y)
}

// The list is at its end, and is anchored as after a drag there. But a tracked cursor goes no
// higher than it can while it's shown in full, and the list is still following only if that's far
// enough.
spec fn ScrollList.has_followed(self) -> Bool {
  rows = @rows.list()
  if not @reader.is_tracking {
    return @reader.is_following and @reader.place.is_anchored_at_end(rows, @viewport)
  }

  highest = min(Int(@viewport) - rows[@anchor()].height, 0)
  @is_tracked_near(highest) and @reader.is_following == @shows_end()
}

// Makes a list that's scrolled to its top, in a viewport that's `viewport` pixels tall.
// `min_thumb` is the shortest that the scrollbar's thumb may get.
export fn ScrollList.new(rows: [NewRow], viewport: Height, min_thumb: Height = 16) -> ScrollList {
  claim terminates
  claim never panics except [too_large, "deep recursion"]

  claim result.rows.list() == rows.map(estimated)
  claim result.viewport == viewport and result.min_thumb == min_thumb
  claim result.reader.place == Place { offset: 0, anchor: 0 }
  claim result.reader.cursor is none and not result.reader.is_following

  reader = Reader { place: Place { offset: 0, anchor: 0 } }
  ScrollList { rows: Tree.of(rows.map(estimated)), viewport, min_thumb, reader }
}

fn estimated(row: NewRow) -> Row {
  claim result.height == row.estimate and not result.is_measured
  claim (result.kind is :item) != row.is_heading and result.kind is not :collapsed_heading

  Row {
    height: row.estimate,
    kind: if row.is_heading { :open_heading } else { :item },
    is_measured: false,
  }
}

// Returns the number of rows, including hidden ones.
export fn ScrollList.count(self) -> Size {
  claim terminates
  claim never panics

  claim result == @rows.list().size

  @rows.count()
}

// Returns what to draw.
export fn ScrollList.frame(self) -> Frame {
  spec total = height_of(@rows.list(), false)
  spec tracked = if @reader.is_tracking { @reader.cursor } else { none }

  claim terminates
  claim never panics except [too_large, "deep recursion"]

  // **No gaps.**
  claim is_seamless(result.rows, min(@viewport, total))

  // **The right rows.**
  claim is_view_of(result.rows, @rows.list(), @viewport, @offset())
  claim result.offset == @offset() and result.total_height == total

  // **My place is kept.** The anchor is drawn at its `screen_top`, which the edits' claims are
  // about.
  claim match result.anchor {
    some(anchor) => anchor == @anchor()
      and any row in result.rows { row.index == anchor and row.top == @screen_top(anchor) }
    none => @rows.list().is_empty()
  }

  // **The right heading.**
  claim is_pinned_over(result.pinned, result.rows, @rows.list(), @offset(), tracked)

  // **I see the cursor:** all of it if it fits, and then never under the pinned heading.
  claim result.cursor == @reader.cursor
  claim if @reader.is_tracking {
    any row in result.rows {
      row.index == @reader.cursor and result.shows_in_full(row, @viewport)
    }
  }

  // **I see the end.**
  claim result.is_following == @reader.is_following
  claim if @reader.is_following {
    match result.rows.last() {
      some(last) => is_last_shown(@rows.list(), last.index) and last.top + last.height <= @viewport
      none => @rows.list().is_empty()
    }
  }

  // **An honest scrollbar.**
  claim match result.thumb {
    some(thumb) => total > @viewport and thumb.is_honest(@viewport, total, @offset())
    none => total <= @viewport
  }

  claim if result.thumb is some(thumb) {
    thumb.length == length_of_thumb(@viewport, @min_thumb, total)
  }

  rows = rows_in_view(@rows, @viewport, @reader.place.offset)
  pinned = pinned_heading(@rows, rows, @reader.place.offset, @reader.tracked_cursor())
  Frame {
    rows,
    pinned,
    thumb: @track().map(track => track.thumb(@reader.place.offset)),
    anchor: if @count() == 0 { none } else { @reader.place.anchor },
    cursor: @reader.cursor,
    is_following: @reader.is_following,
    offset: @reader.place.offset,
    total_height: @rows.height(),
  }
}

// Scrolls down, or up if `pixels` is negative, and stops at the end of the list. If that cuts it
// short and no row stays in view, the list is held at that end, as it is after a drag there.
export fn ScrollList.scroll_by(edit self, pixels: Int) {
  claim terminates
  claim never panics except ["deep recursion"]

  claim @offset() == within_room(@rows.list(), @viewport, (old self).offset() + pixels)
  claim not @reader.is_tracking
  claim @reader.is_following == (old @reader.is_following and @shows_end())

  // **My place is kept.** The new anchor is below the rows that are about to be measured, unless
  // the reader has flung the list to an end.
  claim if @offset() == (old self).offset() {
    @reader.place == old @reader.place
  } else if (old @reader.place).is_fling(@rows.list(), @viewport, pixels) {
    @reader.place.is_anchored_after_jump(@rows.list(), @viewport)
  } else {
    @reader.place.is_anchored_after_scroll(@rows.list(), @viewport, old @reader.place)
  }

  // **Paging skips nothing.** The anchor is stale if a scroll up has just uncovered it.
  claim @reader.place.is_stale
    == if @anchor() == (old self).anchor() {
      old @reader.place.is_stale
    } else {
      pixels < 0 and not (old self).shows(@anchor())
    }

  @reader.scroll_to(@rows, @viewport, @reader.place.scrolled(@rows, @viewport, pixels))
}

// Scrolls so that the top of the scrollbar's thumb is at `top`, or as near as its track allows.
export fn ScrollList.drag_thumb(edit self, top: Int) {
  spec before = old self
  spec rows = before.rows.list()
  spec room = height_of(rows, false) - before.viewport
  spec travel =
    before.viewport - length_of_thumb(before.viewport, before.min_thumb, height_of(rows, false))

  claim terminates
  claim never panics except ["deep recursion"]

  claim not @reader.is_tracking
  claim @reader.is_following == (old @reader.is_following and @shows_end())

  // **An honest scrollbar.**
  claim if room > 0 { is_drag(top, travel, before.offset(), @offset(), room) }

  // **My place is kept.**
  claim if room > 0 and @offset() == room {
    @reader.place.is_anchored_at_end(rows, @viewport)
  } else if room > 0 and (@offset() == 0 or @offset() != before.offset()) {
    @reader.place.is_anchored_at_first_start(rows, @viewport)
  } else {
    @reader.place == before.reader.place
  }

  @reader.scroll_to(@rows, @viewport, @dragged_to(top))
}

// Returns the place after the thumb is dragged to `top`.
fn ScrollList.dragged_to(self, top: Int) -> Place {
  track = @track() else return @reader.place
  offset = track.dragged(@reader.place.offset, top)

  // A drag to an end anchors the row at that end, even if the list was already there.
  if offset == @reader.place.offset and 0 < offset < max_offset(@rows, @viewport) {
    return @reader.place
  }

  Place.jumped(@rows, @viewport, offset)
}

fn ScrollList.track(self) -> Track? { Track.of(@viewport, @min_thumb, @rows.height()) }

// Reports the true height of a row. It can be reported again whenever it changes. The anchor grows
// downward, unless the reader came to it from below and this is its first measurement, or its first
// since a scroll up uncovered it. If it shrinks off the top of the screen, the next row takes over
// there. But a tracked cursor is scrolled back into view.
export fn ScrollList.measure(edit self, index: Size, height: Height) fails Problem {
  spec before = old self
  spec rows = before.rows.list()
  spec anchor = before.anchor()
  spec y_before = before.screen_top(anchor)

  claim terminates
  claim never panics except [too_large, "deep recursion"]

  claim fails == (index >= rows.size)
  claim if fails {
    identical(self, before)
  } else {
    @rows.list() == rows.with_item_at(index, Row { ..rows[index], height, is_measured: true })
  }

  // **My place is kept** when any other row is measured.
  claim if succeeds and index != anchor { @keeps_place(before, anchor, index < anchor) }

  claim if succeeds and index == anchor and not before.reader.is_following {
    if before.reader.is_tracking {
      @is_tracked_near(y_before)  // **I see the cursor.**
    } else if before.holds_bottom() {
      // Its bottom stays still, even if that leaves all of it below the screen.
      @is_placed(anchor, before.screen_top(anchor + 1) - height, :bottom)
    } else if y_before + height > 0 {
      @is_anchored(anchor, y_before, before.reader.place.edge)  // Its top stays still.
    } else {
      @is_taken_over(anchor + 1, 0)  // **The next row takes over.**
    }
  }

  // **I see the end.**
  claim if succeeds and before.reader.is_following { @has_followed() }

  // **Nothing is skipped.** No part of a row after the anchor is pushed off the top of the screen,
  // except by following a change below it.
  claim if index <= anchor or before.reader.is_tracking or not before.reader.is_following {
    every later in anchor + 1..rows.size { @screen_top(later) >= 0 }
  }

  // **Paging skips nothing.** A stale anchor stays so until it's measured itself.
  claim if index == anchor { not @reader.place.is_stale } else { @keeps_staleness(before, anchor) }

  if index >= @count() { fail :no_such_row(index) }

  row = @rows.row(index)
  is_anchor = index == @reader.place.anchor
  grows_upward = is_anchor and @reader.place.grows_upward(row)
  y = if grows_upward { @anchor_y() + row.height - height } else { @anchor_y() }
  @rows.put(index, Row { ..row, height, is_measured: true })
  @reader.note_measurement(index)

  kept = if is_anchor and @reader.is_tracking {
    showing(@rows, @viewport, index, y)
  } else if is_anchor and y + height <= 0 {
    Place.holding(@rows, @viewport, index + 1, 0)
  } else {
    @reader.place.held_at(@rows, @viewport, y)
  }

  // The rows after the anchor were all in view at the end, and still fit if they haven't changed.
  proof measuring_shifts_rows_below(rows, index, @rows.list()[index], anchor + 1)
  proof measuring_shifts_rows_below(rows, index, @rows.list()[index], rows.size)
  prove if before.reader.is_following and index <= anchor {
    height_of(@rows.list(), false) - top_of(@rows.list(), anchor + 1) < @viewport
  }

  @reader.settle(@rows, @viewport, kept)
}

// Inserts rows before row `index`, or at the end if that's the count. Items join the group above
// them, and a heading takes over the items below it.
export fn ScrollList.insert(edit self, index: Size, rows: [NewRow]) fails Problem {
  spec before = old self
  spec old_rows = before.rows.list()
  spec is_above = index <= before.anchor() < old_rows.size
  spec renumbered = before.anchor() + if is_above { rows.size } else { 0 }

  claim terminates
  claim never panics except [too_large, "deep recursion"]

  claim fails == (index > old_rows.size)
  claim if fails {
    identical(self, before)
  } else {
    @rows.list() == old_rows[..index] + rows.map(estimated) + old_rows[index..]
  }

  // **My place is kept.**
  claim if succeeds and not old_rows.is_empty() { @keeps_place(before, renumbered, is_above) }
  claim if old_rows.is_empty() and not before.reader.is_following {
    @reader.place == Place { offset: 0, anchor: 0 }
  }

  // **I see the end.**
  claim if succeeds and before.reader.is_following { @has_followed() }

  // The cursor keeps to its row.
  claim match before.reader.cursor {
    some(cursor) => @reader.cursor
      == cursor + if succeeds and index <= cursor { rows.size } else { 0 }
    none => @reader.cursor is none
  }

  // **Paging skips nothing.** A stale anchor stays so when it's renumbered.
  claim if succeeds { @keeps_staleness(before, renumbered) }

  if index > @count() { fail :no_such_row(index) }

  y = @anchor_y()
  was_empty = @count() == 0
  @rows.splice(index, index, rows.map(estimated))
  if not was_empty { @reader.note_insertion(index, rows.size) }

  // A new heading is open, so the anchor is still shown, with as much below it as there was.
  prove was_empty or not is_hidden(@rows.list(), renumbered)
  prove if is_above { @rows.list()[renumbered..] == old_rows[before.anchor()..] }
  proof same_height_from(old_rows, before.anchor(), @rows.list(), @reader.place.anchor)

  @reader.settle(@rows, @viewport, @reader.place.held_at(@rows, @viewport, y))
}

// Removes the rows in `start..end`. If the anchor is one of them, the next row takes its place.
// Items that lose their heading join the group above them, which opens if it would hide them.
export fn ScrollList.remove(edit self, start: Size, end: Size) fails Problem {
  spec before = old self
  spec anchor = before.anchor()
  spec is_anchor_removed = start <= anchor < end
  spec is_above = end <= anchor
  spec renumbered = anchor - if is_above { end - start } else { 0 }

  claim terminates
  claim never panics except [too_large, "deep recursion"]

  claim fails == not (start <= end <= before.rows.list().size)
  claim if fails {
    identical(self, before)
  } else {
    is_removal(before.rows.list(), start, end, @rows.list())
  }

  // **My place is kept.**
  claim if succeeds and before.count() > 0 and not is_anchor_removed {
    @keeps_place(before, renumbered, is_above)
  }

  // **The next row takes over.**
  claim if succeeds and is_anchor_removed and not before.reader.is_following {
    spec y_wanted = max(before.screen_top(anchor), 0)
    if not @reader.is_tracking {
      @is_taken_over(start, y_wanted)
    } else if @anchor() >= start {
      @is_tracked_near(y_wanted)
    } else {
      @shows_end()
    }
  }

  // **I see the end.**
  claim if succeeds and before.reader.is_following { @has_followed() }

  // The cursor keeps to its row, or passes to the next.
  claim if succeeds {
    match before.reader.cursor {
      some(cursor) if cursor < start => @reader.cursor == cursor
      some(cursor) if cursor >= end => @reader.cursor == cursor - (end - start)
      some(_) if @count() > 0 =>
        @reader.cursor is some(next) and is_shown_from(@rows.list(), start, next)
      else => @reader.cursor is none
    }
  }

  claim @reader.is_tracking == (before.reader.is_tracking and @count() > 0)

  // **Paging skips nothing.** A stale anchor stays so, unless it's removed.
  claim if succeeds {
    if is_anchor_removed {
      not @reader.place.is_stale
    } else {
      @keeps_staleness(before, renumbered)
    }
  }

  if not start <= end <= @count() { fail :bad_range(start, end) }

  // If a removed anchor was cut off at the top, a shorter row in its place could be out of view.
  y = if start <= @reader.place.anchor < end { max(@anchor_y(), 0) } else { @anchor_y() }
  remove_without_hiding(edit @rows, start, end)
  @reader.note_removal(@rows, start, end)
  proof same_height_from(before.rows.list(), anchor, @rows.list(), @reader.place.anchor)

  var kept = @reader.place.held_at(@rows, @viewport, y)
  if @reader.is_tracking {
    kept = showing(@rows, @viewport, kept.anchor, @rows.top(kept.anchor) - kept.offset)
  }

  @reader.settle(@rows, @viewport, kept)
}

// `after` has the rows of `before` that are outside `start..end`. They're unchanged, except that
// the group just above may have opened.
spec fn is_removal(before: [Row], start: Int, end: Int, after: [Row]) -> Bool {
  survivors = before[..start] + before[end..]
  if end == before.size or is_hidden(before, end) or not is_hidden(survivors, start) {
    return after == survivors
  }

  heading = last_heading_in(survivors[..start]) else return false
  after == survivors.with_item_at(heading, Row { ..survivors[heading], kind: :open_heading })
}

// Without this, removing a heading far above the anchor could hide all that's on screen.
fn remove_without_hiding(edit rows: Tree, start: Size, end: Size) {
  spec before = (old rows).list()

  proved require start <= end <= rows.count()
  claim is_removal(before, start, end, rows.list())
  claim every index in 0..start {
    is_hidden(before, index) or not is_hidden(rows.list(), index)
  }

  claim every index in end..before.size {
    is_hidden(before, index) or not is_hidden(rows.list(), index - (end - start))
  }

  was_next_shown = end < rows.count() and rows.hidden_by(end) is none
  rows.splice(start, end, [])
  if was_next_shown and rows.hidden_by(start) is some(heading) {
    rows.put(heading, Row { ..rows.row(heading), kind: :open_heading })
  }
}

// Collapses or opens the group whose heading is row `index`. If that hides the anchor, the heading
// takes over, where it is on screen or else at the top.
export fn ScrollList.set_collapsed(edit self, index: Size, is_collapsed: Bool) fails Problem {
  spec before = old self
  spec rows = before.rows.list()
  spec anchor = before.anchor()
  spec new_kind = if is_collapsed { Kind.collapsed_heading } else { Kind.open_heading }

  claim terminates
  claim never panics except [too_large, "deep recursion"]

  claim fails == (index >= rows.size or rows[index].kind is :item)
  claim if fails {
    identical(self, before)
  } else {
    @rows.list() == rows.with_item_at(index, Row { ..rows[index], kind: new_kind })
  }

  // **My place is kept.**
  claim if succeeds and not is_hidden(@rows.list(), anchor) {
    @keeps_place(before, anchor, index < anchor)
  }

  // The heading takes over from an anchor that it hides.
  claim if succeeds and is_hidden(@rows.list(), anchor) and not before.reader.is_following {
    @is_anchored(index, max(before.screen_top(index), 0), :top)
  }

  // **I see the end.**
  claim if succeeds and before.reader.is_following { @has_followed() }

  // The cursor keeps to its row, or passes to its heading.
  claim match before.reader.cursor {
    some(cursor) => @reader.cursor == if is_hidden(@rows.list(), cursor) { index } else { cursor }
    none => @reader.cursor is none
  }

  if index >= @count() { fail :no_such_row(index) }
  heading = @rows.row(index)
  if heading.kind is :item { fail :not_a_heading(index) }

  y = @anchor_y()
  kind: Kind = if is_collapsed { :collapsed_heading } else { :open_heading }
  @rows.put(index, Row { ..heading, kind })
  proof same_height_from(rows, anchor, @rows.list(), anchor)

  // A heading that hides the anchor ended above it, so it's in full view if it takes over.
  prove if is_hidden(@rows.list(), anchor) {
    index < anchor and top_of(@rows.list(), index) + heading.height <= top_of(rows, anchor)
  }

  kept = if @rows.hidden_by(@reader.place.anchor) is none {
    @reader.place.held_at(@rows, @viewport, y)
  } else {
    Place.holding(@rows, @viewport, index, max(@rows.top(index) - @reader.place.offset, 0))
  }

  if @reader.cursor is some(cursor) and @rows.hidden_by(cursor) is not none {
    @reader.cursor = index
  }

  @reader.settle(@rows, @viewport, kept)
}

// Puts the top of row `index` at `y` on screen, or as near as the list has room for, and makes it
// the anchor if it's then in view. A hidden row's heading stands in for it.
export fn ScrollList.scroll_to_row(edit self, index: Size, y: Int) fails Problem {
  spec rows = (old self).rows.list()

  claim terminates
  claim never panics except [too_large, "deep recursion"]

  claim fails == (index >= rows.size)
  claim if fails {
    identical(self, old self)
  } else {
    not @reader.is_tracking and not @reader.is_following
  }

  claim if succeeds and not is_hidden(rows, index) { @is_placed(index, y, :top) }
  claim if succeeds and is_hidden(rows, index) {
    last_heading_in(rows[..index]) is some(heading) and @is_placed(heading, y, :top)
  }

  if index >= @count() { fail :no_such_row(index) }

  place = Place.holding(@rows, @viewport, @rows.hidden_by(index) else index, y)
  @reader.is_following = false
  @reader.scroll_to(@rows, @viewport, place)
}

// Changes the viewport's height, and keeps its top edge where it is in the list, unless it has to
// scroll to keep a tracked cursor in view, or to follow the end.
export fn ScrollList.resize(edit self, viewport: Height) {
  claim terminates
  claim never panics except [too_large, "deep recursion"]

  claim @viewport == viewport
  claim if old @reader.is_following {
    @has_followed()
  } else if @reader.is_tracking {
    @is_tracked_near((old self).screen_top(@anchor()))
  } else {
    @offset() == within_room(@rows.list(), viewport, (old self).offset())
  }

  // **My place is kept.** The anchor changes only if it's left out of view, or by following.
  claim if @reader.is_tracking or not old @reader.is_following {
    @reader.place.is_nearest_to(@rows.list(), viewport, (old self).anchor())
      and @reader.place.faces((old self).anchor(), old @reader.place.edge)
  }

  kept = if @reader.is_tracking {
    showing(@rows, viewport, @reader.place.anchor, @anchor_y())
  } else {
    @reader.place.held_at(@rows, viewport, @anchor_y())
  }

  @viewport = viewport
  @reader.settle(@rows, viewport, kept)
}

// Turns following on or off. Turning it on is a scroll to the list's end, and the list then goes on
// to the new end after each edit or resize. It goes off by itself when the viewer goes to a row, or
// a call leaves the list short of its end, as an edit does if going on would take a tracked cursor
// off the screen. Going off doesn't scroll.
export fn ScrollList.set_following(edit self, is_following: Bool) {
  claim terminates
  claim never panics except [too_large, "deep recursion"]

  claim @reader.is_following == is_following
  claim if is_following {
    not @reader.is_tracking and @reader.place.is_anchored_at_end(@rows.list(), @viewport)
  } else {
    @reader.is_tracking == old @reader.is_tracking and @reader.place == old @reader.place
  }

  @reader.is_following = is_following
  if is_following {
    @reader.scroll_to(@rows, @viewport, Place.at_end(@rows, @viewport))
  }
}

// Puts the cursor on row `index`, and scrolls the least that shows that row below its pinned
// heading. If the row is hidden, its group opens first. The cursor is then tracked: it's the
// anchor, and is kept in view until it's cleared or the list is scrolled.
export fn ScrollList.put_cursor(edit self, index: Size) fails Problem {
  spec before = old self
  spec rows = before.rows.list()
  spec anchor = before.anchor()

  claim terminates
  claim never panics except [too_large, "deep recursion"]

  claim fails == (index >= rows.size)
  claim if fails {
    identical(self, before)
  } else {
    @reader.cursor == index and @reader.is_tracking
  }

  claim @reader.is_following == (old @reader.is_following and @shows_end())
  claim if succeeds and not is_hidden(rows, index) {
    @rows.list() == rows and is_revealed(@reader.place, rows, @viewport, before.offset())
  }

  // The group opens with the old anchor held still, or the end followed, and the scroll is from
  // there.
  claim if succeeds and is_hidden(rows, index) {
    spec opened_offset = if before.reader.is_following {
      height_of(@rows.list(), false)
    } else {
      top_of(@rows.list(), anchor) - before.screen_top(anchor)
    }

    last_heading_in(rows[..index]) is some(heading)
      and @rows.list() == rows.with_item_at(heading, Row { ..rows[heading], kind: :open_heading })
      and is_revealed(
        @reader.place,
        @rows.list(),
        @viewport,
        within_room(@rows.list(), @viewport, opened_offset),
      )
  }

  if index >= @count() { fail :no_such_row(index) }

  // The cursor's old row mustn't hold back a list that follows the opening.
  @reader.is_tracking = false
  if @rows.hidden_by(index) is some(heading) { @set_collapsed(heading, false) }
  @reader.track_cursor(@rows, @viewport, revealing(@rows, @viewport, @reader.place.offset, index))
}

// Moves the cursor past any hidden rows, scrolls to show it, and tracks it as `put_cursor` does.
// With no cursor, down and up put it on the anchor. While the list is following, last and page down
// put it on the last row that isn't hidden and don't track it, so that following carries on.
export fn ScrollList.move_cursor(edit self, move: Move) {
  spec before = old self
  spec rows = before.rows.list()
  spec offset = before.offset()
  spec asks_to_follow = before.reader.is_following and move is :last | :page_down

  claim terminates
  claim never panics except [too_large, "deep recursion"]

  claim if rows.is_empty() {
    identical(self, before)
  } else {
    @reader.is_tracking != asks_to_follow
  }

  claim @reader.is_following == (old @reader.is_following and @shows_end())
  claim if not rows.is_empty() and asks_to_follow {
    @reader.is_following
      and @reader.place.is_anchored_at_end(rows, @viewport)
      and @reader.cursor == @anchor()
  }

  claim if not rows.is_empty() and not asks_to_follow {
    match move {
      :down | :up => is_revealed(@reader.place, rows, @viewport, offset)
      :page_down => is_page_down(@reader.place, rows, @viewport, offset)
      :page_up => is_page_up(@reader.place, rows, @viewport, offset, before.frame().pinned_bottom())
      :first => is_at_first(@reader.place, rows, @viewport)
      :last => is_at_last(@reader.place, rows, @viewport)
    }
  }

  claim if move is :page_up { @offset() < offset or @offset() == 0 }
  claim if not rows.is_empty() and move is :down | :up {
    match before.reader.cursor {
      some(cursor) if move is :down => is_shown_from(rows, cursor + 1, @anchor())
      some(cursor) => is_shown_before(rows, cursor, @anchor())
      none => @reader.cursor == before.anchor()
    }
  }

  if @count() == 0 { return }

  // A list that's following is at its end, where a page down always does as last.
  if @reader.is_following and move is :last | :page_down {
    @set_following(true)
    @reader.cursor = @reader.place.anchor
    return
  }

  place = match move {
    :down => @stepped_to(@reader.cursor.map(cursor => shown_from(@rows, cursor + 1)))
    :up => @stepped_to(@reader.cursor.map(cursor => shown_before(@rows, cursor)))
    :page_down => paged_down(@rows, @viewport, @reader.place.offset)
    :page_up => paged_up(@rows, @viewport, @reader.place.offset, @frame().pinned_bottom())
    :first => at_first(@rows, @viewport)
    :last => at_last(@rows, @viewport)
  }

  @reader.track_cursor(@rows, @viewport, place)
}

// Returns the place after a step to row `index`, or to the anchor if there was no cursor to step
// from.
fn ScrollList.stepped_to(self, index: Size?) -> Place {
  proved require (index else @reader.place.anchor) < @rows.count()
  proved require not is_hidden(@rows.list(), index else @reader.place.anchor)

  revealing(@rows, @viewport, @reader.place.offset, index else @reader.place.anchor)
}

// Takes the cursor away, and doesn't scroll.
export fn ScrollList.clear_cursor(edit self) {
  claim terminates
  claim never panics

  claim @reader.cursor is none
    and @reader.place == old @reader.place
    and @reader.is_following == old @reader.is_following

  @reader.cursor = none
  @reader.is_tracking = false
}

// Returns where the top of the anchor is on screen.
fn ScrollList.anchor_y(self) -> Int { @rows.top(@reader.place.anchor) - @reader.place.offset }
