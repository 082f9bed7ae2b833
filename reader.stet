// The reader's place, cursor and following, and what keeps them in step. A call that can move the
// list works out a new place, and ends with `scroll_to`, `track_cursor` or `settle`.

import ./cursor { showing_highest, shown_from }
import ./layout { Height, is_hidden }
import ./place { Place }
import ./tree { Tree }

// The claims about these fields are on ScrollList. They couldn't be here, since an edit calls
// `settle` when the rows have changed and the place hasn't caught up.
pub data Reader {
  place: Place,
  cursor: Size? = none,
  // From a put or a move until the reader scrolls, the cursor is the anchor and is kept in view.
  // The exception is a last or a page down while the list is following.
  is_tracking: Bool = false,
  // The list is at its end, and goes on to the new end after each edit.
  is_following: Bool = false,
}

pub fn Reader.tracked_cursor(self) -> Size? {
  if @is_tracking { @cursor } else { none }
}

// A height that has just been measured isn't stale.
pub fn Reader.note_measurement(edit self, index: Size) {
  if index == @place.anchor { @place.is_stale = false }
}

// Keeps the anchor and the cursor on their rows, when `count` rows are inserted before row `index`.
pub fn Reader.note_insertion(edit self, index: Size, count: Size) {
  if index <= @place.anchor { @place.anchor += count }
  if @cursor is some(cursor) and index <= cursor { @cursor = cursor + count }
}

// Keeps the anchor and the cursor on their rows, or passes them to the next if theirs were in
// `start..end`. `rows` is what's left.
pub fn Reader.note_removal(edit self, rows: Tree, start: Size, end: Size) {
  proved require start <= end and start <= rows.count()

  if @place.anchor >= end {
    @place.anchor -= end - start
  } else if @place.anchor >= start {
    // The next row inherits neither the old anchor's edge nor its staleness.
    @place = Place { offset: @place.offset, anchor: start }
  }

  if rows.count() == 0 {
    @cursor = none
    @is_tracking = false
  } else if @cursor is some(cursor) and cursor >= start {
    @cursor = if cursor >= end { cursor - (end - start) } else { shown_from(rows, start) }
  }
}

// Ends a call that scrolls to `place`, and leaves the cursor behind.
pub fn Reader.scroll_to(edit self, rows: Tree, viewport: Height, place: Place) {
  @is_tracking = false
  @arrive(rows, viewport, place)
}

// Ends a call that puts the cursor on the anchor of `place`.
pub fn Reader.track_cursor(edit self, rows: Tree, viewport: Height, place: Place) {
  @cursor = place.anchor
  @is_tracking = true
  @arrive(rows, viewport, place)
}

// Ends an edit or a resize, where `kept` is the place that keeps the reader still. A list that's
// following goes on from there toward its end, as far as a tracked cursor allows.
pub fn Reader.settle(edit self, rows: Tree, viewport: Height, kept: Place) {
  proved require if @is_tracking {
    kept.anchor < rows.count() and not is_hidden(rows.list(), kept.anchor)
  }

  place = if not @is_following {
    kept
  } else if @is_tracking {
    showing_highest(rows, viewport, kept.anchor)
  } else {
    Place.at_end(rows, viewport)
  }

  @arrive(rows, viewport, place)
}

// A call should only arrive once, since an anchor that it passes on the way mustn't count as having
// taken over from a stale one.
fn Reader.arrive(edit self, rows: Tree, viewport: Height, place: Place) {
  @place = @place.moved_to(place)
  if place.can_scroll_down(rows, viewport) { @is_following = false }
}
