// What a reader relies on across several calls. Nothing runs these functions. They make the real
// calls, so that the proofs are about those.

part of longlist

// **Scrolling doesn't make the text jump.** Take any row that's in view both before and after a
// scroll. Measuring a row that was out of view before the scroll, such as one that it uncovered,
// doesn't move that row, unless the list runs out of room.
pub fn scroll_then_measure(
  edit list: ScrollList,
  pixels: Int,
  index: Size,
  height: Height,
  being_read: Size,
) -> ProofOnly<Bool> {
  require index < list.count()
  claim succeeds and result

  spec before = list
  list.scroll_by(pixels)
  spec scrolled = list
  list.measure(index, height)

  proof shifts_around_anchor(scrolled, index, height, min(being_read, scrolled.count()))
  proof_only(
    if before.shows(being_read) and scrolled.shows(being_read) and not before.shows(index) {
      list.is_held(being_read, scrolled.screen_top(being_read))
    } else {
      true
    }
  )
}

// **A scroll up skips nothing.** Take any row from the old anchor on, whether or not it's still in
// view. Measuring any row that the scroll uncovered doesn't move that row, unless the list runs out
// of room. So the reader has gone just as far from it as they asked to. The exception is a fling of
// more than a screen, which holds the top instead.
pub fn scroll_up_then_measure(
  edit list: ScrollList,
  pixels: Int,
  index: Size,
  height: Height,
  left_behind: Size,
) -> ProofOnly<Bool> {
  require index < list.reader.place.anchor <= left_behind < list.count()
  claim succeeds and result

  spec before = list
  list.scroll_by(pixels)
  spec scrolled = list
  list.measure(index, height)

  proof shifts_around_anchor(scrolled, index, height, left_behind)
  spec rows = scrolled.rows.list()
  spec is_long_fling =
    pixels < -Int(before.viewport) and before.reader.place.is_fling(rows, before.viewport, pixels)
  spec is_uncovered = scrolled.shows(index) and not before.shows(index)

  // The uncovered row is above the new anchor, or is that anchor and grows upward.
  prove if is_uncovered and not is_long_fling {
    index <= scrolled.anchor() <= before.anchor()
      and if index == scrolled.anchor() { scrolled.holds_bottom() }
  }

  proof_only(
    if is_uncovered and not is_long_fling {
      list.is_held(left_behind, scrolled.screen_top(left_behind))
    } else {
      true
    }
  )
}

// **The thumb follows the pointer.** After a drag it's drawn just where it was dragged, or at the
// nearest end of its track, and then the list is at that end too. The list never scrolls against
// the drag.
pub fn drag_then_draw(edit list: ScrollList, top: Int) -> ProofOnly<Bool> {
  claim result

  before = list.frame()
  list.drag_thumb(top)
  after = list.frame()

  held = before.thumb else return proof_only(after.offset == before.offset)
  thumb = after.thumb else return proof_only(false)
  spec travel = list.viewport - thumb.length
  spec room = after.total_height - list.viewport
  proof thumb_keeps_direction(held.top, thumb.top, travel, before.offset, after.offset, room)
  prove thumb.top == max(min(top, travel), 0)
  proof_only(
    thumb.length == held.length
      and thumb.top == max(min(top, travel), 0)
      and (travel == 0 or top > 0 or after.offset == 0)
      and (travel == 0 or top < travel or after.offset == room)
      and (top <= held.top or after.offset >= before.offset)
      and (top >= held.top or after.offset <= before.offset)
  )
}

// **Taking hold of the thumb doesn't scroll.** It's at an end of its track just when the list is at
// that end, so no grab can be mistaken for a drag there. That takes a pixel between the two ends.
pub fn draw_then_grab(edit list: ScrollList) -> ProofOnly<Bool> {
  claim result

  before = list.frame()
  thumb = before.thumb else return proof_only(true)
  list.drag_thumb(thumb.top)

  spec travel = list.viewport - thumb.length
  proof_only(
    if travel >= 2 {
      list.offset() == before.offset
        and (thumb.top == 0) == list.shows_top()
        and (thumb.top == travel) == list.shows_end()
    } else {
      true
    }
  )
}

// **A drag to an end stays there.** Wherever the list and its anchor were before, measuring a row
// leaves the list at that end. The exception is a later change to the last row that's shown, which
// grows downward once the reader has seen it.
pub fn drag_then_measure(
  edit list: ScrollList,
  top: Int,
  index: Size,
  height: Height,
) -> ProofOnly<Bool> {
  require index < list.count()
  claim succeeds and result

  list.drag_thumb(top)
  spec dragged = list
  list.measure(index, height)

  proof shifts_around_anchor(dragged, index, height, dragged.count())
  spec rows = dragged.rows.list()
  proof_only(
    if dragged.shows_top() and not dragged.shows_end() {
      list.shows_top()
    } else if dragged.shows_end() and not dragged.shows_top() and not is_last_again(rows, index) {
      list.shows_end()
    } else {
      true
    }
  )
}

// **A fling stays at its end,** with the same exception as a drag.
pub fn fling_then_measure(
  edit list: ScrollList,
  pixels: Int,
  index: Size,
  height: Height,
) -> ProofOnly<Bool> {
  require index < list.count()
  claim succeeds and result

  spec rows = list.rows.list()
  spec is_fling = list.reader.place.is_fling(rows, list.viewport, pixels)
  list.scroll_by(pixels)
  spec scrolled = list
  list.measure(index, height)

  proof shifts_around_anchor(scrolled, index, height, scrolled.count())
  proof_only(
    if is_fling and pixels < 0 {
      list.shows_top()
    } else if is_fling and not is_last_again(rows, index) {
      list.shows_end()
    } else {
      true
    }
  )
}

// **Paging the cursor down skips nothing.** A tracked cursor goes further down, unless it's on the
// last row already. Each row that it passes over could be read in full before the page.
pub fn draw_then_page_down(edit list: ScrollList, passed: Size) -> ProofOnly<Bool> {
  require list.reader.is_tracking
  claim result

  before = list.frame()
  spec from = list.anchor()
  list.move_cursor(:page_down)

  spec rows = list.rows.list()
  spec to = list.anchor()
  proof_only(
    (to > from or (to == from and is_last_shown(rows, to)))
      and if from < passed < to and not is_hidden(rows, passed) {
        before.has_in_full(passed, list.viewport)
      }
  )
}

// **Paging the cursor up skips nothing.** It goes further up, unless it's on the first row already.
// The exception is a cursor on the pinned heading, which can stay on that row while the list
// scrolls up. The cursor is tracked, or is where last leaves it in a list that's following.
pub fn draw_then_page_up(edit list: ScrollList, passed: Size) -> ProofOnly<Bool> {
  proved require list.reader.is_tracking
    or (list.reader.cursor == list.anchor()
      and list.reader.place.is_anchored_at_end(list.rows.list(), list.viewport))
  claim result

  before = list.frame()
  spec from = list.anchor()
  spec rows = list.rows.list()
  proof clear_rows_are_drawn_in_full(before, rows, list.viewport, passed)

  // The cursor is the pinned heading, or is clear of it, or fills the viewport.
  spec y = list.screen_top(from)
  prove if before.pinned?.index == from {
    y <= 0 and before.pinned_bottom() <= rows[from].height and (from == 0 or before.offset > 0)
  } else {
    before.pinned_bottom() <= y or y + rows[from].height >= list.viewport
  }

  list.move_cursor(:page_up)

  spec to = list.anchor()
  spec scrolls_from_heading = before.pinned?.index == from and list.offset() < before.offset

  // So no later row can be paged up to, and the cursor can only if it's that heading.
  prove to <= from
  prove if to == from and to > 0 { before.pinned?.index == from }

  // A row that's passed over ends above the cursor, so it's only left because it's clear.
  prove if to < passed < from and not is_hidden(rows, passed) {
    top_of(rows, passed) + rows[passed].height < before.offset + list.viewport
      and top_of(rows, passed) >= before.offset + before.pinned_bottom()
      and before.pinned_bottom() >= 0
  }

  proof_only(
    (to < from or (to == from and (to == 0 or scrolls_from_heading)))
      and if to < passed < from and not is_hidden(rows, passed) {
        before.has_in_full(passed, list.viewport)
      }
  )
}

// What can happen to a list while the reader only watches.
pub type Change =
  | insert(Size, List<NewRow>)
  | remove(Size, Size)
  | measure(Size, Height)
  | set_collapsed(Size, Bool)
  | resize(Height)

// **Pressing End never stops following,** whatever changes come after it. Nor does a page down.
pub fn press_end_then_watch(
  edit list: ScrollList,
  move: Move,
  changes: [Change],
) -> ProofOnly<Bool> {
  require list.reader.is_following and move is :last | :page_down
  claim result

  list.move_cursor(move)
  for change in changes {
    invariant list.reader.is_following and not list.reader.is_tracking

    make_change(edit list, change) catch _ {}  // The reader goes on watching after a refusal.
  }

  proof_only(list.reader.is_following)
}

fn make_change(edit list: ScrollList, change: Change) {
  match change {
    :insert(index, rows) => list.insert(index, rows)
    :remove(start, end) => list.remove(start, end)
    :measure(index, height) => list.measure(index, height)
    :set_collapsed(index, is_collapsed) => list.set_collapsed(index, is_collapsed)
    :resize(viewport) => list.resize(viewport)
  }
}

// **README.md's `go_to_end` gets there and stays,** whichever estimated rows are then measured. It
// leaves the cursor's row and following as they were.
pub fn go_to_end_then_measure(
  edit list: ScrollList,
  measurements: [(Size, Height)],
) -> ProofOnly<Bool> {
  claim succeeds and result

  before = list.frame()
  list.set_following(true)
  list.set_following(before.is_following)

  for (index, height) in measurements {
    invariant list.reader.place.is_anchored_at_end(list.rows.list(), list.viewport)
      and not list.reader.is_tracking
    invariant list.reader.cursor == before.cursor
      and list.reader.is_following == before.is_following

    if index >= list.count() or list.rows.row(index).is_measured { continue }

    proof shifts_around_anchor(list, index, height, list.count())
    list.measure(index, height)
  }

  proof_only(
    list.shows_end()
      and list.reader.cursor == before.cursor
      and list.reader.is_following == before.is_following
  )
}

// **README.md's `collapse_clicked` leaves following as it was.** If that's off, the heading stays
// under the pointer, unless the list runs out of room. The click is on the frame's row at position
// `at`, or on the pinned heading if that's past the last.
pub fn draw_then_click(edit list: ScrollList, at: Size) -> ProofOnly<Bool> {
  claim succeeds and result

  before = list.frame()
  heading = before.rows.get(at) else before.pinned else return proof_only(true)
  if heading.kind is :item or heading.top + heading.height <= 0 { return proof_only(true) }

  if before.is_following {
    list.set_following(true)
  } else {
    list.scroll_to_row(heading.index, heading.top)
  }

  list.set_collapsed(heading.index, true)
  proof_only(
    list.reader.is_following == before.is_following
      and (list.reader.is_following or list.is_held(heading.index, heading.top))
  )
}

// `measure` claims where it leaves the anchor, and the laws ask about row `other`, or about the
// list's end if that's the count. This links the two, by saying how far each moves within the list.
proof fn shifts_around_anchor(list: ScrollList, index: Size, height: Height, other: Size) {
  spec rows = list.rows.list()
  spec measured = Row { ..rows[index], height, is_measured: true }

  require index < list.count() and other <= list.count()

  claim is_shifted(rows, index, measured, list.anchor())
    and is_shifted(rows, index, measured, other)

  measuring_shifts_rows_below(rows, index, measured, list.anchor())  // Where the anchor goes.
  measuring_shifts_rows_below(rows, index, measured, other)          // Where the other row goes.
}

spec fn Frame.has_in_full(self, index: Int, viewport: Int) -> Bool {
  any row in @rows { row.index == index and @shows_in_full(row, viewport) }
}

// A frame has all of any row that lies between its pinned heading and its bottom.
proof fn clear_rows_are_drawn_in_full(frame: Frame, rows: [Row], viewport: Int, index: Size) {
  require is_view_of(frame.rows, rows, viewport, frame.offset)
  claim if index < rows.size and not is_hidden(rows, index) {
    spec y = top_of(rows, index) - frame.offset
    spec is_clear = if frame.pinned is some(heading) { heading.top + heading.height <= y }
    if y >= 0 and is_clear and y + rows[index].height <= viewport {
      frame.has_in_full(index, viewport)
    }
  }
}

// Measuring row `index` would be a later change to the last row that's shown.
spec fn is_last_again(rows: [Row], index: Int) -> Bool {
  rows[index].is_measured and is_last_shown(rows, index)
}
