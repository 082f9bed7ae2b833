// What a reader relies on across several calls. Nothing runs these functions. They make the real
// calls, so that the proofs are about those.

part of longlist

// **Scrolling doesn't make the text jump.** Take any row that's in view both before and after a
// scroll. Measuring a row that was out of view before the scroll, such as one that it uncovered,
// doesn't move that row, unless the list runs out of room.
pub fn scroll_then_measure(
  edit list: ScrollList,
  pixels: Int,
  index: Size,
  height: Height,
  being_read: Size,
) -> ProofOnly<Bool> {
  require index < list.count()
  claim succeeds and result

  spec before = list
  list.scroll_by(pixels)
  spec scrolled = list
  list.measure(index, height)

  spec rows = before.rows.list()
  spec measured = Row { ..rows[index], height, is_measured: true }
  proof measuring_shifts_rows_below(rows, index, measured, scrolled.place.anchor)
  proof measuring_shifts_rows_below(rows, index, measured, min(being_read, rows.size))
  proof_only(
    if before.shows(being_read) and scrolled.shows(being_read) and not before.shows(index) {
      list.is_held(being_read, scrolled.screen_top(being_read))
    } else {
      true
    }
  )
}

spec fn ScrollList.shows(self, index: Int) -> Bool {
  is_in_view(@rows.list(), @viewport, @place.offset, index)
}
