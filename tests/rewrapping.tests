// Paging through rows whose measurements are out of date, as after a change of the window's width.

import ../longlist { ScrollList }
import ./helpers { anchor, offset, thousand_rows }

// Measures row 519 at `height`, and pages up from row 520 at `y`.
fn paged_up(height: u32, y: Int) -> ScrollList {
  var list = thousand_rows()
  list.measure(519, height)
  list.scroll_to_row(520, y)
  list.scroll_by(-200)
  list
}

test "a page up shows the end of a row that has grown, which then grows downward as usual" {
  var list = paged_up(20, 0)
  expect anchor(list) == "519@180" and offset(list) == 10_310
  list.measure(519, 100)
  expect anchor(list) == "519@100" and offset(list) == 10_390
  list.measure(519, 120)
  expect anchor(list) == "519@100" and offset(list) == 10_390
}

test "a page up goes up, though the row above has shrunk" {
  var list = paged_up(1000, 0)
  expect anchor(list) == "519@-800"
  list.measure(519, 50)
  expect anchor(list) == "519@150" and offset(list) == 10_340
}

test "a measured row that was in view before the page up grows downward" {
  var list = paged_up(20, 10)
  expect anchor(list) == "519@190"
  list.measure(519, 100)
  expect anchor(list) == "519@190" and offset(list) == 10_300
}
