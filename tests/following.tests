// Examples of following the end of the list, as a viewer sees it.

import ../longlist { NewRow, ScrollList }
import ./helpers { anchor, items, offset, thousand_rows }

fn following_list() -> ScrollList {
  var list = thousand_rows()
  list.set_following(true)
  list
}

fn append(edit list: ScrollList, rows: [NewRow]) { list.insert(list.count(), rows) }

fn is_following(list: ScrollList) -> Bool { list.frame().is_following }

test "the end stays in view as rows arrive and the last one grows" {
  var list = thousand_rows()
  expect not is_following(list)

  list.set_following(true)
  expect anchor(list) == "999@180" and offset(list) == 20_000
  append(edit list, items(3))
  expect anchor(list) == "1002@180" and offset(list) == 20_060
  list.measure(1002, 50)
  expect anchor(list) == "1002@150" and offset(list) == 20_090
  list.measure(1002, 80)
  expect anchor(list) == "1002@120" and offset(list) == 20_120
  list.measure(1002, 500)
  expect anchor(list) == "1002@-300" and offset(list) == 20_540 and is_following(list)
}

test "and through resizes, insertions above it and removals" {
  var list = following_list()
  list.resize(100)
  expect anchor(list) == "999@80" and offset(list) == 20_100
  list.resize(300)
  expect anchor(list) == "999@280" and offset(list) == 19_900
  list.insert(10, items(5))
  expect anchor(list) == "1004@280" and offset(list) == 20_000
  list.remove(1004, 1005)
  expect anchor(list) == "1003@280" and offset(list) == 19_980 and is_following(list)
}

test "a scroll up of one pixel stops following, and going back to the end doesn't start it" {
  var list = following_list()
  list.scroll_by(50)
  list.drag_thumb(184)
  expect is_following(list) and offset(list) == 20_000

  list.scroll_by(-1)
  expect not is_following(list) and offset(list) == 19_999
  append(edit list, items(3))
  expect offset(list) == 19_999

  list.drag_thumb(184)
  expect not is_following(list) and offset(list) == 20_060
  append(edit list, items(1))
  expect offset(list) == 20_060
}

test "a drag away from the end stops following" {
  var list = following_list()
  list.drag_thumb(183)
  expect not is_following(list)
}

test "a collapsed group at the end is followed by its heading" {
  var list = following_list()
  list.set_collapsed(950, true)
  expect anchor(list) == "950@170" and offset(list) == 19_020
  append(edit list, items(3))
  expect anchor(list) == "950@170" and offset(list) == 19_020
  append(edit list, [NewRow { estimate: 30, is_heading: true }] + items(1))
  expect anchor(list) == "1004@180" and offset(list) == 19_070
  list.set_collapsed(950, false)
  expect anchor(list) == "1004@180" and offset(list) == 20_110
}

test "rows that an opening or a removal uncovers at the end are followed" {
  var list = following_list()
  list.set_collapsed(950, true)
  list.set_collapsed(950, false)
  expect anchor(list) == "999@180" and offset(list) == 20_000

  list.set_collapsed(950, true)
  list.remove(950, 951)
  expect anchor(list) == "998@180" and offset(list) == 19_970 and is_following(list)
}

test "a list that's empty or fits in the viewport can follow" {
  var list = thousand_rows()
  list.remove(0, 1000)
  list.set_following(true)
  expect is_following(list) and anchor(list) == "none"

  append(edit list, items(3))
  expect anchor(list) == "2@40" and offset(list) == 0
  list.scroll_by(-50)
  expect anchor(list) == "2@40" and offset(list) == 0 and is_following(list)
  append(edit list, items(10))
  expect anchor(list) == "12@180" and offset(list) == 60
  list.remove(0, 13)
  expect is_following(list)
}

test "going to a row stops following even at the end, unless it's refused" {
  var list = following_list()
  expect list.scroll_to_row(1000, 0) fails :no_such_row(1000)
  expect is_following(list)

  list.scroll_to_row(999, 180)
  expect not is_following(list) and offset(list) == 20_000
  append(edit list, items(3))
  expect anchor(list) == "999@180" and offset(list) == 20_000
}

test "turning it off keeps the place, and turning it on again catches up" {
  var list = following_list()
  list.set_following(false)
  append(edit list, items(3))
  expect anchor(list) == "999@180" and offset(list) == 20_000

  list.set_following(true)
  expect anchor(list) == "1002@180" and offset(list) == 20_060
}

test "once it's off, the last row grows upward when it's first measured, as after a drag" {
  var list = following_list()
  list.set_following(false)
  list.measure(999, 50)
  expect anchor(list) == "999@150"
  list.measure(999, 80)
  expect anchor(list) == "999@150"
}
