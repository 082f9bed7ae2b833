// Examples of following the end of the list, as a viewer sees it.

import ../cursor as moves { Move }
import ../longlist { NewRow, ScrollList }
import ./helpers { anchor, cursor, items, offset, pinned, thousand_rows }

fn following_list() -> ScrollList {
  var list = thousand_rows()
  list.set_following(true)
  list
}

fn append(edit list: ScrollList, rows: [NewRow]) { list.insert(list.count(), rows) }

fn is_following(list: ScrollList) -> Bool { list.frame().is_following }

test "a followed end stays in view as rows arrive and the last one grows" {
  var list = thousand_rows()
  expect not is_following(list)

  list.set_following(true)
  expect anchor(list) == "999@180" and offset(list) == 20_000
  append(edit list, items(3))
  expect anchor(list) == "1002@180" and offset(list) == 20_060
  list.measure(1002, 50)
  expect anchor(list) == "1002@150" and offset(list) == 20_090
  list.measure(1002, 80)
  expect anchor(list) == "1002@120" and offset(list) == 20_120
  list.measure(1002, 500)
  expect anchor(list) == "1002@-300" and offset(list) == 20_540 and is_following(list)
}

test "a followed end stays in view through resizes, insertions above it and removals" {
  var list = following_list()
  list.resize(100)
  expect anchor(list) == "999@80" and offset(list) == 20_100
  list.resize(300)
  expect anchor(list) == "999@280" and offset(list) == 19_900
  list.insert(10, items(5))
  expect anchor(list) == "1004@280" and offset(list) == 20_000
  list.remove(1004, 1005)
  expect anchor(list) == "1003@280" and offset(list) == 19_980 and is_following(list)
}

test "a scroll up of one pixel stops following, and going back to the end doesn't start it" {
  var list = following_list()
  list.scroll_by(50)
  list.drag_thumb(184)
  expect is_following(list) and offset(list) == 20_000

  list.scroll_by(-1)
  expect not is_following(list) and offset(list) == 19_999
  append(edit list, items(3))
  expect offset(list) == 19_999

  list.drag_thumb(184)
  expect not is_following(list) and offset(list) == 20_060
  append(edit list, items(1))
  expect offset(list) == 20_060
}

test "a drag away from the end stops following" {
  var list = following_list()
  list.drag_thumb(183)
  expect not is_following(list)
}

test "following anchors the heading of a collapsed last group" {
  var list = following_list()
  list.set_collapsed(950, true)
  expect anchor(list) == "950@170" and offset(list) == 19_020
  append(edit list, items(3))
  expect anchor(list) == "950@170" and offset(list) == 19_020
  append(edit list, [NewRow { estimate: 30, is_heading: true }] + items(1))
  expect anchor(list) == "1004@180" and offset(list) == 19_070
  list.set_collapsed(950, false)
  expect anchor(list) == "1004@180" and offset(list) == 20_110
}

test "rows that an opening or a removal uncovers at the end are followed" {
  var list = following_list()
  list.set_collapsed(950, true)
  list.set_collapsed(950, false)
  expect anchor(list) == "999@180" and offset(list) == 20_000

  list.set_collapsed(950, true)
  list.remove(950, 951)
  expect anchor(list) == "998@180" and offset(list) == 19_970 and is_following(list)
}

test "a list that's empty or fits in the viewport can follow" {
  var list = thousand_rows()
  list.remove(0, 1000)
  list.set_following(true)
  expect is_following(list) and anchor(list) == "none"

  append(edit list, items(3))
  expect anchor(list) == "2@40" and offset(list) == 0
  list.scroll_by(-50)
  expect anchor(list) == "2@40" and offset(list) == 0 and is_following(list)
  append(edit list, items(10))
  expect anchor(list) == "12@180" and offset(list) == 60
  list.remove(0, 13)
  expect is_following(list)
}

test "going to a row stops following even at the end, unless it's refused" {
  var list = following_list()
  expect list.scroll_to_row(1000, 0) fails :no_such_row(1000)
  expect is_following(list)

  list.scroll_to_row(999, 180)
  expect not is_following(list) and offset(list) == 20_000
  append(edit list, items(3))
  expect anchor(list) == "999@180" and offset(list) == 20_000
}

test "turning following off keeps the place, and turning it on again catches up" {
  var list = following_list()
  list.set_following(false)
  append(edit list, items(3))
  expect anchor(list) == "999@180" and offset(list) == 20_000

  list.set_following(true)
  expect anchor(list) == "1002@180" and offset(list) == 20_060
}

test "once following is off, the last row grows upward when it's first measured, as after a drag" {
  var list = following_list()
  list.set_following(false)
  list.measure(999, 50)
  expect anchor(list) == "999@150"
  list.measure(999, 80)
  expect anchor(list) == "999@150"
}

test "a put or a move stops following only if it leaves the end" {
  var list = following_list()
  list.move_cursor(each(Move.down, Move.up, Move.page_down, Move.last))
  expect cursor(list) == "999@180" and is_following(list)
  list.put_cursor(992)
  expect cursor(list) == "992@40" and is_following(list)

  if each(true, false) { list.move_cursor(:up) } else { list.put_cursor(991) }
  expect cursor(list) == "991@30" and offset(list) == 19_990 and not is_following(list)
  list.move_cursor(:last)
  expect offset(list) == 20_000 and not is_following(list)
}

test "last keeps following, and leaves the cursor behind" {
  var list = following_list()
  list.move_cursor(:last)
  append(edit list, items(10))
  expect cursor(list) == "999" and anchor(list) == "1009@180"
  expect offset(list) == 20_200 and is_following(list)

  list.move_cursor(:up)
  expect cursor(list) == "998@30" and offset(list) == 20_130 and not is_following(list)
}

test "a page down from a tracked cursor keeps following, however tall the next estimate is" {
  var list = following_list()
  list.put_cursor(995)
  list.move_cursor(:page_down)
  expect cursor(list) == "999@180"

  append(edit list, [NewRow { estimate: 200, is_heading: false }])
  expect anchor(list) == "1000@0" and offset(list) == 20_200
  list.measure(1000, 20)
  expect anchor(list) == "1000@180" and offset(list) == 20_020
  expect cursor(list) == "999@160" and is_following(list)
}

test "while following, last and page down leave the cursor on a collapsed last group's heading" {
  var list = following_list()
  list.set_collapsed(950, true)
  list.move_cursor(each(Move.last, Move.page_down))
  expect cursor(list) == "950@170"

  list.set_collapsed(950, false)
  expect cursor(list) == "950" and anchor(list) == "999@180" and is_following(list)
}

test "while following, last and page down don't push the pinned heading off the last row" {
  var list = following_list()
  list.resize(40)
  list.put_cursor(999)
  expect cursor(list) == "999@20" and pinned(list) == "950@-10"

  list.move_cursor(each(Move.last, Move.page_down))
  expect cursor(list) == "999@20" and pinned(list) == "950@0" and is_following(list)
}

test "last tracks the cursor if the list isn't following" {
  var list = thousand_rows()
  list.move_cursor(:last)
  append(edit list, items(10))
  list.resize(100)
  expect cursor(list) == "999@80" and offset(list) == 20_100
}

test "a put or a step onto the last row tracks the cursor, even if the list is following" {
  var list = following_list()
  if each(true, false) { list.put_cursor(999) } else { list.move_cursor(:down) }

  append(edit list, items(10))
  expect cursor(list) == "999@0" and offset(list) == 20_180 and not is_following(list)
}

test "the list follows until a tracked cursor reaches the top of the screen, and then stops" {
  var list = following_list()
  list.put_cursor(999)
  append(edit list, items(9))
  expect anchor(list) == "999@0" and pinned(list) == "950@-30" and is_following(list)

  append(edit list, items(1))
  expect anchor(list) == "999@0" and offset(list) == 20_180 and not is_following(list)
  list.resize(10)
  expect cursor(list) == "999@0"
}

test "following goes as far as it can when one change would take a tracked cursor off the screen" {
  var list = following_list()
  list.put_cursor(995)
  match each(0..3) {
    0 => append(edit list, items(20))
    1 => list.measure(999, 500)
    else => list.resize(60)
  }

  expect anchor(list) == "995@0" and offset(list) == 20_100 and not is_following(list)
}

test "a tracked cursor on the last row is followed to its bottom, however tall it grows" {
  var list = following_list()
  list.put_cursor(999)
  list.measure(999, 500)
  expect cursor(list) == "999@-300" and is_following(list)

  append(edit list, items(1))
  expect cursor(list) == "999@-300" and not is_following(list)
}

test "a cursor that's no longer tracked doesn't hold following back" {
  var list = following_list()
  list.put_cursor(995)
  match each(0..4) {
    0 => list.set_following(true)
    1 => list.scroll_by(0)
    2 => list.drag_thumb(184)
    else => list.clear_cursor()
  }

  append(edit list, items(20))
  expect anchor(list) == "1019@180" and is_following(list)
}

test "turning following on leaves the cursor behind, and turning it off keeps it tracked" {
  var list = thousand_rows()
  list.put_cursor(20)
  list.set_following(false)
  list.measure(20, 50)
  expect cursor(list) == "20@150"

  list.set_following(true)
  expect cursor(list) == "20" and anchor(list) == "999@180" and is_following(list)
}

test "a put that opens the last group scrolls from the new end, wherever the cursor was" {
  (row, expected, stays_on) = each((995, "995@100", true), (960, "960@30", false))
  var list = following_list()
  list.set_collapsed(950, true)
  match each(0..3) {
    0 => list.move_cursor(:last)
    1 => list.put_cursor(950)
    else => {}
  }

  list.put_cursor(row)
  expect cursor(list) == expected and is_following(list) == stays_on
}

test "a tracked cursor that passes to the last row is followed until it reaches the top" {
  var list = following_list()
  list.put_cursor(995)
  list.remove(995, 1000)
  expect cursor(list) == "994@180" and offset(list) == 19_900 and is_following(list)

  append(edit list, items(10))
  expect cursor(list) == "994@0" and offset(list) == 20_080 and pinned(list) == "950@-30"
  expect not is_following(list)
}
