// Examples of the cursor, as a viewer sees it.

import ../cursor as moves { Move }
import ../longlist { NewRow, ScrollList }
import ./helpers { anchor, cursor, items, measure_frame, offset, pinned, thousand_rows }

test "a put scrolls the least that shows the row below its heading" {
  var list = thousand_rows()
  expect cursor(list) == "none"

  list.put_cursor(8)
  expect cursor(list) == "8@170" and offset(list) == 0
  list.put_cursor(120)
  expect cursor(list) == "120@180" and anchor(list) == "120@180"
  list.put_cursor(60)
  expect cursor(list) == "60@30"
  list.put_cursor(50)
  expect cursor(list) == "50@0"
}

test "a cursor on a row in no group needs no clearance" {
  var list = ScrollList.new(items(100), 200)
  list.scroll_by(1000)
  list.put_cursor(7)
  expect cursor(list) == "7@0"
}

test "a cursor whose clearance doesn't fit ends at the viewport's bottom" {
  var list = thousand_rows()
  list.measure(20, 190)
  list.scroll_to_row(20, each(-500, 0, 30, 500))
  list.put_cursor(20)
  expect cursor(list) == "20@10"
}

test "a put on a row that's taller than the viewport scrolls the least that fills it" {
  (from, to) = each((50, 0), (-100, -100), (-400, -300))
  var list = thousand_rows()
  list.measure(20, 500)
  list.scroll_to_row(20, from)
  list.put_cursor(20)
  expect cursor(list) == "20@{to}"
}

test "a put on a hidden row opens its group, but not a put on its heading" {
  var list = thousand_rows()
  list.set_collapsed(50, true)
  list.put_cursor(50)
  expect list.frame().total_height == 19_220

  list.put_cursor(75)
  expect cursor(list) == "75@180" and list.frame().total_height == 20_200
}

test "a removed cursor passes to the next row that isn't hidden, or else the last" {
  var list = thousand_rows()
  list.set_collapsed(50, true)
  list.set_collapsed(100, true)
  list.set_collapsed(900, true)
  list.put_cursor(100)
  list.scroll_to_row(0, 0)
  list.remove(100, 101)
  expect cursor(list) == "149"

  list.put_cursor(980)
  list.scroll_to_row(0, 0)
  list.remove(949, 999)
  expect cursor(list) == "899" and offset(list) == 0
}

test "a collapse passes the cursor to its heading, even out of view" {
  var list = thousand_rows()
  list.put_cursor(75)
  list.scroll_to_row(0, 0)
  list.set_collapsed(50, true)
  expect cursor(list) == "50" and offset(list) == 0
}

test "an emptied list has no cursor, even once it has rows again" {
  var list = thousand_rows()
  list.put_cursor(75)
  list.remove(0, 1000)
  expect cursor(list) == "none"
  expect list.put_cursor(0) fails :no_such_row(0)

  list.insert(0, items(100))
  expect cursor(list) == "none" and anchor(list) == "0@0"
}

test "a tall cursor pushes the pinned heading out, and stays the anchor when it shrinks" {
  var list = thousand_rows()
  list.measure(20, 500)
  list.put_cursor(20)
  expect cursor(list) == "20@0" and offset(list) == 410 and pinned(list) == "0@-30"

  list.scroll_by(100)
  expect pinned(list) == "0@0"
  list.put_cursor(20)
  expect cursor(list) == "20@-100" and pinned(list) == "0@0"

  list.measure(20, 60)
  expect anchor(list) == "20@0" and offset(list) == 410 and pinned(list) == "0@-30"
}

test "a cursor on the pinned heading doesn't push it" {
  var list = thousand_rows()
  list.scroll_to_row(100, 0)
  list.put_cursor(100)
  expect cursor(list) == "100@0" and pinned(list) == "100@0"
}

test "a scroll, a drag or going to a row ends tracking, even if nothing moves" {
  var list = thousand_rows()
  list.put_cursor(9)
  expect cursor(list) == "9@180" and offset(list) == 10

  match each(0..3) {
    0 => list.scroll_by(0)
    1 => list.drag_thumb(1)
    else => list.scroll_to_row(9, 180)
  }

  list.measure(9, 50)
  expect cursor(list) == "9@180" and offset(list) == 10
  list.clear_cursor()
  expect cursor(list) == "none" and anchor(list) == "9@180" and offset(list) == 10
}

test "a drag ends tracking, even in a list that has no thumb" {
  var list = ScrollList.new(items(10), 200)
  list.put_cursor(9)
  list.drag_thumb(0)
  list.measure(9, 50)
  expect cursor(list) == "9@180"
}

test "clearing the cursor ends tracking" {
  var list = thousand_rows()
  list.put_cursor(9)
  list.clear_cursor()
  list.measure(9, 50)
  expect anchor(list) == "9@180"
}

test "a refused call doesn't end tracking" {
  var list = thousand_rows()
  list.put_cursor(9)
  expect list.scroll_to_row(1000, 0) fails :no_such_row(1000)
  list.measure(9, 50)
  expect cursor(list) == "9@150"
}

test "a tracked cursor that passes to a taller row shows all of it" {
  var list = thousand_rows()
  list.put_cursor(49)
  list.remove(49, 50)
  expect cursor(list) == "49@170" and anchor(list) == "49@170"
}

test "a tracked cursor that passes to the last row still grows downward" {
  var list = thousand_rows()
  list.put_cursor(999)
  list.remove(999, 1000)
  list.insert(999, items(5))
  list.measure(998, 10)
  expect cursor(list) == "998@180"
}

test "changes above a tracked cursor don't move it" {
  var list = thousand_rows()
  list.put_cursor(520)
  list.measure(519, 300)
  list.insert(520, items(7))
  list.set_collapsed(450, true)
  list.remove(3, 203)
  expect cursor(list) == "327@180"
}

test "the cursor stays in view as it steps down, is measured and has the viewport shrink" {
  var list = thousand_rows()
  list.move_cursor(:down)
  expect cursor(list) == "0@0"
  list.put_cursor(8)
  expect cursor(list) == "8@170" and offset(list) == 0
  list.move_cursor(:down)
  expect cursor(list) == "9@180" and offset(list) == 10
  list.measure(9, 50)
  expect cursor(list) == "9@150" and offset(list) == 40
  list.resize(100)
  expect cursor(list) == "9@50" and offset(list) == 140

  before = list.frame()
  expect list.put_cursor(1000) fails :no_such_row(1000)
  expect list.frame() == before
}

test "a heading that grows over the cursor is pushed up, and the next step clears it" {
  var list = thousand_rows()
  list.scroll_to_row(100, 0)
  list.put_cursor(100)
  expect offset(list) == 2020
  list.move_cursor(:up)
  expect cursor(list) == "99@30" and offset(list) == 1970 and pinned(list) == "50@0"
  list.measure(50, 45)
  expect cursor(list) == "99@30" and offset(list) == 1985 and pinned(list) == "50@-15"
  list.move_cursor(:up)
  expect cursor(list) == "98@45" and offset(list) == 1950 and pinned(list) == "50@0"
}

test "a step skips a collapsed group, a put opens it, and a collapse leaves the cursor on its heading" {
  var list = thousand_rows()
  list.set_collapsed(50, true)
  list.put_cursor(50)
  expect cursor(list) == "50@170" and offset(list) == 840
  list.move_cursor(:down)
  expect cursor(list) == "100@170" and offset(list) == 870
  list.put_cursor(75)
  expect cursor(list) == "75@30" and offset(list) == 1490
  list.set_collapsed(50, true)
  expect cursor(list) == "50@0" and offset(list) == 1010
}

test "last stays at the end as the screen is measured, and first goes back to the top" {
  var list = thousand_rows()
  list.move_cursor(:last)
  expect cursor(list) == "999@180" and offset(list) == 20_000
  _ = measure_frame(edit list, _ => 35)
  expect cursor(list) == "999@165" and offset(list) == 20_155

  before = list.frame()
  list.move_cursor(:down)
  expect list.frame() == before

  list.remove(999, 1000)
  expect cursor(list) == "998@165" and offset(list) == 20_120
  list.move_cursor(:first)
  expect cursor(list) == "0@0" and offset(list) == 0
}

test "a cursor that's been scrolled away from keeps to its row, and a step goes back to it" {
  var list = thousand_rows()
  list.put_cursor(20)
  expect cursor(list) == "20@180" and offset(list) == 230
  list.scroll_by(1000)
  expect cursor(list) == "20" and anchor(list) == "61@10"
  list.insert(5, items(3))
  expect cursor(list) == "23" and anchor(list) == "64@10"
  list.remove(23, 24)
  expect cursor(list) == "23" and anchor(list) == "63@10" and offset(list) == 1270
  list.move_cursor(:down)
  expect cursor(list) == "24@30" and offset(list) == 460
}

test "with no cursor, a step either way brings the anchor out from under the heading" {
  var list = thousand_rows()
  list.scroll_to_row(520, 0)
  list.move_cursor(each(Move.down, Move.up))
  expect cursor(list) == "520@30"
}

test "a collapsed heading is the last row, if only its items come after it" {
  var list = thousand_rows()
  list.set_collapsed(900, true)
  list.set_collapsed(950, true)
  list.move_cursor(:last)
  expect cursor(list) == "950@170"
  list.move_cursor(:down)
  expect cursor(list) == "950@170"
  list.move_cursor(:up)
  expect cursor(list) == "900@140"
}

test "a move in an empty list does nothing" {
  var list = ScrollList.new([], 200)
  list.move_cursor(each(Move.all))
  list.insert(0, items(100))
  list.measure(0, 500)
  expect cursor(list) == "none" and anchor(list) == "0@0"
}

test "a page down starts below the heading, and a page up ends with the row that was under it" {
  var list = thousand_rows()
  list.move_cursor(:page_down)
  expect cursor(list) == "9@30" and offset(list) == 160
  _ = measure_frame(edit list, _ => 35)
  expect cursor(list) == "9@30" and offset(list) == 195 and pinned(list) == "0@-5"
  list.move_cursor(:page_down)
  expect cursor(list) == "13@35" and offset(list) == 330
  list.move_cursor(:page_up)
  expect cursor(list) == "12@165" and offset(list) == 165
}

test "a page goes on from a row that fills the viewport" {
  var list = thousand_rows()
  list.measure(20, 500)
  list.scroll_to_row(20, each(0, -100, -300))
  (move, expected) = each((Move.page_down, "21@30"), (Move.page_up, "19@180"))
  list.move_cursor(move)
  expect cursor(list) == expected
}

test "a page up goes by where the heading is drawn, even if the cursor has pushed it" {
  var list = thousand_rows()
  list.scroll_to_row(120, 30)
  list.put_cursor(120)
  list.measure(100, 90)
  list.move_cursor(:page_up)
  expect cursor(list) == "119@180"
}

test "with no row to page to, the cursor goes to that end" {
  var list = ScrollList.new(items(3), each(60, 200))
  list.move_cursor(:page_down)
  expect cursor(list) == "2@40"
  list.move_cursor(:page_up)
  expect cursor(list) == "0@0"
}

test "a page up starts from the screen, even if that takes an untracked cursor down" {
  var list = thousand_rows()
  list.put_cursor(511)
  list.scroll_by(180)
  list.move_cursor(:page_up)
  expect cursor(list) == "512@180" and offset(list) == 10_170
}

test "a page down starts from the screen, even if that takes an untracked cursor up" {
  var list = thousand_rows()
  list.put_cursor(500)
  list.drag_thumb(0)
  list.move_cursor(:page_down)
  expect cursor(list) == "9@30" and offset(list) == 160
}
