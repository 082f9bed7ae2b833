// Paging through rows whose measurements are out of date, as after a change of the window's width.

import ../longlist { ScrollList }
import ./helpers { anchor, cursor, items, offset, thousand_rows }

// Measures row 519 at `height`, and pages up from row 520 at `y`. If that's 0, the scroll uncovers
// 519, which becomes a stale anchor.
fn paged_up(height: u32, y: Int) -> ScrollList {
  var list = thousand_rows()
  list.measure(519, height)
  list.scroll_to_row(520, y)
  list.scroll_by(-200)
  list
}

test "a page up shows the end of a row that has grown, which then grows downward as usual" {
  var list = paged_up(20, 0)
  expect anchor(list) == "519@180" and offset(list) == 10_310
  list.measure(519, 100)
  expect anchor(list) == "519@100" and offset(list) == 10_390
  list.measure(519, 120)
  expect anchor(list) == "519@100" and offset(list) == 10_390
}

test "a page up goes up, though the row above has shrunk" {
  var list = paged_up(1000, 0)
  expect anchor(list) == "519@-800"
  list.measure(519, 50)
  expect anchor(list) == "519@150" and offset(list) == 10_340
}

test "a measured row that was in view before the page up grows downward" {
  var list = paged_up(20, 10)
  expect anchor(list) == "519@190"
  list.measure(519, 100)
  expect anchor(list) == "519@190" and offset(list) == 10_300
}

test "a stale anchor still grows upward after calls that leave it the anchor" {
  var list = paged_up(20, 0)
  match each(0..7) {
    0 => list.measure(518, 70)
    1 => list.insert(each(0, 519, 520), items(3))
    2 => list.remove(510, 519)
    3 => list.set_collapsed(0, true)
    4 => list.resize(300)
    5 => list.drag_thumb(list.frame().thumb?.top else never)
    else => {
      list.scroll_by(-5)
      list.scroll_by(5)
    }
  }

  row = list.frame().anchor else never
  list.measure(row, 100)
  expect anchor(list) == "{row}@100"
}

test "a stale anchor stops growing upward once it's measured, even at the height that it had" {
  var list = paged_up(20, 0)
  list.measure(519, 20)
  list.measure(519, 100)
  expect anchor(list) == "519@180"
}

test "a stale anchor grows downward if the reader goes to it, as an estimated row would" {
  var list = paged_up(20, 0)
  list.scroll_to_row(519, 180)
  list.measure(519, 100)
  expect anchor(list) == "519@180"
}

test "a measured row that takes over from a stale anchor grows downward" {
  var list = paged_up(20, 0)
  list.measure(518, 20)
  if each(true, false) { list.remove(519, 1000) } else { list.resize(180) }

  before = anchor(list)
  list.measure(518, 100)
  expect before.starts_with("518@") and anchor(list) == before
}

test "a stale anchor at the list's end grows upward only if no other row has taken over meanwhile" {
  var list = paged_up(20, 0)
  list.remove(520, 1000)
  (visited, expected) = each((519, "519@100"), (518, "519@180"))
  if each(true, false) { list.scroll_to_row(visited, 0) } else { list.put_cursor(visited) }

  list.drag_thumb(184)
  list.measure(519, 100)
  expect anchor(list) == expected
}

test "a stale anchor still grows upward after calls that change nothing" {
  var list = paged_up(20, 0)
  list.insert(519, [])
  list.remove(519, 519)
  list.set_collapsed(500, false)
  list.scroll_by(0)
  list.clear_cursor()
  list.set_following(false)
  expect list.measure(1000, 20) fails :no_such_row(1000)
  expect anchor(list) == "519@180" and offset(list) == 10_310

  list.measure(519, 100)
  expect anchor(list) == "519@100" and offset(list) == 10_390
}

test "a stale anchor holds its top once the cursor is moved onto it" {
  var list = paged_up(20, 0)
  list.move_cursor(:down)
  expect cursor(list) == "519@180"
  list.measure(519, 10)
  expect cursor(list) == "519@180" and offset(list) == 10_310
}

test "a stale anchor grows upward after following, unless a new row took over meanwhile" {
  (is_appended_to, expected) = each((false, ("519@100", 10_390)), (true, ("519@180", 10_310)))
  var list = paged_up(20, 0)
  list.remove(520, 1000)
  list.set_following(true)
  if is_appended_to {
    list.insert(520, items(1))
    list.remove(520, 521)
  }

  list.set_following(false)
  list.measure(519, 100)
  expect (anchor(list), offset(list)) == expected
}
