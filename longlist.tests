import ./tests/helpers { anchor, items, measure_frame, offset, pinned, thousand_rows, top_row }

// Makes rows from a sketch such as "H..H.", where H is a heading. Each is estimated at 10 pixels.
fn sketch(text: Str) -> List<NewRow> {
  text.bytes.map(letter => NewRow { estimate: 10, is_heading: letter == 'H' })
}

// Writes each row in view as "index@top".
fn ScrollList.screen(self) -> Text { @frame().rows.map(row => "{row.index}@{row.top}").join(" ") }

test "a frame has each row that's at least partly in view" {
  var list = ScrollList.new(items(100, 10), 30)
  expect list.screen() == "0@0 1@10 2@20"

  list.scroll_by(15)
  expect list.screen() == "1@-5 2@5 3@15 4@25"
  expect list.frame().offset == 15 and list.frame().total_height == 1000
}

test "scrolling stops at the ends" {
  var list = ScrollList.new(items(100, 10), 25)
  list.scroll_by(1)
  list.scroll_by(Int.max_value())
  expect list.screen() == "97@-5 98@5 99@15"

  list.scroll_by(Int.min_value())
  expect list.screen() == "0@0 1@10 2@20"
}

test "a list that fits in the viewport doesn't scroll" {
  var list = ScrollList.new(items(2, 10), 25)
  list.scroll_by(5)
  expect list.screen() == "0@0 1@10"
}

test "an empty list has an empty frame" {
  var list = ScrollList.new([], 25)
  list.scroll_by(5)
  expect list.screen() == "" and list.count() == 0
}

// Makes a list in a viewport of 30 pixels, anchored by row `index` at the top of it.
fn scrolled_to(rows: [NewRow], index: Size) -> ScrollList {
  var list = ScrollList.new(rows, 30)
  list.scroll_by(index * 10)
  expect list.frame().anchor == index
  list
}

test "the anchor is the first row that starts in view, or else the one that fills it" {
  var list = ScrollList.new(items(100, 10), 30)
  list.scroll_by(15)
  expect list.frame().anchor == 2

  list.measure(2, 500)
  list.scroll_by(100)
  expect list.screen() == "2@-95" and list.frame().anchor == 2
}

test "measuring a row above the anchor moves only what's above" {
  var list = ScrollList.new(items(100, 10), 30)
  list.scroll_by(55)
  list.measure(0, 1000)
  list.measure(5, 2)
  expect list.screen() == "4@-7 5@3 6@5 7@15 8@25"
}

test "measuring the anchor or a row below it moves only what's below" {
  var list = scrolled_to(items(100, 10), 5)
  list.measure(5, 4)
  list.measure(6, 20)
  expect list.screen() == "5@0 6@4 7@24"
}

test "the anchor moves when the list runs out of room above or below" {
  var list = ScrollList.new(items(4, 10), 30)
  list.scroll_by(5)
  list.measure(0, 2)
  expect list.screen() == "0@0 1@2 2@12 3@22"

  list.measure(0, 20)
  expect list.screen() == "0@-18 1@2 2@12 3@22"
  list.measure(3, 1)
  expect list.screen() == "0@-11 1@9 2@19 3@29" and list.frame().anchor == 1
}

test "running out of room moves the anchor, even if the next measurement gives the room back" {
  var list = thousand_rows()
  list.scroll_to_row(990, 0)
  list.measure(990, 5)
  list.measure(991, 35)
  expect anchor(list) == "990@15" and offset(list) == 19_985
}

test "the anchor stays still if one measurement adds the room that the next takes away" {
  var list = thousand_rows()
  list.scroll_to_row(990, 0)
  list.measure(991, 35)
  list.measure(990, 5)
  expect anchor(list) == "990@0" and offset(list) == 20_000
}

test "rows that are uncovered by scrolling up don't push the rows that were in view" {
  var list = scrolled_to(items(100, 10), 50)
  list.scroll_by(-10)
  list.scroll_by(-10)
  list.measure(48, 33)
  list.measure(49, 7)
  expect list.screen() == "48@-20 49@13 50@20"

  // Now that those have been seen, the anchor goes back to the top.
  list.scroll_by(-1)
  expect list.frame().anchor == 49
}

test "an uncovered row whose measurement is out of date doesn't push the rows that were in view" {
  var list = scrolled_to(items(100, 10), 50)
  list.measure(49, 10)
  list.scroll_by(-10)
  list.measure(49, 15)
  expect list.screen() == "49@-5 50@10 51@20"
}

test "uncovered rows don't push the others, even if the reader turns back before they're measured" {
  var list = scrolled_to(items(100, 10), 50)
  list.scroll_by(-21)
  list.scroll_by(1)
  list.measure(48, 33)
  list.measure(49, 7)
  expect list.screen() == "48@-20 49@13 50@20"
}

test "a scroll up of more than a screen anchors the last row in view" {
  var list = scrolled_to(items(100, 10), 50)
  list.scroll_by(-100)
  expect list.screen() == "40@0 41@10 42@20" and list.frame().anchor == 42
}

test "a page up shows the end of the row above, though it's taller than its estimate" {
  var list = scrolled_to(items(100, 10), 50)
  list.scroll_by(-30)
  list.measure(49, 25)
  expect list.screen() == "48@-5 49@5"

  list.scroll_by(30)
  expect list.screen() == "50@0 51@10 52@20"
}

test "a page up goes up, though the row above is far shorter than its estimate" {
  var list = scrolled_to(items(100, 10), 50)
  list.insert(50, [NewRow { estimate: 100, is_heading: false }])
  list.scroll_by(-30)
  list.measure(50, 10)
  expect list.screen() == "48@0 49@10 50@20"
}

test "an unmeasured row that's last in view doesn't keep the anchor from the top" {
  var list = ScrollList.new(items(100, 10), 30)
  list.scroll_to_row(52, 25)
  list.measure(49, 10)
  list.measure(50, 10)
  list.scroll_by(-5)
  expect list.screen() == "49@0 50@10 51@20" and list.frame().anchor == 49
}

test "an anchor that shrinks out of view is replaced by the next row" {
  var list = ScrollList.new(items(100, 10), 30)
  list.measure(0, 500)
  list.scroll_by(100)
  list.measure(0, each(15, 100))
  expect list.screen() == "1@0 2@10 3@20" and list.frame().anchor == 1
}

// Makes a list whose reader is 800 pixels into row 10, which is 1000 tall and has `below` after it.
fn deep_in_tall_row(below: [NewRow]) -> ScrollList {
  var list = ScrollList.new(items(10, 20) + items(1, 1000) + below, 100)
  list.scroll_to_row(10, -800)
  list
}

test "a tall row that shrinks out of view skips none of the rows after it" {
  var list = deep_in_tall_row(items(200, 20))
  list.measure(10, 300)
  expect list.screen() == "11@0 12@20 13@40 14@60 15@80"
  expect list.frame().anchor == 11 and list.frame().offset == 500
}

test "a tall anchor that shrinks stays where it is, if it still has a pixel in view" {
  var list = deep_in_tall_row(items(200, 20))
  list.measure(10, 801)
  expect list.screen() == "10@-800 11@1 12@21 13@41 14@61 15@81" and list.frame().anchor == 10
}

test "the row after an anchor that shrinks out of view goes as near the top as there's room for" {
  var list = deep_in_tall_row(items(2, 20))
  list.measure(10, 300)
  expect list.screen() == "10@-240 11@60 12@80"
  expect list.frame().anchor == 11 and list.frame().offset == 440
}

test "the list shows its end if the anchor shrinks out of view with no row after it" {
  var list = deep_in_tall_row([])
  list.measure(10, 300)
  expect list.screen() == "10@-200" and list.frame().anchor == 10 and list.frame().offset == 400
}

test "resizing keeps the top edge, unless the list runs out" {
  var list = ScrollList.new(items(5, 10), 30)
  list.scroll_by(15)
  list.resize(3)
  expect list.screen() == "1@-5" and list.frame().anchor == 1

  list.resize(45)
  expect list.screen() == "0@-5 1@5 2@15 3@25 4@35"
}

test "a row that isn't there can't be measured" {
  var list = ScrollList.new(items(3, 10), 30)
  expect list.measure(3, 10) fails :no_such_row(3)
}

test "inserting above the anchor renumbers it and doesn't move it" {
  var list = scrolled_to(items(100, 10), 5)
  list.insert(each(0, 5), items(1000, 10))
  expect list.screen() == "1005@0 1006@10 1007@20" and list.frame().anchor == 1005
}

test "inserting below the anchor pushes down only what's below" {
  var list = scrolled_to(items(100, 10), 5)
  list.insert(6, [NewRow { estimate: 3, is_heading: false }])
  expect list.screen() == "5@0 6@10 7@13 8@23" and list.frame().anchor == 5
}

test "a list that was empty is shown from its top" {
  var list = scrolled_to(items(100, 10), 5)
  list.remove(0, 100)
  expect list.screen() == "" and list.frame().anchor is none

  list.insert(0, items(100, 10))
  expect list.screen() == "0@0 1@10 2@20" and list.frame().anchor == 0
}

test "removing above the anchor renumbers it and doesn't move it" {
  var list = ScrollList.new(items(100, 10), 30)
  list.scroll_by(505)
  list.remove(10, 51)
  expect list.screen() == "9@-5 10@5 11@15 12@25" and list.frame().anchor == 10
}

test "the next surviving row takes a removed anchor's place" {
  var list = ScrollList.new(items(100, 10), 30)
  list.measure(90, 7)
  list.scroll_by(505)
  list.remove(40, 90)
  expect list.screen() == "39@-5 40@5 41@12 42@22" and list.frame().anchor == 40
}

test "the next row starts at the top if the removed anchor was cut off there" {
  var list = ScrollList.new(items(100, 10), 30)
  list.measure(0, 500)
  list.scroll_by(100)
  list.remove(0, 1)
  expect list.screen() == "0@0 1@10 2@20" and list.frame().anchor == 0
}

test "the last row takes over if none survives below a removed anchor" {
  var list = scrolled_to(items(100, 10), 50)
  list.remove(20, 100)
  expect list.screen() == "17@0 18@10 19@20" and list.frame().anchor == 19

  list.measure(19, 25)
  expect list.screen() == "18@-5 19@5"
}

test "a position outside the list is refused" {
  var list = ScrollList.new(items(3, 10), 30)
  expect list.insert(4, items(1, 10)) fails :no_such_row(4)
  expect list.remove(2, 4) fails :bad_range(2, 4)
  expect list.remove(2, 1) fails :bad_range(2, 1)
  expect list.count() == 3
}

// Its headings are rows 0, 5, 10 and so on.
fn groups() -> List<NewRow> { sketch("H....".repeat(20)) }

test "collapsing or opening a group above the anchor doesn't move it" {
  var list = scrolled_to(groups(), 12)
  list.set_collapsed(5, true)
  expect list.screen() == "12@0 13@10 14@20" and list.frame().total_height == 960

  list.set_collapsed(5, false)
  expect list.screen() == "12@0 13@10 14@20" and list.frame().total_height == 1000
}

test "a hidden row keeps a measurement for when its group opens" {
  var list = scrolled_to(groups(), 4)
  list.set_collapsed(5, true)
  list.measure(6, 3)
  expect list.screen() == "4@0 5@10 10@20"

  list.set_collapsed(5, false)
  expect list.screen() == "4@0 5@10 6@20 7@23"
}

test "a heading that hides the anchor takes over, at the top or where it was in view" {
  var list = scrolled_to(groups(), 13)
  list.set_collapsed(10, true)
  expect list.screen() == "10@0 15@10 16@20" and list.frame().anchor == 10

  list.scroll_to_row(21, 15)
  list.set_collapsed(20, true)
  expect list.screen() == "19@-5 20@5 25@15 26@25" and list.frame().anchor == 20
}

test "items that are inserted in a collapsed group are hidden, until a heading splits it" {
  var list = ScrollList.new(groups(), 40)
  list.set_collapsed(0, true)
  list.insert(1, items(2, 10))
  expect list.screen() == "0@0 7@10 8@20 9@30"

  list.insert(6, sketch("H"))
  expect list.screen() == "0@0 6@10 7@20 8@30"
}

test "removing a heading opens the group that would hide its items" {
  var list = scrolled_to(groups(), 12)
  list.set_collapsed(5, true)
  list.remove(10, 11)
  expect list.screen() == "11@0 12@10 13@20" and list.frame().total_height == 990
}

test "removing a collapsed first heading shows its items, with nothing pinned over them" {
  var list = thousand_rows()
  list.set_collapsed(0, true)
  list.remove(0, 1)
  expect list.frame().total_height == 20_170 and anchor(list) == "0@0" and pinned(list) is none
}

test "removing a whole group leaves the one above it collapsed" {
  var list = scrolled_to(groups(), 5)
  list.set_collapsed(5, true)
  list.remove(10, 15)
  expect list.screen() == "5@0 10@10 11@20"
}

test "a hidden row doesn't take over from a removed anchor" {
  var list = ScrollList.new(groups(), 30)
  list.set_collapsed(5, true)
  list.set_collapsed(10, true)
  list.scroll_to_row(10, 10)
  list.remove(10, 11)
  expect list.screen() == "5@0 14@10 15@20" and list.frame().anchor == 14
}

test "a hidden row doesn't take over from a collapsed heading that shrinks out of view" {
  var list = ScrollList.new(groups(), 30)
  list.set_collapsed(5, true)
  list.measure(5, 500)
  list.scroll_to_row(5, -100)
  list.measure(5, 15)
  expect list.screen() == "10@0 11@10 12@20" and list.frame().anchor == 10
}

test "scrolling to a hidden row shows its heading" {
  var list = ScrollList.new(groups(), 30)
  list.set_collapsed(50, true)
  list.scroll_to_row(53, 0)
  expect list.screen() == "50@0 55@10 56@20" and list.frame().anchor == 50
}

test "only a heading can be collapsed" {
  var list = ScrollList.new(groups(), 30)
  expect list.set_collapsed(1, true) fails :not_a_heading(1)
  expect list.set_collapsed(100, true) fails :no_such_row(100)
  expect list.scroll_to_row(100, 0) fails :no_such_row(100)
}

test "the top row's heading is pinned, until the next one pushes it out" {
  var list = scrolled_to(groups(), 7)
  expect pinned(list) == "5@0"

  list.scroll_by(20)
  expect pinned(list) == "5@0"
  list.scroll_by(9)
  expect pinned(list) == "5@-9"
  list.scroll_by(1)
  expect pinned(list) == "10@0"
}

test "a collapsed heading scrolls away like any other row" {
  var list = ScrollList.new(groups(), 30)
  list.set_collapsed(0, true)
  list.scroll_by(4)
  expect list.screen() == "0@-4 5@6 6@16 7@26" and pinned(list) == "0@-4"
}

test "a collapsed heading that's taller than the viewport scrolls away like any other row" {
  var list = ScrollList.new(groups(), 30)
  list.measure(0, 100)
  list.set_collapsed(0, true)
  list.scroll_by(70)
  expect list.screen() == "0@-70" and pinned(list) == "0@-70"

  list.scroll_by(1)
  expect list.screen() == "0@-71 5@29" and pinned(list) == "0@-71"
}

test "nothing is pinned above the first heading" {
  expect pinned(ScrollList.new(sketch(each("", "...", ".H.")), 30)) is none
}

test "dragging the thumb scrolls the list" {
  var list = ScrollList.new(items(100, 10), 30, min_thumb: 10)
  list.drag_thumb(10)
  expect list.screen() == "48@-5 49@5 50@15 51@25" and list.frame().anchor == 49
  expect list.frame().thumb == Thumb { top: 10, length: 10 }
}

test "a drag to either end stays there while the other rows in view are measured" {
  var list = ScrollList.new(items(100, 10), 30)
  list.drag_thumb(1000)
  list.measure(97, 50)
  list.measure(98, 50)
  expect list.screen() == "98@-30 99@20"

  list.drag_thumb(-1000)
  list.measure(0, 25)
  expect list.screen() == "0@0 1@25"
}

test "a drag to the end anchors the last row, even if the list was already there" {
  var list = ScrollList.new(items(100, 10), 30)
  list.scroll_by(each(970, 10_000))
  list.drag_thumb(1000)
  list.measure(97, 50)
  list.measure(98, 50)
  expect list.screen() == "98@-30 99@20"
}

test "a drag to the end shows all of a last row that's taller than its estimate" {
  var list = ScrollList.new(items(100, 10), 30)
  list.drag_thumb(1000)
  list.measure(99, 25)
  expect list.screen() == "98@-5 99@5"
}

test "a drag to the top anchors the first row, even if the list was already there" {
  var list = scrolled_to(items(100, 10), 50)
  list.scroll_by(each(-500, -10_000))
  list.drag_thumb(0)
  list.measure(0, 25)
  expect list.screen() == "0@0 1@25"
}

test "taking hold of the thumb keeps the anchor" {
  var list = ScrollList.new(items(100, 10), 30, min_thumb: 10)
  list.scroll_to_row(51, 20)
  list.drag_thumb(10)
  expect list.screen() == "49@0 50@10 51@20" and list.frame().anchor == 51
}

test "taking hold of the thumb near the top of a long list keeps the reader's place" {
  var list = ScrollList.new(items(1_000_000, 20), 600)
  list.scroll_to_row(1500, 0)
  expect list.frame().thumb?.top == 1

  list.drag_thumb(1)
  expect list.frame().offset == 30_000 and list.frame().anchor == 1500

  list.drag_thumb(0)
  expect list.frame().offset == 0 and list.frame().thumb?.top == 0
  list.drag_thumb(1)
  expect list.frame().offset == 34_246
  list.drag_thumb(2)
  expect list.frame().offset == 68_492
}

test "a thumb with one pixel to travel takes the list to the end that it's dragged to" {
  var list = thousand_rows()
  list.scroll_to_row(500, 0)
  list.resize(17)
  expect list.frame().thumb == Thumb { top: 0, length: 16 }
  list.drag_thumb(0)
  expect offset(list) == 0

  list.scroll_to_row(500, 0)
  list.drag_thumb(1)
  expect anchor(list) == "999@-3" and offset(list) == 20_183
}

test "a fling to the top stays there once the screen is measured" {
  var list = ScrollList.new(items(1000, 20), 600)
  list.scroll_to_row(500, 0)
  list.scroll_by(each(-1_000_000, -10_001, Int.min_value()))
  _ = measure_frame(edit list, _ => 35)
  expect top_row(list) == "0@0" and anchor(list) == "0@0"
}

test "a fling to the end stays there once the screen is measured" {
  var list = ScrollList.new(items(1000, 20), 600)
  list.scroll_by(each(1_000_000, 19_401, Int.max_value()))
  _ = measure_frame(edit list, _ => 35)
  expect top_row(list) == "982@-30" and anchor(list) == "999@565"
}

test "a fling needs to move only a screen, if that leaves no row in view" {
  var list = ScrollList.new(items(1000, 20), 600)
  list.scroll_to_row(30, 0)
  list.scroll_by(-601)
  _ = measure_frame(edit list, _ => 35)
  expect top_row(list) == "0@0" and anchor(list) == "0@0"
}

test "a scroll that lands exactly on the top isn't held there" {
  from = each(30, 500)
  var list = ScrollList.new(items(1000, 20), 600)
  list.scroll_to_row(from, 0)
  list.scroll_by(-20 * from)
  _ = measure_frame(edit list, _ => 35)
  expect top_row(list) == "12@-30" and anchor(list) == "29@565"
}

test "a scroll that lands exactly on the end isn't held there" {
  var list = ScrollList.new(items(1000, 20), 600)
  list.scroll_by(19_400)
  _ = measure_frame(edit list, _ => 35)
  expect top_row(list) == "970@0" and anchor(list) == "970@0"
}

test "a scroll that's cut short with rows still in view isn't held at the top" {
  var list = ScrollList.new(items(1000, 20), 600)
  list.scroll_to_row(10, 0)
  for index in 10..40 { list.measure(index, 20) }

  list.scroll_by(-1_000_000)
  _ = measure_frame(edit list, _ => 35)
  expect top_row(list) == "4@-10" and anchor(list) == "10@200"
}

test "a scroll that's cut short isn't a fling if a different part of a tall row stays in view" {
  var list = ScrollList.new(items(1, 20) + items(1, 1000) + items(2, 20), 100)
  list.scroll_to_row(1, -400)
  list.scroll_by(-1_000_000)
  expect top_row(list) == "0@0" and anchor(list) == "1@20"

  list.scroll_by(1_000_000)
  expect top_row(list) == "1@-940" and anchor(list) == "2@60"
}
