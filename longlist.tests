// Makes rows from a sketch such as "H..H.", where H is a heading. Each is estimated at 10 pixels.
fn sketch(text: Str) -> List<NewRow> {
  text.bytes.map(letter => NewRow { estimate: 10, is_heading: letter == 'H' })
}

fn items(count: Size) -> List<NewRow> { sketch(".".repeat(count)) }

// Writes each row in view as "index@top".
fn ScrollList.screen(self) -> Text { @frame().rows.map(row => "{row.index}@{row.top}").join(" ") }

test "a frame has each row that's at least partly in view" {
  var list = ScrollList.new(items(100), 30)
  expect list.screen() == "0@0 1@10 2@20"

  list.scroll_by(15)
  expect list.screen() == "1@-5 2@5 3@15 4@25"
  expect list.frame().offset == 15 and list.frame().total_height == 1000
}

test "scrolling stops at the ends" {
  var list = ScrollList.new(items(100), 25)
  list.scroll_by(1)
  list.scroll_by(Int.max_value())
  expect list.screen() == "97@-5 98@5 99@15"

  list.scroll_by(Int.min_value())
  expect list.screen() == "0@0 1@10 2@20"
}

test "a list that fits in the viewport doesn't scroll" {
  var list = ScrollList.new(items(2), 25)
  list.scroll_by(5)
  expect list.screen() == "0@0 1@10"
}

test "an empty list has an empty frame" {
  var list = ScrollList.new([], 25)
  list.scroll_by(5)
  expect list.screen() == "" and list.count() == 0
}
