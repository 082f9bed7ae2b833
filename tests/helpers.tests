// The list that the examples start from, and short ways to read its frame.

import ../longlist { NewRow, ScrollList }

// Rows 0, 50, 100 and so on are headings of 30, and the rest are items of 20.
pub fn thousand_rows() -> ScrollList {
  rows = List<NewRow>.filled_by(1000, index => {
    NewRow { estimate: if index % 50 == 0 { 30 } else { 20 }, is_heading: index % 50 == 0 }
  })

  ScrollList.new(rows, 200, 16)
}

pub fn items(count: Size) -> List<NewRow> {
  List.filled(count, NewRow { estimate: 20, is_heading: false })
}

// Writes a row as "index@top", or just its index if it's out of view.
fn position(list: ScrollList, row: Size?) -> Text {
  index = row else return "none"
  placed = list.frame().rows.first_where(other => other.index == index) else return "{index}"
  "{index}@{placed.top}"
}

pub fn cursor(list: ScrollList) -> Text { position(list, list.frame().cursor) }

pub fn anchor(list: ScrollList) -> Text { position(list, list.frame().anchor) }

pub fn pinned(list: ScrollList) -> Text? { list.frame().pinned.map(row => "{row.index}@{row.top}") }

pub fn offset(list: ScrollList) -> Int { list.frame().offset }
