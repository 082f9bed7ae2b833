// Lists for the tests to start from, and short ways to read their frames.

import random
import ../longlist { Frame, NewRow, ScrollList }
import ../view { PlacedRow }

// Rows 0, 50, 100 and so on are headings of 30, and the rest are items of 20.
pub fn thousand_rows() -> ScrollList {
  rows = List<NewRow>.filled_by(1000, index => {
    NewRow { estimate: if index % 50 == 0 { 30 } else { 20 }, is_heading: index % 50 == 0 }
  })

  ScrollList.new(rows, 200, 16)
}

pub fn items(count: Size, estimate: u32 = 20) -> List<NewRow> {
  List.filled(count, NewRow { estimate, is_heading: false })
}

pub type Pixels = u32 where 1 <= it <= 60

// Returns each row's estimate, and whether it's a heading.
pub fn random_rows(edit rng: random.Rng, count: Size) -> List<(Pixels, Bool)> {
  List<(Pixels, Bool)>.filled_by(count, _ => (u32(rng.between(1, 60)), rng.chance(0.1)))
}

pub fn new_rows(rows: [(Pixels, Bool)]) -> List<NewRow> {
  rows.map(((estimate, is_heading)) => NewRow { estimate, is_heading })
}

// Returns the rows in view, and then the pinned heading.
pub fn drawn_rows(frame: Frame) -> List<PlacedRow> {
  if frame.pinned is some(heading) { frame.rows + [heading] } else { frame.rows }
}

pub fn first_estimate(frame: Frame) -> PlacedRow? {
  drawn_rows(frame).first_where(row => not row.is_measured)
}

// Measures a row of each new frame until `pick` finds none, and returns that frame. By default it
// does as a viewer would, and goes on until nothing that's drawn is an estimate.
pub fn measure_frame(
  edit list: ScrollList,
  true_height: fn(Size) -> u32,
  pick: fn(Frame) -> PlacedRow? = first_estimate,
) -> Frame {
  loop {
    frame = list.frame()
    row = pick(frame) else return frame
    list.measure(row.index, true_height(row.index))
  }
}

// Writes a row as "index@top", or just its index if it's out of view.
fn position(list: ScrollList, row: Size?) -> Text {
  index = row else return "none"
  placed = list.frame().rows.first_where(other => other.index == index) else return "{index}"
  "{index}@{placed.top}"
}

pub fn cursor(list: ScrollList) -> Text { position(list, list.frame().cursor) }

pub fn anchor(list: ScrollList) -> Text { position(list, list.frame().anchor) }

pub fn top_row(list: ScrollList) -> Text { position(list, list.frame().rows.first()?.index) }

pub fn pinned(list: ScrollList) -> Text? { list.frame().pinned.map(row => "{row.index}@{row.top}") }

pub fn offset(list: ScrollList) -> Int { list.frame().offset }

// The pinned heading is drawn over some of `row`.
fn is_covered(frame: Frame, row: PlacedRow) -> Bool {
  pinned = frame.pinned else return false
  pinned.index != row.index and pinned.top + pinned.height > row.top
}

// All of the row can be read, or else it's too tall for that, and fills the viewport.
pub fn is_seen(frame: Frame, row: PlacedRow, viewport: Int) -> Bool {
  if row.height > viewport { return row.top <= 0 and row.top + row.height >= viewport }

  row.top >= 0 and row.top + row.height <= viewport and not is_covered(frame, row)
}

pub fn expect_cursor_seen(frame: Frame, viewport: Int) {
  expect frame.rows.any(row => row.index == frame.cursor and is_seen(frame, row, viewport))
}
