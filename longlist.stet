// The scroll model of a long list, for a viewer that draws only the rows on screen.

import ./layout { Height, Row }
import ./tree { Tree }
import ./view { PlacedRow, max_offset, rows_in_view }

// A row that hasn't been drawn yet. A heading starts a group, which is open at first.
pub data NewRow { estimate: Height, is_heading: Bool }

// All that a viewer needs in order to draw the list.
pub data Frame {
  // The rows that are at least partly in view, from top to bottom.
  rows: List<PlacedRow>,
  // How many pixels of the list are above the viewport.
  offset: Int,
  // The height of all the rows that aren't hidden.
  total_height: Int,
}

// A list of rows, and the reader's place in it.
pub type ScrollList { rows: Tree, viewport: Height, offset: Int }

// Makes a list that's scrolled to its top, in a viewport that's `viewport` pixels tall.
export fn ScrollList.new(rows: [NewRow], viewport: Height) -> ScrollList {
  ScrollList { rows: Tree.of(rows.map(estimated)), viewport, offset: 0 }
}

fn estimated(row: NewRow) -> Row {
  Row {
    height: row.estimate,
    kind: if row.is_heading { :open_heading } else { :item },
    is_measured: false,
  }
}

// Returns the number of rows, including hidden ones.
export fn ScrollList.count(self) -> Size { @rows.count() }

// Returns what to draw.
export fn ScrollList.frame(self) -> Frame {
  Frame {
    rows: rows_in_view(@rows, @viewport, @offset),
    offset: @offset,
    total_height: @rows.height(),
  }
}

// Scrolls down, or up if `pixels` is negative, and stops at the end of the list.
export fn ScrollList.scroll_by(edit self, pixels: Int) {
  @offset += pixels.clamp(-@offset, max_offset(@rows, @viewport) - @offset)
}
