// Rows, and the summary of a run of them from which running heights are worked out.

// A height in whole pixels. It's never 0, since such a row would never be drawn or measured.
pub type Height = u32 where it >= 1

// A group is a heading and the items up to the next heading.
pub type Kind = item | open_heading | collapsed_heading

pub data Row { height: Height, kind: Kind, is_measured: Bool }

// The spec functions say how a list is laid out, one row at a time, and the claims in every module
// are stated in them. `starts_collapsed` is whether the run begins inside a collapsed group.

pub spec fn last_heading_in(rows: [Row]) -> Int? {
  claim if result is some(index) { 0 <= index < rows.size and rows[index].kind is not :item }
  claim every index in 0..rows.size {
    if index > (result else -1) { rows[index].kind is :item }
  }

  last = rows.last() else return none
  if last.kind is :item { last_heading_in(rows[..rows.size - 1]) } else { rows.size - 1 }
}

pub spec fn is_collapsed_after(rows: [Row], starts_collapsed: Bool) -> Bool {
  index = last_heading_in(rows) else return starts_collapsed
  rows[index].kind is :collapsed_heading
}

pub spec fn height_of(rows: [Row], starts_collapsed: Bool) -> Int {
  claim 0 <= result <= rows.size * u32.max_value()

  last = rows.last() else return 0
  above = rows[..rows.size - 1]
  is_left_out = last.kind is :item and is_collapsed_after(above, starts_collapsed)
  height_of(above, starts_collapsed) + if is_left_out { 0 } else { Int(last.height) }
}

pub spec fn top_of(rows: [Row], index: Int) -> Int { height_of(rows[..index], false) }

pub spec fn is_hidden(rows: [Row], index: Int) -> Bool {
  rows[index].kind is :item and is_collapsed_after(rows[..index], false)
}

// Row `index` is the first from `start` on that isn't hidden.
pub spec fn is_first_shown(rows: [Row], start: Int, index: Int) -> Bool {
  not is_hidden(rows, index) and every skipped in start..index { is_hidden(rows, skipped) }
}

pub spec fn is_last_shown(rows: [Row], index: Int) -> Bool {
  not is_hidden(rows, index) and every later in index + 1..rows.size { is_hidden(rows, later) }
}

pub data Heading { index: Size, is_collapsed: Bool }

// What the rest of the list needs to know about a run of rows. The items before the run's first
// heading belong to an earlier group, so it has a height for either state of that group. That's why
// collapsing a group only has to change its heading, however many items it has.
pub data Summary {
  count: Size = 0,
  height_if_open: Int = 0,
  height_if_collapsed: Int = 0,
  last_heading: Heading? = none,
}

pub spec fn Summary.describes(self, rows: [Row]) -> Bool {
  @count == rows.size
    and @height_if_open == height_of(rows, false)
    and @height_if_collapsed == height_of(rows, true)
    and match @last_heading {
      some(heading) => {
        last_heading_in(rows) == heading.index
          and heading.is_collapsed == is_collapsed_after(rows, false)
      }
      none => last_heading_in(rows) is none
    }
}

pub fn Summary.of_row(row: Row) -> Summary {
  claim result.describes([row])

  height = Int(row.height)
  if row.kind is :item { return Summary { count: 1, height_if_open: height } }

  last_heading = Heading { index: 0, is_collapsed: row.kind is :collapsed_heading }
  Summary { count: 1, height_if_open: height, height_if_collapsed: height, last_heading }
}

pub fn Summary.of(rows: [Row]) -> Summary {
  claim result.describes(rows)

  var summary = Summary {}
  for row in rows { summary = summary.followed_by(Summary.of_row(row)) }

  summary
}

// Returns the summary of this run and the next one together.
pub fn Summary.followed_by(self, next: Summary) -> Summary {
  proved require @is_possible() and next.is_possible()

  count = @count + next.count
  added_if_open = next.height(@ends_collapsed(false))
  added_if_collapsed = next.height(@ends_collapsed(true))
  Summary {
    count: Size.of(count) else too_large(count),
    height_if_open: @height_if_open.checked_add(added_if_open) else too_large(count),
    height_if_collapsed: @height_if_collapsed.checked_add(added_if_collapsed) else too_large(count),
    last_heading: match next.last_heading {
      some(heading) => Heading { ..heading, index: @count + heading.index }
      none => @last_heading
    },
  }
}

// The one panic that the library allows itself. It takes over two billion rows to get here.
pub fn too_large(count: Int) -> never {
  proved require count > 1 << 31

  panic("a run of {count} rows is too large for its height to be added up")
}

// Some run of rows could have this summary.
spec fn Summary.is_possible(self) -> Bool {
  0 <= @height_if_open <= @count * u32.max_value()
    and 0 <= @height_if_collapsed <= @count * u32.max_value()
    and (@last_heading?.index else -1) < @count
}

pub fn Summary.height(self, starts_collapsed: Bool) -> Int {
  if starts_collapsed { @height_if_collapsed } else { @height_if_open }
}

// Returns whether an item that came straight after this run would be hidden.
pub fn Summary.ends_collapsed(self, starts_collapsed: Bool) -> Bool {
  @last_heading?.is_collapsed else starts_collapsed
}

pub proof fn runs_add_up(first: [Row], second: [Row]) {
  spec both = first + second

  claim last_heading_in(both) == match last_heading_in(second) {
    some(index) => first.size + index
    none => last_heading_in(first)
  }

  claim every starts_collapsed: Bool {
    spec between = is_collapsed_after(first, starts_collapsed)
    is_collapsed_after(both, starts_collapsed) == is_collapsed_after(second, between)
      and height_of(both, starts_collapsed)
        == height_of(first, starts_collapsed) + height_of(second, between)
  }

  if second.size > 0 { runs_add_up(first, second[..second.size - 1]) }
}

// Each row that's shown ends at or above the top of any later row.
pub proof fn tops_rise(rows: [Row], index: Int, later: Int) {
  about top_of(rows, index), top_of(rows, later)

  require 0 <= index < later <= rows.size
  decreases later

  spec bottom = top_of(rows, index)
    + if is_hidden(rows, index) { 0 } else { Int(rows[index].height) }
  claim if later == index + 1 {
    bottom == top_of(rows, later)
  } else {
    bottom <= top_of(rows, later)
  }

  if later > index + 1 { tops_rise(rows, index, later - 1) }
}

// The first row is always shown, so only an empty list has no height.
pub proof fn ends_of_list(rows: [Row]) {
  claim top_of(rows, 0) == 0 and top_of(rows, rows.size) == height_of(rows, false)
  claim (height_of(rows, false) == 0) == rows.is_empty()
}

// What's above a row that's shown makes no difference to the height from there to the end.
pub proof fn same_height_from(rows: [Row], index: Size, others: [Row], other: Size) {
  claim if index < rows.size and other < others.size and rows[index..] == others[other..] {
    is_hidden(rows, index)
      or is_hidden(others, other)
      or height_of(rows, false) - top_of(rows, index)
        == height_of(others, false) - top_of(others, other)
  }
}

// Replacing row `index` with `measured` leaves row `other` in its group. It moves that row by the
// change in height if it's further down, and otherwise not at all.
pub spec fn is_shifted(rows: [Row], index: Int, measured: Row, other: Int) -> Bool {
  after = rows.with_item_at(index, measured)
  growth = if is_hidden(rows, index) { 0 } else { Int(measured.height) - rows[index].height }
  last_heading_in(after[..other]) == last_heading_in(rows[..other])
    and top_of(after, other) == top_of(rows, other) + if other > index { growth } else { 0 }
}

// A change to one row's height moves all the rows below it together, and no other row.
pub proof fn measuring_shifts_rows_below(rows: [Row], index: Int, measured: Row, other: Int) {
  require 0 <= index < rows.size and 0 <= other <= rows.size and measured.kind == rows[index].kind
  decreases other

  claim is_shifted(rows, index, measured, other)

  if other > 0 {
    measuring_shifts_rows_below(rows, index, measured, other - 1)
  }
}
