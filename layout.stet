// Rows, and the summary of a run of them from which running heights are worked out.

// A height in whole pixels. It's never 0, since such a row would never be drawn or measured.
pub type Height = u32 where it >= 1

// A group is a heading and the items up to the next heading.
pub type Kind = item | open_heading | collapsed_heading

pub data Row { height: Height, kind: Kind, is_measured: Bool }

pub data Heading { index: Size, is_collapsed: Bool }

// What the rest of the list needs to know about a run of rows. The items before the run's first
// heading belong to an earlier group, so it has a height for either state of that group. That's why
// collapsing a group only has to change its heading, however many items it has.
pub data Summary {
  count: Size = 0,
  height_if_open: Int = 0,
  height_if_collapsed: Int = 0,
  last_heading: Heading? = none,
}

pub fn Summary.of_row(row: Row) -> Summary {
  height = Int(row.height)
  if row.kind is :item { return Summary { count: 1, height_if_open: height } }

  last_heading = Heading { index: 0, is_collapsed: row.kind is :collapsed_heading }
  Summary { count: 1, height_if_open: height, height_if_collapsed: height, last_heading }
}

pub fn Summary.of(rows: [Row]) -> Summary {
  var summary = Summary {}
  for row in rows { summary = summary.followed_by(Summary.of_row(row)) }
  summary
}

// Returns the summary of this run and the next one together.
pub fn Summary.followed_by(self, next: Summary) -> Summary {
  Summary {
    count: @count + next.count,
    height_if_open: @height_if_open + next.height(@ends_collapsed(false)),
    height_if_collapsed: @height_if_collapsed + next.height(@ends_collapsed(true)),
    last_heading: match next.last_heading {
      some(heading) => Heading { ..heading, index: @count + heading.index }
      none => @last_heading
    },
  }
}

pub fn Summary.height(self, starts_collapsed: Bool) -> Int {
  if starts_collapsed { @height_if_collapsed } else { @height_if_open }
}

// Returns whether an item that came straight after this run would be hidden.
pub fn Summary.ends_collapsed(self, starts_collapsed: Bool) -> Bool {
  @last_heading?.is_collapsed else starts_collapsed
}
