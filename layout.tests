fn row(kind: Kind, height: Height) -> Row { Row { height, kind, is_measured: false } }

test "a collapsed group counts only its heading" {
  summary = Summary.of([
    row(:item, 1),
    row(:collapsed_heading, 2),
    row(:item, 4),
    row(:open_heading, 8),
    row(:item, 16),
  ])

  expect summary.count == 5
  expect summary.height(false) == 27
  expect summary.height(true) == 26
  expect summary.last_heading == Heading { index: 3, is_collapsed: false }
}

test "a run with no heading leaves its group as it was" {
  summary = Summary.of([row(:item, 5)])
  expect summary.ends_collapsed(true) and not summary.ends_collapsed(false)
}

test "a summary is the same wherever the run is cut" (first: List<Row>, second: List<Row>) {
  expect Summary.of(first).followed_by(Summary.of(second)) == Summary.of(first + second)
}
