import random
import ./layout { Kind }

// Returns the tree's rows, and expects each node on the way to be balanced and up to date.
fn Tree.checked_rows(self) -> List<Row> {
  rows = match @shape {
    :leaf(own) => {
      expect @depth == 0 and own.size <= max_leaf_size
      copy own
    }
    :fork(left, right) => {
      expect left.count() > 0 and right.count() > 0
      expect (left.depth - right.depth).abs() <= 1 and @depth == max(left.depth, right.depth) + 1
      left.checked_rows() + right.checked_rows()
    }
  }

  expect @summary == Summary.of(rows)
  rows
}

fn random_rows(edit rng: random.Rng, count: Size) -> List<Row> {
  List.filled_by(count, _ => {
    kind: Kind = match rng.below(40) {
      0 => :open_heading
      1 => :collapsed_heading
      else => :item
    }

    Row { height: u32(rng.between(1, 50)), kind, is_measured: false }
  })
}

test "splices of any size match a plain list, and keep the tree balanced" {
  var rng = random.new(each(1, 2, 3, 4)), tree = Tree.of([]), model = List<Row>()
  for _ in 0..150 {
    start = rng.between(0, model.size)
    end = rng.between(start, min(start + (1 << rng.below(11)), model.size))
    added = random_rows(edit rng, rng.below(1 << rng.below(10)))

    tree.splice(start, end, added)
    model.replace_range(start, end, added)
    expect tree.checked_rows() == model
  }
}

test "rows that are added one at a time at an end keep the tree balanced" {
  is_appending = each(true, false)
  var rng = random.new(1), tree = Tree.of([])
  for count in 0..1000 {
    at = if is_appending { count } else { 0 }
    tree.splice(at, at, random_rows(edit rng, 1))
  }

  expect tree.checked_rows().size == 1000
}

test "leaves are merged as they're thinned out" {
  var rng = random.new(1)
  var tree = Tree.of(random_rows(edit rng, 16 * max_leaf_size))
  for kept in 1..=16 { tree.splice(kept, kept + max_leaf_size - 1, []) }

  expect tree.checked_rows().size == 16 and tree.depth == 0
}

test "lookups match a walk down the list" {
  var rng = random.new(each(1, 2, 3))
  rows = random_rows(edit rng, 500)
  tree = Tree.of(rows)

  var top = 0, is_collapsed = false
  for index, row in rows {
    expect tree.row(index) == row
    expect tree.above(index) == Summary.of(rows[..index])

    if row.kind is not :item { is_collapsed = row.kind is :collapsed_heading }
    if row.kind is :item and is_collapsed { continue }

    expect tree.row_at(top) == Located { index, top, row }
    expect tree.row_at(top + row.height - 1) == Located { index, top, row }
    top += row.height
  }

  expect tree.height() == top
}
