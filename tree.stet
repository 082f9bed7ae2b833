// A list of rows that knows its running heights. It's an AVL tree with short runs of rows as its
// leaves and a summary in each node, so a lookup or an edit takes logarithmic time.

import ./layout {
  Row, Summary, height_of, is_collapsed_after, is_hidden, last_heading_in, runs_add_up, top_of,
}

// A lookup scans one leaf, so larger leaves would save memory and cost time.
const max_leaf_size = 32

pub type Tree { pub readonly summary: Summary, depth: Size, shape: Shape }
  claim @summary.describes(rows_of(@shape))
  claim @depth <= @summary.count
  // The tree is balanced and its leaves are short, which is what keeps every call fast.
  claim match @shape {
    :leaf(rows) => @depth == 0 and rows.size <= max_leaf_size
    :fork(left, right) => @depth == max(left.depth, right.depth) + 1
      and -1 <= left.depth - right.depth <= 1
      and left.summary.count > 0
      and right.summary.count > 0
  }

type Shape = leaf(List<Row>) | fork(Tree, Tree)

spec fn rows_of(shape: Shape) -> [Row] {
  match shape {
    :leaf(rows) => rows
    :fork(left, right) => rows_of(left.shape) + rows_of(right.shape)
  }
}

pub spec fn Tree.list(self) -> [Row] { rows_of(@shape) }

// A row, and the distance from the top of the list to the top of it.
pub data Located { index: Size, top: Int, row: Row }

spec fn Located.covers(self, rows: [Row], y: Int, starts_collapsed: Bool) -> Bool {
  @index < rows.size
    and @row == rows[@index]
    and not (@row.kind is :item and is_collapsed_after(rows[..@index], starts_collapsed))
    and @top == height_of(rows[..@index], starts_collapsed)
    and @top <= y < @top + @row.height
}

pub fn Tree.of(rows: [Row]) -> Tree {
  claim result.list() == rows

  if rows.size <= max_leaf_size { return leaf(rows) }

  middle = rows.size / 2
  join(Tree.of(rows[..middle]), Tree.of(rows[middle..]))
}

pub fn Tree.count(self) -> Size { @summary.count }

pub fn Tree.height(self) -> Int { @summary.height(false) }

pub fn Tree.row(self, index: Size) -> Row {
  require index < @count()
  claim result == @list()[index]

  match @shape {
    :leaf(rows) => rows[index]
    :fork(left, right) => {
      if index < left.count() { left.row(index) } else { right.row(index - left.count()) }
    }
  }
}

// Returns the summary of the rows before `index`.
pub fn Tree.above(self, index: Size) -> Summary {
  require index <= @count()
  claim result.describes(@list()[..index])

  match @shape {
    :leaf(rows) => Summary.of(rows[..index])
    :fork(left, right) => {
      if index <= left.count() { return left.above(index) }

      proof runs_add_up(left.list(), right.list()[..index - left.count()])
      left.summary.followed_by(right.above(index - left.count()))
    }
  }
}

// Returns the distance from the top of the list to row `index`.
pub fn Tree.top(self, index: Size) -> Int {
  proved require index <= @count()
  claim result == top_of(@list(), index)

  @above(index).height(false)
}

// Returns the index of the heading whose collapse hides row `index`, or none if that row is shown.
pub fn Tree.hidden_by(self, index: Size) -> Size? {
  proved require index < @count()
  claim (result is not none) == is_hidden(@list(), index)
  claim if result is some(heading) { last_heading_in(@list()[..index]) == heading }

  if @row(index).kind is not :item { return none }

  heading = try @above(index).last_heading
  if heading.is_collapsed { heading.index } else { none }
}

// Returns the index of the first heading that's at or after `start`.
pub fn Tree.first_heading_from(self, start: Size) -> Size? {
  claim if result is some(index) {
    start <= index < @count() and @list()[index].kind is not :item
  }

  claim every index in start..(result else @count()) { @list()[index].kind is :item }

  if (try @summary.last_heading).index < start { return none }

  match @shape {
    :leaf(rows) => start + try rows[start..].find_where(row => row.kind is not :item)
    :fork(left, right) => {
      if left.first_heading_from(start) is some(index) { return index }

      left.count() + try right.first_heading_from(max(start - left.count(), 0))
    }
  }
}

// Returns the row that covers pixel `y`, which is never a hidden one.
pub fn Tree.row_at(self, y: Int, starts_collapsed: Bool = false) -> Located {
  require 0 <= y < @summary.height(starts_collapsed)
  claim result.covers(@list(), y, starts_collapsed)

  match @shape {
    :leaf(rows) => scan_for(rows, y, starts_collapsed)
    :fork(left, right) => {
      left_height = left.summary.height(starts_collapsed)
      if y < left_height { return left.row_at(y, starts_collapsed) }

      proof runs_add_up(left.list(), right.list())
      found = right.row_at(y - left_height, left.summary.ends_collapsed(starts_collapsed))
      proof runs_add_up(left.list(), right.list()[..found.index])
      Located { ..found, index: left.count() + found.index, top: left_height + found.top }
    }
  }
}

fn scan_for(rows: [Row], y: Int, starts_collapsed: Bool) -> Located {
  proved require 0 <= y < height_of(rows, starts_collapsed) and rows.size <= max_leaf_size
  claim result.covers(rows, y, starts_collapsed)
  claim never panics

  var top = 0, is_collapsed = starts_collapsed
  for index, row in rows {
    invariant top == height_of(rows[..index], starts_collapsed) and top <= y
    invariant is_collapsed == is_collapsed_after(rows[..index], starts_collapsed)

    summary = Summary.of_row(row)
    bottom = top + summary.height(is_collapsed)
    if y < bottom { return Located { index, top, row } }

    top = bottom
    is_collapsed = summary.ends_collapsed(is_collapsed)
  }

  panic("a leaf is as tall as its summary says")
}

pub fn Tree.put(edit self, index: Size, row: Row) {
  proved require index < @count()
  claim @list() == (old self).list().with_item_at(index, row)

  @splice(index, index + 1, [row])
}

// Replaces the rows in `start..end` with `added`.
pub fn Tree.splice(edit self, start: Size, end: Size, added: [Row]) {
  require start <= end <= @count()
  claim @list() == (old self).list()[..start] + added + (old self).list()[end..]

  self = spliced(replace(edit self, leaf([])), start, end, added)
}

fn spliced(take tree: Tree, start: Size, end: Size, added: [Row]) -> Tree {
  proved require start <= end <= tree.count()
  claim result.list() == tree.list()[..start] + added + tree.list()[end..]

  if start == 0 and end == tree.count() { return Tree.of(added) }

  match take tree.shape {
    :leaf(rows) => Tree.of(rows[..start] + added + rows[end..])
    :fork(left, right) => {
      middle = left.count()
      if end <= middle {
        join(spliced(left, start, end, added), right)
      } else if start >= middle {
        join(left, spliced(right, start - middle, end - middle, added))
      } else {
        join(spliced(left, start, middle, added), spliced(right, 0, end - middle, []))
      }
    }
  }
}

// Makes one balanced tree of two, whatever their depths.
fn join(take left: Tree, take right: Tree) -> Tree {
  claim result.list() == left.list() + right.list()
  claim 0 <= result.depth - max(left.depth, right.depth) <= 1

  if left.count() == 0 { return right }
  if right.count() == 0 { return left }

  if left.depth > right.depth + 1 {
    (outer, inner) = children(left)
    return rebalanced(outer, join(inner, right))
  }

  if right.depth > left.depth + 1 {
    (inner, outer) = children(right)
    return rebalanced(join(left, inner), outer)
  }

  // Leaves that removals have thinned out are merged, to give their memory back.
  if left.count() + right.count() <= max_leaf_size {
    if left.shape is :leaf(first) and right.shape is :leaf(second) { return leaf(first + second) }
  }

  fork(left, right)
}

// Makes one balanced tree of two whose depths differ by at most 2.
fn rebalanced(take left: Tree, take right: Tree) -> Tree {
  spec deepest = max((old left).depth, (old right).depth)

  proved require -2 <= left.depth - right.depth <= 2 and left.count() > 0 and right.count() > 0
  claim result.list() == left.list() + right.list()
  claim deepest <= result.depth <= deepest + 1
  claim if -1 <= left.depth - right.depth <= 1 { result.depth == deepest + 1 }

  if left.depth > right.depth + 1 {
    (outer, inner) = children(left)
    if inner.depth <= outer.depth { return fork(outer, fork(inner, right)) }

    (first, second) = children(inner)
    return fork(fork(outer, first), fork(second, right))
  }

  if right.depth > left.depth + 1 {
    (inner, outer) = children(right)
    if inner.depth <= outer.depth { return fork(fork(left, inner), outer) }

    (first, second) = children(inner)
    return fork(fork(left, first), fork(second, outer))
  }

  fork(left, right)
}

fn children(take tree: Tree) -> (Tree, Tree) {
  proved require tree.depth > 0
  claim never panics

  :fork(left, right) = take tree.shape else panic("a tree that's deeper than another is a fork")
  (left, right)
}

fn leaf(take rows: List<Row>) -> Tree {
  proved require rows.size <= max_leaf_size

  Tree { summary: Summary.of(rows), depth: 0, shape: :leaf(rows) }
}

fn fork(take left: Tree, take right: Tree) -> Tree {
  proved require -1 <= left.depth - right.depth <= 1 and left.count() > 0 and right.count() > 0
  claim result.list() == left.list() + right.list()
  claim result.depth == max(left.depth, right.depth) + 1

  proof runs_add_up(left.list(), right.list())
  Tree {
    summary: left.summary.followed_by(right.summary),
    depth: max(left.depth, right.depth) + 1,
    shape: :fork(left, right),
  }
}
