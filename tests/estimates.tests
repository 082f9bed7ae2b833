// Scrolling and paging through random lists whose estimates are wrong, judged only by what the
// frames show and by the rows' true heights.

import random
import ../longlist { Frame, NewRow, ScrollList }
import ../view { PlacedRow }
import ./helpers {
  Pixels, drawn_rows, expect_cursor_seen, is_seen, measure_frame, new_rows, random_rows,
}

// Returns how far down the list a frame is, by the rows' true heights.
fn true_offset(frame: Frame, heights: [Pixels]) -> Int {
  heights[..frame.rows[0].index].sum(height => Int(height)) - frame.rows[0].top
}

// This leaves out the pinned heading, so that a scroll up can uncover a heading that's an estimate.
fn first_estimate_in_view(frame: Frame) -> PlacedRow? {
  frame.rows.first_where(row => not row.is_measured)
}

// This knows nothing of anchors or estimates. It only asks where the true heights put the screen.
test "a scroll of up to a screen moves by the distance asked, however wrong the estimates are" {
  var rng = random.new(each(0..200))
  viewport = u32(rng.between(1, 30))
  rows = new_rows(random_rows(edit rng, 1000))
  heights = List<Pixels>.filled_by(rows.size, _ => u32(rng.between(1, 1 + rng.below(60))))

  var list = ScrollList.new(rows, viewport)
  list.scroll_to_row(500, 0)
  var before = measure_frame(edit list, index => heights[index], first_estimate_in_view)
  for _ in 0..15 {
    distance = if rng.chance(0.5) { Int(viewport) } else { rng.between(0, viewport) }
    pixels = if rng.chance(0.7) { -distance } else { distance }
    list.scroll_by(pixels)
    after = measure_frame(edit list, index => heights[index], first_estimate_in_view)
    expect true_offset(after, heights) == true_offset(before, heights) + pixels
    before = after
  }
}

// Near an end, the room is what the estimates say. They're all too short here, so that measuring
// never takes any of it away.
test "near an end, a scroll moves by the distance asked or by all the room that there is" {
  var rng = random.new(each(0..200))
  viewport = u32(rng.between(1, 100))
  heights = random_rows(edit rng, 12).map(row => row.0)
  rows = heights.map(height => NewRow { estimate: u32(rng.between(1, height)), is_heading: false })

  var list = ScrollList.new(rows, viewport)
  list.scroll_to_row(rng.below(rows.size), 0)
  var before = measure_frame(edit list, index => heights[index])
  for _ in 0..15 {
    distance = if rng.chance(0.5) { Int(viewport) } else { rng.between(0, viewport) }
    pixels = if rng.chance(0.5) { -distance } else { distance }
    room_below = max(before.total_height - viewport - before.offset, 0)
    moved = pixels.clamp(-before.offset, room_below)
    list.scroll_by(pixels)
    after = measure_frame(edit list, index => heights[index])
    expect true_offset(after, heights) == true_offset(before, heights) + moved
    before = after
  }
}

test "a fling arrives at the true top or end, however wrong the estimates are" {
  var rng = random.new(each(0..200))
  viewport = u32(rng.between(1, 100))
  rows = new_rows(random_rows(edit rng, 500))
  heights = List<Pixels>.filled_by(rows.size, _ => u32(rng.between(1, 1 + rng.below(60))))

  // The rows in view here can't also be in view at an end.
  var list = ScrollList.new(rows, viewport)
  list.scroll_to_row(rng.between(200, 300), 0)
  before = measure_frame(edit list, index => heights[index])

  is_upward = each(true, false)
  excess = 1 << rng.below(20)
  room_below = before.total_height - viewport - before.offset
  list.scroll_by(if is_upward { -before.offset - excess } else { room_below + excess })

  true_end = heights.sum(height => Int(height)) - viewport
  after = measure_frame(edit list, index => heights[index])
  expect true_offset(after, heights) == if is_upward { 0 } else { true_end }
}

// Measures the frame's estimated rows in a random order.
fn measure_in_any_order(edit list: ScrollList, heights: [u32], edit rng: random.Rng) -> Frame {
  measure_frame(
    edit list,
    index => heights[index],
    frame => {
      rng.choice(drawn_rows(frame).filter(row => not row.is_measured))
    },
  )
}

// This knows nothing of where a page lands. Rows and headings are often taller than the viewport.
test "paging the cursor from one end shows every row that isn't hidden, and reaches the other" {
  var rng = random.new(each(0..200))
  viewport = u32(rng.between(1, 1 << rng.between(1, 8)))
  rows = new_rows(random_rows(edit rng, rng.between(1, 80)))
  heights = List<Pixels>.filled_by(rows.size, _ => u32(rng.between(1, 1 + rng.below(60))))

  var list = ScrollList.new(rows, viewport), shown = List<Int>(), is_collapsed = false
  for index, row in rows {
    if row.is_heading {
      is_collapsed = rng.chance(0.3)
      list.set_collapsed(index, is_collapsed)
    }

    if row.is_heading or not is_collapsed { shown.push(index) }
  }

  is_upward = each(true, false)
  goal = if is_upward { 0 } else { shown[shown.size - 1] }
  list.set_following(each(false, true))
  list.move_cursor(if is_upward { :last } else { :first })
  var seen = Set<Int>(), pages = 0
  loop {
    frame = measure_in_any_order(edit list, heights, edit rng)
    for row in frame.rows {
      if is_seen(frame, row, viewport) { seen.add(row.index) }
    }

    // Last and page down don't track the cursor while following, so the heading may cover its row.
    asked_for_end = if is_upward { pages == 0 } else { pages > 0 }
    if asked_for_end and frame.is_following {
      expect_cursor_seen(Frame { ..frame, pinned: none }, viewport)
      if is_upward { seen.add(shown[shown.size - 1]) }
    } else {
      expect_cursor_seen(frame, viewport)
    }

    if frame.cursor == goal { break }

    // A page up from the pinned heading can stay on that row, but only once.
    pages += 1
    expect pages <= 2 * shown.size
    list.move_cursor(if is_upward { :page_up } else { :page_down })
  }

  expect seen.keys().sorted() == shown
}

fn random_height(edit rng: random.Rng) -> u32 { u32(rng.between(1, 1 << rng.below(8))) }

// Measures each row that's drawn once, in a random order, even if it was measured before.
fn measure_all_again(edit list: ScrollList, heights: [u32], edit rng: random.Rng) -> Frame {
  var done = Set<Int>()
  measure_frame(
    edit list,
    index => heights[index],
    frame => {
      row = try rng.choice(drawn_rows(frame).filter(row => not done.has(row.index)))
      done.add(row.index)
      row
    },
  )
}

// This knows nothing of anchors. It only counts the lines of pixels that have been in view.
test "paging by a screen shows all of the text, though every measurement is out of date" {
  var rng = random.new(each(0..200))
  viewport = random_height(edit rng)
  rows = List<NewRow>.filled_by(rng.between(1, 40), _ => {
    NewRow { estimate: random_height(edit rng), is_heading: rng.chance(0.1) }
  })

  var list = ScrollList.new(rows, viewport)
  share_measured = each(0.5, 1.0)
  for index, row in rows {
    if rng.chance(share_measured) { list.measure(index, random_height(edit rng)) }
    if row.is_heading { list.set_collapsed(index, rng.chance(0.3)) }
  }

  is_upward = each(true, false)
  list.set_following(is_upward)
  if not is_upward { list.scroll_to_row(0, 0) }

  heights = rows.map(_ => random_height(edit rng))
  var seen = Set<(Int, Int)>()
  loop {
    frame = measure_all_again(edit list, heights, edit rng)
    seen_before = seen.size
    for row in frame.rows {
      for y in max(row.top, 0)..min(row.top + row.height, viewport) {
        seen.add((row.index, y - row.top))
      }
    }

    expect seen.size > seen_before
    room = if is_upward { frame.offset } else { frame.total_height - viewport - frame.offset }
    if room <= 0 { break }
    list.scroll_by(if is_upward { -Int(viewport) } else { viewport })
  }

  expect seen.size == list.frame().total_height
}
