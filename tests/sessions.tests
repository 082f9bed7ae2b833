// Gives a ScrollList and the plain model the same random calls, and compares them after each.

import random
import ../cursor { Move }
import ../longlist { ScrollList }
import ./agreement {
  Mistake, expect_agreement, expect_nothing_skipped, expect_place_kept, expect_refusal,
}
import ./helpers { Pixels, new_rows, random_rows }
import ./model { Model, min_thumb }

// A position is taken modulo the list's length.
type Step =
  | insert(u16, List<(Pixels, Bool)>)
  | remove(u16, u8)
  | measure(u16, Pixels)
  | measure_view(Pixels)
  | toggle(u16)
  | resize(Pixels)
  | scroll_by(i8)
  | scroll_to_row(u16, i8)
  | drag_thumb(i8)
  | put_cursor(u16)
  | move_cursor(Move)
  | clear_cursor
  | set_following(Bool)
  | mistake(Mistake)

// A list and its model, which are given the same calls.
data Session { list: ScrollList, model: Model }

fn Session.new(viewport: u32) -> Session {
  Session { list: ScrollList.new([], viewport, min_thumb), model: Model { viewport } }
}

// Takes a step in both the list and the model, and expects them to agree.
fn Session.take_step(edit self, step: Step) {
  count = @model.entries.size
  match step {
    :insert(at, rows) => @insert(Int(at) % (count + 1), rows)
    :remove(at, length) => @remove(Int(at) % (count + 1), length)
    :measure(_, _) | :toggle(_) | :scroll_to_row(_, _) | :put_cursor(_) if count == 0 => {}
    :measure(at, height) => @measure(Int(at) % count, height)
    :measure_view(height) => {
      for slot in @model.view() { @take_step(:measure(u16(slot.index), height)) }
    }
    :toggle(at) => @toggle_group_of(Int(at) % count)
    :resize(third) => @resize(3 * third)
    :scroll_by(pixels) => {
      @list.scroll_by(pixels)
      @model.scroll_by(pixels)
    }
    :scroll_to_row(at, y) => {
      @list.scroll_to_row(Int(at) % count, y)
      @model.scroll_to_row(Int(at) % count, y)
    }
    :drag_thumb(top) => @drag_thumb(top)
    :put_cursor(at) => {
      @list.put_cursor(Int(at) % count)
      @model.put_cursor(Int(at) % count)
    }
    :move_cursor(move) => {
      @list.move_cursor(move)
      @model.move_cursor(move)
    }
    :clear_cursor => {
      @list.clear_cursor()
      @model.clear_cursor()
    }
    :set_following(is_following) => {
      @list.set_following(is_following)
      @model.set_following(is_following)
    }
    :mistake(mistake) => expect_refusal(@model, edit @list, mistake)
  }

  @model.end_call()
  expect_agreement(@model, @list)
}

fn Session.insert(edit self, index: Size, rows: [(Pixels, Bool)]) {
  before = copy @model
  @list.insert(index, new_rows(rows))
  @model.insert(index, rows)
  expect_place_kept(@model, before, @list)
}

fn Session.remove(edit self, start: Size, length: Size) {
  before = copy @model
  end = min(start + length, before.entries.size)
  @list.remove(start, end)
  @model.remove(start, end)
  expect_place_kept(@model, before, @list)
}

fn Session.measure(edit self, index: Size, height: Pixels) {
  before = copy @model
  @list.measure(index, height)
  @model.measure(index, height)
  expect_place_kept(@model, before, @list)

  // Following may leave rows behind, but never because the anchor was measured.
  if index == before.anchor { expect_nothing_skipped(@model, before, @list) }
}

fn Session.toggle_group_of(edit self, index: Size) {
  before = copy @model
  heading = before.heading_of(index) else return
  is_collapsed = not before.entries[heading].is_collapsed
  @list.set_collapsed(heading, is_collapsed)
  @model.set_collapsed(heading, is_collapsed)
  expect_place_kept(@model, before, @list)
}

fn Session.resize(edit self, viewport: u32) {
  before = copy @model
  @list.resize(viewport)
  @model.resize(viewport)
  expect_place_kept(@model, before, @list)
}

fn Session.drag_thumb(edit self, top: Int) {
  @list.drag_thumb(top)
  @model.drag_thumb(top)
  if @list.frame().thumb is some(thumb) {
    expect thumb.top == top.clamp(0, @model.viewport - thumb.length)
  }
}

test "a short list agrees with the model" (viewport: Pixels, steps: List<Step>) {
  var session = Session.new(viewport)
  for step in steps { session.take_step(step) }
}

// Half of the steps land near the anchor, where a mistake would show.
fn random_position(edit rng: random.Rng, anchor: Int) -> u16 {
  u16(if rng.chance(0.5) { max(anchor + rng.between(-4, 4), 0) } else { rng.below(60_000) })
}

fn random_step(edit rng: random.Rng, anchor: Int) -> Step {
  at = random_position(edit rng, anchor)
  pixels = u32(rng.between(1, 60))
  distance = i8(rng.between(-127, 127))
  match rng.below(11) {
    0 => :insert(at, random_rows(edit rng, rng.below(1 << rng.below(7))))
    1 => :remove(at, u8(rng.below(1 << rng.below(7))))
    2 => :measure(at, pixels)
    3 => :toggle(at)
    4 => :resize(pixels)
    5 => :scroll_by(distance)
    6 => :scroll_to_row(at, distance)
    7 => :measure_view(pixels)
    8 => :scroll_by(distance / 8)
    9 => :mistake(random_mistake(edit rng, at, distance))
    else => :drag_thumb(distance)
  }
}

fn random_mistake(edit rng: random.Rng, at: u16, y: i8) -> Mistake {
  extra = u8(rng.below(3))
  match rng.below(7) {
    0 => :insert_past_end(extra)
    1 => :remove_past_end(at, extra)
    2 => :remove_backward(at, extra)
    3 => :measure_past_end(extra)
    4 => :collapse_past_end(extra)
    5 => :collapse_item(at, rng.chance(0.5))
    else => :scroll_past_end(extra, y)
  }
}

fn random_cursor_step(edit rng: random.Rng, cursor: Int) -> Step {
  match rng.below(10) {
    0 => :clear_cursor
    1 => :mistake(:cursor_past_end(u8(rng.below(3))))
    2..=4 => :put_cursor(random_position(edit rng, cursor))
    else => :move_cursor(Move.all[rng.below(Move.all.size)])
  }
}

// Replaces up to 255 rows at the top with `count` random ones, and takes `length` steps that
// `choose` picks.
fn Session.run(
  edit self,
  edit rng: random.Rng,
  count: Size,
  length: Size,
  choose: fn(edit random.Rng, Model) -> Step,
) {
  @take_step(:remove(0, 255))
  @take_step(:insert(0, random_rows(edit rng, count)))
  for _ in 0..length { @take_step(choose(edit rng, @model)) }
}

fn step_near_anchor(edit rng: random.Rng, model: Model) -> Step {
  random_step(edit rng, model.anchor else 0)
}

test "a list of many leaves agrees with the model through a long session" {
  var rng = random.new(each(1, 2, 3, 4)), session = Session.new(100)
  session.run(edit rng, 300, 2000, step_near_anchor)
}

fn step_with_cursor(edit rng: random.Rng, model: Model) -> Step {
  near = model.cursor else model.anchor else 0
  if rng.chance(0.4) { random_cursor_step(edit rng, near) } else { random_step(edit rng, near) }
}

// The shorter lists are often at an end, and are sometimes emptied.
test "a list with a cursor agrees with the model through a long session" {
  var rng = random.new(each(1, 2, 3)), session = Session.new(100)
  for _ in 0..10 {
    count = 1 << rng.below(8)
    session.run(edit rng, count, 200, step_with_cursor)
  }
}

// Following is turned on often, since most scrolls and moves stop it. The steps land near the end.
fn step_while_following(edit rng: random.Rng, model: Model) -> Step {
  last = max(model.entries.size - 1, 0)
  match rng.below(10) {
    _ if not model.is_following and rng.chance(0.5) => :set_following(true)
    0 => :set_following(rng.chance(0.5))
    1 | 2 => :insert(u16(model.entries.size), random_rows(edit rng, rng.below(4)))
    3 | 4 => random_cursor_step(edit rng, last)
    else => random_step(edit rng, last)
  }
}

test "a list that follows its end agrees with the model through a long session" {
  var rng = random.new(each(1, 2, 3)), session = Session.new(100)
  for _ in 0..10 {
    count = 1 << rng.below(6)
    session.run(edit rng, count, 300, step_while_following)
  }
}
