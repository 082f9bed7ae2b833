// Runs a ScrollList beside a plain model that's written from the rules in NOTES.md. The model lays
// out the whole list each time, and chooses its own anchor, which it follows through an edit by id.

import random
import ../cursor { Move }
import ../longlist { Frame, NewRow, ScrollList }
import ./helpers { Pixels, expect_cursor_seen, new_rows, random_rows }

// A position is taken modulo the list's length.
type Step =
  | insert(u16, List<(Pixels, Bool)>)
  | remove(u16, u8)
  | measure(u16, Pixels)
  | measure_view(Pixels)
  | toggle(u16)
  | resize(Pixels)
  | scroll_by(i8)
  | scroll_to_row(u16, i8)
  | drag_thumb(i8)
  | put_cursor(u16)
  | move_cursor(Move)
  | clear_cursor
  | set_following(Bool)
  | mistake(Mistake)

// A call that has to be refused. Each u8 is how much further it goes than the nearest bad position.
type Mistake =
  | insert_past_end(u8)
  | remove_past_end(u16, u8)
  | remove_backward(u16, u8)
  | measure_past_end(u8)
  | collapse_past_end(u8)
  | collapse_item(u16, Bool)
  | scroll_past_end(u8, i8)
  | cursor_past_end(u8)

data Entry {
  id: Int,
  height: Int,
  is_heading: Bool,
  is_collapsed: Bool = false,
  is_measured: Bool = false,
}

// Where a row that isn't hidden is in the whole list, and the index of its group's heading.
data Slot { id: Int, index: Int, top: Int, bottom: Int, heading: Int? }

data Model {
  entries: List<Entry> = [],
  next_id: Int = 0,
  viewport: Int,
  offset: Int = 0,
  anchor: Int? = none,
  // The reader came to the anchor from below, so it grows upward when it's first measured.
  is_from_below: Bool = false,
  // The id of an anchor that a scroll up uncovered, until it's measured or stops being the anchor.
  uncovered: Int? = none,
  cursor: Int? = none,
  is_tracked: Bool = false,
  is_following: Bool = false,
  // How far following scrolled the list after the latest edit or resize.
  pixels_followed: Int = 0,
}

const min_thumb = 4

fn Model.slots(self) -> List<Slot> {
  var slots = List<Slot>(), top = 0, heading: Int? = none
  for index, entry in @entries {
    if entry.is_heading { heading = index }
    if not entry.is_heading and heading is some(at) and @entries[at].is_collapsed { continue }

    slots.push(Slot { id: entry.id, index, top, bottom: top + entry.height, heading })
    top += entry.height
  }

  slots
}

fn Model.slot(self, id: Int) -> Slot? { @slots().first_where(slot => slot.id == id) }

fn Model.total(self) -> Int { @slots().last()?.bottom else 0 }

fn Model.scroll_to(edit self, offset: Int) {
  @offset = offset.clamp(0, max(@total() - @viewport, 0))
}

fn Model.is_in_view(self, slot: Slot) -> Bool {
  slot.bottom > @offset and slot.top < @offset + @viewport
}

fn Model.view(self) -> List<Slot> { @slots().filter(slot => @is_in_view(slot)) }

fn Model.heading_of(self, index: Int) -> Int? {
  @entries[..index + 1].find_last_where(entry => entry.is_heading)
}

// Puts a row at `y` on screen, and anchors the row in view that's nearest to it.
fn Model.hold(edit self, slot: Slot, y: Int, is_from_below: Bool = false) {
  @scroll_to(slot.top - y)
  nearest =
    @view().min_by(other => (other.index - slot.index).abs()) else panic("nothing's in view")
  @anchor = nearest.index
  @is_from_below = if nearest == slot { is_from_below } else { nearest.top < slot.top }
}

// Finds the reader's place after an edit, given the model from before it.
fn Model.keep_place(edit self, before: Model) {
  anchor = before.anchor else {
    @anchor = @view().first()?.index
    @is_from_below = false
    return
  }

  id = before.entries[anchor].id
  old_slot = before.slot(id) else panic("the anchor was hidden")
  y = old_slot.top - before.offset
  if @slot(id) is some(slot) {
    is_estimate = not before.entries[anchor].is_measured or before.uncovered == id
    grows_upward = before.is_from_below and is_estimate
    growth = (slot.bottom - slot.top) - (old_slot.bottom - old_slot.top)
    if grows_upward { return @hold(slot, y - growth, true) }
    if y + (slot.bottom - slot.top) > 0 { return @hold(slot, y, before.is_from_below) }
  } else if @entries.find_where(entry => entry.id == id) is some(hidden) {
    heading = @slots().last_where(slot => slot.index < hidden) else panic("nothing hides it")
    return @hold(heading, max(heading.top - before.offset, 0))
  }

  // The anchor was removed, or has shrunk off the top of the screen.
  below = Set.of(before.entries[anchor + 1..].map(entry => entry.id))
  if @slots().first_where(slot => below.has(slot.id)) is some(next) {
    return @hold(next, max(y, 0))
  }

  @scroll_to(@total())
  @anchor = @slots().last()?.index
  @is_from_below = true
}

// Anchors the first row that starts in view and is below row `limit`, or else the last one in view.
fn Model.anchor_below(edit self, limit: Int) {
  view = @view()
  first = view.first_where(slot => slot.top >= @offset and slot.index > limit)
  @anchor = first?.index else view.last()?.index
}

fn Model.scroll_by(edit self, pixels: Int) {
  before = copy self
  @is_tracked = false
  @scroll_to(@offset + pixels)
  if @offset == before.offset { return }

  @anchor_after_scroll(before, pixels)
  if pixels < 0 and @anchor is some(anchor) and not before.is_in_view(@slot_at(anchor)) {
    @uncovered = @entries[anchor].id
  }
}

fn Model.anchor_after_scroll(edit self, before: Model, pixels: Int) {
  view = @view()
  if @offset != before.offset + pixels and not view.any(slot => before.is_in_view(slot)) {
    @anchor = if pixels < 0 { 0 } else { @slots().last()?.index }
    @is_from_below = pixels > 0
    return
  }

  old_anchor = before.anchor else panic("an empty list scrolled")
  being_read = min(old_anchor, view[view.size - 1].index)
  unsettled = view.last_where(slot => {
    slot.index < being_read and not (@entries[slot.index].is_measured and before.is_in_view(slot))
  })

  @anchor_below(unsettled?.index else -1)
  if @anchor is some(anchor) and anchor != old_anchor { @is_from_below = anchor < old_anchor }
}

fn Model.scroll_to_row(edit self, index: Int, y: Int) {
  @is_tracked = false
  @is_following = false
  slot = @slots().last_where(slot => slot.index <= index) else panic("row 0 is always shown")
  @hold(slot, y)
}

// Returns the thumb's length, and how far it can move.
fn Model.track(self) -> (Int, Int) {
  length = min(max(@viewport * @viewport / @total(), min_thumb), @viewport)
  (length, @viewport - length)
}

fn Model.thumb_top(self) -> Int {
  (_, travel) = @track()
  share = travel * @offset / (@total() - @viewport)
  if travel < 2 or @offset == 0 { share } else { max(share, 1) }
}

// Tries each offset from the top, until its share of the way is where the thumb was dragged.
fn Model.drag_thumb(edit self, top: Int) {
  @is_tracked = false
  room = @total() - @viewport
  if room <= 0 { return }

  (_, travel) = @track()
  wanted = top.clamp(0, travel)
  is_already_there = travel == 0 or (0 < wanted < travel and @thumb_top() == wanted)
  old_offset = @offset
  if not is_already_there {
    @offset = 0
    while travel * @offset / room < wanted { @offset += 1 }
  }

  if @offset == room {
    @anchor = @slots().last()?.index
    @is_from_below = true
  } else if @offset == 0 or @offset != old_offset {
    @anchor_below(-1)
    @is_from_below = false
  }
}

fn Slot.height(self) -> Int { @bottom - @top }

fn Model.slot_at(self, index: Int) -> Slot {
  @slot(@entries[index].id) else panic("row {index} is hidden")
}

fn Model.clearance(self, slot: Slot) -> Int {
  if slot.heading is some(heading) and heading != slot.index { @entries[heading].height } else { 0 }
}

// Tries each `y` at which a row is wholly in view below `clearance`, or fills the viewport, and
// returns the nearest to `wanted`.
fn Model.nearest_y(self, slot: Slot, wanted: Int, clearance: Int = 0) -> Int {
  positions = List<Int>.filled_by(slot.height() + @viewport, at => at - slot.height())
  choices = positions.filter(y => {
    bottom = y + slot.height()
    if slot.height() > @viewport {
      y <= 0 and bottom >= @viewport
    } else {
      y >= clearance and bottom <= @viewport
    }
  })

  choices.min_by(y => (y - wanted).abs()) else @viewport - slot.height()
}

fn Model.set_cursor(edit self, slot: Slot, y: Int) {
  @hold(slot, y)
  @cursor = slot.index
  @is_tracked = true
}

fn Model.show_cursor(edit self, slot: Slot) {
  @set_cursor(slot, @nearest_y(slot, slot.top - @offset, @clearance(slot)))
}

fn Model.put_cursor(edit self, index: Int) {
  before = copy self
  if @heading_of(index) is some(heading) and heading != index {
    @entries[heading].is_collapsed = false
    @keep_place(before)
    @is_tracked = false
    if @is_following and before.entries[heading].is_collapsed { @follow_end() }
  }

  @show_cursor(@slot_at(index))
}

fn Model.clear_cursor(edit self) {
  @cursor = none
  @is_tracked = false
}

fn Model.move_cursor(edit self, move: Move) {
  slots = @slots()
  last = slots.last() else return
  match move {
    :down | :up => {
      cursor = @cursor else return @show_cursor(@slot_at(@anchor else never))
      next = if move is :down {
        slots.first_where(slot => slot.index > cursor)
      } else {
        slots.last_where(slot => slot.index < cursor)
      }

      @show_cursor(next else @slot_at(cursor))
    }
    :page_down => {
      next = slots.first_where(slot => slot.top > @offset and slot.bottom > @offset + @viewport)
      slot = next else return @move_cursor(:last)
      @set_cursor(slot, @nearest_y(slot, @clearance(slot)))
    }
    :page_up => {
      next = slots.last_where(slot => {
        slot.top < @offset + @pinned_bottom() and slot.bottom < @offset + @viewport
      })

      slot = next else return @move_cursor(:first)
      @set_cursor(slot, @viewport - slot.height())
    }
    :first => @set_cursor(slots[0], 0)
    :last if @is_following => {
      @cursor = last.index
      @is_tracked = false
      @follow_end()
    }
    :last => @set_cursor(last, @viewport - last.height())
  }
}

// Finds the cursor's row after an edit, given the model from before it.
fn Model.keep_cursor(edit self, before: Model) {
  cursor = before.cursor else return
  if @entries.find_where(entry => entry.id == before.entries[cursor].id) is some(index) {
    @cursor = @slots().last_where(slot => slot.index <= index)?.index
    return
  }

  below = Set.of(before.entries[cursor + 1..].map(entry => entry.id))
  @cursor = @slots().first_where(slot => below.has(slot.id))?.index else @slots().last()?.index
}

// Scrolls the least that keeps a tracked cursor in view after an edit. The model does that after
// every edit, which also tests that it's only needed after those that NOTES.md names.
fn Model.keep_cursor_in_view(edit self, before: Model) {
  if @cursor is none { @is_tracked = false }
  if not @is_tracked { return }

  slot = @slot_at(@cursor else never)
  old_slot = before.slot_at(before.cursor else never)
  y = if slot.id == old_slot.id { old_slot.top - before.offset } else { slot.top - @offset }
  @hold(slot, @nearest_y(slot, y))
}

fn Model.shows_end(self) -> Bool { @offset + @viewport >= @total() }

// Scrolls toward the end. A tracked cursor goes up a pixel at a time, while it's still in view.
fn Model.follow_end(edit self) {
  if not @is_tracked {
    @scroll_to(@total())
    @anchor = @slots().last()?.index
    @is_from_below = true
    return
  }

  slot = @slot_at(@cursor else never)
  while @offset < slot.top or @offset + @viewport < slot.bottom { @offset += 1 }
  @scroll_to(@offset)
}

// Expects the list to refuse a call, and say why. The model doesn't change, so nor may the list.
fn Model.expect_refusal(self, edit list: ScrollList, mistake: Mistake) {
  count = @entries.size
  match mistake {
    :insert_past_end(extra) => {
      index = count + 1 + extra
      rows = [NewRow { estimate: 7, is_heading: true }]
      expect list.insert(index, rows) fails :no_such_row(row) and row == index
    }
    :remove_past_end(at, extra) => {
      range = (Int(at) % (count + 1), count + 1 + extra)
      expect list.remove(range.0, range.1) fails :bad_range(start, end) and (start, end) == range
    }
    :remove_backward(at, extra) => {
      last = Int(at) % (count + 1)
      range = (last + 1 + extra, last)
      expect list.remove(range.0, range.1) fails :bad_range(start, end) and (start, end) == range
    }
    :measure_past_end(extra) => {
      expect list.measure(count + extra, 7) fails :no_such_row(row) and row == count + extra
    }
    :collapse_past_end(extra) => {
      index = count + extra
      expect list.set_collapsed(index, true) fails :no_such_row(row) and row == index
    }
    :collapse_item(at, is_collapsed) => {
      if count == 0 or @entries[Int(at) % count].is_heading { return }
      index = Int(at) % count
      expect list.set_collapsed(index, is_collapsed) fails :not_a_heading(row) and row == index
    }
    :scroll_past_end(extra, y) => {
      expect list.scroll_to_row(count + extra, y) fails :no_such_row(row) and row == count + extra
    }
    :cursor_past_end(extra) => {
      expect list.put_cursor(count + extra) fails :no_such_row(row) and row == count + extra
    }
  }
}

// Finds the reader's place and the cursor after an edit or a resize, and follows the end.
fn Model.settle(edit self, before: Model) {
  @keep_place(before)
  @keep_cursor(before)
  @keep_cursor_in_view(before)

  kept = @offset
  if @is_following { @follow_end() }
  @pixels_followed = @offset - kept
}

fn Model.insert(edit self, index: Int, rows: [(Pixels, Bool)]) {
  before = copy self
  for i, (height, is_heading) in rows {
    @entries.insert(index + i, Entry { id: @next_id + i, height, is_heading })
  }

  @next_id += rows.size
  @settle(before)
}

fn Model.remove(edit self, start: Int, end: Int) {
  before = copy self
  shown = Set.of(@slots().map(slot => slot.id))
  @entries.remove_range(start, end)
  for index in 0..@entries.size {
    if not @entries[index].is_heading and shown.has(@entries[index].id) {
      if @heading_of(index) is some(heading) { @entries[heading].is_collapsed = false }
    }
  }

  @settle(before)
}

fn Model.measure(edit self, index: Int, height: Int) {
  before = copy self
  @entries[index] = Entry { ..@entries[index], height, is_measured: true }
  if @uncovered == @entries[index].id { @uncovered = none }
  @settle(before)
}

fn Model.set_collapsed(edit self, index: Int, is_collapsed: Bool) {
  before = copy self
  @entries[index].is_collapsed = is_collapsed
  @settle(before)
}

fn Model.resize(edit self, viewport: Int) {
  before = copy self
  @viewport = viewport
  @settle(before)
}

fn Model.set_following(edit self, is_following: Bool) {
  @is_following = is_following
  if is_following {
    @is_tracked = false
    @follow_end()
  }
}

// Applies the two rules that go by where a call leaves the list, whichever call it was.
fn Model.end_call(edit self) {
  if not @shows_end() { @is_following = false }
  if @uncovered != @anchor.map(anchor => @entries[anchor].id) { @uncovered = none }
}

// A list and its model, which are given the same calls.
data Session { list: ScrollList, model: Model }

fn Session.new(viewport: u32) -> Session {
  Session { list: ScrollList.new([], viewport, min_thumb), model: Model { viewport } }
}

// Takes a step in both the list and the model, and expects them to agree.
fn Session.take_step(edit self, step: Step) {
  count = @model.entries.size
  match step {
    :insert(at, rows) => @insert(Int(at) % (count + 1), rows)
    :remove(at, length) => @remove(Int(at) % (count + 1), length)
    :measure(_, _) | :toggle(_) | :scroll_to_row(_, _) | :put_cursor(_) if count == 0 => {}
    :measure(at, height) => @measure(Int(at) % count, height)
    :measure_view(height) => {
      for slot in @model.view() { @take_step(:measure(u16(slot.index), height)) }
    }
    :toggle(at) => @toggle_group_of(Int(at) % count)
    :resize(third) => @resize(3 * third)
    :scroll_by(pixels) => {
      @list.scroll_by(pixels)
      @model.scroll_by(pixels)
    }
    :scroll_to_row(at, y) => {
      @list.scroll_to_row(Int(at) % count, y)
      @model.scroll_to_row(Int(at) % count, y)
    }
    :drag_thumb(top) => @drag_thumb(top)
    :put_cursor(at) => {
      @list.put_cursor(Int(at) % count)
      @model.put_cursor(Int(at) % count)
    }
    :move_cursor(move) => {
      @list.move_cursor(move)
      @model.move_cursor(move)
    }
    :clear_cursor => {
      @list.clear_cursor()
      @model.clear_cursor()
    }
    :set_following(is_following) => {
      @list.set_following(is_following)
      @model.set_following(is_following)
    }
    :mistake(mistake) => @model.expect_refusal(edit @list, mistake)
  }

  @model.end_call()
  @model.expect_agreement(@list)
}

fn Session.insert(edit self, index: Size, rows: [(Pixels, Bool)]) {
  before = copy @model
  @list.insert(index, new_rows(rows))
  @model.insert(index, rows)
  @model.expect_place_kept(before, @list)
}

fn Session.remove(edit self, start: Size, length: Size) {
  before = copy @model
  end = min(start + length, before.entries.size)
  @list.remove(start, end)
  @model.remove(start, end)
  @model.expect_place_kept(before, @list)
}

fn Session.measure(edit self, index: Size, height: Pixels) {
  before = copy @model
  @list.measure(index, height)
  @model.measure(index, height)
  @model.expect_place_kept(before, @list)

  // Following may leave rows behind, but never because the anchor was measured.
  if index == before.anchor { @model.expect_nothing_skipped(before, @list) }
}

fn Session.toggle_group_of(edit self, index: Size) {
  before = copy @model
  heading = before.heading_of(index) else return
  is_collapsed = not before.entries[heading].is_collapsed
  @list.set_collapsed(heading, is_collapsed)
  @model.set_collapsed(heading, is_collapsed)
  @model.expect_place_kept(before, @list)
}

fn Session.resize(edit self, viewport: u32) {
  before = copy @model
  @list.resize(viewport)
  @model.resize(viewport)
  @model.expect_place_kept(before, @list)
}

fn Session.drag_thumb(edit self, top: Int) {
  @list.drag_thumb(top)
  @model.drag_thumb(top)
  if @list.frame().thumb is some(thumb) {
    expect thumb.top == top.clamp(0, @model.viewport - thumb.length)
  }
}

// Expects the list to show just what the model does.
fn Model.expect_agreement(self, list: ScrollList) {
  frame = list.frame()
  expect list.count() == @entries.size
  @expect_rows(frame)
  @expect_pinned(frame)
  @expect_thumb(frame)
  if @is_tracked { expect_cursor_seen(frame, @viewport) }

  expect frame.is_following == @is_following
  if @is_following { @expect_end_seen(frame) }
}

// After an edit or a resize, only following may have left rows behind, and it doesn't scroll for a
// change above the anchor.
fn Model.expect_place_kept(self, before: Model, list: ScrollList) {
  if @is_changed_only_above_anchor(before) { expect @pixels_followed == 0 }
  if @pixels_followed == 0 { @expect_nothing_skipped(before, list) }
}

fn Model.is_changed_only_above_anchor(self, before: Model) -> Bool {
  anchor = before.anchor else return false
  rest = before.entries[anchor..]
  is_still_shown = @slot(rest[0].id) is not none
  is_still_shown and @viewport == before.viewport and @entries.last_items(rest.size) == rest
}

fn Model.expect_end_seen(self, frame: Frame) {
  expect frame.rows.last()?.index == @slots().last()?.index
  if frame.rows.last() is some(last) { expect last.top + last.height <= @viewport }
}

// Whatever the edit was, the rows that came after the anchor are all still ahead of the reader.
fn Model.expect_nothing_skipped(self, before: Model, list: ScrollList) {
  anchor = before.anchor else return
  unread = Set.of(before.entries[anchor + 1..].map(entry => entry.id))
  next = @slots().first_where(slot => unread.has(slot.id)) else return
  expect next.top >= list.frame().offset
}

fn Model.expect_rows(self, frame: Frame) {
  expect frame.offset == @offset and frame.total_height == @total()

  in_view = @view()
  expect frame.rows.map(row => row.index) == in_view.map(slot => slot.index)
  for at, row in frame.rows {
    entry = @entries[row.index]
    expect row.top == in_view[at].top - @offset and row.height == entry.height
    expect (row.kind is not :item) == entry.is_heading
    expect (row.kind is :collapsed_heading) == entry.is_collapsed
    expect row.is_measured == entry.is_measured
  }

  expect frame.anchor == @anchor and frame.cursor == @cursor
  expect (frame.anchor is none) == @entries.is_empty()
  if frame.anchor is some(anchor) { expect in_view.any(slot => slot.index == anchor) }
}

// Returns where the pinned heading ends on screen, or 0 if there's none.
fn Model.pinned_bottom(self) -> Int {
  heading = @view().first()?.heading else return 0
  height = @entries[heading].height
  next = @slots().first_where(slot => slot.index > heading and slot.heading != heading)
  group_end = next?.top else @offset + height
  cursor = @view().first_where(slot => @is_tracked and slot.index == @cursor)
  limit = match cursor {
    some(slot) if slot.top >= @offset and slot.index != heading => min(slot.top, group_end)
    else => group_end
  }

  min(height, limit - @offset)
}

fn Model.expect_pinned(self, frame: Frame) {
  expect frame.pinned?.index == @view().first()?.heading

  pinned = frame.pinned else return
  height = @entries[pinned.index].height
  expect pinned.height == height and pinned.top + height == @pinned_bottom()
}

fn Model.expect_thumb(self, frame: Frame) {
  expect (frame.thumb is none) == (@total() <= @viewport)

  thumb = frame.thumb else return
  (length, _) = @track()
  expect thumb.length == length and thumb.top == @thumb_top()
}

test "a short list agrees with the model" (viewport: Pixels, steps: List<Step>) {
  var session = Session.new(viewport)
  for step in steps { session.take_step(step) }
}

// Half of the steps land near the anchor, where a mistake would show.
fn random_position(edit rng: random.Rng, anchor: Int) -> u16 {
  u16(if rng.chance(0.5) { max(anchor + rng.between(-4, 4), 0) } else { rng.below(60_000) })
}

fn random_step(edit rng: random.Rng, anchor: Int) -> Step {
  at = random_position(edit rng, anchor)
  pixels = u32(rng.between(1, 60))
  distance = i8(rng.between(-127, 127))
  match rng.below(11) {
    0 => :insert(at, random_rows(edit rng, rng.below(1 << rng.below(7))))
    1 => :remove(at, u8(rng.below(1 << rng.below(7))))
    2 => :measure(at, pixels)
    3 => :toggle(at)
    4 => :resize(pixels)
    5 => :scroll_by(distance)
    6 => :scroll_to_row(at, distance)
    7 => :measure_view(pixels)
    8 => :scroll_by(distance / 8)
    9 => :mistake(random_mistake(edit rng, at, distance))
    else => :drag_thumb(distance)
  }
}

fn random_mistake(edit rng: random.Rng, at: u16, y: i8) -> Mistake {
  extra = u8(rng.below(3))
  match rng.below(7) {
    0 => :insert_past_end(extra)
    1 => :remove_past_end(at, extra)
    2 => :remove_backward(at, extra)
    3 => :measure_past_end(extra)
    4 => :collapse_past_end(extra)
    5 => :collapse_item(at, rng.chance(0.5))
    else => :scroll_past_end(extra, y)
  }
}

fn random_cursor_step(edit rng: random.Rng, cursor: Int) -> Step {
  match rng.below(10) {
    0 => :clear_cursor
    1 => :mistake(:cursor_past_end(u8(rng.below(3))))
    2..=4 => :put_cursor(random_position(edit rng, cursor))
    else => :move_cursor(Move.all[rng.below(Move.all.size)])
  }
}

// Replaces up to 255 rows at the top with `count` random ones, and takes `length` steps that
// `choose` picks.
fn Session.run(
  edit self,
  edit rng: random.Rng,
  count: Size,
  length: Size,
  choose: fn(edit random.Rng, Model) -> Step,
) {
  @take_step(:remove(0, 255))
  @take_step(:insert(0, random_rows(edit rng, count)))
  for _ in 0..length { @take_step(choose(edit rng, @model)) }
}

fn step_near_anchor(edit rng: random.Rng, model: Model) -> Step {
  random_step(edit rng, model.anchor else 0)
}

test "a list of many leaves agrees with the model through a long session" {
  var rng = random.new(each(1, 2, 3, 4)), session = Session.new(100)
  session.run(edit rng, 300, 2000, step_near_anchor)
}

fn step_with_cursor(edit rng: random.Rng, model: Model) -> Step {
  near = model.cursor else model.anchor else 0
  if rng.chance(0.4) { random_cursor_step(edit rng, near) } else { random_step(edit rng, near) }
}

// The shorter lists are often at an end, and are sometimes emptied.
test "a list with a cursor agrees with the model through a long session" {
  var rng = random.new(each(1, 2, 3)), session = Session.new(100)
  for _ in 0..10 {
    count = 1 << rng.below(8)
    session.run(edit rng, count, 200, step_with_cursor)
  }
}

// Following is turned on often, since most scrolls and moves stop it. The steps land near the end.
fn step_while_following(edit rng: random.Rng, model: Model) -> Step {
  last = max(model.entries.size - 1, 0)
  match rng.below(10) {
    _ if not model.is_following and rng.chance(0.5) => :set_following(true)
    0 => :set_following(rng.chance(0.5))
    1 | 2 => :insert(u16(model.entries.size), random_rows(edit rng, rng.below(4)))
    3 | 4 => random_cursor_step(edit rng, last)
    else => random_step(edit rng, last)
  }
}

test "a list that follows its end agrees with the model through a long session" {
  var rng = random.new(each(1, 2, 3)), session = Session.new(100)
  for _ in 0..10 {
    count = 1 << rng.below(6)
    session.run(edit rng, count, 300, step_while_following)
  }
}
