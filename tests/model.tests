// A plain model of a ScrollList, written from the rules in NOTES.md and README.md. It lays out the
// whole list each time, and chooses its own anchor, which it finds again after an edit by id.

import ../cursor { Move }
import ./helpers { Pixels }

pub data Entry {
  id: Int,
  height: Int,
  is_heading: Bool,
  is_collapsed: Bool = false,
  is_measured: Bool = false,
}

// Where a row that isn't hidden is in the whole list, and the index of its group's heading.
pub data Slot { id: Int, index: Int, top: Int, bottom: Int, heading: Int? }

pub data Model {
  entries: List<Entry> = [],
  next_id: Int = 0,
  viewport: Int,
  offset: Int = 0,
  anchor: Int? = none,
  // The reader came to the anchor from below, so it grows upward when it's first measured.
  is_from_below: Bool = false,
  // The id of an anchor that a scroll up uncovered, until it's measured or stops being the anchor.
  uncovered: Int? = none,
  cursor: Int? = none,
  is_tracked: Bool = false,
  is_following: Bool = false,
  // How far following scrolled the list after the latest edit or resize.
  pixels_followed: Int = 0,
}

pub const min_thumb = 4

pub fn Model.slots(self) -> List<Slot> {
  var slots = List<Slot>(), top = 0, heading: Int? = none
  for index, entry in @entries {
    if entry.is_heading { heading = index }
    if not entry.is_heading and heading is some(at) and @entries[at].is_collapsed { continue }

    slots.push(Slot { id: entry.id, index, top, bottom: top + entry.height, heading })
    top += entry.height
  }

  slots
}

pub fn Model.slot(self, id: Int) -> Slot? { @slots().first_where(slot => slot.id == id) }

pub fn Model.total(self) -> Int { @slots().last()?.bottom else 0 }

fn Model.scroll_to(edit self, offset: Int) {
  @offset = offset.clamp(0, max(@total() - @viewport, 0))
}

fn Model.is_in_view(self, slot: Slot) -> Bool {
  slot.bottom > @offset and slot.top < @offset + @viewport
}

pub fn Model.view(self) -> List<Slot> { @slots().filter(slot => @is_in_view(slot)) }

pub fn Model.heading_of(self, index: Int) -> Int? {
  @entries[..index + 1].find_last_where(entry => entry.is_heading)
}

// Puts a row at `y` on screen, and anchors the row in view that's nearest to it.
fn Model.hold(edit self, slot: Slot, y: Int, is_from_below: Bool = false) {
  @scroll_to(slot.top - y)
  nearest =
    @view().min_by(other => (other.index - slot.index).abs()) else panic("nothing's in view")
  @anchor = nearest.index
  @is_from_below = if nearest == slot { is_from_below } else { nearest.top < slot.top }
}

// Finds the reader's place after an edit, given the model from before it.
fn Model.keep_place(edit self, before: Model) {
  anchor = before.anchor else {
    @anchor = @view().first()?.index
    @is_from_below = false
    return
  }

  id = before.entries[anchor].id
  old_slot = before.slot(id) else panic("the anchor was hidden")
  y = old_slot.top - before.offset
  if @slot(id) is some(slot) {
    is_estimate = not before.entries[anchor].is_measured or before.uncovered == id
    grows_upward = before.is_from_below and is_estimate
    growth = (slot.bottom - slot.top) - (old_slot.bottom - old_slot.top)
    if grows_upward { return @hold(slot, y - growth, true) }
    if y + (slot.bottom - slot.top) > 0 { return @hold(slot, y, before.is_from_below) }
  } else if @entries.find_where(entry => entry.id == id) is some(hidden) {
    heading = @slots().last_where(slot => slot.index < hidden) else panic("nothing hides it")
    return @hold(heading, max(heading.top - before.offset, 0))
  }

  // The anchor was removed, or has shrunk off the top of the screen.
  below = Set.of(before.entries[anchor + 1..].map(entry => entry.id))
  if @slots().first_where(slot => below.has(slot.id)) is some(next) {
    return @hold(next, max(y, 0))
  }

  @scroll_to(@total())
  @anchor = @slots().last()?.index
  @is_from_below = true
}

// Anchors the first row that starts in view and is below row `limit`, or else the last one in view.
fn Model.anchor_below(edit self, limit: Int) {
  view = @view()
  first = view.first_where(slot => slot.top >= @offset and slot.index > limit)
  @anchor = first?.index else view.last()?.index
}

pub fn Model.scroll_by(edit self, pixels: Int) {
  before = copy self
  @is_tracked = false
  @scroll_to(@offset + pixels)
  if @offset == before.offset { return }

  @anchor_after_scroll(before, pixels)
  if pixels < 0 and @anchor is some(anchor) and not before.is_in_view(@slot_at(anchor)) {
    @uncovered = @entries[anchor].id
  }
}

fn Model.anchor_after_scroll(edit self, before: Model, pixels: Int) {
  view = @view()
  if @offset != before.offset + pixels and not view.any(slot => before.is_in_view(slot)) {
    @anchor = if pixels < 0 { 0 } else { @slots().last()?.index }
    @is_from_below = pixels > 0
    return
  }

  old_anchor = before.anchor else panic("an empty list scrolled")
  being_read = min(old_anchor, view[view.size - 1].index)
  unsettled = view.last_where(slot => {
    slot.index < being_read and not (@entries[slot.index].is_measured and before.is_in_view(slot))
  })

  @anchor_below(unsettled?.index else -1)
  if @anchor is some(anchor) and anchor != old_anchor { @is_from_below = anchor < old_anchor }
}

pub fn Model.scroll_to_row(edit self, index: Int, y: Int) {
  @is_tracked = false
  @is_following = false
  slot = @slots().last_where(slot => slot.index <= index) else panic("row 0 is always shown")
  @hold(slot, y)
}

// Returns the thumb's length, and how far it can move.
pub fn Model.track(self) -> (Int, Int) {
  length = min(max(@viewport * @viewport / @total(), min_thumb), @viewport)
  (length, @viewport - length)
}

pub fn Model.thumb_top(self) -> Int {
  (_, travel) = @track()
  share = travel * @offset / (@total() - @viewport)
  if travel < 2 or @offset == 0 { share } else { max(share, 1) }
}

// Tries each offset from the top, until its share of the way is where the thumb was dragged.
pub fn Model.drag_thumb(edit self, top: Int) {
  @is_tracked = false
  room = @total() - @viewport
  if room <= 0 { return }

  (_, travel) = @track()
  wanted = top.clamp(0, travel)
  is_already_there = travel == 0 or (0 < wanted < travel and @thumb_top() == wanted)
  old_offset = @offset
  if not is_already_there {
    @offset = 0
    while travel * @offset / room < wanted { @offset += 1 }
  }

  if @offset == room {
    @anchor = @slots().last()?.index
    @is_from_below = true
  } else if @offset == 0 or @offset != old_offset {
    @anchor_below(-1)
    @is_from_below = false
  }
}

// Returns where the pinned heading ends on screen, or 0 if there's none.
pub fn Model.pinned_bottom(self) -> Int {
  heading = @view().first()?.heading else return 0
  height = @entries[heading].height
  next = @slots().first_where(slot => slot.index > heading and slot.heading != heading)
  group_end = next?.top else @offset + height
  cursor = @view().first_where(slot => @is_tracked and slot.index == @cursor)
  limit = match cursor {
    some(slot) if slot.top >= @offset and slot.index != heading => min(slot.top, group_end)
    else => group_end
  }

  min(height, limit - @offset)
}

fn Slot.height(self) -> Int { @bottom - @top }

fn Model.slot_at(self, index: Int) -> Slot {
  @slot(@entries[index].id) else panic("row {index} is hidden")
}

fn Model.clearance(self, slot: Slot) -> Int {
  if slot.heading is some(heading) and heading != slot.index { @entries[heading].height } else { 0 }
}

// Tries each `y` at which a row is wholly in view below `clearance`, or fills the viewport, and
// returns the nearest to `wanted`.
fn Model.nearest_y(self, slot: Slot, wanted: Int, clearance: Int = 0) -> Int {
  positions = List<Int>.filled_by(slot.height() + @viewport, at => at - slot.height())
  choices = positions.filter(y => {
    bottom = y + slot.height()
    if slot.height() > @viewport {
      y <= 0 and bottom >= @viewport
    } else {
      y >= clearance and bottom <= @viewport
    }
  })

  choices.min_by(y => (y - wanted).abs()) else @viewport - slot.height()
}

fn Model.set_cursor(edit self, slot: Slot, y: Int) {
  @hold(slot, y)
  @cursor = slot.index
  @is_tracked = true
}

fn Model.show_cursor(edit self, slot: Slot) {
  @set_cursor(slot, @nearest_y(slot, slot.top - @offset, @clearance(slot)))
}

pub fn Model.put_cursor(edit self, index: Int) {
  before = copy self
  if @heading_of(index) is some(heading) and heading != index {
    @entries[heading].is_collapsed = false
    @keep_place(before)
    @is_tracked = false
    if @is_following and before.entries[heading].is_collapsed { @follow_end() }
  }

  @show_cursor(@slot_at(index))
}

pub fn Model.clear_cursor(edit self) {
  @cursor = none
  @is_tracked = false
}

pub fn Model.move_cursor(edit self, move: Move) {
  slots = @slots()
  last = slots.last() else return
  match move {
    :down | :up => {
      cursor = @cursor else return @show_cursor(@slot_at(@anchor else never))
      next = if move is :down {
        slots.first_where(slot => slot.index > cursor)
      } else {
        slots.last_where(slot => slot.index < cursor)
      }

      @show_cursor(next else @slot_at(cursor))
    }
    :page_down => {
      next = slots.first_where(slot => slot.top > @offset and slot.bottom > @offset + @viewport)
      slot = next else return @move_cursor(:last)
      @set_cursor(slot, @nearest_y(slot, @clearance(slot)))
    }
    :page_up => {
      next = slots.last_where(slot => {
        slot.top < @offset + @pinned_bottom() and slot.bottom < @offset + @viewport
      })

      slot = next else return @move_cursor(:first)
      @set_cursor(slot, @viewport - slot.height())
    }
    :first => @set_cursor(slots[0], 0)
    :last if @is_following => {
      @cursor = last.index
      @is_tracked = false
      @follow_end()
    }
    :last => @set_cursor(last, @viewport - last.height())
  }
}

// Finds the cursor's row after an edit, given the model from before it.
fn Model.keep_cursor(edit self, before: Model) {
  cursor = before.cursor else return
  if @entries.find_where(entry => entry.id == before.entries[cursor].id) is some(index) {
    @cursor = @slots().last_where(slot => slot.index <= index)?.index
    return
  }

  below = Set.of(before.entries[cursor + 1..].map(entry => entry.id))
  @cursor = @slots().first_where(slot => below.has(slot.id))?.index else @slots().last()?.index
}

// Scrolls the least that keeps a tracked cursor in view after an edit. The model does that after
// every edit, which also tests that it's only needed after those that NOTES.md names.
fn Model.keep_cursor_in_view(edit self, before: Model) {
  if @cursor is none { @is_tracked = false }
  if not @is_tracked { return }

  slot = @slot_at(@cursor else never)
  old_slot = before.slot_at(before.cursor else never)
  y = if slot.id == old_slot.id { old_slot.top - before.offset } else { slot.top - @offset }
  @hold(slot, @nearest_y(slot, y))
}

fn Model.shows_end(self) -> Bool { @offset + @viewport >= @total() }

// Scrolls toward the end. A tracked cursor goes up a pixel at a time, while it's still in view.
fn Model.follow_end(edit self) {
  if not @is_tracked {
    @scroll_to(@total())
    @anchor = @slots().last()?.index
    @is_from_below = true
    return
  }

  slot = @slot_at(@cursor else never)
  while @offset < slot.top or @offset + @viewport < slot.bottom { @offset += 1 }
  @scroll_to(@offset)
}

// Finds the reader's place and the cursor after an edit or a resize, and follows the end.
fn Model.settle(edit self, before: Model) {
  @keep_place(before)
  @keep_cursor(before)
  @keep_cursor_in_view(before)

  kept = @offset
  if @is_following { @follow_end() }
  @pixels_followed = @offset - kept
}

pub fn Model.insert(edit self, index: Int, rows: [(Pixels, Bool)]) {
  before = copy self
  for i, (height, is_heading) in rows {
    @entries.insert(index + i, Entry { id: @next_id + i, height, is_heading })
  }

  @next_id += rows.size
  @settle(before)
}

pub fn Model.remove(edit self, start: Int, end: Int) {
  before = copy self
  shown = Set.of(@slots().map(slot => slot.id))
  @entries.remove_range(start, end)
  for index in 0..@entries.size {
    if not @entries[index].is_heading and shown.has(@entries[index].id) {
      if @heading_of(index) is some(heading) { @entries[heading].is_collapsed = false }
    }
  }

  @settle(before)
}

pub fn Model.measure(edit self, index: Int, height: Int) {
  before = copy self
  @entries[index] = Entry { ..@entries[index], height, is_measured: true }
  if @uncovered == @entries[index].id { @uncovered = none }
  @settle(before)
}

pub fn Model.set_collapsed(edit self, index: Int, is_collapsed: Bool) {
  before = copy self
  @entries[index].is_collapsed = is_collapsed
  @settle(before)
}

pub fn Model.resize(edit self, viewport: Int) {
  before = copy self
  @viewport = viewport
  @settle(before)
}

pub fn Model.set_following(edit self, is_following: Bool) {
  @is_following = is_following
  if is_following {
    @is_tracked = false
    @follow_end()
  }
}

// Applies the two rules that go by where a call leaves the list, whichever call it was.
pub fn Model.end_call(edit self) {
  if not @shows_end() { @is_following = false }
  if @uncovered != @anchor.map(anchor => @entries[anchor].id) { @uncovered = none }
}
