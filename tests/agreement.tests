// What a ScrollList has to show after a call, given the model's state.

import ../longlist { Frame, NewRow, ScrollList }
import ./helpers { expect_cursor_seen }
import ./model { Model }

// Expects the list to show just what the model does.
pub fn expect_agreement(model: Model, list: ScrollList) {
  frame = list.frame()
  expect list.count() == model.entries.size
  expect_rows(model, frame)
  expect_pinned(model, frame)
  expect_thumb(model, frame)
  if model.is_tracked { expect_cursor_seen(frame, model.viewport) }

  expect frame.is_following == model.is_following
  if model.is_following { expect_end_seen(model, frame) }
}

// After an edit or a resize, only following may have left rows behind, and it doesn't scroll for a
// change above the anchor.
pub fn expect_place_kept(model: Model, before: Model, list: ScrollList) {
  if is_changed_only_above_anchor(model, before) { expect model.pixels_followed == 0 }
  if model.pixels_followed == 0 { expect_nothing_skipped(model, before, list) }
}

fn is_changed_only_above_anchor(model: Model, before: Model) -> Bool {
  anchor = before.anchor else return false
  rest = before.entries[anchor..]
  is_still_shown = model.slot(rest[0].id) is not none
  is_still_shown
    and model.viewport == before.viewport
    and model.entries.last_items(rest.size) == rest
}

fn expect_end_seen(model: Model, frame: Frame) {
  expect frame.rows.last()?.index == model.slots().last()?.index
  if frame.rows.last() is some(last) { expect last.top + last.height <= model.viewport }
}

// Whatever the edit was, the rows that came after the anchor are all still ahead of the reader.
pub fn expect_nothing_skipped(model: Model, before: Model, list: ScrollList) {
  anchor = before.anchor else return
  unread = Set.of(before.entries[anchor + 1..].map(entry => entry.id))
  next = model.slots().first_where(slot => unread.has(slot.id)) else return
  expect next.top >= list.frame().offset
}

fn expect_rows(model: Model, frame: Frame) {
  expect frame.offset == model.offset and frame.total_height == model.total()

  in_view = model.view()
  expect frame.rows.map(row => row.index) == in_view.map(slot => slot.index)
  for at, row in frame.rows {
    entry = model.entries[row.index]
    expect row.top == in_view[at].top - model.offset and row.height == entry.height
    expect (row.kind is not :item) == entry.is_heading
    expect (row.kind is :collapsed_heading) == entry.is_collapsed
    expect row.is_measured == entry.is_measured
  }

  expect frame.anchor == model.anchor and frame.cursor == model.cursor
  expect (frame.anchor is none) == model.entries.is_empty()
  if frame.anchor is some(anchor) { expect in_view.any(slot => slot.index == anchor) }
}

fn expect_pinned(model: Model, frame: Frame) {
  expect frame.pinned?.index == model.view().first()?.heading

  pinned = frame.pinned else return
  height = model.entries[pinned.index].height
  expect pinned.height == height and pinned.top + height == model.pinned_bottom()
}

fn expect_thumb(model: Model, frame: Frame) {
  expect (frame.thumb is none) == (model.total() <= model.viewport)

  thumb = frame.thumb else return
  (length, _) = model.track()
  expect thumb.length == length and thumb.top == model.thumb_top()
}

// A call that has to be refused. Each u8 is how much further it goes than the nearest bad position.
pub type Mistake =
  | insert_past_end(u8)
  | remove_past_end(u16, u8)
  | remove_backward(u16, u8)
  | measure_past_end(u8)
  | collapse_past_end(u8)
  | collapse_item(u16, Bool)
  | scroll_past_end(u8, i8)
  | cursor_past_end(u8)

// Expects the list to refuse a call, and say why. The model doesn't change, so nor may the list.
pub fn expect_refusal(model: Model, edit list: ScrollList, mistake: Mistake) {
  count = model.entries.size
  match mistake {
    :insert_past_end(extra) => {
      index = count + 1 + extra
      rows = [NewRow { estimate: 7, is_heading: true }]
      expect list.insert(index, rows) fails :no_such_row(row) and row == index
    }
    :remove_past_end(at, extra) => {
      range = (Int(at) % (count + 1), count + 1 + extra)
      expect list.remove(range.0, range.1) fails :bad_range(start, end) and (start, end) == range
    }
    :remove_backward(at, extra) => {
      last = Int(at) % (count + 1)
      range = (last + 1 + extra, last)
      expect list.remove(range.0, range.1) fails :bad_range(start, end) and (start, end) == range
    }
    :measure_past_end(extra) => {
      expect list.measure(count + extra, 7) fails :no_such_row(row) and row == count + extra
    }
    :collapse_past_end(extra) => {
      index = count + extra
      expect list.set_collapsed(index, true) fails :no_such_row(row) and row == index
    }
    :collapse_item(at, is_collapsed) => {
      if count == 0 or model.entries[Int(at) % count].is_heading { return }
      index = Int(at) % count
      expect list.set_collapsed(index, is_collapsed) fails :not_a_heading(row) and row == index
    }
    :scroll_past_end(extra, y) => {
      expect list.scroll_to_row(count + extra, y) fails :no_such_row(row) and row == count + extra
    }
    :cursor_past_end(extra) => {
      expect list.put_cursor(count + extra) fails :no_such_row(row) and row == count + extra
    }
  }
}
