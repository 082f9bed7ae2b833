// Converts between a list's offset and a thumb in a track that's as tall as the viewport.

import ./layout { Height }

// The part of the scrollbar that moves, in pixels from the top of the viewport.
pub data Thumb { top: Int, length: Int }

// The thumb is inside its track, where `is_thumb_at` puts it, so it's at an end when the list is.
pub spec fn Thumb.is_honest(self, viewport: Int, total_height: Int, offset: Int) -> Bool {
  travel = viewport - @length
  room = total_height - viewport
  @length >= 1
    and 0 <= @top <= travel
    and is_thumb_at(@top, travel, offset, room)
    and (offset > 0 or @top == 0)
    and (offset < room or @top == travel)
}

// The thumb takes the same share of its track as the viewport does of the list, to the pixel below.
// But it's no shorter than `min_thumb`, unless the track is.
pub spec fn length_of_thumb(viewport: Int, min_thumb: Int, total_height: Int) -> Int {
  if total_height <= max(viewport, 0) { return viewport }

  min(max(viewport * viewport / total_height, min_thumb), viewport)
}

// `share` is the same share of `travel` as `offset` is of `room`, to the pixel below. The thumb can
// move by `travel`, and the list by `room`.
spec fn is_share(share: Int, travel: Int, offset: Int, room: Int) -> Bool {
  share * room <= offset * travel < (share + 1) * room
}

// With the list at `offset`, the thumb's top is at `top`. That's its share of the way, except that
// it leaves the top as soon as the list does, if it can without reaching the other end.
pub spec fn is_thumb_at(top: Int, travel: Int, offset: Int, room: Int) -> Bool {
  if travel >= 2 and offset > 0 and is_share(0, travel, offset, room) { return top == 1 }

  is_share(top, travel, offset, room)
}

// A drag to `top` takes the list from offset `from` to offset `to`. That's the least one with that
// share of the way, or as near as the track allows. But a thumb that's already there, away from the
// ends, or that can't move at all, leaves the list alone.
pub spec fn is_drag(top: Int, travel: Int, from: Int, to: Int, room: Int) -> Bool {
  wanted = max(min(top, travel), 0)
  if travel == 0 or (0 < wanted < travel and is_thumb_at(wanted, travel, from, room)) {
    return to == from
  }

  is_share(wanted, travel, to, room) and not is_share(wanted, travel, to - 1, room)
}

pub data Track { viewport: Height, min_thumb: Height, total_height: Int }
  where total_height > viewport

// Returns none if the whole list fits in the viewport.
pub fn Track.of(viewport: Height, min_thumb: Height, total_height: Int) -> Track? {
  if total_height > viewport { Track { viewport, min_thumb, total_height } } else { none }
}

pub fn Track.thumb(self, offset: Int) -> Thumb {
  require 0 <= offset <= @max_offset()
  claim result.is_honest(@viewport, @total_height, offset)
  claim result.length == length_of_thumb(@viewport, @min_thumb, @total_height)

  travel = @travel()
  share = travel.mul_div(offset, @max_offset(), :floor) else never

  // A drag to 0 goes to the top of the list, so the thumb mustn't be there before the list is.
  top = if share == 0 and offset > 0 and travel >= 2 { 1 } else { share }
  Thumb { top, length: @thumb_length() }
}

// Returns the offset after the thumb is dragged to `top`, from where `offset` had it.
pub fn Track.dragged(self, offset: Int, top: Int) -> Int {
  require 0 <= offset <= @max_offset()
  claim 0 <= result <= @total_height - @viewport
  claim is_drag(
    top,
    @viewport - length_of_thumb(@viewport, @min_thumb, @total_height),
    offset,
    result,
    @total_height - @viewport,
  )

  travel = @travel()
  if travel == 0 { return offset }
  if top <= 0 { return 0 }
  if top >= travel { return @max_offset() }

  // One pixel of the track can be many screens, so just taking hold of the thumb mustn't round.
  if top == @thumb(offset).top { return offset }

  // This rounds up because `thumb` rounds down, so the thumb lands just where it was dragged.
  @max_offset().mul_div(top, travel, :ceiling) else never
}

fn Track.max_offset(self) -> Int { @total_height - @viewport }

// Returns how far the thumb can move.
fn Track.travel(self) -> Int {
  // The list has at least a pixel for each of the thumb's, so a drag can land anywhere.
  claim 0 <= result <= @total_height - @viewport

  @viewport - @thumb_length()
}

fn Track.thumb_length(self) -> Int {
  in_proportion = Int(@viewport).mul_div(@viewport, @total_height, :floor) else never
  min(max(in_proportion, @min_thumb), @viewport)
}

// The thumb never goes up as the list goes down.
pub proof fn thumb_keeps_direction(
  top: Int,
  other_top: Int,
  travel: Int,
  offset: Int,
  other: Int,
  room: Int,
) {
  require travel >= 0 and room > 0
  require is_thumb_at(top, travel, offset, room) and is_thumb_at(other_top, travel, other, room)
  claim if offset <= other { top <= other_top }
  claim if other <= offset { other_top <= top }
}
