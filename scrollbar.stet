// Converts between a list's offset and a thumb in a track that's as tall as the viewport.

import ./layout { Height }

// The part of the scrollbar that moves, in pixels from the top of the viewport.
pub data Thumb { top: Int, length: Int }

// The thumb is inside its track. It has gone the same share of its way as the list has, to the
// pixel below, so it's at an end when the list is.
pub spec fn Thumb.is_honest(self, viewport: Int, total_height: Int, offset: Int) -> Bool {
  travel = viewport - @length
  room = total_height - viewport
  @length >= 1
    and 0 <= @top <= travel
    and @top * room <= offset * travel < (@top + 1) * room
    and (offset > 0 or @top == 0)
    and (offset < room or @top == travel)
}

pub data Track { viewport: Height, min_thumb: Height, total_height: Int }
  where total_height > viewport

// Returns none if the whole list fits in the viewport.
pub fn Track.of(viewport: Height, min_thumb: Height, total_height: Int) -> Track? {
  if total_height > viewport { Track { viewport, min_thumb, total_height } } else { none }
}

pub fn Track.thumb(self, offset: Int) -> Thumb {
  require 0 <= offset <= @max_offset()
  claim result.is_honest(@viewport, @total_height, offset)
  claim result.length >= min(@min_thumb, @viewport)

  top = @travel().mul_div(offset, @max_offset(), :floor) else never
  Thumb { top, length: @thumb_length() }
}

// Returns the offset after the thumb is dragged to `top`, from where `offset` had it.
pub fn Track.dragged(self, offset: Int, top: Int) -> Int {
  require 0 <= offset <= @max_offset()
  claim 0 <= result <= @total_height - @viewport

  travel = @travel()
  if travel == 0 { return offset }
  if top <= 0 { return 0 }
  if top >= travel { return @max_offset() }

  // One pixel of the track can be many screens, so just taking hold of the thumb mustn't round.
  if top == @thumb(offset).top { return offset }

  // This rounds up because `thumb` rounds down, so the thumb lands just where it was dragged.
  @max_offset().mul_div(top, travel, :ceiling) else never
}

fn Track.max_offset(self) -> Int { @total_height - @viewport }

// Returns how far the thumb can move.
fn Track.travel(self) -> Int { @viewport - @thumb_length() }

fn Track.thumb_length(self) -> Int {
  in_proportion = Int(@viewport).mul_div(@viewport, @total_height, :floor) else never
  min(max(in_proportion, @min_thumb), @viewport)
}
