// Converts between a list's offset and a thumb in a track that's as tall as the viewport.

import ./layout { Height }

// The part of the scrollbar that moves, in pixels from the top of the viewport.
pub data Thumb { top: Int, length: Int }

pub data Track { viewport: Height, min_thumb: Height, total_height: Int }
  where total_height > viewport

// Returns none if the whole list fits in the viewport.
pub fn Track.of(viewport: Height, min_thumb: Height, total_height: Int) -> Track? {
  if total_height > viewport { Track { viewport, min_thumb, total_height } } else { none }
}

pub fn Track.thumb(self, offset: Int) -> Thumb {
  require 0 <= offset <= @max_offset()

  top = @travel().mul_div(offset, @max_offset(), :floor) else never
  Thumb { top, length: @thumb_length() }
}

// Returns the offset after the thumb is dragged to `top`, from where `offset` had it.
pub fn Track.dragged(self, offset: Int, top: Int) -> Int {
  require 0 <= offset <= @max_offset()

  travel = @travel()
  if travel == 0 { return offset }
  if top <= 0 { return 0 }
  if top >= travel { return @max_offset() }

  // One pixel of the track can be many screens, so just taking hold of the thumb mustn't round.
  if top == @thumb(offset).top { return offset }

  // This rounds up because `thumb` rounds down, so the thumb lands just where it was dragged.
  @max_offset().mul_div(top, travel, :ceiling) else never
}

fn Track.max_offset(self) -> Int { @total_height - @viewport }

// Returns how far the thumb can move.
fn Track.travel(self) -> Int { @viewport - @thumb_length() }

fn Track.thumb_length(self) -> Int {
  in_proportion = Int(@viewport).mul_div(@viewport, @total_height, :floor) else never
  min(max(in_proportion, @min_thumb), @viewport)
}
