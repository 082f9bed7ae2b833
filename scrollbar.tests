test "the thumb shows how much is in view, and where" {
  track = try Track.of(100, 10, 400)
  expect track.thumb(0) == Thumb { top: 0, length: 25 }
  expect track.thumb(100) == Thumb { top: 25, length: 25 }
  expect track.thumb(300) == Thumb { top: 75, length: 25 }
}

test "the thumb is no shorter than its minimum, unless the track is" {
  expect (try Track.of(100, 10, Int.max_value())).thumb(0).length == 10
  expect (try Track.of(8, 10, 400)).thumb(392) == Thumb { top: 0, length: 8 }
}

test "a list that fits has no scrollbar" { expect Track.of(100, 10, each(0, 100)) is none }

test "the thumb lands where it's dragged" {
  track = try Track.of(100, 10, each(101, 137, 1_000_003, Int.max_value()))
  for top in 0..=track.travel() { expect track.thumb(track.dragged(0, top)).top == top }
}

test "taking hold of the thumb doesn't scroll" {
  track = try Track.of(100, 10, 1_000_000)
  expect track.dragged(123_456, track.thumb(123_456).top) == 123_456
}

test "taking hold of a thumb with two pixels or more to travel doesn't scroll at any offset" {
  track = try Track.of(each(12, 13, 100), 10, each(102, 137, 2000))
  for offset in 0..=track.max_offset() {
    expect track.dragged(offset, track.thumb(offset).top) == offset
  }
}

test "a thumb with under two pixels to travel stays at the top until the list ends" {
  track = try Track.of(each(10, 11), 10, 400)
  for offset in 0..track.max_offset() { expect track.thumb(offset).top == 0 }
}
