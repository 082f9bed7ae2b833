# longlist
This library is the scroll model of a long list, such as a chat or a log, for a viewer that's written in Rust. The list can have millions of rows, in collapsible groups, whose heights are only estimates until they're drawn.

Your viewer keeps the rows' contents and does the drawing. The library tells it which rows to draw and where, which heading to pin at the top, and where the scrollbar's thumb is. As the list changes, the library holds one row in view, the *anchor*, still on screen, so that the reader keeps their place. It can also keep a *cursor* for the keyboard, and *follow* the end of a log that's still being written.

## Getting started
Build the crate, and add `stet_longlist = { path = "dist/rust" }` to your dependencies, with the path adjusted to suit.
```sh
stet release --lib rust longlist.stet -o dist/rust
```
This program makes a list, measures and draws a frame, and keeps the reader's place through an edit.
```rust
use std::error::Error;
use stet_longlist::{Frame, NewRow, ScrollList};

/// Measuring can bring more rows into view, so this goes on until a frame has no estimates.
fn measured_frame(list: &mut ScrollList) -> Result<Frame, Box<dyn Error>> {
    loop {
        let frame = list.frame()?;
        let mut rows = frame.rows.iter().chain(&frame.pinned);
        let Some(row) = rows.find(|row| !row.is_measured) else { return Ok(frame) };
        list.measure(row.index, 35)?; // Your layout's height for that row goes here.
    }
}

fn main() -> Result<(), Box<dyn Error>> {
    // Make a million rows, with a heading at every 50th, and go to one in the middle.
    let rows: Vec<_> =
        (0..1_000_000).map(|index| NewRow { estimate: 20, is_heading: index % 50 == 0 }).collect();
    let mut list = ScrollList::new(&rows, 600, 16)?; // The viewport, and the shortest thumb.
    list.scroll_to_row(500_010, 100)?;

    // Draw the rows, then the pinned heading over them, and then the scrollbar.
    let frame = measured_frame(&mut list)?;
    for row in frame.rows.iter().chain(&frame.pinned) {
        println!("row {} is at y = {}", row.index, row.top);
    }
    println!("the thumb is {:?}", frame.thumb);
    assert!(frame.rows.iter().any(|row| row.index == 500_010 && row.top == 100));
    assert_eq!(frame.pinned.map(|heading| heading.index), Some(500_000));

    // Insert three rows far above. The reader's row has a new index, but hasn't moved.
    list.insert(7, &[NewRow { estimate: 20, is_heading: false }; 3])?;
    let frame = measured_frame(&mut list)?;
    assert!(frame.rows.iter().any(|row| row.index == 500_013 && row.top == 100));
    Ok(())
}
```
You name a row by its index, which counts hidden rows too. A group is a heading and the items up to the next heading, so groups don't nest.

| Call | What it does |
|-|-|
| `frame()` | Returns what to draw, the anchor, the cursor and whether the list is following |
| `measure(index, height)` | Reports a row's true height, as often as it changes |
| `insert(index, rows)`, `remove(start, end)` | Adds or removes any number of rows |
| `set_collapsed(index, is_collapsed)` | Collapses or opens a heading's group |
| `scroll_by(pixels)`, `drag_thumb(top)` | Scrolls by the wheel, or by the scrollbar |
| `scroll_to_row(index, y)` | Puts a row at `y` on screen, or as near as it can, and makes it the anchor |
| `put_cursor(index)`, `clear_cursor()` | Puts the cursor on a row and shows it, opening its group if need be, or takes the cursor away |
| `move_cursor(move)` | Moves the cursor and scrolls to it |
| `set_following(is_following)` | Scrolls to the end and follows it, or stops following |
| `resize(viewport)`, `count()` | Changes the viewport's height, and counts the rows |

### The cursor
`Down` and `Up` move the cursor to the next or previous row that isn't hidden, or to the anchor if there's no cursor yet. `PageDown` takes the next row that runs past the bottom to just below its heading, and `PageUp` takes the last row that's cut off at the top to the bottom. `First` and `Last` go to the ends of the list.

After a put or a move the cursor is *tracked*. It's then the anchor, and stays in view through edits and resizes. It pushes the pinned heading up if that would cover it, so clip the heading to the viewport. Any `scroll_by`, `drag_thumb`, `scroll_to_row` or `set_following(true)` ends tracking, even if nothing moves, and the cursor then keeps to its row, in view or not. Clearing the cursor ends tracking too.

### Following the end
After `set_following(true)`, the list goes on to its new end after each edit or resize, even if it's empty or fits in the viewport. Following goes off when you turn it off, when you go to a row, and whenever a call leaves the list short of its end. It's off at first and never comes on by itself, so draw its switch from `frame.is_following`.

A tracked cursor is never scrolled out of view, so following also goes off once it would take the cursor off the screen, even by a wrong estimate. To carry on, turn it on again. While the list is following, `Last` and `PageDown` do that for you, and so don't track the cursor.

## Advice
- A row under the pinned heading counts as in view. So to show a row without the cursor, pass `scroll_to_row` a `y` of at least that heading's height, and call it again once the frame is measured, as the demo's `go_to` does.
- When the window's width changes, measure each row again as it's drawn. A frame still says `is_measured` for those rows, so keep track of which are out of date.
- Measuring can nudge the thumb off the pointer. To keep it there, drag again once the frame is measured, as the demo's `drag` does.
- A *fling* is a `scroll_by` that an end of the list cuts short, with no row staying in view. It stays at that end as the screen is measured, as a drag there does, but after any other scroll, measuring can push the end out of view. So for Home and End use `First` and `Last`, or to leave the cursor on its row, `scroll_to_row(0, 0)` and `go_to_end` below.
- To collapse a clicked heading, use `collapse_clicked` below. A plain `set_collapsed` holds the anchor still, which can move the heading off the pointer.

These two functions are for you to copy. Both end tracking of the cursor.
```rust
use std::error::Error;
use stet_longlist::{PlacedRow, ScrollList};

/// Goes to the end of any list, and stays there as the screen's estimated rows are measured. The
/// cursor keeps to its row, and following is left as it was.
pub fn go_to_end(list: &mut ScrollList) -> Result<(), Box<dyn Error>> {
    let was_following = list.frame()?.is_following;
    list.set_following(true)?;
    Ok(list.set_following(was_following)?)
}

/// Collapses one of the frame's headings. A list that's following carries on, and any other keeps
/// the heading under the pointer if it has room.
pub fn collapse_clicked(list: &mut ScrollList, heading: &PlacedRow) -> Result<(), Box<dyn Error>> {
    if list.frame()?.is_following {
        list.set_following(true)?; // This ends tracking, so the cursor can't hold the list back.
    } else {
        list.scroll_to_row(heading.index, heading.top)?;
    }
    Ok(list.set_collapsed(heading.index, true)?)
}
```

## Limits
- A height is a whole number of pixels, and 0 is refused. So skip a resize to nothing, and remove an empty row or give it a pixel.
- A cursor that's taller than the viewport fills it. Once its top is off the screen, the pinned heading is drawn over it, and a tall enough heading can cover all of it. Paging shows only one screen of such a row, so the rest takes a scroll.
- The pinned heading can cover the anchor, or the end that's being followed. While following, new rows can also go past without ever being in a frame.
- Unless the list is following, measuring the last row a second time can push the end out of view, even after a drag, a fling or `go_to_end`. A list that fits in the viewport has no thumb, so a drag doesn't hold it at its end.
- If you set a memory limit with `stet::Limits`, a call that exceeds it can close the list, and later calls then return `HandleClosed`. There's no such limit by default.
- A list of over 2^31 rows can be too tall for a 64-bit sum. The call then panics, which can also close the list.

## What's proved
These hold for every list. An *edit* is a measurement, an insertion, a removal, a collapse or an opening. The list *runs out of room* when holding a row still would scroll it past an end. NOTES.md has the exact rules, and the claims are in longlist.stet and laws.stet.

- **Each frame is right.** It has just the rows that are in view, in order, at their latest heights and with no gaps or overlaps. The pinned heading is that of the top row's group, and never covers the next heading.
- **The reader's place is kept.** The anchor is always in view, unless the list is empty. An edit above it doesn't move it, unless that hides it or the list runs out of room. Measuring it never pushes any of a later row off the top of the screen. While the list isn't following, an edit below the anchor is like one above it, and a removed anchor passes to the next row that isn't hidden, or else to the last such row.
- **Scrolling doesn't make the text jump.** A scroll moves by just the distance asked, or stops at an end. If the next call measures a row that the scroll uncovered, the rows that stayed in view don't move, unless the list runs out of room. After a scroll up of at most a screen, the same goes for the old anchor, even if it has left the screen.
- **The scrollbar is honest.** The thumb stays in its track, lands as near as it can to where it's dragged, and is at an end when the list is. If it has two pixels or more to travel, it's at an end only then, and taking hold of it doesn't scroll.
- **The cursor is seen.** It goes where this page and NOTES.md say, and is never on a hidden row. While it's tracked, every frame shows all of it, clear of the pinned heading, if it fits in the viewport. A page from a tracked cursor passes only over rows that were hidden or could be read in full.
- **Following shows the end.** While the list is following, every frame has the bottom of its last row that isn't hidden. Following stops only as described above, and no run of edits and resizes stops it after `Last` or `PageDown`.
- **The list stays at an end,** apart from the limits above. After a drag there or a fling, that's proved for the next measurement, and after the calls of `go_to_end`, for any run of measurements of estimated rows.
- **A click keeps its heading.** The calls of `collapse_clicked` leave following as it was. If that's off, the heading stays under the pointer, unless the list runs out of room.
- **Calls are safe.** A call returns a `Problem` just when it's given a bad position, and then changes nothing. Every call ends, and only a list that's too tall makes one panic.

The proofs don't cover running out of memory or stack, and they take the compiler and the generated crate on trust. That includes refusing a height of 0 or an index above 2^56, which is checked on every call from Rust.

## What's only tested
- A scroll of up to a screen from a measured frame has still moved by the distance asked once the whole new frame is measured, unless the list runs out of room. A fling is then still at its end.
- Paging by a screen from either end, measuring each screen, shows all of the text, even where every earlier measurement is out of date.
- Paging the cursor from one end, measuring each screen, shows every row and reaches the other end. If it starts from the end of a list that's following, the pinned heading may cover the last row.
- A refused call returns the right `Problem`, and a height of 0 leaves the list unchanged and usable.
- A stack of 256 KiB is enough for two million rows.
- The Rust crate, the demo and the Rust code on this page work as described. The proofs of the advice are about the same calls, made from Stet.

tests/sessions.tests also makes every call at random, and compares each frame with that of a plain model.

## The demo
hosts/rust/ is a small viewer that draws a million rows as text, marks the cursor with `<`, and lists its commands when it starts. Once the crate is built, run these from that folder.
```sh
printf 'goto 600045\nremove 0 300000\ncollapse 300000\n' | cargo run
printf 'cursor 600045\ndown\npagedown\npageup\nlast\nclear\n' | cargo run
printf 'follow on\ninsert 1000000 20\nfollow off\ninsert 1000020 20\n' | cargo run
cargo test
cargo run --release --example timing
```
The last of those times each call on a million rows with 40 in view. Measured by hand, making the list takes about 10 ms. A frame, a scroll, a move of the cursor, a change to one row or a collapse takes under 10 µs, whatever the group's size.
