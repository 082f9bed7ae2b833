# longlist
The scroll model of a long list, as a library for a viewer in Rust. The list can have millions of rows, in collapsible groups, whose heights are only estimates until they're drawn. The viewer reports measurements, insertions, removals and collapses. The library says which rows to draw and where, which heading to pin and where the scrollbar's thumb is. It holds one visible row, the *anchor*, still on screen while the list changes, and keeps a *cursor* for the keyboard and for search. It can also *follow* the end of a log that's still being written.

## Using it
Build the crate, and add `stet_longlist = { path = "dist/rust" }` to your dependencies, with the path adjusted to suit.
```sh
stet release --lib rust longlist.stet -o dist/rust
```
```rust
use stet_longlist::{Move, NewRow, ScrollList};

fn main() -> Result<(), Box<dyn std::error::Error>> {
    let rows: Vec<_> =
        (0..1_000_000).map(|index| NewRow { estimate: 20, is_heading: index % 50 == 0 }).collect();
    let mut list = ScrollList::new(&rows, 600, 16)?; // The viewport, and the shortest thumb.
    list.scroll_to_row(500_010, 100)?;

    // Measuring can bring more rows into view, so repeat it until a frame has no estimates.
    let frame = loop {
        let frame = list.frame()?;
        let mut rows = frame.rows.iter().chain(&frame.pinned);
        let Some(row) = rows.find(|row| !row.is_measured) else { break frame };
        list.measure(row.index, 35)?; // Your layout's height for that row goes here.
    };

    // Draw `frame.rows` at their `top`s, then `frame.pinned` over them, then `frame.thumb`.
    assert!(frame.rows.iter().any(|row| row.index == 500_010 && row.top == 100));
    assert_eq!(frame.pinned.map(|heading| heading.index), Some(500_000));

    // Put the cursor on a search hit, and press the down arrow. Measure and draw as above.
    list.put_cursor(700_020)?;
    list.move_cursor(Move::Down)?;
    assert_eq!(list.frame()?.cursor, Some(700_021));

    // Follow the end, and watch a new row arrive at the bottom.
    list.set_following(true)?;
    list.insert(list.count()?, &[NewRow { estimate: 40, is_heading: false }])?;
    let frame = list.frame()?;
    assert!(frame.is_following);
    assert_eq!(frame.rows.last().map(|row| (row.index, row.top)), Some((1_000_000, 560)));
    Ok(())
}
```
The viewer keeps the rows' contents, and names a row by its index, which counts hidden rows too. A height is a whole number of pixels, and at least 1.

| Call | What it does |
|-|-|
| `frame()` | Returns the rows in view, the pinned heading, the thumb, the anchor, the cursor and whether the list is following |
| `measure(index, height)` | Reports a row's true height, as often as it changes |
| `insert(index, rows)`, `remove(start, end)` | Adds or removes any number of rows |
| `set_collapsed(index, is_collapsed)` | Collapses or opens a heading's group |
| `scroll_by(pixels)`, `drag_thumb(top)` | Scrolls by the wheel, or by the scrollbar |
| `scroll_to_row(index, y)` | Puts a row at `y` on screen, and makes it the anchor |
| `put_cursor(index)`, `clear_cursor()` | Puts the cursor on a row and shows it, opening its group if need be, or takes the cursor away |
| `move_cursor(move)` | Moves the cursor and scrolls to it |
| `set_following(is_following)` | Scrolls to the end and follows it, or stops following |
| `resize(viewport)`, `count()` | Changes the viewport's height, and counts the rows |

- The pinned heading is drawn over the top of the rows. So to show a row without putting the cursor on it, pass `scroll_to_row` a `y` of at least that heading's height, and call it again once the frame is measured, as the demo's `go_to` does.
- When the window's width changes, measure each row again as it's drawn. A frame still says `is_measured` for those rows, so keep track of which are out of date. Paging by a screen then skips no text in either direction.
- Measuring can nudge the thumb off the pointer. To keep it there, drag again once the frame is measured, as the demo's `drag` does.
- A *fling* is a `scroll_by` that an end of the list cuts short, with no row staying in view. It stays at that end as the screen is measured, as a drag there does. After any other scroll, measuring can push the end out of view. For Home and End, which have to work from nearby too, use the cursor's `First` and `Last`, or to leave the cursor on its row, `scroll_to_row(0, 0)` and `go_to_end` below.
- To collapse a clicked heading, pass the frame's row or pinned heading to `collapse_clicked` below. A plain `set_collapsed` holds the anchor still, which can move the heading off the pointer.

These two are for you to copy. Both end tracking of the cursor, which is described next.
```rust
use std::error::Error;
use stet_longlist::{PlacedRow, ScrollList};

/// Goes to the end of any list, and stays there as the screen's estimated rows are measured. The
/// cursor keeps to its row, and following is left as it was.
pub fn go_to_end(list: &mut ScrollList) -> Result<(), Box<dyn Error>> {
    let was_following = list.frame()?.is_following;
    list.set_following(true)?;
    Ok(list.set_following(was_following)?)
}

/// Collapses one of the frame's headings. A list that's following carries on, and any other keeps
/// the heading under the pointer if it has room.
pub fn collapse_clicked(list: &mut ScrollList, heading: &PlacedRow) -> Result<(), Box<dyn Error>> {
    if list.frame()?.is_following {
        list.set_following(true)?; // This ends tracking, so the cursor can't hold the list back.
    } else {
        list.scroll_to_row(heading.index, heading.top)?;
    }
    Ok(list.set_collapsed(heading.index, true)?)
}
```

### The cursor
| `Move` | Where the cursor goes | The demo's command |
|-|-|-|
| `Down`, `Up` | To the next or previous row that isn't hidden, scrolling as little as it can. With no cursor, to the anchor | `down`, `up` |
| `PageDown` | To the next row that runs past the viewport's bottom, which goes just below its heading | `pagedown` |
| `PageUp` | To the last row that's cut off at the top, under the pinned heading or above the screen, which goes to the bottom | `pageup` |
| `First`, `Last` | To that end of the list | `first`, `last` |

After a put or a move the cursor is *tracked*, except after `Last` or `PageDown` while the list is following. A tracked cursor is the anchor, and stays in view as rows are measured and edited and the viewport is resized, so there's no call to repeat. It pushes the pinned heading up if that would cover it, so clip the heading to the viewport. A row that's taller than the viewport fills it instead, and there are two limits on such a row:
- Once its top is off the screen, the pinned heading is drawn over it. A heading that's at least as tall as the viewport can then cover all of it that's in view.
- Paging shows one screen of it, and then goes on to another row. The rest of it takes a scroll.

Any `scroll_by`, `drag_thumb`, `scroll_to_row` or `set_following(true)` ends tracking, even if nothing moves. The cursor then keeps to its row, in view or not. NOTES.md has the exact rules.

### Following the end
`set_following(true)` scrolls to the end and anchors the last row that isn't hidden. The list then goes on to the new end after each insertion, removal, measurement, collapse, opening and resize. A list that's empty or fits in the viewport can follow too.

Following goes off on `set_following(false)`, on `scroll_to_row`, and whenever a call leaves the list short of its end, as a scroll up of one pixel does. It never comes on by itself, so draw its switch from `frame.is_following`.

While the list is following, `Last` and `PageDown` put the cursor on the last row that isn't hidden, and then do as `set_following(true)` does. So following carries on, and the cursor isn't tracked. It keeps to its row, and may leave the screen or be under the pinned heading.

A put or any other move that leaves the list at its end doesn't stop following either, but it tracks the cursor, which is never scrolled out of view. The list follows until that row reaches the top of the screen, and following goes off when it can't keep up. To carry on, call `set_following(true)` again, which leaves the cursor behind.

## The demo
hosts/rust/ is a small viewer that draws a million rows as text, and marks the cursor with `<`. Once the crate is built, from that folder:
```sh
printf 'goto 600045\nremove 0 300000\ncollapse 300000\n' | cargo run
printf 'cursor 600045\ndown\npagedown\npageup\nlast\nclear\n' | cargo run
printf 'follow on\ninsert 1000000 20\nfollow off\ninsert 1000020 20\n' | cargo run
cargo test
cargo run --release --example timing
```
On a million rows with 40 in view, a frame, a scroll, a move of the cursor, a collapse or a change to one row takes under 10 µs, following or not, and making the list takes about 10 ms. Rows are kept in a balanced tree, so a collapse, or a move past a collapsed group, costs the same whatever the group's size.

## What's proved
These hold for every list, and every call of the Stet library. A row is *in view* if any of it is in the viewport, even under the pinned heading. The heading can therefore cover the anchor, or the end that's being followed.

### Every frame
- **No gaps.** A frame's rows meet exactly, and cover the viewport, or all of the list if that's shorter.
- **The right rows.** They're all the rows in view, in order and at their latest heights, and no item of a collapsed group is among them. An edit changes only the rows that it names, except that a removal opens a group that would otherwise hide rows. The only other call that changes a row is `put_cursor`, which opens a hidden row's group.
- **The right heading.** The pinned heading is that of the top row's group. It's at the top unless it rests on the next heading or on a tracked cursor, and covers no later heading.
- **There's an anchor.** It's always in view, unless the list is empty.

### Edits and resizes, when the list isn't following
An *edit* is a measurement, an insertion, a removal, a collapse or an opening. There's one exception to where these rules leave the anchor: when a tracked cursor is measured or removed, or the viewport is resized, the list may scroll to keep the cursor in view.
- **My place is kept.** An edit never moves the anchor on screen, unless the list runs out of room, or the anchor itself is removed, hidden or shrunk out of view. When the anchor is measured its top stays still, or its bottom if the reader came to it from below and this is its first measurement, or its first since a scroll up uncovered it and made it the anchor. A resize keeps the viewport's top edge if there's room, and keeps the anchor if that's still in view.
- **The next row takes over.** When the anchor is removed, or measuring would leave it wholly above the viewport, the next row that isn't hidden becomes the anchor. It goes to the old anchor's place, or to the top if that was cut off there, as near as there's room for. If there's no such row, the list shows its end, and its last shown row takes over.
- **Otherwise a nearby row does.** When the anchor is hidden, its heading takes over. When measuring or a resize leaves it below the viewport, the nearest row in view does.
- **Measuring skips nothing.** It never pushes any of a row that comes after the anchor off the top of the screen.
- **A clicked heading stays under the pointer.** The calls of `collapse_clicked` leave any heading where it was drawn, unless the list runs out of room.

### Scrolling
- **Scrolling doesn't make the text jump.** `scroll_by` moves by just the distance asked, or stops at an end, and chooses the anchor as NOTES.md says. If the next call measures a row that was out of view before the scroll, no row that stayed in view through the scroll moves, unless the list runs out of room.
- **A scroll up skips nothing.** If the next call measures a row that the scroll uncovered, whether or not it was measured before, the old anchor doesn't move either, even if it's now below the screen, unless the list runs out of room. The one exception is a fling, so this holds for every scroll of up to a screen.
- **A fling arrives.** It anchors the list as a drag to that end does. The next measurement leaves the list there, unless it changes a last row that was already measured.
- **Going to a row.** `scroll_to_row` puts the row, or its heading if it's hidden, at any `y` or as near as there's room for. That row is then the anchor, or else the nearest row in view is.
- **An honest scrollbar.** There's a thumb just when the list doesn't fit. It stays in its track, and is at an end when the list is. It has gone the same share of its way as the list has, rounded down, except that it's at 1 and not 0 once the list is scrolled, if it has two pixels or more to travel. Its length is the viewport's share of the list, but at least the minimum if the track has room.
- **Taking hold of the thumb doesn't scroll.** If it has two pixels or more to travel, it's at an end of its track just when the list is at that end, and a drag to where it's drawn leaves the offset as it was.
- **The thumb follows the pointer.** It lands just where it's dragged, or at the nearest end of its track, and the list never scrolls against the drag. The offset and the anchor are then those that NOTES.md gives.
- **A drag to an end stays there.** If a drag leaves the list at either end, so does the next measurement, unless it changes a last row that was already measured. This needs a thumb, so a list that fits in the viewport isn't held at its end.
- **`go_to_end` gets there and stays.** Its calls leave any list at its end, and so does any run of measurements of estimated rows after them. The cursor's row and following are as they were. Measuring the last row a second time can still push the end out of view, unless the list is following.

### With a cursor
- **I see the cursor.** It's never on a hidden row. It's tracked from a put or a move until a clear, a scroll, a drag, going to a row or turning following on, or until the list is emptied. While the list is following, last and page down count as turning it on. All the time that the cursor is tracked, following or not, it's the anchor, and every frame shows all of it, clear of the pinned heading. If it's taller than the viewport it fills it instead, and the heading may be drawn over it.
- **It's kept in view by the least scroll,** unless the list is following. When a tracked cursor is measured or passes to the next row, or the viewport is resized, it stays as near to where it was as it can while it's shown like that and the list has room. If it's removed and no row after it is shown, the list shows its end.
- **The cursor goes where it's sent.** A put and each move choose the row and the offset that NOTES.md gives. The cursor keeps to its row through edits and scrolls. If that row is removed, it passes to the next that isn't hidden, or else the last, and if it's hidden, to its heading.
- **A page of the cursor skips no row.** From a tracked cursor, or going up from where last leaves it while following, each row that a page passes over is hidden, or was wholly in view and clear of the pinned heading just before. The cursor goes further that way unless it's on the row at that end, except that a page up from the pinned heading can stay on that row and scroll up.

### While following
- **I see the end.** While the list is following, every frame says so, and has the bottom of the last row that isn't hidden, if there are any rows. Turning it on leaves the list at its end and anchored by that row, and so does each edit or resize while it's on. So new rows can go past without ever being in a frame.
- **Pressing End never stops following.** Last and page down put the cursor on the last row that isn't hidden, and don't track it. The list is still following after any run of edits and resizes that comes next.
- **Nor does a click on a heading.** The calls of `collapse_clicked` leave following as it was, wherever the cursor is.
- **A tracked cursor comes first.** It stays the anchor instead, and an edit or a resize takes the list only as near to its end as keeps the cursor shown. If that's short of the end, following goes off, even if an estimate that's too tall was the only cause.
- **My place is still kept.** An edit above the anchor doesn't move that row, unless it hides it or the list runs out of room.
- **Measuring still skips nothing,** if the cursor is tracked, or the measured row is the anchor or above it.
- **Following stops just when it should.** It's off at first, and only `set_following(true)` turns it on. It goes off just when it's turned off, on going to a row, or when a call leaves the list short of its end. Turning it off doesn't scroll or change the anchor.

### Every call
- **A refusal changes nothing.** A call returns a `Problem` just when it's given a bad position, and leaves the rows, the cursor, following and the reader's place as they were.
- **Every call ends, and doesn't panic,** apart from the cases below. The tree stays balanced.

### Where the proofs stop
- They don't cover running out of memory or stack.
- A list of over 2^31 rows can be too tall for a 64-bit sum. That's checked as it runs, and the call panics, which can close the list.
- They take the compiler and the generated crate on trust. That includes refusing a height of 0 or an index above 2^56, which is checked on every call from Rust, before the library runs.
- Their terms, such as where a row's top is, are the `spec fn`s in the source. The rules that span several calls are in laws.stet.

## What's only tested
- Which `Problem` a refused call returns, the position in it, and its message.
- That a scroll of up to a screen, from a frame that's been measured, still moves by just the distance asked once the whole new frame is measured, unless the list runs out of room. The proofs cover the first measurement.
- That paging by a screen from either end, measuring each screen, shows all of the text, even where every earlier measurement is out of date. The proofs cover the first measurement after a page up.
- That a fling is still at its end once the whole frame is measured. The proofs cover the first measurement here too.
- That paging the cursor from one end, measuring each screen, shows every row and reaches the other end. The pinned heading may cover the last row if it starts from the end of a list that's following. The proofs cover each page, and that measuring keeps the cursor on its row, and in view if it's tracked.
- That a height of 0 is rejected, and leaves the list unchanged and usable.
- That 256 KiB of stack is enough for two million rows.
- The Rust crate and the demo.
- The Rust code of the advice above, which hosts/rust/tests/advice/ runs word for word. The proofs are about the same calls, made from Stet.

tests/model.tests also runs every call, including refused ones, beside a plain model that lays out the whole list and works out its own offset, anchor and cursor, and whether it's following. The timings above are measured by hand. NOTES.md has the choices that the spec left open.
