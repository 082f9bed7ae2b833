# Notes
## Rules that must always hold
1. **No gaps.** The rows on screen meet with no gaps or overlaps, in whole pixels, and fill the viewport if the list is long enough.
2. **The right rows.** I see my rows in order, at their latest heights. None is skipped, except the items of a collapsed group, which I never see.
3. **My place is kept.** The anchor is a row that's in view. Changes above it never move it on screen, unless the list runs out of room. Measuring it never pushes any of a later row off the top of the screen.
4. **The next row takes over.** If the anchor is removed, the next surviving row becomes the anchor. A list that's following then scrolls on from there.
5. **The right heading.** The pinned heading is that of the top row's group, and it never covers the next heading.
6. **An honest scrollbar.** The thumb stays in its track, and is at an end of it when the list is. If it has two pixels or more to travel, it's at an end only then, and taking hold of it without moving it never scrolls the list.
7. **Paging skips nothing.** A scroll of up to a screen moves the text by just the distance asked, unless the list runs out of room. So paging by a screen in either direction, measuring each screen, skips no text, even where every earlier measurement is out of date.
8. **I see the cursor.** Once I've moved it, I see it until I scroll away: all of it if it fits, and then never under the pinned heading. The cursor is never on a hidden row.
9. **Paging the cursor shows every row.** Paging it from one end, measuring each screen, shows every row that isn't hidden and reaches the other end. One screen of a row that's taller than the viewport counts as showing it. If I start from the end of a list that's following, the pinned heading may cover the last row.
10. **I see the end.** While the list is following, every frame shows its end.
11. **End keeps following.** While the list is following, last and page down never lead to following going off. They put the cursor on the last row that isn't hidden, and then do just what turning following on again would, which counts as scrolling away in rule 8.

## Other rules
These are the ones that neither SPEC.md nor README.md gives.

### The anchor
A tracked cursor is the anchor, and where its rules differ from these, they apply instead.
- An edit or a resize changes the anchor only if that row is removed, hidden or left out of view. If it's left below the viewport, the nearest row in view takes over. A resize holds the viewport's top edge still.
- If the anchor is removed, or measuring would leave it wholly above the viewport, the next row that isn't hidden takes over. It goes to the old anchor's place, or to the top if that was cut off there, as near as there's room for. If there's no such row, the list shows its end, and the last row that isn't hidden takes over.
- A heading takes over from an anchor that its collapse hides, where it is on screen or else at the top.
- Rows that are inserted at the anchor's index go above it, even at the top of the list, where they're then out of view.
- After a scroll that moves the list, the anchor is the first row that starts in view, or else the row that fills the viewport. But it stays below any row in view that's above the old anchor and was just uncovered or isn't measured yet, so that measuring those doesn't push what's being read. If the old anchor has left by the bottom edge, the last row in view stands in for it.
- A fling, or a drag that leaves the list at an end, anchors the row at that end instead. The drag does so even if the list was already there, and a scroll that lands exactly on an end isn't a fling. Any other drag that scrolls anchors the first row that starts in view, or else the row that fills the viewport.
- Going to a hidden row goes to its heading, without opening the group. Going to a `y` that leaves the row out of view anchors the nearest row in view.
- When the anchor is measured, it grows upward if it took over from a row further down, or from the end of the list, and its height is an estimate or is stale. Otherwise it grows downward.
- The anchor's height is *stale* if a scroll up anchored that row when it had been wholly out of view. This lasts until it's measured, or a call leaves another row as the anchor.

### Groups
- Items before the first heading are in no group, and nothing is pinned over them. Any heading is pinned, however tall it is.
- A new heading is open, and takes over the items below it. A new item joins the group above it, and is hidden if that's collapsed.
- A removal never hides a row. Items that lose their heading join the group above, which opens if they were showing.

### The scrollbar
- The track is as tall as the viewport. The thumb's length is the viewport's share of the list, but at least the minimum if the track is that tall.
- The thumb has gone the same share of its way as the list has, rounded down. If that's 0 and the list is scrolled at all, it's drawn at 1, unless it has less than two pixels to travel.
- A drag that moves the thumb lands on the least offset whose share of the way is where it was dragged. A thumb with one pixel to travel always takes the list to the end that it's dragged to, and one that fills its track can't be dragged.

### The cursor
- A list has at most one cursor. A new or emptied list has none, and a move in an empty list does nothing.
- A row's *clearance* is its heading's height, or 0 if it's a heading or in no group.
- Down, up and a put scroll the least that shows the whole row with its y at least its clearance. If the clearance doesn't fit, the row ends at the viewport's bottom. For a row that's taller than the viewport, they scroll the least that fills it. At an end of the list, down and up stay on the same row.
- A put on a hidden row first opens its group, as `set_collapsed` would with the cursor untracked, and then scrolls from there.
- Page down goes to the first row that starts below the viewport's top and ends below its bottom. Its y is its clearance, or the nearest that shows it whole or fills the viewport. With no such row, it does as last.
- Page up goes to the last row that starts above the pinned heading's bottom, as that's drawn, and ends above the viewport's bottom. With nothing pinned, the row has to start above the viewport's top. With no such row, it does as first.
- If the cursor's row is removed, it passes to the next surviving row that isn't hidden, or else the last such row. If a collapse hides it, it passes to its heading. A tracked cursor is tracked on its new row.
- A tracked cursor grows downward, and so does the anchor that it leaves when tracking ends. When it's measured or passes to another row, or the viewport is resized, the list then scrolls the least that keeps it wholly in view, or filling the viewport. So a tall cursor that shrinks stays the anchor.
- A tracked cursor pushes the pinned heading only if its y is 0 or more and it isn't that heading. The list doesn't scroll for this, and a heading that's pushed out of sight is still in the frame.

### Following
- Turning following on, and each edit or resize while it's on, scrolls to the end and anchors the last row that isn't hidden, as a drag there does. A tracked cursor stays the anchor instead, and the list goes only as far as keeps that row wholly in view, or filling the viewport.
