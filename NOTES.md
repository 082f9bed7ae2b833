# Notes
## Open questions
There are none.

## Rules that must always hold
1. **No gaps.** The rows on screen meet with no gaps or overlaps, in whole pixels, and fill the viewport if the list is long enough.
2. **The right rows.** I see my rows in order, at their latest heights. None is skipped, except the items of a collapsed group, which I never see.
3. **My place is kept.** The anchor is a row that's in view. Changes above it never move it on screen, unless the list runs out of room. Measuring it never pushes any of a later row off the top of the screen.
4. **The next row takes over.** If the anchor is removed, the next surviving row becomes the anchor. A list that's following then scrolls on from there.
5. **The right heading.** The pinned heading is that of the top row's group, and it never covers the next heading.
6. **An honest scrollbar.** The thumb stays in its track, and is at an end of it when the list is. If it has two pixels or more to travel, it's at an end only then, and taking hold of it without moving it never scrolls the list.
7. **Paging skips nothing.** A scroll of up to a screen moves the text by just the distance asked, unless the list runs out of room. So paging by a screen in either direction, measuring each screen, skips no text, even where every earlier measurement is out of date.
8. **I see the cursor.** Once I've moved it, I see it until I scroll away: all of it if it fits, and then never under the pinned heading. Last counts as scrolling away while the list is following, and so does a page down. The cursor is never on a hidden row.
9. **Paging the cursor shows every row.** Paging it from one end, measuring each screen, shows every row that isn't hidden and reaches the other end. If I start from the end of a list that's following, the pinned heading may cover the last row.
10. **I see the end.** While the list is following, every frame shows its end.
11. **End keeps following.** Moving the cursor to last while the list is following never leads to following going off.

## Other rules
A tracked cursor is the anchor, and where its rules below differ from these, they apply instead.
- An edit or a resize changes the anchor only if that row is removed, hidden or left out of view. If it's left below the viewport, the nearest row in view takes over.
- If measuring the anchor would leave it wholly above the viewport, the next row that isn't hidden takes over, at the top or as near as there's room for. If there's no such row, the list shows its end.
- After a scroll in either direction, the anchor is the first row that starts in view, or else the row that fills the viewport. But it stays below any row in view that's above the old anchor and was just uncovered or isn't measured yet, so that measuring those doesn't push what's being read. If the old anchor has left by the bottom edge, the last row in view stands in for it. A scroll that moves nothing keeps the anchor.
- The exception is a fling: a scroll that an end of the list cuts short, and that leaves in view no row that was in view before. The list is then held at that end, just as after a drag to it. A scroll that lands exactly on an end isn't cut short.
- An anchor that took over from a row further down, or from the end of the list, grows upward when it's first measured. Otherwise the anchor grows downward.
- When a scroll up anchors a row that was wholly out of view before it, that row's next measurement holds the edge that an estimated row's would, even if it was measured before. This lasts until it's measured, or a call leaves another row as the anchor. A frame still says that it's been measured.
- A drag that leaves the list at its top or its end anchors the first or the last row, even if the list was already there. Any other drag that scrolls anchors the first row that starts in view, or else the row that fills the viewport.
- Rows that are inserted at the anchor's index go above it, even at the top of the list, where they're then out of view.
- The row that takes over from a removed anchor moves up into its place, or starts at the top of the viewport if the anchor was cut off there. If no row survives below a removed anchor, the list shows its end, and its last row takes over.
- A heading takes over from an anchor that its collapse hides, where it is on screen or else at the top.
- A row under the pinned heading counts as visible, so it can be the anchor, and `scroll_to_row(index, 0)` puts a row there. A heading is pinned however tall it is.
- A height of 0 is refused, for a row or the viewport. So a viewer has to skip a resize to nothing, and remove an empty row or give it a pixel.
- Groups don't nest. A group is a heading and the items up to the next heading.
- Items before the first heading are in no group, and nothing is pinned over them.
- A new heading is open, and takes over the items below it. A new item joins the group above it, and is hidden if that's collapsed.
- A removal never hides a row. Items that lose their heading join the group above, which opens if they were showing.
- Scrolling to a hidden row goes to its heading, and doesn't open the group. Scrolling a row to a `y` that leaves it out of view anchors the nearest row in view.
- Resizing keeps the viewport's top edge where it is in the list.
- The scrollbar's track is as tall as the viewport. The thumb has gone the same share of its way as the list has, rounded down. If that's 0 and the list is scrolled at all, it's drawn at 1, unless it has less than two pixels to travel.
- Dragging the thumb to where it's drawn doesn't scroll. Any other drag lands on the least offset whose share of the way is where it was dragged. A thumb with one pixel to travel always takes the list to the end that it's dragged to, and one that fills its track can't be dragged.

### The cursor
- A list has at most one cursor, and none at first. Putting it on a missing row is refused. Putting it on a hidden row first opens that group, which holds the anchor still as usual.
- A row's *room* is its heading's height, or 0 if it's a heading or in no group.
- Moves skip hidden rows, scroll only as far as the list can, and do nothing in an empty list.
- Down and up go to the next or previous row, headings included. At an end they stay on the same row, and with no cursor they go to the anchor.
- Down, up and a put scroll the least that shows the whole row with its y at least its room. If the room doesn't fit, the row ends at the viewport's bottom. For a row that's taller than the viewport, they scroll the least that fills it.
- First and last go to that row, with the list at that end.
- Page down goes to the first row that starts below the viewport's top and ends below its bottom. Its y is its room, or the nearest that shows it whole or fills the viewport. With no such row, it does as last.
- Page up goes to the last row that starts above the pinned heading's bottom, as that's drawn, and ends above the viewport's bottom. With nothing pinned, the row has to start above the viewport's top. It's placed to end at the viewport's bottom. With no such row, page up does as first.
- A page shows one screen of a row that's taller than the viewport, which counts as showing that row. The next page goes on to another row, so the rest is only reached by scrolling.
- After a put or a move the cursor is *tracked*, except after last or a page down while the list is following. A tracked cursor is the anchor, and grows downward. Clearing it ends that, and so does any scroll, drag or going to a row that isn't refused, even if nothing moves. That doesn't itself scroll or change the anchor, which still grows downward.
- When a tracked cursor is measured or passes to another row, or the viewport is resized, the list then scrolls the least that keeps it wholly in view, or filling the viewport. So a tall cursor that shrinks stays the anchor.
- If a tracked cursor's y is 0 or more, the pinned heading is pushed up so as not to cover it, unless it is that heading. The list doesn't scroll for this. A heading that's pushed out of sight is still in the frame.
- The heading isn't pushed for a cursor that starts above the viewport, as up, last and page up can leave one that's taller than it. So a heading that's at least as tall as the viewport can cover all of that cursor that's in view.
- The cursor keeps to its row through insertions and removals. If its row is removed, it passes to the next surviving row that isn't hidden, or else the last such row. If a collapse hides it, it passes to its heading. None of this starts or ends tracking, but an emptied list has no cursor.

### Following
- Following is off at first, and never comes on by itself.
- Turning it on is a scroll to the list's end, so it ends tracking, even if following was on already. The last row that isn't hidden becomes the anchor, as after a drag there. A list that's empty or fits in the viewport is at its end, and can follow too.
- While it's on, an insertion, removal, measurement, collapse, opening or resize is made as usual. The list then scrolls on to its end, and is anchored in the same way.
- It goes off when it's turned off, when I go to a row, and whenever a call leaves the list short of its end. So a scroll, a drag, a put or a move that leaves the list at its end doesn't stop it. Going off doesn't itself scroll, change the anchor or end tracking.
- While it's on, last puts the cursor on the last row that isn't hidden, and then does just what turning following on again would. So the cursor isn't tracked, keeps to its row, and may leave the screen or be under the pinned heading. A page down does the same, since at the end it always does as last.
- Following gives way to a tracked cursor, which stays the anchor. After an edit or a resize, the list scrolls toward its end only as far as keeps that row wholly in view, or filling the viewport. If that's short of the end, following goes off.
- When a put opens a group, the list follows that opening to its end, wherever the cursor was. The put then scrolls from there.
