# Notes
## Open questions about the spec
- **Where does the row that takes over from a removed anchor go?** It moves up into the anchor's place, as the rows below any deleted row do. The other reading is that it stays where it was, and the rows above come down.
- **Is an anchor that's hidden by a collapse "removed"?** Not here: its heading takes over, so that a click on the pinned heading leaves that heading under the pointer.
- **Do groups nest?** Not here. A group is a heading and the items up to the next heading.

## Rules that must always hold
1. **No gaps.** The rows on screen meet with no gaps or overlaps, in whole pixels, and fill the viewport if the list is long enough.
2. **The right rows.** I see my rows in order, at their latest heights. None is skipped, except the items of a collapsed group, which I never see.
3. **My place is kept.** The anchor is a row that I can see. Changes above it never move it on screen, unless the list runs out of room.
4. **The next row takes over.** If the anchor is removed, the next surviving row becomes the anchor.
5. **The right heading.** The pinned heading is that of the top row's group, and it never covers the next heading.
6. **An honest scrollbar.** The thumb stays in its track, and is at an end of it when the list is.
