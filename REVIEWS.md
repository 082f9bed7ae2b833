# Reviews
## 2027-01-06, after following was added
**No bug found.** I read the library, its claims and the demo, and called a release of the crate from Rust.

### What I tried
- The ticket's seven cases.
- Six million random calls, with each frame compared against a separate plain model of NOTES.md. A third left the list following, and 320,000 of those with a tracked cursor. They had ties, empty lists, refused calls, rows taller than the viewport, heights up to 2^32 - 1 and the largest scrolls.
- What's only tested, on 20,000 lists with wrong estimates, measured in four orders: paging from each end, flings, and scrolls of up to a screen.
- A following log of a million rows, appended to, measured and trimmed four million times. The three calls stayed under 9 µs together, and memory at 17 MB.
- Ten million rows of the greatest height, a million rows in one frame (0.24 s), heights of 0 and an index of `usize::MAX`.
- The demo, with bad commands, and emptied and refilled while following.

### For the owner to decide
Each of these keeps to NOTES.md, but could surprise a reader. They start from the ticket's list: 1000 rows, with a heading of 30 at every 50th, items of 20, a viewport of 200 and a shortest thumb of 16.
1. **Pressing End stops following a screen later.** Turn following on, move the cursor to `Last`, and append ten items. Following is off, with the end 20 pixels below the viewport. If the cursor's row is first measured at 500, one item is enough. This is NOTES.md's open question, and README.md suggests `Last` for the End key. Should the cursor give way instead?
2. **A wrong estimate is enough for that.** Turn following on, move to `Last`, append one item estimated at 200, and measure it at 20. The list is at its end (offset 20020) with the cursor at y = 160, so both fit, but following has gone off for good.
3. **The pinned heading can cover the newest row.** Turn following on, and measure heading 950 at 200, or resize to 30. The frame has the last row, but the heading is drawn over the whole viewport. The same limit was accepted for the cursor. Is it acceptable for a followed log?
4. **Running out of room counts even between two measurements.** Go to row 990 at y = 0, and measure 990 at 5 and then 991 at 35. The anchor ends at y = 15, and the end is 15 pixels out of view. In the other order, neither moves.
5. **A page up can skip part of a row whose measurement is out of date.** Measure 519 at 20, go to 520 at y = 0, scroll by -200, and measure 519 at 100. It stays at y = 180, so its last 80 pixels are never shown. An estimated row would have grown upward.
6. **A thumb with under two pixels to travel is unreliable.** Go to row 500, resize to 17, and drag the thumb to 0, where it's already drawn. The list jumps to row 0. In a viewport of 16, `drag_thumb(i64::MAX)`, which README.md also suggests for End, does nothing.
7. **A drag to the end doesn't always hold it.** Drag to 184, and measure 999 at 20 and then at 80: the end is 60 pixels out of view. With only the first five rows, which fit, call `drag_thumb(i64::MAX)` and measure row 1 at 500: it's 390 out of view. README.md's account of what's proved left out that second exception.
