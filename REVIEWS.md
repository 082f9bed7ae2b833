# Reviews
## 2027-01-06, after following was added
**No bug found.** I read the library, its claims and the demo, and called a release of the crate from Rust.

### What I tried
- The ticket's seven cases.
- Six million random calls, with each frame compared against a separate plain model of NOTES.md. A third left the list following, and 320,000 of those with a tracked cursor. They had ties, empty lists, refused calls, rows taller than the viewport, heights up to 2^32 - 1 and the largest scrolls.
- What's only tested, on 20,000 lists with wrong estimates, measured in four orders: paging from each end, flings, and scrolls of up to a screen.
- A following log of a million rows, appended to, measured and trimmed four million times. The three calls stayed under 9 µs together, and memory at 17 MB.
- Ten million rows of the greatest height, a million rows in one frame (0.24 s), heights of 0 and an index of `usize::MAX`.
- The demo, with bad commands, and emptied and refilled while following.

### For the owner to decide
Each of these keeps to NOTES.md, but could surprise a reader. They start from the ticket's list: 1000 rows, with a heading of 30 at every 50th, items of 20, a viewport of 200 and a shortest thumb of 16.
1. **Pressing End stops following a screen later.** Turn following on, move the cursor to `Last`, and append ten items. Following is off, with the end 20 pixels below the viewport. If the cursor's row is first measured at 500, one item is enough. This is NOTES.md's open question, and README.md suggests `Last` for the End key. Should the cursor give way instead?
2. **A wrong estimate is enough for that.** Turn following on, move to `Last`, append one item estimated at 200, and measure it at 20. The list is at its end (offset 20020) with the cursor at y = 160, so both fit, but following has gone off for good.
3. **The pinned heading can cover the newest row.** Turn following on, and measure heading 950 at 200, or resize to 30. The frame has the last row, but the heading is drawn over the whole viewport. The same limit was accepted for the cursor. Is it acceptable for a followed log?
4. **Running out of room counts even between two measurements.** Go to row 990 at y = 0, and measure 990 at 5 and then 991 at 35. The anchor ends at y = 15, and the end is 15 pixels out of view. In the other order, neither moves.
5. **A page up can skip part of a row whose measurement is out of date.** Measure 519 at 20, go to 520 at y = 0, scroll by -200, and measure 519 at 100. It stays at y = 180, so its last 80 pixels are never shown. An estimated row would have grown upward.
6. **A thumb with under two pixels to travel is unreliable.** Go to row 500, resize to 17, and drag the thumb to 0, where it's already drawn. The list jumps to row 0. In a viewport of 16, `drag_thumb(i64::MAX)`, which README.md also suggests for End, does nothing.
7. **A drag to the end doesn't always hold it.** Drag to 184, and measure 999 at 20 and then at 80: the end is 60 pixels out of view. With only the first five rows, which fit, call `drag_thumb(i64::MAX)` and measure row 1 at 500: it's 390 out of view. README.md's account of what's proved left out that second exception.

## 2027-01-06, a second look
**No bug found.** I called a release of the crate from Rust, and looked where the review above didn't.

### What I tried
- Threads: two writers and four readers on one followed log behind a `RwLock`, a list handed through 40,000 threads, and lists that are dropped by another thread or as their thread ends.
- Stacks of 16 to 256 KiB. 128 KiB was enough for two million rows. With less, calls are refused, and the list stays usable.
- Memory: 100,000 lists at once (5.5 KB for each of 100 rows), a million rows thinned to 33,000 and refilled twelve times, `stet::compact`, and 40 million refused calls. Nothing leaked.
- 20,000 random bulk edits, collapses and drags, of up to a million rows each, on lists of up to 2.5 million. Each frame's rows, total height and choice of pinned heading matched a flat list's.
- Paging the cursor from both ends of every list of up to four rows, with heights and estimates on either side of the viewport's (3.5 million runs). Each reached the other end, and each row that fits was shown whole. The only rows never seen were those of README.md's accepted limit, a tall row under a heading as tall as the viewport.
- A million random commands to the demo, with the text that it drew compared against the whole document. The only surprise was item 2 below.
- The crate's generated documentation calls `ScrollList`'s six `every method` claims "not proved". The prover does check them: it refused a scratch copy whose `scroll_by` broke two.

### For the owner to decide
Each of these keeps to NOTES.md. They start from the same list as those above, unless they say otherwise.
1. **There's no safe way to replace rows.** Go to row 505 at y = 0, remove 500..600, and insert the same hundred rows at 500. The reader is now at row 600. Replacing the cursor's row likewise moves the cursor to the next. Or collapse 50, remove heading 100 and insert it again: group 50 has opened, though inserting first leaves it collapsed. Should there be a call that replaces rows, or advice in README.md?
2. **A scroll can be cut short by an end that's only estimated.** Go to row 3 at y = 0, measure the frame at its estimates, scroll by -200, and measure rows 1 and 2 at 100. The text has moved by 70, and the top is still 160 away. So the reader gets neither the distance nor the end.
3. **A page can move an untracked cursor the other way.** Put the cursor on 511, scroll by 180, and page up: it's on 512. Put it on 500, drag to 0, and page down: it's on 9. Pages start from the screen, while down and up start from the cursor.
4. **README.md's advice for a clicked heading stops following.** Append a heading and two items, turn following on, go to row 1000 at y = 130, where it's drawn, and collapse it. The list is still at its end, but following is off.
5. **Trimming a log can open a collapsed group.** Collapse 0, and remove row 0, as a log that drops its oldest row would. Its 49 items appear, with no heading left to collapse them by.
6. **README.md's measuring loop is slow when estimates are far too small.** It takes a whole frame for each measurement. With a million rows estimated at 1 that are really 35, and a viewport of 2160, turning following on measured 2160 rows to show 62, in 0.27 s. With estimates of 20 it took 1 ms.
7. **A memory limit can cost the viewer its list.** Insert a million rows under `stet::Limits::new().memory(16 << 20)`. The error says that the list is closed, and the next call returns `HandleClosed`. With 4 MiB the list survives, and with 32 MiB the insertion works. There's no limit by default. README.md says that the proofs don't cover running out of memory, but not that it can close the list.
