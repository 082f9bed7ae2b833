//! Checks the rules on a million rows, from what the frames alone show.
mod common;

use common::{anchor, cursor};
use stet_longlist::{Frame, Move, NewRow, ScrollList};

const COUNT: usize = 1_000_000;

fn million_rows(estimate: u32) -> Vec<NewRow> {
    (0..COUNT).map(|index| NewRow { estimate, is_heading: index % 50 == 0 }).collect()
}

fn assert_no_gaps(frame: &Frame, viewport: u32) {
    let mut y = frame.rows[0].top;
    assert!(y <= 0);
    for row in &frame.rows {
        assert_eq!(row.top, y);
        y += i64::from(row.height);
    }
    assert!(y >= i64::from(viewport));
}

#[test]
fn the_anchor_stays_still_through_many_changes_above_it() {
    let mut list = ScrollList::new(&million_rows(24), 1000, 16).unwrap();
    let mut index = 900_000;
    list.scroll_to_row(index, 333).unwrap();

    // Going up the list keeps the index of each heading that's still to be visited.
    for heading in (0..index).step_by(50).rev() {
        list.measure(heading + 7, 1 + heading as u32 % 97).unwrap();
        list.insert(heading + 9, &[NewRow { estimate: 31, is_heading: false }; 2]).unwrap();
        list.set_collapsed(heading, heading % 150 != 0).unwrap();
        let start = heading + heading % 7; // This is sometimes the heading itself.
        list.remove(start, start + 5).unwrap();
        index -= 3;

        let frame = list.frame().unwrap();
        assert_no_gaps(&frame, 1000);
        assert_eq!(frame.anchor, Some(index));
        assert!(frame.rows.iter().any(|row| (row.index, row.top) == (index, 333)));
    }
}

#[test]
fn the_largest_heights_and_distances_are_exact() {
    let mut list = ScrollList::new(&million_rows(u32::MAX), u32::MAX, 16).unwrap();
    let end = (COUNT as i64 - 1) * i64::from(u32::MAX);
    let expect_offset = |list: &ScrollList, offset| {
        let frame = list.frame().unwrap();
        assert_no_gaps(&frame, u32::MAX);
        assert_eq!(frame.offset, offset);
    };

    list.drag_thumb(i64::MAX).unwrap();
    expect_offset(&list, end);
    list.scroll_by(-1).unwrap();
    expect_offset(&list, end - 1);
    list.scroll_to_row(5, i64::MAX).unwrap();
    expect_offset(&list, 0);
    list.scroll_to_row(5, i64::MIN).unwrap();
    expect_offset(&list, end);
    list.scroll_by(i64::MIN).unwrap();
    expect_offset(&list, 0);
}

#[test]
fn the_reader_keeps_their_place_among_the_largest_heights() {
    let mut list = ScrollList::new(&million_rows(u32::MAX), 600, 16).unwrap();
    let deepest = 1 - i64::from(u32::MAX);
    list.scroll_to_row(7, deepest).unwrap();
    list.drag_thumb(list.frame().unwrap().thumb.unwrap().top).unwrap();
    assert_eq!(anchor(&list), (7, deepest));
    list.measure(7, 1).unwrap();
    assert_eq!(anchor(&list), (8, 0));

    list.scroll_by(i64::MAX).unwrap();
    list.measure(COUNT - 1, 35).unwrap();
    assert_eq!(anchor(&list), (COUNT - 1, 565));
    list.scroll_by(i64::MIN).unwrap();
    list.measure(0, 35).unwrap();
    assert_eq!(anchor(&list), (0, 0));
}

#[test]
fn the_cursor_steps_over_a_million_hidden_rows() {
    let mut list = ScrollList::new(&million_rows(24)[..51], 1000, 16).unwrap();
    list.insert(1, &vec![NewRow { estimate: 24, is_heading: false }; COUNT]).unwrap();
    list.set_collapsed(0, true).unwrap();
    list.put_cursor(0).unwrap();

    // This would take minutes if a step visited the rows that it skips.
    for _ in 0..50_000 {
        list.move_cursor(Move::Down).unwrap();
        assert_eq!(cursor(&list), (COUNT + 50, 24));
        list.move_cursor(Move::Up).unwrap();
        assert_eq!(cursor(&list), (0, 0));
    }
}

#[test]
fn the_cursor_moves_exactly_among_the_largest_heights() {
    for viewport in [1, 600, u32::MAX] {
        let mut list = ScrollList::new(&million_rows(u32::MAX), viewport, 16).unwrap();
        let at_bottom = i64::from(viewport) - i64::from(u32::MAX);
        for (step, expected) in [
            (Move::Last, (COUNT - 1, at_bottom)),
            (Move::PageUp, (COUNT - 2, at_bottom)),
            (Move::Up, (COUNT - 3, at_bottom)),
            (Move::PageDown, (COUNT - 2, 0)),
            (Move::Down, (COUNT - 1, 0)),
            (Move::First, (0, 0)),
        ] {
            list.move_cursor(step).unwrap();
            assert_eq!(cursor(&list), expected);
        }
        list.put_cursor(COUNT / 2).unwrap();
        assert_eq!(cursor(&list), (COUNT / 2, 0));
    }
}

#[test]
fn following_keeps_up_with_a_log_of_a_million_rows() {
    for (height, viewport) in [(24, 1000), (u32::MAX, 1), (u32::MAX, u32::MAX)] {
        let mut list = ScrollList::new(&million_rows(height), viewport, 16).unwrap();
        list.set_following(true).unwrap();

        // The log drops its oldest row for each new one.
        for _ in 0..10_000 {
            list.insert(COUNT, &[NewRow { estimate: 1, is_heading: false }]).unwrap();
            list.measure(COUNT, height).unwrap();
            list.remove(0, 1).unwrap();

            let frame = list.frame().unwrap();
            assert_no_gaps(&frame, viewport);
            let last = frame.rows.last().unwrap();
            assert_eq!((last.index, last.top + i64::from(height)), (COUNT - 1, viewport.into()));
            assert!(frame.is_following);
        }
    }
}

/// The proofs leave out running out of stack, and a viewer's thread may have little of it.
#[test]
fn a_small_stack_is_enough() {
    let session = || {
        let rows = million_rows(24);
        let mut list = ScrollList::new(&rows, 1000, 16).unwrap();
        for _ in 0..100_000 {
            list.insert(0, &rows[1..2]).unwrap(); // This would make an unbalanced tree deep.
        }
        list.insert(COUNT / 2, &rows).unwrap();
        list.remove(7, COUNT + 7).unwrap();
        list.measure(0, 5).unwrap();
        list.drag_thumb(500).unwrap();
        assert_no_gaps(&list.frame().unwrap(), 1000);
    };
    std::thread::Builder::new().stack_size(256 << 10).spawn(session).unwrap().join().unwrap();
}
