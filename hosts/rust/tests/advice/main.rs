//! Runs the advice in README.md. Its code is in readme.rs, and has to match it word for word.
#[path = "../common/mod.rs"]
mod common;
mod readme;

use common::{anchor, offset};
use readme::{collapse_clicked, go_to_end};
use stet_longlist::{NewRow, ScrollList};

#[test]
fn the_readme_gives_the_code_that_is_tested_here() {
    let block = format!("```rust\n{}```\n", include_str!("readme.rs"));
    assert!(include_str!("../../../../README.md").contains(&block));
}

const HEADING: NewRow = NewRow { estimate: 30, is_heading: true };
const ITEM: NewRow = NewRow { estimate: 20, is_heading: false };

fn thousand_rows() -> ScrollList {
    let rows: Vec<_> = (0..1000).map(|i| if i % 50 == 0 { HEADING } else { ITEM }).collect();
    ScrollList::new(&rows, 200, 16).unwrap()
}

#[test]
fn going_to_the_end_holds_a_list_that_only_fits_by_its_estimates() {
    let mut list = thousand_rows();
    list.remove(5, 1000).unwrap();
    list.put_cursor(0).unwrap();
    go_to_end(&mut list).unwrap();
    list.measure(1, 500).unwrap();
    assert_eq!((anchor(&list), offset(&list)), ((4, 180), 390));

    let frame = list.frame().unwrap();
    assert_eq!((frame.cursor, frame.is_following), (Some(0), false));
}

#[test]
fn going_to_the_end_works_when_the_thumb_fills_its_track() {
    let mut list = thousand_rows();
    list.resize(16).unwrap();
    go_to_end(&mut list).unwrap();
    assert_eq!(offset(&list), 20184);
}

#[test]
fn going_to_the_end_leaves_following_as_it_was_even_in_an_empty_list() {
    for (count, is_following) in [(1000, false), (1000, true), (0, false), (0, true)] {
        let mut list = thousand_rows();
        list.remove(count, 1000).unwrap();
        list.set_following(is_following).unwrap();
        go_to_end(&mut list).unwrap();
        assert_eq!(list.frame().unwrap().is_following, is_following);
    }
}

/// Clicks a heading where it's drawn, which is over the rows if it's pinned.
fn click(list: &mut ScrollList, index: usize) {
    let frame = list.frame().unwrap();
    let heading = frame.pinned.iter().chain(&frame.rows).find(|row| row.index == index).unwrap();
    collapse_clicked(list, heading).unwrap();
}

#[test]
fn a_click_leaves_a_followed_log_following() {
    let mut list = thousand_rows();
    list.insert(1000, &[HEADING, ITEM, ITEM]).unwrap();
    list.set_following(true).unwrap();
    click(&mut list, 1000);
    assert_eq!((anchor(&list), offset(&list)), ((1000, 170), 20030));
    assert!(list.frame().unwrap().is_following);
}

#[test]
fn a_click_keeps_following_even_if_the_cursor_passes_to_a_heading_far_from_the_end() {
    let mut list = thousand_rows();
    list.set_following(true).unwrap();
    list.put_cursor(999).unwrap();
    list.insert(1000, &[HEADING, NewRow { estimate: 145, ..ITEM }]).unwrap();
    assert_eq!((anchor(&list), offset(&list)), ((999, 5), 20175));

    click(&mut list, 950);
    assert_eq!((anchor(&list), offset(&list)), ((1001, 55), 19195));
    let frame = list.frame().unwrap();
    assert_eq!((frame.cursor, frame.is_following), (Some(950), true));
}

#[test]
fn a_click_keeps_the_heading_under_the_pointer_if_the_list_is_not_following() {
    // The heading is among the rows, pinned, and pushed up by the next.
    for (row, y, expected) in [
        (505, 150, ((500, 40), 10060)),
        (520, 0, ((500, 0), 10100)),
        (550, 10, ((500, -20), 10120)),
    ] {
        let mut list = thousand_rows();
        list.scroll_to_row(row, y).unwrap();
        click(&mut list, 500);
        assert_eq!((anchor(&list), offset(&list)), expected);
        assert!(!list.frame().unwrap().is_following);
    }
}
