//! Runs the advice in README.md. Its code is in readme.rs, and has to match it word for word.
mod readme;

use readme::go_to_end;
use stet_longlist::{NewRow, ScrollList};

#[test]
fn the_readme_gives_the_code_that_is_tested_here() {
    let block = format!("```rust\n{}```\n", include_str!("readme.rs"));
    assert!(include_str!("../../../../README.md").contains(&block));
}

const HEADING: NewRow = NewRow { estimate: 30, is_heading: true };
const ITEM: NewRow = NewRow { estimate: 20, is_heading: false };

fn thousand_rows() -> ScrollList {
    let rows: Vec<_> = (0..1000).map(|i| if i % 50 == 0 { HEADING } else { ITEM }).collect();
    ScrollList::new(&rows, 200, 16).unwrap()
}

/// Returns the anchor's index, its y, and the list's offset.
fn place(list: &ScrollList) -> (usize, i64, i64) {
    let frame = list.frame().unwrap();
    let anchor = frame.rows.iter().find(|row| Some(row.index) == frame.anchor).unwrap();
    (anchor.index, anchor.top, frame.offset)
}

#[test]
fn going_to_the_end_holds_a_list_that_only_fits_by_its_estimates() {
    let mut list = thousand_rows();
    list.remove(5, 1000).unwrap();
    list.put_cursor(0).unwrap();
    go_to_end(&mut list).unwrap();
    list.measure(1, 500).unwrap();
    assert_eq!(place(&list), (4, 180, 390));

    let frame = list.frame().unwrap();
    assert_eq!((frame.cursor, frame.is_following), (Some(0), false));
}

#[test]
fn going_to_the_end_works_when_the_thumb_fills_its_track() {
    let mut list = thousand_rows();
    list.resize(16).unwrap();
    go_to_end(&mut list).unwrap();
    assert_eq!(list.frame().unwrap().offset, 20184);
}

#[test]
fn going_to_the_end_leaves_following_as_it_was_even_in_an_empty_list() {
    for (count, is_following) in [(1000, false), (1000, true), (0, false), (0, true)] {
        let mut list = thousand_rows();
        list.remove(count, 1000).unwrap();
        list.set_following(is_following).unwrap();
        go_to_end(&mut list).unwrap();
        assert_eq!(list.frame().unwrap().is_following, is_following);
    }
}
