//! Checks that values and errors cross between Rust and the library.
use stet_longlist::{NewRow, ScrollList};

const ITEM: NewRow = NewRow { estimate: 10, is_heading: false };

#[test]
fn a_frame_arrives_as_plain_data() {
    let mut list = ScrollList::new(&[ITEM; 100], 20).unwrap();
    list.scroll_by(15).unwrap();
    let rows: Vec<_> = list.frame().unwrap().rows.iter().map(|row| (row.index, row.top)).collect();
    assert_eq!(rows, [(1, -5), (2, 5), (3, 15)]);
}

#[test]
fn a_height_of_zero_is_refused() {
    assert!(ScrollList::new(&[NewRow { estimate: 0, ..ITEM }], 20).is_err());
    assert!(ScrollList::new(&[ITEM], 0).is_err());
}
