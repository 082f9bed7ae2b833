//! Checks that values and errors cross between Rust and the library.
use stet_longlist::{stet, NewRow, Problem, ScrollList};

const ITEM: NewRow = NewRow { estimate: 10, is_heading: false };

#[test]
fn a_frame_arrives_as_plain_data() {
    let mut list = ScrollList::new(&[ITEM; 100], 20, 16).unwrap();
    list.scroll_by(15).unwrap();
    let rows: Vec<_> = list.frame().unwrap().rows.iter().map(|row| (row.index, row.top)).collect();
    assert_eq!(rows, [(1, -5), (2, 5), (3, 15)]);
}

#[test]
fn a_height_of_zero_is_refused() {
    assert!(ScrollList::new(&[NewRow { estimate: 0, ..ITEM }], 20, 16).is_err());
    assert!(ScrollList::new(&[ITEM], 0, 16).is_err());
}

#[test]
fn a_refusal_arrives_as_a_problem_and_leaves_the_list_usable() {
    let mut list = ScrollList::new(&[ITEM; 3], 20, 16).unwrap();
    let Err(stet::Error::Failed(problem)) = list.remove(2, 4) else { panic!("it wasn't refused") };
    assert_eq!(problem, Problem::BadRange(2, 4));
    assert_eq!(problem.to_string(), "2..4 isn't a range of the list's rows");
    assert!(list.measure(usize::MAX, 10).is_err());
    assert_eq!(list.count().unwrap(), 3);
}
