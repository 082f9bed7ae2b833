//! Checks that values and errors cross between Rust and the library.
use stet_longlist::{stet, Move, NewRow, Problem, ScrollList};

const ITEM: NewRow = NewRow { estimate: 10, is_heading: false };

#[test]
fn a_frame_arrives_as_plain_data() {
    let mut list = ScrollList::new(&[ITEM; 100], 20, 16).unwrap();
    list.scroll_by(15).unwrap();
    let rows: Vec<_> = list.frame().unwrap().rows.iter().map(|row| (row.index, row.top)).collect();
    assert_eq!(rows, [(1, -5), (2, 5), (3, 15)]);
}

#[test]
fn a_height_of_zero_is_refused() {
    assert!(ScrollList::new(&[NewRow { estimate: 0, ..ITEM }], 20, 16).is_err());
    assert!(ScrollList::new(&[ITEM], 0, 16).is_err());
    assert!(ScrollList::new(&[ITEM], 20, 0).is_err());
}

#[test]
fn a_refusal_arrives_as_a_problem_and_leaves_the_list_usable() {
    let mut list = ScrollList::new(&[ITEM; 3], 20, 16).unwrap();
    let Err(stet::Error::Failed(problem)) = list.remove(2, 4) else { panic!("it wasn't refused") };
    assert_eq!(problem, Problem::BadRange(2, 4));
    assert_eq!(problem.to_string(), "2..4 isn't a range of the list's rows");
    assert!(list.measure(usize::MAX, 10).is_err());
    assert_eq!(list.count().unwrap(), 3);
}

/// Makes a list in the middle of a session, with its anchor, row 42, at 13 on screen.
fn list_in_use() -> ScrollList {
    let rows: Vec<_> = (0..100).map(|i| NewRow { is_heading: i % 10 == 0, ..ITEM }).collect();
    let mut list = ScrollList::new(&rows, 40, 4).unwrap();
    list.set_collapsed(20, true).unwrap();
    list.measure(41, 17).unwrap();
    list.scroll_to_row(42, 13).unwrap();
    list
}

/// Expects `call` to be rejected, and the list to carry on just as one that never got the call.
fn assert_rejected(call: impl FnOnce(&mut ScrollList) -> stet::CallError) {
    let (mut list, mut untouched) = (list_in_use(), list_in_use());
    let error = call(&mut list);
    assert_eq!(error.kind, stet::ErrorKind::InvalidArgument);
    assert!(!error.handles_closed);
    assert_eq!(list.count().unwrap(), 100);
    assert_eq!(list.frame().unwrap(), untouched.frame().unwrap());

    for list in [&mut list, &mut untouched] {
        list.measure(41, 5).unwrap();
        list.insert(0, &[ITEM]).unwrap();
        list.resize(60).unwrap();
    }
    let frame = list.frame().unwrap();
    assert_eq!(frame, untouched.frame().unwrap());
    assert!(frame.rows.iter().any(|row| (row.index, row.top) == (43, 13)));
}

fn call_error(result: Result<(), stet::Error<Problem>>) -> stet::CallError {
    let Err(stet::Error::Call(error)) = result else { panic!("it wasn't rejected: {result:?}") };
    error
}

#[test]
fn measuring_a_row_at_zero_leaves_the_list_unchanged_and_usable() {
    // These are a hidden row, one above the view, the anchor and one below it.
    for index in [25, 5, 42, 43] {
        assert_rejected(|list| call_error(list.measure(index, 0)));
    }
}

#[test]
fn one_estimate_of_zero_keeps_a_whole_batch_out() {
    for bad in 0..3 {
        let mut rows = [ITEM; 3];
        rows[bad].estimate = 0;
        assert_rejected(|list| call_error(list.insert(42, &rows)));
    }
}

#[test]
fn resizing_to_zero_leaves_the_list_unchanged_and_usable() {
    assert_rejected(|list| list.resize(0).unwrap_err());
}

#[test]
fn the_cursor_and_following_arrive_in_the_frame() {
    let mut list = ScrollList::new(&[ITEM; 100], 60, 16).unwrap();
    list.put_cursor(70).unwrap();
    list.move_cursor(Move::Down).unwrap();
    assert_eq!(list.frame().unwrap().cursor, Some(71));

    list.set_following(true).unwrap();
    list.insert(100, &[NewRow { estimate: 40, ..ITEM }]).unwrap();
    let frame = list.frame().unwrap();
    assert!(frame.is_following);
    assert_eq!(frame.rows.last().map(|row| (row.index, row.top)), Some((100, 20)));
}
