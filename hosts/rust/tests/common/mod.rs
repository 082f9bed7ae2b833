//! Short ways to read a list's frame.
#![allow(dead_code)] // Each test program has its own copy of this, and may not use all of it.
use stet_longlist::{Frame, ScrollList};

/// Returns the index and the y of the row that `pick` names, which has to be in view.
fn index_and_top(list: &ScrollList, pick: fn(&Frame) -> Option<usize>) -> (usize, i64) {
    let frame = list.frame().unwrap();
    let row = frame.rows.iter().find(|row| Some(row.index) == pick(&frame)).unwrap();
    (row.index, row.top)
}

pub fn anchor(list: &ScrollList) -> (usize, i64) {
    index_and_top(list, |frame| frame.anchor)
}

pub fn cursor(list: &ScrollList) -> (usize, i64) {
    index_and_top(list, |frame| frame.cursor)
}

pub fn offset(list: &ScrollList) -> i64 {
    list.frame().unwrap().offset
}
