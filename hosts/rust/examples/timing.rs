//! Times each call on a list of a million rows, with about 40 of them in view.
use std::{hint::black_box, time::Instant};
use stet_longlist::{Move, NewRow, ScrollList};
use viewer::Result;

const COUNT: usize = 1_000_000;
const ITEM: NewRow = NewRow { estimate: 24, is_heading: false };

/// Prints the mean time of `call`, which is given indexes from all over the list.
fn time(name: &str, calls: usize, mut call: impl FnMut(usize) -> Result<()>) -> Result<()> {
    let start = Instant::now();
    for i in 0..calls {
        call(i * 618_033 % COUNT)?;
    }
    println!("{name:24}{:>10.1?}", start.elapsed() / calls as u32);
    Ok(())
}

/// Each call is a move or its opposite. They go a thousand steps one way, and then back.
fn time_moves(list: &mut ScrollList, calls: usize) -> Result<()> {
    for (name, moves) in [
        ("down and up", [Move::Down, Move::Up]),
        ("page down and up", [Move::PageDown, Move::PageUp]),
        ("first and last", [Move::First, Move::Last]),
    ] {
        let mut turns = (0..).map(|call| moves[call / 1000 % 2]);
        time(name, calls, |_| Ok(list.move_cursor(turns.next().unwrap())?))?;
    }
    Ok(())
}

fn main() -> Result<()> {
    let rows: Vec<_> = (0..COUNT).map(|i| NewRow { is_heading: i % 50 == 0, ..ITEM }).collect();
    time("new", 10, |_| Ok(ScrollList::new(&rows, 1000, 16).map(drop)?))?;

    let mut list = ScrollList::new(&rows, 1000, 16)?;
    let calls = 100_000;
    time("scroll_to_row", calls, |index| Ok(list.scroll_to_row(index, 0)?))?;
    time("scroll_by", calls, |index| Ok(list.scroll_by(index as i64 % 201 - 100)?))?;
    time("drag_thumb", calls, |index| Ok(list.drag_thumb(index as i64 % 1000)?))?;
    time("frame", calls, |_| Ok(black_box(list.frame()).map(drop)?))?;
    time("measure", calls, |index| Ok(list.measure(index, 10 + index as u32 % 30)?))?;
    time("set_collapsed", calls, |index| Ok(list.set_collapsed(index / 50 * 50, index % 2 == 0)?))?;
    time("put_cursor", calls, |index| Ok(list.put_cursor(index)?))?;
    time_moves(&mut list, calls)?;
    time("insert one row", calls, |index| Ok(list.insert(index, &[ITEM])?))?;
    time("remove one row", calls, |index| Ok(list.remove(index, index + 1)?))?;
    time("insert a million rows", 1, |_| Ok(list.insert(COUNT / 2, &rows)?))?;
    time("remove a million rows", 1, |_| Ok(list.remove(COUNT / 3, COUNT / 3 + COUNT)?))?;

    println!("\nWhile following the end:");
    time("set_following", calls, |_| Ok(list.set_following(true)?))?;
    time("append one row", calls, |_| Ok(list.insert(list.count()?, &[ITEM])?))?;
    time("measure", calls, |index| Ok(list.measure(index, 10 + index as u32 % 30)?))?;
    time("resize", calls, |index| Ok(list.resize(900 + index as u32 % 200)?))?;
    time("remove the first row", calls, |_| Ok(list.remove(0, 1)?))?;

    println!("\nWith all but a thousand rows hidden in one group:");
    let mut list = ScrollList::new(&rows[..1000], 1000, 16)?;
    list.insert(501, &vec![ITEM; COUNT - 1000])?;
    list.set_collapsed(500, true)?;
    time_moves(&mut list, calls)
}
