//! A small viewer that draws a long list as text, where a pixel is a line of the terminal. It owns
//! the rows' contents, and the library decides where they go.
use std::{error::Error, ops::Range};
use stet_longlist::{Frame, Kind, Move, NewRow, PlacedRow, ScrollList};

pub type Result<T> = std::result::Result<T, Box<dyn Error>>;

const WIDTH: usize = 40;
const GROUP_SIZE: usize = 50;
const MIN_THUMB: u32 = 1;

#[derive(Clone, Copy)]
enum Content {
    Heading(usize),
    Message(usize),
}

impl Content {
    /// Every row is guessed to be one line tall, which is wrong for two messages in three.
    fn estimated(&self) -> NewRow {
        NewRow { estimate: 1, is_heading: matches!(self, Content::Heading(_)) }
    }

    fn lines(&self, kind: Kind) -> Vec<String> {
        match *self {
            Content::Heading(day) if kind == Kind::CollapsedHeading => vec![format!("+ Day {day}")],
            Content::Heading(day) => vec![format!("- Day {day}")],
            Content::Message(id) => {
                let more = (1..=id % 3).map(|line| format!("      line {}", line + 1));
                [format!("    Message {id}")].into_iter().chain(more).collect()
            }
        }
    }
}

pub struct Viewer {
    list: ScrollList,
    contents: Vec<Content>,
    height: u32,
    next_id: usize,
}

impl Viewer {
    pub fn new(count: usize, height: u32) -> Result<Viewer> {
        let content = |id| match id % GROUP_SIZE {
            0 => Content::Heading(id / GROUP_SIZE),
            _ => Content::Message(id),
        };
        let contents: Vec<_> = (0..count).map(content).collect();
        let rows: Vec<_> = contents.iter().map(Content::estimated).collect();
        let list = ScrollList::new(&rows, height, MIN_THUMB)?;
        Ok(Viewer { list, contents, height, next_id: count })
    }

    /// Carries out one of the commands that main.rs lists.
    pub fn run(&mut self, command: &str) -> Result<()> {
        match command.split_whitespace().collect::<Vec<_>>()[..] {
            ["scroll", lines] => self.list.scroll_by(lines.parse()?)?,
            ["drag", line] => self.drag(line.parse()?)?,
            ["goto", row] => self.go_to(row.parse()?)?,
            ["cursor", row] => self.list.put_cursor(row.parse()?)?,
            ["clear"] => self.list.clear_cursor()?,
            ["down"] => self.list.move_cursor(Move::Down)?,
            ["up"] => self.list.move_cursor(Move::Up)?,
            ["pagedown"] => self.list.move_cursor(Move::PageDown)?,
            ["pageup"] => self.list.move_cursor(Move::PageUp)?,
            ["first"] => self.list.move_cursor(Move::First)?,
            ["last"] => self.list.move_cursor(Move::Last)?,
            ["follow", "on"] => self.list.set_following(true)?,
            ["follow", "off"] => self.list.set_following(false)?,
            ["collapse", row] => self.list.set_collapsed(row.parse()?, true)?,
            ["open", row] => self.list.set_collapsed(row.parse()?, false)?,
            ["insert", row, count] => self.insert(row.parse()?, count.parse()?)?,
            ["remove", start, end] => self.remove(start.parse()?..end.parse()?)?,
            _ => return Err(format!("unknown command: {command}").into()),
        }
        Ok(())
    }

    /// Measuring changes the list's height, which can nudge the thumb. So the drag is repeated until
    /// it leaves nothing to measure.
    fn drag(&mut self, line: i64) -> Result<()> {
        loop {
            self.list.drag_thumb(line)?;
            if self.list.frame()? == self.measured_frame()? {
                return Ok(());
            }
        }
    }

    /// Puts a row just below the pinned heading, which would otherwise be drawn over it. The second
    /// scroll also takes up any room that measuring has added at the end of the list.
    fn go_to(&mut self, index: usize) -> Result<()> {
        self.list.scroll_to_row(index, 0)?;
        let frame = self.measured_frame()?;
        let cover = frame.pinned.filter(|heading| Some(heading.index) != frame.anchor);
        Ok(self.list.scroll_to_row(index, cover.map_or(0, |heading| heading.height.into()))?)
    }

    // In these two the library goes first, so that `contents` is left alone if it refuses.
    fn insert(&mut self, index: usize, count: u16) -> Result<()> {
        let added: Vec<_> = (self.next_id..).take(count.into()).map(Content::Message).collect();
        self.list.insert(index, &added.iter().map(Content::estimated).collect::<Vec<_>>())?;
        self.next_id += added.len();
        self.contents.splice(index..index, added);
        Ok(())
    }

    fn remove(&mut self, rows: Range<usize>) -> Result<()> {
        self.list.remove(rows.start, rows.end)?;
        self.contents.drain(rows);
        Ok(())
    }

    /// Returns the screen's lines, each of which ends with its part of the scrollbar. The cursor's
    /// lines are marked with `<`.
    pub fn draw(&mut self) -> Result<Vec<String>> {
        let frame = self.measured_frame()?;
        let mut screen = vec![String::new(); self.height as usize];
        for row in frame.rows.iter().chain(&frame.pinned) {
            let mark = if frame.cursor == Some(row.index) { " <" } else { "" };
            for (y, line) in (row.top..).zip(self.lines(row)) {
                if (0..i64::from(self.height)).contains(&y) {
                    screen[y as usize] = line + mark;
                }
            }
        }

        let thumb = frame.thumb.map_or(0..0, |thumb| thumb.top..thumb.top + thumb.length);
        let bar = |y| if thumb.contains(&y) { '#' } else { '|' };
        Ok((0..).zip(screen).map(|(y, line)| format!("{line:WIDTH$}{}", bar(y))).collect())
    }

    /// Measuring can bring more rows into view, so this goes on until a frame has no estimates.
    fn measured_frame(&mut self) -> Result<Frame> {
        loop {
            let frame = self.list.frame()?;
            let rows = frame.rows.iter().chain(&frame.pinned);
            let estimated: Vec<_> = rows.filter(|row| !row.is_measured).collect();
            if estimated.is_empty() {
                return Ok(frame);
            }
            for row in estimated {
                self.list.measure(row.index, self.lines(row).len().try_into()?)?;
            }
        }
    }

    fn lines(&self, row: &PlacedRow) -> Vec<String> {
        self.contents[row.index].lines(row.kind)
    }
}

/// This has `cargo test` run the example in the README.
#[cfg(doctest)]
#[doc = include_str!("../../../README.md")]
struct Readme;
