use std::error::Error;
use stet_longlist::{PlacedRow, ScrollList};

/// Goes to the end of any list, and stays there as the screen's estimated rows are measured. The
/// cursor keeps to its row, and following is left as it was.
pub fn go_to_end(list: &mut ScrollList) -> Result<(), Box<dyn Error>> {
    let was_following = list.frame()?.is_following;
    list.set_following(true)?;
    Ok(list.set_following(was_following)?)
}

/// Collapses one of the frame's headings. A list that's following carries on, and any other keeps
/// the heading under the pointer if it has room.
pub fn collapse_clicked(list: &mut ScrollList, heading: &PlacedRow) -> Result<(), Box<dyn Error>> {
    if list.frame()?.is_following {
        list.set_following(true)?; // This ends tracking, so the cursor can't hold the list back.
    } else {
        list.scroll_to_row(heading.index, heading.top)?;
    }
    Ok(list.set_collapsed(heading.index, true)?)
}
