use std::error::Error;
use stet_longlist::ScrollList;

/// Goes to the end of any list, and stays there as the screen's estimated rows are measured. The
/// cursor keeps to its row, and following is left as it was.
pub fn go_to_end(list: &mut ScrollList) -> Result<(), Box<dyn Error>> {
    let was_following = list.frame()?.is_following;
    list.set_following(true)?;
    Ok(list.set_following(was_following)?)
}
