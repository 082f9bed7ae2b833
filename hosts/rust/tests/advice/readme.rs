use std::error::Error;
use stet_longlist::ScrollList;

pub fn go_to_end(list: &mut ScrollList) -> Result<(), Box<dyn Error>> {
    Ok(list.drag_thumb(i64::MAX)?)
}
