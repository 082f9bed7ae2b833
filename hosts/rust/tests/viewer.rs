//! Drives the viewer over a million rows, and looks at what it draws.
use viewer::Viewer;

fn million_rows() -> Viewer {
    Viewer::new(1_000_000, 6).unwrap()
}

/// Runs a command, and returns the screen without its scrollbar.
fn after(viewer: &mut Viewer, command: &str) -> Vec<String> {
    viewer.run(command).unwrap();
    let screen = viewer.draw().unwrap();
    screen.iter().map(|line| line.trim_end_matches(['|', '#']).trim().to_string()).collect()
}

#[test]
fn changes_above_leave_the_screen_as_it_was() {
    let mut viewer = million_rows();
    let screen = after(&mut viewer, "goto 600010");
    assert_eq!(
        screen,
        ["- Day 12000", "Message 600010", "line 2", "Message 600011", "line 2", "line 3"]
    );
    for command in ["collapse 599950", "insert 7 5000", "remove 100 500000", "collapse 0"] {
        assert_eq!(after(&mut viewer, command), screen, "after {command}");
    }
}

#[test]
fn scrolling_up_into_estimated_rows_moves_by_just_the_distance_asked() {
    let mut viewer = million_rows();
    let mut screen = after(&mut viewer, "goto 600010");
    for _ in 0..500 {
        let next = after(&mut viewer, "scroll -3");
        assert_eq!(next[4..], screen[1..3]); // The pinned heading covers line 0.
        screen = next;
    }
}

#[test]
fn the_next_row_takes_over_from_a_removed_one() {
    let mut viewer = million_rows();
    after(&mut viewer, "goto 600010");
    let screen = after(&mut viewer, "remove 300001 900000");
    assert_eq!(screen[..3], ["- Day 6000", "- Day 18000", "Message 900001"]);
}

#[test]
fn collapsing_the_pinned_heading_leaves_it_at_the_top() {
    let mut viewer = million_rows();
    after(&mut viewer, "goto 600010");
    assert_eq!(after(&mut viewer, "collapse 600000")[..2], ["+ Day 12000", "- Day 12001"]);
}

#[test]
fn dragging_to_the_bottom_shows_all_of_the_last_row() {
    let mut viewer = million_rows();
    after(&mut viewer, "remove 999999 1000000");
    assert_eq!(after(&mut viewer, "drag 6")[3..], ["Message 999998", "line 2", "line 3"]);
    assert!(viewer.draw().unwrap()[5].ends_with('#'));
}

#[test]
fn going_to_a_row_leaves_it_clear_of_the_pinned_heading() {
    let screen = after(&mut million_rows(), "goto 600045");
    assert_eq!(screen[..2], ["- Day 12000", "Message 600045"]);
}

#[test]
fn going_to_any_row_shows_all_of_it() {
    // Each row gets a new list, so that the rows around it are still estimates.
    for row in 0..120 {
        let screen = after(&mut Viewer::new(120, 6).unwrap(), &format!("goto {row}"));
        let lines = match row % 50 {
            0 => vec![format!("- Day {}", row / 50)],
            _ => {
                [&format!("Message {row}"), "line 2", "line 3"].map(String::from)[..=row % 3].into()
            }
        };
        assert!(screen.windows(lines.len()).any(|shown| shown == lines), "row {row}: {screen:?}");
    }
}

#[test]
fn the_thumb_is_drawn_where_it_was_dragged() {
    let mut viewer = Viewer::new(1_000_000, 12).unwrap();
    for line in (0..12).chain((0..12).rev()) {
        viewer.run(&format!("drag {line}")).unwrap();
        assert_eq!(viewer.draw().unwrap().iter().position(|text| text.ends_with('#')), Some(line));
    }
}

/// Runs a command, and returns the lines that are marked as the cursor's.
fn cursor_after(viewer: &mut Viewer, command: &str) -> Vec<String> {
    let screen = after(viewer, command);
    screen.iter().filter_map(|line| line.strip_suffix(" <")).map(String::from).collect()
}

#[test]
fn each_move_shows_all_of_the_cursor() {
    let mut viewer = million_rows();
    assert_eq!(cursor_after(&mut viewer, "down"), ["- Day 0"]);
    assert_eq!(cursor_after(&mut viewer, "cursor 600049"), ["Message 600049", "line 2"]);
    assert_eq!(cursor_after(&mut viewer, "down"), ["- Day 12001"]);
    assert_eq!(cursor_after(&mut viewer, "collapse 600050"), ["+ Day 12001"]);
    assert_eq!(cursor_after(&mut viewer, "down"), ["- Day 12002"]);
    assert_eq!(cursor_after(&mut viewer, "up"), ["+ Day 12001"]);
    assert_eq!(cursor_after(&mut viewer, "cursor 600062"), ["Message 600062", "line 2", "line 3"]);
    assert_eq!(cursor_after(&mut viewer, "last"), ["Message 999999"]);
    assert_eq!(cursor_after(&mut viewer, "first"), ["- Day 0"]);
    assert!(cursor_after(&mut viewer, "clear").is_empty());
}

#[test]
fn paging_from_either_end_draws_every_message() {
    for (start, page) in [("first", "pagedown"), ("last", "pageup")] {
        let mut viewer = Viewer::new(500, 6).unwrap();
        let mut drawn = after(&mut viewer, start);
        for _ in 0..500 {
            drawn.extend(after(&mut viewer, page));
        }
        for id in (0..500).filter(|id| id % 50 != 0) {
            let message = format!("Message {id}");
            assert!(
                drawn.iter().any(|line| line.trim_end_matches(" <") == message),
                "{page}: {id}"
            );
        }
    }
}

#[test]
fn following_shows_all_of_the_newest_message_until_it_stops() {
    for stop in ["follow off", "scroll -1", "goto 1000019"] {
        let mut viewer = million_rows();
        assert_eq!(after(&mut viewer, "follow on")[5], "Message 999999");
        let screen = after(&mut viewer, "insert 1000000 20");
        assert_eq!(screen[3..], ["Message 1000019", "line 2", "line 3"]);

        let screen = after(&mut viewer, stop);
        assert_eq!(after(&mut viewer, "insert 1000020 20"), screen, "after {stop}");
    }
}
