//! Shows a million rows, and draws them again after each command on standard input.
use viewer::{Result, Viewer};

const HELP: &str = "scroll LINES | drag LINE | goto ROW | collapse ROW | open ROW | \
                    insert ROW COUNT | remove START END | follow on | follow off\n\
                    cursor ROW | clear | down | up | pagedown | pageup | first | last\n\
                    Every 50th row starts as a heading.";

fn main() -> Result<()> {
    let mut viewer = Viewer::new(1_000_000, 12)?;
    println!("{HELP}\n\n{}", viewer.draw()?.join("\n"));
    for command in std::io::stdin().lines() {
        let command = command?;
        match viewer.run(&command) {
            Ok(()) => println!("\n> {command}\n{}", viewer.draw()?.join("\n")),
            Err(error) => eprintln!("{error}"),
        }
    }
    Ok(())
}
