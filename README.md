# longlist
The scroll model of a long list with collapsible groups, as a library for a viewer in Rust.
