// Makes sense of a key on any layout of keyboard.

// Takes the browser's names for what a key types and for its place, and returns what it counts as.
pub fn meant(typed: Str, _place: Str) -> Text { typed }
