// Helps tests to read what's drawn.

// The line's words, with one space between each and the next.
pub fn squeezed(line: Str) -> Text { line.words().list().join(" ") }
