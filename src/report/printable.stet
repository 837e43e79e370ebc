// Makes the lines below the table, and those of --explain, safe to print.
import printf

// The table leaves these three out, and a name has to read the same there and below it.
fn without_direction_marks(line: Str) -> Text {
  line.replace("\u{200e}", "").replace("\u{200f}", "").replace("\u{61c}", "")
}

// Names and labels come from a file, so they mustn't reach the terminal with control characters.
pub fn paragraph(lines: [Text]) -> Text {
  lines.map(line => "{printf.replace_control_chars(without_direction_marks(line))}\n").join("")
}
