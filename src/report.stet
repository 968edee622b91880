// What the program prints.
import printf
import ./show { Rename }

pub fn renames(made: [Rename]) -> Text {
  made.map(rename => line("Renamed {rename.from} -> {rename.to}")).join("")
}

// Names can have anything in them, including what would garble a terminal.
fn line(text: Str) -> Text { "{printf.replace_control_chars(text)}\n" }
