// What the command prints for people to read.
import printf
import unicode
import ./layers { Layers, Place }
import ./markup

// Keeps a file's control characters from the terminal. Tabs, byte-order marks and direction marks
// are ordinary in a transcription, so they leave no blot.
fn printable(line: Str) -> Text {
  var text = line.replace("\t", " ")
  for mark in ["\u{feff}", "\u{200e}", "\u{200f}", "\u{61c}"] { text = text.replace(mark, "") }
  printf.replace_control_chars(text)
}

// Quotes part of a transcription on one line.
fn quote(text: Layers, start: Place, end: Place) -> Text {
  lines = markup.spell(text.tokens[start.token..end.token]).lines().map(line => "{line.trim()}")
  printable(lines.join(" | "))
}

pub fn of_layers(text: Layers) -> Text {
  var rows = List<List<Text>>()
  for word in text.words {
    supplied = text.supplied[word.start.supplied..word.end.supplied]
    if supplied.is_empty() { continue }

    expansions = layers.expansions(supplied).join(", ")
    rows.push(["line {word.line}", quote(text, word.start, word.end), expansions])
  }

  page = text.page_text().lines().map(line => printable(line) + "\n").join("")
  editorial = if rows.is_empty() { "Nothing.\n" } else { unicode.format_table(rows, []) }
  "VISIBLE ON THE PAGE\n{page}\nSUPPLIED BY THE EDITOR\n{editorial}"
}
