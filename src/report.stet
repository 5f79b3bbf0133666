// What the command prints for people to read.
import printf
import unicode
import ./classify/finding { Finding, Kind }
import ./collate { Disagreement }
import ./habits { Habit }
import ./layers { Layers }
import ./markup { Token }
import ./span { Span }

// Keeps a file's control characters from the terminal. Tabs, byte-order marks and direction marks
// are ordinary in a transcription, so they leave no blot.
fn printable(line: Str) -> Text {
  printf.replace_control_chars(layers.without_layout_marks(line.replace("\t", " ")))
}

const quote_edge = 40

// Keeps both ends of a long quotation. The combined transcription has all of it.
fn abridged(text: Str) -> Text {
  letters = unicode.graphemes(text).list()
  if letters.size <= 3 * quote_edge { return text }

  "{letters.first_items(quote_edge).join("")} […] {letters.last_items(quote_edge).join("")}"
}

// Quotes part of a transcription on one line.
pub fn quote(tokens: [Token]) -> Text {
  if tokens.is_empty() { return "(nothing)" }

  lines = markup.with_plain_breaks(markup.spell(tokens)).lines().map(line => "{line.trim()}")
  printable(abridged(lines.join(" | ")))
}

fn section(title: Str, body: Str) -> Text {
  if body.is_empty() { "{title}\nNone.\n" } else { "{title}\n{body}" }
}

pub fn of_layers(text: Layers) -> Text {
  var rows = List<List<Text>>()
  for word in text.words {
    supplied = text.supplied[word.start.supplied..word.end.supplied]
    if supplied.is_empty() { continue }

    expansions = layers.expansions(supplied).join(", ")
    rows.push([
      "line {word.line}",
      quote(text.tokens[word.start.token..word.end.token]),
      expansions,
    ])
  }

  page = text.page_text().lines().map(line => printable(line) + "\n").join("")
  editorial = unicode.format_table(rows, [])
  [section("VISIBLE ON THE PAGE", page), section("SUPPLIED BY THE EDITOR", editorial)].join("\n")
}

// Words that are missing are placed on the line of the word before them, or the last that a hyphen
// carries it over to.
pub fn line_of(text: Layers, span: Span) -> Int {
  if not span.is_empty() { return text.words[span.start].line }

  last = text.words.get(span.start - 1) else return 1
  last.line + text.tokens[last.start.token..last.end.token].count(token => token is :hyphen(_))
}

fn quote_words(text: Layers, span: Span) -> Text {
  if span.is_empty() { return quote([]) }

  quote(text.tokens[text.words[span.start].start.token..text.words[span.end - 1].end.token])
}

pub fn contrast(finding: Finding) -> Text {
  printable("A {abridged(finding.a)}, B {abridged(finding.b)}")
}

fn summary(disagreements: [Disagreement]) -> Text {
  var rows = List<List<Text>>()
  for kind in Kind.all {
    rows.push([kind.label, "{disagreements.count(each => each.kind == kind)}"])
  }

  unicode.format_table(rows, [:left, :right])
}

// Both scholars' words at one disagreement.
data Quotes { a: Text, b: Text }

fn entry(a: Layers, b: Layers, disagreement: Disagreement, quotes: Quotes) -> Text {
  "{disagreement.kind.label}: {disagreement.findings.map(contrast).join("; ")}\n"
    + "  A, line {line_of(a, disagreement.a)}: {quotes.a}\n"
    + "  B, line {line_of(b, disagreement.b)}: {quotes.b}\n"
}

const examples_per_habit = 3

fn habit_entry(habit: Habit, quotes: [Quotes]) -> Text {
  var text = "{habit.places.size} times, {habit.finding.kind.label}: {contrast(habit.finding)}\n"
  examples = habit.places.map(at => "{quotes[at].a} / {quotes[at].b}")
  for example in Set.of(examples).keys().first_items(examples_per_habit) {
    text.add("  {example}\n")
  }

  text
}

pub fn of_comparison(a: Layers, b: Layers, disagreements: [Disagreement]) -> Text {
  quotes =
    disagreements.map(each => Quotes { a: quote_words(a, each.a), b: quote_words(b, each.b) })
  entries = List.filled_by(disagreements.size, at => entry(a, b, disagreements[at], quotes[at]))
  sections = [
    section("SUMMARY", summary(disagreements)),
    section("HABITS", habits.find(disagreements).map(each => habit_entry(each, quotes)).join("")),
    section("DISAGREEMENTS", entries.join("")),
  ]
  sections.join("\n")
}
