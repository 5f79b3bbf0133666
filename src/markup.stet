// The tags that the scholars write, and a reader that keeps every byte of a transcription.
import scan { Scanner }
import ./combined { as_pieces, is_balanced, still_open }

pub type Tag = ex | del | add

// The aligner spends memory on each lost letter, so a stated length can't be left unbounded.
const longest_gap = 10_000

pub type GapLength = Int where 1 <= it <= longest_gap

// How many letters are unreadable. `most` is none if the scholar couldn't tell.
pub data Gap { least: GapLength, most: GapLength? }

pub type Token =
  | letters(Text)
  | space(Text)
  | hyphen(Text)  // It carries a word over to the next line. It's first read as one of the letters.
  | gap(Gap, spelling: Text)
  | open(Tag)
  | close(Tag)

pub fn Token.spelling(self) -> Text {
  claim result.bytes == bytes_of(self)

  match self {
    :letters(text) | :space(text) | :hyphen(text) | :gap(_, text) => text
    :open(tag) => "<{tag.name}>"
    :close(tag) => "</{tag.name}>"
  }
}

// The bytes that a scholar types for these tokens.
pub spec fn typed(tokens: [Token]) -> [u8] { tokens.flat_map(token => bytes_of(token)) }

pub spec fn bytes_of(token: Token) -> [u8] {
  match token {
    :letters(text) | :space(text) | :hyphen(text) | :gap(_, text) => text.bytes
    :open(:ex) => "<ex>".bytes
    :open(:del) => "<del>".bytes
    :open(:add) => "<add>".bytes
    :close(:ex) => "</ex>".bytes
    :close(:del) => "</del>".bytes
    :close(:add) => "</add>".bytes
  }
}

pub fn spell(tokens: [Token]) -> Text {
  claim result.bytes == typed(tokens)

  var text = ""
  for token in tokens { text.add(token.spelling()) }
  text
}

// A byte-order mark counts as space, so that it's kept but never taken for a letter.
fn is_space(c: Char) -> Bool { c.is_space() or c == '\u{feff}' }

// Ends each line with LF, however it was ended.
pub fn with_plain_breaks(text: Str) -> Text {
  var plain = text.replace("\r\n", "\n")
  for ending in ["\r", "\u{85}", "\u{2028}", "\u{2029}"] { plain = plain.replace(ending, "\n") }
  plain
}

pub fn count_line_breaks(text: Str) -> Size {
  if text == " " { 0 } else { with_plain_breaks(text).count("\n") }  // Most spaces are just that.
}

fn parse_length(digits: Str) -> GapLength? { GapLength.of(try digits.parse_digits(10)) }

fn parse_gap(spelling: Str) -> Gap? {
  attribute = (try (try spelling.strip_prefix("<gap")).strip_suffix("/>")).trim_end()
  if attribute.is_empty() { return Gap { least: 1, most: none } }

  (low, high) = (try (try attribute.strip_prefix(` n="`)).strip_suffix(`"`)).cut('-')
  least = try parse_length(low)
  most = try parse_length(high else low)
  if least <= most { Gap { least, most } } else { none }
}

const gap_advice = `write a gap as <gap/>, <gap n="3"/> or <gap n="3-5"/>`

spec fn consumed(input: Scanner) -> [u8] { input.text.bytes[..input.text.size - input.rest.size] }

spec fn is_in_step(input: Scanner) -> Bool {
  consumed(input) + input.rest.bytes == input.text.bytes
}

fn read_tag(edit input: Scanner) -> Token {
  claim input.text == old input.text
  claim if succeeds and is_in_step(old input) {
    is_in_step(input) and consumed(input) == consumed(old input) + bytes_of(result)
  }

  start = input.offset()
  _ = input.eat("<")
  _ = input.eat_chars_while(c => c is not '<' | '>' | '\n')
  if not input.eat(">") {
    fail input.error_at(start, "this < starts no tag, so write it as &lt;")
  }

  spelling = input.text_since(start)
  for tag in Tag.all {
    if spelling == Token.open(tag).spelling() { return :open(tag) }
    if spelling == Token.close(tag).spelling() { return :close(tag) }
  }

  if not spelling.starts_with("<gap") {
    fail input.error_at(start, "{spelling} isn't one of <ex>, <del>, <add> and <gap/>")
  }

  gap = parse_gap(spelling)
    else fail input.error_at(start, "{gap_advice}, with lengths from 1 to {longest_gap}")
  :gap(gap, spelling)
}

pub fn read_token(edit input: Scanner) -> Token {
  claim input.text == old input.text
  claim if succeeds and is_in_step(old input) {
    is_in_step(input) and consumed(input) == consumed(old input) + bytes_of(result)
  }

  first = input.peek() else fail input.error("the text ends too soon")
  if first == '<' { return read_tag(edit input) }
  if is_space(first) { return :space(input.eat_chars_while(is_space)) }

  :letters(input.eat_chars_while(c => c != '<' and not is_space(c)))
}

// The tags that a reader has open, outermost first, each with the offset where it was opened.
pub type Nesting { open: List<(Tag, Size)> }

pub fn Nesting.new() -> Nesting { Nesting { open: [] } }

spec fn Nesting.tags(self) -> [Tag] { @open.map(((tag, _)) => tag) }

// Takes in the token that was read at `offset`, and fails if it can't stand there.
pub fn Nesting.follow(edit self, token: Token, input: Scanner, offset: Size) {
  claim if succeeds { still_open((old self).tags(), as_pieces([token])) == @tags() }

  innermost = @open.last().map(((tag, _)) => tag)
  match token {
    :letters(_) | :space(_) | :hyphen(_) => {}
    :close(tag) => {
      expected = innermost else fail input.error_at(offset, "</{tag.name}> closes nothing")
      if tag != expected {
        fail input.error_at(offset, "expected </{expected.name}> before </{tag.name}>")
      }

      _ = @open.pop()
    }
    _ if innermost == :ex => {
      fail input.error_at(offset, "<ex> holds only supplied letters, and not {token.spelling()}")
    }
    :gap(_, _) => {}
    :open(tag) => @open.push((tag, offset))
  }
}

pub fn Nesting.expect_closed(self, input: Scanner) {
  if @open.last() is some((tag, offset)) {
    fail input.error_at(offset, "<{tag.name}> is never closed")
  }
}

pub spec fn nests(tokens: [Token]) -> Bool { is_balanced(as_pieces(tokens)) }

// A place so many bytes into one of the tokens.
pub data Offset { token: Size, bytes: Size }

fn split_letters(text: Str, offsets: [Offset]) -> List<Token> {
  claim typed(result) == text.bytes
  claim every piece in result { piece is :letters(_) }

  var pieces = List<Token>(), start = 0
  for offset in offsets {
    pieces.push(:letters(text[start..offset.bytes]))
    start = offset.bytes
  }

  pieces.push(:letters(text[start..]))
  pieces
}

proof fn letters_open_nothing(earlier: [Token], pieces: [Token]) {
  require every piece in pieces { piece is :letters(_) | :hyphen(_) }

  claim still_open([], as_pieces(earlier + pieces)) == still_open([], as_pieces(earlier))
}

// Splits tokens of letters at these offsets, which are in order.
pub fn split(tokens: [Token], offsets: [Offset]) -> List<Token> {
  claim typed(result) == typed(tokens)
  claim nests(result) == nests(tokens)

  var found = List<Token>()
  for at, token in tokens {
    invariant typed(found) == typed(tokens[..at])
    invariant still_open([], as_pieces(found)) == still_open([], as_pieces(tokens[..at]))

    if token is :letters(text) {
      start = offsets.partition_point(each => each.token < at)
      pieces =
        split_letters(text, offsets[start..offsets.partition_point(each => each.token <= at)])
      proof letters_open_nothing(found, pieces)
      found.append(pieces)
    } else {
      found.push(token)
    }
  }

  found
}

fn split_off_hyphen(text: Str) -> List<Token> {
  claim typed(result) == text.bytes
  claim every piece in result { piece is :letters(_) | :hyphen(_) }

  at = text.find_last('-') else panic("a line's end was found by its hyphen")
  if at == 0 { [:hyphen(text)] } else { [:letters(text[..at]), :hyphen(text[at..])] }
}

// Makes a token of the hyphen that ends each of the tokens of letters with these indexes.
pub fn with_hyphens(tokens: [Token], indexes: Set<Size>) -> List<Token> {
  claim typed(result) == typed(tokens)
  claim nests(result) == nests(tokens)

  var found = List<Token>()
  for at, token in tokens {
    invariant typed(found) == typed(tokens[..at])
    invariant still_open([], as_pieces(found)) == still_open([], as_pieces(tokens[..at]))

    if token is :letters(text) and indexes.has(at) {
      pieces = split_off_hyphen(text)
      proof letters_open_nothing(found, pieces)
      found.append(pieces)
    } else {
      found.push(token)
    }
  }

  found
}

// Reads a scholar's transcription, whose tags have to nest.
pub fn parse(text: Str) -> List<Token> {
  claim if succeeds { typed(result) == text.bytes }
  claim if succeeds { nests(result) }

  var input = scan.new(text), nesting = Nesting(), tokens = List<Token>()
  while not input.is_at_end() {
    invariant input.text == text and is_in_step(input) and typed(tokens) == consumed(input)
    invariant still_open([], as_pieces(tokens)) == nesting.tags()

    offset = input.offset()
    token = read_token(edit input)
    nesting.follow(token, input, offset)
    tokens.push(token)
  }

  nesting.expect_closed(input)
  tokens
}

// Reads part of a transcription, which finds the tags `before` open and has to leave those `after`.
pub fn parse_between(text: Str, before: [Tag], after: [Tag]) -> List<Token> {
  claim if succeeds { still_open(before, as_pieces(result)) == after }

  var input = scan.new(text), tokens = List<Token>()
  var nesting = Nesting { open: before.map(tag => (tag, 0)) }
  while not input.is_at_end() {
    invariant still_open(before, as_pieces(tokens)) == nesting.tags()

    offset = input.offset()
    token = read_token(edit input)
    nesting.follow(token, input, offset)
    tokens.push(token)
  }

  if nesting.open.map(((tag, _)) => tag) != after {
    expected = if after.is_empty() {
      "no tag"
    } else {
      "just " + spell(after.map(tag => Token.open(tag)))
    }

    fail input.error("this reading has to leave {expected} open")
  }

  tokens
}
