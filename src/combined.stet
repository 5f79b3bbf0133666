// The combined transcription's format, and how one scholar's text is recovered from it.
import scan { Scanner }
import ./markup { Nesting, Tag, Token }

pub table Scholar | label: Str {
  a               | "A"
  b               | "B"
}

// A tag that would cross the edge of a reading is closed there, and continued on the other side.
pub type Piece = token(Token) | continued(Tag)

// `kinds` names what the dispute is about, with spaces between the names.
pub type Part = agreed(List<Piece>) | disputed(kinds: Text, a: List<Piece>, b: List<Piece>)

pub spec fn as_pieces(tokens: [Token]) -> [Piece] { tokens.map(token => Piece.token(token)) }

// The tags that are open after `pieces`, or none if one was closed out of turn.
pub spec fn still_open(before: [Tag], pieces: [Piece]) -> [Tag]? {
  last = pieces.last() else return before
  open = try still_open(before, pieces[..pieces.size - 1])
  match last {
    :token(:open(tag)) | :continued(tag) => open + [tag]
    :token(:close(tag)) => if open.last() == tag { open[..open.size - 1] } else { none }
    :token(_) => open
  }
}

pub spec fn is_balanced(pieces: [Piece]) -> Bool { still_open([], pieces) is some([]) }

pub spec fn open_around(parts: [Part]) -> [Tag]? {
  last = parts.last() else return some([])
  open = try open_around(parts[..parts.size - 1])
  match last {
    :agreed(pieces) => still_open(open, pieces)
    :disputed(_, a, b) => if is_balanced(a) and is_balanced(b) { open } else { none }
  }
}

// Every tag is closed in its turn, and none crosses the edge of a reading.
pub spec fn nests_properly(parts: [Part]) -> Bool { open_around(parts) is some([]) }

fn Piece.spelling(self) -> Text {
  match self {
    :token(token) => token.spelling()
    :continued(tag) => "<{tag.name} continued=\"yes\">"
  }
}

fn spell(pieces: [Piece]) -> Text { pieces.map(piece => piece.spelling()).join("") }

fn reading_tag(scholar: Scholar) -> Text { "<rdg wit=\"{scholar.label}\">" }

pub fn write(parts: [Part]) -> Text {
  var text = ""
  for each in parts {
    match each {
      :agreed(pieces) => text.add(spell(pieces))
      :disputed(kinds, a, b) => {
        text.add("<app type=\"{kinds}\">")
        text.add("{reading_tag(:a)}{spell(a)}</rdg>{reading_tag(:b)}{spell(b)}</rdg></app>")
      }
    }
  }

  text
}

fn read_piece(edit input: Scanner, edit nesting: Nesting) -> Piece {
  offset = input.offset()
  for tag in Tag.all {
    if input.eat(Piece.continued(tag).spelling()) {
      nesting.follow(:open(tag), input, offset)
      return :continued(tag)
    }
  }

  token = markup.read_token(edit input)
  nesting.follow(token, input, offset)
  :token(token)
}

fn read_reading(edit input: Scanner, scholar: Scholar) -> List<Piece> {
  input.expect_token(reading_tag(scholar))
  var pieces = List<Piece>(), nesting = Nesting()
  while not input.eat("</rdg>") { pieces.push(read_piece(edit input, edit nesting)) }
  nesting.expect_closed(input)
  pieces
}

// Fails unless all the tags nest.
fn parse(text: Str) -> List<Part> {
  var input = scan.new(text), nesting = Nesting(), parts = List<Part>()
  while not input.is_at_end() {
    if not input.eat(`<app type="`) {
      parts.push(:agreed([read_piece(edit input, edit nesting)]))
      continue
    }

    kinds: Text = input.eat_until('"')
    input.expect_token(`">`)
    a = read_reading(edit input, :a)
    b = read_reading(edit input, :b)
    input.expect_token("</app>")
    parts.push(:disputed(kinds, a, b))
  }

  nesting.expect_closed(input)
  parts
}

fn Part.reading(self, scholar: Scholar) -> [Piece] {
  match self {
    :agreed(pieces) => pieces
    :disputed(_, a, b) => if scholar is :a { a } else { b }
  }
}

// What `tokens` become when `pieces` are read after them.
pub spec fn rejoined(tokens: [Token], pieces: [Piece]) -> [Token] {
  last = pieces.last() else return tokens
  before = rejoined(tokens, pieces[..pieces.size - 1])
  match last {
    :token(token) => before + [token]
    :continued(tag) if before.last() == :close(tag) => before[..before.size - 1]
    :continued(tag) => before + [Token.open(tag)]
  }
}

pub spec fn recovered(parts: [Part], scholar: Scholar) -> [Token] {
  last = parts.last() else return []
  before = recovered(parts[..parts.size - 1], scholar)
  match last {
    :agreed(pieces) => rejoined(before, pieces)
    :disputed(_, a, b) => rejoined(before, if scholar is :a { a } else { b })
  }
}

// A continued tag cancels the closing tag before it. If an editor has put something between the
// two, it's an ordinary opening tag.
fn add_piece(edit tokens: List<Token>, piece: Piece) {
  match piece {
    :token(token) => tokens.push(token)
    :continued(tag) if tokens.last() == :close(tag) => { _ = tokens.pop() }
    :continued(tag) => tokens.push(:open(tag))
  }
}

pub fn tokens_of(parts: [Part], scholar: Scholar) -> List<Token> {
  claim result == recovered(parts, scholar)

  var tokens = List<Token>()
  for done, each in parts {
    invariant tokens == recovered(parts[..done], scholar)

    pieces = each.reading(scholar)
    for at, piece in pieces {
      invariant tokens == rejoined(recovered(parts[..done], scholar), pieces[..at])

      add_piece(edit tokens, piece)
    }
  }

  tokens
}

pub fn recover(text: Str, scholar: Scholar) -> Text {
  markup.spell(tokens_of(parse(text), scholar))
}

// Whether the tags of a combined transcription nest, and it recovers to just this text.
pub fn gives_back(text: Str, scholar: Scholar, original: Str) -> Bool {
  claim result == (recover(text, scholar) returns recovered_text and recovered_text == original)

  recovered_text = recover(text, scholar) catch _ { return false }
  recovered_text == original
}
