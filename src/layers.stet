// Separates a transcription into what's visible on the page and what the editor supplied. Each
// letter carries its own correction, so it no longer matters where the tags opened and closed.
import unicode
import ./markup { Gap, Offset, Token }
import ./span { Span }
import ./syllables

// Whether a place in a gap hides exactly one letter, one or none, or any number.
pub type Loss = certain | possible | unbounded

// A gap becomes one sign for each place in it, so that two gaps can overlap in part.
pub type Sign = letter(Text) | lost(Gap, place: Size)

pub fn Sign.loss(self) -> Loss? {
  :lost(gap, place) = self else return none
  if place < gap.least { :certain } else if gap.most is none { :unbounded } else { :possible }
}

// How many <del> and <add> tags are open around a letter.
pub data Correction { deletions: Int = 0, additions: Int = 0 }

// What parts a letter from the one before it.
pub type Break = joined | space | line

pub data Visible { sign: Sign, before: Break, correction: Correction }

// `at` is the number of visible signs that come before this letter.
pub data Supplied {
  letter: Text,
  at: Size,
  before: Break,
  after: Break = :joined,
  is_whole_word: Bool = false,  // It's part of a word that has no visible sign.
  correction: Correction,
}

pub fn Supplied.starts_whole_word(self) -> Bool { @is_whole_word and @before is not :joined }

// How far a transcription has been read, as an index into each of its lists.
pub data Bookmark { token: Size, visible: Size, supplied: Size }

// A word includes the tags that touch it. A very long one may be divided into several.
pub data Word { start: Bookmark, end: Bookmark, line: Int }

// Where a hyphen carries a word over to the next line. It's neither a visible nor a supplied
// letter.
pub data Carry { at: Position, is_supplied: Bool }

pub data Layers {
  tokens: List<Token> = [],
  visible: List<Visible> = [],
  supplied: List<Supplied> = [],
  words: List<Word> = [],
  carries: List<Carry> = [],

  // The signs that a <del> or an <add> opens before. On a new line, it may only be reopened.
  correction_starts: Set<Size> = Set(),
}

pub fn Layers.end(self) -> Bookmark {
  Bookmark { token: @tokens.size, visible: @visible.size, supplied: @supplied.size }
}

// The letters among some signs that follow the last gap.
fn last_letters(signs: [Visible]) -> Text {
  var letters = ""
  for each in signs {
    if each.sign is :letter(letter) { letters.add(letter) } else { letters = "" }
  }

  letters
}

// Whether the sign at `at` is in one syllable with the sign before it.
pub fn Layers.is_mid_syllable(self, at: Size) -> Bool {
  next = @visible.get(at) else return false
  :letter(letter) = next.sign else return false
  if next.before is :space or not syllables.has_syllables(letter) { return false }

  syllables.joins(last_letters(@visible[..at].last_items(syllables.context)), letter)
}

type Separator {
  layers: Layers = Layers {},
  correction: Correction = Correction {},
  is_supplying: Bool = false,
  is_carrying: Bool = false,  // A hyphen has been passed, and the rest of its word is yet to come.
  since_visible: Break = :line,
  since_letter: Break = :line,
  line: Int = 1,
  has_opened: Bool = false,  // A correction has been opened since the last visible sign.
  word_start: Bookmark = Bookmark { token: 0, visible: 0, supplied: 0 },
  word_line: Int = 1,
}

// Direction marks, soft hyphens and the like only steer how typed text is laid out. The two joiners
// are kept, since they change a letter's shape.
fn is_layout_mark(c: Char) -> Bool {
  unicode.is_default_ignorable(c)
    and unicode.category(c) is :format
    and c is not '\u{200c}' | '\u{200d}'
}

pub fn without_layout_marks(text: Str) -> Text {
  if text.is_ascii() { text } else { unicode.split_where(text, is_layout_mark).join("") }
}

// Whether a token has a letter or a gap, and so is part of a word.
pub fn has_signs(token: Token) -> Bool {
  token is :gap(_, _) or (token is :letters(text) and not without_layout_marks(text).is_empty())
}

// The characters that some typed letters stand for.
fn characters_of(typed: Str) -> Text {
  without_layout_marks(typed).replace("&lt;", "<").replace("&gt;", ">").replace("&amp;", "&")
}

// A letter is a character with its accents, however they were typed.
fn letters_of(characters: Str) -> List<Text> {
  unicode.graphemes(unicode.nfc(characters)).list().flat_map(syllables.letters_in)
}

fn Separator.add_visible(edit self, take sign: Sign) {
  if @has_opened and @since_visible is not :line {
    @layers.correction_starts.add(@layers.visible.size)
  }

  @has_opened = false
  @layers.visible.push(Visible { sign, before: @since_visible, correction: @correction })
  @since_visible = :joined
  @since_letter = :joined
}

// Where the letter or syllable begins that more accents could still change.
fn Separator.unfinished(self) -> Size {
  visible = @layers.visible[..]
  if @since_visible is not :joined or visible.last()?.sign is not some(:letter(_)) {
    return visible.size
  }

  var start = visible.size - 1
  while visible[start].before is :joined and @layers.is_mid_syllable(start) { start -= 1 }
  start
}

// A tag may come between a letter and its accents. Their correction then counts for all of it.
fn Separator.add_written(edit self, characters: Str) {
  start = @unfinished()
  for i, letter in letters_of(last_letters(@layers.visible[start..]) + characters) {
    sign = Sign.letter(letter)
    if edit @layers.visible.get(start + i) is some(begun) {
      if begun.sign == sign { continue }

      begun.sign = sign
      begun.correction.deletions = max(begun.correction.deletions, @correction.deletions)
      begun.correction.additions = max(begun.correction.additions, @correction.additions)
    } else {
      @add_visible(sign)
    }
  }
}

fn Separator.add_supplied(edit self, take letter: Text) {
  at = @layers.visible.size
  @layers.supplied.push(Supplied { letter, at, before: @since_letter, correction: @correction })
  @since_letter = :joined
}

fn Separator.end_word(edit self) {
  end = @layers.end()
  if end.visible > @word_start.visible or end.supplied > @word_start.supplied {
    @layers.words.push(Word { start: @word_start, end, line: @word_line })
  }
}

// Marks the letters since the last space, if they're all supplied.
fn Separator.mark_supplied_word(edit self) {
  at = @layers.visible.size
  start =
    @layers.supplied.find_last_where(each => each.at < at or each.before is not :joined) else return
  if @layers.supplied[start].at < at { return }

  for edit each in @layers.supplied[start..] { each.is_whole_word = true }
}

// A space inside an expansion is the editor's, so it divides nothing on the page.
fn Separator.add_space(edit self, text: Str) {
  line_breaks = markup.count_line_breaks(text)
  @line += line_breaks
  if @is_carrying { return }

  if line_breaks > 0 {
    @since_visible = :line
    @since_letter = :line
  }

  if @since_letter is :joined { @since_letter = :space }
  @mark_supplied_word()
  if edit @layers.supplied.last() is some(last) and last.at == @layers.visible.size {
    last.after = @since_letter
  }

  if @is_supplying { return }

  if @since_visible is :joined { @since_visible = :space }
  @end_word()
  @word_start = Bookmark { ..@layers.end(), token: @layers.tokens.size + 1 }
  @word_line = @line
}

fn Separator.add_token(edit self, take token: Token) {
  if @is_carrying and has_signs(token) { @is_carrying = false }
  if token is :open(:del | :add) { @has_opened = true }
  match token {
    :letters(text) if @is_supplying => for letter in take letters_of(characters_of(text)) {
      @add_supplied(letter)
    }
    :letters(text) => @add_written(characters_of(text))
    :gap(gap, _) => for place in 0..(gap.most else (gap.least + 1)) {
      @add_visible(:lost(gap, place))
    }
    :space(text) => @add_space(text)
    :hyphen(_) => {
      @layers.carries.push(Carry { at: @layers.end().position(), is_supplied: @is_supplying })
      @is_carrying = true
    }
    :open(:ex) => @is_supplying = true
    :close(:ex) => @is_supplying = false
    :open(:del) => @correction.deletions += 1
    :close(:del) => @correction.deletions -= 1
    :open(:add) => @correction.additions += 1
    :close(:add) => @correction.additions -= 1
  }

  @layers.tokens.push(token)
}

pub fn of_tokens(take tokens: List<Token>) -> Layers {
  claim result.tokens == old tokens

  var separator = Separator {}
  for token in take tokens { separator.add_token(token) }
  separator.add_space("\n")  // The last line ends like any other.
  separator.layers
}

// Every hyphen is a letter here, as it is on the page.
pub fn separate(text: Str) -> Layers {
  // Reading a transcription keeps every byte.
  claim if succeeds { markup.typed(result.tokens) == text.bytes }
  claim if succeeds { markup.nests(result.tokens) }

  of_tokens(markup.parse(text))
}

pub fn Position.count(self) -> Size { @visible + @supplied }

// Splits written letters as finely as they may be cut. An expansion is never cut.
fn letter_by_letter(token: Token, is_supplied: Bool) -> List<Token> {
  :letters(typed) = token else return [token]
  if is_supplied { return [token] }

  var pieces = List<Token>(), rest = typed[..]
  while unicode.graphemes(rest).first() is some(letter) {
    size =
      ["&lt;", "&gt;", "&amp;"].first_where(each => rest.starts_with(each))?.size else letter.size
    for each in take syllables.letters_in(rest[..size]) { pieces.push(:letters(each)) }
    rest = rest[size..]
  }

  pieces
}

// Where a piece of a word begins. If the word is carried over there, the `skipped` tokens before it
// belong to neither piece.
data Seam { offset: Offset, position: Position, line: Int, skipped: Size }

fn count_trailing_layout(tokens: [Token]) -> Size {
  tokens.size - 1 - (tokens.find_last_where(token => token is not :hyphen(_) | :space(_)) else -1)
}

// Reads a word again a letter at a time, to find where the `cuts` inside it were typed. Opening
// tags go with the letter after them.
fn Layers.seams(self, word: Word, cuts: [Position]) -> List<Seam> {
  var found = List<Seam>(), rest = cuts, separator = Separator { line: word.line }
  for at in word.start.token..word.end.token {
    var bytes = 0
    for piece in take letter_by_letter(@tokens[at], separator.is_supplying) {
      size = piece.spelling().size
      is_carried = separator.is_carrying
      separator.add_token(piece)
      passed = word.start.position().count() + separator.layers.end().position().count()
      if rest.first() is some(position) and position.count() < passed {
        opening = @tokens[..at].find_last_where(token => token is not :open(_)) else -1
        offset = Offset { token: if bytes > 0 { at } else { opening + 1 }, bytes }
        skipped = if is_carried { count_trailing_layout(@tokens[..offset.token]) } else { 0 }
        found.push(Seam { offset, position, line: separator.line, skipped })
        rest = rest[rest.partition_point(each => each.count() < passed)..]
      }

      bytes += size
    }
  }

  found
}

// Divides the words at these positions, which are in order. Each piece then counts as a word.
pub fn Layers.divided_at(take self, cuts: [Position]) -> Layers {
  claim result.visible == @visible
  claim markup.typed(result.tokens) == markup.typed(@tokens)
  claim markup.nests(result.tokens) == markup.nests(@tokens)

  if cuts.is_empty() { return self }

  var words = List<Word>(), splits = List<Offset>()
  for word in @words {
    first = cuts.partition_point(each => each.count() <= word.start.position().count())
    end = cuts.partition_point(each => each.count() < word.end.position().count())
    var start = Bookmark { ..word.start, token: word.start.token + splits.size }, line = word.line
    for seam in if first < end { @seams(word, cuts[first..end]) } else { [] } {
      if seam.offset.bytes > 0 { splits.push(seam.offset) }
      Position { visible, supplied } = seam.position
      next = Bookmark { token: seam.offset.token + splits.size, visible, supplied }
      words.push(Word { start, end: Bookmark { ..next, token: next.token - seam.skipped }, line })
      (start, line) = (next, seam.line)
    }

    words.push(Word {
      start,
      end: Bookmark { ..word.end, token: word.end.token + splits.size },
      line,
    })
  }

  tokens = markup.split(@tokens, splits)
  Layers { ..self, tokens, words }
}

fn Bookmark.since(self, origin: Bookmark) -> Bookmark {
  Bookmark {
    token: @token - origin.token,
    visible: @visible - origin.visible,
    supplied: @supplied - origin.supplied,
  }
}

// Where a word begins, or else where the text ends.
pub fn Layers.start_of(self, word: Size) -> Bookmark { @words.get(word)?.start else @end() }

// The words that have any of the visible signs from `start` to `end`, and those between them.
pub fn Layers.span_between(self, start: Int, end: Int) -> Span {
  require start < end

  Span {
    start: @words.partition_point(word => word.end.visible <= start),
    end: @words.partition_point(word => word.start.visible < end),
  }
}

pub fn Layers.words_between(self, start: Int, end: Int) -> [Word] {
  found = @span_between(start, end)
  @words[found.start..found.end]
}

// The words from `start` to `end` as a text of their own, which is only fit for aligning. Its tags
// may not nest, and it doesn't say where words were carried over.
pub fn Layers.excerpt(self, start: Size, end: Size) -> Layers {
  (first, last) = (@start_of(start), @start_of(end))
  var correction_starts = Set<Size>()
  for at in first.visible..last.visible {
    if @correction_starts.has(at) { correction_starts.add(at - first.visible) }
  }

  Layers {
    tokens: copy @tokens[first.token..last.token],
    visible: copy @visible[first.visible..last.visible],
    supplied: @supplied[first.supplied..last.supplied].map(each => {
      Supplied { ..each, at: each.at - first.visible }
    }),
    words: @words[start..end].map(word => {
      Word { ..word, start: word.start.since(first), end: word.end.since(first) }
    }),
    correction_starts,
  }
}

// The transcription without its expansions, on the same lines as before.
pub fn Layers.page_text(self) -> Text {
  var text = "", is_supplying = false
  for token in @tokens {
    match token {
      :open(:ex) => is_supplying = true
      :close(:ex) => is_supplying = false
      _ if is_supplying => text.add("\n".repeat(markup.count_line_breaks(token.spelling())))
      _ => text.add(markup.with_plain_breaks(token.spelling()))
    }
  }

  text
}

// A word's visible and supplied letters together, without its tags.
pub fn Layers.spelled_out(self, word: Word) -> Text {
  var text = ""
  for token in @tokens[word.start.token..word.end.token] {
    if token is :letters(letters) { text.add(characters_of(letters)) }
  }

  unicode.nfc(text)
}

// How many visible signs and supplied letters come before a place in a transcription.
pub data Position { visible: Size, supplied: Size }

pub fn Bookmark.position(self) -> Position { Position { visible: @visible, supplied: @supplied } }

// A visible sign or a supplied letter. `before` parts it from the last one of either kind.
pub data Spelled {
  start: Position,
  sign: Sign,
  before: Break,
  is_supplied: Bool,
  is_optional: Bool = false,  // It may as well count as no sign at all.
}

pub fn Layers.spelled_between(self, start: Position, end: Position) -> List<Spelled> {
  var found = List<Spelled>(), at = start
  while at != end {
    if at.supplied < end.supplied and @supplied[at.supplied].at == at.visible {
      Supplied { letter, before, .. } = @supplied[at.supplied]
      found.push(Spelled { start: at, sign: :letter(letter), before, is_supplied: true })
      at.supplied += 1
    } else {
      Visible { sign, before, .. } = @visible[at.visible]
      last = @supplied.get(at.supplied - 1)
      since = if last is some(each) and each.at == at.visible { each.after } else { before }
      found.push(Spelled { start: at, sign, before: since, is_supplied: false })
      at.visible += 1
    }
  }

  found
}

// The letters that are supplied after so many visible signs.
pub fn supplied_at(supplied: [Supplied], at: Size) -> [Supplied] {
  supplied[
    supplied.partition_point(each => each.at < at)..supplied.partition_point(each => each.at <= at)
  ]
}

// Joins the supplied letters that have no visible sign between them.
pub fn expansions(supplied: [Supplied]) -> List<Text> {
  supplied.chunks_by(each => each.at).map(run => run.map(each => each.letter).join(""))
}

pub fn same_letters(a: [Supplied], b: [Supplied]) -> Bool {
  a.size == b.size and every i in 0..a.size { a[i].letter == b[i].letter }
}

// Whether two scholars see the same letters and gaps, however they divide and expand them.
pub fn same_page(a: Layers, b: Layers) -> Bool {
  a.visible.size == b.visible.size
    and every i in 0..a.visible.size { a.visible[i].sign == b.visible[i].sign }
}
