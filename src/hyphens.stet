// A hyphen at a line's end shows that its word goes on. This joins such words up, so that they're
// compared as if they had been written whole.
import ./align/pieces
import ./layers { Layers, Position, Spelled }
import ./markup { Token }

// Whether the last letter of these tokens follows part of a word. A dash may be several hyphens.
fn ends_word(tokens: [Token]) -> Bool {
  start = (tokens.find_last_where(token => token is :space(_)) else -1) + 1
  tokens[start..].any(token => match token {
    :letters(text) => layers.without_layout_marks(text).bytes.any(byte => byte != '-')
    else => token is :gap(_, _)
  })
}

// Whether the first word of these tokens is on the next line.
fn goes_on_next_line(tokens: [Token]) -> Bool {
  next = tokens.find_where(layers.has_signs) else return false
  tokens[..next].sum(token => markup.count_line_breaks(token.spelling())) == 1
}

// The indexes of the tokens that end in a hyphen which carries a word over.
fn line_ends(tokens: [Token]) -> List<Size> {
  var found = List<Size>()
  for at, token in tokens {
    if token is :letters(text)
        and text.has('-')
        and layers.without_layout_marks(text).ends_with("-")
        and goes_on_next_line(tokens[at + 1..])
        and ends_word(tokens[..=at]) {
      found.push(at)
    }
  }

  found
}

fn joined_at(text: Layers, ends: [Size]) -> Layers {
  claim is_same_typing(result, text)

  if ends.is_empty() { return text }

  layers.of_tokens(markup.with_hyphens(text.tokens, Set.of(ends)))
}

// A hyphen's site is the number of letters before it that are paired with the other scholar's.
data Hyphen { site: Size, is_supplied: Bool }

// One scholar's hyphens that are letters, and those that carry a word over.
data Hyphens { letters: List<Hyphen>, carries: List<Hyphen> }

// A text as it's spelled out, with its hyphens set aside.
data Spelling { text: read Layers, hyphens: List<Spelled> = [], rest: List<Spelled> = [] }

fn spelling_of(text: Layers) -> Spelling {
  var found = Spelling { text }
  for each in take text.spelled_between(
    Position { visible: 0, supplied: 0 },
    text.end().position(),
  ) {
    if each.sign == :letter("-") { found.hyphens.push(each) } else { found.rest.push(each) }
  }

  found
}

// `paired` has the indexes of the letters that are paired.
fn Spelling.located(self, paired: [Size]) -> Hyphens {
  starts = paired.map(index => @rest[index].start.count())
  Hyphens {
    letters: @hyphens.map(each => Hyphen {
      site: starts.partition_point(start => start < each.start.count()),
      is_supplied: each.is_supplied,
    }),
    carries: @text.carries.map(each => Hyphen {
      site: starts.partition_point(start => start < each.at.count()),
      is_supplied: each.is_supplied,
    }),
  }
}

// Two letters that face each other are paired if `may_pair` holds of them.
fn located(
  text_a: Layers,
  text_b: Layers,
  may_pair: fn(Spelled, Spelled) -> Bool,
) -> (Hyphens, Hyphens) {
  (a, b) = (spelling_of(text_a), spelling_of(text_b))
  paired = pieces.spelled_columns(a.rest, b.rest).filter(column => {
    column.step is :both and may_pair(a.rest[column.start.a], b.rest[column.start.b])
  })

  (a.located(paired.map(column => column.start.a)), b.located(paired.map(column => column.start.b)))
}

// How many hyphens one scholar has at a site.
data HyphenCount { written: Int = 0, supplied: Int = 0, carried: Int = 0 }

fn HyphenCount.add_letter(edit self, hyphen: Hyphen) {
  if hyphen.is_supplied { @supplied += 1 } else { @written += 1 }
}

fn HyphenCount.total(self) -> Int { @written + @supplied + @carried }

// What's written on the page isn't made a letter for the sake of one that's only supplied.
fn HyphenCount.letters_for(self, carry: Hyphen) -> Int {
  if carry.is_supplied { @written + @supplied } else { @written }
}

fn Hyphens.counts(self) -> Map<Size, HyphenCount> {
  var found = Map<Size, HyphenCount>()
  for each in @letters {
    found.get_or_insert(each.site, HyphenCount {}).add_letter(each)
  }

  for each in @carries { found.get_or_insert(each.site, HyphenCount {}).carried += 1 }
  found
}

// Leaves out those of one scholar's line `ends` where the other has a hyphen as a letter, and it's
// one more than they have, or both typed equally many.
fn uncontested(ends: [Size], own: Hyphens, other: Hyphens) -> List<Size> {
  var found = List<Size>(), own_counts = own.counts()
  other_counts = other.counts()
  for i, carry in own.carries {
    edit mine = own_counts.get(carry.site) else panic("every hyphen was counted")
    yours = other_counts.get(carry.site) else HyphenCount {}
    letters = yours.letters_for(carry)
    if letters > mine.letters_for(carry) or (letters > 0 and yours.total() == mine.total()) {
      mine.carried -= 1
      mine.add_letter(carry)
    } else {
      found.push(ends[i])
    }
  }

  found
}

fn may_contest(own: Layers, other: Layers) -> Bool {
  not own.carries.is_empty()
    and (other.visible.any(each => each.sign == :letter("-"))
      or other.supplied.any(each => each.letter == "-"))
}

// Whether two texts have the same bytes and tags.
spec fn is_same_typing(one: Layers, other: Layers) -> Bool {
  markup.typed(one.tokens) == markup.typed(other.tokens)
    and markup.nests(one.tokens) == markup.nests(other.tokens)
}

// A transcription with every word joined up that's carried over.
pub fn whole(text: Layers) -> Layers { joined_at(text, line_ends(text.tokens)) }

// Joins up the words that each scholar carries over. But where the other has a hyphen as a letter,
// as in Saint-Denis, the two only break their lines differently, so it's a letter for both.
pub fn joined(take typed_a: Layers, take typed_b: Layers) -> (Layers, Layers) {
  claim is_same_typing(result.0, typed_a) and is_same_typing(result.1, typed_b)

  // Two pages stay alike if they are so with the hyphens, or without them.
  claim if layers.same_page(typed_a, typed_b) or layers.same_page(whole(typed_a), whole(typed_b)) {
    layers.same_page(result.0, result.1)
  }

  (ends_a, ends_b) = (line_ends(typed_a.tokens), line_ends(typed_b.tokens))
  if ends_a.is_empty() and ends_b.is_empty() { return (typed_a, typed_b) }

  (whole_a, whole_b) = (whole(typed_a), whole(typed_b))
  alike_if_whole = layers.same_page(whole_a, whole_b)
  alike_as_typed = layers.same_page(typed_a, typed_b)
  if may_contest(whole_a, whole_b) or may_contest(whole_b, whole_a) {
    // A supplied letter may face a written one by chance, so it's no guide to where a hyphen is.
    (of_a, of_b) = located(whole_a, whole_b, (a, b) => a.is_supplied == b.is_supplied)
    a = joined_at(typed_a, uncontested(ends_a, of_a, of_b))
    b = joined_at(typed_b, uncontested(ends_b, of_b, of_a))

    // Expansions can still mislead that, and they mustn't put the same signs out of step.
    if layers.same_page(a, b) or not (alike_if_whole or alike_as_typed) { return (a, b) }
  }

  if alike_as_typed and not alike_if_whole { (typed_a, typed_b) } else { (whole_a, whole_b) }
}

// Whether two readings are both carried over, and at the same places.
pub fn carry_alike(a: [Token], b: [Token]) -> Bool {
  if not [a, b].all(reading => reading.any(token => token is :hyphen(_))) { return false }

  (of_a, of_b) = located(layers.of_tokens(a), layers.of_tokens(b), (_, _) => true)
  of_a.carries.map(each => each.site) == of_b.carries.map(each => each.site)
}
