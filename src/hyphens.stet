// A hyphen at a line's end shows that its word goes on. This joins such words up, so that they're
// compared as if they had been written whole.
import ./layers { Layers }
import ./markup { Token }

// Whether the last letter of these tokens follows part of a word. A dash may be several hyphens.
fn ends_word(tokens: [Token]) -> Bool {
  start = (tokens.find_last_where(token => token is :space(_)) else -1) + 1
  tokens[start..].any(token => match token {
    :letters(text) => layers.without_layout_marks(text).bytes.any(byte => byte != '-')
    else => token is :gap(_, _)
  })
}

// Whether the first word of these tokens is on the next line.
fn goes_on_next_line(tokens: [Token]) -> Bool {
  next = tokens.find_where(layers.has_signs) else return false
  tokens[..next].sum(token => markup.count_line_breaks(token.spelling())) == 1
}

// The indexes of the tokens that end in a hyphen which carries a word over.
fn line_ends(tokens: [Token]) -> Set<Size> {
  var found = Set<Size>()
  for at, token in tokens {
    if token is :letters(text)
        and text.has('-')
        and layers.without_layout_marks(text).ends_with("-")
        and goes_on_next_line(tokens[at + 1..])
        and ends_word(tokens[..=at]) {
      found.add(at)
    }
  }

  found
}

fn joined_at(take text: Layers, ends: Set<Size>) -> Layers {
  if ends.is_empty() { text } else { layers.of_tokens(markup.with_hyphens(text.tokens, ends)) }
}

// A transcription with every word joined up that's carried over.
pub fn whole(take text: Layers) -> Layers {
  ends = line_ends(text.tokens)
  joined_at(text, ends)
}
