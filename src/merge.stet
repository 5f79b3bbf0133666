// Writes the combined transcription of a comparison.
import ./collate { Verdict }
import ./combined { Part }
import ./hyphens
import ./layers { Layers, Position }
import ./markup { Token }
import ./span { Span }
import ./weave { Segment, written }

// Hands out one transcription's tokens in order.
type TokenCursor { text: read Layers, at: Size = 0 }

// The tokens from here to the start of a word, or to the end if there's no such word.
fn TokenCursor.before_word(self, word: Size) -> List<Token> {
  copy @text.tokens[@at..@text.start_of(word).token]
}

fn TokenCursor.take_space(edit self, word: Size) -> List<Token> {
  tokens = @before_word(word)
  @at += tokens.size
  tokens
}

fn TokenCursor.take_words(edit self, words: Span) -> List<Token> {
  if words.is_empty() { return [] }

  start = replace(edit @at, @text.words[words.end - 1].end.token)
  copy @text.tokens[start..@at]
}

// A gap and the word that's compared apart from it get a spot each, even if the space between them
// was typed differently.
fn are_kept_apart(first: Verdict, second: Verdict) -> Bool {
  (first.is_apart and second.is_about_damage()) or (first.is_about_damage() and second.is_apart)
}

pub fn segments_of(text_a: Layers, text_b: Layers, verdicts: [Verdict]) -> List<Segment> {
  // However the texts were aligned, no token is lost, repeated or moved.
  claim written(result, :a) == text_a.tokens
  claim written(result, :b) == text_b.tokens

  var a = TokenCursor { text: text_a }, b = TokenCursor { text: text_b }, segments = List<Segment>()
  for at, verdict in verdicts {
    if at > 0 and are_kept_apart(verdicts[at - 1], verdict) { segments.push(Segment {}) }

    // Whoever omits words has one space to the other's two. It's shared with the first if they're
    // alike, and otherwise left for the second.
    is_omission = verdict.a.is_empty() or verdict.b.is_empty()
    if not is_omission or a.before_word(verdict.a.start) == b.before_word(verdict.b.start) {
      segments.push(Segment { a: a.take_space(verdict.a.start), b: b.take_space(verdict.b.start) })
    }

    kinds = verdict.findings.map(finding => finding.kind)
    words = Segment { a: a.take_words(verdict.a), b: b.take_words(verdict.b), kinds, verdict: at }
    segments.push(words)
  }

  segments.push(Segment { a: a.take_space(text_a.words.size), b: b.take_space(text_b.words.size) })
  segments
}

fn parts(a: Layers, b: Layers, verdicts: [Verdict]) -> List<Part> {
  weave.parts_of(segments_of(a, b, verdicts))
}

// Whatever the verdicts, and wherever the words are joined or divided, each scholar's bytes are
// recovered from the parts, and their tags nest.
pub proof fn loses_nothing(
  text_a: Str,
  text_b: Str,
  cuts_a: [Position],
  cuts_b: [Position],
  verdicts: [Verdict],
) {
  claim if layers.separate(text_a) returns typed_a
      and layers.separate(text_b) returns typed_b
      and hyphens.joined(typed_a, typed_b) returns (whole_a, whole_b)
      and whole_a.divided_at(cuts_a) returns a
      and whole_b.divided_at(cuts_b) returns b
      and parts(a, b, verdicts) returns woven {
    markup.typed(combined.recovered(woven, :a)) == text_a.bytes
      and markup.typed(combined.recovered(woven, :b)) == text_b.bytes
      and combined.nests_properly(woven)
  }
}

pub fn transcription(a: Layers, b: Layers, verdicts: [Verdict]) -> Text {
  combined.write(parts(a, b, verdicts))
}
