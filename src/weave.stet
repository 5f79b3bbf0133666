// Weaves two transcriptions into one, wherever they're cut into segments.
import ./classify/finding { Kind }
import ./combined {
  Part, Piece, Scholar, as_pieces, is_balanced, open_around, recovered, rejoined, still_open,
}
import ./markup { Tag, Token }

part proofs/weave

// Corresponding tokens of the two scholars, and what they disagree about there.
pub data Segment {
  a: List<Token> = [],
  b: List<Token> = [],
  kinds: List<Kind> = [],
  verdict: Size? = none,  // The index of the verdict on its words. It's none between words.
}

pub spec fn written(segments: [Segment], scholar: Scholar) -> [Token] {
  segments.flat_map(segment => if scholar is :a { segment.a } else { segment.b })
}

// Returns the tags that are open after `tokens`, or none if one is closed out of turn.
pub fn tags_after(before: [Tag], tokens: [Token]) -> List<Tag>? {
  claim result == still_open(before, as_pieces(tokens))

  var open = copy before
  for at, token in tokens {
    invariant still_open(before, as_pieces(tokens[..at])) == open

    proof opens_in_turn(before, as_pieces(tokens[..at + 1]), as_pieces(tokens[at + 1..]))

    if token is :open(tag) { open.push(tag) }
    if token is :close(tag) and open.pop() != tag { return none }
  }

  open
}

fn is_self_contained(tokens: [Token]) -> Bool { tags_after([], tokens) is some([]) }

fn plain(tokens: [Token]) -> List<Piece> {
  claim result == as_pieces(tokens)

  tokens.map(token => Piece.token(token))
}

fn closing(open: [Tag]) -> List<Piece> {
  claim result == closers(open)

  open.reversed().map(tag => Piece.token(:close(tag)))
}

fn continuing(open: [Tag]) -> List<Piece> {
  claim result == continuers(open)

  open.map(tag => Piece.continued(tag))
}

// A difference that's no disagreement, such as a line break, still has to be kept.
pub fn label(kinds: [Kind]) -> Text {
  if kinds.is_empty() { return "layout" }

  Kind.all.filter(kind => kinds.has(kind)).map(kind => kind.label).join(" ")
}

// Both scholars have the tags `before` open at the start, and `after` at the end. These stay open
// around the dispute if they can. Otherwise they're interrupted at each of its edges.
fn add_dispute(edit parts: List<Part>, segment: Segment, before: [Tag], after: [Tag]) {
  spec tags_match = still_open(before, as_pieces(segment.a)) == after
    and still_open(before, as_pieces(segment.b)) == after
  claim if tags_match and open_around(old parts) == before { open_around(parts) == after }
  claim recovered(parts, :a) == recovered(old parts, :a) + segment.a
  claim recovered(parts, :b) == recovered(old parts, :b) + segment.b

  if segment.a.is_empty() and segment.b.is_empty() { return }

  kinds = label(segment.kinds)
  if before == after and is_self_contained(segment.a) and is_self_contained(segment.b) {
    proof plain_is_kept(recovered(parts, :a), segment.a)
    proof plain_is_kept(recovered(parts, :b), segment.b)
    parts.push(:disputed(kinds, plain(segment.a), plain(segment.b)))
    return
  }

  a = continuing(before) + plain(segment.a) + closing(after)
  b = continuing(before) + plain(segment.b) + closing(after)
  proof interruptions_cancel(recovered(parts, :a), before, segment.a, after)
  proof interruptions_cancel(recovered(parts, :b), before, segment.b, after)
  proof interruptions_nest(before, segment.a, after)
  proof interruptions_nest(before, segment.b, after)
  parts.push(:agreed(closing(before)))
  parts.push(:disputed(kinds, a, b))
  parts.push(:agreed(continuing(after)))
}

// A dispute lasts until the scholars have the same tags open, and write the same thing.
pub fn parts_of(segments: [Segment]) -> List<Part> {
  // Each scholar gets back exactly the tokens that they wrote.
  claim recovered(result, :a) == written(segments, :a)
  claim recovered(result, :b) == written(segments, :b)

  // If each scholar's own tags nest, so do the combined ones.
  claim if is_balanced(as_pieces(written(segments, :a)))
      and is_balanced(as_pieces(written(segments, :b))) {
    combined.nests_properly(result)
  }

  var parts = List<Part>(), pending = Segment {}
  var open = List<Tag>(), open_a = List<Tag>(), open_b = List<Tag>()
  for at, segment in segments {
    invariant recovered(parts, :a) + pending.a == written(segments[..at], :a)
    invariant recovered(parts, :b) + pending.b == written(segments[..at], :b)
    invariant open_around(parts) == open
    invariant still_open(open, as_pieces(pending.a)) == open_a
    invariant still_open(open, as_pieces(pending.b)) == open_b
    invariant still_open([], as_pieces(written(segments[..at], :a))) == open_a
    invariant still_open([], as_pieces(written(segments[..at], :b))) == open_b

    proof tokens_open_in_turn(open, pending.a, segment.a)
    proof tokens_open_in_turn(open, pending.b, segment.b)
    proof tokens_open_in_turn([], written(segments[..at], :a), segment.a)
    proof tokens_open_in_turn([], written(segments[..at], :b), segment.b)

    next_a = tags_after(open_a, segment.a) else panic("A's tags were checked when they were read")
    next_b = tags_after(open_b, segment.b) else panic("B's tags were checked when they were read")
    if open_a == open_b and segment.a == segment.b and segment.kinds.is_empty() {
      add_dispute(edit parts, pending, open, open_a)
      proof plain_is_kept(recovered(parts, :a), segment.a)
      proof plain_is_kept(recovered(parts, :b), segment.a)
      parts.push(:agreed(plain(segment.a)))
      pending = Segment {}
      open = next_a
    } else {
      pending.a.extend(segment.a)
      pending.b.extend(segment.b)
      pending.kinds.extend(segment.kinds)
    }

    open_a = next_a
    open_b = next_b
  }

  add_dispute(edit parts, pending, open, open_a)
  parts
}
