// Weaves two transcriptions into one, wherever they're cut into stretches.
import ./classify { Kind }
import ./combined {
  Part, Piece, Scholar, as_pieces, is_balanced, open_around, recovered, rejoined, still_open,
}
import ./markup { Tag, Token }

part proofs/weave

// Corresponding tokens of the two scholars, and what they disagree about there.
pub data Stretch {
  a: List<Token> = [],
  b: List<Token> = [],
  kinds: List<Kind> = [],
  verdict: Size? = none,  // The index of the verdict on its words. It's none between words.
}

pub spec fn written(stretches: [Stretch], scholar: Scholar) -> [Token] {
  stretches.flat_map(stretch => if scholar is :a { stretch.a } else { stretch.b })
}

// Returns the tags that are open after `tokens`, or none if one is closed out of turn.
pub fn tags_after(before: [Tag], tokens: [Token]) -> List<Tag>? {
  claim result == still_open(before, as_pieces(tokens))

  var open = copy before
  for at, token in tokens {
    invariant still_open(before, as_pieces(tokens[..at])) == open

    proof opens_in_turn(before, as_pieces(tokens[..at + 1]), as_pieces(tokens[at + 1..]))

    if token is :open(tag) { open.push(tag) }
    if token is :close(tag) and open.pop() != tag { return none }
  }

  open
}

fn is_self_contained(tokens: [Token]) -> Bool { tags_after([], tokens) is some([]) }

fn plain(tokens: [Token]) -> List<Piece> {
  claim result == as_pieces(tokens)

  tokens.map(token => Piece.token(token))
}

fn closing(open: [Tag]) -> List<Piece> {
  claim result == closers(open)

  open.reversed().map(tag => Piece.token(:close(tag)))
}

fn continuing(open: [Tag]) -> List<Piece> {
  claim result == continuers(open)

  open.map(tag => Piece.continued(tag))
}

// A difference that's no disagreement, such as a line break, still has to be kept.
pub fn label(kinds: [Kind]) -> Text {
  if kinds.is_empty() { return "layout" }

  Kind.all.filter(kind => kinds.has(kind)).map(kind => kind.label).join(" ")
}

// Both scholars have the tags `before` open at the start, and `after` at the end. These stay open
// around the dispute if they can. Otherwise they're interrupted at each of its edges.
fn add_dispute(edit parts: List<Part>, stretch: Stretch, before: [Tag], after: [Tag]) {
  spec tags_match = still_open(before, as_pieces(stretch.a)) == after
    and still_open(before, as_pieces(stretch.b)) == after
  claim if tags_match and open_around(old parts) == before { open_around(parts) == after }
  claim recovered(parts, :a) == recovered(old parts, :a) + stretch.a
  claim recovered(parts, :b) == recovered(old parts, :b) + stretch.b

  if stretch.a.is_empty() and stretch.b.is_empty() { return }

  kinds = label(stretch.kinds)
  if before == after and is_self_contained(stretch.a) and is_self_contained(stretch.b) {
    proof plain_is_kept(recovered(parts, :a), stretch.a)
    proof plain_is_kept(recovered(parts, :b), stretch.b)
    parts.push(:disputed(kinds, plain(stretch.a), plain(stretch.b)))
    return
  }

  a = continuing(before) + plain(stretch.a) + closing(after)
  b = continuing(before) + plain(stretch.b) + closing(after)
  proof interruptions_cancel(recovered(parts, :a), before, stretch.a, after)
  proof interruptions_cancel(recovered(parts, :b), before, stretch.b, after)
  proof interruptions_nest(before, stretch.a, after)
  proof interruptions_nest(before, stretch.b, after)
  parts.push(:agreed(closing(before)))
  parts.push(:disputed(kinds, a, b))
  parts.push(:agreed(continuing(after)))
}

// A dispute lasts until the scholars have the same tags open, and write the same thing.
pub fn parts_of(stretches: [Stretch]) -> List<Part> {
  // Each scholar gets back exactly the tokens that they wrote.
  claim recovered(result, :a) == written(stretches, :a)
  claim recovered(result, :b) == written(stretches, :b)

  // If each scholar's own tags nest, so do the combined ones.
  claim if is_balanced(as_pieces(written(stretches, :a)))
      and is_balanced(as_pieces(written(stretches, :b))) {
    combined.nests_properly(result)
  }

  var parts = List<Part>(), pending = Stretch {}
  var open = List<Tag>(), open_a = List<Tag>(), open_b = List<Tag>()
  for at, stretch in stretches {
    invariant recovered(parts, :a) + pending.a == written(stretches[..at], :a)
    invariant recovered(parts, :b) + pending.b == written(stretches[..at], :b)
    invariant open_around(parts) == open
    invariant still_open(open, as_pieces(pending.a)) == open_a
    invariant still_open(open, as_pieces(pending.b)) == open_b
    invariant still_open([], as_pieces(written(stretches[..at], :a))) == open_a
    invariant still_open([], as_pieces(written(stretches[..at], :b))) == open_b

    proof tokens_open_in_turn(open, pending.a, stretch.a)
    proof tokens_open_in_turn(open, pending.b, stretch.b)
    proof tokens_open_in_turn([], written(stretches[..at], :a), stretch.a)
    proof tokens_open_in_turn([], written(stretches[..at], :b), stretch.b)

    next_a = tags_after(open_a, stretch.a) else panic("A's tags were checked when they were read")
    next_b = tags_after(open_b, stretch.b) else panic("B's tags were checked when they were read")
    if open_a == open_b and stretch.a == stretch.b and stretch.kinds.is_empty() {
      add_dispute(edit parts, pending, open, open_a)
      proof plain_is_kept(recovered(parts, :a), stretch.a)
      proof plain_is_kept(recovered(parts, :b), stretch.a)
      parts.push(:agreed(plain(stretch.a)))
      pending = Stretch {}
      open = next_a
    } else {
      pending.a.extend(stretch.a)
      pending.b.extend(stretch.b)
      pending.kinds.extend(stretch.kinds)
    }

    open_a = next_a
    open_b = next_b
  }

  add_dispute(edit parts, pending, open, open_a)
  parts
}
