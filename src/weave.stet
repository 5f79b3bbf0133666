// Weaves two transcriptions into one, wherever they're cut into stretches.
import ./classify { Kind }
import ./combined { Part, Piece }
import ./markup { Tag, Token }

// Corresponding tokens of the two scholars, and what they disagree about there.
pub data Stretch { a: List<Token> = [], b: List<Token> = [], kinds: List<Kind> = [] }

// Returns the tags that are open after `tokens`, or none if one is closed out of turn.
fn tags_after(before: [Tag], tokens: [Token]) -> List<Tag>? {
  var open = copy before
  for token in tokens {
    if token is :open(tag) { open.push(tag) }
    if token is :close(tag) and open.pop() != tag { return none }
  }

  open
}

fn is_self_contained(tokens: [Token]) -> Bool { tags_after([], tokens) is some([]) }

fn plain(tokens: [Token]) -> List<Piece> { tokens.map(token => Piece.token(token)) }

fn closing(open: [Tag]) -> List<Piece> { open.reversed().map(tag => Piece.token(:close(tag))) }

fn continuing(open: [Tag]) -> List<Piece> { open.map(tag => Piece.continued(tag)) }

// A difference that's no disagreement, such as a line break, still has to be kept.
fn label(kinds: [Kind]) -> Text {
  if kinds.is_empty() { return "layout" }

  Kind.all.filter(kind => kinds.has(kind)).map(kind => kind.label).join(" ")
}

// Both scholars have the tags `before` open at the start, and `after` at the end. These stay open
// around the dispute if they can. Otherwise they're interrupted at each of its edges.
fn dispute(stretch: Stretch, before: [Tag], after: [Tag]) -> List<Part> {
  if stretch.a.is_empty() and stretch.b.is_empty() { return [] }

  kinds = label(stretch.kinds)
  if is_self_contained(stretch.a) and is_self_contained(stretch.b) {
    return [:disputed(kinds, plain(stretch.a), plain(stretch.b))]
  }

  a = continuing(before) + plain(stretch.a) + closing(after)
  b = continuing(before) + plain(stretch.b) + closing(after)
  [:agreed(closing(before)), :disputed(kinds, a, b), :agreed(continuing(after))]
}

// A dispute lasts until the scholars have the same tags open, and write the same thing.
pub fn parts_of(stretches: [Stretch]) -> List<Part> {
  var parts = List<Part>(), pending = Stretch {}
  var open = List<Tag>(), open_a = List<Tag>(), open_b = List<Tag>()
  for stretch in stretches {
    next_a = tags_after(open_a, stretch.a) else panic("A's tags were checked when they were read")
    next_b = tags_after(open_b, stretch.b) else panic("B's tags were checked when they were read")
    if open_a == open_b and stretch.a == stretch.b and stretch.kinds.is_empty() {
      parts.append(dispute(pending, open, open_a))
      parts.push(:agreed(plain(stretch.a)))
      pending = Stretch {}
      open = next_a
    } else {
      pending.a.extend(stretch.a)
      pending.b.extend(stretch.b)
      pending.kinds.extend(stretch.kinds)
    }

    open_a = next_a
    open_b = next_b
  }

  parts + dispute(pending, open, open_a)
}
