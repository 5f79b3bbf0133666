// Why interrupting the open tags around a dispute does no harm.
part of weave

spec fn closers(open: [Tag]) -> [Piece] { open.reversed().map(tag => Piece.token(:close(tag))) }
spec fn continuers(open: [Tag]) -> [Piece] { open.map(tag => Piece.continued(tag)) }

proof fn rejoins_in_turn(tokens: [Token], first: [Piece], second: [Piece]) {
  claim rejoined(tokens, first + second) == rejoined(rejoined(tokens, first), second)
}

proof fn plain_is_kept(earlier: [Token], tokens: [Token]) {
  claim rejoined(earlier, as_pieces(tokens)) == earlier + tokens
}

proof fn continuing_undoes_closing(tokens: [Token], open: [Tag]) {
  claim rejoined(rejoined(tokens, closers(open)), continuers(open)) == tokens
  decreases open.size

  if open.last() is some(tag) {
    outer = open[..open.size - 1]
    rejoins_in_turn(tokens, [Piece.token(:close(tag))], closers(outer))
    continuing_undoes_closing(tokens + [Token.close(tag)], outer)
  }
}

proof fn interruptions_cancel(earlier: [Token], before: [Tag], tokens: [Token], after: [Tag]) {
  spec reading = continuers(before) + as_pieces(tokens) + closers(after)
  spec closed = rejoined(earlier, closers(before))
  claim rejoined(rejoined(closed, reading), continuers(after)) == earlier + tokens

  rejoins_in_turn(closed, continuers(before) + as_pieces(tokens), closers(after))
  continuing_undoes_closing(earlier, before)  // The first edge cancels just as the second does.
  plain_is_kept(earlier, tokens)
  continuing_undoes_closing(earlier + tokens, after)
}

pub proof fn opens_in_turn(open: [Tag], first: [Piece], second: [Piece]) {
  claim match still_open(open, first) {
    some(between) => still_open(open, first + second) == still_open(between, second)
    none => still_open(open, first + second) is none
  }
}

pub proof fn tokens_open_in_turn(open: [Tag], first: [Token], second: [Token]) {
  claim if still_open(open, as_pieces(first)) is some(between) {
    still_open(open, as_pieces(first + second)) == still_open(between, as_pieces(second))
  }
}

proof fn continuing_opens_all(open: [Tag]) { claim still_open([], continuers(open)) == open }

proof fn closing_closes_all(open: [Tag]) {
  claim still_open(open, closers(open)) is some([])
  decreases open.size

  if open.last() is some(tag) {
    outer = open[..open.size - 1]
    opens_in_turn(open, [Piece.token(:close(tag))], closers(outer))
    closing_closes_all(outer)
  }
}

proof fn interruptions_nest(before: [Tag], tokens: [Token], after: [Tag]) {
  claim still_open(before, closers(before)) is some([])
  claim still_open([], continuers(after)) == after
  claim if still_open(before, as_pieces(tokens)) == after {
    is_balanced(continuers(before) + as_pieces(tokens) + closers(after))
  }

  closing_closes_all(before)
  continuing_opens_all(before)
  opens_in_turn([], continuers(before), as_pieces(tokens))
  closing_closes_all(after)  // The reading ends by closing whatever its tokens left open.
}
