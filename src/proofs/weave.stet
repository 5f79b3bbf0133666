// Why interrupting the open tags around a dispute does no harm.
part of weave

spec fn as_pieces(tokens: [Token]) -> [Piece] { tokens.map(token => Piece.token(token)) }
spec fn closers(open: [Tag]) -> [Piece] { open.reversed().map(tag => Piece.token(:close(tag))) }
spec fn continuers(open: [Tag]) -> [Piece] { open.map(tag => Piece.continued(tag)) }

proof fn rejoins_in_turn(tokens: [Token], first: [Piece], second: [Piece]) {
  claim rejoined(tokens, first + second) == rejoined(rejoined(tokens, first), second)
}

proof fn plain_is_kept(earlier: [Token], tokens: [Token]) {
  claim rejoined(earlier, as_pieces(tokens)) == earlier + tokens
}

proof fn continuing_undoes_closing(tokens: [Token], open: [Tag]) {
  claim rejoined(rejoined(tokens, closers(open)), continuers(open)) == tokens
  decreases open.size

  if open.last() is some(tag) {
    outer = open[..open.size - 1]
    prove closers(open) == [Piece.token(:close(tag))] + closers(outer)
    prove continuers(open) == continuers(outer) + [Piece.continued(tag)]
    rejoins_in_turn(tokens, [Piece.token(:close(tag))], closers(outer))
    continuing_undoes_closing(tokens + [Token.close(tag)], outer)
  }
}

proof fn interruptions_cancel(earlier: [Token], before: [Tag], tokens: [Token], after: [Tag]) {
  spec reading = continuers(before) + as_pieces(tokens) + closers(after)
  spec closed = rejoined(earlier, closers(before))
  claim rejoined(rejoined(closed, reading), continuers(after)) == earlier + tokens

  rejoins_in_turn(closed, continuers(before) + as_pieces(tokens), closers(after))
  rejoins_in_turn(closed, continuers(before), as_pieces(tokens))
  continuing_undoes_closing(earlier, before)
  plain_is_kept(earlier, tokens)
  continuing_undoes_closing(earlier + tokens, after)
}
