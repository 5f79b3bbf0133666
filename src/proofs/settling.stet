// Why the white space around a reading leaves its tags alone, and why sections add up to a text.
part of settling

proof fn opens_nothing(open: [Tag], tokens: [Token]) {
  require has_no_tag(tokens)

  claim still_open(open, as_pieces(tokens)) == open
}

proof fn edges_open_nothing(lead: [Token], words: [Token], trail: [Token]) {
  require has_no_tag(lead) and has_no_tag(trail)

  claim every open: [Tag] {
    still_open(open, as_pieces(lead + words + trail)) == still_open(open, as_pieces(words))
  } by {
    opens_nothing(open, lead)
    weave.tokens_open_in_turn(open, lead, words)
    weave.opens_in_turn(open, as_pieces(lead + words), as_pieces(trail))
  }
}

proof fn same_bytes_in_turn(segments: [Segment], sections: [Section], scholar: Scholar) {
  require segments.size == sections.size
  require every at, section in sections {
    segments[at].a == segments[at].b
      and markup.typed(segments[at].a)
        == markup.typed(if scholar is :a { section.segment.a } else { section.segment.b })
  }

  claim markup.typed(written(segments, :a)) == markup.typed(held(sections, scholar))
  claim written(segments, :b) == written(segments, :a)
  decreases sections.size

  if not sections.is_empty() {
    same_bytes_in_turn(segments[..sections.size - 1], sections[..sections.size - 1], scholar)
  }
}
