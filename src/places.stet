// Divides two transcriptions into the places that the scholars have to settle, and what lies
// between.
import ./classify/finding { Finding }
import ./collate { Verdict }
import ./combined { Scholar, as_pieces, still_open }
import ./hyphens
import ./layers { Layers }
import ./markup { Tag, Token }
import ./merge
import ./weave { Segment, written }

// A spot that holds a disagreement, less the layout in it. `first` is its first verdict with
// findings.
pub data Place { first: Verdict, findings: List<Finding>, breaks_differ: Bool }

// Both scholars have the tags `before` open at its start, and `after` at its end, so either reading
// can stand there whatever is chosen elsewhere. If it's no place, they differ at most in layout.
pub data Section { segment: Segment, before: List<Tag>, after: List<Tag>, place: Place? }

pub spec fn Section.admits(self, reading: [Token]) -> Bool {
  still_open(@before, as_pieces(reading)) == @after
}

// The tags that are open after some sections, or none if one doesn't follow on from the last.
pub spec fn open_after(all: [Section]) -> [Tag]? {
  last = all.last() else return some([])
  follows_on = open_after(all[..all.size - 1]) == last.before
  if follows_on and last.admits(last.segment.a) and last.admits(last.segment.b) {
    last.after
  } else {
    none
  }
}

pub spec fn held(all: [Section], scholar: Scholar) -> [Token] {
  all.flat_map(each => if scholar is :a { each.segment.a } else { each.segment.b })
}

data Comparison { segments: [Segment], verdicts: [Verdict] }

fn Comparison.verdict_on(self, at: Int) -> read Verdict? {
  @verdicts[try (try @segments.get(at)).verdict]
}

// Between words, only a correction that runs on is one entry of the report.
fn Comparison.is_inside_entry(self, at: Size) -> Bool {
  before = @verdict_on(at - 1) else return false
  after = @verdict_on(at + 1) else return false
  before.findings == after.findings
    and not before.findings.is_empty()
    and before.findings.all(finding => finding.kind is :correction)
}

fn has_space(tokens: [Token]) -> Bool { tokens.any(token => token is :space(_)) }

// Whether a segment ends a place, provided that the scholars have the same tags open around it.
fn Comparison.parts_places(self, at: Size) -> Bool {
  Segment { a, b, kinds, verdict } = @segments[at]
  if a == b { return kinds.is_empty() }

  verdict is none and has_space(a) and has_space(b) and not @is_inside_entry(at)
}

fn ends_line(token: Token) -> Bool {
  token is :hyphen(_) or (token is :space(text) and markup.count_line_breaks(text) > 0)
}

// Whether a line ends anywhere from the first token that differs to the last.
fn has_unshared_break(tokens_a: [Token], tokens_b: [Token]) -> Bool {
  var a = tokens_a, b = tokens_b
  while not a.is_empty() and a.first() == b.first() { (a, b) = (a[1..], b[1..]) }
  while not a.is_empty() and a.last() == b.last() { (a, b) = (a[..a.size - 1], b[..b.size - 1]) }
  a.any(ends_line) or b.any(ends_line)
}

// The parts of a reading that its hyphens leave, without their tags.
fn between_hyphens(reading: [Token]) -> List<List<Token>> {
  reading
    .split_where(token => token is :hyphen(_))
    .map(tokens => tokens.filter(token => token is not :open(_) | :close(_)))
}

// Whether the scholars break a line differently, where both read the page. Words that one omits
// take a space with them, and white space at an end of the file parts no lines.
fn Comparison.breaks_differ(self, at: Size) -> Bool {
  segment = @segments[at]
  if @verdict_on(at) is some(own) {
    if own.a.is_empty() or own.b.is_empty() or own.is_about_damage() { return false }
  } else if at == 0 or at == @segments.size - 1 {
    return false
  } else if @verdict_on(at - 1) is some(last) {
    if last.a.is_empty() and segment.a.is_empty() { return false }
    if last.b.is_empty() and segment.b.is_empty() { return false }
  }

  if not hyphens.carry_alike(segment.a, segment.b) {
    return has_unshared_break(segment.a, segment.b)
  }

  (a, b) = (between_hyphens(segment.a), between_hyphens(segment.b))
  any i in 0..a.size { has_unshared_break(a[i], b[i]) }
}

fn Comparison.place(self, start: Size, end: Size) -> Place? {
  disputed = @segments[start..end].filter(each => not each.kinds.is_empty())
  verdicts = disputed.filter_map(each => each.verdict).map(at => @verdicts[at])
  Place {
    first: try verdicts.first(),
    findings: verdicts.flat_map(each => each.findings),
    breaks_differ: any at in start..end { @breaks_differ(at) },
  }
}

fn Comparison.section(self, start: Size, end: Size, before: [Tag], after: [Tag]) -> Section {
  claim result.segment.a == written(@segments[start..end], :a)
  claim result.segment.b == written(@segments[start..end], :b)
  claim result.before == before and result.after == after

  var segment = Segment {}
  for each in @segments[start..end] {
    segment.a.extend(each.a)
    segment.b.extend(each.b)
    segment.kinds.extend(each.kinds)
  }

  Section { segment, before, after, place: @place(start, end) }
}

fn Comparison.sections(self) -> List<Section> {
  claim held(result, :a) == written(@segments, :a)
  claim held(result, :b) == written(@segments, :b)
  claim if markup.nests(written(@segments, :a)) and markup.nests(written(@segments, :b)) {
    open_after(result) is some([])
  }

  var found = List<Section>(), start = 0
  var open = List<Tag>(), open_a = List<Tag>(), open_b = List<Tag>()
  for at, segment in @segments {
    invariant 0 <= start <= at and open_after(found) == open
    invariant held(found, :a) == written(@segments[..start], :a)
    invariant held(found, :b) == written(@segments[..start], :b)
    invariant still_open(open, as_pieces(written(@segments[start..at], :a))) == open_a
    invariant still_open(open, as_pieces(written(@segments[start..at], :b))) == open_b
    invariant still_open([], as_pieces(written(@segments[..at], :a))) == open_a
    invariant still_open([], as_pieces(written(@segments[..at], :b))) == open_b

    proof weave.tokens_open_in_turn(open, written(@segments[start..at], :a), segment.a)
    proof weave.tokens_open_in_turn(open, written(@segments[start..at], :b), segment.b)
    proof weave.tokens_open_in_turn([], written(@segments[..at], :a), segment.a)
    proof weave.tokens_open_in_turn([], written(@segments[..at], :b), segment.b)

    next_a = weave.tags_after(open_a, segment.a) else panic("A's tags were checked on reading")
    next_b = weave.tags_after(open_b, segment.b) else panic("B's tags were checked on reading")
    if open_a == open_b and next_a == next_b and @parts_places(at) {
      if start < at { found.push(@section(start, at, open, open_a)) }
      found.push(@section(at, at + 1, open_a, next_a))
      start = at + 1
      open = next_a
    }

    open_a = next_a
    open_b = next_b
  }

  found.push(@section(start, @segments.size, open, open_a))
  found
}

pub fn sections(a: Layers, b: Layers, verdicts: [Verdict]) -> List<Section> {
  // The sections hold every token of both transcriptions, and part only where their tags agree.
  claim held(result, :a) == a.tokens and held(result, :b) == b.tokens
  claim if markup.nests(a.tokens) and markup.nests(b.tokens) { open_after(result) is some([]) }

  segments = merge.segments_of(a, b, verdicts)
  Comparison { segments, verdicts }.sections()
}

// Whether the scholars' layouts differ outside the places.
pub fn layouts_differ(all: [Section]) -> Bool {
  claim result == any each in all {
    each.place is none and markup.typed(each.segment.a) != markup.typed(each.segment.b)
  }

  all.any(
    each => each.place is none and markup.spell(each.segment.a) != markup.spell(each.segment.b)
  )
}

// A reading's words and tags, and the white space on either side of them, with any hyphen there
// that carries a word over.
pub data Parted { lead: [Token], words: [Token], trail: [Token] }

pub spec fn has_no_tag(tokens: [Token]) -> Bool {
  every token in tokens { token is :space(_) | :hyphen(_) | :letters(_) }
}

fn is_blank(token: Token) -> Bool {
  token is :space(_) | :hyphen(_)
    or (token is :letters(text) and layers.without_layout_marks(text).is_empty())
}

pub fn parted(reading: [Token]) -> Parted {
  claim result.lead + result.words + result.trail == reading
  claim has_no_tag(result.lead) and has_no_tag(result.trail)

  start = reading.find_where(token => not is_blank(token)) else reading.size
  end = (reading.find_last_where(token => not is_blank(token)) else (start - 1)) + 1
  Parted { lead: reading[..start], words: reading[start..end], trail: reading[end..] }
}
