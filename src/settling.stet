// Makes the scholars' choices in their two texts.
import ./classify/finding { Finding }
import ./combined { Scholar, as_pieces, still_open }
import ./markup { Tag, Token }
import ./places { Place, Section, has_no_tag, held, open_after }
import ./weave { Segment, written }

part proofs/settling

pub type Choice = scholar(Scholar) | own(List<Token>)

// What's marked on a sheet. A place is known by its index among the sections.
pub data Choices {
  layout: Scholar? = none,
  habits: Map<Finding, Scholar> = Map(),
  places: Map<Size, Choice> = Map(),
}

// Whether each reading of the scholars' own leaves the right tags open at its place.
pub spec fn Choices.fit(self, sections: [Section]) -> Bool {
  every at, section in sections {
    if @places.get(at) is some(:own(own)) { section.admits(own) }
  }
}

// Whether one scholar has been chosen for every difference in a place. A line break is one too.
spec fn Choices.names_throughout(self, place: Place, scholar: Scholar) -> Bool {
  not place.findings.is_empty()
    and (every finding in place.findings { @habits.get(finding) == scholar })
    and (not place.breaks_differ or @layout == scholar)
}

fn Choices.by_habit(self, place: Place) -> Scholar? {
  claim every scholar: Scholar { (result == scholar) == @names_throughout(place, scholar) }

  scholar = try @habits.get(try place.findings.first())
  if place.breaks_differ and @layout != scholar { return none }

  if place.findings.all(finding => @habits.get(finding) == scholar) { scholar } else { none }
}

pub fn Choices.for_place(self, at: Size, place: Place) -> Choice? {
  @places.get(at) else @by_habit(place).map(scholar => Choice.scholar(scholar))
}

fn agreed(tokens: [Token]) -> Segment { Segment { a: tokens, b: tokens } }

fn chosen(segment: Segment, scholar: Scholar?) -> Segment {
  match scholar {
    some(:a) => agreed(segment.a)
    some(:b) => agreed(segment.b)
    none => segment
  }
}

// Puts `own` in place of a reading's words. If it has none, the other's say how they're parted.
fn reworded(reading: [Token], other: [Token], own: [Token]) -> List<Token> {
  claim every open: [Tag] {
    still_open(open, as_pieces(result)) == still_open(open, as_pieces(own))
  }

  around = places.parted(if places.parted(reading).words.is_empty() { other } else { reading })
  inner = places.parted(own)
  proof edges_open_nothing(inner.lead, inner.words, inner.trail)
  proof edges_open_nothing(around.lead, inner.words, around.trail)
  around.lead + inner.words + around.trail
}

fn settled_section(section: Section, choice: Choice?, layout: Scholar?) -> Segment {
  claim if section.admits(section.segment.a)
      and section.admits(section.segment.b)
      and (if choice is some(:own(own)) { section.admits(own) }) {
    section.admits(result.a) and section.admits(result.b)
  }

  Segment { a, b, .. } = section.segment
  match choice {
    some(:scholar(scholar)) => chosen(section.segment, scholar)
    some(:own(own)) => chosen(Segment { a: reworded(a, b, own), b: reworded(b, a, own) }, layout)
    none => chosen(section.segment, if section.place is none { layout } else { none })
  }
}

spec fn gives(result: Segment, section: Section, scholar: Scholar) -> Bool {
  reading = if scholar is :a { section.segment.a } else { section.segment.b }
  result.a == reading and result.b == reading and result.kinds.is_empty()
}

// What may become of a section. Nothing is decided there that wasn't decided for it.
spec fn is_as_chosen(
  result: Segment,
  section: Section,
  at: Int,
  choices: Choices,
  layouts_differ: Bool,
) -> Bool {
  place = section.place else return match choices.layout {
    _ if not layouts_differ => gives(result, section, :a)
    some(scholar) => gives(result, section, scholar)
    none => result == section.segment
  }

  match choices.places.get(at) {
    some(:scholar(scholar)) => gives(result, section, scholar)
    some(:own(_)) => result.kinds.is_empty()
    none if choices.names_throughout(place, :a) => gives(result, section, :a)
    none if choices.names_throughout(place, :b) => gives(result, section, :b)
    none => result == section.segment
  }
}

// One segment for each section. The scholars have the same tokens wherever they've chosen.
pub fn settled(sections: [Section], choices: Choices) -> List<Segment> {
  claim result.size == sections.size
  claim every at, section in sections {
    is_as_chosen(result[at], section, at, choices, places.layouts_differ(sections))
  }

  // Whatever is chosen, each scholar's tags still nest.
  claim if open_after(sections) is some([]) and choices.fit(sections) {
    markup.nests(written(result, :a)) and markup.nests(written(result, :b))
  }

  // A sheet without a line for the layout leaves none of it open.
  layout: Scholar? = if places.layouts_differ(sections) { choices.layout } else { :a }
  var segments = List<Segment>()
  for at, section in sections {
    invariant if choices.fit(sections) and open_after(sections[..at]) is some(open) {
      still_open([], as_pieces(written(segments, :a))) == open
        and still_open([], as_pieces(written(segments, :b))) == open
    }

    choice = if section.place is some(place) { choices.for_place(at, place) } else { none }
    next = settled_section(section, choice, layout)
    proof weave.tokens_open_in_turn([], written(segments, :a), next.a)
    proof weave.tokens_open_in_turn([], written(segments, :b), next.b)
    segments.push(next)
  }

  segments
}

// One scholar's text, with the choices in it.
pub fn text_of(segments: [Segment], scholar: Scholar) -> Text {
  segments.map(each => markup.spell(if scholar is :a { each.a } else { each.b })).join("")
}

pub fn transcription(segments: [Segment]) -> Text { combined.write(weave.parts_of(segments)) }

// Choosing one scholar for every place, and for the layout if there's any to choose, leaves both
// with that scholar's bytes.
pub proof fn one_scholar_throughout(sections: [Section], choices: Choices, scholar: Scholar) {
  require every at, section in sections {
    if section.place is not none { choices.places.get(at) == :scholar(scholar) }
  }

  claim if places.layouts_differ(sections) returns differ
      and (choices.layout == scholar or not differ)
      and settled(sections, choices) returns segments {
    markup.typed(written(segments, :a)) == markup.typed(held(sections, scholar))
      and markup.typed(written(segments, :b)) == markup.typed(held(sections, scholar))
  } by {
    same_bytes_in_turn(settled(sections, choices), sections, scholar)
  }
}
