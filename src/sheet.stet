// The sheet on which the scholars mark their choices.
import scan { Scanner }
import ./classify/finding { Finding }
import ./collate { Collation, Disagreement, Verdict }
import ./combined { Scholar }
import ./habits
import ./markup { Token }
import ./places { Section, held, open_after }
import ./report
import ./settling { Choices }
import ./weave

// A place is known by its index among the sections.
type Topic = layout | habit(Finding) | place(Size)

// `text` is what follows the mark and its space.
data Line { topic: Topic, text: Text }

pub type Sheet { pub readonly sections: List<Section>, lines: List<Line> }

fn ends_before(entry: Disagreement, verdict: Verdict) -> Bool {
  entry.a.end <= verdict.a.start and entry.b.end <= verdict.b.start
}

fn place_lines(found: Collation, disagreements: [Disagreement], sections: [Section]) -> List<Line> {
  var lines = List<Line>(), entries = disagreements
  for at, Section { segment, place, .. } in sections {
    first = place?.first else continue
    while ends_before(entries[0], first) { entries = entries[1..] }

    numbers = "{report.line_of(found.a, entries[0].a)}/{report.line_of(found.b, entries[0].b)}"
    a = report.quote(places.parted(segment.a).words)
    b = report.quote(places.parted(segment.b).words)
    text = "{lines.size + 1} {weave.label(segment.kinds)}, lines {numbers}: {a} / {b}"
    lines.push(Line { topic: :place(at), text })
  }

  lines
}

pub fn Sheet.new(found: Collation) -> Sheet {
  claim held(result.sections, :a) == found.a.tokens and held(result.sections, :b) == found.b.tokens
  claim if markup.nests(found.a.tokens) and markup.nests(found.b.tokens) {
    open_after(result.sections) is some([])
  }

  sections = places.sections(found.a, found.b, found.verdicts)
  disagreements = collate.disagreements(found.verdicts)
  var lines = List<Line>()
  if places.layouts_differ(sections) { lines.push(Line { topic: :layout, text: "layout" }) }

  for habit in habits.find(disagreements) {
    text = "habit {habit.finding.kind.label}: {report.contrast(habit.finding)}"
    lines.push(Line { topic: :habit(habit.finding), text })
  }

  lines.append(place_lines(found, disagreements, sections))
  Sheet { sections, lines }
}

fn unmarked(lines: [Line]) -> Text { lines.map(line => "? {line.text}\n").join("") }

pub fn Sheet.unmarked(self) -> Text { unmarked(@lines) }

const stale_advice = "disputes prints no such line for these texts, so has one of them changed?"

// The printed lines that have each text. Abridged habits may be printed alike.
type Printed = Map<Text, List<Line>>

fn read_line(edit input: Scanner) -> Str {
  line = input.eat_until('\n')
  _ = input.eat("\n")
  line
}

// Reads the line after the one at `marked_at`, which has the mark =.
fn read_own_reading(
  edit input: Scanner,
  marked_at: Size,
  section: Section,
  printed: Printed,
) -> List<Token> {
  start = input.offset()
  line = read_line(edit input)
  (mark, text) = line.cut(' ')
  is_sheet_line = (mark is "?" | "A" | "B" | "=") and printed.has(text else "")
  if input.offset() == start or is_sheet_line {
    fail input.error_at(marked_at, "the mark = needs your own reading on the next line")
  }

  own = markup.parse_between(line, section.before, section.after) catch e {
    fail input.error_at(start + e.offset, e.message)
  }

  if places.parted(own).words.is_empty() { fail input.error_at(start, "a reading can't be blank") }

  own
}

fn choose(edit choices: Choices, topic: Topic, scholar: Scholar) {
  match topic {
    :layout => choices.layout = scholar
    :habit(finding) => choices.habits[finding] = scholar
    :place(at) => choices.places[at] = :scholar(scholar)
  }
}

// Reads a sheet whose lines end in LF. It fails at the first line that has to be refused.
pub fn Sheet.choices(self, marked: Str) -> Choices {
  claim if succeeds { result.fit(@sections) }

  printed = @lines.group_by(line => line.text)
  var input = scan.new(marked), choices = Choices {}, marks = Map<Text, List<Text>>()
  _ = input.eat("\u{feff}")
  while not input.is_at_end() {
    invariant choices.fit(@sections)

    start = input.offset()
    line = read_line(edit input)
    if line.is_blank() or line.starts_with("#") { continue }

    (mark, text) = line.cut(' ')
    alike = printed.get(text else "") else fail input.error_at(start, stale_advice)
    if mark == "?" { continue }

    edit given = marks.get_or_insert(alike[0].text, [])
    if given.size == alike.size { fail input.error_at(start, "this line already has a choice") }

    given.push(mark)
    if mark == "=" and alike[0].topic is :place(at) {
      choices.places[at] = :own(read_own_reading(edit input, start, @sections[at], printed))
      continue
    }

    scholar = Scholar.all.first_where(each => each.label == mark)
      else fail input.error_at(start, "the mark has to be ?, A or B, or = for a place")

    // A mark on just one of the habits that are printed alike could be meant for any of them.
    if given.size == alike.size and given.all(each => each == mark) {
      for each in alike { choose(edit choices, each.topic, scholar) }
    }
  }

  choices
}

fn Line.is_place(self) -> Bool { @topic is :place(_) }

// How many places are settled, and the lines for the layout and the places that aren't.
pub fn Sheet.progress(self, choices: Choices) -> Text {
  open = @lines.filter(line => match line.topic {
    :layout => choices.layout is none
    :habit(_) => false
    :place(at) => @sections[at].place is some(place) and choices.for_place(at, place) is none
  })

  all = @lines.count(line => line.is_place())
  "Places settled: {all - open.count(line => line.is_place())} of {all}\n" + unmarked(open)
}

// If the scholars' own tags nest, so do the combined ones, whatever sheet is accepted.
pub proof fn any_sheet_nests(found: Collation, marked: Str) {
  require markup.nests(found.a.tokens) and markup.nests(found.b.tokens)

  claim if Sheet(found) returns sheet
      and sheet.choices(marked) returns choices
      and settling.settled(sheet.sections, choices) returns segments
      and weave.parts_of(segments) returns parts {
    combined.nests_properly(parts)
  }
}
