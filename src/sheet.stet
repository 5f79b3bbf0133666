// The sheet on which the scholars mark their choices.
import scan
import ./classify { Finding }
import ./collate { Collation, Disagreement, Verdict }
import ./combined { Scholar }
import ./habits
import ./places { Section }
import ./report
import ./settling { Choices }
import ./weave

// A place is known by its index among the sections.
type Topic = layout | habit(Finding) | place(Size)

// `text` is what follows the mark and its space.
data Line { topic: Topic, text: Text }

pub type Sheet { pub readonly sections: List<Section>, lines: List<Line> }

fn ends_before(entry: Disagreement, verdict: Verdict) -> Bool {
  entry.a.end <= verdict.a.start and entry.b.end <= verdict.b.start
}

fn place_lines(found: Collation, disagreements: [Disagreement], sections: [Section]) -> List<Line> {
  var lines = List<Line>(), entries = disagreements
  for at, Section { stretch, place, .. } in sections {
    first = place?.first else continue
    while ends_before(entries[0], first) { entries = entries[1..] }

    numbers = "{report.line_of(found.a, entries[0].a)}/{report.line_of(found.b, entries[0].b)}"
    a = report.quote(places.parted(stretch.a).words)
    b = report.quote(places.parted(stretch.b).words)
    text = "{lines.size + 1} {weave.label(stretch.kinds)}, lines {numbers}: {a} / {b}"
    lines.push(Line { topic: :place(at), text })
  }

  lines
}

pub fn Sheet.new(found: Collation) -> Sheet {
  sections = places.sections(found.a, found.b, found.verdicts)
  disagreements = collate.disagreements(found.verdicts)
  var lines = List<Line>()
  if places.layouts_differ(sections) { lines.push(Line { topic: :layout, text: "layout" }) }

  for habit in habits.find(disagreements) {
    text = "habit {habit.finding.kind.label}: {report.contrast(habit.finding)}"
    lines.push(Line { topic: :habit(habit.finding), text })
  }

  lines.append(place_lines(found, disagreements, sections))
  Sheet { sections, lines }
}

fn unmarked(lines: [Line]) -> Text { lines.map(line => "? {line.text}\n").join("") }

pub fn Sheet.unmarked(self) -> Text { unmarked(@lines) }

const stale_advice = "disputes prints no such line for these texts, so has one of them changed?"

// Reads a sheet whose lines end in LF. It fails at the first line that has to be refused.
pub fn Sheet.choices(self, marked: Str) -> Choices {
  printed = @lines.group_by(line => line.text)
  var input = scan.new(marked), choices = Choices {}, marks = Map<Text, List<Str>>()
  _ = input.eat("\u{feff}")
  while not input.is_at_end() {
    start = input.offset()
    line = input.eat_until('\n')
    _ = input.eat("\n")
    if line.is_blank() or line.starts_with("#") { continue }

    (mark, text) = line.cut(' ')
    alike = printed.get(text else "") else fail input.error_at(start, stale_advice)
    if mark == "?" { continue }

    edit given = marks.get_or_insert(alike[0].text, [])
    if given.size == alike.size { fail input.error_at(start, "this line already has a choice") }

    scholar = Scholar.all.first_where(each => each.label == mark)
      else fail input.error_at(start, "the mark has to be ?, A or B")
    given.push(mark)

    // Abridged habits may be printed alike, and then a mark on just one could be meant for either.
    if given.size < alike.size or given.any(each => each != mark) { continue }

    for Line { topic, .. } in alike {
      match topic {
        :layout => choices.layout = scholar
        :habit(finding) => choices.habits[finding] = scholar
        :place(at) => choices.places[at] = scholar
      }
    }
  }

  choices
}

fn Line.is_place(self) -> Bool { @topic is :place(_) }

// How many places are settled, and the lines for the layout and the places that aren't.
pub fn Sheet.progress(self, choices: Choices) -> Text {
  open = @lines.filter(line => match line.topic {
    :layout => choices.layout is none
    :habit(_) => false
    :place(at) => @sections[at].place is some(place) and choices.for_place(at, place) is none
  })

  all = @lines.count(line => line.is_place())
  "Places settled: {all - open.count(line => line.is_place())} of {all}\n" + unmarked(open)
}
