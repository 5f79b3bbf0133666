// The sheet on which the scholars mark their choices.
import ./classify { Finding }
import ./collate { Collation, Disagreement, Verdict }
import ./habits
import ./places { Section }
import ./report
import ./weave

// A place is known by its index among the sections.
type Topic = layout | habit(Finding) | place(Size)

// `text` is what follows the mark and its space.
data Line { topic: Topic, text: Text }

pub type Sheet { sections: List<Section>, lines: List<Line> }

fn ends_before(entry: Disagreement, verdict: Verdict) -> Bool {
  entry.a.end <= verdict.a.start and entry.b.end <= verdict.b.start
}

fn place_lines(found: Collation, disagreements: [Disagreement], sections: [Section]) -> List<Line> {
  var lines = List<Line>(), entries = disagreements
  for at, Section { stretch, place, .. } in sections {
    first = place?.first else continue
    while ends_before(entries[0], first) { entries = entries[1..] }

    numbers = "{report.line_of(found.a, entries[0].a)}/{report.line_of(found.b, entries[0].b)}"
    a = report.quote(places.parted(stretch.a).words)
    b = report.quote(places.parted(stretch.b).words)
    text = "{lines.size + 1} {weave.label(stretch.kinds)}, lines {numbers}: {a} / {b}"
    lines.push(Line { topic: :place(at), text })
  }

  lines
}

pub fn Sheet.new(found: Collation) -> Sheet {
  sections = places.sections(found.a, found.b, found.verdicts)
  disagreements = collate.disagreements(found.verdicts)
  var lines = List<Line>()
  if places.layouts_differ(sections) { lines.push(Line { topic: :layout, text: "layout" }) }

  for habit in habits.find(disagreements) {
    text = "habit {habit.finding.kind.label}: {report.contrast(habit.finding)}"
    lines.push(Line { topic: :habit(habit.finding), text })
  }

  lines.append(place_lines(found, disagreements, sections))
  Sheet { sections, lines }
}

fn unmarked(lines: [Line]) -> Text { lines.map(line => "? {line.text}\n").join("") }

pub fn Sheet.unmarked(self) -> Text { unmarked(@lines) }
