// Compares two whole transcriptions, and lists their disagreements.
import ./align
import ./classify
import ./classify/finding { Finding, Kind, is_misreading_or_damage }
import ./hyphens
import ./layers { Layers }
import ./pairings { Reading }
import ./span { Span }
import ./unspaced

// What was found in one pairing. There are no findings if the scholars agree.
pub data Verdict {
  a: Span,
  b: Span,
  findings: List<Finding>,
  is_apart: Bool,  // Its words were compared apart from a gap beside them.
}

pub fn Verdict.is_about_damage(self) -> Bool {
  @findings.any(finding => finding.kind is :damage_compatible | :damage_conflict)
}

fn span_of(reading: Reading) -> Span {
  Span { start: reading.first_word, end: reading.first_word + reading.words.size }
}

spec fn finds_no_misreading(all: [Verdict]) -> Bool {
  every verdict in all {
    every finding in verdict.findings { not is_misreading_or_damage(finding.kind) }
  }
}

// The verdicts cover every word of both transcriptions, in order. Those are as they were given,
// except that a word that a hyphen carries over is joined up, and long stretches without spaces are
// divided into several words.
pub data Collation { a: Layers, b: Layers, verdicts: List<Verdict> }

pub fn collation(take typed_a: Layers, take typed_b: Layers) -> Collation {
  claim if layers.same_page(typed_a, typed_b) { finds_no_misreading(result.verdicts) }
  claim if layers.same_page(hyphens.whole(typed_a), hyphens.whole(typed_b)) {
    finds_no_misreading(result.verdicts)
  }

  (text_a, text_b) = hyphens.joined(typed_a, typed_b)
  columns = align.columns(text_a, text_b)
  division = unspaced.division(text_a, text_b, columns)
  a = text_a.divided_at(division.a)
  b = text_b.divided_at(division.b)
  verdicts = pairings.divide(a, b, columns, division.joined).map(pairing => {
    Verdict {
      a: span_of(pairing.a),
      b: span_of(pairing.b),
      findings: classify.findings(pairing),
      is_apart: pairing.columns.any(column => column.is_apart),
    }
  })

  Collation { a, b, verdicts }
}

// The findings of one kind at one place.
pub data Disagreement { kind: Kind, a: Span, b: Span, findings: List<Finding> }

fn Disagreement.runs_into(self, next: Disagreement) -> Bool {
  @a.end == next.a.start and @b.end == next.b.start and @findings == next.findings
}

// A disputed correction is one disagreement, however many words it covers.
pub fn disagreements(all: [Verdict]) -> List<Disagreement> {
  claim if finds_no_misreading(all) {
    every each in result { not is_misreading_or_damage(each.kind) }
  }

  var found = List<Disagreement>(), last_correction: Size? = none
  for verdict in all {
    for kind, findings in verdict.findings.group_by(finding => finding.kind) {
      next = Disagreement { kind, a: verdict.a, b: verdict.b, findings }
      if last_correction is some(at) and found[at].runs_into(next) {
        found[at].a.end = next.a.end
        found[at].b.end = next.b.end
        continue
      }

      if kind is :correction { last_correction = found.size }
      found.push(next)
    }
  }

  found
}

// If two scholars see the same letters and gaps, no way of expanding them gets either reported for
// a misreading or damage. This covers whole transcriptions, with their alignment.
pub proof fn expansions_are_never_misreadings(a: Layers, b: Layers) {
  require a.visible.map(each => each.sign) == b.visible.map(each => each.sign)

  claim if collation(a, b) returns found and disagreements(found.verdicts) returns listed {
    every each in listed { each.kind is :abbreviation | :correction | :spacing }
  }
}

// Nor does carrying words over a line with a hyphen, if they then see the same letters and gaps.
pub proof fn hyphens_are_never_misreadings(a: Layers, b: Layers) {
  claim if hyphens.whole(a) returns whole_a
      and hyphens.whole(b) returns whole_b
      and whole_a.visible.map(each => each.sign) == whole_b.visible.map(each => each.sign)
      and collation(a, b) returns found
      and disagreements(found.verdicts) returns listed {
    every each in listed { each.kind is :abbreviation | :correction | :spacing }
  }
}
