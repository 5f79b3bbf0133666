import ./samples { Stroke, transcribe }

fn listed(a: Str, b: Str) -> List<Text> {
  found = disagreements(verdicts(layers.separate(a), layers.separate(b)))
  found.map(each => "{each.kind.label} {each.a.start}..{each.a.end}")
}

test "a long correction is one disagreement, and doesn't hide a misreading inside it" {
  expect listed("<del>a uita\nb</del> c <del>d</del>", "a vita b c d")
    == ["correction 0..3", "letters 1..2", "correction 4..5"]
}

test "misreadings in neighbouring words are separate" {
  expect listed("uia uita", "via vita") == ["letters 0..1", "letters 1..2"]
}

test "no change to a sign, a correction or an expansion goes unreported" (
  before: List<Stroke>,
  one: List<Stroke>,
  other: Stroke,
  after: List<Stroke>,
) {
  a = layers.separate(transcribe(before + copy one.first_items(2) + after))
  b = layers.separate(transcribe(before + [other] + after))
  if not disagreements(verdicts(a, b)).is_empty() { return }

  expect a.visible.map(each => (each.sign, each.correction))
    == b.visible.map(each => (each.sign, each.correction))
  expect a.supplied.map(each => (each.letter, each.at))
    == b.supplied.map(each => (each.letter, each.at))
}
