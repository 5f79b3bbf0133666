import ./pipeline { disagreements_of }

fn habits_of(a: Str, b: Str) -> List<Text> {
  found = find(disagreements_of(a, b))
  found.map(habit => "{habit.places.size}: {habit.finding.a}, {habit.finding.b}")
}

test "a habit is found across different words, and the commonest comes first" {
  a = "p<ex>rae</ex>ter uita p<ex>rae</ex>sens uia nouus"
  b = "p<ex>re</ex>ter vita p<ex>re</ex>sens via novus"
  expect habits_of(a, b) == [`3: reads "u", reads "v"`, `2: supplies "rae", supplies "re"`]
}

test "caution about damage is a habit, whatever the lengths" {
  expect habits_of(`<gap n="2"/> et <gap/>`, "in et nomine") == ["2: leaves a gap, reads letters"]
}

test "one place makes no habit, and nor do two in opposite directions" {
  expect habits_of("uiuo", "vivo").is_empty()
  expect habits_of("<del>a b c</del>", "a b c").is_empty()
  expect habits_of("uita via", "vita uia").is_empty()
}
