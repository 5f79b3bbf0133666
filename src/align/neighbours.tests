import ../shorthand { Entry, entries, listed }

// The readings begin and end with the letters that are changed, so that these can go astray.
table Reading | text: Str     | letters: Int | supplied: Int {
  short       | "e"           | 1            | 0
  long        | "ecclesie"    | 8            | 0
  two_words   | "terra tenet" | 10           | 0
  with_sign   | "(et) eat"    | 3            | 1
}

type Stem = o | in_ | xii | dedi

type Change = changed | added | dropped

type Place = Int where 0 <= it <= 4
type Error = Int where -4 <= it <= 6

fn one_away(word: Str, change: Change, at: Size, letter: Str) -> Text {
  match change {
    :changed => "{word[..at]}{letter}{word[min(at + 1, word.size)..]}"
    :added => "{word[..at]}{letter}{word[at..]}"
    :dropped => "{word[..at]}{word[min(at + 1, word.size)..]}"
  }
}

test "a gap of any length and a word that's one letter away are each reported as they are alone" (
  stem: Stem,
  change: Change,
  place: Place,
  reading: Reading,
  error: Error,
  gap_comes_first: Bool,
) {
  own = stem.name.trim_suffix("_")
  other = one_away(own, change, min(place, own.size), each("e", "t"))
  if other.is_empty() or other == own { return }

  length = max(reading.letters + error, 1)
  gap = "#{length}"
  (in_a, in_b) = if gap_comes_first {
    ("{gap} {own}", "{reading.text} {other}")
  } else {
    ("{own} {gap}", "{other} {reading.text}")
  }

  odd_letters = if gap_comes_first { other.strip_suffix(own) } else { other.strip_prefix(own) }
  var expected = entries(own, other) + entries(gap, reading.text)
  if gap_comes_first { expected.reverse() }
  if odd_letters is not none and 0 <= length - reading.letters - 1 <= reading.supplied {
    expected = [Entry { ..entries("#", "y")[0], a: in_a, b: in_b }]
  }

  (before, after) = each(("", ""), ("q ", " y"), ("quo usque ", " y uero"))
  expect entries("{before}{in_a}{after}", "{before}{in_b}{after}") == expected
  expect listed("{before}{in_a}{after}", "{before}{in_b}{after}") == listed(in_a, in_b)
}

test "a word that's spelled out one letter away is compared as if it were alone" {
  expect entries("#9 Ioh(ann)es", "ecclesie Johannes")
    == entries("#9", "ecclesie") + entries("Ioh(ann)es", "Johannes")
}

test "the next word keeps its counterpart, though only one scholar sees it written" {
  (own, other) = each(("et", "(et)"), ("(et)", "et"))
  expect entries("#9 xii {own} y", "ecclesie vii {other} y")
    == entries("#9", "ecclesie") + entries("xii", "vii") + entries(own, other)
}

test "the words at both ends of a gap, and between two gaps, are set apart" {
  expect listed("dedi #10 xii", "dedit ecclesie vii")
    == "letters dedi/dedit; conflict #10/ecclesie; letters xii/vii"
  expect listed("dedi #9 xii", "dedit ecclesie vii")
    == "compatible dedi #9/dedit ecclesie; letters xii/vii"
  expect listed("#4 xii #6", "ego vii acras")
    == "conflict #4/ego; letters xii/vii; conflict #6/acras"
}

test "a word isn't set apart if nothing is left to face the gap, or it's only divided differently" {
  expect listed("x #1 xii", "x vii") == "letters #1 xii/vii; compatible #1 xii/vii"
  expect listed("#6 adeo", "terram a deo") == "compatible #6/terram; spacing adeo/a deo"
  expect not entries("# aa #1-3", "aa ab").any(each => each.kind is :letters | :damage_conflict)
  expect listed("#3 deo x", "#3 de ox") == "spacing deo x/de ox"
  expect entries("abcde\n#3", "abcd\nefgh").map(each => each.kind) == [:damage_compatible]
}

test "a word whose letters the other scholar only supplies is compared like any other" {
  expect entries("#6(et)\n(d)e", "(e)e\ne(t de)d").first()?.kind == :damage_conflict
}
