import ./shorthand { entries, listed }

// A word of a reading, and how many letters of a gap it may fill.
table Word    | text: Str     | least: Int | most: Int {
  written     | "de"          | 2          | 2
  abbreviated | "d(e)o"       | 2          | 2
  supplied    | "(et)"        | 0          | 1
  two_words   | "(et cetera)" | 0          | 2
  partly      | "i(d est)"    | 1          | 2
}

fn line_of(words: [Word]) -> Text { words.map(word => word.text).join(" ") }

type Words = List<Word> where 1 <= it.size <= 4

test "a gap faces its whole reading, and fits just if some count of the supplied words does" (
  words: Words,
) {
  reading = line_of(words)
  length = each(1..=6)
  (before, after) = each(("", ""), ("x ", " y"), ("x (et) ", " y"), ("x ", " (et) y"))
  fits = words.sum(word => word.least) <= length <= words.sum(word => word.most)
  expect listed("{before}#{length}{after}", "{before}{reading}{after}")
    == "{if fits { "compatible" } else { "conflict" }} #{length}/{reading}"
  expect listed("{before}#{after}", "{before}{reading}{after}") == "compatible #/{reading}"
}

test "a true copy has only compatible gaps, however many supplied words they hide" (
  line: List<(Word, Bool)>,
) {
  damaged = line.map(((word, is_lost)) => if is_lost { "#{word.most}" } else { "{word.text}" })
  found = entries(damaged.join(" "), line_of(line.map(each => each.0)))
  expect found.all(each => each.kind is :damage_compatible)
}
