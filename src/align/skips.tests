import random
import ../samples { Slip, ideographs, prose }
import ../shorthand { entries, listed }

// The skipped words come again and again, and have the letters of the shared ones.
const shared_words = "acras ecclesie uilla heredibus monachis in salute cum".words().list()

// Three words that are in both skips are a passage too, and only one of the two can be paired.
fn share_a_passage(x: Str, y: Str) -> Bool {
  words = x.words().list()
  any end in 3..=words.size { " {y}".contains(" {words[end - 3..end].join(" ")} ") }
}

type SkippedWords = Int where 1 <= it <= 40
type SharedWords = Int where 3 <= it <= 6

test "each skip is reported as it is alone, and so is the passage between them" (
  seed: u64,
  first_skip: SkippedWords,
  second_skip: SkippedWords,
  shared: SharedWords,
  slip: Slip,
) {
  var rng = random.new(seed), words = shared_words.map(word => "{word}")
  rng.shuffle(edit words)
  words.truncate(shared)
  own = words.join(" ") + " "
  edit odd = words[rng.below(shared)]
  odd = slip.made_in(odd, rng.below(odd.size), "z")
  other = words.join(" ") + " "

  (x, y) = (samples.charter(seed, first_skip), samples.charter(seed +% 1, second_skip))
  if share_a_passage(x, y) { return }

  (before, after) = each(("", ""), ("Sciant quod ", "Hiis Roberto"))
  for (in_a, in_b) in [(own, other), (other, own)] {
    alone = entries("{before}{x}{own}{after}", "{before}{own}{after}")
      + entries("{before}{in_a}{after}", "{before}{in_b}{after}")
      + entries("{before}{own}{after}", "{before}{own}{y}{after}")
    expect entries("{before}{x}{in_a}{after}", "{before}{in_b}{y}{after}") == alone
  }
}

type Skips = List<(SkippedWords, Bool)> where it.size <= 5

test "any number of skips are each an omission, with three words between" (
  seed: u64,
  skips: Skips,
) {
  var a = "", b = "", expected = List<Text>()
  for i, (size, is_in_a) in skips {
    skipped = samples.charter(seed +% u64(i), size).trim_end()
    if share_a_passage(skipped, if is_in_a { b } else { a }) { return }

    shared = prose(u64(i), 3)
    a.add(if is_in_a { "{skipped} {shared}" } else { shared })
    b.add(if is_in_a { shared } else { "{skipped} {shared}" })
    expected.push(if is_in_a { "letters {skipped}/" } else { "letters /{skipped}" })
  }

  expect listed(a, b) == expected.join("; ")
}

fn expect_two_omissions(x: Str, shared: Str, y: Str) {
  expect listed("q {x} {shared} z", "q {shared} {y} z") == "letters {x}/; letters /{y}"
}

test "a formula that's in both skips doesn't outweigh the passage between them" {
  formula = "cum omnibus pertinenciis suis"
  expect_two_omissions(
    "{prose(1, 4)}{formula} {prose(2, 4)}ego",
    "duas acras terre",
    "{prose(3, 4)}{formula} {prose(4, 4)}tibi",
  )
}

test "a skip is placed as it is alone, though it begins as the passage does" {
  x = "deo et {prose(1, 9)}"
  (a, b) = ("q {x}deo et ecclesie z", "q deo et ecclesie {prose(2, 9)}z")
  expect entries(a, b) == entries(a, "q deo et ecclesie z") + entries("q z", "q {prose(2, 9)}z")
}

test "without spaces, twelve letters between skips are a passage" {
  (x, shared, y) = (ideographs(100, 30), ideographs(200, 12), ideographs(300, 30))
  (before, after) = (ideographs(0, 41), ideographs(50, 41))
  expect listed("{before}{x}{shared}{after}", "{before}{shared}{y}{after}")
    == "letters {x}/; letters /{y}"
}

test "a passage that's moved past a longer one is still two omissions" {
  long = prose(1, 20)
  expect listed("duas acras terre {long}uita", "{long}vita duas acras terre")
    == "letters duas acras terre/; letters uita/vita; letters /duas acras terre"
}

test "a word beside a skip isn't parted from its other half" {
  expect listed("q con(fir)maui foret z", "q con firmavi z").ends_with("; letters foret/")
  expect entries("q insuper uia uia z", "q in supar via via z").count(each => each.kind is :spacing)
    == 1
}

test "a word between two skips of one scholar isn't taken for a misreading of the next" {
  expect listed("q tenendas de me z", "q de z") == "letters tenendas/; letters me/"
}

test "different words in a formula aren't made into skips by two that come again" {
  expect listed("in uilla de carta cum suis uilla et", "in uilla et Burton cum suis habendas et")
    == "letters de/et; letters carta/Burton; letters uilla/habendas"
  expect listed("de me cum suis et tenendas de hac", "de Burton cum meis et tenendas de me")
    == "letters me/Burton; letters suis/meis; letters hac/me"
}
