// Finds places where two long texts surely correspond, so that they can be aligned piece by piece.
import diff
import ./alignment { Point }
import ./budget { Budget }

// An anchor is the middle of a phrase of this many letters that each text has exactly once.
const phrase_size = 16

data Phrase { fingerprint: u64, middle: Size }

// It's none if a letter is lost. A collision could only make an alignment worse, and not invalid.
fn fingerprint_of(letters: [Int?]) -> u64? {
  var hash: u64 = 1
  for letter in letters {
    hash = (hash +% u64(try letter)) *% 0x9e37_79b9_7f4a_7c15
    hash ^= hash >> 32
  }

  hash
}

fn unique_phrases(letters: [Int?]) -> List<Phrase> {
  var phrases = List<Phrase>(), counts = Map<u64, Int>()
  for end in phrase_size..=letters.size {
    fingerprint = fingerprint_of(letters[end - phrase_size..end]) else continue
    counts.increment(fingerprint)
    phrases.push(Phrase { fingerprint, middle: end - phrase_size / 2 })
  }

  phrases.retain(phrase => counts.get(phrase.fingerprint) == 1)
  phrases
}

// Anchors that follow each other letter by letter.
data Chain { first: Point, last: Point }

fn Chain.shift(self) -> Int { @first.shift() }

fn shared_chains(a: [Phrase], b: [Phrase]) -> List<Chain> {
  var chains = List<Chain>()
  for change in diff.items(a.map(each => each.fingerprint), b.map(each => each.fingerprint)) {
    :same(in_a, in_b) = change else continue
    point = Point { a: a[in_a].middle, b: b[in_b].middle }
    if edit chains.last() is some(chain)
        and chain.last.a + 1 == point.a
        and chain.last.b + 1 == point.b {
      chain.last = point
    } else {
      chains.push(Chain { first: point, last: point })
    }
  }

  chains
}

// Whether only one text has much between two chains.
fn is_skip(before: Chain, after: Chain) -> Bool {
  min(after.first.a - before.last.a, after.first.b - before.last.b) <= 2 * phrase_size
}

// A chain between two skips is needed if they're too long to be aligned as one piece.
fn parts_long_skips(before: Chain, chain: Chain, after: Chain, budget: Budget) -> Bool {
  (a, b) = (after.first.a - before.last.a, after.first.b - before.last.b)
  is_skip(before, chain) and is_skip(chain, after) and not budget.allows(a, b)
}

// A formula looks unique if each scholar lost a different copy of it. Such a chain gives itself
// away, since more letters have to be skipped to reach it and come back than it matches.
fn is_detour(before: Chain, chain: Chain, after: Chain) -> Bool {
  direct = (after.shift() - before.shift()).abs()
  by_chain = (chain.shift() - before.shift()).abs() + (after.shift() - chain.shift()).abs()
  by_chain - direct > chain.last.a - chain.first.a + phrase_size
}

// Each letter is given by a number, or by none if it's lost. The anchors are in order in both
// texts.
pub fn find(a: [Int?], b: [Int?], budget: Budget) -> List<Point> {
  start = Point { a: 0, b: 0 }
  end = Point { a: a.size, b: b.size }
  var kept: List<Chain> = [Chain { first: start, last: start }]
  for chain in shared_chains(unique_phrases(a), unique_phrases(b))
      + [Chain { first: end, last: end }] {
    while kept.last_items(2) is [before, last]
        and is_detour(before, last, chain)
        and not parts_long_skips(before, last, chain, budget) {
      _ = kept.pop()
    }

    kept.push(chain)
  }

  kept[1..kept.size - 1].flat_map(chain => [chain.first, chain.last])
}
