// Finds places where two long texts surely correspond, so that they can be aligned piece by piece.
import diff
import ../align { Point }

// An anchor is the middle of a phrase of this many letters that each text has exactly once.
const phrase_size = 16

data Phrase { fingerprint: u64, middle: Size }

// It's none if a letter is lost. A collision could only make an alignment worse, and not invalid.
fn fingerprint_of(letters: [Int?]) -> u64? {
  var hash: u64 = 1
  for letter in letters {
    hash = (hash +% u64(try letter)) *% 0x9e37_79b9_7f4a_7c15
    hash ^= hash >> 32
  }

  hash
}

fn unique_phrases(letters: [Int?]) -> List<Phrase> {
  var phrases = List<Phrase>(), counts = Map<u64, Int>()
  for end in phrase_size..=letters.size {
    fingerprint = fingerprint_of(letters[end - phrase_size..end]) else continue
    counts.increment(fingerprint)
    phrases.push(Phrase { fingerprint, middle: end - phrase_size / 2 })
  }

  phrases.retain(phrase => counts.get(phrase.fingerprint) == 1)
  phrases
}

// Anchors that follow each other letter by letter.
data Run { first: Point, last: Point }

fn Run.shift(self) -> Int { @first.a - @first.b }

fn shared_runs(a: [Phrase], b: [Phrase]) -> List<Run> {
  var runs = List<Run>()
  for change in diff.items(a.map(each => each.fingerprint), b.map(each => each.fingerprint)) {
    :same(in_a, in_b) = change else continue
    point = Point { a: a[in_a].middle, b: b[in_b].middle }
    if edit runs.last() is some(run) and run.last.a + 1 == point.a and run.last.b + 1 == point.b {
      run.last = point
    } else {
      runs.push(Run { first: point, last: point })
    }
  }

  runs
}

// Whether only one text has much between two runs.
fn is_skip(before: Run, after: Run) -> Bool {
  min(after.first.a - before.last.a, after.first.b - before.last.b) <= 2 * phrase_size
}

// A run between two skips is needed if they're too long to be aligned as one piece.
fn parts_long_skips(before: Run, run: Run, after: Run, piece_size: Size) -> Bool {
  (a, b) = (after.first.a - before.last.a, after.first.b - before.last.b)
  is_skip(before, run) and is_skip(run, after) and not align.is_affordable(a, b, piece_size)
}

// A formula looks unique if each scholar lost a different copy of it. Such a run gives itself away,
// since more letters have to be skipped to reach it and come back than it matches.
fn is_detour(before: Run, run: Run, after: Run) -> Bool {
  direct = (after.shift() - before.shift()).abs()
  by_run = (run.shift() - before.shift()).abs() + (after.shift() - run.shift()).abs()
  by_run - direct > run.last.a - run.first.a + phrase_size
}

// Each letter is given by a number, or by none if it's lost. The anchors are in order in both
// texts.
pub fn find(a: [Int?], b: [Int?], piece_size: Size) -> List<Point> {
  start = Point { a: 0, b: 0 }
  end = Point { a: a.size, b: b.size }
  var kept: List<Run> = [Run { first: start, last: start }]
  for run in shared_runs(unique_phrases(a), unique_phrases(b)) + [Run { first: end, last: end }] {
    while kept.last_items(2) is [before, last]
        and is_detour(before, last, run)
        and not parts_long_skips(before, last, run, piece_size) {
      _ = kept.pop()
    }

    kept.push(run)
  }

  kept[1..kept.size - 1].flat_map(run => [run.first, run.last])
}
