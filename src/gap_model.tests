// A slow model of README.md's rules about gaps. It shares no code with the program, and knows only
// letters, spaces and gaps.

// A word or a gap. In a gap's pattern, . is one letter, ? is one or none, and * is any number.
data Item { pattern: Text, is_gap: Bool, lost_start: Bool = false, lost_end: Bool = false }

fn pattern_of_gap(tag: Str) -> Text {
  [_, lengths, _] = tag.split('"').list() else return ".*"
  numbers = lengths.split('-').filter_map(digits => digits.to_int())
  ".".repeat(numbers[0]) + "?".repeat(numbers[numbers.size - 1] - numbers[0])
}

fn items_of(text: Str) -> List<Item> {
  var items = List<Item>()
  parts = text.split_in(ascii_set("<>")).list()
  for i, part in parts {
    if i % 2 == 1 {
      items.push(Item { pattern: pattern_of_gap(part), is_gap: true })
      continue
    }

    words = part.split(' ').list()
    for j, word in words {
      if word.is_empty() { continue }

      lost_start = i > 0 and j == 0
      lost_end = i + 1 < parts.size and j + 1 == words.size
      items.push(Item { pattern: word, is_gap: false, lost_start, lost_end })
    }
  }

  items
}

// Whether some row of letters matches both.
fn can_reconcile(one: [Item], other: [Item]) -> Bool {
  a = one.map(item => item.pattern).join("")
  b = other.map(item => item.pattern).join("")
  var reached = List.filled(a.size + 1, List.filled(b.size + 1, false))
  reached[0][0] = true
  for i in 0..=a.size {
    for j in 0..=b.size {
      if not reached[i][j] { continue }
      if a.get(i) is some('?' | '*') { reached[i + 1][j] = true }
      if b.get(j) is some('?' | '*') { reached[i][j + 1] = true }
      if a.get(i) is some(x)
          and b.get(j) is some(y)
          and (x == y or not x.is_letter() or not y.is_letter()) {
        reached[if x == '*' { i } else { i + 1 }][if y == '*' { j } else { j + 1 }] = true
      }
    }
  }

  reached[a.size][b.size]
}

// Whether three letters in four are in both words, in the same order.
fn is_same(a: Str, b: Str) -> Bool {
  var row = List.filled(b.size + 1, 0)
  for x in a.bytes {
    above = copy row
    for j, y in b.bytes {
      row[j + 1] = if x == y { above[j] + 1 } else { max(above[j + 1], row[j]) }
    }
  }

  4 * row[b.size] >= 3 * max(a.size, b.size)
}

fn Item.is_remnant_of(self, word: Item) -> Bool {
  (@lost_start and is_same(@pattern, word.pattern.last_bytes(@pattern.size)))
    or (@lost_end and is_same(@pattern, word.pattern.first_bytes(@pattern.size)))
}

fn are_same_words(a: Item?, b: Item?) -> Bool {
  a is some(x) and b is some(y) and not x.is_gap and not y.is_gap and is_same(x.pattern, y.pattern)
}

// A passage's lead is how many more of its words are the same than different. At [i][j] is the best
// lead of what follows two same words, if it starts at those items and goes on until either scholar
// has a gap or both have finished.
fn leads(a: [Item], b: [Item]) -> List<List<Int>> {
  var after_any = List.filled(a.size + 1, List.filled(b.size + 1, 0)), after_same = copy after_any
  for i in reverse 0..=a.size {
    for j in reverse 0..=b.size {
      words_a = a[i..].find_where(item => item.is_gap) else (a.size - i)
      words_b = b[j..].find_where(item => item.is_gap) else (b.size - j)
      var options = List<Int>()
      if a.get(i)?.is_gap == true or b.get(j)?.is_gap == true { options.push(0) }
      if words_a > 0 { options.push(after_any[i + 1][j] - 1) }
      if words_b > 0 { options.push(after_any[i][j + 1] - 1) }
      if are_same_words(a.get(i), b.get(j)) {
        options.push(after_same[i + 1][j + 1] + 1)
      } else if words_a > 0 and words_b > 0 {
        is_remnant = a[i].is_remnant_of(b[j]) or b[j].is_remnant_of(a[i])
        options.push(after_any[i + 1][j + 1] - if is_remnant { 0 } else { 1 })
      }

      after_any[i][j] = options.max() else 0

      // A run that's skipped between two same words counts as three at most.
      for k in i..i + words_a {
        if are_same_words(a[k], b.get(j)) { options.push(after_any[k][j] - 3) }
      }

      for l in j..j + words_b {
        if are_same_words(a.get(i), b[l]) { options.push(after_any[i][l] - 3) }
      }

      after_same[i][j] = options.max() else 0
    }
  }

  after_same
}

fn has_gap(items: [Item]) -> Bool { items.any(item => item.is_gap) }

// The indexes of the words that are the same in a passage that's compared: it lies between a gap of
// each scholar, and more than half of its words are the same.
fn shared_words(a: [Item], b: [Item]) -> List<(Int, Int)> {
  after = leads(a, b)
  before = leads(a.reversed(), b.reversed())
  var found = List<(Int, Int)>()
  for i, x in a {
    for j, y in b {
      is_between = (has_gap(a[..i]) and has_gap(b[j..])) or (has_gap(b[..j]) and has_gap(a[i..]))
      if not is_between or not are_same_words(x, y) { continue }
      if before[a.size - i][b.size - j] + 1 + after[i + 1][j + 1] > 0 { found.push((i, j)) }
    }
  }

  found
}

fn Item.is_whole_word(self) -> Bool { not @is_gap and not @lost_start and not @lost_end }

fn backward(items: [Item]) -> List<Item> {
  items.reversed().map(item => {
    pattern = item.pattern.bytes.reversed().into_text() else panic("the patterns are ASCII")
    Item { ..item, pattern, lost_start: item.lost_end, lost_end: item.lost_start }
  })
}

// A word before A's gap is misread if B's word in its place lacks its last letter, even though B's
// next word begins with that letter. Returns whether that place is certain, or none if there's no
// such word.
fn misread_before_gap(a: [Item], b: [Item]) -> Bool? {
  for i, own in a {
    if not own.is_whole_word() or a.get(i + 1)?.is_gap != true { continue }

    for j, other in b {
      next = b.get(j + 1) else continue
      if not other.is_whole_word() or own.pattern != other.pattern + next.pattern[..1] { continue }
      if next.is_whole_word() and next.pattern.size == 1 { continue }  // That's only a spacing.
      if can_reconcile(a[..i], b[..j]) { return not has_gap(a[..i]) and not has_gap(b) }
    }
  }

  none
}

// What the report has to say about two transcriptions.
pub type Ruling =
  | conflict    // No text fits both, or a word beside a gap is misread.
  | compatible  // Some text fits both, and no passage that's compared tells against it.
  | gaps_fit    // One shared word tells against it. That may be misread, but spoils no gap.
  | disputable  // Several do, or a word beside a gap may be misread, so anything may conflict.

pub fn ruling(one: Str, other: Str) -> Ruling {
  a = items_of(one)
  b = items_of(other)
  if not can_reconcile(a, b) { return :conflict }

  beside_gaps = [(a, b), (b, a)].flat_map(((x, y)) => {
    [misread_before_gap(x, y), misread_before_gap(backward(x), backward(y))].filter_map(
      each => each
    )
  })

  if not beside_gaps.is_empty() {
    return if beside_gaps.has(true) { :conflict } else { :disputable }
  }

  shared = shared_words(a, b)
  bounds = [(-1, -1)] + shared + [(a.size, b.size)]
  tells_against = shared.any(((i, j)) => a[i].pattern != b[j].pattern) or bounds.any(((i, j)) => {
    bounds.any(((k, l)) => i < k and j < l and not can_reconcile(a[i + 1..k], b[j + 1..l]))
  })

  if not tells_against { return :compatible }

  if shared.any(((i, j)) => shared.any(((k, l)) => i < k and j < l)) {
    :disputable
  } else {
    :gaps_fit
  }
}
