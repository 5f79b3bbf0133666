// Finds the passages that both scholars read, by lining up their words. The cheapest alignment of
// letters can't show that, since two gaps fit such a passage better than a misreading does.
import ./alignment { Column, Point }
import ./budget { Budget }
import ./cheapest { cheapest_columns }
import ./paths { Leg, Move, Peak, Way, path_to }
import ./slots { Slot }

// A fragment is joined to a gap, which may hide the rest of its word.
type Legibility = whole | fragment | gap

// A gap counts as a word here. `start` is an index into the slots.
data WordOrGap {
  start: Size,
  slots: [Slot],
  legibility: Legibility,
  lacks_start: Bool,
  lacks_end: Bool,
  gaps_before: Size,
  letters_before: Size,
}

fn WordOrGap.end(self) -> Size { @start + @slots.size }

fn WordOrGap.is_gap(self) -> Bool { @legibility is :gap }

// Text without spaces is judged a line at a time.
fn begins_word(slot: Slot) -> Bool { slot.boundary is :word_start | :lone_line }

fn words_of(slots: [Slot]) -> List<WordOrGap> {
  var words = List<WordOrGap>(), start = 0, gaps_before = 0, letters_before = 0
  for end in 1..=slots.size {
    is_gap = slots[start].is_lost()
    if slots.get(end) is some(next) and next.is_lost() == is_gap {
      if is_gap or not begins_word(next) { continue }
    }

    lacks_start = not begins_word(slots[start])
    lacks_end = slots.get(end) is some(after) and not begins_word(after)
    is_whole = not lacks_start and not lacks_end
    legibility: Legibility = if is_gap { :gap } else if is_whole { :whole } else { :fragment }
    words.push(WordOrGap {
      start,
      slots: slots[start..end],
      legibility,
      lacks_start,
      lacks_end,
      gaps_before,
      letters_before,
    })

    if is_gap { gaps_before += 1 } else { letters_before += end - start }
    start = end
  }

  words
}

// How many letters have to agree, if at most one in four may differ.
fn three_quarters(size: Size) -> Size { size - size / 4 }

// Aligns two words, if at least `needed` of their letters then agree.
fn close_alignment(a: [Slot], b: [Slot], needed: Size) -> List<Column>? {
  // These rule out nearly every pair, and are much quicker than aligning it.
  if min(a.size, b.size) < needed { return none }
  if a.count(own => b.any(other => other.id == own.id)) < needed { return none }

  columns = cheapest_columns(a, b)
  if columns.count(column => column.agrees(a, b)) < needed { none } else { columns }
}

// Two words are the same if at most one letter in four differs, or if they're spelled out alike.
// This returns a point where their letters line up, or none if they aren't the same.
fn meeting_point(a: WordOrGap, b: WordOrGap) -> Point? {
  are_whole = a.legibility is :whole and b.legibility is :whole
  is_spelled_alike = are_whole and a.slots[0].spelling == b.slots[0].spelling
  needed = if is_spelled_alike { 1 } else { three_quarters(max(a.slots.size, b.slots.size)) }
  columns = try close_alignment(a.slots, b.slots, needed)
  agreed = columns.filter(column => column.agrees(a.slots, b.slots))

  // If they begin differently, a gap before them may or may not account for that.
  at = if agreed[0] == columns[0] { agreed[0].start } else { agreed[0].end() }
  Point { a: a.start + at.a, b: b.start + at.b }
}

// Gaps cover words for next to nothing, so a passage is paired only if most of its words are the
// same. The small terms break ties: they leave a passage to the gaps if just half of it is the
// same, and prefer a pair to an omission, and gaps that cover as little as they can, but something.
const for_same = 1 << 24
const for_different = -for_same - 100
const for_omitted = -for_same - 200
const for_covered = -1
const for_empty_gap = -3

// A run of omitted words between two that are the same scores no less than this. Otherwise a
// skipped line would outweigh the words around it.
const for_skip = 3 * for_omitted

// Whether a fragment may be what's left of one of the two words that the other scholar has beside
// `at`. One that lies between two gaps is a passage by itself, so it counts against no other.
fn WordOrGap.is_remnant(self, others: [WordOrGap], at: Size) -> Bool {
  if @lacks_start and @lacks_end { return true }

  word = others.get(if @lacks_start { at - 1 } else { at }) else return false
  size = @slots.size
  part = if @lacks_start { word.slots.last_items(size) } else { word.slots.first_items(size) }
  close_alignment(@slots, part, three_quarters(size)) is not none
}

// The other scholar has reached `others[at]`. The two sides of a window seldom end at the same
// word, so what's left of one costs nothing.
fn score_alone(word: WordOrGap, others: [WordOrGap], at: Size, is_window: Bool) -> Int {
  if at == others.size and is_window { return 0 }

  match word.legibility {
    :gap => for_empty_gap
    _ if others.get(at)?.legibility == :gap => for_covered
    :fragment if word.is_remnant(others, at) => for_covered
    :whole | :fragment => for_omitted
  }
}

fn score_together(a: WordOrGap, b: WordOrGap) -> Int {
  match (a.legibility, b.legibility) {
    (:gap, :gap) => 0
    (:gap, _) | (_, :gap) => for_covered
    else => if meeting_point(a, b) is none { for_different } else { for_same }
  }
}

// The best way to pair the words. `behind` and `ahead` hold the scores for pairing the word of A
// that was just passed, and the next one.
fn path_through_gaps(a: [WordOrGap], b: [WordOrGap], is_window: Bool) -> List<Leg> {
  width = b.size + 1
  var moves = List<Move>(), column_peaks = List.filled(width, Peak {})
  var above = List.filled(width, 0), row = List.filled(width, 0), behind = List<Int>()
  for i in 0..=a.size {
    ahead = if a.get(i) is some(own) { b.map(other => score_together(own, other)) } else { [] }
    var row_peak = Peak {}
    for j in 0..width {
      var best = if i + j == 0 { Way { score: 0 } } else { Way {} }
      if i > 0 {
        alone = score_alone(a[i - 1], b, j, is_window)
        best.take_if_better(above[j] + alone, Move { a: 1, b: 0 })
      }

      if j > 0 {
        alone = score_alone(b[j - 1], a, i, is_window)
        best.take_if_better(row[j - 1] + alone, Move { a: 0, b: 1 })
      }

      together = if i > 0 and j > 0 { behind[j - 1] } else { none }
      if together is some(score) {
        best.take_if_better(above[j - 1] + score, Move { a: 1, b: 1 })
      }

      if ahead.get(j) == for_same {
        peak = column_peaks[j]
        best.take_if_better(peak.score + for_skip, Move { a: u32(i - peak.at), b: 0 })
        best.take_if_better(row_peak.score + for_skip, Move { a: 0, b: u32(j - row_peak.at) })
      }

      if together == for_same {
        column_peaks[j].raise(best.score, i)
        row_peak.raise(best.score, j)
      }

      row[j] = best.score
      moves.push(best.move)
    }

    swap(edit above, edit row)
    behind = ahead
  }

  path_to(Point { a: a.size, b: b.size }, moves)
}

fn letter_count(words: [WordOrGap]) -> Size {
  last = words.last() else return 0
  in_last = if last.is_gap() { 0 } else { last.slots.size }
  last.letters_before + in_last - words[0].letters_before
}

fn window_on(words: [WordOrGap], letters: Size) -> [WordOrGap] {
  end = words[0].letters_before + letters
  words[..words.partition_point(word => word.letters_before < end)]
}

// Returns the indexes of the legible words that face each other. As with letters, a long piece goes
// through a window, of which only the first half is trusted.
fn facing_words(a: [WordOrGap], b: [WordOrGap], budget: Budget) -> List<Point> {
  var pairs = List<Point>(), at = Point { a: 0, b: 0 }
  while not budget.allows(letter_count(a[at.a..]), letter_count(b[at.b..])) {
    window_a = window_on(a[at.a..], budget.window())
    window_b = window_on(b[at.b..], budget.window())
    for leg in path_through_gaps(window_a, window_b, is_window: true) {
      if not leg.move.is_skip() { pairs.push(at) }
      at = leg.move.from(at)
      if 2 * leg.end().a >= window_a.size or 2 * leg.end().b >= window_b.size { break }
    }
  }

  for leg in path_through_gaps(a[at.a..], b[at.b..], is_window: false) {
    if not leg.move.is_skip() { pairs.push(at) }
    at = leg.move.from(at)
  }

  pairs.filter(pair => not a[pair.a].is_gap() and not b[pair.b].is_gap())
}

// Which scholars leave a gap between two pairs.
data Gaps { a: Bool, b: Bool }

fn gaps_between(a: [WordOrGap], b: [WordOrGap], start: Point, end: Point) -> Gaps {
  Gaps {
    a: a[start.a..end.a].any(word => word.is_gap()),
    b: b[start.b..end.b].any(word => word.is_gap()),
  }
}

// Why the letters should line up at a point. Words take no account of how long a gap is, so the
// reasons are tried one after another, from the surest down.
pub type GapReason =
  | between_both  // It's a shared word, in a passage between a gap of each scholar.
  | alone_between_both  // It's the only shared word in such a passage, so it may be the wrong copy.
  | shared  // It's a shared word, in any other passage beside a gap.
  | edge  // It's where a gap ends or begins, beside two different words that face each other.

pub data GapPin { at: Point, reason: GapReason }

// Whether two words that face each other differ, so that only their edges can be lined up. The
// pieces of a long stretch without spaces have no edges to speak of.
fn have_like_edges(a: WordOrGap, b: WordOrGap) -> Bool {
  not a.slots[0].is_unspaced and not b.slots[0].is_unspaced and meeting_point(a, b) is none
}

// Pins each passage only at the ends where it meets a gap, so that the rest of it is aligned as
// any other text is. The pins are in order.
pub fn pins(slots_a: [Slot], slots_b: [Slot], budget: Budget) -> List<GapPin> {
  a = words_of(slots_a)
  b = words_of(slots_b)
  pairs = facing_words(a, b, budget)
  passages = pairs.chunks_by(pair => (a[pair.a].gaps_before, b[pair.b].gaps_before))
  var found = List<GapPin>()
  for i, passage in passages {
    first = passage[0]
    last = passage[passage.size - 1]
    before = gaps_between(a, b, passages.get(i - 1)?.last() else Point { a: 0, b: 0 }, first)
    after =
      gaps_between(a, b, last, passages.get(i + 1)?.first() else Point { a: a.size, b: b.size })
    is_between_both = (before.a and after.b) or (before.b and after.a)
    shared = passage.filter_map(pair => meeting_point(a[pair.a], b[pair.b]))
    reason: GapReason = if not is_between_both {
      :shared
    } else if shared.size > 1 {
      :between_both
    } else {
      :alone_between_both
    }

    if before.a or before.b {
      if have_like_edges(a[first.a], b[first.b]) {
        found.push(GapPin { at: Point { a: a[first.a].start, b: b[first.b].start }, reason: :edge })
      }

      if shared.first() is some(at) { found.push(GapPin { at, reason }) }
    }

    if after.a or after.b {
      if shared.last() is some(at) { found.push(GapPin { at, reason }) }
      if have_like_edges(a[last.a], b[last.b]) {
        found.push(GapPin { at: Point { a: a[last.a].end(), b: b[last.b].end() }, reason: :edge })
      }
    }
  }

  found.dedup()
  found
}
