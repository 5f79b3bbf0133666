// Cuts an alignment wherever both scholars begin a word. The words between two cuts are a pairing,
// which is usually one word of each.
import ./align/alignment { Column, Point, Step, all_agree }
import ./layers { Correction, Layers, Sign, Supplied, Visible, Word }

// One scholar's part of a pairing. `first_word` is an index into the text's words.
pub data Reading { text: read Layers, first_word: Size, words: [Word] }

pub fn Reading.supplied(self) -> [Supplied] {
  [first, ..] = @words else return @text.supplied[..0]
  @text.supplied[first.start.supplied..@words[@words.size - 1].end.supplied]
}

// The index of the first of those among the text's supplied letters.
pub fn Reading.first_supplied(self) -> Size { @text.start_of(@first_word).supplied }

pub fn Reading.visible(self) -> [Visible] {
  [first, ..] = @words else return @text.visible[..0]
  @text.visible[first.start.visible..@words[@words.size - 1].end.visible]
}

// The visible and the supplied letters together, each with whether it was supplied.
pub fn Reading.spelled_out(self) -> List<(Sign, Bool)> {
  first = @words.first() else return []
  var all = List<(Int, Sign, Bool)>()
  for each in @supplied() { all.push((each.at, :letter(each.letter), true)) }
  for at, each in @visible() { all.push((first.start.visible + at, each.sign, false)) }
  all.sorted_by(((at, _, _)) => at).map(((_, sign, is_supplied)) => (sign, is_supplied))
}

// The correction of each letter that's spelled out, or none for a letter whose correction makes no
// difference, since it's supplied in a word that's partly visible.
pub fn Reading.corrections(self) -> List<Correction?> {
  var found = List<Correction?>(), visible = @visible(), supplied = @supplied()
  for (_, is_supplied) in @spelled_out() {
    if is_supplied {
      found.push(if supplied[0].is_whole_word { supplied[0].correction } else { none })
      supplied = supplied[1..]
    } else {
      found.push(visible[0].correction)
      visible = visible[1..]
    }
  }

  found
}

// How many visible signs come before the reading, even if it has no words.
pub fn Reading.start(self) -> Size { @text.start_of(@first_word).visible }

pub fn Reading.end(self) -> Size { @start() + @visible().size }

fn Reading.spelling(self) -> List<Sign> { @spelled_out().map(((sign, _)) => sign) }

pub data Pairing { a: Reading, b: Reading, columns: List<Column> }

pub fn Pairing.is_spelled_alike(self) -> Bool { @a.spelling() == @b.spelling() }

pub fn Pairing.is_omission(self) -> Bool { @a.words.is_empty() or @b.words.is_empty() }

// How many columns, and how many words of each scholar, come before a cut.
data Cut { a: Size, b: Size, column: Size }

// A place where a word begins or the text ends, after so many of the letters supplied there.
data Opening { word: Size, supplied: Int }

// What lies between two visible signs. It has several openings if a whole word is supplied.
data Interval { supplied: [Supplied], openings: List<Opening> }

// The indexes of one scholar's supplied letters that columns are tied to, and how many are passed.
type TieCursor { indexes: List<Size>, passed: Size = 0 }

// Leaves out the openings before `first_word`, which an earlier cut has passed, and whatever lies
// beyond a letter that's tied to a column.
fn interval_at(text: Layers, at: Size, first_word: Size, ties: TieCursor) -> Interval {
  var first = text.supplied.partition_point(each => each.at < at)
  var end = text.supplied.partition_point(each => each.at <= at)
  if ties.indexes.get(ties.passed - 1) is some(behind) { first = max(first, behind + 1) }
  if ties.indexes.get(ties.passed) is some(ahead) { end = min(end, ahead) }
  next_word = text.words.partition_point(each => each.start.visible < at)
  var openings = List<Opening>()
  for word in max(first_word, next_word)..=text.words.size {
    start = text.start_of(word)
    if start.visible > at or start.supplied > end { break }
    if start.supplied >= first {
      openings.push(Opening { word, supplied: start.supplied - first })
    }
  }

  Interval { supplied: text.supplied[first..end], openings }
}

// If both supplied the same letters, words are paired by those. Otherwise they're paired in order.
fn cuts_between(a: Interval, b: Interval, column: Size) -> List<Cut> {
  var cuts = List<Cut>()
  if layers.same_letters(a.supplied, b.supplied) {
    words_of_b = Map.of(b.openings, opening => (opening.supplied, opening.word))
    for opening in a.openings {
      if words_of_b.get(opening.supplied) is some(word) {
        cuts.push(Cut { a: opening.word, b: word, column })
      }
    }
  } else if a.openings.last() is some(last_a) and b.openings.last() is some(last_b) {
    for i in 0..max(a.openings.size, b.openings.size) {
      cuts.push(Cut {
        a: (a.openings.get(i) else last_a).word,
        b: (b.openings.get(i) else last_b).word,
        column,
      })
    }
  }

  cuts
}

fn possible_cuts(a: Layers, b: Layers, columns: [Column]) -> List<Cut> {
  var last = Cut { a: 0, b: 0, column: 0 }
  var cuts: List<Cut> = [last]
  var ties_a = TieCursor { indexes: columns.filter_map(column => column.supplied_by_a()) }
  var ties_b = TieCursor { indexes: columns.filter_map(column => column.supplied_by_b()) }
  for column in 0..=columns.size {
    point = columns.get(column)?.start else Point { a: a.visible.size, b: b.visible.size }
    interval_a = interval_at(a, point.a, last.a, ties_a)
    for cut in cuts_between(interval_a, interval_at(b, point.b, last.b, ties_b), column) {
      if cut != last { cuts.push(cut) }
      last = cut
    }

    if columns.get(column) is some(next) and next.is_tied() {
      if next.step is :only_b { ties_a.passed += 1 } else { ties_b.passed += 1 }
    }
  }

  cuts
}

fn is_one_sided(start: Cut, end: Cut) -> Bool { start.a == end.a or start.b == end.b }

// Whether both scholars have the same word before a cut, and it's wholly supplied.
fn follows_same_supplied_word(a: Layers, b: Layers, cut: Cut) -> Bool {
  if cut.a == 0 or cut.b == 0 { return false }

  word_a = reading(a, cut.a - 1, cut.a)
  word_b = reading(b, cut.b - 1, cut.b)
  word_a.visible().is_empty()
    and word_b.visible().is_empty()
    and layers.same_letters(word_a.supplied(), word_b.supplied())
}

// Wholly supplied words are first paired from the start. That's wrong for those that follow an
// omission, so this goes back over the cuts, and pairs each with its like.
fn paired_from_the_end(a: Layers, b: Layers, cuts: [Cut]) -> List<Cut> {
  var found = List<Cut>()
  for each in reverse cuts {
    next = found.last() else each
    var cut = Cut { ..each, a: min(each.a, next.a), b: min(each.b, next.b) }
    is_in_omission = not found.is_empty() and is_one_sided(cut, next)
    if found.last() != cut { found.push(cut) }
    while not is_in_omission and follows_same_supplied_word(a, b, cut) {
      cut = Cut { ..cut, a: cut.a - 1, b: cut.b - 1 }
      found.push(cut)
    }
  }

  found.reversed()
}

fn is_lost(text: Layers, at: Int) -> Bool { text.visible.get(at)?.sign is some(:lost(_, _)) }

// For each column, whether it's in a run of differing signs that includes a gap.
fn disputed_damage(a: Layers, b: Layers, columns: [Column]) -> List<Bool> {
  runs = columns.chunks_by(column => {
    column.is_apart or match column.step {
      :both => a.visible[column.start.a].sign == b.visible[column.start.b].sign
      :only_a => column.is_tied() and not is_lost(a, column.start.a)
      :only_b => column.is_tied() and not is_lost(b, column.start.b)
    }
  })

  runs.flat_map(run => {
    has_disputed_gap = run.any(column => {
      sign_a = a.visible[column.start.a..column.end().a].first()?.sign
      sign_b = b.visible[column.start.b..column.end().b].first()?.sign
      sign_a != sign_b and (sign_a is some(:lost(_, _)) or sign_b is some(:lost(_, _)))
    })

    List.filled(run.size, has_disputed_gap)
  })
}

// Whether one scholar has only supplied words between two cuts of one column, and the other has
// none, but a gap at this `offset` from there.
fn is_beside_gap(a: Layers, b: Layers, start: Cut, end: Cut, offset: Int) -> Bool {
  (start.a == end.a and is_lost(a, reading(a, start.a, end.a).start() + offset))
    or (start.b == end.b and is_lost(b, reading(b, start.b, end.b).start() + offset))
}

// A wholly supplied word with no counterpart belongs to the reading beside it, if that faces a gap.
// This drops the cuts between the two. Before a reading, what's left has to end in a cut that
// `may_start` it.
fn joined_to_readings(
  a: Layers,
  b: Layers,
  cuts: [Cut],
  is_damaged: [Bool],
  may_start: fn(Cut) -> Bool,
) -> List<Cut> {
  var kept = List<Cut>()
  for here in cuts.chunks_by(cut => cut.column) {
    var start = 0, end = here.size
    if is_damaged.get(here[0].column - 1) == true {
      while start + 1 < end and is_beside_gap(a, b, here[start], here[start + 1], -1) { start += 1 }
    }

    if is_damaged.get(here[0].column) == true {
      while start + 1 < end and is_beside_gap(a, b, here[end - 2], here[end - 1], 0) { end -= 1 }
    }

    kept.extend(if may_start(here[end - 1]) { here[start..end] } else { here[start..] })
  }

  kept
}

// Words that have no counterpart stay together, as when a line was skipped. They also stay with a
// gap that's too short for them, or it would seem to fit the rest.
fn chosen_cuts(a: Layers, b: Layers, columns: [Column], joined: Set<Size>) -> List<Cut> {
  is_damaged = disputed_damage(a, b, columns)
  possible = possible_cuts(a, b, columns).filter(cut => not joined.has(cut.column))

  // Before a gap, supplied words that are paired with their like already stay so.
  in_order =
    joined_to_readings(a, b, possible, is_damaged, cut => { follows_same_supplied_word(a, b, cut) })

  cuts = joined_to_readings(a, b, paired_from_the_end(a, b, in_order), is_damaged, _ => true)
  var chosen = List<Cut>()
  for i, cut in cuts {
    ends_omission = i > 0 and is_one_sided(cuts[i - 1], cut)
    starts_omission = i + 1 < cuts.size and is_one_sided(cut, cuts[i + 1])
    is_in_damage = is_damaged.get(cut.column - 1) == true and is_damaged.get(cut.column) == true
    if ends_omission and starts_omission { continue }
    if is_in_damage and (ends_omission or starts_omission) { continue }

    chosen.push(cut)
  }

  chosen
}

fn reading(text: Layers, first_word: Size, end: Size) -> Reading {
  Reading { text, first_word, words: text.words[first_word..end] }
}

// Lines up the visible signs of two readings that are spelled out alike, by their place there.
fn columns_by_spelling(a: Reading, b: Reading) -> List<Column> {
  var columns = List<Column>()
  var start = Point { a: a.words[0].start.visible, b: b.words[0].start.visible }
  letters_of_b = b.spelled_out()
  for i, (_, is_supplied) in a.spelled_out() {
    step: Step = match (is_supplied, letters_of_b[i].1) {
      (true, true) => continue
      (false, false) => :both
      (false, true) => :only_a
      (true, false) => :only_b
    }

    column = Column { start, step }
    columns.push(column)
    start = column.end()
  }

  columns
}

// The words between two cuts as one pairing, if both scholars spell out the same letters there.
fn spelled_alike(a: Layers, b: Layers, start: Cut, end: Cut) -> Pairing? {
  claim if result is some(pairing) { pairing.is_spelled_alike() }

  var pairing = Pairing {
    a: reading(a, start.a, end.a),
    b: reading(b, start.b, end.b),
    columns: [],
  }

  if not pairing.is_spelled_alike() { return none }

  pairing.columns = columns_by_spelling(pairing.a, pairing.b)
  pairing
}

// Pairs the words between two cuts one by one, if both scholars spell out the same words there.
fn same_words(a: Layers, b: Layers, start: Cut, end: Cut) -> List<Pairing>? {
  claim if result is some(pairs) {
    every pair in pairs { pair.is_spelled_alike() }
  }

  if end.a - start.a != end.b - start.b { return none }

  var pairs = List<Pairing>()
  for i in 0..end.a - start.a {
    word = Cut { ..start, a: start.a + i, b: start.b + i }
    pairs.push(try spelled_alike(a, b, word, Cut { ..word, a: word.a + 1, b: word.b + 1 }))
  }

  pairs
}

// The index of the next cut after the first by which both scholars have spelled out the same
// letters.
fn next_level_cut(a: Layers, b: Layers, cuts: [Cut]) -> Size? {
  var letters_a = List<Sign>(), letters_b = List<Sign>(), compared = 0
  for at in 1..cuts.size {
    letters_a.append(reading(a, cuts[at - 1].a, cuts[at].a).spelling())
    letters_b.append(reading(b, cuts[at - 1].b, cuts[at].b).spelling())
    common = min(letters_a.size, letters_b.size)
    if letters_a[compared..common] != letters_b[compared..common] { return none }
    if letters_a.size == letters_b.size { return at }

    compared = common
  }

  none
}

pub spec fn Pairing.columns_agree(self) -> Bool { all_agree(@columns, @a.text, @b.text) }

// No pairing begins at one of the columns that are `joined` to the one before.
pub fn divide(a: Layers, b: Layers, columns: [Column], joined: Set<Size> = Set()) -> List<Pairing> {
  claim if all_agree(columns, a, b) {
    every pairing in result { pairing.columns_agree() or pairing.is_spelled_alike() }
  }

  cuts = chosen_cuts(a, b, columns, joined)
  var pairings = List<Pairing>(), at = 0
  while cuts[at..] is [start, end, ..] {
    // Only visible letters are aligned, so one that a scholar sees and the other supplies can end
    // up facing a letter of the next word, or no word at all.
    if next_level_cut(a, b, cuts[at..]) is some(ahead) {
      level = cuts[at + ahead]
      if level.a > start.a + 1 and same_words(a, b, start, level) is some(pairs) {
        pairings.extend(pairs)
        at += ahead
        continue
      }

      if ahead > 1 and spelled_alike(a, b, start, level) is some(pairing) {
        pairings.push(pairing)
        at += ahead
        continue
      }
    }

    pairings.push(Pairing {
      a: reading(a, start.a, end.a),
      b: reading(b, start.b, end.b),
      columns: copy columns[start.column..end.column],
    })

    at += 1
  }

  pairings
}
