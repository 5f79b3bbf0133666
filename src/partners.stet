// Aligning by letters may part a word from its like, and make it up from the letters of a
// neighbour. Setting a correction aside often does. This goes over each place between words that
// both scholars have, compares such partners with each other, and aligns what lies beside them by
// itself.
import ./align { Column, Point }
import ./collate { Span }
import ./corrections
import ./layers { Layers }
import ./likeness { Pair, Term }
import ./realign { Side, Texts }

// Some words of each scholar. Either may have none.
data Place { a: Span, b: Span }

fn Place.start(self, texts: Texts) -> Point {
  Point { a: texts.a.text.start_of(@a.start).visible, b: texts.b.text.start_of(@b.start).visible }
}

fn Place.end(self, texts: Texts) -> Point {
  Point { a: texts.a.text.start_of(@a.end).visible, b: texts.b.text.start_of(@b.end).visible }
}

// What lies between one place and another.
fn Place.until(self, next: Place) -> Place {
  Place {
    a: Span { start: @a.end, end: next.a.start },
    b: Span { start: @b.end, end: next.b.start },
  }
}

fn empty_place(a: Size, b: Size) -> Place {
  Place { a: Span { start: a, end: a }, b: Span { start: b, end: b } }
}

fn place_of(pair: Pair) -> Place { Place { a: pair.a.words, b: pair.b.words } }

// How many columns come before a point, if the alignment goes through it.
fn index_of(columns: [Column], at: Point) -> Size {
  columns.partition_point(column => column.start.a + column.start.b < at.a + at.b)
}

fn Place.columns(self, texts: Texts, all: [Column]) -> [Column] {
  all[index_of(all, @start(texts))..index_of(all, @end(texts))]
}

// The words that have the visible signs from `start` to `end`.
fn words_between(text: Layers, start: Size, end: Size) -> Span {
  Span {
    start: text.words.partition_point(word => word.end.visible <= start),
    end: text.words.partition_point(word => word.start.visible < end),
  }
}

fn supplied_in(text: Layers, words: Span) -> [layers.Supplied] {
  text.supplied[text.start_of(words.start).supplied..text.start_of(words.end).supplied]
}

// Words with the same letters, which face each other whether or not corrections are set aside.
data Agreed { words: Place, is_marked_alike: Bool }

// `run` goes from a point where both scholars begin a word to the next.
fn agreed_in(texts: Texts, run: [Column], plain: [Column]) -> Agreed? {
  if not run.all(column => texts.agree(column)) { return none }

  (start, end) = (run[0].start, run[run.size - 1].end())
  if plain[index_of(plain, start)..].first_items(run.size) != run { return none }

  words = Place {
    a: words_between(texts.a.text, start.a, end.a),
    b: words_between(texts.b.text, start.b, end.b),
  }

  if not layers.same_letters(
    supplied_in(texts.a.text, words.a),
    supplied_in(texts.b.text, words.b),
  ) {
    return none
  }

  is_marked_alike = run.all(column => {
    texts.a.slots[column.start.a].correction == texts.b.slots[column.start.b].correction
  })

  Agreed { words, is_marked_alike }
}

// For each number of visible signs, whether a word ends after so many.
fn word_ends(text: Layers) -> List<Bool> {
  var found = List.filled(text.visible.size + 1, false)
  found[0] = true
  for word in text.words { found[word.end.visible] = true }
  found
}

// The words that part one place from the next. One that's marked differently may have a better
// partner nearby, unless its neighbours agree too.
fn shared_words(texts: Texts, plain: [Column], columns: [Column]) -> List<Place> {
  (ends_a, ends_b) = (word_ends(texts.a.text), word_ends(texts.b.text))
  var runs = List<Agreed?>(), start = 0
  for at, column in columns {
    if ends_a[column.end().a] and ends_b[column.end().b] {
      runs.push(agreed_in(texts, columns[start..=at], plain))
      start = at + 1
    }
  }

  var found = List<Place>()
  for i, run in runs {
    agreed = run else continue
    if agreed.is_marked_alike
        or runs[max(i - 1, 0)..].first_items(3).all(each => each is not none) {
      found.push(agreed.words)
    }
  }

  found
}

fn places(texts: Texts, plain: [Column], columns: [Column]) -> List<Place> {
  end = empty_place(texts.a.text.words.size, texts.b.text.words.size)
  var found = List<Place>(), last = empty_place(0, 0)
  for next in shared_words(texts, plain, columns) + [end] {
    place = last.until(next)
    if not place.a.is_empty() or not place.b.is_empty() { found.push(place) }
    last = next
  }

  found
}

// Aligns a place as if there were nothing else.
fn Place.alone(self, texts: Texts, seeks_partners: Bool) -> List<Column> {
  (a, b) = (texts.a.text.excerpt(@a.start, @a.end), texts.b.text.excerpt(@b.start, @b.end))
  (start_a, start_b) = (texts.a.text.start_of(@a.start), texts.b.text.start_of(@b.start))
  align.columns(a, b, texts.piece_size, seeks_partners).map(column => {
    supplier = if column.step is :only_a { start_b } else { start_a }
    Column {
      ..column,
      start: Point { a: start_a.visible + column.start.a, b: start_b.visible + column.start.b },
      supplied: column.supplied.map(index => supplier.supplied + index),
    }
  })
}

// Whether a gap has to be kept from the odd letter of two words beside it.
fn is_beside_gap(texts: Texts, pair: Pair) -> Bool {
  [(texts.a, pair.a), (texts.b, pair.b)].any(((side, own)) => {
    not own.has_gap and [own.start - 1, own.end].any(at => side.slots.get(at)?.is_lost() == true)
  })
}

fn Place.through_pairs(self, texts: Texts, pairs: [Pair]) -> List<Column> {
  var found = List<Column>(), last = empty_place(@a.start, @b.start)
  for pair in pairs {
    found.append(last.until(place_of(pair)).alone(texts, seeks_partners: true))
    last = place_of(pair)
    own = last.alone(texts, seeks_partners: false)
    is_apart = is_beside_gap(texts, pair) and own.any(column => texts.conflict(column))
    found.append(own.map(column => Column { ..column, is_apart }))
  }

  found + last.until(empty_place(@a.end, @b.end)).alone(texts, seeks_partners: true)
}

// How many signs outside corrections some columns have, and how many of those are in dispute.
fn count_uncorrected(texts: Texts, columns: [Column]) -> (Size, Size) {
  var all = 0, disputed = 0
  for column in columns {
    signs = corrections.signs_of(texts, column)
    own = signs.count(slot => not corrections.is_corrected(slot))
    all += own
    if own < signs.size or texts.conflict(column) { disputed += own }
  }

  (all, disputed)
}

// Two corrections are at different places if most of the text between them is the same.
fn are_at_one_place(texts: Texts, columns: [Column], a: Term, b: Term) -> Bool {
  start = columns.partition_point(each => each.end().a <= a.start and each.end().b <= b.start)
  rest = columns[start..]
  between = rest[..rest.partition_point(each => each.start.a < a.end or each.start.b < b.end)]
  (all, disputed) = count_uncorrected(texts, between)
  3 * disputed >= all
}

// The partners in which both scholars record the same correction.
fn recorded_by_both(
  texts: Texts,
  columns: [Column],
  a: [List<Term>],
  b: [List<Term>],
) -> List<Pair> {
  likeness.best_pairs(a, b, (own, other) => {
    if not own.is_corrected() or own.marks != other.marks { return none }

    found = try likeness.likeness(own, other)
    if not are_at_one_place(texts, columns, own, other) { return none }

    if found is :same { 3 } else { 2 }
  })
}

// Words aren't paired one by one where there are hundreds of them, or no spaces between them.
fn Place.has_words_to_pair(self, texts: Texts) -> Bool {
  (start, end) = (@start(texts), @end(texts))
  not @a.is_empty()
    and not @b.is_empty()
    and align.is_affordable(@a.size(), @b.size(), texts.piece_size / 10)
    and not texts.a.slots[start.a..end.a].any(slot => slot.is_unspaced)
    and not texts.b.slots[start.b..end.b].any(slot => slot.is_unspaced)
}

// Returns none if the place stays as it is.
fn Place.compared(self, texts: Texts, columns: [Column]) -> List<Column>? {
  if not columns.any(column => texts.conflict(column)) or not @has_words_to_pair(texts) {
    return none
  }

  (a, b) = (likeness.terms(texts.a, @a), likeness.terms(texts.b, @b))
  pairs = recorded_by_both(texts, columns, a, b)
  if pairs.is_empty() { none } else { corrections.marked(texts, @through_pairs(texts, pairs)) }
}

fn uncorrected_ids(side: Side) -> List<Int> {
  side.slots.filter_map(slot => if corrections.is_corrected(slot) { none } else { slot.id })
}

// `columns` is the `plain` alignment, once the corrections that only one scholar records have been
// set aside.
pub fn compared(texts: Texts, plain: [Column], columns: [Column]) -> List<Column> {
  is_same_uncorrected = uncorrected_ids(texts.a) == uncorrected_ids(texts.b)
  var done = List<Column>(), at = 0
  for place in places(texts, plain, columns) {
    own = place.columns(texts, columns)
    better = place.compared(texts, own) else continue

    // If the texts or the words here are the same but for their corrections, that comes first.
    has_to_agree = is_same_uncorrected or count_uncorrected(texts, own).1 == 0
    if has_to_agree and count_uncorrected(texts, better).1 > 0 { continue }

    start = index_of(columns, place.start(texts))
    done.extend(columns[at..start])
    done.extend(better)
    at = start + own.size
  }

  done.extend(columns[at..])
  done
}
