// Divides two aligned texts at the words that both scholars have, which leaves the excerpts where
// their words differ.
import ../layers { Layers, Supplied }
import ../span { Span }
import ./alignment { Column, Point, end_of, index_of, lines_up }
import ./realign { Texts }
import ./skips { passage_words }

// Some words of each scholar. Either may have none.
pub data Excerpt { a: Span, b: Span }

pub fn Excerpt.start(self, texts: Texts) -> Point {
  Point { a: texts.a.text.start_of(@a.start).visible, b: texts.b.text.start_of(@b.start).visible }
}

pub fn Excerpt.end(self, texts: Texts) -> Point {
  Point { a: texts.a.text.start_of(@a.end).visible, b: texts.b.text.start_of(@b.end).visible }
}

// What lies between one excerpt and another.
pub fn Excerpt.until(self, next: Excerpt) -> Excerpt {
  Excerpt {
    a: Span { start: @a.end, end: next.a.start },
    b: Span { start: @b.end, end: next.b.start },
  }
}

pub fn empty_excerpt(a: Size, b: Size) -> Excerpt {
  Excerpt { a: Span { start: a, end: a }, b: Span { start: b, end: b } }
}

pub fn Excerpt.columns(self, texts: Texts, all: [Column]) -> [Column] {
  all[index_of(all, @start(texts))..index_of(all, @end(texts))]
}

pub fn Excerpt.is_lined_up(self, texts: Texts, columns: [Column]) -> Bool {
  lines_up(columns, @start(texts), @end(texts))
}

fn supplied_in(text: Layers, words: Span) -> [Supplied] {
  text.supplied[text.start_of(words.start).supplied..text.start_of(words.end).supplied]
}

// Words with the same letters, which face each other whether or not corrections are set aside.
data Agreed { words: Excerpt, is_marked_alike: Bool }

// `run` goes from a point where both scholars begin a word to the next.
fn agreed_in(texts: Texts, run: [Column], plain: [Column]) -> Agreed? {
  if not run.all(column => texts.agree(column)) { return none }

  (start, end) = (run[0].start, end_of(run))
  if plain[index_of(plain, start)..].first_items(run.size) != run { return none }

  words = Excerpt {
    a: texts.a.text.span_between(start.a, end.a),
    b: texts.b.text.span_between(start.b, end.b),
  }

  if not layers.same_letters(
    supplied_in(texts.a.text, words.a),
    supplied_in(texts.b.text, words.b),
  ) {
    return none
  }

  is_marked_alike = run.all(column => {
    texts.a.slots[column.start.a].correction == texts.b.slots[column.start.b].correction
  })

  Agreed { words, is_marked_alike }
}

// For each number of visible signs, whether a word ends after so many.
fn word_ends(text: Layers) -> List<Bool> {
  var found = List.filled(text.visible.size + 1, false)
  found[0] = true
  for word in text.words { found[word.end.visible] = true }
  found
}

// The words that part one excerpt from the next. One that's marked differently may have a better
// partner nearby, unless its neighbours agree too.
pub fn shared_words(texts: Texts, plain: [Column], columns: [Column]) -> List<Excerpt> {
  (ends_a, ends_b) = (word_ends(texts.a.text), word_ends(texts.b.text))
  var runs = List<Agreed?>(), start = 0
  for at, column in columns {
    if ends_a[column.end().a] and ends_b[column.end().b] {
      runs.push(agreed_in(texts, columns[start..=at], plain))
      start = at + 1
    }
  }

  var found = List<Excerpt>()
  for i, run in runs {
    agreed = run else continue
    if agreed.is_marked_alike
        or runs[max(i - 1, 0)..].first_items(3).all(each => each is not none) {
      found.push(agreed.words)
    }
  }

  found
}

pub fn between(texts: Texts, shared: [Excerpt]) -> List<Excerpt> {
  end = empty_excerpt(texts.a.text.words.size, texts.b.text.words.size)
  var found = List<Excerpt>(), last = empty_excerpt(0, 0)
  for next in shared + [end] {
    excerpt = last.until(next)
    if not excerpt.a.is_empty() or not excerpt.b.is_empty() { found.push(excerpt) }
    last = next
  }

  found
}

// The runs of excerpts that no passage parts.
pub fn groups(all: [Excerpt]) -> List<[Excerpt]> {
  var found = List<[Excerpt]>(), start = 0
  for end in 1..=all.size {
    if all.get(end) is some(next) and all[end - 1].until(next).a.size() < passage_words { continue }

    found.push(all[start..end])
    start = end
  }

  found
}

// From the start of one excerpt to the end of another.
pub fn Excerpt.through(self, last: Excerpt) -> Excerpt {
  Excerpt { a: Span { ..@a, end: last.a.end }, b: Span { ..@b, end: last.b.end } }
}

// How an excerpt is aligned may depend on so many words to either side.
const context_words = 12

// The excerpt and its context, which ends in words that both scholars have.
pub fn Excerpt.widened(self, shared: [Excerpt]) -> Excerpt {
  start = shared.partition_point(each => {
    max(@a.start - each.a.start, @b.start - each.b.start) > context_words
  })

  end = shared.partition_point(
    each => max(each.a.end - @a.end, each.b.end - @b.end) <= context_words
  )
  (first, last) = (shared.get(start) else self, shared.get(end - 1) else self)
  Excerpt {
    a: Span { start: min(first.a.start, @a.start), end: max(last.a.end, @a.end) },
    b: Span { start: min(first.b.start, @b.start), end: max(last.b.end, @b.end) },
  }
}
