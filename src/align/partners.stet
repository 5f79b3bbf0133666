// Aligning by letters may part a word from its like, and make it up from the letters of a
// neighbour. Setting a correction aside often does. This goes over each excerpt between words that
// both scholars have, compares such partners with each other, and aligns what lies beside them by
// itself.
import ../layers { Correction, Layers }
import ../span { Span }
import ./alignment { Column, Point, index_of }
import ./corrections
import ./excerpts { Excerpt, empty_excerpt }
import ./likeness { Likeness, Partners, Term }
import ./passes
import ./realign { Side, Texts }
import ./recording
import ./slots { any_lost }

fn excerpt_of(pair: Partners) -> Excerpt { Excerpt { a: pair.a.words, b: pair.b.words } }

// Some words as a text of their own, in which the `plain` ones have no correction.
fn text_of(text: Layers, words: Span, plain: [Span]) -> Layers {
  var found = text.excerpt(words.start, words.end)
  for span in plain {
    (first, last) =
      (found.start_of(span.start - words.start), found.start_of(span.end - words.start))
    for edit each in found.visible[first.visible..last.visible] { each.correction = Correction {} }
    for edit each in found.supplied[first.supplied..last.supplied] {
      each.correction = Correction {}
    }
  }

  found
}

// Turns the columns of an excerpt that was aligned by itself into columns of the whole texts.
fn put_back(texts: Texts, excerpt: Excerpt, columns: [Column]) -> List<Column> {
  (start_a, start_b) =
    (texts.a.text.start_of(excerpt.a.start), texts.b.text.start_of(excerpt.b.start))
  columns.map(column => {
    supplier = if column.step is :only_a { start_b } else { start_a }
    Column {
      ..column,
      start: Point { a: start_a.visible + column.start.a, b: start_b.visible + column.start.b },
      supplied: column.supplied.map(index => supplier.supplied + index),
    }
  })
}

// Aligns an excerpt whose partners are known, as if there were nothing else.
fn with_partners(texts: Texts, excerpt: Excerpt, pairs: [Partners]) -> List<Column> {
  whole = pairs.filter(pair => pair.are_compared_whole())
  a = text_of(texts.a.text, excerpt.a, whole.map(pair => pair.a.words))
  b = text_of(texts.b.text, excerpt.b, whole.map(pair => pair.b.words))
  put_back(texts, excerpt, passes.by_letters(a, b, texts.budget))
}

// Aligns what lies beside partners, as if there were nothing else. It may have partners of its own.
fn beside_partners(texts: Texts, excerpt: Excerpt) -> List<Column> {
  (a, b) = (text_of(texts.a.text, excerpt.a, []), text_of(texts.b.text, excerpt.b, []))
  put_back(texts, excerpt, passes.by_letters_and_then(a, b, texts.budget, compared))
}

fn is_beside_gap(texts: Texts, excerpt: Excerpt) -> Bool {
  (start, end) = (excerpt.start(texts), excerpt.end(texts))
  [(texts.a, start.a, end.a), (texts.b, start.b, end.b)].any(((side, first, last)) => {
    not any_lost(side.slots[first..last]) and [first - 1, last].any(at => side.is_lost(at))
  })
}

// A gap beside an excerpt that was aligned by itself has no claim on its letters.
fn kept_apart(texts: Texts, excerpt: Excerpt, take columns: List<Column>) -> List<Column> {
  var found = columns
  if is_beside_gap(texts, excerpt) and found.any(column => texts.conflict(column)) {
    for edit column in found { column.is_apart = true }
  }

  found
}

// Aligns each pair by itself, and so what lies between them.
fn through_partners(texts: Texts, excerpt: Excerpt, pairs: [Partners]) -> List<Column> {
  require not pairs.is_empty()  // Otherwise this would come back to the same excerpt for ever.

  var found = List<Column>(), last = empty_excerpt(excerpt.a.start, excerpt.b.start)
  for pair in pairs {
    before = last.until(excerpt_of(pair))
    found.append(kept_apart(texts, before, beside_partners(texts, before)))
    last = excerpt_of(pair)
    found.append(kept_apart(texts, last, with_partners(texts, last, [pair])))
  }

  rest = last.until(empty_excerpt(excerpt.a.end, excerpt.b.end))
  found.append(kept_apart(texts, rest, beside_partners(texts, rest)))
  recording.marked(texts, found, pairs)
}

// How many signs outside corrections some columns have, and how many of those are in dispute. That
// includes those that face a correction, if only a corrected gap of unknown length.
data Uncorrected { all: Size, disputed: Size }

fn count_uncorrected(texts: Texts, columns: [Column]) -> Uncorrected {
  var all = 0, disputed = 0
  for column in columns {
    own = corrections.signs_of(texts, column).count(slot => not slot.is_corrected())
    next = [texts.a.slots.get(column.start.a), texts.b.slots.get(column.start.b)]
    faces_correction = next.any(slot => {
      slot is some(each)
        and each.is_corrected()
        and (column.step is :both or each.loss == :unbounded)
    })

    all += own
    if faces_correction or texts.conflict(column) { disputed += own }
  }

  Uncorrected { all, disputed }
}

// Two corrections are at different places if over three letters in four agree between them.
fn are_at_one_place(texts: Texts, columns: [Column], a: Term, b: Term) -> Bool {
  start = columns.partition_point(each => each.start.a < a.start and each.start.b < b.start)
  rest = columns[start..]
  between = rest[..rest.partition_point(each => each.end().a <= a.end or each.end().b <= b.end)]
  var others = List<Column>(), borrowed = 0
  for column in between.filter(each => not each.is_tied()) {
    is_in_a = column.step is not :only_b and a.start <= column.start.a < a.end
    is_in_b = column.step is not :only_a and b.start <= column.start.b < b.end
    if not is_in_a and not is_in_b { others.push(column) }
    if is_in_a != is_in_b and column.step is :both { borrowed += 1 }
  }

  Uncorrected { all, disputed } = count_uncorrected(texts, others)
  4 * (disputed + borrowed) >= all + borrowed
}

// Words aren't paired one by one where there are hundreds of them, or no spaces between them.
fn has_words_to_pair(texts: Texts, excerpt: Excerpt) -> Bool {
  (start, end) = (excerpt.start(texts), excerpt.end(texts))
  not excerpt.a.is_empty()
    and not excerpt.b.is_empty()
    and texts.budget.for_partners().allows(excerpt.a.size(), excerpt.b.size())
    and not texts.a.slots[start.a..end.a].any(slot => slot.is_unspaced)
    and not texts.b.slots[start.b..end.b].any(slot => slot.is_unspaced)
}

// In a longer deletion and a longer addition, two short words are often one letter apart by chance.
fn may_be_chance(side: Side, own: Term) -> Bool {
  own.uncorrected is none
    and own.end - own.start < 3
    and [own.start, own.end].any(at => side.correction_runs_on(at))
}

// Some of the texts, as they're aligned with the corrections set aside and without.
data Scene { texts: Texts, columns: [Column], plain: [Column] }

fn Scene.within(self, excerpt: Excerpt) -> Scene {
  Scene {
    ..self,
    columns: excerpt.columns(@texts, @columns),
    plain: excerpt.columns(@texts, @plain),
  }
}

// Whether an expansion in one of two words spells letters just outside the other.
fn Scene.cuts_tie(self, words: Excerpt) -> Bool {
  (start, end) = (words.start(@texts), words.end(@texts))
  [index_of(@plain, start) - 1, index_of(@plain, end)].any(at => {
    column = @plain.get(at) else return false
    index = column.supplied else return false
    (text, own) = if column.step is :only_a {
      (@texts.b.text, words.b)
    } else {
      (@texts.a.text, words.a)
    }

    text.start_of(own.start).supplied <= index < text.start_of(own.end).supplied
  })
}

// How alike two words are, if they may be partners.
fn Scene.likeness(self, a: Term, b: Term) -> Likeness? {
  found = try likeness.likeness(@texts, a, b)
  words = Excerpt { a: a.words, b: b.words }
  if words.is_lined_up(@texts, @plain) {
    return if @cuts_tie(words) { none } else { found }
  }

  if a.words.size() + b.words.size() == 2 { return found }

  // What's written of two abbreviated words often makes another by chance.
  likeness.likeness(@texts, a.spelled_out(), b.spelled_out())
}

// Two corrected words that are alike are still no partners if they're at different places, or are
// only alike by chance.
fn Scene.are_unrelated(self, a: Term, b: Term, found: Likeness) -> Bool {
  if not a.is_corrected() or not b.is_corrected() { return false }
  if not are_at_one_place(@texts, @columns, a, b) { return true }

  found is not :same
    and a.marks != b.marks
    and may_be_chance(@texts.a, a)
    and may_be_chance(@texts.b, b)
}

// A word that's only divided differently outranks its halves, however they're marked.
fn count_as_marked_alike(a: Term, b: Term, found: Likeness) -> Bool {
  (a.marks == b.marks and found is not :faint)
    or (found is :same and a.words.size() != b.words.size())
    or likeness.are_same_uncorrected(a, b)
}

// Of two words that could be the partner, one that's marked alike comes first, then one that's the
// same, and then the one that it would face with no corrections. So each of these outweighs all
// that follow it.
const for_any_partner = 16
const for_marked_alike = 8
const for_same = 4
const for_lined_up = 2
const for_divided_alike = 1

// Returns none if the words can't be partners.
fn Scene.score(self, a: Term, b: Term) -> Int? {
  found = try @likeness(a, b)
  if @are_unrelated(a, b, found) { return none }

  words = Excerpt { a: a.words, b: b.words }
  var score = for_any_partner
  if count_as_marked_alike(a, b, found) { score += for_marked_alike }
  if found is :same { score += for_same }
  if words.is_lined_up(@texts, @plain) { score += for_lined_up }
  if a.words.size() == b.words.size() { score += for_divided_alike }

  // Two words that are the same together count as much as they would one by one.
  if found is :same { score * max(a.words.size(), b.words.size()) } else { score }
}

// Whether both scholars record the same correction in two words. How far a gap reaches depends on
// the words beside it, so that isn't settled here.
fn is_recorded_by_both(a: Term, b: Term) -> Bool {
  a.is_corrected() and a.marks == b.marks and a.has_gap == b.has_gap
}

// Such partners are paired whatever else is there, unless one has a better claim elsewhere.
fn Scene.recorded_by_both(self, a: [List<Term>], b: [List<Term>]) -> List<Partners> {
  pairs = likeness.best_pairs(a, b, (own, other) => {
    is_rival = (own.is_corrected() or other.is_corrected()) and @likeness(own, other) == :same
    if is_rival or is_recorded_by_both(own, other) { @score(own, other) } else { none }
  })

  pairs.filter(pair => is_recorded_by_both(pair.a, pair.b))
}

// The words of one scholar that are in none of the `paired` spans.
fn unpaired(terms: [List<Term>], paired: [Span]) -> List<Term> {
  terms.map(each => each[0]).filter(own => {
    next = paired.get(paired.partition_point(span => span.end <= own.words.start))
    not (next is some(span) and span.start <= own.words.start)
  })
}

// Whether the gap in a word would also fit if it hid one of the other scholar's `extra` words,
// beside its partner.
fn may_hide_more(texts: Texts, own: Term, other: Term, extra: [Term]) -> Bool {
  own.has_gap and extra.any(next => {
    (next.end == other.start or next.start == other.end)
      and likeness.fits(
        texts.a.slots[own.start..own.end],
        texts.b.slots[min(next.start, other.start)..max(next.end, other.end)],
        texts.budget,
      )
  })
}

fn are_lined_up(texts: Texts, pairs: [Partners], columns: [Column]) -> Bool {
  pairs.all(pair => excerpt_of(pair).is_lined_up(texts, columns))
}

// Whether the partners surely stand at the same place. They do if only one scholar has other words
// there, apart from corrections, and no gap could be hiding those or the partners.
fn Scene.are_in_place(self, pairs: [Partners], a: [List<Term>], b: [List<Term>]) -> Bool {
  extra_a = unpaired(a, pairs.map(pair => pair.a.words))
  extra_b = unpaired(b, pairs.map(pair => pair.b.words))

  // With no other words, partners that don't face each other may only be divided differently.
  if extra_a.is_empty() and extra_b.is_empty() { return are_lined_up(@texts, pairs, @plain) }

  [extra_a, extra_b].any(extra => extra.all(own => own.uncorrected is none))
    and not [extra_a, extra_b].any(extra => extra.any(own => own.has_gap))
    and not pairs.any(pair => {
      may_hide_more(@texts, pair.a, pair.b, extra_b)
        or may_hide_more(@texts.mirrored(), pair.b, pair.a, extra_a)
    })
}

// Aligns an excerpt just as it would be if no partner were corrected.
fn as_if_uncorrected(
  texts: Texts,
  excerpt: Excerpt,
  shared: [Excerpt],
  pairs: [Partners],
) -> List<Column> {
  in_context = with_partners(texts, excerpt.widened(shared), pairs)
  found = if excerpt.is_lined_up(texts, in_context) {
    copy excerpt.columns(texts, in_context)
  } else {
    with_partners(texts, excerpt, pairs)
  }

  recording.marked(texts, found, pairs)
}

// How an excerpt is aligned again.
type Method =
  | through_partners   // They're compared with each other, and what lies beside them by itself.
  | as_if_uncorrected  // Their place is in doubt, so the letters decide, but not the corrections.

data Plan { method: Method, pairs: List<Partners> }

// Finds the partners in an excerpt. Returns none if they give no reason to align it again.
fn Scene.plan(self, excerpt: Excerpt) -> Plan? {
  (a, b) = (likeness.terms(@texts.a, excerpt.a), likeness.terms(@texts.b, excerpt.b))
  recorded = @recorded_by_both(a, b)
  if not recorded.is_empty() { return Plan { method: :through_partners, pairs: recorded } }

  pairs = likeness.best_pairs(a, b, (own, other) => @score(own, other))
  if pairs.is_empty() { return none }

  if not @are_in_place(pairs, a, b) {
    if not pairs.any(pair => pair.are_compared_whole()) { return none }

    return Plan { method: :as_if_uncorrected, pairs }
  }

  has_corrected_word = [a, b].any(all => all.any(terms => terms[0].is_corrected()))
  if not has_corrected_word and are_lined_up(@texts, pairs, @columns) { return none }

  Plan { method: :through_partners, pairs }
}

// Whether the words are the same but for their corrections, or but for gaps that fit.
fn Scene.agrees_uncorrected(self, excerpt: Excerpt) -> Bool {
  (a, b) = (likeness.term(@texts.a, excerpt.a), likeness.term(@texts.b, excerpt.b))
  likeness.are_same_uncorrected(a, b)
    or ((a.has_gap or b.has_gap) and count_uncorrected(@texts, @columns).disputed == 0)
}

fn has_correction(text: Layers, words: Span) -> Bool {
  (first, last) = (text.start_of(words.start), text.start_of(words.end))
  text.visible[first.visible..last.visible].any(each => each.correction != Correction {})
    or text.supplied[first.supplied..last.supplied].any(each => each.correction != Correction {})
}

// Makes one excerpt of several, if a correction that both scholars record is in two of them.
fn Scene.rejoined(self, group: [Excerpt], whole: Excerpt) -> List<Excerpt> {
  pairs = @recorded_by_both(likeness.terms(@texts.a, whole.a), likeness.terms(@texts.b, whole.b))
  is_parted = pairs.any(pair => {
    group.partition_point(each => each.a.end <= pair.a.words.start)
      != group.partition_point(each => each.b.end <= pair.b.words.start)
  })

  if is_parted { [whole] } else { copy group }
}

// Where corrections are thick, a group may be a whole book, so only small ones are looked at.
fn Scene.excerpts(self, shared: [Excerpt]) -> List<Excerpt> {
  all = excerpts.between(@texts, shared)
  excerpts.groups(all).flat_map(group => {
    whole = group[0].through(group[group.size - 1])
    may_be_parted = group.size > 1
      and @texts.budget.for_parted_partners().allows(whole.a.size(), whole.b.size())
      and has_correction(@texts.a.text, whole.a)
      and has_correction(@texts.b.text, whole.b)
      and has_words_to_pair(@texts, whole)
    if may_be_parted { @within(whole).rejoined(group, whole) } else { copy group }
  })
}

fn uncorrected_ids(side: Side) -> List<Int> {
  side.slots.filter_map(slot => if slot.is_corrected() { none } else { slot.id })
}

fn disputes_only_corrections(texts: Texts, pairs: [Partners], columns: [Column]) -> Bool {
  are_lined_up(texts, pairs, columns) and count_uncorrected(texts, columns).disputed == 0
}

// `columns` is the `plain` alignment, once the corrections that only one scholar records have been
// set aside.
pub fn compared(texts: Texts, plain: [Column], columns: [Column]) -> List<Column> {
  is_same_uncorrected = uncorrected_ids(texts.a) == uncorrected_ids(texts.b)
  shared = excerpts.shared_words(texts, plain, columns)
  all = Scene { texts, columns, plain }
  var done = List<Column>(), at = 0
  for excerpt in all.excerpts(shared) {
    scene = all.within(excerpt)
    if not scene.columns.any(column => texts.conflict(column))
        or not has_words_to_pair(texts, excerpt) {
      continue
    }

    plan = scene.plan(excerpt) else continue
    better = match plan.method {
      :through_partners => through_partners(texts, excerpt, plan.pairs)
      :as_if_uncorrected => as_if_uncorrected(texts, excerpt, shared, plan.pairs)
    }

    // If the texts or the words here are the same but for their corrections, that comes first.
    if (is_same_uncorrected or scene.agrees_uncorrected(excerpt))
        and not disputes_only_corrections(texts, plan.pairs, better) {
      continue
    }

    start = index_of(columns, excerpt.start(texts))
    done.extend(columns[at..start])
    done.extend(better)
    at = start + scene.columns.size
  }

  done.extend(columns[at..])
  done
}
