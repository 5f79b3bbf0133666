// Says which words of the two scholars are alike, and pairs as many of those as it can, in order.
import ../distance { is_one_away }
import ../layers { Correction, Layers, Sign, Spelled }
import ../span { Span }
import ./alignment { Point }
import ./budget { Budget }
import ./cheapest { cheapest_columns }
import ./paths { Move, Way }
import ./realign { Side, Texts }
import ./slots { Slot, any_lost }

// Some signs as they're spelled out, and as they're on the page if that counts.
data Form { spelled: List<Sign>, page: List<Int>? }

fn Form.is_same(self, other: Form) -> Bool {
  @spelled == other.spelled or (@page is not none and @page == other.page)
}

fn Form.is_close_on_page(self, other: Form) -> Bool {
  (@page, other.page) is (some(own), some(others)) and is_one_away(own, others)
}

// A word, or two in a row that the other scholar may divide differently.
pub data Term {
  words: Span,
  start: Size,  // These two count visible signs.
  end: Size,
  form: Form,
  uncorrected: Form?,       // what's left without its corrections, if anything is
  marks: List<Correction>,  // one for each run of letters that are marked alike
  has_gap: Bool,
}

pub fn Term.is_corrected(self) -> Bool { @marks != [Correction {}] }

fn form_of(side: Side, letters: [Spelled]) -> Form {
  visible = letters.filter(each => not each.is_supplied)
  Form {
    spelled: letters.map(each => each.sign),
    page: if visible.is_empty() {
      none
    } else {
      visible.map(each => side.slots[each.start.visible].id)
    },
  }
}

fn correction_of(text: Layers, letter: Spelled) -> Correction {
  if letter.is_supplied {
    text.supplied[letter.start.supplied].correction
  } else {
    text.visible[letter.start.visible].correction
  }
}

pub fn term(side: Side, words: Span) -> Term {
  (first, last) = (side.text.start_of(words.start), side.text.start_of(words.end))
  slots = side.slots[first.visible..last.visible]
  letters = side.text.spelled_between(first.position(), last.position())

  // The correction of a supplied letter only counts if the whole word is supplied.
  counted = letters.filter(each => slots.is_empty() or not each.is_supplied)
  var marks = counted.map(each => correction_of(side.text, each))
  marks.dedup()
  left = letters.filter(each => correction_of(side.text, each) == Correction {})
  Term {
    words,
    start: first.visible,
    end: last.visible,
    form: form_of(side, letters),
    uncorrected: if marks.has(Correction {}) { form_of(side, left) } else { none },
    marks,
    has_gap: any_lost(slots),
  }
}

// Two words that are each corrected by themselves aren't the halves of one.
fn may_be_joined(side: Side, first: Term, second: Term) -> Bool {
  [first, second].all(each => each.start < each.end and not each.has_gap)
    and not (first.is_corrected() and side.text.correction_starts.has(second.start))
}

// A word that's wholly corrected doesn't belong to its neighbour just for adding nothing to it.
fn joined(side: Side, first: Term, second: Term) -> Term {
  var found = term(side, Span { start: first.words.start, end: second.words.end })
  if first.uncorrected is none or second.uncorrected is none { found.uncorrected = none }
  found
}

// The same term, if only its spelling counted.
pub fn Term.spelled_out(self) -> Term {
  Term {
    ..self,
    form: Form { ..@form, page: none },
    uncorrected: @uncorrected.map(form => Form { ..form, page: none }),
  }
}

// For each of some words, the terms that begin with it.
pub fn terms(side: Side, words: Span) -> List<List<Term>> {
  var found = List<List<Term>>()
  for at in words.start..words.end {
    own = term(side, Span { start: at, end: at + 1 })
    if edit found.last() is some(last) and may_be_joined(side, last[0], own) {
      last.push(joined(side, last[0], own))
    }

    found.push([own])
  }

  found
}

// Two words at the same place that are alike, and so are compared with each other.
pub data Partners { a: Term, b: Term }

pub fn Partners.mirrored(self) -> Partners { Partners { a: @b, b: @a } }

pub fn are_same_uncorrected(a: Term, b: Term) -> Bool {
  (a.uncorrected, b.uncorrected) is (some(own), some(other)) and own.is_same(other)
}

// Where words are the same but for their corrections, those are set aside as usual. Any other
// partners that have a correction are compared whole, as if they had none.
pub fn Partners.are_compared_whole(self) -> Bool {
  (@a.is_corrected() or @b.is_corrected()) and not are_same_uncorrected(@a, @b)
}

// Whether what a gap leaves of a word is in the other word, and the gap fits the rest.
pub fn fits(a: [Slot], b: [Slot], budget: Budget) -> Bool {
  if [a, b].any(slots => slots.all(slot => slot.is_lost())) { return false }

  columns = cheapest_columns(a, b, budget)
  columns.any(column => column.agrees(a, b) and not a[column.start.a].is_lost())
    and not columns.any(column => column.is_conflict(a, b))
}

pub type Likeness =
  | same   // as a whole, or but for their corrections
  | close  // one letter away as they're spelled out, or a remnant and a gap that fit
  | faint  // one letter away only on the page, where little may be written of a word

// How far a gap reaches is left to the letters, unless one of the words is corrected.
pub fn likeness(texts: Texts, a: Term, b: Term) -> Likeness? {
  has_gap = a.has_gap or b.has_gap
  if has_gap and not a.is_corrected() and not b.is_corrected() { return none }
  if a.form.is_same(b.form) { return :same }
  if a.words.size() > 1 and b.words.size() > 1 { return none }
  if are_same_uncorrected(a, b) { return :same }

  if has_gap {
    (own, other) = (texts.a.slots[a.start..a.end], texts.b.slots[b.start..b.end])
    return if a.words.size() == b.words.size() and fits(own, other, texts.budget) {
      :close
    } else {
      none
    }
  }

  // A word that's wholly supplied has no letter to misread.
  if (a.start == a.end) != (b.start == b.end) { return none }
  if is_one_away(a.form.spelled, b.form.spelled) { return :close }

  if a.form.is_close_on_page(b.form) { :faint } else { none }
}

// Returns the pairs that score most in all. Given the choice, it pairs the earlier words. This
// takes time and memory in proportion to the product of the sizes.
pub fn best_pairs(
  a: [List<Term>],
  b: [List<Term>],
  score: fn(Term, Term) -> Int?,
) -> List<Partners> {
  width = b.size + 1
  var ways = List.filled((a.size + 1) * width, Way { score: 0 })  // from each point to the end
  for i in reverse 0..a.size {
    for j in reverse 0..b.size {
      var best = Way { score: ways[(i + 1) * width + j].score, move: Move { a: 1, b: 0 } }
      best.take_if_better(ways[i * width + j + 1].score, Move { a: 0, b: 1 })
      for more_a, own in reverse a[i] {
        for more_b, other in reverse b[j] {
          gain = score(own, other) else continue
          move = Move { a: u32(1 + more_a), b: u32(1 + more_b) }
          best.take_unless_worse(gain + ways[(i + move.a) * width + j + move.b].score, move)
        }
      }

      ways[i * width + j] = best
    }
  }

  var pairs = List<Partners>(), at = Point { a: 0, b: 0 }
  while at.a < a.size and at.b < b.size {
    move = ways[at.a * width + at.b].move
    if not move.is_skip() {
      pairs.push(Partners { a: a[at.a][move.a - 1], b: b[at.b][move.b - 1] })
    }

    at = move.from(at)
  }

  pairs
}
