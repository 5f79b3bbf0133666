// Says which words of the two scholars are alike, and pairs as many of those as it can, in order.
import ./align { Point }
import ./collate { Span }
import ./layers { Correction, Sign }
import ./neighbours { is_one_away }
import ./realign { Side }

// Some signs as they're on the page, and as they're spelled out.
data Form { page: List<Int>, spelled: List<Sign> }

// Words that are wholly supplied have nothing in common for that.
fn Form.is_same(self, other: Form) -> Bool {
  (not @page.is_empty() and @page == other.page) or @spelled == other.spelled
}

// Such a word has no letter to misread, so it's close to no written one.
fn Form.is_close(self, other: Form) -> Bool {
  @page.is_empty() == other.page.is_empty()
    and (is_one_away(@spelled, other.spelled)
      or (not @page.is_empty() and is_one_away(@page, other.page)))
}

// A word, or two in a row that the other scholar may have as one.
pub data Term {
  words: Span,
  start: Size,  // These two count visible signs.
  end: Size,
  form: Form,
  marks: List<Correction>,  // one for each run of letters that are marked alike
  has_gap: Bool,
}

pub fn Term.is_corrected(self) -> Bool { @marks != [Correction {}] }

pub fn term(side: Side, words: Span) -> Term {
  (first, last) = (side.text.start_of(words.start), side.text.start_of(words.end))
  slots = side.slots[first.visible..last.visible]
  letters = side.text.spelled_between(first.position(), last.position())
  var marks = if slots.is_empty() {
    side.text.supplied[first.supplied..last.supplied].map(each => each.correction)
  } else {
    slots.map(slot => slot.correction)
  }

  marks.dedup()
  Term {
    words,
    start: first.visible,
    end: last.visible,
    form: Form { page: slots.map(slot => slot.id), spelled: letters.map(each => each.sign) },
    marks,
    has_gap: align.has_gap(slots),
  }
}

// Two words that are each corrected by themselves aren't the halves of one.
fn may_be_joined(side: Side, first: Term, second: Term) -> Bool {
  not (first.has_gap or second.has_gap)
    and not (first.is_corrected() and side.text.correction_starts.has(second.start))
}

// For each of some words, the terms that begin with it.
pub fn terms(side: Side, words: Span) -> List<List<Term>> {
  var found = List<List<Term>>()
  for at in words.start..words.end {
    own = term(side, Span { start: at, end: at + 1 })
    if edit found.last() is some(last) and may_be_joined(side, last[0], own) {
      last.push(term(side, Span { start: at - 1, end: at + 1 }))
    }

    found.push([own])
  }

  found
}

pub data Pair { a: Term, b: Term }

pub type Likeness = same | close

pub fn likeness(a: Term, b: Term) -> Likeness? {
  if a.words.size() > 1 and b.words.size() > 1 { return none }
  if a.form.is_same(b.form) { return :same }

  if not a.has_gap and not b.has_gap and a.form.is_close(b.form) { :close } else { none }
}

// The best score from a point on, and how many words of each scholar the first step passes.
data Way { score: Int = 0, a: u8 = 0, b: u8 = 0 }

// Returns the pairs that score most in all. Given the choice, it pairs the earlier words. This
// takes time and memory in proportion to the product of the sizes.
pub fn best_pairs(a: [List<Term>], b: [List<Term>], score: fn(Term, Term) -> Int?) -> List<Pair> {
  width = b.size + 1
  var ways = List.filled((a.size + 1) * width, Way {})
  for i in reverse 0..a.size {
    for j in reverse 0..b.size {
      var best = Way { score: ways[(i + 1) * width + j].score, a: 1 }
      if ways[i * width + j + 1].score > best.score {
        best = Way { score: ways[i * width + j + 1].score, b: 1 }
      }

      for more_a, own in reverse a[i] {
        for more_b, other in reverse b[j] {
          gain = score(own, other) else continue
          total = gain + ways[(i + 1 + more_a) * width + j + 1 + more_b].score
          if total >= best.score {
            best = Way { score: total, a: u8(1 + more_a), b: u8(1 + more_b) }
          }
        }
      }

      ways[i * width + j] = best
    }
  }

  var pairs = List<Pair>(), at = Point { a: 0, b: 0 }
  while at.a < a.size and at.b < b.size {
    way = ways[at.a * width + at.b]
    if way.a > 0 and way.b > 0 {
      pairs.push(Pair { a: a[at.a][way.a - 1], b: b[at.b][way.b - 1] })
    }

    at = Point { a: at.a + way.a, b: at.b + way.b }
  }

  pairs
}
