// Decides whether only one scholar records a correction. What faces nothing in such a correction is
// a disagreement about the correction, and no misreading or omission.
//
// `is_unrecorded` is the rule. It's asked about one sign at a time, so `marked` first notes in each
// column what can only be told from a whole correction or a whole word.
import ../layers { Correction, Layers, Supplied, Visible }
import ../span { Span }
import ./alignment { Column, Point }
import ./likeness { Partners }
import ./realign { Texts }

// Whether a sign that faces no sign in its column is in a correction that the `other` scholar
// doesn't record. Of the letters that they supply, only those `in_view` count.
pub fn is_unrecorded(own: Visible, column: Column, other: Layers, in_view: Span) -> Bool {
  is_compared = match own.sign {
    // In a word that's compared with its partner, a letter too many is a misreading.
    :letter(_) => column.is_compared_whole

    // A gap that a supplied word fills is judged against that word.
    :lost(_, _) => column.supplied is some(index) and in_view.start <= index < in_view.end
  }

  if is_compared { return false }
  if column.is_set_aside { return true }

  // If the other scholar has the same correction there, they only differ about its letters.
  at = if column.step is :only_a { column.start.b } else { column.start.a }
  has_none_beside(own.correction, other, at)
    and not is_supplied(own.correction, other.supplied[in_view.start..in_view.end], at)
}

// The same for a supplied letter, if the other scholar omits its word at `at`. The scribe only
// corrected what's visible, so it counts only if the whole word is supplied.
pub fn is_in_unrecorded_word(own: Supplied, other: Layers, at: Size) -> Bool {
  own.is_whole_word and has_none_beside(own.correction, other, at)
}

// Whether there's a correction, and neither of the other scholar's signs beside `at` has it.
pub fn has_none_beside(correction: Correction, other: Layers, at: Size) -> Bool {
  correction != Correction {}
    and not [at - 1, at].any(beside => other.visible.get(beside)?.correction == correction)
}

fn is_supplied(correction: Correction, supplied: [Supplied], at: Size) -> Bool {
  layers.supplied_at(supplied, at).any(each => each.correction == correction)
}

// Notes which signs are set aside, and which are compared whole. The `pairs` are the partners among
// these columns, if they've been sought yet.
pub fn marked(texts: Texts, take columns: List<Column>, pairs: [Partners] = []) -> List<Column> {
  var found = columns
  mark_and_mirror(texts, edit found, pairs)
  mark_and_mirror(texts.mirrored(), edit found, pairs.map(pair => pair.mirrored()))
  found
}

fn mark_and_mirror(texts: Texts, edit columns: [Column], pairs: [Partners]) {
  mark_by_corrections(texts, edit columns)
  if not pairs.is_empty() { mark_by_partners(texts, edit columns, pairs) }
  for edit column in columns { column = column.mirrored() }
}

// Sets aside just those of A's corrections that face nothing from their start to their end, and
// that B has none like at their place.
fn mark_by_corrections(texts: Texts, edit columns: [Column]) {
  before = copy columns
  var start = 0
  for at, column in before {
    if column.step is :only_a { columns[at].is_set_aside = false }
    if column.step is not :only_a
        or column.is_tied()
        or not texts.a.slots[column.start.a].is_corrected() {
      start = at + 1
    } else if not texts.a.correction_runs_on(column.start.a + 1) {
      is_whole = not texts.a.correction_runs_on(columns[start].start.a)
      if is_whole and not has_like_at_its_place(texts, before, start, at + 1) {
        for edit each in columns[start..=at] { each.is_set_aside = true }
      }

      start = at + 1
    }
  }
}

// Whether B has a correction like A's, where A's columns from `start` to `end` face nothing. It
// may go on through that place, or have letters there that face nothing either. One that's merely
// beside it doesn't count, since that faces other letters of A's.
fn has_like_at_its_place(texts: Texts, columns: [Column], start: Size, end: Size) -> Bool {
  first = columns[start].start
  own = texts.a.slots[first.a].correction
  if texts.b.slots.get(first.b)?.correction == own and texts.b.correction_runs_on(first.b) {
    return true
  }

  // It was set aside when it was aligned by itself, so what B has beside it is in another word.
  if columns[start].is_set_aside { return false }

  is_supplied(own, texts.b.text.supplied, first.b)
    or [(start - 1, first), (end, columns[end - 1].end())].any(((beside, edge)) => {
      columns.get(beside) is some(column)
        and column.step is :only_b
        and texts.b.slots[column.start.b].correction == own
        and not both_supply_word(texts, edge)
    })
}

// Whether both scholars have a word that's wholly supplied at a point, which parts its two sides.
fn both_supply_word(texts: Texts, at: Point) -> Bool {
  layers.supplied_at(texts.a.text.supplied, at.a).any(each => each.is_whole_word)
    and layers.supplied_at(texts.b.text.supplied, at.b).any(each => each.is_whole_word)
}

// Marks A's signs in the pairs that face nothing. Only the partner can have recorded those.
fn mark_by_partners(texts: Texts, edit columns: [Column], pairs: [Partners]) {
  for edit column in columns {
    at = column.start.a
    pair = pairs.get(pairs.partition_point(each => each.a.end <= at)) else continue
    if column.step is not :only_a or column.is_tied() or at < pair.a.start { continue }

    own = texts.a.slots[at]
    if pair.are_compared_whole() {
      column.is_compared_whole = true
    } else if own.is_corrected() and not pair.b.marks.has(own.correction) {
      column.is_set_aside = true
    }
  }
}
