// Says where the scholars differ on what the scribe deleted or added.
import ../distance { is_one_away }
import ../layers { Correction }
import ../pairings { Pairing, Reading }
import ./facings { Facing, is_in_unrecorded_word, is_lost }
import ./finding { Finding }
import ./sites { Site }

// How each scholar marks one letter or word. It's none for one who has nothing there.
data Marks { a: Correction?, b: Correction? }

fn Marks.mirrored(self) -> Marks { Marks { a: @b, b: @a } }

pub fn findings(pairing: Pairing, facings: [Facing], legible: [Site]) -> List<Finding> {
  claim every finding in result { finding.kind is :correction }

  var all = facings.filter_map(marks_of_signs)
  all.append(marks_of_supplied_words(pairing, facings, legible))
  if facings.any(facing => facing.has_gap()) {
    all.append(marks_in_gaps(facings, pairing.b))
    mirrored = facings.map(facing => facing.mirrored())
    all.append(marks_in_gaps(mirrored, pairing.a).map(marks => marks.mirrored()))
  }

  all.dedup()
  all.retain(marks => marks.a != marks.b)
  all.map(marks => Finding { kind: :correction, a: described(marks.a), b: described(marks.b) })
}

fn described(correction: Correction?) -> Text {
  Correction { deletions, additions } = correction else return "has nothing"
  match (deletions, additions) {
    (0, 0) => "marks no correction"
    (1, 0) => "marks a deletion"
    (0, 1) => "marks an addition"
    (1, 1) => "marks a deleted addition"
    else => "marks {deletions.with_noun("deletion", "deletions")} and {additions.with_noun("addition", "additions")}"
  }
}

// A sign that faces nothing is a matter of letters, unless its correction is unrecorded.
fn marks_of_signs(facing: Facing) -> Marks? {
  if not facing.is_unrecorded and (facing.a is none or facing.b is none) { return none }

  Marks { a: facing.a?.correction, b: facing.b?.correction }
}

// Compares each of A's gaps with those of B's wholly supplied words that it faces.
fn marks_in_gaps(facings: [Facing], b: Reading) -> List<Marks> {
  var found = List<Marks>()
  for facing in facings {
    own = facing.a else continue
    if not is_lost(own) or facing.agrees() { continue }

    for at in facing.column.start.b..=facing.column.end().b {
      for each in layers.supplied_at(b.supplied(), at) {
        if each.starts_whole_word() { found.push(Marks { a: own.correction, b: each.correction }) }
      }
    }
  }

  found
}

// A wholly supplied word has no column, so something else has to show what it faces. These are the
// guides, of which the first that applies is taken.
type Guide =
  | omission   // The other scholar has no words, so it faces nothing.
  | spelling   // Both spell out the same letters, which face each other in order.
  | like_word  // One scholar has nothing written, so their first word faces one that's like it.
  | columns    // It faces the letters that are tied to it, or what's supplied at the same site.

fn guide_for(pairing: Pairing) -> Guide {
  if pairing.is_omission() { return :omission }
  if pairing.is_spelled_alike() { return :spelling }
  if pairing.a.visible().is_empty() or pairing.b.visible().is_empty() { return :like_word }

  :columns
}

fn has_supplied_word(reading: Reading) -> Bool {
  reading.supplied().any(each => each.is_whole_word)
}

// The scribe only corrected what's visible, so supplied letters count only if they're a whole word.
fn marks_of_supplied_words(pairing: Pairing, facings: [Facing], legible: [Site]) -> List<Marks> {
  Pairing { a, b, .. } = pairing
  if not has_supplied_word(a) and not has_supplied_word(b) { return [] }

  match guide_for(pairing) {
    :omission => marks_of_omitted(a, b) + marks_of_omitted(b, a).map(marks => marks.mirrored())
    :spelling => marks_by_spelling(a, b)
    :like_word => [Marks { a: correction_of_like_word(a, b), b: correction_of_like_word(b, a) }]
    :columns => {
      facings.filter_map(facing => marks_of_tie(facing, pairing)) + legible.flat_map(marks_at_site)
    }
  }
}

fn marks_of_omitted(a: Reading, b: Reading) -> List<Marks> {
  unrecorded = a.supplied().filter(each => is_in_unrecorded_word(each, b))
  unrecorded.map(each => Marks { a: each.correction, b: none })
}

fn marks_by_spelling(a: Reading, b: Reading) -> List<Marks> {
  var found = List<Marks>()
  of_b = b.corrections()
  for i, own in a.corrections() {
    if own is not none and of_b[i] is not none { found.push(Marks { a: own, b: of_b[i] }) }
  }

  found
}

// A word that's wholly supplied has the correction of its first letter.
data SuppliedWord { letters: List<Text> = [], correction: Correction }

fn supplied_words(reading: Reading) -> List<SuppliedWord> {
  var found = List<SuppliedWord>()
  for each in reading.supplied() {
    if each.starts_whole_word() { found.push(SuppliedWord { correction: each.correction }) }
    if each.is_whole_word and edit found.last() is some(last) { last.letters.push(each.letter) }
  }

  found
}

fn first_correction(reading: Reading) -> Correction? {
  reading.visible().first()?.correction else reading.supplied().first()?.correction
}

// If the other scholar only supplies a word, it's compared with its like among the written ones.
fn correction_of_like_word(own: Reading, other: Reading) -> Correction? {
  if not own.visible().is_empty()
      and supplied_words(other).first() is some(word)
      and supplied_words(own).first_where(each => is_one_away(each.letters, word.letters))
        is some(like) {
    return like.correction
  }

  first_correction(own)
}

// Compares a written letter with the wholly supplied word that has it too.
fn marks_of_tie(facing: Facing, pairing: Pairing) -> Marks? {
  if not facing.is_spelled_alike() { return none }

  is_written_by_a = facing.column.step is :only_a
  own = (if is_written_by_a { pairing.b } else { pairing.a }).supplied()[try facing.supplied]
  if not own.is_whole_word { return none }

  if is_written_by_a {
    Marks { a: facing.a?.correction, b: own.correction }
  } else {
    Marks { a: own.correction, b: facing.b?.correction }
  }
}

// Compares the wholly supplied words at a site: letter by letter if they're the same, or else in
// order.
fn marks_at_site(site: Site) -> List<Marks> {
  is_same = layers.same_letters(site.a.supplied, site.b.supplied)
  a = site.a.supplied.filter(each => is_same or each.starts_whole_word())
  b = site.b.supplied.filter(each => is_same or each.starts_whole_word())
  var found = List<Marks>()
  if a.size != b.size { return found }

  for i, own in a {
    if own.is_whole_word and b[i].is_whole_word {
      found.push(Marks { a: own.correction, b: b[i].correction })
    }
  }

  found
}
