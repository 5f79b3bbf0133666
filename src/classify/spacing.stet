// Finds the spaces that only one scholar has.
import ../align/alignment { Column }
import ../layers { Break }
import ../pairings { Pairing, Reading }
import ./facings { Facing }
import ./finding { Finding }
import ./sites { Site }

// A gap may hide a space, so this is none unless there's a letter of the reading on each side.
fn break_before(reading: Reading, at: Size) -> Break? {
  if at == (try reading.words.first()).start.visible { return none }

  pair = reading.text.visible[at - 1..=at]
  if pair.all(each => each.sign is :letter(_)) { pair[1].before } else { none }
}

// Whether A has a space before a letter that B lacks, where B's word goes on with a written one.
fn divides_before_extra(a: Reading, b: Reading, column: Column) -> Bool {
  column.step is :only_a
    and column.start.b < b.text.visible.size
    and break_before(a, column.start.a) == :space
    and break_before(b, column.start.b) == :joined
    and layers.supplied_at(b.text.supplied, column.start.b).is_empty()
}

// Between words that are quite different, a letter on each side may agree by chance, so it takes
// two.
fn is_only_difference_nearby(facings: [Facing], at: Size) -> Bool {
  at > 0 and [at - 2, at - 1, at + 1, at + 2].all(beside => facings.get(beside)?.agrees() != false)
}

// A line may end inside a word, so a line break is at odds with neither a space nor its absence.
pub fn findings(pairing: Pairing, facings: [Facing], legible: [Site]) -> List<Finding> {
  claim every finding in result { finding.kind is :spacing }

  var compared = List<(Break?, Break?)>()
  for i, Facing { column, .. } in facings {
    // Between two letters that both differ, there's no telling that it's the same place.
    if column.step is :both and facings[max(i - 1, 0)..=i].any(facing => facing.agrees()) {
      compared.push(
        (break_before(pairing.a, column.start.a), break_before(pairing.b, column.start.b))
      )
    } else if is_only_difference_nearby(facings, i) {
      if divides_before_extra(pairing.a, pairing.b, column) { compared.push((:space, :joined)) }
      if divides_before_extra(pairing.b, pairing.a, column.mirrored()) {
        compared.push((:joined, :space))
      }
    }
  }

  // A supplied letter has other neighbours if it's supplied elsewhere in the word.
  for Site { a, b } in legible {
    if not layers.same_letters(a.supplied, b.supplied) { continue }

    of_b = b.breaks()
    for i, own in a.breaks() { compared.push((own, of_b[i])) }
  }

  compared.filter_map(pair => match pair {
    (some(:space), some(:joined)) => Finding { kind: :spacing, a: "divides words", b: "joins them" }
    (some(:joined), some(:space)) => Finding { kind: :spacing, a: "joins words", b: "divides them" }
    else => none
  })
}
