// Runs the passes over an alignment, in order. The first finds the cheapest way to line up the
// visible signs, and each of the others goes over the disputed parts again for one kind of mistake.
import ../layers { Layers, Sign }
import ../unspaced
import ./alignment { Column, Point, all_agree }
import ./budget { Budget }
import ./corrections
import ./expansions
import ./filling
import ./neighbours
import ./pieces
import ./realign { Side, Texts }
import ./skips
import ./slots { Slot }
import ./straighten

// `last_pass` gets the alignment as it is before any correction is set aside, and as it is after.
pub fn by_letters_and_then(
  text_a: Layers,
  text_b: Layers,
  budget: Budget,
  last_pass: fn(Texts, [Column], [Column]) -> List<Column>,
) -> List<Column> {
  claim if layers.same_page(text_a, text_b) { all_agree(result, text_a, text_b) }

  // Nothing that the editors supplied can put the same signs out of step.
  if layers.same_page(text_a, text_b) {
    return List.filled_by(text_a.visible.size, at => Column {
      start: Point { a: at, b: at },
      step: :both,
    })
  }

  (a, b) = slots_of(text_a, text_b)
  texts = Texts { a: Side { text: text_a, slots: a }, b: Side { text: text_b, slots: b }, budget }

  var columns = pieces.columns_from(Point { a: 0, b: 0 }, a, b, budget)
  columns = straighten.straightened(columns, a, b)

  // A supplied word is matched with a written one before it fills a gap, unless filling the gap
  // explains everything there.
  columns = filling.reconciled(texts, columns)
  columns = expansions.tied(texts, columns)
  columns = skips.paired(texts, columns)
  columns = filling.filled(texts, columns)

  columns = neighbours.parted(texts, columns)
  set_aside = corrections.set_aside(texts, columns)
  last_pass(texts, columns, set_aside)
}

pub fn by_letters(a: Layers, b: Layers, budget: Budget) -> List<Column> {
  by_letters_and_then(a, b, budget, (_, _, set_aside) => copy set_aside)
}

fn slots_of(text_a: Layers, text_b: Layers) -> (List<Slot>, List<Slot>) {
  var ids = Map<Sign, Int>(), spellings = Map<Text, Int>()
  var a = slots.of_text(text_a, edit ids, edit spellings)
  var b = slots.of_text(text_b, edit ids, edit spellings)
  unspaced.mark(edit a, text_a, text_b)
  unspaced.mark(edit b, text_b, text_a)
  unspaced.mark_carried(edit a, text_a, edit spellings)
  unspaced.mark_carried(edit b, text_b, edit spellings)
  (a, b)
}
