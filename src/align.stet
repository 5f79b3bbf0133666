// Lines up the visible signs of two transcriptions at the least cost. Nothing that's compatible
// costs as much as one conflict, so the cheapest alignment reconciles two readings if it can. Where
// that lets gaps hide what both scholars read, uncover.stet overrules it. Long texts are first cut
// at anchors, and then each piece is aligned by itself. Last, the disputed parts are gone over
// again, with what the editors supplied in view, for what lies between two skips, for corrections
// that only one scholar records, and for words that have been parted from their like.
import ./align/alignment { Column, Point, all_agree }
import ./align/budget { Budget, full_budget, least_piece_size }
import ./align/corrections
import ./align/expansions
import ./align/filling
import ./align/neighbours
import ./align/partners
import ./align/pieces
import ./align/realign { Side, Texts }
import ./align/skips
import ./align/slots
import ./align/straighten
import ./layers { Layers, Sign }
import ./unspaced

pub fn columns(
  text_a: Layers,
  text_b: Layers,
  budget: Budget = full_budget,
  seeks_partners: Bool = true,
) -> List<Column> {
  require budget.piece_size >= least_piece_size
  claim if layers.same_page(text_a, text_b) { all_agree(result, text_a, text_b) }

  // Nothing that the editors supplied can put the same signs out of step.
  if layers.same_page(text_a, text_b) {
    return List.filled_by(text_a.visible.size, at => Column {
      start: Point { a: at, b: at },
      step: :both,
    })
  }

  var ids = Map<Sign, Int>(), spellings = Map<Text, Int>()
  var a = slots.of_text(text_a, edit ids, edit spellings)
  var b = slots.of_text(text_b, edit ids, edit spellings)
  unspaced.mark(edit a, text_a, text_b)
  unspaced.mark(edit b, text_b, text_a)
  unspaced.mark_carried(edit a, text_a, edit spellings)
  unspaced.mark_carried(edit b, text_b, edit spellings)
  texts = Texts { a: Side { text: text_a, slots: a }, b: Side { text: text_b, slots: b }, budget }

  cheapest = straighten.straightened(pieces.columns_from(Point { a: 0, b: 0 }, a, b, budget), a, b)

  // A supplied word is matched with a written one before it fills a gap, unless filling the gap
  // explains everything there.
  tied = expansions.tied(texts, filling.reconciled(texts, cheapest))
  parted = neighbours.parted(texts, filling.filled(texts, skips.paired(texts, tied)))
  set_aside = corrections.set_aside(texts, parted)
  if seeks_partners { partners.compared(texts, parted, set_aside) } else { set_aside }
}
