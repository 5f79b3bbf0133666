// Lines up the visible signs of two transcriptions. They're aligned by their letters, in the passes
// that align/passes.stet lists, and then any word that was parted from its partner is put back.
import ./align/alignment { Column, all_agree }
import ./align/budget { Budget, full_budget, least_piece_size }
import ./align/partners
import ./align/passes
import ./layers { Layers }

pub fn columns(a: Layers, b: Layers, budget: Budget = full_budget) -> List<Column> {
  require budget.piece_size >= least_piece_size
  claim if layers.same_page(a, b) { all_agree(result, a, b) }

  passes.by_letters_and_then(a, b, budget, partners.compared)
}
