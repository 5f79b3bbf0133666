// Without spaces, a word may be a whole book. This finds such stretches.
import ./align { Slot }
import ./layers { Layers, Sign }

// A stretch with no more letters than this is one place, like any word.
const longest_word = 40

fn count_letters(text: Layers, start: Size, end: Size) -> Size {
  text.visible[start..end].count(each => each.sign is :letter(_))
}

// A break is recognized in the other text by this many signs on either side of it.
const context = 4

// The signs before a break and those after it, each with which of the two they are.
fn contexts(text: Layers, at: Size) -> [(Bool, List<Sign>); 2] {
  [
    (false, text.visible[..at].last_items(context).map(each => each.sign)),
    (true, text.visible[at..].first_items(context).map(each => each.sign)),
  ]
}

// The signs that begin a line in a long stretch without spaces, where the other text has no break.
// Nothing should be lined up with such a break.
fn lone_line_starts(own: Layers, other: Layers) -> List<Size> {
  var starts = List<Size>(), start = 0
  for end in 1..=own.visible.size {
    if own.visible.get(end)?.before is some(:joined | :line) { continue }

    if count_letters(own, start, end) > longest_word {
      for at in start + 1..end {
        if own.visible[at].before is :line { starts.push(at) }
      }
    }

    start = end
  }

  if starts.is_empty() { return starts }

  var breaks = Set<(Bool, List<Sign>)>()
  for i, each in other.visible {
    if each.before is not :joined { breaks.extend(contexts(other, i)) }
  }

  starts.filter(at => not contexts(own, at).any(each => breaks.has(each)))
}

// Marks the slots of `own` that begin lone lines, and those in a long stretch between other breaks.
pub fn mark(edit slots: [Slot], own: Layers, other: Layers) {
  for at in lone_line_starts(own, other) { slots[at].seam = :lone_line }

  var start = 0
  for end in 1..=slots.size {
    if slots.get(end)?.starts_word() == false { continue }

    if count_letters(own, start, end) > longest_word {
      for edit slot in slots[start..end] { slot.is_unspaced = true }
    }

    start = end
  }
}
