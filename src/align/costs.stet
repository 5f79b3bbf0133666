// What it costs for two signs to face each other, or for one to face nothing. Nothing that's
// compatible costs as much as one conflict, so the cheapest alignment reconciles two readings if it
// can.
import ./slots { Slot, chance_overlap }

// These only choose among alignments that have equal conflicts.
const tie_break = 1
const divided_differently = 4
const excused_by_gap = 8

// Whole words are cheaper to leave out than parts of words. Otherwise the letters beside an
// omission would be scattered over it, wherever they happened to match.
pub const conflict = 1 << 32
const omitted = 3 * conflict
const misread = 4 * conflict

// A gap that's too long could instead take in a letter of the next word, and leave that letter's
// counterpart omitted. The two cost nearly the same, so that whole words decide between them.
const gap_too_long = omitted + 2 * excused_by_gap - tie_break

// The cost of a word that starts at only one of two signs.
fn cost_of_division(a: Slot, b: Slot) -> Int {
  // A gap may hide a space, so a missing one says little there.
  if a.touches_gap or b.touches_gap { return tie_break }

  // Unless the gaps are in the same place, a few letters are better left to them than lined up at
  // the price of a spacing.
  if a.nearby_gaps != b.nearby_gaps {
    return divided_differently + chance_overlap * 2 * excused_by_gap
  }

  divided_differently
}

// A letter that's certainly lost costs the same whatever it faces, or else two gaps would rather
// face each other than the words that they fit.
fn cost_of_difference(a: Slot, b: Slot) -> Int {
  if a.loss is none and b.loss is none { return misread }

  if a.loss == :certain and b.loss == :certain { 4 * excused_by_gap } else { 2 * excused_by_gap }
}

// Beside a gap, there's no telling how a word is spelled.
fn begin_different_words(a: Slot, b: Slot) -> Bool {
  a.starts_word()
    and b.starts_word()
    and a.spelling != b.spelling
    and not a.touches_gap
    and not b.touches_gap
}

pub fn cost_together(a: Slot, b: Slot) -> Int {
  var cost = 0
  if a.id != b.id {
    cost += cost_of_difference(a, b)
  } else if begin_different_words(a, b) {
    cost += tie_break
  }

  if a.starts_word() != b.starts_word() { cost += cost_of_division(a, b) }
  if a.correction != b.correction {
    // A letter that's free to leave out faces one that's marked otherwise only if it has to.
    cost += if a.is_optional or b.is_optional { 4 * excused_by_gap } else { tie_break }
  }

  cost
}

// `next` is the sign that the other transcription has reached, if it hasn't ended.
pub fn cost_alone(slot: Slot, next: Slot?) -> Int {
  if slot.is_optional { return 0 }
  if slot.loss is some(:possible | :unbounded) or next?.loss == :unbounded { return excused_by_gap }
  if slot.loss == :certain { return gap_too_long }

  if next is some(other) and other.boundary is :mid_word | :lone_line and not other.touches_gap {
    misread
  } else {
    omitted
  }
}

// Starting an omission costs a little, which keeps it in one piece. Given the choice, it goes
// beside a gap, whose length is only an estimate, or else between the words of both scholars.
pub fn cost_to_start(slot: Slot, next: Slot?, follows_omission: Bool) -> Int {
  // A gap's spare letters are no omission for the next word to carry on.
  follows_gap = slot.touches_gap and not slot.is_lost()
  if follows_omission and not follows_gap { return 0 }
  if next?.touches_gap == true { return tie_break }

  is_between_words = slot.starts_word() and next?.boundary is none | some(:word_start)
  if is_between_words { 2 * tie_break } else { 3 * tie_break }
}
