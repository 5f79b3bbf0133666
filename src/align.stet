// Lines up the visible signs of two transcriptions at the least cost. Nothing that's compatible
// costs as much as one conflict, so if two readings can be reconciled, they are. Long
// texts are first cut at anchors, and then that holds for each piece.
import ./anchors
import ./layers { Correction, Layers, Loss, Sign }

pub type Step = both | only_a | only_b

// How many visible signs of each transcription have been passed.
pub data Point { a: Size, b: Size }

pub data Column { start: Point, step: Step }

pub fn Column.end(self) -> Point {
  Point {
    a: if @step is :only_b { @start.a } else { @start.a + 1 },
    b: if @step is :only_a { @start.b } else { @start.b + 1 },
  }
}

// What comes just before a sign, which says how likely it is that text was left out there.
type Seam = word_start | expansion | mid_word

// A visible sign, in a form that's quick to compare. Equal signs have equal ids.
data Slot { id: Int, loss: Loss?, seam: Seam, touches_gap: Bool, correction: Correction }

fn slots(text: Layers, edit ids: Map<Sign, Int>) -> List<Slot> {
  var found = List<Slot>()
  for each in text.visible {
    next_id = ids.size
    id = ids.get_or_insert(each.sign, next_id)
    seam: Seam = if each.before is :joined { :mid_word } else { :word_start }
    loss = each.sign.loss()
    touches_gap = loss is not none or found.last()?.loss is not none
    found.push(Slot { id, loss, seam, touches_gap, correction: each.correction })
  }

  for each in text.supplied {
    if edit found.get(each.at) is some(slot) and slot.seam is :mid_word { slot.seam = :expansion }
  }

  found
}

// These only choose among alignments that have equal conflicts.
const tie_break = 1
const divided_differently = 4
const excused_by_gap = 8

// Whole words are cheaper to leave out than parts of words. Otherwise the letters beside an
// omission would be scattered over it, wherever they happened to match.
const conflict = 1 << 32
const gap_too_long = 2 * conflict
const omitted = 3 * conflict
const misread = 4 * conflict

fn cost_together(a: Slot, b: Slot) -> Int {
  var cost = 0
  if a.id != b.id {
    cost += if a.loss is none and b.loss is none { misread } else { 2 * excused_by_gap }
  }

  if (a.seam is :word_start) != (b.seam is :word_start) {
    // A gap may hide a space, so a missing one says little there.
    cost += if a.touches_gap or b.touches_gap { tie_break } else { divided_differently }
  }

  if a.correction != b.correction { cost += tie_break }
  cost
}

// `next` is the sign that the other transcription has reached, if it hasn't ended.
fn cost_alone(slot: Slot, next: Slot?) -> Int {
  if slot.loss is some(:possible | :unbounded) or next?.loss == :unbounded { return excused_by_gap }
  if slot.loss == :certain { return gap_too_long }

  if next is some(other) and other.seam is :mid_word and not other.touches_gap {
    misread
  } else {
    omitted
  }
}

// Starting an omission costs a little, which keeps it in one piece. Given the choice, it goes
// beside a gap, whose length is only an estimate, or else between words.
fn cost_to_start(next: Slot?) -> Int {
  if next?.touches_gap == true { return tie_break }

  if next?.seam is none | some(:word_start) { 2 * tie_break } else { 3 * tie_break }
}

// For each point, row by row, returns the last step of the cheapest way to reach it.
fn cheapest_steps(a: [Slot], b: [Slot]) -> List<Step> {
  width = b.size + 1
  var steps = List.filled((a.size + 1) * width, Step.both)
  var above = List.filled(width, 0), row = List.filled(width, 0)
  for i in 0..=a.size {
    for j in 0..=b.size {
      cell = i * width + j
      if cell == 0 { continue }

      var best = Int.max_value()
      if i > 0 and j > 0 { best = above[j - 1] + cost_together(a[i - 1], b[j - 1]) }

      if i > 0 {
        start = if steps[cell - width] is :only_a { 0 } else { cost_to_start(b.get(j)) }
        cost = above[j] + start + cost_alone(a[i - 1], b.get(j))
        if cost <= best {
          best = cost
          steps[cell] = :only_a
        }
      }

      if j > 0 {
        start = if steps[cell - 1] is :only_b { 0 } else { cost_to_start(a.get(i)) }
        cost = row[j - 1] + start + cost_alone(b[j - 1], a.get(i))
        if cost <= best {
          best = cost
          steps[cell] = :only_b
        }
      }

      row[j] = best
    }

    swap(edit above, edit row)
  }

  steps
}

fn same_signs(a: [Slot], b: [Slot]) -> Bool {
  a.size == b.size and every i in 0..a.size { a[i].id == b[i].id }
}

// Takes time and memory in proportion to the product of the sizes.
fn cheapest_path(a: [Slot], b: [Slot]) -> List<Step> {
  if same_signs(a, b) { return List.filled(a.size, Step.both) }

  steps = cheapest_steps(a, b)
  var path = List<Step>(), i = a.size, j = b.size
  while i > 0 or j > 0 {
    step = steps[i * (b.size + 1) + j]
    path.push(step)
    if step is not :only_b { i -= 1 }
    if step is not :only_a { j -= 1 }
  }

  path.reverse()
  path
}

type Alignment { columns: List<Column> = [], end: Point = Point { a: 0, b: 0 } }

fn Alignment.follow(edit self, path: [Step]) {
  for step in path {
    column = Column { start: @end, step }
    @end = column.end()
    @columns.push(column)
  }
}

// Texts of up to this many signs each are aligned in one piece, which takes 25 MB.
const default_piece_size = 5_000

// A piece may be longer on one side if it's short on the other, as when pages were skipped.
fn is_affordable(a: [Slot], b: [Slot], piece_size: Size) -> Bool {
  a.size * b.size <= piece_size * piece_size or min(a.size, b.size) <= piece_size / 50
}

// A stretch that's too long has no anchors, so it's repetitive or the texts are unrelated. It's
// aligned through a sliding window, of which only the first half is trusted.
fn Alignment.extend_to(edit self, a: [Slot], b: [Slot], piece_size: Size) {
  window = piece_size / 5
  while not is_affordable(a[@end.a..], b[@end.b..], piece_size) {
    path = cheapest_path(a[@end.a..].first_items(window), b[@end.b..].first_items(window))
    @follow(path[..path.size.ceil_div(2)])
  }

  @follow(cheapest_path(a[@end.a..], b[@end.b..]))
}

fn legible(all: [Slot]) -> List<Int?> {
  all.map(slot => if slot.loss is none { slot.id } else { none })
}

pub fn columns(
  text_a: Layers,
  text_b: Layers,
  piece_size: Size = default_piece_size,
) -> List<Column> {
  require piece_size >= 5

  var ids = Map<Sign, Int>(), alignment = Alignment {}
  a = slots(text_a, edit ids)
  b = slots(text_b, edit ids)
  if not is_affordable(a, b, piece_size) {
    for anchor in anchors.find(legible(a), legible(b)) {
      alignment.extend_to(a[..anchor.a], b[..anchor.b], piece_size)
    }
  }

  alignment.extend_to(a, b, piece_size)
  alignment.columns
}
