// Lines up the visible signs of two transcriptions at the least cost. Nothing that's compatible
// costs as much as one conflict, so the cheapest alignment reconciles two readings if it can. Where
// that lets gaps hide what both scholars read, uncover.stet overrules it. Long texts are first cut
// at anchors, and then each piece is aligned by itself. Last, the disputed parts are gone over
// again, with what the editors supplied in view, for what lies between two skips, for corrections
// that only one scholar records, and for words that have been parted from their like.
import ./align/anchors
import ./align/budget { Budget, full_budget, least_piece_size }
import ./align/corrections
import ./align/expansions
import ./align/filling
import ./align/neighbours
import ./align/partners
import ./align/realign { Side, Texts }
import ./align/skips
import ./align/uncover
import ./layers { Correction, Layers, Loss, Sign, Spelled, Visible }
import ./unspaced

pub type Step = both | only_a | only_b

// How many visible signs of each transcription have been passed.
pub data Point { a: Size, b: Size }

pub data Column {
  start: Point,
  step: Step,
  supplied: Size? = none,  // A lone sign may be tied to this one of the other's supplied letters.
  is_apart: Bool = false,  // It's in two words that are compared apart from the gap beside them.
  is_unrecorded: Bool = false,  // It's in a correction that the other scholar has nothing of.
  has_partner: Bool = false,  // It's in a corrected word that the other scholar has too.
}

pub fn Column.is_tied(self) -> Bool { @supplied is not none }

pub fn Column.supplied_by_a(self) -> Size? {
  if @step is :only_b { @supplied } else { none }
}

pub fn Column.supplied_by_b(self) -> Size? {
  if @step is :only_a { @supplied } else { none }
}

pub fn Column.end(self) -> Point {
  Point {
    a: if @step is :only_b { @start.a } else { @start.a + 1 },
    b: if @step is :only_a { @start.b } else { @start.b + 1 },
  }
}

// The same column, if the scholars changed places.
pub fn Column.mirrored(self) -> Column {
  step: Step = match @step {
    :both => :both
    :only_a => :only_b
    :only_b => :only_a
  }

  Column { ..self, start: Point { a: @start.b, b: @start.a }, step }
}

// What comes just before a sign, which says how likely it is that text was left out there. A
// lone line begins in a long stretch without spaces, where the other scholar has no break.
pub type Boundary = word_start | expansion | mid_word | lone_line

// A visible sign, in a form that's quick to compare. Equal signs have equal ids.
pub data Slot {
  id: Int,
  loss: Loss?,
  boundary: Boundary,
  touches_gap: Bool,
  nearby_gaps: u8 = 0,  // It has a bit for each sign nearby, which is set if that one is lost.
  correction: Correction,
  is_unspaced: Bool = false,  // It's in a long stretch without spaces.
  is_carried: Bool = false,  // It begins a line there, after a hyphen that carries a word over.
  is_optional: Bool = false,  // It costs nothing to leave out.
  spelling: Int = 0,  // If it starts a word, this is the id of that word as it's spelled out.
}

pub fn Slot.is_lost(self) -> Bool { @loss is not none }

pub fn Slot.starts_word(self) -> Bool { @boundary is :word_start }

pub fn Slot.away_from_gaps(self) -> Slot { Slot { ..self, touches_gap: false, nearby_gaps: 0 } }

pub fn has_gap(all: [Slot]) -> Bool { all.any(slot => slot.is_lost()) }

// Beside a gap, this many letters may agree with the other scholar's by chance.
const chance_overlap = 4

fn slots_of_signs(signs: [Visible], edit ids: Map<Sign, Int>) -> List<Slot> {
  var found = List<Slot>()
  for each in signs {
    next_id = ids.size
    id = ids.get_or_insert(each.sign, next_id)
    boundary: Boundary = if each.before is :joined { :mid_word } else { :word_start }
    loss = each.sign.loss()
    touches_gap = loss is not none or found.last()?.loss is not none
    found.push(Slot { id, loss, boundary, touches_gap, correction: each.correction })
  }

  for at in 0..found.size {
    if not found[at].is_lost() { continue }

    for bit in 0..2 * chance_overlap {
      if edit found.get(at + chance_overlap - bit) is some(slot) {
        slot.nearby_gaps |= u8(1 << bit)
      }
    }
  }

  found
}

fn slots(text: Layers, edit ids: Map<Sign, Int>, edit spellings: Map<Text, Int>) -> List<Slot> {
  var found = slots_of_signs(text.visible, edit ids)
  for each in text.supplied {
    if edit found.get(each.at) is some(slot) and slot.boundary is :mid_word {
      slot.boundary = :expansion
    }
  }

  for word in text.words {
    if word.start.visible == word.end.visible { continue }

    next_id = spellings.size
    found[word.start.visible].spelling = spellings.get_or_insert(text.spelled_out(word), next_id)
  }

  found
}

// Makes slots of supplied letters as if they were written.
fn spelled_slots(
  letters: [Spelled],
  edit ids: Map<Sign, Int>,
  edit spellings: Map<List<Int>, Int>,
) -> List<Slot> {
  signs =
    letters.map(each => Visible { sign: each.sign, before: each.before, correction: Correction {} })
  var found = slots_of_signs(signs, edit ids), end = found.size
  for at in reverse 0..found.size {
    found[at].is_optional = letters[at].is_optional
    if at == 0 or found[at].starts_word() {
      next_id = spellings.size
      found[at].spelling = spellings.get_or_insert(found[at..end].map(slot => slot.id), next_id)
      end = at
    } else if letters[at].is_supplied != letters[at - 1].is_supplied {
      found[at].boundary = :expansion
    }
  }

  found
}

// These only choose among alignments that have equal conflicts.
const tie_break = 1
const divided_differently = 4
const excused_by_gap = 8

// Whole words are cheaper to leave out than parts of words. Otherwise the letters beside an
// omission would be scattered over it, wherever they happened to match.
const conflict = 1 << 32
const omitted = 3 * conflict
const misread = 4 * conflict

// A gap that's too long could instead take in a letter of the next word, and leave that letter's
// counterpart omitted. The two cost nearly the same, so that whole words decide between them.
const gap_too_long = omitted + 2 * excused_by_gap - tie_break

// The cost of a word that starts at only one of two signs.
fn cost_of_division(a: Slot, b: Slot) -> Int {
  // A gap may hide a space, so a missing one says little there.
  if a.touches_gap or b.touches_gap { return tie_break }

  // Unless the gaps are in the same place, a few letters are better left to them than lined up at
  // the price of a spacing.
  if a.nearby_gaps != b.nearby_gaps {
    return divided_differently + chance_overlap * 2 * excused_by_gap
  }

  divided_differently
}

// A letter that's certainly lost costs the same whatever it faces, or else two gaps would rather
// face each other than the words that they fit.
fn cost_of_difference(a: Slot, b: Slot) -> Int {
  if a.loss is none and b.loss is none { return misread }

  if a.loss == :certain and b.loss == :certain { 4 * excused_by_gap } else { 2 * excused_by_gap }
}

// Beside a gap, there's no telling how a word is spelled.
fn begin_different_words(a: Slot, b: Slot) -> Bool {
  a.starts_word()
    and b.starts_word()
    and a.spelling != b.spelling
    and not a.touches_gap
    and not b.touches_gap
}

fn cost_together(a: Slot, b: Slot) -> Int {
  var cost = 0
  if a.id != b.id {
    cost += cost_of_difference(a, b)
  } else if begin_different_words(a, b) {
    cost += tie_break
  }

  if a.starts_word() != b.starts_word() { cost += cost_of_division(a, b) }
  if a.correction != b.correction {
    // A letter that's free to leave out faces one that's marked otherwise only if it has to.
    cost += if a.is_optional or b.is_optional { 4 * excused_by_gap } else { tie_break }
  }

  cost
}

// `next` is the sign that the other transcription has reached, if it hasn't ended.
fn cost_alone(slot: Slot, next: Slot?) -> Int {
  if slot.is_optional { return 0 }
  if slot.loss is some(:possible | :unbounded) or next?.loss == :unbounded { return excused_by_gap }
  if slot.loss == :certain { return gap_too_long }

  if next is some(other) and other.boundary is :mid_word | :lone_line and not other.touches_gap {
    misread
  } else {
    omitted
  }
}

// Starting an omission costs a little, which keeps it in one piece. Given the choice, it goes
// beside a gap, whose length is only an estimate, or else between the words of both scholars.
fn cost_to_start(slot: Slot, next: Slot?, follows_omission: Bool) -> Int {
  // A gap's spare letters are no omission for the next word to carry on.
  follows_gap = slot.touches_gap and not slot.is_lost()
  if follows_omission and not follows_gap { return 0 }
  if next?.touches_gap == true { return tie_break }

  is_between_words = slot.starts_word() and next?.boundary is none | some(:word_start)
  if is_between_words { 2 * tie_break } else { 3 * tie_break }
}

pub fn Column.agrees(self, a: [Slot], b: [Slot]) -> Bool {
  @step is :both and a[@start.a].id == b[@start.b].id
}

pub fn Column.is_conflict(self, a: [Slot], b: [Slot]) -> Bool {
  if @is_tied() { return false }

  cost = match @step {
    :both => cost_together(a[@start.a], b[@start.b])
    :only_a => cost_alone(a[@start.a], b.get(@start.b))
    :only_b => cost_alone(b[@start.b], a.get(@start.a))
  }

  cost >= conflict
}

// For each point, row by row, returns the last step of the cheapest way to reach it.
fn cheapest_steps(a: [Slot], b: [Slot]) -> List<Step> {
  width = b.size + 1
  var steps = List.filled((a.size + 1) * width, Step.both)
  var above = List.filled(width, 0), row = List.filled(width, 0)
  for i in 0..=a.size {
    for j in 0..=b.size {
      cell = i * width + j
      if cell == 0 { continue }

      var best = Int.max_value()
      if i > 0 and j > 0 { best = above[j - 1] + cost_together(a[i - 1], b[j - 1]) }

      if i > 0 {
        start = cost_to_start(a[i - 1], b.get(j), follows_omission: steps[cell - width] is :only_a)
        cost = above[j] + start + cost_alone(a[i - 1], b.get(j))
        if cost <= best {
          best = cost
          steps[cell] = :only_a
        }
      }

      if j > 0 {
        start = cost_to_start(b[j - 1], a.get(i), follows_omission: steps[cell - 1] is :only_b)
        cost = row[j - 1] + start + cost_alone(b[j - 1], a.get(i))
        if cost <= best {
          best = cost
          steps[cell] = :only_b
        }
      }

      row[j] = best
    }

    swap(edit above, edit row)
  }

  steps
}

fn same_signs(a: [Slot], b: [Slot]) -> Bool {
  a.size == b.size and every i in 0..a.size { a[i].id == b[i].id }
}

// Takes time and memory in proportion to the product of the sizes.
fn cheapest_path(a: [Slot], b: [Slot]) -> List<Step> {
  if same_signs(a, b) { return List.filled(a.size, Step.both) }

  steps = cheapest_steps(a, b)
  var path = List<Step>(), i = a.size, j = b.size
  while i > 0 or j > 0 {
    step = steps[i * (b.size + 1) + j]
    path.push(step)
    if step is not :only_b { i -= 1 }
    if step is not :only_a { j -= 1 }
  }

  path.reverse()
  path
}

type Alignment { columns: List<Column> = [], end: Point = Point { a: 0, b: 0 } }

fn Alignment.follow(edit self, path: [Step]) {
  for step in path {
    column = Column { start: @end, step }
    @end = column.end()
    @columns.push(column)
  }
}

// Aligns all that follows `start`. A piece that's too long has no anchors, so it's repetitive or
// the texts are unrelated. It goes through a sliding window, of which only the first half is
// trusted.
pub fn cheapest_columns(
  a: [Slot],
  b: [Slot],
  budget: Budget = full_budget,
  start: Point = Point { a: 0, b: 0 },
) -> List<Column> {
  window = budget.window()
  var done = Alignment { end: start }
  while not budget.allows(a.size - done.end.a, b.size - done.end.b) {
    path = cheapest_path(a[done.end.a..].first_items(window), b[done.end.b..].first_items(window))
    done.follow(path[..path.size.ceil_div(2)])
  }

  done.follow(cheapest_path(a[done.end.a..], b[done.end.b..]))
  done.columns
}

fn count_conflicts(columns: [Column], a: [Slot], b: [Slot]) -> Size {
  columns.count(column => column.is_conflict(a, b))
}

// Aligns all that follows `start` again as one piece, and keeps that if it has fewer conflicts.
fn Alignment.realign_from(edit self, start: Size, a: [Slot], b: [Slot], budget: Budget) -> Bool {
  first = @columns[start].start
  rest_a = a[first.a..]
  rest_b = b[first.b..]
  if not budget.allows(rest_a.size, rest_b.size) { return false }

  whole = uncover.columns(rest_a, rest_b, budget)
  if count_conflicts(whole, rest_a, rest_b) >= count_conflicts(@columns[start..], a, b) {
    return false
  }

  @columns.truncate(start)
  @end = first
  @follow(whole.map(column => column.step))
  true
}

// A range of an alignment's columns, and how many of them conflict.
data AlignedPiece { start: Size, end: Size, conflicts: Size }

fn Alignment.piece_from(self, start: Size, a: [Slot], b: [Slot]) -> AlignedPiece {
  AlignedPiece { start, end: @columns.size, conflicts: count_conflicts(@columns[start..], a, b) }
}

// The anchors between two gaps are doubted if the gaps' pieces have a conflict for every so many
// columns between them.
const columns_per_conflict = 8

// Each piece ends at one of `ends`. An anchor between two gaps may be a phrase that each gap hides
// a copy of, and whether it's in a passage that both read can only be judged with both gaps in
// view.
fn columns_in_pieces(a: [Slot], b: [Slot], ends: [Point], budget: Budget) -> List<Column> {
  var done = Alignment {}, last_with_gap: AlignedPiece? = none
  for end in ends {
    piece_a = a[done.end.a..end.a]
    piece_b = b[done.end.b..end.b]
    start = done.columns.size
    done.follow(uncover.columns(piece_a, piece_b, budget).map(column => column.step))
    if not has_gap(piece_a) and not has_gap(piece_b) { continue }

    var piece = done.piece_from(start, a, b)
    if last_with_gap is some(last)
        and (last.conflicts + piece.conflicts) * columns_per_conflict > start - last.end
        and done.realign_from(last.start, a[..end.a], b[..end.b], budget) {
      piece = done.piece_from(last.start, a, b)
    }

    last_with_gap = piece
  }

  done.columns
}

fn legible(all: [Slot]) -> List<Int?> {
  all.map(slot => if slot.loss is none { slot.id } else { none })
}

// Aligns two texts, or two parts of them that begin at `start`.
pub fn columns_from(start: Point, a: [Slot], b: [Slot], budget: Budget) -> List<Column> {
  is_whole = budget.allows(a.size, b.size)
  ends = if is_whole { [] } else { anchors.find(legible(a), legible(b), budget) }
  var found = columns_in_pieces(a, b, ends + [Point { a: a.size, b: b.size }], budget)
  for edit column in found {
    column.start = Point { a: start.a + column.start.a, b: start.b + column.start.b }
  }

  found
}

fn Point.shift(self) -> Int { @a - @b }

// Gaps of unknown length cover each other so cheaply that many in a row may slip out of step, just
// to line up their spaces. This puts the same signs back in step.
fn straightened(columns: [Column], a: [Slot], b: [Slot]) -> List<Column> {
  var done = Alignment {}, departures = Map<Int, Point>()
  for column in columns {
    done.follow([column.step])
    if column.step is :both { continue }

    departures[column.start.shift()] = column.start
    start = departures.get(done.end.shift()) else continue
    end = done.end
    at = done.columns.partition_point(each => each.start.a + each.start.b < start.a + start.b)
    if done.columns[at].start == start
        and same_signs(a[start.a..end.a], b[start.b..end.b])
        and a[start.a..end.a].any(slot => slot.loss == :unbounded) {
      done.columns.truncate(at)
      done.end = start
      done.follow(List.filled(end.a - start.a, Step.both))
    }
  }

  done.columns
}

// Aligns letters whether they're visible or supplied. The points count both kinds.
pub fn spelled_columns(a: [Spelled], b: [Spelled], budget: Budget = full_budget) -> List<Column> {
  var ids = Map<Sign, Int>(), spellings = Map<List<Int>, Int>()
  slots_a = spelled_slots(a, edit ids, edit spellings)
  slots_b = spelled_slots(b, edit ids, edit spellings)
  columns_from(Point { a: 0, b: 0 }, slots_a, slots_b, budget)
}

// Whether each column has a sign of both texts, and it's the same one.
pub spec fn all_agree(columns: [Column], a: Layers, b: Layers) -> Bool {
  every column in columns {
    column.step is :both
      and a.visible.get(column.start.a)?.sign == b.visible.get(column.start.b)?.sign
  }
}

pub fn columns(
  text_a: Layers,
  text_b: Layers,
  budget: Budget = full_budget,
  seeks_partners: Bool = true,
) -> List<Column> {
  require budget.piece_size >= least_piece_size
  claim if layers.same_page(text_a, text_b) { all_agree(result, text_a, text_b) }

  // Nothing that the editors supplied can put the same signs out of step.
  if layers.same_page(text_a, text_b) {
    return List.filled_by(text_a.visible.size, at => Column {
      start: Point { a: at, b: at },
      step: :both,
    })
  }

  var ids = Map<Sign, Int>(), spellings = Map<Text, Int>()
  var a = slots(text_a, edit ids, edit spellings), b = slots(text_b, edit ids, edit spellings)
  unspaced.mark(edit a, text_a, text_b)
  unspaced.mark(edit b, text_b, text_a)
  unspaced.mark_carried(edit a, text_a, edit spellings)
  unspaced.mark_carried(edit b, text_b, edit spellings)
  texts = Texts { a: Side { text: text_a, slots: a }, b: Side { text: text_b, slots: b }, budget }

  cheapest = straightened(columns_from(Point { a: 0, b: 0 }, a, b, budget), a, b)

  // A supplied word is matched with a written one before it fills a gap, unless filling the gap
  // explains everything there.
  tied = expansions.tied(texts, filling.reconciled(texts, cheapest))
  parted = neighbours.parted(texts, filling.filled(texts, skips.paired(texts, tied)))
  set_aside = corrections.set_aside(texts, parted)
  if seeks_partners { partners.compared(texts, parted, set_aside) } else { set_aside }
}
