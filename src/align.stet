// Lines up the visible signs of two transcriptions at the least cost. Nothing that's compatible
// costs as much as one conflict, so the cheapest alignment reconciles two readings if it can. Where
// that lets gaps hide what both scholars read, uncover.stet overrules it. Long texts are first cut
// at anchors, and then each piece is aligned by itself. Last, the disputed parts are gone over
// again, with what the editors supplied in view, for what lies between two skips, for corrections
// that only one scholar records, and for words that have been parted from their like.
import ./align/alignment { Alignment, Column, Point, Step, all_agree }
import ./align/anchors
import ./align/budget { Budget, full_budget, least_piece_size }
import ./align/corrections
import ./align/costs { cost_alone, cost_to_start, cost_together }
import ./align/expansions
import ./align/filling
import ./align/neighbours
import ./align/partners
import ./align/realign { Side, Texts }
import ./align/skips
import ./align/slots { Slot, any_lost, same_signs }
import ./align/uncover
import ./layers { Layers, Sign, Spelled }
import ./unspaced

// For each point, row by row, returns the last step of the cheapest way to reach it.
fn cheapest_steps(a: [Slot], b: [Slot]) -> List<Step> {
  width = b.size + 1
  var steps = List.filled((a.size + 1) * width, Step.both)
  var above = List.filled(width, 0), row = List.filled(width, 0)
  for i in 0..=a.size {
    for j in 0..=b.size {
      cell = i * width + j
      if cell == 0 { continue }

      var best = Int.max_value()
      if i > 0 and j > 0 { best = above[j - 1] + cost_together(a[i - 1], b[j - 1]) }

      if i > 0 {
        start = cost_to_start(a[i - 1], b.get(j), follows_omission: steps[cell - width] is :only_a)
        cost = above[j] + start + cost_alone(a[i - 1], b.get(j))
        if cost <= best {
          best = cost
          steps[cell] = :only_a
        }
      }

      if j > 0 {
        start = cost_to_start(b[j - 1], a.get(i), follows_omission: steps[cell - 1] is :only_b)
        cost = row[j - 1] + start + cost_alone(b[j - 1], a.get(i))
        if cost <= best {
          best = cost
          steps[cell] = :only_b
        }
      }

      row[j] = best
    }

    swap(edit above, edit row)
  }

  steps
}

// Takes time and memory in proportion to the product of the sizes.
fn cheapest_path(a: [Slot], b: [Slot]) -> List<Step> {
  if same_signs(a, b) { return List.filled(a.size, Step.both) }

  steps = cheapest_steps(a, b)
  var path = List<Step>(), i = a.size, j = b.size
  while i > 0 or j > 0 {
    step = steps[i * (b.size + 1) + j]
    path.push(step)
    if step is not :only_b { i -= 1 }
    if step is not :only_a { j -= 1 }
  }

  path.reverse()
  path
}

// Aligns all that follows `start`. A piece that's too long has no anchors, so it's repetitive or
// the texts are unrelated. It goes through a sliding window, of which only the first half is
// trusted.
pub fn cheapest_columns(
  a: [Slot],
  b: [Slot],
  budget: Budget = full_budget,
  start: Point = Point { a: 0, b: 0 },
) -> List<Column> {
  window = budget.window()
  var done = Alignment { end: start }
  while not budget.allows(a.size - done.end.a, b.size - done.end.b) {
    path = cheapest_path(a[done.end.a..].first_items(window), b[done.end.b..].first_items(window))
    done.follow(path[..path.size.ceil_div(2)])
  }

  done.follow(cheapest_path(a[done.end.a..], b[done.end.b..]))
  done.columns
}

fn count_conflicts(columns: [Column], a: [Slot], b: [Slot]) -> Size {
  columns.count(column => column.is_conflict(a, b))
}

// Aligns all that follows `start` again as one piece, and keeps that if it has fewer conflicts.
fn realign_from(edit done: Alignment, start: Size, a: [Slot], b: [Slot], budget: Budget) -> Bool {
  first = done.columns[start].start
  rest_a = a[first.a..]
  rest_b = b[first.b..]
  if not budget.allows(rest_a.size, rest_b.size) { return false }

  whole = uncover.columns(rest_a, rest_b, budget)
  if count_conflicts(whole, rest_a, rest_b) >= count_conflicts(done.columns[start..], a, b) {
    return false
  }

  done.columns.truncate(start)
  done.end = first
  done.follow(whole.map(column => column.step))
  true
}

// A range of an alignment's columns, and how many of them conflict.
data AlignedPiece { start: Size, end: Size, conflicts: Size }

fn piece_from(done: Alignment, start: Size, a: [Slot], b: [Slot]) -> AlignedPiece {
  AlignedPiece {
    start,
    end: done.columns.size,
    conflicts: count_conflicts(done.columns[start..], a, b),
  }
}

// The anchors between two gaps are doubted if the gaps' pieces have a conflict for every so many
// columns between them.
const columns_per_conflict = 8

// Each piece ends at one of `ends`. An anchor between two gaps may be a phrase that each gap hides
// a copy of, and whether it's in a passage that both read can only be judged with both gaps in
// view.
fn columns_in_pieces(a: [Slot], b: [Slot], ends: [Point], budget: Budget) -> List<Column> {
  var done = Alignment {}, last_with_gap: AlignedPiece? = none
  for end in ends {
    piece_a = a[done.end.a..end.a]
    piece_b = b[done.end.b..end.b]
    start = done.columns.size
    done.follow(uncover.columns(piece_a, piece_b, budget).map(column => column.step))
    if not any_lost(piece_a) and not any_lost(piece_b) { continue }

    var piece = piece_from(done, start, a, b)
    if last_with_gap is some(last)
        and (last.conflicts + piece.conflicts) * columns_per_conflict > start - last.end
        and realign_from(edit done, last.start, a[..end.a], b[..end.b], budget) {
      piece = piece_from(done, last.start, a, b)
    }

    last_with_gap = piece
  }

  done.columns
}

fn legible(all: [Slot]) -> List<Int?> {
  all.map(slot => if slot.loss is none { slot.id } else { none })
}

// Aligns two texts, or two parts of them that begin at `start`.
pub fn columns_from(start: Point, a: [Slot], b: [Slot], budget: Budget) -> List<Column> {
  is_whole = budget.allows(a.size, b.size)
  ends = if is_whole { [] } else { anchors.find(legible(a), legible(b), budget) }
  var found = columns_in_pieces(a, b, ends + [Point { a: a.size, b: b.size }], budget)
  for edit column in found {
    column.start = Point { a: start.a + column.start.a, b: start.b + column.start.b }
  }

  found
}

// Gaps of unknown length cover each other so cheaply that many in a row may slip out of step, just
// to line up their spaces. This puts the same signs back in step.
fn straightened(columns: [Column], a: [Slot], b: [Slot]) -> List<Column> {
  var done = Alignment {}, departures = Map<Int, Point>()
  for column in columns {
    done.follow([column.step])
    if column.step is :both { continue }

    departures[column.start.shift()] = column.start
    start = departures.get(done.end.shift()) else continue
    end = done.end
    at = done.columns.partition_point(each => each.start.a + each.start.b < start.a + start.b)
    if done.columns[at].start == start
        and same_signs(a[start.a..end.a], b[start.b..end.b])
        and a[start.a..end.a].any(slot => slot.loss == :unbounded) {
      done.columns.truncate(at)
      done.end = start
      done.follow(List.filled(end.a - start.a, Step.both))
    }
  }

  done.columns
}

// Aligns letters whether they're visible or supplied. The points count both kinds.
pub fn spelled_columns(a: [Spelled], b: [Spelled], budget: Budget = full_budget) -> List<Column> {
  var ids = Map<Sign, Int>(), spellings = Map<List<Int>, Int>()
  slots_a = slots.of_spelled(a, edit ids, edit spellings)
  slots_b = slots.of_spelled(b, edit ids, edit spellings)
  columns_from(Point { a: 0, b: 0 }, slots_a, slots_b, budget)
}

pub fn columns(
  text_a: Layers,
  text_b: Layers,
  budget: Budget = full_budget,
  seeks_partners: Bool = true,
) -> List<Column> {
  require budget.piece_size >= least_piece_size
  claim if layers.same_page(text_a, text_b) { all_agree(result, text_a, text_b) }

  // Nothing that the editors supplied can put the same signs out of step.
  if layers.same_page(text_a, text_b) {
    return List.filled_by(text_a.visible.size, at => Column {
      start: Point { a: at, b: at },
      step: :both,
    })
  }

  var ids = Map<Sign, Int>(), spellings = Map<Text, Int>()
  var a = slots.of_text(text_a, edit ids, edit spellings)
  var b = slots.of_text(text_b, edit ids, edit spellings)
  unspaced.mark(edit a, text_a, text_b)
  unspaced.mark(edit b, text_b, text_a)
  unspaced.mark_carried(edit a, text_a, edit spellings)
  unspaced.mark_carried(edit b, text_b, edit spellings)
  texts = Texts { a: Side { text: text_a, slots: a }, b: Side { text: text_b, slots: b }, budget }

  cheapest = straightened(columns_from(Point { a: 0, b: 0 }, a, b, budget), a, b)

  // A supplied word is matched with a written one before it fills a gap, unless filling the gap
  // explains everything there.
  tied = expansions.tied(texts, filling.reconciled(texts, cheapest))
  parted = neighbours.parted(texts, filling.filled(texts, skips.paired(texts, tied)))
  set_aside = corrections.set_aside(texts, parted)
  if seeks_partners { partners.compared(texts, parted, set_aside) } else { set_aside }
}
