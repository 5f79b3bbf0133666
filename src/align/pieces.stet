// Aligns texts of any length. Long ones are cut at anchors, and each piece is aligned by itself, at
// the least cost that lets no gap hide a passage.
import ../layers { Sign, Spelled }
import ./alignment { Alignment, Column, Point }
import ./anchors
import ./budget { Budget, full_budget }
import ./slots { Slot, any_lost }
import ./uncover

fn count_conflicts(columns: [Column], a: [Slot], b: [Slot]) -> Size {
  columns.count(column => column.is_conflict(a, b))
}

// Aligns all that follows `start` again as one piece, and keeps that if it has fewer conflicts.
fn realign_from(edit done: Alignment, start: Size, a: [Slot], b: [Slot], budget: Budget) -> Bool {
  first = done.columns[start].start
  rest_a = a[first.a..]
  rest_b = b[first.b..]
  if not budget.allows(rest_a.size, rest_b.size) { return false }

  whole = uncover.columns(rest_a, rest_b, budget)
  if count_conflicts(whole, rest_a, rest_b) >= count_conflicts(done.columns[start..], a, b) {
    return false
  }

  done.columns.truncate(start)
  done.end = first
  done.follow(whole.map(column => column.step))
  true
}

// A range of an alignment's columns, and how many of them conflict.
data AlignedPiece { start: Size, end: Size, conflicts: Size }

fn piece_from(done: Alignment, start: Size, a: [Slot], b: [Slot]) -> AlignedPiece {
  AlignedPiece {
    start,
    end: done.columns.size,
    conflicts: count_conflicts(done.columns[start..], a, b),
  }
}

// The anchors between two gaps are doubted if the gaps' pieces have a conflict for every so many
// columns between them.
const columns_per_conflict = 8

// Each piece ends at one of `ends`. An anchor between two gaps may be a phrase that each gap hides
// a copy of, and whether it's in a passage that both read can only be judged with both gaps in
// view.
fn columns_in_pieces(a: [Slot], b: [Slot], ends: [Point], budget: Budget) -> List<Column> {
  var done = Alignment {}, last_with_gap: AlignedPiece? = none
  for end in ends {
    piece_a = a[done.end.a..end.a]
    piece_b = b[done.end.b..end.b]
    start = done.columns.size
    done.follow(uncover.columns(piece_a, piece_b, budget).map(column => column.step))
    if not any_lost(piece_a) and not any_lost(piece_b) { continue }

    var piece = piece_from(done, start, a, b)
    if last_with_gap is some(last)
        and (last.conflicts + piece.conflicts) * columns_per_conflict > start - last.end
        and realign_from(edit done, last.start, a[..end.a], b[..end.b], budget) {
      piece = piece_from(done, last.start, a, b)
    }

    last_with_gap = piece
  }

  done.columns
}

fn legible(all: [Slot]) -> List<Int?> {
  all.map(slot => if slot.loss is none { slot.id } else { none })
}

// Aligns two texts, or two parts of them that begin at `start`.
pub fn columns_from(start: Point, a: [Slot], b: [Slot], budget: Budget) -> List<Column> {
  is_whole = budget.allows(a.size, b.size)
  ends = if is_whole { [] } else { anchors.find(legible(a), legible(b), budget) }
  var found = columns_in_pieces(a, b, ends + [Point { a: a.size, b: b.size }], budget)
  for edit column in found {
    column.start = Point { a: start.a + column.start.a, b: start.b + column.start.b }
  }

  found
}

// Aligns letters whether they're visible or supplied. The points count both kinds.
pub fn spelled_columns(a: [Spelled], b: [Spelled], budget: Budget = full_budget) -> List<Column> {
  var ids = Map<Sign, Int>(), spellings = Map<List<Int>, Int>()
  slots_a = slots.of_spelled(a, edit ids, edit spellings)
  slots_b = slots.of_spelled(b, edit ids, edit spellings)
  columns_from(Point { a: 0, b: 0 }, slots_a, slots_b, budget)
}
