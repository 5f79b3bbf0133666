// The cheapest alignment lets gaps cover whatever they fit, even a passage that both scholars read.
// This takes such passages out from under them, and leaves the rest of the alignment as it is.
import ./alignment { Column, Point, end_of, index_of, points_of }
import ./budget { Budget }
import ./cheapest { cheapest_columns }
import ./slots { Slot, any_lost }
import ./wording { GapPin, GapReason }

// One piece of both texts.
data Slots { a: [Slot], b: [Slot], budget: Budget }

// What speaks for and against one alignment of a part of the piece, counted in letters.
data Evidence {
  agreed: Int = 0,
  conflicts: Int = 0,
  misfit: Int = 0,
  scatter: Int = 0,
  shares_word: Bool = false,
}

// Each separate place that conflicts weighs this much. Otherwise the words that a gap hides would
// rather be scattered over an omission, wherever their letters happened to match.
const weight_of_dispute = 10

// A gap that doesn't fit weighs as much as this many letters, besides those that it's off by.
const weight_of_misfit = 50

// Unlike `Side.is_word_edge`, this counts a gap's edge too, since the gap may hide a space.
fn is_word_or_gap_edge(slots: [Slot], at: Size) -> Bool {
  next = slots.get(at) else return true
  next.starts_word() or next.touches_gap
}

// How many letters the gaps are too long or too short by, in a run of columns whose signs differ.
fn Slots.left_over(self, run: [Column]) -> Size {
  start = run[0].start
  end = end_of(run)
  has_gap_a = any_lost(@a[start.a..end.a])
  has_gap_b = any_lost(@b[start.b..end.b])
  run.count(
    column => column.is_conflict(@a, @b) and match column.step {
      :both => false
      :only_a => has_gap_b or @a[column.start.a].is_lost()
      :only_b => has_gap_a or @b[column.start.b].is_lost()
    }
  )
}

// Whether a run of columns that agree takes in a whole word, whatever remnants are beside it.
fn Slots.has_whole_word(self, run: [Column]) -> Bool {
  edges =
    points_of(run).filter(at => is_word_or_gap_edge(@a, at.a) and is_word_or_gap_edge(@b, at.b))
  edges.size > 1 and edges[..edges.size - 1].any(start => not @a[start.a].is_lost())
}

fn Slots.evidence(self, columns: [Column]) -> Evidence {
  var found = Evidence { conflicts: columns.count(column => column.is_conflict(@a, @b)) }
  for i, run in columns.chunks_by(column => column.agrees(@a, @b)) {
    if not run[0].agrees(@a, @b) {
      if run.any(column => column.is_conflict(@a, @b)) { found.scatter += weight_of_dispute }
      left_over = @left_over(run)
      if left_over > 0 { found.misfit += weight_of_misfit + left_over }
      continue
    }

    found.agreed += run.count(column => not @a[column.start.a].is_lost())

    // The first run is the shared word that the part starts from, so it shows nothing.
    if i > 0 and @has_whole_word(run) { found.shares_word = true }
  }

  found
}

// If only one scholar leaves gaps and the reading fits them all, then every letter of theirs agrees
// already and nothing conflicts, so no pin is better.
fn is_better(pinned: Evidence, before: Evidence, reason: GapReason, pin_count: Size) -> Bool {
  gain = pinned.agreed
    - before.agreed
    + max(before.conflicts - pinned.conflicts, 0)
    + max(before.scatter - pinned.scatter, 0)
  net_gain = gain - max(pinned.misfit - before.misfit, 0)
  match reason {
    // Shared words win however the gaps then fit, unless there's only one of them, or the gaps also
    // fit around other shared words, as when each scholar lost a different copy of a formula.
    :between_both | :alone_between_both if pin_count > 1 and not before.shares_word => gain > 0
    :between_both | :alone_between_both | :shared => net_gain > 0

    // Words that conflict anyway may agree in a letter or two by chance, which can be given up.
    :edge => before.conflicts > 0 and net_gain + before.conflicts > 0
  }
}

// Returns the part as it is, or else aligned through the points that it missed.
fn Slots.better_part(self, part: [Column], missed: [Point], reason: GapReason) -> List<Column> {
  if missed.is_empty() { return copy part }

  var pinned = List<Column>(), start = part[0].start
  for end in missed + [end_of(part)] {
    pinned.append(cheapest_columns(@a[..end.a], @b[..end.b], @budget, start))
    start = end
  }

  if is_better(@evidence(pinned), @evidence(part), reason, missed.size) {
    pinned
  } else {
    copy part
  }
}

// The shared words that are lined up already divide the columns into parts, which are judged
// one by one.
fn Slots.pinned_for(self, reason: GapReason, columns: [Column], pins: [GapPin]) -> List<Column> {
  var kept = List<Column>(), missed = List<Point>(), done = 0
  for pin in pins {
    at = index_of(columns, pin.at)

    // Unlike `lines_up`, this doesn't count the alignment's end, since no part begins there.
    starts_column = columns.get(at)?.start == pin.at
    if starts_column and pin.reason is not :edge {
      kept.append(@better_part(columns[done..at], missed, reason))
      missed.clear()
      done = at
    } else if pin.reason == reason {
      missed.push(pin.at)
    }
  }

  kept + @better_part(columns[done..], missed, reason)
}

fn Slots.pin(self, edit columns: List<Column>, pins: [GapPin]) {
  for reason in GapReason.all { columns = @pinned_for(reason, columns, pins) }
}

// The same slots, if no hyphen joined their lines.
fn line_by_line(slots: [Slot]) -> List<Slot> {
  slots.map(slot => if slot.is_carried { Slot { ..slot, boundary: :lone_line } } else { slot })
}

pub fn columns(a: [Slot], b: [Slot], budget: Budget) -> List<Column> {
  var best = cheapest_columns(a, b, budget)
  if not any_lost(a) and not any_lost(b) { return best }

  piece = Slots { a, b, budget }
  piece.pin(edit best, wording.pins(a, b, budget))

  // A long word that's carried over may have lines that are the same, even if the whole isn't.
  if [a, b].any(slots => slots.any(slot => slot.is_carried)) {
    piece.pin(edit best, wording.pins(line_by_line(a), line_by_line(b), budget))
  }

  best
}
