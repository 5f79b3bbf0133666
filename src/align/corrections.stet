// A correction that only one scholar records is no misreading, but the cheapest alignment charges
// for it like any omission, and may rather misread the letters around it. This sets it aside.
import ../layers { Layers, Spelled, Visible }
import ../span { Span }
import ./alignment { Column, Point, points_of }
import ./cheapest { cheapest_columns }
import ./pieces
import ./realign { Extent, Region, Side, Texts }
import ./recording
import ./slots { Slot }

// The signs of a column, which has one or two.
pub fn signs_of(texts: Texts, column: Column) -> List<Slot> {
  end = column.end()
  texts.a.slots[column.start.a..end.a] + texts.b.slots[column.start.b..end.b]
}

// Whether a column has a letter that's misread or omitted.
fn is_misread(texts: Texts, column: Column) -> Bool {
  if not texts.conflict(column) { return false }

  match column.step {
    :both => true
    :only_a => is_omitted(texts.a.text.visible[column.start.a], column, texts.b.text)
    :only_b => is_omitted(texts.b.text.visible[column.start.b], column, texts.a.text)
  }
}

fn is_omitted(own: Visible, column: Column, other: Layers) -> Bool {
  all_supplied = Span { start: 0, end: other.supplied.size }
  own.sign is :letter(_) and not recording.is_unrecorded(own, column, other, all_supplied)
}

// No word is looked at for more letters than these on each side of a column.
const word_reach = 20

// Whether both words have the same letters from a point, going one way, and end together.
fn runs_alike(texts: Texts, from: Point, direction: Int) -> Bool {
  for distance in 0..word_reach {
    (a, b) = (from.a + distance * direction, from.b + distance * direction)
    if texts.a.slots.get(a)?.id != texts.b.slots.get(b)?.id { return false }

    past = max(direction, 0)
    edges = (texts.a.is_word_edge(a + past), texts.b.is_word_edge(b + past))
    if edges != (false, false) { return edges == (true, true) }
  }

  false
}

fn is_in_shared_word(texts: Texts, column: Column) -> Bool {
  texts.agree(column) and [-1, 1].all(direction => runs_alike(texts, column.start, direction))
}

// What speaks for and against one way of aligning some signs.
data Tally {
  misread: Size,
  is_marked_by_both: Bool,  // They're all corrected, and two in three agree.
  agreed: Size,
  shared: Size,    // letters of words that are just alike
  covered: Size,   // letters that a gap covers
  borrowed: Size,  // those that a corrected gap covers, with no whole word among them
  set_aside: Size,
}

// The runs of B's letters that A's gaps cover.
fn covered_runs(texts: Texts, columns: [Column]) -> List<[Column]> {
  runs = columns.split_where(column => {
    column.step is :only_a
      or texts.b.slots[column.start.b].is_lost()
      or texts.a.slots.get(column.start.a)?.is_lost() != true
      or texts.conflict(column)
  })

  runs.filter(run => not run.is_empty())
}

fn count_borrowed(texts: Texts, run: [Column]) -> Size {
  edges = points_of(run).count(at => texts.b.is_word_edge(at.b))
  if edges < 2 and texts.a.slots[run[0].start.a].is_corrected() { run.size } else { 0 }
}

fn tally(texts: Texts, columns: [Column]) -> Tally {
  agreed = columns.count(column => texts.agree(column))
  var found = Tally {
    misread: columns.count(column => is_misread(texts, column)),
    is_marked_by_both: 3 * agreed >= 2 * columns.size
      and columns.all(column => signs_of(texts, column).all(slot => slot.is_corrected())),
    agreed,
    shared: columns.count(column => is_in_shared_word(texts, column)),
    covered: 0,
    borrowed: 0,
    set_aside: columns.count(column => column.is_set_aside),
  }

  for (side, own) in [(texts, copy columns), (texts.mirrored(), alignment.mirrored(columns))] {
    for run in covered_runs(side, own) {
      found.covered += run.size
      found.borrowed += count_borrowed(side, run)
    }
  }

  found
}

// Letters that agree are freely given up if that leaves no misreading at all, unless they're most
// of a word that both scholars mark, though differently. Otherwise each counts as two misreadings.
// A shared word is only broken up if that accounts for most of the misreadings.
fn Tally.is_better_than(self, before: Tally) -> Bool {
  if before.misread == 0 or @covered > before.covered { return false }
  if @shared < before.shared {
    if 3 * @misread > before.misread or (before.misread == 1 and @set_aside == 0) { return false }
  }

  if @misread == 0 { return not before.is_marked_by_both }

  given_up = max(before.agreed - @agreed, 0)
  @set_aside > 0 and @misread + 2 * given_up < before.misread + before.borrowed
}

// No sign on the page has an id as high as these.
const supplied_word = 1 << 48
const gap_of_a = supplied_word + 1
const gap_of_b = supplied_word + 2

// One scholar's visible signs, and the first letter of each word that's wholly supplied.
fn signs_in(side: Side, within: Extent) -> List<Spelled> {
  side.text.spelled_between(within.start, within.end).filter(each => {
    not each.is_supplied or side.text.supplied[each.start.supplied].starts_whole_word()
  })
}

// Whatever is corrected costs nothing to leave out. A corrected gap that's in dispute is made to
// cover nothing, by giving it the id `dropped`.
fn freed(side: Side, signs: [Spelled], agreed: Set<Size>, dropped: Int) -> List<Slot> {
  signs.map(each => {
    var slot = if each.is_supplied {
      correction = side.text.supplied[each.start.supplied].correction
      Slot { id: supplied_word, loss: none, boundary: :word_start, touches_gap: false, correction }
    } else {
      side.slots[each.start.visible].away_from_gaps()
    }

    slot.is_optional = slot.is_corrected()
    if slot.is_optional and slot.is_lost() and not agreed.has(each.start.visible) {
      (slot.id, slot.loss) = (dropped, none)
    }

    slot
  })
}

fn proposal(texts: Texts, region: Region) -> List<Column> {
  agreed = region.columns.filter(column => texts.agree(column))
  (signs_a, signs_b) = (signs_in(texts.a, region.a), signs_in(texts.b, region.b))
  a = freed(texts.a, signs_a, Set.of(agreed.map(column => column.start.a)), gap_of_a)
  b = freed(texts.b, signs_b, Set.of(agreed.map(column => column.start.b)), gap_of_b)

  // Where corrections are thick, a region may be a whole book, and then it needs anchors.
  budget = texts.budget.for_corrections()
  path = if budget.allows(a.size, b.size) {
    cheapest_columns(a, b, budget)
  } else {
    pieces.columns_from(Point { a: 0, b: 0 }, a, b, budget)
  }

  found = realign.visible_columns(region.columns[0].start, path, signs_a, signs_b, _ => false)
  recording.marked(texts, found)
}

fn better_of(texts: Texts, before: [Column], after: [Column]) -> List<Column> {
  is_better = before != after and tally(texts, after).is_better_than(tally(texts, before))
  if is_better { copy after } else { copy before }
}

fn set_aside_in(texts: Texts, region: Region) -> List<Column> {
  proposed = proposal(texts, region)
  realign.merged_where(
    region.columns,
    proposed,
    (old_way, new_way) => better_of(texts, old_way, new_way),
    _ => true,
  )
}

fn has_correction(texts: Texts, column: Column) -> Bool {
  (column.step is not :only_b and texts.a.slots[column.start.a].is_corrected())
    or (column.step is not :only_a and texts.b.slots[column.start.b].is_corrected())
}

// Even corrections that agree may be two that each scholar records at a different place.
fn is_open(texts: Texts, column: Column) -> Bool {
  not texts.agree(column) or has_correction(texts, column)
}

// A region takes in this many agreeing columns at each end, since some may agree by chance.
const margin = 16

// Unlike `Texts.revised`, this also goes over corrections that agree, and past columns that are
// tied or set apart.
pub fn set_aside(texts: Texts, take found: List<Column>) -> List<Column> {
  if not texts.a.slots.any(slot => slot.is_corrected())
      and not texts.b.slots.any(slot => slot.is_corrected()) {
    return found
  }

  columns = recording.marked(texts, found)
  var done = List<Column>(), at = 0
  while columns[at..].find_where(column => is_open(texts, column)) is some(ahead) {
    var last = at + ahead
    start = max(last - margin, at)
    while columns[last + 1..].first_items(2 * margin).find_last_where(each => is_open(texts, each))
        is some(next) {
      last += 1 + next
    }

    end = min(last + 1 + margin, columns.size)
    open = columns[start..end]
    done.extend(columns[at..start])
    if open.any(each => has_correction(texts, each)) and open.any(each => is_misread(texts, each)) {
      done.append(set_aside_in(texts, texts.region(columns, start, end)))
    } else {
      done.extend(open)
    }

    at = end
  }

  done.extend(columns[at..])
  done
}
