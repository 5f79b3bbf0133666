// If each scholar skips something, it can cost less to misread what lies between than to leave both
// skips out. This finds such passages by their words, and aligns the letters through them.
import ../distance { count_wrong }
import ../layers { Position, Sign }
import ../span { Span }
import ./alignment { Column, Point, lines_up }
import ./budget { Budget }
import ./expansions { compared_alone }
import ./paths { Leg, Move, Peak, Way, path_to }
import ./realign { Extent, Region, Side, Texts, point_at }
import ./slots { any_lost, id_in }

// A word, or one letter of a long stretch without spaces. Equal ids stand for equal signs.
data Unit {
  extent: Extent,
  signs: List<Int>,           // the visible ones
  with_next: List<Int> = [],  // those of this word and the next together
  weight: Int,
  has_gap: Bool,
  page: Int,
  spelling: Int,
}

// So many shared words in a row are a passage. Fewer may face each other by chance.
pub const passage_words = 3

// A letter weighs 1. What's shared between two skips has to weigh as much as a passage.
const word_weight = 4
const passage_weight = passage_words * word_weight

type Ids { pages: Map<List<Int>, Int> = Map(), spellings: Map<List<Sign>, Int> = Map() }

fn is_unspaced(side: Side, at: Position) -> Bool { side.slots.get(at.visible)?.is_unspaced == true }

fn Ids.unit(edit self, side: Side, extent: Extent, take spelled: List<Sign>) -> Unit {
  slots = side.slots_in(extent)
  signs = slots.map(slot => slot.id)

  // A short line of a text without spaces is one word here, so a long word weighs more.
  weight = if is_unspaced(side, extent.start) { 1 } else { max(word_weight, signs.size / 2) }
  page = id_in(edit @pages, signs)
  spelling = id_in(edit @spellings, spelled)
  Unit { extent, signs, weight, has_gap: any_lost(slots), page, spelling }
}

fn Ids.units(edit self, side: Side, within: Extent) -> List<Unit> {
  letters = side.text.spelled_between(within.start, within.end)
  var found = List<Unit>(), first = 0
  for end in 1..=letters.size {
    if letters.get(end) is some(next)
        and next.before is :joined
        and not is_unspaced(side, next.start) {
      continue
    }

    extent = Extent { start: letters[first].start, end: letters.get(end)?.start else within.end }
    found.push(@unit(side, extent, letters[first..end].map(each => each.sign)))
    first = end
  }

  for i in 1..found.size {
    if not found[i].signs.is_empty() {
      found[i - 1].with_next = found[i - 1].signs + found[i].signs
    }
  }

  found
}

// A misread word is one letter away. A similar one is further, or is also divided differently.
type Agreement = same | misread | similar | different

data Match { agreement: Agreement, score: Int, move: Move = Move { a: 1, b: 1 } }

// However long it is, a skip counts less against a way of pairing the words than a passage counts
// for it. It counts more than a different word, or the names in a formula would become skips.
const for_skip = -5 * word_weight / 2

fn for_different(weight: Int) -> Int { -2 * min(weight, word_weight) }

fn Unit.for_skipping(self) -> Int { max(-3 * @weight, for_skip) }

fn are_exact(a: Unit, b: Unit) -> Bool { a.page == b.page and a.spelling == b.spelling }

fn match_of(a: Unit, b: Unit) -> Match {
  weight = min(a.weight, b.weight)
  if are_exact(a, b) { return Match { agreement: :same, score: weight } }
  if a.has_gap or b.has_gap { return Match { agreement: :different, score: 0 } }

  same = Match { agreement: :same, score: weight - 1 }
  different = Match { agreement: :different, score: for_different(weight) }
  if a.spelling == b.spelling { return same }
  if weight < word_weight or a.signs.is_empty() or b.signs.is_empty() { return different }
  if a.page == b.page { return same }

  // A line break or a space may part a word that the other scholar has whole, or parts elsewhere.
  whole = count_wrong(a.signs, b.signs)
  in_a = count_wrong(a.with_next, b.signs)
  in_b = count_wrong(a.signs, b.with_next)
  if in_a == 0 { return Match { ..same, move: Move { a: 2, b: 1 } } }
  if in_b == 0 { return Match { ..same, move: Move { a: 1, b: 2 } } }
  if count_wrong(a.with_next, b.with_next) == 0 {
    return Match { ..same, move: Move { a: 2, b: 2 } }
  }

  if whole == 1 {
    return Match { agreement: :misread, score: -word_weight / 2 }
  }

  similar = Match { agreement: :similar, score: -word_weight }
  if in_a == 1 { return Match { ..similar, move: Move { a: 2, b: 1 } } }
  if in_b == 1 { return Match { ..similar, move: Move { a: 1, b: 2 } } }

  if whole is some(wrong) and 2 * wrong <= max(a.signs.size, b.signs.size) {
    similar
  } else {
    different
  }
}

// Both scholars' units in a region. Here a point counts units.
data Units { a: [Unit], b: [Unit] }

fn Units.end(self) -> Point { Point { a: @a.size, b: @b.size } }

fn Units.weight_at(self, at: Point) -> Int { min(@a[at.a].weight, @b[at.b].weight) }

// How much of a passage begins at a point. It may have one different unit between two that are
// alike, and counts in full if the texts end together.
fn Units.weight_ahead(self, start: Point) -> Int {
  var at = start, weight = 0, pending = 0, has_differed = false
  while weight < passage_weight and at.a < @a.size and at.b < @b.size {
    found = match_of(@a[at.a], @b[at.b])
    if found.agreement is not :different {
      weight += replace(edit pending, 0) + @weight_at(at)
    } else if at == start or has_differed {
      return weight
    } else {
      (pending, has_differed) = (@weight_at(at), true)
    }

    at = found.move.from(at)
  }

  if at == @end() { passage_weight } else { min(weight, passage_weight) }
}

// A skip of several units has to end before two words that are alike, and costs more unless a whole
// passage follows.
fn Units.for_skip_to(self, end: Point) -> Int? {
  lacking = passage_weight - @weight_ahead(end)
  if lacking <= word_weight { for_skip - lacking } else { none }
}

// For each point, row by row, returns the last move of the best way to reach it.
fn Units.moves_through_skips(self) -> List<Move> {
  width = @b.size + 1
  var moves = List<Move>(), column_peaks = List.filled(width, Peak {})
  var ways = List.filled(3 * width, Way {})  // This row and the next two.
  moves.reserve((@a.size + 1) * width)
  ways[0].score = 0
  for i in 0..=@a.size {
    (row, next_row, last_row) = (i % 3 * width, (i + 1) % 3 * width, (i + 2) % 3 * width)
    var row_peak = Peak {}
    for j in 0..width {
      var best = replace(edit ways[row + j], Way {})
      if @for_skip_to(Point { a: i, b: j }) is some(score) {
        above = column_peaks[j]
        best.take_unless_worse(above.score + score, Move { a: u32(i - above.at), b: 0 })
        best.take_unless_worse(row_peak.score + score, Move { a: 0, b: u32(j - row_peak.at) })
      }

      moves.push(best.move)
      column_peaks[j].raise(best.score, i)
      row_peak.raise(best.score, j)
      if i < @a.size {
        ways[next_row + j].take_unless_worse(best.score + @a[i].for_skipping(), Move { a: 1, b: 0 })
      }

      if j < @b.size {
        ways[row + j + 1].take_unless_worse(best.score + @b[j].for_skipping(), Move { a: 0, b: 1 })
      }

      if i < @a.size and j < @b.size {
        Match { score, move, .. } = match_of(@a[i], @b[j])
        reached_row = if move.a == 1 { next_row } else { last_row }
        ways[reached_row + j + move.b].take_unless_worse(best.score + score, move)
      }
    }
  }

  moves
}

fn Units.agreement(self, leg: Leg) -> Agreement {
  match_of(@a[leg.start.a], @b[leg.start.b]).agreement
}

// Why two readings have to face each other.
type SkipReason =
  | between   // They're in a passage between opposite skips.
  | odd_word  // They're near a skip, where the letters that differ might be found.
  | letter    // They're near a skip in a text without spaces, where no word shows its edge.

data SkipPin { a: Extent, b: Extent, reason: SkipReason }

fn SkipPin.start(self) -> Point { point_at(@a.start, @b.start) }

fn SkipPin.end(self) -> Point { point_at(@a.end, @b.end) }

fn Units.pin(self, leg: Leg, reason: SkipReason) -> SkipPin {
  next = leg.end()
  SkipPin {
    a: Extent { start: @a[leg.start.a].extent.start, end: @a[next.a - 1].extent.end },
    b: Extent { start: @b[leg.start.b].extent.start, end: @b[next.b - 1].extent.end },
    reason,
  }
}

// Whether a passage is long enough, and more of it is alike than different.
fn Units.is_shared(self, passage: [Leg]) -> Bool {
  passage.sum(leg => @weight_at(leg.start)) >= passage_weight
    and 2 * passage.count(leg => @agreement(leg) is :different) < passage.size
}

// The words that one scholar skips, as some legs in a row.
data Skip { is_by_a: Bool, is_one_letter: Bool, has_gap: Bool, faces_gap: Bool }

fn Units.skip(self, legs: [Leg]) -> Skip {
  start = legs[0].start
  end = legs[legs.size - 1].end()
  is_by_a = end.a - start.a < end.b - start.b
  (own, at) = if is_by_a { (@a, start.a) } else { (@b, start.b) }
  skipped = [@a[start.a..end.a], @b[start.b..end.b]]
  Skip {
    is_by_a,
    is_one_letter: skipped.sum(all => all.sum(unit => unit.signs.size)) <= 1,
    has_gap: skipped.any(all => all.any(unit => unit.has_gap)),
    faces_gap: [at - 1, at].any(beside => own.get(beside)?.has_gap == true),
  }
}

// What may be a gap's reading is no skip, and a passage between two gaps is left to uncover.stet.
fn are_opposite(first: Skip, second: Skip) -> Bool {
  first.is_by_a != second.is_by_a
    and not (first.faces_gap or second.faces_gap or (first.has_gap and second.has_gap))
}

fn Units.is_exact(self, leg: Leg) -> Bool { are_exact(@a[leg.start.a], @b[leg.start.b]) }

// A unit is near a skip if it's among so many beside it.
const reach = 3

// A single letter may be part of the word beside it, which is only divided differently.
fn is_plain(skip: Skip?) -> Bool {
  skip is some(each) and not (each.is_one_letter or each.has_gap or each.faces_gap)
}

// Between opposite skips, only the last exact word is pinned. A skip that begins as the passage
// does is then placed as it would be alone.
fn Units.pins_of(self, passage: [Leg], before: Skip?, after: Skip?) -> List<SkipPin> {
  var found = List<SkipPin>(), between: Size? = none
  if (before, after) is (some(first), some(second)) {
    if not @is_shared(passage) { return found }

    if are_opposite(first, second) {
      between = passage.find_last_where(
        leg => @is_exact(leg) and not @a[leg.start.a].signs.is_empty()
      ) else passage.find_last_where(leg => @agreement(leg) is not :different)
    }
  }

  for i, leg in passage {
    is_near = (i < reach and is_plain(before)) or (passage.size - i <= reach and is_plain(after))
    is_similar = @agreement(leg) is :similar and leg.move == Move { a: 1, b: 1 }
    if between == i or (between is not none and is_similar) {
      found.push(@pin(leg, :between))
    } else if is_near and @agreement(leg) is :same | :misread {
      if @weight_at(leg.start) < word_weight {
        found.push(@pin(leg, :letter))
      } else if @a[leg.start.a].page != @b[leg.start.b].page {
        found.push(@pin(leg, :odd_word))
      }
    }
  }

  found
}

fn Units.pins(self) -> List<SkipPin> {
  path = path_to(@end(), @moves_through_skips())
  parts = path.chunks_by(leg => leg.move.is_skip())
  var found = List<SkipPin>()
  for i, passage in parts {
    if passage[0].move.is_skip() { continue }

    before = parts.get(i - 1).map(legs => @skip(legs))
    found.append(@pins_of(passage, before, parts.get(i + 1).map(legs => @skip(legs))))
  }

  found
}

fn pins_in(texts: Texts, region: Region) -> List<SkipPin> {
  var ids = Ids {}
  a = ids.units(texts.a, region.a)
  b = ids.units(texts.b, region.b)
  if texts.budget.for_skips().allows(a.size, b.size) { Units { a, b }.pins() } else { [] }
}

// Aligns each pin by itself, and so what lies between them.
fn through_pins(texts: Texts, region: Region, pins: [SkipPin]) -> List<Column> {
  var parts = List<(Extent, Extent)>(), a = region.a, b = region.b
  for pin in pins {
    parts.push((Extent { ..a, end: pin.a.start }, Extent { ..b, end: pin.b.start }))
    parts.push((pin.a, pin.b))
    (a.start, b.start) = (pin.a.end, pin.b.end)
  }

  parts.push((a, b))
  parts.flat_map(((of_a, of_b)) => compared_alone(texts, of_a, of_b, slot => slot))
}

// Whether some words of A's face the very same words of B's.
fn is_agreed(texts: Texts, columns: [Column], a: Extent) -> Bool {
  rest = columns[columns.partition_point(each => each.end().a <= a.start.visible)..]
  own = rest[..rest.partition_point(each => each.start.a < a.end.visible)]
  last = own.last() else return false
  own.all(column => texts.agree(column))
    and texts.b.is_word_edge(own[0].start.b)
    and texts.b.is_word_edge(last.end().b)
}

// How many letters are misread, and in how many runs letters are misread or omitted.
fn tally(texts: Texts, columns: [Column]) -> (Size, Size) {
  steps = columns.map(column => if texts.conflict(column) { column.step } else { none })
  runs = steps.chunks_by(step => step).count(run => run[0] is not none)
  (steps.count(step => step == :both), runs)
}

// Returns none if the region stays as it is.
fn paired_in(texts: Texts, region: Region) -> List<Column>? {
  var pins = pins_in(texts, region)
  if pins.is_empty() { return none }

  // Beside one scholar's skips, a word that has found its very like may lie between two of them.
  if not pins.any(pin => pin.reason is :between) {
    mirrored = alignment.mirrored(region.columns)
    pins.retain(pin => {
      pin.reason is :odd_word
        and not is_agreed(texts, region.columns, pin.a)
        and not is_agreed(texts.mirrored(), mirrored, pin.b)
    })
  }

  missed = pins.filter(
    pin => pin.reason is not :letter and not lines_up(region.columns, pin.start(), pin.end())
  )
  if missed.is_empty() { return none }

  // Text that's moved may be two omissions already, which is as good.
  found = through_pins(texts, region, pins)
  (before, after) = (tally(texts, region.columns), tally(texts, found))
  is_better = missed.any(pin => pin.reason is :odd_word) or after.0 < before.0 or after.1 < before.1
  if is_better { found } else { none }
}

// Each conflict casts doubt on this many columns to either side, since some may agree by chance.
// That adds up, but not beyond the length of a long formula.
const doubt_per_conflict = 3
const most_doubt = 200

// What a gap covers agrees with nothing, so it clears no doubt.
type Standing = conflicting | covered | agreed

fn standing_of(texts: Texts, column: Column) -> Standing {
  if texts.agree(column) or column.is_tied() { return :agreed }

  if texts.conflict(column) { :conflicting } else { :covered }
}

fn doubted_after(all: [Standing]) -> List<Bool> {
  var doubt = 0
  all.map(standing => {
    doubt = match standing {
      :conflicting => min(doubt + doubt_per_conflict, most_doubt)
      :covered => doubt
      :agreed => max(doubt - 1, 0)
    }

    doubt > 0
  })
}

// So many columns that agree are about eight words.
const phrase_size = 40

// Where disputes are thick, a span may be a whole book. It's then cut in the longest phrase that
// agrees near its middle.
fn divided(all: [Standing], span: Span, budget: Budget) -> List<Span> {
  size = span.size()
  if size <= budget.piece_size { return [span] }

  var longest = 0, cut = 0, run = 0
  for at in span.start + size / 4..span.end - size / 4 {
    run = if all[at] is :agreed { run + 1 } else { 0 }
    if run > longest { (longest, cut) = (run, at - run / 2) }
  }

  if longest < phrase_size { return [span] }

  divided(all, Span { ..span, end: cut }, budget)
    + divided(all, Span { ..span, start: cut }, budget)
}

// With fewer conflicts than this, a span is only misread.
const fewest_conflicts = 3

fn doubtful_spans(all: [Standing], budget: Budget) -> List<Span> {
  after = doubted_after(all)
  before = doubted_after(all.reversed()).reversed()
  var found = List<Span>(), start = 0
  for end in 0..=all.size {
    if end < all.size and (after[end] or before[end]) { continue }

    if all[start..end].count(each => each is :conflicting) >= fewest_conflicts {
      found.append(divided(all, Span { start, end }, budget))
    }

    start = end + 1
  }

  found
}

// A span takes in a phrase more at each end, to have whole words there, but no part of what a
// gap covers.
fn margin(beside: [Standing]) -> Size { beside.find(:covered) else beside.size }

pub fn paired(texts: Texts, columns: [Column]) -> List<Column> {
  all = columns.map(column => standing_of(texts, column))
  spans = doubtful_spans(all, texts.budget)
  var done = List<Column>(), at = 0
  for i, span in spans {
    earliest = max(at, spans.get(i - 1)?.end else 0)
    start = span.start - margin(all[earliest..span.start].last_items(phrase_size).reversed())
    latest = spans.get(i + 1)?.start else all.size
    end = span.end + margin(all[span.end..latest].first_items(phrase_size))
    better = paired_in(texts, texts.region(columns, start, end)) else continue
    done.extend(columns[at..start])
    done.extend(better)
    at = end
  }

  done.extend(columns[at..])
  done
}
