// Finds the expansions that spell what the other scholar sees written, and ties those written
// letters to them. An alignment of the spelled-out letters proposes where they are.
import ../layers { Break, Layers, Spelled }
import ./alignment { Column, end_of, points_of }
import ./pieces
import ./realign { Extent, Region, Supply, Texts, point_at }
import ./slots { Slot }

fn expansions(text: Layers, within: Extent) -> List<Supply> {
  realign.supplies(text, within, index => {
    word = text.words[text.words.partition_point(each => each.end.supplied <= index)]
    word.start.supplied == index
  })
}

// Whether the letters that an expansion spells are at its place in the word, as seen from one of
// its ends. They're astray if they belong to another word than the rest of its own does.
type Placing = in_place | unclear | astray

// `beside` is the next letter on the expansion's side, and `own` is what parts the two. `others`
// starts with the break that faces it, and has one more for each letter that then faces nothing.
fn placing(beside: read Spelled?, own: Break, is_alone: Bool, others: [Break]) -> Placing {
  is_letter = beside?.sign is some(:letter(_))
  match own {
    :joined if others.size > 1 and others.has(:space) => :astray
    :joined if is_letter and (is_alone or others[0] is not :space) => :in_place
    :space | :line if others[0] is not :joined => :in_place
    :line if is_letter and others.size == 1 => :in_place
    else => :unclear
  }
}

// The spelled-out letters of a region, and how they line up.
data SpelledPath { a: [Spelled], b: [Spelled], path: [Column] }

fn break_before(letters: [Spelled], at: Size) -> Break {
  if at == 0 { :space } else { letters.get(at)?.before else :space }
}

// How the columns from `start` to `end` are placed, as seen from each end.
fn SpelledPath.placings(self, start: Size, end: Size) -> [Placing; 2] {
  first = @path[start].start
  last = @path[end - 1].end()
  before = @path[..start].find_last_where(column => column.step is not :only_b) else -1
  after = @path[end..].find_where(column => column.step is not :only_b) else (@path.size - end)
  [
    placing(
      @a.get(first.a - 1),
      break_before(@a, first.a),
      @path.get(start - 1)?.step == :only_a,
      List.filled_by(start - before, i => break_before(@b, first.b - i)),
    ),
    placing(
      @a.get(last.a),
      break_before(@a, last.a),
      @path.get(end)?.step == :only_a,
      List.filled_by(after + 1, i => break_before(@b, last.b + i)),
    ),
  ]
}

// The indexes of the columns in which one of A's `candidates` faces its own letters. `disputed` has
// B's signs that conflict so far, and any others are only taken if they're plainly in place.
fn SpelledPath.matches(self, candidates: [Supply], disputed: Set<Size>) -> List<Size> {
  var found = List<Size>()
  for expansion in candidates {
    first = expansion.at - @a[0].start.visible + expansion.start - @a[0].start.supplied
    start = @path.partition_point(column => column.end().a <= first)
    columns = @path[start..][..expansion.end - expansion.start]
    if not columns.all(
      each => each.step is :both and @a[each.start.a].sign == @b[each.start.b].sign
    ) {
      continue
    }

    placings = @placings(start, start + columns.size)
    is_disputed = columns.any(column => {
      not @b[column.start.b].is_supplied and disputed.has(@b[column.start.b].start.visible)
    })

    needed = if is_disputed { 1 } else { 2 }
    if not placings.has(:astray) and placings.count(each => each is :in_place) >= needed {
      for index in start..start + columns.size { found.push(index) }
    }
  }

  found
}

// Whether a column has a letter that conflicts, as against a gap that's too long.
fn disputes_letter(texts: Texts, column: Column) -> Bool {
  texts.conflict(column) and match column.step {
    :both => true
    :only_a => not texts.a.slots[column.start.a].is_lost()
    :only_b => not texts.b.slots[column.start.b].is_lost()
  }
}

fn disputed_of_b(texts: Texts, columns: [Column]) -> Set<Size> {
  disputed = columns.filter(each => each.step is not :only_a and disputes_letter(texts, each))
  Set.of(disputed.map(column => column.start.b))
}

// Keeps the ties, and aligns the rest by its visible signs again, since the expansions that found
// no counterpart have no say in that.
fn around_ties(texts: Texts, proposed: [Column]) -> List<Column> {
  proposed.chunks_by(column => column.is_tied()).flat_map(run => {
    if run[0].is_tied() { copy run } else { texts.between(run[0].start, end_of(run)) }
  })
}

fn has_shared_word(texts: Texts, columns: [Column]) -> Bool {
  columns.split_where(column => not texts.agree(column)).any(run => {
    if run.is_empty() { return false }

    points_of(run).count(at => texts.a.is_word_edge(at.a) and texts.b.is_word_edge(at.b)) > 1
  })
}

// Whether expansions may have letters that weren't in dispute. That mustn't put more letters in
// dispute. If there were none, it mustn't part a word that both see written, or spoil a gap that
// the expansion may lie in.
fn does_no_harm(texts: Texts, region: Region, before: [Column], after: [Column]) -> Bool {
  disputes = before.count(each => disputes_letter(texts, each))
  if after.count(each => disputes_letter(texts, each)) > disputes { return false }
  if disputes > 0 { return true }

  may_lie_in_gap = after.any(
    each => each.is_tied() and match each.step {
      :only_a => texts.a.has_gap(region.a)
      else => texts.b.has_gap(region.b)
    }
  )

  spoils_gap = may_lie_in_gap and after.any(each => texts.conflict(each))
  not spoils_gap and not has_shared_word(texts, before)
}

// Returns none if the region stays as it is.
fn tied_in(texts: Texts, region: Region) -> List<Column>? {
  of_a = expansions(texts.a.text, region.a)
  of_b = expansions(texts.b.text, region.b)
  if of_a.is_empty() and of_b.is_empty() { return none }

  mirrored = alignment.mirrored(region.columns)
  candidates_a = of_a.filter(own => realign.is_unshared(own, of_a, of_b, region.columns))
  candidates_b = of_b.filter(own => realign.is_unshared(own, of_b, of_a, mirrored))
  if candidates_a.is_empty() and candidates_b.is_empty() { return none }

  a = texts.a.text.spelled_between(region.a.start, region.a.end)
  b = texts.b.text.spelled_between(region.b.start, region.b.end)
  path = pieces.spelled_columns(a, b, texts.budget)
  mirrored_path = alignment.mirrored(path)
  disputed_a = disputed_of_b(texts.mirrored(), mirrored)
  disputed_b = disputed_of_b(texts, region.columns)
  matched = Set.of(
    SpelledPath { a, b, path }.matches(candidates_a, disputed_b)
      + SpelledPath { a: b, b: a, path: mirrored_path }.matches(candidates_b, disputed_a)
  )

  proposed = realign.visible_columns(region.columns[0].start, path, a, b, at => matched.has(at))
  realign.merged(region.columns, proposed, (before, offered) => {
    after = around_ties(texts, offered)
    settles_dispute = offered.any(
      column => column.is_tied() and match column.step {
        :only_a => disputed_a.has(column.start.a)
        else => disputed_b.has(column.start.b)
      }
    )

    if settles_dispute or does_no_harm(texts, region, before, after) { after } else { copy before }
  })
}

// Aligns two readings as if there were nothing else, and ties their expansions. Each slot is taken
// as `seen_as` gives it.
pub fn compared_alone(
  texts: Texts,
  a: Extent,
  b: Extent,
  seen_as: fn(Slot) -> Slot,
) -> List<Column> {
  columns = pieces.columns_from(
    point_at(a.start, b.start),
    texts.a.slots_in(a).map(seen_as),
    texts.b.slots_in(b).map(seen_as),
    texts.budget,
  )

  if columns.is_empty() { return columns }

  tied_in(texts, Region { columns, a, b }) else columns
}

pub fn tied(texts: Texts, columns: [Column]) -> List<Column> {
  texts.revised(columns, spans_repeats: false, region => tied_in(texts, region))
}
