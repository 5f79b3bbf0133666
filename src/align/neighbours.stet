// A gap's length is an estimate, and the cheapest alignment makes up for a wrong one with letters
// of the misread word beside it. This sets such a word and its counterpart apart from the gap.
import ../distance { is_one_away }
import ../layers { Layers, Word }
import ./alignment { Column, Point, end_of, index_of }
import ./expansions { compared_alone }
import ./filling
import ./realign { Extent, Side, Texts }
import ./recording
import ./slots { Slot, any_lost }

fn extent_of(word: Word) -> Extent {
  Extent { start: word.start.position(), end: word.end.position() }
}

fn slots_of(side: Side, word: Word) -> [Slot] { side.slots[word.start.visible..word.end.visible] }

fn is_legible(side: Side, word: Word) -> Bool {
  word.start.visible < word.end.visible and not any_lost(slots_of(side, word))
}

// Two words may be one letter apart on the page, or as they're spelled out.
fn are_close(texts: Texts, a: Word, b: Word) -> Bool {
  ids_a = slots_of(texts.a, a).map(slot => slot.id)
  if is_one_away(ids_a, slots_of(texts.b, b).map(slot => slot.id)) { return true }

  spelled_a = texts.a.text.spelled_between(a.start.position(), a.end.position())
  spelled_b = texts.b.text.spelled_between(b.start.position(), b.end.position())
  is_one_away(spelled_a.map(each => each.sign), spelled_b.map(each => each.sign))
}

// The columns on one side of a word of A's. They're a gap's, or else have signs that face nothing.
data Flank { columns: [Column], has_gap: Bool }

fn flank(texts: Texts, columns: [Column]) -> Flank {
  has_gap = columns.any(each => each.step is not :only_b and texts.a.is_lost(each.start.a))
  Flank { columns, has_gap }
}

data Setting { word: Word, before: Flank, own: [Column], after: Flank }

fn spells_part_of(word: Word, column: Column) -> Bool {
  column.supplied_by_a() is some(index) and word.start.supplied <= index < word.end.supplied
}

// A supplied word that fills a place in A's gap is no more than part of the gap's reading.
fn is_spoken_for(texts: Texts, column: Column) -> Bool {
  fills_gap = column.step is :only_a and texts.a.is_lost(column.start.a)
  column.is_apart or (column.is_tied() and not fills_gap)
}

// Leaves out whatever lies beyond a column that belongs to another word for certain.
fn setting_of(texts: Texts, word: Word, columns: [Column]) -> Setting {
  var start = columns.partition_point(column => column.end().a <= word.start.visible)
  var end = columns.partition_point(column => column.start.a < word.end.visible)
  start = columns[..start].find_where(each => spells_part_of(word, each)) else start
  end += (columns[end..].find_last_where(each => spells_part_of(word, each)) else -1) + 1

  first = (columns[..start].find_last_where(each => is_spoken_for(texts, each)) else -1) + 1
  size = columns[end..].find_where(each => is_spoken_for(texts, each)) else (columns.size - end)
  Setting {
    word,
    before: flank(texts, columns[first..start]),
    own: columns[start..end],
    after: flank(texts, columns[end..][..size]),
  }
}

fn Setting.own_start(self) -> Point { @own[0].start }
fn Setting.own_end(self) -> Point { end_of(@own) }
fn Setting.start(self) -> Point { @before.columns.first()?.start else @own_start() }
fn Setting.end(self) -> Point { @after.columns.last()?.end() else @own_end() }

fn Setting.columns(self) -> List<Column> { @before.columns + @own + @after.columns }

fn Setting.has_conflict(self, texts: Texts) -> Bool { @columns().any(each => texts.conflict(each)) }

// Each flank, with the point where it meets the word.
fn Setting.edges(self) -> [(Flank, Point); 2] { [(@before, @own_start()), (@after, @own_end())] }

fn Setting.is_agreed(self, texts: Texts) -> Bool {
  @own.all(column => texts.agree(column) or column.is_tied())
}

// Whether B has all the word's letters, and none of B's word is left over or in a gap.
fn Setting.is_whole(self, texts: Texts) -> Bool {
  @is_agreed(texts) and @edges().all(((beside, edge)) => {
    texts.b.is_word_edge(edge.b) or beside.columns.all(column => texts.agree(column))
  })
}

// Whether B has a gap that may hide the word. If gaps overlap and nothing conflicts, the letters
// between them may also agree by chance.
fn Setting.may_be_hidden(self, texts: Texts) -> Bool {
  if @own.any(each => not (texts.conflict(each) or texts.agree(each) or each.is_tied())) {
    return true
  }

  (start, end) = (@start(), @end())
  gaps_overlap = @columns()
      .any(column => not texts.agree(column) and texts.b.is_lost(column.start.b))
    or (texts.b.is_lost(start.b - 1) and not texts.a.is_lost(start.a - 1))
    or (texts.b.is_lost(end.b) and not texts.a.is_lost(end.a))
  gaps_overlap and not @has_conflict(texts)
}

// B's words that may be in the word's place, the likeliest first. A gap that's far too long may
// have taken all of the counterpart, and those of the next words too.
fn Setting.candidates(self, b: Layers) -> List<Word> {
  (start, end) = (@start(), @end())
  (first, last) = (@own_start().b, @own_end().b)
  facing = if first < last {
    b.words_between(first, last)
  } else {
    b.words_between(first - 1, last + 1)
  }

  var found = facing.filter(word => word.start.visible == first and word.end.visible == last)
  if not @before.has_gap {
    at = start.b + @word.start.visible - start.a
    found.extend(b.words_between(at, at + 1))
  }

  if not @after.has_gap {
    at = end.b - (end.a - @word.end.visible)
    found.extend(b.words_between(at - 1, at))
  }

  found + facing
}

fn has_reading(b: Layers, start: Size, end: Size) -> Bool {
  start < end or layers.supplied_at(b.supplied, start).any(each => each.is_whole_word)
}

// For each of B's supplied letters that a sign of A's is tied to, the index of that sign.
type Ties = Map<Size, Size>

fn Setting.has_all_ties_of(self, other: Word, ties: Ties) -> Bool {
  for index in other.start.supplied..other.end.supplied {
    if ties.get(index) is some(at) and not (@start().a <= at < @end().a) { return false }
  }

  true
}

// Whether a flank is a deleted or added gap that B doesn't record at `at`.
fn Flank.needs_no_reading(self, texts: Texts, at: Size) -> Bool {
  @columns.all(column => {
    column.step is :only_b
      or recording.has_none_beside(texts.a.slots[column.start.a].correction, texts.b.text, at)
  })
}

// B's whole word in the word's place, if it's one letter away and leaves a gap what it needs.
fn Setting.counterpart(self, texts: Texts, ties: Ties) -> Word? {
  (start, end) = (@start().b, @end().b)
  has_conflict = @has_conflict(texts)
  for other in @candidates(texts.b.text) {
    if other.start.visible < start or end < other.end.visible { continue }
    if not @has_all_ties_of(other, ties) { continue }

    // If everything fits, the word is in its place already, give or take the odd letter.
    shift = (other.start.visible - @own_start().b).abs() + (other.end.visible - @own_end().b).abs()
    if shift > 1 and not has_conflict { continue }

    (first, last) = (other.start.visible, other.end.visible)
    leaves_reading = (@before.has_gap
        and (has_reading(texts.b.text, start, first) or @before.needs_no_reading(texts, first)))
      or (@after.has_gap
        and (has_reading(texts.b.text, last, end) or @after.needs_no_reading(texts, last)))
    if leaves_reading and is_legible(texts.b, other) and are_close(texts, @word, other) {
      return other
    }
  }

  none
}

// Whether the word is all there in `other`, which only goes on into a gap. If `has_to_fit`, that
// gap has to fit too, unless the word may itself go on past the end of a line.
fn Setting.gap_takes_rest(self, texts: Texts, other: Word, has_to_fit: Bool) -> Bool {
  (start, end) = (@own_start().b, @own_end().b)
  if not @is_agreed(texts) or end <= other.start.visible or other.end.visible <= start {
    return false
  }

  for at in start + 1..end {
    if texts.b.text.visible[at].before is :space { return false }
  }

  @edges().all(((beside, edge)) => {
    may_go_on = texts.a.text.visible.get(edge.a)?.before == :line
    fits = not has_to_fit or may_go_on or not beside.columns.any(each => texts.conflict(each))
    texts.b.is_word_edge(edge.b) or (beside.has_gap and fits)
  })
}

// Aligns two words as they would be with no gap beside them.
fn apart_from_gaps(texts: Texts, a: Word, b: Word) -> List<Column> {
  columns = compared_alone(texts, extent_of(a), extent_of(b), slot => slot.away_from_gaps())
  columns.map(column => Column { ..column, is_apart: true })
}

// The columns with the word set apart, or none if they stay as they are.
fn set_apart(
  texts: Texts,
  word: Word,
  columns: [Column],
  ties: Ties,
  has_to_fit: Bool,
) -> List<Column>? {
  setting = setting_of(texts, word, columns)
  is_apart = setting.own.any(column => column.is_apart)
  if is_apart or setting.is_whole(texts) or setting.may_be_hidden(texts) { return none }

  other = try setting.counterpart(texts, ties)
  if setting.gap_takes_rest(texts, other, has_to_fit) { return none }

  (start, end) = (setting.start(), setting.end())
  columns[..index_of(columns, start)]
    + texts.between(start, Point { a: word.start.visible, b: other.start.visible })
    + apart_from_gaps(texts, word, other)
    + texts.between(Point { a: word.end.visible, b: other.end.visible }, end)
    + columns[index_of(columns, end)..]
}

// Whether a column is in the flank of a word: one that's a gap, or else one that faces nothing.
fn is_in_flank(texts: Texts, column: Column, is_gap: Bool) -> Bool {
  if column.step is :only_b { return true }

  texts.a.is_lost(column.start.a) == is_gap and (is_gap or column.step is :only_a)
}

// Goes over the words that are beside A's gaps.
fn sweep(texts: Texts, columns: [Column], has_to_fit: Bool) -> List<Column> {
  var done = List<Column>(), rest = columns, ties = Ties()
  for column in columns {
    if column.supplied_by_b() is some(index) { ties[index] = column.start.a }
  }

  for word in texts.a.text.words {
    (start, end) = (word.start.visible, word.end.visible)
    (gap_before, gap_after) = (texts.a.is_lost(start - 1), texts.a.is_lost(end))
    if not (gap_before or gap_after) or not is_legible(texts.a, word) { continue }

    var reached = rest.partition_point(column => column.start.a < end)
    while rest.get(reached) is some(next) and is_in_flank(texts, next, gap_after) { reached += 1 }
    done.extend(rest[..reached])
    rest = rest[reached..]

    var first = done.partition_point(column => column.end().a <= start)
    while done.get(first - 1) is some(last) and is_in_flank(texts, last, gap_before) { first -= 1 }
    if set_apart(texts, word, done[first..], ties, has_to_fit) is some(better) {
      done.truncate(first)
      done.extend(better)
    }
  }

  done.extend(rest)
  done
}

// Whether a gap fits with a word's odd letter can only be told once the word at its other end has
// been set apart, so that's left for a second round.
pub fn parted(texts: Texts, take columns: List<Column>) -> List<Column> {
  if not any_lost(texts.a.slots) and not any_lost(texts.b.slots) { return columns }

  var found = columns
  for has_to_fit in [false, true] {
    found = alignment.mirrored(sweep(texts, found, has_to_fit))
    found = alignment.mirrored(sweep(texts.mirrored(), found, has_to_fit))
    found = filling.filled(texts, found)
  }

  found
}
