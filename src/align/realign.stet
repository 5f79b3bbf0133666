// The cheapest alignment knows only the visible signs. These are the tools for going over a
// disputed part of it again, with what the editors supplied in view.
import ../layers { Layers, Position, Spelled, Supplied }
import ./alignment { Column, Point, Step, end_of }
import ./budget { Budget }
import ./pieces
import ./slots { Slot, any_lost }

pub data Side { text: read Layers, slots: [Slot] }

pub fn Side.is_word_edge(self, at: Size) -> Bool { @slots.get(at)?.starts_word() != false }

pub fn Side.is_lost(self, at: Int) -> Bool { @slots.get(at)?.is_lost() == true }

// Whether the sign at `at` is in one correction with the sign before it.
pub fn Side.correction_runs_on(self, at: Size) -> Bool {
  @slots.get(at - 1)?.correction == @slots.get(at)?.correction
    and not @text.correction_starts.has(at)
}

pub data Texts { a: Side, b: Side, budget: Budget }

pub fn Texts.mirrored(self) -> Texts { Texts { ..self, a: @b, b: @a } }

pub fn Texts.agree(self, column: Column) -> Bool { column.agrees(@a.slots, @b.slots) }

pub fn Texts.conflict(self, column: Column) -> Bool { column.is_conflict(@a.slots, @b.slots) }

// Aligns the visible signs between two points, as if there were no others.
pub fn Texts.between(self, start: Point, end: Point) -> List<Column> {
  pieces.columns_from(start, @a.slots[start.a..end.a], @b.slots[start.b..end.b], @budget)
}

// One scholar's part of a region.
pub data Extent { start: Position, end: Position }

pub fn point_at(a: Position, b: Position) -> Point { Point { a: a.visible, b: b.visible } }

// Some columns in a row, with the supplied letters that belong among them.
pub data Region { columns: [Column], a: Extent, b: Extent }

pub fn Side.slots_in(self, within: Extent) -> [Slot] {
  @slots[within.start.visible..within.end.visible]
}

pub fn Side.has_gap(self, within: Extent) -> Bool { any_lost(@slots_in(within)) }

// It lies between the supplied letters that are `behind` and `ahead` of it, if there are any.
fn extent(text: Layers, start: Size, end: Size, behind: Size?, ahead: Size?) -> Extent {
  first = behind.map(index => index + 1) else text.supplied.partition_point(each => each.at < start)
  last = ahead else text.supplied.partition_point(each => each.at <= end)
  Extent {
    start: Position { visible: start, supplied: first },
    end: Position { visible: end, supplied: last },
  }
}

// The nearest tie in one direction from a column, while the steps stay the same. That's while the
// scholar who supplied the letter stands still.
fn nearest_tie(all: [Column], from: Int, direction: Int, step: Step) -> Size? {
  var at = from
  while all.get(at) is some(column) and column.step == step {
    if column.is_tied() { return column.supplied }
    at += direction
  }

  none
}

pub fn Texts.region(self, all: [Column], start: Size, end: Size) -> Region {
  first = all[start].start
  last = all[end - 1].end()
  ties_a = (nearest_tie(all, start - 1, -1, :only_b), nearest_tie(all, end, 1, :only_b))
  ties_b = (nearest_tie(all, start - 1, -1, :only_a), nearest_tie(all, end, 1, :only_a))
  Region {
    columns: all[start..end],
    a: extent(@a.text, first.a, last.a, ties_a.0, ties_a.1),
    b: extent(@b.text, first.b, last.b, ties_b.0, ties_b.1),
  }
}

// A region takes in this many agreeing columns at each end, since some may agree by chance.
const margin = 8

fn is_settled(column: Column) -> Bool { column.is_tied() or column.is_apart }

// The columns that begin these, up to the first that's settled already.
fn unsettled(columns: [Column]) -> [Column] {
  columns[..columns.find_where(is_settled) else columns.size]
}

// How many columns lie before the next dispute, if their signs only repeat a few. They'd agree just
// as well a repetition further on, so they don't part two disputes.
fn Texts.count_repeating(self, columns: [Column]) -> Size? {
  size = try columns.find_where(each => not @agree(each))
  if size == 0 or columns[..=size].any(is_settled) { return none }

  slots = @a.slots[columns[0].start.a..][..size]
  repeats = any period in 1..=min(2 * margin, size / 2) {
    every at in period..size { slots[at].id == slots[at - period].id }
  }

  if repeats { size } else { none }
}

// Replaces the columns of each disputed region by those that `revise` gives, if it gives any. No
// region reaches past a settled column.
pub fn Texts.revised(
  self,
  columns: [Column],
  spans_repeats: Bool,
  revise: fn(Region) -> List<Column>?,
) -> List<Column> {
  var done = List<Column>(), at = 0
  while columns[at..].find_where(each => not @agree(each) and not is_settled(each)) is some(ahead) {
    var last = at + ahead
    start = last - unsettled(columns[at..last].last_items(margin).reversed()).size
    loop {
      nearby = unsettled(columns[last + 1..].first_items(2 * margin + 1))
      var next = nearby.find_last_where(each => not @agree(each))
      if next is none and spans_repeats { next = @count_repeating(columns[last + 1..]) }
      last += 1 + (next else break)
    }

    end = last + 1 + unsettled(columns[last + 1..].first_items(margin)).size
    done.extend(columns[at..start])
    match revise(@region(columns, start, end)) {
      some(better) => done.extend(better)
      none => done.extend(columns[start..end])
    }

    at = end
  }

  done.extend(columns[at..])
  done
}

// Supplied letters that belong together, after so many visible signs. `start` and `end` index them.
pub data Supply { at: Size, start: Size, end: Size, letters: Text }

// Divides the letters that are supplied in an extent wherever `starts_anew` holds of an index.
pub fn supplies(text: Layers, within: Extent, starts_anew: fn(Size) -> Bool) -> List<Supply> {
  var found = List<Supply>()
  for index in within.start.supplied..within.end.supplied {
    Supplied { letter, at, .. } = text.supplied[index]
    if edit found.last() is some(last) and last.at == at and not starts_anew(index) {
      last.end += 1
      last.letters.add(letter)
    } else {
      found.push(Supply { at, start: index, end: index + 1, letters: letter })
    }
  }

  found
}

fn count_copies(letters: Str, all: [Supply], first: Size, last: Size) -> Size {
  start = all.partition_point(each => each.at < first)
  all[start..all.partition_point(each => each.at <= last)].count(each => each.letters == letters)
}

// Whether A supplies these letters more often than B does at the same place.
pub fn is_unshared(own: Supply, of_a: [Supply], of_b: [Supply], columns: [Column]) -> Bool {
  end = end_of(columns)
  first = columns.get(columns.partition_point(column => column.start.a < own.at))?.start else end
  last = columns.get(columns.partition_point(column => column.end().a <= own.at))?.start else end
  count_copies(own.letters, of_a, own.at, own.at) > count_copies(own.letters, of_b, first.b, last.b)
}

// Turns an alignment of spelled letters into one of the visible signs, which begins at `start`. A
// sign that faces a supplied letter is alone there, and is tied to it if `ties` holds of its index.
pub fn visible_columns(
  start: Point,
  path: [Column],
  a: [Spelled],
  b: [Spelled],
  ties: fn(Size) -> Bool,
) -> List<Column> {
  var columns = List<Column>()
  for index, each in path {
    letter_a = a[each.start.a..each.end().a].first()
    letter_b = b[each.start.b..each.end().b].first()
    (step, facing): (Step, read Spelled?) = match (letter_a?.is_supplied, letter_b?.is_supplied) {
      (some(false), some(false)) => (:both, none)
      (some(false), _) => (:only_a, letter_b)
      (_, some(false)) => (:only_b, letter_a)
      else => continue
    }

    supplied = if ties(index) { facing?.start.supplied } else { none }
    columns.push(Column { start: columns.last()?.end() else start, step, supplied })
  }

  columns
}

// Two alignments of the same signs part and meet again. Wherever the proposed one has a column in
// between that `is_wanted`, `choose` decides, and elsewhere the columns stay as they were.
pub fn merged_where(
  before: [Column],
  proposed: [Column],
  choose: fn([Column], [Column]) -> List<Column>,
  is_wanted: fn(Column) -> Bool,
) -> List<Column> {
  var done = List<Column>(), kept = before, offered = proposed, passed = 0, end = 0
  while offered.get(end) is some(column) {
    end += 1
    point = column.end()
    while kept.get(passed) is some(each) and each.start.is_before(point) { passed += 1 }

    is_mid_tie = column.is_tied() and offered.get(end)?.is_tied() == true
    if is_mid_tie or kept[passed - 1].end() != point { continue }

    if offered[..end].any(is_wanted) {
      done.append(choose(kept[..passed], offered[..end]))
    } else {
      done.extend(kept[..passed])
    }

    (kept, offered) = (kept[passed..], offered[end..])
    (passed, end) = (0, 0)
  }

  done
}

// Only what ties a sign to a supplied letter is on offer.
pub fn merged(
  before: [Column],
  proposed: [Column],
  choose: fn([Column], [Column]) -> List<Column>,
) -> List<Column> {
  merged_where(before, proposed, choose, column => column.is_tied())
}
