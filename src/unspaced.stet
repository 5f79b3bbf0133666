// Without spaces, a word may be a whole book. This says where to divide such words, so that each
// run of letters in dispute is a place of its own.
import ./align/alignment { Column, Point }
import ./align/slots { Slot, id_in }
import ./layers { Break, Carry, Layers, Position, Sign }

// A stretch with no more letters than this is one place, like any word.
const longest_word = 40

// A syllable counts as one.
fn count_letters(text: Layers, start: Size, end: Size) -> Size {
  var count = 0
  for at in start..end {
    if is_letter(text, at) and not text.is_mid_syllable(at) { count += 1 }
  }

  count
}

// A break is recognized in the other text by this many signs on either side of it.
const context = 4

// The signs before a break and those after it, each with which of the two they are.
fn contexts(text: Layers, at: Size) -> [(Bool, List<Sign>); 2] {
  [
    (false, text.visible[..at].last_items(context).map(each => each.sign)),
    (true, text.visible[at..].first_items(context).map(each => each.sign)),
  ]
}

// The signs that begin a line in a long stretch without spaces, where the other text has no break.
// Nothing should be lined up with such a break.
fn lone_line_starts(own: Layers, other: Layers) -> List<Size> {
  var starts = List<Size>(), start = 0
  for end in 1..=own.visible.size {
    if own.visible.get(end)?.before is some(:joined | :line) { continue }

    if count_letters(own, start, end) > longest_word {
      for at in start + 1..end {
        if own.visible[at].before is :line { starts.push(at) }
      }
    }

    start = end
  }

  if starts.is_empty() { return starts }

  var breaks = Set<(Bool, List<Sign>)>()
  for i, each in other.visible {
    if each.before is not :joined { breaks.extend(contexts(other, i)) }
  }

  starts.filter(at => not contexts(own, at).any(each => breaks.has(each)))
}

// Marks the slots of `own` that begin lone lines, and those in a long stretch between other breaks.
pub fn mark(edit slots: [Slot], own: Layers, other: Layers) {
  for at in lone_line_starts(own, other) { slots[at].boundary = :lone_line }

  var start = 0
  for end in 1..=slots.size {
    if slots.get(end)?.starts_word() == false { continue }

    if count_letters(own, start, end) > longest_word {
      for edit slot in slots[start..end] { slot.is_unspaced = true }
    }

    start = end
  }
}

// Marks the lines that are carried over in a long stretch, so that each can be judged as a word.
pub fn mark_carried(edit slots: [Slot], text: Layers, edit spellings: Map<Text, Int>) {
  for i, Carry { at, .. } in text.carries {
    edit slot = slots.get(at.visible) else continue
    if not slot.is_unspaced or slot.boundary is not :mid_word { continue }

    word = text.words[text.words.partition_point(each => each.end.visible <= at.visible)]
    var end = word.end.position()
    if text.carries.get(i + 1) is some(next) and next.at.count() < end.count() { end = next.at }
    line = text.spelled_between(at, end)
    letters = line.filter_map(each => if each.sign is :letter(letter) { letter } else { none })
    slot.spelling = id_in(edit spellings, letters.join(""))
    slot.is_carried = true
  }
}

// Both texts, and how they line up.
data Aligned { a: read Layers, b: read Layers, columns: [Column] }

fn break_at(text: Layers, at: Size) -> Break { text.visible.get(at)?.before else :line }

// Whether a word goes on at a sign with no break of any kind.
fn is_unbroken(text: Layers, at: Size) -> Bool {
  next = text.carries.get(text.carries.partition_point(each => each.at.visible < at))
  break_at(text, at) is :joined and next?.at.visible != at
}

fn is_letter(text: Layers, at: Int) -> Bool { text.visible.get(at)?.sign is some(:letter(_)) }

fn is_in_gap(text: Layers, at: Size) -> Bool {
  text.visible.get(at)?.sign is some(:lost(_, place)) and place > 0
}

fn Aligned.point(self, column: Size) -> Point {
  @columns.get(column)?.start else Point { a: @a.visible.size, b: @b.visible.size }
}

fn Aligned.both_break(self, at: Point) -> Bool {
  break_at(@a, at.a) is not :joined and break_at(@b, at.b) is not :joined
}

fn Aligned.is_in_gap(self, at: Point) -> Bool { is_in_gap(@a, at.a) or is_in_gap(@b, at.b) }

// Whether a point is inside something that's in dispute as a whole, if any of it is.
fn Aligned.is_in_unit(self, at: Point) -> Bool {
  @is_in_gap(at) or @a.is_mid_syllable(at.a) or @b.is_mid_syllable(at.b)
}

// The columns that follow a space in either text, or a break in both, and then the end.
fn Aligned.stretch_starts(self) -> List<Size> {
  var starts = List<Size>(), last = Point { a: 0, b: 0 }
  for index, Column { start, step, .. } in @columns {
    // A space that has been counted isn't counted again after the other scholar's extra letters.
    if @both_break(start)
        or (step is not :only_b and start.a != last.a and break_at(@a, start.a) is :space)
        or (step is not :only_a and start.b != last.b and break_at(@b, start.b) is :space) {
      starts.push(index)
      last = start
    }
  }

  starts + [@columns.size]
}

fn Aligned.is_long(self, start: Size, end: Size) -> Bool {
  if end - start <= longest_word { return false }

  (first, last) = (@point(start), @point(end))
  max(count_letters(@a, first.a, last.a), count_letters(@b, first.b, last.b)) > longest_word
}

// Whether only one scholar has a space before a column, between two letters of each.
fn Aligned.is_spacing(self, index: Size) -> Bool {
  column = @columns.get(index) else return false
  Point { a, b } = column.start

  // The other scholar may lack one letter after it.
  @columns[index..].first_items(2).any(each => each.step is :both)
    and not @both_break(column.start)
    and [0, 1].all(back => is_letter(@a, a - back) and is_letter(@b, b - back))
}

// For each column, whether its signs or their corrections differ. A spacing takes in the letters on
// both sides of it, and a gap or a syllable is in dispute as a whole.
fn Aligned.disputed(self, starts: [Size]) -> List<Bool> {
  var found = @columns.map(column => {
    if column.step is not :both { return true }

    (a, b) = (@a.visible[column.start.a], @b.visible[column.start.b])
    a.sign != b.sign or a.correction != b.correction
  })

  for start in starts {
    if @is_spacing(start) {
      last = @columns[..start].find_last_where(each => each.step is :both) else 0
      found[last..=start].fill(true)
    }
  }

  for at in 1..found.size {
    if found[at - 1] and @is_in_unit(@point(at)) { found[at] = true }
  }

  for at in reverse 1..found.size {
    if found[at] and @is_in_unit(@point(at)) { found[at - 1] = true }
  }

  found
}

// The positions before and after the letters that are supplied at one place, and not yet cut off.
fn around_supplied(text: Layers, at: Size, cuts: [Position]) -> (Position, Position) {
  first = max(text.supplied.partition_point(each => each.at < at), cuts.last()?.supplied else 0)
  end = text.supplied.partition_point(each => each.at <= at)
  (Position { visible: at, supplied: first }, Position { visible: at, supplied: end })
}

// The letters from one visible sign to another, with those that are supplied at both ends.
fn spelling(text: Layers, start: Size, end: Size) -> List<Sign> {
  (first, last) = (around_supplied(text, start, []).0, around_supplied(text, end, []).1)
  text.spelled_between(first, last).map(each => each.sign)
}

// Whether A supplies letters just before a point that B supplies just after it, and the two spell
// the same thing, as in (a)aa and aa(a).
fn is_in_moved_expansion(a: Layers, b: Layers, at: Point) -> Bool {
  behind = a.supplied.get(a.supplied.partition_point(each => each.at < at.a) - 1) else return false
  ahead = b.supplied.get(b.supplied.partition_point(each => each.at <= at.b)) else return false
  (start_b, end_a) = (at.b - (at.a - behind.at), at.a + (ahead.at - at.b))
  start_b >= 0
    and end_a <= a.visible.size
    and end_a - behind.at <= longest_word
    and layers.supplied_at(a.supplied, behind.at).size
      > layers.supplied_at(b.supplied, start_b).size
    and a.visible[behind.at..end_a].map(each => each.sign)
      == b.visible[start_b..ahead.at].map(each => each.sign)
    and spelling(a, behind.at, end_a) == spelling(b, start_b, ahead.at)
}

// Whether a line break gets a spot of its own, if nothing beside it is in dispute.
fn Aligned.has_layout(self, at: Point) -> Bool {
  not (is_unbroken(@a, at.a) and is_unbroken(@b, at.b))
    and (@both_break(at)
      or not (is_in_moved_expansion(@a, @b, at)
        or is_in_moved_expansion(@b, @a, Point { a: at.b, b: at.a })))
}

// Where each text's words are cut, and the columns that are inside a run, whatever line begins
// there.
pub data Division { a: List<Position> = [], b: List<Position> = [], joined: Set<Size> = Set() }

// What's known of the column on one side of a point.
data Beside { is_long: Bool, is_disputed: Bool }

// Cuts off a run, an expansion or a line break, which gets a spot of its own for its layout.
// Expansions that differ stay with a run that they adjoin, and a short stretch is left whole.
fn Division.cut(edit self, aligned: Aligned, column: Size, left: Beside, right: Beside) {
  at = aligned.point(column)
  both_break = aligned.both_break(at)
  if left.is_disputed and right.is_disputed {
    if not both_break { @joined.add(column) }
    return
  }

  (before_a, after_a) = around_supplied(aligned.a, at.a, @a)
  (before_b, after_b) = around_supplied(aligned.b, at.b, @b)
  supplied_a = aligned.a.supplied[before_a.supplied..after_a.supplied]
  supplied_b = aligned.b.supplied[before_b.supplied..after_b.supplied]
  is_plain = supplied_a.size + supplied_b.size == 0 and not aligned.has_layout(at)
  if aligned.is_in_gap(at) or (is_plain and not left.is_disputed and not right.is_disputed) {
    return
  }

  differ = not layers.same_letters(supplied_a, supplied_b)
  for (beside, in_a, in_b) in [(left, before_a, before_b), (right, after_a, after_b)] {
    if (beside.is_long or not both_break) and not (differ and beside.is_disputed) {
      @a.push(in_a)
      @b.push(in_b)
    }
  }
}

pub fn division(a: Layers, b: Layers, columns: [Column]) -> Division {
  aligned = Aligned { a, b, columns }
  starts = aligned.stretch_starts()
  var is_long = List.filled(columns.size, false), found = Division {}
  for i in 1..starts.size {
    if aligned.is_long(starts[i - 1], starts[i]) { is_long[starts[i - 1]..starts[i]].fill(true) }
  }

  if not is_long.has(true) { return found }

  is_disputed = aligned.disputed(starts)
  var left = Beside { is_long: false, is_disputed: false }
  for at in 0..=columns.size {
    right = Beside { is_long: is_long.get(at) == true, is_disputed: is_disputed.get(at) == true }
    if left.is_long or right.is_long { found.cut(aligned, at, left, right) }
    left = right
  }

  found
}
