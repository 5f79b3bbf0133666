// What faces what in a pairing, column by column. Every kind of disagreement is judged from this.
import ../align/alignment { Column }
import ../align/recording
import ../layers { Supplied, Visible }
import ../pairings { Pairing, Reading }
import ../span { Span }

// The signs that face each other in a column.
pub data Facing {
  a: Visible?,
  b: Visible?,
  column: Column,
  is_unrecorded: Bool,  // It has one sign, in a correction that the other scholar doesn't record.
  // It has one sign, which faces this one of the other reading's supplied letters.
  supplied: Size?,
}

pub fn Facing.mirrored(self) -> Facing {
  Facing { ..self, a: @b, b: @a, column: @column.mirrored() }
}

pub fn Facing.agrees(self) -> Bool { @a?.sign == @b?.sign }

pub fn is_lost(visible: Visible?) -> Bool { visible?.sign is some(:lost(_, _)) }

pub fn Facing.has_gap(self) -> Bool { is_lost(@a) or is_lost(@b) }

// Whether one scholar sees a letter written that the other supplies.
pub fn Facing.is_spelled_alike(self) -> Bool { @supplied is not none and not @has_gap() }

// Whether A's sign has anything to face, if only a word that's wholly supplied.
pub fn Facing.is_read(self) -> Bool { @b is not none or @supplied is not none }

// Where A's gap begins, if A has one here.
pub fn Facing.gap_start(self) -> Int? {
  :lost(_, place) = try @a?.sign else return none
  @column.start.a - place
}

// A gap of unknown length faces all that's read while its own side stands still.
fn facing_sign(reading: Reading, at: Size, advances: Bool) -> Visible? {
  next = try reading.text.visible.get(at)
  if advances or next.sign.loss() == :unbounded { next } else { none }
}

// The index among the other reading's supplied letters of the one that a lone sign is tied to.
pub fn tied_letter(column: Column, pairing: Pairing) -> Size? {
  other = if column.step is :only_a { pairing.b } else { pairing.a }
  index = (try column.supplied) - other.first_supplied()
  if 0 <= index < other.supplied().size { index } else { none }
}

fn is_unrecorded_by(other: Reading, own: Visible, column: Column) -> Bool {
  start = other.first_supplied()
  in_view = Span { start, end: start + other.supplied().size }
  recording.is_unrecorded(own, column, other.text, in_view)
}

// Whether a supplied letter is in deleted or added words that the other scholar omits.
pub fn is_in_unrecorded_word(own: Supplied, other: Reading) -> Bool {
  other.words.is_empty() and recording.is_in_unrecorded_word(own, other.text, other.start())
}

pub fn facings_of(pairing: Pairing) -> List<Facing> {
  claim if pairing.columns_agree() {
    every facing in result { facing.agrees() }
  }

  pairing.columns.map(column => {
    a = facing_sign(pairing.a, column.start.a, column.step is not :only_b)
    b = facing_sign(pairing.b, column.start.b, column.step is not :only_a)
    is_unrecorded = match (a, b) {
      (some(own), none) => is_unrecorded_by(pairing.b, own, column)
      (none, some(own)) => is_unrecorded_by(pairing.a, own, column)
      else => false
    }

    Facing { a, b, column, is_unrecorded, supplied: tied_letter(column, pairing) }
  })
}
