// Turns a transcription's signs into slots, which hold all that aligning needs to know of them.
import ../layers { Correction, Layers, Loss, Sign, Spelled, Visible }

// What comes just before a sign, which says how likely it is that text was left out there. A
// lone line begins in a long stretch without spaces, where the other scholar has no break.
pub type Boundary = word_start | expansion | mid_word | lone_line

// A visible sign, in a form that's quick to compare. Equal signs have equal ids.
pub data Slot {
  id: Int,
  loss: Loss?,
  boundary: Boundary,
  touches_gap: Bool,
  nearby_gaps: u8 = 0,  // It has a bit for each sign nearby, which is set if that one is lost.
  correction: Correction,
  is_unspaced: Bool = false,  // It's in a long stretch without spaces.
  is_carried: Bool = false,  // It begins a line there, after a hyphen that carries a word over.
  is_optional: Bool = false,  // It costs nothing to leave out.
  spelling: Int = 0,  // If it starts a word, this is the id of that word as it's spelled out.
}

pub fn Slot.is_lost(self) -> Bool { @loss is not none }

pub fn Slot.is_corrected(self) -> Bool { @correction != Correction {} }

pub fn Slot.starts_word(self) -> Bool { @boundary is :word_start }

pub fn Slot.away_from_gaps(self) -> Slot { Slot { ..self, touches_gap: false, nearby_gaps: 0 } }

pub fn any_lost(all: [Slot]) -> Bool { all.any(slot => slot.is_lost()) }

pub fn same_signs(a: [Slot], b: [Slot]) -> Bool {
  a.size == b.size and every i in 0..a.size { a[i].id == b[i].id }
}

// Equal keys get equal ids, and a new key gets a new one.
pub fn id_in<K: Key + Copy>(edit ids: Map<K, Int>, key: K) -> Int {
  from key

  next_id = ids.size
  ids.get_or_insert(key, next_id)
}

// Beside a gap, this many letters may agree with the other scholar's by chance.
pub const chance_overlap = 4

fn of_signs(signs: [Visible], edit ids: Map<Sign, Int>) -> List<Slot> {
  var found = List<Slot>()
  for each in signs {
    id = id_in(edit ids, each.sign)
    boundary: Boundary = if each.before is :joined { :mid_word } else { :word_start }
    loss = each.sign.loss()
    touches_gap = loss is not none or found.last()?.loss is not none
    found.push(Slot { id, loss, boundary, touches_gap, correction: each.correction })
  }

  for at in 0..found.size {
    if not found[at].is_lost() { continue }

    for bit in 0..2 * chance_overlap {
      if edit found.get(at + chance_overlap - bit) is some(slot) {
        slot.nearby_gaps |= u8(1 << bit)
      }
    }
  }

  found
}

pub fn of_text(
  text: Layers,
  edit ids: Map<Sign, Int>,
  edit spellings: Map<Text, Int>,
) -> List<Slot> {
  var found = of_signs(text.visible, edit ids)
  for each in text.supplied {
    if edit found.get(each.at) is some(slot) and slot.boundary is :mid_word {
      slot.boundary = :expansion
    }
  }

  for word in text.words {
    if word.start.visible == word.end.visible { continue }

    found[word.start.visible].spelling = id_in(edit spellings, text.spelled_out(word))
  }

  found
}

// Makes slots of supplied letters as if they were written.
pub fn of_spelled(
  letters: [Spelled],
  edit ids: Map<Sign, Int>,
  edit spellings: Map<List<Int>, Int>,
) -> List<Slot> {
  signs =
    letters.map(each => Visible { sign: each.sign, before: each.before, correction: Correction {} })
  var found = of_signs(signs, edit ids), end = found.size
  for at in reverse 0..found.size {
    found[at].is_optional = letters[at].is_optional
    if at == 0 or found[at].starts_word() {
      found[at].spelling = id_in(edit spellings, found[at..end].map(slot => slot.id))
      end = at
    } else if letters[at].is_supplied != letters[at - 1].is_supplied {
      found[at].boundary = :expansion
    }
  }

  found
}
