// Finds the runs of signs that differ in a pairing. Each is judged for its letters and its gaps.
import ../pairings { Pairing }
import ./facings { Facing }

// A range of a pairing's facings.
pub data Run { start: Size, end: Size, is_misreading: Bool }

fn is_mid_syllable(pairing: Pairing, facing: Facing) -> Bool {
  at = facing.column.start
  pairing.a.text.is_mid_syllable(at.a) or pairing.b.text.is_mid_syllable(at.b)
}

// Whether both scholars read the same letter.
fn is_plain(facing: Facing?) -> Bool {
  facing is some(each) and each.agrees() and not each.has_gap()
}

// A misreading takes in the rest of its syllables, since a vowel sign alone is hard to read.
fn Run.widen(edit self, pairing: Pairing, facings: [Facing]) {
  while is_plain(facings.get(@start - 1)) and is_mid_syllable(pairing, facings[@start]) {
    @start -= 1
  }

  while is_plain(facings.get(@end)) and is_mid_syllable(pairing, facings[@end]) { @end += 1 }
}

pub fn of_pairing(pairing: Pairing, facings: [Facing]) -> List<Run> {
  var runs = List<Run>(), end = 0
  for chunk in facings.chunks_by(facing => facing.agrees() or facing.is_spelled_alike()) {
    end += chunk.size
    if chunk[0].agrees() or chunk[0].is_spelled_alike() { continue }

    is_misreading =
      not chunk.any(facing => facing.has_gap()) and not chunk.all(facing => facing.is_unrecorded)
    var run = Run { start: end - chunk.size, end, is_misreading }
    if is_misreading { run.widen(pairing, facings) }
    if is_misreading
        and edit runs.last() is some(last)
        and last.is_misreading
        and last.end >= run.start {
      last.end = run.end
    } else {
      runs.push(run)
    }
  }

  runs
}
