// Says what the two scholars disagree about in one passage. It may be several things at once.
import ./align { Column }
import ./layers { Sign, Supplied, Visible }
import ./passages { Passage, Reading }

pub table Kind      | label: Str {
  letters           | "letters"
  abbreviation      | "abbreviation"
  damage_compatible | "damage-compatible"
  damage_conflict   | "damage-conflict"
}

// What each scholar does, as in `reads "u"`. It leaves out the rest of the word, so that one habit
// gives equal findings wherever it shows.
pub data Finding { kind: Kind, a: Text, b: Text }

// The signs that face each other in a column.
data Facing { a: Visible?, b: Visible?, column: Column }

// A gap of unknown length faces all that's read while its own side stands still.
fn facing_sign(reading: Reading, at: Size, advances: Bool) -> Visible? {
  next = try reading.text.visible.get(at)
  if advances or next.sign.loss() == :unbounded { next } else { none }
}

fn facings_of(passage: Passage) -> List<Facing> {
  passage.columns.map(column => Facing {
    a: facing_sign(passage.a, column.start.a, column.step is not :only_b),
    b: facing_sign(passage.b, column.start.b, column.step is not :only_a),
    column,
  })
}

fn Facing.agrees(self) -> Bool { @a?.sign == @b?.sign }

fn is_lost(visible: Visible?) -> Bool { visible?.sign is some(:lost(_, _)) }

fn quoted(letters: Str) -> Text {
  if letters.is_empty() { "nothing" } else { "\"{letters}\"" }
}

// One scholar's side of a run, which is a stretch of columns whose signs differ.
data RunSide {
  has_signs: Bool = false,
  has_gap: Bool = false,
  gap_is_too_long: Bool = false,
  overflows_gap: Bool = false,
  disputed_letters: Text = "",  // those that no gap accounts for
}

// Each pair is the scholar's own sign, and the other's.
fn run_side(pairs: [(Sign?, Sign?)]) -> RunSide {
  faces_gap = pairs.any(((_, other)) => other is some(:lost(_, _)))
  var side = RunSide {}
  for (own, other) in pairs {
    sign = own else continue
    side.has_signs = true
    match sign {
      :lost(_, _) => {
        side.has_gap = true
        if other is none and sign.loss() == :certain { side.gap_is_too_long = true }
      }
      :letter(_) if other is some(:lost(_, _)) => {}
      :letter(_) if other is none and faces_gap => side.overflows_gap = true
      :letter(letter) => side.disputed_letters.add(letter)
    }
  }

  side
}

fn RunSide.fits(self) -> Bool { not @gap_is_too_long and not @overflows_gap }

fn RunSide.view_of_damage(self) -> Text {
  if @gap_is_too_long { return "leaves a longer gap" }
  if @overflows_gap { return "reads more than fits" }

  if @has_gap { "leaves a gap" } else if @has_signs { "reads letters" } else { "has nothing" }
}

fn findings_in_run(run: [Facing]) -> List<Finding> {
  a = run_side(run.map(facing => (facing.a?.sign, facing.b?.sign)))
  b = run_side(run.map(facing => (facing.b?.sign, facing.a?.sign)))
  var found = List<Finding>()
  if not a.disputed_letters.is_empty() or not b.disputed_letters.is_empty() {
    found.push(Finding {
      kind: :letters,
      a: "reads {quoted(a.disputed_letters)}",
      b: "reads {quoted(b.disputed_letters)}",
    })
  }

  if a.has_gap or b.has_gap {
    kind: Kind = if a.fits() and b.fits() { :damage_compatible } else { :damage_conflict }
    found.push(Finding { kind, a: a.view_of_damage(), b: b.view_of_damage() })
  }

  found
}

fn signs(reading: Reading) -> List<Sign> { reading.visible().map(each => each.sign) }

// The visible and the supplied letters together, each with whether it was supplied.
fn spelled_out(reading: Reading) -> List<(Sign, Bool)> {
  first = reading.words.first() else return []
  var all = List<(Int, Sign, Bool)>()
  for each in reading.supplied() { all.push((each.at, :letter(each.letter), true)) }
  for at, each in reading.visible() { all.push((first.start.visible + at, each.sign, false)) }
  all.sorted_by(((at, _, _)) => at).map(((_, sign, is_supplied)) => (sign, is_supplied))
}

fn supplies(expansions: [Text]) -> Text { "supplies {quoted(expansions.join("…"))}" }

// Leaves out the expansions that the other scholar shares, if they can be paired.
fn unshared(own: [Text], other: [Text]) -> List<Text> {
  var kept = List<Text>()
  for i, expansion in own {
    if own.size != other.size or expansion != other[i] { kept.push(expansion) }
  }

  kept
}

fn expansion_finding(a: [Text], b: [Text]) -> Finding {
  if a == b {
    return Finding { kind: :abbreviation, a: supplies(a), b: "supplies it elsewhere" }
  }

  Finding { kind: :abbreviation, a: supplies(unshared(a, b)), b: supplies(unshared(b, a)) }
}

// Both arrive at the same words, but not at how much of them the scribe wrote.
fn extent_finding(passage: Passage) -> Finding {
  match (passage.a.supplied().size - passage.b.supplied().size).sign() {
    1 => Finding { kind: :abbreviation, a: "supplies letters", b: "sees them written" }
    -1 => Finding { kind: :abbreviation, a: "sees letters written", b: "supplies them" }
    else => Finding { kind: :abbreviation, a: "supplies some letters", b: "supplies others" }
  }
}

fn expansions_outside(damaged: Set<Size>, supplied: [Supplied]) -> List<Text> {
  layers.expansions(supplied.filter(each => not damaged.has(each.at)))
}

// Nobody can expand what they couldn't read or left out, so those expansions aren't compared.
fn findings_for_different_signs(passage: Passage, facings: [Facing]) -> List<Finding> {
  var found = List<Finding>(), damaged_a = Set<Size>(), damaged_b = Set<Size>()
  for run in facings.split_where(facing => facing.agrees()) {
    found.append(findings_in_run(run))
    for facing in run.filter(each => is_lost(each.a) or is_lost(each.b)) {
      damaged_a.extend([facing.column.start.a, facing.column.end().a])
      damaged_b.extend([facing.column.start.b, facing.column.end().b])
    }
  }

  a = expansions_outside(damaged_a, passage.a.supplied())
  b = expansions_outside(damaged_b, passage.b.supplied())
  is_omission = passage.a.words.is_empty() or passage.b.words.is_empty()
  if a != b and not is_omission { found.push(expansion_finding(a, b)) }
  found
}

fn findings_about_text(passage: Passage, facings: [Facing]) -> List<Finding> {
  a = spelled_out(passage.a)
  b = spelled_out(passage.b)
  if a == b { return [] }
  if signs(passage.a) == signs(passage.b) {
    expansions_a = layers.expansions(passage.a.supplied())
    expansions_b = layers.expansions(passage.b.supplied())
    return [expansion_finding(expansions_a, expansions_b)]
  }

  if a.map(((sign, _)) => sign) == b.map(((sign, _)) => sign) { return [extent_finding(passage)] }

  findings_for_different_signs(passage, facings)
}

pub fn findings(passage: Passage) -> List<Finding> {
  findings_about_text(passage, facings_of(passage))
}
