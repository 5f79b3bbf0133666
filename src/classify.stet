// Says what the two scholars disagree about in one pairing. It may be several things at once.
import ./classify/abbreviation
import ./classify/damage
import ./classify/facings { Facing, facings_of, is_in_unrecorded_word, is_lost }
import ./classify/finding { Finding, is_misreading_or_damage }
import ./classify/letters
import ./classify/runs { Run }
import ./classify/sites { Site }
import ./classify/spacing
import ./distance { is_one_away }
import ./layers { Correction, Sign }
import ./pairings { Pairing, Reading }

fn signs(reading: Reading) -> List<Sign> { reading.visible().map(each => each.sign) }

fn letters_and_damage(pairing: Pairing, facings: [Facing]) -> List<Finding> {
  claim if facings.all(facing => facing.agrees()) { result.is_empty() }

  if facings.all(facing => facing.agrees()) { return [] }

  var found = List<Finding>()
  for Run { start, end, .. } in runs.of_pairing(pairing, facings) {
    run = facings[start..end]
    mirrored = run.map(facing => facing.mirrored())
    if letters.in_run(run, mirrored) is some(finding) { found.push(finding) }
    if damage.in_run(run, mirrored) is some(finding) { found.push(finding) }
  }

  found
}

// What's found of the letters, the damage and the abbreviation.
fn findings_about_text(pairing: Pairing, facings: [Facing], legible: [Site]) -> List<Finding> {
  if pairing.a.spelled_out() == pairing.b.spelled_out() { return [] }
  if signs(pairing.a) == signs(pairing.b) { return abbreviation.for_same_signs(pairing) }
  if pairing.is_spelled_alike() { return [abbreviation.for_same_spelling(pairing)] }

  found = letters_and_damage(pairing, facings)
    + abbreviation.for_different_signs(pairing, facings, legible)

  // An omission is about its supplied words only if it's about no letters or gap.
  if found.is_empty() and pairing.is_omission() {
    abbreviation.for_omission(pairing)
  } else {
    found
  }
}

fn marks(correction: Correction?) -> Text {
  Correction { deletions, additions } = correction else return "has nothing"
  match (deletions, additions) {
    (0, 0) => "marks no correction"
    (1, 0) => "marks a deletion"
    (0, 1) => "marks an addition"
    (1, 1) => "marks a deleted addition"
    else => "marks {deletions.with_noun("deletion", "deletions")} and {additions.with_noun("addition", "additions")}"
  }
}

fn first_correction(reading: Reading) -> Correction? {
  reading.visible().first()?.correction else reading.supplied().first()?.correction
}

// Each word that's wholly supplied, as its letters and the correction of the first.
fn supplied_words(reading: Reading) -> List<(List<Text>, Correction)> {
  var found = List<(List<Text>, Correction)>()
  for each in reading.supplied() {
    if each.starts_whole_word() { found.push(([], each.correction)) }
    if each.is_whole_word and edit found.last() is some(last) { last.0.push(each.letter) }
  }

  found
}

// If the other scholar only supplies a word, it's compared with its like among the written ones.
fn facing_correction(own: Reading, other: Reading) -> Correction? {
  if not own.visible().is_empty()
      and supplied_words(other).first() is some((word, _))
      and supplied_words(own).first_where(each => is_one_away(each.0, word)) is some(like) {
    return like.1
  }

  first_correction(own)
}

fn unrecorded_corrections(own: Reading, other: Reading) -> List<Correction> {
  own.supplied().filter(each => is_in_unrecorded_word(each, other)).map(each => each.correction)
}

// Pairs the wholly supplied words at a site: letter by letter if they're the same, or else in
// order.
fn corrections_at(site: Site) -> List<(Correction?, Correction?)> {
  is_same = layers.same_letters(site.a.supplied, site.b.supplied)
  a = site.a.supplied.filter(each => is_same or each.starts_whole_word())
  b = site.b.supplied.filter(each => is_same or each.starts_whole_word())
  var compared = List<(Correction?, Correction?)>()
  if a.size != b.size { return compared }

  for i, own in a {
    if own.is_whole_word and b[i].is_whole_word { compared.push((own.correction, b[i].correction)) }
  }

  compared
}

// The corrections of a written letter and of the wholly supplied word that has it too.
fn corrections_of_tie(facing: Facing, pairing: Pairing) -> (Correction?, Correction?)? {
  if not facing.is_spelled_alike() { return none }

  is_written_by_a = facing.column.step is :only_a
  own = (if is_written_by_a { pairing.b } else { pairing.a }).supplied()[try facing.supplied]
  if not own.is_whole_word { return none }

  if is_written_by_a {
    (facing.a?.correction, own.correction)
  } else {
    (own.correction, facing.b?.correction)
  }
}

// The scribe only corrected what's visible, so supplied letters count only if they're a whole word.
fn corrections_of_supplied_words(
  pairing: Pairing,
  facings: [Facing],
  legible: [Site],
) -> List<(Correction?, Correction?)> {
  var compared = List<(Correction?, Correction?)>()
  if [pairing.a, pairing.b].all(side => side.supplied().all(each => not each.is_whole_word)) {
    return compared
  }

  if pairing.is_omission() {
    for own in unrecorded_corrections(pairing.a, pairing.b) { compared.push((own, none)) }
    for own in unrecorded_corrections(pairing.b, pairing.a) { compared.push((none, own)) }
  } else if pairing.is_spelled_alike() {
    of_b = pairing.b.corrections()
    for i, own in pairing.a.corrections() {
      if own is not none and of_b[i] is not none { compared.push((own, of_b[i])) }
    }
  } else if pairing.a.visible().is_empty() or pairing.b.visible().is_empty() {
    compared.push(
      (facing_correction(pairing.a, pairing.b), facing_correction(pairing.b, pairing.a))
    )
  } else {
    compared.append(facings.filter_map(facing => corrections_of_tie(facing, pairing)))
    compared.append(legible.flat_map(site => corrections_at(site)))
  }

  compared
}

// Pairs the correction of each of A's gaps with those of B's wholly supplied words that it faces.
fn corrections_in_gaps(facings: [Facing], b: Reading) -> List<(Correction?, Correction?)> {
  var compared = List<(Correction?, Correction?)>()
  for facing in facings {
    own = facing.a else continue
    if not is_lost(own) or facing.agrees() { continue }

    for at in facing.column.start.b..=facing.column.end().b {
      for each in layers.supplied_at(b.supplied(), at) {
        if each.starts_whole_word() { compared.push((own.correction, each.correction)) }
      }
    }
  }

  compared
}

fn findings_about_corrections(
  pairing: Pairing,
  facings: [Facing],
  legible: [Site],
) -> List<Finding> {
  claim every finding in result { finding.kind is :correction }

  var compared = List<(Correction?, Correction?)>()
  for facing in facings {
    if facing.is_unrecorded or (facing.a is not none and facing.b is not none) {
      compared.push((facing.a?.correction, facing.b?.correction))
    }
  }

  compared.append(corrections_of_supplied_words(pairing, facings, legible))
  if facings.any(facing => facing.has_gap()) {
    compared.append(corrections_in_gaps(facings, pairing.b))
    mirrored = facings.map(facing => facing.mirrored())
    for (b, a) in corrections_in_gaps(mirrored, pairing.a) { compared.push((a, b)) }
  }

  compared.dedup()
  compared.retain(((a, b)) => a != b)
  compared.map(((a, b)) => Finding { kind: :correction, a: marks(a), b: marks(b) })
}

// Each finding is given once, however often the pairing shows it.
pub fn findings(pairing: Pairing) -> List<Finding> {
  // If both see the same signs, nothing that they supply makes it a misreading or damage.
  claim if pairing.a.visible().map(each => each.sign)
      == pairing.b.visible().map(each => each.sign) {
    every finding in result { not is_misreading_or_damage(finding.kind) }
  }

  // Nor is it if they spell out the same words, or if every sign faces its like.
  claim if pairing.is_spelled_alike() or pairing.columns_agree() {
    every finding in result { not is_misreading_or_damage(finding.kind) }
  }

  facings = facings_of(pairing)
  legible = sites.legible(pairing, facings)
  found = findings_about_text(pairing, facings, legible)
    + findings_about_corrections(pairing, facings, legible)
    + spacing.findings(pairing, facings, legible)
  Set.of(found).keys()
}
