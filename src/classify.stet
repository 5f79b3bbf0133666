// Says what the two scholars disagree about in one pairing. It may be several things at once.
import ./align/alignment { Step }
import ./classify/facings { Facing, facings_of, is_in_unrecorded_word, is_lost }
import ./classify/finding { Finding, Kind, is_misreading_or_damage, quoted }
import ./classify/sites { Site }
import ./classify/spacing
import ./distance { is_one_away }
import ./layers { Correction, Sign, Supplied }
import ./pairings { Pairing, Reading }

// One scholar's side of a run of columns whose signs differ.
data RunSide {
  has_signs: Bool = false,
  has_gap: Bool = false,
  gap_is_too_long: Bool = false,
  overflows_gap: Bool = false,
  disputed_letters: Text = "",  // those that no gap accounts for
}

fn side_of_a(run: [Facing]) -> RunSide {
  faces_gap = run.any(facing => is_lost(facing.b))
  read_gaps = Set.of(run.filter(facing => facing.is_read()).filter_map(each => each.gap_start()))
  var side = RunSide { has_signs: run.any(facing => facing.supplied is not none) }
  for facing in run {
    sign = facing.a?.sign else continue
    other = facing.b?.sign
    gap_is_read = facing.gap_start() is some(start) and read_gaps.has(start)
    if facing.is_unrecorded and not faces_gap and not gap_is_read { continue }

    side.has_signs = true
    match sign {
      :lost(_, _) => {
        side.has_gap = true
        if not facing.is_read() and sign.loss() == :certain { side.gap_is_too_long = true }
      }
      :letter(_) if other is some(:lost(_, _)) => {}
      :letter(_) if other is none and faces_gap => side.overflows_gap = true
      :letter(letter) => side.disputed_letters.add(letter)
    }
  }

  side
}

fn RunSide.fits(self) -> Bool { not @gap_is_too_long and not @overflows_gap }

fn RunSide.view_of_damage(self) -> Text {
  if @gap_is_too_long { return "leaves a longer gap" }
  if @overflows_gap { return "reads more than fits" }

  if @has_gap { "leaves a gap" } else if @has_signs { "reads letters" } else { "has nothing" }
}

fn findings_in_run(run: [Facing]) -> List<Finding> {
  a = side_of_a(run)
  b = side_of_a(run.map(facing => facing.mirrored()))
  var found = List<Finding>()
  if not a.disputed_letters.is_empty() or not b.disputed_letters.is_empty() {
    found.push(Finding {
      kind: :letters,
      a: "reads {quoted(a.disputed_letters)}",
      b: "reads {quoted(b.disputed_letters)}",
    })
  }

  if a.has_gap or b.has_gap {
    kind: Kind = if a.fits() and b.fits() { :damage_compatible } else { :damage_conflict }
    found.push(Finding { kind, a: a.view_of_damage(), b: b.view_of_damage() })
  }

  found
}

// A range of a pairing's facings.
data Run { start: Size, end: Size, is_misreading: Bool }

fn is_mid_syllable(pairing: Pairing, facing: Facing) -> Bool {
  at = facing.column.start
  pairing.a.text.is_mid_syllable(at.a) or pairing.b.text.is_mid_syllable(at.b)
}

// A misreading takes in the rest of its syllables, since a vowel sign alone is hard to read.
fn Run.widen(edit self, pairing: Pairing, facings: [Facing]) {
  while is_plain(facings.get(@start - 1)) and is_mid_syllable(pairing, facings[@start]) {
    @start -= 1
  }

  while is_plain(facings.get(@end)) and is_mid_syllable(pairing, facings[@end]) { @end += 1 }
}

// Whether both scholars read the same letter.
fn is_plain(facing: Facing?) -> Bool {
  facing is some(each) and each.agrees() and not each.has_gap()
}

fn runs_of(pairing: Pairing, facings: [Facing]) -> List<Run> {
  var runs = List<Run>(), end = 0
  for chunk in facings.chunks_by(facing => facing.agrees() or facing.is_spelled_alike()) {
    end += chunk.size
    if chunk[0].agrees() or chunk[0].is_spelled_alike() { continue }

    is_misreading =
      not chunk.any(facing => facing.has_gap()) and not chunk.all(facing => facing.is_unrecorded)
    var run = Run { start: end - chunk.size, end, is_misreading }
    if is_misreading { run.widen(pairing, facings) }
    if is_misreading
        and edit runs.last() is some(last)
        and last.is_misreading
        and last.end >= run.start {
      last.end = run.end
    } else {
      runs.push(run)
    }
  }

  runs
}

fn signs(reading: Reading) -> List<Sign> { reading.visible().map(each => each.sign) }

fn supplies(expansions: [Text]) -> Text { "supplies {quoted(expansions.join("…"))}" }

// Leaves out the expansions that the other scholar shares, if they can be paired.
fn unshared(own: [Text], other: [Text]) -> List<Text> {
  var kept = List<Text>()
  for i, expansion in own {
    if own.size != other.size or expansion != other[i] { kept.push(expansion) }
  }

  kept
}

fn expansion_finding(a: [Text], b: [Text]) -> Finding {
  if a == b {
    return Finding { kind: :abbreviation, a: supplies(a), b: "supplies it elsewhere" }
  }

  Finding { kind: :abbreviation, a: supplies(unshared(a, b)), b: supplies(unshared(b, a)) }
}

// Supplied letters with no visible sign between them. Equal `site`s are the same place in the word.
data Placed { letters: Text, site: Int }

fn expansions_at(site: Int, supplied: [Supplied]) -> List<Placed> {
  layers.expansions(supplied).map(letters => Placed { letters, site })
}

fn findings_about_expansions(a: [Placed], b: [Placed]) -> List<Finding> {
  claim every finding in result { finding.kind is :abbreviation }

  if a == b { return [] }

  (of_a, of_b) = (a.map(each => each.letters), b.map(each => each.letters))
  var found: List<Finding> = [expansion_finding(of_a, of_b)]

  // That doesn't quote the expansions that both have, which may still be in different places.
  if of_a != of_b and a.size == b.size {
    var moved = List<Text>()
    for i, own in a {
      if own.letters == b[i].letters and own.site != b[i].site { moved.push(own.letters) }
    }

    if not moved.is_empty() { found.push(expansion_finding(moved, moved)) }
  }

  found
}

// Both arrive at the same letters, but not at how many of them the scribe wrote.
fn extent_finding(supplied_by_a: Size, supplied_by_b: Size) -> Finding {
  match (supplied_by_a - supplied_by_b).sign() {
    1 => Finding { kind: :abbreviation, a: "supplies letters", b: "sees them written" }
    -1 => Finding { kind: :abbreviation, a: "sees letters written", b: "supplies them" }
    else => Finding { kind: :abbreviation, a: "supplies some letters", b: "supplies others" }
  }
}

// How many supplied letters the other scholar sees written, in columns of this step.
fn count_seen_written(facings: [Facing], step: Step) -> Size {
  facings.count(each => each.is_spelled_alike() and each.column.step == step)
}

// Nor can anybody expand what they left out, so the expansions of omitted words aren't compared.
fn findings_for_different_signs(
  pairing: Pairing,
  facings: [Facing],
  legible: [Site],
) -> List<Finding> {
  claim if facings.all(facing => facing.agrees()) {
    every finding in result { finding.kind is :abbreviation }
  }

  var found = List<Finding>()
  if not facings.all(facing => facing.agrees()) {
    for run in runs_of(pairing, facings) {
      found.append(findings_in_run(facings[run.start..run.end]))
    }
  }

  written_a = count_seen_written(facings, :only_b)
  written_b = count_seen_written(facings, :only_a)
  if written_a + written_b > 0 { found.push(extent_finding(written_a, written_b)) }
  if pairing.is_omission() { return found }

  var a = List<Placed>(), b = List<Placed>()
  for i, site in legible {
    a.append(expansions_at(i, site.a.supplied))
    b.append(expansions_at(i, site.b.supplied))
  }

  found + findings_about_expansions(a, b)
}

// The words or pieces that are wholly supplied, apart from those that are a matter of correction.
fn omitted_expansions(own: Reading, other: Reading) -> List<Text> {
  layers.expansions(
    own.supplied().filter(
      each => (each.is_whole_word or own.visible().is_empty())
        and not is_in_unrecorded_word(each, other)
    )
  )
}

fn findings_for_omitted_expansions(pairing: Pairing) -> List<Finding> {
  claim every finding in result { finding.kind is :abbreviation }

  a = omitted_expansions(pairing.a, pairing.b)
  b = omitted_expansions(pairing.b, pairing.a)
  if a == b { [] } else { [expansion_finding(a, b)] }
}

// With the same signs, a place in the word is known by how many come before it.
fn expansions_by_offset(reading: Reading) -> List<Placed> {
  runs = reading.supplied().chunks_by(each => each.at)
  runs.flat_map(run => expansions_at(run[0].at - reading.start(), run))
}

fn findings_about_text(pairing: Pairing, facings: [Facing], legible: [Site]) -> List<Finding> {
  a = pairing.a.spelled_out()
  b = pairing.b.spelled_out()
  if a == b { return [] }
  if signs(pairing.a) == signs(pairing.b) {
    if pairing.is_omission() { return findings_for_omitted_expansions(pairing) }

    return findings_about_expansions(
      expansions_by_offset(pairing.a),
      expansions_by_offset(pairing.b),
    )
  }

  if pairing.is_spelled_alike() {
    return [extent_finding(pairing.a.supplied().size, pairing.b.supplied().size)]
  }

  // An omission is about its supplied words only if it's about no letters or gap.
  found = findings_for_different_signs(pairing, facings, legible)
  if found.is_empty() and pairing.is_omission() {
    findings_for_omitted_expansions(pairing)
  } else {
    found
  }
}

fn marks(correction: Correction?) -> Text {
  Correction { deletions, additions } = correction else return "has nothing"
  match (deletions, additions) {
    (0, 0) => "marks no correction"
    (1, 0) => "marks a deletion"
    (0, 1) => "marks an addition"
    (1, 1) => "marks a deleted addition"
    else => "marks {deletions.with_noun("deletion", "deletions")} and {additions.with_noun("addition", "additions")}"
  }
}

fn first_correction(reading: Reading) -> Correction? {
  reading.visible().first()?.correction else reading.supplied().first()?.correction
}

// Each word that's wholly supplied, as its letters and the correction of the first.
fn supplied_words(reading: Reading) -> List<(List<Text>, Correction)> {
  var found = List<(List<Text>, Correction)>()
  for each in reading.supplied() {
    if each.starts_whole_word() { found.push(([], each.correction)) }
    if each.is_whole_word and edit found.last() is some(last) { last.0.push(each.letter) }
  }

  found
}

// If the other scholar only supplies a word, it's compared with its like among the written ones.
fn facing_correction(own: Reading, other: Reading) -> Correction? {
  if not own.visible().is_empty()
      and supplied_words(other).first() is some((word, _))
      and supplied_words(own).first_where(each => is_one_away(each.0, word)) is some(like) {
    return like.1
  }

  first_correction(own)
}

fn unrecorded_corrections(own: Reading, other: Reading) -> List<Correction> {
  own.supplied().filter(each => is_in_unrecorded_word(each, other)).map(each => each.correction)
}

// Pairs the wholly supplied words at a site: letter by letter if they're the same, or else in
// order.
fn corrections_at(site: Site) -> List<(Correction?, Correction?)> {
  is_same = layers.same_letters(site.a.supplied, site.b.supplied)
  a = site.a.supplied.filter(each => is_same or each.starts_whole_word())
  b = site.b.supplied.filter(each => is_same or each.starts_whole_word())
  var compared = List<(Correction?, Correction?)>()
  if a.size != b.size { return compared }

  for i, own in a {
    if own.is_whole_word and b[i].is_whole_word { compared.push((own.correction, b[i].correction)) }
  }

  compared
}

// The corrections of a written letter and of the wholly supplied word that has it too.
fn corrections_of_tie(facing: Facing, pairing: Pairing) -> (Correction?, Correction?)? {
  if not facing.is_spelled_alike() { return none }

  is_written_by_a = facing.column.step is :only_a
  own = (if is_written_by_a { pairing.b } else { pairing.a }).supplied()[try facing.supplied]
  if not own.is_whole_word { return none }

  if is_written_by_a {
    (facing.a?.correction, own.correction)
  } else {
    (own.correction, facing.b?.correction)
  }
}

// The scribe only corrected what's visible, so supplied letters count only if they're a whole word.
fn corrections_of_supplied_words(
  pairing: Pairing,
  facings: [Facing],
  legible: [Site],
) -> List<(Correction?, Correction?)> {
  var compared = List<(Correction?, Correction?)>()
  if [pairing.a, pairing.b].all(side => side.supplied().all(each => not each.is_whole_word)) {
    return compared
  }

  if pairing.is_omission() {
    for own in unrecorded_corrections(pairing.a, pairing.b) { compared.push((own, none)) }
    for own in unrecorded_corrections(pairing.b, pairing.a) { compared.push((none, own)) }
  } else if pairing.is_spelled_alike() {
    of_b = pairing.b.corrections()
    for i, own in pairing.a.corrections() {
      if own is not none and of_b[i] is not none { compared.push((own, of_b[i])) }
    }
  } else if pairing.a.visible().is_empty() or pairing.b.visible().is_empty() {
    compared.push(
      (facing_correction(pairing.a, pairing.b), facing_correction(pairing.b, pairing.a))
    )
  } else {
    compared.append(facings.filter_map(facing => corrections_of_tie(facing, pairing)))
    compared.append(legible.flat_map(site => corrections_at(site)))
  }

  compared
}

// Pairs the correction of each of A's gaps with those of B's wholly supplied words that it faces.
fn corrections_in_gaps(facings: [Facing], b: Reading) -> List<(Correction?, Correction?)> {
  var compared = List<(Correction?, Correction?)>()
  for facing in facings {
    own = facing.a else continue
    if not is_lost(own) or facing.agrees() { continue }

    for at in facing.column.start.b..=facing.column.end().b {
      for each in layers.supplied_at(b.supplied(), at) {
        if each.starts_whole_word() { compared.push((own.correction, each.correction)) }
      }
    }
  }

  compared
}

fn findings_about_corrections(
  pairing: Pairing,
  facings: [Facing],
  legible: [Site],
) -> List<Finding> {
  claim every finding in result { finding.kind is :correction }

  var compared = List<(Correction?, Correction?)>()
  for facing in facings {
    if facing.is_unrecorded or (facing.a is not none and facing.b is not none) {
      compared.push((facing.a?.correction, facing.b?.correction))
    }
  }

  compared.append(corrections_of_supplied_words(pairing, facings, legible))
  if facings.any(facing => facing.has_gap()) {
    compared.append(corrections_in_gaps(facings, pairing.b))
    mirrored = facings.map(facing => facing.mirrored())
    for (b, a) in corrections_in_gaps(mirrored, pairing.a) { compared.push((a, b)) }
  }

  compared.dedup()
  compared.retain(((a, b)) => a != b)
  compared.map(((a, b)) => Finding { kind: :correction, a: marks(a), b: marks(b) })
}

// Each finding is given once, however often the pairing shows it.
pub fn findings(pairing: Pairing) -> List<Finding> {
  // If both see the same signs, nothing that they supply makes it a misreading or damage.
  claim if pairing.a.visible().map(each => each.sign)
      == pairing.b.visible().map(each => each.sign) {
    every finding in result { not is_misreading_or_damage(finding.kind) }
  }

  // Nor is it if they spell out the same words, or if every sign faces its like.
  claim if pairing.is_spelled_alike() or pairing.columns_agree() {
    every finding in result { not is_misreading_or_damage(finding.kind) }
  }

  facings = facings_of(pairing)
  legible = sites.legible(pairing, facings)
  found = findings_about_text(pairing, facings, legible)
    + findings_about_corrections(pairing, facings, legible)
    + spacing.findings(pairing, facings, legible)
  Set.of(found).keys()
}
