// Says what the two scholars disagree about in one pairing. It may be several things at once.
import ./classify/abbreviation
import ./classify/correction
import ./classify/damage
import ./classify/facings { Facing, facings_of }
import ./classify/finding { Finding, is_misreading_or_damage }
import ./classify/letters
import ./classify/runs { Run }
import ./classify/sites { Site }
import ./classify/spacing
import ./layers { Sign }
import ./pairings { Pairing, Reading }

fn signs(reading: Reading) -> List<Sign> { reading.visible().map(each => each.sign) }

fn letters_and_damage(pairing: Pairing, facings: [Facing]) -> List<Finding> {
  claim if facings.all(facing => facing.agrees()) { result.is_empty() }

  if facings.all(facing => facing.agrees()) { return [] }

  var found = List<Finding>()
  for Run { start, end, .. } in runs.of_pairing(pairing, facings) {
    run = facings[start..end]
    mirrored = run.map(facing => facing.mirrored())
    if letters.in_run(run, mirrored) is some(finding) { found.push(finding) }
    if damage.in_run(run, mirrored) is some(finding) { found.push(finding) }
  }

  found
}

// What's found of the letters, the damage and the abbreviation.
fn findings_about_text(pairing: Pairing, facings: [Facing], legible: [Site]) -> List<Finding> {
  if pairing.a.spelled_out() == pairing.b.spelled_out() { return [] }
  if signs(pairing.a) == signs(pairing.b) { return abbreviation.for_same_signs(pairing) }
  if pairing.is_spelled_alike() { return [abbreviation.for_same_spelling(pairing)] }

  found = letters_and_damage(pairing, facings)
    + abbreviation.for_different_signs(pairing, facings, legible)

  // An omission is about its supplied words only if it's about no letters or gap.
  if found.is_empty() and pairing.is_omission() {
    abbreviation.for_omission(pairing)
  } else {
    found
  }
}

// Each finding is given once, however often the pairing shows it.
pub fn findings(pairing: Pairing) -> List<Finding> {
  // If both see the same signs, nothing that they supply makes it a misreading or damage.
  claim if pairing.a.visible().map(each => each.sign)
      == pairing.b.visible().map(each => each.sign) {
    every finding in result { not is_misreading_or_damage(finding.kind) }
  }

  // Nor is it if they spell out the same words, or if every sign faces its like.
  claim if pairing.is_spelled_alike() or pairing.columns_agree() {
    every finding in result { not is_misreading_or_damage(finding.kind) }
  }

  facings = facings_of(pairing)
  legible = sites.legible(pairing, facings)
  found = findings_about_text(pairing, facings, legible)
    + correction.findings(pairing, facings, legible)
    + spacing.findings(pairing, facings, legible)
  Set.of(found).keys()
}
