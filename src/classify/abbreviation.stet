// Says how the scholars differ in what they supply, or in how much of a word they see written.
import ../align/alignment { Step }
import ../layers { Supplied }
import ../pairings { Pairing, Reading }
import ./facings { Facing, is_in_unrecorded_word }
import ./finding { Finding, quoted }
import ./sites { Site }

fn supplies(expansions: [Text]) -> Text { "supplies {quoted(expansions.join("…"))}" }

// Leaves out the expansions that the other scholar shares, if they can be paired.
fn unshared(own: [Text], other: [Text]) -> List<Text> {
  var kept = List<Text>()
  for i, expansion in own {
    if own.size != other.size or expansion != other[i] { kept.push(expansion) }
  }

  kept
}

fn expansion_finding(a: [Text], b: [Text]) -> Finding {
  if a == b {
    return Finding { kind: :abbreviation, a: supplies(a), b: "supplies it elsewhere" }
  }

  Finding { kind: :abbreviation, a: supplies(unshared(a, b)), b: supplies(unshared(b, a)) }
}

// Supplied letters with no visible sign between them. Equal `site`s are the same place in the word.
data Placed { letters: Text, site: Int }

fn expansions_at(site: Int, supplied: [Supplied]) -> List<Placed> {
  layers.expansions(supplied).map(letters => Placed { letters, site })
}

fn findings_about_expansions(a: [Placed], b: [Placed]) -> List<Finding> {
  claim every finding in result { finding.kind is :abbreviation }

  if a == b { return [] }

  (of_a, of_b) = (a.map(each => each.letters), b.map(each => each.letters))
  var found: List<Finding> = [expansion_finding(of_a, of_b)]

  // That doesn't quote the expansions that both have, which may still be in different places.
  if of_a != of_b and a.size == b.size {
    var moved = List<Text>()
    for i, own in a {
      if own.letters == b[i].letters and own.site != b[i].site { moved.push(own.letters) }
    }

    if not moved.is_empty() { found.push(expansion_finding(moved, moved)) }
  }

  found
}

// Both arrive at the same letters, but not at how many of them the scribe wrote.
fn extent_finding(supplied_by_a: Size, supplied_by_b: Size) -> Finding {
  match (supplied_by_a - supplied_by_b).sign() {
    1 => Finding { kind: :abbreviation, a: "supplies letters", b: "sees them written" }
    -1 => Finding { kind: :abbreviation, a: "sees letters written", b: "supplies them" }
    else => Finding { kind: :abbreviation, a: "supplies some letters", b: "supplies others" }
  }
}

// How many supplied letters the other scholar sees written, in columns of this step.
fn count_seen_written(facings: [Facing], step: Step) -> Size {
  facings.count(each => each.is_spelled_alike() and each.column.step == step)
}

// The words or pieces that are wholly supplied, apart from those that are a matter of correction.
fn omitted_expansions(own: Reading, other: Reading) -> List<Text> {
  layers.expansions(
    own.supplied().filter(
      each => (each.is_whole_word or own.visible().is_empty())
        and not is_in_unrecorded_word(each, other)
    )
  )
}

pub fn for_omission(pairing: Pairing) -> List<Finding> {
  claim every finding in result { finding.kind is :abbreviation }

  a = omitted_expansions(pairing.a, pairing.b)
  b = omitted_expansions(pairing.b, pairing.a)
  if a == b { [] } else { [expansion_finding(a, b)] }
}

// With the same signs, a place in the word is known by how many come before it.
fn expansions_by_offset(reading: Reading) -> List<Placed> {
  runs = reading.supplied().chunks_by(each => each.at)
  runs.flat_map(run => expansions_at(run[0].at - reading.start(), run))
}

pub fn for_same_signs(pairing: Pairing) -> List<Finding> {
  claim every finding in result { finding.kind is :abbreviation }

  if pairing.is_omission() { return for_omission(pairing) }

  findings_about_expansions(expansions_by_offset(pairing.a), expansions_by_offset(pairing.b))
}

pub fn for_same_spelling(pairing: Pairing) -> Finding {
  extent_finding(pairing.a.supplied().size, pairing.b.supplied().size)
}

pub fn for_different_signs(pairing: Pairing, facings: [Facing], legible: [Site]) -> List<Finding> {
  claim every finding in result { finding.kind is :abbreviation }

  var found = List<Finding>()
  written_a = count_seen_written(facings, :only_b)
  written_b = count_seen_written(facings, :only_a)
  if written_a + written_b > 0 { found.push(extent_finding(written_a, written_b)) }

  // Nobody can expand what they left out, so the expansions of omitted words aren't compared.
  if pairing.is_omission() { return found }

  var a = List<Placed>(), b = List<Placed>()
  for i, site in legible {
    a.append(expansions_at(i, site.a.supplied))
    b.append(expansions_at(i, site.b.supplied))
  }

  found + findings_about_expansions(a, b)
}
