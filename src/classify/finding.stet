// The kinds of disagreement, and what is said of one.

pub table Kind      | label: Str {
  letters           | "letters"
  abbreviation      | "abbreviation"
  damage_compatible | "damage-compatible"
  damage_conflict   | "damage-conflict"
  correction        | "correction"
  spacing           | "spacing"
}

// Whether a kind says that the scholars see different things on the page.
pub spec fn is_misreading_or_damage(kind: Kind) -> Bool {
  kind is :letters | :damage_compatible | :damage_conflict
}

// What each scholar does, as in `reads "u"`. It leaves out the rest of the word, so that one habit
// gives equal findings wherever it shows.
pub data Finding { kind: Kind, a: Text, b: Text }

pub fn quoted(letters: Str) -> Text {
  if letters.is_empty() { "nothing" } else { "\"{letters}\"" }
}
