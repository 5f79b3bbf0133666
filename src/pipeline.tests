// Takes two transcriptions as far through the program as a test needs, with no files.
import ./collate { Collation, Disagreement }
import ./layers
import ./sheet { Sheet }

pub fn collation_of(a: Str, b: Str) -> Collation {
  collate.collation(layers.separate(a), layers.separate(b))
}

pub fn disagreements_of(a: Str, b: Str) -> List<Disagreement> {
  collate.disagreements(collation_of(a, b).verdicts)
}

pub fn sheet_of(a: Str, b: Str) -> Sheet { Sheet(collation_of(a, b)) }
