// Names the letters that are misread or omitted in a run of signs that differ.
import ./facings { Facing, is_lost }
import ./finding { Finding, quoted }

// A's letters that neither a gap nor an unrecorded correction accounts for.
fn disputed_of_a(run: [Facing]) -> Text {
  faces_gap = run.any(facing => is_lost(facing.b))
  var found = ""
  for facing in run {
    some(:letter(letter)) = facing.a?.sign else continue
    is_excused = if facing.b is none {
      faces_gap or facing.is_unrecorded
    } else {
      is_lost(facing.b)
    }

    if not is_excused { found.add(letter) }
  }

  found
}

// `mirrored` is the same run, if the scholars changed places.
pub fn in_run(run: [Facing], mirrored: [Facing]) -> Finding? {
  (a, b) = (disputed_of_a(run), disputed_of_a(mirrored))
  if a.is_empty() and b.is_empty() { return none }

  Finding { kind: :letters, a: "reads {quoted(a)}", b: "reads {quoted(b)}" }
}
