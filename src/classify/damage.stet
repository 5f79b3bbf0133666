// Says whether the gaps in a run of signs that differ fit what faces them.
import ./facings { Facing, is_lost }
import ./finding { Finding, Kind }

// One scholar's side of a run.
data RunSide {
  has_signs: Bool = false,
  has_gap: Bool = false,
  gap_is_too_long: Bool = false,
  overflows_gap: Bool = false,
}

fn side_of_a(run: [Facing]) -> RunSide {
  faces_gap = run.any(facing => is_lost(facing.b))
  read_gaps = Set.of(run.filter(facing => facing.is_read()).filter_map(each => each.gap_start()))
  var side = RunSide { has_signs: run.any(facing => facing.supplied is not none) }
  for facing in run {
    sign = facing.a?.sign else continue

    // An unrecorded correction needs no reading, but a gap that has one in part still has to fit
    // it.
    gap_is_read = facing.gap_start() is some(start) and read_gaps.has(start)
    if facing.is_unrecorded and not faces_gap and not gap_is_read { continue }

    side.has_signs = true
    if sign is :lost(_, _) {
      side.has_gap = true
      if not facing.is_read() and sign.loss() == :certain { side.gap_is_too_long = true }
    } else if facing.b is none and faces_gap {
      side.overflows_gap = true
    }
  }

  side
}

fn RunSide.fits(self) -> Bool { not @gap_is_too_long and not @overflows_gap }

fn RunSide.view(self) -> Text {
  if @gap_is_too_long { return "leaves a longer gap" }
  if @overflows_gap { return "reads more than fits" }

  if @has_gap { "leaves a gap" } else if @has_signs { "reads letters" } else { "has nothing" }
}

// `mirrored` is the same run, if the scholars changed places.
pub fn in_run(run: [Facing], mirrored: [Facing]) -> Finding? {
  if not run.any(facing => facing.has_gap()) { return none }

  (a, b) = (side_of_a(run), side_of_a(mirrored))
  if not a.has_gap and not b.has_gap { return none }

  kind: Kind = if a.fits() and b.fits() { :damage_compatible } else { :damage_conflict }
  Finding { kind, a: a.view(), b: b.view() }
}
