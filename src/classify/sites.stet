// Pairs what the two scholars supply in a pairing by where it stands among the letters, so that
// expansions can be compared whatever else differs in their word.
import ../layers { Break, Layers, Supplied }
import ../pairings { Pairing, Reading }
import ./facings { Facing, tied_letter }

// What one scholar supplies at a site. Their visible signs from `start` to `end` face nothing.
pub data SiteSide { text: read Layers, start: Size, end: Size, supplied: List<Supplied> }

// What lies between two columns whose signs face something, if only a supplied letter.
pub data Site { a: SiteSide, b: SiteSide }

// Hands out one reading's supplied letters in order, leaving out those that are tied.
type SupplyCursor { text: read Layers, all: [Supplied], visible: Size, passed: Size = 0 }

fn cursor(reading: Reading) -> SupplyCursor {
  SupplyCursor { text: reading.text, all: reading.supplied(), visible: reading.start() }
}

fn SupplyCursor.side(self, end: Size, tied: Size?) -> SiteSide {
  last = tied else @all.partition_point(each => each.at <= end)
  SiteSide { text: @text, start: @visible, end, supplied: @all[@passed..last] }
}

fn of_pairing(pairing: Pairing) -> List<Site> {
  var found = List<Site>(), a = cursor(pairing.a), b = cursor(pairing.b)
  for column in pairing.columns {
    tied = tied_letter(column, pairing)
    if column.step is not :both and tied is none { continue }

    tied_a = if column.step is :only_b { tied } else { none }
    tied_b = if column.step is :only_a { tied } else { none }
    site = Site { a: a.side(column.start.a, tied_a), b: b.side(column.start.b, tied_b) }
    a.passed += site.a.supplied.size + if tied_a is none { 0 } else { 1 }
    b.passed += site.b.supplied.size + if tied_b is none { 0 } else { 1 }
    (a.visible, b.visible) = (column.end().a, column.end().b)
    found.push(site)
  }

  found.push(Site { a: a.side(pairing.a.end(), none), b: b.side(pairing.b.end(), none) })
  found
}

// Nobody can expand what they couldn't read, so what's supplied at a damaged place is left out.
pub fn legible(pairing: Pairing, facings: [Facing]) -> List<Site> {
  if pairing.a.supplied().is_empty() and pairing.b.supplied().is_empty() { return [] }

  var damaged_a = Set<Size>(), damaged_b = Set<Size>()
  for run in facings.split_where(facing => facing.agrees() or facing.is_spelled_alike()) {
    if not run.any(facing => facing.has_gap()) { continue }

    for facing in run.filter(each => each.has_gap() or each.column.step is not :both) {
      damaged_a.extend([facing.column.start.a, facing.column.end().a])
      damaged_b.extend([facing.column.start.b, facing.column.end().b])
    }
  }

  var found = of_pairing(pairing)
  for edit site in found {
    site.a.supplied.retain(each => not damaged_a.has(each.at))
    site.b.supplied.retain(each => not damaged_b.has(each.at))
  }

  found
}

// The widest of a break and those before some visible signs. The text ends as a line does.
fn SiteSide.widest(self, own: Break, start: Size, end: Size) -> Break {
  all = List.filled_by(end - start, i => @text.visible.get(start + i)?.before else :line) + [own]
  if all.has(:space) { :space } else if all.has(:line) { :line } else { :joined }
}

// What parts each supplied letter from the one before it, and the last from what follows. Letters
// that the other scholar lacks are passed over.
pub fn SiteSide.breaks(self) -> List<Break> {
  last = @supplied.last() else return []
  var found = List<Break>(), start = @start
  for each in @supplied {
    found.push(@widest(each.before, start, each.at))
    start = each.at
  }

  found + [@widest(last.after, last.at + 1, @end + 1)]
}
