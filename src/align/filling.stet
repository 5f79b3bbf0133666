// A word that's wholly supplied stands for a sign on the page, so it may fill one place in the
// other scholar's gap. This ties such words to the places that need them.
import ../layers { Layers, Spelled }
import ./alignment { Column }
import ./pieces
import ./realign { Extent, Region, Supply, Texts }

// What one scholar supplies in a region, divided at spaces, and which of that are whole words.
data Supplies { all: List<Supply>, words: List<Supply> }

fn supplies(text: Layers, within: Extent) -> Supplies {
  all = realign.supplies(text, within, index => text.supplied[index].before is not :joined)
  Supplies { words: all.filter(word => text.supplied[word.start].starts_whole_word()), all }
}

// A's visible signs, and one for each supplied word. That may count as none, unless B has the word
// there as often, so that the two have to face each other. It's left out if B supplies it as part
// of a word.
fn signs(
  text: Layers,
  within: Extent,
  a: Supplies,
  b: Supplies,
  columns: [Column],
) -> List<Spelled> {
  var found = List<Spelled>(), words = a.words[..]
  for each in take text.spelled_between(within.start, within.end) {
    if not each.is_supplied {
      before = text.visible[each.start.visible].before
      found.push(Spelled { ..each, before })
    } else if words.first() is some(word) and word.start == each.start.supplied {
      is_optional = realign.is_unshared(word, a.words, b.words, columns)
      if not is_optional or realign.is_unshared(word, a.all, b.all, columns) {
        found.push(Spelled { ..each, sign: :letter("<ex>{word.letters}"), is_optional })
      }

      words = words[1..]
    }
  }

  found
}

fn filled_in(texts: Texts, region: Region) -> List<Column>? {
  if not region.columns.any(column => texts.conflict(column)) { return none }

  of_a = supplies(texts.a.text, region.a)
  of_b = supplies(texts.b.text, region.b)
  may_fill_a = texts.a.has_gap(region.a) and not of_b.words.is_empty()
  may_fill_b = texts.b.has_gap(region.b) and not of_a.words.is_empty()
  if not may_fill_a and not may_fill_b { return none }

  a = signs(texts.a.text, region.a, of_a, of_b, region.columns)
  b = signs(texts.b.text, region.b, of_b, of_a, alignment.mirrored(region.columns))
  path = pieces.spelled_columns(a, b, texts.budget)
  proposed = realign.visible_columns(region.columns[0].start, path, a, b, at => {
    Column { start, step, .. } = path[at]
    step is :both and (a[start.a].sign is :lost(_, _) or b[start.b].sign is :lost(_, _))
  })

  realign.merged(region.columns, proposed, (before, after) => {
    is_better =
      after.count(each => texts.conflict(each)) < before.count(each => texts.conflict(each))
    if is_better { copy after } else { copy before }
  })
}

pub fn filled(texts: Texts, columns: [Column]) -> List<Column> {
  texts.revised(columns, spans_repeats: true, region => filled_in(texts, region))
}

// Fills only the regions that then have no conflict left.
pub fn reconciled(texts: Texts, columns: [Column]) -> List<Column> {
  texts.revised(columns, spans_repeats: true, region => {
    found = try filled_in(texts, region)
    if found.any(column => texts.conflict(column)) { none } else { found }
  })
}
