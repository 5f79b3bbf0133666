// Devanagari and its like join consonants and vowel signs into one shape. A space, a line break or
// an expansion may fall inside such a syllable, so each of its characters is a letter by itself.
import unicode

fn scripts_with_virama() -> Set<unicode.Script> {
  viramas =
    (unicode.property_ranges("Grapheme_Link") else []).filter_map(code => Char.of(u32(code)))
  Set.of(viramas.map(unicode.script))
}

const syllabic_scripts = scripts_with_virama()

// The joiners, and the accents that several scripts share, are in none of these scripts.
fn is_syllabic(c: Char) -> Bool { syllabic_scripts.has(unicode.script(c)) }

pub fn has_syllables(text: Str) -> Bool { not text.is_ascii() and text.chars.any(is_syllabic) }

// Divides what a reader sees as one shape into its letters.
pub fn letters_in(shape: Str) -> List<Text> {
  if not has_syllables(shape) { return [shape] }

  var letters = List<Text>()
  for c in shape.chars {
    if not is_syllabic(c) and edit letters.last() is some(last) {
      last.add("{c}")
    } else {
      letters.push("{c}")
    }
  }

  letters
}

// Whether a letter joins those before it depends on so many: a consonant, a nukta and a virama.
pub const context = 3

pub fn joins(before: Str, letter: Str) -> Bool {
  unicode.graphemes("{before}{letter}").count() == unicode.graphemes(before).count()
}
