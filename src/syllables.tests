import ./samples { ideographs }
import ./shorthand { entries, listed, said }

// Each word has a conjunct or a stack, and a vowel sign.
table Sample | word: Str {
  devanagari | "सत्स्त्री"
  bengali    | "লক্ষ্মী"
  gujarati   | "વિદ્યા"
  oriya      | "ବିଦ୍ୟା"
  tamil      | "அக்கா"
  telugu     | "విద్యా"
  kannada    | "ಲಕ್ಷ್ಮಿ"
  malayalam  | "വിദ്യാ"
  sinhala    | "විද්යා"
  tibetan    | "སྒྲུབ"
  myanmar    | "သတ္တု"
  khmer      | "ស្ត្រី"
  thai       | "พุทฺโธ"
}

// A sample word, and its two parts at each place where it can be divided.
fn each_division() -> (Text, Text, Text) {
  word = each(Sample.all).word
  at = each(1..word.chars.count())
  first = word.chars.list()[..at].map(each => "{each}").join("")
  (word, first, word[first.size..])
}

test "wherever a syllable is divided, that's all that is reported" {
  (word, first, rest) = each_division()
  expect listed("x {first} {rest} y", "x {word} y") == "spacing {first} {rest}/{word}"
  expect listed("x {first}{each("\n", "-\n")}{rest} u", "x {word} v") == "letters u/v"
  expect listed("x {first}({rest}) u", "x {word} v")
    == "abbreviation {first}({rest})/{word}; letters u/v"
  expect listed("x ({first}){rest} y", "x {word} y") == "abbreviation ({first}){rest}/{word}"
  expect entries("x {first}<del>{rest}</del> y", "x {first} y").map(each => each.kind)
    == [:correction]
}

test "the same holds in a text without spaces" {
  (word, first, rest) = each_division()
  (before, after) = (ideographs(0, 41), ideographs(50, 41))
  (divided, kinds) = each(
    ("{first} {rest}", "spacing letters"),
    ("{first}\n{rest}", "letters"),
    ("{first}({rest})", "abbreviation letters"),
  )
  found = entries("{before}{divided}{after}u", "{before}{word}{after}v")
  expect found.map(each => each.kind.label).join(" ") == kinds
  expect found.last()?.a == "u"
}

test "each consonant, vowel sign and virama counts as one letter of a gap" {
  (word, first, rest) = each_division()
  size = word.chars.count()
  stated = each(size - 1, size, size + 1)
  reading = each(word, "{first} {rest}", "{first}\n{rest}")
  expect entries("x <gap n=\"{stated}\"/> y", "x {reading} y").map(each => each.kind)
    == [if stated == size { :damage_compatible } else { :damage_conflict }]
}

test "a misreading is quoted in whole syllables" {
  expect said("राम", "रीम") == `reads "रा", reads "री"`
  expect said("तत्", "तत") == `reads "त्", reads "त"`
  expect said("माका", "माा") == `reads "माका", reads "माा"`
  expect said("अस्त्रम्", "अक्त्वम्") == `reads "स्त्र", reads "क्त्व"`
  expect said(each("तत्सत्", "तत्\nसत्"), "तत्यत्") == `reads "त्स", reads "त्य"`
  expect listed("{ideographs(0, 41)}अस्त्रीम", "{ideographs(0, 41)}अस्व्रीम") == "letters स्त्री/स्व्री"
}

test "a misread syllable hides no spacing in it" {
  expect entries("तत् सत्", "तत्सित्").map(each => each.kind) == [:letters, :spacing]
}

test "a word of no more than 40 syllables is one place" {
  middle = "स्त्री".repeat(38)
  expect listed("क{middle}क", "ख{middle}ख") == "letters क{middle}क/ख{middle}ख"
  expect listed("क{middle}मक", "ख{middle}मख") == "letters क/ख; letters क/ख"
}

test "a sign is the same however it was typed, and joiners and accents stay with their letter" {
  expect listed("\u{995}\u{9cb} \u{958}", "\u{995}\u{9c7}\u{9be} \u{915}\u{93c}") == ""
  expect listed("x #3 y", "x क्\u{200d}ष\u{951} y") == "compatible #3/क्\u{200d}ष\u{951}"
  expect listed("x #2 y", "x בָּא y") == "compatible #2/בָּא"
}

test "a tag before an accent doesn't change which letter of a syllable it goes with" {
  expect listed("e\u{94d}(um)\u{301} x", "e\u{94d}\u{301}(um) x") == ""
  expect listed("क\u{94d}<add></add>\u{93c}ष", "क\u{93c}\u{94d}ष") == ""
}
