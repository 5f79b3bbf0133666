// Corrections that one scholar records, or both.
import server/scenarios
import /src/main { compared, with_tool }

test "corrections that only one of us records are reported as just that" with scenarios {
  apart = """
    HABITS
    None.

    DISAGREEMENTS
    correction: A marks an addition, B has nothing
      A, line 1: <add>anime</add>
      B, line 1: (nothing)
    correction: A has nothing, B marks an addition
      A, line 1: (nothing)
      B, line 1: <add>antecessorum</add>
    """
  inside_words = """
    HABITS
    2 times, correction: A marks a deletion, B has nothing
      x<del>i</del>ii / xii
      terra<del>rum</del>m / terram

    DISAGREEMENTS
    correction: A marks a deletion, B has nothing
      A, line 1: x<del>i</del>ii
      B, line 1: xii
    correction: A marks a deletion, B has nothing
      A, line 1: terra<del>rum</del>m
      B, line 1: terram
    correction: A has nothing, B marks an addition
      A, line 2: (nothing)
      B, line 1: <add>meorum</add>
    """
  with_tool(() => {
    expect compared(
      "pro salute <add>anime</add> mee et meorum",
      "pro salute mee et <add>antecessorum</add> meorum",
    ) == ([0, 0, 0, 0, 2, 0], apart)
    expect compared(
      "dedi x<del>i</del>ii acras et terra<del>rum</del>m antecessoru\nm deo",
      "dedi xii acras et terram antecessorum <add>meorum</add> deo",
    ) == ([0, 0, 0, 0, 3, 0], inside_words)
  })
}

test "a deleted gap is judged only against a word of its own" with scenarios {
  beside_word = """
    HABITS
    None.

    DISAGREEMENTS
    correction: A has nothing, B marks a deletion
      A, line 1: (nothing)
      B, line 1: <del><gap/></del>
    letters: A reads "x", B reads "v"
      A, line 1: xii
      B, line 1: vii
    """
  facing_word = """
    HABITS
    2 times, correction: A marks a deletion, B marks no correction
      x<del>i</del>ii / xiii
      <del><gap/></del> / Burton

    DISAGREEMENTS
    correction: A marks a deletion, B marks no correction
      A, line 1: x<del>i</del>ii
      B, line 1: xiii
    damage-compatible: A leaves a gap, B reads letters
      A, line 1: <del><gap/></del>
      B, line 1: Burton
    correction: A marks a deletion, B marks no correction
      A, line 1: <del><gap/></del>
      B, line 1: Burton
    """
  with_tool(() => {
    expect compared("dedi xii acras", "dedi <del><gap/></del> vii acras")
      == ([1, 0, 0, 0, 1, 0], beside_word)
    expect compared(
      "dedi x<del>i</del>ii acras in <del><gap/></del> cum pratis",
      "dedi xiii acras in Burton cum pratis",
    ) == ([0, 0, 1, 0, 2, 0], facing_word)
  })
}

test "a deletion that we both record is compared beside an omission" with scenarios {
  expected = """
    HABITS
    None.

    DISAGREEMENTS
    letters: A reads nothing, B reads "Iohannes"
      A, line 1: (nothing)
      B, line 1: Iohannes
    letters: A reads "u", B reads "o"
      A, line 1: <del>filius</del>
      B, line 1: <del>filios</del>
    """
  with_tool(() => {
    expect compared("ego <del>filius</del> Roberti", "ego Iohannes <del>filios</del> Roberti")
      == ([2, 0, 0, 0, 0, 0], expected)
  })
}

test "a deletion that we both record is compared beside an expansion" with scenarios {
  expected = """
    HABITS
    None.

    DISAGREEMENTS
    abbreviation: A sees letters written, B supplies them
      A, line 1: Iohannes
      B, line 1: I<ex>ohannes</ex>
    letters: A reads "f", B reads "s"
      A, line 1: <del>filius</del>
      B, line 1: <del>silius</del>
    """
  with_tool(() => {
    expect compared(
      "ego Iohannes <del>filius</del> Roberti",
      "ego I<ex>ohannes</ex> <del>silius</del> Roberti",
    ) == ([1, 1, 0, 0, 0, 0], expected)
  })
}

test "a corrected word is compared with its like beside an omission" with scenarios {
  same = """
    HABITS
    None.

    DISAGREEMENTS
    correction: A marks no correction, B marks a deletion
      A, line 1: anime
      B, line 1: <del>anime</del>
    letters: A reads nothing, B reads "mee"
      A, line 1: (nothing)
      B, line 1: mee
    """
  misread = """
    HABITS
    None.

    DISAGREEMENTS
    letters: A reads "a", B reads "o"
      A, line 1: duas
      B, line 1: <del>duos</del>
    correction: A marks no correction, B marks a deletion
      A, line 1: duas
      B, line 1: <del>duos</del>
    letters: A reads nothing, B reads "acras"
      A, line 1: (nothing)
      B, line 1: acras
    """
  abbreviated = """
    HABITS
    None.

    DISAGREEMENTS
    letters: A reads nothing, B reads "duas"
      A, line 1: (nothing)
      B, line 1: duas
    abbreviation: A sees letters written, B supplies them
      A, line 1: acras
      B, line 1: <del>ac<ex>ras</ex></del>
    correction: A marks no correction, B marks a deletion
      A, line 1: acras
      B, line 1: <del>ac<ex>ras</ex></del>
    """
  damaged = """
    HABITS
    None.

    DISAGREEMENTS
    letters: A reads nothing, B reads "omnibus"
      A, line 1: (nothing)
      B, line 1: omnibus
    damage-compatible: A reads letters, B leaves a gap
      A, line 1: pertinenciis
      B, line 1: <del>pe<gap n="10"/></del>
    correction: A marks no correction, B marks a deletion
      A, line 1: pertinenciis
      B, line 1: <del>pe<gap n="10"/></del>
    """
  with_tool(() => {
    expect compared("pro salute anime et heredum", "pro salute <del>anime</del> mee et heredum")
      == ([1, 0, 0, 0, 1, 0], same)
    expect compared("dedi duas terre in uilla", "dedi <del>duos</del> acras terre in uilla")
      == ([2, 0, 0, 0, 1, 0], misread)
    expect compared("dedi acras terre", "dedi duas <del>ac<ex>ras</ex></del> terre")
      == ([1, 1, 0, 0, 1, 0], abbreviated)
    expect compared("cum pertinenciis suis", `cum omnibus <del>pe<gap n="10"/></del> suis`)
      == ([1, 0, 1, 0, 1, 0], damaged)
  })
}

test "a corrected word is compared with its like beside another correction" with scenarios {
  before = """
    HABITS
    None.

    DISAGREEMENTS
    letters: A reads "o", B reads "i"
      A, line 1: Roberto
      B, line 1: <add>Roberti</add>
    correction: A marks no correction, B marks an addition
      A, line 1: Roberto
      B, line 1: <add>Roberti</add>
    correction: A has nothing, B marks a deletion
      A, line 1: (nothing)
      B, line 1: <del>filio</del>
    """
  after = """
    HABITS
    None.

    DISAGREEMENTS
    correction: A has nothing, B marks a deletion
      A, line 1: (nothing)
      B, line 1: <del>sex</del>
    letters: A reads "x", B reads "v"
      A, line 1: xii
      B, line 1: <add>vii</add>
    correction: A marks no correction, B marks an addition
      A, line 1: xii
      B, line 1: <add>vii</add>
    """
  with_tool(() => {
    expect compared("dedi Roberto acras", "dedi <add>Roberti</add> <del>filio</del> acras")
      == ([1, 0, 0, 0, 2, 0], before)
    expect compared("dedi xii acras", "dedi <del>sex</del> <add>vii</add> acras")
      == ([1, 0, 0, 0, 2, 0], after)
  })
}

test "a word's partner is the one that's marked alike, though a deleted one is the same"
    with scenarios {
  expected = """
    HABITS
    None.

    DISAGREEMENTS
    correction: A has nothing, B marks a deletion
      A, line 1: (nothing)
      B, line 1: <del>duas</del>
    letters: A reads "a", B reads "o"
      A, line 1: duas
      B, line 1: duos
    """
  with_tool(() => {
    expect compared("dedi duas acras", "dedi <del>duas</del> duos acras")
      == ([1, 0, 0, 0, 1, 0], expected)
  })
}
