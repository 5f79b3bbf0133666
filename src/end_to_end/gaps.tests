// What a gap fits, and what lies between two gaps or beside one.
import server/scenarios { read_file }
import /src/main { compared, with_tool }

test "one gap is compatible with a long reading" with scenarios {
  a = "ego Iohannes dedi sex acras in Burton cum suis"
  b = "ego <gap/> suis"
  expected = """
    HABITS
    None.

    DISAGREEMENTS
    damage-compatible: A reads letters, B leaves a gap
      A, line 1: Iohannes dedi sex acras in Burton cum
      B, line 1: <gap/>
    """
  with_tool(() => { expect compared(a, b) == ([0, 0, 1, 0, 0, 0], expected) })
}

test "gaps that overlap stay compatible" with scenarios {
  a = "ego <gap/> acras in Burton cum suis"
  b = "ego Iohannes dedi <gap/> cum suis"
  expected = """
    HABITS
    None.

    DISAGREEMENTS
    damage-compatible: A leaves a gap, B reads letters
      A, line 1: <gap/>
      B, line 1: Iohannes dedi
    damage-compatible: A reads letters, B leaves a gap
      A, line 1: acras in Burton
      B, line 1: <gap/>
    """
  with_tool(() => { expect compared(a, b) == ([0, 0, 2, 0, 0, 0], expected) })
}

test "a gap may hide a word that's wholly supplied" with scenarios {
  a = `Sciant presentes <gap/> futuri quod ego dedi <gap n="9"/> ecclesie sancte Marie <gap n="7"/> heredibus`
  b = "Sciant presentes <ex>et</ex> futuri quod ego dedi <ex>et</ex> concessi ecclesie sancte Marie Roberto <ex>et</ex> heredibus"
  expected = """
    HABITS
    3 times, damage-compatible: A leaves a gap, B reads letters
      <gap/> / <ex>et</ex>
      <gap n="9"/> / <ex>et</ex> concessi
      <gap n="7"/> / Roberto <ex>et</ex>

    DISAGREEMENTS
    damage-compatible: A leaves a gap, B reads letters
      A, line 1: <gap/>
      B, line 1: <ex>et</ex>
    damage-compatible: A leaves a gap, B reads letters
      A, line 1: <gap n="9"/>
      B, line 1: <ex>et</ex> concessi
    damage-compatible: A leaves a gap, B reads letters
      A, line 1: <gap n="7"/>
      B, line 1: Roberto <ex>et</ex>
    """
  with_tool(() => { expect compared(a, b) == ([0, 0, 3, 0, 0, 0], expected) })
}

test "a supplied word fills one letter at most, and none if both have it" with scenarios {
  a = `ego dedi <gap n="13"/> ecclesie sancte Marie <ex>et</ex> <gap n="9"/> ibidem`
  b = "ego dedi deo <ex>et</ex> concessi ecclesie sancte Marie <ex>et</ex> monachis ibidem"
  expected = """
    HABITS
    2 times, damage-conflict: A leaves a longer gap, B reads letters
      <gap n="13"/> / deo <ex>et</ex> concessi
      <gap n="9"/> / monachis

    DISAGREEMENTS
    damage-conflict: A leaves a longer gap, B reads letters
      A, line 1: <gap n="13"/>
      B, line 1: deo <ex>et</ex> concessi
    damage-conflict: A leaves a longer gap, B reads letters
      A, line 1: <gap n="9"/>
      B, line 1: monachis
    """
  with_tool(() => { expect compared(a, b) == ([0, 0, 0, 2, 0, 0], expected) })
}

test "a misreading between two gaps is reported, and only it is disputed" with scenarios {
  expected = """
    HABITS
    None.

    DISAGREEMENTS
    letters: A reads "x", B reads "v"
      A, line 1: xii
      B, line 1: vii
    """
  spot = `<app type="letters"><rdg wit="A">xii</rdg><rdg wit="B">vii</rdg></app>`
  (before, after) = each(
    ("Sciant <gap/> quod ego Iohannes dedi", "acras terre in <gap/> cum pertinenciis"),
    (`ego <gap n="3-20"/> dedi`, `acras in <gap n="3-20"/> cum suis`),
  )
  with_tool(() => {
    expect compared("{before} xii {after}", "{before} vii {after}")
      == ([1, 0, 0, 0, 0, 0], expected)
    expect read_file("both") == "{before} {spot} {after}\n"
  })
}

test "a misreading is reported between gaps at different places" with scenarios {
  a = "Sciant <gap/> quod ego Iohannes dedi xii acras terre in Burton cum pertinenciis"
  b = "Sciant presentes quod ego Iohannes dedi vii acras terre in <gap/> cum pertinenciis"
  expected = """
    HABITS
    None.

    DISAGREEMENTS
    damage-compatible: A leaves a gap, B reads letters
      A, line 1: <gap/>
      B, line 1: presentes
    letters: A reads "x", B reads "v"
      A, line 1: xii
      B, line 1: vii
    damage-compatible: A reads letters, B leaves a gap
      A, line 1: Burton
      B, line 1: <gap/>
    """
  with_tool(() => { expect compared(a, b) == ([1, 0, 2, 0, 0, 0], expected) })
}

test "expansions, ill-fitting gaps and habits are reported between two gaps" with scenarios {
  a = """
    In nomine <gap/> amen. Nouerint omnes fideles
    quod ego p<ex>rae</ex>dictus Iohannes dedi deo
    et ecclesie <gap n="2"/> acras terre in uilla
    de Burton cum pertinenciis suis.
    """
  b = """
    In nomine domini amen. Noverint omnes fideles
    quod ego p<ex>re</ex>dictus Iohannes dedi deo
    et ecclesie quinque acras terre in villa
    de Burton cum <gap/> suis.
    """
  expected = """
    HABITS
    2 times, letters: A reads "u", B reads "v"
      Nouerint / Noverint
      uilla / villa

    DISAGREEMENTS
    damage-compatible: A leaves a gap, B reads letters
      A, line 1: <gap/>
      B, line 1: domini
    letters: A reads "u", B reads "v"
      A, line 1: Nouerint
      B, line 1: Noverint
    abbreviation: A supplies "rae", B supplies "re"
      A, line 2: p<ex>rae</ex>dictus
      B, line 2: p<ex>re</ex>dictus
    damage-conflict: A leaves a gap, B reads more than fits
      A, line 3: <gap n="2"/>
      B, line 3: quinque
    letters: A reads "u", B reads "v"
      A, line 3: uilla
      B, line 3: villa
    damage-compatible: A reads letters, B leaves a gap
      A, line 4: pertinenciis
      B, line 4: <gap/>
    """
  with_tool(() => { expect compared(a, b) == ([2, 1, 2, 1, 0, 0], expected) })
}

test "a gap that's too long doesn't garble the misreading beside it" with scenarios {
  a = `ego Iohannes dedi <gap n="9"/> xii acras de mea terra <gap n="11"/> cum`
  b = "ego Iohannes dedi ecclesie vii acras de mea terre testibus cum"
  expected = """
    HABITS
    2 times, damage-conflict: A leaves a longer gap, B reads letters
      <gap n="9"/> / ecclesie
      <gap n="11"/> / testibus

    DISAGREEMENTS
    damage-conflict: A leaves a longer gap, B reads letters
      A, line 1: <gap n="9"/>
      B, line 1: ecclesie
    letters: A reads "x", B reads "v"
      A, line 1: xii
      B, line 1: vii
    letters: A reads "a", B reads "e"
      A, line 1: terra
      B, line 1: terre
    damage-conflict: A leaves a longer gap, B reads letters
      A, line 1: <gap n="11"/>
      B, line 1: testibus
    """
  with_tool(() => { expect compared(a, b) == ([2, 0, 0, 2, 0, 0], expected) })
}

test "a gap takes a word's odd letter only if that leaves nothing in dispute" with scenarios {
  a = `ego dedit <gap n="5"/> sancte Marie quod pater meus dedi <gap/> cum suis`
  b = "ego dedi ecclesie sancte Marie quod pater meus dedit Roberto cum suis"
  expected = """
    HABITS
    None.

    DISAGREEMENTS
    letters: A reads "t", B reads nothing
      A, line 1: dedit
      B, line 1: dedi
    damage-conflict: A leaves a gap, B reads more than fits
      A, line 1: <gap n="5"/>
      B, line 1: ecclesie
    damage-compatible: A leaves a gap, B reads letters
      A, line 1: dedi <gap/>
      B, line 1: dedit Roberto
    """
  with_tool(() => { expect compared(a, b) == ([1, 0, 1, 1, 0, 0], expected) })
}
