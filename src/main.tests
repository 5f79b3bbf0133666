// These tests run the real main on a simulated machine.
import server/scenarios {
  CommandResult, check_all_or_nothing, read_file, run_command, start_command, write_file,
}

const text_a = "d<ex>omi</ex>n<ex>u</ex>s <del>uita\nuia</del> <gap n=\"3\"/>\n"
const text_b = "d<ex>omi</ex>n<ex>i</ex>s <del>vita</del>\r\n<del>via</del> est"

fn with_tool(scene: fn()) {
  files = [("a", text_a), ("b", text_b), ("empty", ""), ("broken", "a\n<del>b")]
  scenarios.run(main, autostart: false, files: files.map(x => (x.0, x.1.bytes)), scene)
}

fn refusal(exit_code: u8, message: Str) -> CommandResult {
  CommandResult { exit_code, stderr: "readings: {message}\n" }
}

test "layers shows the page apart from the editor's letters" with scenarios {
  expected = """
    VISIBLE ON THE PAGE
    dns <del>uita
    uia</del> <gap n="3"/>

    SUPPLIED BY THE EDITOR
    line 1  d<ex>omi</ex>n<ex>u</ex>s  omi, u

    """
  with_tool(() => {
    expect run_command("layers a") == CommandResult { stdout: expected }
    expect run_command("layers empty").stdout.ends_with("EDITOR\nNone.\n")
  })
}

test "compare counts and lists the disagreements" with scenarios {
  expected = """
    SUMMARY
    letters            2
    abbreviation       1
    damage-compatible  1
    damage-conflict    0
    correction         0
    spacing            0

    HABITS
    2 times, letters: A reads "u", B reads "v"
      <del>uita / <del>vita</del>
      uia</del> / <del>via</del>

    DISAGREEMENTS
    abbreviation: A supplies "u", B supplies "i"
      A, line 1: d<ex>omi</ex>n<ex>u</ex>s
      B, line 1: d<ex>omi</ex>n<ex>i</ex>s
    letters: A reads "u", B reads "v"
      A, line 1: <del>uita
      B, line 1: <del>vita</del>
    letters: A reads "u", B reads "v"
      A, line 2: uia</del>
      B, line 2: <del>via</del>
    damage-compatible: A leaves a gap, B reads letters
      A, line 2: <gap n="3"/>
      B, line 2: est

    """
  with_tool(() => {
    expect run_command("compare a b") == CommandResult { stdout: expected }
    expect run_command("compare a a").stdout.ends_with("DISAGREEMENTS\nNone.\n")
    expect run_command("compare a empty").stdout.contains("B, line 1: (nothing)")
  })
}

// The summary's counts, and then the rest of the report.
fn compared(a: Str, b: Str) -> (List<Int>, Text) {
  write_file("a", "{a}\n")
  write_file("b", "{b}\n")
  result = run_command("compare a b --out both")
  expect result.exit_code == 0
  expect run_command("recover both A") == CommandResult { stdout: "{a}\n" }
  expect run_command("recover both B") == CommandResult { stdout: "{b}\n" }

  (summary, rest) = result.stdout.cut_text("\n\n")
  counts = summary.words().filter_map(word => word.to_int())
  (counts, "{(rest else "").trim_end()}")
}

test "a misreading between two gaps is reported, and only it is disputed" with scenarios {
  expected = """
    HABITS
    None.

    DISAGREEMENTS
    letters: A reads "x", B reads "v"
      A, line 1: xii
      B, line 1: vii
    """
  spot = `<app type="letters"><rdg wit="A">xii</rdg><rdg wit="B">vii</rdg></app>`
  (before, after) = each(
    ("Sciant <gap/> quod ego Iohannes dedi", "acras terre in <gap/> cum pertinenciis"),
    (`ego <gap n="3-20"/> dedi`, `acras in <gap n="3-20"/> cum suis`),
  )
  with_tool(() => {
    expect compared("{before} xii {after}", "{before} vii {after}")
      == ([1, 0, 0, 0, 0, 0], expected)
    expect read_file("both") == "{before} {spot} {after}\n"
  })
}

test "a misreading is reported between gaps at different places" with scenarios {
  a = "Sciant <gap/> quod ego Iohannes dedi xii acras terre in Burton cum pertinenciis"
  b = "Sciant presentes quod ego Iohannes dedi vii acras terre in <gap/> cum pertinenciis"
  expected = """
    HABITS
    None.

    DISAGREEMENTS
    damage-compatible: A leaves a gap, B reads letters
      A, line 1: <gap/>
      B, line 1: presentes
    letters: A reads "x", B reads "v"
      A, line 1: xii
      B, line 1: vii
    damage-compatible: A reads letters, B leaves a gap
      A, line 1: Burton
      B, line 1: <gap/>
    """
  with_tool(() => { expect compared(a, b) == ([1, 0, 2, 0, 0, 0], expected) })
}

test "expansions, ill-fitting gaps and habits are reported between two gaps" with scenarios {
  a = """
    In nomine <gap/> amen. Nouerint omnes fideles
    quod ego p<ex>rae</ex>dictus Iohannes dedi deo
    et ecclesie <gap n="2"/> acras terre in uilla
    de Burton cum pertinenciis suis.
    """
  b = """
    In nomine domini amen. Noverint omnes fideles
    quod ego p<ex>re</ex>dictus Iohannes dedi deo
    et ecclesie quinque acras terre in villa
    de Burton cum <gap/> suis.
    """
  expected = """
    HABITS
    2 times, letters: A reads "u", B reads "v"
      Nouerint / Noverint
      uilla / villa

    DISAGREEMENTS
    damage-compatible: A leaves a gap, B reads letters
      A, line 1: <gap/>
      B, line 1: domini
    letters: A reads "u", B reads "v"
      A, line 1: Nouerint
      B, line 1: Noverint
    abbreviation: A supplies "rae", B supplies "re"
      A, line 2: p<ex>rae</ex>dictus
      B, line 2: p<ex>re</ex>dictus
    damage-conflict: A leaves a gap, B reads more than fits
      A, line 3: <gap n="2"/>
      B, line 3: quinque
    letters: A reads "u", B reads "v"
      A, line 3: uilla
      B, line 3: villa
    damage-compatible: A reads letters, B leaves a gap
      A, line 4: pertinenciis
      B, line 4: <gap/>
    """
  with_tool(() => { expect compared(a, b) == ([2, 1, 2, 1, 0, 0], expected) })
}

test "gaps that overlap stay compatible" with scenarios {
  a = "ego <gap/> acras in Burton cum suis"
  b = "ego Iohannes dedi <gap/> cum suis"
  expected = """
    HABITS
    None.

    DISAGREEMENTS
    damage-compatible: A leaves a gap, B reads letters
      A, line 1: <gap/>
      B, line 1: Iohannes dedi
    damage-compatible: A reads letters, B leaves a gap
      A, line 1: acras in Burton
      B, line 1: <gap/>
    """
  with_tool(() => { expect compared(a, b) == ([0, 0, 2, 0, 0, 0], expected) })
}

test "one gap is compatible with a long reading" with scenarios {
  a = "ego Iohannes dedi sex acras in Burton cum suis"
  b = "ego <gap/> suis"
  expected = """
    HABITS
    None.

    DISAGREEMENTS
    damage-compatible: A reads letters, B leaves a gap
      A, line 1: Iohannes dedi sex acras in Burton cum
      B, line 1: <gap/>
    """
  with_tool(() => { expect compared(a, b) == ([0, 0, 1, 0, 0, 0], expected) })
}

test "omitted words are placed on the line of the word before them" with scenarios {
  expected = """
    HABITS
    None.

    DISAGREEMENTS
    letters: A reads "non", B reads nothing
      A, line 1: non
      B, line 2: (nothing)
    """
  with_tool(() => {
    expect compared("ego dedi non terram", "ego\ndedi\nterram") == ([1, 0, 0, 0, 0, 0], expected)
  })
}

test "an expansion in another place is an abbreviation, and nothing else" with scenarios {
  a = "cum frat<ex>e</ex>r suo"
  b = "cum fratr<ex>e</ex> suo"
  spot = `<rdg wit="A">frat<ex>e</ex>r</rdg><rdg wit="B">fratr<ex>e</ex></rdg>`
  with_tool(() => {
    expect compared(a, b).0 == [0, 1, 0, 0, 0, 0]
    expect read_file("both") == "cum <app type=\"abbreviation\">{spot}</app> suo\n"
  })
}

test "recover prints one scholar's text, and adds nothing" with scenarios {
  with_tool(() => {
    write_file("both", `x <app type="letters"><rdg wit="A">u</rdg><rdg wit="B">v</rdg></app>`)
    expect run_command("recover both A") == CommandResult { stdout: "x u" }
    expect run_command("recover both b") == CommandResult { stdout: "x v" }
    expect run_command("recover both C") == refusal(2, "the scholar has to be A or B")
    expect run_command("recover broken A") == refusal(1, "broken:2:1: <del> is never closed")
  })
}

test "compare writes a combined transcription that gives both texts back" with scenarios {
  with_tool(() => {
    expect run_command("compare a b --out both") == run_command("compare a b")
    expect run_command("recover both A") == CommandResult { stdout: text_a }
    expect run_command("recover both B") == CommandResult { stdout: text_b }
  })
}

test "every byte of a file comes back, even those that count for nothing" with scenarios {
  odd = each(
    "\u{feff}a\u{feff}",
    "a\rb\r\n\r\n \t",
    "e\u{301} \u{e9} &amp; & &lt;app&gt; >",
    "\u{0}\u{1b}\u{a0}\u{2028}\u{10ffff}",
    `<gap /><gap n="03-3"  /><del></del><ex></ex> <add> </add>`,
  )
  with_tool(() => {
    write_file("odd", odd)
    for (files, scholar) in [("odd b", "A"), ("b odd", "B"), ("odd odd", "A"), ("empty odd", "B")] {
      expect run_command("compare {files} --out both").exit_code == 0
      expect run_command("recover both {scholar}") == CommandResult { stdout: odd }
    }
  })
}

test "neither transcription is overwritten" with scenarios {
  with_tool(() => {
    for out in ["a", "./b"] {
      expect run_command("compare a b -o {out}")
        == refusal(2, "--out would overwrite one of the transcriptions")
    }

    expect read_file("a") == text_a and read_file("b") == text_b
  })
}

test "nothing is written if a transcription is malformed or the folder is missing" with scenarios {
  with_tool(() => {
    expect run_command("compare a broken -o both").exit_code == 1
    expect read_file("both") is none
    expect run_command("compare a b -o nowhere/both").exit_code == 3
  })
}

test "whatever fails, the combined file is the old one or the new one" with scenarios {
  with_tool(() => {
    write_file("both", "old")
    check_all_or_nothing("compare a b -o both", reads: ["recover both A"])
  })
}

test "the report abridges a long passage" with scenarios {
  with_tool(() => {
    write_file("long", "first {"word ".repeat(100)}last")
    lines = run_command("compare long empty").stdout.lines().map(line => "{line}")
    expect lines.all(line => line.size < 130)
    expect lines.any(line => line.starts_with("  A, line 1: first word") and line.ends_with("last"))
  })
}

test "a file's control characters don't reach the terminal" with scenarios {
  with_tool(() => {
    write_file("odd", "a\u{1b}[2J b\u{1b}[2J<ex>\u{1b}</ex>")
    expect not run_command("compare a odd").stdout.contains("\u{1b}")
    expect not run_command("layers odd").stdout.contains("\u{1b}")
  })
}

test "a file that's malformed or can't be read is refused" with scenarios {
  with_tool(() => {
    expect run_command("layers broken") == refusal(1, "broken:2:1: <del> is never closed")
    expect run_command("layers x") == refusal(2, `"x": no such file or folder`)
    write_file("latin1", [u8(0xfe)])
    expect run_command("layers latin1").exit_code == 2
    expect run_command("compare a").exit_code == 2
    expect run_command("--help").stdout.contains("usage")
  })
}

test "a reader that goes away ends the tool with 141" with scenarios {
  with_tool(() => {
    process = start_command("layers a")
    process.close_output()
    expect process.wait_for_exit(1m) == 141
  })
}

test "lines may end in a lone carriage return" with scenarios {
  expected = """
    HABITS
    None.

    DISAGREEMENTS
    letters: A reads "u", B reads "v"
      A, line 2: uita
      B, line 1: vita
    """
  with_tool(() => {
    expect compared("do\rmine uita", "domine vita") == ([1, 0, 0, 0, 0, 0], expected)
  })
}

test "nothing that's printed depends on how lines are ended" with scenarios {
  ending = each("\r\n", "\r", "\u{85}", "\u{2028}", "\u{2029}")
  text = each("d<ex>omi\nn</ex>\nis\n\n<del>ui\nta \n uia</del>\n", "a\n\nþ <del>b\n")
  command = each("compare a b", "compare a empty", "layers a")
  with_tool(() => {
    write_file("a", text)
    expected = run_command(command)
    write_file("a", text.replace("\n", ending))
    expect run_command(command) == expected
  })
}

test "letters that one supplies and the other sees written aren't listed as omitted"
    with scenarios {
  a = "ego Ioh<ex>ann</ex>es dedi Ioh<ex>ann</ex>i filio meo u<ex>er</ex>ba mea"
  b = "ego Johannes dedi Johanni filio meo verba mea"
  expected = """
    HABITS
    3 times, abbreviation: A supplies letters, B sees them written
      Ioh<ex>ann</ex>es / Johannes
      Ioh<ex>ann</ex>i / Johanni
      u<ex>er</ex>ba / verba
    2 times, letters: A reads "I", B reads "J"
      Ioh<ex>ann</ex>es / Johannes
      Ioh<ex>ann</ex>i / Johanni

    DISAGREEMENTS
    letters: A reads "I", B reads "J"
      A, line 1: Ioh<ex>ann</ex>es
      B, line 1: Johannes
    abbreviation: A supplies letters, B sees them written
      A, line 1: Ioh<ex>ann</ex>es
      B, line 1: Johannes
    letters: A reads "I", B reads "J"
      A, line 1: Ioh<ex>ann</ex>i
      B, line 1: Johanni
    abbreviation: A supplies letters, B sees them written
      A, line 1: Ioh<ex>ann</ex>i
      B, line 1: Johanni
    letters: A reads "u", B reads "v"
      A, line 1: u<ex>er</ex>ba
      B, line 1: verba
    abbreviation: A supplies letters, B sees them written
      A, line 1: u<ex>er</ex>ba
      B, line 1: verba
    """
  with_tool(() => { expect compared(a, b) == ([3, 3, 0, 0, 0, 0], expected) })
}

test "a gap may hide a word that's wholly supplied" with scenarios {
  a = `Sciant presentes <gap/> futuri quod ego dedi <gap n="9"/> ecclesie sancte Marie <gap n="7"/> heredibus`
  b = "Sciant presentes <ex>et</ex> futuri quod ego dedi <ex>et</ex> concessi ecclesie sancte Marie Roberto <ex>et</ex> heredibus"
  expected = """
    HABITS
    3 times, damage-compatible: A leaves a gap, B reads letters
      <gap/> / <ex>et</ex>
      <gap n="9"/> / <ex>et</ex> concessi
      <gap n="7"/> / Roberto <ex>et</ex>

    DISAGREEMENTS
    damage-compatible: A leaves a gap, B reads letters
      A, line 1: <gap/>
      B, line 1: <ex>et</ex>
    damage-compatible: A leaves a gap, B reads letters
      A, line 1: <gap n="9"/>
      B, line 1: <ex>et</ex> concessi
    damage-compatible: A leaves a gap, B reads letters
      A, line 1: <gap n="7"/>
      B, line 1: Roberto <ex>et</ex>
    """
  with_tool(() => { expect compared(a, b) == ([0, 0, 3, 0, 0, 0], expected) })
}

test "a supplied word fills one letter at most, and none if both have it" with scenarios {
  a = `ego dedi <gap n="13"/> ecclesie sancte Marie <ex>et</ex> <gap n="9"/> ibidem`
  b = "ego dedi deo <ex>et</ex> concessi ecclesie sancte Marie <ex>et</ex> monachis ibidem"
  expected = """
    HABITS
    2 times, damage-conflict: A leaves a longer gap, B reads letters
      <gap n="13"/> / deo <ex>et</ex> concessi
      <gap n="9"/> / monachis

    DISAGREEMENTS
    damage-conflict: A leaves a longer gap, B reads letters
      A, line 1: <gap n="13"/>
      B, line 1: deo <ex>et</ex> concessi
    damage-conflict: A leaves a longer gap, B reads letters
      A, line 1: <gap n="9"/>
      B, line 1: monachis
    """
  with_tool(() => { expect compared(a, b) == ([0, 0, 0, 2, 0, 0], expected) })
}

test "a gap that's too long doesn't garble the misreading beside it" with scenarios {
  a = `ego Iohannes dedi <gap n="9"/> xii acras de mea terra <gap n="11"/> cum`
  b = "ego Iohannes dedi ecclesie vii acras de mea terre testibus cum"
  expected = """
    HABITS
    2 times, damage-conflict: A leaves a longer gap, B reads letters
      <gap n="9"/> / ecclesie
      <gap n="11"/> / testibus

    DISAGREEMENTS
    damage-conflict: A leaves a longer gap, B reads letters
      A, line 1: <gap n="9"/>
      B, line 1: ecclesie
    letters: A reads "x", B reads "v"
      A, line 1: xii
      B, line 1: vii
    letters: A reads "a", B reads "e"
      A, line 1: terra
      B, line 1: terre
    damage-conflict: A leaves a longer gap, B reads letters
      A, line 1: <gap n="11"/>
      B, line 1: testibus
    """
  with_tool(() => { expect compared(a, b) == ([2, 0, 0, 2, 0, 0], expected) })
}

test "a gap takes a word's odd letter only if that leaves nothing in dispute" with scenarios {
  a = `ego dedit <gap n="5"/> sancte Marie quod pater meus dedi <gap/> cum suis`
  b = "ego dedi ecclesie sancte Marie quod pater meus dedit Roberto cum suis"
  expected = """
    HABITS
    None.

    DISAGREEMENTS
    letters: A reads "t", B reads nothing
      A, line 1: dedit
      B, line 1: dedi
    damage-conflict: A leaves a gap, B reads more than fits
      A, line 1: <gap n="5"/>
      B, line 1: ecclesie
    damage-compatible: A leaves a gap, B reads letters
      A, line 1: dedi <gap/>
      B, line 1: dedit Roberto
    """
  with_tool(() => { expect compared(a, b) == ([1, 0, 1, 1, 0, 0], expected) })
}

test "a text without spaces has a place for each run in dispute" with scenarios {
  a = "其為人也孝弟而好犯上者鮮矣\n不好犯上而好作亂者未之有也\n君子務本本立而道生\n孝弟也者其為仁之本與"
  b = "其為人也孝悌而好\n犯上者尠矣不好犯\n上而好作亂者未之\n有也君子敄夲本立\n而道生孝悌也者其\n為仁之本與"
  expected = """
    HABITS
    2 times, letters: A reads "弟", B reads "悌"
      弟 / 悌

    DISAGREEMENTS
    letters: A reads "弟", B reads "悌"
      A, line 1: 弟
      B, line 1: 悌
    letters: A reads "鮮", B reads "尠"
      A, line 1: 鮮
      B, line 2: 尠
    letters: A reads "務本", B reads "敄夲"
      A, line 3: 務本
      B, line 4: 敄夲
    letters: A reads "弟", B reads "悌"
      A, line 4: 弟
      B, line 5: 悌
    """
  spot = `<app type="letters"><rdg wit="A">務本</rdg><rdg wit="B">敄夲</rdg></app>`
  with_tool(() => {
    expect compared(a, b) == ([4, 0, 0, 0, 0, 0], expected)
    expect (read_file("both") else "").contains("君子{spot}本立")
  })
}

const charter_a = """
  Nouerint omnes quod ego p<ex>rae</ex>dictus Iohannes de <gap n="5-7"/>
  dedi et concessi deo xii
  uirgatas in uilla cum p<ex>rae</ex>uia carta Iuonis

  """
const charter_b = """
  Noverint omnes quod ego p<ex>re</ex>dictus Iohannes de Burton
  dedi deo vii virgatas in villa cum p<ex>re</ex>via carta Yvonis

  """

test "disputes lists the layout, the habits and the places" with scenarios {
  expected = """
    ? layout
    ? habit letters: A reads "u", B reads "v"
    ? habit abbreviation: A supplies "rae", B supplies "re"
    ? 1 letters, lines 1/1: Nouerint / Noverint
    ? 2 abbreviation, lines 1/1: p<ex>rae</ex>dictus / p<ex>re</ex>dictus
    ? 3 damage-compatible, lines 1/1: <gap n="5-7"/> / Burton
    ? 4 letters, lines 2/2: et concessi / (nothing)
    ? 5 letters, lines 2/2: xii / vii
    ? 6 letters, lines 3/2: uirgatas / virgatas
    ? 7 letters, lines 3/2: uilla / villa
    ? 8 letters abbreviation, lines 3/2: p<ex>rae</ex>uia / p<ex>re</ex>via
    ? 9 letters, lines 3/2: Iuonis / Yvonis

    """
  with_tool(() => {
    write_file("a", charter_a)
    write_file("b", charter_b)
    expect run_command("disputes a b") == CommandResult { stdout: expected }
    expect run_command("disputes a a") == CommandResult {}
    expect run_command("disputes a broken") == refusal(1, "broken:2:1: <del> is never closed")
    expect run_command("disputes x b") == refusal(2, `"x": no such file or folder`)
  })
}

fn write_inputs(a: Str, b: Str, marked: Str) {
  for (name, text) in [("a", a), ("b", b), ("sheet", marked)] { write_file(name, text) }
}

test "settle lists what's open, and leaves it in spots" with scenarios {
  expected = "Places settled: 1 of 2\n? layout\n? 1 letters, lines 1/1: uilla / villa\n"
  with_tool(() => {
    write_inputs(
      "in uilla dedi\nxii\n",
      "in villa dedi vii\n",
      "B 2 letters, lines 2/1: xii / vii\n",
    )
    expect run_command("settle a b sheet") == CommandResult { stdout: expected }
    expect run_command("settle a b sheet --out both") == CommandResult { stdout: expected }
    expect run_command("recover both A").stdout == "in uilla dedi\nvii\n"
    expect run_command("recover both B").stdout == "in villa dedi vii\n"
  })
}

test "an old sheet is refused, however its lines end, and nothing is written" with scenarios {
  marked = "\u{feff}# Made before uilla was changed\nB 1 letters, lines 1/1: xii / vii\n"
  ending = each("\n", "\r\n", "\r", "\u{2028}")
  message = "sheet:2:1: disputes prints no such line for these texts, so has one of them changed?"
  with_tool(() => {
    write_inputs(
      "in uilla dedi xii acras\n",
      "in villa dedi vii acras\n",
      marked.replace("\n", ending),
    )
    expect run_command("settle a b sheet --out both") == refusal(1, message)
    expect read_file("both") is none
  })
}

test "settle overwrites none of its inputs, and fails as compare does" with scenarios {
  marked = "B 1 letters, lines 1/1: xii / vii\n"
  with_tool(() => {
    write_inputs("dedi xii acras\n", "dedi vii acras\n", marked)
    expect run_command("settle a b sheet --out sheet")
      == refusal(2, "--out would overwrite the sheet")
    for out in ["a", "./b"] {
      expect run_command("settle a b sheet -o {out}")
        == refusal(2, "--out would overwrite one of the transcriptions")
    }

    expect read_file("a") == "dedi xii acras\n" and read_file("b") == "dedi vii acras\n"
    expect read_file("sheet") == marked
    expect run_command("settle a b x") == refusal(2, `"x": no such file or folder`)
    expect run_command("settle a broken sheet") == refusal(1, "broken:2:1: <del> is never closed")
    expect run_command("settle a b sheet -o nowhere/both").exit_code == 3
  })
}

test "whatever fails, the settled file is the old one or the new one" with scenarios {
  with_tool(() => {
    write_inputs("xii", "vii", "B 1 letters, lines 1/1: xii / vii")
    write_file("both", "old")
    check_all_or_nothing("settle a b sheet -o both", reads: ["recover both A"])
  })
}

test "a habit settles the places that have no other difference and no choice" with scenarios {
  marked = """
    # Our first sitting
    A 7 letters, lines 3/2: uilla / villa
    B habit letters: A reads "u", B reads "v"
    A habit abbreviation: A supplies "rae", B supplies "re"

    ? 1 letters, lines 1/1: Nouerint / Noverint
    B 3 damage-compatible, lines 1/1: <gap n="5-7"/> / Burton
    ? 5 letters, lines 2/2: xii / vii

    """
  expected = """
    Places settled: 5 of 9
    ? layout
    ? 4 letters, lines 2/2: et concessi / (nothing)
    ? 5 letters, lines 2/2: xii / vii
    ? 8 letters abbreviation, lines 3/2: p<ex>rae</ex>uia / p<ex>re</ex>via
    ? 9 letters, lines 3/2: Iuonis / Yvonis

    """
  recovered = """
    Noverint omnes quod ego p<ex>rae</ex>dictus Iohannes de Burton
    dedi et concessi deo xii
    virgatas in uilla cum p<ex>rae</ex>uia carta Iuonis

    """
  with_tool(() => {
    write_inputs(charter_a, charter_b, marked)
    expect run_command("settle a b sheet --out part") == CommandResult { stdout: expected }
    expect run_command("recover part A") == CommandResult { stdout: recovered }
  })
}

test "with nothing open, what's written is an ordinary transcription" with scenarios {
  a = """
    ego <del>filius
    Roberti</del> dedi et concessi deo xii
    acras <del>in uilla</del> de <del>Burton</del> cum suis

    """
  b = "ego <del>filius Ruberti</del> dedi deo vii acras <del>in uilla de Burton</del> cum suis\n"
  marked = """
    A layout
    = 1 letters, lines 2/1: Roberti</del> / Ruberti</del>
    Rodberti</del>
    = 2 letters, lines 2/1: et concessi / (nothing)
    <ex>et</ex> concessi
    B 3 letters, lines 2/1: xii / vii
    B 4 correction, lines 3/1: uilla</del> de <del>Burton</del> / uilla de Burton</del>

    """
  expected = """
    ego <del>filius
    Rodberti</del> dedi <ex>et</ex> concessi deo vii
    acras <del>in uilla de Burton</del> cum suis

    """
  with_tool(() => {
    write_inputs(a, b, marked)
    expect run_command("settle a b sheet --out agreed")
      == CommandResult { stdout: "Places settled: 4 of 4\n" }
    expect read_file("agreed") == expected
    expect run_command("recover agreed B") == CommandResult { stdout: expected }
    expect run_command("disputes agreed agreed") == CommandResult {}

    write_file("sheet", marked.replace("Rodberti</del>", "Rodberti</add>"))
    expect run_command("settle a b sheet --out agreed")
      == refusal(1, "sheet:3:9: expected </del> before </add>")
    expect read_file("agreed") == expected
  })
}

test "a hyphen at a line's end is no misreading, and hides none" with scenarios {
  misread = """
    HABITS
    None.

    DISAGREEMENTS
    letters: A reads "x", B reads "v"
      A, line 2: xii
      B, line 1: vii
    """
  with_tool(() => {
    expect compared("dedi con-\ncessi deo xii acras ter-\nre", "dedi concessi deo vii acras terre")
      == ([1, 0, 0, 0, 0, 0], misread)
    expect compared(
      "ego <del>Ro-</del>\r\n<del>berti</del> de Tutte- \r\nb<ex>ur</ex>ia con-\r\nfirmaui\r",
      "ego <del>Rober-\nti</del> de Tutteb<ex>ur</ex>ia con\nfirmaui",
    ) == ([0, 0, 0, 0, 0, 0], "HABITS\nNone.\n\nDISAGREEMENTS\nNone.")
  })
}

test "a word that's carried over is at odds with a space" with scenarios {
  expected = """
    HABITS
    None.

    DISAGREEMENTS
    spacing: A joins words, B divides them
      A, line 1: con- | cessi
      B, line 1: con cessi
    """
  with_tool(() => {
    expect compared("dedi con-\ncessi deo", "dedi con cessi deo") == ([0, 0, 0, 0, 0, 1], expected)
  })
}

test "a hyphen at a line's end takes up no letter of a gap" with scenarios {
  expected = """
    HABITS
    None.

    DISAGREEMENTS
    damage-compatible: A reads letters, B leaves a gap
      A, line 1: con- | cessi
      B, line 1: <gap n="8"/>
    damage-conflict: A reads letters, B leaves a longer gap
      A, line 2: con- | firmaui
      B, line 1: <gap n="11"/>
    """
  with_tool(() => {
    expect compared(
      "dedi con-\ncessi deo et con-\nfirmaui eis",
      `dedi <gap n="8"/> deo et <gap n="11"/> eis`,
    ) == ([0, 0, 1, 1, 0, 0], expected)
  })
}

test "a word that's carried over is layout on the sheet, and counts for a habit" with scenarios {
  expected = """
    ? layout
    ? habit letters: A reads "u", B reads "v"
    ? 1 letters, lines 1/1: ui- | lla / villa
    ? 2 letters, lines 3/1: uia / via

    """
  with_tool(() => {
    write_inputs("in ui-\nlla de Bur-\nton cum uia\n", "in villa de Burton cum via\n", "")
    expect run_command("disputes a b") == CommandResult { stdout: expected }
  })
}

test "choosing a scholar's layout keeps their hyphens" with scenarios {
  with_tool(() => {
    write_inputs(
      "dedi con-\ncessi deo xii acras ter-\nre\n",
      "dedi concessi deo vii acras terre\n",
      "A layout\nB 1 letters, lines 2/1: xii / vii\n",
    )
    expect run_command("settle a b sheet --out agreed")
      == CommandResult { stdout: "Places settled: 1 of 1\n" }
    expect run_command("recover agreed B")
      == CommandResult { stdout: "dedi con-\ncessi deo vii acras ter-\nre\n" }
  })
}

test "a hyphen that carries no word over is a letter" with scenarios {
  expected = """
    ? habit letters: A reads "-", B reads nothing
    ? 1 letters, lines 1/1: con-cessi / concessi
    ? 2 letters, lines 1/1: - / (nothing)
    ? 3 letters, lines 2/2: terre- / terre

    """
  with_tool(() => {
    write_inputs(
      "dedi con-cessi deo xii -\nacras terre-\n",
      "dedi concessi deo xii\nacras terre\n",
      "",
    )
    expect run_command("disputes a b") == CommandResult { stdout: expected }
  })
}

test "layers shows a hyphen at a line's end as it was typed" with scenarios {
  expected = """
    VISIBLE ON THE PAGE
    p-
    dcs

    SUPPLIED BY THE EDITOR
    line 1  p<ex>re</ex>-  re
    line 2  d<ex>i</ex>cs  i

    """
  with_tool(() => {
    write_file("a", "p<ex>re</ex>-\nd<ex>i</ex>cs\n")
    expect run_command("layers a") == CommandResult { stdout: expected }
  })
}

test "a habit leaves a misread word open if its expansions differ too" with scenarios {
  expected = """
    Places settled: 1 of 4
    ? 1 letters spacing, lines 1/1: <ex>con</ex> firmaui / <ex>con</ex>firmavi
    ? 3 letters abbreviation, lines 2/2: pa<ex>r</ex>uus / p<ex>r</ex>avus
    ? 4 letters correction, lines 3/3: <del><ex>non </ex></del>uult / <ex>non </ex>vult

    """
  with_tool(() => {
    write_inputs(
      "<ex>con</ex> firmaui in uilla\nqui pa<ex>r</ex>uus est\net <del><ex>non </ex></del>uult dare\n",
      "<ex>con</ex>firmavi in villa\nqui p<ex>r</ex>avus est\net <ex>non </ex>vult dare\n",
      "B habit letters: A reads \"u\", B reads \"v\"\n",
    )
    expect run_command("settle a b sheet") == CommandResult { stdout: expected }
  })
}

test "what we both read between our skips isn't called misread" with scenarios {
  a = """
    dedi concessi et hac presenti carta mea confirmaui
    deo et ecclesie sancte Marie et seruis eius
    duas acras terre
    """
  b = """
    deo et ecclesie sancte Marie et servis eius
    pro salute anime mee et antecessorum meorum
    duas acras terre
    """
  expected = """
    HABITS
    None.

    DISAGREEMENTS
    letters: A reads "dediconcessiethacpresenticartameaconfirmaui", B reads nothing
      A, line 1: dedi concessi et hac presenti carta mea confirmaui
      B, line 1: (nothing)
    letters: A reads "u", B reads "v"
      A, line 2: seruis
      B, line 1: servis
    letters: A reads nothing, B reads "prosaluteanimemeeetantecessorummeorum"
      A, line 2: (nothing)
      B, line 2: pro salute anime mee et antecessorum meorum
    """
  with_tool(() => {
    expect compared(a, b) == ([3, 0, 0, 0, 0, 0], expected)
    expect compared(a.replace("seruis eius", "monachis"), b.replace("servis eius", "monachis")).0
      == [2, 0, 0, 0, 0, 0]
  })
}

test "corrections that only one of us records are reported as just that" with scenarios {
  apart = """
    HABITS
    None.

    DISAGREEMENTS
    correction: A marks an addition, B has nothing
      A, line 1: <add>anime</add>
      B, line 1: (nothing)
    correction: A has nothing, B marks an addition
      A, line 1: (nothing)
      B, line 1: <add>antecessorum</add>
    """
  inside_words = """
    HABITS
    2 times, correction: A marks a deletion, B has nothing
      x<del>i</del>ii / xii
      terra<del>rum</del>m / terram

    DISAGREEMENTS
    correction: A marks a deletion, B has nothing
      A, line 1: x<del>i</del>ii
      B, line 1: xii
    correction: A marks a deletion, B has nothing
      A, line 1: terra<del>rum</del>m
      B, line 1: terram
    correction: A has nothing, B marks an addition
      A, line 2: (nothing)
      B, line 1: <add>meorum</add>
    """
  with_tool(() => {
    expect compared(
      "pro salute <add>anime</add> mee et meorum",
      "pro salute mee et <add>antecessorum</add> meorum",
    ) == ([0, 0, 0, 0, 2, 0], apart)
    expect compared(
      "dedi x<del>i</del>ii acras et terra<del>rum</del>m antecessoru\nm deo",
      "dedi xii acras et terram antecessorum <add>meorum</add> deo",
    ) == ([0, 0, 0, 0, 3, 0], inside_words)
  })
}

test "a deleted gap is judged only against a word of its own" with scenarios {
  beside_word = """
    HABITS
    None.

    DISAGREEMENTS
    correction: A has nothing, B marks a deletion
      A, line 1: (nothing)
      B, line 1: <del><gap/></del>
    letters: A reads "x", B reads "v"
      A, line 1: xii
      B, line 1: vii
    """
  facing_word = """
    HABITS
    2 times, correction: A marks a deletion, B marks no correction
      x<del>i</del>ii / xiii
      <del><gap/></del> / Burton

    DISAGREEMENTS
    correction: A marks a deletion, B marks no correction
      A, line 1: x<del>i</del>ii
      B, line 1: xiii
    damage-compatible: A leaves a gap, B reads letters
      A, line 1: <del><gap/></del>
      B, line 1: Burton
    correction: A marks a deletion, B marks no correction
      A, line 1: <del><gap/></del>
      B, line 1: Burton
    """
  with_tool(() => {
    expect compared("dedi xii acras", "dedi <del><gap/></del> vii acras")
      == ([1, 0, 0, 0, 1, 0], beside_word)
    expect compared(
      "dedi x<del>i</del>ii acras in <del><gap/></del> cum pratis",
      "dedi xiii acras in Burton cum pratis",
    ) == ([0, 0, 1, 0, 2, 0], facing_word)
  })
}

test "hyphens at the ends of lines hide no misreading between two gaps" with scenarios {
  a = "ego<gap/>dedietconcessideoet-\necclesiesanctemariexii-\nacrasterreinuilladeburton"
  b = "egoiohannesdedietconcessideoetecclesiesanctemarieviiacrasterreinuilla<gap/>burton"
  expected = """
    HABITS
    None.

    DISAGREEMENTS
    damage-compatible: A leaves a gap, B reads letters
      A, line 1: <gap/>
      B, line 1: iohannes
    letters: A reads "x", B reads "v"
      A, line 2: x
      B, line 1: v
    damage-compatible: A reads letters, B leaves a gap
      A, line 3: de
      B, line 1: <gap/>
    """
  with_tool(() => { expect compared(a, b) == ([1, 0, 2, 0, 0, 0], expected) })
}

test "in Devanagari, dividing a syllable is no misreading" with scenarios {
  a = "ॐ तत् सत् इति\nतत्\nसत् र<ex>ाम</ex> गच्छति"
  b = "ॐ तत्सत् इति\nतत्सत् राम गच्छति"
  expected = """
    HABITS
    None.

    DISAGREEMENTS
    spacing: A divides words, B joins them
      A, line 1: तत् सत्
      B, line 1: तत्सत्
    abbreviation: A supplies letters, B sees them written
      A, line 3: र<ex>ाम</ex>
      B, line 2: राम
    """
  with_tool(() => { expect compared(a, b) == ([0, 1, 0, 0, 0, 1], expected) })
}

test "a deletion that we both record is compared beside an omission" with scenarios {
  expected = """
    HABITS
    None.

    DISAGREEMENTS
    letters: A reads nothing, B reads "Iohannes"
      A, line 1: (nothing)
      B, line 1: Iohannes
    letters: A reads "u", B reads "o"
      A, line 1: <del>filius</del>
      B, line 1: <del>filios</del>
    """
  with_tool(() => {
    expect compared("ego <del>filius</del> Roberti", "ego Iohannes <del>filios</del> Roberti")
      == ([2, 0, 0, 0, 0, 0], expected)
  })
}

test "a deletion that we both record is compared beside an expansion" with scenarios {
  expected = """
    HABITS
    None.

    DISAGREEMENTS
    abbreviation: A sees letters written, B supplies them
      A, line 1: Iohannes
      B, line 1: I<ex>ohannes</ex>
    letters: A reads "f", B reads "s"
      A, line 1: <del>filius</del>
      B, line 1: <del>silius</del>
    """
  with_tool(() => {
    expect compared(
      "ego Iohannes <del>filius</del> Roberti",
      "ego I<ex>ohannes</ex> <del>silius</del> Roberti",
    ) == ([1, 1, 0, 0, 0, 0], expected)
  })
}

test "a corrected word is compared with its like beside an omission" with scenarios {
  same = """
    HABITS
    None.

    DISAGREEMENTS
    correction: A marks no correction, B marks a deletion
      A, line 1: anime
      B, line 1: <del>anime</del>
    letters: A reads nothing, B reads "mee"
      A, line 1: (nothing)
      B, line 1: mee
    """
  misread = """
    HABITS
    None.

    DISAGREEMENTS
    letters: A reads "a", B reads "o"
      A, line 1: duas
      B, line 1: <del>duos</del>
    correction: A marks no correction, B marks a deletion
      A, line 1: duas
      B, line 1: <del>duos</del>
    letters: A reads nothing, B reads "acras"
      A, line 1: (nothing)
      B, line 1: acras
    """
  abbreviated = """
    HABITS
    None.

    DISAGREEMENTS
    letters: A reads nothing, B reads "duas"
      A, line 1: (nothing)
      B, line 1: duas
    abbreviation: A sees letters written, B supplies them
      A, line 1: acras
      B, line 1: <del>ac<ex>ras</ex></del>
    correction: A marks no correction, B marks a deletion
      A, line 1: acras
      B, line 1: <del>ac<ex>ras</ex></del>
    """
  damaged = """
    HABITS
    None.

    DISAGREEMENTS
    letters: A reads nothing, B reads "omnibus"
      A, line 1: (nothing)
      B, line 1: omnibus
    damage-compatible: A reads letters, B leaves a gap
      A, line 1: pertinenciis
      B, line 1: <del>pe<gap n="10"/></del>
    correction: A marks no correction, B marks a deletion
      A, line 1: pertinenciis
      B, line 1: <del>pe<gap n="10"/></del>
    """
  with_tool(() => {
    expect compared("pro salute anime et heredum", "pro salute <del>anime</del> mee et heredum")
      == ([1, 0, 0, 0, 1, 0], same)
    expect compared("dedi duas terre in uilla", "dedi <del>duos</del> acras terre in uilla")
      == ([2, 0, 0, 0, 1, 0], misread)
    expect compared("dedi acras terre", "dedi duas <del>ac<ex>ras</ex></del> terre")
      == ([1, 1, 0, 0, 1, 0], abbreviated)
    expect compared("cum pertinenciis suis", `cum omnibus <del>pe<gap n="10"/></del> suis`)
      == ([1, 0, 1, 0, 1, 0], damaged)
  })
}

test "a corrected word is compared with its like beside another correction" with scenarios {
  before = """
    HABITS
    None.

    DISAGREEMENTS
    letters: A reads "o", B reads "i"
      A, line 1: Roberto
      B, line 1: <add>Roberti</add>
    correction: A marks no correction, B marks an addition
      A, line 1: Roberto
      B, line 1: <add>Roberti</add>
    correction: A has nothing, B marks a deletion
      A, line 1: (nothing)
      B, line 1: <del>filio</del>
    """
  after = """
    HABITS
    None.

    DISAGREEMENTS
    correction: A has nothing, B marks a deletion
      A, line 1: (nothing)
      B, line 1: <del>sex</del>
    letters: A reads "x", B reads "v"
      A, line 1: xii
      B, line 1: <add>vii</add>
    correction: A marks no correction, B marks an addition
      A, line 1: xii
      B, line 1: <add>vii</add>
    """
  with_tool(() => {
    expect compared("dedi Roberto acras", "dedi <add>Roberti</add> <del>filio</del> acras")
      == ([1, 0, 0, 0, 2, 0], before)
    expect compared("dedi xii acras", "dedi <del>sex</del> <add>vii</add> acras")
      == ([1, 0, 0, 0, 2, 0], after)
  })
}
