// What `layers` and `compare` print, and how it's laid out.
import server/scenarios { CommandResult, run_command, write_file }
import /src/main { compared, with_tool }

test "layers shows the page apart from the editor's letters" with scenarios {
  expected = """
    VISIBLE ON THE PAGE
    dns <del>uita
    uia</del> <gap n="3"/>

    SUPPLIED BY THE EDITOR
    line 1  d<ex>omi</ex>n<ex>u</ex>s  omi, u

    """
  with_tool(() => {
    expect run_command("layers a") == CommandResult { stdout: expected }
    expect run_command("layers empty").stdout.ends_with("EDITOR\nNone.\n")
  })
}

test "layers lists each word that has an expansion, even if none of it is written" with scenarios {
  text = """
    In n<ex>omi</ex>ne d<ex>omi</ex>n<ex>u</ex>s
    sciant <del>q<ex>uod</ex></del> <gap n="3-5"/> <ex>et</ex> dedi

    """
  expected = """
    VISIBLE ON THE PAGE
    In nne dns
    sciant <del>q</del> <gap n="3-5"/>  dedi

    SUPPLIED BY THE EDITOR
    line 1  n<ex>omi</ex>ne            omi
    line 1  d<ex>omi</ex>n<ex>u</ex>s  omi, u
    line 2  <del>q<ex>uod</ex></del>   uod
    line 2  <ex>et</ex>                et

    """
  with_tool(() => {
    write_file("a", text)
    expect run_command("layers a") == CommandResult { stdout: expected }
  })
}

test "compare counts and lists the disagreements" with scenarios {
  expected = """
    SUMMARY
    letters            2
    abbreviation       1
    damage-compatible  1
    damage-conflict    0
    correction         0
    spacing            0

    HABITS
    2 times, letters: A reads "u", B reads "v"
      <del>uita / <del>vita</del>
      uia</del> / <del>via</del>

    DISAGREEMENTS
    abbreviation: A supplies "u", B supplies "i"
      A, line 1: d<ex>omi</ex>n<ex>u</ex>s
      B, line 1: d<ex>omi</ex>n<ex>i</ex>s
    letters: A reads "u", B reads "v"
      A, line 1: <del>uita
      B, line 1: <del>vita</del>
    letters: A reads "u", B reads "v"
      A, line 2: uia</del>
      B, line 2: <del>via</del>
    damage-compatible: A leaves a gap, B reads letters
      A, line 2: <gap n="3"/>
      B, line 2: est

    """
  with_tool(() => {
    expect run_command("compare a b") == CommandResult { stdout: expected }
    expect run_command("compare a a").stdout.ends_with("DISAGREEMENTS\nNone.\n")
    expect run_command("compare a empty").stdout.contains("B, line 1: (nothing)")
  })
}

test "omitted words are placed on the line of the word before them" with scenarios {
  expected = """
    HABITS
    None.

    DISAGREEMENTS
    letters: A reads "non", B reads nothing
      A, line 1: non
      B, line 2: (nothing)
    """
  with_tool(() => {
    expect compared("ego dedi non terram", "ego\ndedi\nterram") == ([1, 0, 0, 0, 0, 0], expected)
  })
}

test "the report abridges a long passage" with scenarios {
  with_tool(() => {
    write_file("long", "first {"word ".repeat(100)}last")
    lines = run_command("compare long empty").stdout.lines().map(line => "{line}")
    expect lines.all(line => line.size < 130)
    expect lines.any(line => line.starts_with("  A, line 1: first word") and line.ends_with("last"))
  })
}

test "a long omission is shown by its two ends" with scenarios {
  a = """
    dedi deo
    in liberam puram et perpetuam elemosinam cum omnibus pertinenciis suis in pratis pascuis uiis semitis aquis molendinis stagnis et piscariis infra uillam et extra
    Hiis testibus
    """
  expected = """
    HABITS
    None.

    DISAGREEMENTS
    letters: A reads "inliberampurametperpetuamelemosin […] nisstagnisetpiscariisinfrauillametextra", B reads nothing
      A, line 2: in liberam puram et perpetuam elemosinam […] agnis et piscariis infra uillam et extra
      B, line 1: (nothing)
    """
  with_tool(() => {
    expect compared(a, "dedi deo\nHiis testibus") == ([1, 0, 0, 0, 0, 0], expected)
  })
}

test "a file's control characters don't reach the terminal" with scenarios {
  with_tool(() => {
    write_file("odd", "a\u{1b}[2J b\u{1b}[2J<ex>\u{1b}</ex>")
    expect not run_command("compare a odd").stdout.contains("\u{1b}")
    expect not run_command("layers odd").stdout.contains("\u{1b}")
  })
}

test "lines may end in a lone carriage return" with scenarios {
  expected = """
    HABITS
    None.

    DISAGREEMENTS
    letters: A reads "u", B reads "v"
      A, line 2: uita
      B, line 1: vita
    """
  with_tool(() => {
    expect compared("do\rmine uita", "domine vita") == ([1, 0, 0, 0, 0, 0], expected)
  })
}

test "nothing that's printed depends on how lines are ended" with scenarios {
  ending = each("\r\n", "\r", "\u{85}", "\u{2028}", "\u{2029}")
  text = each("d<ex>omi\nn</ex>\nis\n\n<del>ui\nta \n uia</del>\n", "a\n\nþ <del>b\n")
  command = each("compare a b", "compare a empty", "layers a")
  with_tool(() => {
    write_file("a", text)
    expected = run_command(command)
    write_file("a", text.replace("\n", ending))
    expect run_command(command) == expected
  })
}
