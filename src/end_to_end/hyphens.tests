// Words that a hyphen carries over a line.
import server/scenarios { CommandResult, run_command, write_file }
import /src/main { compared, with_tool, write_inputs }

test "a hyphen at a line's end is no misreading, and hides none" with scenarios {
  misread = """
    HABITS
    None.

    DISAGREEMENTS
    letters: A reads "x", B reads "v"
      A, line 2: xii
      B, line 1: vii
    """
  with_tool(() => {
    expect compared("dedi con-\ncessi deo xii acras ter-\nre", "dedi concessi deo vii acras terre")
      == ([1, 0, 0, 0, 0, 0], misread)
    expect compared(
      "ego <del>Ro-</del>\r\n<del>berti</del> de Tutte- \r\nb<ex>ur</ex>ia con-\r\nfirmaui\r",
      "ego <del>Rober-\nti</del> de Tutteb<ex>ur</ex>ia con\nfirmaui",
    ) == ([0, 0, 0, 0, 0, 0], "HABITS\nNone.\n\nDISAGREEMENTS\nNone.")
  })
}

test "a hyphen at a line's end takes up no letter of a gap" with scenarios {
  expected = """
    HABITS
    None.

    DISAGREEMENTS
    damage-compatible: A reads letters, B leaves a gap
      A, line 1: con- | cessi
      B, line 1: <gap n="8"/>
    damage-conflict: A reads letters, B leaves a longer gap
      A, line 2: con- | firmaui
      B, line 1: <gap n="11"/>
    """
  with_tool(() => {
    expect compared(
      "dedi con-\ncessi deo et con-\nfirmaui eis",
      `dedi <gap n="8"/> deo et <gap n="11"/> eis`,
    ) == ([0, 0, 1, 1, 0, 0], expected)
  })
}

test "a word that's carried over is at odds with a space" with scenarios {
  expected = """
    HABITS
    None.

    DISAGREEMENTS
    spacing: A joins words, B divides them
      A, line 1: con- | cessi
      B, line 1: con cessi
    """
  with_tool(() => {
    expect compared("dedi con-\ncessi deo", "dedi con cessi deo") == ([0, 0, 0, 0, 0, 1], expected)
  })
}

test "a word that's carried over is layout on the sheet, and counts for a habit" with scenarios {
  expected = """
    ? layout
    ? habit letters: A reads "u", B reads "v"
    ? 1 letters, lines 1/1: ui- | lla / villa
    ? 2 letters, lines 3/1: uia / via

    """
  with_tool(() => {
    write_inputs("in ui-\nlla de Bur-\nton cum uia\n", "in villa de Burton cum via\n", "")
    expect run_command("disputes a b") == CommandResult { stdout: expected }
  })
}

test "hyphens at the ends of lines hide no misreading between two gaps" with scenarios {
  a = "ego<gap/>dedietconcessideoet-\necclesiesanctemariexii-\nacrasterreinuilladeburton"
  b = "egoiohannesdedietconcessideoetecclesiesanctemarieviiacrasterreinuilla<gap/>burton"
  expected = """
    HABITS
    None.

    DISAGREEMENTS
    damage-compatible: A leaves a gap, B reads letters
      A, line 1: <gap/>
      B, line 1: iohannes
    letters: A reads "x", B reads "v"
      A, line 2: x
      B, line 1: v
    damage-compatible: A reads letters, B leaves a gap
      A, line 3: de
      B, line 1: <gap/>
    """
  with_tool(() => { expect compared(a, b) == ([1, 0, 2, 0, 0, 0], expected) })
}

test "a hyphen that carries no word over is a letter" with scenarios {
  expected = """
    ? habit letters: A reads "-", B reads nothing
    ? 1 letters, lines 1/1: con-cessi / concessi
    ? 2 letters, lines 1/1: - / (nothing)
    ? 3 letters, lines 2/2: terre- / terre

    """
  with_tool(() => {
    write_inputs(
      "dedi con-cessi deo xii -\nacras terre-\n",
      "dedi concessi deo xii\nacras terre\n",
      "",
    )
    expect run_command("disputes a b") == CommandResult { stdout: expected }
  })
}

test "choosing a scholar's layout keeps their hyphens" with scenarios {
  with_tool(() => {
    write_inputs(
      "dedi con-\ncessi deo xii acras ter-\nre\n",
      "dedi concessi deo vii acras terre\n",
      "A layout\nB 1 letters, lines 2/1: xii / vii\n",
    )
    expect run_command("settle a b sheet --out agreed")
      == CommandResult { stdout: "Places settled: 1 of 1\n" }
    expect run_command("recover agreed B")
      == CommandResult { stdout: "dedi con-\ncessi deo vii acras ter-\nre\n" }
  })
}

test "layers shows a hyphen at a line's end as it was typed" with scenarios {
  expected = """
    VISIBLE ON THE PAGE
    p-
    dcs

    SUPPLIED BY THE EDITOR
    line 1  p<ex>re</ex>-  re
    line 2  d<ex>i</ex>cs  i

    """
  with_tool(() => {
    write_file("a", "p<ex>re</ex>-\nd<ex>i</ex>cs\n")
    expect run_command("layers a") == CommandResult { stdout: expected }
  })
}
