// Printing a sheet with `disputes`, and making its choices with `settle`.
import server/scenarios { CommandResult, read_file, run_command, write_file }
import /src/main { refusal, with_tool, write_inputs }

const charter_a = """
  Nouerint omnes quod ego p<ex>rae</ex>dictus Iohannes de <gap n="5-7"/>
  dedi et concessi deo xii
  uirgatas in uilla cum p<ex>rae</ex>uia carta Iuonis

  """
const charter_b = """
  Noverint omnes quod ego p<ex>re</ex>dictus Iohannes de Burton
  dedi deo vii virgatas in villa cum p<ex>re</ex>via carta Yvonis

  """

test "disputes lists the layout, the habits and the places" with scenarios {
  expected = """
    ? layout
    ? habit letters: A reads "u", B reads "v"
    ? habit abbreviation: A supplies "rae", B supplies "re"
    ? 1 letters, lines 1/1: Nouerint / Noverint
    ? 2 abbreviation, lines 1/1: p<ex>rae</ex>dictus / p<ex>re</ex>dictus
    ? 3 damage-compatible, lines 1/1: <gap n="5-7"/> / Burton
    ? 4 letters, lines 2/2: et concessi / (nothing)
    ? 5 letters, lines 2/2: xii / vii
    ? 6 letters, lines 3/2: uirgatas / virgatas
    ? 7 letters, lines 3/2: uilla / villa
    ? 8 letters abbreviation, lines 3/2: p<ex>rae</ex>uia / p<ex>re</ex>via
    ? 9 letters, lines 3/2: Iuonis / Yvonis

    """
  with_tool(() => {
    write_file("a", charter_a)
    write_file("b", charter_b)
    expect run_command("disputes a b") == CommandResult { stdout: expected }
    expect run_command("disputes a a") == CommandResult {}
    expect run_command("disputes a broken") == refusal(1, "broken:2:1: <del> is never closed")
    expect run_command("disputes x b") == refusal(2, `"x": no such file or folder`)
  })
}

test "the typing of accents, ampersands, soft hyphens and line ends is only layout" with scenarios {
  with_tool(() => {
    write_inputs("Andr\u{e9} &amp; uxor\r\neius\r\n", "Andre\u{301} & ux\u{ad}or eius\n", "")
    expect run_command("disputes a b") == CommandResult { stdout: "? layout\n" }
  })
}

test "settle lists what's open, and leaves it in spots" with scenarios {
  expected = "Places settled: 1 of 2\n? layout\n? 1 letters, lines 1/1: uilla / villa\n"
  with_tool(() => {
    write_inputs(
      "in uilla dedi\nxii\n",
      "in villa dedi vii\n",
      "B 2 letters, lines 2/1: xii / vii\n",
    )
    expect run_command("settle a b sheet") == CommandResult { stdout: expected }
    expect run_command("settle a b sheet --out both") == CommandResult { stdout: expected }
    expect run_command("recover both A").stdout == "in uilla dedi\nvii\n"
    expect run_command("recover both B").stdout == "in villa dedi vii\n"
  })
}

test "a habit settles the places that have no other difference and no choice" with scenarios {
  marked = """
    # Our first sitting
    A 7 letters, lines 3/2: uilla / villa
    B habit letters: A reads "u", B reads "v"
    A habit abbreviation: A supplies "rae", B supplies "re"

    ? 1 letters, lines 1/1: Nouerint / Noverint
    B 3 damage-compatible, lines 1/1: <gap n="5-7"/> / Burton
    ? 5 letters, lines 2/2: xii / vii

    """
  expected = """
    Places settled: 5 of 9
    ? layout
    ? 4 letters, lines 2/2: et concessi / (nothing)
    ? 5 letters, lines 2/2: xii / vii
    ? 8 letters abbreviation, lines 3/2: p<ex>rae</ex>uia / p<ex>re</ex>via
    ? 9 letters, lines 3/2: Iuonis / Yvonis

    """
  recovered = """
    Noverint omnes quod ego p<ex>rae</ex>dictus Iohannes de Burton
    dedi et concessi deo xii
    virgatas in uilla cum p<ex>rae</ex>uia carta Iuonis

    """
  with_tool(() => {
    write_inputs(charter_a, charter_b, marked)
    expect run_command("settle a b sheet --out part") == CommandResult { stdout: expected }
    expect run_command("recover part A") == CommandResult { stdout: recovered }
  })
}

test "a habit leaves a misread word open if its expansions differ too" with scenarios {
  expected = """
    Places settled: 1 of 4
    ? 1 letters spacing, lines 1/1: <ex>con</ex> firmaui / <ex>con</ex>firmavi
    ? 3 letters abbreviation, lines 2/2: pa<ex>r</ex>uus / p<ex>r</ex>avus
    ? 4 letters correction, lines 3/3: <del><ex>non </ex></del>uult / <ex>non </ex>vult

    """
  with_tool(() => {
    write_inputs(
      "<ex>con</ex> firmaui in uilla\nqui pa<ex>r</ex>uus est\net <del><ex>non </ex></del>uult dare\n",
      "<ex>con</ex>firmavi in villa\nqui p<ex>r</ex>avus est\net <ex>non </ex>vult dare\n",
      "B habit letters: A reads \"u\", B reads \"v\"\n",
    )
    expect run_command("settle a b sheet") == CommandResult { stdout: expected }
  })
}

test "with nothing open, what's written is an ordinary transcription" with scenarios {
  a = """
    ego <del>filius
    Roberti</del> dedi et concessi deo xii
    acras <del>in uilla</del> de <del>Burton</del> cum suis

    """
  b = "ego <del>filius Ruberti</del> dedi deo vii acras <del>in uilla de Burton</del> cum suis\n"
  marked = """
    A layout
    = 1 letters, lines 2/1: Roberti</del> / Ruberti</del>
    Rodberti</del>
    = 2 letters, lines 2/1: et concessi / (nothing)
    <ex>et</ex> concessi
    B 3 letters, lines 2/1: xii / vii
    B 4 correction, lines 3/1: uilla</del> de <del>Burton</del> / uilla de Burton</del>

    """
  expected = """
    ego <del>filius
    Rodberti</del> dedi <ex>et</ex> concessi deo vii
    acras <del>in uilla de Burton</del> cum suis

    """
  with_tool(() => {
    write_inputs(a, b, marked)
    expect run_command("settle a b sheet --out agreed")
      == CommandResult { stdout: "Places settled: 4 of 4\n" }
    expect read_file("agreed") == expected
    expect run_command("recover agreed B") == CommandResult { stdout: expected }
    expect run_command("disputes agreed agreed") == CommandResult {}

    write_file("sheet", marked.replace("Rodberti</del>", "Rodberti</add>"))
    expect run_command("settle a b sheet --out agreed")
      == refusal(1, "sheet:3:9: expected </del> before </add>")
    expect read_file("agreed") == expected
  })
}

test "an old sheet is refused, however its lines end, and nothing is written" with scenarios {
  marked = "\u{feff}# Made before uilla was changed\nB 1 letters, lines 1/1: xii / vii\n"
  ending = each("\n", "\r\n", "\r", "\u{2028}")
  message = "sheet:2:1: disputes prints no such line for these texts, so has one of them changed?"
  with_tool(() => {
    write_inputs(
      "in uilla dedi xii acras\n",
      "in villa dedi vii acras\n",
      marked.replace("\n", ending),
    )
    expect run_command("settle a b sheet --out both") == refusal(1, message)
    expect read_file("both") is none
  })
}
