// These tests run the real main on a simulated machine.
import server/scenarios {
  CommandResult, check_all_or_nothing, read_file, run_command, start_command, write_file,
}

const text_a = "d<ex>omi</ex>n<ex>u</ex>s <del>uita\nuia</del> <gap n=\"3\"/>\n"
const text_b = "d<ex>omi</ex>n<ex>i</ex>s <del>vita</del>\r\n<del>via</del> est"

fn with_tool(scene: fn()) {
  files = [("a", text_a), ("b", text_b), ("empty", ""), ("broken", "a\n<del>b")]
  scenarios.run(main, autostart: false, files: files.map(x => (x.0, x.1.bytes)), scene)
}

fn refusal(exit_code: u8, message: Str) -> CommandResult {
  CommandResult { exit_code, stderr: "readings: {message}\n" }
}

test "layers shows the page apart from the editor's letters" with scenarios {
  expected = """
    VISIBLE ON THE PAGE
    dns <del>uita
    uia</del> <gap n="3"/>

    SUPPLIED BY THE EDITOR
    line 1  d<ex>omi</ex>n<ex>u</ex>s  omi, u

    """
  with_tool(() => {
    expect run_command("layers a") == CommandResult { stdout: expected }
    expect run_command("layers empty").stdout.ends_with("EDITOR\nNone.\n")
  })
}

test "compare counts and lists the disagreements" with scenarios {
  expected = """
    SUMMARY
    letters            2
    abbreviation       1
    damage-compatible  1
    damage-conflict    0
    correction         0
    spacing            0

    HABITS
    2 times, letters: A reads "u", B reads "v"
      <del>uita / <del>vita</del>
      uia</del> / <del>via</del>

    DISAGREEMENTS
    abbreviation: A supplies "u", B supplies "i"
      A, line 1: d<ex>omi</ex>n<ex>u</ex>s
      B, line 1: d<ex>omi</ex>n<ex>i</ex>s
    letters: A reads "u", B reads "v"
      A, line 1: <del>uita
      B, line 1: <del>vita</del>
    letters: A reads "u", B reads "v"
      A, line 2: uia</del>
      B, line 2: <del>via</del>
    damage-compatible: A leaves a gap, B reads letters
      A, line 2: <gap n="3"/>
      B, line 2: est

    """
  with_tool(() => {
    expect run_command("compare a b") == CommandResult { stdout: expected }
    expect run_command("compare a a").stdout.ends_with("DISAGREEMENTS\nNone.\n")
    expect run_command("compare a empty").stdout.contains("B, line 1: (nothing)")
  })
}

test "recover prints one scholar's text, and adds nothing" with scenarios {
  with_tool(() => {
    write_file("both", `x <app type="letters"><rdg wit="A">u</rdg><rdg wit="B">v</rdg></app>`)
    expect run_command("recover both A") == CommandResult { stdout: "x u" }
    expect run_command("recover both b") == CommandResult { stdout: "x v" }
    expect run_command("recover both C") == refusal(2, "the scholar has to be A or B")
    expect run_command("recover broken A") == refusal(1, "broken:2:1: <del> is never closed")
  })
}

test "compare writes a combined transcription that gives both texts back" with scenarios {
  with_tool(() => {
    expect run_command("compare a b --out both") == run_command("compare a b")
    expect run_command("recover both A") == CommandResult { stdout: text_a }
    expect run_command("recover both B") == CommandResult { stdout: text_b }
  })
}

test "neither transcription is overwritten" with scenarios {
  with_tool(() => {
    for out in ["a", "./b"] {
      expect run_command("compare a b -o {out}")
        == refusal(2, "--out would overwrite one of the transcriptions")
    }

    expect read_file("a") == text_a and read_file("b") == text_b
  })
}

test "nothing is written if a transcription is malformed or the folder is missing" with scenarios {
  with_tool(() => {
    expect run_command("compare a broken -o both").exit_code == 1
    expect read_file("both") is none
    expect run_command("compare a b -o nowhere/both").exit_code == 3
  })
}

test "whatever fails, the combined file is the old one or the new one" with scenarios {
  with_tool(() => {
    write_file("both", "old")
    check_all_or_nothing("compare a b -o both", reads: ["recover both A"])
  })
}

test "the report abridges a long passage" with scenarios {
  with_tool(() => {
    write_file("long", "first {"word ".repeat(100)}last")
    lines = run_command("compare long empty").stdout.lines().map(line => "{line}")
    expect lines.all(line => line.size < 130)
    expect lines.any(line => line.starts_with("  A, line 1: first word") and line.ends_with("last"))
  })
}

test "a file's control characters don't reach the terminal" with scenarios {
  with_tool(() => {
    write_file("odd", "a\u{1b}[2J b\u{1b}[2J<ex>\u{1b}</ex>")
    expect not run_command("compare a odd").stdout.contains("\u{1b}")
    expect not run_command("layers odd").stdout.contains("\u{1b}")
  })
}

test "a file that's malformed or can't be read is refused" with scenarios {
  with_tool(() => {
    expect run_command("layers broken") == refusal(1, "broken:2:1: <del> is never closed")
    expect run_command("layers x") == refusal(2, `"x": no such file or folder`)
    write_file("latin1", [u8(0xfe)])
    expect run_command("layers latin1").exit_code == 2
    expect run_command("--help").stdout.contains("usage")
  })
}

test "a reader that goes away ends the tool with 141" with scenarios {
  with_tool(() => {
    process = start_command("layers a")
    process.close_output()
    expect process.wait_for_exit(1m) == 141
  })
}
