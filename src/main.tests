// These tests run the real main on a simulated machine, to check its files and exit codes. Those in
// end_to_end/ use the same helpers to check its answers, with a file for each subject.
import server/scenarios {
  CommandResult, check_all_or_nothing, read_file, run_command, start_command, write_file,
}

pub const text_a = "d<ex>omi</ex>n<ex>u</ex>s <del>uita\nuia</del> <gap n=\"3\"/>\n"
pub const text_b = "d<ex>omi</ex>n<ex>i</ex>s <del>vita</del>\r\n<del>via</del> est"

pub fn with_tool(scene: fn()) {
  files = [("a", text_a), ("b", text_b), ("empty", ""), ("broken", "a\n<del>b")]
  scenarios.run(main, autostart: false, files: files.map(x => (x.0, x.1.bytes)), scene)
}

pub fn refusal(exit_code: u8, message: Str) -> CommandResult {
  CommandResult { exit_code, stderr: "readings: {message}\n" }
}

// The summary's counts, and then the rest of the report.
pub fn compared(a: Str, b: Str) -> (List<Int>, Text) {
  write_file("a", "{a}\n")
  write_file("b", "{b}\n")
  result = run_command("compare a b --out both")
  expect result.exit_code == 0
  expect run_command("recover both A") == CommandResult { stdout: "{a}\n" }
  expect run_command("recover both B") == CommandResult { stdout: "{b}\n" }

  (summary, rest) = result.stdout.cut_text("\n\n")
  counts = summary.words().filter_map(word => word.to_int())
  (counts, "{(rest else "").trim_end()}")
}

pub fn write_inputs(a: Str, b: Str, marked: Str) {
  for (name, text) in [("a", a), ("b", b), ("sheet", marked)] { write_file(name, text) }
}

test "a file that's malformed or can't be read is refused" with scenarios {
  with_tool(() => {
    expect run_command("layers broken") == refusal(1, "broken:2:1: <del> is never closed")
    expect run_command("layers x") == refusal(2, `"x": no such file or folder`)
    write_file("latin1", [u8(0xfe)])
    expect run_command("layers latin1").exit_code == 2
    expect run_command("compare a").exit_code == 2
    expect run_command("--help").stdout.contains("usage")
  })
}

test "crossed tags and an overlong gap are refused with their file, line and column"
    with scenarios {
  with_tool(() => {
    write_file("plain", "dedi duas acras\n")
    write_file("crossed", "dedi\n<del>duas <add>acras</del></add>\n")
    write_file("long", "dedi <gap n=\"10001\"/>\n")
    expect run_command("compare plain crossed")
      == refusal(1, "crossed:2:21: expected </add> before </del>")

    advice = `write a gap as <gap/>, <gap n="3"/> or <gap n="3-5"/>, with lengths from 1 to 10000`
    expect run_command("compare long plain") == refusal(1, "long:1:6: {advice}")
  })
}

test "nothing is written if a transcription is malformed or the folder is missing" with scenarios {
  with_tool(() => {
    expect run_command("compare a broken -o both").exit_code == 1
    expect read_file("both") is none

    write_file("a", "dedi xii acras\n")
    write_file("b", "dedi vii acras\n")
    unsaved = run_command("compare a b -o nowhere/both")
    expect unsaved.exit_code == 3 and unsaved.stdout == ""
    expect read_file("nowhere/both") is none
  })
}

test "neither transcription is overwritten" with scenarios {
  with_tool(() => {
    for out in ["a", "./b"] {
      expect run_command("compare a b -o {out}")
        == refusal(2, "--out would overwrite one of the transcriptions")
    }

    expect read_file("a") == text_a and read_file("b") == text_b
  })
}

test "settle overwrites none of its inputs, and fails as compare does" with scenarios {
  marked = "B 1 letters, lines 1/1: xii / vii\n"
  with_tool(() => {
    write_inputs("dedi xii acras\n", "dedi vii acras\n", marked)
    expect run_command("settle a b sheet --out sheet")
      == refusal(2, "--out would overwrite the sheet")
    for out in ["a", "./b"] {
      expect run_command("settle a b sheet -o {out}")
        == refusal(2, "--out would overwrite one of the transcriptions")
    }

    expect read_file("a") == "dedi xii acras\n" and read_file("b") == "dedi vii acras\n"
    expect read_file("sheet") == marked
    expect run_command("settle a b x") == refusal(2, `"x": no such file or folder`)
    expect run_command("settle a broken sheet") == refusal(1, "broken:2:1: <del> is never closed")
    expect run_command("settle a b sheet -o nowhere/both").exit_code == 3
  })
}

test "whatever fails, the combined file is the old one or the new one" with scenarios {
  with_tool(() => {
    write_file("both", "old")
    check_all_or_nothing("compare a b -o both", reads: ["recover both A"])
  })
}

test "whatever fails, the settled file is the old one or the new one" with scenarios {
  with_tool(() => {
    write_inputs("xii", "vii", "B 1 letters, lines 1/1: xii / vii")
    write_file("both", "old")
    check_all_or_nothing("settle a b sheet -o both", reads: ["recover both A"])
  })
}

test "a reader that goes away ends the tool with 141" with scenarios {
  with_tool(() => {
    process = start_command("layers a")
    process.close_output()
    expect process.wait_for_exit(1m) == 141
  })
}
