// These tests run the real main on a simulated machine.
import server/scenarios { CommandResult, run_command, start_command, write_file }

const text_a = "d<ex>omi</ex>n<ex>u</ex>s <del>uita\nuia</del> <gap n=\"3\"/>\n"

fn with_tool(scene: fn()) {
  files = [("a", text_a), ("empty", ""), ("broken", "a\n<del>b")]
  scenarios.run(main, autostart: false, files: files.map(x => (x.0, x.1.bytes)), scene)
}

fn refusal(exit_code: u8, message: Str) -> CommandResult {
  CommandResult { exit_code, stderr: "readings: {message}\n" }
}

test "layers shows the page apart from the editor's letters" with scenarios {
  expected = """
    VISIBLE ON THE PAGE
    dns <del>uita
    uia</del> <gap n="3"/>

    SUPPLIED BY THE EDITOR
    line 1  d<ex>omi</ex>n<ex>u</ex>s  omi, u

    """
  with_tool(() => {
    expect run_command("layers a") == CommandResult { stdout: expected }
    expect run_command("layers empty").stdout.ends_with("EDITOR\nNothing.\n")
  })
}

test "a file that's malformed or can't be read is refused" with scenarios {
  with_tool(() => {
    expect run_command("layers broken") == refusal(1, "broken:2:1: <del> is never closed")
    expect run_command("layers x") == refusal(2, `"x": no such file or folder`)
    write_file("latin1", [u8(0xfe)])
    expect run_command("layers latin1").exit_code == 2
    expect run_command("--help").stdout.contains("usage")
  })
}

test "a reader that goes away ends the tool with 141" with scenarios {
  with_tool(() => {
    process = start_command("layers a")
    process.close_output()
    expect process.wait_for_exit(1m) == 141
  })
}
