// Getting each scholar's text back from the combined transcription.
import server/scenarios { CommandResult, run_command, write_file }
import /src/main { refusal, text_a, text_b, with_tool }

test "recover prints one scholar's text, and adds nothing" with scenarios {
  with_tool(() => {
    write_file("both", `x <app type="letters"><rdg wit="A">u</rdg><rdg wit="B">v</rdg></app>`)
    expect run_command("recover both A") == CommandResult { stdout: "x u" }
    expect run_command("recover both b") == CommandResult { stdout: "x v" }
    expect run_command("recover both C") == refusal(2, "the scholar has to be A or B")
    expect run_command("recover broken A") == refusal(1, "broken:2:1: <del> is never closed")
  })
}

test "recover joins up a tag that was interrupted around a spot" with scenarios {
  a = "<rdg wit=\"A\"><del continued=\"yes\">uilla\nde</del></rdg>"
  b = "<rdg wit=\"B\"><del continued=\"yes\">uilla</del>\n<del>de</del></rdg>"
  both = "<del>in </del><app type=\"layout\">{a}{b}</app><del continued=\"yes\"> Burton</del>\n"
  with_tool(() => {
    write_file("both", both)
    expect run_command("recover both B")
      == CommandResult { stdout: "<del>in uilla</del>\n<del>de Burton</del>\n" }
  })
}

test "compare writes a combined transcription that gives both texts back" with scenarios {
  with_tool(() => {
    expect run_command("compare a b --out both") == run_command("compare a b")
    expect run_command("recover both A") == CommandResult { stdout: text_a }
    expect run_command("recover both B") == CommandResult { stdout: text_b }
  })
}

test "every byte of a file comes back, even those that count for nothing" with scenarios {
  odd = each(
    "\u{feff}a\u{feff}",
    "a\rb\r\n\r\n \t",
    "e\u{301} \u{e9} &amp; & &lt;app&gt; >",
    "\u{0}\u{1b}\u{a0}\u{2028}\u{10ffff}",
    `<gap /><gap n="03-3"  /><del></del><ex></ex> <add> </add>`,
  )
  with_tool(() => {
    write_file("odd", odd)
    for (files, scholar) in [("odd b", "A"), ("b odd", "B"), ("odd odd", "A"), ("empty odd", "B")] {
      expect run_command("compare {files} --out both").exit_code == 0
      expect run_command("recover both {scholar}") == CommandResult { stdout: odd }
    }
  })
}
