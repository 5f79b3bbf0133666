// Examples of the limits that README.md admits. These answers aren't the ideal ones, so if you
// improve one, take its limit out of README.md and its case out of here.
import server/scenarios { read_file, run_command }
import /src/main { with_tool, write_inputs }
import ../shorthand { listed, said }

test "a mistyped line of the sheet, or an empty tag, is taken for our own reading" with scenarios {
  line = each(
    "b 2 letters, lines 1/1: uilla / villa",
    "B 2 letters, lines 1/1: uilla / villa ",
    "<ex></ex>",
  )
  with_tool(() => {
    marked = "= 1 letters, lines 1/1: xii / vii\n{line}\n"
    write_inputs("dedi xii in uilla\n", "dedi vii in villa\n", marked)
    expect run_command("settle a b sheet --out agreed").exit_code == 0
    expect run_command("recover agreed A").stdout == "dedi {line.trim_end()} in uilla\n"
  })
}

test "a space beside an expansion, or an expansion beside a gap, may go unreported" {
  expect listed("(con)cessi", "con cessi") == "abbreviation (con)cessi/con cessi"
  expect listed("d(omi)#2", "d(eca)ni") == "compatible d(omi)#2/d(eca)ni"
}

test "a hyphen that carries a word over may be taken for a letter near another hyphen" {
  expect said("de Vil-\nleneuve", "de Vil(le)-neuve").starts_with(`reads "-", reads nothing`)
  expect listed("dedi con-\ncessi deo", "dedi - deo") == "letters con-/-; letters cessi/"
  expect said("Saint-\nDenis", "S(aint-)Denis").starts_with(`reads "aint", reads nothing`)
}

test "a hyphen that we both have may be misread, if it follows an expansion for only one of us" {
  (a, b) = ("ab (ab) -\n(ab) ab (b a) x", "ab (b a)-\n(ab) ab (ab) x")
  expect not said(a, b).contains("reads")
  expect said("{a} uita", "{b} vita").contains(`reads "-", reads nothing`)
}

test "an accent after an expansion goes with the last written letter" {
  expect said("caf(e)\u{301}", "caf(\u{e9})").starts_with("reads \"f\u{301}\", reads \"f\"")
}

test "marking a word may change what's misread beside a gap" {
  expect said("de", "# d").contains(`reads nothing, reads "d"`)
  expect not said("de", "# <del>d</del>").contains(`reads "`)
}

test "a deletion that we both record is disputed between two omissions that are alike" {
  expect listed("xii <del>de</del>", "<del>d</del> xii")
    == "correction /<del>d</del>; correction <del>de</del>/"
}

test "a deleted word against its abbreviation is also said to face nothing" {
  expect said("<del>acras</del>", "ac(ras)").ends_with("marks a deletion, has nothing")
}

test "deleted gaps at different places are taken to cover the words between them" {
  a = "ego <del>#</del> de burton dedi duas acras de terre"
  b = "ego de burton dedi duas acras de <del>#</del> terre"
  expect said(a, b).starts_with("leaves a gap, reads letters")
}

test "it isn't said who reads more of a word, if both leave a gap in it" {
  expect said("filius #", "filius Rob#") == "leaves a gap, leaves a gap"
}
