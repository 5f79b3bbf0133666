import ./samples { app }

test "each scholar gets the agreed text and their own readings" {
  text = "<del>x {app("letters", "uita", "vita")}</del>\n"
  expect recover(text, :a) == "<del>x uita</del>\n"
  expect recover(text, :b) == "<del>x vita</del>\n"
  expect write(parse(text)) == text
}

test "a continued tag is joined to the one before it" {
  text = "<del>x</del>" + app("letters", `<del continued="yes">y</del>`, "y")
  expect recover(text, :a) == "<del>xy</del>"
  expect recover(text, :b) == "<del>x</del>y"
  expect recover(`<del>x</del> <del continued="yes">y</del>`, :a) == "<del>x</del> <del>y</del>"
}

test "a tag that crosses the edge of a reading is refused" {
  expect recover(app("letters", "<del>a", "<del>b") + "</del>", :a) fails scan.ParseError {
    message: "<del> is never closed",
    ..,
  }

  expect recover("<del>" + app("letters", "a</del>", "b</del>"), :a) fails scan.ParseError {
    message: "</del> closes nothing",
    ..,
  }
}

test "a dispute that's cut short is refused" {
  text = app("letters", "a", "b")
  expect recover(text[..each(1..text.size)], :a) fails scan.ParseError { .. }
}

test "the check before saving notices a lost byte, the wrong scholar and crossed tags" {
  text = "x {app("letters", "uita", "vita")}\r\n"
  expect gives_back(text, :a, "x uita\r\n") and gives_back(text, :b, "x vita\r\n")
  expect not gives_back(text, :a, "x uita\n")
  expect not gives_back(text, :a, "x vita\r\n")
  expect not gives_back(app("letters", "<del>a", "<del>b") + "</del>", :a, "<del>a</del>")
}
