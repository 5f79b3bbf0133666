import ./pipeline { collation_of }
import ./samples { Page, both_readings, ideographs }

fn sections_of(one: Str, other: Str) -> List<Section> {
  found = collation_of(one, other)
  sections(found.a, found.b, found.verdicts)
}

// Shows a place as [A/B], and layout as <<A/B>>.
fn shown(one: Str, other: Str) -> Text {
  var text = ""
  for each in sections_of(one, other) {
    (a, b) = (markup.spell(each.segment.a), markup.spell(each.segment.b))
    text.add(if each.place is not none { "[{a}/{b}]" } else if a == b { a } else { "<<{a}/{b}>>" })
  }

  text
}

test "white space that's only typed differently is no part of a place, and parts two" {
  expect shown("x\nuita\r\nuia  y", "x vita\nvia y")
    == "x<<\n/ >>[uita/vita]<<\r\n/\n>>[uia/via]<<  / >>y"
  expect shown("uita\ndo\nmine", "vita domine") == "[uita/vita]<<\n/ >><<do\nmine/domine>>"
  expect shown("<del>uita\nuia</del>", "<del>vita via</del>")
    == "[<del>uita/<del>vita]<<\n/ >>[uia</del>/via</del>]"
}

test "white space with different tags open stays in its place" {
  (a, b) = ("<del>uita\nuia</del>", "<del>vita</del> <del>via</del>")
  expect shown("{a}\nx", "{b} x") == "[{a}/{b}]<<\n/ >>x"
}

test "white space that only one scholar has stays in its place" {
  expect shown("x y z", "x z") == "x [y /]z"
  expect shown("x y z", "x\nz") == "x[ y/]<< /\n>>z"
  expect shown("ui\nta\n", "vita") == "[ui\nta\n/vita]"

  (before, after) = (ideographs(0, 41), ideographs(50, 41))
  expect shown("{before}\nu{after}", "{before}v{after}") == "{before}[\nu/v]{after}"
}

test "white space inside an entry parts it only beside another entry" {
  expect shown("<del>x</del>\n<del>y</del>", "x y") == "[<del>x</del>\n<del>y</del>/x y]"
  expect shown("<del>x</del>\n<del>uia</del>", "x via")
    == "[<del>x</del>/x]<<\n/ >>[<del>uia</del>/via]"
}

test "a place takes in the words whose tags differ, but not the layout around them" {
  expect shown("w\n<del>x</del> y <del>z</del>\nw", "w <del>x y z</del> w")
    == "w<<\n/ >>[<del>x</del> y <del>z</del>/<del>x y z</del>]<<\n/ >>w"
}

test "only a difference outside the places is one of layout" {
  expect layouts_differ(sections_of("x\nuita", "x vita"))
  expect layouts_differ(sections_of("&amp; uita", "& vita"))
  expect not layouts_differ(sections_of("x ui\nta", "x vita"))
  expect not layouts_differ(sections_of("", ""))
}

test "every byte is in one section, and every finding in one place" (page: Page) {
  (a, b) = both_readings(page)
  all = sections_of(a, b)
  expect all.map(each => markup.spell(each.segment.a)).join("") == a
  expect all.map(each => markup.spell(each.segment.b)).join("") == b

  verdicts = collation_of(a, b).verdicts
  expect all.filter_map(each => each.place).flat_map(place => place.findings)
    == verdicts.flat_map(verdict => verdict.findings)
}
