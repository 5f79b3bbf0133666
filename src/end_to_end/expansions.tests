// Expansions that differ, or that spell what the other scholar sees written.
import server/scenarios { read_file }
import /src/main { compared, with_tool }

test "an expansion in another place is an abbreviation, and nothing else" with scenarios {
  a = "cum frat<ex>e</ex>r suo"
  b = "cum fratr<ex>e</ex> suo"
  spot = `<rdg wit="A">frat<ex>e</ex>r</rdg><rdg wit="B">fratr<ex>e</ex></rdg>`
  with_tool(() => {
    expect compared(a, b).0 == [0, 1, 0, 0, 0, 0]
    expect read_file("both") == "cum <app type=\"abbreviation\">{spot}</app> suo\n"
  })
}

test "letters that one supplies and the other sees written aren't listed as omitted"
    with scenarios {
  a = "ego Ioh<ex>ann</ex>es dedi Ioh<ex>ann</ex>i filio meo u<ex>er</ex>ba mea"
  b = "ego Johannes dedi Johanni filio meo verba mea"
  expected = """
    HABITS
    3 times, abbreviation: A supplies letters, B sees them written
      Ioh<ex>ann</ex>es / Johannes
      Ioh<ex>ann</ex>i / Johanni
      u<ex>er</ex>ba / verba
    2 times, letters: A reads "I", B reads "J"
      Ioh<ex>ann</ex>es / Johannes
      Ioh<ex>ann</ex>i / Johanni

    DISAGREEMENTS
    letters: A reads "I", B reads "J"
      A, line 1: Ioh<ex>ann</ex>es
      B, line 1: Johannes
    abbreviation: A supplies letters, B sees them written
      A, line 1: Ioh<ex>ann</ex>es
      B, line 1: Johannes
    letters: A reads "I", B reads "J"
      A, line 1: Ioh<ex>ann</ex>i
      B, line 1: Johanni
    abbreviation: A supplies letters, B sees them written
      A, line 1: Ioh<ex>ann</ex>i
      B, line 1: Johanni
    letters: A reads "u", B reads "v"
      A, line 1: u<ex>er</ex>ba
      B, line 1: verba
    abbreviation: A supplies letters, B sees them written
      A, line 1: u<ex>er</ex>ba
      B, line 1: verba
    """
  with_tool(() => { expect compared(a, b) == ([3, 3, 0, 0, 0, 0], expected) })
}
