// Scripts that have no spaces, or that join letters.
import server/scenarios { read_file }
import /src/main { compared, with_tool }

test "a text without spaces has a place for each run in dispute" with scenarios {
  a = "其為人也孝弟而好犯上者鮮矣\n不好犯上而好作亂者未之有也\n君子務本本立而道生\n孝弟也者其為仁之本與"
  b = "其為人也孝悌而好\n犯上者尠矣不好犯\n上而好作亂者未之\n有也君子敄夲本立\n而道生孝悌也者其\n為仁之本與"
  expected = """
    HABITS
    2 times, letters: A reads "弟", B reads "悌"
      弟 / 悌

    DISAGREEMENTS
    letters: A reads "弟", B reads "悌"
      A, line 1: 弟
      B, line 1: 悌
    letters: A reads "鮮", B reads "尠"
      A, line 1: 鮮
      B, line 2: 尠
    letters: A reads "務本", B reads "敄夲"
      A, line 3: 務本
      B, line 4: 敄夲
    letters: A reads "弟", B reads "悌"
      A, line 4: 弟
      B, line 5: 悌
    """
  spot = `<app type="letters"><rdg wit="A">務本</rdg><rdg wit="B">敄夲</rdg></app>`
  with_tool(() => {
    expect compared(a, b) == ([4, 0, 0, 0, 0, 0], expected)
    expect (read_file("both") else "").contains("君子{spot}本立")
  })
}

test "in Devanagari, dividing a syllable is no misreading" with scenarios {
  a = "ॐ तत् सत् इति\nतत्\nसत् र<ex>ाम</ex> गच्छति"
  b = "ॐ तत्सत् इति\nतत्सत् राम गच्छति"
  expected = """
    HABITS
    None.

    DISAGREEMENTS
    spacing: A divides words, B joins them
      A, line 1: तत् सत्
      B, line 1: तत्सत्
    abbreviation: A supplies letters, B sees them written
      A, line 3: र<ex>ाम</ex>
      B, line 2: राम
    """
  with_tool(() => { expect compared(a, b) == ([0, 1, 0, 0, 0, 1], expected) })
}
