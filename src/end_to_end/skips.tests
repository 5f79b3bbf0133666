// What lies between two skips.
import server/scenarios
import /src/main { compared, with_tool }

test "what we both read between our skips isn't called misread" with scenarios {
  a = """
    dedi concessi et hac presenti carta mea confirmaui
    deo et ecclesie sancte Marie et seruis eius
    duas acras terre
    """
  b = """
    deo et ecclesie sancte Marie et servis eius
    pro salute anime mee et antecessorum meorum
    duas acras terre
    """
  expected = """
    HABITS
    None.

    DISAGREEMENTS
    letters: A reads "dediconcessiethacpresenticartameaconfirmaui", B reads nothing
      A, line 1: dedi concessi et hac presenti carta mea confirmaui
      B, line 1: (nothing)
    letters: A reads "u", B reads "v"
      A, line 2: seruis
      B, line 1: servis
    letters: A reads nothing, B reads "prosaluteanimemeeetantecessorummeorum"
      A, line 2: (nothing)
      B, line 2: pro salute anime mee et antecessorum meorum
    """
  with_tool(() => {
    expect compared(a, b) == ([3, 0, 0, 0, 0, 0], expected)
    expect compared(a.replace("seruis eius", "monachis"), b.replace("servis eius", "monachis")).0
      == [2, 0, 0, 0, 0, 0]
  })
}
