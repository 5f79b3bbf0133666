// The example that README.md begins with.
import server/scenarios { CommandResult, read_file, run_command }
import /src/main { with_tool, write_inputs }

const anna: Str = embed "../../example/anna.txt"
const bruno: Str = embed "../../example/bruno.txt"
const marked: Str = embed "../../example/sheet.txt"

test "the example's sheet settles every place, and gives an agreed text" with scenarios {
  agreed = """
    In nomine d<ex>omi</ex>ni amen. Noverint universi
    p<ex>rae</ex>sentes q<ex>uo</ex>d ego Iohannes <del>filius
    Roberti</del> de Burton dedi <add>et concessi</add>
    p<ex>rae</ex>dicte ecclesie quin<gap n="3"/> acras terre.

    """
  with_tool(() => {
    write_inputs(anna, bruno, marked)
    expect run_command("settle a b sheet --out agreed")
      == CommandResult { stdout: "Places settled: 7 of 7\n" }
    expect read_file("agreed") == agreed
  })
}
