// The command line and its files. No other module uses a port.
import cli
import io
import scan
import system
import ./collate { Collation }
import ./combined { Scholar }
import ./layers { Layers }
import ./markup
import ./merge
import ./report
import ./settling { Choices }
import ./sheet { Sheet }

// Aligns two transcriptions of a manuscript. Their tags are <ex>supplied letters</ex>,
// <del>deleted</del>, <add>added</add>, and <gap n="3"/>, <gap n="3-5"/> or <gap/>.
type Command =
  | compare(a: cli.File, b: cli.File, Compare)  // classify the disagreements of scholars A and B
  | recover(combined: cli.File, scholar: Text)  // print the text of scholar A or B, exactly
  | disputes(a: cli.File, b: cli.File)  // print a sheet of what A and B have to settle
  | settle(a: cli.File, b: cli.File, sheet: cli.File, Settle)  // make the choices on that sheet
  | layers(file: cli.File)  // show what's visible on the page, and what the editor supplied

data Compare {
  out: cli.File?,  // write the combined transcription to this file
}

data Settle {
  out: cli.File?,  // write the combined transcription, with the choices made, to this file
}

Command is cli.Cli
Compare is cli.Cli { out as "-o --out FILE" }
Settle is cli.Cli { out as "-o --out FILE" }

// Each case holds the message for the user.
type Failure = malformed(Text) | unusable(Text) | write_failed(Text)

// The error's own line and column know only of lines that end in LF.
fn malformed(file: cli.File, text: Str, error: scan.ParseError) -> Failure {
  before = markup.with_plain_breaks(text[..error.offset].trim_prefix("\u{feff}"))
  line = before.count("\n") + 1
  column = (before.cut_last('\n').1 else before).char_count() + 1
  :malformed("{file.text()}:{line}:{column}: {error.message}")
}

fn read_text(file: cli.File) -> Text {
  io.read_text(file.path()) catch e { fail Failure.unusable("{e}") }
}

fn separate(file: cli.File, text: Str) -> Layers {
  layers.separate(text) catch e { fail malformed(file, text, e) }
}

fn print(text: Str) {
  io.with_stdout(add => add(text)) catch e { fail Failure.write_failed("{e}") }
}

fn save(text: Str, out: cli.File) {
  claim never uses files except [io.save_or_print]
  claim before io.save_or_print(path, _) { path == out.path() }

  io.save_or_print(out.path(), add => add(text)) catch e { fail Failure.write_failed("{e}") }
}

fn refuse_to_overwrite(input: cli.File, out: cli.File, what: Str = "one of the transcriptions") {
  is_input = io.is_same_file(out.path(), input.path()) catch e { fail Failure.write_failed("{e}") }
  if is_input { fail Failure.unusable("--out would overwrite {what}") }
}

// The only file that the program writes is the one that `compare` or `settle` saves.
claim never uses files except [files.read, save]
claim never uses save except [compare, settle]

fn compare(file_a: cli.File, file_b: cli.File, options: Compare) {
  // What's saved gives back the very bytes that were read from each scholar's file.
  claim before save(text, _) {
    any io.read_text(path, _) returned contents {
      path == file_a.path() and combined.gives_back(text, :a, contents)
    }
  }

  claim before save(text, _) {
    any io.read_text(path, _) returned contents {
      path == file_b.path() and combined.gives_back(text, :b, contents)
    }
  }

  // It's saved only where --out says, and never over either of those files.
  claim before save(_, out) { options.out == out }
  claim before save(_, out) {
    io.is_same_file(out.path(), file_a.path()) returned false
      and io.is_same_file(out.path(), file_b.path()) returned false
  }

  text_a = read_text(file_a)
  layers_a = separate(file_a, text_a)
  text_b = read_text(file_b)
  Collation { a, b, verdicts } = collate.collation(layers_a, separate(file_b, text_b))
  if options.out is some(out) {
    // The text is read back, since a scholar may keep it in place of their own file.
    text = merge.transcription(a, b, verdicts)
    if not combined.gives_back(text, :a, text_a) or not combined.gives_back(text, :b, text_b) {
      panic("the combined transcription doesn't give back both texts")
    }

    refuse_to_overwrite(file_a, out)
    refuse_to_overwrite(file_b, out)
    save(text, out)
  }

  print(report.of_comparison(a, b, collate.disagreements(verdicts)))
}

fn recover(file: cli.File, name: Str) {
  scholar =
    Scholar.from_name(name.lower_ascii()) else fail Failure.unusable("the scholar has to be A or B")
  text = read_text(file)
  print(combined.recover(text, scholar) catch e { fail malformed(file, text, e) })
}

fn collation(file_a: cli.File, file_b: cli.File) -> Collation {
  collate.collation(separate(file_a, read_text(file_a)), separate(file_b, read_text(file_b)))
}

fn read_choices(file: cli.File, printed: Sheet) -> Choices {
  marked = markup.with_plain_breaks(read_text(file))
  printed.choices(marked) catch e { fail malformed(file, marked, e) }
}

fn settle(file_a: cli.File, file_b: cli.File, sheet_file: cli.File, options: Settle) {
  // Nothing is printed or saved unless the whole sheet was accepted.
  claim before print(_) { read_choices(sheet_file, _) returned _ }
  claim before save(_, _) { read_choices(sheet_file, _) returned _ }

  // What's saved has been read back, which it can't be unless its tags nest.
  claim before save(text, _) {
    combined.gives_back(text, :a, _) returned true
      and combined.gives_back(text, :b, _) returned true
  }

  // It's saved only where --out says, and never over one of the three files that were read.
  claim before save(_, out) { options.out == out }
  claim before save(_, out) {
    io.is_same_file(out.path(), file_a.path()) returned false
      and io.is_same_file(out.path(), file_b.path()) returned false
      and io.is_same_file(out.path(), sheet_file.path()) returned false
  }

  printed = Sheet(collation(file_a, file_b))
  choices = read_choices(sheet_file, printed)
  if options.out is some(out) {
    segments = settling.settled(printed.sections, choices)
    text = settling.transcription(segments)
    if not combined.gives_back(text, :a, settling.text_of(segments, :a))
        or not combined.gives_back(text, :b, settling.text_of(segments, :b)) {
      panic("the settled transcription doesn't give back both texts")
    }

    refuse_to_overwrite(file_a, out)
    refuse_to_overwrite(file_b, out)
    refuse_to_overwrite(sheet_file, out, "the sheet")
    save(text, out)
  }

  print(printed.progress(choices))
}

fn run(command: Command) {
  match command {
    :compare(a, b, options) => compare(a, b, options)
    :recover(file, scholar) => recover(file, scholar)
    :disputes(a, b) => print(Sheet(collation(a, b)).unmarked())
    :settle(a, b, marked, options) => settle(a, b, marked, options)
    :layers(file) => print(report.of_layers(separate(file, read_text(file))))
  }
}

fn report_error(exit_code: u8, message: Str) -> u8 {
  io.report(exit_code, "readings: {system.unquoted_line(message)}")
}

fn main() -> u8 {
  command = cli.read<Command>("readings") catch e { return cli.report(e) }
  run(command) catch failure {
    return match failure {
      :malformed(message) => report_error(1, message)
      :unusable(message) => report_error(2, message)
      :write_failed(message) => report_error(3, message)
    }
  }

  0
}
