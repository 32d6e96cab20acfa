// dinos: keeps a quarry's inventory of bones, and the fewest animals that could account for them.
import cli
import io
import time { Date }
import ./inventory { Refusal }
import ./lookup { NoPlace }
import ./names { FieldNumber }
import ./quarry { Damaged, LoggedReport, Quarry }
import ./report
import ./sheet { Mistakes, Sheet }

// Keeps a quarry's inventory of bones, and the fewest animals that could account for them.
data Options {
  quarry: cli.File?,  // the quarry's file, in place of quarry.json
  command: Command,
}

type Command =
  | new                                 // start an empty quarry
  | add(sheet: cli.FileOrDash, Add)     // enter an evening's sheet, or - for standard input
  | count                               // print the minimum and the specimens that show it
  | skeletons                           // list the provisional skeletons
  | show(number: Text)                  // print a find's record, and all that might join it
  | near(number: Text)                  // list the specimens that lay within reach of a find
  | compare(first: Text, second: Text)  // say whether two finds could be from one animal
  | log(date: Date?)                    // print the evenings' reports again, or those of one date
  | bones                               // list the names of the bones

data Add {
  dry_run: Bool,  // print the report, but save nothing
}

Options is cli.Cli { quarry as "--quarry FILE", command as "COMMAND" }
Add is cli.Cli

// The file is only written when it's new, or by a sheet.
claim never uses files except [files.read, io.save_new, io.update]
claim never uses io.update except [add]

// A missing file is never taken for an empty quarry, which would give out its numbers again.
type NoQuarry {}

fn load(path: Path) -> Quarry {
  Quarry.decode(io.read(path) catch io.Error { reason: :missing, .. } { fail NoQuarry {} })
}

fn read_sheet(path: Path?) -> Sheet {
  contents = io.reader_or_stdin(path).read_all()
  sheet.read_sheet(contents.utf8() else fail Mistakes { messages: ["the sheet isn't UTF-8 text"] })
}

fn add(path: Path, entries: Sheet, is_dry_run: Bool) -> Text {
  claim if is_dry_run { io.update never called }
  claim if succeeds and not is_dry_run { io.update returned _ }
  claim io.update.calls.size <= 1

  if is_dry_run {
    before = load(path)
    return report.evening(entries, before, before.after(entries)) + "\nNothing was saved.\n"
  }

  var text = ""
  io.update(path, contents => {
    // What's saved is the quarry that the sheet makes of the one in the file, apart from its log.
    claim if succeeds {
      contents is some(file)
        and any Quarry.encode(saved) returned encoded {
          result == encoded.bytes and saved.has_all_but_log_of(Quarry.decode(file).after(entries))
        }
    }

    before = Quarry.decode(contents else fail NoQuarry {})
    var after = before.after(entries)
    text = report.evening(entries, before, after)
    after.log.push(LoggedReport { date: entries.date, report: text })
    after.encode().into_bytes()
  })

  text
}

type NotANumber { text: Text }

fn field_number(text: Str) -> FieldNumber { names.field_number(text) else fail NotANumber { text } }

// Returns what to print.
fn run(command: Command, path: Path) -> Text {
  match command {
    :new => {
      io.save_new(path, Quarry.new().encode())
      "Started an empty quarry.\n"
    }
    :add(file, options) => add(path, read_sheet(file.path()), options.dry_run)
    :count => report.count(load(path))
    :skeletons => report.skeletons(load(path))
    :show(number) => lookup.show(load(path), field_number(number))
    :near(number) => lookup.near(load(path), field_number(number))
    :compare(first, second) => lookup.compare(load(path), field_number(first), field_number(second))
    :log(date) => report.log(load(path), date)
    :bones => report.bones()
  }
}

fn complain(exit_code: u8, message: Str) -> u8 {
  io.print_error("dinos: {message}")
  exit_code
}

fn main() -> u8 {
  options = cli.read<Options>("dinos") catch e { return cli.report(e) }
  path: Path = if options.quarry is some(file) { file.path() } else { "quarry.json" }
  text = run(options.command, path) catch e {
    return match e {
      Mistakes(mistakes) =>
        complain(1, "nothing on the sheet was entered:\n  {mistakes.messages.join("\n  ")}")
      Refusal(refusal) => complain(1, "{refusal}")
      NoPlace(bone) => complain(1, "{bone.specimen} has no place on the map")
      NotANumber(word) => complain(2, "\"{word.text}\" isn't a field number")
      NoQuarry(_) =>
        complain(2, "there's no quarry here: name its file with --quarry, or run `dinos new`")
      Damaged(damage) => complain(2, "the quarry's file is damaged: {damage.reason}")
      io.Error(error) => complain(2, "{error}")
    }
  }

  io.with_stdout(print => print(text)) catch e {
    return complain(3, "the command worked, but its output was lost: {e}")
  }

  0
}
