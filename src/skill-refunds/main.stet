// The command that drives the library. README.md describes its files.
import cli
import io
import json { Json }
import printf
import skill_refunds { Batch, Character, Conversion, Design, Mapping, Tree, Update }
import system

// Converts characters from an old skill tree to a new one, and prints each one's new build, refund
// and notice as a line of JSON.
data Options {
  old_tree: cli.File,           // the tree before the update, in JSON
  new_tree: cli.File,           // the tree after it
  mapping: cli.File,            // what each old technique becomes
  characters: cli.FileOrDash?,  // a line of JSON for each character; standard input if left out
  notices: Bool,                // print only the notices, as text
}

Options is cli.Cli {
  old_tree as "OLD"
  new_tree as "NEW"
  mapping as "MAPPING"
  characters as "CHARACTERS"
}

const program = "skill-refunds"
const some_refused: u8 = 1
const could_not_run: u8 = 2

type BadUpdate { message: Text }

type BadJson { message: Text }

BadJson is Shown {
  fn text(self) -> Text { @message }
}

// A json.Error's own text is meant for logs, and has a * in place of each id.
fn decode<T: Json + Owned>(source: [u8]) -> T {
  json.decode_strict<T>(source) catch e { fail BadJson { message: e.public_message() } }
}

fn read_json<T: Json + Owned>(file: cli.File) -> T {
  contents = io.read(file.path())
  decode<T>(contents) catch e { fail BadUpdate { message: "{file}: {e}" } }
}

fn read_tree(file: cli.File) -> Tree {
  design = read_json<Design>(file)
  Tree(design) catch e { fail BadUpdate { message: "{file}: {e}" } }
}

fn read_update(options: Options) -> Update {
  old_tree = read_tree(options.old_tree)
  new_tree = read_tree(options.new_tree)
  mapping = read_json<Mapping>(options.mapping)
  Update(old_tree, new_tree, mapping) catch e { fail BadUpdate { message: "{e}" } }
}

fn notice_as_text(conversion: Conversion) -> Text {
  var text = "{printf.replace_control_chars(conversion.character)}:\n"
  for line in conversion.notice.lines() { text.add("  {printf.replace_control_chars(line)}\n") }
  text
}

// One bad record doesn't hold up the other characters. It's reported, and has no line of output.
fn convert_all(update: Update, options: Options) -> u8 {
  var input = io.reader_or_stdin(options.characters?.path())
  var batch = Batch(), line_number = 0, exit_code: u8 = 0
  io.with_stdout(add => {
    while input.read_line() is some(line) {
      line_number += 1
      if line.trim().is_empty() { continue }
      conversion = batch.convert(update, decode<Character>(line)) catch e {
        exit_code = report(some_refused, "line {line_number}: {e}")
        continue
      }

      add(if options.notices { notice_as_text(conversion) } else { json.encode(conversion) + "\n" })
    }
  })

  exit_code
}

// Prints the message on standard error, with any control characters escaped, and returns the code.
fn report(exit_code: u8, message: Str) -> u8 {
  io.report(exit_code, "{system.unquoted_line("{program}: {message}")}")
}

fn main() -> u8 {
  options = cli.read<Options>(program) catch e { return cli.report(e) }
  convert_all(read_update(options), options) catch e {
    match e {
      BadUpdate(bad) => report(could_not_run, bad.message)
      io.Error(failure) => report(could_not_run, "{failure}")
    }
  }
}
