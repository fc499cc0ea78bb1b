// castoff PART [--out FOLDER]
//
// Exits with 1 for a mistake in the part, 2 for a wrong command line or a part that can't be read,
// and 3 if output was lost. A hurried turn or a leftover page is a warning, and doesn't change the
// exit code.
import cli
import io
import system
import ./folder
import ./part { Refusal }
import ./plan
import ./report

// Plans the lines and pages of a player's part, so that page turns fall on rests.
data Options {
  part: cli.FileOrDash,  // the part's setup and rhythms, or - for standard input
  out: cli.File?,        // save the pages in this folder, as page-001.svg and so on
}

Options is cli.Cli { part as "PART", out as "-o --out FOLDER" }

type Failure = read_failed(Text) | write_failed(Text)

fn read_input(path: Path?) -> Text {
  bytes = io.reader_or_stdin(path).read_all() catch e { fail Failure.read_failed("{e}") }
  bytes.into_text() else fail Failure.read_failed("the part isn't UTF-8 text")
}

fn run(options: Options) {
  music = part.read_part(read_input(options.part.path()))
  pages = plan.cast_off(music)
  var leftovers = List<Text>()
  if options.out is some(out) {
    leftovers = folder.save_pages(out.path(), music.sheet, pages) catch e {
      fail Failure.write_failed(match e {
        folder.InTheWay(file) => "{file.name} isn't a page as castoff left it, so nothing was saved"
        folder.Interrupted(file) => {
          "{file.name} was written during the run and is in the way, so {outcome(file.saved, pages.size)}"
        }
        folder.LeftAside(file) => {
          "{file.aside} is an earlier version of {file.name} and is in the way, so nothing was saved"
        }
        io.Error(reason) => "the pages weren't all saved: {reason}"
      })
    }
  }

  // Warnings follow the plan, so that a long one doesn't scroll them out of sight.
  io.write_stdout(report.describe(music.sheet, pages)) catch e {
    warn_of_leftovers(leftovers)
    fail Failure.write_failed("the plan wasn't all printed: {e}")
  }

  warn_of_leftovers(leftovers)
  for warning in report.warnings(music.sheet, pages) { complain(warning) }
}

fn outcome(saved: Size, planned: Size) -> Text {
  if saved == 0 { "nothing was saved" } else { "only {saved} of {planned} pages could be saved" }
}

fn warn_of_leftovers(names: [Text]) {
  for name in names { complain("{name} was kept, but isn't part of the new plan") }
}

fn complain(message: Str) { io.print_error("castoff: {system.unquoted_line(message)}") }

fn main() -> u8 {
  options = cli.read<Options>("castoff") catch e { return cli.report(e) }
  run(options) catch failure {
    (code, messages): (u8, List<Text>) = match failure {
      Refusal(refusal) => (1, refusal.messages)
      Failure(:read_failed(message)) => (2, [message])
      Failure(:write_failed(message)) => (3, [message])
    }

    for message in messages { complain(message) }
    return code
  }

  0
}
