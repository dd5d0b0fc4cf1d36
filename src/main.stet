// blur-sessions --ladders FILE --people N [--window N] [--keep COLUMN]... [SESSIONS]
//
// Prints the release on standard output, and the counts and any problems on standard error.
import cli
import io
import system
import ./group { People }
import ./ladder_file { InvalidLadders }
import ./records { BadHeader, BadRecord, Columns }
import ./release
import ./window { Capacity, Window }

// Releases computer session records in look-alike groups, and withholds those that find no company.
data Options {
  sessions: cli.FileOrDash?,  // CSV with the columns card, age, start and branch (default: stdin)
  ladders: cli.File,          // JSON that says how ages, start times and branches widen
  people: People,             // the fewest different people in a released group
  window: Capacity = 1000,    // the most records to hold while looking for company
  keep: List<Text>,           // another column to publish, which isn't blurred
}
  where people <= window, "--window is too small to hold --people",
    not release.repeats_a_column(keep), "--keep would publish two columns with one name"

Options is cli.Cli {
  sessions as "SESSIONS",
  ladders as "-l --ladders FILE",
  people as "-k --people N",
  window as "-w --window N",
  keep as "--keep COLUMN"
}

fn warn(message: Str) { Log.line("blur-sessions: {system.unquoted_line(message)}") }

// Returns false if any record couldn't be read.
fn blur(options: Options, write: fn([u8]) fails io.Error) -> Bool {
  ladders = ladder_file.parse(io.read(options.ladders.path()))
  var input = io.reader_or_stdin(options.sessions?.path())
  header = input.read_line() else fail BadHeader.absent
  columns = Columns.from_header(header, options.keep)
  write(release.header(options.keep))

  var window = Window.new(ladders, options.people, options.window)
  var line_number = 1, is_all_readable = true
  while input.read_line() is some(line) {
    line_number += 1
    if line.trim().is_empty() { continue }
    session = columns.parse(line, ladders) catch BadRecord(problem) {
      warn("line {line_number} is withheld: {problem.message}")
      window.withhold_unreadable()
      is_all_readable = false
      continue
    }

    if window.add(session) is some(group) { write(release.rows(group)) }
  }

  while not window.is_empty() {
    if window.settle_oldest() is some(group) { write(release.rows(group)) }
  }

  // The window is empty, so the counts that are reported add up.
  prove window.read == window.released + window.withheld
  warn("read {window.read}, released {window.released}, withheld {window.withheld}")
  is_all_readable
}

fn main() -> u8 {
  options = cli.read<Options>("blur-sessions") catch e { return cli.report(e) }
  is_all_readable = blur(options, text => io.write_stdout(text)) catch e {
    warn(match e {
      InvalidLadders(invalid) => "{options.ladders.text()}: {invalid.message}"
      BadHeader(problem) => problem.message()
      io.Error(error) => "{error.unquoted()}"
    })

    return 2
  }

  if is_all_readable { 0 } else { 1 }
}
