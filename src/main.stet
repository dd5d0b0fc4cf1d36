// blur-sessions --ladders FILE --people N [--window N] [--keep COLUMN]... [--not-a-card TEXT]...
//   [--minutes COLUMN | --end COLUMN] [--hours OPEN-CLOSE] [SESSIONS]
//
// Prints the release on standard output, and the counts and any problems on standard error.
import cli
import io
import ./columns { BadHeader }
import ./filter { release_all }
import ./input { DifferingHeader, Input, lines_read }
import ./ladder_file { InvalidLadders }
import ./options { Options }
import ./output { publish, publish_header, report_counts, report_unreadable, warn }
import ./records

// Apart from the help, all that's printed is the header and the rows of groups.
claim never uses Stdout except [publish_header, publish, cli.read, cli.report]

// Nothing goes around the claims in filter.stet, which say what's published and counted.
claim never uses publish except [release_all]
claim never uses report_counts except [release_all]
claim never uses Input.next_record except [filter.fill]

// Returns false if any record couldn't be read.
fn blur(options: Options) -> Bool {
  claim if succeeds { result == records.parse never failed }
  claim succeeds == report_counts called
  claim never uses Log except [report_unreadable, report_counts]
  claim if fails DifferingHeader { line_number } { line_number == lines_read() }

  // The header is printed once, before any group, and takes nothing from the input.
  claim before publish_header(format) {
    format == options.format()
      and publish never called
      and last ladder_file.parse returned ladders
      and not (format.has_lengths and ladders.lengths.is_empty())
  }

  claim if succeeds { publish_header.calls.size == 1 }

  // There's one pass over the input, with the columns, the ladders and the options that were given.
  claim before Input.open(_, keep, source) {
    keep == options.keep and source == options.lengths() and Input.open never called
  }

  claim before release_all(_, ladders, given) {
    last ladder_file.parse returned parsed
      and identical(ladders, parsed)
      and identical(given, options)
      and release_all never called
  }

  format = options.format()
  ladders = ladder_file.parse(io.read(options.ladders.path()), needs_lengths: format.has_lengths)
  reader = io.reader_or_stdin(options.sessions?.path())
  var input = Input.open(reader, options.keep, options.lengths())
  publish_header(format)
  release_all(edit input, ladders, options)
}

fn main() -> u8 {
  options = cli.read<Options>("blur-sessions", reject_repeats: true) catch e {
    return cli.report(e)
  }

  is_all_readable = blur(options) catch e {
    warn(match e {
      InvalidLadders(invalid) => "{options.ladders.text()}: {invalid.message}"
      BadHeader(problem) => problem.message()
      DifferingHeader(header) => header.message()
      io.Error(error) => "{error.unquoted()}"
    })

    return 2
  }

  if is_all_readable { 0 } else { 1 }
}
