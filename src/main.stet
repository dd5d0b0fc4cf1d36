// blur-sessions --ladders FILE --people N [--window N] [--keep COLUMN]... [--not-a-card TEXT]...
//   [--minutes COLUMN | --end COLUMN] [--hours OPEN-CLOSE] [SESSIONS]
//
// Prints the release on standard output, and the counts and any problems on standard error.
import cli
import io
import ./card { Card, placeholder_cards }
import ./columns { BadHeader }
import ./group { people_in }
import ./input { DifferingHeader, Input, lines_read }
import ./ladder_file { InvalidLadders }
import ./lines { is_record }
import ./options { Options }
import ./output { publish, publish_header, report_counts, report_unreadable, warn }
import ./records { BadRecord }
import ./window { Window, groups_formed, sessions_in_groups }

// Apart from the help, all that's printed is the header and the rows of groups.
claim never uses Stdout except [publish_header, publish, cli.read, cli.report]

// Counts the lines after this one that aren't blank or headers.
spec fn records_after(line_number: Int) -> Int {
  reads = io.Reader.read_line.calls
  reads[line_number.clamp(0, reads.size)..].count(
    call => call.result is some(some(line)) and is_record(line)
  )
}

// Returns false if any record couldn't be read.
fn blur(options: Options) -> Bool {
  claim if succeeds { result == records.parse never failed }
  claim never uses Log except [report_unreadable, report_counts]

  // Nobody is published among fewer people than the command line asked for.
  claim before publish(group, _, _) { people_in(group.sessions) >= options.people }

  // None of those people is a placeholder.
  claim before publish(group, _, _) {
    every session in group.sessions { not session.card.is_placeholder(options.not_a_card) }
  }

  // No kept cell gives away its own session's card.
  claim before publish(group, _, _) {
    every session in group.sessions { not session.shows_card() }
  }

  // The header is printed once, before any group, and takes nothing from the input.
  claim before publish_header(format) { format == options.format() and publish never called }
  claim if succeeds { publish_header.calls.size == 1 }

  // The header and the rows have lengths just if they were asked for, which takes a ladder of them.
  claim before publish_header(format) {
    last ladder_file.parse returned given and not (format.has_lengths and given.lengths.is_empty())
  }

  claim before publish(_, format, _) { format == options.format() }

  // Time bands are trimmed just if that was asked for, and to the hours that were given.
  claim before publish(_, _, hours) { hours == options.hours }

  // Each line is read by the columns of the first that isn't blank, and keeps only those that were
  // asked for.
  claim Input.open.calls.size <= 1
  claim before Input.open(_, keep, source) { keep == options.keep and source == options.lengths() }

  claim before records.parse(text, _, ladders, placeholders) {
    last io.Reader.read_line returned some(latest)
      and latest == text
      and last ladder_file.parse returned given
      and identical(ladders, given)
      and every card: Card {
        placeholders.has(card) == card.is_placeholder(options.not_a_card)
      }
  }

  // Once a header has differed from the first, nothing more is published, and the run doesn't
  // finish.
  claim before publish(_, _, _) { Input.next_record never failed }
  claim if succeeds { Input.next_record never failed }

  // The message for such a header has its line's number.
  claim if fails DifferingHeader { line_number } { line_number == lines_read() }

  // There's one window, with the settings that were given, and it gets every readable record.
  claim Window.new.calls.size <= 1
  claim before Window.new(ladders, people, capacity) {
    last ladder_file.parse returned given
      and identical(ladders, given)
      and people == options.people
      and capacity == options.window
  }

  claim before Window.add(_, session) { last records.parse returned parsed and parsed == session }
  claim if succeeds {
    Window.add.calls.size == records.parse.calls.count(call => call.result is not none)
  }

  // No session's wait is cut short: the window is full, or the input has ended.
  claim before Window.settle_oldest(waiting) {
    waiting.read - waiting.released - waiting.withheld == options.window
      or last io.Reader.read_line returned none
  }

  // Each group that leaves the window is published once.
  claim before publish(group, _, _) {
    last Window.settle_oldest returned some(formed)
      and formed == group
      and publish.calls.size == groups_formed() - 1
  }

  // The counts are reported at the end, and are those of the real input and output.
  claim succeeds == report_counts called
  claim before report_counts(read, released, withheld) {
    last io.Reader.read_line returned none
      and publish.calls.size == groups_formed()
      and (any Input.open returned opened { read == records_after(opened.line_number) })
      and released == sessions_in_groups()
      and read == released + withheld
  }

  format = options.format()
  ladders = ladder_file.parse(io.read(options.ladders.path()), needs_lengths: format.has_lengths)

  var input =
    Input.open(io.reader_or_stdin(options.sessions?.path()), options.keep, options.lengths())
  spec header_number = input.line_number
  publish_header(format)

  placeholders = placeholder_cards(options.not_a_card)
  var window = Window.new(ladders, options.people, options.window)
  var is_all_readable = true
  while input.next_record() is some(line) {
    invariant is_all_readable == records.parse never failed
    invariant header_number <= input.line_number and input.line_number == lines_read()
    invariant Input.next_record never failed
    invariant Window.add.calls.size == records.parse.calls.count(call => call.result is not none)
    invariant window.read == records_after(header_number)
    invariant window.released == sessions_in_groups()
    invariant publish.calls.size == groups_formed()
    invariant every held in window.held { not held.card.is_placeholder(options.not_a_card) }
    invariant every held in window.held { not held.shows_card() }

    session = records.parse(line, input.columns, ladders, placeholders) catch BadRecord(problem) {
      report_unreadable(input.line_number, problem)
      window.withhold_unreadable()
      is_all_readable = false
      continue
    }

    if window.add(session) is some(group) { publish(group, format, options.hours) }
  }

  while not window.is_empty() {
    invariant window.read == records_after(header_number)
    invariant window.released == sessions_in_groups()
    invariant publish.calls.size == groups_formed()
    invariant every held in window.held { not held.card.is_placeholder(options.not_a_card) }
    invariant every held in window.held { not held.shows_card() }

    if window.settle_oldest() is some(group) { publish(group, format, options.hours) }
  }

  report_counts(window.read, window.released, window.withheld)
  is_all_readable
}

fn main() -> u8 {
  options = cli.read<Options>("blur-sessions", reject_repeats: true) catch e {
    return cli.report(e)
  }

  is_all_readable = blur(options) catch e {
    warn(match e {
      InvalidLadders(invalid) => "{options.ladders.text()}: {invalid.message}"
      BadHeader(problem) => problem.message()
      DifferingHeader(header) => header.message()
      io.Error(error) => "{error.unquoted()}"
    })

    return 2
  }

  if is_all_readable { 0 } else { 1 }
}
