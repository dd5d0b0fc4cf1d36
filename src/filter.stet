// Passes the records through the window, and publishes each group as it forms.
import io
import ./card { Card }
import ./group { people_in }
import ./input { Input, differing_headers_read, records_read }
import ./ladders { Ladders }
import ./options { Options }
import ./output { publish, report_counts, report_unreadable }
import ./placeholders { is_placeholder, placeholder_cards }
import ./records { BadRecord }
import ./session { Session }
import ./window { Window, groups_formed, sessions_in_groups }

// Releases or withholds each record of the input. Returns false if any couldn't be read.
pub fn release_all(edit input: Input, ladders: Ladders, options: Options) -> Bool {
  // Nobody is published among fewer people than the command line asked for. None of those people is
  // a placeholder, and no kept cell gives away its own session's card.
  claim before publish(group, _, _) {
    people_in(group.sessions) >= options.people and are_publishable(group.sessions, options)
  }

  // Each group that leaves the window is published once, in the form that was asked for.
  claim before publish(group, format, hours) {
    last Window.settle_oldest returned some(formed)
      and formed == group
      and publish.calls.size == groups_formed() - 1
      and format == options.format()
      and hours == options.hours
  }

  // Once a header has differed from the first, nothing more is published or counted.
  claim before publish(_, _, _) { differing_headers_read((old input).columns) == 0 }
  claim before report_counts(_, _, _) { differing_headers_read((old input).columns) == 0 }

  // There's one window, which is made and filled with the settings that were given.
  claim before Window.new(given, people, capacity) {
    identical(given, ladders)
      and people == options.people
      and capacity == options.window
      and Window.new never called
  }

  claim before fill(_, _, given) { identical(given, options) }

  // No session's wait is cut short: the window is full, or the input has ended.
  claim before Window.settle_oldest(waiting) {
    waiting.held.size == options.window or last io.Reader.read_line returned none
  }

  // The counts are reported at the end, and are those of the real input and output.
  claim before report_counts(read, released, withheld) {
    last io.Reader.read_line returned none
      and publish.calls.size == groups_formed()
      and read == records_read()
      and released == sessions_in_groups()
      and read == released + withheld
  }

  var window = Window.new(ladders, options.people, options.window)
  is_all_readable = fill(edit window, edit input, options)
  drain(edit window, options)
  report_counts(window.read, window.released, window.withheld)
  is_all_readable
}

spec fn are_publishable(sessions: [Session], options: Options) -> Bool {
  every session in sessions {
    not is_placeholder(session.card, options.not_a_card) and not session.shows_card()
  }
}

// Returns whether each group that has formed since `earlier` was published and counted, and the
// sessions that are left are fit to publish.
spec fn is_in_order(window: Window, earlier: Window, options: Options) -> Bool {
  publish.calls.size == groups_formed()
    and window.released == earlier.released + sessions_in_groups()
    and are_publishable(window.held, options)
}

// Reads the input to its end. Returns false if any record couldn't be read.
fn fill(edit window: Window, edit input: Input, options: Options) -> Bool {
  proved require are_publishable(window.held, options)
  claim if succeeds { are_publishable(window.held, options) }
  claim if succeeds { result == records.parse never failed }

  // Each record is read by the header's columns, and by the ladders and placeholders that were
  // given.
  claim before records.parse(text, header, ladders, cards) {
    last io.Reader.read_line returned some(latest)
      and latest == text
      and header == (old input).columns
      and identical(ladders, (old window).ladders)
      and every card: Card { cards.has(card) == is_placeholder(card, options.not_a_card) }
  }

  // The window gets every readable record.
  claim before Window.add(_, session) { last records.parse returned parsed and parsed == session }
  claim if succeeds {
    Window.add.calls.size == records.parse.calls.count(call => call.result is not none)
  }

  (columns, format) = (input.columns, options.format())
  placeholders = placeholder_cards(options.not_a_card)
  var is_all_readable = true
  while input.next_record() is some(line) {
    invariant is_in_order(window, old window, options)
    invariant window.read == (old window).read + records_read()
    invariant differing_headers_read(columns) == 0
    invariant is_all_readable == records.parse never failed
    invariant Window.add.calls.size == records.parse.calls.count(call => call.result is not none)

    session = records.parse(line, columns, window.ladders, placeholders) catch BadRecord(problem) {
      report_unreadable(input.line_number, problem)
      window.withhold_unreadable()
      is_all_readable = false
      continue
    }

    if window.add(session) is some(group) { publish(group, format, options.hours) }
  }

  is_all_readable
}

// Settles the sessions that are still waiting at the end of the input.
fn drain(edit window: Window, options: Options) {
  proved require are_publishable(window.held, options)

  format = options.format()
  while not window.is_empty() {
    invariant is_in_order(window, old window, options)

    if window.settle_oldest() is some(group) { publish(group, format, options.hours) }
  }
}
