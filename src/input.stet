// Reads the input a line at a time: its first header, and then the records.
import io
import ./columns { BadHeader, Columns, LengthSource }
import ./lines { is_blank_opening, is_differing_header, is_record }

// An input whose first header has been read. `line_number` is that of the latest line.
pub type Input { reader: io.Reader, pub readonly columns: Columns, pub readonly line_number: Int }

// Only this module can make one, so nothing else ends a run with it.
pub type DifferingHeader { pub readonly line_number: Int }

pub fn DifferingHeader.message(self) -> Text {
  "line {@line_number} is a header that differs from the first, so the run ends there"
}

// These count the lines that a function has read, whether itself or by those that it calls.
pub spec fn lines_read() -> Int { io.Reader.read_line.calls.size }

spec fn blank_openings_read() -> Int {
  io.Reader.read_line.calls.count(
    call => call.result is some(some(line)) and is_blank_opening(line)
  )
}

pub spec fn records_read() -> Int {
  io.Reader.read_line.calls.count(call => call.result is some(some(line)) and is_record(line))
}

pub spec fn differing_headers_read(columns: Columns) -> Int {
  io.Reader.read_line.calls.count(
    call => call.result is some(some(line)) and is_differing_header(line, columns)
  )
}

// Reads as far as the first header.
pub fn Input.open(take reader: io.Reader, keep: [Text], lengths: LengthSource?) -> Input {
  // The header is the first line that isn't blank, and only the columns that were asked for are
  // used.
  claim before Columns.from_header(header, kept, source) {
    last io.Reader.read_line returned some(latest)
      and latest == header
      and not is_blank_opening(latest)
      and blank_openings_read() == lines_read() - 1
      and kept == keep
      and source == lengths
  }

  claim if succeeds {
    last Columns.from_header returned columns
      and result.columns == columns
      and result.line_number == lines_read()
      and blank_openings_read() == lines_read() - 1
  }

  var line_number = 1
  while reader.read_line() is some(line) {
    invariant lines_read() == line_number - 1 and blank_openings_read() == line_number - 1

    if not is_blank_opening(line) {
      return Input { reader, columns: Columns.from_header(line, keep, lengths), line_number }
    }

    line_number += 1
  }

  fail BadHeader.absent
}

// Returns the next line that isn't blank or a repeat of the first header, or none at the end. It
// fails at any other header, since the records after that would be misread.
pub fn Input.next_record(edit self) -> List<u8>? {
  claim @columns == old @columns
  claim if succeeds {
    last io.Reader.read_line returned latest and latest == result
  }

  claim if succeeds { records_read() == Int(result is not none) }
  claim if succeeds and result is not none { @line_number == old @line_number + lines_read() }
  claim (fails DifferingHeader) == (differing_headers_read(@columns) > 0)
  claim if fails DifferingHeader { line_number } { line_number == old @line_number + lines_read() }

  while @reader.read_line() is some(line) {
    invariant @columns == old @columns and @line_number == old @line_number + lines_read()
    invariant records_read() == 0 and differing_headers_read(@columns) == 0

    @line_number += 1
    match lines.kind_of(line, @columns) {
      :record => return line
      :differing_header => fail DifferingHeader { line_number: @line_number }
      :blank | :repeated_header => {}
    }
  }

  none
}
