// Decides what kind of line each one of the input is. Exports can be joined, so a header can be
// anywhere.
import ./columns { Columns, column_keys, split_cells }

const byte_order_mark = "\u{feff}"

fn is_blank(line: [u8]) -> Bool { line.trim().is_empty() }

// Returns whether a line before the first header is blank. The first that isn't is that header.
//
// Only here is a byte-order mark blank too. The reader drops just the first one, and an empty
// export that's joined to another leaves a second.
pub fn is_blank_opening(line: [u8]) -> Bool {
  is_blank(line.strip_prefix(byte_order_mark) else line)
}

// What a line after the first header can be.
pub type LineKind = blank | repeated_header | differing_header | record

// `columns` are the first header's.
pub fn kind_of(line: [u8], columns: Columns) -> LineKind {
  claim (result is :record) == is_record(line)
  claim (result is :differing_header) == is_differing_header(line, columns)

  if is_blank(line) { return :blank }
  if not is_header(line) { return :record }
  if has_same_names(line, columns) { :repeated_header } else { :differing_header }
}

pub spec fn is_record(line: [u8]) -> Bool { not line.trim().is_empty() and not is_header(line) }

pub spec fn is_differing_header(line: [u8], columns: Columns) -> Bool {
  not line.trim().is_empty() and is_header(line) and not has_same_names(line, columns)
}

const required_keys: List<Text> = ["card", "age", "start", "branch"]

// A header that's run into an unended last line has lost one of its names.
const min_header_names = 3

fn is_header(line: [u8]) -> Bool {
  // This rules out nearly every record, without the cost of splitting it twice.
  lowercase = line.lower_ascii()
  if required_keys.count(key => lowercase.contains(key)) < min_header_names { return false }

  keys = column_keys(salvage_cells(line))
  required_keys.count(key => keys.has(key)) >= min_header_names
}

// Returns the cells of any line. One with a stray or unclosed quote is cut at every comma, since a
// damaged header mustn't pass for an unreadable record. Those after it would be misread.
fn salvage_cells(line: [u8]) -> List<Text> {
  text = line.utf8_lossy()
  split_cells(text)
    else text.trim_prefix(byte_order_mark).replace(`"`, "").split(',').map(cell => copy cell)
}

// Returns whether the line has just the first header's names, in the same order.
fn has_same_names(line: [u8], columns: Columns) -> Bool {
  split_cells(line) is some(names) and column_keys(names) == columns.keys
}
