// All that a run prints: the release on standard output, and its messages on standard error.
import io
import system
import ./group { Group }
import ./hours { Hours }
import ./records { BadRecord }
import ./release { Format }

pub fn warn(message: Str) { Log.line("blur-sessions: {system.unquoted_line(message)}") }

// These two are all that can report on the records, and neither is given any of their text.
pub fn report_unreadable(line_number: Int, problem: BadRecord) {
  warn("line {line_number} is withheld: {problem.message}")
}

pub fn report_counts(read: Size, released: Size, withheld: Size) {
  warn("read {read}, released {released}, withheld {withheld}")
}

pub fn publish_header(format: Format) {
  claim if succeeds { io.printed() == format.header().bytes }

  io.write_stdout(format.header())
}

pub fn publish(group: Group, format: Format, hours: Hours?) {
  spec shown = if hours is some(given) { group.trimmed_to(given) } else { group }
  claim if succeeds { io.printed() == format.rows(shown).bytes }

  io.write_stdout(match hours {
    some(open) => format.rows(group.trimmed_to(open))
    none => format.rows(group)
  })
}
