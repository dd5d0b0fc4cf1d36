// All that a run prints: the release on standard output, and its messages on standard error.
import io
import system
import ./group { Group }
import ./hours { Hours }
import ./records { BadRecord }
import ./release

pub fn warn(message: Str) { Log.line("blur-sessions: {system.unquoted_line(message)}") }

// These two are all that can report on the records, and neither is given any of their text.
pub fn report_unreadable(line_number: Int, problem: BadRecord) {
  warn("line {line_number} is withheld: {problem.message}")
}

pub fn report_counts(read: Size, released: Size, withheld: Size) {
  warn("read {read}, released {released}, withheld {withheld}")
}

pub fn publish_header(keep: [Text], has_lengths: Bool) {
  claim if succeeds { io.printed() == release.header(keep, has_lengths).bytes }

  io.write_stdout(release.header(keep, has_lengths))
}

pub fn publish(group: Group, has_lengths: Bool, hours: Hours?) {
  spec shown = if hours is some(given) { group.trimmed_to(given) } else { group }
  claim if succeeds { io.printed() == release.rows(shown, has_lengths).bytes }

  io.write_stdout(match hours {
    some(open) => release.rows(group.trimmed_to(open), has_lengths)
    none => release.rows(group, has_lengths)
  })
}
