// The command line. The comments on Options and its fields are what --help prints.
import cli
import ./columns { LengthSource }
import ./group { People }
import ./hours { Hours }
import ./placeholders { Placeholder }
import ./release { Format }
import ./window { Capacity }

// Releases computer session records in look-alike groups, and withholds those that find no company.
pub data Options {
  sessions: cli.FileOrDash?,  // CSV with the columns card, age, start and branch (default: stdin)
  ladders: cli.File,  // JSON that says how ages, start times, branches and lengths widen
  people: People,  // the fewest different people in a released group
  window: Capacity = 1000,  // the most records to hold while looking for company
  keep: List<Text>,  // another column to publish, which isn't blurred
  not_a_card: List<Placeholder>,  // another placeholder like GUEST, whose records are withheld
  minutes: Text?,  // a column of whole minutes, to publish as a blurred length
  end: Text?,  // a column of end times, to publish as a blurred length
  hours: Hours?,  // opening hours to trim the published time bands to, as in 09:00-21:00
}
  where people <= window, "--window is too small to hold --people",
    not release.repeats_a_column(keep), "--keep would publish two columns with one name",
    minutes is none or end is none, "--minutes and --end can't both be given",
    (minutes is none and end is none) or not keep.any(name => release.is_length_column(name)),
    "--keep can't name minutes_from or minutes_to when lengths are published"

Options is cli.Cli {
  sessions as "SESSIONS",
  ladders as "-l --ladders FILE",
  people as "-k --people N",
  window as "-w --window N",
  keep as "--keep COLUMN",
  not_a_card as "--not-a-card TEXT",
  minutes as "--minutes COLUMN",
  end as "--end COLUMN",
  hours as "--hours OPEN-CLOSE"
}

pub fn Options.lengths(self) -> LengthSource? {
  claim (result is none) == (@minutes is none and @end is none)
  claim if result is some(source) {
    source.name == if source.form is :minutes { @minutes } else { @end }
  }

  if @minutes is some(name) { return LengthSource { form: :minutes, name } }
  LengthSource { form: :end, name: try @end }
}

pub fn Options.format(self) -> Format {
  claim result.has_lengths == (@lengths() is not none) and result.keep == @keep

  Format { has_lengths: @minutes is not none or @end is not none, keep: @keep }
}
