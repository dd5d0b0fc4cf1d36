// Writes a trial as the command's options, ladder file and input.
import time
import ./later_headers { first_names }
import ./trials { Branch, LadderPlan, Stay, Trial, Visit }

pub fn options(trial: Trial) -> Text {
  sizes = "-k {trial.people} -w {trial.window}"
  "{sizes} --keep number --not-a-card STAFF {trial.timing.option} {trial.schedule.option}"
}

pub fn ladder_file(ladders: LadderPlan) -> Text {
  starts = json_list(ladders.widths().map(width_text))
  branches = Branch.all.map(branch => json_list(ladders.places(branch))).join(", ")
  edges = "\"ages\": {ladders.age_rungs()}, \"lengths\": {ladders.length_rungs()}"
  "\{{edges}, \"starts\": {starts}, \"branches\": [{branches}]}"
}

fn width_text(minutes: Int) -> Text {
  if minutes % 10_080 == 0 { return "{minutes / 10_080}w" }
  if minutes % 1440 == 0 { return "{minutes / 1440}d" }
  if minutes % 60 == 0 { "{minutes / 60}h" } else { "{minutes}m" }
}

fn json_list(texts: [Text]) -> Text { `["` + texts.join(`", "`) + `"]` }

// Every record is in the first header's order, so one after a header that differs is readable.
pub fn input(trial: Trial) -> Text {
  mark = if trial.layout.has_mark { "\u{feff}" } else { "" }
  opening = trial.layout.opening.map(blank => copy blank.line).join("")
  var text = "{mark}{opening}{first_names.join(",")}\n"
  for line in trial.layout.lines(trial.visits) {
    text.add(match line {
      :blank(blank) => copy blank.line
      :header(header) => header.line()
      :record(number, visit) => record(trial, number, visit)
    })
  }

  text
}

// The number on each record shows which of them were released.
fn record(trial: Trial, number: Int, visit: Visit) -> Text {
  start = trial.times.moment(visit.start)
  start_and_branch = "{time.format(start)[..19]},{visit.branch.name.upper_ascii()}"
  if visit.visitor is :flawed {
    flaw = trial.flaw
    return "{flaw.card},{flaw.years else visit.age.years},{start_and_branch},,,{number}{flaw.note}\n"
  }

  stay = stay_cells(start, visit.stay)
  "{visit.visitor.card},{visit.age.years},{start_and_branch},{stay},{number}\n"
}

fn stay_cells(start: Moment, stay: Stay) -> Text {
  seconds = stay.seconds else return ","
  end = time.format(start + 1s * seconds)
  "{seconds.floor_div(60)},{end[..19]}"
}
