// What's refused before anything is published: first the options, then the files, and then the
// columns that the first header has to have.
import server/scenarios
import ../main { run }
import ../test_support/card_spellings { Number, Typing }
import ../test_support/fixtures {
  input_header, input_with_cards, length_header, output_header, pair, refusal, timed_sessions, town,
}
import ./placeholders { expect_nobody }

with scenarios

const comma_refusal =
  "--not-a-card: can't have a comma, so repeat the option for each placeholder (see --help)"

// Each of these begins the next placeholder on the command line.
table Joiner      | text: Str          | is_comma: Bool {
  option          | "' --not-a-card '" | false
  comma           | ","                | true
  comma_and_space | ", "               | true
}

test "a group needs two people, and a window that can hold them" {
  expect run("", "-k 1") == refusal("--people must be at least 2 (see --help)")
  expect run("", "-k 3 -w 2") == refusal("--window is too small to hold --people (see --help)")
}

test "an option can't be repeated, in either spelling, even with the same value" {
  (options, name) = each(
    ("--people 10 --people 2", "--people"),
    ("-k 10 -k 2", "--people"),
    ("-k2 --people=2", "--people"),
    ("--people 2 -k 2", "--people"),
    ("-k 2 -l ladders.json", "--ladders"),
    ("-k 2 --ladders ladders.json", "--ladders"),
    ("-w 1000 -k 2 --window 1000", "--window"),
    ("-k 2 -w 5 -w 9", "--window"),
    ("-k 2 --minutes minutes --minutes minutes", "--minutes"),
    ("-k 2 --end end --end end", "--end"),
    ("-k 2 --hours 09:00-12:00 --hours 13:00-17:00", "--hours"),
  )
  expect run(input_header + pair, options) == refusal("{name} was given twice (see --help)")
}

test "a library's own placeholder needs an ASCII letter or digit" {
  for texts in ["?", "''", "é", "STAFF --not-a-card ' '"] {
    expect run(input_header + pair, "-k 2 --not-a-card {texts}")
      == refusal("--not-a-card: needs an ASCII letter or digit (see --help)")
  }
}

test "a list of placeholders is refused" {
  expect run(input_with_cards(["2100417", "9999999"]), "-k 2 --not-a-card 9999999,8888888")
    == refusal(comma_refusal)
}

test "placeholders are refused if any are listed with a comma, and otherwise each is nobody" (
  first: Number,
  others: List<(Joiner, Number)>,
  typing: Typing,
) {
  more = others.map(((joiner, number)) => joiner.text + typing.of(number.digits()))
  options = "--not-a-card '{typing.of(first.digits())}{more.join("")}'"
  cards: List<Text> = [first.digits()] + others.map(((_, number)) => number.digits())
  if others.any(((joiner, _)) => joiner.is_comma) {
    expect run(input_with_cards(cards), "-k 2 {options}") == refusal(comma_refusal)
  } else {
    expect_nobody(cards, options)
  }
}

test "wrong hours are refused, with the right form" {
  for hours in ["09:00-09:00", "9:00-17:00", "09:00-24:30", "21:00-09:00", "-21:00", "''"] {
    expect run(input_header + pair, "-k 2 --hours {hours}") == refusal(
      "--hours must be HH:MM-HH:MM, as in 09:00-21:00, and close after opening and by 24:00 (see --help)"
    )
  }
}

test "lengths come from minutes or from an end, and not both" {
  expect run(timed_sessions, "-k 2 --minutes used --end {each("used", "activity")}")
    == refusal("--minutes and --end can't both be given (see --help)")
}

test "a missing file is refused" {
  expect run("", "-k 2 missing.csv") == refusal("missing.csv: no such file or folder")
}

test "wrong ladders are refused, with their file's name" {
  expect run(input_header, ladders: town(ages: "[]", starts: "[]", branches: "[]"))
    == refusal("ladders.json: ages: there has to be a rung")
}

test "a place that widens in two ways is refused" {
  ladders = town(branches: `[["Oak", "North", "City"], ["Elm", "North", "County"]]`)
  expect run(input_header + pair, ladders: ladders)
    == refusal(`ladders.json: branches: "North" has to widen the same way each time`)
}

test "lengths need a ladder" {
  expect run(timed_sessions, "-k 2 {each("--minutes", "--end")} used", town(lengths: none))
    == refusal("ladders.json: lengths: there has to be a ladder to blur them on")
}

test "no message shows a card, even if the files are mixed up" {
  text = each(
    "2100417,30,2027-01-04T09:00,Central\n",
    `"2100417"`,
    `[{"card": "2100417"}]`,
    `{"2100417": {"age": 30}}`,
  )
  found = if each(true, false) {
    run(options: "-k 2 sessions.csv", ladders: text, file: input_header + pair)
  } else {
    run(options: "-k 2 sessions.csv", file: text)
  }

  expect found.exit_code == 2 and found.stdout == ""
  expect not found.stderr.contains("2100417")
}

test "the input needs a header, with each required column once" {
  expect run("") == refusal("the input has no header")
  expect run(pair) == refusal("the header has no column named card")
  expect run("\"{pair}") == refusal("the header isn't a line of UTF-8 CSV")
  expect run("card,{input_header}") == refusal("the header has more than one column named card")
}

test "the card and the blurred columns can't be kept" {
  for name in ["card", "CARD", "age", "start", "branch"] {
    expect run(input_header + pair, "-k 2 --keep {name}")
      == refusal("the column {name} can't be kept, since it could identify a visitor")
  }
}

test "a kept column has to exist, and have a name of its own" {
  expect run(input_header, "-k 2 --keep use") == refusal("the header has no column named use")
  for options in ["--keep place", "--keep use --keep Use"] {
    expect run(input_header, "-k 2 {options}")
      == refusal("--keep would publish two columns with one name (see --help)")
  }
}

test "the length needs one column to itself, which isn't kept" {
  option = each("--minutes", "--end")
  expect run(timed_sessions, "-k 2 {option} time") == refusal("the header has no column named time")
  expect run("used,{timed_sessions}", "-k 2 {option} used")
    == refusal("the header has more than one column named used")
  for name in ["card", "age", "start", "START", "branch"] {
    expect run(timed_sessions, "-k 2 {option} {name}")
      == refusal("the column {name} can't give the length, since it has another use")
  }

  for name in ["used", "USED"] {
    expect run(timed_sessions, "-k 2 {option} used --keep {name}")
      == refusal("the column {name} can't be kept, since it could identify a visitor")
  }
}

test "minutes_from and minutes_to can be kept only if lengths aren't published" {
  option = each("--minutes", "--end")
  name = each("minutes_from", "Minutes_To")
  input = "{input_header.trim()},used,{name}\n"
  expect run(input, "-k 2 --keep {name}").stdout == "{output_header.trim()},{name}\n"
  expect run(input, "-k 2 {option} {name}").stdout == length_header
  expect run(input, "-k 2 {option} used --keep {name}") == refusal(
    "--keep can't name minutes_from or minutes_to when lengths are published (see --help)"
  )
}
