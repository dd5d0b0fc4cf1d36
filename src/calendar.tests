fn reformatted(text: Str) -> Text? { format(try parse(text)) }

expect parse("0001-01-01T00:00") == 0
expect reformatted("2027-01-07T09:05") == "2027-01-07T09:05"
expect reformatted("2028-02-29 23:59:59.999") == "2028-02-29T23:59"

test "what isn't a local date and time is refused" {
  text = each(
    "",
    "2027-01-07",
    "09:05",
    "2027-02-29T09:05",
    "2027-01-07T24:00",
    "2027-01-07T09:05:00Z",
    "2027-01-07T09:05+01:00",
    "0000-12-31T23:59",
  )
  expect parse(text) is none
}

test "weeks begin on a Monday" {
  monday = parse("2027-01-04T00:00") else panic("that's a time")
  expect monday % (7 * minutes_per_day) == 0
}

test "the minute after the last one can be written" {
  last = parse("9999-12-31T23:59") else panic("that's a time")
  expect format(last + 1) == "10000-01-01T00:00"
}

test "every time is written as it was read" (date: time.Date, clock: time.TimeOfDay) {
  text = "{date}T{clock.hour.zero_pad(2)}:{clock.minute.zero_pad(2)}"
  if date.year == 0 { expect parse(text) is none } else { expect reformatted(text) == text }
}
