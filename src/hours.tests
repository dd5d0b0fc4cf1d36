expect Hours.read("09:30-21:05") == Hours { opening: 570, closing: 1265 }
expect Hours.read("00:00-24:00") == Hours { opening: 0, closing: 1440 }
expect Hours.read("23:59-24:00") == Hours { opening: 1439, closing: 1440 }

test "hours in any other form are refused" {
  text = each(
    "",
    "09:00",
    "09:00-",
    "-21:00",
    "9-17",
    "0900-2100",
    "9:00-17:00",
    "09:0-17:00",
    "009:00-17:00",
    "+9:00-17:00",
    "09:00-17:+5",
    "09:00:00-17:00:00",
    " 09:00-17:00",
    "09:00 - 17:00",
    "09:00–17:00",
    "é:00-17:00",
    "09:00-12:00-17:00",
  )
  expect Hours.read(text) is none
}

test "hours have to be times of one day, and close after they open" {
  text = each(
    "09:60-17:00",
    "09:00-23:60",
    "09:00-24:01",
    "09:00-25:00",
    "24:00-24:00",
    "09:00-09:00",
    "21:00-09:00",
    "09:00-00:00",
  )
  expect Hours.read(text) is none
}

test "any hours are read as they're written" (hours: Hours) {
  expect Hours.read("{hours}") == hours
}

test "the calendar's first morning has no closing before it" {
  band = Band { from: 0, before: 60 }
  expect Hours { opening: 540, closing: 1260 }.trim(band, 0, 59) == band
}
