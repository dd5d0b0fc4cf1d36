test "a line after the first header is blank, a header or a record" {
  columns = Columns.from_header("card,age,start,branch")
  expect kind_of(each("", " \t"), columns) is :blank
  expect kind_of(each("card,age,start,branch", `Card, AGE ,"start",branch`), columns)
    is :repeated_header
  expect kind_of(each("age,card,start,branch", "card,age,start"), columns) is :differing_header
  expect kind_of(each("a1,30,2027-01-07T09:05,Central", "?"), columns) is :record
}

test "a byte-order mark alone is blank only before the first header" {
  expect is_blank_opening("\u{feff}")
  expect kind_of("\u{feff}", Columns.from_header("card,age,start,branch")) is :record
}

test "a later header has three different names of the four, each as a whole cell" {
  expect is_header(each("age,start,branch", "x, CARD ,Start,y,age", "\u{feff}\"card\",age,start"))
  expect not is_header(
    each(
      "card,age,begin,site",
      "card,card,Card,age",
      "cards,age,start,branch id",
      "card;age;start;branch",
      `a1,30,2027-01-07T09:05,Central,"card,age,start,branch"`,
      `a1,30,2027-01-07T09:05,Central,"asked for card, age, start`,
    )
  )
}

test "a later header is recognized even if it isn't UTF-8 CSV, and then it differs" {
  columns = Columns.from_header("card,age,start,branch,note")
  lines: List<List<u8>> = [
    concat(["card,age,start,branch,not", [0xe9]]),
    concat([`card,age,start,branch,"note`]),
    concat([`"card", "age", "start", "branch", "note"`]),
    concat(["card,age,start,branch,note\r"]),
    concat(["a1,30,2027-01-07T09:05,Central,web\rcard,age,start,branch,note"]),
    concat([`a1,30,2027-01-07T09:05,Central,"5"" disk"card,age,start,branch,note`]),
    concat([`a1,30,2027-01-07T09:05,Central,"cut shcard,age,start,branch,note`]),
    concat(["\u{feff}card,age,start,5\" disk"]),
    concat([`a1,30,2027-01-07T09:05,Central,"web, "card,age,start,branch,note`]),
  ]
  line = each(lines)
  expect kind_of(line, columns) is :differing_header
}
